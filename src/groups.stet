// Folds equal outcomes together. Targets are numbered from 0, in the order that they're added.
import ./outcome { Outcome }

pub type Groups {
  // The targets that had each outcome, in the order that the outcomes first appeared.
  pub readonly members: Map<Outcome, List<Int>> = Map(),
  pub readonly target_count: Size = 0,
  // Each target's own outcome. The program doesn't store this, since most are copies.
  pub readonly outcomes: ProofOnly<List<Outcome>> = proof_only([]),
}
  claim @outcomes.size == @target_count

  // A group lists the targets that had its outcome, once each, and no others.
  claim every outcome, targets in @members {
    every target: Int {
      targets.count_of(target) == Int(0 <= target < @target_count and @outcomes[target] == outcome)
    }
  }

  claim every outcome, targets in @members { targets.size == @outcomes.count_of(outcome) }

  // Every target's outcome has a group, and every group has a target.
  claim every outcome: Outcome { @members.has(outcome) == @outcomes.has(outcome) }

pub fn Groups.new() -> Groups {
  claim result.target_count == 0

  Groups {}
}

// Adds the next target.
pub fn Groups.add(edit self, outcome: Outcome) {
  claim @outcomes == old @outcomes + [outcome]

  @members.get_or_insert(outcome, []).push(@target_count)
  @outcomes = proof_only(@outcomes + [outcome])
  @target_count += 1
}

pub fn Groups.add_all(edit self, outcomes: [Outcome]) {
  claim @outcomes == old @outcomes + outcomes

  for outcome in outcomes { @add(outcome) }
}

// Returns none for a target that hasn't been added.
pub fn Groups.outcome_of(self, target: Int) -> Outcome? {
  claim result == @outcomes.get(target)

  for outcome, targets in @members {
    invariant if @outcomes.get(target) is some(own) { _rest.has(own) }

    if targets.has(target) { return outcome }
  }

  none
}

// A group never mixes exit statuses, and no target is in two groups.
pub proof fn groups_never_mix(groups: Groups, outcome: Outcome, a: Int, b: Int) {
  require groups.members.has(outcome)
  require groups.members[outcome].has(a), groups.members[outcome].has(b)
  claim groups.outcomes[a].status == groups.outcomes[b].status
  claim every other, targets in groups.members { other == outcome or not targets.has(a) }
}
