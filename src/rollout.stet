// The state of a run: which targets go next, and whether any may.
import ./groups { Groups }
import ./outcome { Outcome }
import ./policy { NewLimits, Policy }

// The targets from `start` up to, but not including, `end`. Waves are numbered from 1.
pub data Wave { number: Size, start: Size, end: Size } where start < end

pub fn Wave.size(self) -> Size { @end - @start }

// The targets that have been judged are in `groups`, and all the later ones are yet to start.
pub type Rollout {
  pub readonly policy: Policy,
  pub readonly target_count: Size,
  pub readonly groups: Groups,
  pub readonly waves_judged: Size = 0,
  // A signal can stop a wave before its first launch, which leaves this as it was.
  pub readonly last_wave_size: Size = 0,
  pub readonly failures: Size = 0,
  // The one result that the successes are compared with, from the first wave that has any.
  pub readonly familiar: Outcome? = none,
  // The other successes that the user has declared harmless.
  pub readonly accepted: Set<Outcome> = Set(),
  pub readonly unfamiliar: Size = 0,
}
  claim @last_wave_size <= @groups.target_count <= @target_count
  claim @failures == @groups.outcomes.count(outcome => outcome.is_failure())

  // Every other success counts once. A failure has its own limit, so it isn't counted here too.
  claim @unfamiliar == @groups.outcomes.count(outcome => {
    not outcome.is_failure() and outcome != @familiar and not @accepted.has(outcome)
  })

  claim every outcome in @accepted {
    not outcome.is_failure() and outcome != @familiar and @groups.outcomes.has(outcome)
  }

  claim match @familiar {
    some(usual) => not usual.is_failure() and @groups.outcomes.has(usual)
    none => every outcome in @groups.outcomes { outcome.is_failure() }
  }

pub fn Rollout.new(policy: Policy, target_count: Size) -> Rollout {
  claim result.policy == policy and result.target_count == target_count
  claim result.judged() == 0 and result.unfamiliar == 0 and result.accepted.is_empty()

  Rollout { policy, target_count, groups: Groups.new() }
}

pub fn Rollout.judged(self) -> Size { @groups.target_count }

pub fn Rollout.is_unfamiliar(self, outcome: Outcome) -> Bool {
  outcome.is_success() and outcome != @familiar and not @accepted.has(outcome)
}

pub fn Rollout.has_too_many_failures(self) -> Bool {
  @policy.max_failures.is_passed(@failures, @judged())
}

pub fn Rollout.has_too_many_unfamiliar(self) -> Bool {
  @policy.max_unfamiliar.is_passed(@unfamiliar, @judged())
}

pub fn Rollout.is_over_limit(self) -> Bool {
  @has_too_many_failures() or @has_too_many_unfamiliar()
}

// Returns the wave that may start now. It stays the same until it has been judged.
pub fn Rollout.next_wave(self) -> Wave? {
  claim (result is none)
    == (@judged() == @target_count
      or @policy.max_failures.is_passed(@failures, @judged())
      or @policy.max_unfamiliar.is_passed(@unfamiliar, @judged()))

  // No target is skipped, and none is run again.
  claim if result is some(wave) { wave.start == @judged() and wave.end <= @target_count }

  // A wave is as large as the policy asks, unless fewer targets remain.
  spec wanted = if @last_wave_size == 0 {
    @policy.first_wave
  } else {
    @last_wave_size * @policy.growth
  }

  claim if result is some(wave) {
    wave.end == min(wave.start + min(wanted, @policy.max_wave else wanted), @target_count)
  }

  // A bad command never reaches more targets at once than the user allowed, nor a crowd of them
  // before it has been tried on a few.
  claim if result is some(wave) {
    wave.end - wave.start <= (@policy.max_wave else @target_count)
      and wave.end - wave.start <= max(@policy.first_wave, @judged() * @policy.growth)
  }

  if @is_over_limit() or @judged() == @target_count { return none }
  size = @policy.wave_size(@last_wave_size, @target_count - @judged())
  Wave { number: @waves_judged + 1, start: @judged(), end: @judged() + size }
}

// Takes the outcomes of the next wave's targets, in order.
pub fn Rollout.judge(edit self, wave: [Outcome]) {
  proved require @judged() + wave.size <= @target_count
  claim @groups.outcomes == old @groups.outcomes + wave
  claim @policy == old @policy and @target_count == old @target_count
  claim @last_wave_size == if wave.is_empty() { old @last_wave_size } else { wave.size }
  claim identical(@accepted, old @accepted)

  // The first wave that has a success settles the familiar result for good.
  claim if old @familiar is not none { @familiar == old @familiar }
  claim if old @familiar is none and @familiar is some(usual) {
    is_most_common_success(usual, wave)
  }

  if @familiar is none { @familiar = most_common_success(wave) }
  @unfamiliar += wave.count(outcome => {
    outcome.is_success() and outcome != @familiar and not @accepted.has(outcome)
  })

  @failures += wave.count(outcome => not outcome.is_success())
  @groups.add_all(wave)
  @waves_judged += 1
  if not wave.is_empty() { @last_wave_size = wave.size }
}

// Whether this differs from `earlier` only in its policy, in what's accepted and in having more
// targets to start.
pub spec fn Rollout.continues(self, earlier: Rollout) -> Bool {
  identical(@groups, earlier.groups)
    and @target_count >= earlier.target_count
    and @waves_judged == earlier.waves_judged
    and @last_wave_size == earlier.last_wave_size
    and @familiar == earlier.familiar
}

// The new targets come after all the others.
pub fn Rollout.add_targets(edit self, count: Size) {
  // Every result, count and wave so far stays as it was.
  claim identical(self, Rollout { ..old self, target_count: old @target_count + count })

  @target_count += count
}

pub fn Rollout.change_limits(edit self, limits: NewLimits) {
  claim identical(self, Rollout { ..old self, policy: (old @policy).with_limits(limits) })

  @policy = @policy.with_limits(limits)
}

pub table Unacceptable | reason: Str {
  never_started        | "it never started, so it has no result to accept"
  failed               | "a failure can't be accepted, so raise --max-failures instead"
}

// Declares a target's result harmless, for every target that has it or comes to have it.
pub fn Rollout.accept(edit self, target: Int) {
  spec named = old @groups.outcomes.get(target)
  claim succeeds == (named is some(outcome) and not outcome.is_failure())
  claim every outcome: Outcome {
    @accepted.has(outcome)
      == ((old @accepted).has(outcome) or (succeeds and outcome == named and outcome != @familiar))
  }

  claim identical(self, Rollout { ..old self, accepted: @accepted, unfamiliar: @unfamiliar })

  outcome = @groups.outcome_of(target) else fail Unacceptable.never_started
  if not outcome.is_success() { fail Unacceptable.failed }
  if not @is_unfamiliar(outcome) { return }
  @unfamiliar -= @groups.members[outcome].size
  @accepted.add(outcome)
}

// Of successes that tie, only the earliest counts as the most common.
pub spec fn is_most_common_success(usual: Outcome, wave: [Outcome]) -> Bool {
  not usual.is_failure() and wave.has(usual) and every at, other in wave {
    if not other.is_failure() {
      wave.count_of(other) < wave.count_of(usual)
        or (wave.count_of(other) == wave.count_of(usual) and wave[..at + 1].has(usual))
    }
  }
}

fn most_common_success(wave: [Outcome]) -> Outcome? {
  claim (result is none) == every outcome in wave { not outcome.is_success() }
  claim if result is some(usual) { is_most_common_success(usual, wave) }

  var counts = Map<Outcome, Int>()
  for at, outcome in wave {
    invariant every other: Outcome { (counts.get(other) else 0) == wave[..at].count_of(other) }

    counts.increment(outcome)
  }

  copy wave.filter(outcome => outcome.is_success()).max_by(outcome => counts[outcome])
}

// With the default limits and nothing accepted, the command reaches more targets only while every
// one so far has succeeded with the very same result.
pub proof fn strict_run_only_widens_on_agreement(rollout: Rollout) {
  require rollout.policy.max_failures == :count(0), rollout.policy.max_unfamiliar == :count(0)
  require rollout.accepted.is_empty()
  claim if rollout.next_wave() is not none {
    every outcome in rollout.groups.outcomes {
      not outcome.is_failure() and outcome == rollout.groups.outcomes[0]
    }
  }
}
