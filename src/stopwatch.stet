// Adds up, for each target of a wave, the time that's been spent on the others' output. Targets are
// numbered from 0, in the order that they're added, and all times are in microseconds.

// The output of `target` has been worked on from `since` until now.
pub data Turn { target: Int, since: Int }

pub type Stopwatch {
  pub readonly turn: Turn? = none,
  total: Int = 0,  // of all the turns that have ended
  // For each target, the part of `total` that was its own, or came before it was added.
  pub readonly left_out: List<Int> = [],
}

pub fn Stopwatch.new() -> Stopwatch { Stopwatch {} }

pub fn Stopwatch.spent_on_others(self, target: Int) -> Int { @total - @left_out[target] }

pub fn Stopwatch.add_target(edit self) {
  require @turn is none
  claim @spent_on_others(old @left_out.size) == 0

  @left_out.push(@total)
}

// Ends the turn that's under way, if any, and begins one for `next`, unless that's none.
pub fn Stopwatch.switch_to(edit self, next: Int?, now: Int) {
  // All of a turn's time is credited to every other target, and none of it to its own.
  claim every target in 0..@left_out.size {
    @spent_on_others(target) - (old self).spent_on_others(target)
      == if old @turn is some(turn) and turn.target != target { now - turn.since } else { 0 }
  }

  if @turn is some(turn) {
    @total += now - turn.since
    @left_out[turn.target] += now - turn.since
  }

  @turn = next.map(target => Turn { target, since: now })
}

test "a target is credited with the others' turns since it was added, and not with the gaps" {
  var stopwatch = Stopwatch.new()
  stopwatch.add_target()
  stopwatch.switch_to(0, 100)
  stopwatch.switch_to(none, 150)
  stopwatch.add_target()
  stopwatch.switch_to(0, 200)
  stopwatch.switch_to(1, 203)
  stopwatch.switch_to(none, 210)
  expect stopwatch.spent_on_others(0) == 7 and stopwatch.spent_on_others(1) == 3
}
