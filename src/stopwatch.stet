// Adds up, for each command of a wave, the time that's been spent on the others' output. Commands
// are known by their places in the wave, and all times are in microseconds.

// The output of the command at `place` has been worked on from `since` until now.
pub data Turn { place: Int, since: Int }

pub type Stopwatch {
  pub readonly turn: Turn? = none,
  total: Int = 0,  // of all the turns that have ended
  // For each place, the part of `total` that was its own, or came before it was added.
  pub readonly left_out: List<Int> = [],
}

pub fn Stopwatch.new() -> Stopwatch { Stopwatch {} }

pub fn Stopwatch.spent_on_others(self, place: Int) -> Int { @total - @left_out[place] }

// Places are added in order, but one whose launch was called off is skipped.
pub fn Stopwatch.add(edit self, place: Int) {
  require @turn is none, place >= @left_out.size
  claim @spent_on_others(place) == 0

  @left_out.grow_to(place + 1, @total)
}

// Ends the turn that's under way, if any, and begins one for `next`, unless that's none.
pub fn Stopwatch.switch_to(edit self, next: Int?, now: Int) {
  // All of a turn's time is credited to every other command, and none of it to its own.
  claim every place in 0..@left_out.size {
    @spent_on_others(place) - (old self).spent_on_others(place)
      == if old @turn is some(turn) and turn.place != place { now - turn.since } else { 0 }
  }

  if @turn is some(turn) {
    @total += now - turn.since
    @left_out[turn.place] += now - turn.since
  }

  @turn = next.map(place => Turn { place, since: now })
}

test "a command is credited with the others' turns since it was added, and not with the gaps" {
  later = each(1, 3)
  var stopwatch = Stopwatch.new()
  stopwatch.add(0)
  stopwatch.switch_to(0, 100)
  stopwatch.switch_to(none, 150)
  stopwatch.add(later)
  stopwatch.switch_to(0, 200)
  stopwatch.switch_to(later, 203)
  stopwatch.switch_to(none, 210)
  expect stopwatch.spent_on_others(0) == 7 and stopwatch.spent_on_others(later) == 3
}
