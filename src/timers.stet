// Counts down the timeouts of a wave's commands, which are known by their places in the wave. It
// leaves out the time that's spent on the others' output, and the time that fanfold is suspended.
//
// The system says when a suspension has ended, by SIGCONT, but not when it began. So the timers are
// updated often, and the time between two updates isn't counted if there was a suspension in it.
import sockets { SignalQueue }
import ./stopwatch { Stopwatch }

// The second of these is also how late each suspension can make a timeout, in a quiet wave.
const shortest_interval = 1ms
const longest_interval = 100ms

// `left` is as of when the command's own clock had this reading.
data Timer { left: Duration, reading: Int }

// All readings of a clock are in microseconds.
pub type Timers { resumes: read SignalQueue, running: Map<Int, Timer> = Map(), resumed_at: Int = 0 }

// `resumes` has to receive SIGCONT, and nothing else.
pub fn Timers.new(resumes: SignalQueue) -> Timers { Timers { resumes } }

pub fn Timers.start(edit self, place: Int, timeout: Duration, stopwatch: Stopwatch) {
  if timeout == forever { return }
  reading = Clock.monotonic_micros() - stopwatch.spent_on_others(place)
  @running[place] = Timer { left: timeout, reading }
}

pub fn Timers.cancel(edit self, place: Int) { @running.swap_remove(place) }

pub fn Timers.cancel_all(edit self) { @running.clear() }

// Returns the commands whose time has just run out, and how soon this has to be called again.
pub fn Timers.update(edit self, stopwatch: Stopwatch) -> (List<Int>, Duration) {
  if @running.is_empty() { return ([], forever) }

  // The clock is read before the queue, so any suspension up to `now` is known of.
  var now = Clock.monotonic_micros()
  was_suspended = @resumes.next(wait: 0s) is not none
  if was_suspended {
    now = Clock.monotonic_micros()
    @resumed_at = now
  }

  // Updates come sooner after a suspension, so that many in a row can't keep all time from
  // counting.
  var until_next = min(max(1us * (now - @resumed_at), shortest_interval), longest_interval)
  var overdue = List<Int>()
  for place, edit timer in @running {
    reading = now - stopwatch.spent_on_others(place)
    if not was_suspended { timer.left -= 1us * (reading - timer.reading) }
    timer.reading = reading
    if timer.left > 0s { until_next = min(until_next, timer.left) } else { overdue.push(place) }
  }

  for place in overdue { @cancel(place) }
  (overdue, until_next)
}
