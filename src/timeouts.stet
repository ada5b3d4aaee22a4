// Counts down the timeouts of a wave's commands, which are known by their places in the wave. It
// leaves out two kinds of time.
//
// One is spent on the others' output. A command's turn on the stopwatch begins with a read that
// finds its output, or with the event that hands that over. It lasts until another's begins, or
// there are no more events.
//
// In the other, fanfold is suspended. The system says when that has ended, by SIGCONT, but not when
// it began. So the timers are updated often, and the time between two updates isn't counted if
// there was a suspension in it.
import children { Children }
import sockets { SignalQueue }
import ./pipes { Read }
import ./stopwatch { Stopwatch }

// The second of these is also how late each suspension can make a timeout, in a quiet wave.
const shortest_interval = 1ms
const longest_interval = 100ms

// `left` is as of when the command's own clock had this reading.
data Timer { left: Duration, reading: Int }

// All readings of a clock are in microseconds.
pub type Timeouts {
  timeout: Duration,
  timers: Map<Int, Timer> = Map(),
  stopwatch: Stopwatch = Stopwatch.new(),
  wakeups: read SignalQueue,  // receives SIGCONT
  woke_at: Int = 0,
}

// Runs a wave in which each command has this timeout.
pub fn with_timeouts<T: Owned>(timeout: Duration, wave: fn(take Timeouts) -> T) -> T {
  sockets.receive_signals([:cont], wakeups => wave(Timeouts { timeout, wakeups }))
}

// Takes a command that has just been launched.
pub fn Timeouts.start(edit self, place: Int) {
  @stopwatch.add(place)
  if @timeout == forever { return }
  @timers[place] = Timer { left: @timeout, reading: Clock.monotonic_micros() }
}

pub fn Timeouts.cancel_all(edit self) { @timers.clear() }

// Takes the reads that have just found output, whose events are to be taken next.
pub fn Timeouts.note_reads(edit self, reads: [Read]) {
  for each in reads { @stopwatch.switch_to(each.place, each.began) }
}

// Takes the next event from `running`. If it's output, the time until the next call is taken to
// have gone on that. So call this until it returns none.
pub fn Timeouts.next_event(edit self, edit running: Children<Int>) -> children.Event<Int>? {
  event = running.next()
  match event {
    some(:output(place, _) | :error(place, _)) =>
      @stopwatch.switch_to(place, Clock.monotonic_micros())
    some(:exited(place, _)) => @timers.swap_remove(place)
    some(:writable(_)) => {}
    none => @stopwatch.switch_to(none, Clock.monotonic_micros())
  }

  event
}

// Times out each command whose time is up, and returns how soon this has to be called again.
// `running` isn't given a limit any sooner, since it would count all time.
pub fn Timeouts.enforce(edit self, edit running: Children<Int>) -> Duration {
  if @timers.is_empty() { return forever }

  // The clock is read before the queue, so any suspension up to `now` is known of.
  var now = Clock.monotonic_micros()
  was_suspended = @wakeups.next(wait: 0s) is not none
  if was_suspended {
    now = Clock.monotonic_micros()
    @woke_at = now
  }

  // Updates come sooner after a suspension, so that many in a row can't keep all time from
  // counting.
  var until_next = min(max(1us * (now - @woke_at), shortest_interval), longest_interval)
  var overdue = List<Int>()
  for place, edit timer in @timers {
    reading = now - @stopwatch.spent_on_others(place)
    if not was_suspended { timer.left -= 1us * (reading - timer.reading) }
    timer.reading = reading
    if timer.left > 0s { until_next = min(until_next, timer.left) } else { overdue.push(place) }
  }

  for place in overdue {
    @timers.swap_remove(place)
    running.set_time_limit(place, 0s)
  }

  until_next
}
