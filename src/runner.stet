// Runs one wave: a child process for each target, all at once.
import children { Children }
import exec
import io
import sockets { SignalQueue }
import system
import tasks
import unix { SignalKind }
import ./capture { Capture }
import ./endings { Ending, is_true_to }
import ./job { Job }
import ./journal { Journal }
import ./launcher { Launch }
import ./mask { Masker }
import ./outcome { Outcome }
import ./pipes { Pipes }
import ./record { Recorder }
import ./target { Target }
import ./timeouts { Timeouts }

// How long a command has to clean up, between SIGTERM and SIGKILL.
const grace = 5s

// How often the pipes are read while a wave is being launched.
const poll_interval = 10ms

// What's known so far about one target's command.
data Run { ending: Ending? = none, stdout: Capture, stderr: Capture }

// If a signal cut the wave short, `outcomes` covers only the targets that had been launched.
pub data WaveResult { outcomes: List<Outcome>, interruption: SignalKind? }

// Each part knows a target by its place in the wave.
type Runner {
  running: Children<Int>,
  pipes: Pipes = Pipes.new(),
  timeouts: Timeouts,
  runs: List<Run> = [],
  interruption: SignalKind? = none,
}

// Whether each ending in `runs` was either there `earlier`, or has since come from that very
// target.
spec fn has_own_endings(runs: [Run], earlier: [Run]) -> Bool {
  every index, run in runs {
    if run.ending is some(ending) {
      (index < earlier.size and earlier[index].ending == run.ending) or match ending {
        :seen(own) => any Children<Int>.next(_) returned some(:exited(key, seen)) {
          key == index and seen == own
        }
        :called_off(_) => was_called_off(index)
      }
    }
  }
}

spec fn was_called_off(index: Int) -> Bool {
  any Runner.launch_when_possible(runner, _, _, _, _) returned some(:called_off(_)) {
    runner.runs.size == index
  }
}

// Whether an interruption really came from `signals`, unless it was there `earlier`.
pub spec fn is_received(
  interruption: SignalKind?,
  earlier: SignalKind?,
  signals: SignalQueue,
) -> Bool {
  interruption == earlier
    or any SignalQueue.next(queue, _) returned signal {
      identical(queue, signals) and signal == interruption
    }
}

// Launches the targets in order, and returns once all of their commands have ended.
pub fn run_wave(
  job: Job,
  targets: [Target],
  edit recorder: Recorder,
  signals: SignalQueue,
) -> WaveResult {
  claim result.outcomes.size <= targets.size
  claim if result.interruption is none { result.outcomes.size == targets.size }
  claim is_received(result.interruption, none, signals)
  claim recorder.is_on() == old recorder.is_on()
  claim (recorder.error is none) == (old recorder.error is none and Journal.add never failed)

  // Every target gets the job's own command, word for word.
  claim before exec.start(command, _) {
    identical(command, exec.any_program(job.program, job.arguments))
  }

  // The targets are taken in order, and each child is known by its target's place in the wave.
  claim before Runner.launch_when_possible(_, _, target, _, _) {
    targets.get(Runner.launch_when_possible.calls.size) is some(next) and identical(target, next)
  }

  claim before Children<Int>.add(_, key, _, _, _) {
    key == Runner.launch_when_possible.calls.size - 1
  }

  claim never uses exec.start except [Runner.launch_when_possible]

  // Every target that was launched has an outcome, so none is reported as never started.
  claim result.outcomes.size
    == Runner.launch_when_possible.calls.size - Int(Runner.launch_when_possible returned none)

  // Each outcome's status comes from the exit of that target's own command, unless it had none.
  claim every index, outcome in result.outcomes {
    (outcome.status is :launch_failed(_) and was_called_off(index))
      or any Children<Int>.next(_) returned some(:exited(key, ending)) {
        key == index and is_true_to(outcome.status, ending)
      }
  }

  timeouts.with_timeouts(
    job.timeout,
    fresh => run_commands(job, targets, edit recorder, signals, fresh),
  )
}

fn run_commands(
  job: Job,
  targets: [Target],
  edit recorder: Recorder,
  signals: SignalQueue,
  take timeouts: Timeouts,
) -> WaveResult {
  // The commands aren't sent any input, so they need no room to queue it.
  var runner = Runner { running: Children<Int>.new(0), timeouts }
  var last_poll = Clock.monotonic()
  for launched, target in targets {
    invariant runner.runs.size == launched and has_own_endings(runner.runs, [])
    invariant Runner.launch_when_possible.calls.size == launched
      and not Runner.launch_when_possible returned none

    launch = runner.launch_when_possible(job, target, edit recorder, signals) else break
    runner.add(job, target, launch)

    // A wide wave takes seconds to launch, and its first commands mustn't wait that long on a
    // full pipe while their timeouts run.
    if Clock.monotonic() - last_poll >= poll_interval {
      _ = runner.timeouts.enforce(edit runner.running)
      runner.read_pipes(0s)
      runner.record_events()
      last_poll = Clock.monotonic()
    }
  }

  while not runner.running.is_empty() {
    invariant has_own_endings(runner.runs, [])

    runner.handle_events(signals)
  }

  Runner { runs, pipes, interruption, .. } = take runner
  var outcomes = List<Outcome>()
  for index, run in take runs { outcomes.push(run.finish(pipes.is_stderr_unfinished(index))) }
  WaveResult { outcomes, interruption }
}

// A wave may need more pipes than this process can have open. Its later targets then wait for
// earlier ones to end, since the shortage is no fault of theirs. Returns none after a signal.
fn Runner.launch_when_possible(
  edit self,
  job: Job,
  target: Target,
  edit recorder: Recorder,
  signals: SignalQueue,
) -> Launch? {
  claim @runs.size == old @runs.size and has_own_endings(@runs, old @runs)
  claim if result is none { @interruption is not none }
  claim recorder.is_on() == old recorder.is_on()
  claim (recorder.error is none) == (old recorder.error is none and Journal.add never failed)
  claim is_received(@interruption, old @interruption, signals)

  // A launch is repeated only if it's certain that the command didn't run.
  claim before exec.start(_, _) {
    every exec.start(_, _) returned earlier { earlier is :failed(:too_many) }
  }

  // The command starts at this target's real path. Its PWD and a script's own path are made from
  // that, so no other spelling will do. But if it's closed, the command gets neither.
  claim before exec.start(_, options) {
    options.folder is some(folder)
      and (identical(folder, system.any_path(target.real_path))
        or (last Target.is_real_path_closed(_) returned true and identical(folder, target.folder)))
  }

  // The path that the user wrote has just been seen to still lead there.
  claim before exec.start(_, _) {
    last io.real_path(path) returned found
      and identical(path, target.folder)
      and found == target.real_path
  }

  // The record knows the folder by then, so no later name can pass it off as a new one.
  claim before exec.start(_, _) {
    last Recorder.begin_launch(_, next) returned true and identical(next, target)
  }

  // A target is only called off, or left as never started, if its command didn't run.
  claim if result is none | some(:called_off(_)) {
    every exec.start(_, _) returned started { started is :failed(:too_many) }
  }

  loop {
    @note(signals.next(wait: 0s))
    if @interruption is not none { return none }
    launch = launcher.launch(job, target, edit recorder)
    if launch is not :tried(:failed(:too_many)) or @running.is_empty() { return launch }
    @handle_events(signals)
  }
}

fn Runner.add(edit self, job: Job, target: Target, take launch: Launch) {
  index = @runs.size
  capture = Capture.new(Masker.new(target, job.masks), job.keep_bytes)
  @runs.push(Run { stdout: capture, stderr: capture })
  match take launch {
    :called_off(obstacle) => @runs[index].ending = :called_off(obstacle)
    :tried(started) => {
      @pipes.add(index, started)
      @timeouts.start(index)
      stop = exec.StopOptions { grace, read_after: job.linger }
      if not @running.add(index, started, forever, stop) { panic("each index is added once") }
    }
  }
}

// Waits for output, an exit, a timeout or a signal, and handles all that has arrived.
fn Runner.handle_events(edit self, signals: SignalQueue) {
  claim @runs.size == old @runs.size and has_own_endings(@runs, old @runs)
  claim if old @interruption is not none { @interruption is not none }
  claim is_received(@interruption, old @interruption, signals)

  until_next = @timeouts.enforce(edit @running)
  (_, signal) = tasks.race(() => @read_pipes(until_next), () => signals.next())
  @record_events()
  @note(signal)
}

// Waits until there's output or an exit to record, but no longer than `wait`.
fn Runner.read_pipes(edit self, wait: Duration) {
  with Net = edit @pipes { tasks.limit_waits(wait, () => @running.wait()) }
  @timeouts.note_reads(@pipes.take_reads())
}

fn Runner.record_events(edit self) {
  claim @runs.size == old @runs.size and has_own_endings(@runs, old @runs)

  while @timeouts.next_event(edit @running) is some(event) {
    match event {
      :output(index, bytes) => @runs[index].stdout.add(bytes)
      :error(index, bytes) => @runs[index].stderr.add(bytes)
      :exited(index, ending) => @runs[index].ending = :seen(ending)
      :writable(_) => {}
    }
  }
}

// At the first signal, starts stopping every command. Their pipes are still read until they end.
fn Runner.note(edit self, signal: SignalKind?) {
  if signal is none or @interruption is not none { return }
  @interruption = signal
  @timeouts.cancel_all()
  for index in 0..@runs.size {
    // A command may have ended unnoticed while others were being launched. It keeps its own status,
    // but a long `linger` mustn't hold up the report.
    if @running.child(index) is some(child) and Exec.has_ended(child) {
      @running.set_time_limit(index, grace)
    } else {
      @running.stop(index)
    }
  }
}

fn Run.finish(take self, is_stderr_unfinished: Bool) -> Outcome {
  claim @ending is some(ending) and result.status == ending.status()

  Run { ending, stdout, stderr } = take self
  ended = ending else panic("every child has exited")
  Outcome {
    status: ended.status(),
    stdout: stdout.finish(),
    stderr: stderr.finish(),
    is_left_open: ended is :seen(seen)
      and seen.status is :exited(_) | :killed(_)
      and (not seen.complete or is_stderr_unfinished),
  }
}
