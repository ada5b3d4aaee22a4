// Runs one wave: a child process for each target, all at once.
import children { Children }
import exec
import io
import sockets { SignalQueue }
import system
import tasks
import unix { SignalKind }
import ./capture { Capture }
import ./endings { Ending, is_true_to }
import ./job { Job }
import ./journal { Journal }
import ./launcher { Launch }
import ./mask { Masker }
import ./outcome { Outcome }
import ./pipes { Pipes }
import ./record { Recorder }
import ./target { Target }
import ./timeouts { Timeouts }

// How long a command has to clean up, between SIGTERM and SIGKILL.
const grace = 5s

// How often the pipes are read while a wave is being launched.
const poll_interval = 10ms

// What's known so far about one target's command.
data Command { ending: Ending? = none, stdout: Capture, stderr: Capture }

// If a signal cut the wave short, `outcomes` covers only the targets that had been launched.
pub data WaveResult { outcomes: List<Outcome>, interruption: SignalKind? }

// Each part knows a command by its `place`, which is its target's position in the wave, from 0.
type Runner {
  running: Children<Int>,
  pipes: Pipes = Pipes.new(),
  timeouts: Timeouts,
  commands: List<Command> = [],
  interruption: SignalKind? = none,
}

// Whether each ending in `commands` was either there `earlier`, or has since come from that very
// target.
spec fn has_own_endings(commands: [Command], earlier: [Command]) -> Bool {
  every place, command in commands {
    if command.ending is some(ending) {
      (place < earlier.size and earlier[place].ending == command.ending) or match ending {
        :seen(own) => any Children<Int>.next(_) returned some(:exited(its_place, seen)) {
          its_place == place and seen == own
        }
        :called_off(_) => was_called_off(place)
      }
    }
  }
}

// A launch comes just before its command is added, so the number of commands is then its place.
spec fn was_called_off(place: Int) -> Bool {
  any Runner.launch_when_possible(runner, _, _, _, _) returned some(:called_off(_)) {
    runner.commands.size == place
  }
}

// Whether an interruption really came from `signals`, unless it was there `earlier`.
pub spec fn is_received(
  interruption: SignalKind?,
  earlier: SignalKind?,
  signals: SignalQueue,
) -> Bool {
  interruption == earlier
    or any SignalQueue.next(queue, _) returned signal {
      identical(queue, signals) and signal == interruption
    }
}

// Launches the targets in order, and returns once all of their commands have ended.
pub fn run_wave(
  job: Job,
  targets: [Target],
  edit recorder: Recorder,
  signals: SignalQueue,
) -> WaveResult {
  claim result.outcomes.size <= targets.size
  claim if result.interruption is none { result.outcomes.size == targets.size }
  claim is_received(result.interruption, none, signals)
  claim recorder.is_on() == old recorder.is_on()
  claim (recorder.error is none) == (old recorder.error is none and Journal.add never failed)

  // Every target gets the job's own command, word for word.
  claim before exec.start(command, _) {
    identical(command, exec.any_program(job.program, job.arguments))
  }

  // The targets are taken in order, and each child is known by its target's place in the wave.
  claim before Runner.launch_when_possible(_, _, target, _, _) {
    targets.get(Runner.launch_when_possible.calls.size) is some(next) and identical(target, next)
  }

  claim before Children<Int>.add(_, place, _, _, _) {
    place == Runner.launch_when_possible.calls.size - 1
  }

  claim never uses exec.start except [Runner.launch_when_possible]

  // Every target that was launched has an outcome, so none is reported as never started.
  claim result.outcomes.size
    == Runner.launch_when_possible.calls.size - Int(Runner.launch_when_possible returned none)

  // Each outcome's status comes from the exit of that target's own command, unless it had none.
  claim every place, outcome in result.outcomes {
    (outcome.status is :launch_failed(_) and was_called_off(place))
      or any Children<Int>.next(_) returned some(:exited(its_place, ending)) {
        its_place == place and is_true_to(outcome.status, ending)
      }
  }

  timeouts.with_timeouts(
    job.timeout,
    fresh => run_commands(job, targets, edit recorder, signals, fresh),
  )
}

fn run_commands(
  job: Job,
  targets: [Target],
  edit recorder: Recorder,
  signals: SignalQueue,
  take timeouts: Timeouts,
) -> WaveResult {
  // The commands aren't sent any input, so they need no room to queue it.
  var runner = Runner { running: Children<Int>.new(0), timeouts }
  var last_poll = Clock.monotonic()
  for place, target in targets {
    invariant runner.commands.size == place and has_own_endings(runner.commands, [])
    invariant Runner.launch_when_possible.calls.size == place
      and not Runner.launch_when_possible returned none

    launch = runner.launch_when_possible(job, target, edit recorder, signals) else break
    runner.add(job, target, launch)

    // A wide wave takes seconds to launch, and its first commands mustn't wait that long on a full
    // pipe while their timeouts run.
    if Clock.monotonic() - last_poll >= poll_interval {
      _ = runner.timeouts.enforce(edit runner.running)
      runner.read_pipes(0s)
      runner.take_events()
      last_poll = Clock.monotonic()
    }
  }

  while not runner.running.is_empty() {
    invariant has_own_endings(runner.commands, [])

    runner.handle_events(signals)
  }

  Runner { commands, pipes, interruption, .. } = take runner
  var outcomes = List<Outcome>()
  for place, command in take commands {
    outcomes.push(command.finish(pipes.is_stderr_unfinished(place)))
  }

  WaveResult { outcomes, interruption }
}

// A wave may need more pipes than this process can have open. Its later targets then wait for
// earlier ones to end, since the shortage is no fault of theirs. Returns none after a signal.
fn Runner.launch_when_possible(
  edit self,
  job: Job,
  target: Target,
  edit recorder: Recorder,
  signals: SignalQueue,
) -> Launch? {
  claim @commands.size == old @commands.size and has_own_endings(@commands, old @commands)
  claim if result is none { @interruption is not none }
  claim recorder.is_on() == old recorder.is_on()
  claim (recorder.error is none) == (old recorder.error is none and Journal.add never failed)
  claim is_received(@interruption, old @interruption, signals)

  // A launch is repeated only if it's certain that the command didn't run.
  claim before exec.start(_, _) {
    every exec.start(_, _) returned earlier { earlier is :failed(:too_many) }
  }

  // The command starts at this target's real path. Its PWD and a script's own path are made from
  // that, so no other spelling will do. But if it's closed, the command gets neither.
  claim before exec.start(_, options) {
    options.folder is some(folder)
      and (identical(folder, system.any_path(target.real_path))
        or (last Target.is_real_path_closed(_) returned true and identical(folder, target.folder)))
  }

  // The path that the user wrote has just been seen to still lead there.
  claim before exec.start(_, _) {
    last io.real_path(path) returned found
      and identical(path, target.folder)
      and found == target.real_path
  }

  // The record knows the folder by then, so no later name can pass it off as a new one.
  claim before exec.start(_, _) {
    last Recorder.begin_launch(_, next) returned true and identical(next, target)
  }

  // A target is only called off, or left as never started, if its command didn't run.
  claim if result is none | some(:called_off(_)) {
    every exec.start(_, _) returned started { started is :failed(:too_many) }
  }

  loop {
    @note(signals.next(wait: 0s))
    if @interruption is not none { return none }
    launch = launcher.launch(job, target, edit recorder)
    if launch is not :tried(:failed(:too_many)) or @running.is_empty() { return launch }
    @handle_events(signals)
  }
}

fn Runner.add(edit self, job: Job, target: Target, take launch: Launch) {
  place = @commands.size
  capture = Capture.new(Masker.new(target, job.masks), job.keep_bytes)
  @commands.push(Command { stdout: capture, stderr: capture })
  match take launch {
    :called_off(obstacle) => @commands[place].ending = :called_off(obstacle)
    :tried(started) => {
      @pipes.add(place, started)
      @timeouts.start(place)
      stop = exec.StopOptions { grace, read_after: job.linger }
      if not @running.add(place, started, forever, stop) { panic("each place is added once") }
    }
  }
}

// Waits for output, an exit, a timeout or a signal, and handles all that has arrived.
fn Runner.handle_events(edit self, signals: SignalQueue) {
  claim @commands.size == old @commands.size and has_own_endings(@commands, old @commands)
  claim if old @interruption is not none { @interruption is not none }
  claim is_received(@interruption, old @interruption, signals)

  until_next = @timeouts.enforce(edit @running)
  (_, signal) = tasks.race(() => @read_pipes(until_next), () => signals.next())
  @take_events()
  @note(signal)
}

// Waits until there's output or an exit to take, but no longer than `wait`.
fn Runner.read_pipes(edit self, wait: Duration) {
  with Net = edit @pipes { tasks.limit_waits(wait, () => @running.wait()) }
  @timeouts.note_reads(@pipes.take_reads())
}

fn Runner.take_events(edit self) {
  claim @commands.size == old @commands.size and has_own_endings(@commands, old @commands)

  while @timeouts.next_event(edit @running) is some(event) {
    match event {
      :output(place, bytes) => @commands[place].stdout.add(bytes)
      :error(place, bytes) => @commands[place].stderr.add(bytes)
      :exited(place, ending) => @commands[place].ending = :seen(ending)
      :writable(_) => {}
    }
  }
}

// At the first signal, starts stopping every command. Their pipes are still read until they end.
fn Runner.note(edit self, signal: SignalKind?) {
  if signal is none or @interruption is not none { return }
  @interruption = signal
  @timeouts.cancel_all()
  for place in 0..@commands.size {
    // A command may have ended unnoticed while others were being launched. It keeps its own status,
    // but a long `linger` mustn't hold up the report.
    if @running.child(place) is some(child) and Exec.has_ended(child) {
      @running.set_time_limit(place, grace)
    } else {
      @running.stop(place)
    }
  }
}

fn Command.finish(take self, is_stderr_unfinished: Bool) -> Outcome {
  claim @ending is some(ending) and ending.agrees_with(result.status)

  Command { ending, stdout, stderr } = take self
  ended = ending else panic("every command has ended")
  Outcome {
    status: ended.status(),
    stdout: stdout.finish(),
    stderr: stderr.finish(),
    is_left_open: ended is :seen(seen)
      and seen.status is :exited(_) | :killed(_)
      and (not seen.complete or is_stderr_unfinished),
  }
}
