// Runs one wave: a child process for each target, all at once.
import children { Children }
import exec
import ./capture { Capture }
import ./mask { Masker }
import ./outcome { Outcome, Status, Stopped }
import ./pattern { Pattern }
import ./target { Target }

pub data Job {
  program: Text,
  arguments: List<Text>,
  masks: List<Pattern>,
  timeout: Duration,
  // How long to keep reading after a command exits, if something that it started has its pipes.
  linger: Duration,
}

// How long a command has to clean up, between SIGTERM and SIGKILL.
const grace = 5s

// What's known so far about one target's command.
data Run { ending: exec.RunResult? = none, stdout: Capture, stderr: Capture }

// Returns each target's outcome, once all of the commands have ended.
pub fn run_wave(job: Job, targets: [Target]) -> List<Outcome> {
  claim result.size == targets.size

  // The commands aren't sent any input, so they need no room to queue it.
  var running = Children<Int>.new(0), runs = List<Run>()
  stop = exec.StopOptions { grace, read_after: job.linger }
  for index, target in targets {
    if not running.add(index, launch(job, target), job.timeout, stop) {
      panic("each index is added once")
    }

    capture = Capture.new(Masker.new(target, job.masks))
    runs.push(Run { stdout: capture, stderr: capture })
  }

  while not running.is_empty() {
    running.wait()
    while running.next() is some(event) {
      match event {
        :output(index, bytes) => runs[index].stdout.add(bytes)
        :error(index, bytes) => runs[index].stderr.add(bytes)
        :exited(index, ending) => runs[index].ending = ending
        :writable(_) => {}
      }
    }
  }

  var outcomes = List<Outcome>()
  for run in take runs { outcomes.push(run.finish()) }
  outcomes
}

fn Run.finish(take self) -> Outcome {
  Run { ending, stdout, stderr } = take self
  ended = ending else panic("every child has exited")
  Outcome {
    status: status_of(ended),
    stdout: stdout.finish(),
    stderr: stderr.finish(),
    is_left_open: ended.status is :exited(_) | :killed(_) and not ended.complete,
  }
}

fn launch(job: Job, target: Target) -> exec.StartResult {
  options = exec.Start {
    output: :pipe,
    error: :pipe,
    folder: target.folder,
    env: [
      exec.Variable { name: "FANFOLD_NAME", value: target.name },
      exec.Variable { name: "FANFOLD_PATH", value: target.real_path },
    ],
    // Stopping a command stops all that it started, but one that ends by itself may leave a
    // service running.
    group: :tree_until_exit,
  }

  exec.start(exec.any_program(job.program, job.arguments), options)
}

fn status_of(ending: exec.RunResult) -> Status {
  match ending.status {
    :exited(code) => :exited(code)
    :killed(signal) => :killed(signal)
    :not_runnable => :launch_failed("it isn't a program, and has no #! line")
    :failed(:missing) => :launch_failed("no such program")
    :failed(reason) => :launch_failed("{reason}")
    :timed_out => :timed_out(how_it_stopped(ending))
    :needs_terminal => :needed_terminal(how_it_stopped(ending))
    :canceled | :too_large => panic("nothing cancels a command, or limits its output")
  }
}

fn how_it_stopped(ending: exec.RunResult) -> Stopped {
  match ending.stop_result {
    some(:exited(code)) => :exited(code)
    some(:killed(signal)) => :killed(signal)
    some(:gone | :timed_out) | none => :unseen
  }
}
