// Runs one wave: a child process for each target, all at once.
import children { Children }
import exec
import ./capture { Capture }
import ./mask { Masker }
import ./outcome { Outcome, Status }
import ./pattern { Pattern }
import ./target { Target }

pub data Job { program: Text, arguments: List<Text>, masks: List<Pattern> }

// What's known so far about one target's command.
data Run { status: Status? = none, stdout: Capture, stderr: Capture }

// Returns each target's outcome, once all of the commands have ended.
pub fn run_wave(job: Job, targets: [Target]) -> List<Outcome> {
  claim result.size == targets.size

  // The commands aren't sent any input, so they need no room to queue it.
  var running = Children<Int>.new(0), runs = List<Run>()
  for index, target in targets {
    if not running.add(index, launch(job, target)) { panic("each index is added once") }
    capture = Capture.new(Masker.new(target, job.masks))
    runs.push(Run { stdout: capture, stderr: capture })
  }

  while not running.is_empty() {
    running.wait()
    while running.next() is some(event) {
      match event {
        :output(index, bytes) => runs[index].stdout.add(bytes)
        :error(index, bytes) => runs[index].stderr.add(bytes)
        :exited(index, ending) => runs[index].status = status_of(ending)
        :writable(_) => {}
      }
    }
  }

  var outcomes = List<Outcome>()
  for run in take runs { outcomes.push(run.finish()) }
  outcomes
}

fn Run.finish(take self) -> Outcome {
  Run { status, stdout, stderr } = take self
  Outcome {
    status: status else panic("every child has exited"),
    stdout: stdout.finish(),
    stderr: stderr.finish(),
  }
}

fn launch(job: Job, target: Target) -> exec.StartResult {
  options = exec.Start {
    output: :pipe,
    error: :pipe,
    folder: target.folder,
    env: [
      exec.Variable { name: "FANFOLD_NAME", value: target.name },
      exec.Variable { name: "FANFOLD_PATH", value: target.real_path },
    ],
    // Stopping a command stops all that it started, but one that ends by itself may leave a
    // service running.
    group: :tree_until_exit,
  }

  exec.start(exec.any_program(job.program, job.arguments), options)
}

fn status_of(ending: exec.RunResult) -> Status {
  match ending.status {
    :exited(code) => :exited(code)
    :killed(signal) => :killed(signal)
    :not_runnable => :launch_failed("it isn't a program, and has no #! line")
    :failed(:missing) => :launch_failed("no such program")
    :failed(reason) => :launch_failed("{reason}")
    :timed_out | :canceled | :too_large | :needs_terminal =>
      panic("a command has no limits and no terminal")
  }
}
