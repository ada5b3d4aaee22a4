// Starts the command for one target.
import exec
import io
import ./job { Job }
import ./record { Recorder }
import ./suspension
import ./target { Target }

pub fn launch(job: Job, target: Target, edit recorder: Recorder) -> exec.StartResult {
  folder = {
    // A link may have been changed since the run began, even to a folder that has had its turn.
    if io.real_path(target.folder) != target.real_path { return :failed(:changed) }
    if not recorder.begin_launch(target) { return :failed(:other) }
    if target.is_real_path_closed() { copy target.folder } else { target.real_folder() }
  } catch e {
    return :failed(if e.reason is :missing { :not_folder } else { e.reason })
  }

  options = exec.Start {
    output: :pipe,
    error: :pipe,
    folder,
    env: [
      exec.Variable { name: "FANFOLD_NAME", value: target.name },
      exec.Variable { name: "FANFOLD_PATH", value: target.real_path },
    ],
    // Stopping a command stops all that it started, but one that ends by itself may leave a
    // service running.
    group: :tree_until_exit,
  }

  // A start is given up on after 30 s, even if fanfold spent them suspended.
  suspension.put_off_during(() => exec.start(exec.any_program(job.program, job.arguments), options))
}
