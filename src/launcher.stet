// Starts the command for one target.
import exec
import io
import ./endings { Obstacle }
import ./job { Job }
import ./record { Recorder }
import ./suspension
import ./target { Target }

pub type Launch =
  | tried(exec.StartResult)  // The system may have failed to start it, or to look at its folder.
  | called_off(Obstacle)

pub fn launch(job: Job, target: Target, edit recorder: Recorder) -> Launch {
  folder = {
    // A link may have been changed since the run began, even to a folder that has had its turn.
    if io.real_path(target.folder) != target.real_path { return :called_off(:path_changed) }
    if not recorder.begin_launch(target) { return :called_off(:record_not_updated) }
    if target.is_real_path_closed() { copy target.folder } else { target.real_folder() }
  } catch e {
    return if e.reason is :missing { :called_off(:folder_gone) } else { :tried(:failed(e.reason)) }
  }

  options = exec.Start {
    output: :pipe,
    error: :pipe,
    folder,
    env: [
      exec.Variable { name: "FANFOLD_NAME", value: target.name },
      exec.Variable { name: "FANFOLD_PATH", value: target.real_path },
    ],
    // Stopping a command stops all that it started, but one that ends by itself may leave a
    // service running.
    group: :tree_until_exit,
  }

  // A start is given up on after 30 s, even if fanfold spent them suspended.
  :tried(suspension.put_off_during(() => {
    exec.start(exec.any_program(job.program, job.arguments), options)
  }))
}
