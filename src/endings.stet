// Turns the way that a target's turn ended into its status.
import exec
import ./outcome { Status, Stopped }

pub type Ending =
  | seen(exec.RunResult)  // The system reported it, though the command may not have started.
  | called_off(Obstacle)

// Fanfold's own reasons for not asking the system to start a command.
pub type Obstacle = folder_gone | path_changed | record_not_updated

// An obstacle and a system error may both give these, and their targets are then folded together.
const folder_is_gone = "its folder is gone"
const system_failed = "the system failed, and it may have begun"

pub spec fn Ending.agrees_with(self, status: Status) -> Bool {
  match self {
    :seen(ending) => is_true_to(status, ending)
    :called_off(_) => status is :launch_failed(_)
  }
}

pub fn Ending.status(self) -> Status {
  claim @agrees_with(result)

  match self {
    :seen(ending) => status_of(ending)
    :called_off(:folder_gone) => :launch_failed(folder_is_gone)
    :called_off(:path_changed) => :launch_failed("its path now leads elsewhere")
    :called_off(:record_not_updated) => :launch_failed(system_failed)
  }
}

// Whether `status` says just how the system saw a command end, with its own exit code or signal.
pub spec fn is_true_to(status: Status, ending: exec.RunResult) -> Bool {
  match status {
    :exited(code) => ending.status == :exited(code)
    :killed(signal) => ending.status == :killed(signal)
    :timed_out(stopped) => ending.status is :timed_out and is_true_to_stop(stopped, ending)
    :interrupted(stopped) => ending.status is :canceled and is_true_to_stop(stopped, ending)
    :needed_terminal(stopped) =>
      ending.status is :needs_terminal and is_true_to_stop(stopped, ending)
    :launch_failed(_) => ending.status is :not_runnable | :failed(_)
    :unknown => false
  }
}

spec fn is_true_to_stop(stopped: Stopped, ending: exec.RunResult) -> Bool {
  match stopped {
    :exited(code) => ending.stop_result is some(:exited(seen)) and seen == code
    :killed(signal) => ending.stop_result is some(:killed(seen)) and seen == signal
    :unseen => ending.stop_result is not some(:exited(_) | :killed(_))
  }
}

fn status_of(ending: exec.RunResult) -> Status {
  claim is_true_to(result, ending)

  match ending.status {
    :exited(code) => :exited(code)
    :killed(signal) => :killed(signal)
    :not_runnable => :launch_failed("it isn't a program, and has no #! line")
    :failed(:missing) => :launch_failed("no such program")
    :failed(:not_folder) => :launch_failed(folder_is_gone)
    :failed(:busy | :canceled | :other) => :launch_failed(system_failed)
    :failed(reason) => :launch_failed("{reason}")
    :timed_out => :timed_out(how_it_stopped(ending))
    :needs_terminal => :needed_terminal(how_it_stopped(ending))
    :canceled => :interrupted(how_it_stopped(ending))
    :too_large => panic("nothing limits a command's output")
  }
}

fn how_it_stopped(ending: exec.RunResult) -> Stopped {
  match ending.stop_result {
    some(:exited(code)) => :exited(code)
    some(:killed(signal)) => :killed(signal)
    some(:gone | :timed_out) | none => :unseen
  }
}

// Two commands that ran are only given one status if they ended in the same way. If they had to be
// stopped, that includes the exit code or the signal that they then ended with.
pub proof fn endings_are_told_apart(a: exec.RunResult, b: exec.RunResult) {
  require status_of(a) == status_of(b)
  claim a.status is :not_runnable | :failed(_) or a.status == b.status
  claim if a.status is :timed_out | :canceled | :needs_terminal
      and a.stop_result is some(:exited(_) | :killed(_)) {
    a.stop_result == b.stop_result
  }
}
