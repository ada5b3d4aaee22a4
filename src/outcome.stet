// What came of running the command for one target.

// How a command ended. A signal is given by its number.
pub type Status =
  | exited(Int)
  | killed(Int)
  | timed_out(Stopped)
  | interrupted(Stopped)
  | needed_terminal(Stopped)
  | launch_failed(reason: Text)
  | unknown  // Its wave began, but the wave's results were never saved.

// How a command ended once it was told to stop. It's `unseen` if even SIGKILL didn't end it in
// time.
pub type Stopped = exited(Int) | killed(Int) | unseen

// Two targets are folded together if their outcomes are equal. Both streams have been masked.
pub data Outcome {
  status: Status,
  stdout: List<u8> = [],
  stderr: List<u8> = [],
  // Something that the command left running still had one of its pipes when the reading ended.
  is_left_open: Bool = false,
}

// Whatever still had the pipes gets SIGPIPE when it next prints, which usually kills it.
pub fn Outcome.is_success(self) -> Bool { @status is :exited(0) and not @is_left_open }

// What claims mean by a failure. They don't use `is_success`, so that a slip there breaks them.
pub spec fn Outcome.is_failure(self) -> Bool { @status is not :exited(0) or @is_left_open }
