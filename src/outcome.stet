// What came of running the command for one target.

// How a command ended.
pub type Status =
  | exited(Int)
  | killed(Int)          // with the signal's number
  | launch_failed(Text)  // with the reason

// Two targets are folded together if their outcomes are equal. Both streams have been masked.
pub data Outcome { status: Status, stdout: List<u8> = [], stderr: List<u8> = [] }

pub fn Outcome.is_success(self) -> Bool { @status is :exited(0) }
