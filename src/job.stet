// The command that every target gets, and how it's watched. It's fixed once a run has begun.
import ./pattern { Pattern }

pub data Job {
  program: Text,
  arguments: List<Text>,
  masks: List<Pattern>,
  timeout: Duration,
  // How long to keep reading after a command exits, if something that it started has its pipes.
  linger: Duration,
  keep_bytes: Size,  // of each stream
}
