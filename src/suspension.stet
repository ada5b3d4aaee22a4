// Putting off a Ctrl-Z.
import sockets
import unix { Process, ProcessControl, SignalKind }

// Runs `work`, which has to be brief. If Ctrl-Z comes meanwhile, it takes effect afterward.
pub fn put_off_during<T: Owned>(work: fn() -> T) -> T {
  (result, is_due) = sockets.receive_signals([:tstp, :cont], signals => {
    done = work()

    // If `fg` has come too, no other would follow.
    var latest: SignalKind? = none
    while signals.next(wait: 0s) is some(signal) { latest = signal }
    (done, latest is some(:tstp))
  })

  // The system never suspends process 1 for a Ctrl-Z.
  pid = Process.pid()
  if is_due and pid > 1 { _ = ProcessControl.signal(pid, :tstp) }
  result
}
