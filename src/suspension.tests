import sockets { FakeSignals }
import tasks
import unix { FakeProcess }

with Signals = FakeSignals.new(), Process, ProcessControl = FakeProcess.new()

// Returns the signals that fanfold sends itself, if `arriving` come during its work.
fn sent_after(arriving: [SignalKind]) -> List<SignalKind> {
  Process.live_pids = [Process.own_pid]
  for turn, signal in arriving { Signals.after(1s * (turn + 1), signal) }
  put_off_during(() => {
    _ = tasks.sleep(1m)
    expect Process.sent_signals.is_empty()
  })

  expect Process.sent_signals.all(sent => sent.pid == Process.own_pid and not sent.group)
  Process.sent_signals.map(sent => sent.what)
}

test "a Ctrl-Z during the work is sent again once it's done" {
  arriving: List<SignalKind> = each([:tstp], [:tstp, :tstp], [:cont, :tstp])
  expect sent_after(arriving) == [:tstp]
}

test "nothing is sent if no Ctrl-Z came, or if `fg` followed it" {
  arriving: List<SignalKind> = each([], [:cont], [:tstp, :cont])
  expect sent_after(arriving).is_empty()
}

test "process 1 isn't suspended" {
  Process.own_pid = 1
  expect sent_after([:tstp]).is_empty()
}
