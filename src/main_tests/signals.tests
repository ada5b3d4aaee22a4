// What a signal does to a run. faults.tests sends them at any time.
import exec { Script }
import tasks
import unix { SignalKind }
import server/scenarios { start_command }
import ../main { ok, six, with_fleet }

with scenarios

test "a signal stops the running commands, and every target is still reported" {
  signal: SignalKind = each(:int, :term, :hup)
  with_fleet([ok(), Script { steps: [:sleep(1h)] }], () => {
    process = start_command("--max-failures 100% {six} -- maintain")
    _ = tasks.sleep(1m)
    process.signal(signal)
    expect process.wait_for_exit(1m) == 128 + signal.number
    expect process.stdout().contains("== 2 targets: exit 0\n   srv/a srv/c\n")
    expect process.stdout().contains("interrupted, then killed by SIGTERM\n   srv/b\n")
    expect process.stdout().contains("never started\n   srv/d srv/e srv/f\n\nInterrupted by SIG")
  })
}

test "a signal during a launch leaves the rest of the wave unstarted" {
  with_fleet([Script {}], () => {
    process = start_command("--first 6 {six} -- maintain")
    while Exec.calls.count(call => call[0] == "maintain") < 3 { _ = tasks.yield_now() }
    process.signal(:int)
    expect process.wait_for_exit(1m) == 130
    launched = Exec.calls.count(call => call[0] == "maintain")
    unstarted = six.words().list()[launched..].join(" ")
    expect process.stdout().contains("never started\n   {unstarted}\n")
    expect process.stdout().contains(": exit 0, unfamiliar\n   srv/a\n")
  })
}
