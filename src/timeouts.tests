import exec { FakeExec, FakeStreams, Script, Scripts }
import sockets { FakeSignals }
import tasks

with Exec, Scripts = FakeExec.new(), Net = FakeStreams.new(), Signals = FakeSignals.new()

// Masking takes no time in main_tests/, so only this shows whose time it's counted as.
test "the time that's spent handling output, from either stream, goes on its own command" {
  Exec.register_once("maintain", Script { steps: [each(:stdout("x"), :stderr("x"))] })
  Exec.register_once("maintain", Script {})
  with_timeouts(1h, fresh => {
    var timeouts = fresh, running = Children<Int>.new(0)
    for place in 0..2 {
      _ = running.add(place, exec.start("maintain", exec.Start { output: :pipe, error: :pipe }))
      timeouts.start(place)
    }

    while not running.is_empty() {
      running.wait()
      while timeouts.next_event(edit running) is some(event) {
        if event is :output(_, _) | :error(_, _) { _ = tasks.sleep(7s) }
      }
    }

    expect 1us * timeouts.stopwatch.spent_on_others(0) == 0s
    expect 1us * timeouts.stopwatch.spent_on_others(1) == 7s
  })
}
