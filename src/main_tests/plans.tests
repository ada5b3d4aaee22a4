// Plays the model's plans on the simulated machine, for generated.tests and faults.tests.
import io
import sockets
import tasks
import server/scenarios
import ../main { make_folders }
import ../model { Plan }

// Plays one target's command, as a process on the simulated machine. Its name is split between two
// writes, and `took` varies the order in which a wave's commands end.
fn play(plan: Plan) -> u8 {
  name = Env.get("FANFOLD_NAME") else panic("every command is given its name")
  target = name.trim_prefix("svc-").to_int() else panic("every name has a number")
  behavior = plan.behavior_of(target)
  io.write_stdout("in /here/{name}, s")
  _ = tasks.sleep(1s * behavior.took)
  io.write_stdout("vc-{target} took {behavior.took}s: {behavior.stdout.name}")
  if behavior.stderr is some(word) { io.print_error("{name} is {word.name}") }

  match behavior.ending {
    :succeeds | :also_succeeds => {}
    :exits(code) => return code.number
    :dies(signal) => Signals.exit_with_signal(signal.kind)
    :hangs => _ = tasks.sleep(1h)
    :hangs_past_sigterm => _ = sockets.receive_signals([:term], _ => tasks.sleep(1h))
    :hangs_then_exits(code) => {
      _ = sockets.receive_signals([:term], signals => signals.next())
      return code.number
    }
  }

  0
}

// Runs a test on a machine that has the plan's folders, where `maintain` behaves as it says.
pub fn with_plan(plan: Plan, scene: fn()) {
  scenarios.run(main.main, autostart: false, other_programs: _ => play(plan) catch _ { 99 }, () => {
    make_folders(plan.folders())
    scene()
  })
}
