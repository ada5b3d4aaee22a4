// What has to hold under signals, kills, power cuts, a failing disk and two resumes at once.
import exec { Script }
import sim
import tasks
import server/scenarios { run_command, start_command }
import ../main { lists_in, ok, started_folders, wait_for_first_launch, with_fleet }
import ../model { Plan, Seconds }
import ./plans { with_plan }

with scenarios

fn six_healthy_targets() -> Plan {
  Plan {
    target_count: 6,
    usual_stdout: :updated,
    oddities: [],
    first: 2,
    growth: 2,
    max_wave: none,
    max_failures: :zero,
    max_unfamiliar: :zero,
    masks_times: false,
  }
}

// Rules 1 and 5, which hold however a run goes: no command starts twice, each target is listed
// once, and one that's listed as never started really wasn't.
fn expect_each_accounted_for(plan: Plan, report: Str) {
  lists = lists_in(report)
  for target in 0..plan.target_count {
    name = model.name_of(target)
    starts = started_folders().count(folder => folder == name)
    expect starts <= 1
    expect lists.sum(list => list.targets.count(each => each == name)) == 1
    expect starts == 0
      or not lists.any(list => list.heading.ends_with("never started") and list.targets.has(name))
  }
}

// However the run has gone, its record opens and is true, and the run can be finished.
fn expect_record_holds(plan: Plan) {
  shown = run_command("--show run")
  expect shown.exit_code is 0 | 1 | 3
  expect_each_accounted_for(plan, shown.stdout)

  finished = run_command("--resume run --max-failures 100% --max-unfamiliar 100%")
  expect finished.exit_code is 0 | 1
  expect_each_accounted_for(plan, finished.stdout)
  for list in lists_in(finished.stdout) {
    if list.heading.contains(": exit 0") {
      expect list.targets.all(name => started_folders().has(name))
    }
  }
}

test "a signal at any time ends the run, and every target is accounted for" (
  plan: Plan,
  seconds: Seconds,
  milliseconds: u8,
) {
  with_plan(plan, () => {
    process = start_command(plan.command_line())
    wait_for_first_launch(process)
    _ = tasks.sleep(1s * seconds + 1ms * Int(milliseconds))
    had_reported = not process.stdout().is_empty()
    started = started_folders().size
    process.signal(:int)
    exit_code = process.wait_for_exit(10s)
    expect exit_code == 130 or (had_reported and exit_code == plan.expected().exit_code)

    // One launch may already be under way when the signal comes.
    expect started_folders().size <= started + 1
    expect_each_accounted_for(plan, process.stdout())
  })
}

test "every target is accounted for when launches fail and commands are killed" {
  plan = Plan { ..six_healthy_targets(), max_failures: each(:zero, :all) }
  with_plan(plan, () => {
    result = simulate(() => run_command(plan.command_line()))

    // There's no report if fanfold itself is killed, or if neither of its streams can be written.
    if result.exit_code == 137 { return }
    if result.exit_code == 4 and Stderr.write returned :failed(_) { return }

    report = if result.exit_code == 4 { result.stderr } else { result.stdout }
    if report.is_empty() {
      // It was refused or stopped while the folders were being checked.
      expect result.exit_code is 2 | 143 and started_folders().is_empty()
    } else {
      expect_each_accounted_for(plan, report)
    }
  })
}

test "a run that's stopped by any signal at any time can be resumed" (
  plan: Plan,
  is_killed: Bool,
  seconds: Seconds,
  milliseconds: u8,
) {
  with_plan(plan, () => {
    process = start_command("--record run {plan.command_line()}")
    wait_for_first_launch(process)
    _ = tasks.sleep(1s * seconds + 1ms * Int(milliseconds))
    process.signal(if is_killed { :kill } else { :int })
    expect process.wait_for_exit(10s) is not none
    if not is_killed {
      expect lists_in(run_command("--show run").stdout) == lists_in(process.stdout())
    }

    expect_record_holds(plan)
  })
}

test "a record holds through kills, power cuts and a failing disk" {
  plan = six_healthy_targets()
  with_plan(plan, () => {
    result = simulate(() => run_command("--record run {plan.command_line()}"))
    scenarios.power_loss()
    if scenarios.read_file_bytes("run") is none {
      expect started_folders().is_empty()
      return
    }

    shown = run_command("--show run").stdout
    if result.stderr.contains("wave 2: starting") {
      expect shown.contains(": exit 0\n   svc-0 svc-1")
    }

    if result.exit_code is 0 | 1 | 3 { expect shown == result.stdout }
    expect_record_holds(plan)
  })
}

test "two resumes at once never repeat a target, whatever fails" {
  odd = model.Oddity { place: 1, behavior: model.Behavior { stdout: :current, stderr: none } }
  plan = Plan { ..six_healthy_targets(), oddities: [odd], max_wave: 2 }
  with_plan(plan, () => {
    expect run_command("--record run {plan.command_line()}").exit_code == 3
    simulate(() => {
      _ = tasks.map_index(2, _ => run_command("--resume run --accept svc-1"))
    })

    scenarios.power_loss()
    expect run_command("--show run").stdout.contains(": exit 0\n   svc-0")
    expect_record_holds(plan)
  })
}

test "two resumes that add the same folders run each once, whatever fails" {
  plan = six_healthy_targets()
  with_plan(plan, () => {
    expect run_command("--record run svc-0 svc-1 svc-2 -- maintain").exit_code == 0
    adding = "--resume run svc-3 svc-4 svc-5"
    simulate(() => { _ = tasks.map_index(2, _ => run_command(adding)) })

    scenarios.power_loss()
    shown = run_command("--show run").stdout
    expect shown.contains(": exit 0\n   svc-0 svc-1 svc-2")

    // They were either all saved, or none was saved and none was launched.
    if shown.contains("3 of 3 run") {
      expect started_folders().size == 3 and run_command(adding).exit_code == 0
    } else {
      expect run_command(adding).exit_code == 2
    }

    expect_record_holds(plan)
  })
}

test "a resume's folders, limits and accepted results are saved together or not at all" {
  with_fleet([ok(), Script {}, Script { code: 1 }], () => {
    before = run_command("--record run srv/a srv/b srv/c srv/d -- maintain").stdout

    // The failure still halts the run, so all that's left to do is to save.
    result =
      simulate(() => run_command("--resume run --accept srv/b --max-unfamiliar 7 srv/e srv/f"))
    scenarios.power_loss()
    shown = run_command("--show run").stdout
    if shown == before {
      expect result.exit_code is not 3 | 4
    } else {
      expect result.exit_code != 2
      expect shown.contains("exit 0, accepted\n   srv/b\n")
      expect shown.contains("never started\n   srv/d srv/e srv/f\n")
      expect shown.ends_with("3 of 6 run, 1 failed (limit 0), 0 unfamiliar (limit 7).\n")
    }

    expect started_folders().size == 3
  })
}
