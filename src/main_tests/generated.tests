// Generated runs and resumes are compared with the simple model in src/model.tests.
import server/scenarios { CommandResult, run_command }
import ../main { lists_in, make_folders, started_folders }
import ../model { Expected, Plan, Resumes }
import ./plans { with_plan }

with scenarios

fn expect_match(result: CommandResult, expected: Expected) {
  expect lists_in(result.stdout) == expected.lists
  expect result.stdout.ends_with("\n\n{expected.last_line}\n")
  expect result.stderr == expected.progress
  expect result.exit_code == expected.exit_code
  expect started_folders() == expected.started
}

test "a whole run matches a simple model" (plan: Plan) {
  with_plan(plan, () => expect_match(run_command(plan.command_line()), plan.expected()))
}

test "a recorded run and its resumes match a simple model" (plan: Plan, resumes: Resumes) {
  with_plan(plan, () => {
    var run = model.Run.new(plan), latest = run_command("--record run {plan.command_line()}")
    expect_match(latest, run.go_on())
    for resume in resumes {
      saved = scenarios.read_file_bytes("run")
      folders = run.folders_for(resume)
      make_folders(folders)
      result = run_command("--resume run {run.options_for(resume)} {folders}")
      if run.resume(resume) is some(expected) {
        expect_match(result, expected)
        latest = result
      } else {
        expect result.exit_code == 2 and scenarios.read_file_bytes("run") == saved
      }

      expect run_command("--show run") == CommandResult { ..latest, stderr: "" }
    }
  })
}
