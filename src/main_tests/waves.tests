// How a run widens, and what halts it.
import exec { Script }
import tasks
import server/scenarios { run_command, start_command }
import ../main { ok, printing, run_in, six, started_folders, twelve, wave_sizes, with_fleet }

with scenarios

test "a fleet that agrees is one group" {
  with_fleet([], () => {
    result = run_command("--first 2 {six} -- maintain --now")
    expect result.exit_code == 0
    expect result.stdout == """
      == 6 targets: exit 0
         srv/a srv/b srv/c srv/d srv/e srv/f
         stdout:
         | ok

      Finished after 2 waves: 6 of 6 run, 0 failed (limit 0), 0 unfamiliar (limit 0).

      """
    expect result.stderr == """
      wave 1: starting 2 targets
      wave 1: 2 of 6 run, 0 failed (limit 0), 0 unfamiliar (limit 0)
      wave 2: starting 4 targets
      wave 2: 6 of 6 run, 0 failed (limit 0), 0 unfamiliar (limit 0)

      """
    expect Exec.calls.count(call => call == ["maintain", "--now"]) == 6
  })
}

test "the options set the size of each wave" {
  (options, sizes): (Str, List<Int>) = each(
    ("", [3, 3]),
    ("--first 1", [1, 2, 3]),
    ("--first 1 --growth 4", [1, 4, 1]),
    ("--first 1 --max-wave 2", [1, 2, 2, 1]),
    ("--first 5 --max-wave 4", [4, 2]),
    ("--first 1 --growth {Int.max_value()}", [1, 5]),
  )
  with_fleet([], () => {
    expect wave_sizes(run_command("{options} {six} -- maintain").stderr) == sizes
  })
}

test "a wave's commands all run at once, and the next wave waits for them" {
  with_fleet(List.filled(6, Script { steps: [:sleep(1m)] }), () => {
    process = start_command("--first 4 {six} -- maintain")
    _ = tasks.sleep(50s)
    expect started_folders().size == 4
    expect process.wait_for_exit(80s) == 0
  })
}

test "a slow failure is waited for, and then nothing more is launched" {
  with_fleet([ok(), Script { code: 1, steps: [:sleep(1m), :stdout("ok\n")] }], () => {
    result = run_command("{six} -- maintain")
    expect result.exit_code == 3
    expect result.stdout.contains("== 1 target: exit 1\n   srv/b\n")
    expect result.stdout.contains("== 3 targets: never started\n   srv/d srv/e srv/f\n")
    expect Exec.calls.count(call => call[0] == "maintain") == 3
  })
}

test "a tolerated failure lets the run finish, but not with 0" {
  with_fleet([Script { code: 1 }], () => {
    result = run_command("--max-failures 1 {six} -- maintain")
    expect result.exit_code == 1 and result.stdout.contains("6 of 6 run, 1 failed (limit 1)")
  })
}

test "a share of failures is judged after each wave, against the targets that have run" {
  var scripts = List.filled(9, Script {})
  for locked in [1, 5, 6] { scripts[locked].code = 1 }
  with_fleet(scripts, () => {
    result = run_in(twelve, "--first 1 --growth 3 --max-wave 5 --max-failures 25%")
    expect result.exit_code == 3
    expect result.stdout == """
      == 6 targets: exit 0
         a c d e h i

      == 3 targets: exit 1
         b f g

      == 3 targets: never started
         j k l

      Halted after 3 waves: 9 of 12 run, 3 failed (limit 25%), 0 unfamiliar (limit 0).

      """
  })
}

test "an unfamiliar result in the last wave is exit 1, unless it's tolerated" {
  (limit, exit_code) = each((0, 1), (1, 0))
  with_fleet([ok(), ok(), ok(), Script {}], () => {
    expect run_command("--max-unfamiliar {limit} {six} -- maintain").exit_code == exit_code
  })
}

test "one tolerated result doesn't let more like it through" {
  with_fleet(printing("ok ok " + "wiped ".repeat(10)), () => {
    result = run_in(twelve, "--max-unfamiliar 1")
    expect result.exit_code == 3
    expect result.stdout == """
      == 7 targets: exit 0, unfamiliar
         c d e f g h i
         stdout:
         | wiped

      == 2 targets: exit 0
         a b
         stdout, compared with the most common:
         - wiped
         + ok

      == 3 targets: never started
         j k l

      Halted after 2 waves: 9 of 12 run, 0 failed (limit 0), 7 unfamiliar (limit 1).

      """
  })
}

test "a share counts an unfamiliar result in each wave that has it" {
  with_fleet(printing("ok ok ok skipped skipped"), () => {
    result = run_in("a b c d e f g h", "--first 2 --max-wave 2 --max-unfamiliar 25%")
    expect result.exit_code == 3
    expect result.stdout == """
      == 4 targets: exit 0
         a b c f
         stdout:
         | ok

      == 2 targets: exit 0, unfamiliar
         d e
         stdout, compared with the most common:
         - ok
         + skipped

      == 2 targets: never started
         g h

      Halted after 3 waves: 6 of 8 run, 0 failed (limit 0), 2 unfamiliar (limit 25%).

      """
  })
}

test "the familiar result stays the same when it's outnumbered" {
  with_fleet(printing("ok ok " + "skipped ".repeat(7)), () => {
    result = run_in(twelve, "--max-unfamiliar 7")
    expect result.exit_code == 0
    expect result.stdout == """
      == 7 targets: exit 0, unfamiliar
         c d e f g h i
         stdout:
         | skipped

      == 5 targets: exit 0
         a b j k l
         stdout, compared with the most common:
         - skipped
         + ok

      Finished after 3 waves: 12 of 12 run, 0 failed (limit 0), 7 unfamiliar (limit 7).

      """
  })
}

test "the familiar result comes from the first wave that has a success" {
  var scripts = printing("old old new new new old")
  scripts[0].code = 1
  with_fleet(scripts, () => {
    result = run_in("a b c d e f", "--first 1 --max-failures 1 --max-unfamiliar 1")
    expect result.exit_code == 1
    expect result.stdout == """
      == 3 targets: exit 0, unfamiliar
         c d e
         stdout:
         | new

      == 2 targets: exit 0
         b f
         stdout, compared with the most common:
         - new
         + old

      == 1 target: exit 1
         a
         stdout, compared with the most common:
         - new
         + old

      Finished over a limit after 3 waves: 6 of 6 run, 1 failed (limit 1), 3 unfamiliar (limit 1).

      """
  })
}
