// Adding folders to a recorded run.
import codec
import exec { Script }
import tasks
import server/scenarios { run_command, start_command }
import ../main {
  exit_and_report, make_folders, printing, refusal, started_folders, twelve, wave_sizes, with_fleet,
}

with scenarios

// This was written before a resume could take folders. In it a and b printed "ok", and c printed
// "skipped". Then it was resumed with `--accept c --max-wave 2`.
const old_record = """
  ZmFuZm9sZCByZWNvcmQgMQoAAAAAAAAA2HbyEpEAx98ZWoO/NAjyF/yFBUG7a0uhy6HG6wID4EEwQTCGFw1+FE9b
  L73O4YbqGoCEHh4AgMakfo0DSG1haW50YWluYGAaAAAQowTfMG9ds2xq4UFhRy9oZXJlL2FHL2hlcmUvYUFhQWJH
  L2hlcmUvYkcvaGVyZS9iQWJBY0cvaGVyZS9jRy9oZXJlL2NBY8GH/QPBRbljwcCQhNlnL4ikzfv/Q29rCkDBQvAA
  AMFwVgDBwJCE2WcviKTN+/9Ic2tpcHBlZApAwULwAADB+2SCgCpBX0ECg0uhy6HG6wLg4A==
  """

test "a resume takes more folders, whether the run has finished or halted" {
  with_fleet(printing("ok ok ok ok ok ok skipped ok ok ok skipped"), () => {
    make_folders("{twelve} m n")
    first = """
      == 3 targets: exit 0
         a b c
         stdout:
         | ok

      Finished after 1 wave: 3 of 3 run, 0 failed (limit 0), 0 unfamiliar (limit 0).

      """
    expect exit_and_report("--record run a b c -- maintain") == (0, first)

    second = """
      == 5 targets: exit 0
         a b c d e
         stdout:
         | ok

      Finished after 2 waves: 5 of 5 run, 0 failed (limit 0), 0 unfamiliar (limit 0).

      """
    expect exit_and_report("--resume run d e") == (0, second)

    expect run_command("--resume run --max-unfamiliar 5 f nowhere")
      == refusal("nowhere: no such folder")

    groups = """
      == 8 targets: exit 0
         a b c d e f h i
         stdout:
         | ok

      == 1 target: exit 0, unfamiliar
         g
         stdout, compared with the most common:
         - ok
         + skipped


      """
    third = groups + """
      == 2 targets: never started
         j k

      Halted after 3 waves: 9 of 11 run, 0 failed (limit 0), 1 unfamiliar (limit 0).

      """
    expect exit_and_report("--resume run f g h i j k") == (3, third)

    // A count is over its limit, so the new folder is only saved.
    fourth = groups + """
      == 3 targets: never started
         j k l

      Halted after 3 waves: 9 of 12 run, 0 failed (limit 0), 1 unfamiliar (limit 0).

      """
    expect exit_and_report("--resume run l") == (3, fourth)

    last = """
      == 11 targets: exit 0
         a b c d e f h i j l m
         stdout:
         | ok

      == 2 targets: exit 0, accepted
         g k
         stdout, compared with the most common:
         - ok
         + skipped

      Finished after 4 waves: 13 of 13 run, 0 failed (limit 0), 0 unfamiliar (limit 0).

      """
    expect exit_and_report("--resume run --accept g m") == (0, last)
    expect exit_and_report("--resume run n -- true") == (2, "")
    expect exit_and_report("--show run") == (0, last)
    expect started_folders().join(" ") == "{twelve} m"
  })
}

test "a record from before folders could be added takes them too" {
  with_fleet(printing("skipped"), () => {
    make_folders(twelve)
    scenarios.write_file("run", codec.from_base64(old_record) else panic("it's base64"))
    expect run_command("--resume run d c/")
      == refusal("c/: the same folder as the run's earlier target c")

    result = run_command("--resume run d e f")
    expect result.exit_code == 0 and wave_sizes(result.stderr) == [2, 1]
    expect result.stdout.contains("== 4 targets: exit 0\n   a b e f\n")
    expect result.stdout.contains("== 2 targets: exit 0, accepted\n   c d\n")
    expect exit_and_report("--show run") == (0, result.stdout)
  })
}

test "folders that are added after a kill don't join the wave that's unknown" {
  with_fleet([Script { steps: [:sleep(1h)] }], () => {
    process = start_command("--record run srv/a srv/b -- maintain")
    _ = tasks.sleep(1m)
    process.signal(:kill)
    expect process.wait_for_exit(1m) is not none

    unknown = "== 2 targets: result unknown\n   srv/a srv/b\n\n"
    expect run_command("--resume run srv/c").stdout.starts_with(unknown + "== 1 target: never")
    result = run_command("--resume run --max-failures 2 srv/d")
    expect result.exit_code == 1 and result.stdout.contains(unknown)
    expect result.stdout.starts_with("== 2 targets: exit 0\n   srv/c srv/d\n")
    expect exit_and_report("--show run") == (1, result.stdout)
  })
}

test "folders that can't be saved aren't launched" {
  with_fleet([], () => {
    before = exit_and_report("--record run srv/a -- maintain")
    scenarios.set_disk_fault(:full)
    result = run_command("--resume run srv/b")
    expect result.exit_code == 5 and result.stdout.contains("never started\n   srv/b\n")
    expect exit_and_report("--show run") == before and started_folders() == ["srv/a"]
  })
}
