// Going on from a halt, with new limits and accepted results.
import exec { Script }
import server/scenarios { run_command }
import ../main {
  exit_and_report, make_folders, ok, printing, refusal, run_in, six, started_folders, twelve,
  with_fleet,
}

with scenarios

test "a run goes on from each halt, and its report covers all of it" {
  var scripts = printing("ok ok skipped ok skipped busy ok ok ok skipped ok ok ok ok ok wiped")
  scripts[5].code = 1
  with_fleet(scripts, () => {
    first = run_in("{twelve} m n o p", "--record run --first 1")
    expect first.exit_code == 3
    expect first.stdout == """
      == 2 targets: exit 0
         a b
         stdout:
         | ok

      == 1 target: exit 0, unfamiliar
         c
         stdout, compared with the most common:
         - ok
         + skipped

      == 13 targets: never started
         d e f g h i j k l m n o p

      Halted after 2 waves: 3 of 16 run, 0 failed (limit 0), 1 unfamiliar (limit 0).

      """

    second = """
      == 4 targets: exit 0
         a b d g
         stdout:
         | ok

      == 2 targets: exit 0, accepted
         c e
         stdout, compared with the most common:
         - ok
         + skipped

      == 1 target: exit 1
         f
         stdout, compared with the most common:
         - ok
         + busy

      == 9 targets: never started
         h i j k l m n o p

      Halted after 3 waves: 7 of 16 run, 1 failed (limit 0), 0 unfamiliar (limit 0).

      """
    expect exit_and_report("--resume run --accept c") == (3, second)

    // A refused resume doesn't save its new limit.
    expect exit_and_report("--resume run --max-failures 1 --accept f") == (2, "")
    expect exit_and_report("--resume run") == (3, second)

    last = """
      == 11 targets: exit 0
         a b d g h i k l m n o
         stdout:
         | ok

      == 3 targets: exit 0, accepted
         c e j
         stdout, compared with the most common:
         - ok
         + skipped

      == 1 target: exit 1
         f
         stdout, compared with the most common:
         - ok
         + busy

      == 1 target: exit 0, unfamiliar
         p
         stdout, compared with the most common:
         - ok
         + wiped

      Finished over a limit after 6 waves: 16 of 16 run, 1 failed (limit 1), 1 unfamiliar (limit 0).

      """
    expect exit_and_report("--resume run --max-failures 1 --max-wave 4") == (1, last)
    expect exit_and_report("--show run") == (1, last)
    expect started_folders().size == 16
  })
}

test "accepting the results of a finished run makes it exit with 0" {
  with_fleet(printing("ok ok skipped skipped skipped moved"), () => {
    first = run_in("a b c d e f", "--record run --first 2")
    expect first.exit_code == 1
    expect first.stdout == """
      == 3 targets: exit 0, unfamiliar
         c d e
         stdout:
         | skipped

      == 2 targets: exit 0
         a b
         stdout, compared with the most common:
         - skipped
         + ok

      == 1 target: exit 0, unfamiliar
         f
         stdout, compared with the most common:
         - skipped
         + moved

      Finished over a limit after 2 waves: 6 of 6 run, 0 failed (limit 0), 4 unfamiliar (limit 0).

      """

    accepted = """
      == 3 targets: exit 0, accepted
         c d e
         stdout:
         | skipped

      == 2 targets: exit 0
         a b
         stdout, compared with the most common:
         - skipped
         + ok

      == 1 target: exit 0, accepted
         f
         stdout, compared with the most common:
         - skipped
         + moved

      Finished after 2 waves: 6 of 6 run, 0 failed (limit 0), 0 unfamiliar (limit 0).

      """
    expect exit_and_report("--resume run --accept e --accept a --accept f") == (0, accepted)

    saved = scenarios.read_file_bytes("run")
    expect exit_and_report("--resume run --accept a --accept c --max-failures 0") == (0, accepted)
    expect scenarios.read_file_bytes("run") == saved
  })
}

test "a resume that's refused launches nothing and saves nothing" {
  with_fleet([ok(), Script {}, Script { code: 1 }], () => {
    expect run_command("--record run {six} -- maintain").exit_code == 3
    saved = scenarios.read_file_bytes("run")
    make_folders("new")
    resume = "--resume run --max-failures 1 --accept srv/b new"
    expect run_command("{resume} --accept srv/c")
      == refusal("srv/c: a failure can't be accepted, so raise --max-failures instead")
    expect run_command("{resume} --accept srv/d")
      == refusal("srv/d: it never started, so it has no result to accept")
    expect run_command("{resume} --accept b") == refusal("b: not a target of this run")
    expect run_command("{resume} --accept new")
      == refusal("new: it never started, so it has no result to accept")
    for (folder, reason) in [
      ("nowhere", "no such folder"),
      ("new/x", "not a folder"),
      ("new/", "the same folder as new"),
      ("srv/a", "the same folder as the run's earlier target srv/a"),
      ("srv/d", "the same folder as the run's earlier target srv/d"),
      ("/here/srv/c/", "the same folder as the run's earlier target srv/c"),
    ] {
      expect run_command("{resume} {folder}") == refusal("{folder}: {reason}")
    }

    expect run_command("{resume} ''") == refusal("a folder's name is empty")
    for rest in [
      "--",
      "-- maintain",
      "--first 3",
      "--growth 2",
      "--mask ok",
      "--timeout 1s",
      "--linger 2s",
      "--keep 9",
      "--record other",
      "--show run",
    ] {
      expect run_command("{resume} {rest}").stderr.contains(" takes ")
    }

    for arguments in ["--show run", "srv/d -- maintain"] {
      expect run_command("--accept srv/b {arguments}")
        == refusal("--accept needs --resume (see --help)")
    }

    expect run_command("--resume other") == refusal("other: no such file or folder")
    expect run_command("--resume srv/a/x") == refusal("srv/a/x: not a record of a run")
    expect scenarios.read_file_bytes("run") == saved and started_folders().size == 3
  })
}
