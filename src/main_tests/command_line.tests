// The help, and the command lines that are refused. Those of a resume are in resuming.tests.
import server/scenarios { run_command }
import ../main { exit_and_report, refusal, six, started_folders, with_fleet }

with scenarios

test "the help shows each form, and the options" {
  with_fleet([], () => {
    (exit_code, help) = exit_and_report("--help")
    expect exit_code == 0 and help.count("usage:") == 1
    expect help.contains("fanfold --record FILE [OPTIONS] FOLDER... -- COMMAND [ARGUMENT...]\n")
    expect help.contains("fanfold --resume FILE [--accept TARGET]... [OPTIONS] [FOLDER...]\n")
    expect help.contains("fanfold --show FILE\n") and help.contains("\n  --growth N ")
  })
}

test "a mistake on the command line starts nothing" {
  with_fleet([], () => {
    expect run_command("{six} srv/z -- maintain") == refusal("srv/z: no such folder")
    expect run_command("{six} srv/a/x -- maintain") == refusal("srv/a/x: not a folder")
    expect run_command("{six} '' -- maintain") == refusal("a folder's name is empty")
    expect run_command("{six} srv/b/ -- maintain") == refusal("srv/b/: the same folder as srv/b")
    expect run_command("{six} srv/a -- maintain") == refusal("srv/a: the same folder as srv/a")
    for arguments in ["srv/a maintain", "srv/a --", "-- maintain"] {
      expect run_command(arguments)
        == refusal("expected FOLDER... -- COMMAND [ARGUMENT...] (see --help)")
    }

    for option in [
      "--first 0",
      "--growth 1",
      "--max-wave 0",
      "--max-failures 101%",
      "--timeout 0s",
      `--mask {pid}`,
    ] {
      expect run_command("{option} {six} -- maintain").exit_code == 2
    }

    expect not Exec.calls.any(call => call[0] == "maintain")
  })
}

test "a file that can't be recorded to or shown is refused" {
  with_fleet([], () => {
    scenarios.write_file("notes", "mine")
    expect run_command("--record notes {six} -- maintain") == refusal("notes: it already exists")
    expect run_command("--record absent/run {six} -- maintain").exit_code == 2
    expect run_command("--record run srv/z -- maintain") == refusal("srv/z: no such folder")
    expect run_command("--show run") == refusal("run: no such file or folder")
    expect run_command("--show notes") == refusal("notes: not a record of a run")
    expect run_command("--show srv") == refusal("srv: not a record of a run")
    for rest in ["srv/a", "--", "-- maintain", "--first 3", "--max-failures 1", "--record run"] {
      expect run_command("--show notes {rest}") == refusal("--show takes nothing else (see --help)")
    }

    expect scenarios.read_file("notes") == "mine" and started_folders().is_empty()
  })
}
