// How the commands' output is masked and kept, and where the report goes.
import exec { Script }
import tasks
import server/scenarios { run_command, start_command }
import ../main { run_in, six, with_fleet }

with scenarios

test "outputs that differ only in a declared part are folded" {
  with_fleet(
    ["a took 9ms\n", "b took 12.5ms\n"].map(line => Script { steps: [:stdout(line)] }),
    () => {
      result = run_command(`--mask 'took {number}ms' srv/a srv/b -- maintain`)
      expect result.exit_code == 0 and result.stdout.contains(`| {name} took {number}ms`)
    },
  )
}

test "every mask applies to both streams" {
  scripts = ["pid 7 took 9ms\n", "pid 80 took 12ms\n"].map(line => Script {
    steps: [:stdout(line), :stderr(line)],
  })

  with_fleet(scripts, () => {
    result = run_command(`--mask 'pid {number}' --mask '{number}ms' srv/a srv/b -- maintain`)
    shown = `   | pid {number} took {number}ms`
    expect result.exit_code == 0
    expect result.stdout.contains("   stdout:\n{shown}\n   stderr:\n{shown}\n")
  })
}

test "a rare result is shown as its difference from the most common, once both are masked" {
  logs = [
    ("api", "9fa0", "12", "ok\n"),
    ("db", "c01d", "7.5", "ok\n"),
    ("web", "77e1", "9", "skipped"),
  ]
  scripts = logs.map(((name, commit, took, ending)) => Script {
    steps: [
      :stdout("commit {commit}\nstep 1\nstep 2\nstep 3\nstep 4\ntook {took}ms\n{ending}"),
      :stderr("{name}: cache in /here/{name}/cache\n"),
    ],
  })

  with_fleet(scripts, () => {
    result = run_in("api db web", `--mask 'took {number}ms' --mask 'commit {hex}'`)
    expect result.exit_code == 1
    expect result.stdout == """
      == 2 targets: exit 0
         api db
         stdout:
         | commit \{hex}
         | step 1
         | step 2
         | step 3
         | step 4
         | took \{number}ms
         | ok
         stderr:
         | \{name}: cache in \{path}/cache

      == 1 target: exit 0, unfamiliar
         web
         stdout, compared with the most common:
         ... 4 matching lines
         | step 4
         | took \{number}ms
         - ok
         + skipped
         \\ no newline at the end
         stderr: same as the most common

      Finished over a limit after 1 wave: 3 of 3 run, 0 failed (limit 0), 1 unfamiliar (limit 0).

      """
  })
}

test "the report has only as much of each stream as is to be kept" {
  with_fleet([Script { steps: [:stdout("one\ntwo\n"), :stderr("three\n")] }], () => {
    report = run_command("--keep 4 srv/a -- maintain").stdout
    expect report.contains("   stdout:\n   | one\n   | \{4 more bytes with SHA-256 ")
    expect report.contains("   stderr:\n   | thre\n   | \{2 more bytes with SHA-256 ")
  })
}

test "a report that nobody reads is exit 4" {
  with_fleet([], () => {
    process = start_command("{six} -- maintain")
    process.close_output()
    expect process.wait_for_exit(1m) == 4
    expect not process.stderr().contains("== 6 targets")
  })
}

test "the report goes to standard error if Ctrl-C also ended its reader" {
  with_fleet([Script { steps: [:sleep(1h)] }], () => {
    process = start_command("{six} -- maintain")
    _ = tasks.sleep(1m)
    process.close_output()
    process.signal(:int)
    expect process.wait_for_exit(1m) == 130
    expect process.stderr().contains("== 3 targets: never started\n   srv/d srv/e srv/f\n")
  })
}
