// How the commands' output is masked and kept, and where the report goes.
import exec { Script }
import tasks
import server/scenarios { run_command, start_command }
import ../main { six, with_fleet }

with scenarios

test "outputs that differ only in a declared part are folded" {
  with_fleet(
    ["a took 9ms\n", "b took 12.5ms\n"].map(line => Script { steps: [:stdout(line)] }),
    () => {
      result = run_command(`--mask 'took {number}ms' srv/a srv/b -- maintain`)
      expect result.exit_code == 0 and result.stdout.contains(`| {name} took {number}ms`)
    },
  )
}

test "every mask applies to both streams" {
  scripts = ["pid 7 took 9ms\n", "pid 80 took 12ms\n"].map(line => Script {
    steps: [:stdout(line), :stderr(line)],
  })

  with_fleet(scripts, () => {
    result = run_command(`--mask 'pid {number}' --mask '{number}ms' srv/a srv/b -- maintain`)
    shown = `   | pid {number} took {number}ms`
    expect result.exit_code == 0
    expect result.stdout.contains("   stdout:\n{shown}\n   stderr:\n{shown}\n")
  })
}

test "the report has only as much of each stream as is to be kept" {
  with_fleet([Script { steps: [:stdout("one\ntwo\n"), :stderr("three\n")] }], () => {
    report = run_command("--keep 4 srv/a -- maintain").stdout
    expect report.contains("   stdout:\n   | one\n   | \{4 more bytes with SHA-256 ")
    expect report.contains("   stderr:\n   | thre\n   | \{2 more bytes with SHA-256 ")
  })
}

test "a report that nobody reads is exit 4" {
  with_fleet([], () => {
    process = start_command("{six} -- maintain")
    process.close_output()
    expect process.wait_for_exit(1m) == 4
    expect not process.stderr().contains("== 6 targets")
  })
}

test "the report goes to standard error if Ctrl-C also ended its reader" {
  with_fleet([Script { steps: [:sleep(1h)] }], () => {
    process = start_command("{six} -- maintain")
    _ = tasks.sleep(1m)
    process.close_output()
    process.signal(:int)
    expect process.wait_for_exit(1m) == 130
    expect process.stderr().contains("== 3 targets: never started\n   srv/d srv/e srv/f\n")
  })
}
