// What comes of a launch that fails.
import exec { Script }
import io
import system
import tasks
import server/scenarios { run_command, start_command }
import ../main { six, started_folders, wait_for_first_launch, with_fleet }

with scenarios

test "a command that can't be launched is a failure of its targets" {
  with_fleet([], () => {
    Exec.only_scripts = true
    result = run_command("{six} -- absent")
    expect result.exit_code == 3
    expect result.stdout.starts_with("== 3 targets: couldn't launch: no such program\n")
  })
}

test "a launch that's short of files is tried again once another command has ended" {
  with_fleet([Script { steps: [:sleep(1m), :stdout("ok\n")] }], () => {
    process = start_command("{six} -- maintain")
    wait_for_first_launch(process)
    Exec.spawn.answer_next(:failed(:too_many))
    _ = tasks.sleep(30s)
    expect started_folders().size < 3
    expect process.wait_for_exit(1m) == 0
    expect started_folders().join(" ") == six
  })
}

test "a launch that may have begun the command isn't tried again" {
  reason: system.FsError = each(:busy, :other)
  with_fleet([Script { steps: [:sleep(1m)] }], () => {
    process = start_command("{six} -- maintain")
    wait_for_first_launch(process)
    Exec.spawn.answer_next(:failed(reason))
    expect process.wait_for_exit(2m) == 3
    expect process.stdout().contains("1 target: couldn't launch: the system failed, and it may")
    expect started_folders().size == 2
  })
}

test "a folder is reported as gone alike, whether fanfold or the system finds that out" {
  with_fleet([Script { steps: [:sleep(1m)] }], () => {
    process = start_command("--first 1 srv/a srv/b srv/c -- maintain")
    _ = tasks.sleep(30s)
    scenarios.main_host().run_function(() => io.remove_tree("srv/b") catch e { panic("{e}") })
    Exec.spawn.answer_next(:failed(:not_folder))
    expect process.wait_for_exit(1m) == 1
    expect process.stdout().contains("couldn't launch: its folder is gone\n   srv/b srv/c\n")
  })
}
