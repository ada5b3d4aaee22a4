// What --record saves, and what --show then reports.
import exec { Script }
import tasks
import server/scenarios { CommandResult, run_command, start_command }
import ../main {
  make_folders, ok, printing, refusal, six, started_folders, twelve, wait_for_first_launch,
  with_fleet,
}

with scenarios

test "a recorded run reports as usual, and can be shown again" {
  with_fleet([ok(), Script { code: 1, steps: [:stderr("locked\n")] }], () => {
    recorded = run_command("--record run {six} -- maintain")
    expect recorded.exit_code == 3 and recorded.stdout.contains("== 1 target: exit 1\n   srv/b\n")
    saved = scenarios.read_file_bytes("run")
    expect run_command("--show run") == CommandResult { ..recorded, stderr: "" }
    expect scenarios.read_file_bytes("run") == saved and started_folders().size == 3
  })
}

test "a kill or a power cut leaves the wave under way as unknown" {
  is_power_cut = each(false, true)
  with_fleet(printing("ok ok ok ok") + [Script { steps: [:sleep(1h)] }], () => {
    make_folders(twelve)
    process = start_command("--record run {twelve} -- maintain")
    _ = tasks.sleep(1m)
    expect run_command("--show run") == refusal("run: another fanfold is running it")
    if is_power_cut { scenarios.power_loss() } else { process.signal(:kill) }
    expect process.wait_for_exit(1m) is not none

    shown = run_command("--show run")
    expect shown.exit_code == 3
    expect shown.stdout == """
      == 3 targets: exit 0
         a b c
         stdout:
         | ok

      == 6 targets: result unknown
         d e f g h i

      == 3 targets: never started
         j k l

      Halted after 2 waves: 9 of 12 run, 6 failed (limit 0), 0 unfamiliar (limit 0).

      """
  })
}

test "a record that can't be updated stops the run with exit 5, even if nobody reads the report" {
  is_read = each(true, false)
  with_fleet([Script { steps: [:sleep(1m), :stdout("ok\n")] }], () => {
    process = start_command("--record run {six} -- maintain")
    wait_for_first_launch(process)
    scenarios.set_disk_fault(:full)
    if not is_read { process.close_output() }
    expect process.wait_for_exit(2m) == 5 and started_folders().size == 3
    expect process.stderr().contains("fanfold: the record couldn't be updated: run: ")
    expect not is_read or process.stdout().contains("\nHalted after 1 wave: 3 of 6 run, 0 failed")
  })
}
