// These tests run the real main on a simulated machine. The scripts in test/ use real processes.
import codec
import exec { Script }
import sim
import tasks
import server/scenarios { CommandResult, HostProcess, run_command, start_command }
import ./model { Expected, Listed, Plan, Resumes, Seconds }

with scenarios

pub const six = "srv/a srv/b srv/c srv/d srv/e srv/f"
pub const twelve = "a b c d e f g h i j k l"

// Runs a test on a machine that has the folders srv/a to srv/f. The program `maintain` plays
// `scripts` in the order that it's started, and after those prints "ok".
pub fn with_fleet(scripts: [Script], scene: fn()) {
  scenarios.run(main, autostart: false, () => {
    make_folders(six)
    Exec.register("maintain", ok())
    for script in scripts { Exec.register_once("maintain", script) }
    scene()
  })
}

pub fn ok() -> Script { Script { steps: [:stdout("ok\n")] } }

// Returns a script for each word, which prints it.
pub fn printing(words: Str) -> List<Script> {
  words.words().map(word => Script { steps: [:stdout("{word}\n")] })
}

// Makes a folder for each word, with the file x in it.
pub fn make_folders(folders: Str) {
  for folder in folders.words() { scenarios.write_file("{folder}/x", "") }
}

// Makes the folders, and runs `maintain` in them.
pub fn run_in(folders: Str, options: Str) -> CommandResult {
  make_folders(folders)
  run_command("{options} {folders} -- maintain")
}

// Returns the folder of each command that has been started, in order.
pub fn started_folders() -> List<Text> {
  Exec.start_settings.filter_map(start => copy (try start.folder).display().trim_prefix("/here/"))
}

pub fn wait_for_first_launch(process: HostProcess) {
  while started_folders().is_empty() and process.exit_code() is none { _ = tasks.yield_now() }
}

pub fn refusal(message: Str) -> CommandResult {
  CommandResult { exit_code: 2, stderr: "fanfold: {message}\n" }
}

// Returns the size of each wave, from the progress that a run printed.
pub fn wave_sizes(progress: Str) -> List<Int> {
  progress.lines()
    .filter_map(line => (try (try line.cut_text(" starting ").1).words().first()).to_int())
}

pub fn exit_and_report(arguments: Str) -> (Int, Text) {
  result = run_command(arguments)
  (result.exit_code, result.stdout)
}

// Reads each heading of a report, and the targets that are listed below it.
pub fn lists_in(report: Str) -> List<Listed> {
  var lists = List<Listed>()
  for line in report.lines() {
    if line.starts_with("== ") { lists.push(Listed { heading: line, targets: [] }) }
    if line.starts_with("   svc-") {
      for word in line.words() { lists[lists.size - 1].targets.push(word) }
    }
  }

  lists
}

test "a resume takes more folders, whether the run has finished or halted" {
  with_fleet(printing("ok ok ok ok ok ok skipped ok ok ok skipped"), () => {
    make_folders("{twelve} m n")
    first = """
      == 3 targets: exit 0
         a b c
         stdout:
         | ok

      Finished after 1 wave: 3 of 3 run, 0 failed (limit 0), 0 unfamiliar (limit 0).

      """
    expect exit_and_report("--record run a b c -- maintain") == (0, first)

    second = """
      == 5 targets: exit 0
         a b c d e
         stdout:
         | ok

      Finished after 2 waves: 5 of 5 run, 0 failed (limit 0), 0 unfamiliar (limit 0).

      """
    expect exit_and_report("--resume run d e") == (0, second)

    expect run_command("--resume run --max-unfamiliar 5 f nowhere")
      == refusal("nowhere: no such folder")

    groups = """
      == 8 targets: exit 0
         a b c d e f h i
         stdout:
         | ok

      == 1 target: exit 0, unfamiliar
         g
         stdout, compared with the most common:
         - ok
         + skipped


      """
    third = groups + """
      == 2 targets: never started
         j k

      Halted after 3 waves: 9 of 11 run, 0 failed (limit 0), 1 unfamiliar (limit 0).

      """
    expect exit_and_report("--resume run f g h i j k") == (3, third)

    // A count is over its limit, so the new folder is only saved.
    fourth = groups + """
      == 3 targets: never started
         j k l

      Halted after 3 waves: 9 of 12 run, 0 failed (limit 0), 1 unfamiliar (limit 0).

      """
    expect exit_and_report("--resume run l") == (3, fourth)

    last = """
      == 11 targets: exit 0
         a b c d e f h i j l m
         stdout:
         | ok

      == 2 targets: exit 0, accepted
         g k
         stdout, compared with the most common:
         - ok
         + skipped

      Finished after 4 waves: 13 of 13 run, 0 failed (limit 0), 0 unfamiliar (limit 0).

      """
    expect exit_and_report("--resume run --accept g m") == (0, last)
    expect exit_and_report("--resume run n -- true") == (2, "")
    expect exit_and_report("--show run") == (0, last)
    expect started_folders().join(" ") == "{twelve} m"
  })
}

// This was written before a resume could take folders. In it a and b printed "ok", and c printed
// "skipped". Then it was resumed with `--accept c --max-wave 2`.
const old_record = """
  ZmFuZm9sZCByZWNvcmQgMQoAAAAAAAAA2HbyEpEAx98ZWoO/NAjyF/yFBUG7a0uhy6HG6wID4EEwQTCGFw1+FE9b
  L73O4YbqGoCEHh4AgMakfo0DSG1haW50YWluYGAaAAAQowTfMG9ds2xq4UFhRy9oZXJlL2FHL2hlcmUvYUFhQWJH
  L2hlcmUvYkcvaGVyZS9iQWJBY0cvaGVyZS9jRy9oZXJlL2NBY8GH/QPBRbljwcCQhNlnL4ikzfv/Q29rCkDBQvAA
  AMFwVgDBwJCE2WcviKTN+/9Ic2tpcHBlZApAwULwAADB+2SCgCpBX0ECg0uhy6HG6wLg4A==
  """

test "a record from before folders could be added takes them too" {
  with_fleet(printing("skipped"), () => {
    make_folders(twelve)
    scenarios.write_file("run", codec.from_base64(old_record) else panic("it's base64"))
    expect run_command("--resume run d c/")
      == refusal("c/: the same folder as the run's earlier target c")

    result = run_command("--resume run d e f")
    expect result.exit_code == 0 and wave_sizes(result.stderr) == [2, 1]
    expect result.stdout.contains("== 4 targets: exit 0\n   a b e f\n")
    expect result.stdout.contains("== 2 targets: exit 0, accepted\n   c d\n")
    expect exit_and_report("--show run") == (0, result.stdout)
  })
}

test "folders that are added after a kill don't join the wave that's unknown" {
  with_fleet([Script { steps: [:sleep(1h)] }], () => {
    process = start_command("--record run srv/a srv/b -- maintain")
    _ = tasks.sleep(1m)
    process.signal(:kill)
    expect process.wait_for_exit(1m) is not none

    unknown = "== 2 targets: result unknown\n   srv/a srv/b\n\n"
    expect run_command("--resume run srv/c").stdout.starts_with(unknown + "== 1 target: never")
    result = run_command("--resume run --max-failures 2 srv/d")
    expect result.exit_code == 1 and result.stdout.contains(unknown)
    expect result.stdout.starts_with("== 2 targets: exit 0\n   srv/c srv/d\n")
    expect exit_and_report("--show run") == (1, result.stdout)
  })
}

fn rename(from: Str, to: Str) {
  scenarios.main_host().run_function(() => {
    io.rename(system.any_path(from), system.any_path(to)) catch e { panic("{e}") }
  })
}

fn expect_refused_as(folder: Str, label: Str) {
  saved = scenarios.read_file_bytes("run")
  result = run_command("--resume run {folder}")
  expect result.exit_code == 2 and result.stderr.contains("earlier target {label}")
  expect scenarios.read_file_bytes("run") == saved
}

// What may happen to a recorded run's folders. Each number picks a target.
type Change = renamed(u8) | remade(u8) | one_added | next_one_run
type Changes = List<Change> where it.size <= 10

// Where a folder is now, and the target that fanfold has seen it be.
data Folder { path: Text, seen_as: Text? }

test "no folder that has been a target is added again, however it's renamed" (changes: Changes) {
  with_fleet([], () => {
    // Every command fails, so a resume runs one more target for each failure that it allows.
    for _ in 0..=changes.size { Exec.register_once("maintain", Script { code: 1 }) }
    expect run_in("svc-0 svc-1 svc-2", "--record run --max-wave 1").exit_code == 3
    var targets = List.filled_by(3, target => model.name_of(target)), run = 1
    var folders = targets.map(label => Folder { path: label, seen_as: label })
    for step, change in changes {
      if change is :renamed(pick) | :remade(pick) {
        label = targets[Int(pick) % targets.size]
        if edit folders.first_where(folder => folder.path == label) is some(folder) {
          folder.path = "srv/renamed-{step}"
          rename(label, folder.path)
        }

        if change is :remade(_) {
          make_folders(label)
          folders.push(Folder { path: label, seen_as: none })
        }
      } else if change is :one_added {
        label = model.name_of(targets.size)
        make_folders(label)
        expect run_command("--resume run {label}").exit_code == 3
        targets.push(label)
        folders.push(Folder { path: label, seen_as: label })
      } else if run < targets.size {
        started = started_folders().size
        expect run_command("--resume run --max-failures {run}").exit_code is 1 | 3
        if edit folders.first_where(folder => folder.path == targets[run]) is some(folder) {
          expect started_folders()[started..] == [targets[run]]
          folder.seen_as = targets[run]
        }

        run += 1
      }
    }

    for folder in folders {
      if folder.seen_as is some(label) { expect_refused_as(folder.path, label) }
    }

    // Nor may it be, once all that's left has been renamed too.
    for index, folder in folders {
      rename(folder.path, "srv/last-{index}")
      if folder.seen_as is some(label) { expect_refused_as("srv/last-{index}", label) }
    }
  })
}

// Starts a wave in which srv/b has to wait for srv/a, and is remade meanwhile.
fn remake_during_wave() -> HostProcess {
  process = start_command("--record run srv/a srv/b -- maintain")
  wait_for_first_launch(process)
  Exec.spawn.answer_next(:failed(:too_many))
  _ = tasks.sleep(30s)
  expect started_folders() == ["srv/a"]
  rename("srv/b", "srv/old")
  make_folders("srv/b")
  process
}

test "a folder that's remade just before its launch is known even after a kill" {
  with_fleet([Script { steps: [:sleep(1m)] }, Script { steps: [:sleep(1h)] }], () => {
    process = remake_during_wave()
    _ = tasks.sleep(1m)
    expect started_folders() == ["srv/a", "srv/b"]
    process.signal(:kill)
    expect process.wait_for_exit(1m) is not none
    rename("srv/b", "srv/renamed")
    expect_refused_as(each("srv/old", "srv/renamed"), "srv/b")
  })
}

test "a remade folder that can't be saved isn't launched" {
  with_fleet([Script { steps: [:sleep(1m)] }], () => {
    process = remake_during_wave()
    scenarios.set_disk_fault(:full)
    expect process.wait_for_exit(1m) == 5 and started_folders() == ["srv/a"]
    expect process.stdout().contains("couldn't launch: the system failed")
  })
}

test "a target is known on a disk whose device number has changed" {
  with_fleet([], () => {
    expect run_command("--record run srv/a -- maintain").exit_code == 0
    rename("srv/a", "srv/z")
    scenarios.main_host().edit_disk(disk => disk.mount("srv"))
    expect run_command("--resume run srv/z") == refusal(
      "srv/z: it has the inode number of the run's earlier target srv/a, "
        + "so it may be that folder, renamed"
    )
    expect run_command("--resume run srv/b").exit_code == 0
  })
}

test "folders that can't be saved aren't launched" {
  with_fleet([], () => {
    before = exit_and_report("--record run srv/a -- maintain")
    scenarios.set_disk_fault(:full)
    result = run_command("--resume run srv/b")
    expect result.exit_code == 5 and result.stdout.contains("never started\n   srv/b\n")
    expect exit_and_report("--show run") == before and started_folders() == ["srv/a"]
  })
}
