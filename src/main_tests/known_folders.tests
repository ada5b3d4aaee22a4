// A folder that has been a target is known again, even after it's renamed.
import exec { Script }
import io
import system
import tasks
import server/scenarios { HostProcess, run_command, start_command }
import ../main { make_folders, refusal, run_in, started_folders, wait_for_first_launch, with_fleet }
import ../model

with scenarios

// What may happen to a recorded run's folders. Each number picks a target.
type Change = renamed(u8) | remade(u8) | one_added | next_one_run
type Changes = List<Change> where it.size <= 10

// Where a folder is now, and the target that fanfold has seen it be.
data Folder { path: Text, seen_as: Text? }

fn rename(from: Str, to: Str) {
  scenarios.main_host().run_function(() => {
    io.rename(system.any_path(from), system.any_path(to)) catch e { panic("{e}") }
  })
}

fn expect_refused_as(folder: Str, label: Str) {
  saved = scenarios.read_file_bytes("run")
  result = run_command("--resume run {folder}")
  expect result.exit_code == 2 and result.stderr.contains("earlier target {label}")
  expect scenarios.read_file_bytes("run") == saved
}

// Starts a wave in which srv/b has to wait for srv/a, and is remade meanwhile.
fn remake_during_wave() -> HostProcess {
  process = start_command("--record run srv/a srv/b -- maintain")
  wait_for_first_launch(process)
  Exec.spawn.answer_next(:failed(:too_many))
  _ = tasks.sleep(30s)
  expect started_folders() == ["srv/a"]
  rename("srv/b", "srv/old")
  make_folders("srv/b")
  process
}

test "no folder that has been a target is added again, however it's renamed" (changes: Changes) {
  with_fleet([], () => {
    // Every command fails, so a resume runs one more target for each failure that it allows.
    for _ in 0..=changes.size { Exec.register_once("maintain", Script { code: 1 }) }
    expect run_in("svc-0 svc-1 svc-2", "--record run --max-wave 1").exit_code == 3
    var targets = List.filled_by(3, target => model.name_of(target)), run = 1
    var folders = targets.map(label => Folder { path: label, seen_as: label })
    for step, change in changes {
      if change is :renamed(pick) | :remade(pick) {
        label = targets[Int(pick) % targets.size]
        if edit folders.first_where(folder => folder.path == label) is some(folder) {
          folder.path = "srv/renamed-{step}"
          rename(label, folder.path)
        }

        if change is :remade(_) {
          make_folders(label)
          folders.push(Folder { path: label, seen_as: none })
        }
      } else if change is :one_added {
        label = model.name_of(targets.size)
        make_folders(label)
        expect run_command("--resume run {label}").exit_code == 3
        targets.push(label)
        folders.push(Folder { path: label, seen_as: label })
      } else if run < targets.size {
        started = started_folders().size
        expect run_command("--resume run --max-failures {run}").exit_code is 1 | 3
        if edit folders.first_where(folder => folder.path == targets[run]) is some(folder) {
          expect started_folders()[started..] == [targets[run]]
          folder.seen_as = targets[run]
        }

        run += 1
      }
    }

    for folder in folders {
      if folder.seen_as is some(label) { expect_refused_as(folder.path, label) }
    }

    // Nor may it be, once all that's left has been renamed too.
    for index, folder in folders {
      rename(folder.path, "srv/last-{index}")
      if folder.seen_as is some(label) { expect_refused_as("srv/last-{index}", label) }
    }
  })
}

test "a folder that's remade just before its launch is known even after a kill" {
  with_fleet([Script { steps: [:sleep(1m)] }, Script { steps: [:sleep(1h)] }], () => {
    process = remake_during_wave()
    _ = tasks.sleep(1m)
    expect started_folders() == ["srv/a", "srv/b"]
    process.signal(:kill)
    expect process.wait_for_exit(1m) is not none
    rename("srv/b", "srv/renamed")
    expect_refused_as(each("srv/old", "srv/renamed"), "srv/b")
  })
}

test "a remade folder that can't be saved isn't launched" {
  with_fleet([Script { steps: [:sleep(1m)] }], () => {
    process = remake_during_wave()
    scenarios.set_disk_fault(:full)
    expect process.wait_for_exit(1m) == 5 and started_folders() == ["srv/a"]
    expect process.stdout().contains("couldn't launch: the system failed")
  })
}

test "a target is known on a disk whose device number has changed" {
  with_fleet([], () => {
    expect run_command("--record run srv/a -- maintain").exit_code == 0
    rename("srv/a", "srv/z")
    scenarios.main_host().edit_disk(disk => disk.mount("srv"))
    expect run_command("--resume run srv/z") == refusal(
      "srv/z: it has the inode number of the run's earlier target srv/a, "
        + "so it may be that folder, renamed"
    )
    expect run_command("--resume run srv/b").exit_code == 0
  })
}

test "of several folders that would be refused, the same one is always named" {
  with_fleet([], () => {
    expect run_in("kept moved srv/a", "--record run").exit_code == 0
    rename("moved", "renamed")
    rename("srv/a", "srv/remounted")
    scenarios.main_host().edit_disk(disk => disk.mount("srv"))
    make_folders("new")

    // What's on the disk now comes first, then what the record has, and then inode numbers alone.
    for (folders, start) in [
      ("kept nowhere", "kept: the same folder as the run's earlier target kept"),
      ("nowhere kept", "nowhere: no such folder"),
      ("new new/ kept", "new/: the same folder as new"),
      ("renamed nowhere", "nowhere: no such folder"),
      ("renamed kept", "kept: the same folder as the run's earlier target kept"),
      (
        "srv/remounted renamed",
        "renamed: it has the inode number of the run's earlier target moved",
      ),
      (
        "new srv/remounted",
        "srv/remounted: it has the inode number of the run's earlier target srv/a",
      ),
    ] {
      result = run_command("--resume run {folders}")
      expect result.exit_code == 2 and result.stderr.starts_with("fanfold: {start}")
    }
  })
}

test "an earlier target that may not be looked at doesn't stop folders from being added" {
  with_fleet([], () => {
    expect run_command("--record run srv/a -- maintain").exit_code == 0
    scenarios.main_host().edit_disk(disk => disk.denied.push("srv/a"))
    expect run_command("srv/a -- maintain") == refusal("srv/a: access is denied")
    expect run_command("--resume run srv/b").exit_code == 0
    expect started_folders() == ["srv/a", "srv/b"]
  })
}
