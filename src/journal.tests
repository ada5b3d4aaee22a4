import file_details
import system { FakeDisk }
import tasks
import unix { FileControl }

with Fs, Disk, FileInfo, FileControl = FakeDisk.new()

// Makes the journal `run`, which holds "one two".
fn make_journal() {
  var journal = create("run", "one")
  journal.add(" two")
}

fn add_to_journal(more: [u8]) {
  var journal = open("run").0
  journal.add(more)
}

// Stands for another process that gets to a file just before it's locked, and leaves these bytes.
type Rival { leaves: List<u8> }

Rival is FileControl {
  fn flock(self, file: system.OpenFile, mode: system.Lock) -> FileControl.flock {
    expect Disk.write_at(file, 0, @leaves) is :done
    FileControl.flock(file, mode)
  }

  forward reopen, check_write_access_in, open_append, append, set_crash_log, set_crash_file
  forward make_pipe_in, remove_in, remove_folder_in, rename_new_in, swap_in, link_in, symlink_in
  forward any_link_in, chmod_in, chown_in, set_times_in, sync_filesystem, send_to_drive
  forward set_attribute, clone_file
}

test "a journal has all that was added, and only its owner can read it" {
  make_journal()
  add_to_journal(" three")
  expect read("run") == "one two three".bytes
  expect file_details.metadata("run", follow: true)?.mode == 0o600
}

test "a name that's taken is left alone" {
  Fs.files["run"] = copy "notes".bytes
  expect create("run", "one") fails io.Error { reason: :exists, .. }
  expect read("run") fails Problem.not_a_record
  expect Fs.files["run"] == "notes".bytes
}

test "a journal that can't be locked isn't made" {
  FileControl.flock.answer_next(:failed(:unsupported))
  expect create("run", "one") fails io.Error { reason: :unsupported, .. }
  expect not io.exists("run")
}

test "a new journal that another process added to first is left to that one" {
  make_journal()
  with FileControl = Rival { leaves: io.read("run") } {
    expect create("new", "one") fails Problem.in_use
  }

  expect read("new") == "one two".bytes
}

test "a writer waits for a reader" {
  make_journal()
  reader = io.open("run")
  reader.lock(shared: true)
  _ = tasks.all(
    () => add_to_journal("!"),
    () => {
      _ = tasks.sleep(1s)
      expect read("run") == "one two".bytes
      reader.unlock()
    },
  )

  expect read("run") == "one two!".bytes
}

test "a writer keeps out everyone else, under any name, until it's done" {
  journal = create("run", "one")
  file_details.make_hard_link("run", "link")
  expect open("link") fails Problem.in_use
  expect read("run") fails Problem.in_use
  _ = take journal
  expect open("link").1 == "one".bytes
}

fn problem_in_journal() -> Problem? {
  _ = read("run") catch Problem(problem) { return problem }
  none
}

test "a file with any byte changed, or of any other size, is refused" {
  make_journal()
  whole = copy Fs.files["run"]
  for at in 0..whole.size {
    problem: Problem = if at < signature.size { :not_a_record } else { :damaged }
    var changed = copy whole
    changed[at] ^= 1
    for damaged in [changed, copy whole[..at]] {
      Fs.files["run"] = damaged
      expect problem_in_journal() == problem
    }
  }

  Fs.files["run"] = concat([whole, "\n"])
  expect read("run") fails Problem.damaged
}

test "nothing is added once another program has touched the file" {
  var journal = create("run", "one")
  earlier = io.read("run")
  journal.add(" two")
  match each(0..4) {
    0 => io.remove("run")
    1 => io.save("run", io.read("run"))
    2 => io.open_to_write("run").write_at(0, earlier)
    else => io.open_to_write("run").add("\n")
  }

  expect journal.add(" three") fails io.Error { reason: :missing | :changed, .. }
}

test "after a power cut an addition is there in full or not at all, and more can follow" {
  make_journal()
  more = "x".repeat(10_000)
  Fs.garbles_torn_writes = each(false, true)
  Disk.power_loss_after = each(0..9)
  is_added = {
    add_to_journal(more)
    true
  } catch _ {
    false
  }

  Disk.restart(each(0..10))

  found = read("run")
  expect found == "one two{more}".bytes or (not is_added and found == "one two".bytes)
  add_to_journal("!")
  expect read("run") == concat([found, "!"])
}

test "an addition that meets a full disk loses nothing" {
  make_journal()
  Fs.free_bytes = 5
  expect add_to_journal("x".repeat(10_000)) fails io.Error { reason: :full, .. }
  expect read("run") == "one two".bytes
  Fs.free_bytes = 10_000
  add_to_journal("!")
  expect read("run") == "one two!".bytes
}
