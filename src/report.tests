import ./outcome { Status }
import ./policy { Policy }

fn printed(stdout: Str, stderr: Str = "", status: Status = :exited(0)) -> Outcome {
  Outcome { status, stdout: copy stdout.bytes, stderr: copy stderr.bytes }
}

// Reports on a first wave with these outcomes, out of targets that are named t0, t1 and so on.
fn report_on(wave: [Outcome], waiting: Size = 0) -> Text {
  var rollout = Rollout.new(Policy {}, wave.size + waiting)
  rollout.judge(wave)
  render(rollout, List.filled_by(rollout.target_count, target => "t{target}"))
}

test "targets that agree make one group" {
  expect report_on([printed("ok\n", "careful\n"), printed("ok\n", "careful\n")]) == """
    == 2 targets: exit 0
       t0 t1
       stdout:
       | ok
       stderr:
       | careful

    Finished after 1 wave: 2 of 2 run, 0 failed (limit 0), 0 unfamiliar (limit 0).

    """
}

test "the largest group comes first, and the targets that never started come last" {
  expect report_on([printed("", status: :killed(11)), printed(""), printed("")], waiting: 4) == """
    == 2 targets: exit 0
       t1 t2

    == 1 target: killed by SIGSEGV
       t0

    == 4 targets: never started
       t3 t4 t5 t6

    Halted after 1 wave: 3 of 7 run, 1 failed (limit 0), 0 unfamiliar (limit 0).

    """
}

test "rare results are shown as differences from the most common" {
  usual = printed("1\n2\n3\n4\n5\n6\n")
  odd = printed("1\n2\n3\n4\nfive\n6\n")
  failed = printed("1\n2\n3\n4\n5\n6\n", "disk full\n", :exited(1))
  expect report_on([odd, usual, failed, usual]) == """
    == 2 targets: exit 0
       t1 t3
       stdout:
       | 1
       | 2
       | 3
       | 4
       | 5
       | 6

    == 1 target: exit 0, unfamiliar
       t0
       stdout, compared with the most common:
       ... 2 matching lines
       | 3
       | 4
       - 5
       + five
       | 6

    == 1 target: exit 1
       t2
       stdout: same as the most common
       stderr, compared with the most common:
       + disk full

    Finished over a limit after 1 wave: 4 of 4 run, 1 failed (limit 0), 1 unfamiliar (limit 0).

    """
}

test "a success is headed as familiar, unfamiliar or accepted, whatever its group's size" {
  var rollout = Rollout.new(Policy {}, 4)
  rollout.judge([printed("a")])
  rollout.judge([printed("b"), printed("c"), printed("c")])
  rollout.accept(3)
  expect render(rollout, ["t0", "t1", "t2", "t3"]).lines().filter(line => line.starts_with("=="))
    == ["== 2 targets: exit 0, accepted", "== 1 target: exit 0", "== 1 target: exit 0, unfamiliar"]
}

test "unknown results come after the other groups, and are compared with nothing" {
  unknown = Outcome { status: :unknown }
  expect report_on([unknown, unknown, printed("ok\n")], waiting: 1) == """
    == 1 target: exit 0
       t2
       stdout:
       | ok

    == 2 targets: result unknown
       t0 t1

    == 1 target: never started
       t3

    Halted after 1 wave: 3 of 4 run, 2 failed (limit 0), 0 unfamiliar (limit 0).

    """
}

test "a run with targets left is halted, even within its limits" {
  expect report_on([printed("")], waiting: 1).contains("\nHalted after 1 wave: 1 of 2 run")
}

test "in a tie the earliest result is the most common, and a missing newline shows" {
  expect report_on([printed("ok\n"), printed("ok")])
    .contains("   - ok\n   + ok\n   \\ no newline at the end\n")
}

test "a limit that's passed in the last wave is reported, though it halts nothing" {
  expect report_on([printed("", status: :exited(1))]).contains("Finished over a limit after 1 wave")
}

test "output can't pass for a heading, or control the terminal" {
  expect report_on([printed("\n== 9 targets\r")])
    .contains("   | \n   | == 9 targets\\x0d\n   \\ no newline at the end\n")
}

test "each way of ending has its own heading" {
  (status, heading): (Status, Str) = each(
    (:exited(255), "exit 255"),
    (:killed(33), "killed by signal 33"),
    (:timed_out(:exited(3)), "timed out, then exit 3"),
    (:timed_out(:unseen), "timed out, and may still be running"),
    (:interrupted(:killed(9)), "interrupted, then killed by SIGKILL"),
    (:needed_terminal(:killed(15)), "needed a terminal, then killed by SIGTERM"),
    (:launch_failed("denied"), "couldn't launch: denied"),
  )
  expect describe(Outcome { status }) == heading
  expect describe(Outcome { status, is_left_open: true }) == "{heading}, with its output left open"
}

test "a long list of targets is wrapped, and none is left out" {
  report = report_on([printed("")], waiting: 199)
  expect report.lines().all(line => line.size <= 100)
  words = report.words().list()
  for target in 0..200 { expect words.count(word => word == "t{target}") == 1 }
}

type Change = replace(u8) | drop(u8) | insert(u8) | end_without_newline
type Changes = List<Change> where it.size <= 4

// Returns the lines of an output, with their newlines. Some repeat, as they do in a log.
fn changed_lines(count: Int, changes: Changes) -> List<Text> {
  var lines = List.filled_by(count, number => "{number % 7}\n")
  for change in changes {
    match change {
      :replace(at) => if Int(at) % 30 < lines.size { lines[Int(at) % 30] = "- odd\n" }
      :drop(at) => if Int(at) % 30 < lines.size { lines.remove(Int(at) % 30) }
      :insert(at) => lines.insert(Int(at) % (lines.size + 1), "\n")
      :end_without_newline => {}
    }
  }

  if changes.has(:end_without_newline) { lines.push("0") }
  lines
}

// Reads the differences as a user would, and returns the lines that they describe.
fn apply_differences(shown: Str, most_common: [Text]) -> List<Text> {
  rows = shown.lines().list()
  no_newline = `   \ no newline at the end`
  var lines = List<Text>(), passed = 0
  for index, row in rows {
    if index == 0 or row == no_newline { continue }
    if row.strip_prefix("   ... ") is some(rest) {
      count = rest.words().first()?.to_int() else panic("it says how many lines match")
      lines.extend(most_common[passed..passed + count])
      passed += count
      continue
    }

    line = row[5..] + if rows.get(index + 1) == no_newline { "" } else { "\n" }
    if not row.starts_with("   - ") { lines.push(line) }
    if not row.starts_with("   + ") {
      expect line == most_common[passed]
      passed += 1
    }
  }

  expect passed == most_common.size
  lines
}

test "a rare output can be rebuilt from the most common one and the differences" (
  count: u8,
  usual_changes: Changes,
  rare_changes: Changes,
) {
  usual = changed_lines(Int(count) % 30, usual_changes)
  rare = changed_lines(Int(count) % 30, rare_changes)
  var shown = ""
  add_differences(edit shown, "stdout", usual.join(""), rare.join(""))
  if rare == usual {
    expect shown == if rare.is_empty() { "" } else { "   stdout: same as the most common\n" }
  } else {
    expect apply_differences(shown, usual) == rare
  }
}
