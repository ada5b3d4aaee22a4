fn fold(outcomes: [Outcome]) -> List<List<Int>> {
  var groups = Groups.new()
  groups.add_all(outcomes)
  groups.members.values()
}

test "equal outcomes are folded, in the order that they first appear" {
  done = Outcome { status: :exited(0), stdout: copy "done\n".bytes }
  skipped = Outcome { status: :exited(0), stdout: copy "skipped\n".bytes }
  expect fold([done, skipped, done, done]) == [[0, 2, 3], [1]]
}

test "the same output with different statuses isn't folded" {
  outcomes = [
    Outcome { status: :exited(9) },
    Outcome { status: :killed(9) },
    Outcome { status: :exited(0) },
  ]
  expect fold(outcomes) == [[0], [1], [2]]
}

test "the same text on different streams isn't folded" {
  printed = Outcome { status: :exited(0), stdout: copy "careful\n".bytes }
  warned = Outcome { status: :exited(0), stderr: copy "careful\n".bytes }
  expect fold([printed, warned]) == [[0], [1]]
}
