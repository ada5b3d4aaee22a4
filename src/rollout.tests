import ./policy { Limit }

// Each letter is one target. A small letter succeeds and prints itself, and a capital fails.
fn outcome_of(letter: u8) -> Outcome {
  Outcome { status: :exited(if letter is 'A'..='Z' { 1 } else { 0 }), stdout: [letter] }
}

fn Rollout.go_on(edit self, letters: Str) {
  while @next_wave() is some(wave) {
    @judge(letters.bytes[wave.start..wave.end].map(letter => outcome_of(letter)))
  }
}

fn run(policy: Policy, letters: Str) -> Rollout {
  var rollout = Rollout.new(policy, letters.size)
  rollout.go_on(letters)
  rollout
}

// Returns how many targets ran, how many failed and how many were unfamiliar. The waves have 2, 4
// and 8 targets.
fn tally(
  letters: Str,
  max_failures: Limit = :count(0),
  max_unfamiliar: Limit = :count(0),
) -> (Int, Int, Int) {
  rollout = run(Policy { first_wave: 2, max_failures, max_unfamiliar }, letters)
  (rollout.judged(), rollout.failures, rollout.unfamiliar)
}

test "targets that agree all run" { expect tally("aaaaaaaaa") == (9, 0, 0) }

test "a failure halts the run after its whole wave" { expect tally("aaXaaaaaa") == (6, 1, 0) }

test "a wave that agrees with itself but not with the earlier ones halts the run" {
  expect tally("aabbbbaaa") == (6, 0, 4)
}

test "a first wave that disagrees with itself halts the run" {
  expect tally("abaaaaaaa") == (2, 0, 1)
  expect run(Policy { first_wave: 5 }, "abbcba").unfamiliar == 2
}

test "a first wave that fails alike halts the run" { expect tally("XXaaaaaaa") == (2, 2, 0) }

test "a tolerated failure isn't unfamiliar too, and still counts when it comes again" {
  expect tally("aaXaaaaaX", max_failures: :count(1)) == (9, 2, 0)
}

test "the first successes aren't unfamiliar after a wave of tolerated failures" {
  expect tally("XXaaaaaaa", max_failures: :count(2)) == (9, 2, 0)
}

test "a tolerated result still counts when it comes again" {
  expect tally("aabaaabbb", max_unfamiliar: :count(1)) == (9, 0, 4)
}

test "of successes that tie, the earliest is the familiar one" {
  expect run(Policy { first_wave: 8 }, each("XXXcbaab", "baba", "bac")).familiar == outcome_of('b')
}

test "the limits cover the whole run, and not each wave" {
  expect tally("abaacaaaa", max_unfamiliar: :count(1)) == (6, 0, 2)
}

test "a share is of the targets that have run, and not of them all" {
  expect tally("aaXaaaaaaaaaaaaaaaaa", max_failures: :percent(10)) == (6, 1, 0)
  expect tally("aaXaaaaaaaaaaaaaaaaa", max_failures: :percent(20)) == (20, 1, 0)
}

test "a run with no targets has no wave" { expect tally("") == (0, 0, 0) }

test "an accepted result stops counting, for earlier targets and later ones" {
  letters = "aabbaabcbaaaaaaaa"
  var rollout = run(Policy { first_wave: 2 }, letters)
  rollout.accept(each(2, 3))
  expect rollout.unfamiliar == 0
  rollout.go_on(letters)
  expect (rollout.judged(), rollout.unfamiliar) == (14, 1)
}

test "accepting a familiar or an accepted result changes nothing" {
  var rollout = run(Policy { first_wave: 6 }, "aaabbc")
  rollout.accept(3)
  rollout.accept(each(0, 3, 4))
  expect rollout.unfamiliar == 1 and rollout.accepted.keys() == [outcome_of('b')]
}

test "only a success can be accepted" {
  var rollout = run(Policy {}, "aXab")
  expect rollout.accept(1) fails Unacceptable.failed
  expect rollout.accept(3) fails Unacceptable.never_started
}

test "a wave grows from the number that the last one started, unless that was none" {
  (started, next_size) = each((0, 6), (1, 2), (4, 8))
  var rollout = Rollout.new(Policy {}, 30)
  rollout.judge(List.filled(3, outcome_of('a')))
  rollout.judge(List.filled(started, outcome_of('a')))
  expect rollout.next_wave() is some(wave) and wave.number == 3 and wave.size() == next_size
}

test "a finished run goes on with added targets, and grows from its last wave" {
  var rollout = run(Policy { first_wave: 2 }, "aaaaa")
  rollout.add_targets(9)
  expect rollout.next_wave() == Wave { number: 3, start: 5, end: 11 }
  rollout.go_on("aaaaabbbbbbbbb")
  expect (rollout.judged(), rollout.unfamiliar) == (11, 6)
}

test "added targets don't dilute a share that's over its limit" {
  var rollout = run(Policy { max_failures: :percent(10) }, "aXa")
  rollout.add_targets(100)
  expect rollout.next_wave() is none
}
