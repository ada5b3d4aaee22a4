// The report that's printed at the end of a run.
import diff
import unix
import ./mask
import ./outcome { Outcome, Stopped }
import ./printable
import ./rollout { Rollout }

const line_width = 100
const context_lines = 2

// A result group or, if it has no outcome, the list of targets that never started.
data Section { outcome: Outcome?, targets: List<Int> }

spec fn appearances(sections: [Section], target: Int) -> Int {
  sections.sum(section => section.targets.count_of(target))
}

// Returns the groups from the largest to the smallest, then any targets whose result is unknown,
// and then any that never started.
fn sections(rollout: Rollout) -> List<Section> {
  // Every target appears exactly once.
  claim every target in 0..rollout.target_count { appearances(result, target) == 1 }

  // It appears under its own outcome if it ran, and as never started if it didn't.
  claim every section in result {
    every target in section.targets { section.outcome == rollout.groups.outcomes.get(target) }
  }

  var all = List<Section>()
  for outcome, targets in rollout.groups.members {
    invariant every target in 0..rollout.target_count {
      appearances(all, target)
        == Int(target < rollout.judged() and not _rest.has(rollout.groups.outcomes[target]))
    }

    prove every target in targets { rollout.groups.outcomes.get(target) == outcome }
    all.push(Section { outcome, targets })
  }

  all.sort_by(section => (section.outcome?.status == :unknown, -section.targets.size))

  var never_started = List<Int>()
  for next in rollout.judged()..rollout.target_count {
    invariant every target: Int {
      never_started.count_of(target) == Int(rollout.judged() <= target < next)
    }

    never_started.push(next)
  }

  if not never_started.is_empty() { all.push(Section { outcome: none, targets: never_started }) }
  all
}

// `labels` has each target as the user wrote it.
pub fn render(rollout: Rollout, labels: [Text], interruption: unix.SignalKind? = none) -> Text {
  require labels.size == rollout.target_count

  all = sections(rollout)
  var text = ""
  for index, section in all {
    text.add("== {section.targets.size.with_noun("target")}: {title(section, rollout)}\n")
    add_wrapped(edit text, section.targets.map(target => printable.word(labels[target])))
    if section.outcome is some(outcome) and outcome.status is not :unknown {
      if index > 0 and all[0].outcome is some(most_common) {
        add_differences(edit text, "stdout", most_common.stdout, outcome.stdout)
        add_differences(edit text, "stderr", most_common.stderr, outcome.stderr)
      } else {
        add_in_full(edit text, "stdout", outcome.stdout)
        add_in_full(edit text, "stderr", outcome.stderr)
      }
    }

    text.add("\n")
  }

  text + conclusion(rollout, interruption) + "\n"
}

fn title(section: Section, rollout: Rollout) -> Text {
  outcome = section.outcome else return "never started"
  if rollout.is_unfamiliar(outcome) { return "{describe(outcome)}, unfamiliar" }
  if rollout.accepted.has(outcome) { return "{describe(outcome)}, accepted" }
  describe(outcome)
}

fn describe(outcome: Outcome) -> Text {
  status = match outcome.status {
    :exited(code) => "exit {code}"
    :killed(number) => "killed by {signal_name(number)}"
    :timed_out(stopped) => "timed out, {describe_stop(stopped)}"
    :interrupted(stopped) => "interrupted, {describe_stop(stopped)}"
    :needed_terminal(stopped) => "needed a terminal, {describe_stop(stopped)}"
    :launch_failed(reason) => "couldn't launch: {reason}"
    :unknown => "result unknown"
  }

  if outcome.is_left_open { "{status}, with its output left open" } else { status }
}

fn describe_stop(stopped: Stopped) -> Text {
  match stopped {
    :exited(code) => "then exit {code}"
    :killed(number) => "then killed by {signal_name(number)}"
    :unseen => "and may still be running"
  }
}

fn signal_name(number: Int) -> Text {
  signal = unix.SignalKind.of_number(number) else return "signal {number}"
  "SIG{signal.name.upper_ascii()}"
}

fn add_wrapped(edit text: Text, words: [Text]) {
  var line = ""
  for word in words {
    if not line.is_empty() and line.size + 1 + word.size > line_width {
      text.add("{line}\n")
      line.clear()
    }

    line.add(if line.is_empty() { "   " } else { " " })
    line.add(word)
  }

  text.add("{line}\n")
}

fn add_in_full(edit text: Text, stream: Str, output: [u8]) {
  if output.is_empty() { return }
  text.add("   {stream}:\n")
  add_lines(edit text, "|", output)
}

fn add_differences(edit text: Text, stream: Str, most_common: [u8], output: [u8]) {
  if output == most_common {
    if not output.is_empty() { text.add("   {stream}: same as the most common\n") }
    return
  }

  text.add("   {stream}, compared with the most common:\n")
  for row in diff.lines(most_common, output, context_lines) {
    match row.kind {
      :same => add_lines(edit text, "|", row.text)
      :removed => add_lines(edit text, "-", row.text)
      :added => add_lines(edit text, "+", row.text)
      :collapsed => text.add("   ... {lines_of(row.text).size.with_noun("matching line")}\n")
    }
  }
}

fn lines_of(output: [u8]) -> List<[u8]> {
  (output.strip_suffix("\n") else output).split('\n').list()
}

// Every line gets a prefix, so that no command's output can pass for a part of the report.
fn add_lines(edit text: Text, prefix: Str, output: [u8]) {
  for line in lines_of(output) {
    text.add("   {prefix} {printable.line(mask.without_markers(line))}\n")
  }

  if not output.ends_with("\n") { text.add("   \\ no newline at the end\n") }
}

// Says how many targets have run, and how many of them count toward each limit.
pub fn totals(rollout: Rollout) -> Text {
  "{rollout.judged()} of {rollout.target_count} run, "
    + "{rollout.failures} failed (limit {rollout.policy.max_failures}), "
    + "{rollout.unfamiliar} unfamiliar (limit {rollout.policy.max_unfamiliar})"
}

fn conclusion(rollout: Rollout, interruption: unix.SignalKind?) -> Text {
  ending: Text = if interruption is some(signal) {
    "Interrupted by {signal_name(signal.number)}"
  } else if rollout.judged() < rollout.target_count {
    "Halted"
  } else if rollout.is_over_limit() {
    "Finished over a limit"
  } else {
    "Finished"
  }

  "{ending} after {rollout.waves_judged.with_noun("wave")}: {totals(rollout)}."
}
