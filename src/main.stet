// fanfold [OPTIONS] FOLDER... -- COMMAND [ARGUMENT...]
//
// Runs the command in each folder, in widening waves, and folds matching results together.
import cli
import io
import sockets { SignalQueue }
import system
import unix { SignalKind }
import ./options { Request }
import ./report
import ./rollout { Rollout }
import ./runner { Job }
import ./target { Target }

// No process is started or signaled except as part of a wave.
claim never uses programs except [runner.run_wave]
claim never uses runner.run_wave except [roll_out]

// There's one rollout, and it follows the policy on the command line.
claim before roll_out(rollout, _, _, _) {
  roll_out never called
    and rollout.judged() == 0
    and any options.read() returned request { rollout.policy == request.policy }
}

// Its targets are the folders on the command line.
claim before roll_out(_, _, targets, _) {
  any options.read() returned request {
    targets.size == request.folders.size
      and every index, each in targets { identical(each.folder, request.folders[index]) }
  }
}

// Every wave runs the job on the command line.
claim before runner.run_wave(job, _, _) {
  any options.read() returned request { identical(job, request.job) }
}

table ExitCode       | code: u8 {
  all_succeeded      | 0
  some_failed        | 1
  refused            | 2
  halted             | 3
  report_not_written | 4
}

// Runs waves until the rollout offers no more, or until a signal arrives, which it then returns.
fn roll_out(
  edit rollout: Rollout,
  job: Job,
  targets: [Target],
  signals: SignalQueue,
) -> SignalKind? {
  require rollout.target_count == targets.size

  // Before a wave starts, every earlier one has been judged, with an outcome for each target.
  claim before runner.run_wave(_, _, _) {
    Rollout.judge.calls.size == runner.run_wave.calls.size
      and every runner.run_wave(_, earlier, _) returned ended {
        ended.outcomes.size == earlier.size
      }
  }

  claim before Rollout.judge(_, outcomes) {
    last runner.run_wave(_, _, _) returned ended and ended.outcomes == outcomes
  }

  // The targets that start are the ones that the rollout has just offered.
  claim before runner.run_wave(_, starting, _) {
    last Rollout.next_wave(_) returned some(wave)
      and identical(starting, targets[wave.start..wave.end])
  }

  // An offer is used once, and is made only when all that has run is judged. So it's never stale.
  claim before runner.run_wave(_, _, _) {
    Rollout.next_wave.calls.size == runner.run_wave.calls.size + 1
  }

  claim before Rollout.next_wave(_) { Rollout.judge.calls.size == runner.run_wave.calls.size }

  // It doesn't give up while a wave is on offer, except at a signal.
  claim if result is none { last Rollout.next_wave(_) returned none }
  claim runner.is_received(result, none)

  // Even a wave that a signal cut short is judged, so its targets aren't reported as never started.
  claim Rollout.judge.calls.size == runner.run_wave.calls.size

  // No wave starts after a signal.
  claim before runner.run_wave(_, _, _) {
    every runner.run_wave(_, _, _) returned ended { ended.interruption is none }
  }

  while rollout.next_wave() is some(wave) {
    io.print_error("wave {wave.number}: starting {wave.size().with_noun("target")}")
    ended = runner.run_wave(job, targets[wave.start..wave.end], signals)
    rollout.judge(ended.outcomes)
    if ended.interruption is not none { return ended.interruption }
    io.print_error("wave {wave.number}: {report.totals(rollout)}")
  }

  none
}

fn exit_code_for(rollout: Rollout) -> ExitCode {
  spec outcomes = rollout.groups.outcomes
  claim result.code
    == if outcomes.size < rollout.target_count {
      3
    } else if outcomes.any(outcome => outcome.is_failure())
        or rollout.policy.max_unfamiliar.is_passed(rollout.unfamiliar, rollout.target_count) {
          1
        } else {
          0
        }

  // A script that sees 0 can rely on the command having succeeded everywhere.
  claim if result.code == 0 {
    outcomes.size == rollout.target_count
      and every outcome in outcomes { outcome.status is :exited(0) }
  }

  // Nor was any service left to die on a closed pipe.
  claim if result.code == 0 {
    every outcome in outcomes { not outcome.is_left_open }
  }

  // There's one result that every target had, apart from those with an accepted result and as many
  // as --max-unfamiliar allows.
  claim if result.code == 0 and outcomes.size > 0 {
    any usual in outcomes {
      not rollout.policy.max_unfamiliar.is_passed(
        outcomes.count(outcome => outcome != usual and not rollout.accepted.has(outcome)),
        rollout.target_count,
      )
    }
  }

  // Unless it has allowed or accepted other results, it can also rely on their all being the same.
  claim if result.code == 0
      and rollout.policy.max_unfamiliar is :count(0) | :percent(0)
      and rollout.accepted.is_empty() {
    every outcome in outcomes { outcome == outcomes[0] }
  }

  if rollout.judged() < rollout.target_count { return :halted }
  if rollout.failures > 0 or rollout.is_over_limit() { :some_failed } else { :all_succeeded }
}

spec fn has_ended_as(rollout: Rollout) -> Bool {
  any roll_out(ended, _, _, _) returned _ { identical(ended, rollout) }
}

// Runs the waves and prints the report. A signal can't cut the report short, since it's the only
// record of which targets ran.
fn run(request: Request, targets: [Target], signals: SignalQueue) -> ExitCode {
  // The report and the exit code are both about the rollout as it ended.
  claim before report.render(reported, labels, _) {
    has_ended_as(reported)
      and labels.size == targets.size
      and every index, label in labels { label == targets[index].label }
  }

  claim before exit_code_for(judged) { has_ended_as(judged) }
  claim before io.write_stdout(bytes) { last report.render returned text and bytes == text.bytes }
  claim (result.code == 4) == (not io.write_stdout returned _)
  claim result.code == 4 or (last exit_code_for returned code and result == code)

  var rollout = Rollout.new(request.policy, targets.size)
  interruption = roll_out(edit rollout, request.job, targets, signals)
  text = report.render(rollout, targets.map(each => copy each.label), interruption)
  write_error = print_report(text)
  signal = interruption else signals.next(wait: 0s)

  // A reader such as `head` leaves on purpose, but Ctrl-C ends a `tee` too.
  if write_error is some(e) and (e.reason is not :closed or signal is not none) {
    io.print_error("fanfold: {e.unquoted()}, so the report is here:\n{text.trim_end()}")
  }

  // A shell expects a program to end by the signal that stopped it.
  if signal is some(kind) { Signals.exit_with_signal(kind) }
  if write_error is none { exit_code_for(rollout) } else { :report_not_written }
}

// Returns the error, if the report couldn't be written.
fn print_report(text: Str) -> io.Error? {
  io.write_stdout(text) catch e { return e }
  none
}

fn refuse(message: Str) -> u8 {
  io.report(ExitCode.refused.code, "fanfold: {system.unquoted_line(message)}")
}

fn main() -> u8 {
  claim every run(_, _, _) returned exit { result == exit.code }

  // Once the command line is read, either the run takes place, or a folder is refused with exit 2.
  claim not options.read returned _
    or run returned _
    or (result == 2 and not target.resolve_all returned _)

  request = options.read() catch e { return cli.report(e) }
  targets = target.resolve_all(request.folders) catch e {
    return match e {
      target.Refused(refused) => refuse(refused.reason)
      io.Error(error) => refuse(error.unquoted())
    }
  }

  sockets.receive_signals([:int, :term, :hup], signals => run(request, targets, signals)).code
}
