// fanfold [OPTIONS] FOLDER... -- COMMAND [ARGUMENT...]
// fanfold --record FILE [OPTIONS] FOLDER... -- COMMAND [ARGUMENT...]
// fanfold --resume FILE [--accept TARGET]... [OPTIONS] [FOLDER...]
// fanfold --show FILE
//
// Runs the command in each folder, in widening waves, and folds matching results together.
import io
import sockets { SignalQueue }
import system
import unix { SignalKind }
import ./admission
import ./job { Job }
import ./journal { Journal }
import ./options { NewRun, Resumption }
import ./record { Recorder, SavedRun }
import ./report
import ./rollout { Rollout }
import ./runner
import ./target { Target }

// No process is started or signaled except as part of a wave.
claim never uses programs except [runner.run_wave]
claim never uses runner.run_wave except [roll_out]

// There's one rollout, and it's the one that the command line asks for.
claim before roll_out(rollout, job, targets, recorder, _) {
  roll_out never called and any options.read() returned request {
    match request {
      :start(new_run) => is_start_of(new_run, rollout, job, targets, recorder)
      :resume(resumption) => is_resume_of(resumption, rollout, job, targets, recorder)
      :show(_) => false
    }
  }
}

// A new run has the policy, the job and the folders on the command line.
spec fn is_start_of(
  request: NewRun,
  rollout: Rollout,
  job: Job,
  targets: [Target],
  recorder: Recorder,
) -> Bool {
  rollout.judged() == 0
    and rollout.accepted.is_empty()
    and rollout.policy == request.policy
    and identical(job, request.job)
    and recorder.is_on() == (request.record is not none)
    and targets.size == request.folders.size
    and every index, each in targets { identical(each.folder, request.folders[index]) }
}

// A resume has the saved job, targets and results, with the limits and any more folders on the
// command line.
spec fn is_resume_of(
  request: Resumption,
  rollout: Rollout,
  job: Job,
  targets: [Target],
  recorder: Recorder,
) -> Bool {
  recorder.is_on() and any record.resume(path) returned (saved, _) {
    identical(path, request.record)
      and identical(job, saved.job)
      and adds_only(targets, saved.targets, request.folders)
      and rollout.continues(saved.rollout)
      and rollout.policy == saved.rollout.policy.with_limits(request.limits)
      and accepts_only(rollout, saved.rollout, targets, request.accepted)
  }
}

// The earlier targets keep their places, and these folders follow them in order, as new targets.
spec fn adds_only(targets: [Target], earlier: [Target], folders: [Path]) -> Bool {
  targets.size == earlier.size + folders.size
    and identical(targets[..earlier.size], earlier)
    and every index, folder in folders {
      identical(targets[earlier.size + index].folder, folder)
        and targets[earlier.size + index].is_apart_from(earlier)
    }
}

// No result is newly accepted unless the user has named a target that had it.
spec fn accepts_only(
  rollout: Rollout,
  earlier: Rollout,
  targets: [Target],
  labels: [Text],
) -> Bool {
  every outcome in rollout.accepted {
    earlier.accepted.has(outcome) or any place, each in targets {
      labels.has(each.label) and rollout.groups.outcomes.get(place) == outcome
    }
  }
}

table ExitCode       | code: u8 {
  all_succeeded      | 0
  some_failed        | 1
  refused            | 2
  halted             | 3
  report_not_written | 4
  record_not_updated | 5
}

const stop_signals: [SignalKind] = [:int, :term, :hup]

// Runs waves until the rollout offers no more, the record can't be updated, or a signal arrives,
// which it then returns.
fn roll_out(
  edit rollout: Rollout,
  job: Job,
  targets: [Target],
  edit recorder: Recorder,
  signals: SignalQueue,
) -> SignalKind? {
  require rollout.target_count == targets.size

  // Before a wave starts, every earlier one has been judged, with an outcome for each target.
  claim before runner.run_wave(_, _, _, _) {
    Rollout.judge.calls.size == runner.run_wave.calls.size
      and every runner.run_wave(_, earlier, _, _) returned ended {
        ended.outcomes.size == earlier.size
      }
  }

  claim before Rollout.judge(_, outcomes) {
    last runner.run_wave(_, _, _, _) returned ended and ended.outcomes == outcomes
  }

  claim before runner.run_wave(launched, _, _, _) { identical(launched, job) }

  // Each wave is in the record before it starts, and none starts once an update has failed.
  claim before runner.run_wave(_, starting, _, _) {
    Recorder.begin_wave.calls.size == runner.run_wave.calls.size + 1
      and last Recorder.begin_wave(begun, size) returned true
      and size == starting.size
      and begun.is_on() == old recorder.is_on()
  }

  claim before runner.run_wave(_, _, _, _) {
    Journal.add never failed and old recorder.error is none
  }

  // Its own outcomes follow it there, so only targets that weren't launched are left to resume.
  claim before Recorder.end_wave(_, outcomes) {
    last runner.run_wave(_, _, _, _) returned ended and ended.outcomes == outcomes
  }

  claim Recorder.end_wave.calls.size == runner.run_wave.calls.size
  claim (recorder.error is none) == (old recorder.error is none and Journal.add never failed)

  // The targets that start are the ones that the rollout has just offered.
  claim before runner.run_wave(_, starting, _, _) {
    last Rollout.next_wave(_) returned some(wave)
      and identical(starting, targets[wave.start..wave.end])
  }

  // An offer is used once, and is made only when all that has run is judged. So it's never stale.
  claim before runner.run_wave(_, _, _, _) {
    Rollout.next_wave.calls.size == runner.run_wave.calls.size + 1
  }

  claim before Rollout.next_wave(_) { Rollout.judge.calls.size == runner.run_wave.calls.size }

  // It doesn't give up while a wave is on offer, except at a signal or if it can't be recorded.
  claim if result is none {
    last Rollout.next_wave(_) returned none or recorder.error is not none
  }

  claim runner.is_received(result, none, signals)

  // Even a wave that a signal cut short is judged, so its targets aren't reported as never started.
  claim Rollout.judge.calls.size == runner.run_wave.calls.size

  // No wave changes the result of a target that had already run.
  claim rollout.groups.outcomes.size >= old rollout.groups.outcomes.size
    and rollout.groups.outcomes[..old rollout.groups.outcomes.size] == old rollout.groups.outcomes

  // No wave starts after a signal.
  claim before runner.run_wave(_, _, _, _) {
    every runner.run_wave(_, _, _, _) returned ended { ended.interruption is none }
  }

  while rollout.next_wave() is some(wave) {
    invariant recorder.is_on() == old recorder.is_on()
    invariant (recorder.error is none) == (old recorder.error is none and Journal.add never failed)

    if not recorder.begin_wave(wave.size()) { break }
    io.print_error("wave {wave.number}: starting {wave.size().with_noun("target")}")
    ended = runner.run_wave(job, targets[wave.start..wave.end], edit recorder, signals)
    rollout.judge(ended.outcomes)
    recorder.end_wave(ended.outcomes)
    if ended.interruption is not none { return ended.interruption }
    io.print_error("wave {wave.number}: {report.totals(rollout)}")
  }

  none
}

fn exit_code_for(rollout: Rollout) -> ExitCode {
  spec outcomes = rollout.groups.outcomes
  claim result.code
    == if outcomes.size < rollout.target_count {
      3
    } else if outcomes.any(outcome => outcome.is_failure())
        or rollout.policy.max_unfamiliar.is_passed(rollout.unfamiliar, rollout.target_count) {
          1
        } else {
          0
        }

  // A script that sees 0 can rely on the command having succeeded everywhere.
  claim if result.code == 0 {
    outcomes.size == rollout.target_count
      and every outcome in outcomes { outcome.status is :exited(0) }
  }

  // Nor was any service left to die on a closed pipe.
  claim if result.code == 0 {
    every outcome in outcomes { not outcome.is_left_open }
  }

  // There's one result that every target had, apart from those with an accepted result and as many
  // as --max-unfamiliar allows.
  claim if result.code == 0 and outcomes.size > 0 {
    any usual in outcomes {
      not rollout.policy.max_unfamiliar.is_passed(
        outcomes.count(outcome => outcome != usual and not rollout.accepted.has(outcome)),
        rollout.target_count,
      )
    }
  }

  // Unless it has allowed or accepted other results, it can also rely on their all being the same.
  claim if result.code == 0
      and rollout.policy.max_unfamiliar is :count(0) | :percent(0)
      and rollout.accepted.is_empty() {
    every outcome in outcomes { outcome == outcomes[0] }
  }

  if rollout.judged() < rollout.target_count { return :halted }
  if rollout.failures > 0 or rollout.is_over_limit() { :some_failed } else { :all_succeeded }
}

spec fn has_ended_as(rollout: Rollout) -> Bool {
  any roll_out(ended, _, _, _, _) returned _ { identical(ended, rollout) }
}

// Runs the waves and prints the report.
fn run(take rollout: Rollout, job: Job, targets: [Target], take recorder: Recorder) -> ExitCode {
  require rollout.target_count == targets.size

  // The report and the exit code are both about the rollout as it ended.
  claim before conclude(reported, listed, _, _) {
    has_ended_as(reported) and identical(listed, targets)
  }

  claim if recorder.error is none and Journal.add never failed {
    last conclude returned exit and result == exit
  } else {
    result.code == 5
  }

  sockets.receive_signals(stop_signals, signals => {
    interruption = roll_out(edit rollout, job, targets, edit recorder, signals)
    if recorder.error is some(e) {
      io.print_error("fanfold: the record couldn't be updated: {e.unquoted()}")
    }

    exit = conclude(rollout, targets, interruption, signals)
    if recorder.error is none { exit } else { :record_not_updated }
  })
}

// Prints the report. A signal can't cut it short, since it may be the only record of which targets
// ran.
fn conclude(
  rollout: Rollout,
  targets: [Target],
  interruption: SignalKind?,
  signals: SignalQueue,
) -> ExitCode {
  claim before report.render(reported, labels, _) {
    identical(reported, rollout)
      and labels.size == targets.size
      and every index, label in labels { label == targets[index].label }
  }

  claim before io.write_stdout(bytes) { last report.render returned text and bytes == text.bytes }
  claim result
    == if io.write_stdout returned _ { exit_code_for(rollout) } else { :report_not_written }

  text = report.render(rollout, targets.map(each => copy each.label), interruption)
  write_error = print_report(text)
  signal = interruption else signals.next(wait: 0s)

  // A reader such as `head` leaves on purpose, but Ctrl-C ends a `tee` too.
  if write_error is some(e) and (e.reason is not :closed or signal is not none) {
    io.print_error("fanfold: {e.unquoted()}, so the report is here:\n{text.trim_end()}")
  }

  // A shell expects a program to end by the signal that stopped it.
  if signal is some(kind) { Signals.exit_with_signal(kind) }
  if write_error is none { exit_code_for(rollout) } else { :report_not_written }
}

// Returns the error, if the report couldn't be written.
fn print_report(text: Str) -> io.Error? {
  io.write_stdout(text) catch e { return e }
  none
}

fn refuse(message: Str) -> u8 {
  io.report(ExitCode.refused.code, "fanfold: {system.unquoted_line(message)}")
}

fn start(request: NewRun) -> ExitCode {
  targets = admission.admit(request.folders, [])
  recorder = if request.record is some(path) {
    Recorder.create(path, request.job, request.policy, targets)
  } else {
    Recorder.off()
  }

  run(Rollout.new(request.policy, targets.size), request.job, targets, recorder)
}

fn resume(request: Resumption) -> ExitCode {
  claim before run(rollout, job, targets, recorder) {
    is_resume_of(request, rollout, job, targets, recorder)
  }

  // The new targets go to the record first. If that fails, `roll_out` launches nothing.
  claim before run(_, _, targets, recorder) {
    request.folders.is_empty()
      or (last Recorder.amend(_, _, _, added) returned _
        and identical(added, targets[targets.size - request.folders.size..])
        and (Journal.add returned _ or recorder.error is not none))
  }

  // A refusal launches nothing and saves nothing.
  claim if fails { run never called and Journal.add never called }

  var (saved, recorder) = record.resume(request.record)
  var SavedRun { job, targets, rollout } = take saved
  earlier = (rollout.policy, rollout.accepted.size)
  added = admission.admit(request.folders, targets)
  targets.extend(added)
  rollout.add_targets(added.size)
  rollout.change_limits(request.limits)
  accepted = accept_all(edit rollout, targets, request.accepted)

  // Nothing is saved until all of the request is known to be good.
  if not added.is_empty() or (rollout.policy, rollout.accepted.size) != earlier {
    recorder.amend(request.limits, accepted, added)
  }

  run(rollout, job, targets, recorder)
}

// Accepts the results of the targets with these labels, and returns those targets' numbers.
fn accept_all(edit rollout: Rollout, targets: [Target], labels: [Text]) -> List<Int> {
  claim rollout.continues(old rollout) and rollout.policy == old rollout.policy
  claim rollout.target_count == old rollout.target_count
  claim accepts_only(rollout, old rollout, targets, labels)

  var places = List<Int>()
  for label in labels {
    place = targets.find_where(each => each.label == label)
      else target.refuse(label, "not a target of this run")
    rollout.accept(place) catch e { target.refuse(label, e.reason) }
    places.push(place)
  }

  places
}

fn show(path: Path) -> ExitCode {
  claim never uses programs
  claim never uses files except [record.read]

  claim before conclude(reported, listed, _, _) {
    last record.read(_) returned saved
      and identical(reported, saved.rollout)
      and identical(listed, saved.targets)
  }

  saved = record.read(path)
  sockets.receive_signals(
    stop_signals,
    signals => conclude(saved.rollout, saved.targets, none, signals),
  )
}

fn main() -> u8 {
  claim every run(_, _, _, _) returned exit { result == exit.code }
  claim every show(_) returned exit { result == exit.code }

  // Once the command line is read, either it's carried out, or it's refused with exit 2.
  claim not options.read returned _
    or run returned _
    or show returned _
    or (result == 2 and run never called and Journal.add never called)

  // A run with no record is refused only for a folder.
  claim not options.read returned :start(NewRun { record: none, .. })
    or run returned _
    or not admission.admit returned _

  request = options.read() catch e { return options.report(e) }
  exit = {
    match request {
      :start(new_run) => start(new_run)
      :resume(resumption) => resume(resumption)
      :show(path) => show(path)
    }
  } catch e {
    return match e {
      target.Refused(refused) => refuse(refused.reason)
      io.Error(error) => refuse(error.unquoted())
    }
  }

  exit.code
}
