// fanfold [OPTIONS] FOLDER... -- COMMAND [ARGUMENT...]
//
// Runs the command in each folder, in widening waves, and folds matching results together.
import cli
import io
import system
import ./options
import ./policy { Policy }
import ./report
import ./rollout { Rollout }
import ./runner { Job }
import ./target { Target }

// No process is started or signaled except as part of a wave.
claim never uses programs except [runner.run_wave]
claim never uses runner.run_wave except [roll_out]

table ExitCode  | code: u8 {
  all_succeeded | 0
  some_failed   | 1
  refused       | 2
  halted        | 3
  report_lost   | 4
}

fn roll_out(job: Job, targets: [Target], policy: Policy) -> Rollout {
  // Every earlier wave has been judged, with an outcome for each of its targets.
  claim before runner.run_wave(_, _) { Rollout.judge.calls.size == runner.run_wave.calls.size }
  claim before Rollout.judge(_, outcomes) {
    last runner.run_wave(_, wave) returned ended and ended == outcomes and ended.size == wave.size
  }

  // The targets that start are the ones that the rollout has just offered.
  claim before runner.run_wave(_, starting) {
    last Rollout.next_wave(_) returned some(wave)
      and identical(starting, targets[wave.start..wave.end])
  }

  var rollout = Rollout.new(policy, targets.size)
  while rollout.next_wave() is some(wave) {
    io.print_error("wave {wave.number}: starting {wave.size().with_noun("target")}")
    rollout.judge(runner.run_wave(job, targets[wave.start..wave.end]))
    io.print_error("wave {wave.number}: {report.totals(rollout)}")
  }

  rollout
}

fn exit_code_for(rollout: Rollout) -> ExitCode {
  // A script that sees 0 can rely on the command having succeeded everywhere.
  claim if result is :all_succeeded {
    rollout.groups.outcomes.size == rollout.target_count
      and every outcome in rollout.groups.outcomes { outcome.status is :exited(0) }
  }

  if rollout.judged() < rollout.target_count { return :halted }
  if rollout.failures > 0 or rollout.is_over_limit() { :some_failed } else { :all_succeeded }
}

fn complain(exit: ExitCode, message: Str) -> u8 {
  io.report(exit.code, "fanfold: {system.unquoted_line(message)}")
}

fn main() -> u8 {
  request = options.read() catch e { return cli.report(e) }
  targets = target.resolve_all(request.folders) catch e {
    return match e {
      target.Refused(refused) => complain(:refused, refused.reason)
      io.Error(error) => complain(:refused, error.unquoted())
    }
  }

  rollout = roll_out(request.job, targets, request.policy)
  io.write_stdout(report.render(rollout, targets.map(each => copy each.label))) catch e {
    return complain(:report_lost, "the report was lost: {e}")
  }

  exit_code_for(rollout).code
}
