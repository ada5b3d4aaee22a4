// The command line.
import cli
import ./pattern { Pattern }
import ./policy { Growth, Limit, Policy, WaveSize }
import ./runner { Job }

// Runs a command in many folders in widening waves, and folds matching results together.
data Options {
  first: WaveSize = 3,                // how many targets the first wave has
  growth: Growth = 2,                 // how many times larger each wave is than the last
  max_wave: WaveSize?,                // the most targets in one wave
  max_failures: Limit = :count(0),    // halt above this many failures, as 3 or 10%
  max_unfamiliar: Limit = :count(0),  // halt above this many unfamiliar results, as 3 or 10%
  masks: List<Text>,                  // a variable part of the output, as 'took {number}ms'
  timeout: Timeout?,                  // stop a command that runs for longer, as 90s
  linger: Linger = 2s,                // how long to read from what a command leaves running
  keep: Size = 1 << 20,               // how much of each stream to keep for the report
  operands: List<Operand>,
}

type Timeout = Duration where it > 0s
type Linger = Duration where it >= 0s

type Operand =
  | word(cli.Setting)  // a folder or, after --, a word of the command
  | separator

Options is cli.Cli {
  keep as "--keep BYTES"
  masks as "--mask PATTERN"
  max_failures as "--max-failures LIMIT", max_unfamiliar as "--max-unfamiliar LIMIT"
}

Operand is cli.Cli { word as "FOLDER", separator as "--" }

// What the user asked for.
pub data Request { folders: List<Path>, job: Job, policy: Policy }

pub fn read() -> Request {
  // Each option that's parsed has its own effect on the run.
  claim if succeeds {
    any cli.read<Options>(_, _, _, _, _) returned given {
      result.policy.first_wave == given.first
        and result.policy.growth == given.growth
        and result.policy.max_wave == given.max_wave
        and result.policy.max_failures == given.max_failures
        and result.policy.max_unfamiliar == given.max_unfamiliar
        and result.job.timeout == (given.timeout else forever)
        and result.job.linger == given.linger
        and result.job.keep_bytes == given.keep
    }
  }

  options = cli.read<Options>("fanfold")
  var folders = List<Path>(), command = List<Text>(), is_in_command = false
  for operand in options.operands {
    match operand {
      :separator => is_in_command = true
      :word(word) if is_in_command => command.push(word.text())
      :word(word) => folders.push("{word.setting()}")
    }
  }

  if folders.is_empty() or command.is_empty() {
    fail cli.invalid("fanfold", "expected FOLDER... -- COMMAND [ARGUMENT...]")
  }

  masks = options.masks.map(text => Pattern.parse(text)) catch mistake {
    fail cli.invalid("fanfold", mistake.message)
  }

  Request {
    folders,
    job: Job {
      program: command[0],
      arguments: command[1..],
      masks,
      timeout: options.timeout else forever,
      linger: options.linger,
      keep_bytes: options.keep,
    },
    policy: Policy {
      first_wave: options.first,
      growth: options.growth,
      max_wave: options.max_wave,
      max_failures: options.max_failures,
      max_unfamiliar: options.max_unfamiliar,
    },
  }
}
