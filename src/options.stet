// The command line.
import cli
import ./job { Job }
import ./pattern { Pattern }
import ./policy { Growth, Limit, NewLimits, Policy, WaveSize }

// Runs a command in many folders in widening waves, and folds matching results together.
data Options {
  first: WaveSize?,           // how many targets the first wave has, 3 by default
  growth: Growth?,            // how many times larger each wave is than the last, 2 by default
  max_wave: WaveSize?,        // the most targets in one wave
  max_failures: Limit?,       // halt above this many failures, as 3 or 10%, 0 by default
  max_unfamiliar: Limit?,     // halt above this many unfamiliar results, as 3 or 10%, 0 by default
  masks: List<Text>,          // a variable part of the output, as 'took {number}ms'
  timeout: Timeout?,          // stop a command that runs for longer, as 90s
  linger: Linger?,            // how long to read from what a command leaves running, 2s by default
  keep: Size?,                // how much of each stream to keep for the report, 1048576 by default
  record: cli.File?,          // keep the run in a new file, so that it can be resumed
  resume: cli.File?,          // go on with a recorded run, and add any FOLDERs to its end
  accept: List<cli.Setting>,  // with --resume, declare this target's result harmless
  show: cli.File?,            // report on a recorded run, and launch nothing
  operands: List<Operand>,
}

type Timeout = Duration where it > 0s
type Linger = Duration where it >= 0s

type Operand =
  | word(cli.Setting)  // a folder or, after --, a word of the command
  | separator

Options is cli.Cli {
  accept as "--accept TARGET"
  record as "--record FILE", resume as "--resume FILE", show as "--show FILE"
  keep as "--keep BYTES"
  masks as "--mask PATTERN"
  max_failures as "--max-failures LIMIT", max_unfamiliar as "--max-unfamiliar LIMIT"
}

Operand is cli.Cli { word as "FOLDER", separator as "--" }

// Whether anything was given that's fixed once a run has begun.
fn Options.has_new_run(self) -> Bool {
  @operands.any(operand => operand is :separator)
    or @record is not none
    or @first is not none
    or @growth is not none
    or not @masks.is_empty()
    or @timeout is not none
    or @linger is not none
    or @keep is not none
}

fn Options.limits(self) -> NewLimits {
  NewLimits { max_wave: @max_wave, max_failures: @max_failures, max_unfamiliar: @max_unfamiliar }
}

// What the user asked for.
pub type Request = start(NewRun) | resume(Resumption) | show(record: Path)
pub data NewRun { folders: List<Path>, job: Job, policy: Policy, record: Path? }
pub data Resumption { record: Path, limits: NewLimits, accepted: List<Text>, folders: List<Path> }

pub fn read() -> Request {
  // Each option that's parsed has its own effect on the run.
  claim if succeeds and result is :start(run) {
    any cli.read<Options>(_, _, _, _, _) returned given {
      run.policy.first_wave == (given.first else 3)
        and run.policy.growth == (given.growth else 2)
        and run.policy.max_wave == given.max_wave
        and run.policy.max_failures == (given.max_failures else :count(0))
        and run.policy.max_unfamiliar == (given.max_unfamiliar else :count(0))
        and run.job.timeout == (given.timeout else forever)
        and run.job.linger == (given.linger else 2s)
        and run.job.keep_bytes == (given.keep else (1 << 20))
        and (run.record is none) == (given.record is none)
    }
  }

  claim if succeeds and result is :resume(resumption) {
    any cli.read<Options>(_, _, _, _, _) returned given {
      resumption.limits.max_wave == given.max_wave
        and resumption.limits.max_failures == given.max_failures
        and resumption.limits.max_unfamiliar == given.max_unfamiliar
    }
  }

  options = cli.read<Options>("fanfold", prints_help: false)
  if options.resume is none and not options.accept.is_empty() {
    fail cli.invalid("fanfold", "--accept needs --resume")
  }

  if options.show is some(file) {
    if options.has_new_run()
        or not options.operands.is_empty()
        or options.limits() != NewLimits {}
        or options.resume is not none {
      fail cli.invalid("fanfold", "--show takes nothing else")
    }

    return :show(file.path())
  }

  if options.resume is some(file) {
    if options.has_new_run() {
      fail cli.invalid(
        "fanfold",
        "--resume takes only folders, --accept, --max-failures, --max-unfamiliar and --max-wave",
      )
    }

    accepted = options.accept.map(word => folder_named(word).display())
    (folders, _) = options.folders_and_command()
    return :resume(Resumption { record: file.path(), limits: options.limits(), accepted, folders })
  }

  :start(new_run(options))
}

// Prints the help or the mistake that `read` failed with, and returns the exit code.
pub fn report(stop: cli.Error) -> u8 {
  if stop.reason is not :help { return cli.report(stop) }

  // std/cli's first line knows of only one form.
  Console.print("""
    usage: fanfold [OPTIONS] FOLDER... -- COMMAND [ARGUMENT...]
           fanfold --record FILE [OPTIONS] FOLDER... -- COMMAND [ARGUMENT...]
           fanfold --resume FILE [--accept TARGET]... [OPTIONS] [FOLDER...]
           fanfold --show FILE
    """)
  for line in stop.help[1..] { Console.print("{line}") }
  Console.print("With --resume, OPTIONS are --max-failures, --max-unfamiliar and --max-wave.")
  0
}

// This tidies the spelling a little, so --accept has to use it too to find the same label.
fn folder_named(word: cli.Setting) -> Path { "{word.setting()}" }

fn Options.folders_and_command(self) -> (List<Path>, List<Text>) {
  var folders = List<Path>(), command = List<Text>(), is_in_command = false
  for operand in @operands {
    match operand {
      :separator => is_in_command = true
      :word(word) if is_in_command => command.push(word.text())
      :word(word) => folders.push(folder_named(word))
    }
  }

  (folders, command)
}

fn new_run(options: Options) -> NewRun {
  (folders, command) = options.folders_and_command()
  if folders.is_empty() or command.is_empty() {
    fail cli.invalid("fanfold", "expected FOLDER... -- COMMAND [ARGUMENT...]")
  }

  masks = options.masks.map(text => Pattern.parse(text)) catch mistake {
    fail cli.invalid("fanfold", mistake.message)
  }

  NewRun {
    folders,
    job: Job {
      program: command[0],
      arguments: command[1..],
      masks,
      timeout: options.timeout else forever,
      linger: options.linger else 2s,
      keep_bytes: options.keep else (1 << 20),
    },
    policy: Policy { first_wave: options.first else 3, growth: options.growth else 2 }.with_limits(
      options.limits()
    ),
    record: options.record?.path(),
  }
}
