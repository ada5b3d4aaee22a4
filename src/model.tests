// A slow, plain model of a whole run, for src/main.tests. It's written from SPEC.md, NOTES.md and
// README.md, and uses none of the program's code.
import unix { SignalKind }

// A run to try. Most targets behave as usual, so that it often gets past its first waves.
pub data Plan {
  target_count: TargetCount,
  usual_stdout: Word,
  oddities: Oddities,
  first: WaveSize,
  growth: Growth,
  max_wave: WaveSize?,
  max_failures: Limit,
  max_unfamiliar: Limit,
  masks_times: Bool,
}

pub type TargetCount = Int where 1 <= it <= 30
pub type WaveSize = Int where 1 <= it <= 9
pub type Growth = Int where 2 <= it <= 4
pub type Oddities = List<Oddity> where it.size <= 12
pub data Oddity { place: u8, behavior: Behavior }

// What one target's command does. It also prints its name, its path and how long it `took`.
pub data Behavior { ending: Ending = :succeeds, stdout: Word, stderr: Word?, took: Seconds = 0 }
pub type Word = updated | current
pub type Seconds = Int where 0 <= it <= 3

pub type Ending =
  | succeeds
  | also_succeeds
  | exits(Code)
  | dies(Signal)
  | hangs
  | hangs_past_sigterm
  | hangs_then_exits(Code)

pub table Code | number: u8 {
  zero         | 0
  one          | 1
  nine         | 9
  like_sigkill | 137
  highest      | 255
}

pub table Signal | kind: SignalKind | title: Str {
  term           | :term            | "SIGTERM"
  hup            | :hup             | "SIGHUP"
  kill           | :kill            | "SIGKILL"
}

pub table Limit | amount: Int | unit: Str {
  zero          | 0           | ""
  one           | 1           | ""
  three         | 3           | ""
  no_share      | 0           | "%"
  tenth         | 10          | "%"
  quarter       | 25          | "%"
  half          | 50          | "%"
  all           | 100         | "%"
}

fn Limit.written(self) -> Text { "{@amount}{@unit}" }

fn Limit.allows(self, count: Int, run: Int) -> Bool {
  if @unit == "%" { count * 100 <= @amount * run } else { count <= @amount }
}

pub fn name_of(target: Int) -> Text { "svc-{target}" }

pub fn Plan.behavior_of(self, target: Int) -> Behavior {
  oddity = @oddities.first_where(each => Int(each.place) % @target_count == target)
  oddity?.behavior else Behavior { stdout: @usual_stdout, stderr: none }
}

pub fn Plan.command_line(self) -> Text {
  var line = "--timeout 1m --first {@first} --growth {@growth}"
  if @max_wave is some(most) { line.add(" --max-wave {most}") }
  line.add(" --max-failures {@max_failures.written()} --max-unfamiliar {@max_unfamiliar.written()}")
  if @masks_times { line.add(` --mask 'took {number}s'`) }
  for target in 0..@target_count { line.add(" {name_of(target)}") }
  line + " -- maintain"
}

// All that tells one target's result from another's.
data Result { heading: Text, stdout: Word, stderr: Word?, took: Int? }

fn Plan.result_of(self, target: Int) -> Result {
  behavior = @behavior_of(target)
  heading: Text = match behavior.ending {
    :succeeds | :also_succeeds => "exit 0"
    :exits(code) => "exit {code.number}"
    :dies(signal) => "killed by {signal.title}"
    :hangs => "timed out, then killed by SIGTERM"
    :hangs_past_sigterm => "timed out, then killed by SIGKILL"
    :hangs_then_exits(code) => "timed out, then exit {code.number}"
  }

  took: Int? = if @masks_times { none } else { behavior.took }
  Result { heading, stdout: behavior.stdout, stderr: behavior.stderr, took }
}

// One of a report's lists: its heading, and the targets below it.
pub data Listed { heading: Text, targets: List<Text> }

pub data Expected {
  started: List<Text>,
  progress: Text,
  lists: List<Listed>,
  last_line: Text,
  exit_code: Int,
}

pub fn Plan.expected(self) -> Expected {
  results = List.filled_by(@target_count, target => @result_of(target))
  var run = 0, waves = 0, wanted: Int = @first, failures = 0, unfamiliar = 0, is_within = true
  var progress = "", totals = "", familiar: Result? = none
  while run < results.size and is_within {
    wave = results[run..].first_items(min(wanted, @max_wave else wanted))
    failures += wave.count(result => result.heading != "exit 0")
    successes = wave.filter(result => result.heading == "exit 0")
    if familiar is none { familiar = most_common(successes) }
    unfamiliar += successes.count(result => result != familiar)
    run += wave.size
    waves += 1
    wanted = wave.size * @growth
    is_within = @max_failures.allows(failures, run) and @max_unfamiliar.allows(unfamiliar, run)

    totals = "{run} of {results.size} run, {failures} failed (limit {@max_failures.written()}), "
      + "{unfamiliar} unfamiliar (limit {@max_unfamiliar.written()})"
    progress.add("wave {waves}: starting {wave.size.with_noun("target")}\nwave {waves}: {totals}\n")
  }

  is_halted = run < results.size
  ending = if is_halted {
    "Halted"
  } else if is_within {
    "Finished"
  } else {
    "Finished over a limit"
  }

  Expected {
    started: List.filled_by(run, target => name_of(target)),
    progress,
    lists: lists_of(results, run, familiar),
    last_line: "{ending} after {waves.with_noun("wave")}: {totals}.",
    exit_code: if is_halted { 3 } else if failures == 0 and is_within { 0 } else { 1 },
  }
}

// Of several that tie, this is the earliest.
fn most_common(results: [Result]) -> Result? {
  counts = results.map(a => results.count(b => a == b))
  copy results[try counts.find(try counts.max())]
}

// Larger groups come first, and of two that tie, the one that appeared first.
fn lists_of(results: [Result], run: Int, familiar: Result?) -> List<Listed> {
  var lists = List<Listed>()
  for size in reverse 1..=run {
    for first, result in results[..run] {
      var alike = List<Text>()
      for other in 0..run {
        if results[other] == result { alike.push(name_of(other)) }
      }

      if alike.size == size and alike[0] == name_of(first) {
        is_unfamiliar = result.heading == "exit 0" and result != familiar
        lists.push(list(if is_unfamiliar { "exit 0, unfamiliar" } else { result.heading }, alike))
      }
    }
  }

  waiting = List.filled_by(results.size - run, later => name_of(run + later))
  if not waiting.is_empty() { lists.push(list("never started", waiting)) }
  lists
}

fn list(title: Str, targets: [Text]) -> Listed {
  Listed { heading: "== {targets.size.with_noun("target")}: {title}", targets }
}
