// A slow, plain model of a whole run, for src/main_tests/. It's written from SPEC.md, NOTES.md and
// README.md, and uses none of the program's code.
import unix { SignalKind }

// A run to try. Most targets behave as usual, so that it often gets past its first waves.
pub data Plan {
  target_count: TargetCount,
  usual_stdout: Word,
  oddities: Oddities,
  first: WaveSize,
  growth: Growth,
  max_wave: WaveSize?,
  max_failures: Limit,
  max_unfamiliar: Limit,
  masks_times: Bool,
}

pub type TargetCount = Int where 1 <= it <= 30
pub type WaveSize = Int where 1 <= it <= 9
pub type Growth = Int where 2 <= it <= 4
pub type Oddities = List<Oddity> where it.size <= 12
pub data Oddity { place: u8, behavior: Behavior }

// What one target's command does. It also prints its name, its path and how long it `took`.
pub data Behavior { ending: Ending = :succeeds, stdout: Word, stderr: Word?, took: Seconds = 0 }
pub type Word = updated | current
pub type Seconds = Int where 0 <= it <= 3

// An ending is drawn from these cases, so `also_succeeds` just makes a success more likely. Only
// an oddity that succeeds can be unfamiliar, or be accepted.
pub type Ending =
  | succeeds
  | also_succeeds
  | exits(Code)
  | dies(Signal)
  | hangs
  | hangs_past_sigterm
  | hangs_then_exits(Code)

pub table Code | number: u8 {
  zero         | 0
  one          | 1
  nine         | 9
  like_sigkill | 137
  highest      | 255
}

pub table Signal | kind: SignalKind | title: Str {
  term           | :term            | "SIGTERM"
  hup            | :hup             | "SIGHUP"
  kill           | :kill            | "SIGKILL"
}

pub table Limit | amount: Int | unit: Str {
  zero          | 0           | ""
  one           | 1           | ""
  three         | 3           | ""
  no_share      | 0           | "%"
  tenth         | 10          | "%"
  quarter       | 25          | "%"
  half          | 50          | "%"
  all           | 100         | "%"
}

fn Limit.written(self) -> Text { "{@amount}{@unit}" }

fn Limit.allows(self, count: Int, run: Int) -> Bool {
  if @unit == "%" { count * 100 <= @amount * run } else { count <= @amount }
}

pub fn name_of(target: Int) -> Text { "svc-{target}" }

// Returns `count` targets' names, as a command line has them.
fn names_from(first: Int, count: Size) -> Text {
  List.filled_by(count, later => name_of(first + later)).join(" ")
}

pub fn Plan.folders(self) -> Text { names_from(0, @target_count) }

// Targets that a resume adds behave like the first ones, over again.
pub fn Plan.behavior_of(self, target: Int) -> Behavior {
  oddity = @oddities.first_where(each => Int(each.place) % @target_count == target % @target_count)
  oddity?.behavior else Behavior { stdout: @usual_stdout, stderr: none }
}

pub fn Plan.command_line(self) -> Text {
  var line = "--timeout 1m --first {@first} --growth {@growth}"
  if @max_wave is some(most) { line.add(" --max-wave {most}") }
  line.add(" --max-failures {@max_failures.written()} --max-unfamiliar {@max_unfamiliar.written()}")
  if @masks_times { line.add(` --mask 'took {number}s'`) }
  "{line} {@folders()} -- maintain"
}

// All that tells one target's result from another's.
data Result { heading: Text, stdout: Word, stderr: Word?, took: Int? }

fn Plan.result_of(self, target: Int) -> Result {
  behavior = @behavior_of(target)
  heading: Text = match behavior.ending {
    :succeeds | :also_succeeds => "exit 0"
    :exits(code) => "exit {code.number}"
    :dies(signal) => "killed by {signal.title}"
    :hangs => "timed out, then killed by SIGTERM"
    :hangs_past_sigterm => "timed out, then killed by SIGKILL"
    :hangs_then_exits(code) => "timed out, then exit {code.number}"
  }

  took: Int? = if @masks_times { none } else { behavior.took }
  Result { heading, stdout: behavior.stdout, stderr: behavior.stderr, took }
}

// One of a report's lists: its heading, and the targets below it.
pub data Listed { heading: Text, targets: List<Text> }

pub data Expected {
  started: List<Text>,
  progress: Text,
  lists: List<Listed>,
  last_line: Text,
  exit_code: Int,
}

// One --resume. Each number in `accepts` picks one of the targets that have run, or the next.
pub data Resume {
  accepts: Accepts,
  max_wave: WaveSize?,
  max_failures: Limit?,
  max_unfamiliar: Limit?,
  new_folders: NewFolders,
}

pub type NewFolders = Int where 0 <= it <= 5
pub type Accepts = List<u8> where it.size <= 3
pub type Resumes = List<Resume> where 1 <= it.size <= 4

// A run as it stands. Its plan has the latest limits.
pub type Run {
  plan: Plan,
  target_count: Int,
  results: List<Result> = [],
  wave_sizes: List<Int> = [],
  familiar: Result? = none,
  accepted: List<Result> = [],
}

pub fn Run.new(plan: Plan) -> Run { Run { plan, target_count: plan.target_count } }

pub fn Plan.expected(self) -> Expected {
  var run = Run.new(self)
  run.go_on()
}

fn Run.heading_of(self, result: Result) -> Text {
  if result.heading != "exit 0" or result == @familiar { return result.heading }
  if @accepted.has(result) { "exit 0, accepted" } else { "exit 0, unfamiliar" }
}

fn Run.failures(self) -> Int { @results.count(result => result.heading != "exit 0") }

fn Run.unfamiliar(self) -> Int {
  @results.count(result => @heading_of(result) == "exit 0, unfamiliar")
}

fn Run.is_within(self) -> Bool {
  @plan.max_failures.allows(@failures(), @results.size)
    and @plan.max_unfamiliar.allows(@unfamiliar(), @results.size)
}

fn Run.totals(self) -> Text {
  "{@results.size} of {@target_count} run, "
    + "{@failures()} failed (limit {@plan.max_failures.written()}), "
    + "{@unfamiliar()} unfamiliar (limit {@plan.max_unfamiliar.written()})"
}

pub fn Run.go_on(edit self) -> Expected {
  var progress = ""
  while @results.size < @target_count and @is_within() {
    wanted = if @wave_sizes.last() is some(size) { size * @plan.growth } else { Int(@plan.first) }
    size = min(min(wanted, @plan.max_wave else wanted), @target_count - @results.size)
    wave = List.filled_by(size, place => @plan.result_of(@results.size + place))
    if @familiar is none {
      @familiar = most_common(wave.filter(each => each.heading == "exit 0"))
    }

    @results.extend(wave)
    @wave_sizes.push(size)
    progress.add("wave {@wave_sizes.size}: starting {size.with_noun("target")}\n")
    progress.add("wave {@wave_sizes.size}: {@totals()}\n")
  }

  is_halted = @results.size < @target_count
  ending = if is_halted {
    "Halted"
  } else if @is_within() {
    "Finished"
  } else {
    "Finished over a limit"
  }

  Expected {
    started: List.filled_by(@results.size, target => name_of(target)),
    progress,
    lists: @lists(),
    last_line: "{ending} after {@wave_sizes.size.with_noun("wave")}: {@totals()}.",
    exit_code: if is_halted { 3 } else if @failures() == 0 and @is_within() { 0 } else { 1 },
  }
}

fn Run.named_by(self, resume: Resume) -> List<Int> {
  resume.accepts.map(pick => Int(pick) % (@results.size + 1))
}

pub fn Run.folders_for(self, resume: Resume) -> Text {
  names_from(@target_count, resume.new_folders)
}

pub fn Run.options_for(self, resume: Resume) -> Text {
  var line = ""
  for target in @named_by(resume) { line.add(" --accept {name_of(target)}") }
  if resume.max_wave is some(most) { line.add(" --max-wave {most}") }
  if resume.max_failures is some(limit) { line.add(" --max-failures {limit.written()}") }
  if resume.max_unfamiliar is some(limit) { line.add(" --max-unfamiliar {limit.written()}") }
  line
}

// Returns none if it's refused.
pub fn Run.resume(edit self, resume: Resume) -> Expected? {
  named = @named_by(resume)
  if named.any(target => target == @results.size or @results[target].heading != "exit 0") {
    return none
  }

  @target_count += resume.new_folders
  for target in named { @accepted.push(@results[target]) }
  @plan.max_wave = resume.max_wave else @plan.max_wave
  @plan.max_failures = resume.max_failures else @plan.max_failures
  @plan.max_unfamiliar = resume.max_unfamiliar else @plan.max_unfamiliar
  @go_on()
}

// Of several that tie, this is the earliest.
fn most_common(results: [Result]) -> Result? {
  counts = results.map(a => results.count(b => a == b))
  copy results[try counts.find(try counts.max())]
}

// Larger groups come first, and of two that tie, the one that appeared first.
fn Run.lists(self) -> List<Listed> {
  run = @results.size
  var lists = List<Listed>()
  for size in reverse 1..=run {
    for first, result in @results {
      var alike = List<Text>()
      for other in 0..run {
        if @results[other] == result { alike.push(name_of(other)) }
      }

      if alike.size == size and alike[0] == name_of(first) {
        lists.push(list(@heading_of(result), alike))
      }
    }
  }

  waiting = List.filled_by(@target_count - run, later => name_of(run + later))
  if not waiting.is_empty() { lists.push(list("never started", waiting)) }
  lists
}

fn list(title: Str, targets: [Text]) -> Listed {
  Listed { heading: "== {targets.size.with_noun("target")}: {title}", targets }
}
