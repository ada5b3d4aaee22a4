// What a record holds: how the run began, and then each thing that happened to it. Reading one
// replays those, so its counts and groups come from the same code as in the run itself.
import bytes { Bytes }
import io
import system
import ./job { Job }
import ./journal { Journal }
import ./outcome { Outcome }
import ./policy { NewLimits, Policy }
import ./rollout { Rollout }
import ./target { FolderId, Target }

data Beginning { job: Job, policy: Policy, targets: List<SavedTarget> }

// A Target, with a folder that doesn't depend on the working directory.
data SavedTarget {
  label: Text,
  folder: Text,
  name: Text,
  real_path: Text,
  ids: List<FolderId> = [],
}

type Event =
  | wave_began(size: Size)
  | wave_ended(results: List<SavedResult>)
  | amended(Amendment)
  | remade(Remade)

// The folder that a target was about to be launched in, if that wasn't the one that was checked.
data Remade { label: Text, id: FolderId }

// What a resume changed. Targets are numbered from 0.
data Amendment { limits: NewLimits, accepted: List<Int>, added: List<SavedTarget> = [] }

// An outcome is written out just once. They're numbered from 0, in the order that they appear.
type SavedResult = first(Outcome) | again(number: Size)

Beginning is Bytes { is_saved = true }
Event is Bytes { is_saved = true }

// All that a record holds, in order.
data History { beginning: Beginning, events: List<Event> }

// A run as its record has it.
pub data SavedRun { job: Job, targets: List<Target>, rollout: Rollout }
  where rollout.target_count == targets.size

// Keeps a run's record up to date, if it has one.
pub type Recorder {
  journal: Journal?,
  numbers: Map<Outcome, Size> = Map(),
  remade: Set<Remade> = Set(),  // A launch may be tried many times, but each is saved just once.
  // Why the record couldn't be updated. Nothing is added after that, since it would follow a gap.
  pub readonly error: io.Error? = none,
}

pub spec fn Recorder.is_on(self) -> Bool { @journal is not none }

pub fn Recorder.off() -> Recorder { Recorder { journal: none } }

pub fn Recorder.create(path: Path, job: Job, policy: Policy, targets: [Target]) -> Recorder {
  beginning = Beginning { job, policy, targets: targets.map(each => saved_form(each)) }
  Recorder { journal: naming(path, () => journal.create(path, bytes.encode(beginning))) }
}

// Nobody else can resume or show the run until the recorder is dropped.
pub fn resume(path: Path) -> (SavedRun, Recorder) {
  claim if succeeds { result.1.is_on() }

  // The run is replayed from what was read under the lock.
  claim before parse(contents) {
    any journal.open(_) returned (_, found) { contents == found }
  }

  claim before replay(history) { last parse returned parsed and identical(history, parsed) }
  claim if succeeds {
    last replay returned replayed and identical(result.0, replayed.0)
  }

  (file, (saved, numbers)) = naming(path, () => {
    (opened, contents) = journal.open(path)
    (opened, replay(parse(contents)))
  })

  (saved, Recorder { journal: file, numbers })
}

// These are saved as one event, so a kill can't keep some of them and lose the rest.
pub fn Recorder.amend(edit self, limits: NewLimits, accepted: [Int], added: [Target]) {
  @add(:amended(Amendment { limits, accepted, added: added.map(each => saved_form(each)) }))
}

// Returns whether the wave may start, which is only once a kill can't make its targets look new.
pub fn Recorder.begin_wave(edit self, size: Size) -> Bool {
  claim if result and @is_on() {
    last Journal.add(_, added) returned _
      and bytes.try_decode<Event>(added) == Event.wave_began(size)
  }

  @add(:wave_began(size))
  @error is none
}

// Returns whether the target may be launched, which is only once the record knows the folder that's
// now at its path. Otherwise one that was remade could be renamed and added after its turn.
pub fn Recorder.begin_launch(edit self, next: Target) -> Bool {
  if @journal is none or next.ids.is_empty() { return @error is none }
  stat = io.stat(next.folder) else fail io.error(next.folder, :missing)
  found = Remade { label: next.label, id: target.id_of(stat) }
  if not next.ids.has(found.id) and @remade.add(found) { @add(:remade(found)) }
  @error is none
}

// Takes the outcomes of the targets that were launched.
pub fn Recorder.end_wave(edit self, outcomes: [Outcome]) {
  if @journal is none { return }
  var results = List<SavedResult>()
  for outcome in outcomes {
    if @numbers.get(outcome) is some(number) {
      results.push(:again(number))
    } else {
      @numbers[outcome] = @numbers.size
      results.push(:first(outcome))
    }
  }

  @add(:wave_ended(results))
}

fn Recorder.add(edit self, event: Event) {
  claim @is_on() == old @is_on()

  if @error is not none { return }
  edit file = @journal else return
  file.add(bytes.encode(event)) catch e { @error = e }
}

pub fn read(path: Path) -> SavedRun { naming(path, () => replay(parse(journal.read(path))).0) }

// Puts the file's name in the message, if it's refused.
fn naming<T: Owned>(path: Path, use: fn() -> T fails journal.Problem | io.Error) -> T {
  use() catch journal.Problem(problem) { target.refuse(path.display(), problem.reason) }
}

fn parse(contents: [u8]) -> History {
  var at = 0
  beginning = bytes.try_decode_at<Beginning>(contents, edit at) else fail journal.Problem.damaged
  var events = List<Event>()
  while at < contents.size {
    events.push(bytes.try_decode_at<Event>(contents, edit at) else fail journal.Problem.damaged)
  }

  History { beginning, events }
}

// How many targets the event at `index` may have launched.
spec fn launched_by(events: [Event], index: Int) -> Int {
  some(:wave_began(size)) = events.get(index) else return 0
  match events[index + 1..].first_where(later => later is not :remade(_)) {
    some(:wave_ended(results)) => results.size
    else => size
  }
}

// Also returns the number of each outcome.
fn replay(history: History) -> (SavedRun, Map<Outcome, Size>) {
  // The next wave begins just after the last target that may have been launched.
  claim if succeeds {
    result.0.rollout.judged()
      == range_list(0, history.events.size).sum(index => launched_by(history.events, index))
  }

  History { beginning, events } = history
  var targets = beginning.targets.map(each => restored(each))
  var rollout = Rollout.new(beginning.policy, targets.size)
  var numbers = Map<Outcome, Size>(), later_ids = Map<Text, List<FolderId>>()
  for index, event in events {
    invariant rollout.judged() == range_list(0, index).sum(each => launched_by(events, each))

    match event {
      :wave_began(size) => {
        if size > rollout.target_count - rollout.judged() { fail journal.Problem.damaged }

        // Only remade folders come between a wave's beginning and its end, if that was saved.
        ending = events[index + 1..].first_where(later => later is not :remade(_))
        outcomes = if ending is some(:wave_ended(results)) {
          outcomes_of(results, edit numbers)
        } else {
          List.filled(size, Outcome { status: :unknown })
        }

        if outcomes.size > size { fail journal.Problem.damaged }
        prove outcomes.size == launched_by(events, index)
        rollout.judge(outcomes)
      }
      :wave_ended(_) => {}  // It was read along with its beginning.
      :remade(found) => later_ids.get_or_insert(found.label, []).push(found.id)
      :amended(amendment) => {
        targets += amendment.added.map(each => restored(each))
        rollout.add_targets(amendment.added.size)
        rollout.change_limits(amendment.limits)
        for place in amendment.accepted {
          rollout.accept(place) catch _ { fail journal.Problem.damaged }
        }
      }
    }
  }

  for edit each in targets {
    if later_ids.get(each.label) is some(ids) { each.ids.extend(ids) }
  }

  (SavedRun { job: beginning.job, targets, rollout }, numbers)
}

fn outcomes_of(results: [SavedResult], edit numbers: Map<Outcome, Size>) -> List<Outcome> {
  claim if succeeds { result.size == results.size }

  var outcomes = List<Outcome>()
  for result in results {
    match result {
      :first(outcome) => {
        numbers[outcome] = numbers.size
        outcomes.push(outcome)
      }
      :again(number) if number < numbers.size => outcomes.push(numbers.key_at(number))
      :again(_) => fail journal.Problem.damaged
    }
  }

  outcomes
}

fn saved_form(live: Target) -> SavedTarget {
  Target { label, name, real_path, ids, .. } = live
  folder = if label.starts_with("/") { copy label } else { absolute(label) }
  SavedTarget { label, folder, name, real_path, ids }
}

// Links stay unresolved, so that a resume notices one that has been turned elsewhere. But a leading
// `..` is resolved, or the folder would be lost along with the working directory, which may even
// have gone already.
fn absolute(relative: Str) -> Text {
  (start, rest) = split_after_parents(relative)
  io.real_path(system.any_path(start)).trim_suffix("/") + "/" + rest
}

// Returns the folder that a relative path's leading `..` names climb to, and the path from there.
fn split_after_parents(relative: Str) -> (Text, Text) {
  names = relative.split('/').filter(name => name is not "" | ".")
  parents = names.find_where(name => name != "..") else names.size
  ("." + "/..".repeat(parents), names[parents..].join("/"))
}

fn restored(saved: SavedTarget) -> Target {
  SavedTarget { label, folder, name, real_path, ids } = saved
  Target { label, folder: system.any_path(folder), name, real_path, ids }
}

expect split_after_parents(each("srv/api", "./srv//api/")) == (".", "srv/api")
expect split_after_parents("../link/../api") == ("./..", "link/../api")
expect split_after_parents(".") == (".", "")
expect split_after_parents("../..") == ("./../..", "")
