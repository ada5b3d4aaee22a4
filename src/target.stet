// The folders that the command runs in.
import io
import system
import ./printable

pub data Target {
  label: Text,  // as the user wrote it
  folder: Path,
  name: Text,       // the last part of the label
  real_path: Text,  // absolute, with links resolved
  // The folder that was there when it was checked, and any other that was there at its launch. An
  // old record has none.
  ids: List<FolderId> = [],
}

// A folder keeps this when it's renamed within its disk. Once it's removed, a new one may get it.
pub data FolderId { device: Int, inode: Int }

pub fn id_of(stat: io.Stat) -> FolderId { FolderId { device: stat.device, inode: stat.inode } }

pub fn Target.real_folder(self) -> Path { system.any_path(@real_path) }

// A folder above the working directory may be closed to us, so that only a relative path leads
// here.
pub fn Target.is_real_path_closed(self) -> Bool {
  _ = io.stat(@real_folder()) catch io.Error { reason: :denied, .. } { return true }
  false
}

// Whether the command can't have run in this folder as one of `earlier`, and the report can't show
// it as one of them.
pub spec fn Target.is_apart_from(self, earlier: [Target]) -> Bool {
  every other in earlier {
    other.real_path != @real_path
      and other.label != @label
      and every id in @ids { not other.ids.has(id) }
  }
}

pub data Refused { reason: Text }

// What a refusal calls each folder that's a target.
pub type Taken = Map<FolderId, Text>

// Checks all the folders before any is used, so that a slip in the last can't leave a run half
// done.
pub fn resolve_all(folders: [Path], take taken: Taken = Map()) -> List<Target> {
  // Each can be known again after it's renamed.
  claim if succeeds {
    every target in result { not target.ids.is_empty() }
  }

  // No folder is dropped, repeated or moved.
  claim if succeeds {
    result.size == folders.size
      and every index, target in result { identical(target.folder, folders[index]) }
  }

  var targets = List<Target>()
  for folder in folders {
    if not folder.is_valid() { fail Refused { reason: "a folder's name is empty" } }
    label = folder.display()
    stat = io.stat(folder) else refuse(label, "no such folder")
    if stat.kind is not :folder { refuse(label, "not a folder") }

    // A link or another spelling would have the command run twice in one folder.
    id = id_of(stat)
    if taken.get(id) is some(first) { refuse(label, "the same folder as {first}") }
    taken[id] = printable.word(label)
    real_path = io.real_path(folder)
    targets.push(Target { label, folder, name: name_of(label, real_path), real_path, ids: [id] })
  }

  targets
}

// Refuses any of `added` that would be taken for one of the `earlier` targets.
pub fn check_new(added: [Target], earlier: [Target]) {
  claim succeeds == every target in added { target.is_apart_from(earlier) }

  labels = Set.of(earlier.map(each => copy each.label))
  real_paths = Set.of(earlier.map(each => copy each.real_path))
  owners = owners_by_id(earlier)
  for target in added {
    if real_paths.has(target.real_path) { refuse(target.label, "already a target of this run") }
    if labels.has(target.label) {
      refuse(target.label, "an earlier target is written the same, so give this one another path")
    }

    for id in target.ids {
      if owners.get(id) is some(owner) { refuse_as_renamed(target.label, owner) }
    }
  }
}

// Returns the label of the target that has each ID.
fn owners_by_id(targets: [Target]) -> Map<FolderId, Text> {
  claim every id: FolderId {
    result.has(id) == any each in targets { each.ids.has(id) }
  }

  var owners = Map<FolderId, Text>()
  for each in targets {
    for id in each.ids { owners[id] = each.label }
  }

  owners
}

pub fn refuse_as_renamed(label: Str, earlier_label: Str) -> never {
  earlier = "the run's earlier target {printable.word(earlier_label)}"
  refuse(label, "it has the inode number of {earlier}, so it may be that folder, renamed")
}

pub fn refuse(label: Str, reason: Str) -> never {
  fail Refused { reason: "{printable.word(label)}: {reason}" }
}

fn name_of(label: Str, real_path: Str) -> Text {
  name = last_part(label)
  if name is "." | ".." { last_part(real_path) } else { name }
}

fn last_part(path: Str) -> Text {
  copy path.split('/').filter(part => part != "").last() else "/"
}

expect name_of("services/api/", "/srv/api-2") == "api"
expect name_of(each(".", "logs/.."), "/srv/api") == "api"
expect name_of("/", "/") == "/"
