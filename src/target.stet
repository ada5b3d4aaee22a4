// The folders that the command runs in.
import io
import system
import ./printable

pub data Target {
  label: Text,  // as the user wrote it
  folder: Path,
  name: Text,       // the last part of the label
  real_path: Text,  // absolute, with links resolved
}

pub fn Target.real_folder(self) -> Path { system.any_path(@real_path) }

// Whether the command can't have run in this folder as one of `earlier`, and the report can't show
// it as one of them.
pub spec fn Target.is_apart_from(self, earlier: [Target]) -> Bool {
  every other in earlier { other.real_path != @real_path and other.label != @label }
}

pub data Refused { reason: Text }

// What a refusal calls each folder that's a target, by its device and inode.
pub type Taken = Map<(Int, Int), Text>

// Checks all the folders before any is used, so that a slip in the last can't leave a run half
// done.
pub fn resolve_all(folders: [Path], take taken: Taken = Map()) -> List<Target> {
  // No folder is dropped, repeated or moved.
  claim if succeeds {
    result.size == folders.size
      and every index, target in result { identical(target.folder, folders[index]) }
  }

  var targets = List<Target>()
  for folder in folders {
    if not folder.is_valid() { fail Refused { reason: "a folder's name is empty" } }
    label = folder.display()
    stat = io.stat(folder) else refuse(label, "no such folder")
    if stat.kind is not :folder { refuse(label, "not a folder") }

    // A link or another spelling would have the command run twice in one folder.
    if taken.get((stat.device, stat.inode)) is some(first) {
      refuse(label, "the same folder as {first}")
    }

    taken[(stat.device, stat.inode)] = printable.word(label)
    real_path = io.real_path(folder)
    targets.push(Target { label, folder, name: name_of(label, real_path), real_path })
  }

  targets
}

// Refuses any of `added` that would be taken for one of the `earlier` targets.
pub fn check_new(added: [Target], earlier: [Target]) {
  claim succeeds == every target in added { target.is_apart_from(earlier) }

  labels = Set.of(earlier.map(each => copy each.label))
  real_paths = Set.of(earlier.map(each => copy each.real_path))
  for target in added {
    if real_paths.has(target.real_path) { refuse(target.label, "already a target of this run") }
    if labels.has(target.label) {
      refuse(target.label, "an earlier target is written the same, so give this one another path")
    }
  }
}

pub fn refuse(label: Str, reason: Str) -> never {
  fail Refused { reason: "{printable.word(label)}: {reason}" }
}

fn name_of(label: Str, real_path: Str) -> Text {
  name = last_part(label)
  if name is "." | ".." { last_part(real_path) } else { name }
}

fn last_part(path: Str) -> Text {
  copy path.split('/').filter(part => part != "").last() else "/"
}

expect name_of("services/api/", "/srv/api-2") == "api"
expect name_of(each(".", "logs/.."), "/srv/api") == "api"
expect name_of("/", "/") == "/"
