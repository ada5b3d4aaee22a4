// The folders that the command runs in.
import io
import system
import ./printable

pub data Target {
  label: Text,  // as the user wrote it
  folder: Path,
  name: Text,       // the last part of the label
  real_path: Text,  // absolute, with links resolved
  // The folder that was there when it was checked, and any other that was there at its launch. An
  // old record has none.
  ids: List<FolderId> = [],
}

// A folder keeps this when it's renamed within its disk. Once it's removed, a new one may get it.
pub data FolderId { device: Int, inode: Int }

pub fn id_of(stat: io.Stat) -> FolderId { FolderId { device: stat.device, inode: stat.inode } }

// Refuses a path that doesn't lead to a folder.
pub fn identify(folder: Path) -> FolderId {
  if not folder.is_valid() { fail Refused { reason: "a folder's name is empty" } }
  stat = io.stat(folder) else refuse(folder.display(), "no such folder")
  if stat.kind is not :folder { refuse(folder.display(), "not a folder") }
  id_of(stat)
}

pub fn Target.new(folder: Path, id: FolderId) -> Target {
  label = folder.display()
  real_path = io.real_path(folder)
  Target { label, folder, name: name_of(label, real_path), real_path, ids: [id] }
}

pub fn Target.real_folder(self) -> Path { system.any_path(@real_path) }

// A folder above the working directory may be closed to us, so that only a relative path leads
// here.
pub fn Target.is_real_path_closed(self) -> Bool {
  _ = io.stat(@real_folder()) catch io.Error { reason: :denied, .. } { return true }
  false
}

// Whether the command can't have run in this folder as one of `earlier`, and the report can't show
// it as one of them.
pub spec fn Target.is_apart_from(self, earlier: [Target]) -> Bool {
  every other in earlier {
    other.real_path != @real_path
      and other.label != @label
      and every id in @ids { not other.ids.has(id) }
  }
}

pub data Refused { reason: Text }

pub fn refuse(label: Str, reason: Str) -> never {
  fail Refused { reason: "{printable.word(label)}: {reason}" }
}

fn name_of(label: Str, real_path: Str) -> Text {
  name = last_part(label)
  if name is "." | ".." { last_part(real_path) } else { name }
}

fn last_part(path: Str) -> Text {
  copy path.split('/').filter(part => part != "").last() else "/"
}

expect name_of("services/api/", "/srv/api-2") == "api"
expect name_of(each(".", "logs/.."), "/srv/api") == "api"
expect name_of("/", "/") == "/"
