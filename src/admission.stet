// Decides whether folders may become targets of a run. One that's already a target may not, by any
// spelling, link or later name, since the command would run there twice.
import io
import ./printable
import ./target { FolderId, Target }

// How a folder would be taken for another target. A case that holds a Text has that one's label.
type Clash = named_twice(Text) | same_folder(Text) | same_real_path | same_label | same_inode(Text)

fn Clash.reason(self) -> Text {
  match self {
    :named_twice(first) => "the same folder as {printable.word(first)}"
    :same_folder(owner) => "the same folder as {earlier_target(owner)}"
    :same_real_path => "already a target of this run"
    :same_label => "an earlier target is written the same, so give this one another path"
    :same_inode(owner) =>
      "it has the inode number of {earlier_target(owner)}, so it may be that folder, renamed"
  }
}

fn earlier_target(label: Str) -> Text { "the run's earlier target {printable.word(label)}" }

fn refuse(label: Str, clash: Clash) -> never { target.refuse(label, clash.reason()) }

// Returns the targets that would follow `earlier`, which is empty for a new run. All the folders
// are checked before any is used, so that a slip in the last can't leave a run half done.
pub fn admit(folders: [Path], earlier: [Target]) -> List<Target> {
  // No folder is dropped, repeated or moved.
  claim if succeeds {
    result.size == folders.size
      and every index, each in result { identical(each.folder, folders[index]) }
  }

  // None is an earlier target, and each can be known again after it's renamed.
  claim if succeeds {
    every each in result { each.is_apart_from(earlier) and not each.ids.is_empty() }
  }

  if folders.is_empty() { return [] }
  whereabouts = look_for(earlier)

  // First, each has to be a folder that no other target leads to now.
  var added = List<Target>(), named = Map<FolderId, Text>()
  for folder in folders {
    invariant every each in added { not each.ids.is_empty() }

    id = target.identify(folder)
    label = folder.display()
    if whereabouts.found.get(id) is some(owner) { refuse(label, :same_folder(owner)) }
    if named.get(id) is some(first) { refuse(label, :named_twice(first)) }
    named[id] = label
    added.push(Target.new(folder, id))
  }

  // Then none may match what was saved of an earlier target.
  check_against_saved(added, earlier)

  // A disk can have another device number after a restart. So last, a folder that has left its path
  // is looked for by its inode alone.
  for each in added {
    for id in each.ids {
      if whereabouts.lost.get(id.inode) is some(owner) { refuse(each.label, :same_inode(owner)) }
    }
  }

  added
}

// What has become of the earlier targets' folders. Both maps lead to a target's label.
data Whereabouts {
  found: Map<FolderId, Text> = Map(),  // the folder that its real path leads to now
  lost: Map<Int, Text> = Map(),        // each of its saved inode numbers that's no longer there
}

fn look_for(earlier: [Target]) -> Whereabouts {
  var whereabouts = Whereabouts {}
  for each in earlier {
    current = current_id(each)
    if current is some(id) { whereabouts.found[id] = each.label }
    for id in each.ids {
      if current?.inode != id.inode { whereabouts.lost[id.inode] = each.label }
    }
  }

  whereabouts
}

// What an earlier target's real path leads to now. That's none if it's gone, is closed to us or is
// a loop of links.
fn current_id(earlier: Target) -> FolderId? {
  stat = io.stat(earlier.real_folder()) catch io.Error { reason: :denied | :invalid, .. } { none }
  target.id_of(try stat)
}

fn check_against_saved(added: [Target], earlier: [Target]) {
  claim succeeds == every each in added { each.is_apart_from(earlier) }

  labels = Set.of(earlier.map(each => copy each.label))
  real_paths = Set.of(earlier.map(each => copy each.real_path))
  owners = labels_by_saved_id(earlier)
  for each in added {
    if real_paths.has(each.real_path) { refuse(each.label, :same_real_path) }
    if labels.has(each.label) { refuse(each.label, :same_label) }
    for id in each.ids {
      if owners.get(id) is some(owner) { refuse(each.label, :same_inode(owner)) }
    }
  }
}

fn labels_by_saved_id(targets: [Target]) -> Map<FolderId, Text> {
  claim every id: FolderId {
    result.has(id) == any each in targets { each.ids.has(id) }
  }

  var labels = Map<FolderId, Text>()
  for each in targets {
    for id in each.ids { labels[id] = each.label }
  }

  labels
}
