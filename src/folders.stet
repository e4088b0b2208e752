// The rules for making the folder that `cut` fills, and for replacing an old one.
import error
import file_details
import file_trees { TreeWriter }
import io
import system
import unix
import ./scratch { Scratch }
import ./streams { Stream }

pub data FolderOfOtherGroup {}
pub data InputInFolder {}

// Refuses a name that's taken, unless it's a folder that may be replaced and holds neither input.
pub fn check_target(folder: Path, may_replace: Bool, plate: Path?, list: Path?) {
  claim if succeeds and may_replace {
    holds_input(folder, plate) returned false and holds_input(folder, list) returned false
  }

  // The save refuses this too, but only after the list is read, and calls a name like . invalid.
  if io.stat_no_follow(folder) is some(found) and not (may_replace and found.kind is :folder) {
    fail io.error(folder, :exists)
  }

  if may_replace and (holds_input(folder, plate) or holds_input(folder, list)) {
    fail InputInFolder {}
  }
}

// Only a plain file that has a name can be lost. Anything else may have no real path to compare.
fn holds_input(folder: Path, input: Path?) -> Bool {
  found = Stream.input.stat_for(input)
  if found?.kind is not some(:file) { return false }
  file = Stream.input.path_for(input)
  file_details.metadata(file, follow: true)?.links != 0 and io.is_within(file, folder)
}

// The pictures get the permissions of any new file, and may be as many and as large as the list
// asks.
const folder_options = system.TreeOptions {
  max_total_bytes: Size.largest(),
  max_entries: Size.largest(),
  mode: 0o666,
}

// The folder appears once `fill` has finished. If anything fails, there's none, or the old one.
pub fn save<E>(folder: Path, may_replace: Bool, fill: fn(edit TreeWriter) fails E | error.Error) {
  options = system.TreeOptions { ..folder_options, replace_target: may_replace }
  file_trees.save_tree_with(folder, options, tree => {
    tree.add_folder("")  // Without this, a folder with no pictures can't replace another.
    fill(edit tree)
  }) catch error.Error(e) {
    if e.code == "denied" and depends_on_its_group(folder) { fail FolderOfOtherGroup {} }
    fail e
  }
}

// Whether the user's folder lets its group do more or less than others, and a new one would be in
// another group. The save refuses to replace such a folder, without saying why.
fn depends_on_its_group(folder: Path) -> Bool {
  {
    old = file_details.metadata(folder, follow: false) else return false
    (for_group, for_others) = ((old.mode >> 3) & 7, old.mode & 7)
    old.user == Process.user()
      and for_group != for_others
      and old.group != Scratch.beside(folder).group()
  } catch _ {
    false  // Then something else is wrong.
  }
}
