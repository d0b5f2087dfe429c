// Puts a deal on the disk, in such an order that a reviewer's folder is never seen before it's
// complete and its key is safe.
import error
import file_details
import io
import sockets
import system
import tasks
import ./folders { Source }
import ./key
import ./sets { ReviewSet }

// The reviewers' folders are built in here. No reviewer's name can start with a dot.
const stage_name = ".unfinished"

// Whether another deal is writing to `out`, or was killed while it did.
pub fn is_unfinished(out: Path) -> Bool { io.exists("{out}/{stage_name}") }

pub fn check_key_is_outside(out: Path, key_path: Path) {
  if io.is_within(key_path, out) {
    fail error.other("--key can't be inside --out, where a reviewer might get it")
  }
}

// Fails if the path is at any depth in a reviewer's folder, once links are followed. It also fails
// if the path's own folder is missing, since another deal might be about to make it.
pub fn check_no_reviewer_gets(path: Path) {
  var place = system.any_path(io.real_path(folder_of(path)))
  loop {
    // A folder that can't be listed isn't known to hold a set.
    holds_set = folders.holds_set(io.Folder.open_to_read(place)) catch _ { false }
    if holds_set or is_staged(place.display()) {
      fail error.other("--out and --key can't be inside {place}, which is a reviewer's folder")
    }

    if place.display() == "/" { return }
    place = folder_of(place)
  }
}

// Fails if the labeled tree is a reviewer's folder, or if one of these folders in it is.
pub fn check_has_no_set(tree_path: Path, tree: io.Folder, subfolders: [Text]) {
  top = Text(io.real_path(tree_path))
  for path in [Text("")] + subfolders {
    place = if path.is_empty() { top } else { "{top}/{path}" }
    if folders.holds_set(tree, path) or is_staged(place) {
      fail error.other("the labeled tree can't be or hold {place}, which is a reviewer's folder")
    }
  }
}

// Whether a deal is building a reviewer's folder here, which has no sheet until it's nearly done.
fn is_staged(real_path: Str) -> Bool { real_path.cut_last('/').0.ends_with("/{stage_name}") }

// For a/b/c, returns a/b, and for a lone name, the working folder. With `Path.parent`, check could
// no longer trace what's written to --out and --key.
pub fn folder_of(path: Path) -> Path {
  var text = path.display()
  while text.size > 1 and text.ends_with("/") { _ = text.pop() }
  slash = text.find_last('/') else return "."
  system.any_path(text[..max(slash, 1)])
}

// Creates `out` with a folder for each name, and the key. If it fails or gets a signal before the
// key is saved, it leaves nothing.
pub fn save_deal(out: Path, key_path: Path, names: [Text], planned: [ReviewSet], source: Source) {
  claim before io.Folder.rename_new(_, _, _, _, _) {
    io.save_new_private returned _ and folders.write_set never failed
  }

  // Every reviewer's set is written, once and in turn, before the key is.
  claim before folders.write_set(_, set, _) { set == planned[folders.write_set.calls.size] }
  claim before io.save_new_private(saved, _, _) {
    saved.bytes == key_path.bytes and folders.write_set.calls.size == names.size
  }

  // They all get the same instructions, or none.
  claim before folders.write_set(_, _, used) { used.instructions == source.instructions }

  // Where the key goes is checked once all the folders exist, and before it's saved.
  claim before io.save_new_private(saved, _, _) {
    io.is_within(saved, out) returned false
      and after folders.write_set(_, _, _) returned _ { io.is_within(saved, out) returned false }
  }

  // So is whether the key or the deal is in any other reviewer's folder.
  claim before io.save_new_private(saved, _, _) {
    check_no_reviewer_gets(saved) returned _
      and check_no_reviewer_gets(out) returned _
      and after folders.write_set(_, _, _) returned _ {
        check_no_reviewer_gets(saved) returned _ and check_no_reviewer_gets(out) returned _
      }
  }

  // The only tree that's ever removed is the stage, in a folder that was empty when it was opened.
  claim never uses io.remove_tree
  claim before io.Folder.remove_tree(folder, removed, _) {
    removed == stage_name and any open_empty(_) returned opened { identical(opened, folder) }
  }

  // A large deal takes minutes to remove, so no cleanup has a time limit. A second Ctrl-C ends it.
  (_, received) = sockets.until_signal([:int, :term, :hup], forever, () => {
    // This fails if the folder exists, so two deals can't both write to it.
    file_details.make_folder(out, 0o700)
    fill(out, key_path, names, planned, source) catch e {
      tasks.uncanceled(forever, () => remove_if_empty(out))
      fail e
    }
  })

  if received is some(signal) { Signals.exit_with_signal(signal) }
}

// This works through one open folder, since a link or a folder on the way to `out` may be changed
// meanwhile, and the path could then lead to an earlier deal.
fn fill(out: Path, key_path: Path, names: [Text], planned: [ReviewSet], source: Source) {
  top = open_empty(out)
  save_key(top, out, key_path, stage(top, names, planned, source)) catch e {
    tasks.uncanceled(forever, () => discard(top))
    fail e
  }

  tasks.uncanceled(forever, () => reveal_folders(top, names))
}

fn open_empty(path: Path) -> io.Folder {
  folder = io.Folder.open_to_edit(path)
  if not folder.list_names().is_empty() { fail io.error(path, :exists) }
  folder
}

// Writes every reviewer's folder out of sight, and returns the key's rows.
fn stage(top: io.Folder, names: [Text], planned: [ReviewSet], source: Source) -> List<key.Row> {
  var rows = List<key.Row>()
  for reviewer, name in names {
    path = "{stage_name}/{name}"
    top.make_folders(path)
    folders.write_set(top.subfolder(path), planned[reviewer], source)
    rows.append(key.rows_for(name, planned[reviewer], source.samples))
  }

  rows
}

fn save_key(top: io.Folder, out: Path, key_path: Path, rows: [key.Row]) {
  if not leads_to(out, top) { fail io.error(out, :changed) }

  // A link on the way to the key may lead into a folder that didn't exist until now.
  check_key_is_outside(out, key_path)
  check_no_reviewer_gets(out)
  check_no_reviewer_gets(key_path)
  io.save_new_private(key_path, key.encode(rows))
}

fn leads_to(path: Path, folder: io.Folder) -> Bool {
  io.stat(path) is some(named) and folder.stat() is some(opened) and named.is_same_file(opened)
}

fn discard(top: io.Folder) {
  top.remove_tree(stage_name) catch e {
    Log.line("blind: the unfinished copies are still there: {e}")
  }
}

fn remove_if_empty(out: Path) {
  _ = io.remove_folder_if_empty(out) catch e {
    Log.line("blind: couldn't remove {e}")
    false
  }
}

fn reveal_folders(top: io.Folder, names: [Text]) {
  for name in names { top.rename_new("{stage_name}/{name}", name) }
  top.remove(stage_name)
}
