// Puts a deal on the disk, in such an order that a reviewer's folder is never seen before it's
// complete and its key is safe.
import file_details
import io
import sockets
import tasks
import ./folders { Source }
import ./key
import ./places { check_key_is_outside, check_no_reviewer_gets, stage_name }
import ./sets { ReviewSet }

// Creates `out` with a folder for each name, and the key. If it fails or gets a signal before the
// key is saved, it leaves nothing.
pub fn save_deal(out: Path, key_path: Path, names: [Text], planned: [ReviewSet], source: Source) {
  claim before io.Folder.rename_new(_, _, _, _, _) {
    io.save_new_private returned _ and folders.write_folder never failed
  }

  // Every reviewer's folder is written from their set, once and in turn, before the key is saved.
  claim before folders.write_folder(_, set, _) { set == planned[folders.write_folder.calls.size] }
  claim before io.save_new_private(saved, _, _) {
    saved.bytes == key_path.bytes and folders.write_folder.calls.size == names.size
  }

  // They all get the same instructions, or none.
  claim before folders.write_folder(_, _, used) { used.instructions == source.instructions }

  // Where the key goes is checked once all the folders exist, and before it's saved.
  claim before io.save_new_private(saved, _, _) {
    io.is_within(saved, out) returned false
      and after folders.write_folder(_, _, _) returned _ { io.is_within(saved, out) returned false }
  }

  // So is whether the key or the deal is in any other reviewer's folder.
  claim before io.save_new_private(saved, _, _) {
    check_no_reviewer_gets(saved) returned _
      and check_no_reviewer_gets(out) returned _
      and after folders.write_folder(_, _, _) returned _ {
        check_no_reviewer_gets(saved) returned _ and check_no_reviewer_gets(out) returned _
      }
  }

  // The only tree that's ever removed is the stage, in a folder that was empty when it was opened.
  claim never uses io.remove_tree
  claim before io.Folder.remove_tree(folder, removed, _) {
    removed == stage_name and any open_empty(_) returned opened { identical(opened, folder) }
  }

  // A large deal takes minutes to remove, so no cleanup has a time limit. A second Ctrl-C ends it.
  (_, received) = sockets.until_signal([:int, :term, :hup], forever, () => {
    // This fails if the folder exists, so two deals can't both write to it.
    file_details.make_folder(out, 0o700)
    fill(out, key_path, names, planned, source) catch e {
      tasks.uncanceled(forever, () => remove_if_empty(out))
      fail e
    }
  })

  if received is some(signal) { Signals.exit_with_signal(signal) }
}

// This works through one open folder, since a link or a folder on the way to `out` may be changed
// meanwhile, and the path could then lead to an earlier deal.
fn fill(out: Path, key_path: Path, names: [Text], planned: [ReviewSet], source: Source) {
  top = open_empty(out)
  save_key(top, out, key_path, stage(top, names, planned, source)) catch e {
    tasks.uncanceled(forever, () => discard(top))
    fail e
  }

  tasks.uncanceled(forever, () => reveal_folders(top, names))
}

fn open_empty(path: Path) -> io.Folder {
  folder = io.Folder.open_to_edit(path)
  if not folder.list_names().is_empty() { fail io.error(path, :exists) }
  folder
}

// Writes every reviewer's folder out of sight, and returns the key's rows.
fn stage(top: io.Folder, names: [Text], planned: [ReviewSet], source: Source) -> List<key.Row> {
  var rows = List<key.Row>()
  for reviewer, name in names {
    path = "{stage_name}/{name}"
    top.make_folders(path)
    folders.write_folder(top.subfolder(path), planned[reviewer], source)
    rows.append(key.rows_for(name, planned[reviewer], source.samples))
  }

  rows
}

fn save_key(top: io.Folder, out: Path, key_path: Path, rows: [key.Row]) {
  if not leads_to(out, top) { fail io.error(out, :changed) }

  // A link on the way to the key may lead into a folder that didn't exist until now.
  check_key_is_outside(out, key_path)
  check_no_reviewer_gets(out)
  check_no_reviewer_gets(key_path)
  io.save_new_private(key_path, key.encode(rows))
}

fn leads_to(path: Path, folder: io.Folder) -> Bool {
  io.stat(path) is some(named) and folder.stat() is some(opened) and named.is_same_file(opened)
}

fn discard(top: io.Folder) {
  top.remove_tree(stage_name) catch e {
    Log.line("blind: the unfinished copies are still there: {e}")
  }
}

fn remove_if_empty(out: Path) {
  _ = io.remove_folder_if_empty(out) catch e {
    Log.line("blind: couldn't remove {e}")
    false
  }
}

fn reveal_folders(top: io.Folder, names: [Text]) {
  for name in names { top.rename_new("{stage_name}/{name}", name) }
  top.remove(stage_name)
}
