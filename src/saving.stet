// Puts a deal on the disk, in such an order that a reviewer's folder is never seen before it's
// complete and its key is safe.
import error
import file_details
import io
import sockets
import ./folders { Source }
import ./key
import ./sets { ReviewSet }

// The reviewers' folders are built in here. No reviewer's name can start with a dot.
const stage_name = ".unfinished"

// Whether another deal is writing to `out`, or was killed while it did.
pub fn is_unfinished(out: Path) -> Bool { io.exists("{out}/{stage_name}") }

pub fn check_key_is_outside(out: Path, key_path: Path) {
  if io.is_within(key_path, out) {
    fail error.other("--key can't be inside --out, where a reviewer might get it")
  }
}

// Creates `out` with a folder for each name, and the key. If it fails or gets a signal before the
// key is saved, it leaves nothing.
pub fn save_deal(out: Path, key_path: Path, names: [Text], planned: [ReviewSet], source: Source) {
  claim before io.Folder.rename_new(_, _, _, _, _) {
    io.save_new_private returned _ and folders.write_set never failed
  }

  // Where the key goes is checked once all the folders exist, and before it's saved.
  claim before io.save_new_private(saved, _, _) {
    io.is_within(saved, out) returned false
      and after folders.write_set(_, _, _) returned _ { io.is_within(saved, out) returned false }
  }

  claim before io.remove_tree(removed, _) { file_details.make_folder(path: removed) returned _ }

  (_, received) = sockets.until_signal([:int, :term, :hup], 1m, () => {
    // This fails if the folder exists. So two deals can't both write to it, and all that the
    // cleanup removes is this run's own.
    file_details.make_folder(out, 0o700)
    stage(out, key_path, names, planned, source) catch e {
      as_cleanup(() => discard(out))
      fail e
    }

    as_cleanup(() => reveal_folders(out, names))
  })

  if received is some(signal) { Signals.exit_with_signal(signal) }
}

fn stage(out: Path, key_path: Path, names: [Text], planned: [ReviewSet], source: Source) {
  top = io.Folder.open_to_edit(out)
  var rows = List<key.Row>()
  for reviewer, name in names {
    path = "{stage_name}/{name}"
    top.make_folders(path)
    folders.write_set(top.subfolder(path), planned[reviewer], source)
    rows.append(key.rows_for(name, planned[reviewer], source.samples))
  }

  // A link on the way to the key may lead into a folder that didn't exist until now.
  check_key_is_outside(out, key_path)
  io.save_new_private(key_path, key.encode(rows))
}

fn discard(out: Path) {
  io.remove_tree(out) catch e {
    Log.line("blind: the unfinished copies are still there: {e}")
  }
}

fn reveal_folders(out: Path, names: [Text]) {
  top = io.Folder.open_to_edit(out)
  for name in names { top.rename_new("{stage_name}/{name}", name) }
  top.remove(stage_name)
}
