// The rules of where --out, --key and the labeled tree may be. They keep a key or a new deal out of
// every reviewer's folder, and every reviewer's folder out of the samples.
import error
import io
import system
import ./folders

// A deal builds its reviewers' folders in here, in --out. No reviewer's name can start with a dot.
pub const stage_name = ".unfinished"

// Fails unless --out and --key are new, and are outside the labeled tree and any reviewer's folder,
// and the key is outside --out. This is for the start of a deal. A link may lead somewhere else
// once the deal has made its folders, so `saving` checks again before it saves the key.
pub fn check_destinations(tree: Path, out: Path, key_path: Path) {
  check_key_is_outside(out, key_path)

  // Another deal is writing there, or was killed while it did.
  if io.exists("{out}/{stage_name}") {
    fail error.other(
      "{out} has a deal that hasn't finished. If it was stopped, remove it and its key"
    )
  }

  for path in [out, key_path] {
    check_no_reviewer_gets(up_to_first_missing(path))
    if io.is_within(path, tree) { fail error.other("{path} can't be inside the labeled tree") }
    if io.stat_no_follow(path) is not none { fail io.error(path, :exists) }
  }
}

pub fn check_key_is_outside(out: Path, key_path: Path) {
  if io.is_within(key_path, out) {
    fail error.other("--key can't be inside --out, where a reviewer might get it")
  }
}

// Fails if the path is at any depth in a reviewer's folder, once links are followed. It also fails
// if the path's own folder is missing, since another deal might be about to make it.
pub fn check_no_reviewer_gets(path: Path) {
  var place = system.any_path(io.real_path(folder_of(path)))
  loop {
    if is_known_as_reviewers_folder(place) {
      fail error.other("--out and --key can't be inside {place}, which is a reviewer's folder")
    }

    if place.display() == "/" { return }
    place = folder_of(place)
  }
}

// Fails if the labeled tree is a reviewer's folder, or if one of these folders in it is. It also
// fails if it can't look in one, since all of the tree has to be readable.
pub fn check_tree(tree_path: Path, tree: io.Folder, subfolders: [Text]) {
  top = Text(io.real_path(tree_path))
  for path in [Text("")] + subfolders {
    place = if path.is_empty() { top } else { "{top}/{path}" }
    if is_reviewers_folder(tree, path, real_path: place) {
      fail error.other("the labeled tree can't be or hold {place}, which is a reviewer's folder")
    }
  }
}

// Whether the folder at `path` in `top` has been dealt to a reviewer, or is about to be.
fn is_reviewers_folder(top: io.Folder, path: Str, real_path: Str) -> Bool {
  has_sheet_and_copy(top, path) or is_staged(real_path)
}

// The folders above --out and --key may be other people's, so one that can't be listed mustn't stop
// a deal. Only its path can then show that it's a reviewer's.
fn is_known_as_reviewers_folder(place: Path) -> Bool {
  real_path = place.display()
  is_reviewers_folder(io.Folder.open_to_read(place), "", real_path) catch _ { is_staged(real_path) }
}

// Whether the folder directly holds a sheet and a file that's named like a copy.
fn has_sheet_and_copy(top: io.Folder, path: Str) -> Bool {
  prefix = if path.is_empty() { "" } else { "{path}/" }
  has_file(top, prefix + folders.sheet_name)
    and top.list_names(path)
      .any(name => folders.is_copy_name(name) and has_file(top, prefix + name))
}

fn has_file(top: io.Folder, path: Str) -> Bool {
  top.stat(path) is some(found) and found.kind is not :folder
}

// Whether a deal is building a reviewer's folder here, which has no sheet until it's nearly done.
fn is_staged(real_path: Str) -> Bool { real_path.cut_last('/').0.ends_with("/{stage_name}") }

// For a/b/c, returns a/b if that's missing and a isn't.
//
// `check_no_reviewer_gets` fails on a missing folder before it looks at those above. At the start
// of a deal that would hide the real fault, which may be that a is a reviewer's folder, or that a/b
// is a link into the --out that's about to be made. So the start checks just the part that exists,
// and a folder that stays missing fails the deal later.
fn up_to_first_missing(path: Path) -> Path {
  folder = folder_of(path)
  if io.stat(folder) is none { up_to_first_missing(folder) } else { path }
}

// For a/b/c, returns a/b, and for a lone name, the working folder. With `Path.parent`, check could
// no longer trace what's written to --out and --key.
fn folder_of(path: Path) -> Path {
  var text = path.display()
  while text.size > 1 and text.ends_with("/") { _ = text.pop() }
  slash = text.find_last('/') else return "."
  system.any_path(text[..max(slash, 1)])
}
