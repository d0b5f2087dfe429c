// Looks at the simulated machine's disk, changes it, and runs commands on it.
import file_details
import sim
import server/scenarios { CommandResult, main_host, run_command }

pub fn files_below(folder: Str) -> List<Text> {
  main_host().edit_disk(disk => disk.files.keys()).filter(path => path.starts_with(folder)).sorted()
}

pub fn has_folder(path: Str) -> Bool { main_host().edit_disk(disk => disk.is_folder(path)) }

fn files_and_folders() -> (List<Text>, List<Text>) {
  (files_below(""), main_host().edit_disk(disk => disk.folders.keys().sorted()))
}

pub fn make_link(target: Path, at: Path) {
  main_host().edit_disk(disk => {
    with Fs, Disk, FileInfo, FileControl = edit disk { file_details.make_symlink(target, at) }
  })
}

pub fn set_mode(path: Path, mode: u16) {
  main_host().edit_disk(disk => {
    with Fs, Disk, FileInfo, FileControl = edit disk { file_details.chmod(path, mode) }
  })
}

// Expects a failure that has this message, prints just `stdout` and leaves nothing.
pub fn expect_refusal(arguments: Str, message: Str, exit_code: Int = 1, stdout: Str = "") {
  before = files_and_folders()
  run = run_command(arguments)
  expect run.stderr.contains(message)
  expect run.exit_code == exit_code and run.stdout == stdout
  expect files_and_folders() == before
}

// A small deal has fewer file operations than this, as `run_paused` checks.
const operations = 300

// Runs the command, and pauses it at each of its file operations in turn to call `meanwhile`.
// Returns both results. The second is none if the command ended before the pause.
pub fn run_paused<T>(arguments: Str, meanwhile: concurrent fn() -> T) -> (CommandResult, T?) {
  operation = each(1..=operations)
  (run, outcome) =
    sim.pause_at_file_operation(operation, 1m, () => run_command(arguments), _ => meanwhile())
  if operation == operations { expect outcome is none }
  (run, outcome)
}
