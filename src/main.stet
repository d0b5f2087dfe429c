import cli
import io
import ./deal_command
import ./folders
import ./saving
import ./unblind_command

// No copy can be another name for a file, or share its blocks.
claim never uses FileControl.link_in
claim never uses FileControl.symlink_in
claim never uses FileControl.clone_file
claim never uses Disk.copy_range

// Only a deal changes the disk, and all that it writes are the reviewers' folders and the key.
claim never uses files except [files.read, saving.save_deal]
claim never uses Fs.write except [folders.write_folder, io.save_new_private]
claim never uses Fs.rename except [io.Folder.rename_new, io.save_new_private]

// Deals laboratory samples to reviewers under random codes, and maps their grades back.
type Command =
  | deal(samples: cli.File, deal_command.Options)  // copy a labeled tree into coded folders
  | unblind(key: cli.File, sheets: Sheets)         // print the returned grades with their samples

type Sheets = List<cli.File> where it.size > 0

Command is cli.Cli

const grades_missing: u8 = 3

fn run(command: Command) -> u8 {
  match command {
    :deal(samples, options) => deal_command.run(samples.path(), options)
    :unblind(key, sheets) => {
      is_complete = unblind_command.run(key.path(), sheets.map(sheet => sheet.path()))
      if not is_complete {
        return io.report(grades_missing, "blind: some copies have no grade")
      }
    }
  }

  0
}

fn main() -> u8 {
  command = cli.read<Command>("blind", reject_repeats: true) catch e { return cli.report(e) }
  run(command) catch e { io.report(1, "blind: {e}") }
}
