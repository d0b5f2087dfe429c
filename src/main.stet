import cli
import io
import ./deal_command
import ./unblind_command

// Deals laboratory samples to reviewers under random codes, and maps their grades back.
type Command =
  | deal(samples: cli.File, deal_command.Options)  // copy a labeled tree into coded folders
  | unblind(key: cli.File, sheets: Sheets)         // print the returned grades with their samples

type Sheets = List<cli.File> where it.size > 0

Command is cli.Cli

const grades_missing: u8 = 3

fn run(command: Command) -> u8 {
  match command {
    :deal(samples, options) => deal_command.run(samples.path(), options)
    :unblind(key, sheets) => {
      is_complete = unblind_command.run(key.path(), sheets.map(sheet => sheet.path()))
      if not is_complete {
        return io.report(grades_missing, "blind: some copies have no grade")
      }
    }
  }

  0
}

fn main() -> u8 {
  command = cli.read<Command>("blind") catch e { return cli.report(e) }
  run(command) catch e { io.report(1, "blind: {e}") }
}
