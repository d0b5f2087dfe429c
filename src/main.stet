import cli
import io
import ./deal_command

// Deals laboratory samples to reviewers under random codes.
type Command =
  | deal(samples: cli.File, deal_command.Options)  // copy a labeled tree into coded folders

Command is cli.Cli

fn run(command: Command) -> u8 {
  match command {
    :deal(samples, options) => deal_command.run(samples.path(), options)
  }

  0
}

fn main() -> u8 {
  command = cli.read<Command>("blind") catch e { return cli.report(e) }
  run(command) catch e { io.report(1, "blind: {e}") }
}
