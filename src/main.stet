// rollup
//
// Reads an inspector's commands a line at a time, and prints the answer to each.
import cli
import io
import system
import ./commands
import ./reports

// Takes a bridge's element notes. Type help at its prompt for the commands.
data Options {}

Options is cli.Cli

const line_refused: u8 = 1
const could_not_go_on: u8 = 2

fn complain(exit_code: u8, message: Str) -> u8 {
  io.report(exit_code, "rollup: {system.unquoted_line(message)}")
}

// Carries on after a refused line, so that one run shows every slip.
fn read_lines() -> u8 {
  var input = io.stdin(), line_number = 0, exit_code: u8 = 0
  while input.read_line() is some(line) {
    line_number += 1
    command = commands.parse(line.utf8_lossy()) catch refusal {
      exit_code = complain(line_refused, "line {line_number}: {refusal}")
      continue
    }

    match command {
      :nothing => {}
      :help => Console.print(commands.help)
      :quit => break
      :enter(entry) => Console.print(reports.entry_line(entry).trim_end())
      :find(letters) => Console.print(reports.matches(letters).trim_end())
    }
  }

  exit_code
}

fn main() -> u8 {
  _ = cli.read<Options>("rollup") catch e { return cli.report(e) }
  read_lines() catch e { complain(could_not_go_on, "{e}") }
}
