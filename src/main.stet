// rollup
//
// Reads an inspector's commands a line at a time, and prints the answer to each.
import cli
import io
import system
import ./commands
import ./session { Session }

// Takes a bridge's element notes. Type help at its prompt for the commands.
data Options {}

Options is cli.Cli

const line_refused: u8 = 1
const could_not_go_on: u8 = 2

fn complain(exit_code: u8, message: Str) -> u8 {
  io.report(exit_code, "rollup: {system.unquoted_line(message)}")
}

// Carries on after a refused line, so that one run shows every slip.
fn read_lines(edit session: Session) -> u8 {
  var input = io.stdin(), line_number = 0, exit_code: u8 = 0
  while input.read_line() is some(line) {
    line_number += 1
    {
      command = commands.parse(line.utf8_lossy())
      if command is :quit { break }
      answer = session.run(command)
      for each in answer.lines() { Console.print(each) }
    } catch refusal {
      exit_code = complain(line_refused, "line {line_number}: {refusal}")

      // The line may have been meant to change the span. The entries after it were written without
      // seeing this message, and mustn't overwrite the notes of the span before.
      if refusal is commands.NotUnderstood(_) | commands.Mistake(:unprintable_name) {
        session.leave_span()
      }
    }
  }

  exit_code
}

fn main() -> u8 {
  _ = cli.read<Options>("rollup") catch e { return cli.report(e) }
  var session = Session.new()
  read_lines(edit session) catch e { complain(could_not_go_on, "{e}") }
}
