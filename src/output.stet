// Prints answers and complaints, and names the exit codes.
import io
import system

pub const line_refused: u8 = 1
pub const could_not_go_on: u8 = 2

pub fn show(text: Str) {
  for line in text.lines() { Console.print(line) }
}

// Prints the message on standard error, and returns the exit code.
pub fn complain(exit_code: u8, message: Str) -> u8 {
  io.report(exit_code, "rollup: {system.unquoted_line(message)}")
}
