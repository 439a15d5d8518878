// Runs a session on plain lines, from a pipe, a file or a dumb terminal. interactive.stet does that
// job at any other terminal.
import io
import ./archive
import ./commands
import ./entries { Slip }
import ./output { complain, could_not_go_on, line_refused, show }
import ./session { Session }

const line_ends = ascii_set("\r\n")

// Standard input, a line at a time. CR, LF and CR LF each end one line.
type Lines {
  input: io.Reader,
  is_after_cr: Bool = false,
  number: Int = 0,  // of the line that was read last
}

fn Lines.new() -> Lines { Lines { input: io.stdin() } }

// Returns a line as soon as it ends, without waiting to see whether an LF follows its CR.
fn Lines.next(edit self) -> Text? {
  if @is_after_cr and @input.fill(1) > 0 and @input.buffered()[0] == '\n' { @input.skip(1) }
  if @input.fill(1) == 0 { return none }

  var line = List<u8>()
  while @input.fill(1) > 0 {
    end = @input.buffered().find_in(line_ends)
    size = end else @input.buffered().size
    line.extend(@input.buffered()[..size])
    @input.skip(size)
    if end is not none {
      @is_after_cr = @input.buffered()[0] == '\r'
      @input.skip(1)
      break
    }
  }

  @number += 1
  text = line.utf8_lossy()
  if @number == 1 { text.trim_prefix("\u{feff}") } else { text }
}

// Returns the exit code. It carries on after a refused line, so that one run shows every slip.
pub fn run(edit session: Session) -> u8 {
  var lines = Lines.new(), exit_code: u8 = 0
  while lines.next() is some(line) {
    command = commands.parse(line) catch mistake {
      exit_code = complain(line_refused, "line {lines.number}: {mistake}")

      // Only a slip shows that the whole line was an entry. Any other may have been meant to change
      // the span, and the entries after it mustn't overwrite the notes of the span before.
      if mistake is not Slip(_) { session.leave_span() }
      continue
    }

    if command is :quit { break }
    show(session.run(command)) catch refusal {
      if refusal is io.Error(_) | archive.Damaged(_) {
        return complain(could_not_go_on, "line {lines.number}: {refusal}")
      }

      exit_code = complain(line_refused, "line {lines.number}: {refusal}")
    }
  }

  exit_code
}
