// Reads standard input a line at a time. CR, LF and CR LF each end one line.
import io

const line_ends = ascii_set("\r\n")

pub type Lines {
  input: io.Reader,
  is_after_cr: Bool = false,
  pub readonly number: Int = 0,  // of the line that was read last
}

pub fn Lines.new() -> Lines { Lines { input: io.stdin() } }

// Returns a line as soon as it ends, without waiting to see whether an LF follows its CR.
pub fn Lines.next(edit self) -> Text? {
  if @is_after_cr and @input.fill(1) > 0 and @input.buffered()[0] == '\n' { @input.skip(1) }
  if @input.fill(1) == 0 { return none }

  var line = List<u8>()
  while @input.fill(1) > 0 {
    end = @input.buffered().find_in(line_ends)
    size = end else @input.buffered().size
    line.extend(@input.buffered()[..size])
    @input.skip(size)
    if end is not none {
      @is_after_cr = @input.buffered()[0] == '\r'
      @input.skip(1)
      break
    }
  }

  @number += 1
  text = line.utf8_lossy()
  if @number == 1 { text.trim_prefix("\u{feff}") } else { text }
}
