// Runs a session at a terminal, with a line editor and a menu of spans.
import io
import screen_io
import terminal
import extra/prompt
import ./commands
import ./output { show }
import ./session { Session }
import ./typing

// The editor's history starts with the span's saved notes, so Up recalls one to change or confirm.
fn new_editor(session: Session) -> prompt.Input {
  span = session.chosen else return prompt.Input.new("> ", [])
  recalled = session.notes().of_span(span).map(note => typing.line_for(note.entry))
  var editor = prompt.Input.new("span {span}> ", recalled.reversed())
  editor.show_suggestions = true
  editor
}

fn read(edit editor: prompt.Input) -> prompt.LineResult {
  terminal.prompt(screen => with screen_io.ScreenIo = screen {
    editor.read(
      complete: before => typing.complete(before),
      validate: (before, after) => typing.validate(before + after),
      highlight: (before, after) => typing.highlight(before + after),
    )
  })
}

// Returns the command that the menu's answer stands for, or none if the menu was closed.
fn ask_for_span(session: Session) -> commands.Command? {
  spans = session.notes().spans()
  if spans.is_empty() { return :spans }

  var menu = prompt.Menu.new("Which span?", spans)
  if session.chosen is some(span) and spans.find(span) is some(at) { menu.set_cursor(at) }
  choice = terminal.prompt(screen => with screen_io.ScreenIo = screen {
    menu.select() catch screen_io.Interrupted(_) { none }
  })

  :span(spans[try choice])
}

pub fn run(edit session: Session) {
  var editor = new_editor(session), editor_span = session.chosen
  loop {
    text = match read(edit editor) {
      :text(typed) => typed
      :interrupted => continue
      :eof => return
    }

    lines = text.lines()
    for at, line in lines {
      var command = commands.parse(line)
      if command is :quit { return }
      if command is :spans {
        command = ask_for_span(session) else {
          if at + 1 < lines.size {
            io.print_error("Not done: no span was chosen, so the paste stops here")
          }

          break
        }
      }

      answer = session.run(command) catch refusal {
        io.print_error("Not done: {refusal}")
        break
      }

      show(answer)
    }

    if session.chosen != editor_span {
      editor = new_editor(session)
      editor_span = session.chosen
    }
  }
}
