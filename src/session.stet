// Carries out an inspector's commands.
import ./commands { Command }
import ./entries { Entry }
import ./health { Weights }
import ./notes { Note, Notes }
import ./reports

pub type Session { pub readonly span: Text? = none, notes: Notes }

pub data NoSpan {}

pub NoSpan is Shown {
  fn text(self) -> Text { "choose a span first, as in: span 1" }
}

pub fn Session.new() -> Session { Session { notes: Notes.new() } }

pub fn Session.leave_span(edit self) { @span = none }

fn Session.chosen_span(self) -> Text { @span else fail NoSpan {} }

fn Session.choose_span(edit self, name: Str) -> Text {
  span = @notes.spelling(name)
  @span = span
  reports.span_notes(@notes, span)
}

fn Session.enter(edit self, entry: Entry) -> Text {
  span = @chosen_span()
  replaced = @notes.find(span, entry.element)
  note = Note { span, entry }
  @notes.record(note)
  reports.recorded(note, replaced)
}

// Returns what to print.
pub fn Session.run(edit self, command: Command) -> Text {
  match command {
    :nothing | :quit => ""
    :help => commands.help + "\n"
    :find(letters) => reports.matches(letters)
    :spans => {
      @leave_span()
      reports.spans(@notes)
    }
    :span(name) => @choose_span(name)
    :rollup => reports.rollup(@notes, Weights {})
    :enter(entry) => @enter(entry)
    :remove(element) => {
      span = @chosen_span()
      @notes.remove(span, element)
      "Span {span}: removed {element.label()}\n"
    }
  }
}
