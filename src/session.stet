// Carries out an inspector's commands. Each one reads the saved notes afresh, since another
// inspector may be working on the same bridge.
import time { Date }
import ./archive { Archive }
import ./commands { Command }
import ./elements { Element }
import ./entries { Entry }
import ./forecast { Horizon }
import ./notes { Note, Notes }
import ./outlook
import ./owner { Policy }
import ./plan_report
import ./reports
import ./span_names

pub type Session {
  archive: Archive,
  date: Date,
  today: Date,  // when the run started
  policy: Policy,
  is_piped: Bool,
  horizon: Horizon = 30,

  // The span as it was spelled when it was chosen. `saved_spelling` says why that can go stale.
  pub readonly chosen: Text? = none,

  // What this run has entered and not removed since, with each span spelled as it's saved.
  entered: Set<(Text, Element)> = Set(),
}

pub type Refusal = no_span | after_today(Date) | no_session(Date)

pub Refusal is Shown {
  fn text(self) -> Text {
    match self {
      :no_span => "choose a span first, as in: span 1"
      :after_today(date) =>
        "the notes can't be changed, as the session of {date} is dated after today"
      :no_session(date) => "there's no session of {date}; type history to list them"
    }
  }
}

pub data AlreadyEntered { span: Text, element: Element }

pub AlreadyEntered is Shown {
  fn text(self) -> Text {
    "{@element.label()} was already entered on span {@span}; add the two together, or look for a missed span line"
  }
}

pub fn Session.new(
  take archive: Archive,
  date: Date,
  today: Date,
  take policy: Policy,
  is_piped: Bool,
) -> Session {
  Session { archive, date, today, policy, is_piped }
}

pub fn Session.notes(self) -> Notes { @archive.recall(@date) }

pub fn Session.greeting(self) -> Text {
  latest = @archive.latest(@date) else return "Session of {@date}, the first for this bridge.\n"
  count = @archive.load(latest).all.size
  line = "Session of {@date}, starting from {count.with_noun("note", "notes")} of {latest}.\n"
  if @date <= @today { return line }
  line + "That session is dated after today, so the notes can't be changed.\n"
}

pub fn Session.leave_span(edit self) { @chosen = none }

fn Session.choose_span(edit self, name: Str) -> Text {
  @leave_span()
  notes = @notes()
  span = span_names.choose(name, notes.spans())
  @chosen = span
  reports.span_notes(notes, span, @date)
}

fn Session.chosen_span(self) -> Text { @chosen else fail Refusal.no_span }

fn Session.span_to_change(self) -> Text {
  if @date > @today { fail Refusal.after_today(@date) }
  @chosen_span()
}

// Returns the chosen span as these notes spell it, which can change while it stays chosen. Another
// inspector may save "north" as "North", and a "01" that loses its last note becomes a saved "1".
fn saved_spelling(chosen: Str, notes: Notes) -> Text { span_names.spelling(chosen, notes.spans()) }

fn Session.enter(edit self, entry: Entry) -> Text {
  // An entry is confirmed only once it's saved.
  claim if succeeds { Archive.change returned _ }

  chosen = @span_to_change()
  (note, replaced) = @archive.change(@date, notes => {
    span = saved_spelling(chosen, notes)
    if @is_piped and @entered.has((span, entry.element)) {
      fail AlreadyEntered { span, element: entry.element }
    }

    new_note = Note { span, entered: @date, entry }
    old_note = notes.find(span, entry.element)
    notes.record(new_note)
    (new_note, old_note)
  }) catch AlreadyEntered(repeat) {
    // A span line may have been missed, and then the next entries aren't this span's either.
    @leave_span()
    fail repeat
  }

  @entered.add((note.span, entry.element))
  reports.recorded(note, replaced)
}

fn Session.remove(edit self, element: Element) -> Text {
  claim if succeeds { Archive.change returned _ }

  chosen = @span_to_change()
  removed = @archive.change(@date, notes => {
    span = saved_spelling(chosen, notes)
    notes.remove(span, element)
    (span, element)
  })

  @entered.swap_remove(removed)
  "Span {chosen}: removed {element.label()}\n"
}

fn Session.rollup(self, past: Date?) -> Text {
  date = past else return reports.rollup(@notes(), @date, @policy.weights)
  if not @archive.dates().has(date) { fail Refusal.no_session(date) }
  reports.rollup(@archive.load(date), date, @policy.weights)
}

fn Session.history(self) -> Text {
  dates = @archive.dates()
  if dates.is_empty() { return "There are no sessions yet.\n" }
  dates.map(date => reports.session_summary(@archive.load(date), date, @policy.weights)).join("")
}

// Looks ahead from the last session and not from today, so only a change to the notes moves it.
fn Session.forecast(self, only: Element?) -> Text {
  date = @archive.latest(@date) else return reports.no_notes
  saved = @archive.load(date)
  element = only else return outlook.of_bridge(saved, date, @policy, @horizon)

  span = saved_spelling(@chosen_span(), saved)
  note = saved.find(span, element) else fail notes.NoSuchNote { span, element }
  outlook.of_note(note, date, @policy, @horizon)
}

// Returns what to print.
pub fn Session.run(edit self, command: Command) -> Text {
  // No command saves a session that's dated after today.
  claim before Archive.change(_, saved) { saved <= old @today }

  match command {
    :nothing | :quit => ""
    :help => commands.help + "\n"
    :find(letters) => reports.matches(letters)
    :spans => {
      @leave_span()
      reports.spans(@notes())
    }
    :span(name) => @choose_span(name)
    :enter(entry) => @enter(entry)
    :remove(element) => @remove(element)
    :rollup(past) => @rollup(past)
    :history => @history()
    :years(horizon) => {
      @horizon = horizon
      "Forecasts now look {horizon.with_noun("year", "years")} ahead.\n"
    }
    :forecast(only) => @forecast(only)
    :plan(budget) => plan_report.of_bridge(@notes(), @date.year, @policy, @horizon, budget)
  }
}
