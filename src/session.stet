// Carries out an inspector's commands. Each one reads the saved notes afresh, since another
// inspector may be working on the same bridge.
import time { Date }
import ./archive { Archive }
import ./commands { Command }
import ./elements { Element }
import ./entries { Entry }
import ./forecast { Horizon }
import ./notes { Note, Notes }
import ./outlook
import ./owner { Policy }
import ./plan_report
import ./reports
import ./span_names

pub type Session {
  archive: Archive,
  date: Date,
  today: Date,  // when the run started
  policy: Policy,
  is_piped: Bool,
  horizon: Horizon = 30,
  pub readonly span: Text? = none,

  // What this run has entered and not removed since, with each span spelled as it's saved.
  entered: Set<(Text, Element)> = Set(),
}

pub type Refusal =
  | no_span
  | already_entered(span: Text, element: Element)
  | after_today(Date)
  | no_session(Date)

pub Refusal is Shown {
  fn text(self) -> Text {
    match self {
      :no_span => "choose a span first, as in: span 1"
      :already_entered(span, element) => "{element.label()} was already entered on span {span}; add the two together, or look for a missed span line"
      :after_today(date) =>
        "the notes can't be changed, as the session of {date} is dated after today"
      :no_session(date) => "there's no session of {date}; type history to list them"
    }
  }
}

pub fn Session.new(
  take archive: Archive,
  date: Date,
  today: Date,
  take policy: Policy,
  is_piped: Bool,
) -> Session {
  Session { archive, date, today, policy, is_piped }
}

pub fn Session.notes(self) -> Notes { @archive.recall(@date) }

pub fn Session.greeting(self) -> Text {
  latest = @archive.latest(@date) else return "Session of {@date}, the first for this bridge.\n"
  count = @archive.load(latest).all.size
  line = "Session of {@date}, starting from {count.with_noun("note", "notes")} of {latest}.\n"
  if @date <= @today { return line }
  line + "That session is dated after today, so the notes can't be changed.\n"
}

pub fn Session.leave_span(edit self) { @span = none }

fn Session.chosen_span(self) -> Text { @span else fail Refusal.no_span }

fn Session.span_to_change(self) -> Text {
  if @date > @today { fail Refusal.after_today(@date) }
  @chosen_span()
}

fn Session.choose_span(edit self, name: Str) -> Text {
  @leave_span()
  notes = @notes()
  span = span_names.choose(name, notes.spans())
  @span = span
  reports.span_notes(notes, span, @date)
}

fn Session.enter(edit self, entry: Entry) -> Text {
  // An entry is confirmed only once it's saved.
  claim if succeeds { Archive.change returned _ }

  chosen = @span_to_change()
  var span = "", answer = ""
  @archive.change(@date, notes => {
    span = span_names.spelling(chosen, notes.spans())
    if @is_piped and @entered.has((span, entry.element)) {
      // A span line may have been missed, and then the next entries aren't this span's either.
      @span = none
      fail Refusal.already_entered(span, entry.element)
    }

    note = Note { span, entered: @date, entry }
    answer = reports.recorded(note, notes.find(span, entry.element))
    notes.record(note)
  })

  @entered.add((span, entry.element))
  answer
}

fn Session.remove(edit self, element: Element) -> Text {
  claim if succeeds { Archive.change returned _ }

  chosen = @span_to_change()
  var span = ""
  @archive.change(@date, notes => {
    span = span_names.spelling(chosen, notes.spans())
    notes.remove(span, element)
  })

  @entered.swap_remove((span, element))
  "Span {chosen}: removed {element.label()}\n"
}

fn Session.rollup(self, past: Date?) -> Text {
  date = past else return reports.rollup(@notes(), @date, @policy.weights)
  if not @archive.dates().has(date) { fail Refusal.no_session(date) }
  reports.rollup(@archive.load(date), date, @policy.weights)
}

fn Session.history(self) -> Text {
  dates = @archive.dates()
  if dates.is_empty() { return "There are no sessions yet.\n" }
  dates.map(date => reports.session_summary(@archive.load(date), date, @policy.weights)).join("")
}

// Looks ahead from the last session and not from today, so only a change to the notes moves it.
fn Session.forecast(self, only: Element?) -> Text {
  date = @archive.latest(@date) else return reports.no_notes
  saved = @archive.load(date)
  element = only else return outlook.of_bridge(saved, date, @policy, @horizon)

  span = span_names.spelling(@chosen_span(), saved.spans())
  note = saved.find(span, element) else fail notes.NoSuchNote { span, element }
  outlook.of_note(note, date, @policy, @horizon)
}

// Returns what to print.
pub fn Session.run(edit self, command: Command) -> Text {
  // No command saves a session that's dated after today.
  claim before Archive.change(_, saved) { saved <= old @today }

  match command {
    :nothing | :quit => ""
    :help => commands.help + "\n"
    :find(letters) => reports.matches(letters)
    :spans => {
      @leave_span()
      reports.spans(@notes())
    }
    :span(name) => @choose_span(name)
    :enter(entry) => @enter(entry)
    :remove(element) => @remove(element)
    :rollup(past) => @rollup(past)
    :history => @history()
    :years(horizon) => {
      @horizon = horizon
      "Forecasts now look {horizon.with_noun("year", "years")} ahead.\n"
    }
    :forecast(only) => @forecast(only)
    :plan(budget) => plan_report.of_bridge(@notes(), @date.year, @policy, @horizon, budget)
  }
}
