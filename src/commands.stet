// Turns a typed line into a command.
import time { Date }
import ./elements { Element }
import ./entries { Amount, Entry, Figures, Slip }
import ./forecast { Horizon }
import ./percentages
import ./plan { Budget }
import ./span_names

pub type Command =
  | nothing
  | help
  | quit
  | find(letters: Text)
  | spans
  | span(name: Text)
  | enter(Entry)
  | remove(Element)
  | rollup(past: Date?)
  | history
  | years(Horizon)
  | forecast(only: Element?)
  | plan(budget: Budget?)

// A line that is no command at all.
pub data NotUnderstood { word: Text }

pub NotUnderstood is Shown {
  fn text(self) -> Text { "'{@word}' isn't a command; type help to list them" }
}

// A command that was recognized, but has a mistake in it.
pub type Mistake = usage(Text) | not_a_quantity(Text) | not_a_percentage(Text)

pub Mistake is Shown {
  fn text(self) -> Text {
    match self {
      :usage(form) => "expected {form}"
      :not_a_quantity(word) =>
        "'{word}' isn't a quantity, which is a number with at most two decimals"
      :not_a_percentage(word) =>
        "'{word}' isn't a percentage; percentages are like 12.5%, with at most two decimals"
    }
  }
}

const rollup_form = "rollup, or rollup YYYY-MM-DD"
const years_form = "years N, with N from 1 to 1000"
const plan_form = "plan, or plan BUDGET, with a whole number from 0 to 1000000000000"
const entry_form = "ELEMENT TOTAL GOOD FAIR POOR SEVERE"

pub const help = """
    span NAME         choose a span, or start a new one
    span              list the spans, to choose another
    {entry_form}
                      enter an element, by its code or a few letters
    ELEMENT TOTAL GOOD% FAIR% POOR% SEVERE%
                      enter it in percentages, as in 12 320 70% 25% 5% 0%
    remove ELEMENT    remove an element from the span
    find LETTERS      look up element codes
    rollup            total each span and the whole bridge
    forecast          forecast the whole bridge, and each deck's repair year
    forecast ELEMENT  forecast one element of the span, year by year
    plan              plan the repairs and their cost, with no limit on money
    plan BUDGET       plan them within a yearly budget
    years N           set how far a forecast or a plan looks
    history           list the past sessions
    rollup DATE       total a past session
    help, quit
    """

fn parse_amount(word: Str) -> Amount {
  entries.read_amount(word) else fail Mistake.not_a_quantity(word)
}

fn parse_state(word: Str, is_percentage: Bool) -> Amount {
  if not is_percentage { return parse_amount(word) }
  percentages.read(word) else fail Mistake.not_a_percentage(word)
}

fn parse_entry(words: [Str]) -> Entry {
  [name, total, good, fair, poor, severe] = words else fail Mistake.usage(entry_form)
  element = elements.unambiguous_match(name)
  states = words[2..]
  is_in_percentages = states.any(word => word.has('%'))
  figures = Figures {
    total: parse_amount(total),
    good: parse_state(good, is_in_percentages),
    fair: parse_state(fair, is_in_percentages),
    poor: parse_state(poor, is_in_percentages),
    severe: parse_state(severe, is_in_percentages),
  }

  if not is_in_percentages { return entries.check(element, figures) }

  // A slip says that the whole line could be read, so a mix is looked for only after that.
  if percentages.has_a_quantity(states, figures.states()) { fail Slip.mixed }
  percentages.check(element, figures)
}

fn suggests_one_element(word: Str) -> Bool {
  _ = elements.unambiguous_match(word) catch elements.Unidentified(e) {
    return e.candidates.size == 1
  }

  true
}

// Whether a line that's no other command is read as an entry. Every entry that's accepted has to
// pass this, and does, since it has five numbers.
fn is_read_as_entry(words: [Str]) -> Bool {
  [first, ..] = words else return false
  if elements.exact_match(first) is not none { return true }

  numbers = words.count(word => word.trim_suffix("%").to_float() is not none)
  numbers >= 5 or looks_like_broken_entry(first, numbers)
}

// A line with fewer than five numbers is refused either way, so this guess only words the refusal.
fn looks_like_broken_entry(first: Str, numbers: Int) -> Bool {
  numbers >= 3 and (first.to_int() is not none or suggests_one_element(first))
}

fn parse_horizon(word: Str) -> Horizon {
  count = word.to_int() else fail Mistake.usage(years_form)
  Horizon.of(count) else fail Mistake.usage(years_form)
}

fn parse_budget(word: Str) -> Budget {
  amount = word.to_int() else fail Mistake.usage(plan_form)
  Budget.of(amount) else fail Mistake.usage(plan_form)
}

pub fn parse(line: Str) -> Command {
  words = line.words().list()
  [first, ..] = words[..] else return :nothing
  if first.starts_with("#") { return :nothing }

  match (first.lower_ascii()[..], words[1..]) {
    ("help", _) => :help
    ("quit", []) => :quit
    ("quit", _) => fail Mistake.usage("nothing after quit")
    ("find", letters) => :find(letters.join(" "))
    ("span", []) => :spans
    ("span", name) => :span(span_names.parse(name))
    ("remove", [name]) => :remove(elements.unambiguous_match(name))
    ("remove", _) => fail Mistake.usage("remove ELEMENT")
    ("rollup", []) => :rollup(none)
    ("rollup", [date]) => :rollup(Date.parse(date) else fail Mistake.usage(rollup_form))
    ("rollup", _) => fail Mistake.usage(rollup_form)
    ("history", []) => :history
    ("history", _) => fail Mistake.usage("nothing after history")
    ("years", [count]) => :years(parse_horizon(count))
    ("years", _) => fail Mistake.usage(years_form)
    ("forecast", []) => :forecast(none)
    ("forecast", [name]) => :forecast(elements.unambiguous_match(name))
    ("forecast", _) => fail Mistake.usage("forecast, or forecast ELEMENT")
    ("plan", []) => :plan(none)
    ("plan", [budget]) => :plan(parse_budget(budget))
    ("plan", _) => fail Mistake.usage(plan_form)
    _ if is_read_as_entry(words) => :enter(parse_entry(words))
    else => fail NotUnderstood { word: first }
  }
}
