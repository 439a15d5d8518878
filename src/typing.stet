// What the line editor shows and offers while a line is being typed.
import extra/term_ui as ui
import extra/tui
import ./commands
import ./elements { Element }
import ./entries { Amount, Entry, short }
import ./percentages

// Writes an entry as it would be typed.
pub fn line_for(entry: Entry) -> Text {
  amounts = entry.figures().in_order()
  "{entry.element.code} " + amounts.map(amount => short(amount)).join(" ")
}

// Keeps the text in the editor until it's right. A paste may hold several lines.
pub fn validate(text: Str) -> ui.Validation {
  lines = text.lines()
  for index, line in lines {
    _ = commands.parse(line) catch refusal {
      return :invalid(if lines.size > 1 { "line {index + 1}: {refusal}" } else { "{refusal}" })
    }
  }

  :valid
}

type Verdict = undecided | adds_up | has_slip

// The words of a line, taken as an entry that may be only partly typed.
data Draft { name: Str, total: Str, states: List<Str>, is_mid_word: Bool }

const states_in_an_entry = 4

// Whether these states make the whole, or can once the rest are typed.
fn can_make(whole: Amount, states: [Amount]) -> Bool {
  if states.any(amount => amount < 0 or amount > whole) { return false }
  if states.size < states_in_an_entry { return states.sum() <= whole }
  states.size == states_in_an_entry and states.sum() == whole
}

fn Draft.could_be_quantities(self, element: Element, total: Amount) -> Bool {
  amounts = @states.filter_map(word => entries.read_amount(word))
  amounts.size == @states.size
    and amounts.all(amount => entries.is_possible(element, amount))
    and can_make(total, amounts)
}

fn Draft.could_be_percentages(self) -> Bool {
  // The % of the word that's being typed may be still to come.
  ended = if @is_mid_word { @states[..@states.size - 1] } else { @states[..] }
  amounts = @states.filter_map(word => percentages.read(word))
  amounts.size == @states.size
    and not percentages.has_a_quantity(ended, amounts)
    and can_make(100, amounts)
}

fn Draft.could_come_right(self) -> Bool {
  // Two words that name no element may be meant as a command, such as years 0.
  element = elements.unambiguous_match(@name) catch _ { return @states.is_empty() }
  total = entries.read_amount(@total) else return false
  total > 0
    and entries.is_possible(element, total)
    and (@could_be_quantities(element, total) or @could_be_percentages())
}

// Returns none until there's a total to judge, and for a paste of several lines.
fn Draft.of(line: Str) -> Draft? {
  words = line.words().list()
  [name, total, ..] = words[..] else return none
  states = copy words[2..]

  // A total is judged only once it's ended, since 0 may be the start of 0.5.
  if states.is_empty() and not line.ends_with(" ") or line.contains("\n") { return none }
  Draft { name, total, states, is_mid_word: line.trim_end() == line }
}

// Only the parser can say that a line adds up. One that it refuses may just be unfinished.
fn judge(line: Str) -> Verdict {
  draft = Draft.of(line) else return :undecided
  command = commands.parse(line) catch _ {
    return if draft.could_come_right() { :undecided } else { :has_slip }
  }

  if command is :enter(_) { :adds_up } else { :undecided }
}

pub fn highlight(line: Str) -> List<tui.StyledRange> {
  style = match judge(line) {
    :undecided => return []
    :adds_up => tui.Style { color: :green }
    :has_slip => tui.Style { color: :red, underline: true }
  }

  [tui.StyledRange { start: 0, end: line.size, style }]
}

// Offers element names for the letters before the cursor, if an element belongs there.
pub fn complete(before: Str) -> ui.Completions {
  start = if before.find_last(' ') is some(space) { space + 1 } else { 0 }
  letters = before[start..]
  if before[..start].trim().lower_ascii()[..] is not "" | "remove" | "forecast" | "find" {
    return ui.no_completions(before)
  }

  ui.Completions {
    start,
    candidates: elements.guess_from_word(letters).map(element => element.title()),
  }
}
