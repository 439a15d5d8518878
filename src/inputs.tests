// Types in generated notes and owners' files. This only builds input, and is no part of any model.
// Each test draws its own numbers, in the ranges that its model needs.
import time { Date }
import ./commands
import ./entries { Amount }
import ./health { Points }
import ./notes { Note, Notes }
import ./owner { Policy }
import ./transitions { Thousandths }

pub type Rows = [[Int; 4]; 4]

// Each of the first three rows of a table is 1000 cut in three places.
pub type Cuts = [[Thousandths; 3]; 3]

// Any cuts make a sound table.
pub fn cut_table(cuts: Cuts) -> Rows {
  var rows: Rows = [[0, 0, 0, 1000]; 4]
  for from, places in cuts {
    var at = places.sorted()
    for better in 0..from { at[better] = 0 }
    rows[from] = [at[0], at[1] - at[0], at[2] - at[1], 1000 - at[2]]
  }

  rows
}

// What the owner's file says of one element.
pub data Settings {
  code: Int,
  rows: Rows,
  importance: Int,
  trigger_tenths: Int?,
  prices: List<Amount>? = none,
}

fn spaced<T: Shown>(numbers: [T]) -> Text { numbers.map(number => "{number}").join(" ") }

pub fn typed_policy(trigger_tenths: Int, elements: [Settings]) -> Policy {
  var text = "trigger {Points.units(trigger_tenths)}\n"
  for each in elements {
    if each.trigger_tenths is some(own) { text += "trigger {each.code} {Points.units(own)}\n" }
    if each.prices is some(prices) { text += "cost {each.code} {spaced(prices)}\n" }
    text += "importance {each.code} {each.importance}\ntable {each.code}\n"
    for row in each.rows { text += spaced(row) + "\n" }
  }

  owner.parse(text)
}

pub fn date(text: Str) -> Date { Date.parse(text) else panic("that's a date") }

// An entry's line, with the span and the day on which it's typed.
pub data Line { span: Text, entered: Date, code: Int, states: List<Amount> }

// A later line replaces an earlier one on the same element of the same span.
pub fn typed_notes(lines: [Line]) -> Notes {
  var recorded = Notes.new()
  for line in lines {
    :enter(entry) = commands.parse("{line.code} {line.states.sum()} {spaced(line.states)}")
      else panic("that's an entry")
    recorded.record(Note { span: line.span, entered: line.entered, entry })
  }

  recorded
}
