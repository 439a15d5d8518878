// The bridge owner's file, which has the transition tables and may set importance, triggers and
// costs.
import ./costs { Price, Prices }
import ./elements { Element }
import ./entries
import ./health { Health, Importance, Points, Weights }
import ./transitions { Table }

pub data Policy {
  tables: Map<Element, Table> = Map(),
  weights: Weights = Weights {},
  trigger: Health = 60,  // for each element that doesn't have its own
  own_triggers: Map<Element, Health> = Map(),
  prices: Map<Element, Prices> = Map(),
}

// An element is due for repair once its health is below this.
pub fn Policy.trigger_for(self, element: Element) -> Health {
  claim if @own_triggers.get(element) is some(own) { result == own } else { result == @trigger }

  @own_triggers.get(element) else @trigger
}

pub data BadLine { number: Int, reason: Text }

pub BadLine is Shown {
  fn text(self) -> Text { "line {@number}: {@reason}" }
}

data Line { number: Int, words: List<Text> }

fn Line.bad(self, reason: Str) -> BadLine { BadLine { number: @number, reason } }

// Leaves out comments and blank lines. CR, LF and CR LF each end one line.
fn lines_of(text: Str) -> List<Line> {
  with_line_feeds = text.replace("\r\n", "\n").replace("\r", "\n")
  var lines = List<Line>()
  for index, line in with_line_feeds.trim_prefix("\u{feff}").lines() {
    words = line.cut('#').0.words().map(word => Text(word))
    if not words.is_empty() { lines.push(Line { number: index + 1, words }) }
  }

  lines
}

fn Line.element(self, word: Str) -> Element {
  elements.exact_match(word) else fail @bad("no element has the code or name '{word}'")
}

fn Line.row(self) -> [Int; 4] {
  [some(good), some(fair), some(poor), some(severe)] = @words.map(word => word.to_int())[..]
    else fail @bad("expected a table's row, which is four whole numbers")
  [good, fair, poor, severe]
}

// Reads the four rows from the start of `below`.
fn read_table(heading: Line, below: [Line]) -> Table {
  [good, fair, poor, severe, ..] = below else fail heading.bad("a table needs four rows")
  rows = [good.row(), fair.row(), poor.row(), severe.row()]
  transitions.check(rows) catch e { fail below[e.from].bad("{e}") }
}

fn Policy.add_table(edit self, heading: Line, below: [Line]) {
  transition_table = read_table(heading, below)
  for word in heading.words[1..] {
    element = heading.element(word)
    if @tables.has(element) { fail heading.bad("{element.label()} already has a table") }
    @tables[element] = transition_table
  }
}

fn Policy.set_importance(edit self, line: Line) {
  element = line.element(line.words[1])
  if @weights.overrides.has(element) {
    fail line.bad("{element.label()} already has an importance")
  }

  some(number) = line.words[2].to_int() else fail line.bad(importance_form)
  @weights.overrides[element] = Importance.of(number) else fail line.bad(importance_form)
}

fn Line.trigger(self, word: Str) -> Health {
  points = Points.read(word) else fail @bad(trigger_form)
  Health.of(points) else fail @bad(trigger_form)
}

fn Policy.set_own_trigger(edit self, line: Line) {
  element = line.element(line.words[1])
  if @own_triggers.has(element) { fail line.bad("{element.label()} already has a trigger") }
  @own_triggers[element] = line.trigger(line.words[2])
}

fn Line.price(self, word: Str) -> Price {
  amount = entries.read_amount(word) else fail @bad(price_form)
  Price.of(amount) else fail @bad(price_form)
}

fn Policy.set_prices(edit self, line: Line) {
  element = line.element(line.words[1])
  if @prices.has(element) { fail line.bad("{element.label()} already has a cost") }
  @prices[element] = Prices {
    fair: line.price(line.words[2]),
    poor: line.price(line.words[3]),
    severe: line.price(line.words[4]),
  }
}

const importance_form = "importance is a whole number from 1 to 1000"
const trigger_form = "the trigger is a health from 0 to 100, with at most one decimal"
const price_form = "a price is from 0 to 1000000, with at most two decimals"
const line_forms = "expected table ELEMENT..., importance ELEMENT N, trigger [ELEMENT] HEALTH or cost ELEMENT FAIR POOR SEVERE"

pub fn parse(text: Str) -> Policy {
  lines = lines_of(text)
  var policy = Policy {}, has_trigger = false, at = 0
  while at < lines.size {
    line = lines[at]
    at += 1
    match line.words[..] {
      ["table", _, ..] => {
        policy.add_table(line, lines[at..])
        at += 4
      }
      ["importance", _, _] => policy.set_importance(line)
      ["trigger", word] => {
        if has_trigger { fail line.bad("the trigger is already set") }
        has_trigger = true
        policy.trigger = line.trigger(word)
      }
      ["trigger", _, _] => policy.set_own_trigger(line)
      ["cost", _, _, _, _] => policy.set_prices(line)
      else => fail line.bad(line_forms)
    }
  }

  policy
}
