// These tests type in a generated bridge and owner's file, and read the numbers back out of the
// printed reports. The model is a textbook chain in floats, which shares no code with the program.
import ./entries { Amount }
import ./health { Importance, Points }
import ./transitions { Thousandths }
import ./elements
import ./inputs

table Kind | code: Int | is_deck: Bool {
  deck     | 12        | true
  slab     | 38        | true
  girder   | 107       | false
  railing  | 330       | false
}

type Span = Int where 1 <= it <= 3
type Years = Int where 1 <= it <= 25
type Age = Int where 0 <= it <= 15

// `age` is how many calendar years before the latest session's the note was entered.
data Typed { span: Span, kind: Kind, hundredths: [u16; 4], age: Age, is_december: Bool }
type Typing = List<Typed> where 1 <= it.size <= 8

data Terms { cuts: inputs.Cuts, importance: Importance, trigger_tenths: Thousandths? }
data Owner { terms: [Terms; 4], trigger_tenths: Thousandths }

fn Typed.amounts(self) -> [Int; 4] {
  [Int(@hundredths[0]) + 1, Int(@hundredths[1]), Int(@hundredths[2]), Int(@hundredths[3])]
}

fn Owner.policy(self) -> Policy {
  inputs.typed_policy(@trigger_tenths, Kind.all.map(kind => {
    terms = @terms[Int(kind)]
    inputs.Settings {
      code: kind.code,
      rows: inputs.cut_table(terms.cuts),
      importance: terms.importance,
      trigger_tenths: terms.trigger_tenths,
    }
  }))
}

fn inspected() -> Date { inputs.date("2000-06-01") }

fn Typed.entered(self) -> Date {
  if @age == 0 and @is_december { return inspected() }
  inputs.date("{2000 - @age}-{if @is_december { "12-31" } else { "01-01" }}")
}

fn notes_of(typing: [Typed]) -> Notes {
  inputs.typed_notes(typing.map(typed => inputs.Line {
    span: "{typed.span}",
    entered: typed.entered(),
    code: typed.kind.code,
    states: typed.amounts().map(each => Amount.units(each)),
  }))
}

// Returns the last line that was typed for each element of each span, by span and then by code.
fn standing(typing: [Typed]) -> List<Typed> {
  var last = Map<(Int, Int), Typed>()
  for typed in typing { last[(typed.span, typed.kind.code)] = typed }
  last.values().sorted_by(typed => (typed.span, typed.kind.code))
}

// Returns a note's states once it has worn for this many years.
fn Owner.worn(self, typed: Typed, years: Int) -> [F64; 4] {
  rows = inputs.cut_table(@terms[Int(typed.kind)].cuts)
  var now = [0.0; 4]
  for state, amount in typed.amounts() { now[state] = F64(amount) / 100.0 }

  for _ in 0..years {
    var next = [0.0; 4]
    for from in 0..4 {
      for to, share in rows[from] { next[to] += now[from] * F64(share) / 1000.0 }
    }

    now = next
  }

  now
}

// Returns the states of these notes together, which are all of one kind, in the year that's `ahead`
// of the latest session's. With none, they're as inspected.
fn Owner.spread(self, alike: [Typed], ahead: Int?) -> [F64; 4] {
  var sum = [0.0; 4]
  for typed in alike {
    years = if ahead is some(on) { typed.age + on } else { 0 }
    for state, quantity in @worn(typed, years) { sum[state] += quantity }
  }

  sum
}

fn health_of(spread: [F64; 4]) -> F64 {
  100.0 * (spread[0] + spread[1] * 2.0 / 3.0 + spread[2] / 3.0) / spread.sum()
}

fn by_kind(all: [Typed]) -> List<List<Typed>> {
  Kind.all.map(kind => all.filter(typed => typed.kind == kind)).filter(alike => alike.size > 0)
}

// Checks a printed index, and returns it.
fn Owner.expect_index(self, line: Str, all: [Typed], ahead: Int?) -> Points {
  var sum = 0.0, weight = 0.0
  for alike in by_kind(all) {
    importance = F64(@terms[Int(alike[0].kind)].importance)
    sum += importance * health_of(@spread(alike, ahead))
    weight += importance
  }

  index = Points.read(line.words().last() else "") else panic("the line ends with an index")
  expect (F64(index) - sum / weight).abs() < 0.05001
  index
}

// Checks a row that ends with a total, the four states and a health, and returns that health.
fn Owner.expect_row(self, row: Str, alike: [Typed], ahead: Int?) -> Points {
  words = row.words().list()
  cells = words.last_items(6).map(word => Amount.read(word) else panic("that's a number"))
  expect cells[0].units == alike.sum(typed => typed.amounts().sum())
  expect cells[1..5].sum() == cells[0]

  spread = @spread(alike, ahead)
  for state, quantity in spread { expect (F64(cells[state + 1]) - quantity).abs() < 0.01001 }
  expect (F64(cells[5]) - health_of(spread)).abs() < 0.05001
  Points.read(words[words.size - 1]) else panic("health has one decimal")
}

fn every_nth(step: Int, years: Years) -> List<Int> {
  var shown = List<Int>()
  for ahead in 0..=years {
    if ahead % step == 0 or ahead == years { shown.push(ahead) }
  }

  shown
}

test "a rollup prints the model's totals and index, for each span and the bridge" (
  typing: Typing,
  given: Owner,
) {
  all = standing(typing)
  spans = all.chunks_by(typed => typed.span).map(notes => ("Span {notes[0].span}", copy notes))
  expected = spans + [("Whole bridge", all)]

  sections =
    reports.rollup(notes_of(typing), inspected(), given.policy().weights).split_text("\n\n").list()
  is_all_new = all.all(typed => typed.entered() == inspected())
  expect sections.size == expected.size + if is_all_new { 0 } else { 1 }
  for at, (title, covered) in expected {
    lines = sections[at].lines()
    expect lines[0].starts_with("{title}: ")
    _ = given.expect_index(lines[0], covered, none)

    expect lines.size == 2 + by_kind(covered).size
    for row, alike in by_kind(covered) {
      expect lines[2 + row].starts_with("{alike[0].kind.code} ")
      _ = given.expect_row(lines[2 + row], alike, none)
    }
  }
}

test "a bridge's forecast prints the model's years, with exact totals and no rise in the index" (
  typing: Typing,
  given: Owner,
  years: Years,
) {
  all = standing(typing)
  sections =
    of_bridge(notes_of(typing), inspected(), given.policy(), years).split_text("\n\n").list()

  var rows = sections[0].lines()[2..].reversed()
  for alike in by_kind(all) {
    for ahead in every_nth(10, years) {
      row = rows.pop() else panic("each of those years has a row")
      expect row.contains(" {2000 + ahead} ")
      expect row.starts_with("{alike[0].kind.code} ") == (ahead == 0)
      _ = given.expect_row(row, alike, ahead)
    }
  }

  expect rows.is_empty()

  indexes = sections[1].lines()
  expect indexes.size == 1 + every_nth(5, years).size
  var earlier: Points = 100
  for at, ahead in every_nth(5, years) {
    expect indexes[1 + at].starts_with("{2000 + ahead} ")
    index = given.expect_index(indexes[1 + at], all, ahead)
    expect 0 <= index <= earlier
    earlier = index
  }

  aged = all.count(typed => typed.age > 0)
  ending = sections[sections.size - 1]
  if aged == 0 {
    expect not ending.contains("aged")
  } else {
    expect ending.ends_with("\nNotes aged from an earlier year: {aged} of {all.size}\n")
  }
}

test "both forecasts name the first year in which a note's printed health is below its trigger" (
  typing: Typing,
  given: Owner,
  years: Years,
) {
  recorded = notes_of(typing)
  policy = given.policy()

  var repairs = List<Text>()
  for typed in standing(typing) {
    element = elements.unambiguous_match("{typed.kind.code}")
    note = recorded.find("{typed.span}", element) else panic("it was typed")
    report = of_note(note, inspected(), policy, years)
    lines = report.lines()
    expect lines[0].ends_with(", from the session of {typed.entered()}")

    var healths = List<Points>()
    for ahead in -typed.age..=years {
      row = lines[2 + healths.size]
      expect row.starts_with("{2000 + ahead} ")
      healths.push(given.expect_row(row, [typed], ahead))
    }

    expect healths.reversed().is_sorted()
    var below = lines[2 + healths.size..].map(line => Text(line))
    if typed.entered() != inspected() {
      expect below.pop() == "This note was carried over from {typed.entered()}"
    }

    own = given.terms[Int(typed.kind)].trigger_tenths
    has_line = typed.kind.is_deck or own is not none
    expect below.size == if has_line { 1 } else { 0 }
    if not has_line { continue }

    trigger_tenths = own else given.trigger_tenths
    limit = "the repair trigger of {Points.units(trigger_tenths)}"
    verdict = match healths.find_where(each => each.units < trigger_tenths) {
      some(0) => "is already below {limit}"
      some(row) if row < typed.age => "fell below {limit} in {2000 - typed.age + row}"
      some(row) => "falls below {limit} in {2000 - typed.age + row}"
      none => "doesn't fall below {limit} by {2000 + years}"
    }

    repairs.push("Span {typed.span}: {element.label()} {verdict}")
    expect below.last() == repairs.last()
  }

  whole = of_bridge(recorded, inspected(), policy, years)
  expect whole.lines().filter(line => line.contains("repair")).map(line => Text(line)) == repairs
}

expect of_bridge(Notes.new(), inspected(), Policy {}, 30) == "There are no notes yet.\n"
