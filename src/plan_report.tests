// These tests type in a generated bridge and owner's file, and compare the printed plan with a
// model of the owner's rules, which shares no code with the program.
import ./entries { Amount }
import ./health { Points }
import ./inputs

table Kind | code: Int | label: Str {
  deck     | 12        | "12 concrete-deck"
  girder   | 107       | "107 steel-girder"
  bearing  | 310       | "310 elastomeric-bearing"
}

// In the order in which a rollup lists them.
table Span | title: Str {
  second   | "2"
  tenth    | "10"
  west     | "west"
}

// Tables are in tenths, and no note wears for more than 12 years, so the model is exact in
// trillionths. The numbers are small, so that notes tie and money runs out.
const unit: i128 = 1_000_000_000_000
type Tenths = Int where 0 <= it <= 10
type Age = Int where 0 <= it <= 4
type Years = Int where 1 <= it <= 8
type Count = Int where 0 <= it <= 5
type Quarters = Int where 0 <= it <= 20
type Yearly = Int where 0 <= it <= 30
type Rank = Int where 1 <= it <= 2
type Margin = Int where 0 <= it <= 1000  // tenths of a point from a trigger up to 100

const first = 2000

data Typed { span: Span, kind: Kind, counts: [Count; 4], age: Age }
type Typing = List<Typed> where 1 <= it.size <= 8

data Terms {
  cuts: [[Tenths; 3]; 3],
  importance: Rank,
  margin: Margin?,
  has_no_cost: Bool,
  prices: [Quarters; 3],
}

data Owner { terms: [Terms; 3], margin: Margin }

fn Typed.amounts(self) -> [Int; 4] { [@counts[0] + 1, @counts[1], @counts[2], @counts[3]] }

fn Terms.rows(self) -> inputs.Rows {
  var cuts: inputs.Cuts = [[0; 3]; 3]
  for from, places in @cuts {
    for at, tenths in places { cuts[from][at] = 100 * tenths }
  }

  inputs.cut_table(cuts)
}

fn Owner.policy(self) -> Policy {
  inputs.typed_policy(1000 - @margin, Kind.all.map(kind => {
    terms = @terms[Int(kind)]
    prices = terms.prices.map(quarters => Amount.units(25 * quarters))
    inputs.Settings {
      code: kind.code,
      rows: terms.rows(),
      importance: terms.importance,
      trigger_tenths: terms.margin.map(own => 1000 - own),
      prices: if terms.has_no_cost { none } else { prices },
    }
  }))
}

fn notes_of(typing: [Typed]) -> Notes {
  inputs.typed_notes(typing.map(typed => inputs.Line {
    span: typed.span.title,
    entered: inputs.date("{first - typed.age}-12-31"),
    code: typed.kind.code,
    states: typed.amounts().map(count => Amount.units(100 * count)),
  }))
}

// A note as the model carries it through the years.
data Member { span: Span, kind: Kind, terms: Terms, trigger: Int, now: [i128; 4], due: Int? = none }

fn Member.health_tenths(self) -> Int {
  thirds = 3 * @now[0] + 2 * @now[1] + @now[2]
  Int((2000 * thirds + 3 * @now.sum()) / (6 * @now.sum()))
}

fn Member.cost(self) -> Int {
  var quarters: i128 = 0
  for at, price in @terms.prices { quarters += @now[at + 1] * price }
  Int((quarters + 2 * unit) / (4 * unit))
}

fn Member.inspect(edit self, year: Int) {
  if @due is none and not @terms.has_no_cost and @health_tenths() < @trigger { @due = year }
}

fn Member.wear_into(edit self, year: Int) {
  var next: [i128; 4] = [0; 4]
  for from, row in @terms.rows() {
    for to, share in row { next[to] += @now[from] * share / 1000 }
  }

  @now = next
  @inspect(year)
}

// Returns the last note that was typed for each element of each span, as it is in the first year.
fn Owner.members(self, typing: [Typed]) -> List<Member> {
  var last = Map<(Span, Kind), Member>()
  for typed in typing {
    terms = @terms[Int(typed.kind)]
    var now: [i128; 4] = [0; 4]
    for state, amount in typed.amounts() { now[state] = amount * unit }

    var member = Member {
      span: typed.span,
      kind: typed.kind,
      terms,
      trigger: 1000 - (terms.margin else @margin),
      now,
    }

    member.inspect(first - typed.age)
    for year in first - typed.age..first { member.wear_into(year + 1) }
    last[(typed.span, typed.kind)] = member
  }

  last.values()
}

fn index_of(members: [Member]) -> F64 {
  var sum = 0.0, weight = 0.0
  for _, alike in members.group_by(member => member.kind) {
    thirds = alike.sum(member => 3 * member.now[0] + 2 * member.now[1] + member.now[2])
    whole = alike.sum(member => member.now.sum())
    sum += F64(alike[0].terms.importance) * 100.0 * F64(Int(thirds)) / F64(Int(3 * whole))
    weight += F64(alike[0].terms.importance)
  }

  sum / weight
}

data Modeled {
  rows: List<Text> = [],
  total: Int = 0,
  indexes: List<(Int, F64, F64)> = [],
  waiting: List<Text> = [],
}

fn model(start: [Member], years: Years, budget: Yearly?) -> Modeled {
  var result = Modeled {}, members = copy start, left_alone = copy start, purse = 0
  for year in first..=first + years {
    if year > first {
      for edit member in members { member.wear_into(year) }
      for edit member in left_alone { member.wear_into(year) }
    }

    purse += budget else 0
    members.sort_by(
      member => (
        -member.terms.importance,
        member.health_tenths(),
        Int(member.span),
        member.kind.code,
      )
    )
    for edit member in members {
      due = member.due else continue
      cost = member.cost()
      if budget is none or cost <= purse {
        printed = Points.units(member.health_tenths())
        result.rows.push("{year} {member.span.title} {member.kind.label} {due} {printed} {cost}")
        result.total += cost
        purse -= cost
        member.now = [member.now.sum(), 0, 0, 0]
        member.due = none
      } else if year == first + years {
        subject = "Span {member.span.title}: {member.kind.label}"
        result.waiting.push("{subject} is still waiting in {year}, due in {due}, cost {cost}")
      }
    }

    if (year - first) % 5 == 0 or year == first + years {
      result.indexes.push((year, index_of(left_alone), index_of(members)))
    }
  }

  result
}

fn without_padding(section: Str) -> List<Text> {
  section.lines().map(line => line.words().list().join(" "))
}

fn is_printed_as(word: Str, index: F64) -> Bool {
  Points.read(word) is some(printed) and (F64(printed) - index).abs() < 0.05001
}

test "a plan prints the model's repairs, indexes and waiting notes" (
  typing: Typing,
  given: Owner,
  years: Years,
  yearly: Yearly,
) {
  members = given.members(typing)
  if members.all(member => member.terms.has_no_cost) {
    expect of_bridge(notes_of(typing), first, given.policy(), years, yearly) fails plan.NoCost {}
    return
  }

  unpriced =
    Kind.all.filter(kind => members.any(member => member.kind == kind and member.terms.has_no_cost))
  for budget in [some(yearly), none] {
    expected = model(members, years, budget)
    report = of_bridge(notes_of(typing), first, given.policy(), years, budget)
    sections = report.split_text("\n\n").list()

    limit = if budget is none { "no limit" } else { "{yearly} a year" }
    var top: List<Text> = ["Repair plan from {first} to {first + years}, with {limit}"]
    if not expected.rows.is_empty() { top.push("Year Span Element Due Health Cost") }
    expect without_padding(sections[0]) == top + expected.rows + ["Total cost: {expected.total}"]

    rows = sections[1].lines()
    expect rows.size == 1 + expected.indexes.size
    for at, (year, without, repaired) in expected.indexes {
      words = rows[1 + at].words().list()
      expect words[0] == "{year}"
      expect is_printed_as(words[1], without) and is_printed_as(words[2], repaired)
    }

    var ending = copy expected.waiting
    if not unpriced.is_empty() {
      ending.push("No cost is given for {unpriced.map(kind => kind.label).join(", ")}")
    }

    expect sections.size == if ending.is_empty() { 2 } else { 3 }
    if not ending.is_empty() { expect sections[2] == ending.join("\n") + "\n" }
  }
}
