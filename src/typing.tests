test "an entry is marked as soon as it can't come out right" {
  expect judge(each("", "12", "12 100", "12 100 9", "12 100 90 10", "find steel box")) == :undecided
  expect judge(each("12 100 101", "12 100 9x", "17 100 90 1", "12 100 90 9 0 0", "12 1 1 0 0 0 0"))
    == :has_slip
  expect judge("12 100 90 10 0 0") == :adds_up
}

test "a fraction of a bearing is marked once it's typed" {
  expect judge(each("310 8 6.5 ", "310 8.5 ", "elast 8 1 0.5 ", "310 8.555 ")) == :has_slip
  expect judge(each("310 8 ", "310 8.0 ", "310 8 6.", "12 8.5 ", "12 8 6.5 ")) == :undecided
}

test "a total that's still being typed, or a command of two words, isn't marked" {
  expect judge(each("12 0", "12 0.", "12 0.0", " 12 0", "310 ")) == :undecided
  expect judge(each("span 2 ", "years 5 ", "remove 310 ", "forecast 12 ", "find 8.5 ", "# 8.5 "))
    == :undecided
  expect judge(each("plan ", "plan 5000", "plan 5000 ")) == :undecided
}

// Small quantities, so that the states often come to just under or over the total.
type Halves = Int where -1 <= it <= 12
type States = List<Halves> where it.size <= 4

test "after each space, an entry is marked exactly if nothing more could make it right" (
  element: elements.Element,
  total: Halves,
  states: States,
) {
  for typed in 0..=states.size {
    figures = [total] + states[..typed]
    line =
      "{element.code} " + figures.map(halves => "{entries.Amount.units(halves * 50)} ").join("")

    rest = total - states[..typed].sum()
    can_be_right = total > 0
      and figures.all(halves => halves >= 0 and (element.group != :bearing or halves % 2 == 0))
      and if typed == 4 { rest == 0 } else { rest >= 0 }
    expect (judge(line) == :has_slip) == not can_be_right
  }
}

test "percentages are marked as soon as they can't come out right" {
  expect judge(each("12 9 70%", "12 9 70% 30% ", "12 9 0 0% 0 ", "310 8 12.5% ")) == :undecided
  expect judge(each("12 9 101%", "12 9 70% 31", "12 9 70% 30 ", "12 9 5 5%", "12 9 70% 20% 5% 0"))
    == :has_slip
  expect judge(each("12 9% ", "12 9 0.005%", "12 9 70 %", "12 9 70%%", "310 7.5 70%")) == :has_slip
  expect judge(each("12 9 70% 25% 5% 0", "elast 8 50% 25% 12.5% 12.5%")) == :adds_up
}

test "a number isn't marked while a % after it would do" {
  expect judge(each("12 9 10", "elast 8 50", "310 8 6.5", "12 9 70% 2", "12 9 70% 0 0 30"))
    == :undecided
  expect judge(each("12 9 101", "12 9 1 10", "310 8.5 50", "12 9 9.999")) == :has_slip
}

// In eighths of 100%, so that they often come to just under or over it.
type Eighths = Int where -1 <= it <= 9
data TypedState { eighths: Eighths, has_sign: Bool }
type TypedStates = List<TypedState> where 1 <= it.size <= 4

test "after each space, percentages are red exactly if nothing more could make them right" (
  element: elements.Element,
  total: Halves,
  states: TypedStates,
) {
  for count in 1..=states.size {
    typed = states[..count]
    if not typed.any(state => state.has_sign) { continue }

    words = typed.map(state => {
      "{entries.Amount.units(state.eighths * 1250)}{if state.has_sign { "%" } else { "" }} "
    })

    line = "{element.code} {entries.Amount.units(total * 50)} " + words.join("")

    rest = 8 - typed.sum(state => Int(state.eighths))
    can_be_right = total > 0
      and (element.group != :bearing or total % 2 == 0)
      and typed.all(state => state.eighths == 0 or state.eighths > 0 and state.has_sign)
      and if count == 4 { rest == 0 } else { rest >= 0 }
    expect judge(line)
      == if not can_be_right { :has_slip } else if count == 4 { :adds_up } else { :undecided }
  }
}

test "a slip is red, a sound entry green, and an unfinished one plain" {
  expect highlight("12 9 10 ").map(range => (range.start, range.end, range.style.color))
    == [(0, 8, :red)]
  expect highlight("12 9 9 0 0 0").map(range => range.style.color) == [:green]
  expect highlight(each("12 9 9 0 0", "12 9 8 0 0")).is_empty()
}

test "a paste is refused whole if any line has a slip" {
  expect validate("span 1\n12 9 9 0 0 0\n") == :valid
  expect validate("span 1\n12 9 8 0 0 0")
    == :invalid("line 2: the states sum to 8, which is 1 short of the total 9")
}

test "elements are offered only where one belongs" {
  expect complete("remove elastom")
    == ui.Completions { start: 7, candidates: ["elastomeric-bearing"] }
  expect complete(each("elastom", "forecast elastom", "find elastom")).candidates
    == ["elastomeric-bearing"]
  expect complete(each("span e", "12 100 ")).candidates == []
}

test "elements are offered after a command in either case" {
  expect complete(each("REMOVE elastom", "Forecast elastom", "Find elastom")).candidates
    == ["elastomeric-bearing"]
}

test "Tab doesn't turn a mistyped code into another element" {
  expect complete(each("17", "19", "remove 17")).candidates == []
  expect complete("12").candidates == ["concrete-deck"]
}

test "Tab offers the element that a word means, and settles on no other than its refusal names" (
  element: elements.Element,
  picks: [u8; 6],
  is_code: Bool,
) {
  source = if is_code { "{element.code}" } else { element.label().replace(" ", "") }
  positions = Set.of(picks[..each(3, 6)].map(pick => Int(pick) % source.size)).keys().sorted()
  word = positions.map(at => Text(source[at..at + 1])).join("")

  offered = complete(each("", "remove ", "forecast ") + word).candidates
  meant = elements.unambiguous_match(word) catch e {
    expect (offered.size == 1) == (e.candidates.size == 1)
    if offered.size == 1 { expect offered[0] == e.candidates[0].title() }
    return
  }

  expect offered.has(meant.title())
}

test "a recalled note reads back as the same entry" (element: elements.Element, states: [u16; 4]) {
  scale = if element.unit() == :each { 100 } else { 1 }
  amounts = states.map(each => entries.Amount.units((Int(each) + 1) * scale))
  entry = entries.check(element, entries.Figures {
    total: amounts.sum(),
    good: amounts[0],
    fair: amounts[1],
    poor: amounts[2],
    severe: amounts[3],
  })

  expect commands.parse(line_for(entry)) == :enter(entry)
}

test "no half-typed line makes the editor panic" (line: Text) {
  _ = highlight(line)
  _ = complete(line)
  _ = validate(line)
}
