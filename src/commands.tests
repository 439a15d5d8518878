fn refusal(line: Str) -> Text {
  _ = parse(line) catch e { return "{e}" }
  "accepted"
}

test "an entry's numbers go to the states in order" {
  :enter(entry) = parse("  12\t10.50 4 3.25 2 1.25 ") else panic("that's an entry")
  expect entry.element == :concrete_deck
  expect entry.figures() == Figures { total: 10.5, good: 4, fair: 3.25, poor: 2, severe: 1.25 }
}

test "each slip in an entry has its own message" {
  expect refusal("12 100 90 10 0") == "expected ELEMENT TOTAL GOOD FAIR POOR SEVERE"
  expect refusal("12 100 90 10 0 0 0") == "expected ELEMENT TOTAL GOOD FAIR POOR SEVERE"
  expect refusal("12") == "expected ELEMENT TOTAL GOOD FAIR POOR SEVERE"
  expect refusal("17 100 90 10 0 0") == "no element matches '17'"
  expect refusal("12 100 110 -10 0 0") == "a quantity can't be negative"
  expect refusal("12 2000000000 0 0 0 0") == "a quantity can't be more than 1,000,000,000"
  expect refusal("12 0 0 0 0 0") == "the total must be more than 0"
  expect refusal("314 4 3.5 0.5 0 0")
    == "this element is counted, so its quantities must be whole numbers"
}

test "scattered letters are refused wherever an element belongs, with what they might mean" {
  expect refusal(each("silt 9 9 0 0 0", "silt 9 100% 0 0 0", "remove silt", "forecast silt"))
    == "'silt' could be 300 strip-seal-joint; if so, type its code or name"
  expect refusal("silt 9 9 0") == "expected ELEMENT TOTAL GOOD FAIR POOR SEVERE"
}

test "a line that's refused is called an entry only if it looks like one" {
  expect refusal(each("elast 8 6 1", "17 9 9", "concrete-deck")) == "expected {entry_form}"
  expect refusal("xyz 9 9 0 0 0") == "no element matches 'xyz'"
  line =
    each("elast 8 6", "xyz 9 9 0 0", "elast is worn at both ends", "spna 2 of the north approach")
  expect refusal(line) == "'{line.cut(' ').0}' isn't a command; type help to list them"
}

test "however an entry's numbers are written, it's read as an entry" {
  total = each("8.", "+8", "08", "8.000")
  zero = each("0.", ".0", "-0", "+.0")
  expect parse("elast {total} {total} {zero} {zero} {zero}") == parse("310 8 8 0 0 0")
  expect parse("elast {total} +100.% {zero}% {zero}% {zero}") == parse("310 8 8 0 0 0")
}

test "a quantity is never rounded or guessed at" {
  word = each("1O", "1e1", "9.999", "1,5", "-", ".")
  expect refusal("12 10 {word} 0 0 0")
    == "'{word}' isn't a quantity, which is a number with at most two decimals"
}

test "percentages make the same entry as the quantities that they come to" {
  expect parse("12 320 70% 25% 5% {each("0%", "0", "0.0")}") == parse("12 320 224 80 16 0")
  expect parse("elast 8 50% 25% 12.500% 12.5%") == parse("310 8 4 2 1 1")
  expect parse("330 60.5 0 0 0 100%") == parse("330 60.5 0 0 0 60.5")
  expect help.contains("\nELEMENT TOTAL GOOD% FAIR% POOR% SEVERE%\n")
}

test "percentages don't mix with any quantity but 0" {
  expect refusal("12 100 {each("70% 30 0 0", "70 30% 0% 0%", "100 0 0 0%", "100% 0 0 0.01")}")
    == "give all four states as percentages, or none; only a 0 may go without its %"
}

test "a percentage is never rounded or guessed at" {
  word = each("%", "5%%", "%5", "5%5", "0.005%", "1e1%", "1O%", "1,5%", "-%", "x")
  expect refusal("12 10 95% {word} 0 0")
    == "'{word}' isn't a percentage; percentages are like 12.5%, with at most two decimals"
}

test "each slip in an entry of percentages has its own message" {
  expect refusal("12 100% 70% 30% 0% 0%").starts_with("'100%' isn't a quantity")
  expect refusal("12 100 100.01% 0 0 0") == "percentages are from 0 to 100"
  expect refusal("12 100 0% 0 0 0") == "the percentages sum to 0, which is 100 short of 100"
  expect refusal(each("elast 8 70% 30%", "elast 70% 25% 5% 0%", "12 9 70 % 30% 0 0"))
    == "expected ELEMENT TOTAL GOOD FAIR POOR SEVERE"
}

test "any element's percentages can be typed" (element: Element, total: u16, cuts: [u16; 3]) {
  ends = [0] + cuts.map(cut => Int(cut) % 10_001).sorted() + [10_000]
  given = List.filled_by(4, at => Amount.units(ends[at + 1] - ends[at]))
  amount = Amount.units((Int(total) + 1) * if element.group == :bearing { 100 } else { 1 })
  zero = each("0", "0%")
  words = given.map(share => if share == 0 { Text(zero) } else { "{entries.short(share)}%" })
  figures = Figures {
    total: amount,
    good: given[0],
    fair: given[1],
    poor: given[2],
    severe: given[3],
  }

  expect parse("{each("{element.code}", element.title())} {amount} {words.join(" ")}")
    == :enter(percentages.check(element, figures))
}

test "a command may be in either case, and a span's name keeps its own" {
  expect parse("Span North  End") == :span("North End")
  expect parse("ROLLUP") == :rollup(none)
}

test "a known command with the wrong words after it says what it takes" {
  expect refusal(each("rollup 1", "rollup span 1")) == "expected rollup, or rollup YYYY-MM-DD"
  expect refusal("history 3") == "expected nothing after history"
  expect refusal(each("quit now", "quit # done")) == "expected nothing after quit"
  expect refusal("remove") == "expected remove ELEMENT"
  expect refusal("forecast 12 30") == "expected forecast, or forecast ELEMENT"
}

test "a forecast looks from 1 to 1000 years ahead" {
  expect parse("years 1") == :years(1)
  expect parse("years 1000") == :years(1000)
  expect refusal(each("years 0", "years 1001", "years 2.5", "years", "years 1 2"))
    == "expected years N, with N from 1 to 1000"
}

test "a plan has no limit, or a whole yearly budget of up to a trillion" {
  expect parse("Plan") == :plan(none)
  expect parse("plan 0") == :plan(0)
  expect parse("plan 1000000000000") == :plan(1_000_000_000_000)
  bad = each("-1", "10.5", "10.0", "1e3", "5,000", "1000000000001", "9".repeat(30), "all", "5 5")
  expect refusal("plan {bad}") == "expected {plan_form}"
  expect help.contains("\nplan  ") and help.contains("\nplan BUDGET  ")
}

test "no line makes the parser panic" (line: Text) { _ = refusal(line) }
