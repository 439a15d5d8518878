const rows = "900 90 10 0\n0 950 50 0\n0 0 800 200\n0 0 0 1000\n"

fn problem(text: Str) -> Text {
  _ = parse(text) catch e { return "{e}" }
  "accepted"
}

test "a file sets tables, importance and the trigger" {
  policy =
    parse("# ours\r\ntrigger 72.5\r\n\r\nimportance 12 20  # decks\ntable 12 timber-deck\n{rows}")
  expect policy.trigger == 72.5
  expect policy.weights.of(:concrete_deck) == 20
  expect policy.weights.of(:timber_deck) == 8
  expect policy.tables.keys() == [:concrete_deck, :timber_deck]
  expect policy.tables.get(:timber_deck)?.rows
    == [[900, 90, 10, 0], [0, 950, 50, 0], [0, 0, 800, 200], [0, 0, 0, 1000]]
}

test "an element's own trigger outranks the general one, whichever comes first" {
  policy = parse(each("trigger 80\ntrigger 300 55.5", "trigger Strip-Seal-Joint 55.5\ntrigger 80"))
  expect policy.trigger_for(:strip_seal_joint) == 55.5
  expect policy.trigger_for(:concrete_deck) == 80
}

test "a cost gives the prices for fair, poor and severe" {
  policy = parse("cost 12 0 20.25 1000000  # per m2\ncost open-joint 1 2 3")
  expect policy.prices == Map.of_pairs([
    (Element.concrete_deck, Prices { fair: 0, poor: 20.25, severe: 1_000_000 }),
    (Element.open_joint, Prices { fair: 1, poor: 2, severe: 3 }),
  ])
}

test "a bad cost is refused, with its line" {
  bad = each("-0.01", "1000000.01", "1.005", "1e3", "1,000", "free")
  expect problem("\ncost 12 " + each("{bad} 1 1", "1 {bad} 1", "1 1 {bad}"))
    == "line 2: {price_form}"
  expect problem(each("cost", "cost 12 1 2", "cost 12 1 2 3 4")) == "line 1: {line_forms}"
  expect problem("cost deck 1 2 3") == "line 1: no element has the code or name 'deck'"
}

test "a file may begin with a byte-order mark" { expect parse("\u{feff}trigger 55").trigger == 55 }

test "a bad row is refused, with its line" {
  expect problem("table 12\n" + rows.replace("950", "949"))
    == "line 3: the row for fair sums to 999, and must sum to 1000"
  expect problem("table 12\n" + rows.replace("0 0 800", "0 1 799"))
    == "line 4: the row for poor moves quantity to a better state"
  expect problem("table 12\n" + rows.replace("90 10 0", "90 20 -10"))
    == "line 2: the row for good has a share outside 0 to 1000"
  expect problem("table 12\n" + rows.replace("900", "0.9"))
    == "line 2: expected a table's row, which is four whole numbers"
  expect problem("table 12\n1000 0 0 0") == "line 1: a table needs four rows"
  expect problem("table 12\n{rows}0 0 0 1000").starts_with("line 6: expected table ")
}

test "nothing is set twice" {
  expect problem("table 12\n{rows}table 12\n{rows}")
    == "line 6: 12 concrete-deck already has a table"
  expect problem("importance 12 1\nimportance 12 2")
    == "line 2: 12 concrete-deck already has an importance"
  expect problem("trigger 1\ntrigger 2") == "line 2: the trigger is already set"
  expect problem("trigger 12 1\ntrigger concrete-deck 1")
    == "line 2: 12 concrete-deck already has a trigger"
}

test "settings are within their ranges" {
  expect problem(each("importance 12 1", "importance 12 1000", "trigger 0", "trigger 100"))
    == "accepted"
  expect problem("importance 12 {each("0", "1001", "1.5")}") == "line 1: {importance_form}"
  expect problem("trigger {each("-1", "100.1", "70.25")}") == "line 1: {trigger_form}"
  expect problem("trigger 12 {each("0", "100")}") == "accepted"
  expect problem("trigger 12 {each("-1", "100.1", "70.25", "low")}") == "line 1: {trigger_form}"
  expect problem("trigger 12 70 80") == "line 1: {line_forms}"
  expect problem("trigger deck 5") == "line 1: no element has the code or name 'deck'"
  expect problem("importance deck 5") == "line 1: no element has the code or name 'deck'"
}

test "no damage to a file makes the parser panic" (position: u8, insert: Text) {
  text = "trigger 70\nimportance 12 5\ntrigger 12 80\ncost 12 1 2.5 3\ntable 12\n{rows}"
  at = Int(position) % text.size
  _ = problem("{text[..at]}{insert}{text[at + 1..]}")
}
