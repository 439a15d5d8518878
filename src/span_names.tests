import ./commands

// Each of these reads differently from every other.
const name_words: List<Text> = ["0", "1", "10", "101", "11", "1.5", "1.05", "1a", "pier", "été"]

type Gap = space | no_break_space | two_spaces
data Style { zeros: u8, is_capital: Bool, is_marked: Bool, gap: Gap }
data Written { word: u8, style: Style }
type Name = List<Written> where 1 <= it.size <= 2

fn meaning(name: Name) -> List<Text> {
  name.map(each => name_words[Int(each.word) % name_words.size])
}

fn typed(name: Name) -> Text {
  var line = "span "
  for at, word in meaning(name) {
    style = name[at].style
    if word.to_int() is not none { line += "0".repeat(Int(style.zeros % 3)) }
    line += if style.is_capital { unicode.upper(word) } else { word }
    if style.is_marked { line += "\u{200b}" }
    line += match style.gap {
      :space => " "
      :no_break_space => "\u{a0}"
      :two_spaces => " \u{2009}"
    }
  }

  :span(span) = commands.parse(line) else panic("that's a span")
  span
}

test "two names are one span exactly when they read the same" (
  name: Name,
  other: Name,
  style: Style,
) {
  var others: List<Name> = [other]
  for word in 0..name_words.size {
    var similar = name.map(each => Written { ..each, style })
    similar[0].word = u8(word)
    others.push(similar)
  }

  for each in others {
    expected = if meaning(each) == meaning(name) { typed(name) } else { typed(each) }
    expect spelling(typed(each), [typed(name)]) == expected
  }
}
