// Turns a typed line into a command.
import ./elements
import ./entries { Amount, Entry, Figures }

pub type Command = nothing | help | quit | find(letters: Text) | enter(Entry)

// A line that is no command at all.
pub data NotUnderstood { word: Text }

pub NotUnderstood is Shown {
  fn text(self) -> Text { "'{@word}' isn't a command; type help to list them" }
}

// A command that was recognized, but has a mistake in it.
pub type Mistake = usage(Text) | not_a_quantity(Text)

pub Mistake is Shown {
  fn text(self) -> Text {
    match self {
      :usage(form) => "expected {form}"
      :not_a_quantity(word) =>
        "'{word}' isn't a quantity, which is a number with at most two decimals"
    }
  }
}

const entry_form = "ELEMENT TOTAL GOOD FAIR POOR SEVERE"

pub const help = """
    {entry_form}
                    enter an element, by its code or a few letters
    find LETTERS    look up element codes
    help, quit
    """

fn parse_amount(word: Str) -> Amount {
  // Decimals may have an exponent, but in field notes a letter among digits is a slip.
  if word.bytes.any(byte => byte.is_letter()) { fail Mistake.not_a_quantity(word) }
  Amount.read(word) else fail Mistake.not_a_quantity(word)
}

fn parse_entry(words: [Str]) -> Entry {
  [name, total, good, fair, poor, severe] = words else fail Mistake.usage(entry_form)
  element = elements.identify(name)
  entries.check(element, Figures {
    total: parse_amount(total),
    good: parse_amount(good),
    fair: parse_amount(fair),
    poor: parse_amount(poor),
    severe: parse_amount(severe),
  })
}

pub fn parse(line: Str) -> Command {
  words = line.words().list()
  match words[..] {
    [] => :nothing
    [first, ..] if first.starts_with("#") => :nothing
    ["help"] => :help
    ["quit"] => :quit
    ["find", ..] => :find(words[1..].join(" "))
    [first, ..] if words.size >= 5 or elements.named(first) is not none =>
      :enter(parse_entry(words))
    [first, ..] => fail NotUnderstood { word: first }
  }
}
