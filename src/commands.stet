// Turns a typed line into a command.

pub type Command = nothing | help | quit | find(letters: Text)

// A line that is no command at all.
pub data NotUnderstood { word: Text }

pub NotUnderstood is Shown {
  fn text(self) -> Text { "'{@word}' isn't a command; type help to list them" }
}

pub const help = """
    find LETTERS    look up element codes
    help, quit
    """

pub fn parse(line: Str) -> Command {
  words = line.words().list()
  match words[..] {
    [] => :nothing
    [first, ..] if first.starts_with("#") => :nothing
    ["help"] => :help
    ["quit"] => :quit
    ["find", ..] => :find(words[1..].join(" "))
    [first, ..] => fail NotUnderstood { word: first }
  }
}
