// The rules for a span's name: what it may hold, and when two names are the same span. `saved` is
// always the names of the spans that have notes.
import unicode

pub type BadName = unprintable | has_comment | has_entry

pub BadName is Shown {
  fn text(self) -> Text {
    match self {
      :unprintable => "a span's name must be printable UTF-8"
      :has_comment => "a new span's name can't have a #; put a comment on a line of its own"
      :has_entry => "a new span's name can't have five words that begin with a digit; put an entry or a comment on a line of its own"
    }
  }
}

// Whether this is printable words, with one space between each and the next. Every name has to be,
// whether it's typed or saved.
pub fn is_well_formed(name: Str) -> Bool {
  // U+FFFD stands for bytes that weren't UTF-8, so two different names could come out the same.
  name.char_list().all(char => not char.is_unsafe_to_print() and Int(char) != 0xfffd)
    and name.split(' ').all(word => not word.is_empty())
}

// Returns the name that the words after `span` make.
pub fn parse(words: [Str]) -> Text {
  name = words.join(" ")
  if not is_well_formed(name) { fail BadName.unprintable }
  name
}

fn without_leading_zeros(word: Str) -> Text {
  if word.parse_digits(10) is some(number) { "{number}" } else { word }
}

// Returns a key that's the same for names that read the same, such as "Pier 01" and "pier 1".
fn reading(name: Str) -> Text {
  visible = name.char_list().filter(char => not unicode.is_default_ignorable(char))
  key = unicode.name_key(visible.map(char => "{char}").join(""))
  unicode.words(key).map(word => without_leading_zeros(word)).join(" ")
}

// Returns the name as it's already saved, so that a span isn't counted twice.
pub fn spelling(name: Str, saved: [Text]) -> Text {
  // Saved notes may have both "1" and "01", and each has to stay within reach.
  key = unicode.name_key(name)
  if saved.first_where(each => unicode.name_key(each) == key) is some(found) { return found }

  read_as = reading(name)
  saved.first_where(each => reading(each) == read_as) else name
}

// If a span were both "North" and "north", its notes could be counted twice.
pub fn have_one_spelling_each(saved: [Text]) -> Bool {
  Set.of(saved.map(name => unicode.name_key(name))).size == saved.size
}

// Whether five or more of a name's words begin with a digit, as an entry's total and states do.
fn could_hold_entry(name: Str) -> Bool {
  reading(name).words().list().count(word => word[0].is_digit()) >= 5
}

// Returns the span that a typed name chooses, which is a saved one or else a new one.
pub fn choose(name: Str, saved: [Text]) -> Text {
  span = spelling(name, saved)
  if saved.has(span) { return span }

  // An entry in a name would be lost, and a comment would make another span of the same one. Saved
  // spans such as "Pier # 3" have to stay within reach, so this can't be part of `is_well_formed`.
  if could_hold_entry(span) { fail BadName.has_entry }
  if span.has('#') { fail BadName.has_comment }
  span
}
