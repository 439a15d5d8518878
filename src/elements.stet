// The catalog of bridge elements, with the codes of the AASHTO element inspection manual.
//
// A `guess` takes scattered letters, so it's only for showing to the inspector. A `match` never
// guesses, so a note may be changed by it.
import extra/fuzzy

pub table Unit  | symbol: Str {
  square_meters | "m2"
  meters        | "m"
  each          | "each"
}

pub table Group | unit: Unit {
  deck          | :square_meters
  girder        | :meters
  joint         | :meters
  bearing       | :each
  railing       | :meters
}

// Reports list elements in this order.
pub table Element         | code: Int | group: Group {
  concrete_deck           | 12        | :deck
  prestressed_deck        | 13        | :deck
  prestressed_top_flange  | 15        | :deck
  concrete_top_flange     | 16        | :deck
  open_grid_steel_deck    | 28        | :deck
  filled_grid_steel_deck  | 29        | :deck
  orthotropic_steel_deck  | 30        | :deck
  timber_deck             | 31        | :deck
  concrete_slab_deck      | 38        | :deck
  timber_slab_deck        | 54        | :deck
  other_deck              | 60        | :deck
  steel_box_girder        | 102       | :girder
  prestressed_box_girder  | 104       | :girder
  concrete_box_girder     | 105       | :girder
  other_box_girder        | 106       | :girder
  steel_girder            | 107       | :girder
  prestressed_girder      | 109       | :girder
  concrete_girder         | 110       | :girder
  timber_girder           | 111       | :girder
  other_girder            | 112       | :girder
  strip_seal_joint        | 300       | :joint
  pourable_joint          | 301       | :joint
  compression_joint       | 302       | :joint
  sealed_assembly_joint   | 303       | :joint
  open_joint              | 304       | :joint
  unsealed_assembly_joint | 305       | :joint
  other_joint             | 306       | :joint
  elastomeric_bearing     | 310       | :bearing
  movable_bearing         | 311       | :bearing
  enclosed_bearing        | 312       | :bearing
  fixed_bearing           | 313       | :bearing
  pot_bearing             | 314       | :bearing
  disk_bearing            | 315       | :bearing
  other_bearing           | 316       | :bearing
  metal_railing           | 330       | :railing
  concrete_railing        | 331       | :railing
  timber_railing          | 332       | :railing
  other_railing           | 333       | :railing
  masonry_railing         | 334       | :railing
}

// The manual numbers each group in a range of its own, so a slip in either column shows.
claim every element: Element {
  match element.group {
    :deck => element.code < 100
    :girder => 100 <= element.code < 200
    :joint => 300 <= element.code < 310
    :bearing => 310 <= element.code < 320
    :railing => 330 <= element.code < 340
  }
}

pub fn Element.unit(self) -> Unit { @group.unit }

// The name is one word, so that it can stand for the code in a command.
pub fn Element.title(self) -> Text { @name.replace("_", "-") }

pub fn Element.label(self) -> Text { "{@code} {@title()}" }

// Returns the elements whose code and name have these letters in order, with the best match first.
pub fn guess_from_letters(letters: Str) -> List<Element> {
  labels = Element.all.map(element => element.label())
  best = fuzzy.query(letters.lower_ascii()).best_match_indexes(labels, labels.size)
  best.map(index => Element.all[index])
}

// A word that doesn't single out one element. `candidates` are those that it could mean.
pub data Unidentified { word: Text, candidates: List<Element> }

pub Unidentified is Shown {
  fn text(self) -> Text {
    if @candidates.is_empty() { return "no element matches '{@word}'" }
    if @candidates[..] is [only] {
      return "'{@word}' could be {only.label()}; if so, type its code or name"
    }

    listed = @candidates.first_items(4).map(element => element.label())
    unlisted = @candidates.size - listed.size
    more = if unlisted > 0 { " and {unlisted} more" } else { "" }
    "'{@word}' could be {listed.join(", ")}{more}"
  }
}

// Returns the element with exactly this code or name.
pub fn exact_match(word: Str) -> Element? {
  name = word.lower_ascii()
  Element.all.first_where(element => "{element.code}" == name or element.title() == name)
}

// Returns the elements that a word could stand for, with the best match first.
pub fn guess_from_word(word: Str) -> List<Element> {
  if not word.bytes.any(byte => byte.is_digit()) { return guess_from_letters(word) }

  // A mistyped code mustn't match a longer one, as 17 would match 107.
  if exact_match(word) is some(element) { [element] } else { [] }
}

// Returns the element that has this code or name, or whose name alone has the word unbroken. It
// never guesses, since a wrong pick would overwrite another element's note.
pub fn unambiguous_match(word: Str) -> Element {
  claim if succeeds {
    typed = word.lower_ascii()
    typed == "{result.code}"
      or typed == result.title()
      or every element: Element { element.title().contains(typed) == (element == result) }
  }

  if exact_match(word) is some(element) { return element }

  letters = word.lower_ascii()
  unbroken = Element.all.filter(element => element.title().contains(letters))
  if unbroken.size == 1 { return unbroken[0] }

  likely = guess_from_word(word).filter(element => unbroken.is_empty() or unbroken.has(element))
  fail Unidentified { word, candidates: likely }
}
