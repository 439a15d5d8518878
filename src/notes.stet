// A bridge's notes: at most one entry for each element of each span.
import time { Date }
import ./elements { Element }
import ./entries { Entry }
import ./health { Part }
import ./states { States }

pub data Note { span: Text, entered: Date, entry: Entry }

pub fn Note.is_about(self, span: Str, element: Element) -> Bool {
  @span == span and @entry.element == element
}

// As in "Span 1: 12 concrete-deck".
pub fn Note.label(self) -> Text { "Span {@span}: {@entry.element.label()}" }

pub fn Note.part(self) -> Part { Part { element: @entry.element, states: States.of(@entry) } }

// Whether no two of these notes are about the same element of the same span.
pub spec fn is_one_each(all: [Note]) -> Bool {
  all.all_distinct(note => (note.span, note.entry.element))
}

pub type Notes { pub readonly all: List<Note> = [] }
  claim is_one_each(@all)

pub fn Notes.new() -> Notes { Notes {} }

// Returns none if two of the notes are about the same element of the same span.
pub fn Notes.of(take all: List<Note>) -> Notes? {
  claim (result is not none) == is_one_each(old all)
  claim if result is some(notes) { notes.all == old all }

  subjects = Set.of(all.map(note => (note.span, note.entry.element)))
  if subjects.size == all.size { Notes { all } } else { none }
}

pub fn Notes.find(self, span: Str, element: Element) -> Note? {
  claim if result is some(found) { @all.has(found) and found.is_about(span, element) }
  claim every note in @all {
    if note.is_about(span, element) { result == note }
  }

  @all.first_where(note => note.is_about(span, element))
}

// Adds a note, in place of any earlier one about that element of that span.
pub fn Notes.record(edit self, note: Note) {
  claim @all.has(note)
  claim every other in old @all {
    other.is_about(note.span, note.entry.element) or @all.has(other)
  }

  claim every kept in @all { kept == note or (old @all).has(kept) }

  if @all.find_where(each => each.is_about(note.span, note.entry.element)) is some(at) {
    @all[at] = note
  } else {
    @all.push(note)
  }
}

pub data NoSuchNote { span: Text, element: Element }

pub NoSuchNote is Shown {
  fn text(self) -> Text { "span {@span} has no note on {@element.label()}" }
}

pub fn Notes.remove(edit self, span: Str, element: Element) {
  claim not @all.any(note => note.is_about(span, element))
  claim every other in old @all { other.is_about(span, element) or @all.has(other) }
  claim every kept in @all { (old @all).has(kept) }
  claim succeeds == (old @all).any(note => note.is_about(span, element))

  if @find(span, element) is none { fail NoSuchNote { span, element } }
  @all.retain(note => not note.is_about(span, element))
}

// Numbered spans come first, in order, and then the others in the order of their notes.
pub fn Notes.spans(self) -> List<Text> {
  claim every note in @all { result.has(note.span) }
  claim every name in result { @all.any(note => note.span == name) }
  claim result.all_distinct(name => name)

  names = Set.of(@all.map(note => note.span)).keys()
  names.sorted_by(name => name.to_int() else Int.max_value())
}

// Returns a span's notes in order of element code.
pub fn Notes.of_span(self, span: Str) -> List<Note> {
  claim is_permutation(result, @all.filter(note => note.span == span))

  @all.filter(note => note.span == span).sorted_by(note => note.entry.element.code)
}

// Returns the notes by span and then by code, as a rollup lists them.
pub fn Notes.in_order(self) -> List<Note> { @spans().flat_map(span => @of_span(span)) }
