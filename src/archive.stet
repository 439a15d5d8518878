// A bridge's saved sessions: a folder with a file such as 2027-01-07.json for each day on which the
// notes changed. Each file holds all of the notes as they stood at the end of that day.
import io
import json { Json }
import time { Date }
import ./notes { Note, Notes }
import ./span_names

pub data Archive { folder: Path }

data SessionFile { notes: List<Note> }
SessionFile is Json { is_saved = true }

pub data Damaged { date: Date, reason: Text }

pub Damaged is Shown {
  fn text(self) -> Text { "the session file {@date}.json is damaged: {@reason}" }
}

pub data Superseded { latest: Date }

pub Superseded is Shown {
  fn text(self) -> Text {
    "this session can't be changed, as there's a later one, of {@latest}"
  }
}

fn Archive.file(self, date: Date) -> Path { "{@folder}/{date}.json" }

// Returns the dates of the sessions, oldest first.
pub fn Archive.dates(self) -> List<Date> {
  claim if succeeds { result.is_sorted() }

  names = io.list_names(@folder) catch io.Error { reason: :missing, .. } { return [] }
  names.filter_map(name => Date.parse(try name.strip_suffix(".json"))).sorted()
}

// Returns the date of the last session on or before this one.
pub fn Archive.latest(self, date: Date) -> Date? {
  claim if succeeds {
    any Archive.dates returned dates {
      match result {
        some(found) =>
          dates.has(found) and found <= date and dates.all(each => each <= found or each > date)
        none => dates.all(each => each > date)
      }
    }
  }

  @dates().last_where(each => each <= date)
}

pub fn Archive.load(self, date: Date) -> Notes {
  claim if succeeds { result.all.all(note => note.entered <= date) }

  contents = io.read(@file(date))
  saved = json.decode_saved<SessionFile>(contents) catch e { fail Damaged { date, reason: "{e}" } }
  notes = Notes.of(saved.notes)
    else fail Damaged { date, reason: "an element of a span has two notes" }
  spans = notes.spans()
  if not spans.all(name => span_names.is_well_formed(name)) {
    fail Damaged { date, reason: "a span's name isn't printable words with single spaces between" }
  }

  if not span_names.have_one_spelling_each(spans) {
    fail Damaged { date, reason: "a span's name is spelled in two ways" }
  }

  if notes.all.any(note => note.entered > date) {
    fail Damaged { date, reason: "a note is dated after the session" }
  }

  notes
}

// Returns the notes as they stood on this date.
pub fn Archive.recall(self, date: Date) -> Notes { @load(@latest(date) else return Notes.new()) }

fn Archive.save(self, date: Date, notes: Notes) {
  claim if succeeds { io.save returned _ }
  claim before io.save(path, _, _) { Archive.file(_, date) returned path }
  claim never uses files except [io.save]

  io.save(@file(date), json.pretty(json.encode(SessionFile { notes: notes.all })) + "\n")
}

// Changes the latest notes, and saves them as this date's session. Other runs wait meanwhile.
// Returns what `apply` returned.
pub fn Archive.change<T, E>(self, date: Date, apply: fn(edit Notes) -> T fails E) -> T {
  claim if succeeds { Archive.save returned _ }
  claim never uses files except [files.read, io.make_folders, io.lock, Archive.save]

  // A session that has a later one is never written again.
  claim before Archive.save(_, saved, _) {
    saved == date and after io.lock returned _ {
      any Archive.dates returned dates { dates.all(each => each <= saved) }
    }
  }

  // Nothing is saved unless the earlier notes could be read, with other runs locked out.
  claim before Archive.save(_, saved, _) {
    io.lock returned _ and after io.lock returned _ { Archive.recall(_, saved) returned _ }
  }

  claim before Archive.save(_, _, _) { Archive.load never failed }

  io.make_folders(@folder)
  _lock = io.lock("{@folder}/")
  if @dates().last() is some(latest) and latest > date { fail Superseded { latest } }

  var notes = @recall(date)
  outcome = apply(edit notes)
  @save(date, notes)
  outcome
}
