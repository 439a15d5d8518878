# Reviews

## 2027-01-07, after percentages were added (3fd93a0)
**No bug found.** All of this was tried on the built program.

- Percentages: about 40 odd or edge forms, and 4000 generated entries against an exact model, with many ties
  and totals up to the largest. All were accepted, refused and split as the ticket and NOTES.md say.
- Plans: 300 generated bridges and owner's files, with notes of different ages, against a model in exact
  fractions. Every repair, Due, Health, cost and waiting note matched.
- At a real terminal: the color after each key, Tab, Up, the menu, and pastes with and without bracketing.
- Saved sessions that were cut short, empty, other JSON, replaced during a run or behind a link, and one
  bridge's folder inside another's. Six runs at once, a kill while saving, and the output piped back in.
  No confirmed note was lost, and what couldn't be read was refused.
- Odd span names, dates and time zones, ordinary words in place of an element, and a bridge of 2200 spans.

### For the owner to decide
Each of these follows the written rules, but could hurt a user. The worst is first.

1. **A small part can hide a failed deck in the index.** With `12 5000 0 0 0 100%` on span 1 and
   `31 20 100% 0 0 0` on span 2, the bridge scores 50.0, though 99.6% of its deck is severe. Should the
   types of one group be weighted by size?
2. **Damage that's given as a percentage can round to none.** `310 4 88% 0 0 12%` enters all 4 bearings as
   good, and the 12% severe isn't saved. The confirmation shows the quantities, but doesn't point out the
   loss. Should it warn when a state above 0% gets nothing?
3. **Cheap repairs can keep an important one waiting.** On the sample bridge, entered and planned in 2026,
   `years 100` and `plan 300` repair one joint nine times, and never a deck or a girder. They're listed as
   waiting. Should money be held back for the most important note?
4. **A point between thousands is read as a decimal point.** `12 1.500 100% 0 0 0` enters 1.5 m2. With
   percentages, no sum checks the total any more. Should a third decimal be refused even if it's 0? That
   would refuse `12.500%` too, as the ticket's "at most two decimals" could be read to ask.
5. **Punctuation makes another span.** Entering the deck under `span 1` and again under `Span 1:` counts it
   twice in the rollup. The only sign is "Span 1: has no notes yet." Should a final `:` be ignored?
6. **A word that isn't an element can still pick one,** if its letters fit just one name. `ties 10 10 0 0 0`
   enters 54 timber-slab-deck, and `silt` stands for 300 strip-seal-joint, replacing any note on it. The
   confirmation shows that. Should scattered letters need Tab?
7. **`trigger 12` with its health forgotten sets the general trigger to 12,** if the file has no other. The
   sample's decks then don't fall below it by 2056. Should a whole number that's also a deck's code be queried?
8. **Piping in a very large bridge is slow.** 1000 entries took 3 s, 4000 took 38 s, and 11000, on 2200 spans,
   over 3 minutes. Only the longest causeways have that many, and on that bridge one more entry, a rollup,
   a forecast or a 30-year plan takes 0.2 s or less. Do such bridges need to be entered in one run?

## 2027-01-07, a second look, where the review above didn't (ca19c85)
**One bug found.** All of this was tried on the built program.

- Rollups and forecasts: 400 generated bridges, with notes of different ages, extreme tables and triggers of
  their own, against a model in exact fractions. Every quantity, health and repair line matched.
- 3000 runs with garbled notes or owner's files. None panicked, or left a session that wouldn't open.
- About 2000 odd span names, saved by the first version (7e0cf91). Each could still be chosen and emptied.
- At a terminal: pastes of 1000 entries and of spreadsheet cells, typing in the menu, tiny windows, signals,
  a closed terminal and redirected output. Ctrl-C during a paste lost no confirmed note.
- Odd folder names, an owner's file that's linked, piped or not UTF-8, a save that fails part way, a history
  of 100 sessions, and one folder used from two time zones.

### Bug: with no `--date`, the newest session is silently left out if it's dated after today
It happens when the folder is written in one time zone and read in another, as on a machine that keeps UTC.
At 15:28 UTC on 2027-01-07, which was January 8 in Sydney:

    tmp/main b --date 2020-05-04 < example/notes.txt
    printf 'span 1\n12 320.5 0 0 0 100%%\n' | TZ=Australia/Sydney tmp/main b
    printf 'rollup\nforecast\n' | TZ=UTC tmp/main b --owner example/owner.txt

To see it at any hour, use `TZ=EAST-14` and then `TZ=WEST12`.

- **The right answer** is an index of 78.9, with span 1's deck "already below" its trigger, or else a refusal
  or a warning that names the later session. Rule 6 in NOTES.md says that the next session starts from an
  accepted note, and nobody asked for an earlier day's notes.
- **The program** gives 91.8, says that the wholly severe deck "falls below the repair trigger of 70.0 in
  2034", and exits with 0. The only sign is that it names 2020-05-04 as the session that it starts from.
- If the Sydney session is the only one, it says "the first for this bridge", and `rollup`, `forecast` and
  `plan` each say "There are no notes yet." `--date 2027-01-08` is refused as the future.
- Nothing is lost on disk, and it ends when the reader's date catches up. Meanwhile `history` lists the
  later session, and an entry is refused because of it.

### For the owner to decide
None of these breaks a written rule, but each could hurt a user. The worst is first.

1. **A second entry in one run replaces the first, and the run exits with 0.** A span's two railings, entered
   as `330 60 0 0 0 60` and `330 60 60 0 0 0`, come to 60 m, all good. With `# span 2` for `span 2` in the
   sample notes, four of span 1's notes are overwritten. The only sign is a "was" line. Should piped input
   be refused when it replaces a note that it has just entered?
2. **An entry on a `span` line isn't entered.** `span 1 12 320 280 35 5 0`, as from a sheet with a span
   column, is taken for a span's name. A whole file of those saves nothing, and exits with 0. Should a name
   that ends in an entry be refused?
3. **A remark can be taken for a command.** `Quit early, rain` ends a piped run with 0, and later entries are
   dropped without a word. `remove silt` removes the strip seal joint, and doesn't show the quantities that
   it had. Should `quit` refuse further words, as `history` does, and `remove` show what it removed?
4. **`rc-deck`, a usual name for a reinforced concrete deck, enters 30 orthotropic-steel-deck.** That's the
   earlier review's point 6, but with a word that an inspector would really type.
5. **Forgetting `--date` once locks out the real date.** After one entry today, `--date 2026-10-05` takes no
   entries, even if that note is removed. Today's file has to be deleted by hand, which README.md doesn't
   say. Should the refusal say so?
6. **With `--owner` twice, the first file is silently ignored.** With `trigger 70` in the first and the tables
   in the second, the sample's span 2 deck, entered in 2020, is due in 2033 and not 2027. Should that be refused?
7. **A paste that stops doesn't say that it stopped.** After a `remove` of a note that isn't there, the message
   is only "Not done: span 1 has no note on 107 steel-girder". Should it say that the later lines were dropped?
