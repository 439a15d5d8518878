# Reviews

## 2027-01-07, after percentages were added (3fd93a0)
**No bug found.** All of this was tried on the built program.

- Percentages: about 40 odd or edge forms, and 4000 generated entries against an exact model, with many ties
  and totals up to the largest. All were accepted, refused and split as the ticket and NOTES.md say.
- Plans: 300 generated bridges and owner's files, with notes of different ages, against a model in exact
  fractions. Every repair, Due, Health, cost and waiting note matched.
- At a real terminal: the color after each key, Tab, Up, the menu, and pastes with and without bracketing.
- Saved sessions that were cut short, empty, other JSON, replaced during a run or behind a link, and one
  bridge's folder inside another's. Six runs at once, a kill while saving, and the output piped back in.
  No confirmed note was lost, and what couldn't be read was refused.
- Odd span names, dates and time zones, ordinary words in place of an element, and a bridge of 2200 spans.

### For the owner to decide
Each of these follows the written rules, but could hurt a user. The worst is first.

1. **A small part can hide a failed deck in the index.** With `12 5000 0 0 0 100%` on span 1 and
   `31 20 100% 0 0 0` on span 2, the bridge scores 50.0, though 99.6% of its deck is severe. Should the
   types of one group be weighted by size?
2. **Damage that's given as a percentage can round to none.** `310 4 88% 0 0 12%` enters all 4 bearings as
   good, and the 12% severe isn't saved. The confirmation shows the quantities, but doesn't point out the
   loss. Should it warn when a state above 0% gets nothing?
3. **Cheap repairs can keep an important one waiting.** On the sample bridge, entered and planned in 2026,
   `years 100` and `plan 300` repair one joint nine times, and never a deck or a girder. They're listed as
   waiting. Should money be held back for the most important note?
4. **A point between thousands is read as a decimal point.** `12 1.500 100% 0 0 0` enters 1.5 m2. With
   percentages, no sum checks the total any more. Should a third decimal be refused even if it's 0? That
   would refuse `12.500%` too, as the ticket's "at most two decimals" could be read to ask.
5. **Punctuation makes another span.** Entering the deck under `span 1` and again under `Span 1:` counts it
   twice in the rollup. The only sign is "Span 1: has no notes yet." Should a final `:` be ignored?
6. **A word that isn't an element can still pick one,** if its letters fit just one name. `ties 10 10 0 0 0`
   enters 54 timber-slab-deck, and `silt` stands for 300 strip-seal-joint, replacing any note on it. The
   confirmation shows that. Should scattered letters need Tab?
7. **`trigger 12` with its health forgotten sets the general trigger to 12,** if the file has no other. The
   sample's decks then don't fall below it by 2056. Should a whole number that's also a deck's code be queried?
8. **Piping in a very large bridge is slow.** 1000 entries took 3 s, 4000 took 38 s, and 11000, on 2200 spans,
   over 3 minutes. Only the longest causeways have that many, and on that bridge one more entry, a rollup,
   a forecast or a 30-year plan takes 0.2 s or less. Do such bridges need to be entered in one run?
