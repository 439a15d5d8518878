# Notes

## Open questions
None.

## Rules that must always hold
1. An entry is accepted only if its four state quantities are non-negative and sum exactly to its total.
2. With a total that the element may have, any four percentages that make 100 are accepted, and a state
   that's given as 0% gets nothing.
3. A word picks an element only if it's that element's code, or all or an unbroken part of its name.
4. A span has at most one note on each element, and a piped entry never replaces one that the same run entered.
5. An accepted note is never lost. Every session that the program has saved still opens, with every note within
   reach, past sessions stay as they were, and a run with no `--date` starts from the newest.
6. A transition table is accepted only if each row sums to exactly 1000 and moves nothing to a better state.
7. Each forecast year follows from the one before by that element's own table. Entering or removing one note
   may change which years are shown, but never another note's quantities in any year, or its repair year.
8. Every note keeps its total exactly as it's aged, forecast or planned for, both as computed and as printed.
9. The health index lies between 0 and 100. It never rises from one year to the next, except in a plan's year
   with a repair.
10. A note's repair year is the first year, from its own, in which its printed health is below its trigger,
    which is its element's own or else the general one. A plan with no limit first repairs a note that has a
    cost in that year, or in the plan's first year if that's later.
11. By the end of any year, a plan has spent no more than its budgets so far, and no note is left waiting
    that the remaining money would cover. A plan saves nothing, and changes no forecast.

## Other rules
Entries:
- The elements are a built-in list of AASHTO deck, girder, joint, bearing and railing codes.
- A word that's refused as an element is shown with the names that have it unbroken, or else with those that
  have its letters in order. A word with a digit has to be a whole code, except in `find`.
- Quantities have at most two decimals, and one that's typed is never rounded. A percentage or a price is read
  in the same way, so `12.500%` is 12.5%, and `1e1%` and `1e3` are refused. Any zero, such as `0.0`, may stand
  for 0%.
- With percentages, each state's share is rounded down to a hundredth or a whole bearing. What's left goes,
  one each, to the states that lost the most. In a tie it goes to the worse state, so as not to hide damage.
- An entry that replaces a note shows what it was.

Spans:
- Span names ignore case, the kind of space, invisible characters and a whole number's leading zeros. If a
  saved session already has both `1` and `01`, they stay two spans until one's notes are removed.
- A new span's name is refused if it has a `#` anywhere, or five words that begin with a digit from 0 to 9. Any
  kind of space ends such a word, and invisible characters are ignored. A span that's saved under such a name can
  be chosen and changed. If its last note is removed, it takes entries for as long as it stays chosen.
- Numbered spans are listed first, in order. A span exists while it has a note.

Reading lines:
- Input is piped unless it comes from a terminal, so a paste or a dumb terminal can replace its own entries.
- In piped input and the owner's file, CR, LF and CR LF each end one line, also for line numbers.
- In piped input, an element with five numbers that fail the entry's check keeps the span chosen, as with `110%`
  or a mix of percentages and quantities. `99.995%`, or a total with a `%`, counts as a line that can't be read.
- `quit` and `history` are refused with any further words, even a comment. `help` ignores them.
- At the prompt, a total or a state that can never be accepted is red by the space after it. Until then
  a state isn't red if a `%` after it would do, as with the 50 in `elast 8 50`.
- At a terminal, a paste stops at the first line that can't be done, or whose menu is closed with no choice.

Sessions:
- A session's day is in local time. Only the latest session can be changed, an earlier `--date` shows the notes
  as they stood then, and a future `--date` is refused.
- A run that goes on past midnight keeps the date on which it began, and still can't change a session that was
  after today then.
- A saved session is refused as damaged, and never replaced, if an entry in it wouldn't be accepted, an
  element of a span has two notes, a note is dated after the session, or a span's name couldn't be typed
  or is also there in another case.
- Past sessions are totaled with the importance that's given now.

Health and forecasts:
- Health is rounded to the nearest tenth. A note that's exactly at its trigger isn't below it.
- An element has at most one cost and one trigger of its own.
- A forecast ends 30 years after the latest session's year, unless `years` sets 1 to 1000 for this run.
- A forecast gives expected values, so it may show a fraction of a bearing.
- Only calendar years count toward a note's wear, so December 31 to January 1 is one year.
- `forecast` starts in the latest session's year, and ends by counting any notes from an earlier year.
  `forecast ELEMENT` starts in its note's year, and has the note's date in its heading.
- Both forecasts give their repair lines in order of span and then code. A note "is already below" its trigger
  if it was as entered. Otherwise it "fell below" in a year before the latest session's, and "falls below" in
  that year or a later one.
- A forecast or a plan is refused if any element in it has no table, even one that has no cost.

Plans:
- A plan is refused if none of the bridge's elements has a cost, but a missing table is reported first.
- A repair that costs 0 is made even with no money.
- A plan's index is shown for its first year, every fifth after it, and its last. Notes that still wait at
  the end are listed in the order in which they were tried in the last year.
