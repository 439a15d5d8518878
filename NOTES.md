# Notes

## Open questions
None.

## Rules that must always hold
1. An entry is accepted only if its four state quantities are non-negative and sum exactly to its total.
2. A transition table is accepted only if each row sums to exactly 1000 and moves nothing to a better state.
3. Every forecast year preserves each element's total quantity exactly, as computed and as printed. So
   does aging a note.
4. The health index lies between 0 and 100, and never rises from one forecast year to the next.
5. A note's repair year is the first year, from its own, in which its printed health is below its trigger,
   which is its element's own or else the general one.
6. An accepted note is never lost: the next session starts from it, and past sessions stay as they were.
7. A span has at most one note on each element.
8. Each forecast year follows from the one before by that element's own table.
9. Entering or removing one note never changes another note's forecast quantities for any year, or its
   repair year. It may only change which years are shown.
10. Every session that the program has saved still opens, with every note within reach.
11. By the end of any year, a plan has spent no more than its budgets so far, and no note is left waiting
    that the remaining money would cover.
12. In a plan, every note keeps its total exactly, and the index rises only in a year with a repair.
13. With no limit, a note with a cost is first repaired in its repair year, or in the plan's first year if
    that's later.
14. A plan saves nothing, and changes no forecast.
15. With a total that the element may have, any four percentages that make 100 are accepted.
16. A state that's given as 0% gets nothing.
17. A piped entry never replaces a note that the same run entered.
18. A run with no `--date` starts from the bridge's newest session.
19. A word picks an element only if it's that element's code, or all or an unbroken part of its name.

## Other rules
- The elements are a built-in list of AASHTO deck, girder, joint, bearing and railing codes. An entry that
  replaces a note shows what it was.
- Input is piped unless it comes from a terminal, so a paste or a dumb terminal can replace its own entries.
- Quantities have at most two decimals, and one that's typed is never rounded. A forecast gives expected
  values, so it may show a fraction of a bearing.
- With percentages, each state's share is rounded down to a hundredth or a whole bearing. What's left goes,
  one each, to the states that lost the most. In a tie it goes to the worse state, so as not to hide damage.
- The number before a `%` is read as a quantity is, so `12.500%` is 12.5% and `1e1%` is refused. Any quantity
  that's zero, such as `0.0`, may stand for 0%.
- A word that's refused as an element is shown with the names that have it unbroken, or else with those that
  have its letters in order. A word with a digit has to be a whole code, for Tab too. `find` matches parts
  of codes.
- Span names ignore case, the kind of space, invisible characters and a whole number's leading zeros. If a
  saved session already has both `1` and `01`, they stay two spans until one's notes are removed.
- Numbered spans are listed first, in order. A span exists while it has a note.
- A saved session is refused as damaged, and never replaced, if an entry in it wouldn't be accepted, an
  element of a span has two notes, a note is dated after the session, or a span's name couldn't be typed
  or is also there in another case.
- A line that begins with `#` is a comment. A new span's name is refused if it has a `#` anywhere, or five
  words that begin with a digit from 0 to 9, and then no span is chosen. Any kind of space ends such a word,
  and invisible characters are ignored. A span that's saved under such a name can be chosen and changed. If
  its last note is removed, it takes entries for as long as it stays chosen.
- `quit` and `history` are refused with any further words, even a comment. `help` ignores them.
- In piped input and the owner's file, CR, LF and CR LF each end one line, also for line numbers.
- In piped input, a line that can't be read leaves no span chosen, in case it was meant to change the span.
  An element with five numbers that fail the entry's check does keep the span, as with `110%` or a mix of
  percentages and quantities. `99.995%`, or a total with a `%`, can't be read.
- At the prompt, a total or a state that can never be accepted is red by the space after it. Until then
  a state isn't red if a `%` after it would do, as with the 50 in `elast 8 50`.
- At a terminal, a paste stops at the first line that can't be done, or whose menu is closed with no choice.
- A session is a day on which the notes changed, in local time. Only the latest can be changed, an earlier
  `--date` shows the notes as they stood then, and a future `--date` is refused. A run that goes on past
  midnight keeps the date on which it began, and still can't change a session that was after today then.
- In the health index, good, fair, poor and severe count as 1, 2/3, 1/3 and 0. Each element type is pooled
  over the spans in question, and the index is the mean of the types' health, weighted by importance.
- Past sessions are totaled with the importance that's given now.
- Health is rounded to the nearest tenth. A trigger applies to each note by itself, and a note that's
  exactly at its trigger isn't below it.
- A forecast ends 30 years after the latest session's year, unless `years` sets 1 to 1000 for this run. It
  assumes no repairs, and is refused if any element in it has no table.
- A note wears from the year in which it was entered. Only calendar years count, so December 31 to
  January 1 is one year. `rollup`, `history` and the saved sessions keep the quantities as inspected.
- `forecast` starts in the latest session's year, and ends by counting any notes from an earlier year.
  `forecast ELEMENT` starts in its note's year, and has the note's date in its heading.
- Both forecasts give a repair line for each deck, and each element that has its own trigger, in order of
  span and then code. A note "is already below" its trigger if it was as entered. Otherwise it "fell below"
  in a year before the latest session's, and "falls below" in that year or a later one.
- An element has at most one cost and one trigger of its own. A price with a letter in it, such as `1e3`,
  is refused, as a quantity is.
- In a plan, a repair that costs 0 is made even with no money.
- A plan is refused if any element of the bridge has no table, even one that has no cost. Otherwise it's
  refused if none of them has a cost.
- A plan's index is shown for its first year, every fifth after it, and its last. Notes that still wait at
  the end are listed in the order in which they were tried in the last year.
