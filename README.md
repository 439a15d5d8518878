# Bridge element condition rollup

This is a terminal program for bridge inspectors. You enter what you found on each span of a bridge, and it
catches figures that don't add up. It then totals the bridge, forecasts how it will wear, and plans its repairs
within a yearly budget.

## Terms
- An **element** is a kind of part, such as a concrete deck or a steel girder. Each has a code, such as 12, and
  is measured in square meters, in meters or, for bearings, by count.
- A **condition state** says how worn some of an element is. The four states are good, fair, poor and severe.
- A **note** is what was found on one element of one span: its total quantity, and how much of that is in each
  state. The line that you type for it is an **entry**. So `12 320 224 80 16 0` is 320 m2 of concrete deck, of
  which 224 are good, 80 fair, 16 poor and none severe.
- A **session** is all of a bridge's notes as they stood at the end of a day on which they changed. Each is a
  file in the bridge's folder. The next session starts from it, and carries over any note that isn't entered again.
- **Health** is a score from 0 to 100, in which what's good counts in full, fair as two thirds, poor as one third
  and severe as nothing. The **health index** of a span or a bridge is the mean of its elements' health, weighted
  by their importance. For a bridge, each element is first added up over the spans.
- The bridge's owner gives a **transition table** for each element, which says how it wears in a year, and a
  **trigger**, which is the health below which a note needs repair.

## An example, from notes to a plan
Run `stet build` first, which writes the program to tmp/main. Its first argument is the folder that keeps one
bridge's sessions, and this example starts with no such folder. `--date` gives the day of the inspection, so
these commands print the same on any day. Leave it out for an inspection that's made today.

First enter [the sample notes](example/notes.txt). Each entry is saved as it's accepted.

    $ tmp/main tmp/mill-road --date 2026-05-04 < example/notes.txt
    Session of 2026-05-04, the first for this bridge.
    Span 1 has no notes yet.
    Span 1: 12 concrete-deck, 320.5 m2: good 280, fair 35.5, poor 5, severe 0
    Span 1: 107 steel-girder, 120 m: good 100, fair 20, poor 0, severe 0
    Span 1: 300 strip-seal-joint, 11 m: good 6, fair 4, poor 1, severe 0
    Span 1: 310 elastomeric-bearing, 8 each: good 7, fair 1, poor 0, severe 0
    Span 1: 330 metal-railing, 60 m: good 55, fair 5, poor 0, severe 0
    Span 2 has no notes yet.
    Span 2: 12 concrete-deck, 410 m2: good 250, fair 120, poor 35, severe 5
    Span 2: 107 steel-girder, 152 m: good 140, fair 10, poor 2, severe 0
    Span 2: 310 elastomeric-bearing, 8 each: good 6, fair 1, poor 1, severe 0
    Span 2: 330 metal-railing, 76 m: good 70, fair 6, poor 0, severe 0

`rollup` totals each span and the whole bridge, with the quantities as they were inspected. `--owner` names
[the owner's file](example/owner.txt), which has the tables, triggers, importance and prices.

    $ echo rollup | tmp/main tmp/mill-road --date 2026-05-04 --owner example/owner.txt
    Session of 2026-05-04, starting from 9 notes of 2026-05-04.
    Span 1: health index 94.1
    Element                  Unit   Total    Good   Fair  Poor  Severe  Health
    12 concrete-deck         m2    320.50  280.00  35.50  5.00    0.00    95.3
    107 steel-girder         m     120.00  100.00  20.00  0.00    0.00    94.4
    300 strip-seal-joint     m      11.00    6.00   4.00  1.00    0.00    81.8
    310 elastomeric-bearing  each    8.00    7.00   1.00  0.00    0.00    95.8
    330 metal-railing        m      60.00   55.00   5.00  0.00    0.00    97.2

    Span 2: health index 90.5
    Element                  Unit   Total    Good    Fair   Poor  Severe  Health
    12 concrete-deck         m2    410.00  250.00  120.00  35.00    5.00    83.3
    107 steel-girder         m     152.00  140.00   10.00   2.00    0.00    96.9
    310 elastomeric-bearing  each    8.00    6.00    1.00   1.00    0.00    87.5
    330 metal-railing        m      76.00   70.00    6.00   0.00    0.00    97.4

    Whole bridge: health index 91.8
    Element                  Unit   Total    Good    Fair   Poor  Severe  Health
    12 concrete-deck         m2    730.50  530.00  155.50  40.00    5.00    88.6
    107 steel-girder         m     272.00  240.00   30.00   2.00    0.00    95.8
    300 strip-seal-joint     m      11.00    6.00    4.00   1.00    0.00    81.8
    310 elastomeric-bearing  each   16.00   13.00    2.00   1.00    0.00    91.7
    330 metal-railing        m     136.00  125.00   11.00   0.00    0.00    97.3

`forecast` wears each note from the year in which it was entered, and assumes no repairs. It gives the year in
which each deck first falls below its trigger, which is that note's **repair year**. `years` sets how far ahead
a forecast or a plan looks.

    $ printf 'years 10\nforecast\n' | tmp/main tmp/mill-road --date 2026-05-04 --owner example/owner.txt
    Session of 2026-05-04, starting from 9 notes of 2026-05-04.
    Forecasts now look 10 years ahead.
    Whole bridge, from the session of 2026-05-04
    Element                        Year   Total    Good    Fair    Poor  Severe  Health
    12 concrete-deck, m2           2026  730.50  530.00  155.50   40.00    5.00    88.6
                                   2036  730.50  317.33  227.15  111.48   74.54    69.3
    107 steel-girder, m            2026  272.00  240.00   30.00    2.00    0.00    95.8
                                   2036  272.00  176.98   74.49   16.61    3.92    85.4
    300 strip-seal-joint, m        2026   11.00    6.00    4.00    1.00    0.00    81.8
                                   2036   11.00    1.67    2.42    2.20    4.71    36.5
    310 elastomeric-bearing, each  2026   16.00   13.00    2.00    1.00    0.00    91.7
                                   2036   16.00   10.09    4.01    1.44    0.46    82.8
    330 metal-railing, m           2026  136.00  125.00   11.00    0.00    0.00    97.3
                                   2036  136.00   92.18   35.56    6.93    1.33    86.9

    Year  Health index
    2026          91.8
    2031          83.8
    2036          76.2

    Span 1: 12 concrete-deck doesn't fall below the repair trigger of 70.0 by 2036
    Span 1: 300 strip-seal-joint falls below the repair trigger of 50.0 in 2033
    Span 2: 12 concrete-deck falls below the repair trigger of 70.0 in 2033

`plan` says what to repair and when. A budget of 3000 a year pays for the joint, but not for span 2's deck.

    $ printf 'years 10\nplan 3000\n' | tmp/main tmp/mill-road --date 2026-05-04 --owner example/owner.txt
    Session of 2026-05-04, starting from 9 notes of 2026-05-04.
    Forecasts now look 10 years ahead.
    Repair plan from 2026 to 2036, with 3000 a year
    Year  Span  Element                Due  Health  Cost
    2033  1     300 strip-seal-joint  2033    47.9  1445
    Total cost: 1445

    Year  Without repairs  With repairs
    2026             91.8          91.8
    2031             83.8          83.8
    2036             76.2          80.0

    Span 2: 12 concrete-deck is still waiting in 2036, due in 2033, cost 38268
    No cost is given for 330 metal-railing

## Entering notes
At a terminal, with nothing piped in, the program prompts for lines. Choose a span, and then type an entry for
each of its elements. `help` lists the other commands.

    > span 3
    Span 3 has no notes yet.
    span 3> elast 8 6 1 0 0
            the states sum to 7, which is 1 short of the total 8

In an entry, `remove` and `forecast`, an element is its code, its name, or an unbroken part of just one
name, such as `elast`. Tab and `find` also take letters that are scattered through a name.

The four states may instead be percentages of the total, which must make exactly 100. Each is from 0 to
100, with at most two decimals and the `%` straight after it. A plain 0 may stand for 0%, but no other
quantity mixes with them. They're turned into hundredths or whole bearings, and only those are saved.

    span 3> 12 320 70% 25% 5% 0%
    Span 3: 12 concrete-deck, 320 m2: good 224, fair 80, poor 16, severe 0

A line turns red as soon as it can't add up, and stays in the editor until it does. Tab finds an element
from a few letters, Up recalls the span's saved notes, and `span` alone opens a menu of spans. A comment
begins with `#` and goes on a line of its own, so `span 2 # north` is refused.

Piped input goes on after a refused line, and then exits with 1. After a refused `span`, or a line that
can't be read at all, entries are refused until the next `span`. Exit code 2 means that the program
couldn't go on, as when a file is damaged or can't be saved.

A span has one note on each element, so add its two railings together. A piped entry is refused if the same
run has already entered that element on that span, and hasn't removed it since. The first note stays, and
no span is left chosen, in case a `span` line was missed. At a terminal, or in a later run, an entry
replaces the note.

With no `--date`, a run starts from the newest session. That may be dated after today, as when it was entered
in a time zone that's a day ahead. The run then says so, answers as it would on that session's date, and
refuses entries and removals.

## The owner's file
[example/owner.txt](example/owner.txt) is a sample. A `#` starts a comment.

- `table ELEMENT...` is followed by four rows, from good to severe. Each says where that state's quantity
  is a year later, in thousandths.
- `importance ELEMENT N` is from 1 to 1000. The defaults are girders 10, decks 8, bearings 4, joints 2
  and railings 1.
- `trigger HEALTH` sets the general trigger, which applies to each note by itself. The default is 60.
- `trigger ELEMENT HEALTH` gives an element its own trigger, which outranks the general one. Forecasts then
  give its repair year, as they do a deck's.
- `cost ELEMENT FAIR POOR SEVERE` is the price of making one unit in each of those states good, from 0 to
  1000000 with at most two decimals.

## Planning repairs
`plan` has no limit on money, and `plan BUDGET` has a yearly budget, a whole number from 0 to
1000000000000. A plan covers the whole bridge, from the year of the run's date to `years` later. It saves
nothing.

- Each note wears from its own year. It's due while its element has a cost and its printed health is below
  its trigger. Due is the year since which it has been below, and Health is before the repair.
- A repair makes the whole note good, and the note then wears again. It costs that year's unrounded
  quantities times their prices, summed and rounded to a whole number, with a half going up.
- Each year, the first too, adds the budget to what's unspent. The due notes are tried by higher importance,
  then lower health, then span and code. One that the money doesn't cover waits, and the next is tried.

## Limits
- A missed `span` line is noticed only once an element repeats in a piped run. Until then, its entries go to
  the previous span.
- A new span's name has at most four words that begin with a digit, as in `span piers 1 2 3 4`. More are taken
  for an entry, as in `span 1 12 320 280 35 5 0`, and refused.
- No money is held back for a note that waits, so cheaper repairs can keep a more important one waiting.
- The index weights element types by importance alone, whatever their size. So 5000 m2 of severe deck and
  1 m2 each of two other good decks score 66.7, and a bridge can score higher than any of its spans.
- The default importance and trigger are guesses, for the owner to check. The owner should check the
  element codes too, against the AASHTO manual.
- A small percentage of a few bearings can come to none, so `310 8 95% 0 0 5%` enters all 8 as good.
- `span 1:` is another span than `span 1`, and a remark such as `Span looks fine` starts a span.
- An entry that's made without `--date` locks out earlier dates until that day's file is deleted.
- If `--owner` or `--date` is given twice, the last counts.
- `trigger 12`, with its health forgotten, sets the general trigger.
- A paste that stops drops its later lines, and `remove` doesn't show the quantities that it removed.
- Piping in thousands of entries is slow.
- A point is always a decimal point, so `1.500` is 1.5.
- If the output is closed early, as by `| head`, the run ends, and later lines aren't entered.

## What's proved
The proofs cover the calculations and the order of saving, for every input. They don't cover the code around
those, and they don't rule out an overflow, which would stop the program.

- An entry is accepted exactly when no state is negative, the states sum to the total, the total is above 0 and
  at most a billion, and bearings are whole.
- With such a total, percentages are accepted exactly when none is negative and they make 100. Each state then
  gets its share to within a hundredth or one bearing, and a state at 0% gets nothing.
- A word picks an element only if it's that element's code, its name, or an unbroken part of that name alone.
- A span never has two notes on one element, and entering or removing a note leaves the others as they were.
- A table is accepted exactly when each row has no negative share, sums to 1000 and moves nothing to a better state.
- An element's total is the sum of its spans, and its four states still add up when they're rounded for printing.
- A forecast wears each note by its element's table, once for each year since it was entered, and no other note
  has a say. Each year's step is right to within three trillionths of a unit in each state.
- Forecasts and plans keep every note's total exactly.
- The health index is from 0 to 100, and never rises from one year to the next without a repair.
- A note's repair year is the first in which its rounded health is below the trigger. With no limit on money, a
  note that has a cost is first repaired then, or in the plan's first year if that's later.
- A plan repairs only notes that are due, makes each wholly good, and prices it as described above. It never
  spends more than its budgets so far, and leaves no note due that the remaining money would cover.
- An entry or a removal is confirmed only after it's saved, and the program writes no other file. Nothing is saved
  if a later session was found, if the earlier notes couldn't be read, or under a date after today.
- With no `--date`, a run's date is no earlier than any session that it finds.

## What's only tested
- Everything around the calculations is only tested. That includes reading lines and files, working out today's
  date, giving each calculation the right notes and settings, and printing its results. Rollups, forecasts and plans
  of generated bridges are compared with separate models, and the example above is run as it's shown.
- It isn't proved that a note is never lost. Tests show that notes survive later sessions, a crash, a power loss, a
  failing disk and two runs at once.
- It isn't proved that a budget goes to the most important notes first. That order is tested, as are the Due and
  Health columns, the list of waiting notes, and that each repair is listed and paid for once.
- Tests show that percentages are split in the nearest way, and that every unbroken part of just one name picks
  its element.
- Tests show which names are the same span, that entries after a garbled `span` line don't land on the span before,
  and that a piped run never replaces its own entries.
- The line editor, the menu, the search for elements and the default settings are only tested. So is a 200-span
  viaduct with the largest quantities, which is forecast and planned for 1000 years.

A saved session is also checked whenever it's read, and is refused if it's damaged. Arithmetic is checked for
overflow as it runs.

## For programmers
`stet prove` checks the proofs, and `stet test --scripts` runs the tests. Those of the whole program are in
src/scenes, with a file for each subject. [NOTES.md](NOTES.md) has the rules that must always hold, and the details
that this page leaves out.
