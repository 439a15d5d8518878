# Bridge element condition rollup

Takes an inspector's element notes a line at a time, catches entry slips, totals each span and the
whole bridge with a health index, forecasts when each deck falls below the repair trigger, and plans the
repairs within a yearly budget.

    stet build
    tmp/main tmp/mill-road < example/notes.txt
    printf 'rollup\nforecast\n' | tmp/main tmp/mill-road --owner example/owner.txt
    tmp/main tmp/mill-road --owner example/owner.txt

The first argument is the folder that keeps one bridge's sessions. Each entry is saved as it's accepted,
and the next session starts from those notes. `--date 2026-10-05` dates a session that's typed up later.
A note that isn't entered again is carried over, and a forecast ages it from the year in which it was
entered.

The last command above prompts for lines. An entry is an element, its total, and its good, fair, poor and
severe quantities. `help` lists the other commands.

    > span 3
    Span 3 has no notes yet.
    span 3> elast 8 6 1 0 0
            the states sum to 7, which is 1 short of the total 8

In an entry, `remove` and `forecast`, an element is its code, its name, or an unbroken part of just one
name, such as `elast`. Tab and `find` also take letters that are scattered through a name.

The four states may instead be percentages of the total, which must make exactly 100. Each is from 0 to
100, with at most two decimals and the `%` straight after it. A plain 0 may stand for 0%, but no other
quantity mixes with them. They're turned into hundredths or whole bearings, and only those are saved.

    span 3> 12 320 70% 25% 5% 0%
    Span 3: 12 concrete-deck, 320 m2: good 224, fair 80, poor 16, severe 0

A line turns red as soon as it can't add up, and stays in the editor until it does. Tab finds an element
from a few letters, Up recalls the span's saved notes, and `span` alone opens a menu of spans. A comment
begins with `#` and goes on a line of its own, so `span 2 # north` is refused.

Piped input goes on after a refused line, and then exits with 1. After a refused `span`, or a line that
can't be read at all, entries are refused until the next `span`. Exit code 2 means that the program
couldn't go on, as when a file is damaged or can't be saved.

A span has one note on each element, so add its two railings together. A piped entry is refused if the same
run has already entered that element on that span, and hasn't removed it since. The first note stays, and
no span is left chosen, in case a `span` line was missed. At a terminal, or in a later run, an entry
replaces the note.

With no `--date`, a run starts from the newest session. That may be dated after today, as when it was entered
in a time zone that's a day ahead. The run then says so, answers as it would on that session's date, and
refuses entries and removals.

## The owner's file
[example/owner.txt](example/owner.txt) is a sample. A `#` starts a comment.

- `table ELEMENT...` is followed by four rows, from good to severe. Each says where that state's quantity
  is a year later, in thousandths.
- `importance ELEMENT N` is from 1 to 1000. The defaults are girders 10, decks 8, bearings 4, joints 2
  and railings 1.
- `trigger HEALTH` is the health below which a note is due for repair. The default is 60.
- `trigger ELEMENT HEALTH` gives an element its own trigger, which outranks the general one. Forecasts then
  give its repair year, as they do a deck's.
- `cost ELEMENT FAIR POOR SEVERE` is the price of making one unit in each of those states good, from 0 to
  1000000 with at most two decimals.

## Planning repairs
`plan` has no limit on money, and `plan BUDGET` has a yearly budget, a whole number from 0 to
1000000000000. A plan covers the whole bridge, from the year of the run's date to `years` later. It saves
nothing, and a forecast still assumes no repairs. This is the sample bridge, entered and planned in 2026:

    > years 10
    Forecasts now look 10 years ahead.
    > plan 3000
    Repair plan from 2026 to 2036, with 3000 a year
    Year  Span  Element                Due  Health  Cost
    2033  1     300 strip-seal-joint  2033    47.9  1445
    Total cost: 1445

    Year  Without repairs  With repairs
    2026             91.8          91.8
    2031             83.8          83.8
    2036             76.2          80.0

    Span 2: 12 concrete-deck is still waiting in 2036, due in 2033, cost 38268
    No cost is given for 330 metal-railing

- Each note wears from its own year. It's due while its element has a cost and its printed health is below
  its trigger. Due is the year since which it has been below, and Health is before the repair.
- A repair makes the whole note good, and the note then wears again. It costs that year's unrounded
  quantities times their prices, summed and rounded to a whole number, with a half going up.
- Each year, the first too, adds the budget to what's unspent. The due notes are tried by higher importance,
  then lower health, then span and code. One that the money doesn't cover waits, and the next is tried.

## Limits
- A missed `span` line is noticed only once an element repeats in a piped run. Until then, its entries go to
  the previous span.
- A new span's name has at most four words that begin with a digit, as in `span piers 1 2 3 4`. More are taken
  for an entry, as in `span 1 12 320 280 35 5 0`, and refused.
- No money is held back for a note that waits, so cheaper repairs can keep a more important one waiting.
- The index weights element types by importance alone, whatever their size. So 5000 m2 of severe deck and
  1 m2 each of two other good decks score 66.7, and a bridge can score higher than any of its spans.
- The default importance and trigger are guesses, for the owner to check. The owner should check the
  element codes too, against the AASHTO manual.
- A small percentage of a few bearings can come to none, so `310 8 95% 0 0 5%` enters all 8 as good.
- A point is always a decimal point, so `1.500` is 1.5.
- If the output is closed early, as by `| head`, the run ends, and later lines aren't entered.

## What's proved
The proofs cover the calculations and the order of saving. What's around them is only tested: reading lines
and files into numbers, handing a calculation the right notes, years and owner's settings, and printing its
results in the right rows. Nor do the proofs rule out an overflow, which would stop the program.

Entries and tables:
- An entry in quantities is accepted exactly when no state is negative, the states sum to the total, the
  total is above 0 and at most a billion, and bearings are whole.
- An entry in percentages is accepted exactly when none is negative, they make 100, and the element may have
  that total. A state at 0% gets nothing.
- Percentages become quantities that sum to the total. Each is less than a hundredth, or one bearing, from
  its exact share. That it's the nearest split, and that a tie goes to the worse state, are only tested.
- A word picks an element only if it's that element's code, its name, or an unbroken part of its name and of
  no other. That every such word is accepted is only tested.
- A table is accepted exactly when each row has no negative share, sums to 1000 and moves nothing to a
  better state.

Totals and forecasts:
- An element's total over several spans is the sum of those spans, state by state.
- The four states, as rounded for printing, add up to the total. Each is less than 0.01 from its quantity.
- Each forecast year is the year before times that element's own table, to within three trillionths of a
  unit in each state. It keeps each element's total exactly, and moves none of it to a better state.
- A note is worn once for each calendar year since it was entered. No other note changes its forecast
  quantities, and nor does the year in which the forecast starts.
- The health index is from 0 to 100, and never rises from one forecast year to the next.
- A note's repair year is the first in which its health, rounded to a tenth as it's printed, is below the
  trigger.

Plans:
- By the end of any year, a plan has spent no more than its budgets so far. Every note that's still due
  costs more than the money that's left, and with no limit, none is still due.
- A plan repairs only notes that are due, and makes each wholly good.
- A repair costs that year's quantities times their prices, rounded once, with a half going up. That a
  repair is listed and paid for just once is only tested.
- In a plan, every note keeps its total exactly, and the index rises only in a year with a repair.
- With no limit, a note with a cost is first repaired in its repair year, or in the plan's first year if
  that's later. If it has no repair year by the plan's end, it isn't repaired.
- The order in which notes are tried, the Due and Health columns, and the list of waiting notes are only
  tested. So with a budget, it isn't proved that the money goes to the most important notes first.

Notes and saving:
- A span never has two notes on one element. Entering or removing a note leaves all the others as they were.
  That "North" and "north", or "1" and "01", are the same span is only tested.
- An entry or a removal is confirmed only after a save has succeeded, and the program writes no other file.
- With no `--date`, a run's date is no earlier than any session that it finds at the start. No command saves
  a session that's dated after today. Working out today's date, and handing it to the commands, are only tested.
- Nothing is saved if a later session was found, or if the earlier notes couldn't be read.
- That the right sessions are found, that the right notes go into the right file, and that two runs at once
  take turns are only tested. So it isn't proved that a note is never lost.

## What's only tested
- On generated bridges and owners' files, with notes of different ages, the printed rollup and both kinds
  of forecast match a floating-point Markov chain and a plain formula for the index: quantities to within
  0.01, and health to the nearest tenth. The repair year agrees with the health that's printed.
- On small generated bridges, with and without a budget, a plan's printed repairs, total and waiting notes
  match an exact model, and its indexes match to the nearest tenth. A plan starts in the run's year, and
  leaves the saved sessions and the forecast as they were.
- As other notes come and go over the years, a deck's printed quantities and repair year stay the same.
- The default importance, trigger and horizon, that every report uses the owner's settings, and that
  reports say when notes were carried over or aged.
- Each element's code, name, group and unit stay as they are. Nobody has checked them against the manual.
- Notes survive from session to session, a crash, a power loss, a failing disk and two runs at once.
- Piped or pasted, the entries after a garbled `span` line don't land on the span before. A name with a `#`
  or an entry in it reaches a span that's saved so, and adds none.
- On generated piped runs, an entry replaces the notes of earlier runs, and never one of its own run.
- A remark that begins with a command's word doesn't end a piped run.
- Piped input and the owner's file read the same with any mix of CR, LF and CR LF.
- Element search, the line editor and the menu. After each space, an entry is red exactly if its
  quantities or percentages can no longer come out right.
- A mix of percentages and quantities is refused, and an entry in percentages is saved just as its
  quantities would be.
- A 200-span viaduct with the largest quantities is forecast for 1000 years, also from notes that are 2020
  years old. It's planned for as long at the highest prices, with every note repaired in every year.

## What's checked as it runs
A saved session is checked whenever it's read: each entry, one note on each element of a span, that no note
is dated after the session, and that each span's name could be typed and isn't also there in another case.
Arithmetic is checked for overflow.
