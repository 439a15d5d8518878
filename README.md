# Bridge element condition rollup

Takes an inspector's element notes a line at a time, catches entry slips, totals each span and the
whole bridge with a health index, and forecasts when each deck falls below the repair trigger.

    stet build
    tmp/main tmp/mill-road < example/notes.txt
    printf 'rollup\nforecast\n' | tmp/main tmp/mill-road --owner example/owner.txt
    tmp/main tmp/mill-road --owner example/owner.txt

The first argument is the folder that keeps one bridge's sessions. Each entry is saved as it's accepted,
and the next session starts from those notes. `--date 2026-10-05` dates a session that's typed up later.

The last command above prompts for lines. An entry is an element, its total, and its good, fair, poor and
severe quantities. `help` lists the other commands.

    > span 3
    Span 3 has no notes yet.
    span 3> elast 8 6 1 0 0
            the states sum to 7, which is 1 short of the total 8

A line turns red as soon as it can't add up, and stays in the editor until it does. Tab finds an element
from a few letters, Up recalls the span's saved notes, and `span` alone opens a menu of spans.

Piped input goes on after a refused line, and then exits with 1. Exit code 2 means that the program
couldn't go on, as when a file is damaged or can't be saved.

## The owner's file
[example/owner.txt](example/owner.txt) is a sample. A `#` starts a comment.

- `table ELEMENT...` is followed by four rows, from good to severe. Each says where that state's quantity
  is a year later, in thousandths.
- `importance ELEMENT N` is from 1 to 1000. The defaults are girders 10, decks 8, bearings 4, joints 2
  and railings 1.
- `trigger HEALTH` is the health below which a deck is due for repair. The default is 60.

## What's proved
- An entry's numbers are accepted exactly when the states are non-negative and sum to the total, the
  total is above 0 and at most a billion, and bearings are whole.
- A table's numbers are accepted exactly when each row's shares are non-negative, sum to 1000 and move
  nothing to a better state.
- Each forecast year keeps each element's total exactly, and moves none of it to a better state. The
  four figures that are rounded for printing add up to that total too.
- The health index is from 0 to 100, and never rises from one forecast year to the next.
- The repair year that's found is the first in which the deck's health is below the trigger.
- Recording or removing a note keeps the notes on every other element and span.

These are about the calculations. Reading lines and files into numbers, and putting the results in the
right rows of a report, are only tested.

## What's only tested
- A forecast prints the same quantities as a floating-point Markov chain, to within 0.01.
- Totals and the index match worked examples, and the index matches a plain formula.
- Notes survive from session to session, a crash, a power loss, a failing disk and two runs at once.
- Element search, the line editor and the menu.

A saved entry is checked again whenever it's read. Arithmetic is checked for overflow as it runs.
