# Notes

## Open questions
- **How is the health index formed?** SPEC.md says only that it's weighted by importance. Good, fair,
  poor and severe count as 1, 2/3, 1/3 and 0. Each element type is pooled over the spans in question,
  and the index is the mean of the types' health, weighted by importance. So square meters are never
  added to meters, and a large deck doesn't drown out a few bearings.
- **Who sets importance and the repair trigger?** SPEC.md gives no values. The owner's file may set
  both, and the defaults are our own guesses, which an owner should check.
- **Is a note that wasn't entered again still true?** We take it to be. It's carried into the new
  session with the date when it was entered, and a forecast starts every note from the latest session.

## Rules that must always hold
1. An entry is accepted only if its four state quantities are non-negative and sum exactly to its total.
2. A transition table is accepted only if each row sums to exactly 1000 and moves nothing to a better state.
3. Every forecast year preserves each element's total quantity exactly, as computed and as printed.
4. The health index lies between 0 and 100, and never rises from one forecast year to the next.
5. A deck's repair year is the first year in which its health is below the trigger, never a later one.
6. An accepted note is never lost: the next session starts from it, and past sessions stay as they were.
