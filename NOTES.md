# Notes

## Open questions
- **Does the tank mix?** The spec orders the water in pipes, and is silent about the tank. Here the
  tank is first in, first out too, so every liter keeps its true age. A stirred tank would give the
  same average age, with smoother swings.
- **How old is too old?** The spec gives no age. A street is flagged above 7 days.
- **Where are a street's taps?** Here they're all at its far end, with its hydrant. That's the worst
  case for the street, and keeps each pipe a single queue.

## Rules that must always hold
1. Every whole liter is accounted for: all that was pumped in is in the tank or a pipe, or was used
   at a tap, flushed from a hydrant or drained for works.
2. Water leaves a pipe in the order it entered, and keeps its age on the way.
3. A branch advances only by what is drawn beyond it, and its pipes stay full.
4. A street is flagged from the age of water actually reaching its taps. Water that only sits in its
   pipe, or goes out of its hydrant, never flags it.
5. The report never understates the oldest water that a street was given, or what its hydrant threw
   away.
6. The tank never overflows, and never gives water that it doesn't have. A hydrant gets nothing
   while a home goes short.
