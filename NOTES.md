# Notes

## Open questions
None.

## Rules that must always hold
1. Every whole liter is accounted for: all that was pumped in is in the tank or a pipe, or was used
   at a tap, flushed from a hydrant or drained for works.
2. Water leaves a pipe in the order it entered, and keeps its age on the way.
3. A branch advances only by what is drawn beyond it, and its pipes stay full.
4. A street is flagged from the age of water actually reaching its taps. Water that only sits in its
   pipe, or goes out of its hydrant, never flags it.
5. The report never understates the oldest water that a street was given, or what its hydrant threw
   away.
6. The tank never overflows, and never gives water that it doesn't have. A hydrant gets nothing
   while a home goes short.
7. A trial never changes the village, and its figures are exactly what running that village through
   those weeks would give.
8. A village that's gone back to, or reopened, runs on exactly as the kept one would have.
9. No file opens a village that breaks one of these rules.
10. While the power is cut, not one liter is pumped in.
11. A village whose power is never cut runs exactly as it would if there were no power cuts.
12. No flush is credited with time after its pipes were changed, or after a cut emptied the tank.
13. Every age on the map is whole, with its "d", at any screen size.

## Other rules
- The tank doesn't mix. It's first in, first out like a pipe, so every liter keeps its true age.
- Water is stale, and flags a street, above 7 days.
- A street's taps are all at its far end, with its hydrant.
- Of what reaches a junction in one minute, its branches get the first, in the order they were laid,
  then its taps, and last its hydrant. So two streets that are alike can briefly differ in age.
- The pump looks at the level once a minute, so refilling from 0% leaves homes a few liters short
  each time the tank empties.
- Age counts from the minute that the pump delivered a liter. Ages are shown rounded up to a tenth
  of a day.
- The map leaves out an age that would reach its edge, the tank or the next junction's column.
  Dialogs are as wide as the screen, so that they never cover just part of one.
- A flag follows the oldest liter in the latest minute when the street's taps ran. It goes at once if
  the street's homes or their use are set to 0.
- A street's homes draw exactly their daily use in any 24 hours, with peaks at breakfast and supper.
- The pump gives 600 liters a minute. It starts at the lower refill level and stops at the upper one.
- The panel shows what the pump delivered in the latest minute, not counting works, or "off" if that
  was nothing. It says "no power" during a cut, and "off" after one until a minute has run. An older
  file that was kept just as a refill finished also opens with "off".
- If the tank can't meet the draw, the homes share what there is in proportion, and then the hydrants
  do. Shares are whole liters, and the streets take turns at being rounded up, so that each gets its
  part over time. What homes miss is reported, and isn't made up later.
- A hydrant draws 1.5 meters a second through the narrowest pipe between it and the tank, up to 1,000
  liters a minute. Hydrants that are open together don't slow each other while the tank has water.
- The panel shows what an open hydrant gave in the latest minute, and the most that a shut one could.
  One that has just been opened shows "-" until a minute has run.
- A routine flush starts at 09:00 on every nth day, counted from the model's first, unless the
  hydrant is open already.
- A flush is judged by the first water at the street's taps after it, and by how long they stay
  fresh. Once the hydrant is shut, that ends for good at the first of these: the street has no homes
  or no daily use; the size or length changes of a pipe between the tank and its taps; or a minute
  ends with the power cut and the tank empty. That minute's taps still count, and a verdict that's
  already reached stays.
- An opening that gives no water, by hand or by routine, isn't a flush. The last flush goes on being
  judged meanwhile, and its line is back once the hydrant is shut.
- The clock crawls while a hydrant that was just opened by hand is running, until the speed is
  changed. It stops while a dialog is open.
- A new or larger pipe fills from the pipe that feeds it, and the pump makes that up at once if it
  has power. A smaller pipe or tank drains its surplus from the outlet, and a pipe that's dug up
  drains it all. That water is "drained for works", and isn't counted as flushing or put on the
  street's row.
- A street joins two neighboring places on the map, whatever its length. It can't end at another
  junction, so there are no loops.
- The report's "past week" is the seven days up to the last noon or midnight. The chart reaches back
  20 weeks at most.
- The report's columns close up when large figures would push STALE off an 80-column screen. The
  word can still be cut short there, by ages of 1,000 days beside years of flushing.
- A street that's dug up leaves the report, but what it flushed stays in the balance.
- The sample village has already run for three weeks, and its report includes them.

### Power cuts
- A cut ends any refill. Once the power is back, the pump starts in the first minute that begins at
  or below the lower level, and doesn't make up for what it missed.
- During a cut, a new or larger pipe lowers the tank by what it takes to fill. It may take the last
  liter. If it needs more than the tank holds, the key is refused with a notice, and nothing changes.
- The top line of every page says NO POWER during a cut. It says TANK DRY instead whenever the tank
  is empty, with or without power.
- The cut is part of the village, so it's kept, gone back to and written to the file, and a trial's
  copy stays without power. Starting over gives power, and so does a file from before there were cuts.

### Keeping
- There's always one kept village, at first the one that the program opened on. Only `k` replaces it.
- Going back pauses the clock and leaves its speed alone. The cursor keeps its place on the map, or
  else goes to the tank. A hydrant that's running in a kept village doesn't make the clock crawl.
- A file's village opens paused. If there's no such file, the sample opens running, as with no name.
- Only `k` writes the file. If that fails, the file stays as it was, and the village is still kept
  until she quits.
- `k` writes only if there's no such file, or it holds exactly the bytes that this run last read or
  wrote there. Anything else under that name, even a folder, is left alone, with a notice that the
  file has changed. Starting over or going back makes no difference to that.
- A file that can't be read, or isn't a whole and sound village, is refused with exit status 1. It has
  a checksum, so any edit by hand is refused too, even one that leaves a sound village.
- A village isn't sound if it's too large to count: with a street's setting over 100 million, a tank,
  a day's use or a clock over a million million, or a total over 2^55 liters. `k` won't write one.
- An older file doesn't say when a pipe was changed or the tank ran dry, so its verdicts stand as
  they were kept, and rule 12 applies from there. If an opening of 0 L had replaced a street's last
  flush, the line is "No verdict was kept on its last flush."
- If a disk fails just after the file has been replaced, the old one is put back. Only if that fails
  too is the new one left, whole.

### Trials
- A trial runs a copy of the village for eight weeks from that minute, and measures the last four.
- Each liter is judged stale by its own age at the tap. A share is of the liters that taps gave,
  rounded up to a whole percent. Where no tap ran, the share and the age are "-".
- The clock stops during a trial and on the Trials page. While a trial runs, Esc abandons it, `q`
  quits without it, and other keys do nothing.
- The latest six trials are listed. They outlast `k` and `b`, aren't saved, and are cleared with
  their numbering by starting over.
- A street's place, by which trials match it, is its far end, whatever its name or its feeder.
- Stepping through streets on the Trials page leaves the map's cursor alone.
