# Notes

## Rules that must always hold
1. Every whole liter is accounted for: all that was pumped in is in the tank or a pipe, or was used
   at a tap, flushed from a hydrant or drained for works.
2. Water leaves a pipe in the order it entered, and keeps its age on the way.
3. A branch advances only by what is drawn beyond it, and its pipes stay full.
4. A street is flagged from the age of water actually reaching its taps. Water that only sits in its
   pipe, or goes out of its hydrant, never flags it.
5. The report never understates the oldest water that a street was given, or what its hydrant threw
   away.
6. The tank never overflows, and never gives water that it doesn't have. A hydrant gets nothing
   while a home goes short.
7. A trial never changes the village, and its figures are exactly what running that village through
   those weeks would give.
8. A village that's gone back to, or reopened, runs on exactly as the kept one would have.
9. No file opens a village that breaks one of these rules.
10. While the power is cut, not one liter is pumped in.
11. No flush is credited with time after its pipes were changed, or after a cut emptied the tank.
12. Every age on the map is whole, with its "d", at any screen size.

## Other rules
These are the ones that neither SPEC.md nor README.md gives.

### Streets and their water
- A street joins two neighboring places on the map, whatever its length. It can't end at another
  junction, so there are no loops. Its taps are all at its far end, with its hydrant.
- A street's homes draw exactly their daily use in any 24 hours, with peaks at breakfast and supper.
- Age counts from the minute that the pump delivered a liter.
- Of what reaches a junction in one minute, its branches get the first, in the order they were laid,
  then its taps, and last its hydrant. So two streets that are alike can briefly differ in age.
- In a shortage, the hydrants share in proportion whatever the homes leave. All shares are whole
  liters, and the streets take turns at being rounded up, so that each gets its part over time. What
  homes miss isn't made up later.
- A new or larger pipe fills from the pipe that feeds it, and the pump makes that up at once if it
  has power. A smaller pipe or tank drains its surplus, and a pipe that's dug up drains it all. That
  water isn't put on the street's row.

### The pump and its power
- The pump looks at the level once a minute, so refilling from 0% leaves homes a few liters short
  each time the tank empties. After a cut, it doesn't make up for what it missed.
- The pump's reading leaves out works, and is "off" if it gave nothing in the latest minute. It's "no
  power" during a cut, and "off" after one until a minute has run.
- During a cut, NO POWER is on the top line of every page. TANK DRY is there instead whenever the
  tank is empty, with or without power.
- Starting over gives a village with power.

### Hydrants and flushes
- A hydrant draws 1.5 meters a second through the narrowest pipe between it and the tank, up to 1,000
  liters a minute. Hydrants that are open together don't slow each other while the tank has water.
- The panel shows what an open hydrant gave in the latest minute, and the most that a shut one could.
  One that has just been opened shows "-" until a minute has run.
- A flush is judged by the first water at the street's taps after it, and by how long they stay
  fresh. Of README.md's three cases that stop that, the first to happen is the reason that stands, and
  the taps still count in the minute that empties the tank. An opening that gives no water, by hand or
  by routine, isn't a flush: the last one goes on being judged meanwhile, and its line is back once
  the hydrant is shut.

### The clock and the screen
- The clock stops while a dialog is open, during a trial and on the Trials page.
- The clock crawls while a hydrant that was just opened by hand is running, until the speed is
  changed. A hydrant that's running in a kept village doesn't make it crawl.
- Ages are shown rounded up to a tenth of a day.
- The map leaves out an age that would reach its edge, the tank or the next junction's column.
  Dialogs are as wide as the screen, so that they never cover just part of one.
- The chart reaches back 20 weeks at most.

### The report
- Its "past week" is the seven days up to the last noon or midnight.
- Its columns close up when large figures would push STALE off an 80-column screen. The word can
  still be cut short there, by ages of 1,000 days beside years of flushing.
- A street that's dug up leaves the report, but what it flushed stays in the balance.
- The sample village has already run for three weeks, and its report includes them.

### Trials
- While a trial runs, `q` quits without it, and all other keys but Esc do nothing.
- Where no tap ran, the share and the age are "-".
- Trials outlast `k` and `b`. Starting over begins their numbering again.
- Trials match a street by its place, which is its far end, whatever its name or its feeder.
- Stepping through streets on the Trials page leaves the map's cursor alone.

### Keeping
- There's always one kept village, at first the one that the program opened on. Only `k` replaces it.
- Going back leaves the clock's speed alone. The cursor keeps its place on the map, or else goes to
  the tank.
- If `k` can't write the file, it stays as it was, and the village is still kept until she quits. So
  if a disk fails just after the file has been replaced, the old one is put back, and only if that
  fails too is the new one left, whole. Even a folder under the file's name counts as a changed file,
  and starting over or going back makes no difference to what counts.
- A village isn't sound if it's too large to count: with a street's setting over 100 million, a tank,
  a day's use or a clock over a million million, or a total over 2^55 liters. It's neither opened nor
  written.

### Older files
- One from before there were power cuts opens with power.
- One that doesn't have the pump's reading, and was kept just as a refill finished, opens with "off".
- One that doesn't say when a pipe was changed or the tank ran dry has its verdicts as they were kept,
  and rule 11 applies from there. If an opening of 0 L had replaced a street's last flush, the line is
  "No verdict was kept on its last flush."
