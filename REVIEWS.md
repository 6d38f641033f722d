# Reviews

All four bugs below have since been mended. So have points 1 and 4 for the owner in each review, and
the owner has settled the first review's point 6: those works stay refused. The other points are open.

## 2027-01-07, at d279eb7
Two bugs, both in what the screen shows. None was found in the model, the report or the file. Each
case begins on the sample at 80 by 24, paused early on Week 4, Mon, with the cursor on Quarry Rd.

### Bugs, worst first
1. **The map drops an age's first digit, so stale water reads as fresh.**
   - Input: press `d` five times, and then Left three times. The map scrolls, with Quarry Rd near its
     left edge.
   - Right answer: "16.1 d" under Quarry Rd, as on its panel and in the report, or no figure if it
     doesn't fit. A part of it mustn't read as another age.
   - What it did: it shows "6.1 d", which is under the 7 days of stale, with no sign that it was cut.
     Mill Ln, just above, shows a true "6.1 d" in the same columns. Quarry Rd keeps its `!`.
   - The tank can hide a digit too, with no scrolling. Press `p`, run to Week 150, press `p`, and run
     a few minutes. Church St has "022.1 d" on the map, and "1022.1 d" on its panel.
2. **A hydrant that's opened on a dry tank is shown giving its full flow.** This one is small.
   - Input: press `p`, run until TANK DRY, pause, and press `f`.
   - Right answer: 0 L/min, or no figure. NOTES.md says that the panel shows what an open hydrant
     gave in the latest minute, and this one gave nothing and can give nothing.
   - What it did: the panel says "Hydrant, OPEN 1,000 L/min" for as long as the clock is paused. It
     says 0 L/min once a minute has run.

### For the owner to decide
These follow the rules as they're written, but could mislead a trainee or cost her work.
1. **A flush is credited with the weeks when the tank was dry** (question 2 in NOTES.md). Press `p`
   and `f`, and run for eight weeks: "Taps 16.1 d → 5.1 d, and not stale 56.1 d later". Restore the
   power, and its lasting verdict is "but stale 56.1 d later". With no cut, that flush lasts 3.0 d.
2. **Dry taps go on showing their last age.** In that run, the report gives Church St 2.8 d "At taps
   now", and the top line says 1 flagged, though no tap has run for over seven weeks. Hours after the
   power is back, 10 streets are flagged, at 56 to 63 days. Should a dry tap's age be "-"?
3. **The Trials page doesn't say which trials had no power.** Run one with power and one without, and
   restore it. The second has the same settings, and 0 stale streets against 2. Only its "-" and its
   1,299,200 L short hint at why.
4. **`k` replaces a file that has changed since the program started, with no warning.** Open one file
   in two terminals. Lay three streets in the first and press `k`, and then press `k` in the second:
   the file has lost them. A file of notes that was made under that name meanwhile is replaced too.
5. **The tank's "Used up in" leaves out hydrants.** During a cut it reads as how long the reserve will
   last. After `p` and `o` it says 3.0 d, and the tank is dry in under two and a half hours.
6. **Works are refused during a cut if the tank can't fill them** (question 1 in NOTES.md). So no
   street can be laid on a dry tank, though the ticket says she can still lay them. The notice says why.

### What was tried
All of it was on the built program, in a terminal, and nothing but the above went wrong.
- Power cuts with flushes, open hydrants, works, trials, going back and a dry tank.
- Files that were empty, cut short, doubled, given CR LF, removed or replaced while open. Links,
  dangling and looped too, folders that were missing or moved, and odd and 255-byte names.
- The gap that README.md names in a file's checks: with a street's age at the taps lowered and the
  checksum worked out again, a file opens without that flag. That can't be done by accident.
- 5,000 random keys with the clock running. Each of 200 keeps was written, and in all 8 runs the
  balance added up and the reopened report was the same.
- Map keys inside each dialog and on the other pages, pasted text, and screens from 1 by 1 to 300 by 60.
- 160 weeks of the sample. 1,000 streets: a trial takes 13 s, and the 55 MB file is written or opened
  in under a second. 600 streets with 300 open hydrants: a trial takes 31 s, against 6 s with one.

## 2027-01-08, at cbeb53a
A second look at the same code, so the two bugs above are still open. It found one more, which is
small, and another way to meet the first. None was found in the model, the report, the trials or the
file. Each case begins on the sample at 80 by 24, paused at Week 4, Mon 00:00, on Quarry Rd.

### Bugs, worst first
1. **The map cuts ages short at its right edge too.** This is more of bug 1 above.
   - Input: go to the tank, press `a` twice, and then Right three times.
   - Right answer: "16.0 d" for Quarry Rd, or no figure, as a part of it mustn't read as another age.
   - What it did: that row reads "6.1 d  4.1 d  9.1 d  1", so the worst street has a bare "1", and
     its `!` is out of sight.
2. **The pump is shown "off" while it pumps in every minute.** It takes the smallest tank.
   - Input: press `o`, go to the tank, set its size to 10,000 L and its levels to 0% and 5%, and run.
   - Right answer: the panel shows the pump running, since "Pumped in" rises by 500 L each minute.
   - What it did: it said "off" in all 40 looks over a day, with TANK DRY on the top line. That reads
     as a pump that has failed to start.

### For the owner to decide
These follow the rules as they're written, but could mislead a trainee or cost her work.
1. **A flush gets the credit for a later remedy.** Press `f`, wait for its verdict, narrow the pipe
   to 25 mm, and run for eight weeks: "Taps 16.0 d → 5.1 d, and not stale 56.1 d later". Left alone,
   that flush lasts 3.0 d. README.md's tour flushes and then narrows, so a newcomer will meet this.
   Should works end the judging of a flush, as taking away the street's homes does?
2. **A trial can rank routines backward by cost.** Flushing Quarry Rd every 16 days costs 10,000 L in
   a trial, and every 17 days costs 20,000 L. So do 24 and 25 days. It depends on how many flushes
   happen to fall in the four weeks, and nothing on the page says so.
3. **"Past week" leaves out the hours since noon or midnight, and its heading doesn't say so.** Press
   `f`, let the hydrant shut, and press `r`: Quarry Rd has 0 L flushed in the past week, beside
   10,000 L in all.
4. **Pressing `o` twice while paused wipes the last flush's verdict,** though no water moved.
   "10,000 L. Taps 16.0 d → 5.1 d, but stale 3.0 d later" becomes "Last flush: 0 L".
5. **`q` quits at once, and all that was done since `k` is lost.** It's next to `w` and `a`, which lay
   streets. `b` and `n` lose the same work, and both ask first.
6. **`k` replaces a file that's marked read-only,** such as a teacher's copy, and leaves it so marked.
   This was tried only as root.

### What was tried
All of it was on the built program, in a terminal, and nothing but the above went wrong.
- A separate model in Python, beside 48 rounds of random keys and weeks of running. The water in every
  pipe and the ledger agreed, and so did some figures that aren't proved: 535 rows of the report with
  their past week, 30 verdicts on routine flushes, and both tables of 12 trials.
- Rule 11, against a build of 70eb0f4, from before power cuts. Six random villages that it kept opened
  in both builds, and the same works and trial then printed the same report.
- The clock's real pace at all five speeds, with a key held down and without, and that it doesn't
  catch up after a pause, a dialog or the Trials page. With 1,000 streets at top speed and a key held
  down, it pauses within 0.2 s.
- Keys sent together with the one that opens a dialog or a trial, Ctrl and function keys, Ctrl-Z, and
  signals just after `t`. Output sent to a file is refused with a message.
- Scrolling a long report, and then starting over on a shorter one.
- Huge settings: a 10,000,000 L tank, a 10 km pipe, 2,002 homes and a daily flush that's longer than a
  day. The panel, the report and six trials fit 80 by 24, and the file reopens.
- A write that hits a limit on file size, which leaves the old file whole. A private file stays
  private. Names such as "-", "", a folder's, and one that isn't UTF-8.
