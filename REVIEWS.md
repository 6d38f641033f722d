# Reviews

## 2027-01-07, at d279eb7
Two bugs, both in what the screen shows. None was found in the model, the report or the file. Each
case begins on the sample at 80 by 24, paused early on Week 4, Mon, with the cursor on Quarry Rd.

### Bugs, worst first
1. **The map drops an age's first digit, so stale water reads as fresh.**
   - Input: press `d` five times, and then Left three times. The map scrolls, with Quarry Rd near its
     left edge.
   - Right answer: "16.1 d" under Quarry Rd, as on its panel and in the report, or no figure if it
     doesn't fit. A part of it mustn't read as another age.
   - What it did: it shows "6.1 d", which is under the 7 days of stale, with no sign that it was cut.
     Mill Ln, just above, shows a true "6.1 d" in the same columns. Quarry Rd keeps its `!`.
   - The tank can hide a digit too, with no scrolling. Press `p`, run to Week 150, press `p`, and run
     a few minutes. Church St has "022.1 d" on the map, and "1022.1 d" on its panel.
2. **A hydrant that's opened on a dry tank is shown giving its full flow.** This one is small.
   - Input: press `p`, run until TANK DRY, pause, and press `f`.
   - Right answer: 0 L/min, or no figure. NOTES.md says that the panel shows what an open hydrant
     gave in the latest minute, and this one gave nothing and can give nothing.
   - What it did: the panel says "Hydrant, OPEN 1,000 L/min" for as long as the clock is paused. It
     says 0 L/min once a minute has run.

### For the owner to decide
These follow the rules as they're written, but could mislead a trainee or cost her work.
1. **A flush is credited with the weeks when the tank was dry** (question 2 in NOTES.md). Press `p`
   and `f`, and run for eight weeks: "Taps 16.1 d → 5.1 d, and not stale 56.1 d later". Restore the
   power, and its lasting verdict is "but stale 56.1 d later". With no cut, that flush lasts 3.0 d.
2. **Dry taps go on showing their last age.** In that run, the report gives Church St 2.8 d "At taps
   now", and the top line says 1 flagged, though no tap has run for over seven weeks. Hours after the
   power is back, 10 streets are flagged, at 56 to 63 days. Should a dry tap's age be "-"?
3. **The Trials page doesn't say which trials had no power.** Run one with power and one without, and
   restore it. The second has the same settings, and 0 stale streets against 2. Only its "-" and its
   1,299,200 L short hint at why.
4. **`k` replaces a file that has changed since the program started, with no warning.** Open one file
   in two terminals. Lay three streets in the first and press `k`, and then press `k` in the second:
   the file has lost them. A file of notes that was made under that name meanwhile is replaced too.
5. **The tank's "Used up in" leaves out hydrants.** During a cut it reads as how long the reserve will
   last. After `p` and `o` it says 3.0 d, and the tank is dry in under two and a half hours.
6. **Works are refused during a cut if the tank can't fill them** (question 1 in NOTES.md). So no
   street can be laid on a dry tank, though the ticket says she can still lay them. The notice says why.

### What was tried
All of it was on the built program, in a terminal, and nothing but the above went wrong.
- Power cuts with flushes, open hydrants, works, trials, going back and a dry tank.
- Files that were empty, cut short, doubled, given CR LF, removed or replaced while open. Links,
  dangling and looped too, folders that were missing or moved, and odd and 255-byte names.
- The gap that README.md names in a file's checks: with a street's age at the taps lowered and the
  checksum worked out again, a file opens without that flag. That can't be done by accident.
- 5,000 random keys with the clock running. Each of 200 keeps was written, and in all 8 runs the
  balance added up and the reopened report was the same.
- Map keys inside each dialog and on the other pages, pasted text, and screens from 1 by 1 to 300 by 60.
- 160 weeks of the sample. 1,000 streets: a trial takes 13 s, and the 55 MB file is written or opened
  in under a second. 600 streets with 300 open hydrants: a trial takes 31 s, against 6 s with one.
