# Old Water in Dead Ends

A running model of a village's water mains, for the terminal. It colors water by its age, flags the
streets whose taps give stale water, and shows what flushing a dead end really achieves.

    stet build
    tmp/main [FILE]

It needs a terminal of at least 80 by 24, and looks best in 256 colors.

```
           School    Chapel      Pond      Farm   │Length               450 m  │
                 ●         ●─────▶───●         ○  │Homes                    2  │
            3.3 d┃    3.3 d┃    4.3 d          ┃  │Use per home     400 L/day  │
   Tank          ▲         ▲                   ┃  │Flush for           10 min  │
     ▕▅▅▅▏ Church┃     High┃   Market      Mill▲  │Routine flush        never  │
     ▕███▏■■▶■■■■●■■▶■■■■■■●■■■■■▶■■■●■■■■■■▶■■●  │────────────────────────────│
     ▕███▏  2.3 d     3.3 d█    3.3 d     4.3 d█  │Pipe holds           7,952 L│
                           ▼                   █  │Drawn beyond       800 L/day│
          Orchard    Bridge█      Elm    Quarry▼  │Used up in            10.0 d│
                 ●━━━━━━━◀━●■■■■■■■▶■!         !  │At the taps     10.3 d STALE│
            6.3 d     4.3 d     9.3 d    ≈OPEN≈   │Hydrant, OPEN    1,000 L/min│
```

It opens on a sample village, with the cursor on its worst street. Press `f` to flush that street,
and watch the chart: 10,000 liters buy a few days. Then press `-` three times to narrow its pipe to
50 mm, which holds its water to about 7 days with no flushing, down from 16, but leaves its hydrant
only 177 liters a minute. Lower the tank's refill levels too, and its flag stays off.

| Key | What it does |
|-|-|
| arrows | Move between the tank and the streets |
| `w` `a` `s` `d` | Lay a street up, left, down or right from the cursor |
| `x` | Dig up a dead end |
| Tab, then `-` `+` | Choose a setting and change it. A street has its pipe, homes, daily use and flushing, and the tank has its size and refill levels |
| `f` | Flush the street for its set time |
| `o` | Open its hydrant, or shut it |
| `p` | Cut the pump's power, or restore it |
| Space, `[` `]` | Pause, or run slower or faster, up to a week a second |
| `r` | The report: each street's oldest water and liters flushed, and where every liter went |
| `k` | Keep the village, and write it to FILE if one was named |
| `b`, then `y` | Go back to the kept village |
| `t` | Run a trial on a copy of the village. Esc abandons it |
| `c` | Compare the latest six trials. Left and right choose a street |
| `n` | Start over, from a blank sheet or the sample. That clears the trials, but not the kept village |
| `?` | Help |
| `q` | Quit, and print the report and any trials |

It models age and volume, and not pressure or chlorine. NOTES.md has the model's rules.

## Judging a flush
The line under the chart says what a street's last flush cost, and how long its taps then stayed
fresh. That count stops for good if you change a pipe between the tank and those taps, or a power cut
empties the tank, and the line says which. An opening that gave no water isn't a flush.

Other changes can still sway a verdict: the tank's size and levels, the number of homes and their
use, or works and flushes on other streets. To see what a flush does by itself, change nothing else.

## Cutting the power
Low refill levels freshen the water, and `p` shows what they cost. With the power cut, the top line
says NO POWER, and the village lives on what its tank holds. The sample's lasts from Monday 00:00 to
Wednesday 20:10, when the top line says TANK DRY and homes start to go short.

A new or larger pipe then fills from the tank alone, and is refused if the tank holds too little. The
cut is part of the village, so it's kept with it, and a trial has no power for all eight weeks.

## Keeping a village, and comparing remedies
Keep the village with `k`, apply a remedy, and press `t`. A copy runs untouched for eight weeks, and
the last four are measured. Then go back with `b`, and try another. Here Quarry Rd is flushed every 7
days, then every 3, and then narrowed to 50 mm:

```
       Refill  Refill    Stale     Stale  Stale            Homes
Trial    from   up to  streets     water  share   Flushed  short
1         60%     90%        2  36,424 L     3%  40,000 L    0 L
2         60%     90%        1  22,400 L     2%  90,000 L    0 L
3         60%     90%        2  26,600 L     3%       0 L    0 L
```

Given a FILE, the program opens its village, paused, or the sample if there's no such file. Only `k`
writes it, and trials aren't in it. A file that can't be read, or has been damaged or edited, is
refused with exit status 1. With no FILE, the kept village lasts until you quit.

`k` writes only if there's no such file, or if it holds exactly what this run last read or wrote
there. Otherwise it leaves the file alone, and keeps the village until you quit, so move the file
aside and press `k` again. Two runs that write at the same instant aren't caught, and one can still
replace the other's work.

## What's proved
These hold for any village, in each minute and each change that's made to it. The numbers are those
of the rules in NOTES.md. The proofs cover the model's figures. It's only tested that each key asks
for the right change, that the screen shows those figures, and that a long run or a trial is just one
minute after another. REVIEWS.md has what reviews have found.

1. **Every liter is accounted for.** The liters pumped in equal those in the tank and pipes, plus
   those used, flushed and drained. What taps give is booked as used, what hydrants give as flushed,
   and what works let out of a pipe or the tank as drained.
2. **Water keeps its order and its age,** liter by liter, from the pump through the tank and across
   every junction to the taps. A new or larger pipe fills through those same queues, and a smaller
   pipe or tank drains from its outlet.
3. **Every pipe is full, and advances by exactly what's drawn beyond it.** Digging up a dead end
   leaves the other pipes joined as they were, with the water that they had.
4. **Flags come from the taps.** In a minute when a street's taps run, it's flagged just if a liter
   that reached them was over 7 days old. While they're dry, the flag stays as it was, however old
   the water in the pipe gets. A street with no homes, or no daily use, never has one. Nothing else
   changes a flag.
5. **A street's record is never understated.** Its oldest age rises to that of the oldest liter at
   its taps, and its flushed total by what its hydrant gave. Nothing else changes either, for as long
   as the street is there. The past week's figures are only tested.
6. **The tank never overflows,** and neither it nor a pipe is ever asked for water that it doesn't
   have. Homes get all that they want unless the tank runs dry. Then they share in proportion, to
   within a liter each minute, the rest is counted as short, and hydrants get nothing. How much homes
   want, how much an open hydrant draws, and that the rounding evens out over days are only tested.
7. **A trial never changes the village.** It runs an exact copy for eight weeks, which does in each
   minute what the village would. Only the last four weeks count. Each of their minutes adds what
   homes went short, what each hydrant gave, and the liters at each street's taps, each judged stale
   by its own age. Shares are rounded up, so 0% means no stale liter. That `t` copies the village on
   the screen, the count of stale streets, and matching streets between trials are only tested.
8. **Going back gives exactly the village that was kept,** paused. Starting over leaves the kept one
   alone. Turning a village into a file's text and back changes nothing in it. Writing that text to
   the disk, and opening the same village from there, are only tested.
9. **A file is checked every time it's opened,** and its village is refused if it fails. The checks
   are listed below. That they catch a bad village, and pass every good one, is only tested.
10. **While the power is cut, not one liter is pumped in,** as time passes, for works or in a trial.
    A cut ends a refill, and restoring the power doesn't start one. Time, works and settings never
    switch the power. During a cut, a new or larger pipe lowers the tank by just what it takes. It's
    refused for want of water only if the tank holds less than that, and then nothing changes. That
    an older file opens with power is only tested, and so is rule 11, that a village whose power is
    never cut runs as it did before there were cuts.

These are proved too:
- A routine flush starts at 09:00 on every nth day, and leaves an open hydrant alone. A timed flush
  shuts after its minutes, and a shut hydrant gives nothing.
- With power, the pump starts in a minute that begins at or below the lower level, and gives 600
  liters a minute up to the upper one.
- A change to a street, the tank or a hydrant takes effect, unless it's refused as in 10, and leaves
  the settings of all the others alone.
- After each minute, the pump's reading is just what was pumped in during it.
- Once its hydrant is shut, a flush stops being judged if its street has no homes or no daily use, if
  the size or length changes of a pipe that leads to its taps, or if a minute ends with the power cut
  and the tank empty (rule 12). That nothing else stops it, and the reason given, are only tested.
- Until a hydrant gives more water, its last flush isn't replaced, and a final verdict doesn't change.

## What's checked as it runs
A file is checked whenever it's opened, and before it's written. Its liters have to balance, its pipes
be full and form a tree on the map, its tank not overflow, and its water be in order of age. Its pump
can't be running without power, or have given more than it could. No street may have a flag without
using water, or a record that understates its own chart or last flush. What happened earlier can't
all be told from a village, so other damage is caught only by a checksum.

No water is younger than 0 minutes, no count overflows, and a street that's asked for exists. The
program isn't proved free of panics, and the proofs are about the calls that return.

## What's only tested
A second, plain village (src/plain_village.tests) moves one liter at a time, and shares only the daily
pattern of use with the real one. The two run side by side through forks, works on pipes and the
tank, routine flushes, power cuts, a dry tank and water old enough to flag a street, both in set
stories and under random changes. Every liter, flag and hydrant, the ledger and each row of the
report have to agree. So do each street's line on its last flush, the readings of the pump and the
hydrants, and the figures of three trials. After each change, the real village's file has to open.

Writing the file is tested on a simulated disk, which fails or loses power at each step in turn. That
`k` leaves others' work alone is tested with two runs on one file, which is also changed at random.

That every age on the map is whole (rule 13) is tested on random villages and screen sizes, and
behind each dialog.

Pipe sizes, the daily pattern of use, what a flush bought, the clock's pace, the screen and the keys
are tested by examples and random input. A script runs 600 streets through the built program, and
keeps, reopens and tries them, with power and without.
