# Old Water in Dead Ends

Water grows stale in pipes where few people draw it. This program is for a trainee at a small water
utility who wants to see why, and what can be done about it. It runs a model of a village's mains in
the terminal, colors the water by its age, and flags each street whose taps give stale water, which
is water over 7 days old. You can flush a dead end, narrow its pipe or lower the tank's refill levels,
and then compare what each remedy achieves and how much water it throws away.

## Starting it
You need a terminal of at least 80 by 24, and it looks best in 256 colors. Run these commands in the
project's folder:

    stet build
    tmp/main

It opens on a sample village, with the clock running. The cursor is on Quarry Rd, whose taps give
water that is 16 days old. A `!` marks each flagged street.

```
Old Water in Dead Ends  Week 4, Mon 00:00  6 hours/s                   2 flagged
k keep  b go back  t trial  c compare trials      ╭ Quarry Rd ─────────────────╮
                                                  │Pipe              - 150 mm +│
           School    Chapel      Pond      Farm   │Length               450 m  │
                 ●         ●────▶────●         ○  │Homes                    2  │
            3.1 d┃    3.1 d┃    4.1 d          ┃  │Use per home     400 L/day  │
   Tank          ┃         ▲                   ┃  │Flush for           10 min  │
     ▕▆▆▆▏ Church▲     High┃   Market      Mill▲  │Routine flush        never  │
     ▕███▏■■▶■■■■●■■▶■■■■■■●■■▶■■■■■■●■■■■■■■▶■●  │────────────────────────────│
     ▕███▏  3.1 d     3.1 d▼    3.1 d     6.1 d▼  │Pipe holds           7,952 L│
                           █                   █  │Drawn beyond       800 L/day│
          Orchard    Bridge█      Elm    Quarry█  │Used up in            10.0 d│
                 ●━━━━━━━◀━●■■■■■■■▶■!         !  │At the taps     16.0 d STALE│
            6.1 d     4.1 d     9.1 d    16.0 d   │Hydrant, shut    1,000 L/min│
                                                  ╰────────────────────────────╯
Days old, up to ■2 ■3 ■4 ■5 ■7 ■10 ■14 ■21 ■more   ! over 7 at the taps
Oldest    21 d┐                                                     ▁▁▁▁▁▁▁▁▁▁▁
water at      │                                           ▁▂▃▄▄▅▆▇▇████████████
its taps      │                                ▁▂▂▃▄▅▅▆▇███████████████████████
              │                      ▁▂▃▄▄▅▆▇▇█████████████████████████████████
▲ flush      0└──────────────────────┴wk 1─────────┴wk 2─────────┴wk 3─────────┴
Never flushed. Press f to throw away up to 10,000 L, and see what that buys.
←↑↓→ move  wasd lay pipe  x dig up  tab setting  -+ change it  n start over
f flush  o open/shut  p power  space pause  [] speed  r report  ? help  q quit
```

## Flush a street, and compare that with other remedies
1. The clock has run while you read, so press `b` and then `y`. That goes back to the village that
   the program opened on, and pauses it.
2. Press `f` to flush Quarry Rd, and Space to start the clock. The chart drops, and then climbs again.
   After about 15 seconds, the line under it gives the verdict:

       Last flush: 10,000 L. Taps 16.0 d → 5.1 d, but stale 3.0 d later.

3. One flush doesn't last, so try one every week. Press `b` and `y` to go back, Shift-Tab to choose
   "Routine flush", and `+` seven times. Then press `t` for a trial, which runs a copy of the village
   for eight weeks and measures the last four. Wait for the Trials page to open, here and after each
   `t` below.
4. Try a flush every three days. Press `c` to return to the map, `b` and `y` to go back, `+` three
   times, and `t`.
5. Try a narrower pipe with no flushing. Press `c`, `b` and `y`, then Tab to choose "Pipe", `-` three
   times, and `t`.
6. Keep that pipe, and lower the tank's refill levels too. Press `c`, and then Up once and Left four
   times to reach the tank. Press Tab, `-` four times, Tab, `-` four times, and `t`. This time the
   Trials page opens on Church St, so press Right nine times to see Quarry Rd again.

The Trials page now compares the four remedies:

```
The village, in the last four of each trial's eight weeks
       Refill  Refill    Stale     Stale  Stale            Homes
Trial    from   up to  streets     water  share   Flushed  short
1         60%     90%        2  36,424 L     3%  40,000 L    0 L
2         60%     90%        1  22,400 L     2%  90,000 L    0 L
3         60%     90%        2  26,600 L     3%       0 L    0 L
4         40%     70%        1  22,400 L     2%       0 L    0 L

Quarry Rd, in the last four of each trial's eight weeks
                Flush    Routine   Oldest  Stale
Trial    Pipe     for      flush  at taps  share   Flushed
1      150 mm  10 min  every 7 d   10.5 d    63%  40,000 L
2      150 mm  10 min  every 3 d    7.0 d     0%  90,000 L
3       50 mm  10 min      never    7.4 d    19%       0 L
4       50 mm  10 min      never    6.7 d     0%       0 L
```

A flush every three days keeps Quarry Rd fresh, but throws away 90,000 liters in four weeks. The
narrow pipe and the lower levels together do it with no flushing. Their price is a hydrant that gives
only 177 liters a minute, and less water in reserve. Press `q` to quit.

## The keys
| Key | What it does |
|-|-|
| arrows | Move between the tank and the streets. |
| `w` `a` `s` `d` | Lay a street up, left, down or right from the cursor. |
| `x` | Dig up a dead end. |
| Tab or Shift-Tab, then `-` `+` | Choose a setting and change it. A street has its pipe, homes, daily use and flushing, and the tank has its size and refill levels. |
| `f` | Flush the street for its set time. |
| `o` | Open its hydrant, or shut it. |
| `p` | Cut the pump's power, or restore it. |
| Space, `[` `]` | Pause, or run slower or faster, up to a week a second. |
| `r` | Show the report, which has each street's oldest water and liters flushed, and where every liter went. |
| `k` | Keep the village, and write it to its file if you named one. |
| `b`, then `y` | Go back to the kept village. |
| `t` | Run a trial. Esc abandons it. |
| `c` | Compare the latest six trials. Left and Right choose a street. |
| `n` | Start over, from a blank sheet or the sample. That clears the trials, but not the kept village. |
| `?` | Show the help. |
| `q` | Quit, and print the report and any trials. |

## Judging a flush
The line under the chart says what a street's last flush cost, and how long its taps then stayed
fresh. If something makes the rest impossible to tell, such as a change to the street's pipe, the
count stops for good, and the line says why.

Other changes can still sway a verdict: the tank's size and levels, the number of homes and their
use, or works and flushes on other streets. To see what a flush does by itself, change nothing else.

## Cutting the power
Low refill levels freshen the water, and `p` shows what they cost. With the power cut, the top line
says NO POWER, and the village lives on what its tank holds. The sample's tank lasts from Monday 00:00
to Wednesday 20:10, when the top line says TANK DRY and homes start to go short.

During a cut, a new or larger pipe fills from the tank alone. If the tank holds too little, the key
is refused with a notice. The cut is part of the village, so it's kept with it, and a trial has no
power for all eight weeks.

## Keeping a village in a file
The kept village lasts until you quit, unless you name a file, as in `tmp/main ours.village`. The
program then opens that file's village, paused, or starts as usual if there's no such file. A file
that can't be read, or has been damaged or edited in any way, is refused with exit status 1.

Only `k` writes the file, and trials aren't in it. `k` writes only if there's no such file, or if it
holds exactly what this run last read or wrote there. Otherwise it says that the file has changed,
and keeps the village until you quit, so move the file aside and press `k` again.

## Limits
- The model has age and volume, but not pressure or chlorine.
- A trial counts only the routine flushes that fall in its last four weeks, so a rarer routine can
  cost more. From the sample's start, flushing Quarry Rd every 16 days costs 10,000 L, and every 17
  days costs 20,000 L.
- The Trials page doesn't say that a trial had no power.
- Dry taps go on showing their last age.
- The tank's "Used up in" leaves out hydrants, so an open one can empty the tank much sooner.
- `q` quits without asking, and whatever you haven't kept in a file is lost.
- `k` can replace a file that's marked read-only.
- If two runs write one file at the same instant, one can still replace the other's work.

## What is proved
`stet prove` shows that these hold for any village, in each minute and each change that's made to it.
They are about the model's figures, and not about the screen or the keys. They cover the calls that
return, since the program isn't proved free of panics.

- **Every liter is accounted for.** The liters pumped in equal those in the tank and pipes, plus
  those used, flushed and drained. What taps give is booked as used, what hydrants give as flushed,
  and what works let out of a pipe or the tank as drained.
- **Water keeps its order and its age,** liter by liter, from the pump through the tank and across
  every junction to the taps. A new or larger pipe fills in that same order, and a smaller pipe or
  tank drains from its outlet.
- **Every pipe is full, and advances by exactly what's drawn beyond it.** Digging up a dead end
  leaves the other pipes joined as they were, with the water that they had.
- **Flags come from the taps.** In a minute when a street's taps run, it's flagged just if a liter
  that reached them was over 7 days old. While they're dry, the flag stays as it was, however old the
  water in the pipe gets. A street with no homes, or no daily use, never has one. Nothing else changes
  a flag.
- **A street's oldest water ever, and its flushed total, are never understated.** The first rises to
  the age of the oldest liter at its taps, and the second by what its hydrant gave. Nothing else
  changes either, for as long as the street is there.
- **The tank never overflows,** and neither it nor a pipe is ever asked for water that it doesn't have.
- **Homes come first.** They get all that they want unless the tank runs dry. Then they share in
  proportion, to within a liter each minute, the rest is counted as short, and hydrants get nothing.
- **The pump keeps to its levels.** With power, it starts in a minute that begins at or below the
  lower level, and gives 600 liters a minute up to the upper one. After each minute, its reading is
  just what was pumped in during it.
- **While the power is cut, not one liter is pumped in,** as time passes, for works or in a trial. A
  cut ends a refill, and restoring the power doesn't start one. Time, works and settings never switch
  the power. During a cut, a new or larger pipe lowers the tank by just what it takes. It's refused
  for want of water only if the tank holds less than that, and then nothing changes.
- **A change to a street, the tank or a hydrant takes effect,** unless it's refused for want of water,
  and leaves the settings of all the others alone.
- **Hydrants keep their times.** A routine flush starts at 09:00 on every nth day, counted from the
  model's first, and leaves an open hydrant alone. A timed flush shuts after its minutes, and a shut
  hydrant gives nothing.
- **A flush stops being judged in three cases,** once its hydrant is shut: its street has no homes or
  no daily use; a pipe between the tank and its taps changes its size or length; or a minute ends with
  the power cut and the tank empty. Until the hydrant gives more water, that flush isn't replaced, and
  a final verdict doesn't change.
- **A trial never changes the village.** It runs an exact copy for eight weeks, which does in each
  minute what the village would. Each minute of the last four adds what homes went short, what each
  hydrant gave, and the liters at each street's taps, each judged stale by its own age. The stale
  share of those liters is rounded up to a whole percent, so 0% means that none was stale.
- **Going back gives exactly the village that was kept,** paused. Starting over leaves the kept one
  alone. Turning a village into a file's text and back changes nothing in it.

## What is checked as it runs
A file is checked whenever it's opened, and before it's written. Its liters have to balance, its pipes
be full and form a tree on the map, its tank not overflow, and its water be in order of age. Its pump
can't be running without power, or have given more than it could. No street may have a flag without
using water, a record that understates its own chart or last flush, or a hydrant that disagrees with
its record. What happened earlier can't all be told from a village, so other damage is caught only by
a checksum.

The program also checks that no water is younger than 0 minutes, that no count overflows, and that a
street that's asked for exists.

## What is only tested
`stet test --scripts` runs the tests. Nothing in this list is proved.

- **The screen and the keys.** Tests show that each key asks for the right change, that the screen
  shows the model's figures, that the clock keeps its pace, and that every age on the map is whole.
- **The amounts that are drawn.** Tests cover pipe sizes, how much homes want through the day, how
  much an open hydrant draws, and that the rounding in a shortage evens out over days.
- **Figures over many minutes.** Tests cover the report's past week, and show that a long run or a
  trial is just one minute after another.
- **What a flush bought.** Tests cover its verdict, the reason that's given when its judging stops,
  and that nothing but the three cases above stops it.
- **The Trials page.** Tests show that `t` copies the village on the screen, and cover the count of
  stale streets and how streets are matched between trials.
- **The file.** Tests show that a kept village comes back from the disk, that older files still open,
  and that a file's checks catch bad villages and pass good ones. Writing is tried on a simulated disk
  that fails or loses power at each step in turn, and with two runs on one file that is also changed
  at random.

Many of these tests compare the real village with a second, plain one (src/plain_village.tests), which
moves one liter at a time and shares only the daily pattern of use with it. The two run side by side,
in set stories and under random changes, and have to agree on every liter, flag, hydrant, flush line
and row of the report, and on three trials. Other tests press keys, both chosen and random, on screens
of many sizes. A script runs 600 streets through the built program.

NOTES.md has the finer rules, and AGENTS.md tells a programmer where things are.
