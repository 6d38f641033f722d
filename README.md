# Old Water in Dead Ends

A running model of a village's water mains, for the terminal. It colors water by its age, flags the
streets whose taps give stale water, and shows what flushing a dead end really achieves.

    stet build
    tmp/main

It needs a terminal of at least 80 by 24, and looks best in 256 colors.

```
           School    Chapel      Pond      Farm   │Length               450 m  │
                 ●         ●─────▶───●         ○  │Homes                    2  │
            3.3 d┃    3.3 d┃    4.3 d          ┃  │Use per home     400 L/day  │
   Tank          ▲         ▲                   ┃  │Flush for           10 min  │
     ▕▅▅▅▏ Church┃     High┃   Market      Mill▲  │Routine flush        never  │
     ▕███▏■■▶■■■■●■■▶■■■■■■●■■■■■▶■■■●■■■■■■▶■■●  │────────────────────────────│
     ▕███▏  2.3 d     3.3 d█    3.3 d     4.3 d█  │Pipe holds           7,952 L│
                           ▼                   █  │Drawn beyond       800 L/day│
          Orchard    Bridge█      Elm    Quarry▼  │Used up in            10.0 d│
                 ●━━━━━━━◀━●■■■■■■■▶■!         !  │At the taps     10.3 d STALE│
            6.3 d     4.3 d     9.3 d    ≈OPEN≈   │Hydrant, OPEN    1,000 L/min│
```

It opens on a sample village, with the cursor on its worst street. Press `f` to flush that street,
and watch the chart: 10,000 liters buy a few days. Then press `-` three times to narrow its pipe to
50 mm, which holds its water to about 7 days with no flushing, down from 16, but leaves its hydrant
only 177 liters a minute. Lower the tank's refill levels too, and its flag stays off.

| Key | What it does |
|-|-|
| arrows | Move between the tank and the streets |
| `w` `a` `s` `d` | Lay a street up, left, down or right from the cursor |
| `x` | Dig up a dead end |
| Tab, then `-` `+` | Choose a setting and change it. A street has its pipe, homes, daily use and flushing, and the tank has its size and refill levels |
| `f` | Flush the street for its set time |
| `o` | Open its hydrant, or shut it |
| Space, `[` `]` | Pause, or run slower or faster, up to a week a second |
| `r` | The report: each street's oldest water and liters flushed, and where every liter went |
| `n` | Start over, from a blank sheet or the sample |
| `?` | Help |
| `q` | Quit, and print the report |

It models age and volume, and not pressure or chlorine. Nothing is saved. NOTES.md has the model's
rules.

## What's proved
- Whatever is done to a village, the liters pumped in equal those in the tank and pipes, plus those
  used, flushed and drained. Which of those three a liter is booked under is only tested.
- Water that's pushed through a pipe leaves in the order it entered, liter by liter, and each liter
  keeps the time it was pumped.
- As water is drawn, each pipe stays as full as it was and advances by exactly what's drawn beyond
  it, and each street gets exactly its draw. That the right liters cross each junction is only tested.
- In a minute when a street's taps run, it's flagged just if they were given a liter over 7 days old.
  In a minute when they don't, its flag stays as it was, whatever the hydrant throws away.
- When water is recorded at the taps, the street's oldest age rises to cover every liter of it, and
  no further. What's left for the hydrant is added to its flushed total.
- The tank never overflows.
- Rationing gives nobody more than they asked for, holds back no water that's wanted, and gives
  hydrants nothing while a home goes short.

That the tank and pipes never give water that they don't have is checked on every draw.

## What's only tested
How the village joins those parts each minute, and the ages that result, are compared with models
that follow single liters. Pipe sizes, the daily pattern of use, the pump's levels, hydrant rates,
what a flush bought, the past week's figures, the report's text, the screen and the keys are tested
by examples and random input. A script runs 600 streets through the built program.
