// The helpers for every test that presses keys and reads the screen.
import extra/term_ui as ui
import extra/tui { Frame, Style }
import ./app { App }
import ./clock
import ./look
import ./sample
import ./street { Plan }
import ./view

pub const up = "\x1b[A"
pub const down = "\x1b[B"
pub const right = "\x1b[C"
pub const left = "\x1b[D"
pub const shift_tab = "\x1b[Z"
pub const escape = "\x1b"

// These keys move the sample's cursor there from Quarry Rd.
pub const to_the_tank = up + left.repeat(4)

// The program at 80 by 24. A Session runs its view with no terminal.
pub data Desk { app: App, session: ui.Session }

pub fn Desk.new(take app: App) -> Desk {
  var desk = Desk { app, session: ui.Session.new((80, 24)) }
  _ = desk.screen()
  desk
}

// A new village with one street, which has the cursor.
pub fn one_street(plan: Plan = Plan {}) -> Desk {
  var village = sample.blank()
  _ = village.lay(:tank, :right, plan)
  Desk.new(App.new(village))
}

// The sample, paused at Week 4, Mon 00:00 with the cursor on Quarry Rd, and kept.
pub fn kept_sample() -> Desk {
  var desk = Desk.new(App.new(sample.lived_in()))
  desk.press(" k")
  desk
}

// The sample, with Quarry Rd flushed at Mon 00:00, at a later time in that week.
pub fn flushed_sample(time: Str) -> Desk {
  var desk = kept_sample()
  desk.press("f")
  desk.run_to(time)
  desk
}

// The sample at Thu 00:00, when a cut has emptied its tank.
pub fn dry_sample() -> Desk {
  var desk = kept_sample()
  desk.press("p")
  desk.run_to("Thu 00:00")
  desk
}

// Returns the screen after these keys.
pub fn Desk.press(edit self, keys: Str) -> ignorable Text {
  @session.send_keys(keys)
  @screen()
}

pub fn Desk.wait(edit self, time: Duration) -> ignorable Text {
  for _ in 0..time.ms() / 100 {
    @session.advance(100ms)
    _ = @screen()
  }

  @screen()
}

// Runs the village to a time in its fourth week, such as "Tue 00:00", and returns the screen.
pub fn Desk.run_to(edit self, time: Str) -> ignorable Text {
  while look.date(@app.village.now) != "Week 4, {time}" {
    expect @app.village.now < 4 * clock.week
    @app.village.step()
  }

  @screen()
}

pub fn Desk.run_to_week(edit self, number: Size) {
  @app.village.run((number - 1) * clock.week - @app.village.now)
}

// Presses t, and returns the page that opens when the trial is over.
pub fn Desk.trial(edit self) -> ignorable Text {
  expect @press("t").contains("A trial is running")
  while @app.running_trial is not none { @wait(100ms) }
  @screen()
}

fn Desk.frame(edit self) -> Frame {
  @session.render((edit provider) => with ui.View = edit provider { view.show(edit @app) })
}

pub fn Desk.screen(edit self) -> Text { @frame().text() }

// Returns whether some row of the screen has these words in a run, whatever the spaces between.
pub fn shows(screen: Str, words: Str) -> Bool {
  screen.lines().any(line => line.words().list().join(" ").contains(words))
}

// Returns the warnings on the top line.
pub fn warnings(screen: Str) -> List<Str> {
  ["NO POWER", "TANK DRY"].filter(warning => screen.lines()[0].contains(warning))
}

// Returns the line on the selected street's last flush, which is above the two lines of keys.
pub fn Desk.flush_line(edit self) -> Text { @screen().lines()[21].trim_end() }

// Returns whether the header, the map, the panel and the report each show a flag.
pub fn Desk.flags_shown(edit self) -> List<Bool> {
  screen = @screen()
  is_reported = @press("r").contains("STALE")
  @press("r")
  is_marked = screen.contains("■!") or screen.contains("▶!")
  [screen.contains("1 flagged"), is_marked, screen.contains("STALE"), is_reported]
}

// Returns the ages on the map, row by row, and any pieces of one. Nothing else is written in the
// water's colors but the legend.
pub fn Desk.ages_on_map(edit self) -> List<Text> {
  runs = @frame().runs().flat_map(row => row.filter(run => {
    style = Style { ..run.style, dim: false }  // A dialog dims what's behind it.
    look.Band.all.any(band => band.style() == style) and not run.text.contains("■")
  }))

  var written = ""
  for run in runs {
    for char in run.text.chars {
      written.push_char(if char.utf8_size() == 1 { char } else { '|' })
    }

    written.push('|')
  }

  written.split('|').filter(piece => not piece.is_blank()).map(piece => "{piece}")
}

// Returns the liters in the tank, and all that have been pumped in.
pub fn Desk.held_and_pumped(self) -> (Int, Int) {
  (@app.village.tank.water.liters, @app.village.ledger.pumped)
}
