// A Session runs the view with no terminal.
import ./sample
import ./street { Plan }

const up = "\x1b[A"
const down = "\x1b[B"
const right = "\x1b[C"
const left = "\x1b[D"

type Desk { app: App, session: ui.Session }

fn Desk.new(take app: App) -> Desk {
  var desk = Desk { app, session: ui.Session.new((80, 24)) }
  _ = desk.screen()
  desk
}

fn Desk.screen(edit self) -> Text {
  frame = @session.render((edit provider) => with ui.View = edit provider { show(edit @app) })
  frame.text()
}

// Returns the screen after these keys.
fn Desk.press(edit self, keys: Str) -> ignorable Text {
  @session.send_keys(keys)
  @screen()
}

fn Desk.wait(edit self, time: Duration) -> ignorable Text {
  for _ in 0..time.ms() / 100 {
    @session.advance(100ms)
    _ = @screen()
  }

  @screen()
}

// A new village with one street, which has the cursor.
fn one_street(plan: Plan = Plan {}) -> Desk {
  var village = sample.blank()
  _ = village.lay(:tank, :right, plan)
  Desk.new(App.new(village))
}

test "the clock runs at the speed that it shows, and stops while paused" {
  var desk = one_street()
  expect desk.wait(1s).contains("Week 1, Mon 06:00  6 hours/s")
  desk.press("]")
  expect desk.wait(1s).contains("Week 1, Tue 06:00  1 day/s")
  desk.press(" ")
  expect desk.wait(1s).contains("Week 1, Tue 06:00  PAUSED")
  desk.press(" ]]]")
  expect desk.wait(1s).contains("Week 2, Tue 06:00  1 week/s")
}

test "the cursor starts on the worst street, and the arrows move it to the nearest junction" {
  var desk = Desk.new(App.new(sample.lived_in()))
  expect desk.screen().contains("2 streets flagged") and desk.app.cursor == :end_of(9)
  desk.press(right + down)
  expect desk.app.cursor == :end_of(9)
  desk.press(up + left)
  expect desk.app.cursor == :end_of(2)
  desk.press(down + left + left + left)
  expect desk.app.cursor is :tank
}
