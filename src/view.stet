// What the screen shows, and what each key does.
import extra/term_ui as ui
import extra/tui { Key, Run, Style }
import ./app { App }
import ./chart
import ./comparison { Table }
import ./flush_line
import ./grid { Direction }
import ./look { Band }
import ./map
import ./panel
import ./report
import ./sample
import ./trial { trial_minutes }

const notice_style = Style { color: :yellow, bold: true }

// A dialog covers whole rows, since its side could cut an age behind it from 16.0 d to 6.0 d.
const dialog_width: ui.Length = :fill

// This runs again after every key or timer, so change the state only inside a handler, such as
// `if ui.is_pressed(…)` or `if ui.every(…)`.
pub fn show(edit app: App) {
  if app.is_clock_running() and ui.every("clock", app.pace().beat) { app.beat() }
  ui.intercept_keys(_ => {
    app.notice.clear()
    false
  })

  header(app)
  match app.page {
    :map => map_page(edit app)
    :report => report_page(edit app)
    :trials => trials_page(edit app)
  }

  common_keys(edit app)
  match app.dialog {
    some(:start_over) => start_over_dialog(edit app)
    some(:go_back) => go_back_dialog(edit app)
    some(:help) => help_dialog(edit app)
    none => {}
  }

  trial_dialog(edit app)
}

fn map_page(edit app: App) {
  ui.row(height: :fill, () => {
    // These keys are beside the panel, since it has no row to spare at 80 by 24.
    ui.column(width: :fill, () => {
      key_line([("k", "keep"), ("b", "go back"), ("t", "trial"), ("c", "compare trials")])
      ui.canvas((edit frame) => map.draw(edit frame, app.village, app.cursor))
    })

    panel.show(app)
  })

  if app.notice.is_empty() { legend() } else { ui.label(app.notice, style: notice_style) }
  age_chart(app)
  flush_line.show(app)
  key_line([
    ("←↑↓→", "move"),
    ("wasd", "lay pipe"),
    ("x", "dig up"),
    ("tab", "setting"),
    ("-+", "change it"),
    ("n", "start over"),
  ])
  key_line([
    ("f", "flush"),
    ("o", "open/shut"),
    ("p", "power"),
    ("space", "pause"),
    ("[]", "speed"),
    ("r", "report"),
    ("?", "help"),
    ("q", "quit"),
  ])
  map_keys(edit app)
}

fn report_page(edit app: App) {
  shown = report.of(app.village)
  for heading in shown.headings { ui.label(heading, style: look.muted) }
  ui.scroll_list("report", shown.lines.size, at => {
    line = shown.lines[at]
    ui.label(line.text, style: if line.is_flagged { look.alarm } else { Style {} })
  })

  key_line([("r", "map"), ("↑↓", "scroll"), ("space", "pause"), ("[]", "speed"), ("q", "quit")])
  if ui.is_pressed(:char('r')) or ui.is_pressed(:escape) { app.page = :map }
}

fn trials_page(edit app: App) {
  ui.row(gap: 2, () => {
    ui.label("Trials", style: look.strong)
    ui.label("The clock is stopped on this page.", style: look.muted)
  })

  ui.separator()
  ui.column(height: :fill, gap: 1, () => if app.trials.is_empty() {
    ui.text("No trials yet. On the map, press t to run a copy of the village for eight weeks.")
  } else {
    trials_table(comparison.of_village(app.trials))
    if app.village.streets.get(app.compared_street) is some(street) {
      trials_table(comparison.of_street(app.trials, street))
    }
  })

  key_line([("c", "map"), ("←→", "street"), ("?", "help"), ("q", "quit")])
  if ui.is_pressed(:left) { app.compare_next_street(-1) }
  if ui.is_pressed(:right) { app.compare_next_street(1) }
  if ui.is_pressed(:char('c')) or ui.is_pressed(:escape) { app.page = :map }
}

fn trials_table(shown: Table) {
  ui.column(() => {
    ui.label(shown.title, style: look.strong)
    for heading in shown.headings { ui.label(heading, style: look.muted) }
    for row in shown.rows { ui.label(row) }
  })
}

table arrow_key(direction: Direction) -> Key {
  :up    => :up
  :down  => :down
  :left  => :left
  :right => :right
}

table laying_key(direction: Direction) -> Char {
  :up    => 'w'
  :down  => 's'
  :left  => 'a'
  :right => 'd'
}

fn map_keys(edit app: App) {
  for direction in Direction.all {
    if ui.is_pressed(arrow_key(direction)) { app.move_cursor(direction) }
    if ui.is_pressed(:char(laying_key(direction))) { app.lay(direction) }
  }

  if ui.is_pressed(:char('f')) { app.flush() }
  if ui.is_pressed(:char('o')) { app.open_or_shut() }
  if ui.is_pressed(:char('p')) { app.switch_power() }
  if ui.is_pressed(:char('x')) { app.dig_up() }
  if ui.is_pressed(:char('r')) { app.page = :report }
  if ui.is_pressed(:char('n')) { app.dialog = :start_over }
  if ui.is_pressed(:char('k')) { app.keep() }
  if ui.is_pressed(:char('b')) { app.dialog = :go_back }
  if ui.is_pressed(:char('t')) { app.start_trial() }
  if ui.is_pressed(:char('c')) { app.open_trials() }
  if ui.is_pressed(:tab) { app.choose_setting(1) }
  if ui.is_pressed(:tab, mods: :shift) { app.choose_setting(-1) }
  if ui.is_pressed(:char('-')) { app.turn_setting(:down) }
  if ui.is_pressed(:char('+')) or ui.is_pressed(:char('=')) { app.turn_setting(:up) }
}

fn common_keys(edit app: App) {
  if ui.is_pressed(:char(' ')) { app.is_paused = not app.is_paused }
  if ui.is_pressed(:char('[')) { app.change_speed(-1) }
  if ui.is_pressed(:char(']')) { app.change_speed(1) }
  if ui.is_pressed(:char('?')) { app.dialog = :help }
  if ui.is_pressed(:char('q')) { ui.quit() }
}

fn start_over_dialog(edit app: App) {
  ui.dialog("start over", "Start over?", width: dialog_width, gap: 1, () => {
    ui.text("This village, its report and any trials will be lost. The kept village stays.")
    key_line([("b", "blank sheet"), ("v", "sample village"), ("esc", "keep this one")])
    if ui.is_pressed(:char('b')) { app.start_over(sample.blank()) }
    if ui.is_pressed(:char('v')) { app.start_over(sample.lived_in()) }
    if ui.is_pressed(:escape) { app.dialog = none }
  })
}

fn go_back_dialog(edit app: App) {
  ui.dialog("go back", "Go back?", width: dialog_width, gap: 1, () => {
    ui.text(
      "The kept village is at {look.date(app.kept.now)}.\nThis one and its report will be lost."
    )
    key_line([("y", "go back"), ("esc", "stay here")])
    if ui.is_pressed(:char('y')) { app.go_back() }
    if ui.is_pressed(:escape) { app.dialog = none }
  })
}

fn trial_dialog(edit app: App) {
  minutes_run = app.running_trial?.minutes_run else return
  ui.dialog("trial", "A trial is running", width: dialog_width, gap: 1, () => {
    ui.text("A copy of the village is running for eight weeks.")
    ui.progress_bar(minutes_run, trial_minutes)
    key_line([("esc", "abandon it"), ("q", "quit")])
    if ui.is_pressed(:escape) { app.running_trial = none }
    if ui.is_pressed(:char('q')) { ui.quit() }
    if ui.every("trial", 1ms) { app.continue_trial() }
  })
}

const help = """
  Each stretch of pipe has the color of its water's age, counted from the
  pump. Water moves only when it's drawn farther on, so watch the arrows:
  they race along the trunk, and creep up the dead ends.

  A street's taps and hydrant are at its far end:
    ● has homes    ○ has none    ! its taps give water over 7 days old
  Pipes are  ─── up to 50 mm   ━━━ up to 100 mm   ■■■ wider

  Things to try on a flagged street:
    1. Flush it with f, and watch how soon the chart climbs back.
    2. Give it a routine flush, and read the cost in the report.
    3. Narrow its pipe instead, and see what its hydrant can still give.
    4. Lower the tank's refill levels, which freshens every street but
       leaves less water in reserve.

  p cuts the pump's power or restores it, to show what the reserve is for.
  k keeps the village, and b goes back to it, which undoes a remedy.
  t runs a trial of eight weeks on a copy, and c compares the trials.
  """

fn help_dialog(edit app: App) {
  ui.dialog("help", "Reading the map", width: dialog_width, gap: 1, () => {
    ui.text(help)
    key_line([("esc", "back")])
    if ui.is_pressed(:escape) or ui.is_pressed(:char('?')) or ui.is_pressed(:char('q')) {
      app.dialog = none
    }
  })
}

fn header(app: App) {
  flagged = app.village.streets.count(street => street.record.is_flagged())
  ui.row(gap: 2, () => {
    ui.label("Old Water in Dead Ends", style: look.strong)
    ui.label(look.date(app.village.now))
    if app.is_paused {
      ui.label("PAUSED", style: look.strong)
    } else {
      ui.label(app.pace().title, style: look.muted)
    }

    ui.spacer()
    if app.village.tank.water.liters == 0 {
      ui.label("TANK DRY", style: look.alarm)
    } else if not app.village.tank.has_power {
      ui.label("NO POWER", style: look.alarm)
    }

    ui.label("{flagged} flagged", style: if flagged > 0 { look.alarm } else { look.muted })
  })
}

fn age_chart(app: App) {
  village = app.village
  ui.canvas(height: :percent(22), (edit frame) => match app.cursor {
    :tank => chart.draw(
      edit frame,
      ["Oldest", "water to", "leave tank"],
      village.tank_history,
      village.now,
    )
    :end_of(at) => chart.draw(
      edit frame,
      ["Oldest", "water at", "its taps"],
      village.streets[at].record.history,
      village.now,
    )
  })
}

fn legend() {
  var runs: List<Run> = [Run { text: "Days old, up to", style: look.muted }]
  for band in Band.all {
    runs.push(Run { text: " ■{band.label}", style: band.style() })
  }

  runs.push(Run { text: "   ! over 7 at the taps", style: look.muted })
  ui.styled_text(runs, wraps: false)
}

fn key_line(keys: [(Str, Str)]) {
  var runs = List<Run>()
  for (key, action) in keys {
    runs.push(Run { text: key, style: look.strong })
    runs.push(Run { text: " {action}  ", style: look.muted })
  }

  ui.styled_text(runs, wraps: false)
}
