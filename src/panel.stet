// The panel beside the map, with the settings and readings of whatever the cursor is on.
import extra/term_ui as ui
import extra/tui { Style }
import ./app { App }
import ./clock { Minute, day }
import ./flush { Flush }
import ./look
import ./record { Record }
import ./setting { StreetSetting, TankSetting }
import ./tank { Tank }
import ./village { Village }

const columns = 30

pub fn show(app: App) {
  match app.cursor {
    :tank => ui.panel("Tank", width: :fixed(columns), () => tank_lines(app))
    :end_of(at) =>
      ui.panel(app.village.streets[at].name, width: :fixed(columns), () => street_lines(app, at))
  }
}

fn street_lines(app: App, at: Size) {
  street = app.village.streets[at]
  for setting in StreetSetting.all {
    setting_line(setting.title, setting.value(street.plan), setting == app.street_setting)
  }

  ui.separator()
  line("Pipe holds", look.liters(street.plan.liters_held()))
  line("Drawn beyond", "{look.liters(app.village.daily_use_beyond(at))}/day")
  line("Used up in", turnover(street.plan.liters_held(), app.village.daily_use_beyond(at)))
  if street.record.is_flagged() {
    line("At the taps", "{look.days_if_any(street.record.tap_age)} STALE", look.alarm)
  } else {
    line("At the taps", look.days_if_any(street.record.tap_age))
  }

  title = if street.hydrant is :shut { "Hydrant, shut" } else { "Hydrant, OPEN" }
  line(title, hydrant_reading(app.village, at))
}

pub fn hydrant_reading(village: Village, at: Size) -> Text {
  street = village.streets[at]
  if street.hydrant is :shut { return "{look.liters(village.hydrant_flow(at))}/min" }
  liters = street.record.hydrant_liters else return "-"
  "{look.liters(liters)}/min"
}

fn tank_lines(app: App) {
  (village, tank) = (app.village, app.village.tank)
  for setting in TankSetting.all {
    setting_line(setting.title, setting.value(tank), setting == app.tank_setting)
  }

  daily_use = village.streets.sum(street => street.plan.daily_liters())
  ui.separator()
  line("Holds", look.liters(tank.water.liters))
  line("Level", "{tank.water.liters * 100 / tank.capacity}%")
  line("Homes draw", "{look.liters(daily_use)}/day")
  line("Used up in", turnover(tank.water.liters, daily_use))
  line(
    "Oldest water",
    look.days_if_any(tank.water.oldest().map(pumped_at => Size(village.now - pumped_at))),
  )
  line("Pump", pump_state(tank))
}

pub fn pump_state(tank: Tank) -> Text {
  if not tank.has_power { return "no power" }
  if tank.last_delivery() > 0 { "{look.liters(tank.last_delivery())}/min" } else { "off" }
}

// Says in one line what the selected street's last flush achieved.
pub fn flush_line(app: App) {
  :end_of(at) = app.cursor else return ui.label(
    "The pump fills the tank with new water, which leaves in the order it came.",
    style: look.muted,
  )
  street = app.village.streets[at]
  if flush_text(street.record, app.village.now) is some(text) { return ui.label(text) }

  liters = app.village.hydrant_flow(at) * street.plan.flush_minutes
  ui.label(
    "Never flushed. Press f to throw away up to {look.liters(liters)}, and see what that buys.",
    style: look.muted,
  )
}

// Returns none if the street has never been flushed.
pub fn flush_text(record: Record, now: Minute) -> Text? {
  if record.opening is some(opening) {
    return describe(Flush { age_before: opening.age_before }, now)
  }

  flush = try record.last_flush
  if flush.liters > 0 or flush.outcome is :running { return describe(flush, now) }

  // In an older file, an opening that gave no water may have taken the last flush's place.
  if record.flushed_liters > 0 { "No verdict was kept on its last flush." } else { none }
}

fn describe(flush: Flush, now: Minute) -> Text {
  liters = look.liters(flush.liters)
  change = "Last flush: {liters}. Taps {look.days_if_any(flush.age_before)} →"
  match flush.outcome {
    :running => "Flushing: {liters} thrown away so far."
    :untested(_) => "Last flush: {liters}. No tap has run since."
    :still_stale(age) => "{change} {look.days(age)}, which is stale."
    :holding(age, shut_at) =>
      "{change} {look.days(age)}, and not stale {look.days(now - shut_at)} later."
    :wore_off(age, lasted) => "{change} {look.days(age)}, but stale {look.days(lasted)} later."
    :out_of_use(some(age)) => "{change} {look.days(age)}, and then out of use."
    :out_of_use(none) => "Last flush: {liters}. No tap was in use to show what it bought."
    :interrupted(some(age), :pipe_changed) =>
      "{change} {look.days(age)}, and then a pipe was changed."
    :interrupted(some(age), :tank_ran_dry) =>
      "{change} {look.days(age)}, and then the tank ran dry."
    :interrupted(none, :pipe_changed) =>
      "Last flush: {liters}. A pipe was changed before it could be judged."
    :interrupted(none, :tank_ran_dry) =>
      "Last flush: {liters}. The tank ran dry before it could be judged."
  }
}

// How long the homes take to draw this much.
fn turnover(liters: Size, daily_use: Size) -> Text {
  if daily_use == 0 { "never" } else { look.days(liters * day / daily_use) }
}

fn setting_line(title: Str, value: Str, is_selected: Bool) {
  if is_selected {
    line(title, "- {value} +", Style { reverse: true })
  } else {
    line(title, "{value}  ")
  }
}

fn line(title: Str, value: Str, style: Style = Style {}) {
  ui.row(style: style, () => {
    ui.label(title, style: style, width: :fill)
    ui.label(value, style: style)
  })
}
