// The panel beside the map, with the settings and readings of whatever the cursor is on.
import extra/term_ui as ui
import extra/tui { Style }
import ./app { App }
import ./clock { day }
import ./look
import ./setting { StreetSetting, TankSetting }
import ./tank { Tank }
import ./village { Village }

const columns = 30

pub fn show(app: App) {
  match app.cursor {
    :tank => ui.panel("Tank", width: :fixed(columns), () => tank_lines(app))
    :end_of(at) =>
      ui.panel(app.village.streets[at].name, width: :fixed(columns), () => street_lines(app, at))
  }
}

fn street_lines(app: App, at: Size) {
  street = app.village.streets[at]
  for setting in StreetSetting.all {
    setting_line(setting.title, setting.value(street.plan), setting == app.street_setting)
  }

  ui.separator()
  line("Pipe holds", look.liters(street.plan.liters_held()))
  line("Drawn beyond", "{look.liters(app.village.daily_use_beyond(at))}/day")
  line("Used up in", turnover(street.plan.liters_held(), app.village.daily_use_beyond(at)))
  if street.record.is_flagged() {
    line("At the taps", "{look.days_if_any(street.record.tap_age)} STALE", look.alarm)
  } else {
    line("At the taps", look.days_if_any(street.record.tap_age))
  }

  title = if street.hydrant is :shut { "Hydrant, shut" } else { "Hydrant, OPEN" }
  line(title, hydrant_reading(app.village, at))
}

pub fn hydrant_reading(village: Village, at: Size) -> Text {
  street = village.streets[at]
  if street.hydrant is :shut { return "{look.liters(village.hydrant_flow(at))}/min" }
  liters = street.record.hydrant_liters else return "-"
  "{look.liters(liters)}/min"
}

fn tank_lines(app: App) {
  (village, tank) = (app.village, app.village.tank)
  for setting in TankSetting.all {
    setting_line(setting.title, setting.value(tank), setting == app.tank_setting)
  }

  daily_use = village.streets.sum(street => street.plan.daily_liters())
  ui.separator()
  line("Holds", look.liters(tank.water.liters))
  line("Level", "{tank.water.liters * 100 / tank.capacity}%")
  line("Homes draw", "{look.liters(daily_use)}/day")
  line("Used up in", turnover(tank.water.liters, daily_use))
  line(
    "Oldest water",
    look.days_if_any(tank.water.oldest().map(pumped_at => Size(village.now - pumped_at))),
  )
  line("Pump", pump_state(tank))
}

pub fn pump_state(tank: Tank) -> Text {
  if not tank.has_power { return "no power" }
  if tank.last_delivery() > 0 { "{look.liters(tank.last_delivery())}/min" } else { "off" }
}

// How long the homes take to draw this much.
fn turnover(liters: Size, daily_use: Size) -> Text {
  if daily_use == 0 { "never" } else { look.days(liters * day / daily_use) }
}

fn setting_line(title: Str, value: Str, is_selected: Bool) {
  if is_selected {
    line(title, "- {value} +", Style { reverse: true })
  } else {
    line(title, "{value}  ")
  }
}

fn line(title: Str, value: Str, style: Style = Style {}) {
  ui.row(style: style, () => {
    ui.label(title, style: style, width: :fill)
    ui.label(value, style: style)
  })
}
