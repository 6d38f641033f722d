// The values that the trainee can turn up and down, and how far one key press moves each.
import ./look
import ./street { Diameter, Plan }
import ./tank { Levels, Tank }
import ./village { Village }

const meters_step = 50
const daily_liters_step = 50
const capacity_step = 10_000
const percent_step = 5

pub type Turn = down | up

pub table StreetSetting | title: Str {
  diameter              | "Pipe"
  length                | "Length"
  homes                 | "Homes"
  daily_use             | "Use per home"
  flush_time            | "Flush for"
  routine               | "Routine flush"
}

pub table TankSetting | title: Str {
  capacity            | "Size"
  start               | "Refill from"
  stop                | "Refill up to"
}

pub fn StreetSetting.value(self, plan: Plan) -> Text {
  match self {
    :diameter => "{plan.diameter.millimeters} mm"
    :length => "{plan.meters.with_commas()} m"
    :homes => "{plan.homes}"
    :daily_use => "{look.liters(plan.daily_liters_per_home)}/day"
    :flush_time => "{plan.flush_minutes} min"
    :routine => match plan.flush_every {
      none => "never"
      some(1) => "daily"
      some(days) => "every {days} d"
    }
  }
}

pub fn TankSetting.value(self, tank: Tank) -> Text {
  match self {
    :capacity => look.liters(tank.capacity)
    :start => "{tank.levels.start}%"
    :stop => "{tank.levels.stop}%"
  }
}

pub fn StreetSetting.turn(self, edit village: Village, at: Size, turn: Turn) {
  var plan = copy village.streets[at].plan
  match self {
    :diameter =>
      plan.diameter = Diameter.all.get(turned(Int(plan.diameter), turn, 1, 0)) else plan.diameter
    :length => plan.meters = turned(plan.meters, turn, meters_step, meters_step)
    :homes => plan.homes = turned(plan.homes, turn, 1, 0)
    :daily_use =>
      plan.daily_liters_per_home = turned(plan.daily_liters_per_home, turn, daily_liters_step, 0)
    :flush_time => plan.flush_minutes = turned(plan.flush_minutes, turn, 1, 1)
    :routine => {
      days = turned(plan.flush_every else 0, turn, 1, 0)
      plan.flush_every = if days > 0 { days } else { none }
    }
  }

  village.set_plan(at, plan)
}

// The two levels stay a step apart, so one can't be turned past the other.
pub fn TankSetting.turn(self, edit village: Village, turn: Turn) {
  (start, stop) = (village.tank.levels.start, village.tank.levels.stop)
  match self {
    :capacity =>
      village.resize_tank(turned(village.tank.capacity, turn, capacity_step, capacity_step))
    :start => {
      wanted = turned(start, turn, percent_step, 0)
      if wanted < stop { village.set_tank_levels(Levels { start: wanted, stop }) }
    }
    :stop => {
      wanted = turned(stop, turn, percent_step, 0)
      if start < wanted <= 100 { village.set_tank_levels(Levels { start, stop: wanted }) }
    }
  }
}

fn turned(value: Int, turn: Turn, step: Int, least: Int) -> Int {
  match turn {
    :down => max(value - step, least)
    :up => value + step
  }
}
