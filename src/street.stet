// A street: one pipe, with the homes that draw from its far end.
import ./clock { Minute }
import ./demand
import ./grid { Place }
import ./record { Record }
import ./water { Water }

pub table Diameter | millimeters: Int {
  mm25             | 25
  mm40             | 40
  mm50             | 50
  mm75             | 75
  mm100            | 100
  mm150            | 150
  mm200            | 200
  mm300            | 300
}

// What the trainee chooses for a street.
pub data Plan {
  diameter: Diameter = :mm150,
  meters: Size = 200,
  homes: Size = 4,
  daily_liters_per_home: Size = 400,
}

// Returns the liters in a pipe of this size, to the nearest one.
fn pipe_liters(diameter: Diameter, meters: Size) -> Size {
  // 785,398 is a quarter of pi, in millionths.
  (diameter.millimeters * diameter.millimeters * meters * 785_398 + 500_000_000) / 1_000_000_000
}

pub fn Plan.liters_held(self) -> Size { pipe_liters(@diameter, @meters) }

pub fn Plan.daily_liters(self) -> Size { @homes * @daily_liters_per_home }

pub type Street {
  pub readonly name: Text,
  // Where its far end is.
  pub readonly place: Place,
  pub readonly plan: Plan,
  pub readonly record: Record = Record.new(),
}

const names = [
  "Church St", "High St", "Market St", "Mill Ln", "School Rd", "Bridge St", "Orchard Way",
  "Chapel Row", "Pond Ln", "Quarry Rd", "Elm Close", "Farm Track", "Ash Grove", "Forge Ln",
  "Station Rd", "Well Walk", "Rose Court", "Barn Hill", "Kiln Ln", "Meadow Way", "Oak Rise",
  "Ferry Rd", "Vine Yard", "Moor End",
]

// `number` counts the streets that were laid before this one, so that no two share a name.
pub fn Street.new(number: Size, place: Place, plan: Plan) -> Street {
  (name, round) = (names[number % names.size], number / names.size)
  Street { name: if round == 0 { "{name}" } else { "{name} {round + 1}" }, place, plan }
}

pub fn Street.set_plan(edit self, plan: Plan) {
  @plan = plan
  if plan.daily_liters() == 0 { @record.note_taps_unused() }
}

pub fn Street.taps_want(self, now: Minute) -> Size { demand.liters_due(@plan.daily_liters(), now) }

// Takes the water that came out of the pipe in this minute.
pub fn Street.receive(edit self, water: Water, now: Minute) { @record.note_taps(water, now) }

pub fn Street.end_period(edit self) { @record.end_period() }
