// A street: one pipe, with the homes that draw from its far end.
import json { Json }
import ./clock { Minute, day, hour }
import ./demand
import ./flush { Interruption }
import ./grid { Place }
import ./record { Record, has_noted }
import ./tally { Tally }
import ./water { Water }

pub table Diameter | millimeters: Int {
  mm25             | 25
  mm40             | 40
  mm50             | 50
  mm75             | 75
  mm100            | 100
  mm150            | 150
  mm200            | 200
  mm300            | 300
}

// A hydrant lets water run at 1.5 meters a second, up to what its own outlet can carry.
const hydrant_meters_per_minute = 90
const hydrant_outlet_liters_per_minute = 1000

const routine_flush_time = 9 * hour

pub type Positive = Size where it > 0

// A hydrant that's `flushing` shuts itself after that many minutes.
pub type Hydrant = shut | open | flushing(Positive)

// What the trainee chooses for a street.
pub data Plan {
  diameter: Diameter = :mm150,
  meters: Size = 200,
  homes: Size = 4,
  daily_liters_per_home: Size = 400,
  flush_minutes: Positive = 10,
  // The days between routine flushes, or none if it's only flushed by hand.
  flush_every: Positive? = none,
}

// Returns the liters in a pipe of this size, to the nearest one.
fn pipe_liters(diameter: Diameter, meters: Size) -> Size {
  // 785,398 is a quarter of pi, in millionths.
  (diameter.millimeters * diameter.millimeters * meters * 785_398 + 500_000_000) / 1_000_000_000
}

// Returns the liters a minute that a hydrant can draw through a pipe of this size.
pub fn Diameter.hydrant_flow(self) -> Size {
  min(pipe_liters(self, hydrant_meters_per_minute), hydrant_outlet_liters_per_minute)
}

// The pipe's cross-section times its length, to the nearest liter.
pub spec fn Plan.volume(self) -> Int {
  nanoliters = @diameter.millimeters * @diameter.millimeters * @meters * 785_398
  (nanoliters + 500_000_000) / 1_000_000_000
}

pub fn Plan.liters_held(self) -> Size {
  claim result == @volume()

  pipe_liters(@diameter, @meters)
}

pub fn Plan.daily_liters(self) -> Size { @homes * @daily_liters_per_home }

pub spec fn Plan.uses_no_water(self) -> Bool { @homes == 0 or @daily_liters_per_home == 0 }

pub type Street {
  pub readonly name: Text,
  // Where its far end is.
  pub readonly place: Place,
  pub readonly plan: Plan,
  pub readonly hydrant: Hydrant = :shut,
  pub readonly record: Record = Record.new(),
}
  // No water reaches the taps of a street that uses none, so it's never flagged.
  claim if @plan.uses_no_water() { @record.tap_age is none and not @record.is_flagged() }
  // Nor is a flush judged by a time when no tap could have shown what it did.
  claim if @plan.uses_no_water() { not @record.is_judging() }
  // Only water that arrives changes the street's figures, or the flag of one that's in use.
  claim every method except [receive] { keeps_record(old self, self) }
  claim every method except [set_plan] { @plan == old @plan }
  claim every method except [set_hydrant, start_routine_flush, receive] { @hydrant == old @hydrant }

pub Street is Json

pub spec fn keeps_record(before: Street, after: Street) -> Bool {
  after.record.oldest_age == before.record.oldest_age
    and after.record.flushed_liters == before.record.flushed_liters
    and (after.record.tap_age == before.record.tap_age or after.plan.uses_no_water())
}

const names = [
  "Church St", "High St", "Market St", "Mill Ln", "School Rd", "Bridge St", "Orchard Way",
  "Chapel Row", "Pond Ln", "Quarry Rd", "Elm Close", "Farm Track", "Ash Grove", "Forge Ln",
  "Station Rd", "Well Walk", "Rose Court", "Barn Hill", "Kiln Ln", "Meadow Way", "Oak Rise",
  "Ferry Rd", "Vine Yard", "Moor End",
]

// `number` counts the streets that were laid before this one, so that no two share a name.
pub fn Street.new(number: Size, place: Place, plan: Plan) -> Street {
  claim result.plan == plan and result.record.is_blank()

  Street { name: name_for(number), place, plan }
}

fn name_for(number: Size) -> Text {
  (name, round) = (names[number % names.size], number / names.size)
  if round == 0 { "{name}" } else { "{name} {round + 1}" }
}

// Returns the number that it was made with, or none if no street is ever given its name.
pub fn Street.number(self) -> Size? {
  at = try names.find_where(name => @name.starts_with(name))
  round = if @name == names[at] { 1 } else { try @name.trim_prefix(names[at]).trim().to_int() }
  number = try Size.of((i128(round) - 1) * names.size + at)
  if name_for(number) == @name { number } else { none }
}

pub fn Street.set_plan(edit self, plan: Plan) {
  claim @plan == plan

  @plan = plan
  if plan.daily_liters() == 0 { @record.note_taps_unused() }
}

pub fn Street.taps_want(self, now: Minute) -> Size {
  claim if @plan.uses_no_water() { result == 0 }

  demand.liters_due(@plan.daily_liters(), now)
}

pub fn Street.set_hydrant(edit self, hydrant: Hydrant, now: Minute) {
  claim @hydrant == hydrant

  if @hydrant is :shut and hydrant is not :shut { @record.note_hydrant_opened() }
  if @hydrant is not :shut and hydrant is :shut {
    @record.note_hydrant_shut(now)

    // Shutting it starts the judging of its flush, which is over at once if no tap is in use.
    if @plan.daily_liters() == 0 { @record.interrupt_judging(:out_of_use) }
  }

  @hydrant = hydrant
}

// It's 09:00 on an nth day, counted from the model's first.
pub spec fn Plan.is_flush_due(self, now: Minute) -> Bool {
  @flush_every is some(days) and now % (days * 24 * 60) == 9 * 60
}

// How the hydrant stands in this minute. A routine flush only opens one that's shut.
pub spec fn Street.hydrant_during(self, now: Minute) -> Hydrant {
  if @hydrant is :shut and @plan.is_flush_due(now) {
    :flushing(@plan.flush_minutes)
  } else {
    @hydrant
  }
}

pub fn Street.start_routine_flush(edit self, now: Minute) {
  claim @hydrant == (old self).hydrant_during(now)
  claim if @hydrant == old @hydrant { identical(self, old self) }

  days = @plan.flush_every else return
  if now % (days * day) == routine_flush_time and @hydrant is :shut {
    @set_hydrant(:flushing(@plan.flush_minutes), now)
  }
}

// A timed flush has a minute less to run, and any other hydrant stays as it was.
pub spec fn a_minute_on(hydrant: Hydrant) -> Hydrant {
  match hydrant {
    :flushing(1) => :shut
    :flushing(minutes) => :flushing(minutes - 1)
    :shut | :open => hydrant
  }
}

// Takes the water that came out of the pipe in this minute. The taps get the first `tap_liters` of
// it, and the hydrant throws away the rest.
pub fn Street.receive(edit self, take water: Water, tap_liters: Size, now: Minute) -> Tally {
  require tap_liters <= water.liters
  proved require tap_liters <= water.liters
  proved require if @plan.uses_no_water() { tap_liters == 0 }
  claim @record.flushed_liters == old @record.flushed_liters + (old water).liters - tap_liters
  claim has_noted(old @record, @record, (old water).each_liter()[..tap_liters], now)
  claim @hydrant == a_minute_on(old @hydrant)
  claim result.counts((old water).each_liter()[..tap_liters], now)
  claim result.flushed_liters == (old water).liters - tap_liters

  taps = water.draw(tap_liters)
  @record.note_taps(taps, now)
  @record.note_hydrant(water)
  if @hydrant is :flushing(minutes) {
    @set_hydrant(if minutes > 1 { :flushing(minutes - 1) } else { :shut }, now + 1)
  }

  Tally.of_minute(taps, water.liters, now)
}

pub fn Street.interrupt_judging(edit self, reason: Interruption) {
  @record.interrupt_judging(reason)
}

pub fn Street.end_period(edit self) { @record.end_period() }
