// A slow village that keeps every liter by itself, as the minute it was pumped, and moves one at a
// time. It's written from README.md and NOTES.md, with its own numbers. The only working that it
// shares with the real village is the daily pattern of use, so don't have it call any more.
import math { pi }
import ./demand
import ./grid { Place }
import ./street { Hydrant, Plan }
import ./tank { Levels }

// What came out at one place in one minute.
pub data Outflow {
  minute: Int,
  oldest_age: Int? = none,
  flushed: Int = 0,
  drunk: Int = 0,
  stale: Int = 0,
}

// A hydrant was open from one minute up to another.
pub data Spell {
  opened_at: Int,
  age_before: Int?,
  shut_at: Int? = none,
  // The first thing since it was shut that would spoil a verdict, and the minute that came next.
  upset: (Upset, Int)? = none,
}

pub table Upset | ending: Str          | if_untested: Str {
  no_use        | "out of use"         | "No tap was in use to show what it bought."
  works         | "a pipe was changed" | "A pipe was changed before it could be judged."
  dry_tank      | "the tank ran dry"   | "The tank ran dry before it could be judged."
}

pub data PlainStreet {
  from: Place,
  to: Place,
  plan: Plan,
  pipe: Deque<Int> = Deque(),
  passed: Int = 0,
  hydrant: Hydrant = :shut,
  tap_age: Int? = none,
  log: List<Outflow> = [],
  spells: List<Spell> = [],
}

pub data PlainVillage {
  now: Int = 0,
  capacity: Int,
  levels: Levels,
  is_pumping: Bool = false,
  is_cut_off: Bool = false,
  // What the panel should say of the pump, once it has power.
  pump_reading: Text = "off",
  tank: Deque<Int> = Deque(),
  tank_log: List<Outflow> = [],
  streets: List<PlainStreet> = [],
  pumped: Int = 0,
  used: Int = 0,
  flushed: Int = 0,
  flushed_by_dug_up: Int = 0,
  drained: Int = 0,
  unmet: Int = 0,
}

pub const tank_place = Place { east: 0, south: 0 }

pub fn PlainVillage.new(capacity: Int, levels: Levels) -> PlainVillage {
  var village = PlainVillage { capacity, levels }
  for _ in 0..capacity * levels.stop / 100 { village.pump_liter() }
  village
}

fn PlainVillage.pump_liter(edit self) {
  @tank.push_back(@now)
  @pumped += 1
}

// Takes one liter at a junction, which pulls one into each pipe between there and the tank.
fn PlainVillage.pull_liter(edit self, place: Place) -> Int {
  if place == tank_place { return @tank.pop_front() else panic("the tank is dry") }
  at = @streets.find_where(street => street.to == place) else panic("no street ends there")
  entering = @pull_liter(@streets[at].from)
  edit street = @streets[at]
  street.pipe.push_back(entering)
  street.passed += 1
  street.pipe.pop_front() else panic("a liter has just gone in")
}

fn volume(plan: Plan, meters: Int) -> Int {
  radius = F64(plan.diameter.millimeters) / 2000.0
  (pi * radius * radius * F64(meters) * 1000.0).round().to_int() else panic("it's a small number")
}

fn PlainVillage.hydrant_rate(self, place: Place) -> Int {
  street = @streets.first_where(street => street.to == place) else return 1000
  min(volume(street.plan, 90), @hydrant_rate(street.from))
}

pub fn PlainVillage.lay(edit self, from: Place, to: Place, plan: Plan) {
  if to == tank_place or @streets.any(street => street.to == to) { return }
  if @is_cut_off and volume(plan, plan.meters) > @tank.size { return }
  @streets.push(PlainStreet { from, to, plan })
  @set_plan(@streets.size - 1, plan)
}

pub fn PlainVillage.set_plan(edit self, at: Int, plan: Plan) {
  liters = volume(plan, plan.meters)
  if @is_cut_off and liters > @streets[at].pipe.size + @tank.size { return }
  before = replace(edit @streets[at].plan, plan)
  if plan.diameter != before.diameter or plan.meters != before.meters { @upset_from(at) }
  @streets[at].notice_no_use(@now)
  while @streets[at].pipe.size < liters {
    if not @is_cut_off { @pump_liter() }
    entering = @pull_liter(@streets[at].from)
    @streets[at].pipe.push_back(entering)
  }

  @drained += drain(edit @streets[at].pipe, liters)
}

fn PlainVillage.upset_from(edit self, at: Int) {
  @streets[at].upset(:works, @now)
  for next in 0..@streets.size {
    if @streets[next].from == @streets[at].to { @upset_from(next) }
  }
}

fn PlainStreet.upset(edit self, why: Upset, now: Int) {
  for edit spell in @spells {
    if spell.shut_at is not none and spell.upset is none { spell.upset = (why, now) }
  }
}

fn PlainStreet.notice_no_use(edit self, now: Int) {
  if @plan.homes > 0 and @plan.daily_liters_per_home > 0 { return }
  @tap_age = none
  @upset(:no_use, now)
}

pub fn PlainStreet.turn_hydrant(edit self, hydrant: Hydrant, now: Int) {
  match (replace(edit @hydrant, hydrant), hydrant) {
    (:shut, :shut) => {}
    (:shut, _) => @spells.push(Spell { opened_at: now, age_before: @tap_age })
    (_, :shut) => @spells[@spells.size - 1].shut_at = now
    else => {}
  }

  @notice_no_use(now)
}

pub fn PlainVillage.dig_up(edit self, at: Int) {
  if @streets.any(street => street.from == @streets[at].to) { return }
  @flushed_by_dug_up += flushed(@streets[at].log)
  @drained += @streets.remove(at).pipe.size
}

pub fn PlainVillage.resize_tank(edit self, capacity: Int) {
  @capacity = capacity
  @drained += drain(edit @tank, capacity)
}

pub fn PlainVillage.cut_power(edit self) {
  @is_cut_off = true
  @is_pumping = false
  @pump_reading = "off"
}

// Lets water out until it fits in `room`, and returns how many liters that took.
fn drain(edit water: Deque<Int>, room: Int) -> Int {
  before = water.size
  while water.size > room { water.pop_front() }
  before - water.size
}

pub fn PlainVillage.step(edit self) {
  (today, time) = (@now / 1440, @now % 1440)
  for edit street in @streets {
    is_due = street.plan.flush_every is some(days) and today % days == 0 and time == 9 * 60
    if is_due and street.hydrant is :shut {
      street.turn_hydrant(:flushing(street.plan.flush_minutes), @now)
    }
  }

  held = @tank.size
  if not @is_cut_off { @run_pump() }
  @pump_reading = if @tank.size > held { "{@tank.size - held} L/min" } else { "off" }

  wanted = @streets.map(street => {
    Int(demand.liters_due(street.plan.homes * street.plan.daily_liters_per_home, @now))
  })

  rates = @streets.map(street => if street.hydrant is :shut { 0 } else { @hydrant_rate(street.to) })
  taps = shared_out(wanted, @tank.size, @now)
  hydrants = shared_out(rates, @tank.size - taps.sum(), @now)
  @unmet += wanted.sum() - taps.sum()
  if taps.sum() + hydrants.sum() > 0 {
    @tank_log.push(Outflow { minute: @now, oldest_age: @now - @tank[0] })
  }

  @serve_beyond(tank_place, taps, hydrants)
  for edit street in @streets {
    if street.hydrant is :flushing(left) {
      street.turn_hydrant(if left == 1 { :shut } else { :flushing(left - 1) }, @now + 1)
    }

    if @is_cut_off and @tank.size == 0 { street.upset(:dry_tank, @now + 1) }
  }

  @now += 1
}

fn PlainVillage.run_pump(edit self) {
  top = @capacity * @levels.stop / 100
  if @tank.size * 100 <= @capacity * @levels.start { @is_pumping = true }
  if not @is_pumping { return }
  for _ in 0..min(600, top - @tank.size) { @pump_liter() }
  @is_pumping = @tank.size < top
}

// In a shortage, the first n streets together get their share of the supply, plus this minute's
// fraction of a liter, rounded down.
fn shared_out(wanted: [Int], supply: Int, now: Int) -> List<Int> {
  total = wanted.sum()
  if total <= supply { return copy wanted }
  together = List.filled_by(
    wanted.size + 1,
    n => (supply * wanted[..n].sum() * 5741 + now * 2378 % 5741 * total) / (total * 5741),
  )
  List.filled_by(wanted.size, at => together[at + 1] - together[at])
}

// At each junction the branches drink first, in the order they were laid, then the taps, and last
// the hydrant.
fn PlainVillage.serve_beyond(edit self, place: Place, taps: [Int], hydrants: [Int]) {
  for at in 0..@streets.size {
    if @streets[at].from != place { continue }
    end = @streets[at].to
    @serve_beyond(end, taps, hydrants)

    var outflow = Outflow { minute: @now }
    for _ in 0..taps[at] {
      age = @now - @pull_liter(end)
      outflow.oldest_age = max(age, outflow.oldest_age else 0)
      outflow.drunk += 1
      if age > 7 * 1440 { outflow.stale += 1 }
      @streets[at].tap_age = outflow.oldest_age
      @used += 1
    }

    for _ in 0..hydrants[at] {
      _ = @pull_liter(end)
      outflow.flushed += 1
      @flushed += 1
    }

    if taps[at] + hydrants[at] > 0 { @streets[at].log.push(outflow) }
  }
}

pub fn PlainStreet.is_flagged(self) -> Bool { (@tap_age else 0) > 7 * 1440 }

pub fn oldest_age(log: [Outflow]) -> Int? { log.filter_map(outflow => outflow.oldest_age).max() }

pub fn flushed(log: [Outflow]) -> Int { log.sum(outflow => outflow.flushed) }

// Returns the part of a log that's in the seven days up to the last noon or midnight.
pub fn PlainVillage.past_week(self, log: [Outflow]) -> List<Outflow> {
  end = @now - @now % 720
  log.filter(outflow => end - 7 * 1440 <= outflow.minute < end)
}

// Returns the report's lines below its headings, with one space between words.
pub fn PlainVillage.report(self, names: [Text]) -> List<Text> {
  var lines = List.filled_by(@streets.size, at => {
    street = @streets[at]
    week = @past_week(street.log)
    ages = [street.tap_age, oldest_age(week), oldest_age(street.log)].map(age => in_days(age))
    thrown_away = "{in_liters(flushed(week))} {in_liters(flushed(street.log))}"
    flag = if street.is_flagged() { " STALE" } else { "" }
    "{names[at]} {street.plan.homes} {ages.join(" ")} {thrown_away}{flag}"
  })

  lines.push("")
  lines.push("Pumped in {in_liters(@pumped)}")
  lines.push("= used at taps {in_liters(@used)}")
  lines.push("+ flushed {in_liters(@flushed - @flushed_by_dug_up)}")
  if @flushed_by_dug_up > 0 {
    lines.push("+ flushed, streets dug up {in_liters(@flushed_by_dug_up)}")
  }

  lines.push("+ drained for works {in_liters(@drained)}")
  lines.push("+ in the tank {in_liters(@tank.size)}")
  lines.push("+ in the pipes {in_liters(@streets.sum(street => street.pipe.size))}")
  if @unmet > 0 { lines.push("Homes went short by {in_liters(@unmet)}") }
  lines
}

pub fn PlainVillage.hydrant_reading(self, street: PlainStreet) -> Text {
  if street.hydrant is :shut { return "{in_liters(@hydrant_rate(street.to))}/min" }
  if street.spells.last()?.opened_at == @now { return "-" }
  "{in_liters(flushed(street.between(@now - 1, @now)))}/min"
}

// Works out the line on its last flush from the log, or returns none if it has never had one.
pub fn PlainStreet.flush_line(self, now: Int) -> Text? {
  spell = try @spells.last_where(opening => opening.shut_at is none or @given_in(opening) > 0)
  liters = in_liters(@given_in(spell))
  shut_at = spell.shut_at else return "Flushing: {liters} thrown away so far."
  taps = @between(shut_at, spell.upset.map(upset => upset.1)).filter(outflow => outflow.drunk > 0)
  first = taps.first() else {
    why = if spell.upset is some((upset, _)) { upset.if_untested } else { "No tap has run since." }
    return "Last flush: {liters}. {why}"
  }

  ending = if first.stale > 0 {
    "which is stale"
  } else if taps.first_where(outflow => outflow.stale > 0) is some(stale) {
    "but stale {in_days(stale.minute - shut_at)} later"
  } else if spell.upset is some((upset, _)) {
    "and then {upset.ending}"
  } else {
    "and not stale {in_days(now - shut_at)} later"
  }

  "Last flush: {liters}. Taps {in_days(spell.age_before)} → {in_days(first.oldest_age)}, {ending}."
}

fn PlainStreet.given_in(self, spell: Spell) -> Int {
  flushed(@between(spell.opened_at, spell.shut_at))
}

fn PlainStreet.between(self, start: Int, end: Int?) -> List<Outflow> {
  @log.filter(outflow => start <= outflow.minute < (end else Int.max_value()))
}

// A tenth of a day is 144 minutes, and any part of one counts as a whole.
fn in_days(age: Int?) -> Text {
  minutes = age else return "-"
  "{((F64(minutes) / 144.0).ceil() / 10.0).to_fixed(1)} d"
}

fn in_liters(count: Int) -> Text { "{count.with_commas()} L" }
