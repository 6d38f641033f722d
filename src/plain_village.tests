// A slow village that keeps every liter by itself, as the minute it was pumped, and moves one at a
// time. It's written from NOTES.md, with its own numbers. The only working that it shares with the
// real village is the daily pattern of use, so don't have it call any more.
import math { pi }
import ./demand
import ./grid { Place }
import ./street { Hydrant, Plan }
import ./tank { Levels }

// What came out at one place in one minute.
pub data Outflow {
  minute: Int,
  oldest_age: Int? = none,
  flushed: Int = 0,
  drunk: Int = 0,
  stale: Int = 0,
}

pub data PlainStreet {
  from: Place,
  to: Place,
  plan: Plan,
  pipe: Deque<Int> = Deque(),
  passed: Int = 0,
  hydrant: Hydrant = :shut,
  tap_age: Int? = none,
  log: List<Outflow> = [],
}

pub data PlainVillage {
  now: Int = 0,
  capacity: Int,
  levels: Levels,
  is_pumping: Bool = false,
  is_cut_off: Bool = false,
  tank: Deque<Int> = Deque(),
  tank_log: List<Outflow> = [],
  streets: List<PlainStreet> = [],
  pumped: Int = 0,
  used: Int = 0,
  flushed: Int = 0,
  flushed_by_dug_up: Int = 0,
  drained: Int = 0,
  unmet: Int = 0,
}

pub const tank_place = Place { east: 0, south: 0 }

pub fn PlainVillage.new(capacity: Int, levels: Levels) -> PlainVillage {
  var village = PlainVillage { capacity, levels }
  for _ in 0..capacity * levels.stop / 100 { village.pump_liter() }
  village
}

fn PlainVillage.pump_liter(edit self) {
  @tank.push_back(@now)
  @pumped += 1
}

// Takes one liter at a junction, which pulls one into each pipe between there and the tank.
fn PlainVillage.pull_liter(edit self, place: Place) -> Int {
  if place == tank_place { return @tank.pop_front() else panic("the tank is dry") }
  at = @streets.find_where(street => street.to == place) else panic("no street ends there")
  entering = @pull_liter(@streets[at].from)
  edit street = @streets[at]
  street.pipe.push_back(entering)
  street.passed += 1
  street.pipe.pop_front() else panic("a liter has just gone in")
}

fn volume(plan: Plan, meters: Int) -> Int {
  radius = F64(plan.diameter.millimeters) / 2000.0
  (pi * radius * radius * F64(meters) * 1000.0).round().to_int() else panic("it's a small number")
}

fn PlainVillage.hydrant_rate(self, place: Place) -> Int {
  street = @streets.first_where(street => street.to == place) else return 1000
  min(volume(street.plan, 90), @hydrant_rate(street.from))
}

pub fn PlainVillage.lay(edit self, from: Place, to: Place, plan: Plan) {
  if to == tank_place or @streets.any(street => street.to == to) { return }
  if @is_cut_off and volume(plan, plan.meters) > @tank.size { return }
  @streets.push(PlainStreet { from, to, plan })
  @set_plan(@streets.size - 1, plan)
}

pub fn PlainVillage.set_plan(edit self, at: Int, plan: Plan) {
  liters = volume(plan, plan.meters)
  if @is_cut_off and liters > @streets[at].pipe.size + @tank.size { return }
  @streets[at].plan = plan
  if plan.homes == 0 or plan.daily_liters_per_home == 0 { @streets[at].tap_age = none }
  while @streets[at].pipe.size < liters {
    if not @is_cut_off { @pump_liter() }
    entering = @pull_liter(@streets[at].from)
    @streets[at].pipe.push_back(entering)
  }

  @drained += drain(edit @streets[at].pipe, liters)
}

pub fn PlainVillage.dig_up(edit self, at: Int) {
  if @streets.any(street => street.from == @streets[at].to) { return }
  @flushed_by_dug_up += flushed(@streets[at].log)
  @drained += @streets.remove(at).pipe.size
}

pub fn PlainVillage.resize_tank(edit self, capacity: Int) {
  @capacity = capacity
  @drained += drain(edit @tank, capacity)
}

pub fn PlainVillage.cut_power(edit self) {
  @is_cut_off = true
  @is_pumping = false
}

// Lets water out until it fits in `room`, and returns how many liters that took.
fn drain(edit water: Deque<Int>, room: Int) -> Int {
  before = water.size
  while water.size > room { water.pop_front() }
  before - water.size
}

pub fn PlainVillage.step(edit self) {
  (today, time) = (@now / 1440, @now % 1440)
  for edit street in @streets {
    is_due = street.plan.flush_every is some(days) and today % days == 0 and time == 9 * 60
    if is_due and street.hydrant is :shut { street.hydrant = :flushing(street.plan.flush_minutes) }
  }

  if not @is_cut_off { @run_pump() }
  wanted = @streets.map(street => {
    Int(demand.liters_due(street.plan.homes * street.plan.daily_liters_per_home, @now))
  })

  rates = @streets.map(street => if street.hydrant is :shut { 0 } else { @hydrant_rate(street.to) })
  taps = shared_out(wanted, @tank.size, @now)
  hydrants = shared_out(rates, @tank.size - taps.sum(), @now)
  @unmet += wanted.sum() - taps.sum()
  if taps.sum() + hydrants.sum() > 0 {
    @tank_log.push(Outflow { minute: @now, oldest_age: @now - @tank[0] })
  }

  @serve_beyond(tank_place, taps, hydrants)
  for edit street in @streets {
    if street.hydrant is :flushing(left) {
      street.hydrant = if left == 1 { :shut } else { :flushing(left - 1) }
    }
  }

  @now += 1
}

fn PlainVillage.run_pump(edit self) {
  top = @capacity * @levels.stop / 100
  if @tank.size * 100 <= @capacity * @levels.start { @is_pumping = true }
  if not @is_pumping { return }
  for _ in 0..min(600, top - @tank.size) { @pump_liter() }
  @is_pumping = @tank.size < top
}

// In a shortage, the first n streets together get their share of the supply, plus this minute's
// fraction of a liter, rounded down.
fn shared_out(wanted: [Int], supply: Int, now: Int) -> List<Int> {
  total = wanted.sum()
  if total <= supply { return copy wanted }
  together = List.filled_by(
    wanted.size + 1,
    n => (supply * wanted[..n].sum() * 5741 + now * 2378 % 5741 * total) / (total * 5741),
  )
  List.filled_by(wanted.size, at => together[at + 1] - together[at])
}

// At each junction the branches drink first, in the order they were laid, then the taps, and last
// the hydrant.
fn PlainVillage.serve_beyond(edit self, place: Place, taps: [Int], hydrants: [Int]) {
  for at in 0..@streets.size {
    if @streets[at].from != place { continue }
    end = @streets[at].to
    @serve_beyond(end, taps, hydrants)

    var outflow = Outflow { minute: @now }
    for _ in 0..taps[at] {
      age = @now - @pull_liter(end)
      outflow.oldest_age = max(age, outflow.oldest_age else 0)
      outflow.drunk += 1
      if age > 7 * 1440 { outflow.stale += 1 }
      @streets[at].tap_age = outflow.oldest_age
      @used += 1
    }

    for _ in 0..hydrants[at] {
      _ = @pull_liter(end)
      outflow.flushed += 1
      @flushed += 1
    }

    if taps[at] + hydrants[at] > 0 { @streets[at].log.push(outflow) }
  }
}

pub fn PlainStreet.is_flagged(self) -> Bool { (@tap_age else 0) > 7 * 1440 }

pub fn oldest_age(log: [Outflow]) -> Int? { log.filter_map(outflow => outflow.oldest_age).max() }

pub fn flushed(log: [Outflow]) -> Int { log.sum(outflow => outflow.flushed) }

// Returns the part of a log that's in the seven days up to the last noon or midnight.
pub fn PlainVillage.past_week(self, log: [Outflow]) -> List<Outflow> {
  end = @now - @now % 720
  log.filter(outflow => end - 7 * 1440 <= outflow.minute < end)
}

// Returns the report's lines below its headings, with one space between words.
pub fn PlainVillage.report(self, names: [Text]) -> List<Text> {
  var lines = List.filled_by(@streets.size, at => {
    street = @streets[at]
    week = @past_week(street.log)
    ages = [street.tap_age, oldest_age(week), oldest_age(street.log)].map(age => in_days(age))
    thrown_away = "{in_liters(flushed(week))} {in_liters(flushed(street.log))}"
    flag = if street.is_flagged() { " STALE" } else { "" }
    "{names[at]} {street.plan.homes} {ages.join(" ")} {thrown_away}{flag}"
  })

  lines.push("")
  lines.push("Pumped in {in_liters(@pumped)}")
  lines.push("= used at taps {in_liters(@used)}")
  lines.push("+ flushed {in_liters(@flushed - @flushed_by_dug_up)}")
  if @flushed_by_dug_up > 0 {
    lines.push("+ flushed, streets dug up {in_liters(@flushed_by_dug_up)}")
  }

  lines.push("+ drained for works {in_liters(@drained)}")
  lines.push("+ in the tank {in_liters(@tank.size)}")
  lines.push("+ in the pipes {in_liters(@streets.sum(street => street.pipe.size))}")
  if @unmet > 0 { lines.push("Homes went short by {in_liters(@unmet)}") }
  lines
}

// A tenth of a day is 144 minutes, and any part of one counts as a whole.
fn in_days(age: Int?) -> Text {
  minutes = age else return "-"
  "{((F64(minutes) / 144.0).ceil() / 10.0).to_fixed(1)} d"
}

fn in_liters(count: Int) -> Text { "{count.with_commas()} L" }
