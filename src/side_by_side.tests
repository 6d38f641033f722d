// Does the same works to the real village and the plain one, and compares every liter and figure.
import ./clock { day, hour }
import ./flush_line
import ./grid { Direction }
import ./history { History }
import ./mains { Junction }
import ./panel
import ./plain_village { Outflow, PlainVillage, flushed, oldest_age, tank_place }
import ./report
import ./street { Diameter, Hydrant, Plan }
import ./tally { Tally }
import ./tank { Levels }
import ./trial { Figures, StreetFigures, Trial }
import ./village { Ledger, TankTooLow, Village }
import ./village_file
import ./water { Water }

type Pair { real: Village, plain: PlainVillage }

fn Pair.new(capacity: Size, levels: Levels) -> Pair {
  Pair { real: Village.new(capacity, levels), plain: PlainVillage.new(capacity, levels) }
}

// Each village decides for itself whether to refuse works, and the comparison shows if they differ.
fn Pair.lay(edit self, from: Junction, direction: Direction, plan: Plan) {
  _ = @real.lay(from, direction, plan) catch TankTooLow(_) {}
  start = if from is :end_of(at) { @plain.streets[at].to } else { tank_place }
  @plain.lay(start, start.next(direction), plan)
  @compare()
}

fn Pair.set_plan(edit self, at: Size, plan: Plan) {
  @real.set_plan(at, plan) catch TankTooLow(_) {}
  @plain.set_plan(at, plan)
  @compare()
}

fn Pair.dig_up(edit self, at: Size) {
  _ = @real.dig_up(at)
  @plain.dig_up(at)
  @compare()
}

fn Pair.set_hydrant(edit self, at: Size, hydrant: Hydrant) {
  @real.set_hydrant(at, hydrant)
  @plain.streets[at].turn_hydrant(hydrant, @plain.now)
  @compare()
}

fn Pair.resize_tank(edit self, capacity: Size) {
  @real.resize_tank(capacity)
  @plain.resize_tank(capacity)
  @compare()
}

fn Pair.set_tank_levels(edit self, levels: Levels) {
  @real.set_tank_levels(levels)
  @plain.levels = levels
  @compare()
}

fn Pair.set_power(edit self, has_power: Bool) {
  @real.set_power(has_power)
  if has_power { @plain.is_cut_off = false } else { @plain.cut_power() }
  @compare()
}

fn Pair.run(edit self, minutes: Size) {
  for _ in 0..minutes {
    tallies = @real.step()
    @plain.step()
    expect tallies
      == @plain.streets.map(street => tally_since(street.log.last_items(1), @plain.now - 1))
    @compare_readings()
  }

  @compare()
}

// These are quick enough to compare after every minute.
fn Pair.compare_readings(self) {
  expect @real.now == @plain.now and @real.tank.is_pumping == @plain.is_pumping
  expect @real.tank.has_power != @plain.is_cut_off
  expect panel.pump_state(@real.tank)
    == if @plain.is_cut_off { "no power" } else { @plain.pump_reading }
  expect @real.ledger == Ledger {
    pumped: @plain.pumped,
    used: @plain.used,
    flushed: @plain.flushed,
    drained: @plain.drained,
    unmet: @plain.unmet,
  }

  expect @real.streets.size == @plain.streets.size
  for at, street in @real.streets {
    plain = @plain.streets[at]
    expect street.hydrant == plain.hydrant and @real.mains.pipes[at].passed == plain.passed
    expect street.record.tap_age == plain.tap_age
    expect street.record.is_flagged() == plain.is_flagged()
  }
}

fn Pair.compare(self) {
  @compare_readings()
  expect @real.tank.water == as_water(@plain.tank)
  @compare_past_week(@real.tank_history, @plain.tank_log)
  for at, street in @real.streets {
    plain = @plain.streets[at]
    pipe = @real.mains.pipes[at]
    expect @real.place_of(pipe.feeder) == plain.from and street.place == plain.to
    expect street.plan == plain.plan and pipe.water == as_water(plain.pipe)
    expect street.record.oldest_age == oldest_age(plain.log)
    expect street.record.flushed_liters == flushed(plain.log)
    @compare_past_week(street.record.history, plain.log)
    expect flush_line.of(street.record, @real.now) == plain.flush_line(@plain.now)
    expect panel.hydrant_reading(@real, at) == @plain.hydrant_reading(plain)
  }

  printed = report.of(@real).text().lines().map(line => line.words().list().join(" "))
  expect printed[2..] == @plain.report(@real.streets.map(street => street.name))

  // Whatever has been done, its file opens. No key can make a tank of 0 liters, though a test can.
  if @real.tank.capacity > 0 {
    expect village_file.decode(village_file.encode(@real)) == @real
  }
}

fn Pair.compare_past_week(self, history: History, log: [Outflow]) {
  past_week = @plain.past_week(log)
  expect history.past_week().oldest_age == oldest_age(past_week)
  expect history.past_week().flushed_liters == flushed(past_week)
}

fn tally_since(log: [Outflow], start: Int) -> Tally {
  part = log.filter(outflow => outflow.minute >= start)
  Tally {
    tap_liters: part.sum(outflow => outflow.drunk),
    stale_liters: part.sum(outflow => outflow.stale),
    oldest_age: oldest_age(part),
    flushed_liters: flushed(part),
  }
}

fn as_water(liters: Deque<Int>) -> Water {
  var water = Water.empty()
  for pumped_at in liters { water.pour(Water.fresh(1, pumped_at)) }
  water
}

// Everything is small, since the plain village moves one liter at a time.
const busy = Plan { diameter: :mm100, meters: 10, homes: 4, daily_liters_per_home: 100 }

// It holds 196 liters, and its home takes nearly ten days to use that much.
const quiet = Plan { diameter: :mm50, meters: 100, homes: 1, daily_liters_per_home: 20 }

// Street 0 forks into the quiet 1 and the busy 2. Street 3 is a second main from the tank, and 4
// is a quiet street beyond 2.
fn forked() -> Pair {
  var pair = Pair.new(1000, Levels { start: 40, stop: 90 })
  pair.lay(:tank, :right, busy)
  pair.lay(:end_of(0), :up, quiet)
  pair.lay(:end_of(0), :right, busy)
  pair.lay(:tank, :left, quiet)
  pair.lay(:end_of(2), :down, quiet)
  pair
}

fn Pair.flags(self) -> List<Bool> { @real.streets.map(street => street.record.is_flagged()) }

// Each of these stories also expects that it reached the case that it's there for.
test "they agree as dead ends go stale, and are flushed or left with no use" {
  var pair = forked()
  pair.run(8 * day + 8 * hour)
  expect pair.flags() == [false, true, false, true, true]

  pair.set_plan(1, Plan { ..quiet, homes: 0 })
  pair.set_plan(3, Plan { ..quiet, daily_liters_per_home: 0 })
  pair.set_hydrant(4, :flushing(2))
  pair.run(5 * hour)
  expect not pair.flags().has(true)

  pair.set_plan(1, quiet)
  pair.set_hydrant(3, :flushing(1))
  pair.run(3 * hour)
  expect pair.flags() == [false, true, false, false, false]
}

test "they agree through works on pipes and a tank that hold water of many ages" {
  var pair = forked()
  pair.run(2 * day)
  pair.lay(:end_of(4), :right, quiet)
  pair.lay(:tank, :down, busy)
  pair.run(6 * hour)
  pair.set_plan(2, Plan { ..busy, diameter: :mm300, meters: 20 })
  expect pair.real.mains.pipes[2].water.liters > pair.real.tank.capacity

  pair.run(6 * hour)
  pair.set_plan(4, Plan { ..quiet, diameter: :mm25 })
  pair.dig_up(0)
  pair.dig_up(1)
  expect pair.real.streets.size == 6 and pair.real.ledger.drained == 196 - 49 + 196

  pair.resize_tank(300)
  expect pair.real.ledger.drained > 196 - 49 + 196
  pair.run(6 * hour)
  pair.resize_tank(3000)
  pair.set_tank_levels(Levels { start: 85, stop: 100 })
  pair.run(day)
}

test "they agree on routine flushes, with a hydrant that's shut, open or flushing at nine" {
  var pair = forked()
  for (at, days) in [(1, 1), (3, 2), (4, 3)] {
    pair.set_plan(at, Plan { ..quiet, flush_every: days, flush_minutes: 2 })
  }

  pair.run(9 * hour - 1)
  pair.set_hydrant(3, :open)
  pair.set_hydrant(4, :flushing(6))
  pair.run(10)
  pair.set_hydrant(3, :shut)
  pair.run(4 * day)
  expect pair.real.streets.map(street => street.record.flushed_liters / 177)
    == [0, 5 * 2, 0, 10 + 2 * 2, 6 + 2]
}

test "they agree as hydrants and then homes run the tank dry" {
  var pair = forked()
  pair.run(7 * hour)
  pair.set_hydrant(1, :open)
  pair.set_hydrant(2, :flushing(25))
  pair.run(10)
  expect pair.real.tank.water.liters == 0 and pair.real.ledger.unmet == 0

  flushed_before = pair.real.ledger.flushed
  pair.set_plan(0, Plan { ..busy, homes: 3000 })
  pair.set_plan(3, Plan { ..busy, homes: 2000 })
  pair.run(10)
  expect pair.real.ledger.unmet > 0 and pair.real.ledger.flushed == flushed_before

  pair.set_plan(0, busy)
  pair.set_plan(3, busy)
  pair.run(30)
  expect pair.real.tank.water.liters > 0
}

test "they agree as a power cut runs the tank dry, through a routine flush, and as it refills" {
  var pair = forked()
  pumped = pair.real.ledger.pumped
  pair.set_plan(1, Plan { ..quiet, flush_every: 1, flush_minutes: 2 })
  pair.set_power(false)
  pair.run(2 * day)
  expect pair.real.tank.water.liters == 0 and pair.real.ledger.pumped == pumped
  expect pair.real.ledger.flushed == 2 * 177 and pair.real.ledger.unmet > 0

  // A second cut ends the refill above the lower level, so the pump stays off after it.
  pair.set_power(true)
  pair.run(1)
  expect pair.real.tank.is_pumping
  pair.set_power(false)
  pair.set_power(true)
  pair.run(hour)
  expect pair.real.ledger.pumped == pumped + 600
  pair.run(day)
}

test "they agree that a flush is still judged while a later opening gives no water" {
  var pair = forked()
  pair.run(7 * hour)
  pair.set_hydrant(0, :flushing(2))
  pair.run(2)
  flushed_before = pair.real.ledger.flushed
  pair.set_plan(0, Plan { ..busy, homes: 10_000 })
  pair.set_hydrant(0, :flushing(3))
  pair.run(3)
  expect pair.real.ledger.flushed == flushed_before
  expect pair.real.streets[0].record.last_flush?.outcome is some(:holding(_, _))
}

test "they agree on works during a power cut, until the tank is too low for them" {
  var pair = forked()
  pair.run(2 * day)
  pair.set_power(false)
  held = pair.real.tank.water.liters
  pair.lay(:end_of(4), :right, busy)
  pair.set_plan(3, Plan { ..quiet, meters: 150 })
  pair.set_plan(1, Plan { ..quiet, diameter: :mm25 })
  expect pair.real.tank.water.liters == held - 79 - 99

  before = pair.real
  pair.lay(:tank, :down, Plan {})
  pair.set_plan(4, Plan { ..quiet, diameter: :mm150, homes: 0 })
  expect pair.real == before
  pair.run(hour)
}

// Tries the real village, and compares that with what the plain one does in the next eight weeks.
fn Pair.compare_trial(self) -> Figures {
  var trial = Trial.new(@real, 1), plain = copy @plain
  while not trial.is_over() { trial.run(1001) }

  for _ in 0..28 * 1440 { plain.step() }
  (start, unmet_before) = (plain.now, plain.unmet)
  for _ in 0..28 * 1440 { plain.step() }

  streets = plain.streets.map(street => {
    StreetFigures { place: street.to, plan: street.plan, tally: tally_since(street.log, start) }
  })

  expect trial.figures
    == Figures { number: 1, levels: plain.levels, streets, unmet: plain.unmet - unmet_before }
  trial.figures
}

// It starts during a routine flush, so the weeks that are measured begin and end in one too.
test "they agree on a trial with routines, water that's partly stale and a tank that runs dry" {
  var pair = forked()
  pair.set_plan(1, Plan { ..quiet, homes: 0 })
  pair.set_plan(2, Plan { ..busy, flush_every: 14, flush_minutes: 5 })
  pair.set_plan(3, Plan { ..quiet, homes: 0 })
  pair.run(28 * day + 9 * hour + 2)
  pair.set_plan(1, Plan { ..quiet, flush_every: 9, flush_minutes: 2 })
  pair.set_tank_levels(Levels { start: 0, stop: 30 })

  figures = pair.compare_trial()
  flushed_street = figures.streets[1].tally
  expect 0 < flushed_street.stale_liters < flushed_street.tap_liters and figures.unmet > 0
  expect flushed_street.oldest_age is some(age) and age < 28 * day
  expect figures.streets[3].tally == Tally {} and figures.stale_streets() == 2
}

test "they agree on a trial with a hydrant left open" {
  var pair = forked()
  pair.set_plan(3, Plan { ..quiet, diameter: :mm25 })
  pair.set_hydrant(3, :open)
  expect pair.compare_trial().total().flushed_liters == 44 * 28 * day
}

test "they agree on a trial whose tank runs dry in the sixth week of a power cut" {
  var pair = forked()
  pair.resize_tank(40_000)
  pair.set_tank_levels(Levels { start: 40, stop: 80 })
  pair.run(day)
  pair.set_power(false)
  figures = pair.compare_trial()
  expect 7 * 860 < figures.total().stale_liters < 14 * 860
  expect figures.total().tap_liters + figures.unmet == 28 * 860
}

// A number that picks a street is taken modulo how many there are.
type Change =
  | lay(from: u8, Direction, Diameter)
  | resize_pipe(at: u8, Diameter, meters: u8)
  | set_use(at: u8, homes: u8, liters: u8)
  | set_routine(at: u8, days: u8, minutes: u8)
  | dig_up(u8)
  | flush(at: u8, minutes: u8)
  // These two are undone after some minutes, or they'd move millions of liters.
  | open_hydrant(at: u8, minutes: u8)
  | crowd(at: u8, minutes: u8)
  | resize_tank(u8)
  | set_tank_levels(Levels)
  | switch_power
  | run_minutes(u8)
  | run_until_nearly_nine

fn Pair.make(edit self, change: Change) {
  count = @real.streets.size
  match change {
    :lay(from, direction, diameter) => {
      at = from % (count + 1)
      @lay(if at == count { :tank } else { :end_of(at) }, direction, Plan { ..busy, diameter })
    }
    :resize_pipe(at, diameter, meters) =>
      @replan(at, plan => Plan { ..plan, diameter, meters: meters % 32 })
    :set_use(at, homes, liters) =>
      @replan(at, plan => Plan { ..plan, homes: homes % 4, daily_liters_per_home: liters })
    :set_routine(at, days, minutes) => @replan(at, plan => Plan {
      ..plan,
      flush_every: if days % 4 == 0 { none } else { days % 4 },
      flush_minutes: minutes % 3 + 1,
    })
    :dig_up(at) => if count > 0 { @dig_up(at % count) }
    :flush(at, minutes) => if count > 0 { @set_hydrant(at % count, :flushing(minutes % 8 + 1)) }
    :open_hydrant(at, minutes) => if count > 0 {
      @set_hydrant(at % count, :open)
      @run(minutes % 8)
      @set_hydrant(at % count, :shut)
    }
    :crowd(at, minutes) => if count > 0 {
      before = @real.streets[at % count].plan
      @replan(at, plan => Plan { ..plan, homes: 10_000, daily_liters_per_home: 500 })
      @run(minutes % 8)
      @replan(at, _ => before)
    }
    :resize_tank(tens) => @resize_tank(Int(tens) * 10)
    :set_tank_levels(levels) => @set_tank_levels(levels)
    :switch_power => @set_power(not @real.tank.has_power)
    :run_minutes(minutes) => @run(minutes)
    :run_until_nearly_nine => @run((9 * hour - 1 - @real.now).floor_mod(day))
  }
}

fn Pair.replan(edit self, choice: u8, changed: fn(Plan) -> Plan) {
  if @real.streets.is_empty() { return }
  at = choice % @real.streets.size
  @set_plan(at, changed(@real.streets[at].plan))
}

fn gone_stale() -> Pair {
  var pair = forked()
  pair.run(8 * day)
  pair
}

test "they agree whatever is done, to a new village or a stale one" (
  changes: List<Change>,
  is_stale: Bool,
) {
  var pair = if is_stale { gone_stale() } else { forked() }
  for change in changes.first_items(30) { pair.make(change) }
  pair.run(hour)
}

// Random changes seldom follow a flush closely, so here every street starts with one.
test "they agree on what flushes bought, whatever is done next" (
  changes: List<Change>,
  minutes: u8,
) {
  var pair = forked()
  for at in 0..5 { pair.set_hydrant(at, :flushing(1)) }
  pair.run(minutes)
  for change in changes.first_items(12) { pair.make(change) }
  pair.run(hour)
}
