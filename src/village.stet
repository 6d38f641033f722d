// The whole model: the tank, the mains and the streets, with a ledger of every liter.
import json { Json }
import ./clock { Minute }
import ./demand { Draws }
import ./flush { Interruption }
import ./grid { Direction, Place }
import ./history { History, period_minutes }
import ./mains {
  Junction, Mains, Movement, Pipe, has_advanced, has_drained, has_laid, has_removed, toward,
}
import ./record { has_noted }
import ./street { Hydrant, Plan, Street, a_minute_on, keeps_record }
import ./tally { Tally }
import ./tank { Levels, Tank, has_pumped }
import ./water { Water, repeated }

// Liters since the model started.
pub data Ledger {
  // This includes the first filling of the tank and of each pipe.
  pumped: Size,
  used: Size = 0,
  flushed: Size = 0,
  // From pipes that were dug up or made smaller, and from a tank that was.
  drained: Size = 0,
  // What homes asked for and didn't get. It isn't water, so it's no part of the balance.
  unmet: Size = 0,
}

// Works are refused if the power is cut and they'd take more to fill than the tank holds.
pub data TankTooLow { needed: Size, held: Size }

// Street i's water is in pipe i of the mains.
pub type Village {
  pub readonly now: Minute = 0,
  pub readonly tank: Tank,
  pub readonly mains: Mains = Mains.new(),
  pub readonly streets: List<Street> = [],
  pub readonly ledger: Ledger,
  // The age of the water that left the tank.
  pub readonly tank_history: History = History.new(),
  pub readonly streets_laid: Size = 0,
}
  claim @streets.size == @mains.pipes.size
  // Every liter is accounted for.
  claim @ledger.pumped
    == @tank.water.liters + @mains.held() + @ledger.used + @ledger.flushed + @ledger.drained
  // Every flushed liter stays on a street's record until that street is dug up.
  claim @flushed_by_streets() <= @ledger.flushed
  claim every method except [dig_up] {
    @ledger.flushed - @flushed_by_streets() == old @ledger.flushed - (old self).flushed_by_streets()
  }

  claim every method except [dig_up] { forgets_nothing(old @streets, @streets) }
  // Every pipe is full.
  claim every at in 0..@streets.size { @mains.pipes[at].water.liters == @streets[at].plan.volume() }
  // While the power is cut, not one liter is pumped in.
  claim every method { old @tank.has_power or @ledger.pumped == old @ledger.pumped }
  // Only time uses or flushes water, and only works drain it.
  claim every method except [step, run] {
    @now == old @now
      and @ledger.used == old @ledger.used
      and @ledger.flushed == old @ledger.flushed
      and @ledger.unmet == old @ledger.unmet
  }
  claim every method except [set_plan, dig_up, resize_tank] {
    @ledger.drained == old @ledger.drained
  }
  // `run` only repeats `step`. The other methods that are let off these claim what they do instead.
  claim every method except [step, run, lay, set_plan, dig_up] { identical(@mains, old @mains) }
  claim every method except [step, run, lay, set_plan, resize_tank] {
    identical(@tank.water, old @tank.water)
  }
  claim every method except [step, run, dig_up] {
    old @streets.size <= @streets.size
      and every at in 0..old @streets.size { keeps_record(old @streets[at], @streets[at]) }
  }
  // What the trainee chose stays as she left it, and only time or her hand moves a hydrant.
  claim every method except [set_tank_levels] { @tank.levels == old @tank.levels }
  claim every method except [resize_tank] { @tank.capacity == old @tank.capacity }
  claim every method except [set_power] { @tank.has_power == old @tank.has_power }
  claim every method except [set_plan, dig_up] {
    old @streets.size <= @streets.size
      and every at in 0..old @streets.size { @streets[at].plan == old @streets[at].plan }
  }
  claim every method except [step, run, set_hydrant, dig_up] {
    old @streets.size <= @streets.size
      and every at in 0..old @streets.size { @streets[at].hydrant == old @streets[at].hydrant }
  }

pub Village is Json { is_saved = true }

spec fn Village.flushed_by_streets(self) -> Int {
  @streets.sum(street => street.record.flushed_liters)
}

// No street's oldest water or flushed total has gone down.
spec fn forgets_nothing(before: [Street], after: [Street]) -> Bool {
  before.size <= after.size and every at, street in before {
    (street.record.oldest_age else -1) <= (after[at].record.oldest_age else -1)
      and street.record.flushed_liters <= after[at].record.flushed_liters
  }
}

// Returns a village that has only its tank.
pub fn Village.new(tank_capacity: Size, levels: Levels) -> Village {
  claim result.tank.has_power

  tank = Tank.new(tank_capacity, levels, 0)
  Village { ledger: Ledger { pumped: tank.water.liters }, tank }
}

// Each street's taps and hydrant were given these liters, and they're booked under those headings.
spec fn is_booked(before: Village, after: Village, given: Draws) -> Bool {
  given.taps.size == given.hydrants.size == before.streets.size == after.streets.size
    and after.ledger.used == before.ledger.used + given.taps.sum()
    and after.ledger.flushed == before.ledger.flushed + given.hydrants.sum()
    and every at, street in before.streets {
      after.streets[at].record.flushed_liters == street.record.flushed_liters + given.hydrants[at]
    }
}

// The homes got what they wanted, unless the tank ran dry, and then no hydrant got any.
spec fn is_fair(before: Village, after: Village, wanted: [Size], given: Draws) -> Bool {
  demand.is_within(given.taps, wanted)
    and demand.is_in_proportion(given.taps, wanted)
    and after.ledger.unmet == before.ledger.unmet + wanted.sum() - given.taps.sum()
    and (given.taps == wanted or (after.tank.water.liters == 0 and given.hydrants.sum() == 0))
    and every at, street in before.streets {
      if street.hydrant_during(before.now) is :shut { given.hydrants.get(at) == 0 }
    }
}

// What was drawn left the front of the tank's queue, and pushed the water along each pipe.
spec fn has_flowed(before: Village, after: Village, movement: Movement) -> Bool {
  pumped = repeated(before.now, after.ledger.pumped - before.ledger.pumped)
  identical(movement.pipes, before.mains.pipes)
    and after.mains.pipes.size == movement.pipes.size
    and movement.inflow.size == movement.draws.sum()
    and before.tank.water.each_liter() + pumped == movement.inflow + after.tank.water.each_liter()
    and every at, pipe in after.mains.pipes {
      has_advanced(movement.pipes[at], pipe, mains.drawn_beyond(movement.pipes, movement.draws, at))
        and movement.leaves(at, pipe)
    }
}

// Each street drew what it was given, and its record follows from the liters that reached its taps.
spec fn is_recorded(before: Village, after: Village, given: Draws, movement: Movement) -> Bool {
  movement.draws.size
      == given.taps.size
      == given.hydrants.size
      == before.streets.size
      == after.streets.size
    and every at, street in before.streets {
      movement.draws[at] == given.taps[at] + given.hydrants[at]
        and has_noted(
          street.record,
          after.streets[at].record,
          movement.first_delivered(at, given.taps[at]),
          before.now,
        )
    }
}

// Each street's tally is of the liters that reached its taps and its hydrant.
spec fn is_tallied(tallies: [Tally], given: Draws, movement: Movement, now: Minute) -> Bool {
  tallies.size == given.taps.size == given.hydrants.size and every at, tally in tallies {
    tally.counts(movement.first_delivered(at, given.taps[at]), now)
      and tally.flushed_liters == given.hydrants[at]
  }
}

// Returns what each street's homes want in this minute.
fn Village.taps_want(self) -> List<Size> { @streets.map(street => street.taps_want(@now)) }

// Runs the model for one minute, and returns what came out at each street.
pub fn Village.step(edit self) -> ignorable List<Tally> {
  claim @now == old @now + 1 and @streets.size == old @streets.size
  claim has_pumped(old @tank, @ledger.pumped - old @ledger.pumped, @tank.is_pumping)
  claim @tank.last_delivery() == @ledger.pumped - old @ledger.pumped
  claim every at, street in old @streets {
    @streets[at].hydrant == a_minute_on(street.hydrant_during(old @now))
  }

  claim any given: Draws, movement: Movement {
    is_fair(old self, self, (old self).taps_want(), given)
      and is_booked(old self, self, given)
      and has_flowed(old self, self, movement)
      and is_recorded(old self, self, given, movement)
      and is_tallied(result, given, movement, old @now)
  }

  // No water is thrown away while a home goes short.
  claim @ledger.unmet == old @ledger.unmet or @ledger.flushed == old @ledger.flushed

  // No flush is credited with time after a cut has emptied the tank.
  claim if not @tank.has_power and @tank.water.liters == 0 {
    every street in @streets { not street.record.is_judging() }
  }

  (now, taps) = (@now, @taps_want())
  start_routine_flushes(edit @streets, now)
  wanted = Draws {
    taps,
    hydrants: List.filled_by(@streets.size, at => if @streets[at].hydrant is :shut {
      0
    } else {
      @hydrant_flow(at)
    }),
  }

  @ledger.pumped += @tank.refill(now)
  given = demand.ration(wanted, @tank.water.liters, now)
  draws = given.by_street()
  inflow = @tank.draw(draws.sum())
  if inflow.oldest() is some(pumped_at) { @tank_history.note_age(now - pumped_at) }

  spec movement = Movement { pipes: @mains.pipes, draws, inflow: inflow.each_liter() }
  outflows = @mains.advance(inflow, draws)
  prove every at in 0..draws.size {
    outflows[at].each_liter()[..given.taps[at]] == movement.first_delivered(at, given.taps[at])
  }

  tallies = deliver(edit @streets, outflows, given.taps, now)
  if not @tank.has_power and @tank.water.liters == 0 {
    interrupt_judging(edit @streets, List.filled(tallies.size, true), :tank_ran_dry)
  }

  @ledger.used += given.taps.sum()
  @ledger.flushed += given.hydrants.sum()
  @ledger.unmet += wanted.taps.sum() - given.taps.sum()

  @now += 1
  if @now % period_minutes == 0 {
    @tank_history.end_period()
    end_periods(edit @streets)
  }

  prove is_fair(old self, self, wanted.taps, given)
  prove is_booked(old self, self, given)
  prove has_flowed(old self, self, movement)
  prove is_recorded(old self, self, given, movement)
  prove is_tallied(tallies, given, movement, now)
  tallies
}

fn start_routine_flushes(edit streets: List<Street>, now: Minute) {
  claim streets.size == old streets.size
  claim every at, before in old streets {
    streets[at].plan == before.plan
      and keeps_record(before, streets[at])
      and streets[at].hydrant == before.hydrant_during(now)
  }

  for edit street in streets { street.start_routine_flush(now) }
}

// Gives each street the water that came out of its pipe.
fn deliver(
  edit streets: List<Street>,
  take outflows: List<Water>,
  taps: [Size],
  now: Minute,
) -> List<Tally> {
  require streets.size == outflows.size == taps.size
  proved require every at, street in streets {
    taps[at] <= outflows[at].liters and if street.plan.uses_no_water() { taps[at] == 0 }
  }

  claim streets.size == old streets.size
  claim every at, before in old streets {
    streets[at].plan == before.plan
      and streets[at].hydrant == a_minute_on(before.hydrant)
      and streets[at].record.flushed_liters
        == before.record.flushed_liters + old outflows[at].liters - taps[at]
  }

  claim every at, before in old streets {
    has_noted(before.record, streets[at].record, (old outflows[at]).each_liter()[..taps[at]], now)
  }

  claim result.size == streets.size and every at, tally in result {
    tally.counts((old outflows[at]).each_liter()[..taps[at]], now)
      and tally.flushed_liters == old outflows[at].liters - taps[at]
  }

  var tallies = List<Tally>()
  tallies.reserve(streets.size)
  for at, water in take outflows { tallies.push(streets[at].receive(water, taps[at], now)) }
  tallies
}

fn interrupt_judging(edit streets: List<Street>, is_affected: [Bool], reason: Interruption) {
  require streets.size == is_affected.size
  claim streets.size == old streets.size
  claim every at, before in old streets {
    streets[at].plan == before.plan
      and keeps_record(before, streets[at])
      and streets[at].hydrant == before.hydrant
      and streets[at].record.is_judging() == (before.record.is_judging() and not is_affected[at])
  }

  for at, edit street in streets {
    if is_affected[at] { street.interrupt_judging(reason) }
  }
}

fn end_periods(edit streets: List<Street>) {
  claim streets.size == old streets.size
  claim every at, before in old streets {
    streets[at].plan == before.plan
      and keeps_record(before, streets[at])
      and streets[at].hydrant == before.hydrant
  }

  for edit street in streets { street.end_period() }
}

pub fn Village.run(edit self, minutes: Size) {
  claim @now == old @now + minutes

  for _ in 0..minutes { @step() }
}

// Returns the liters that homes draw through a street's pipe in a day, including its own.
pub fn Village.daily_use_beyond(self, at: Size) -> Size {
  @mains.flows(@streets.map(street => street.plan.daily_liters()))[at]
}

// Returns the liters a minute that a street's hydrant draws, which the narrowest pipe on the way
// from the tank decides.
pub fn Village.hydrant_flow(self, at: Size) -> Size {
  flows = @mains.route_to(:end_of(at)).map(pipe => @streets[pipe].plan.diameter.hydrant_flow())
  flows.min() else panic("a street's own pipe is on its route")
}

pub fn Village.set_hydrant(edit self, at: Size, hydrant: Hydrant) {
  claim @streets.size == old @streets.size
  claim every other, street in old @streets {
    @streets[other].hydrant == if other == at { hydrant } else { street.hydrant }
  }

  @streets[at].set_hydrant(hydrant, @now)
}

pub fn Village.place_of(self, junction: Junction) -> Place {
  match junction {
    :tank => Place { east: 0, south: 0 }
    :end_of(at) => @streets[at].place
  }
}

pub fn Village.junction_at(self, place: Place) -> Junction? {
  if place == @place_of(:tank) { return :tank }
  :end_of(try @streets.find_where(street => street.place == place))
}

// Lays a street from a junction to the next place, and returns its index. Returns none if there's a
// junction there already, since that would make a loop.
pub fn Village.lay(edit self, from: Junction, direction: Direction, plan: Plan) -> Size? {
  spec is_free = (old self).junction_at((old self).place_of(from).next(direction)) is none
  claim fails == (is_free and not (old self).can_fill(plan.volume()))
  claim if succeeds { (result is not none) == is_free }
  claim if succeeds and result is some(at) {
    at == old @streets.size
      and @streets.size == at + 1
      and @streets[at].plan == plan
      and @streets[at].record.is_blank()
  } else {
    identical(self, old self)
  }

  claim if succeeds and result is some(at) {
    any laid: Mains {
      has_laid(old @mains.pipes, laid.pipes, from) and is_fitted(old self, laid.pipes, self, at)
    }
  }

  place = @place_of(from).next(direction)
  if @junction_at(place) is not none { return none }
  @check_supply(plan.liters_held())

  // It starts with no length, so that its empty pipe is full, and then grows like any other.
  at = @streets.size
  @streets.push(Street.new(@streets_laid, place, Plan { ..plan, meters: 0 }))
  @streets_laid += 1
  @mains.lay(from)
  @set_plan(at, plan)
  at
}

spec fn Village.can_fill(self, liters: Int) -> Bool {
  @tank.has_power or liters <= @tank.water.liters
}

fn Village.check_supply(self, liters: Int) {
  claim succeeds == @can_fill(liters)

  if not @tank.has_power and liters > @tank.water.liters {
    fail TankTooLow { needed: liters, held: @tank.water.liters }
  }
}

// Pipe `at` of `pipes` has been given its new size. A smaller one has drained its surplus. A larger
// one has drawn from the front of the tank's queue, and the pump, if it has power, has added as
// much at the back.
spec fn is_fitted(before: Village, pipes: [Pipe], after: Village, at: Size) -> Bool {
  if not (at < pipes.size == after.mains.pipes.size) { return false }
  extra = after.mains.pipes[at].water.liters - pipes[at].water.liters
  if extra <= 0 {
    return has_drained(pipes, after.mains.pipes, at, -extra)
      and after.ledger.drained == before.ledger.drained - extra
      and identical(after.tank, before.tank)
  }

  made_up = if before.tank.has_power { extra } else { 0 }
  queue = before.tank.water.each_liter() + repeated(before.now, made_up)
  extra <= queue.size
    and toward(pipes, pipes[at].feeder, extra, queue[..extra]).widens(at, after.mains.pipes)
    and after.tank.water.each_liter() == queue[extra..]
    and after.ledger.drained == before.ledger.drained
}

// Also makes the street's pipe hold what the plan says. The pump makes up for a larger pipe at
// once, so that one can be filled whatever the tank's level is. With no power, the tank has to
// hold enough.
pub fn Village.set_plan(edit self, at: Size, plan: Plan) {
  require at < @streets.size
  claim succeeds == (old self).can_fill(plan.volume() - old @streets[at].plan.volume())
  claim if fails { identical(self, old self) }
  claim @streets.size == old @streets.size and if succeeds { @streets[at].plan == plan }
  claim every other, street in old @streets { other == at or @streets[other].plan == street.plan }
  claim if succeeds { is_fitted(old self, old @mains.pipes, self, at) }

  // No flush is credited with time after a change to any pipe that leads to its taps.
  claim every end, street in @streets {
    if street.record.is_judging() and mains.leads_to(old @mains.pipes, at, end) {
      @streets[at].plan.diameter == old @streets[at].plan.diameter
        and @streets[at].plan.meters == old @streets[at].plan.meters
    }
  }

  extra = plan.liters_held() - @mains.pipes[at].water.liters
  @check_supply(extra)
  if plan.diameter != @streets[at].plan.diameter or plan.meters != @streets[at].plan.meters {
    interrupt_judging(edit @streets, @mains.fed_through(at), :pipe_changed)
  }

  @streets[at].set_plan(plan)
  if extra <= 0 {
    @ledger.drained += @mains.narrow(at, -extra).liters
  } else if @tank.has_power {
    @ledger.pumped += extra
    @mains.widen(at, @tank.pump_through(extra, @now))
  } else {
    @mains.widen(at, @tank.draw(extra))
  }
}

// Returns false if the street feeds others, which would be cut off.
pub fn Village.dig_up(edit self, at: Size) -> Bool {
  require at < @streets.size
  claim result == (old @mains).is_dead_end(at)
  claim if not result { identical(self, old self) }
  claim if result {
    @ledger.drained == old @ledger.drained + old @mains.pipes[at].water.liters
      and identical(@streets[..], (old @streets).without(at))
      and has_removed(old @mains.pipes, @mains.pipes, at)
  }

  if not @mains.is_dead_end(at) { return false }
  @streets.remove(at)
  @ledger.drained += @mains.dig_up(at).liters
  true
}

pub fn Village.set_tank_levels(edit self, levels: Levels) {
  claim @tank.levels == levels

  @tank.set_levels(levels)
}

pub fn Village.set_power(edit self, has_power: Bool) {
  claim @tank.has_power == has_power and @tank.is_pumping == (old @tank.is_pumping and has_power)

  @tank.set_power(has_power)
}

pub fn Village.resize_tank(edit self, capacity: Size) {
  spec surplus = max(old @tank.water.liters - capacity, 0)
  claim @tank.capacity == capacity and @ledger.drained == old @ledger.drained + surplus
  claim @tank.water.each_liter() == (old @tank.water).each_liter()[surplus..]

  @ledger.drained += @tank.resize(capacity)
}
