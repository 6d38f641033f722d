// The whole model: the tank, the mains and the streets, with a ledger of every liter.
import ./clock { Minute }
import ./demand { Draws }
import ./grid { Direction, Place }
import ./history { History, period_minutes }
import ./mains { Junction, Mains }
import ./street { Hydrant, Plan, Street }
import ./tank { Levels, Tank }

// Liters since the model started.
pub data Ledger {
  // This includes the first filling of the tank and of each pipe.
  pumped: Size,
  used: Size = 0,
  flushed: Size = 0,
  // From pipes that were dug up or made smaller, and from a tank that was.
  drained: Size = 0,
  // What homes asked for and didn't get. It isn't water, so it's no part of the balance.
  unmet: Size = 0,
}

// Street i's water is in pipe i of the mains.
pub type Village {
  pub readonly now: Minute = 0,
  pub readonly tank: Tank,
  pub readonly mains: Mains = Mains.new(),
  pub readonly streets: List<Street> = [],
  pub readonly ledger: Ledger,
  // The age of the water that left the tank.
  pub readonly tank_history: History = History.new(),
  streets_laid: Size = 0,
}
  claim @streets.size == @mains.pipes.size
  // Every liter is accounted for.
  claim @ledger.pumped
    == @tank.water.liters + @mains.held() + @ledger.used + @ledger.flushed + @ledger.drained

// Returns a village that has only its tank.
pub fn Village.new(tank_capacity: Size, levels: Levels) -> Village {
  tank = Tank.new(tank_capacity, levels, 0)
  Village { ledger: Ledger { pumped: tank.water.liters }, tank }
}

// Runs the model for one minute.
pub fn Village.step(edit self) {
  now = @now
  for edit street in @streets { street.start_routine_flush(now) }
  wanted = Draws {
    taps: @streets.map(street => street.taps_want(now)),
    hydrants: List.filled_by(@streets.size, at => if @streets[at].hydrant is :shut {
      0
    } else {
      @hydrant_flow(at)
    }),
  }

  @ledger.pumped += @tank.refill(now)
  given = demand.ration(wanted, @tank.water.liters)
  draws = given.by_street()
  inflow = @tank.draw(draws.sum())
  if inflow.oldest() is some(pumped_at) { @tank_history.note_age(now - pumped_at) }

  for at, water in take @mains.advance(inflow, draws) {
    @streets[at].receive(water, given.taps[at], now)
  }

  @ledger.used += given.taps.sum()
  @ledger.flushed += given.hydrants.sum()
  @ledger.unmet += wanted.taps.sum() - given.taps.sum()

  @now += 1
  if @now % period_minutes == 0 {
    @tank_history.end_period()
    for edit street in @streets { street.end_period() }
  }
}

pub fn Village.run(edit self, minutes: Size) {
  for _ in 0..minutes { @step() }
}

// Returns the liters that homes draw through a street's pipe in a day, including its own.
pub fn Village.daily_use_beyond(self, at: Size) -> Size {
  @mains.flows(@streets.map(street => street.plan.daily_liters()))[at]
}

// Returns the liters a minute that a street's hydrant draws, which the narrowest pipe on the way
// from the tank decides.
pub fn Village.hydrant_flow(self, at: Size) -> Size {
  flows = @mains.route_to(:end_of(at)).map(pipe => @streets[pipe].plan.diameter.hydrant_flow())
  flows.min() else panic("a street's own pipe is on its route")
}

pub fn Village.set_hydrant(edit self, at: Size, hydrant: Hydrant) {
  @streets[at].set_hydrant(hydrant, @now)
}

pub fn Village.place_of(self, junction: Junction) -> Place {
  match junction {
    :tank => Place { east: 0, south: 0 }
    :end_of(at) => @streets[at].place
  }
}

pub fn Village.junction_at(self, place: Place) -> Junction? {
  if place == @place_of(:tank) { return :tank }
  :end_of(try @streets.find_where(street => street.place == place))
}

// Lays a street from a junction to the next place, and returns its index. Returns none if there's a
// junction there already, since that would make a loop.
pub fn Village.lay(edit self, from: Junction, direction: Direction, plan: Plan) -> Size? {
  place = @place_of(from).next(direction)
  if @junction_at(place) is not none { return none }

  at = @streets.size
  @streets.push(Street.new(@streets_laid, place, plan))
  @streets_laid += 1
  @mains.lay(from)
  @fit_pipe(at)
  at
}

pub fn Village.set_plan(edit self, at: Size, plan: Plan) {
  @streets[at].set_plan(plan)
  @fit_pipe(at)
}

// Makes a street's pipe hold what its plan says. The pump makes up for a larger pipe at once, so
// that one can be filled whatever the tank's level is.
fn Village.fit_pipe(edit self, at: Size) {
  extra = @streets[at].plan.liters_held() - @mains.pipes[at].water.liters
  if extra > 0 {
    @ledger.pumped += extra
    @mains.widen(at, @tank.pump_through(extra, @now))
  } else {
    @ledger.drained += @mains.narrow(at, -extra).liters
  }
}

// Returns false if the street feeds others, which would be cut off.
pub fn Village.dig_up(edit self, at: Size) -> Bool {
  if not @mains.is_dead_end(at) { return false }
  @streets.remove(at)
  @ledger.drained += @mains.dig_up(at).liters
  true
}

pub fn Village.set_tank_levels(edit self, levels: Levels) { @tank.set_levels(levels) }

pub fn Village.resize_tank(edit self, capacity: Size) { @ledger.drained += @tank.resize(capacity) }
