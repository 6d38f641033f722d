// The storage tank, and the pump that refills it between two levels.
import json { Json }
import ./clock { Minute }
import ./water { Water, repeated }

pub const pump_liters_per_minute = 600

pub type Percent = Int where 0 <= it <= 100

// The pump starts when the tank falls to `start`, and stops when it reaches `stop`.
pub data Levels { start: Percent, stop: Percent } where start < stop

pub type Tank {
  pub readonly capacity: Size,
  pub readonly levels: Levels,
  pub readonly water: Water,
  pub readonly is_pumping: Bool = false,
  pub readonly has_power: Bool = true,
  // The liters that finished a refill, if the latest minute did that. Read it by `last_delivery`.
  topped_up: Size = 0,
}
  // The tank never overflows.
  claim @water.liters <= @capacity
  // No refill is under way during a power cut.
  claim @has_power or not @is_pumping
  // Each of these four says just what it does to the water, and no other method touches it.
  claim every method except [refill, draw, pump_through, resize] { identical(@water, old @water) }
  claim every method except [resize] { @capacity == old @capacity }
  claim every method except [set_levels] { @levels == old @levels }
  claim every method except [set_power] { @has_power == old @has_power }
  claim every method except [refill, set_power] { @last_delivery() == (old self).last_delivery() }

pub Tank is Json

// Returns a tank that has just been refilled.
pub fn Tank.new(capacity: Size, levels: Levels, now: Minute) -> Tank {
  claim result.has_power

  Tank { capacity, levels, water: Water.fresh(capacity * levels.stop / 100, now) }
}

// The pump gave these liters in a minute, and was left on or off. From the lower level, it gives
// 600 liters a minute until one more would pass the upper, so long as it has power.
pub spec fn has_pumped(before: Tank, liters: Int, is_left_on: Bool) -> Bool {
  is_low = before.water.liters * 100 <= before.capacity * before.levels.start
  runs = before.has_power and (before.is_pumping or is_low)
  (held, top) = (before.water.liters + liters, before.capacity * before.levels.stop)
  0 <= liters <= 600
    and (liters == 0 or (runs and held * 100 <= top))
    and is_left_on == (runs and (held + 1) * 100 <= top)
    and (liters == 600 or not is_left_on)
}

// Runs the pump for a minute if the level calls for it, and returns how many liters it added.
pub fn Tank.refill(edit self, now: Minute) -> Size {
  claim @water.liters == old @water.liters + result
  claim @water.each_liter() == (old @water).each_liter() + repeated(now, result)
  claim has_pumped(old self, result, @is_pumping)
  claim @last_delivery() == result

  @topped_up = 0
  if @has_power and @water.liters <= @capacity * @levels.start / 100 { @is_pumping = true }
  if not @is_pumping { return 0 }

  room = max(@capacity * @levels.stop / 100 - @water.liters, 0)
  liters = min(room, pump_liters_per_minute)
  @water.pour(Water.fresh(liters, now))
  @is_pumping = liters < room
  if not @is_pumping { @topped_up = liters }
  liters
}

// Returns what the pump gave in the latest minute, apart from works, or 0 if it's been cut since.
//
// A refill only goes on after a minute at the full rate, as `has_pumped` says, so just its last
// minute needs a figure of its own. Older files have no figure for the other minutes, and this way
// no file can have one that disagrees with `is_pumping`.
pub fn Tank.last_delivery(self) -> Size {
  if @is_pumping { pump_liters_per_minute } else { @topped_up }
}

pub fn Tank.draw(edit self, liters: Size) -> Water {
  require liters <= @water.liters
  proved require liters <= @water.liters
  claim result.liters == liters and @water.liters == old @water.liters - liters
  claim (old @water).each_liter() == result.each_liter() + @water.each_liter()

  @water.draw(liters)
}

// Pumps in some liters at once and returns as many from the outlet, which leaves the level alone.
pub fn Tank.pump_through(edit self, liters: Size, now: Minute) -> Water {
  proved require @has_power
  claim result.liters == liters and @water.liters == old @water.liters
  claim (old @water).each_liter() + repeated(now, liters)
    == result.each_liter() + @water.each_liter()

  @water.pass(Water.fresh(liters, now))
}

pub fn Tank.set_levels(edit self, levels: Levels) { @levels = levels }

// A cut ends any refill, and restoring the power doesn't start one.
pub fn Tank.set_power(edit self, has_power: Bool) {
  claim @has_power == has_power and @is_pumping == (old @is_pumping and has_power)

  @has_power = has_power
  if not has_power {
    @is_pumping = false
    @topped_up = 0
  }
}

// Returns how many liters had to be drained because they no longer fit.
pub fn Tank.resize(edit self, capacity: Size) -> Size {
  claim @capacity == capacity and @water.liters == old @water.liters - result
  claim result == max(old @water.liters - capacity, 0)
  claim @water.each_liter() == (old @water).each_liter()[result..]

  drained = @water.draw(max(@water.liters - capacity, 0))
  @capacity = capacity
  drained.liters
}
