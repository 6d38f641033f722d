// A copy of the village that runs untouched for eight weeks, and the figures from its last four.
import ./clock { week }
import ./grid { Place }
import ./street { Plan }
import ./tally { Tally, is_sum }
import ./tank { Levels }
import ./village { Village }

// These first minutes let old water clear, and aren't measured.
const clearing_minutes = 4 * week
pub const trial_minutes = 8 * week

pub data StreetFigures { place: Place, plan: Plan, tally: Tally = Tally {} }

pub data Figures {
  // Which trial they're from, counting from 1.
  number: Size,
  levels: Levels,
  streets: List<StreetFigures>,
  // The liters that homes went short.
  unmet: Size = 0,
}

pub fn Figures.total(self) -> Tally {
  claim result.tap_liters == @streets.sum(street => street.tally.tap_liters)
  claim result.stale_liters == @streets.sum(street => street.tally.stale_liters)
  claim result.flushed_liters == @streets.sum(street => street.tally.flushed_liters)

  var total = Tally {}
  for street in @streets { total.add(street.tally) }
  total
}

pub fn Figures.stale_streets(self) -> Size {
  @streets.count(street => street.tally.stale_liters > 0)
}

pub type Trial {
  village: Village,
  pub readonly minutes_run: Size = 0,
  pub readonly figures: Figures,
}
  claim @minutes_run <= 8 * 7 * 24 * 60
  // The settings that it lists are those that the copy runs with, from start to end.
  claim @figures.levels == @village.tank.levels and @figures.streets.size == @village.streets.size
  claim every at, street in @village.streets { @figures.streets[at].plan == street.plan }
  // A copy that starts without power stays so, and nothing is pumped into it.
  claim every method { @village.tank.has_power == old @village.tank.has_power }
  claim every method {
    old @village.tank.has_power or @village.ledger.pumped == old @village.ledger.pumped
  }

pub fn Trial.new(village: Village, number: Size) -> Trial {
  claim identical(result.village, village) and result.minutes_run == 0
  claim result.figures.unmet == 0
    and every street in result.figures.streets { street.tally == Tally {} }

  streets = village.streets.map(street => StreetFigures { place: street.place, plan: street.plan })
  Trial { village, figures: Figures { number, levels: village.tank.levels, streets } }
}

pub fn Trial.is_over(self) -> Bool {
  claim result == (@minutes_run == 8 * 7 * 24 * 60)

  @minutes_run == trial_minutes
}

// Runs for this long, or until the trial is over.
pub fn Trial.run(edit self, minutes: Size) {
  claim @minutes_run == min(old @minutes_run + minutes, trial_minutes)
  claim @village.now - old @village.now == @minutes_run - old @minutes_run

  for _ in 0..min(minutes, trial_minutes - @minutes_run) { @step() }
}

fn Trial.step(edit self) {
  require not @is_over()
  claim @minutes_run == old @minutes_run + 1 and @village.now == old @village.now + 1

  // The copy does what any village would, and from the fifth week on, all of that is counted.
  claim identical(@village, stepped(old @village).0)
  claim if old @minutes_run < 4 * 7 * 24 * 60 {
    identical(@figures, old @figures)
  } else {
    @figures.unmet - old @figures.unmet == @village.ledger.unmet - old @village.ledger.unmet
      and every at, tally in stepped(old @village).1 {
        is_sum(@figures.streets[at].tally, old @figures.streets[at].tally, tally)
      }
  }

  unmet_before = @village.ledger.unmet
  tallies = @village.step()
  if @minutes_run >= clearing_minutes {
    for at, tally in tallies { @figures.streets[at].tally.add(tally) }
    @figures.unmet += @village.ledger.unmet - unmet_before
  }

  @minutes_run += 1
}

// This is for claims, which can't call a function that edits its argument.
fn stepped(take village: Village) -> (Village, List<Tally>) {
  tallies = village.step()
  (village, tallies)
}
