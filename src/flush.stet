// What one flush cost, and what it did for the taps.
import json { Json }
import ./clock { Minute }

// After one of these, the taps no longer show what the flush did.
pub type Interruption = pipe_changed | tank_ran_dry | out_of_use

// Ages and lengths of time are in minutes.
pub type Outcome =
  | running
  // The hydrant shut at this time, and the taps haven't run since.
  | untested(Minute)
  // The first water at the taps had this age, and was stale.
  | still_stale(Size)
  // It had this age, and no stale water has arrived since the hydrant shut.
  | holding(age: Size, shut_at: Minute)
  // It had this age, and stale water was back after this long.
  | wore_off(age: Size, lasted: Size)
  // It had this age, if there was any, and the rest can't be told for this reason.
  | interrupted(Size?, Interruption)

pub data Flush { age_before: Size?, liters: Size = 0, outcome: Outcome = :running }

pub Flush is Json {
  version = 2

  fn upgrade(take old: FlushV1) -> Flush {
    Flush { age_before: old.age_before, liters: old.liters, outcome: old.outcome.upgraded() }
  }
}

// Its outcome is still open, and time is counting toward it.
pub spec fn Flush.awaits_taps(self) -> Bool { @outcome is :untested(_) | :holding(_, _) }

// Only an older file has such a flush, from when every opening of a hydrant replaced the last one.
pub fn Flush.ended_without_water(self) -> Bool { @liters == 0 and @outcome is not :running }

pub fn Flush.note_taps(edit self, age: Size, is_stale: Bool, now: Minute) {
  match @outcome {
    :untested(shut_at) => @outcome = if is_stale {
      :still_stale(age)
    } else {
      :holding(age, shut_at)
    }
    :holding(first_age, shut_at) => if is_stale { @outcome = :wore_off(first_age, now - shut_at) }
    :running | :still_stale(_) | :wore_off(_, _) | :interrupted(_, _) => {}
  }
}

pub fn Flush.interrupt(edit self, reason: Interruption) {
  claim not @awaits_taps()

  // A flush that's running, or has its verdict, is left alone.
  claim (old self).awaits_taps() or self == old self

  match @outcome {
    :untested(_) => @outcome = :interrupted(none, reason)
    :holding(age, _) => @outcome = :interrupted(age, reason)
    :running | :still_stale(_) | :wore_off(_, _) | :interrupted(_, _) => {}
  }
}

// Older files have this layout, in which going out of use was an outcome of its own.
data FlushV1 { age_before: Size?, liters: Size = 0, outcome: OutcomeV1 = :running }

pub FlushV1 is Json

type OutcomeV1 =
  | running
  | untested(Minute)
  | still_stale(Size)
  | holding(age: Size, shut_at: Minute)
  | wore_off(age: Size, lasted: Size)
  | out_of_use(Size?)
  | interrupted(Size?, Interruption)

fn OutcomeV1.upgraded(self) -> Outcome {
  match self {
    :running => :running
    :untested(shut_at) => :untested(shut_at)
    :still_stale(age) => :still_stale(age)
    :holding(age, shut_at) => :holding(age, shut_at)
    :wore_off(age, lasted) => :wore_off(age, lasted)
    :out_of_use(age) => :interrupted(age, :out_of_use)
    :interrupted(age, reason) => :interrupted(age, reason)
  }
}
