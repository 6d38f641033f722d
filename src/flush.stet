// What one flush cost, and what it did for the taps.
import ./clock { Minute }

// After one of these, the taps no longer show what the flush did.
pub type Interruption = pipe_changed | tank_ran_dry

// Ages and lengths of time are in minutes.
pub type Outcome =
  | running
  // The hydrant shut at this time, and the taps haven't run since.
  | untested(Minute)
  // The first water at the taps had this age, and was stale.
  | still_stale(Size)
  // It had this age, and no stale water has arrived since the hydrant shut.
  | holding(age: Size, shut_at: Minute)
  // It had this age, and stale water was back after this long.
  | wore_off(age: Size, lasted: Size)
  // It had this age, if there was any, and then nobody drew water, so the rest can't be told.
  | out_of_use(Size?)
  // It had this age, if there was any, and the rest can't be told for this reason.
  | interrupted(Size?, Interruption)

pub data Flush { age_before: Size?, liters: Size = 0, outcome: Outcome = :running }

// Its outcome is still open, and time is counting toward it.
pub spec fn Flush.awaits_taps(self) -> Bool { @outcome is :untested(_) | :holding(_, _) }

// Only an older file has such a flush, from when every opening of a hydrant replaced the last one.
pub fn Flush.ended_without_water(self) -> Bool { @liters == 0 and @outcome is not :running }

pub fn Flush.note_taps(edit self, age: Size, is_stale: Bool, now: Minute) {
  match @outcome {
    :untested(shut_at) => @outcome = if is_stale {
      :still_stale(age)
    } else {
      :holding(age, shut_at)
    }
    :holding(first_age, shut_at) => if is_stale { @outcome = :wore_off(first_age, now - shut_at) }
    :running | :still_stale(_) | :wore_off(_, _) | :out_of_use(_) | :interrupted(_, _) => {}
  }
}

pub fn Flush.note_taps_unused(edit self) {
  match @outcome {
    :untested(_) => @outcome = :out_of_use(none)
    :holding(age, _) => @outcome = :out_of_use(age)
    :running | :still_stale(_) | :wore_off(_, _) | :out_of_use(_) | :interrupted(_, _) => {}
  }
}

pub fn Flush.interrupt(edit self, reason: Interruption) {
  claim not @awaits_taps()

  // A flush that's running, or has its verdict, is left alone.
  claim (old self).awaits_taps() or self == old self

  match @outcome {
    :untested(_) => @outcome = :interrupted(none, reason)
    :holding(age, _) => @outcome = :interrupted(age, reason)
    :running | :still_stale(_) | :wore_off(_, _) | :out_of_use(_) | :interrupted(_, _) => {}
  }
}
