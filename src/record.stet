// What has come out at the end of one street. Only water from its taps can flag it.
import json { Json }
import ./clock { Minute, day }
import ./flush { Flush, Interruption }
import ./history { History }
import ./water { Water }

// Water that's older than this is stale. Ages are in minutes. Claims write `7 * 24 * 60` and don't
// use this, so that a slip here or in `day` fails their proofs, instead of changing what they say.
pub const stale_age = 7 * day

// A hydrant is open, and hasn't given any water yet. The taps had this age when it was opened.
pub data Opening { age_before: Size? }

pub type Record {
  // The age of the oldest liter in the latest minute when the taps ran.
  pub readonly tap_age: Size? = none,
  // The age of the oldest liter that the taps have ever given.
  pub readonly oldest_age: Size? = none,
  pub readonly flushed_liters: Size = 0,
  // What the hydrant gave in the latest minute, or none if it has only just been opened.
  pub readonly hydrant_liters: Size? = none,
  // Until this becomes a flush, the last one goes on being judged.
  pub readonly opening: Opening? = none,
  pub readonly last_flush: Flush? = none,
  pub readonly history: History = History.new(),
}
  claim if @tap_age is some(age) { @oldest_age is some(oldest) and age <= oldest }
  // Nothing but water changes these figures, so no other method can lose or invent any.
  claim every method except [note_taps] { @oldest_age == old @oldest_age }
  claim every method except [note_taps, note_taps_unused] { @tap_age == old @tap_age }
  claim every method except [note_hydrant] { @flushed_liters == old @flushed_liters }
  // Nor can any replace the last flush, or undo its verdict.
  claim every method {
    @flushed_liters > old @flushed_liters or is_same_flush(old @last_flush, @last_flush)
  }

pub Record is Json

spec fn is_same_flush(before: Flush?, after: Flush?) -> Bool {
  earlier = before else return after is none
  later = after else return false
  later.liters == earlier.liters
    and later.age_before == earlier.age_before
    and (later.outcome == earlier.outcome or earlier.outcome is :running or earlier.awaits_taps())
}

pub spec fn Record.is_blank(self) -> Bool {
  @tap_age is none and @oldest_age is none and @flushed_liters == 0
}

// Time is counting toward its last flush.
pub spec fn Record.is_judging(self) -> Bool { @last_flush is some(flush) and flush.awaits_taps() }

pub fn Record.new() -> Record {
  claim result.is_blank()

  Record {}
}

pub fn Record.is_flagged(self) -> Bool { @tap_age is some(age) and age > stale_age }

// The taps gave liters that were pumped at these times. The oldest of them sets the age at the taps
// and the flag, and may raise the oldest age. If there were none, all three stay as they were.
pub spec fn has_noted(before: Record, after: Record, liters: [Int], now: Minute) -> Bool {
  if liters.size == 0 {
    return after.tap_age == before.tap_age
      and after.oldest_age == before.oldest_age
      and after.is_flagged() == before.is_flagged()
  }

  age = after.tap_age else return false
  liters.has(now - age)
    and every pumped_at in liters { now - pumped_at <= age }
    and after.oldest_age == max(age, before.oldest_age else 0)
    and after.is_flagged() == (age > 7 * 24 * 60)
}

pub fn Record.note_taps(edit self, water: Water, now: Minute) {
  claim has_noted(old self, self, water.each_liter(), now)

  // A dry minute leaves the chart and the last flush alone too, which `has_noted` doesn't cover.
  claim if water.liters == 0 { identical(self, old self) }

  pumped_at = water.oldest() else return
  age: Size = now - pumped_at
  @tap_age = age
  @oldest_age = max(age, @oldest_age else age)
  @history.note_age(age)
  if edit @last_flush is some(flush) { flush.note_taps(age, age > stale_age, now) }
}

pub fn Record.note_hydrant(edit self, water: Water) {
  claim @flushed_liters == old @flushed_liters + water.liters

  @flushed_liters += water.liters
  @hydrant_liters = water.liters
  if water.liters == 0 { return }

  @history.note_flushed(water.liters)
  if @opening.take() is some(opening) { @last_flush = Flush { age_before: opening.age_before } }
  if edit @last_flush is some(flush) { flush.liters += water.liters }
}

pub fn Record.note_hydrant_opened(edit self) {
  @hydrant_liters = none
  @opening = Opening { age_before: @tap_age }
}

pub fn Record.note_hydrant_shut(edit self, now: Minute) {
  @opening = none
  if edit @last_flush is some(flush) and flush.outcome is :running {
    flush.outcome = :untested(now)
  }
}

// Once nobody draws from a street, no water reaches its taps, so there's nothing to flag, and
// nothing to judge a flush by.
pub fn Record.note_taps_unused(edit self) {
  claim @tap_age is none and not @is_flagged()

  @tap_age = none
  @interrupt_judging(:out_of_use)
}

pub fn Record.interrupt_judging(edit self, reason: Interruption) {
  claim not @is_judging()

  if edit @last_flush is some(flush) { flush.interrupt(reason) }
}

pub fn Record.end_period(edit self) { @history.end_period() }
