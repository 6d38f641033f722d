// The line under the chart, which says what the selected street's last flush achieved.
import extra/term_ui as ui
import ./app { App }
import ./clock { Minute }
import ./flush { Flush, Interruption }
import ./look
import ./record { Record }

pub fn show(app: App) {
  :end_of(at) = app.cursor else return ui.label(
    "The pump fills the tank with new water, which leaves in the order it came.",
    style: look.muted,
  )
  street = app.village.streets[at]
  if of(street.record, app.village.now) is some(text) { return ui.label(text) }

  liters = app.village.hydrant_flow(at) * street.plan.flush_minutes
  ui.label(
    "Never flushed. Press f to throw away up to {look.liters(liters)}, and see what that buys.",
    style: look.muted,
  )
}

// Returns none if the street has never been flushed.
pub fn of(record: Record, now: Minute) -> Text? {
  if record.opening is not none {
    under_way(0)
  } else if record.last_flush is some(flush) and not flush.ended_without_water() {
    describe(flush, now)
  } else if record.flushed_liters > 0 {
    "No verdict was kept on its last flush."
  } else {
    none
  }
}

fn under_way(liters: Size) -> Text { "Flushing: {look.liters(liters)} thrown away so far." }

fn describe(flush: Flush, now: Minute) -> Text {
  liters = look.liters(flush.liters)
  change = "Last flush: {liters}. Taps {look.days_if_any(flush.age_before)} →"
  match flush.outcome {
    :running => under_way(flush.liters)
    :untested(_) => "Last flush: {liters}. No tap has run since."
    :still_stale(age) => "{change} {look.days(age)}, which is stale."
    :holding(age, shut_at) =>
      "{change} {look.days(age)}, and not stale {look.days(now - shut_at)} later."
    :wore_off(age, lasted) => "{change} {look.days(age)}, but stale {look.days(lasted)} later."
    :interrupted(some(age), reason) =>
      "{change} {look.days(age)}, and then {what_followed(reason)}."
    :interrupted(none, reason) => "Last flush: {liters}. {why_unjudged(reason)}"
  }
}

table what_followed(reason: Interruption) -> Str {
  :pipe_changed => "a pipe was changed"
  :tank_ran_dry => "the tank ran dry"
  :out_of_use   => "out of use"
}

table why_unjudged(reason: Interruption) -> Str {
  :pipe_changed => "A pipe was changed before it could be judged."
  :tank_ran_dry => "The tank ran dry before it could be judged."
  :out_of_use   => "No tap was in use to show what it bought."
}
