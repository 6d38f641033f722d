// How much water is asked for in each minute, and who gets it when there isn't enough.
import ./clock { Minute, day, hour }

// The thousandths of a day's water that have been used by each hour. There's a peak at breakfast
// and another at supper, and very little at night.
const used_by_hour: [Size; 25] = [
  0, 12, 20, 26, 32, 42, 67, 127, 212, 282, 334, 379, 422,
  467, 509, 547, 587, 637, 702, 777, 845, 900, 945, 978, 1000,
]

// Returns how many whole liters of a day's use have been drawn by this minute of the day.
fn used_by(daily_liters: Size, minute: Size) -> Size {
  require minute <= day

  if minute == day { return daily_liters }
  (before, after) = (used_by_hour[minute / hour], used_by_hour[minute / hour + 1])
  daily_liters * (before * hour + (after - before) * (minute % hour)) / (1000 * hour)
}

// Returns the liters that a street's homes draw in this minute. Rounding the running total, and not
// each minute's part, makes every day add up to exactly `daily_liters`.
pub fn liters_due(daily_liters: Size, now: Minute) -> Size {
  used_by(daily_liters, now % day + 1) - used_by(daily_liters, now % day)
}

// What's asked for or given at the far end of each street.
pub data Draws { taps: List<Size>, hydrants: List<Size> }

// Returns what each street's taps and hydrant draw together.
pub fn Draws.by_street(self) -> List<Size> {
  require @taps.size == @hydrants.size
  claim result.size == @taps.size and result.sum() == @taps.sum() + @hydrants.sum()
  claim every at in 0..result.size { result[at] == @taps[at] + @hydrants[at] }

  List.filled_by(@taps.size, at => @taps[at] + @hydrants[at])
}

// Decides what can be given from `supply`. Homes come before hydrants.
pub fn ration(wanted: Draws, supply: Size, now: Minute) -> Draws {
  claim is_within(result.taps, wanted.taps) and is_within(result.hydrants, wanted.hydrants)
  claim result.taps.sum() == min(wanted.taps.sum(), supply)
  claim result.taps.sum() + result.hydrants.sum()
    == min(wanted.taps.sum() + wanted.hydrants.sum(), supply)

  claim is_in_proportion(result.taps, wanted.taps)
  claim is_in_proportion(result.hydrants, wanted.hydrants)

  // No water is thrown away while a home goes short.
  claim result.taps == wanted.taps or result.hydrants.sum() == 0

  taps = share(wanted.taps, supply, now)
  Draws { hydrants: share(wanted.hydrants, supply - taps.sum(), now), taps }
}

pub spec fn is_within(given: [Size], wanted: [Size]) -> Bool {
  given.size == wanted.size and every at in 0..given.size { given[at] <= wanted[at] }
}

// Each gets its exact part of all that's given, to within less than a liter.
pub spec fn is_in_proportion(given: [Size], wanted: [Size]) -> Bool {
  given.size == wanted.size and every at in 0..given.size {
    error = given[at] * wanted.sum() - given.sum() * wanted[at]
    error == 0 or -wanted.sum() < error < wanted.sum()
  }
}

// Gives everyone what they want if there's enough, or else all of `supply`, in proportion.
fn share(wanted: [Size], supply: Size, now: Minute) -> List<Size> {
  claim is_within(result, wanted) and result.sum() == min(wanted.sum(), supply)
  claim if wanted.sum() <= supply { result == wanted }
  claim is_in_proportion(result, wanted)

  total = wanted.sum()
  if total <= supply { return copy wanted }

  // The fraction of a liter that one street can't be given is carried to the next. The carry
  // starts somewhere else in each minute, or the same streets would always be rounded down.
  var shares = List<Size>(), carry = first_carry(total, now)
  spec start = carry
  for at, liters in wanted {
    invariant 0 <= carry < total
    invariant shares.sum() * total + carry == supply * wanted[..at].sum() + start
    invariant shares.size == at and every done in 0..at {
      -total < shares[done] * total - supply * wanted[done] < total
    }

    due = supply * liters + carry
    shares.push(due / total)
    carry = due % total
  }

  shares
}

// Over any run of minutes, the results spread evenly from 0 to `total`. They move on by 2378/5741
// of that range, which is nearly √2 - 1, and so doesn't fall in step with the hours or the days.
fn first_carry(total: Int, now: Minute) -> Int {
  require total > 0
  claim 0 <= result < total

  total * (now % 5741 * 2378 % 5741) / 5741
}
