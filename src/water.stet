// A body of water that leaves in the order it entered. Every pipe holds one, and so does the tank.
import ./clock { Minute }

// Neighboring liters that the pump delivered in the same minute. Their age counts from then.
pub data Parcel { liters: Size, pumped_at: Minute } where liters > 0

// The first parcel is at the outlet.
pub type Water { parcels: Deque<Parcel> = Deque(), pub readonly liters: Size = 0 }
  claim @liters == one_by_one(@parcels.items()).size

// A file has only the parcels, so its total can't disagree with them.
pub Water is StandIn {
  is_lossless = true

  fn stand_in(self) -> List<Parcel> { @parcels.into_list() }

  fn from_stand_in(take parcels: List<Parcel>) -> Water? {
    var liters: Size = 0
    for at, parcel in parcels {
      invariant liters == one_by_one(parcels[..at]).size

      liters = try Size.of(liters + parcel.liters)
    }

    Water { parcels: Deque.of(parcels), liters }
  }
}

// Lists when each single liter was pumped, starting at the outlet.
pub spec fn Water.each_liter(self) -> [Int] { one_by_one(@parcels.items()) }

spec fn one_by_one(parcels: [Parcel]) -> [Int] {
  parcels.flat_map(parcel => repeated(parcel.pumped_at, parcel.liters))
}

pub spec fn repeated(time: Int, count: Int) -> [Int] {
  claim result.size == max(count, 0)
  claim every i in 0..result.size { result[i] == time }

  if count <= 0 { [] } else { repeated(time, count - 1) + [time] }
}

proof fn starts_with(parcels: [Parcel]) {
  require parcels.size > 0
  claim one_by_one(parcels)
    == repeated(parcels[0].pumped_at, parcels[0].liters) + one_by_one(parcels[1..])
}

proof fn ends_with(parcels: [Parcel]) {
  require parcels.size > 0

  spec last = parcels.size - 1
  claim one_by_one(parcels)
    == one_by_one(parcels[..last]) + repeated(parcels[last].pumped_at, parcels[last].liters)
}

pub fn Water.empty() -> Water {
  claim result.liters == 0

  Water {}
}

// Returns water that has just been pumped.
pub fn Water.fresh(liters: Size, now: Minute) -> Water {
  claim result.liters == liters
  claim result.each_liter() == repeated(now, liters)

  var water = Water {}
  if liters > 0 { water.add(Parcel { liters, pumped_at: now }) }
  water
}

fn Water.add(edit self, parcel: Parcel) {
  claim @liters == old @liters + parcel.liters
  claim @each_liter() == (old self).each_liter() + repeated(parcel.pumped_at, parcel.liters)

  @liters += parcel.liters
  spec before = @parcels.items()
  if @parcels.last() is some(last) and last.pumped_at == parcel.pumped_at {
    proof ends_with(before)
    @parcels.set(@parcels.size - 1, Parcel { ..last, liters: last.liters + parcel.liters })
  } else {
    @parcels.push_back(parcel)
  }
}

// Removes the parcel at the outlet, or as much of it as `most` allows.
fn Water.remove_first(edit self, most: Size) -> Parcel {
  require most > 0 and @liters > 0
  claim result.liters <= most and @liters == old @liters - result.liters
  claim (old self).each_liter() == repeated(result.pumped_at, result.liters) + @each_liter()

  first = @parcels[0]
  liters = min(first.liters, most)
  @liters -= liters
  spec before = @parcels.items()
  proof starts_with(before)
  if liters == first.liters {
    @parcels.pop_front()
  } else {
    @parcels.set(0, Parcel { ..first, liters: first.liters - liters })
  }

  Parcel { liters, pumped_at: first.pumped_at }
}

// Adds water at the inlet, behind all that's there.
pub fn Water.pour(edit self, entering: Water) {
  claim @liters == old @liters + entering.liters
  claim @each_liter() == (old self).each_liter() + entering.each_liter()

  spec parcels = entering.parcels.items()
  for at in 0..entering.parcels.size {
    invariant @each_liter() == (old self).each_liter() + one_by_one(parcels[..at])

    @add(entering.parcels[at])
  }
}

// Removes water at the outlet, and returns it.
pub fn Water.draw(edit self, liters: Size) -> Water {
  require liters <= @liters
  proved require liters <= @liters
  claim result.liters == liters and @liters == old @liters - liters
  claim (old self).each_liter() == result.each_liter() + @each_liter()

  var drawn = Water {}
  while drawn.liters < liters { drawn.add(@remove_first(liters - drawn.liters)) }
  drawn
}

// Pushes water into a full pipe, and returns what that pushes out of the other end.
pub fn Water.pass(edit self, entering: Water) -> Water {
  claim result.liters == entering.liters and @liters == old @liters
  claim (old self).each_liter() + entering.each_liter() == result.each_liter() + @each_liter()

  @pour(entering)
  @draw(entering.liters)
}

// Returns when the oldest liter was pumped, or none if there's no water.
pub fn Water.oldest(self) -> Minute? {
  claim (result is none) == (@liters == 0)
  claim if result is some(time) {
    @each_liter().has(time) and every pumped_at in @each_liter() { time <= pumped_at }
  }

  var oldest: Minute? = none
  spec parcels = @parcels.items()
  for at in 0..@parcels.size {
    invariant (oldest is none) == (at == 0)
    invariant if oldest is some(time) {
      one_by_one(parcels[..at]).has(time)
        and every other in one_by_one(parcels[..at]) { time <= other }
    }

    pumped_at = @parcels[at].pumped_at
    oldest = min(pumped_at, oldest else pumped_at)
  }

  oldest
}

pub fn Water.liters_pumped_before(self, time: Int) -> Size {
  claim result == @each_liter().count(pumped_at => pumped_at < time)

  var liters: Size = 0
  spec parcels = @parcels.items()
  for at in 0..@parcels.size {
    invariant liters == one_by_one(parcels[..at]).count(pumped_at => pumped_at < time)

    if @parcels[at].pumped_at < time { liters += @parcels[at].liters }
  }

  liters
}

// Returns when each parcel was pumped, starting at the outlet.
pub fn Water.pump_times(self) -> List<Minute> { @parcels.map(parcel => parcel.pumped_at) }

// Cuts the water into equal lengths, and returns when the middle liter of each was pumped, starting
// at the outlet. If there's no water, there are no samples.
pub fn Water.samples(self, count: Size) -> List<Minute> {
  var samples = List<Minute>(), seen = 0
  for parcel in @parcels {
    seen += parcel.liters
    while samples.size < count and (2 * samples.size + 1) * @liters / (2 * count) < seen {
      samples.push(parcel.pumped_at)
    }
  }

  samples
}
