// A tree of full pipes, and how water moves through it. It knows nothing of homes or hydrants.
part proofs/mains

import json { Json }
import ./water { Water }

// A place where pipes meet: the tank, or the far end of the pipe with this index.
pub type Junction = tank | end_of(Size)

pub data Pipe {
  feeder: Junction,
  water: Water,
  // How many liters have come out of its far end since it was laid.
  passed: Size = 0,
}

pub type Mains { pub readonly pipes: List<Pipe> = [] }
  // A pipe comes after the one that feeds it, so there are no loops.
  claim is_tree(@pipes)

pub Mains is Json

pub spec fn is_tree(pipes: [Pipe]) -> Bool {
  every at in 0..pipes.size {
    if pipes[at].feeder is :end_of(feeder) { feeder < at }
  }
}

// Pipe `pipe` is between the tank and the far end of pipe `end`, or is that pipe itself.
pub spec fn leads_to(pipes: [Pipe], pipe: Size, end: Size) -> Bool {
  decreases end

  pipe == end
    or (pipes.get(end)?.feeder is some(:end_of(feeder))
      and feeder < end
      and leads_to(pipes, pipe, feeder))
}

// All that's drawn beyond a junction, through the pipes from index `from` on that start there.
pub spec fn drawn_through(pipes: [Pipe], draws: [Size], junction: Junction, from: Int) -> Int {
  decreases pipes.size - from
  claim result >= 0

  if not (0 <= from < pipes.size and from < draws.size) { return 0 }
  others = drawn_through(pipes, draws, junction, from + 1)
  if pipes[from].feeder != junction { return others }
  others + draws[from] + drawn_through(pipes, draws, :end_of(from), from + 1)
}

// All that's drawn at the far end of a pipe, or anywhere past it.
pub spec fn drawn_beyond(pipes: [Pipe], draws: [Size], at: Size) -> Int {
  (draws.get(at) else 0) + drawn_through(pipes, draws, :end_of(at), at + 1)
}

// One movement of water: the pipes before it, what's drawn at the far end of each, and when each
// liter that comes from the tank was pumped.
pub spec data Movement { pipes: List<Pipe>, draws: List<Size>, inflow: List<Int> }
  where draws.size == pipes.size <= Size.max_items()

// All that goes from a junction into the pipes that start there and have an index below `end`.
pub spec fn Movement.sent_on(self, junction: Junction, end: Size) -> Int {
  claim result >= 0

  if end == 0 or end > @pipes.size { return 0 }
  earlier = @sent_on(junction, end - 1)
  if @pipes[end - 1].feeder != junction { return earlier }
  earlier + drawn_beyond(@pipes, @draws, end - 1)
}

// When the nth liter to reach a junction was pumped. A pipe first gives what it held, and then what
// reaches its feeder, once the pipes that were laid there before it have had theirs.
pub spec fn Movement.nth_to_reach(self, junction: Junction, n: Int) -> Int? {
  decreases if junction is :end_of(at) { at + 1 } else { 0 }

  :end_of(at) = junction else return @inflow.get(n)
  pipe = try @pipes.get(at)
  if n < pipe.water.liters { return pipe.water.each_liter().get(n) }
  if pipe.feeder is :end_of(feeder) and feeder >= at { return none }  // That would be a loop.
  @nth_to_reach(pipe.feeder, @sent_on(pipe.feeder, at) + n - pipe.water.liters)
}

// These liters reach a junction in this order, right behind `ahead` others.
pub spec fn Movement.brings(self, liters: [Int], junction: Junction, ahead: Int) -> Bool {
  every i in 0..liters.size { @nth_to_reach(junction, ahead + i) == liters[i] }
}

// `outflow` is what the branches beyond a pipe leave of all that comes out of it.
pub spec fn Movement.delivers(self, at: Size, outflow: Water) -> Bool {
  @brings(outflow.each_liter(), :end_of(at), @sent_on(:end_of(at), @pipes.size))
}

// The first liters of that outflow.
pub spec fn Movement.first_delivered(self, at: Size, liters: Size) -> [Int] {
  ahead = @sent_on(:end_of(at), @pipes.size)
  range_list(0, liters).map(i => @nth_to_reach(:end_of(at), ahead + i) else -1)
}

// The pipe ends up with the liters that would have come out of it next.
pub spec fn Movement.leaves(self, at: Size, pipe: Pipe) -> Bool {
  @brings(pipe.water.each_liter(), :end_of(at), drawn_beyond(@pipes, @draws, at))
}

pub spec fn Mains.held(self) -> Int { @pipes.sum(pipe => pipe.water.liters) }

pub fn Mains.new() -> Mains { Mains {} }

pub fn Mains.liters(self) -> Int {
  claim result == @held()

  @pipes.sum(pipe => pipe.water.liters)
}

// Returns how many liters have to go through each pipe to meet the draws.
pub fn Mains.flows(self, draws: [Size]) -> List<Size> {
  require draws.size == @pipes.size
  claim result.size == @pipes.size
  claim every at in 0..@pipes.size { result[at] == drawn_beyond(@pipes, draws, at) }

  var flows = copy draws
  for at in reverse 0..@pipes.size {
    invariant every other in 0..@pipes.size {
      flows[other]
        == draws[other] + drawn_through(@pipes, draws, :end_of(other), max(at, other + 1))
    }

    if @pipes[at].feeder is :end_of(feeder) { flows[feeder] += flows[at] }
  }

  flows
}

// Draws `draws[i]` liters at the far end of each pipe i, and returns what comes out at each.
// `inflow` is the water from the tank that takes its place.
pub fn Mains.advance(edit self, take inflow: Water, draws: [Size]) -> List<Water> {
  require draws.size == @pipes.size and inflow.liters == draws.sum()
  proved require inflow.liters == draws.sum()
  claim result.size == draws.size and @pipes.size == draws.size
  claim every at in 0..draws.size { result[at].liters == draws[at] }
  claim every at in 0..draws.size {
    has_advanced(old @pipes[at], @pipes[at], drawn_beyond(old @pipes, draws, at))
  }

  claim @held() == (old self).held()

  // The right liters cross each junction.
  spec movement = Movement { pipes: old @pipes, draws, inflow: (old inflow).each_liter() }
  claim every at in 0..draws.size { movement.delivers(at, result[at]) }
  claim every at in 0..draws.size { movement.leaves(at, @pipes[at]) }

  flows = @flows(draws)
  proof all_is_drawn_through(@pipes, draws, 0)

  // What has come out of each pipe so far, less what has gone on into the pipes that it feeds.
  var outflows = List<Water>()
  for at in 0..@pipes.size {
    invariant outflows.size == at and @pipes.size == draws.size
    invariant inflow.liters == drawn_through(old @pipes, draws, :tank, at)
    invariant every done in 0..at {
      outflows[done].liters == draws[done] + drawn_through(old @pipes, draws, :end_of(done), at)
    }

    invariant every later in at..draws.size { movement.sent_on(:end_of(later), at) == 0 }
    invariant movement.brings(inflow.each_liter(), :tank, movement.sent_on(:tank, at))
    invariant every done in 0..at { movement.leaves(done, @pipes[done]) }
    invariant every done in 0..at {
      movement.brings(
        outflows[done].each_liter(),
        :end_of(done),
        movement.sent_on(:end_of(done), at),
      )
    }

    entering = match @pipes[at].feeder {
      :tank => inflow.draw(flows[at])
      :end_of(feeder) => outflows[feeder].draw(flows[at])
    }

    outflows.push(@pipes[at].pass(entering))
  }

  outflows
}

// The pipe is as full as it was, and the water that it held has moved on by just `liters`.
pub spec fn has_advanced(before: Pipe, after: Pipe, liters: Int) -> Bool {
  after.feeder == before.feeder
    and after.water.liters == before.water.liters
    and after.passed == before.passed + liters
    and every i in 0..before.water.liters - liters {
      after.water.each_liter().get(i) == before.water.each_liter().get(i + liters)
    }
}

fn Pipe.pass(edit self, entering: Water) -> Water {
  claim result.liters == entering.liters and has_advanced(old self, self, entering.liters)
  claim (old @water).each_liter() + entering.each_liter()
    == result.each_liter() + @water.each_liter()

  @passed += entering.liters
  @water.pass(entering)
}

// There's one more pipe, which is empty, and no other has changed.
pub spec fn has_laid(before: [Pipe], after: [Pipe], feeder: Junction) -> Bool {
  after.size == before.size + 1
    and after[before.size].feeder == feeder
    and after[before.size].water.liters == 0
    and every at in 0..before.size { identical(after[at], before[at]) }
}

// Adds an empty pipe, for `widen` to fill.
pub fn Mains.lay(edit self, feeder: Junction) {
  require if feeder is :end_of(at) { at < @pipes.size }
  claim @pipes.size == old @pipes.size + 1 and @held() == (old self).held()
  claim has_laid(old @pipes, @pipes, feeder)

  @pipes.push(Pipe { feeder, water: Water.empty() })
}

// The movement that brings as much water to one junction as leaves the tank.
pub spec fn toward(pipes: [Pipe], junction: Junction, liters: Size, inflow: [Int]) -> Movement {
  draws = range_list(0, pipes.size)
    .map(at => if junction is :end_of(end) and end == at { liters } else { Size(0) })
  Movement { pipes, draws, inflow }
}

// Pipe `at` has gained the first liters to reach its feeder, behind its own. Every other pipe has
// advanced only as far as that took.
pub spec fn Movement.widens(self, at: Size, after: [Pipe]) -> Bool {
  if not (at < @pipes.size == after.size) { return false }
  (pipe, liters) = (@pipes[at], after[at].water.each_liter())
  after[at].feeder == pipe.feeder
    and after[at].water.liters == pipe.water.liters + @inflow.size
    and liters[..pipe.water.liters] == pipe.water.each_liter()
    and @brings(liters[pipe.water.liters..], pipe.feeder, 0)
    and every other in 0..after.size {
      if other != at {
        has_advanced(@pipes[other], after[other], drawn_beyond(@pipes, @draws, other))
          and @leaves(other, after[other])
      }
    }
}

// Makes a pipe hold more. It draws the extra water from its feeder, and `inflow` replaces that.
pub fn Mains.widen(edit self, at: Size, take inflow: Water) {
  require at < @pipes.size
  claim @pipes.size == old @pipes.size and @held() == (old self).held() + inflow.liters
  claim toward(old @pipes, old @pipes[at].feeder, inflow.liters, inflow.each_liter())
    .widens(at, @pipes)

  spec movement = toward(@pipes, @pipes[at].feeder, inflow.liters, inflow.each_liter())
  var extra = inflow
  if @pipes[at].feeder is :end_of(feeder) {
    var draws = List.filled(@pipes.size, Size(0))
    draws[feeder] = extra.liters
    prove draws == movement.draws
    prove identical(movement, Movement { pipes: @pipes, draws, inflow: extra.each_liter() })
    proof nothing_sent_on(movement, feeder, @pipes.size)
    proof nothing_drawn(movement.pipes, movement.draws, :end_of(at), at + 1)
    extra = @advance(extra, draws)[feeder]
    prove has_advanced(movement.pipes[at], @pipes[at], 0)
  } else {
    prove every other in 0..@pipes.size {
      drawn_beyond(movement.pipes, movement.draws, other) == 0
    } by {
      nothing_drawn(movement.pipes, movement.draws, :end_of(other), other + 1)
    }
  }

  prove @pipes[at].water.each_liter() == movement.pipes[at].water.each_liter()
  prove movement.brings(extra.each_liter(), movement.pipes[at].feeder, 0)
  prove every other in 0..@pipes.size { movement.leaves(other, @pipes[other]) }
  prove every other in 0..@pipes.size {
    has_advanced(
      movement.pipes[other],
      @pipes[other],
      drawn_beyond(movement.pipes, movement.draws, other),
    )
  }

  @pipes[at].water.pour(extra)
}

// Pipe `at` has lost these liters from its far end, and no other pipe has changed.
pub spec fn has_drained(before: [Pipe], after: [Pipe], at: Size, liters: Int) -> Bool {
  at < before.size == after.size
    and 0 <= liters <= before[at].water.liters
    and after[at].feeder == before[at].feeder
    and after[at].water.each_liter() == before[at].water.each_liter()[liters..]
    and every other in 0..after.size {
      if other != at { identical(after[other], before[other]) }
    }
}

// Makes a pipe hold less, and returns the water that's drained from its far end.
pub fn Mains.narrow(edit self, at: Size, liters: Size) -> Water {
  require at < @pipes.size and liters <= @pipes[at].water.liters
  proved require at < @pipes.size and liters <= @pipes[at].water.liters
  claim @pipes.size == old @pipes.size and @held() == (old self).held() - result.liters
  claim result.liters == liters and has_drained(old @pipes, @pipes, at, liters)

  @pipes[at].water.draw(liters)
}

pub fn Mains.is_dead_end(self, at: Size) -> Bool { @pipes.all(pipe => pipe.feeder != :end_of(at)) }

// Pipe `at` is gone, and the others hold the water that they did, and are fed by the same pipes.
pub spec fn has_removed(before: [Pipe], after: [Pipe], at: Size) -> Bool {
  at < before.size == after.size + 1 and every other in 0..after.size {
    identical(after[other].water, before.without(at)[other].water)
      and is_same_junction(before.without(at)[other].feeder, after[other].feeder, at)
  }
}

// They name one junction, before and after the pipe with index `removed` was taken out of the list.
spec fn is_same_junction(before: Junction, after: Junction, removed: Size) -> Bool {
  :end_of(at) = after else return before is :tank
  before is :end_of(was_at) and was_at == if at < removed { at } else { at + 1 }
}

// Removes a dead end, and returns the water that it held. Later pipes move down by one index.
pub fn Mains.dig_up(edit self, at: Size) -> Water {
  require at < @pipes.size and @is_dead_end(at)
  claim @pipes.size == old @pipes.size - 1 and @held() == (old self).held() - result.liters
  claim result.liters == old @pipes[at].water.liters and has_removed(old @pipes, @pipes, at)

  removed = @pipes.remove(at)
  for edit pipe in @pipes {
    if pipe.feeder is :end_of(feeder) and feeder > at { pipe.feeder = :end_of(feeder - 1) }
  }

  removed.water
}

// Lists the pipes that lead to a junction, from there back to the tank.
pub fn Mains.route_to(self, junction: Junction) -> List<Size> {
  var route = List<Size>(), next = junction
  while next is :end_of(at) {
    route.push(at)
    next = @pipes[at].feeder
  }

  route
}

// Returns whether each pipe is this one, or gets its water through it.
pub fn Mains.fed_through(self, at: Size) -> List<Bool> {
  claim result.size == @pipes.size
  claim every end, is_fed in result { is_fed == leads_to(@pipes, at, end) }

  var is_fed = List<Bool>()
  for end, pipe in @pipes {
    is_fed.push(end == at or (pipe.feeder is :end_of(feeder) and is_fed[feeder]))
  }

  is_fed
}
