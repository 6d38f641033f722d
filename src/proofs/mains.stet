// Lemmas about how draws add up in a tree of pipes.
part of mains

proof fn nothing_drawn(pipes: [Pipe], draws: [Size], junction: Junction, from: Int) {
  require 0 <= from and every at in from..draws.size { draws[at] == 0 }
  claim drawn_through(pipes, draws, junction, from) == 0
}

proof fn nothing_sent_on(movement: Movement, from: Size, end: Size) {
  require every at in from + 1..movement.draws.size { movement.draws[at] == 0 }
  require is_tree(movement.pipes)
  claim movement.sent_on(:end_of(from), end) == 0

  if end == 0 { return }
  nothing_sent_on(movement, from, end - 1)
  if end > from {
    nothing_drawn(movement.pipes, movement.draws, :end_of(end - 1), end)
  }
}

// All that the pipes from index `from` on draw from the tank and from the first `count` pipes.
spec fn drawn_from_first(pipes: [Pipe], draws: [Size], count: Size, from: Int) -> Int {
  if count == 0 { return drawn_through(pipes, draws, :tank, from) }
  drawn_from_first(pipes, draws, count - 1, from)
    + drawn_through(pipes, draws, :end_of(count - 1), from)
}

// A pipe has one feeder, so it's counted at most once.
proof fn counted_once(pipes: [Pipe], draws: [Size], count: Size, at: Size) {
  require at < pipes.size == draws.size

  spec is_left_out = pipes[at].feeder is :end_of(feeder) and feeder >= count
  claim drawn_from_first(pipes, draws, count, at)
    == drawn_from_first(pipes, draws, count, at + 1)
      + if is_left_out { 0 } else { drawn_beyond(pipes, draws, at) }

  if count > 0 { counted_once(pipes, draws, count - 1, at) }
}

// With `from` at 0, this says that the pipes from the tank carry the sum of all the draws.
proof fn all_is_drawn_through(pipes: [Pipe], draws: [Size], from: Size) {
  require from <= pipes.size == draws.size and is_tree(pipes)
  decreases pipes.size - from
  claim drawn_from_first(pipes, draws, from, from) == draws[from..].sum()

  if from < pipes.size {
    all_is_drawn_through(pipes, draws, from + 1)
    counted_once(pipes, draws, from, from)
  }
}
