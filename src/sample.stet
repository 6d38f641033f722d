// The villages that the trainee can start from.
import ./clock { week }
import ./grid { Direction }
import ./mains { Junction }
import ./street { Plan }
import ./tank { Levels }
import ./village { Village }

pub fn blank() -> Village { Village.new(150_000, Levels { start: 60, stop: 90 }) }

// A village whose trunk main is fresh and whose dead ends aren't all so lucky. It has been running
// for long enough that its water has aged.
pub fn lived_in() -> Village {
  var village = blank()
  church = lay(edit village, :tank, :right, Plan { diameter: :mm200, meters: 300, homes: 14 })
  high = lay(edit village, church, :right, Plan { diameter: :mm200, meters: 250, homes: 26 })
  market = lay(edit village, high, :right, Plan { meters: 300, homes: 18 })
  mill = lay(edit village, market, :right, Plan { meters: 400, homes: 6 })
  _ = lay(edit village, church, :up, Plan { diameter: :mm100, meters: 250, homes: 22 })
  bridge = lay(edit village, high, :down, Plan { meters: 300, homes: 12 })
  _ = lay(edit village, bridge, :left, Plan { diameter: :mm100, meters: 350, homes: 3 })
  chapel = lay(edit village, high, :up, Plan { diameter: :mm100, meters: 300, homes: 9 })
  _ = lay(edit village, chapel, :right, Plan { diameter: :mm50, meters: 300, homes: 2 })
  _ = lay(edit village, mill, :down, Plan { meters: 450, homes: 2 })
  _ = lay(edit village, bridge, :right, Plan { meters: 250, homes: 2 })
  _ = lay(edit village, mill, :up, Plan { diameter: :mm100, meters: 200, homes: 0 })
  village.run(3 * week)
  village
}

fn lay(edit village: Village, from: Junction, direction: Direction, plan: Plan) -> Junction {
  laid = village.lay(from, direction, plan) catch _ { panic("the sample has power") }
  :end_of(laid else panic("the sample's streets don't cross"))
}

test "the sample has stale dead ends, and an empty one that's older still but isn't flagged" {
  village = lived_in()
  flagged = village.streets.filter(street => street.record.is_flagged()).map(street => street.name)
  expect flagged == ["Quarry Rd", "Elm Close"]
  expect village.streets[11].name == "Farm Track" and village.mains.pipes[11].water.oldest() == 0
}
