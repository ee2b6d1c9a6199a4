// The proofs take a cable's length as given, so these check it, and what "shortest" comes to.
import ./packet { Point }
import ./wiring { Cable, distance }

test "a distance is the straight line's, rounded down" (ends: (i16, i16, i16, i16)) {
  (a, b) = (Point { x: ends.0, y: ends.1 }, Point { x: ends.2, y: ends.3 })
  square = (a.x - b.x).pow(2) + (a.y - b.y).pow(2)
  expect distance(a, b).pow(2) <= square < (distance(a, b) + 1).pow(2)
}

// From junction 0 to 3, there's a bent way of two cables, and a straight one of three.
fn two_ways(bend: Point, is_bent_way_older: Bool) -> Wiring {
  var wiring = Wiring {}
  for x in [0, 240, 480, 720] { _ = wiring.add_junction(Point { x, y: 0 }) }
  _ = wiring.add_junction(bend)

  var ends: List<(Size, Size)> = [(0, 1), (1, 2), (2, 3), (0, 4), (4, 3)]
  if is_bent_way_older { ends.reverse() }
  for (from, to) in ends {
    _ = wiring.lay(Cable { from, to }) catch _ { panic("these can all be laid") }
  }

  wiring
}

fn stops(wiring: Wiring) -> List<JunctionId> {
  route = signposts_to(3, wiring).follow(Town { home: 0, destination: 3, senders: 1 }, wiring)
  route.map(id => wiring.cable(id).to)
}

test "three short cables are taken before two long ones, whichever were laid first" {
  wiring = two_ways(Point { x: 360, y: 270 }, each(true, false))
  expect stops(wiring) == [1, 2, 3]
  expect signposts_to(3, wiring).ticks_left == [123, 82, 41, 0, 76]
}

test "two cables are taken before three, if they're shorter by a tick" {
  wiring = two_ways(Point { x: 360, y: 10 }, each(true, false))
  expect stops(wiring) == [4, 3]
  expect signposts_to(3, wiring).ticks_left[0] == 122
}
