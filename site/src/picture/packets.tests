// The page's tests trust these positions, so here they're checked against the layout.
import shading { vec2 }
import ../rules/packet { Point }
import ../rules/samples { fork, shared_cable }

test "a queue's first bead is at its cable, and its last is at the eye" {
  world = World(fork())
  mouth = world.layout.pipe(shared_cable).mouth.at
  expect (bead_at(world, shared_cable, 0, -99) - mouth).length() < 8
  expect (bead_at(world, shared_cable, 99, -99) - world.layout.coil(shared_cable).eye).length() < 8
}

test "a pulse runs from the start of its cable to the end" {
  world = World(fork())
  expect 240 < pulse_at(world, shared_cable, 0, Span { since: 0, until: 100 }, 0).0.x < 320
  expect 540 < pulse_at(world, shared_cable, 0, Span { since: -50, until: 50 }, 0).0.x < 580
  expect 820 < pulse_at(world, shared_cable, 0, Span { since: -99, until: 1 }, 0).0.x < 840
}

test "a spark flies from the eye that rejected it to its sender" {
  (world, sender) = (World(fork()), vec2(-20, -200))
  path = sparks.flight(world, Point { x: 240, y: 0 }, shared_cable, sender, 7)
  expect path.at(0) == world.layout.coil(shared_cable).eye
  expect (path.at(1) - sender).length() < 0.1
}
