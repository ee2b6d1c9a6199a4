import ./packet { Point }
import ./samples { fork, shared_cable }
import ./wiring { Cable, Refusal }

test "towns share a cable by their numbers of senders" {
  plan = Plan(fork())
  expect plan.streams.map(stream => stream.route) == [[0, 2], [1, 2]]
  expect (plan.fair_rate(0), plan.fair_rate(1)) == (30.0, 60.0)
}

test "a short cut is taken, and a detour isn't" {
  var wiring = fork()
  short_cut = wiring.lay(Cable { from: 0, to: 3, capacity: 50 })
  far_away = wiring.add_junction(Point { x: 400, y: 900 })
  _ = wiring.lay(Cable { from: 1, to: far_away })
  _ = wiring.lay(Cable { from: far_away, to: 3 })

  plan = Plan(wiring)
  expect plan.streams[0].route == [short_cut]
  expect plan.streams[1].route == [1, 2]
  expect (plan.fair_rate(0), plan.fair_rate(1)) == (50.0, 90.0)
}

test "a cable that runs the wrong way is no route" {
  var wiring = fork()
  wiring.cut(shared_cable)
  _ = wiring.lay(Cable { from: 3, to: 2 })
  expect Plan(wiring).shares.numerators == [0, 0]
}

test "a cable needs two junctions that aren't joined yet" {
  var wiring = fork()
  expect wiring.lay(Cable { from: 1, to: 1 }) fails Refusal.same_junction
  expect wiring.lay(Cable { from: 3, to: 2 }) fails Refusal.already_joined
  for x in 3..32 {
    _ = wiring.lay(Cable { from: 0, to: wiring.add_junction(Point { x, y: 0 }) })
  }

  expect wiring.lay(Cable { from: 0, to: 3 }) fails Refusal.too_many_cables
}
