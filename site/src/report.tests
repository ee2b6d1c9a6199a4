import ./rules/samples { fork, shared_cable }
import ./rules/wiring { Cable }

// The fork, some seconds after its shared cable was given this capacity.
fn running(capacity: Capacity, seconds: F32) -> World {
  var wiring = fork()
  wiring.cables[shared_cable] = Cable { ..wiring.cable(shared_cable), capacity }
  var world = World(wiring)
  world.advance(seconds)
  world
}

// The 30 senders have 22 packets a minute each, so the towns' shares are 3.67 and 7.33 a second.
test "a bar compares what a town gets with its share, before either is rounded" {
  world = running(11, 20)
  rows = standings(world)
  expect rows.map(row => "{row.fair}") == ["3.6", "7.3"]
  for k, share in [220.0 / 60, 440.0 / 60] {
    rate = F64(world.meter.reading(k).rate)
    expect (F64(rows[k].gets) - rate).abs() <= 0.5
    expect (rows[k].percent_of_fair - 100 * rate / share).abs() < 0.01
  }
}

test "the bar of a town that has no share drains as its last packets arrive" {
  var world = running(90, 20), wiring = copy world.plan().wiring
  wiring.cut(shared_cable)
  world.rewire(wiring)
  expect standings(world).all(row => row.percent_of_fair > 100)
  world.advance(30)
  expect standings(world).all(row => row.percent_of_fair < 1)
}
