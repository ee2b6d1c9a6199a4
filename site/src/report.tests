import ./rules/samples { fork, shared_cable }
import ./rules/wiring { Cable, Town, Wiring }

// The fork, some seconds after its shared cable was given this capacity.
fn running(capacity: Capacity, seconds: F32) -> World {
  var wiring = fork()
  wiring.cables[shared_cable] = Cable { ..wiring.cable(shared_cable), capacity }
  var world = World(wiring)
  world.advance(seconds)
  world
}

// The 30 senders have 22 packets a minute each, so the towns' shares are 3.67 and 7.33 a second.
test "a bar compares what a town gets with its share, before either is rounded" {
  world = running(11, 20)
  rows = standings(world)
  expect rows.map(row => "{row.fair}") == ["3.6", "7.3"]
  for k, share in [220.0 / 60, 440.0 / 60] {
    rate = F64(world.meter.reading(k).rate)
    expect (F64(rows[k].gets) - rate).abs() <= 0.5
    expect (rows[k].percent_of_fair - 100 * rate / share).abs() < 0.01
  }
}

test "the bar of a town that has no share drains as its last packets arrive" {
  var world = running(90, 20), wiring = copy world.plan().wiring
  wiring.cut(shared_cable)
  world.rewire(wiring)
  expect standings(world).all(row => row.percent_of_fair > 100)
  world.advance(30)
  expect standings(world).all(row => row.percent_of_fair < 1)
}

type Pick = Int where 0 <= it < 4
type Step = wait(ticks: u8) | cut(from: Pick, to: Pick) | lay(from: Pick, to: Pick)

// This knows nothing of the plan's routes.
fn can_reach(town: Town, wiring: Wiring) -> Bool {
  var reached: List<Size> = [town.home]
  for _ in wiring.junctions {
    for _, cable in wiring.cables {
      if reached.has(cable.from) and not reached.has(cable.to) { reached.push(cable.to) }
    }
  }

  reached.has(town.destination)
}

test "after any rewiring, \"no route\" marks just the towns that can't reach their receivers" (
  steps: List<Step>,
) {
  set_time_limit(2m)
  var world = running(90, 3)
  for step in steps {
    var wiring = copy world.plan().wiring
    match step {
      :wait(ticks) => world.advance(F32(ticks) / 60)
      :cut(from, to) =>
        wiring.cables.retain((_, cable) => not (cable.touches(from) and cable.touches(to)))
      :lay(from, to) => _ = wiring.lay(Cable { from, to }) catch _ { continue }
    }

    world.rewire(wiring)
    expect standings(world).map(row => row.trip() == "no route")
      == wiring.towns.map(town => not can_reach(town, wiring))
  }
}
