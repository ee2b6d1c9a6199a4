import ../looking { running }
import ../rules/packet { Point }
import ../rules/paper
import ../rules/samples { Pick, Tens, fork, shared_cable, side_by_side, with_cable, with_senders }
import ../rules/wiring {
  Cable, Capacity, Headcount, Town, Wiring, max_cables, max_capacity, max_towns, min_capacity,
}
import ../scenes { Scene }

// The 30 senders split 11 packets a second, so the towns' shares are 3.67 and 7.33 a second.
test "a bar compares what a town gets with its share, before either is rounded" {
  world = running(with_cable(fork(), shared_cable, capacity: 11), 20)
  rows = standings(world)
  expect rows.map(row => "{row.fair}") == ["3.6", "7.3"]
  for k, share in [11.0 / 3, 22.0 / 3] {
    rate = F64(world.meter.reading(k).rate)
    expect (F64(rows[k].gets) - rate).abs() <= 0.5
    expect (rows[k].percent_of_fair - 100 * rate / share).abs() < 0.01
  }
}

test "the bar of a town that has no share drains as its last packets arrive" {
  var world = running(fork(), 20), wiring = copy world.plan().wiring
  wiring.cut(shared_cable)
  world.rewire(wiring)
  expect standings(world).all(row => row.percent_of_fair > 100)
  world.advance(30)
  expect standings(world).all(row => row.percent_of_fair < 1)
}

// The outlines and the bars are drawn from `fair_rate`, an F32, which has about seven digits.
fn expect_shares_as_on_paper(wiring: Wiring) {
  world = World(wiring)
  rows = standings(world)
  for town, share in paper.town_shares(world.plan()) {
    expect rows[town].fair.units == share.in_parts(10)
    expect (F64(world.plan().fair_rate(town)) - F64(share.in_parts(100_000)) / 100_000).abs()
      < 0.0001
  }
}

test "Fair is the share on paper, at every setting of each scene's Cable 5" {
  set_time_limit(5m)
  wiring = each(Scene.all).wiring()
  for capacity in min_capacity..=max_capacity {
    expect_shares_as_on_paper(with_cable(wiring, 4, capacity: capacity))
  }
}

// A number picks one of the junctions that there are.
test "Fair is the share on paper, whatever the cables and the towns" (
  scene: Scene,
  capacities: List<Capacity>,
  cables: List<(u8, u8)>,
  towns: List<(u8, u8, Headcount)>,
) {
  set_time_limit(5m)
  var wiring = scene.wiring()
  count = wiring.junctions.size
  for (from, to) in cables {
    _ = wiring.lay(Cable { from: Int(from) % count, to: Int(to) % count }) catch _ { continue }
  }

  for (home, end, senders) in towns {
    wiring.towns.push(Town { home: Int(home) % count, destination: Int(end) % count, senders })
  }

  wiring.towns.truncate(max_towns)
  for id, capacity in capacities {
    if wiring.cables.has(id) { wiring = with_cable(wiring, id, capacity: capacity) }
  }

  expect_shares_as_on_paper(wiring)
}

test "Fair is the share on paper at once, whatever sizes the towns are given" (
  scene: Scene,
  sizes: List<(u8, Tens)>,
) {
  set_time_limit(5m)
  var wiring = scene.wiring(), world = World(wiring)
  for (pick, tens) in sizes {
    wiring = with_senders(wiring, Int(pick) % wiring.towns.size, 10 * tens)
    world.rewire(wiring)
    expect world.plan().wiring == wiring
    expect standings(world).map(row => row.fair.units)
      == paper.town_shares(world.plan()).map(share => share.in_parts(10))
  }
}

// Each town shares a cable with the next, and leaves it an awkward fraction.
test "Fair is the share on paper, with the most towns and cables that there can be" {
  var wiring = Wiring { junctions: List.filled_by(max_cables + 1, k => Point { x: 200 * k, y: 0 }) }
  for from in 0..max_cables {
    _ = wiring.lay(Cable { from, to: from + 1, capacity: min(101 + 37 * from, max_capacity) })
  }

  for k, senders in [89, 83, 79, 73, 71, 67, 61, 59] {
    wiring.towns.push(Town { home: max(k - 1, 0), destination: k + 1, senders })
  }

  wiring.towns[max_towns - 1].destination = max_cables
  expect_shares_as_on_paper(wiring)
}

type Step = wait(ticks: u8) | cut(from: Pick, to: Pick) | lay(from: Pick, to: Pick)

// This knows nothing of the plan's routes.
fn can_reach(town: Town, wiring: Wiring) -> Bool {
  var reached: List<Size> = [town.home]
  for _ in wiring.junctions {
    for _, cable in wiring.cables {
      if reached.has(cable.from) and not reached.has(cable.to) { reached.push(cable.to) }
    }
  }

  reached.has(town.destination)
}

test "after any rewiring, \"no route\" marks just the towns that can't reach their receivers" (
  steps: List<Step>,
) {
  set_time_limit(2m)
  var world = running(fork(), 3)
  for step in steps {
    var wiring = copy world.plan().wiring
    match step {
      :wait(ticks) => world.advance(F32(ticks) / 60)
      :cut(from, to) =>
        wiring.cables.retain((_, cable) => not (cable.touches(from) and cable.touches(to)))
      :lay(from, to) => _ = wiring.lay(Cable { from, to }) catch _ { continue }
    }

    world.rewire(wiring)
    expect standings(world).map(row => row.trip() == "no route")
      == wiring.towns.map(town => not can_reach(town, wiring))
  }
}

// Every allowance ends at 64. A sender hesitates, and only launches 30 or 40 a second when it has
// room for 6 or 8 more. So by Little's law, the trips take 2 * 58 / 60 and 3 * 56 / 120 seconds.
test "Gets and Trip are what the cables and the allowances come to" {
  rows = standings(running(side_by_side(), 200))
  expect rows.map(row => (row.gets, row.trip())) == [(60, "1.9 s"), (120, "1.4 s")]
  expect rows.all(row => (row.percent_of_fair - 100).abs() < 0.2)
}
