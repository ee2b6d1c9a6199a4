import ./looking { resize_town }
import ./rules/packet { Point }
import ./rules/paper
import ./rules/samples { Pick, Tens, fork, shared_cable, with_cable, with_senders }
import ./rules/wiring {
  Cable, Headcount, QueueKind, Town, Wiring, max_cables, max_capacity, max_towns, min_capacity,
}
import ./scenes { Scene }

fn running(wiring: Wiring, seconds: F32) -> World {
  var world = World(wiring)
  world.advance(seconds)
  world
}

// The 30 senders split 11 packets a second, so the towns' shares are 3.67 and 7.33 a second.
test "a bar compares what a town gets with its share, before either is rounded" {
  world = running(with_cable(fork(), shared_cable, capacity: 11), 20)
  rows = standings(world)
  expect rows.map(row => "{row.fair}") == ["3.6", "7.3"]
  for k, share in [11.0 / 3, 22.0 / 3] {
    rate = F64(world.meter.reading(k).rate)
    expect (F64(rows[k].gets) - rate).abs() <= 0.5
    expect (rows[k].percent_of_fair - 100 * rate / share).abs() < 0.01
  }
}

test "the bar of a town that has no share drains as its last packets arrive" {
  var world = running(fork(), 20), wiring = copy world.plan().wiring
  wiring.cut(shared_cable)
  world.rewire(wiring)
  expect standings(world).all(row => row.percent_of_fair > 100)
  world.advance(30)
  expect standings(world).all(row => row.percent_of_fair < 1)
}

// The outlines and the bars are drawn from `fair_rate`, an F32, which has about seven digits.
fn expect_shares_as_on_paper(wiring: Wiring) {
  world = World(wiring)
  rows = standings(world)
  for town, share in paper.town_shares(world.plan()) {
    expect rows[town].fair.units == share.in_parts(10)
    expect (F64(world.plan().fair_rate(town)) - F64(share.in_parts(100_000)) / 100_000).abs()
      < 0.0001
  }
}

test "Fair is the share on paper, at every setting of each scene's Cable 5" {
  set_time_limit(5m)
  wiring = each(Scene.all).wiring()
  for capacity in min_capacity..=max_capacity {
    expect_shares_as_on_paper(with_cable(wiring, 4, capacity: capacity))
  }
}

// A number picks one of the junctions that there are.
test "Fair is the share on paper, whatever the cables and the towns" (
  scene: Scene,
  capacities: List<Capacity>,
  cables: List<(u8, u8)>,
  towns: List<(u8, u8, Headcount)>,
) {
  set_time_limit(5m)
  var wiring = scene.wiring()
  count = wiring.junctions.size
  for (from, to) in cables {
    _ = wiring.lay(Cable { from: Int(from) % count, to: Int(to) % count }) catch _ { continue }
  }

  for (home, end, senders) in towns {
    wiring.towns.push(Town { home: Int(home) % count, destination: Int(end) % count, senders })
  }

  wiring.towns.truncate(max_towns)
  for id, capacity in capacities {
    if wiring.cables.has(id) { wiring = with_cable(wiring, id, capacity: capacity) }
  }

  expect_shares_as_on_paper(wiring)
}

test "Fair is the share on paper at once, whatever sizes the towns are given" (
  scene: Scene,
  sizes: List<(u8, Tens)>,
) {
  set_time_limit(5m)
  var wiring = scene.wiring(), world = World(wiring)
  for (pick, tens) in sizes {
    wiring = with_senders(wiring, Int(pick) % wiring.towns.size, 10 * tens)
    world.rewire(wiring)
    expect world.plan().wiring == wiring
    expect standings(world).map(row => row.fair.units)
      == paper.town_shares(world.plan()).map(share => share.in_parts(10))
  }
}

// Each town shares a cable with the next, and leaves it an awkward fraction.
test "Fair is the share on paper, with the most towns and cables that there can be" {
  var wiring = Wiring { junctions: List.filled_by(max_cables + 1, k => Point { x: 200 * k, y: 0 }) }
  for from in 0..max_cables {
    _ = wiring.lay(Cable { from, to: from + 1, capacity: min(101 + 37 * from, max_capacity) })
  }

  for k, senders in [89, 83, 79, 73, 71, 67, 61, 59] {
    wiring.towns.push(Town { home: max(k - 1, 0), destination: k + 1, senders })
  }

  wiring.towns[max_towns - 1].destination = max_cables
  expect_shares_as_on_paper(wiring)
}

type Step = wait(ticks: u8) | cut(from: Pick, to: Pick) | lay(from: Pick, to: Pick)

// This knows nothing of the plan's routes.
fn can_reach(town: Town, wiring: Wiring) -> Bool {
  var reached: List<Size> = [town.home]
  for _ in wiring.junctions {
    for _, cable in wiring.cables {
      if reached.has(cable.from) and not reached.has(cable.to) { reached.push(cable.to) }
    }
  }

  reached.has(town.destination)
}

test "after any rewiring, \"no route\" marks just the towns that can't reach their receivers" (
  steps: List<Step>,
) {
  set_time_limit(2m)
  var world = running(fork(), 3)
  for step in steps {
    var wiring = copy world.plan().wiring
    match step {
      :wait(ticks) => world.advance(F32(ticks) / 60)
      :cut(from, to) =>
        wiring.cables.retain((_, cable) => not (cable.touches(from) and cable.touches(to)))
      :lay(from, to) => _ = wiring.lay(Cable { from, to }) catch _ { continue }
    }

    world.rewire(wiring)
    expect standings(world).map(row => row.trip() == "no route")
      == wiring.towns.map(town => not can_reach(town, wiring))
  }
}

// Each town has a cable to itself, whose queue is never empty, and never turns a packet away.
fn side_by_side() -> World {
  var wiring = with_cable(fork(), 0, capacity: 60, queue_limit: 1200)
  wiring = with_cable(wiring, 1, capacity: 120, queue_limit: 1200)
  wiring.cut(shared_cable)
  _ = wiring.lay(Cable { from: 3, to: 0 }) catch _ { panic("this can be laid") }
  wiring.towns = [
    Town { home: 0, destination: 2, senders: 2 },
    Town { home: 1, destination: 2, senders: 3 },
  ]
  running(wiring, 200)
}

// Every allowance ends at 64. A sender hesitates, and only launches 30 or 40 a second when it has
// room for 6 or 8 more. So by Little's law, the trips take 2 * 58 / 60 and 3 * 56 / 120 seconds.
test "Gets and Trip are what the cables and the allowances come to" {
  rows = standings(side_by_side())
  expect rows.map(row => (row.gets, row.trip())) == [(60, "1.9 s"), (120, "1.4 s")]
  expect rows.all(row => (row.percent_of_fair - 100).abs() < 0.2)
}

test "a gauge says whether its own cable is on a route" {
  expect gauges(side_by_side()).map(gauge => (gauge.id, gauge.is_on_a_route))
    == [(0, true), (1, true), (3, false)]
}

fn listed(world: World, id: CableId) -> List<(Text, Int)> {
  gauges(world)
    .flat_map(gauge => if gauge.id == id { gauge.visitors } else { [] })
    .map(row => (row.name, row.waiting))
}

test "a gauge lists the towns that have a route through its cable, or packets in its queue" {
  var world = World(fork())
  expect listed(world, 1) == [("Sky", 0)]
    and listed(world, shared_cable) == [("Coral", 0), ("Sky", 0)]

  world = running(with_cable(fork(), shared_cable, capacity: 10), 5)
  var wiring = copy world.plan().wiring
  wiring.cut(0)
  world.rewire(wiring)
  corals = world.network.senders[..10].sum(
    sender => sender.in_flight.count(packet => packet.place is :waiting(_, _, _))
  )
  expect corals > 0 and listed(world, shared_cable)[0] == ("Coral", corals)
  world.advance(10)
  expect listed(world, shared_cable).map(row => row.0) == ["Sky"]
}

// Coral has 10 senders and Sky has 20, and both have more than their part waiting.
test "a gauge has what each town keeps and loses when its queue is shrunk" {
  var world = running(with_cable(fork(), shared_cable, capacity: 10), 24)
  before = listed(world, shared_cable).map(row => row.1)
  expect before[0] > 10 and before[1] > 20 and world.meter.spill(shared_cable) == 0

  world.rewire(with_cable(world.plan().wiring, shared_cable, queue_limit: 30, kind: :take_turns))
  expect listed(world, shared_cable) == [("Coral", 10), ("Sky", 20)]
  lost = [before[0] - 10, before[1] - 20]
  expect Report(world, 0).census.returning == lost.sum()
  for town, row in visitors(world, shared_cable) {
    expect (row.losing - F64(lost[town]) / 2.5).abs() < 0.001
  }
}

test "what a gauge says that a town is losing comes to the sparks that fall on it from there" {
  set_time_limit(2m)
  kind = each(QueueKind.all)
  var world = World(with_cable(fork(), shared_cable, capacity: 30, queue_limit: 40, kind: kind))
  var said = [0.0, 0.0], sparks = [0, 0]
  for _ in 0..120 * 60 {
    now = world.network.fabric.now
    while world.network.fabric.now == now { world.advance(0.01) }
    for row in visitors(world, shared_cable) { said[row.town] += row.losing / 60 }
    for sender in world.network.senders {
      sparks[sender.town] += sender.in_flight.count(
        packet => packet.place is :returning(_, _, span) and span.since > now
      )
    }
  }

  for town in 0..2 {
    expect sparks[town] > 50 and 0.95 < said[town] / F64(sparks[town]) < 1.001
  }
}

test "the chart has the followed sender's allowances, and its own town's average" {
  var wiring = fork()
  wiring.towns.push(Town { home: 2, destination: 3, senders: 5 })
  var world = World(wiring), own = List<F64>(), average = List<F64>()
  for _ in 0..40 {
    world.advance(0.5)
    own.insert(0, F64(world.network.senders[33].allowance))
    average.insert(0, F64(world.network.senders[30..].sum(sender => Int(sender.allowance))) / 5)
  }

  followed = Report(world, 33).followed
  expect (followed.town, followed.seat) == (2, 3)
  expect followed.own == own and followed.average == average and own != average
}

test "a sender that's added has no sawtooth yet, and the others and the averages keep theirs" {
  var world = running(fork(), 20)
  (corals, skys) = (Report(world, 3).followed, Report(world, 12).followed)
  resize_town(edit world, 0, 5)
  expect Report(world, 3).followed == corals and Report(world, 12).followed == skys

  // By now those that went have finished, so the new ones take over their indexes.
  world.advance(20)
  resize_town(edit world, 0, 10)
  expect world.network.senders.size == 30
  added = Report(world, world.network.rolls[0][9]).followed
  expect (added.seat, added.allowance, added.in_flight) == (9, 1, 0) and added.own.is_empty()
  expect added.average[40..] == corals.average
  expect added.average[0] == F64(world.network.senders[..5].sum(it => Int(it.allowance))) / 5

  world.advance(1)
  expect Report(world, world.network.rolls[0][9]).followed.own.size == 2
}

test "a sender that takes over packets in flight is allowed 1, and has no sawtooth either" {
  var world = running(fork(), 20)
  resize_town(edit world, 0, 5)
  resize_town(edit world, 0, 10)
  added = Report(world, world.network.rolls[0][9]).followed
  expect (added.seat, added.allowance) == (9, 1) and added.in_flight > 1 and added.own.is_empty()
}

test "the ledger is the same just after a town's size has changed, either way" {
  var world = running(with_cable(fork(), shared_cable, capacity: 30), 20)
  before = Report(world, 0).census
  for senders in [10, 100, 10] {
    resize_town(edit world, 1, senders)
    expect Report(world, 0).census == before
  }
}

test "in Delta, Violet's new senders are allowed 1, and everyone else what they were" {
  set_time_limit(2m)
  var world = running(Scene.delta.wiring(), 36)
  var expected = allowances(world)
  expected[5].grow_by(60, 1)
  resize_town(edit world, 5, 90)
  expect allowances(world) == expected
}

fn allowances(world: World) -> List<List<Int>> {
  world.network.rolls.map(roll => roll.map(index => follow(world, index).allowance))
}
