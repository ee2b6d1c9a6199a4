import ../looking { running }
import ../rules/samples { fork, shared_cable, side_by_side, with_cable }
import ./report { Report }

test "a gauge says whether its own cable is on a route" {
  expect gauges(running(side_by_side(), 200)).map(gauge => (gauge.id, gauge.is_on_a_route))
    == [(0, true), (1, true), (3, false)]
}

fn listed(world: World, id: CableId) -> List<(Text, Int)> {
  gauges(world)
    .flat_map(gauge => if gauge.id == id { gauge.visitors } else { [] })
    .map(row => (row.name, row.waiting))
}

test "a gauge lists the towns that have a route through its cable, or packets in its queue" {
  var world = World(fork())
  expect listed(world, 1) == [("Sky", 0)]
    and listed(world, shared_cable) == [("Coral", 0), ("Sky", 0)]

  world = running(with_cable(fork(), shared_cable, capacity: 10), 5)
  var wiring = copy world.plan().wiring
  wiring.cut(0)
  world.rewire(wiring)
  corals = world.network.senders[..10].sum(
    sender => sender.in_flight.count(packet => packet.place is :waiting(_, _, _))
  )
  expect corals > 0 and listed(world, shared_cable)[0] == ("Coral", corals)
  world.advance(10)
  expect listed(world, shared_cable).map(row => row.0) == ["Sky"]
}

// Coral has 10 senders and Sky has 20, and both have more than their part waiting.
test "a gauge has what each town keeps and loses when its queue is shrunk" {
  var world = running(with_cable(fork(), shared_cable, capacity: 10), 24)
  before = listed(world, shared_cable).map(row => row.1)
  expect before[0] > 10 and before[1] > 20 and world.meter.spill(shared_cable) == 0

  world.rewire(with_cable(world.plan().wiring, shared_cable, queue_limit: 30, kind: :take_turns))
  expect listed(world, shared_cable) == [("Coral", 10), ("Sky", 20)]
  lost = [before[0] - 10, before[1] - 20]
  expect Report(world, 0).census.returning == lost.sum()
  for town, row in visitors(world, shared_cable) {
    expect (row.losing - F64(lost[town]) / 2.5).abs() < 0.001
  }
}

test "what a gauge says that a town is losing comes to the sparks that fall on it from there" {
  set_time_limit(2m)
  kind = each(QueueKind.all)
  var world = World(with_cable(fork(), shared_cable, capacity: 30, queue_limit: 40, kind: kind))
  var said = [0.0, 0.0], sparks = [0, 0]
  for _ in 0..120 * 60 {
    now = world.network.fabric.now
    while world.network.fabric.now == now { world.advance(0.01) }
    for row in visitors(world, shared_cable) { said[row.town] += row.losing / 60 }
    for sender in world.network.senders {
      sparks[sender.town] += sender.in_flight.count(
        packet => packet.place is :returning(_, _, span) and span.since > now
      )
    }
  }

  for town in 0..2 {
    expect sparks[town] > 50 and 0.95 < said[town] / F64(sparks[town]) < 1.001
  }
}
