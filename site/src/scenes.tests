// Each scene's lesson has to be true of the network that it's shown beside.
import ./rules/network { Network }
import ./rules/packet { CableId }
import ./rules/samples { with_cable, with_senders }
import ./rules/wiring { QueueKind }

// The lessons name a cable by its number on the page.
fn cable_id(number: Int) -> CableId { number - 1 }

type Edit =
  | pinch(CableId, Capacity)
  | stretch(CableId, QueueLimit)
  | switch(CableId, QueueKind)
  | resize(town: Size, senders: Headcount)

fn taking_turns(numbers: [Int]) -> List<Edit> {
  numbers.map(number => Edit.switch(cable_id(number), :take_turns))
}

fn Network.apply(edit self, change: Edit) {
  wiring = @fabric.plan.wiring
  @rewire(match change {
    :pinch(id, capacity) => with_cable(wiring, id, capacity: capacity)
    :stretch(id, limit) => with_cable(wiring, id, queue_limit: limit)
    :switch(id, kind) => with_cable(wiring, id, kind: kind)
    :resize(town, senders) => with_senders(wiring, town, senders)
  })
}

fn Network.run(edit self, ticks: Int) {
  for _ in 0..ticks { @tick() }
}

// A scene just after these edits, which are `gap` ticks apart. Unless it's told otherwise, it makes
// the first as the scene opens.
fn edited(scene: Scene, edits: [Edit], at_second: Int = 36, gap: Int = 0) -> Network {
  var network = Network(scene.wiring())
  network.run(at_second * 60)
  for k, change in edits {
    if k > 0 { network.run(gap) }
    network.apply(change)
  }

  network
}

// `delivered` has a count for each town, and `waiting` is the average in Cable 5's queue.
data Outcome {
  seconds: Int,
  delivered: List<Int>,
  trip_ticks: Int = 0,
  sparks: Int = 0,
  waiting: Int = 0,
}

fn Outcome.trip_seconds(self) -> F64 { F64(@trip_ticks) / F64(60 * @delivered.sum()) }

// Each town's deliveries, in packets a second.
fn Outcome.rates(self) -> List<F64> { @delivered.map(count => F64(count) / F64(@seconds)) }

fn Network.measure(edit self, seconds: Int) -> ignorable Outcome {
  var seen = Outcome { seconds, delivered: List.filled(@rolls.size, 0) }
  for _ in 0..seconds * 60 {
    seen.waiting += @fabric.queue(cable_id(5)).length()
    for event in @tick() {
      if event is :turned_away(_, _) { seen.sparks += 1 }
      if event is :delivered(town, ticks) {
        seen.delivered[town] += 1
        seen.trip_ticks += ticks
      }
    }
  }

  expect @senders.all(
    sender => sender.made == sender.at_home.size + sender.in_flight.size + sender.delivered.count
  )
  seen.waiting /= seconds * 60
  seen
}

// Lets two minutes pass, and measures the next two.
fn Network.settled(take self) -> Outcome {
  @run(120 * 60)
  @measure(120)
}

// ## The lessons

test "every town in every scene has a way through" {
  plan = Network(each(Scene.all).wiring()).fabric.plan
  expect plan.shares.numerators.all(share => share > 0)
}

test "a scene opens with First come queues, and its routes and shares don't depend on that" {
  var wiring = each(Scene.all).wiring()
  expect wiring.cables.all((_, cable) => cable.kind == :first_come)
  usual = Network(wiring).fabric.plan
  kind = each(QueueKind.all)
  for _, edit cable in wiring.cables { cable.kind = kind }
  changed = Network(wiring).fabric.plan
  expect changed.streams == usual.streams and changed.shares == usual.shares
}

test "on one cable, a longer queue buys fewer sparks with longer trips" {
  set_time_limit(2m)
  short = edited(:bottleneck, [:stretch(cable_id(5), 20)], at_second: 0).settled()
  usual = edited(:bottleneck, [], at_second: 0).settled()
  long = edited(:bottleneck, [:stretch(cable_id(5), 1200)], at_second: 0).settled()
  expect short.sparks > usual.sparks > long.sparks
  expect long.trip_ticks * 2 > usual.trip_ticks * 3
  expect (long.delivered.sum() - usual.delivered.sum()).abs() < 20
}

test "on one cable, Early drop keeps a long queue short, and as much gets through" {
  set_time_limit(2m)
  stretch = Edit.stretch(cable_id(5), 1200)
  bloated = edited(:bottleneck, [stretch]).settled()
  cured = edited(:bottleneck, [stretch, :switch(cable_id(5), :early_drop)]).settled()
  expect bloated.waiting > 950 and bloated.trip_seconds() > 7
  expect 320 <= cured.waiting <= 420 and cured.trip_seconds() < 5.2
  expect bloated.delivered.sum() >= 275 * 120 and cured.delivered.sum() >= 275 * 120
}

test "a near town takes too much, and a long queue narrows the gap" {
  set_time_limit(2m)
  short = edited(:near_and_far, [], at_second: 0).settled()
  long = edited(:near_and_far, [:stretch(cable_id(5), 1200)], at_second: 0).settled()
  expect short.delivered[0] > 3 * short.delivered[1]
  expect short.delivered[1] * 4 / 3 < long.delivered[1] < long.delivered[0]
}

test "Take turns wins the far town its share" {
  set_time_limit(2m)
  expect edited(:near_and_far, []).settled().rates()[1] < 85
  rates = edited(:near_and_far, taking_turns([5])).settled().rates()
  expect 135 <= rates[1] <= 152 and rates[0] + rates[1] >= 290
}

test "Take turns wins the town on the long road its share" {
  set_time_limit(2m)
  expect edited(:long_road, []).settled().rates()[0] < 55
  expect edited(:long_road, taking_turns([3, 5, 7]))
    .settled()
    .rates()
    .all(rate => 103 <= rate <= 117)
}

test "when all the delta's queues take turns, every town gets its share" {
  set_time_limit(2m)
  rates = edited(:delta, taking_turns(List.filled_by(11, k => k + 1))).settled().rates()
  for town, fair in [50.0, 50.0, 50.0, 108.5, 120.0, 81.4] {
    expect (rates[town] - fair).abs() <= 4
  }
}

test "the town on the long road gets the least" {
  set_time_limit(2m)
  delivered = edited(:long_road, [], at_second: 0).settled().delivered
  expect delivered[1..].all(other => other > 2 * delivered[0])
}

// ## A town's size

test "on one cable, a town that has twice the senders takes twice as much" {
  set_time_limit(2m)
  rates = edited(:bottleneck, [:resize(0, 100)]).settled().rates()
  expect 112 <= rates[0] <= 128 and rates[1..].all(rate => 47 <= rate <= 60)
}

test "on the long road, Take turns goes by a town's new size" {
  set_time_limit(2m)
  rates = edited(:long_road, taking_turns([3, 5, 7]) + [:resize(0, 100)]).settled().rates()
  for town, fair in [146.6, 73.3, 73.3, 73.3] { expect (rates[town] - fair).abs() <= 4 }
}

test "on one cable, a small town gets through a short Take turns queue" {
  set_time_limit(2m)
  (capacity, fair, least) = each((60, 1.9, 1.6), (280, 9.0, 5.0))
  sizes = List.filled_by(4, town => Edit.resize(town, if town == 0 { 10 } else { 100 }))
  cable = taking_turns([5]) + [:pinch(cable_id(5), capacity), :stretch(cable_id(5), 25)]
  network = edited(:bottleneck, sizes + cable)
  expect fair <= F64(network.fabric.plan.fair_rate(0)) < fair + 0.1
  expect network.settled().rates()[0] >= least
}

test "on one narrow cable, sweeping a town's slider doesn't crowd out the others" {
  set_time_limit(2m)
  var network = edited(:bottleneck, [:pinch(cable_id(5), 10)])
  network.measure(29)
  for _ in 0..each(10, 60) {
    for senders in [100, 10] {
      network.measure(1)
      network.apply(:resize(0, senders))
    }
  }

  expect network.senders.count(sender => sender.has_gone() and sender.delivered.count < sender.made)
    <= 90
  first = network.measure(60).rates()
  expect first[0] < 4.5 and first[1..].all(rate => rate >= 1.5)
  network.measure(60)
  expect network.measure(60).rates()[0] < 1.6
}

// ## Cables of the same width

test "near and far both get through cables of the same width, whenever those were pinched" {
  set_time_limit(5m)
  (capacity, least) = each((10, 3.0), (20, 5.0))
  pinches = [1, 4, 5].map(number => Edit.pinch(cable_id(number), capacity))
  rates = edited(:near_and_far, pinches, gap: each(120..=131)).settled().rates()
  expect rates.all(rate => rate >= least) and rates.sum() >= 0.98 * F64(capacity)
}

test "all four towns get through one cable that's as narrow as their own" {
  set_time_limit(2m)
  pinches = [1, 2, 3, 4, 5].map(number => Edit.pinch(cable_id(number), 30))
  rates = edited(:bottleneck, pinches, gap: 121).settled().rates()
  expect rates.all(rate => rate >= 4)
}

// ## Fingerprints
// These catch any change to how packets move, even one that no other test would notice. Record them
// afresh only when a rule is meant to change.

// A number that depends on where every packet was, and since when, at each second of a minute. On
// the way, Cable 5's queue is shrunk and stretched, and then Cable 1 is cut. If there are `kinds`,
// the queues are also given those in turn, and a town is added.
fn fingerprint(scene: Scene, kinds: [QueueKind]) -> Int {
  var wiring = scene.wiring(), network = Network(wiring), print = 0
  for second in 0..60 {
    if not kinds.is_empty() and second == 20 {
      for id, edit cable in wiring.cables { cable.kind = kinds[(id + 1) % kinds.size] }
      wiring.towns.push(Town { ..wiring.towns[1], senders: 40 })
    }

    if second is 40 | 45 {
      wiring = with_cable(wiring, cable_id(5), queue_limit: if second == 40 { 9 } else { 500 })
    }

    if second == 55 { wiring.cut(cable_id(1)) }
    network.rewire(wiring)
    network.run(60)
    for sender in network.senders {
      for packet in sender.in_flight {
        place = match packet.place {
          :waiting(cable, _, since) => 100 * since + cable
          :traveling(cable, span) => 100 * span.until + cable + 50
          :returning(_, _, span) => 100 * span.until + 99
        }

        print = (print * 31 + place + packet.number) % 1_000_000_007
      }
    }
  }

  print
}

test "each packet moves as recorded through First come queues, as one is shrunk and a cable cut" {
  set_time_limit(2m)
  expect Scene.all.map(scene => fingerprint(scene, []))
    == [986818789, 770121388, 222162611, 627125329]
}

test "each packet moves as recorded through Early drop queues, and with an added town" {
  set_time_limit(2m)
  expect Scene.all.map(scene => fingerprint(scene, [:first_come, :early_drop]))
    == [988901867, 551624740, 360015847, 395589584]
}

test "each packet moves as recorded through Take turns queues, among the other two kinds" {
  set_time_limit(2m)
  expect Scene.all.map(scene => fingerprint(scene, QueueKind.all))
    == [869185852, 687104469, 528766929, 487702279]
}
