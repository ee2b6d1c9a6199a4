// Each scene's lesson has to be true of the network that it's shown beside.
import ./rules/network { Network }
import ./rules/wiring { Capacity, QueueKind }

data Outcome { delivered: List<Int>, trip_ticks: Int = 0, sparks: Int = 0, waiting: Int = 0 }

fn Outcome.trip_seconds(self) -> F64 { F64(@trip_ticks) / F64(60 * @delivered.sum()) }

// Each town's deliveries, in packets a second.
fn Outcome.rates(self) -> List<F64> { @delivered.map(count => F64(count) / 120) }

// Runs a scene for four minutes with this queue on one cable, and measures the last two.
fn outcome(scene: Scene, cable: Int, queue_limit: QueueLimit) -> Outcome {
  var wiring = scene.wiring()
  wiring.cables[cable] = Cable { ..wiring.cable(cable), queue_limit }
  measure(Network(wiring))
}

// Rewires a scene as it opens, which is 36 seconds in.
fn opened(scene: Scene, wiring: Wiring) -> Network {
  var network = Network(scene.wiring())
  for _ in 0..36 * 60 { network.tick() }
  network.rewire(wiring)
  network
}

// Lets two minutes pass, and measures the next two. `waiting` is the average in Cable 5's queue.
fn measure(take network: Network) -> Outcome {
  var seen = Outcome { delivered: List.filled(network.fabric.plan.streams.size, 0) }
  for _ in 0..7200 { network.tick() }
  for _ in 0..7200 {
    seen.waiting += network.fabric.queue(4).length()
    for event in network.tick() {
      if event is :turned_away(_, _) { seen.sparks += 1 }
      if event is :delivered(k, ticks) {
        seen.delivered[k] += 1
        seen.trip_ticks += ticks
      }
    }
  }

  seen.waiting /= 7200
  seen
}

test "every town in every scene has a way through" {
  plan = Network(each(Scene.all).wiring()).fabric.plan
  expect plan.shares.numerators.all(share => share > 0)
}

test "a scene opens with First come queues, and its routes and shares don't depend on that" {
  var wiring = each(Scene.all).wiring()
  expect wiring.cables.all((_, cable) => cable.kind == :first_come)
  usual = Network(wiring).fabric.plan
  kind = each(QueueKind.all)
  for _, edit cable in wiring.cables { cable.kind = kind }
  changed = Network(wiring).fabric.plan
  expect changed.streams == usual.streams and changed.shares == usual.shares
}

test "on one cable, a longer queue buys fewer sparks with longer trips" {
  set_time_limit(2m)
  (short, usual, long) =
    (outcome(:bottleneck, 4, 20), outcome(:bottleneck, 4, 360), outcome(:bottleneck, 4, 1200))
  expect short.sparks > usual.sparks > long.sparks
  expect long.trip_ticks * 2 > usual.trip_ticks * 3
  expect (long.delivered.sum() - usual.delivered.sum()).abs() < 20
}

fn stretched(kind: QueueKind) -> Outcome {
  var wiring = Scene.bottleneck.wiring()
  wiring.cables[4] = Cable { ..wiring.cable(4), queue_limit: 1200, kind }
  measure(opened(:bottleneck, wiring))
}

test "on one cable, Early drop keeps a long queue short, and as much gets through" {
  set_time_limit(2m)
  (bloated, cured) = (stretched(:first_come), stretched(:early_drop))
  expect bloated.waiting > 950 and bloated.trip_seconds() > 7
  expect 320 <= cured.waiting <= 420 and cured.trip_seconds() < 5.2
  expect bloated.delivered.sum() >= 275 * 120 and cured.delivered.sum() >= 275 * 120
}

test "a near town takes too much, and a long queue narrows the gap" {
  set_time_limit(2m)
  (short, long) = (outcome(:near_and_far, 4, 80), outcome(:near_and_far, 4, 1200))
  expect short.delivered[0] > 3 * short.delivered[1]
  expect short.delivered[1] * 4 / 3 < long.delivered[1] < long.delivered[0]
}

// Sets these cables to Take turns as the scene opens. They're numbered as they are on the page.
fn rates_taking_turns(scene: Scene, cables: [Int]) -> List<F64> {
  var wiring = scene.wiring()
  for cable in cables {
    wiring.cables[cable - 1] = Cable { ..wiring.cable(cable - 1), kind: :take_turns }
  }

  measure(opened(scene, wiring)).rates()
}

test "Take turns wins the far town its share" {
  set_time_limit(2m)
  expect rates_taking_turns(:near_and_far, [])[1] < 85
  rates = rates_taking_turns(:near_and_far, [5])
  expect 135 <= rates[1] <= 152 and rates[0] + rates[1] >= 290
}

test "Take turns wins the town on the long road its share" {
  set_time_limit(2m)
  expect rates_taking_turns(:long_road, [])[0] < 55
  expect rates_taking_turns(:long_road, [3, 5, 7]).all(rate => 103 <= rate <= 117)
}

test "when all the delta's queues take turns, every town gets its share" {
  set_time_limit(2m)
  rates = rates_taking_turns(:delta, List.filled_by(11, k => k + 1))
  for town, fair in [50.0, 50.0, 50.0, 108.5, 120.0, 81.4] {
    expect (rates[town] - fair).abs() <= 4
  }
}

test "the town on the long road gets the least" {
  set_time_limit(2m)
  delivered = outcome(:long_road, 2, 220).delivered
  expect delivered[1..].all(other => other > 2 * delivered[0])
}

// A number that depends on where every packet was, and since when, at each second of a minute. On
// the way, Cable 5's queue is shrunk and stretched, and then Cable 1 is cut. If there are `kinds`,
// the queues are also given those in turn, and a town is added.
fn fingerprint(scene: Scene, kinds: [QueueKind]) -> Int {
  var wiring = scene.wiring(), network = Network(wiring), print = 0
  for second in 0..60 {
    if not kinds.is_empty() and second == 20 {
      for id, edit cable in wiring.cables { cable.kind = kinds[(id + 1) % kinds.size] }
      wiring.towns.push(Town { ..wiring.towns[1], senders: 40 })
    }

    if second is 40 | 45 {
      wiring.cables[4] = Cable {
        ..wiring.cable(4),
        queue_limit: if second == 40 { 9 } else { 500 },
      }
    }

    if second == 55 { wiring.cut(0) }
    network.rewire(wiring)
    for _ in 0..60 { network.tick() }
    for sender in network.senders {
      for packet in sender.in_flight {
        place = match packet.place {
          :waiting(cable, _, since) => 100 * since + cable
          :traveling(cable, span) => 100 * span.until + cable + 50
          :returning(_, _, span) => 100 * span.until + 99
        }

        print = (print * 31 + place + packet.number) % 1_000_000_007
      }
    }
  }

  print
}

// These were recorded when First come was the only kind of queue.
test "while every queue is First come and no cable is narrow, each packet moves as it always has" {
  set_time_limit(2m)
  expect Scene.all.map(scene => fingerprint(scene, []))
    == [986818789, 770121388, 222162611, 627125329]
}

// These were recorded before there were lags.
test "until a size is changed or a queue takes turns, each packet moves as it always has" {
  set_time_limit(2m)
  expect Scene.all.map(scene => fingerprint(scene, [:first_come, :early_drop]))
    == [988901867, 551624740, 360015847, 395589584]
}

// These were recorded when Take turns stopped counting a town's first packet.
test "with all three kinds of queue, each packet moves as was recorded" {
  set_time_limit(2m)
  expect Scene.all.map(scene => fingerprint(scene, QueueKind.all))
    == [869185852, 687104469, 528766929, 487702279]
}

// Sets these cables to Take turns as the scene opens, and then raises Coral to 100 senders.
fn rates_with_more_corals(scene: Scene, cables: [Int]) -> List<F64> {
  var wiring = scene.wiring()
  for cable in cables {
    wiring.cables[cable - 1] = Cable { ..wiring.cable(cable - 1), kind: :take_turns }
  }

  var network = opened(scene, wiring)
  wiring.towns[0].senders = 100
  network.rewire(wiring)
  measure(network).rates()
}

test "on one cable, a town that has twice the senders takes twice as much" {
  set_time_limit(2m)
  rates = rates_with_more_corals(:bottleneck, [])
  expect 112 <= rates[0] <= 128 and rates[1..].all(rate => 47 <= rate <= 60)
}

test "on the long road, Take turns goes by a town's new size" {
  set_time_limit(2m)
  rates = rates_with_more_corals(:long_road, [3, 5, 7])
  for town, fair in [146.6, 73.3, 73.3, 73.3] { expect (rates[town] - fair).abs() <= 4 }
}

test "on one cable, a small town gets through a short Take turns queue" {
  set_time_limit(2m)
  (capacity, fair, least) = each((60, 1.9, 1.6), (280, 9.0, 5.0))
  var wiring = Scene.bottleneck.wiring()
  for k, edit town in wiring.towns {
    town.senders = if k == 0 { 10 } else { 100 }
  }

  wiring.cables[4] = Cable { ..wiring.cable(4), capacity, queue_limit: 25, kind: :take_turns }
  network = opened(:bottleneck, wiring)
  expect fair <= F64(network.fabric.plan.fair_rate(0)) < fair + 0.1
  expect measure(network).rates()[0] >= least
}

// Lets some seconds pass, and returns what each town delivered in a second.
fn rates_over(seconds: Int, edit network: Network) -> List<F64> {
  var delivered = List.filled(network.rolls.size, 0)
  for _ in 0..seconds * 60 {
    for event in network.tick() {
      if event is :delivered(town, _) { delivered[town] += 1 }
    }
  }

  expect network.senders.all(
    sender => sender.made == sender.at_home.size + sender.in_flight.size + sender.delivered.count
  )
  delivered.map(count => F64(count) / F64(seconds))
}

test "on one narrow cable, sweeping a town's slider doesn't crowd out the others" {
  set_time_limit(2m)
  var wiring = Scene.bottleneck.wiring()
  wiring.cables[4] = Cable { ..wiring.cable(4), capacity: 10 }
  var network = opened(:bottleneck, wiring)
  _ = rates_over(29, edit network)
  for _ in 0..each(10, 60) {
    for senders in [100, 10] {
      _ = rates_over(1, edit network)
      wiring.towns[0].senders = senders
      network.rewire(wiring)
    }
  }

  expect network.senders.count(sender => sender.has_gone() and sender.delivered.count < sender.made)
    <= 90
  first = rates_over(60, edit network)
  expect first[0] < 4.5 and first[1..].all(rate => rate >= 1.5)
  _ = rates_over(60, edit network)
  expect rates_over(60, edit network)[0] < 1.6
}

// ## Cables of the same width

// Pinches these cables one after another as the scene opens, so many ticks apart.
fn rates_when_pinched(scene: Scene, cables: [Int], capacity: Capacity, gap: Int) -> List<F64> {
  var wiring = scene.wiring(), network = opened(scene, wiring)
  for k, cable in cables {
    if k > 0 {
      for _ in 0..gap { network.tick() }
    }

    wiring.cables[cable - 1] = Cable { ..wiring.cable(cable - 1), capacity }
    network.rewire(wiring)
  }

  measure(network).rates()
}

test "near and far both get through cables of the same width, whenever those were pinched" {
  set_time_limit(5m)
  (capacity, least) = each((10, 3.0), (20, 5.0))
  rates = rates_when_pinched(:near_and_far, [1, 4, 5], capacity, each(120..=131))
  expect rates.all(rate => rate >= least) and rates.sum() >= 0.98 * F64(capacity)
}

test "all four towns get through one cable that's as narrow as their own" {
  set_time_limit(2m)
  rates = rates_when_pinched(:bottleneck, [1, 2, 3, 4, 5], 30, 121)
  expect rates.all(rate => rate >= 4)
}
