import ./packet { Point }
import ./samples { Pick, fork, shared_cable, with_cable, with_senders }
import ./sender { max_allowance }
import ./wiring { Cable, Capacity, QueueKind, QueueLimit, Town, min_queue }

fn Network.run(edit self, ticks: Int) -> ignorable List<Event> {
  var events = List<Event>()
  for _ in 0..ticks { events.append(@tick()) }
  events
}

fn Network.in_flight(self) -> Int { @senders.sum(sender => sender.in_flight.size) }

test "a lone packet takes as long as its cables, and a tick in each queue" {
  var wiring = fork()
  wiring.towns = [Town { home: 0, destination: 3, senders: 1 }]
  var network = Network(wiring)
  expect network.run(240)[..3] == [:departed(0, 0), :departed(2, 0), :delivered(0, 51 + 101 + 2)]
}

test "senders fill a cable, overflow its queue, back off and fill it again" {
  var network = Network(fork()), overflows = 0, is_overflowing = false, carried = 0
  for _ in 0..90 {
    events = network.run(60)
    departures = events.count(event => event is :departed(samples.shared_cable, _))
    expect departures <= 90
    carried += departures

    if events.any(event => event is :turned_away(samples.shared_cable, _)) and not is_overflowing {
      overflows += 1
      is_overflowing = true
    }

    if network.fabric.queue(shared_cable).length() < 50 { is_overflowing = false }
  }

  expect overflows >= 3
  expect carried > 90 * 75
}

test "a cut sends every packet home, and they go again once it's mended" {
  var wiring = fork(), network = Network(wiring)
  network.run(600)
  stranded = network.in_flight()
  wiring.cut(shared_cable)
  network.rewire(wiring)
  expect not network.run(400).any(event => event is :delivered(_, _))
  expect network.in_flight() == 0
  expect stranded > 0 and network.senders.sum(sender => sender.at_home.size) == stranded

  made = network.senders.map(sender => sender.made)
  _ = wiring.lay(Cable { from: 2, to: 3 })
  network.rewire(wiring)
  network.run(900)
  for k, sender in network.senders {
    for number in 0..made[k] { expect sender.delivered.has(number) }
  }
}

type SmallTown = Int where 1 <= it <= 30

type Meddling =
  | wait(ticks: u8)
  | pinch(cable: Pick, capacity: Capacity)
  | stretch(cable: Pick, limit: QueueLimit)
  | switch(cable: Pick, kind: QueueKind)
  | cut(cable: Pick)
  | lay(from: Pick, to: Pick)
  | drag(junction: Pick, x: u8)
  | found_town(home: Pick, destination: Pick)
  | resize(town: Pick, senders: SmallTown)

fn Network.meddle(edit self, meddling: Meddling) {
  var wiring = copy @fabric.plan.wiring
  match meddling {
    :wait(ticks) => @run(ticks)
    :pinch(id, _) | :stretch(id, _) | :switch(id, _) if not wiring.cables.has(id) => {}
    :pinch(id, capacity) => wiring = with_cable(wiring, id, capacity: capacity)
    :stretch(id, limit) => wiring = with_cable(wiring, id, queue_limit: limit)
    :switch(id, kind) => wiring = with_cable(wiring, id, kind: kind)
    :cut(id) => wiring.cut(id)
    :lay(from, to) => _ = wiring.lay(Cable { from, to }) catch _ { return }
    :drag(junction, x) => wiring.junctions[junction].x = x
    :found_town(home, destination) => wiring.towns.push(Town { home, destination, senders: 3 })
    :resize(town, senders) => wiring = with_senders(wiring, town % wiring.towns.size, senders)
  }

  @rewire(wiring)
}

fn Network.tickets_held(self, cable: CableId) -> List<Ticket> {
  var tickets = List<Ticket>()
  for sender in @senders {
    for packet in sender.in_flight {
      if packet.place is :waiting(id, ticket, _) and id == cable {
        expect ticket.town == sender.town
        tickets.push(ticket)
      }
    }
  }

  tickets.sorted_by(ticket => ticket.number)
}

test "whatever the student does, each place in a queue holds exactly one packet" (
  kind: QueueKind,
  meddlings: List<Meddling>,
) {
  set_time_limit(2m)
  var network = Network(fork())
  network.meddle(:pinch(shared_cable, 10))
  network.meddle(:switch(shared_cable, kind))
  network.run(80)
  for meddling in meddlings {
    network.meddle(meddling)
    for _ in 0..3 {
      for id, cable in network.fabric.plan.wiring.cables {
        queue = network.fabric.queue(id)
        expect network.tickets_held(id) == queue.line.tickets
        expect queue.length() <= queue.limit == cable.queue_limit and queue.kind == cable.kind
      }

      network.run(5)
    }
  }
}

test "a packet that's pushed out falls from its coil in that same tick, and halves its sender" {
  var network = Network(fork()), pushed_out = List<(Size, Int)>()
  network.meddle(:switch(shared_cable, :take_turns))
  network.meddle(:stretch(shared_cable, 20))
  network.meddle(:pinch(shared_cable, 30))
  for _ in 0..3000 {
    before = copy network
    network.tick()
    now = network.fabric.now
    expect network.tickets_held(shared_cable) == network.fabric.queue(shared_cable).line.tickets
    for k, sender in before.senders {
      for packet in sender.in_flight {
        if packet.place is not :waiting(samples.shared_cable, _, _) { continue }
        later = network.senders[k].in_flight.first_where(it => it.number == packet.number)
        if later?.place is some(:returning(from, queue, span)) {
          expect from == Point { x: 240, y: 0 } and queue == shared_cable and span.since == now
          if packet.launched_at >= (sender.halved_at else 0) { pushed_out.push((k, span.until)) }
        }
      }
    }

    // Another spark may have halved it while this one fell.
    for (k, landing) in pushed_out {
      if landing == now {
        expect network.senders[k].halved_at is some(then) and then >= now - 187
      }
    }
  }

  expect pushed_out.size > 10
}

// What a tick did, worked out from where each packet was before it and where it is now.
fn happenings(before: Network, after: Network) -> List<Event> {
  var found = List<Event>()
  now = after.fabric.now
  for k, sender in after.senders {
    for packet in before.senders[k].in_flight {
      if sender.delivered.has(packet.number) {
        found.push(:delivered(sender.town, now - packet.launched_at))
      }
    }

    for packet in sender.in_flight {
      match packet.place {
        :traveling(cable, span) if span.since == now => found.push(:departed(cable, sender.town))
        :returning(_, some(cable), span) if span.since == now =>
          found.push(:turned_away(cable, sender.town))
        else => {}
      }
    }
  }

  found
}

type Meddlings = List<Meddling> where it.size <= 6

// The meter knows nothing but the events, so every measured rate rests on this.
test "a tick's events are just what happened to its packets" (
  kind: QueueKind,
  meddlings: Meddlings,
) {
  set_time_limit(2m)
  var network = Network(fork())
  network.meddle(:stretch(shared_cable, min_queue))
  network.meddle(:switch(shared_cable, kind))
  network.run(150)
  for meddling in meddlings + [:wait(0)] {
    network.meddle(meddling)
    for _ in 0..12 {
      before = copy network
      events = network.tick()
      expected = happenings(before, network)
      expect events.size == expected.size
      for event in events {
        expect events.count(it => it == event) == expected.count(it => it == event)
      }
    }
  }
}

test "a sender that has a route soon uses its room, and one that has none launches nothing" {
  var wiring = fork()
  wiring.cut(0)
  var network = Network(wiring)
  network.run(100)
  expect network.senders.all(sender => sender.made == Int(sender.town == 1))
}

// A town of one sender, on a cable that's too long and too wide to turn any packet away.
fn lone_sender() -> Wiring {
  var wiring = Wiring { junctions: [Point { x: 0, y: 0 }, Point { x: 3000, y: 0 }], next_cable: 1 }
  wiring.cables[0] = Cable { from: 0, to: 1, capacity: 400, queue_limit: 1200 }
  wiring.towns = [Town { home: 0, destination: 1, senders: 1 }]
  wiring
}

test "a lone sender has just its allowance in flight at some tick, at each one from 1 to 16" {
  var network = Network(lone_sender()), filled = List<Int>()
  for _ in 0..12_000 {
    network.tick()
    (allowance, in_flight) = (Int(network.senders[0].allowance), network.in_flight())
    if in_flight == allowance <= 16 and not filled.has(allowance) { filled.push(allowance) }
  }

  expect filled == List.filled_by(16, k => k + 1)
}

// Time stands still, so no packet lands to make more room or to change the allowance.
test "if it acts often enough, a sender uses all of its room, whatever its allowance" {
  allowance: Int = each(1..=max_allowance)
  var sender = Sender(0), fabric = Fabric(lone_sender())
  while sender.allowance < allowance {
    sender.launch(:waiting(0, Ticket { number: 0, town: 0 }, 0), 0)
    sender.deliver(0)
  }

  var rng = random.new(1), events = List<Event>()
  for _ in 0..400 { act(edit sender, edit fabric, edit rng, edit events) }
  expect sender.allowance == allowance and sender.in_flight.size == allowance
}

test "once the student leaves it alone, every packet that has a way gets through" (
  meddlings: Meddlings,
) {
  set_time_limit(2m)
  var wiring = fork()
  for edit town in wiring.towns { town.senders = 3 }
  var network = Network(wiring)
  network.run(400)
  for meddling in meddlings { network.meddle(meddling) }

  var owed = List<(Size, Int)>()
  for k, sender in network.senders {
    if network.fabric.plan.streams[sender.town].route.is_empty() { continue }
    for number in 0..sender.made { owed.push((k, number)) }
  }

  for _ in 0..120 {
    owed.retain(((k, number)) => not network.senders[k].delivered.has(number))
    if not owed.is_empty() { network.run(60) }
  }

  expect owed.is_empty()
}

// ## Towns that are alike

// Round capacities are the ones that keep time with each other.
data Stage { tens: CapacityTens, queue_limit: ShortQueue, kind: QueueKind }
type CapacityTens = Int where 1 <= it <= 9
type ShortQueue = Int where min_queue <= it <= 30
type Crowd = Int where 2 <= it <= 4

fn Stage.cable(self, from: Size, to: Size) -> Cable {
  Cable { from, to, capacity: 10 * @tens, queue_limit: @queue_limit, kind: @kind }
}

// Each town has a cable of its own, and then they share two. They differ only in the instant at
// which each one's own cable was pinched. Returns the least part of its share that any gets.
fn least_part(towns: Crowd, own: Stage, shared: (Stage, Stage), seed: u8) -> F32 {
  var wiring = Wiring { junctions: [0, 240, 480].map(x => Point { x, y: 0 }) }
  _ = wiring.lay(shared.0.cable(0, 1))
  _ = wiring.lay(shared.1.cable(1, 2))
  for _ in 0..towns {
    home = wiring.add_junction(Point { x: -240, y: 0 })
    _ = wiring.lay(Cable { from: home, to: 0 })
    wiring.towns.push(Town { home, destination: 2, senders: 100 })
  }

  var network = Network(wiring), rng = random.new(seed)
  for k, town in wiring.towns {
    network.run(rng.below(60))
    wiring.cables[2 + k] = own.cable(town.home, 0)
    network.rewire(wiring)
  }

  network.run(20 * 60)
  events = network.run(60 * 60)
  var least = events.size
  for town in 0..towns {
    least = min(least, events.count(event => event is :delivered(whose, _) and whose == town))
  }

  F32(least) / 60 / network.fabric.plan.fair_rate(0)
}

test "towns that are alike each get at least half their share, whenever their cables were set" (
  towns: Crowd,
  own: Stage,
  shared: (Stage, Stage),
  seed: u8,
) {
  set_time_limit(5m)
  expect least_part(towns, own, shared, seed) >= 0.5
}

// The shared cables free a place at every tick, but each town's own sends only at every other.
test "narrow cables that keep time don't skew the shares of a wider one" {
  set_time_limit(2m)
  own = Stage { tens: 3, queue_limit: 8, kind: :take_turns }
  first = Stage { tens: 9, queue_limit: 7, kind: :early_drop }
  second = Stage { tens: 6, queue_limit: 30, kind: :first_come }
  expect least_part(4, own, (first, second), u8(each(0..12))) >= 0.75
}

// ## A town's size

fn Network.allowances(self, town: Size) -> List<Int> {
  @rolls[town].map(index => Int(@senders[index].allowance))
}

fn Network.made(self) -> Int { @senders.sum(sender => sender.made) }

// The model is a list of allowances for each town, which is cut short or padded with ones.
test "a new size keeps the lowest numbers as they were, and those that are added start afresh" (
  sizes: List<(Pick, SmallTown, u8)>,
) {
  set_time_limit(2m)
  var network = Network(fork())
  network.run(500)
  for (pick, size, ticks) in sizes {
    (before, town) = (copy network, pick % 2)
    var expected = [before.allowances(0), before.allowances(1)]
    expected[town].truncate(size)
    while expected[town].size < size { expected[town].push(1) }

    network.meddle(:resize(town, size))
    expect [network.allowances(0), network.allowances(1)] == expected
    expect network.senders.count(sender => not sender.has_gone()) == expected.sum(it => it.size)
    expect (network.made(), network.in_flight()) == (before.made(), before.in_flight())
    for number, index in network.rolls[town] {
      sender = network.senders[index]
      expect sender.town == town and sender.seat?.number == number
      expect sender.in_flight == (before.senders.get(index)?.in_flight else [])
      if number < before.rolls[town].size {
        expect index == before.rolls[town][number]
      } else {
        // It has taken over from the least busy of those that had gone, if there were any.
        left = network.senders.filter(other => other.town == town and other.has_gone())
        expect left.all(other => other.in_flight.size >= sender.in_flight.size)
        expect (index < before.senders.size or left.is_empty()) and sender.halved_at is none
      }
    }

    network.run(Int(ticks) % 4 * 20)
  }
}

test "senders that go make no more packets, and all that they've made get through" {
  var network = Network(fork())
  network.meddle(:stretch(shared_cable, 20))
  network.meddle(:switch(shared_cable, each(QueueKind.all)))
  network.run(1800)
  network.meddle(:resize(1, 5))
  made = network.senders[15..].map(sender => sender.made)
  expect network.senders[15..].any(
    sender => sender.in_flight.any(packet => packet.place is :returning(_, _, _))
  )

  network.run(1800)
  expect network.senders[15..].map(sender => sender.made) == made
  expect network.senders[15..].map(sender => sender.delivered.count) == made
}

test "senders don't pile up, however often a size is changed" {
  set_time_limit(2m)
  var network = Network(fork())
  network.run(600)

  // The towns never have more than 10 and 30, whether time stands still or runs.
  for _ in 0..500 {
    network.meddle(:resize(1, 1))
    network.meddle(:resize(1, 30))
  }

  expect network.senders.size == 40

  for _ in 0..300 {
    network.meddle(:resize(1, 1))
    network.run(30)
    network.meddle(:resize(1, 30))
    network.run(30)
  }

  expect network.senders.size == 40
}

// Each round adds 29 senders, and the cable has time for only 10 packets.
test "nor do they pile up behind a cable that's too narrow for the packets that they leave" {
  set_time_limit(2m)
  var network = Network(fork())
  network.meddle(:pinch(shared_cable, 10))
  for _ in 0..200 {
    for size in [30, 1] {
      network.meddle(:resize(1, size))
      network.run(30)
    }
  }

  expect network.senders.size == 40
}
