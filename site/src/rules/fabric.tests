// The proofs say when a packet falls home. These say from where and for how long, and try the dice.
import ./samples { fork, shared_cable, with_cable, with_senders }
import ./wiring { QueueKind, min_queue }

fn after(ticks: Int) -> Fabric {
  var fabric = Fabric(fork())
  for _ in 0..ticks { fabric.tick() }
  fabric
}

// The fork's junction 2 is 300 from either town, which adds 37 ticks to the least fall, of 150.
const junction = Point { x: 240, y: 0 }
const fall = Span { since: 25, until: 212 }

test "a full queue turns a packet away at its own junction" {
  var fabric = after(25)
  for number in 0..100 {
    expect fabric.forward(2, 0) == :waiting(shared_cable, Ticket { number, town: 0 }, 25)
  }

  expect fabric.forward(2, 0) == :returning(junction, shared_cable, fall)
}

test "an Early drop queue of 400 turns away a quarter of those that find 250 waiting" {
  wiring = with_cable(fork(), shared_cable, capacity: 120, queue_limit: 400, kind: :early_drop)
  var fabric = Fabric(wiring), turned_away = 0
  for _ in 0..10_000 {
    while fabric.queue(shared_cable).length() > 250 { fabric.tick() }
    while fabric.queue(shared_cable).length() < 250 { _ = fabric.forward(2, 0) }
    if fabric.forward(2, 0) is :returning(from, queue, span) {
      expect from == junction and queue == shared_cable
      expect span == Span { since: fabric.now, until: fabric.now + 187 }
      turned_away += 1
    }
  }

  expect 2300 <= turned_away <= 2700
}

// Cable 0 takes 51 ticks to cross, and leads to the shared cable, which takes 101 to the receiver.
test "a packet may reach a queue at any tick of its own cable's beat, or of the next one's" {
  (capacity, ticks) = each((10, 6), (11, 6), (20, 3), (25, 3), (30, 2), (59, 2), (60, 1), (400, 1))
  narrow: CableId = each(0, shared_cable)
  var fabric = Fabric(with_cable(fork(), narrow, capacity: capacity)), lags = List.filled(ticks, 0)
  for _ in 0..600 {
    lags[fabric.time_crossing(0) - 51] += 1
    expect fabric.time_crossing(2) == 101
  }

  expect lags.all(count => 450 < count * ticks < 750)
}

// Sends one of the first town's packets on from a junction, and returns its ticks on the cable.
fn Fabric.time_crossing(edit self, from: JunctionId) -> Int {
  place = @forward(from, 0)
  loop {
    @tick()
    if @next_move(place, 0) is :go(:traveling(_, span)) { return span.until - span.since }
  }
}

test "a shrunk queue keeps its first packets, and turns away the rest" {
  var fabric = after(25)
  places = List.filled_by(9, _ => fabric.forward(2, 0))
  fabric.rewire(with_cable(fork(), shared_cable, queue_limit: 7))
  expect places.map(place => fabric.resettle(place, 0, fork()))
    == places[..7] + List.filled(2, Place.returning(junction, shared_cable, fall))
}

test "shrinking a Take turns queue twice makes a spark of each packet that's shed, and no other" {
  var wiring = with_senders(with_senders(fork(), 0, 40), 1, 30)
  wiring = with_cable(wiring, shared_cable, capacity: 120, queue_limit: 120, kind: :take_turns)
  var fabric = Fabric(wiring), sparks = List<Int>()
  towns = List.filled(100, Size(0)) + List.filled(20, Size(1))
  var places = towns.map(town => fabric.forward(2, town))
  for queue_limit in [120, 70, 35] {
    wiring = with_cable(wiring, shared_cable, queue_limit: queue_limit)
    fabric.rewire(wiring)
    for k, edit place in places { place = fabric.resettle(place, towns[k], wiring) }
    sparks.push(places.count(place => place is :returning(_, some(samples.shared_cable), _)))
  }

  expect sparks == [0, 50, 85]
  for k, place in places {
    expect (place is :waiting(_, _, _)) == (k < 20 or 100 <= k < 115)
  }
}

test "a packet on a cable that's cut falls from where it had got to" {
  var fabric = after(25), wiring = fork()
  queued = fabric.forward(2, 0)
  wiring.cut(shared_cable)
  fabric.rewire(wiring)
  expect fabric.resettle(queued, 0, fork()) == :returning(junction, none, fall)
  expect fabric.forward(2, 0) == :returning(junction, none, fall)

  // It's a quarter of the way along, and 429 from home.
  expect fabric.resettle(:traveling(shared_cable, Span { since: 0, until: 100 }), 0, fork())
    == :returning(Point { x: 390, y: 0 }, none, Span { since: 25, until: 228 })
}

test "a cable with the shortest queue can carry all the shares that are outlined on it" {
  kind = each(QueueKind.all)
  wiring = with_cable(fork(), shared_cable, capacity: 400, queue_limit: min_queue, kind: kind)
  var fabric = Fabric(wiring), sent = 0
  expect fabric.plan.town_share(0) + fabric.plan.town_share(1)
    == 400 * fabric.plan.shares.denominator

  // It's offered 600 packets in a second.
  for _ in 0..60 {
    for _ in 0..10 { _ = fabric.forward(2, 0) }
    fabric.tick()
    sent += fabric.queue(shared_cable).called.size
  }

  expect sent == 400
}
