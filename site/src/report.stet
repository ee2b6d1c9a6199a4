// The figures that the page shows in words and charts.
import fields
import ./picture/colors { hue_of }
import ./rules/fair { Shares, Stream }
import ./rules/line { count_for }
import ./rules/packet { CableId, Packet }
import ./rules/routes
import ./rules/sender { Sender }
import ./rules/wiring { Capacity, QueueKind, QueueLimit }
import ./world { World }

// Where all the packets are. Those that are waiting are in a queue, or at home to be sent again.
pub data Census {
  made: Int = 0,
  waiting: Int = 0,
  traveling: Int = 0,
  returning: Int = 0,
  delivered: Int = 0,
}

fn census(senders: [Sender]) -> Census {
  // Every packet is waiting, traveling, returning or delivered.
  claim result.made == senders.sum(sender => sender.made)
  claim result.made == result.waiting + result.traveling + result.returning + result.delivered
  claim is_count_of(senders, result)

  var total = Census {}
  for sender in senders { total.add(sender) }

  total
}

// Each packet is under its own heading.
spec fn is_count_of(senders: [Sender], total: Census) -> Bool {
  total.waiting == senders.sum(sender => sender.at_home.size + in_queues(sender.in_flight))
    and total.traveling == senders.sum(sender => on_cables(sender.in_flight))
    and total.returning == senders.sum(sender => in_the_air(sender.in_flight))
    and total.delivered == senders.sum(sender => sender.delivered.count)
}

spec fn in_queues(packets: [Packet]) -> Int {
  packets.count(packet => packet.place is :waiting(_, _, _))
}

spec fn on_cables(packets: [Packet]) -> Int {
  packets.count(packet => packet.place is :traveling(_, _))
}

spec fn in_the_air(packets: [Packet]) -> Int {
  packets.count(packet => packet.place is :returning(_, _, _))
}

spec fn Census.missing(self) -> Int { @made - @waiting - @traveling - @returning - @delivered }

fn Census.add(edit self, sender: Sender) {
  claim @missing() == old @missing() and @made == old @made + sender.made
  claim @waiting == old @waiting + sender.at_home.size + in_queues(sender.in_flight)
  claim @traveling == old @traveling + on_cables(sender.in_flight)
  claim @returning == old @returning + in_the_air(sender.in_flight)
  claim @delivered == old @delivered + sender.delivered.count

  @made += sender.made
  @waiting += sender.at_home.size
  @delivered += sender.delivered.count
  for counted, packet in sender.in_flight {
    invariant @missing() == old @missing() + sender.in_flight.size - counted
    invariant @traveling == old @traveling + on_cables(sender.in_flight[..counted])

    match packet.place {
      :waiting(_, _, _) => @waiting += 1
      :traveling(_, _) => @traveling += 1
      :returning(_, _, _) => @returning += 1
    }
  }
}

pub type Tenths = Decimal(1)

// How one town is doing. Its rates are in packets a second.
// `percent_of_fair` compares what it gets with its share, before either is rounded.
pub data Standing {
  town: Size,
  name: Text,
  senders: Int,
  gets: Int,
  fair: Tenths,
  percent_of_fair: F64,
  has_route: Bool,
  trip_seconds: F64,
}

pub Standing is fields.Fields

pub fn Standing.trip(self) -> Text {
  if not @has_route { return "no route" }
  if @gets == 0 { "–" } else { "{@trip_seconds.to_fixed(1)} s" }
}

fn standings(world: World) -> List<Standing> {
  spec plan = world.plan()
  claim result.size == plan.streams.size

  // A Fair figure is never above the town's share, and is less than 0.1 below it.
  claim every k, row in result {
    share = plan.shares.numerators[k] * plan.streams[k].senders
    row.town == k
      and row.senders == plan.wiring.towns[k].senders
      and 0 <= 10 * share - row.fair.units * plan.shares.denominator < plan.shares.denominator
  }

  // The Fair figures of the towns that cross a cable never add up to more than it carries.
  claim every id, cable in plan.wiring.cables {
    fair_tenths_on(id, result, plan.streams) <= 10 * cable.capacity
  } by {
    rounding_down_adds_nothing(id, result, plan.streams, plan.shares, result.size)
  }

  // A town is said to have a route just when some cables lead from it to its receiver.
  claim every k, town in plan.wiring.towns {
    town.home == town.destination
      or result[k].has_route
        == any way: List<CableId> { routes.is_way(way, town.home, town.destination, plan.wiring) }
  }

  List.filled_by(world.plan().streams.size, town => {
    reading = world.meter.reading(town)
    Standing {
      town,
      name: hue_of(town).title,
      senders: world.plan().wiring.towns[town].senders,
      gets: reading.rate.round().to_int_clamped(),
      fair: Tenths.units(Int(10 * world.plan().town_share(town) / world.plan().shares.denominator)),
      percent_of_fair: percent_of(world.plan().fair_rate(town), reading.rate),
      has_route: not world.plan().streams[town].route.is_empty(),
      trip_seconds: F64(reading.trip_seconds),
    }
  })
}

// A measured rate fades without reaching 0. So where there's no share, it's compared with one
// packet a second, and the percentage fades too.
fn percent_of(share: F32, rate: F32) -> F64 {
  F64(100 * rate / if share > 0 { share } else { 1 })
}

spec fn fair_tenths_on(cable: CableId, rows: [Standing], streams: [Stream]) -> Int {
  require rows.size == streams.size

  range_list(0, rows.size)
    .sum(k => if streams[k].route.has(cable) { rows[k].fair.units } else { 0 })
}

proof fn rounding_down_adds_nothing(
  cable: CableId,
  rows: [Standing],
  streams: [Stream],
  shares: Shares,
  count: Int,
) {
  require rows.size == streams.size and shares.numerators.size == streams.size
  require 0 <= count <= streams.size
  require every k, row in rows {
    row.fair.units * shares.denominator <= 10 * shares.numerators[k] * streams[k].senders
  }

  spec tenths =
    range_list(0, count).sum(k => if streams[k].route.has(cable) { rows[k].fair.units } else { 0 })
  claim tenths * shares.denominator
    <= 10 * range_list(0, count).sum(k => streams[k].senders_on(cable) * shares.numerators[k])

  if count > 0 {
    rounding_down_adds_nothing(cable, rows, streams, shares, count - 1)
  }
}

// The sender that's being followed, with its own allowances and its town's, latest first.
pub data Followed {
  town: Size,
  seat: Int,
  allowance: Int,
  in_flight: Int,
  own: List<F64>,
  average: List<F64>,
}

fn follow(world: World, index: Size) -> Followed {
  sender = world.network.senders[index]
  seat = sender.seat else panic("that sender has gone")
  Followed {
    town: sender.town,
    seat: seat.number,
    allowance: sender.allowance,
    in_flight: sender.in_flight.size,
    own: world.history.of_sender(index, seat.since),
    average: world.history.of_town(sender.town),
  }
}

// How one town is doing at one queue. `losing` is in packets a second.
pub data Visitor { town: Size, name: Text, waiting: Int, losing: F64 }

pub Visitor is fields.Fields

fn visitors(world: World, id: CableId) -> List<Visitor> {
  spec tickets = world.network.fabric.queue(id).line.tickets

  // Just the towns that have a route through the cable or packets in its queue are listed.
  claim every town, stream in world.plan().streams {
    (any row in result { row.town == town })
      == (stream.route.has(id) or count_for(town, tickets) > 0)
  }

  claim every row in result { row.waiting == count_for(row.town, tickets) }

  var rows = List<Visitor>()
  for town, stream in world.plan().streams {
    invariant every row in rows {
      row.town < town and row.waiting == count_for(row.town, tickets)
    }

    invariant every other in 0..town {
      (any row in rows { row.town == other })
        == (world.plan().streams[other].route.has(id) or count_for(other, tickets) > 0)
    }

    waiting = world.network.fabric.queue(id).line.waiting_from(town)
    if waiting == 0 and not stream.route.has(id) { continue }
    losing = F64(world.meter.loss(id, town))
    rows.push(Visitor { town, name: hue_of(town).title, waiting, losing })
  }

  rows
}

// How one cable is doing.
pub data Gauge {
  id: CableId,
  capacity: Capacity,
  queue_limit: QueueLimit,
  kind: QueueKind,
  waiting: Int,
  visitors: List<Visitor>,
  is_on_a_route: Bool,
}

pub fn Gauge.wait_seconds(self) -> F64 { F64(@waiting) / F64(@capacity) }

fn gauges(world: World) -> List<Gauge> {
  spec cables = world.plan().wiring.cables
  claim result.size == cables.size

  // A queue's count is of its own cable's queue, and is never over the limit that's beside it.
  claim every gauge in result {
    cables.get(gauge.id) is some(cable)
      and gauge.capacity == cable.capacity
      and gauge.queue_limit == cable.queue_limit
      and gauge.kind == cable.kind
      and gauge.waiting == world.network.fabric.waiting_for(gauge.id)
      and 0 <= gauge.waiting <= gauge.queue_limit
  }

  world.plan().wiring.cables.map((id, cable) => Gauge {
    id,
    capacity: cable.capacity,
    queue_limit: cable.queue_limit,
    kind: cable.kind,
    waiting: world.network.fabric.queue(id).length(),
    visitors: visitors(world, id),
    is_on_a_route: world.plan().streams.any(stream => stream.route.has(id)),
  })
}

pub data Report {
  census: Census,
  standings: List<Standing>,
  gauges: List<Gauge>,
  followed: Followed,
}

pub fn Report.new(world: World, followed: Size) -> Report {
  // The ledger is of all the senders.
  claim is_count_of(world.network.senders, result.census)
  claim result.census.made == world.network.senders.sum(sender => sender.made)

  Report {
    census: census(world.network.senders),
    standings: standings(world),
    gauges: gauges(world),
    followed: follow(world, followed),
  }
}
