// What the student has built: junctions, the cables between them, and towns of senders.
import ./packet { CableId, Point, ticks_per_second }

pub const min_capacity = 10
pub const max_capacity = 400
pub const max_queue = 1200
pub const max_cables = 32
pub const max_towns = 8
pub const max_senders = 100

// Every packet passes through its cable's queue, which has to last the fastest cable for a tick.
pub const min_queue = max_capacity.ceil_div(ticks_per_second)

// How far a packet travels in a tick.
const cable_speed = 6

pub type JunctionId = Size

// In packets a second.
pub type Capacity = Int where min_capacity <= it <= max_capacity
pub type QueueLimit = Int where min_queue <= it <= max_queue

// How many senders a town has. The rules hold for any of these, though its slider offers only some.
pub type Headcount = Int where 1 <= it <= max_senders

// The kind decides the order in which packets leave a queue, and which are turned away.
pub table QueueKind | title: Str {
  first_come        | "First come"
  early_drop        | "Early drop"
  take_turns        | "Take turns"
}

// A cable runs one way, and its queue is at its start.
pub data Cable {
  from: JunctionId,
  to: JunctionId,
  capacity: Capacity = 120,
  queue_limit: QueueLimit = 120,
  kind: QueueKind = :first_come,
}

// A town's senders all start at one junction, and send to another.
pub data Town { home: JunctionId, destination: JunctionId, senders: Headcount }

// A cable's id is never used again, so a packet can't mistake a new cable for one that was cut.
pub data Wiring {
  junctions: List<Point> = [],
  cables: Map<CableId, Cable> = Map(),
  towns: List<Town> = [],
  next_cable: CableId = 0,
}

// Towns are only ever added, and nothing but its size changes about one.
pub fn Wiring.keeps_towns_of(self, earlier: Wiring) -> Bool {
  @towns.size >= earlier.towns.size
    and @towns[..earlier.towns.size].map(Town.ends) == earlier.towns.map(Town.ends)
}

fn Town.ends(self) -> (JunctionId, JunctionId) { (@home, @destination) }

pub table Refusal | reason: Str {
  same_junction   | "Drag farther to draw a cable."
  already_joined  | "Those two are joined already."
  too_many_cables | "There's no cable left. Cut one first."
  too_many_towns  | "There are no colors left for another town."
  no_room         | "A town needs more room than that."
}

pub fn distance(a: Point, b: Point) -> Int {
  claim never panics
  claim result >= 0

  (across, down) = (F64(a.x) - F64(b.x), F64(a.y) - F64(b.y))
  (across * across + down * down).sqrt().to_int_clamped(0, Int.max_value())
}

// How many ticks a packet spends on a cable, which is what makes one way shorter than another.
pub spec fn Wiring.length_of(self, id: CableId) -> Int {
  claim result >= 1

  cable = @cables.get(id) else return 1
  (some(from), some(to)) = (@junctions.get(cable.from), @junctions.get(cable.to)) else return 1
  1 + distance(from, to) / cable_speed
}

pub fn Wiring.ticks_along(self, cable: Cable) -> Int {
  1 + distance(@junctions[cable.from], @junctions[cable.to]) / cable_speed
}

pub fn Wiring.add_junction(edit self, at: Point) -> JunctionId {
  @junctions.push(at)
  @junctions.size - 1
}

pub fn Cable.touches(self, junction: JunctionId) -> Bool { @from == junction or @to == junction }

pub fn Wiring.lay(edit self, cable: Cable) -> CableId {
  claim if fails {
    identical(self, old self)
  } else {
    result == old @next_cable
      and @next_cable == result + 1
      and @cables.get(result) == cable
      and @towns == old @towns
      and @junctions == old @junctions
      and @cables.size <= max_cables
      and every id: CableId { id == result or @cables.get(id) == (old @cables).get(id) }
  }

  if cable.from == cable.to { fail Refusal.same_junction }
  if @cables.any((_, other) => other.touches(cable.from) and other.touches(cable.to)) {
    fail Refusal.already_joined
  }

  if @cables.size >= max_cables { fail Refusal.too_many_cables }

  @cables[@next_cable] = cable
  @next_cable += 1
  @next_cable - 1
}

pub fn Wiring.cut(edit self, cable: CableId) {
  claim identical(self, Wiring { ..old self, cables: @cables })
  claim every id: CableId {
    @cables.get(id) == if id == cable { none } else { (old @cables).get(id) }
  }

  @cables.retain((id, _) => id != cable)
}

pub fn Wiring.cable(self, id: CableId) -> Cable { @cables.get(id) else panic("no such cable") }
