// A packet, and the units that say where and when it is. All of the rules are in whole numbers.

pub const ticks_per_second = 60

pub type Tick = Int
pub type CableId = Int

pub data Point { x: Int, y: Int }

// The ticks at which one leg of a journey began and will end.
pub data Span { since: Tick, until: Tick }

// What a packet holds while it waits in a queue, which numbers them in the order they came.
pub data Ticket { number: Int, town: Size }

// Where a packet is while it's in flight. A returning packet remembers which cable's queue turned
// it away, and has none if it was stranded by a cut.
pub type Place =
  | waiting(cable: CableId, ticket: Ticket, since: Tick)
  | traveling(cable: CableId, span: Span)
  | returning(from: Point, queue: CableId?, span: Span)

pub data Packet { number: Int, launched_at: Tick, place: Place }
