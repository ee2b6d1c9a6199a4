// What tests share: a small wiring, the ways to change one, and the types of some generated inputs.
import ./packet { CableId, Point }
import ./wiring { Cable, Capacity, Headcount, QueueKind, QueueLimit, Town, Wiring }

// One of four things, which are few enough that generated steps often pick the same one.
pub type Pick = Int where 0 <= it < 4

// A town's size as its slider sets it, in tens of senders.
pub type Tens = Int where 1 <= it <= 10

pub const shared_cable = 2

// Towns of 10 and 20 senders, whose cables meet at junction 2 and share one from there to 3.
pub fn fork() -> Wiring {
  var wiring = Wiring { next_cable: 3 }
  for (x, y) in [(0, -180), (0, 180), (240, 0), (840, 0)] { wiring.junctions.push(Point { x, y }) }
  wiring.cables[0] = Cable { from: 0, to: 2, capacity: 200 }
  wiring.cables[1] = Cable { from: 1, to: 2, capacity: 200 }
  wiring.cables[shared_cable] = Cable { from: 2, to: 3, capacity: 90, queue_limit: 100 }
  wiring.towns = [
    Town { home: 0, destination: 3, senders: 10 },
    Town { home: 1, destination: 3, senders: 20 },
  ]
  wiring
}

// The same wiring, but for those of one cable's settings that are given.
pub fn with_cable(
  take wiring: Wiring,
  id: CableId,
  capacity: Capacity? = none,
  queue_limit: QueueLimit? = none,
  kind: QueueKind? = none,
) -> Wiring {
  edit cable = wiring.cables.get(id) else panic("no such cable")
  cable.capacity = capacity else cable.capacity
  cable.queue_limit = queue_limit else cable.queue_limit
  cable.kind = kind else cable.kind
  wiring
}

pub fn with_senders(take wiring: Wiring, town: Size, senders: Headcount) -> Wiring {
  wiring.towns[town].senders = senders
  wiring
}

// Each town has a cable to itself, whose queue soon has packets waiting and never turns one away.
// There's also a cable that's on no route.
pub fn side_by_side() -> Wiring {
  var wiring = with_cable(fork(), 0, capacity: 60, queue_limit: 1200)
  wiring = with_cable(wiring, 1, capacity: 120, queue_limit: 1200)
  wiring.cut(shared_cable)
  _ = wiring.lay(Cable { from: 3, to: 0 }) catch _ { panic("this can be laid") }
  wiring.towns = [
    Town { home: 0, destination: 2, senders: 2 },
    Town { home: 1, destination: 2, senders: 3 },
  ]
  wiring
}
