// A gauge for each cable, which has the figures for its queue's count and for its panel.
import fields
import ../picture/colors { hue_of }
import ../rules/line { count_for }
import ../rules/packet { CableId }
import ../rules/wiring { Capacity, QueueKind, QueueLimit }
import ../world { World }

// How one town is doing at one queue. `losing` is in packets a second.
pub data Visitor { town: Size, name: Text, waiting: Int, losing: F64 }

pub Visitor is fields.Fields

fn visitors(world: World, id: CableId) -> List<Visitor> {
  spec tickets = world.network.fabric.queue(id).line.tickets

  // Just the towns that have a route through the cable or packets in its queue are listed.
  claim every town, stream in world.plan().streams {
    (any row in result { row.town == town })
      == (stream.route.has(id) or count_for(town, tickets) > 0)
  }

  claim every row in result { row.waiting == count_for(row.town, tickets) }

  var rows = List<Visitor>()
  for town, stream in world.plan().streams {
    invariant every row in rows {
      row.town < town and row.waiting == count_for(row.town, tickets)
    }

    invariant every other in 0..town {
      (any row in rows { row.town == other })
        == (world.plan().streams[other].route.has(id) or count_for(other, tickets) > 0)
    }

    waiting = world.network.fabric.queue(id).line.waiting_from(town)
    if waiting == 0 and not stream.route.has(id) { continue }
    losing = F64(world.meter.loss(id, town))
    rows.push(Visitor { town, name: hue_of(town).title, waiting, losing })
  }

  rows
}

// How one cable is doing.
pub data Gauge {
  id: CableId,
  capacity: Capacity,
  queue_limit: QueueLimit,
  kind: QueueKind,
  waiting: Int,
  visitors: List<Visitor>,
  is_on_a_route: Bool,
}

pub fn Gauge.wait_seconds(self) -> F64 { F64(@waiting) / F64(@capacity) }

pub fn gauges(world: World) -> List<Gauge> {
  spec cables = world.plan().wiring.cables
  claim result.size == cables.size

  // A queue's count is of its own cable's queue, and is never over the limit that's beside it.
  claim every gauge in result {
    cables.get(gauge.id) is some(cable)
      and gauge.capacity == cable.capacity
      and gauge.queue_limit == cable.queue_limit
      and gauge.kind == cable.kind
      and gauge.waiting == world.network.fabric.waiting_for(gauge.id)
      and 0 <= gauge.waiting <= gauge.queue_limit
  }

  world.plan().wiring.cables.map((id, cable) => Gauge {
    id,
    capacity: cable.capacity,
    queue_limit: cable.queue_limit,
    kind: cable.kind,
    waiting: world.network.fabric.queue(id).length(),
    visitors: visitors(world, id),
    is_on_a_route: world.plan().streams.any(stream => stream.route.has(id)),
  })
}
