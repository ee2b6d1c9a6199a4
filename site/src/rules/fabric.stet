// The cables and their queues, which decide where each packet goes next.
import ./packet { CableId, Place, Point, Span, Tick }
import ./plan { Plan }
import ./queue { Queue }
import ./wiring { Cable, JunctionId, Wiring, distance }

// A rejected packet takes this long to fall home, and a tick more for each `fall_speed` of the way.
const least_fall_ticks = 150
const fall_speed = 8

pub type Fabric {
  pub readonly plan: Plan,
  queues: Map<CableId, Queue> = Map(),
  pub readonly now: Tick = 0,
}

pub type Move = stay | go(Place) | arrive | land_at_home

pub fn Fabric.new(wiring: Wiring) -> Fabric {
  var fabric = Fabric { plan: Plan(Wiring {}) }
  fabric.rewire(wiring)
  fabric
}

pub fn Fabric.queue(self, cable: CableId) -> edit Queue {
  @queues.get(cable) else panic("no such queue")
}

pub fn Fabric.tick(edit self) {
  @now += 1
  for id, edit queue in @queues { queue.call_tickets(@plan.wiring.cable(id).capacity) }
}

pub fn Fabric.next_move(edit self, place: Place, town: Size) -> Move {
  match place {
    :waiting(cable, ticket, _) if @queue(cable).has_called(ticket) =>
      :go(:traveling(cable, @span_of(@plan.wiring.ticks_along(@plan.wiring.cable(cable)))))
    :traveling(cable, span) if span.until <= @now => {
      junction = @plan.wiring.cable(cable).to
      if junction == @plan.wiring.towns[town].destination { return :arrive }
      :go(@forward(junction, town))
    }
    :returning(_, _, span) if span.until <= @now => :land_at_home
    else => :stay
  }
}

// Puts a packet that's at a junction in the queue for its next cable, or else sends it home.
pub fn Fabric.forward(edit self, junction: JunctionId, town: Size) -> Place {
  here = @plan.wiring.junctions[junction]
  cable = @plan.signposts[town].cables[junction] else return @fall(here, none, town)
  ticket = @queue(cable).take_ticket() else return @fall(here, cable, town)
  :waiting(cable, ticket, @now)
}

fn Fabric.fall(self, from: Point, queue: CableId?, town: Size) -> Place {
  home = @plan.wiring.junctions[@plan.wiring.towns[town].home]
  :returning(from, queue, @span_of(least_fall_ticks + distance(from, home) / fall_speed))
}

fn Fabric.span_of(self, ticks: Int) -> Span { Span { since: @now, until: @now + ticks } }

// ## Rewiring

pub fn Fabric.rewire(edit self, wiring: Wiring) {
  @plan = Plan(wiring)
  @queues.retain((id, _) => wiring.cables.has(id))
  for id, cable in wiring.cables {
    @queues.get_or_insert(id, Queue(cable.queue_limit)).resize(cable.queue_limit)
  }
}

// Where a packet is just after a rewiring. It falls home if its cable has been cut, or its queue
// has become too short for it.
pub fn Fabric.resettle(self, place: Place, town: Size, before: Wiring) -> Place {
  match place {
    :waiting(id, _, _) if not @queues.has(id) =>
      @fall(before.junctions[before.cable(id).from], none, town)
    :waiting(id, ticket, _) if @queue(id).has_canceled(ticket) =>
      @fall(before.junctions[before.cable(id).from], id, town)
    :traveling(id, span) if not @queues.has(id) =>
      @fall(@point_reached(before.cable(id), span, before), none, town)
    else => place
  }
}

fn Fabric.point_reached(self, cable: Cable, span: Span, wiring: Wiring) -> Point {
  (from, to) = (wiring.junctions[cable.from], wiring.junctions[cable.to])
  (done, whole) = (@now - span.since, span.until - span.since)
  Point { x: from.x + (to.x - from.x) * done / whole, y: from.y + (to.y - from.y) * done / whole }
}
