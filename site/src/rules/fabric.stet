// The cables and their queues, which decide where each packet goes next.
import random
import ./journey
import ./packet { CableId, Place, Point, Span, Tick, Ticket, ticks_per_second }
import ./plan { Plan }
import ./queue { Queue, die_sides, losing_sides }
import ./wiring { Cable, JunctionId, Wiring, distance }

// A rejected packet takes this long to fall home, and a tick more for each `fall_speed` of the way.
const least_fall_ticks = 150
const fall_speed = 8

// The dice are for Early drop and for lags, and are apart from the chances that the senders take.
pub type Fabric {
  pub readonly plan: Plan,
  queues: Map<CableId, Queue> = Map(),
  pub readonly now: Tick = 0,
  dice: random.Rng,
}
  // Each cable has a queue, of the length and kind that the wiring says, which knows each town's
  // size.
  claim every id, cable in @plan.wiring.cables {
    @queues.get(id) is some(queue) and queue.is_fit_for(cable, @plan.wiring.towns)
  }
  claim every id, _ in @queues { @plan.wiring.cables.has(id) }

pub spec fn Fabric.holds(self, cable: CableId, ticket: Ticket) -> Bool {
  @queues.get(cable) is some(queue) and queue.holds(ticket)
}

pub spec fn Fabric.waiting_for(self, cable: CableId) -> Int {
  if @queues.get(cable) is some(queue) { queue.length() } else { 0 }
}

pub spec fn Fabric.has_called(self, cable: CableId, ticket: Ticket) -> Bool {
  @queues.get(cable) is some(queue) and queue.has_called(ticket)
}

// A packet may go on holding such a ticket until the end of this tick. It has been called, or else
// it may have been pushed out.
pub spec fn Fabric.is_recalling(self, cable: CableId, ticket: Ticket) -> Bool {
  @queues.get(cable) is some(queue)
    and (queue.has_called(ticket) or (queue.has_pushed_out and queue.has_spent(ticket)))
}

// It's still the same tick, and nothing has happened but that newcomers may have come to queues.
pub spec fn Fabric.is_in_tick_of(self, earlier: Fabric) -> Bool {
  identical(@plan, earlier.plan) and @now == earlier.now and every id, queue in earlier.queues {
    @queues.get(id) is some(later) and later.is_in_tick_of(queue)
  }
}

pub type Move = stay | go(Place) | arrive | land_at_home

// One ticket has been taken if the place is in a queue, and otherwise none.
pub spec fn Fabric.has_issued(self, place: Place, earlier: Fabric) -> Bool {
  every cable: CableId {
    every ticket: Ticket {
      @is_recalling(cable, ticket)
        or Int(@holds(cable, ticket))
          == Int(earlier.holds(cable, ticket)) + Int(journey.has_ticket(place, cable, ticket))
    }
  }
}

// A packet is only turned away from a queue that's full, or that has begun to drop early.
spec fn Fabric.has_cause_for(self, place: Place) -> Bool {
  :returning(_, some(id), _) = place else return true
  queue = @queues.get(id) else return false
  queue.length() == queue.limit
    or (queue.kind == :early_drop and losing_sides(queue.length(), queue.limit) > 0)
}

pub fn Fabric.new(wiring: Wiring) -> Fabric {
  claim identical(result.plan.wiring, wiring)
  claim every _, queue in result.queues { queue.length() == 0 }

  var fabric = Fabric { plan: Plan(Wiring {}), dice: random.new(2) }
  fabric.rewire(wiring)
  fabric
}

pub fn Fabric.queue(self, cable: CableId) -> read Queue {
  @queues.get(cable) else panic("no such queue")
}

// Whether any packet has been pushed out of a queue in this tick, and so has to be resettled.
pub fn Fabric.has_pushed_out(self) -> Bool { @queues.any((_, queue) => queue.has_pushed_out) }

pub fn Fabric.tick(edit self) {
  claim identical(@plan, old @plan) and @now == old @now + 1

  // Each queue has had one tick of its own cable's time.
  claim every id, cable in @plan.wiring.cables {
    @queues[id].is_served(old @queues[id], cable.capacity)
  }

  @now += 1
  for id, edit queue in @queues {
    invariant every other: CableId { @queues.has(other) == (old @queues).has(other) }
    invariant every other, cable in @plan.wiring.cables {
      if _rest.has(other) {
        @queues[other] == old @queues[other]
      } else {
        @queues[other].is_served(old @queues[other], cable.capacity)
      }
    }

    queue.call_tickets(@plan.wiring.cable(id).capacity)
  }
}

pub fn Fabric.next_move(edit self, place: Place, town: Size) -> Move {
  claim @is_in_tick_of(old self)
  claim match result {
    :stay => journey.is_step(place, place, town, old self)
    :go(next) => journey.is_step(place, next, town, old self)
    :arrive => journey.has_arrived(place, town, old self)
    :land_at_home => journey.is_back_home(place, old self)
  }

  claim if result is :go(next) {
    @has_issued(next, old self) and @has_cause_for(next)
  } else {
    identical(self, old self)
  }

  match place {
    :waiting(id, ticket, _) if @queue(id).has_called(ticket) => {
      cable = @plan.wiring.cable(id)
      lag = @lag(cable, town)
      :go(:traveling(id, @span_of(@plan.wiring.ticks_along(cable) + lag)))
    }
    :traveling(cable, span) if span.until <= @now => {
      junction = @plan.wiring.cable(cable).to
      if junction == @plan.wiring.towns[town].destination { return :arrive }
      :go(@forward(junction, town))
    }
    :returning(_, _, span) if span.until <= @now => :land_at_home
    else => :stay
  }
}

// A narrow cable sends a packet, and frees a place in its queue, only every few ticks. Cables that
// kept time with each other would give each free place to the same town. So a packet that has
// another queue ahead lags by chance, and may reach it at any tick of the narrower cable's beat.
fn Fabric.lag(edit self, cable: Cable, town: Size) -> Int {
  next = @plan.signposts[town].cables[cable.to] else return 0
  beat = ticks_per_second.ceil_div(min(cable.capacity, @plan.wiring.cable(next).capacity))
  if beat > 1 { @dice.below(beat) } else { 0 }
}

// Puts a packet that's at a junction in the queue for its next cable, or else sends it home.
pub fn Fabric.forward(edit self, junction: JunctionId, town: Size) -> Place {
  claim @is_in_tick_of(old self) and journey.sets_out(result, junction, town, old self)
  claim @has_issued(result, old self)
  claim @has_cause_for(result)

  here = @plan.wiring.junctions[junction]
  cable = @plan.signposts[town].cables[junction] else return @fall(here, none, town)
  edit queue = @queues.get(cable) else panic("no such queue")
  roll = if queue.kind == :early_drop { @dice.below(die_sides(queue.limit)) } else { 0 }
  ticket = queue.take_ticket(town, roll) else return @fall(here, cable, town)
  :waiting(cable, ticket, @now)
}

fn Fabric.fall(self, from: Point, queue: CableId?, town: Size) -> Place {
  home = @plan.wiring.junctions[@plan.wiring.towns[town].home]
  :returning(from, queue, @span_of(least_fall_ticks + distance(from, home) / fall_speed))
}

fn Fabric.span_of(self, ticks: Int) -> Span { Span { since: @now, until: @now + ticks } }

// ## Rewiring

// A queue keeps as many as still fit in it, and a new one is empty.
pub spec fn Fabric.is_refitted(self, earlier: Fabric) -> Bool {
  every id, cable in @plan.wiring.cables {
    @queues[id].is_refitted(earlier.queues.get(id) else Queue(cable.queue_limit), cable.queue_limit)
  }
}

pub fn Fabric.rewire(edit self, wiring: Wiring) {
  claim identical(@plan.wiring, wiring) and @now == old @now
  claim @is_refitted(old self)

  @plan = Plan(wiring)
  @queues.retain((id, _) => wiring.cables.has(id))
  for id, cable in wiring.cables {
    invariant every other, _ in @queues { wiring.cables.has(other) }
    invariant every other, laid in wiring.cables {
      if _rest.has(other) {
        @queues.get(other) == (old @queues).get(other)
      } else {
        @queues.get(other) is some(queue)
          and queue.is_fit_for(laid, wiring.towns)
          and queue.is_refitted(
            (old @queues).get(other) else Queue(laid.queue_limit),
            laid.queue_limit,
          )
      }
    }

    @queues.get_or_insert(id, Queue(cable.queue_limit)).refit(cable, wiring.towns)
  }
}

// Where a packet is just after a rewiring, or at the end of a tick. It falls home if its cable has
// been cut, or it has lost its place in its queue.
pub fn Fabric.resettle(self, place: Place, town: Size, before: Wiring) -> Place {
  claim journey.is_resettled(place, result, self)

  match place {
    :waiting(id, _, _) if not @queues.has(id) =>
      @fall(before.junctions[before.cable(id).from], none, town)
    :waiting(id, ticket, _) if @queue(id).has_canceled(ticket) =>
      @fall(before.junctions[before.cable(id).from], id, town)
    :traveling(id, span) if not @queues.has(id) =>
      @fall(@point_reached(before.cable(id), span, before), none, town)
    else => place
  }
}

fn Fabric.point_reached(self, cable: Cable, span: Span, wiring: Wiring) -> Point {
  (from, to) = (wiring.junctions[cable.from], wiring.junctions[cable.to])
  (done, whole) = (@now - span.since, span.until - span.since)
  Point { x: from.x + (to.x - from.x) * done / whole, y: from.y + (to.y - from.y) * done / whole }
}
