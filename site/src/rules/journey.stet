// Where a packet may be from one moment to the next. None of this runs. It's what the fabric and
// the network are proved to do, so keep it apart from their code.
import ./fabric { Fabric }
import ./packet { CableId, Packet, Place, Ticket, ticks_per_second }
import ./sender { Sender }
import ./wiring { JunctionId }

// ## One packet, in one tick

// It has come to the end of a cable, and its town's receiver is there.
pub spec fn has_arrived(place: Place, town: Size, fabric: Fabric) -> Bool {
  place is :traveling(id, span)
    and span.until <= fabric.now
    and fabric.plan.wiring.cables.get(id) is some(cable)
    and fabric.plan.wiring.towns.get(town) is some(own)
    and cable.to == own.destination
}

pub spec fn is_back_home(place: Place, fabric: Fabric) -> Bool {
  place is :returning(_, _, span) and span.until <= fabric.now
}

pub spec fn signpost(junction: JunctionId, town: Size, fabric: Fabric) -> CableId? {
  signposts = fabric.plan.signposts.get(town) else return none
  signposts.cables.get(junction) else none
}

// It has just joined the queue that's signposted at this junction, or begun to fall from there.
pub spec fn sets_out(place: Place, junction: JunctionId, town: Size, fabric: Fabric) -> Bool {
  match place {
    :waiting(id, ticket, since) => signpost(junction, town, fabric) == id
      and ticket.town == town
      and since == fabric.now
      and not fabric.has_called(id, ticket)
    :traveling(_, _) => false
    :returning(from, queue, _) => begins_to_fall(place, fabric)
      and fabric.plan.wiring.junctions.get(junction) == from
      and queue == signpost(junction, town, fabric)
  }
}

pub spec fn begins_to_fall(place: Place, fabric: Fabric) -> Bool {
  place is :returning(_, _, span) and span.since == fabric.now and span.until > fabric.now
}

// A crossing may take longer than the cable's length says, but by less time than it or the packet's
// next cable takes to send one. That's under a tenth of a second, and nil if both carry 60 or more.
pub spec fn may_lag(ticks: Int, id: CableId, town: Size, fabric: Fabric) -> Bool {
  claim if result { 0 <= 10 * ticks < ticks_per_second }

  ticks == 0
    or (fabric.plan.wiring.cables.get(id) is some(cable)
      and signpost(cable.to, town, fabric) is some(next)
      and fabric.plan.wiring.cables.get(next) is some(onward)
      and 0 < ticks * min(cable.capacity, onward.capacity) < ticks_per_second)
}

// A packet that's still in flight moves on just when its time comes, and skips nothing.
pub spec fn is_step(from: Place, to: Place, town: Size, fabric: Fabric) -> Bool {
  match from {
    :waiting(id, ticket, _) if fabric.has_called(id, ticket) => to is :traveling(same, span)
      and same == id
      and span.since == fabric.now
      and may_lag(span.until - fabric.now - fabric.plan.wiring.length_of(id), id, town, fabric)
    :traveling(id, span) if span.until <= fabric.now => not has_arrived(from, town, fabric)
      and fabric.plan.wiring.cables.get(id) is some(cable)
      and sets_out(to, cable.to, town, fabric)
    else => to == from and not is_back_home(from, fabric)
  }
}

// ## One sender, in one tick

pub spec fn goes_on(earlier: Packet, later: Packet, town: Size, fabric: Fabric) -> Bool {
  later.number == earlier.number
    and later.launched_at == earlier.launched_at
    and is_step(earlier.place, later.place, town, fabric)
}

// Only a delivery raises the allowance, and only a packet that gets home lowers it. If there's
// neither, nothing that it depends on changes.
pub spec fn has_cause_for_pace(before: Sender, after: Sender, fabric: Fabric) -> Bool {
  has_delivered = any packet in before.in_flight { has_arrived(packet.place, before.town, fabric) }
  has_taken_back = any packet in before.in_flight { is_back_home(packet.place, fabric) }
  (has_delivered or after.allowance <= before.allowance)
    and ((has_taken_back and after.halved_at == fabric.now)
      or (after.allowance >= before.allowance and after.halved_at == before.halved_at))
    and (has_delivered or has_taken_back or after.has_pace_of(before))
}

// What has become of the packets that a sender had in flight before.
pub spec fn has_moved(before: Sender, after: Sender, fabric: Fabric) -> Bool {
  (packets, town) = (before.in_flight, before.town)
  after.remembers(before)
    and after.keeps_seat_of(before)
    // A packet is delivered when it reaches its receiver, and at no other time.
    and (every number: Int {
      after.delivered.has(number)
        == (before.delivered.has(number) or any packet in packets {
          packet.number == number and has_arrived(packet.place, town, fabric)
        })
    })
    // Every packet that hasn't landed goes on.
    and (every packet in packets {
      has_arrived(packet.place, town, fabric)
        or is_back_home(packet.place, fabric)
        or any later in after.in_flight { goes_on(packet, later, town, fabric) }
    })
    and has_cause_for_pace(before, after, fabric)
}

pub spec fn is_just_launched(packet: Packet, sender: Sender, fabric: Fabric) -> Bool {
  packet.launched_at == fabric.now
    and sender.in_flight.size <= sender.allowance
    and fabric.plan.streams.get(sender.town) is some(stream)
    and not stream.route.is_empty()
    and fabric.plan.wiring.towns.get(sender.town) is some(town)
    and sets_out(packet.place, town.home, sender.town, fabric)
}

// A packet that's in flight after a tick has come one step, or has just been launched from its own
// town, within its sender's allowance.
pub spec fn has_acted(before: Sender, after: Sender, fabric: Fabric) -> Bool {
  has_moved(before, after, fabric) and every packet in after.in_flight {
    is_just_launched(packet, after, fabric)
      or any earlier in before.in_flight { goes_on(earlier, packet, before.town, fabric) }
  }
}

// ## A rewiring, or the end of a tick

// A packet stays where it is, unless its cable has been cut or it has lost its place in its queue.
pub spec fn is_resettled(from: Place, to: Place, fabric: Fabric) -> Bool {
  is_stranded = match from {
    :waiting(id, ticket, _) => not (fabric.holds(id, ticket) or fabric.has_called(id, ticket))
    :traveling(id, _) => not fabric.plan.wiring.cables.has(id)
    :returning(_, _, _) => false
  }

  if not is_stranded { return to == from }
  begins_to_fall(to, fabric)
    and if from is :waiting(id, _, _) and fabric.plan.wiring.cables.has(id) {
      to is :returning(_, some(queue), _) and queue == id
    }
}

pub spec fn is_kept(earlier: Packet, later: Packet, fabric: Fabric) -> Bool {
  later.number == earlier.number
    and later.launched_at == earlier.launched_at
    and is_resettled(earlier.place, later.place, fabric)
}

pub spec fn has_resettled(before: Sender, after: Sender, fabric: Fabric) -> Bool {
  after.has_books_of(before) and has_kept_packets(before, after, fabric)
}

// Nothing has been launched, delivered or lost.
pub spec fn has_kept_packets(before: Sender, after: Sender, fabric: Fabric) -> Bool {
  after.has_packets_of(before)
    and after.in_flight.size == before.in_flight.size
    and every k, packet in before.in_flight { is_kept(packet, after.in_flight[k], fabric) }
}

// In a tick a sender acts, and then any of its packets that has been pushed out falls home.
pub spec fn has_had_tick(before: Sender, after: Sender, fabric: Fabric) -> Bool {
  has_acted(before, after, fabric) or any between: Sender {
    has_acted(before, between, fabric) and has_resettled(between, after, fabric)
  }
}

// ## Tickets

pub spec fn has_ticket(place: Place, cable: CableId, ticket: Ticket) -> Bool {
  place is :waiting(id, own, _) and id == cable and own == ticket
}

// How many of a sender's packets are waiting with this ticket.
pub spec fn holders(sender: Sender, cable: CableId, ticket: Ticket) -> Int {
  sender.in_flight.count(packet => has_ticket(packet.place, cable, ticket))
}

// Recalled tickets aside, the sender's packets hold each that has been taken since, and no other
// new one.
pub spec fn took_the_tickets(
  before: Sender,
  after: Sender,
  earlier: Fabric,
  later: Fabric,
) -> Bool {
  every cable: CableId {
    every ticket: Ticket {
      later.is_recalling(cable, ticket)
        or holders(after, cable, ticket) - holders(before, cable, ticket)
          == Int(later.holds(cable, ticket)) - Int(earlier.holds(cable, ticket))
    }
  }
}
