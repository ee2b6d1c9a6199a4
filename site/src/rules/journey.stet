// Where a packet may be from one moment to the next. None of this runs. It's what the fabric and
// the network are proved to do, so keep it apart from their code.
import ./fabric { Fabric }
import ./packet { CableId, Place, Span }
import ./wiring { JunctionId }

// ## One packet, in one tick

// It has come to the end of a cable, and its town's receiver is there.
pub spec fn has_arrived(place: Place, town: Size, fabric: Fabric) -> Bool {
  place is :traveling(id, span)
    and span.until <= fabric.now
    and fabric.plan.wiring.cables.get(id) is some(cable)
    and fabric.plan.wiring.towns.get(town) is some(own)
    and cable.to == own.destination
}

pub spec fn is_back_home(place: Place, fabric: Fabric) -> Bool {
  place is :returning(_, _, span) and span.until <= fabric.now
}

pub spec fn signpost(junction: JunctionId, town: Size, fabric: Fabric) -> CableId? {
  signposts = fabric.plan.signposts.get(town) else return none
  signposts.cables.get(junction) else none
}

// It has just joined the queue that's signposted at this junction, or begun to fall from there.
pub spec fn sets_out(place: Place, junction: JunctionId, town: Size, fabric: Fabric) -> Bool {
  match place {
    :waiting(id, _, since) => signpost(junction, town, fabric) == id and since == fabric.now
    :traveling(_, _) => false
    :returning(from, queue, _) => begins_to_fall(place, fabric)
      and fabric.plan.wiring.junctions.get(junction) == from
      and queue == signpost(junction, town, fabric)
  }
}

pub spec fn begins_to_fall(place: Place, fabric: Fabric) -> Bool {
  place is :returning(_, _, span) and span.since == fabric.now and span.until > fabric.now
}

// A packet that's still in flight moves on just when its time comes, and skips nothing.
pub spec fn is_step(from: Place, to: Place, town: Size, fabric: Fabric) -> Bool {
  match from {
    :waiting(id, ticket, _) if fabric.has_called(id, ticket) => to is :traveling(same, span)
      and same == id
      and span.since == fabric.now
      and span.until == fabric.now + fabric.plan.wiring.length_of(id)
    :traveling(id, span) if span.until <= fabric.now => not has_arrived(from, town, fabric)
      and fabric.plan.wiring.cables.get(id) is some(cable)
      and sets_out(to, cable.to, town, fabric)
    else => to == from and not is_back_home(from, fabric)
  }
}

// ## One packet, in a rewiring

// It stays where it is, unless its cable has been cut or it's past the end of its queue.
pub spec fn is_resettled(from: Place, to: Place, fabric: Fabric) -> Bool {
  is_stranded = match from {
    :waiting(id, ticket, _) => not (fabric.holds(id, ticket) or fabric.has_called(id, ticket))
    :traveling(id, _) => not fabric.plan.wiring.cables.has(id)
    :returning(_, _, _) => false
  }

  if is_stranded { begins_to_fall(to, fabric) } else { to == from }
}
