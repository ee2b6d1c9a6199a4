// The steps that network.stet's claims need. None of this runs.
part of network

// What `journey.has_moved` says, when only the packets from `index` on have been moved.
spec fn has_moved_from(index: Int, before: Sender, after: Sender, fabric: Fabric) -> Bool {
  (packets, town) = (before.in_flight, before.town)
  after.remembers(before)
    and after.keeps_seat_of(before)
    and 0 <= index <= min(packets.size, after.in_flight.size)
    and (every k in 0..index { after.in_flight[k] == packets[k] })
    and (every number: Int {
      after.delivered.has(number)
        == (before.delivered.has(number) or any k in index..packets.size {
          packets[k].number == number and journey.has_arrived(packets[k].place, town, fabric)
        })
    })
    and (every k in index..packets.size {
      journey.has_arrived(packets[k].place, town, fabric)
        or journey.is_back_home(packets[k].place, fabric)
        or any j in index..after.in_flight.size {
          journey.goes_on(packets[k], after.in_flight[j], town, fabric)
        }
    })
    and (every j in index..after.in_flight.size {
      any k in index..packets.size {
        journey.goes_on(packets[k], after.in_flight[j], town, fabric)
      }
    })
    and journey.has_cause_for_pace(before, after, fabric)
}

// The packet at `index` has landed or gone on, and no other has moved.
spec fn has_moved_one(index: Size, before: Sender, after: Sender, fabric: Fabric) -> Bool {
  packet = before.in_flight.get(index) else return false
  has_arrived = journey.has_arrived(packet.place, before.town, fabric)
  is_back_home = journey.is_back_home(packet.place, fabric)
  after.remembers(before)
    and after.keeps_seat_of(before)
    and (every number: Int {
      after.delivered.has(number)
        == (before.delivered.has(number) or (has_arrived and number == packet.number))
    })
    and if has_arrived {
      sender.is_without(after.in_flight, before.in_flight, index)
        and after.allowance >= before.allowance
        and after.halved_at == before.halved_at
    } else if is_back_home {
      sender.is_without(after.in_flight, before.in_flight, index)
        and after.allowance <= before.allowance
        and (after.halved_at == fabric.now or after.has_pace_of(before))
    } else {
      after.has_pace_of(before)
        and after.in_flight.size == before.in_flight.size
        and journey.goes_on(packet, after.in_flight[index], before.town, fabric)
        and every k, other in before.in_flight { k == index or after.in_flight[k] == other }
    }
}

proof fn move_holds_all_tick(
  index: Size,
  before: Sender,
  after: Sender,
  later: Fabric,
  start: Fabric,
) {
  require later.is_in_tick_of(start) and has_moved_one(index, before, after, later)
  claim has_moved_one(index, before, after, start)
}

proof fn one_more_has_moved(
  index: Size,
  first: Sender,
  before: Sender,
  after: Sender,
  fabric: Fabric,
) {
  require has_moved_from(index + 1, first, before, fabric)
  require has_moved_one(index, before, after, fabric)
  claim has_moved_from(index, first, after, fabric)

  // Those that had moved are still there, though the last may have taken this one's place.
  prove every j in index + 1..before.in_flight.size {
    before.in_flight[j] == after.in_flight[if j < after.in_flight.size { j } else { index }]
  }
}

// Once every sender has acted, nobody is still waiting with a ticket that has been called.
proof fn called_tickets_are_given_up(
  before: [Sender],
  after: [Sender],
  start: Fabric,
  end: Fabric,
) {
  require before.size == after.size and end.is_in_tick_of(start)
  require every k, sender in before { journey.has_acted(sender, after[k], start) }
  claim every cable: CableId {
    every ticket: Ticket {
      if start.has_called(cable, ticket) { holders(after, cable, ticket) == 0 }
    }
  } by {
    if start.has_called(cable, ticket) {
      prove every k in 0..after.size { journey.holders(after[k], cable, ticket) == 0 } by {
        called_ticket_is_given_up(before[k], after[k], start, cable, ticket)
      }
    }
  }
}

proof fn called_ticket_is_given_up(
  before: Sender,
  after: Sender,
  fabric: Fabric,
  cable: CableId,
  ticket: Ticket,
) {
  require journey.has_acted(before, after, fabric) and fabric.has_called(cable, ticket)
  claim journey.holders(after, cable, ticket) == 0
}

proof fn rewiring_keeps_tickets(before: [Sender], after: [Sender], earlier: Fabric, later: Fabric) {
  require before.size <= after.size
  require every k, sender in after {
    if k < before.size {
      journey.has_kept_packets(before[k], sender, later)
    } else {
      sender.in_flight.is_empty()
    }
  }

  require every cable: CableId {
    every ticket: Ticket {
      holders(before, cable, ticket) == Int(earlier.holds(cable, ticket))
        and (earlier.holds(cable, ticket) or not later.holds(cable, ticket))
        and not (earlier.holds(cable, ticket) and later.has_called(cable, ticket))
    }
  }

  claim every cable: CableId {
    every ticket: Ticket {
      holders(after, cable, ticket) == Int(later.holds(cable, ticket))
    }
  } by {
    rewired_holders(before, after, later, cable, ticket)
  }
}

proof fn rewired_holders(
  before: [Sender],
  after: [Sender],
  fabric: Fabric,
  cable: CableId,
  ticket: Ticket,
) {
  require before.size <= after.size
  require every k, sender in after {
    if k < before.size {
      journey.has_kept_packets(before[k], sender, fabric)
    } else {
      sender.in_flight.is_empty()
    }
  }

  claim holders(after, cable, ticket)
    == if fabric.holds(cable, ticket) or fabric.has_called(cable, ticket) {
      holders(before, cable, ticket)
    } else {
      0
    }

  if after.size > 0 {
    last = after.size - 1
    rewired_holders(before[..min(last, before.size)], after[..last], fabric, cable, ticket)
    if last < before.size {
      kept_holders(before[last].in_flight, after[last].in_flight, fabric, cable, ticket)
    }
  }
}

proof fn kept_holders(
  before: [Packet],
  after: [Packet],
  fabric: Fabric,
  cable: CableId,
  ticket: Ticket,
) {
  require before.size == after.size
    and every k, packet in before { journey.is_kept(packet, after[k], fabric) }
  claim after.count(packet => journey.has_ticket(packet.place, cable, ticket))
    == if fabric.holds(cable, ticket) or fabric.has_called(cable, ticket) {
      before.count(packet => journey.has_ticket(packet.place, cable, ticket))
    } else {
      0
    }

  if after.size > 0 { kept_holders(before[1..], after[1..], fabric, cable, ticket) }
}

// What a sender does is judged by the plan, the time and the tickets called, which stay the same
// all tick.
proof fn acting_holds_all_tick(before: Sender, after: Sender, one: Fabric, other: Fabric) {
  require one.is_in_tick_of(other) or other.is_in_tick_of(one)
  require journey.has_acted(before, after, one)
  claim journey.has_acted(before, after, other)

  prove every cable: CableId {
    every ticket: Ticket {
      one.has_called(cable, ticket) == other.has_called(cable, ticket)
    }
  }
}

proof fn no_ticket_is_still_recalled(before: [Sender], after: [Sender], fabric: Fabric) {
  require before.size == after.size
  require if fabric.has_pushed_out() {
    every k, sender in before { journey.has_resettled(sender, after[k], fabric) }
  } else {
    identical(before, after)
  }

  require every cable: CableId {
    every ticket: Ticket {
      if fabric.has_called(cable, ticket) {
        holders(before, cable, ticket) == 0
      } else {
        fabric.is_recalling(cable, ticket)
          or holders(before, cable, ticket) == Int(fabric.holds(cable, ticket))
      }
    }
  }

  claim every cable: CableId {
    every ticket: Ticket {
      holders(after, cable, ticket) == Int(fabric.holds(cable, ticket))
    }
  } by {
    if fabric.has_pushed_out() { rewired_holders(before, after, fabric, cable, ticket) }
  }
}
