// The steps that network.stet's claims need. None of this runs.
part of network

// What `journey.has_moved` says, when only the packets from `index` on have been moved.
spec fn has_moved_from(index: Int, before: Sender, after: Sender, fabric: Fabric) -> Bool {
  (packets, town) = (before.in_flight, before.town)
  after.remembers(before)
    and after.keeps_seat_of(before)
    and 0 <= index <= min(packets.size, after.in_flight.size)
    and (every k in 0..index { after.in_flight[k] == packets[k] })
    and (every number: Int {
      after.delivered.has(number)
        == (before.delivered.has(number) or any k in index..packets.size {
          packets[k].number == number and journey.has_arrived(packets[k].place, town, fabric)
        })
    })
    and (every k in index..packets.size {
      journey.has_arrived(packets[k].place, town, fabric)
        or journey.is_back_home(packets[k].place, fabric)
        or any j in index..after.in_flight.size {
          journey.goes_on(packets[k], after.in_flight[j], town, fabric)
        }
    })
    and (every j in index..after.in_flight.size {
      any k in index..packets.size {
        journey.goes_on(packets[k], after.in_flight[j], town, fabric)
      }
    })
    and journey.has_cause_for_pace(before, after, fabric)
}

// Once everyone has had a turn, nobody is still waiting with a ticket that has been called.
proof fn called_tickets_are_given_up(
  before: [Sender],
  after: [Sender],
  start: Fabric,
  end: Fabric,
) {
  require before.size == after.size and end.is_in_tick_of(start)
  require every k, sender in before { journey.has_had_turn(sender, after[k], start) }
  claim every cable: CableId {
    every ticket: Ticket {
      if start.has_called(cable, ticket) { holders(after, cable, ticket) == 0 }
    }
  } by {
    if start.has_called(cable, ticket) {
      prove every k in 0..after.size { journey.holders(after[k], cable, ticket) == 0 } by {
        called_ticket_is_given_up(before[k], after[k], start, cable, ticket)
      }
    }
  }
}

proof fn called_ticket_is_given_up(
  before: Sender,
  after: Sender,
  fabric: Fabric,
  cable: CableId,
  ticket: Ticket,
) {
  require journey.has_had_turn(before, after, fabric) and fabric.has_called(cable, ticket)
  claim journey.holders(after, cable, ticket) == 0
}

proof fn rewiring_keeps_tickets(before: [Sender], after: [Sender], earlier: Fabric, later: Fabric) {
  require before.size <= after.size
  require every k, sender in after {
    if k < before.size {
      journey.has_kept_packets(before[k], sender, later)
    } else {
      sender.in_flight.is_empty()
    }
  }

  require every cable: CableId {
    every ticket: Ticket {
      holders(before, cable, ticket) == Int(earlier.holds(cable, ticket))
        and (earlier.holds(cable, ticket) or not later.holds(cable, ticket))
        and not (earlier.holds(cable, ticket) and later.has_called(cable, ticket))
    }
  }

  claim every cable: CableId {
    every ticket: Ticket {
      holders(after, cable, ticket) == Int(later.holds(cable, ticket))
    }
  } by {
    rewired_holders(before, after, later, cable, ticket)
  }
}

proof fn rewired_holders(
  before: [Sender],
  after: [Sender],
  fabric: Fabric,
  cable: CableId,
  ticket: Ticket,
) {
  require before.size <= after.size
  require every k, sender in after {
    if k < before.size {
      journey.has_kept_packets(before[k], sender, fabric)
    } else {
      sender.in_flight.is_empty()
    }
  }

  claim holders(after, cable, ticket)
    == if fabric.holds(cable, ticket) or fabric.has_called(cable, ticket) {
      holders(before, cable, ticket)
    } else {
      0
    }

  if after.size > 0 {
    last = after.size - 1
    rewired_holders(before[..min(last, before.size)], after[..last], fabric, cable, ticket)
    if last < before.size {
      kept_holders(before[last].in_flight, after[last].in_flight, fabric, cable, ticket)
    }
  }
}

proof fn kept_holders(
  before: [Packet],
  after: [Packet],
  fabric: Fabric,
  cable: CableId,
  ticket: Ticket,
) {
  require before.size == after.size
    and every k, packet in before { journey.is_kept(packet, after[k], fabric) }
  claim after.count(packet => journey.has_ticket(packet.place, cable, ticket))
    == if fabric.holds(cable, ticket) or fabric.has_called(cable, ticket) {
      before.count(packet => journey.has_ticket(packet.place, cable, ticket))
    } else {
      0
    }

  if after.size > 0 { kept_holders(before[1..], after[1..], fabric, cable, ticket) }
}

// A turn is judged by the plan, the time and the tickets called, which stay the same all tick.
proof fn turn_holds_all_tick(before: Sender, after: Sender, one: Fabric, other: Fabric) {
  require one.is_in_tick_of(other) or other.is_in_tick_of(one)
  require journey.has_had_turn(before, after, one)
  claim journey.has_had_turn(before, after, other)

  prove every cable: CableId {
    every ticket: Ticket {
      one.has_called(cable, ticket) == other.has_called(cable, ticket)
    }
  }
}

proof fn no_ticket_is_still_recalled(before: [Sender], after: [Sender], fabric: Fabric) {
  require before.size == after.size
  require if fabric.has_pushed_out() {
    every k, sender in before { journey.has_resettled(sender, after[k], fabric) }
  } else {
    identical(before, after)
  }

  require every cable: CableId {
    every ticket: Ticket {
      if fabric.has_called(cable, ticket) {
        holders(before, cable, ticket) == 0
      } else {
        fabric.is_recalling(cable, ticket)
          or holders(before, cable, ticket) == Int(fabric.holds(cable, ticket))
      }
    }
  }

  claim every cable: CableId {
    every ticket: Ticket {
      holders(after, cable, ticket) == Int(fabric.holds(cable, ticket))
    }
  } by {
    if fabric.has_pushed_out() { rewired_holders(before, after, fabric, cable, ticket) }
  }
}
