// The senders and the fabric together, moved on a tick at a time.
import random
import ./fabric { Fabric }
import ./journey
import ./packet { CableId, Packet, Place, Ticket }
import ./seating { Roll }
import ./sender { Sender }
import ./wiring { Wiring }

part proofs/network

// A sender that has room for one packet waits about this long to launch it. Without that jitter,
// packets would travel in clumps, and a full queue would favor those with lucky timing.
const hesitation_ticks = 12

// `senders` includes those that have gone, and `rolls` says which each town has now. `order` has
// their indexes, in the order that they last acted.
pub type Network {
  pub readonly fabric: Fabric,
  pub readonly senders: List<Sender>,
  pub readonly rolls: List<Roll>,
  order: List<Size>,
  rng: random.Rng,
}
  // Each town has just as many senders as the wiring says, which its fair share is worked out for.
  claim seating.are_seated(@senders, @rolls) and @rolls.size == @fabric.plan.wiring.towns.size
  claim every k, town in @fabric.plan.wiring.towns { @rolls[k].size == town.senders }
  // However its size is changed, no town has more than 100 senders, counting those that have gone.
  claim every town: Size { @senders.count(sender => sender.town == town) <= 100 }
  // Each sender acts once in a tick.
  claim @order.size == @senders.size
  claim every k: Size { @order.count_of(k) == Int(k < @senders.size) }
  // Each place in a queue holds exactly one packet, and no other packet is waiting in one.
  claim every cable: CableId {
    every ticket: Ticket {
      holders(@senders, cable, ticket) == Int(@fabric.holds(cable, ticket))
    }
  }
  claim every method { @remembers(old self) }

// No sender's books have been lost, and no packet in them has been forgotten.
pub spec fn Network.remembers(self, earlier: Network) -> Bool {
  @senders.size >= earlier.senders.size
    and every k, sender in earlier.senders { @senders[k].remembers(sender) }
}

spec fn holders(senders: [Sender], cable: CableId, ticket: Ticket) -> Int {
  senders.sum(sender => journey.holders(sender, cable, ticket))
}

// What happened in a tick, for anyone who's measuring.
pub type Event =
  | departed(cable: CableId, town: Size)
  | turned_away(cable: CableId, town: Size)
  | delivered(town: Size, trip_ticks: Int)

pub fn Network.new(wiring: Wiring) -> Network {
  claim identical(result.fabric.plan.wiring, wiring)
  claim every sender in result.senders {
    seating.is_just_added(sender, 0) and sender.has_no_packets()
  }

  var senders = List<Sender>(), rolls = List<Roll>(), order = List<Size>()
  seating.fit(edit senders, edit rolls, wiring.towns, 0)
  extend_order(edit order, senders.size)
  Network { fabric: Fabric(wiring), senders, rolls, order, rng: random.new(1) }
}

fn extend_order(edit order: List<Size>, count: Size) {
  proved require order.size <= count and every k: Size { order.count_of(k) == Int(k < order.size) }
  claim order.size == count and every k: Size { order.count_of(k) == Int(k < count) }

  while order.size < count { order.push(order.size) }
}

// The events are of the packets that no longer fit their queues.
pub fn Network.rewire(edit self, wiring: Wiring) -> ignorable List<Event> {
  proved require wiring.keeps_towns_of(@fabric.plan.wiring)
  claim identical(@fabric.plan.wiring, wiring) and @fabric.now == old @fabric.now
  claim @fabric.is_refitted(old @fabric)
  claim every k, sender in @senders {
    if k < old @senders.size {
      journey.has_kept_packets(old @senders[k], sender, @fabric)
        and seating.is_reseated(
          old @senders[k],
          sender,
          wiring.towns[sender.town].senders,
          @fabric.now,
        )
    } else {
      seating.is_just_added(sender, @fabric.now) and sender.has_no_packets()
    }
  }

  before = @fabric.plan.wiring
  @fabric.rewire(wiring)
  events = resettle_all(edit @senders, @fabric, before)
  seating.fit(edit @senders, edit @rolls, wiring.towns, @fabric.now)
  extend_order(edit @order, @senders.size)
  proof rewiring_keeps_tickets(old @senders, @senders, old @fabric, @fabric)
  events
}

fn resettle_all(edit senders: [Sender], fabric: Fabric, before: Wiring) -> List<Event> {
  claim every k, was in old senders { journey.has_resettled(was, senders[k], fabric) }

  var events = List<Event>()
  for edit sender in senders { resettle(edit sender, fabric, before, edit events) }

  events
}

fn resettle(edit sender: Sender, fabric: Fabric, before: Wiring, edit events: List<Event>) {
  claim journey.has_resettled(old sender, sender, fabric)

  for index in 0..sender.in_flight.size {
    invariant every k, packet in old sender.in_flight {
      if k < index {
        journey.is_kept(packet, sender.in_flight[k], fabric)
      } else {
        sender.in_flight[k] == packet
      }
    }

    place = fabric.resettle(sender.in_flight[index].place, sender.town, before)
    if place == sender.in_flight[index].place { continue }
    add_event(place, sender.town, edit events)
    sender.move(index, place)
  }
}

// The senders act in a new order each tick, so that none is always first to a free place.
pub fn Network.tick(edit self) -> ignorable List<Event> {
  claim identical(@fabric.plan, old @fabric.plan) and @fabric.now == old @fabric.now + 1
  claim @senders.size == old @senders.size
  claim every k, sender in old @senders { journey.has_had_tick(sender, @senders[k], @fabric) }

  // No packet loses its place unless its queue is Take turns.
  claim every id, cable in @fabric.plan.wiring.cables {
    cable.kind == :take_turns or every ticket: Ticket {
      if (old @fabric).holds(id, ticket) {
        @fabric.holds(id, ticket) or @fabric.has_called(id, ticket)
      }
    }
  }

  var events = List<Event>()
  @fabric.tick()
  @rng.shuffle(edit @order)
  spec start = @fabric
  prove every cable: CableId {
    every ticket: Ticket {
      (old @fabric).holds(cable, ticket)
        == (start.holds(cable, ticket) or start.has_called(cable, ticket))
    }
  }

  for done, index in @order {
    invariant @senders.size == old @senders.size and @fabric.is_in_tick_of(start)
    invariant every k, sender in old @senders {
      if @order[..done].count_of(k) > 0 {
        journey.has_acted(sender, @senders[k], start)
      } else {
        identical(@senders[k], sender)
      }
    }

    invariant every cable: CableId {
      every ticket: Ticket {
        @fabric.is_recalling(cable, ticket)
          or holders(@senders, cable, ticket) == Int(@fabric.holds(cable, ticket))
      }
    }

    prove @order[..done + 1].count_of(index) <= 1
    spec (sender_before, fabric_before) = (@senders[index], @fabric)
    act(edit @senders[index], edit @fabric, edit @rng, edit events)
    proof acting_holds_all_tick(sender_before, @senders[index], fabric_before, start)
  }

  prove every cable: CableId {
    every ticket: Ticket {
      @fabric.has_called(cable, ticket) == start.has_called(cable, ticket)
    }
  }

  proof called_tickets_are_given_up(old @senders, @senders, start, @fabric)

  // A packet may be pushed out of a queue after its sender has acted.
  spec between = @senders
  if @fabric.has_pushed_out() {
    events.append(resettle_all(edit @senders, @fabric, @fabric.plan.wiring))
  }

  proof no_ticket_is_still_recalled(between, @senders, @fabric)

  events
}

// A sender moves each of its packets on, and may then launch one.
fn act(edit sender: Sender, edit fabric: Fabric, edit rng: random.Rng, edit events: List<Event>) {
  claim fabric.is_in_tick_of(old fabric)
  claim journey.has_acted(old sender, sender, old fabric)
  claim journey.took_the_tickets(old sender, sender, old fabric, fabric)

  move_packets(edit sender, edit fabric, edit events)
  if sender.can_launch() and rng.below(hesitation_ticks) < sender.room() {
    launch(edit sender, edit fabric, edit events)
  }
}

fn move_packets(edit sender: Sender, edit fabric: Fabric, edit events: List<Event>) {
  claim fabric.is_in_tick_of(old fabric)
  claim journey.has_moved(old sender, sender, old fabric)
  claim journey.took_the_tickets(old sender, sender, old fabric, fabric)
  claim every packet in sender.in_flight {
    any earlier in old sender.in_flight {
      journey.goes_on(earlier, packet, sender.town, old fabric)
    }
  }

  // This goes backward, since the last packet takes the place of one that lands.
  for index in reverse 0..sender.in_flight.size {
    invariant fabric.is_in_tick_of(old fabric)

    // Those from here on have had their move, and the rest are as they were.
    invariant has_moved_from(index, old sender, sender, old fabric)

    spec (sender_before, fabric_before) = (sender, fabric)
    move_packet(edit sender, index, edit fabric, edit events)
    proof move_holds_all_tick(index, sender_before, sender, fabric_before, old fabric)
    proof one_more_has_moved(index, old sender, sender_before, sender, old fabric)
  }
}

fn move_packet(edit sender: Sender, index: Size, edit fabric: Fabric, edit events: List<Event>) {
  proved require index < sender.in_flight.size
  claim fabric.is_in_tick_of(old fabric)
  claim has_moved_one(index, old sender, sender, old fabric)
  claim journey.took_the_tickets(old sender, sender, old fabric, fabric)

  match fabric.next_move(sender.in_flight[index].place, sender.town) {
    :stay => {}
    :go(place) => {
      add_event(place, sender.town, edit events)
      sender.move(index, place)
    }
    :arrive => {
      events.push(:delivered(sender.town, fabric.now - sender.in_flight[index].launched_at))
      sender.deliver(index)
    }
    :land_at_home => sender.take_back(index, fabric.now)
  }
}

// A sender that has no way through keeps its packets until there is one.
fn launch(edit sender: Sender, edit fabric: Fabric, edit events: List<Event>) {
  proved require sender.can_launch()

  if fabric.plan.streams[sender.town].route.is_empty() { return }
  place = fabric.forward(fabric.plan.wiring.towns[sender.town].home, sender.town)
  add_event(place, sender.town, edit events)
  sender.launch(place, fabric.now)
}

fn add_event(place: Place, town: Size, edit events: List<Event>) {
  match place {
    :traveling(cable, _) => events.push(:departed(cable, town))
    :returning(_, some(cable), _) => events.push(:turned_away(cable, town))
    else => {}
  }
}
