// The senders and the fabric together, moved on a tick at a time.
import random
import ./fabric { Fabric }
import ./packet { CableId, Place }
import ./sender { Sender }
import ./wiring { Wiring }

// A sender that has room for one packet waits about this long to launch it. Without that jitter,
// packets would travel in clumps, and a full queue would favor those with lucky timing.
const hesitation_ticks = 12

// The senders are in the order of their towns.
pub type Network {
  pub readonly fabric: Fabric,
  pub readonly senders: List<Sender> = [],
  turns: List<Size> = [],
  rng: random.Rng,
}

// What happened in a tick, for anyone who's measuring.
pub type Event =
  | departed(cable: CableId, town: Size)
  | turned_away(cable: CableId)
  | delivered(town: Size, trip_ticks: Int)

pub fn Network.new(wiring: Wiring) -> Network {
  var network = Network { fabric: Fabric(wiring), rng: random.new(1) }
  network.populate(0)
  network
}

fn Network.populate(edit self, first_town: Size) {
  for town in first_town..@fabric.plan.wiring.towns.size {
    for _ in 0..@fabric.plan.wiring.towns[town].senders {
      @turns.push(@senders.size)
      @senders.push(Sender(town))
    }
  }
}

// The new wiring has to keep the old one's junctions and towns, and may add more.
pub fn Network.rewire(edit self, wiring: Wiring) {
  before = @fabric.plan.wiring
  @fabric.rewire(wiring)
  for edit sender in @senders {
    for index in 0..sender.in_flight.size {
      sender.move(index, @fabric.resettle(sender.in_flight[index].place, sender.town, before))
    }
  }

  @populate(before.towns.size)
}

// The senders take turns in a new order each tick, so that none is always first to a free place.
pub fn Network.tick(edit self) -> ignorable List<Event> {
  var events = List<Event>()
  @fabric.tick()
  @rng.shuffle(edit @turns)
  for turn in @turns {
    edit sender = @senders[turn]
    move_packets(edit sender, edit @fabric, edit events)
    if sender.room() > 0 and @rng.below(hesitation_ticks) < sender.room() {
      launch(edit sender, edit @fabric, edit events)
    }
  }

  events
}

fn move_packets(edit sender: Sender, edit fabric: Fabric, edit events: List<Event>) {
  // This goes backward, since the last packet takes the place of one that lands.
  for index in reverse 0..sender.in_flight.size {
    match fabric.next_move(sender.in_flight[index].place, sender.town) {
      :stay => {}
      :go(place) => {
        report(place, sender.town, edit events)
        sender.move(index, place)
      }
      :arrive => {
        events.push(:delivered(sender.town, fabric.now - sender.in_flight[index].launched_at))
        sender.deliver(index)
      }
      :land_at_home => sender.take_back(index, fabric.now)
    }
  }
}

// A sender that has no way through keeps its packets until there is one.
fn launch(edit sender: Sender, edit fabric: Fabric, edit events: List<Event>) {
  proved require sender.room() > 0

  if fabric.plan.streams[sender.town].route.is_empty() { return }
  place = fabric.forward(fabric.plan.wiring.towns[sender.town].home, sender.town)
  report(place, sender.town, edit events)
  sender.launch(place, fabric.now)
}

fn report(place: Place, town: Size, edit events: List<Event>) {
  match place {
    :traveling(cable, _) => events.push(:departed(cable, town))
    :returning(_, some(cable), _) => events.push(:turned_away(cable))
    else => {}
  }
}
