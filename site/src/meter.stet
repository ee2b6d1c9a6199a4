// Measures what the network really does, from its events alone.
import ./rules/network { Event }
import ./rules/packet { CableId, ticks_per_second }
import ./rules/plan { Plan }

// Rates are averaged over about this many seconds. The picture should ripple, while figures have to
// hold still long enough to be read.
const picture_memory: F32 = 0.8
const figure_memory: F32 = 2.5

fn kept_each_tick(memory: F32) -> F32 { 1 - 1 / (memory * F32(ticks_per_second)) }

// One town's traffic on one cable. `rates` has the rate at which it entered the cable at each
// recent tick, latest first, so it's also the stream's width all along the cable. `loss` is the
// rate at which the cable's queue turns its packets away.
type Traffic { rate: F32 = 0, rates: Deque<F32> = Deque(), loss: F32 = 0 }

// All that's measured of one cable. `spill` is the rate at which its queue overflows, and lights
// its coil's eye. It can't be worked out from the towns' losses, which are figures, and so fade
// slower.
type Tally { towns: List<Traffic> = [], spill: F32 = 0 }

type Cause = overflow | shrinking

// Every packet that a queue turns away is its town's loss. But the eye burns to show that a queue
// can't keep up, and one that the student has just shrunk may be keeping up well.
fn Tally.add_loss(edit self, town: Size, cause: Cause) {
  @towns[town].loss += 1 / figure_memory
  if cause == :overflow { @spill += 1 / picture_memory }
}

// The rate of delivery is in packets a second.
pub data Reading { rate: F32 = 0, trip_seconds: F32 = 0 }

pub type Meter { cables: Map<CableId, Tally> = Map(), towns: List<Reading> = [] }

pub fn Meter.new() -> Meter { Meter {} }

// Call this once for each tick.
pub fn Meter.record(edit self, events: [Event], plan: Plan) {
  @fit(plan)
  @age(plan)
  for event in events {
    match event {
      :departed(cable, town) => @tally(cable).towns[town].rate += 1 / picture_memory
      :turned_away(cable, town) => @tally(cable).add_loss(town, :overflow)
      :delivered(town, ticks) => @towns[town].add_delivery(F32(ticks) / F32(ticks_per_second))
    }
  }
}

// A rewiring comes between ticks, and its events are of the packets that no longer fit their
// queues.
pub fn Meter.record_rewiring(edit self, events: [Event]) {
  for event in events {
    if event is :turned_away(cable, town) { @tally(cable).add_loss(town, :shrinking) }
  }
}

// A packet only gets to a cable in a tick, and each tick fits the meter to the cables and the
// towns.
fn Meter.tally(self, cable: CableId) -> edit Tally {
  @cables.get(cable) else panic("no tick has been recorded with that cable")
}

fn Reading.add_delivery(edit self, seconds: F32) {
  @rate += 1 / figure_memory
  @trip_seconds += (seconds - @trip_seconds) / (@rate * figure_memory)
}

fn Meter.fit(edit self, plan: Plan) {
  town_count = plan.wiring.towns.size
  @towns.grow_by(town_count - @towns.size, Reading {})
  @cables.retain((id, _) => plan.wiring.cables.has(id))
  for id, _ in plan.wiring.cables {
    edit tally = @cables.get_or_insert(id, Tally {})
    tally.towns.grow_by(town_count - tally.towns.size, Traffic {})
  }
}

fn Meter.age(edit self, plan: Plan) {
  for edit town in @towns { town.rate *= kept_each_tick(figure_memory) }
  for id, edit tally in @cables {
    tally.spill *= kept_each_tick(picture_memory)
    ticks = plan.wiring.ticks_along(plan.wiring.cable(id))
    for edit traffic in tally.towns {
      traffic.rates.push_front(traffic.rate)
      while traffic.rates.size > ticks + 1 { traffic.rates.pop_back() }
      traffic.rate *= kept_each_tick(picture_memory)
      traffic.loss *= kept_each_tick(figure_memory)
    }
  }
}

// ## Reading it
// A cable or a town that was added since the last tick has had no traffic yet.

fn Meter.traffic(self, cable: CableId, town: Size) -> read Traffic? {
  (try @cables.get(cable)).towns.get(town)
}

pub fn Meter.reading(self, town: Size) -> Reading { @towns.get(town) else Reading {} }

// How many packets a second are spilling from a cable's queue.
pub fn Meter.spill(self, cable: CableId) -> F32 { @cables.get(cable)?.spill else 0 }

// How many packets a second a town is losing at a cable's queue.
pub fn Meter.loss(self, cable: CableId, town: Size) -> F32 { @traffic(cable, town)?.loss else 0 }

// The rate at which a town's packets entered a cable, some ticks ago. A cable that has just been
// lengthened reaches back before its oldest rate, and goes on at that one.
pub fn Meter.rate(self, cable: CableId, town: Size, ticks_ago: Int) -> F32 {
  traffic = @traffic(cable, town) else return 0
  traffic.rates.get(min(ticks_ago, traffic.rates.size - 1)) else 0
}

// Whether a town has any traffic along a cable. A rate fades without reaching 0, and a lone packet
// raises it to more than 1.
pub fn Meter.is_flowing(self, cable: CableId, town: Size) -> Bool {
  traffic = @traffic(cable, town) else return false
  traffic.rates.any(rate => rate >= 1)
}
