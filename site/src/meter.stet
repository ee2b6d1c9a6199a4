// Measures what the network really does, from its events alone.
import ./rules/network { Event }
import ./rules/packet { CableId, ticks_per_second }
import ./rules/plan { Plan }

// Rates are averaged over about this many seconds. The picture should ripple, while figures have to
// hold still long enough to be read.
const picture_memory: F32 = 0.8
const figure_memory: F32 = 2.5

fn kept_each_tick(memory: F32) -> F32 { 1 - 1 / (memory * F32(ticks_per_second)) }

// One town's traffic on one cable. `rates` has the rate at which it entered the cable at each
// recent tick, latest first, so it's also the stream's width all along the cable. `loss` is the
// rate at which the cable's queue turns its packets away.
type Lane { rate: F32 = 0, rates: Deque<F32> = Deque(), loss: F32 = 0 }

// The rate of delivery is in packets a second.
pub data Reading { rate: F32 = 0, trip_seconds: F32 = 0 }

pub type Meter {
  lanes: Map<CableId, List<Lane>> = Map(),
  spills: Map<CableId, F32> = Map(),
  towns: List<Reading> = [],
}

pub fn Meter.new() -> Meter { Meter {} }

// Call this once for each tick.
pub fn Meter.record(edit self, events: [Event], plan: Plan) {
  @fit(plan)
  @age(plan)
  @record_losses(events)
  for event in events {
    match event {
      :departed(cable, town) => @lanes.get_or_insert(cable, [])[town].rate += 1 / picture_memory
      :turned_away(cable, _) => @spills.get_or_insert(cable, 0) += 1 / picture_memory
      :delivered(town, ticks) => @towns[town].add_delivery(F32(ticks) / F32(ticks_per_second))
    }
  }
}

// A queue also loses packets between ticks, when it's shrunk.
pub fn Meter.record_losses(edit self, events: [Event]) {
  for event in events {
    if event is :turned_away(cable, town) {
      @lanes.get_or_insert(cable, [])[town].loss += 1 / figure_memory
    }
  }
}

fn Reading.add_delivery(edit self, seconds: F32) {
  @rate += 1 / figure_memory
  @trip_seconds += (seconds - @trip_seconds) / (@rate * figure_memory)
}

fn Meter.fit(edit self, plan: Plan) {
  town_count = plan.wiring.towns.size
  @towns.grow_by(town_count - @towns.size, Reading {})
  @lanes.retain((id, _) => plan.wiring.cables.has(id))
  @spills.retain((id, _) => plan.wiring.cables.has(id))
  for id, _ in plan.wiring.cables {
    edit lanes = @lanes.get_or_insert(id, [])
    lanes.grow_by(town_count - lanes.size, Lane {})
  }
}

fn Meter.age(edit self, plan: Plan) {
  for edit town in @towns { town.rate *= kept_each_tick(figure_memory) }
  for _, edit spill in @spills { spill *= kept_each_tick(picture_memory) }
  for id, edit lanes in @lanes {
    ticks = plan.wiring.ticks_along(plan.wiring.cable(id))
    for edit lane in lanes {
      lane.rates.push_front(lane.rate)
      while lane.rates.size > ticks + 1 { lane.rates.pop_back() }
      lane.rate *= kept_each_tick(picture_memory)
      lane.loss *= kept_each_tick(figure_memory)
    }
  }
}

pub fn Meter.reading(self, town: Size) -> Reading { @towns.get(town) else Reading {} }

// How many packets a second a cable's queue is turning away.
pub fn Meter.spill(self, cable: CableId) -> F32 { @spills.get(cable) else 0 }

// How many packets a second a town is losing at a cable's queue.
pub fn Meter.loss(self, cable: CableId, town: Size) -> F32 {
  @lanes.get(cable)?.get(town)?.loss else 0
}

// The rate at which a town's packets entered a cable, some ticks ago. A cable that has just been
// lengthened reaches back before its oldest rate, and goes on at that one.
pub fn Meter.rate(self, cable: CableId, town: Size, ticks_ago: Int) -> F32 {
  lane = @lanes.get(cable)?.get(town) else return 0
  lane.rates.get(min(ticks_ago, lane.rates.size - 1)) else 0
}

// Whether a town has any traffic along a cable. A rate fades without reaching 0, and a lone packet
// raises it to more than 1.
pub fn Meter.is_flowing(self, cable: CableId, town: Size) -> Bool {
  lane = @lanes.get(cable)?.get(town) else return false
  lane.rates.any(rate => rate >= 1)
}
