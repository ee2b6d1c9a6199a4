// The network, with what's measured of it and where it's drawn. None of it lives on the GPU.
import ./history { History }
import ./layout/layout { Layout }
import ./meter { Meter }
import ./rules/network { Network }
import ./rules/packet { Span, Tick, ticks_per_second }
import ./rules/plan { Plan }
import ./rules/wiring { Wiring }

// `spare` is the part of a tick that has passed since the last one, which keeps slow motion smooth.
pub type World {
  pub readonly network: Network,
  pub readonly meter: Meter,
  pub readonly history: History,
  pub readonly layout: Layout,
  pub readonly spare: F32 = 0,
}
  claim every method { @network.remembers(old @network) }

pub fn World.new(wiring: Wiring) -> World {
  network = Network(wiring)
  World { layout: Layout(network.fabric.plan), network, meter: Meter(), history: History() }
}

pub fn World.plan(self) -> read Plan { @network.fabric.plan }

pub fn World.first_sender(self, town: Size) -> Size { @network.rolls[town][0] }

// The index of the sender in one of a town's seats, if the town has so many.
pub fn World.sender_in(self, town: Size, seat: Size) -> Size? { @network.rolls[town].get(seat) }

// The sender to follow in place of this one, which is the first of its town if it has gone.
pub fn World.stand_in(self, index: Size) -> Size {
  require index < @network.senders.size
  claim not @network.senders[result].has_gone()
  claim result == index
    or (@network.senders[index].has_gone()
      and @network.senders[result].town == @network.senders[index].town
      and @network.senders[result].seat?.number == 0)

  sender = @network.senders[index]
  if sender.has_gone() { @first_sender(sender.town) } else { index }
}

pub fn World.rewire(edit self, wiring: Wiring) {
  require wiring.keeps_towns_of(@plan().wiring)
  claim identical(@plan().wiring, wiring)

  events = @network.rewire(wiring)
  @meter.record_rewiring(events)
  @layout = Layout(@plan())
}

pub fn World.advance(edit self, seconds: F32) {
  @spare += seconds * F32(ticks_per_second)
  while @spare >= 1 {
    events = @network.tick()
    @meter.record(events, @network.fabric.plan)
    now = @network.fabric.now
    if now % history.sample_ticks == 0 { @history.record(@network.senders, @network.rolls, now) }
    @spare -= 1
  }
}

pub fn World.ticks_since(self, tick: Tick) -> F32 { F32(@network.fabric.now - tick) + @spare }

// How much of a span has passed, from 0 to 1.
pub fn World.progress(self, span: Span) -> F32 {
  @ticks_since(span.since) / F32(span.until - span.since)
}
