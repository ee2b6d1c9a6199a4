// One sender, and the whole life of each packet that it makes. Its allowance is how many packets
// it may have in flight, which TCP calls the congestion window.
import ./inbox { Inbox }
import ./packet { Packet, Place, Tick }

pub const max_allowance = 64

pub type Allowance = Int where 1 <= it <= max_allowance

// A sender's place in its town, numbered from 0, and the tick at which it was added.
pub data Seat { number: Size, since: Tick }

// The packets `at_home` have been turned away, and are waiting to go again. `credit` counts the
// deliveries since the allowance last changed. A sender that has gone has no seat.
pub type Sender {
  pub readonly town: Size,
  pub readonly seat: Seat?,
  pub readonly allowance: Allowance = 1,
  pub readonly made: Int = 0,
  pub readonly at_home: List<Int> = [],
  pub readonly in_flight: List<Packet> = [],
  pub readonly delivered: Inbox,
  pub readonly halved_at: Tick? = none,
  credit: Int = 0,
}
  // Each packet that has been made is in exactly one place, and no other packet is anywhere.
  claim every number: Int {
    @at_home.count(other => other == number)
        + @in_flight.count(packet => packet.number == number)
        + Int(@delivered.has(number))
      == Int(0 <= number < @made)
  }
  claim @made == @at_home.size + @in_flight.size + @delivered.count
  claim @made >= 0
  claim 0 <= @credit < @allowance
  claim every method { @remembers(old self) }
  // No method adds to those in flight beyond the allowance.
  claim every method { @in_flight.size <= max(old @in_flight.size, @allowance) }
  // One that has gone makes no more packets.
  claim every method { old @seat is not none or @made == old @made }

// It's the same sender later on, and has forgotten no packet that it made and no delivery.
pub spec fn Sender.remembers(self, earlier: Sender) -> Bool {
  @town == earlier.town and @made >= earlier.made and every number: Int {
    if earlier.delivered.has(number) { @delivered.has(number) }
  }
}

// It has neither gone nor been added since, and if it had gone, it has made no more packets.
pub spec fn Sender.keeps_seat_of(self, earlier: Sender) -> Bool {
  @seat == earlier.seat and (@seat is not none or @made == earlier.made)
}

// These are all that the next rise and the next halving depend on.
pub spec fn Sender.has_pace_of(self, other: Sender) -> Bool {
  @allowance == other.allowance and @credit == other.credit and @halved_at == other.halved_at
}

// It has made the same packets, and has the same ones at home and delivered.
pub spec fn Sender.has_packets_of(self, other: Sender) -> Bool {
  @town == other.town
    and @made == other.made
    and @at_home == other.at_home
    and identical(@delivered, other.delivered)
}

// Nothing differs, apart from what's in flight.
pub spec fn Sender.has_books_of(self, other: Sender) -> Bool {
  @seat == other.seat and @has_pace_of(other) and @has_packets_of(other)
}

// Nothing has yet set its pace.
pub spec fn Sender.is_new(self) -> Bool { @allowance == 1 and @credit == 0 and @halved_at is none }

pub spec fn Sender.has_no_packets(self) -> Bool { @made == 0 and @in_flight.is_empty() }

pub fn Sender.new(town: Size, seat: Seat = Seat { number: 0, since: 0 }) -> Sender {
  claim result.town == town and result.seat == seat and result.is_new() and result.has_no_packets()

  Sender { town, seat, delivered: Inbox() }
}

pub fn Sender.has_gone(self) -> Bool { @seat is none }

// No packet may vanish, so a sender that goes still sees through those that it has made.
pub fn Sender.leave(edit self) {
  claim identical(self, Sender { ..old self, seat: none })

  @seat = none
}

// A new sender, in this seat, takes over the books of one that has gone, with any packets that are
// at home or in flight. So the ledger forgets nothing, and those that have gone don't pile up.
pub fn Sender.take_over(edit self, seat: Seat) {
  proved require @has_gone()
  claim @seat == seat and @is_new() and @has_packets_of(old self) and @in_flight == old @in_flight

  (@seat, @allowance, @credit, @halved_at) = (seat, 1, 0, none)
}

// This is negative for a while after a halving, until enough packets have landed.
pub fn Sender.room(self) -> Int { @allowance - @in_flight.size }

pub fn Sender.can_launch(self) -> Bool { @room() > 0 and not (@has_gone() and @at_home.is_empty()) }

// Sends a packet that came back, or else a new one. No other method adds to those in flight.
pub fn Sender.launch(edit self, place: Place, now: Tick) {
  proved require @can_launch()
  spec sent = Packet { number: (old @at_home).last() else old @made, launched_at: now, place }
  claim @in_flight == old @in_flight + [sent] and @in_flight.size <= @allowance
  claim @has_pace_of(old self) and identical(@delivered, old @delivered)
  claim @keeps_seat_of(old self)

  var number = @made
  if @at_home.pop() is some(returned) { number = returned } else { @made += 1 }
  @in_flight.push(Packet { number, launched_at: now, place })
}

pub fn Sender.move(edit self, index: Size, place: Place) {
  require index < @in_flight.size
  claim @has_books_of(old self) and @in_flight.size == old @in_flight.size
  claim every k, packet in old @in_flight {
    @in_flight[k] == if k == index { Packet { ..packet, place } } else { packet }
  }

  @in_flight[index].place = place
}

// Additive increase: a whole allowance of deliveries earns room for one more packet.
pub fn Sender.deliver(edit self, index: Size) {
  require index < @in_flight.size
  claim every other: Int {
    @delivered.has(other) == (other == old @in_flight[index].number or (old @delivered).has(other))
  }

  claim is_without(@in_flight, old @in_flight, index)
  claim @at_home == old @at_home and @halved_at == old @halved_at
  claim if old @credit + 1 < old @allowance {
    @allowance == old @allowance and @credit == old @credit + 1
  } else {
    @allowance == min(old @allowance + 1, max_allowance) and @credit == 0
  }

  number = @in_flight[index].number

  // The packet is in flight, and it's only in one place, so it hasn't been delivered.
  prove @in_flight.count(packet => packet.number == number) >= 1
  @delivered.accept(number)
  _ = @in_flight.swap_remove(index)
  @credit += 1
  if @credit >= @allowance {
    @allowance = min(@allowance + 1, max_allowance)
    @credit = 0
  }
}

// Multiplicative decrease. A packet that left before the last halving is old news of the same
// overflow, so it doesn't halve the allowance again.
pub fn Sender.take_back(edit self, index: Size, now: Tick) {
  require index < @in_flight.size
  claim @at_home == old @at_home + [old @in_flight[index].number]
  claim is_without(@in_flight, old @in_flight, index) and identical(@delivered, old @delivered)
  claim if old @halved_at is some(then) and old @in_flight[index].launched_at < then {
    @has_pace_of(old self)
  } else {
    @allowance == max(old @allowance / 2, 1) and @credit == 0 and @halved_at == now
  }

  packet = @in_flight.swap_remove(index)
  @at_home.push(packet.number)
  if @halved_at is some(then) and packet.launched_at < then { return }

  @allowance = max(@allowance / 2, 1)
  @credit = 0
  @halved_at = now
}

// One packet has gone, and the last has taken its place in the list.
pub spec fn is_without(now: [Packet], before: [Packet], index: Int) -> Bool {
  now.size == before.size - 1 and every k, packet in now {
    packet == before[if k == index { now.size } else { k }]
  }
}
