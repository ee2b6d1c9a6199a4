// One sender, and the whole life of each packet that it makes. Its allowance is how many packets
// it may have in flight, which TCP calls the congestion window.
import ./inbox { Inbox }
import ./packet { Packet, Place, Tick }

pub const max_allowance = 64

pub type Allowance = Int where 1 <= it <= max_allowance

// The packets `at_home` have been turned away, and are waiting to go again. `credit` counts the
// deliveries since the allowance last changed.
pub type Sender {
  pub readonly town: Size,
  pub readonly allowance: Allowance = 1,
  pub readonly made: Int = 0,
  pub readonly at_home: List<Int> = [],
  pub readonly in_flight: List<Packet> = [],
  pub readonly delivered: Inbox,
  pub readonly halved_at: Tick? = none,
  credit: Int = 0,
}
  // Each packet that has been made is in exactly one place, and no other packet is anywhere.
  claim every number: Int {
    @at_home.count(other => other == number)
        + @in_flight.count(packet => packet.number == number)
        + Int(@delivered.has(number))
      == Int(0 <= number < @made)
  }
  claim @made == @at_home.size + @in_flight.size + @delivered.count
  claim @made >= 0

pub fn Sender.new(town: Size) -> Sender { Sender { town, delivered: Inbox() } }

// This is negative for a while after a halving, until enough packets have landed.
pub fn Sender.room(self) -> Int { @allowance - @in_flight.size }

// Sends a packet that came back, or else a new one. No other method adds to those in flight.
pub fn Sender.launch(edit self, place: Place, now: Tick) {
  proved require @room() > 0
  claim @in_flight.size == old @in_flight.size + 1
  claim @in_flight.size <= @allowance and @allowance == old @allowance

  var number = @made
  if @at_home.pop() is some(returned) { number = returned } else { @made += 1 }
  @in_flight.push(Packet { number, launched_at: now, place })
}

pub fn Sender.move(edit self, index: Size, place: Place) {
  require index < @in_flight.size
  claim @in_flight.size == old @in_flight.size and @allowance == old @allowance

  @in_flight[index].place = place
}

// Additive increase: a whole allowance of deliveries earns room for one more packet.
pub fn Sender.deliver(edit self, index: Size) {
  require index < @in_flight.size
  claim @delivered.has(old @in_flight[index].number)
  claim @in_flight.size == old @in_flight.size - 1
  claim if old @credit + 1 < old @allowance {
    @allowance == old @allowance and @credit == old @credit + 1
  } else {
    @allowance == min(old @allowance + 1, max_allowance) and @credit == 0
  }

  number = @in_flight[index].number

  // The packet is in flight, and it's only in one place, so it hasn't been delivered.
  prove @in_flight.count(packet => packet.number == number) >= 1
  @delivered.accept(number)
  _ = @in_flight.swap_remove(index)
  @credit += 1
  if @credit >= @allowance {
    @allowance = min(@allowance + 1, max_allowance)
    @credit = 0
  }
}

// Multiplicative decrease. A packet that left before the last halving is old news of the same
// overflow, so it doesn't halve the allowance again.
pub fn Sender.take_back(edit self, index: Size, now: Tick) {
  require index < @in_flight.size
  claim @at_home.has(old @in_flight[index].number)
  claim @in_flight.size == old @in_flight.size - 1
  claim if old @halved_at is some(then) and old @in_flight[index].launched_at < then {
    @allowance == old @allowance
  } else {
    @allowance == max(old @allowance / 2, 1)
  }

  packet = @in_flight.swap_remove(index)
  @at_home.push(packet.number)
  if @halved_at is some(then) and packet.launched_at < then { return }

  @allowance = max(@allowance / 2, 1)
  @credit = 0
  @halved_at = now
}
