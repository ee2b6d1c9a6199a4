// Which senders each town has. A sender keeps its index in the network's list for life, and each
// town has a roll, which gives the index of the sender in each of its seats.
import ./packet { Tick }
import ./sender { Seat, Sender }
import ./wiring { Town, max_senders }

part proofs/seating

pub type Roll = List<Size>

// Each seat on a roll has its own sender, and any sender that's on no roll has gone.
pub spec fn are_seated(senders: [Sender], rolls: [Roll]) -> Bool {
  (every town, roll in rolls {
    every number, index in roll {
      index < senders.size
        and senders[index].town == town
        and senders[index].seat is some(seat)
        and seat.number == number
    }
  })
    and every index, sender in senders {
      sender.town < rolls.size
        and if sender.seat is some(seat) {
          seat.number < rolls[sender.town].size and rolls[sender.town][seat.number] == index
        }
    }
}

// No town has more senders than it could be set to have, counting those that have gone.
pub spec fn are_few(senders: [Sender]) -> Bool {
  every town: Size { senders.count(sender => sender.town == town) <= max_senders }
}

pub spec fn is_just_added(sender: Sender, now: Tick) -> Bool {
  sender.is_new() and sender.seat is some(seat) and seat.since == now
}

// Once its town has this size, a sender has gone just if its number is too high, and otherwise has
// the seat and the pace that it had. If it had gone before, a new one may have taken over.
pub spec fn is_reseated(before: Sender, after: Sender, size: Int, now: Tick) -> Bool {
  match before.seat {
    some(seat) => after.has_pace_of(before)
      and after.seat == if seat.number < size { before.seat } else { none }
    none => is_just_added(after, now) or (after.has_gone() and after.has_pace_of(before))
  }
}

// No packet has been made, moved or forgotten, and any sender that's past the end is new.
spec fn have_same_packets(before: [Sender], after: [Sender], now: Tick) -> Bool {
  after.size >= before.size and every k, sender in after {
    if k < before.size {
      sender.has_packets_of(before[k]) and sender.in_flight == before[k].in_flight
    } else {
      is_just_added(sender, now) and sender.has_no_packets()
    }
  }
}

// Gives each town as many senders as it's set to have.
pub fn fit(edit senders: List<Sender>, edit rolls: List<Roll>, towns: [Town], now: Tick) {
  proved require rolls.size <= towns.size and are_seated(senders, rolls) and are_few(senders)
  claim are_seated(senders, rolls)
    and are_few(senders)
    and have_same_packets(old senders, senders, now)
  claim rolls.size == towns.size and every k, town in towns { rolls[k].size == town.senders }
  claim every k, was in old senders { is_reseated(was, senders[k], towns[was.town].senders, now) }

  rolls.grow_by(towns.size - rolls.size, [])
  for town in 0..towns.size {
    invariant every k, sender in senders { k < old senders.size or sender.town < town }
    invariant every k, was in old senders {
      if was.town < town {
        is_reseated(was, senders[k], towns[was.town].senders, now)
      } else {
        identical(senders[k], was)
      }
    }

    if rolls[town].size > towns[town].senders {
      shrink(edit senders, edit rolls, town, towns[town].senders, now)
    } else {
      grow(edit senders, edit rolls, town, towns[town].senders, now)
    }
  }
}

// One town's roll has changed its size, and no other town's senders have been touched.
spec fn is_town_resized(
  town: Size,
  before: [Sender],
  after: [Sender],
  earlier: [Roll],
  rolls: [Roll],
  now: Tick,
) -> Bool {
  town < rolls.size
    and rolls.size == earlier.size
    and (every k, roll in rolls { k == town or roll == earlier[k] })
    and are_seated(after, rolls)
    and are_few(after)
    and have_same_packets(before, after, now)
    and every k, sender in after {
      if sender.town == town {
        k >= before.size or is_reseated(before[k], sender, rolls[town].size, now)
      } else {
        k < before.size and identical(sender, before[k])
      }
    }
}

fn shrink(edit senders: List<Sender>, edit rolls: List<Roll>, town: Size, size: Size, now: Tick) {
  proved require town < rolls.size and size <= rolls[town].size and are_seated(senders, rolls)
  proved require are_few(senders)
  claim is_town_resized(town, old senders, senders, old rolls, rolls, now)
    and rolls[town].size == size

  while rolls[town].size > size { senders[rolls[town].remove(rolls[town].size - 1)].leave() }
}

fn grow(edit senders: List<Sender>, edit rolls: List<Roll>, town: Size, size: Size, now: Tick) {
  proved require town < rolls.size and size >= rolls[town].size and are_seated(senders, rolls)
  proved require size <= max_senders and are_few(senders)
  claim is_town_resized(town, old senders, senders, old rolls, rolls, now)
    and rolls[town].size == size

  while rolls[town].size < size {
    proof seated_below(senders, rolls, town, rolls[town].size)
    index = add(edit senders, town, Seat { number: rolls[town].size, since: now })
    rolls[town].push(index)
  }
}

// Returns the new sender's index. The list only grows when none of the town's senders has gone.
fn add(edit senders: List<Sender>, town: Size, seat: Seat) -> Size {
  if least_busy_gone(senders, town) is some(index) {
    senders[index].take_over(seat)
    return index
  }

  senders.push(Sender(town, seat: seat))
  senders.size - 1
}

// Of a town's senders that have gone, the first that has the fewest packets in flight.
fn least_busy_gone(senders: [Sender], town: Size) -> Size? {
  claim match result {
    some(index) =>
      index < senders.size and senders[index].town == town and senders[index].has_gone()
    none => every sender in senders { sender.town != town or not sender.has_gone() }
  }

  List
    .filled_by(senders.size, index => index)
    .filter(index => senders[index].town == town and senders[index].has_gone())
    .min_by(index => senders[index].in_flight.size)
}
