// Which senders each town has. A sender keeps its index in the network's list for life, and each
// town has a roll, which gives the index of the sender in each of its seats.
import ./packet { Tick }
import ./sender { Seat, Sender }
import ./wiring { Town }

pub type Roll = List<Size>

// Gives each town as many senders as it's set to have.
pub fn fit(edit senders: List<Sender>, edit rolls: List<Roll>, towns: [Town], now: Tick) {
  rolls.grow_by(towns.size - rolls.size, [])
  for town, edit roll in rolls {
    while roll.size > towns[town].senders { senders[roll.remove(roll.size - 1)].leave() }
    while roll.size < towns[town].senders {
      roll.push(add(edit senders, town, Seat { number: roll.size, since: now }))
    }
  }
}

// Returns the new sender's index.
fn add(edit senders: List<Sender>, town: Size, seat: Seat) -> Size {
  if senders.find_where(sender => sender.town == town and sender.can_hand_over()) is some(index) {
    senders[index].hand_over(seat)
    return index
  }

  senders.push(Sender(town, seat: seat))
  senders.size - 1
}
