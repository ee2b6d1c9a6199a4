// The chart, which follows one sender.
import ../world { World }

// The sender that's being followed, with its own allowances and its town's, latest first.
pub data Followed {
  town: Size,
  seat: Int,
  allowance: Int,
  in_flight: Int,
  own: List<F64>,
  average: List<F64>,
}

pub fn follow(world: World, index: Size) -> Followed {
  sender = world.network.senders[index]
  seat = sender.seat else panic("that sender has gone")
  Followed {
    town: sender.town,
    seat: seat.number,
    allowance: sender.allowance,
    in_flight: sender.in_flight.size,
    own: world.history.of_sender(index, seat.since),
    average: world.history.of_town(sender.town),
  }
}
