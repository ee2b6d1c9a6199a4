// Max-min fair shares. They come from the routes and the capacities alone, and know nothing of
// packets or queues. Every sender's share rises at the same pace, like water, and stops when a
// cable on its route is full. The shares are fractions, and nothing is rounded.
import ./packet { CableId }

part proofs/fair

// Some senders that all take the same route, which is empty if they have no way through.
pub data Stream { senders: Size, route: List<CableId> }

// Each sender in stream `k` gets `numerators[k] / denominator` packets a second.
pub data Shares { numerators: List<i128>, denominator: i128 }

// What the streams ask of a cable, if each sender in stream `k` gets `shares[k]`.
pub spec fn load(streams: [Stream], shares: [i128], cable: CableId) -> Int {
  require shares.size == streams.size

  range_list(0, streams.size).sum(k => streams[k].senders_on(cable) * shares[k])
}

pub fn Stream.senders_on(self, cable: CableId) -> Size {
  claim if any id in @route { id == cable } { result == @senders } else { result == 0 }

  if @route.has(cable) { @senders } else { 0 }
}

// A stream's bottleneck is a cable that's exactly full, and on which nobody gets more than it does.
pub spec fn is_bottleneck(
  cable: CableId,
  capacity: Int,
  k: Int,
  streams: [Stream],
  shares: Shares,
) -> Bool {
  require shares.numerators.size == streams.size and 0 <= k < streams.size

  streams[k].senders_on(cable) > 0
    and load(streams, shares.numerators, cable) == capacity * shares.denominator
    and every j, other in streams {
      other.senders_on(cable) == 0 or shares.numerators[j] <= shares.numerators[k]
    }
}

pub spec fn everyone(streams: [Stream]) -> Int {
  range_list(0, streams.size).sum(k => streams[k].senders)
}

// The share of each sender, for each stream. Capacities are in packets a second.
pub fn share_out(streams: [Stream], capacities: Map<CableId, Size>) -> Shares {
  claim result.numerators.size == streams.size and result.denominator > 0
  claim every share in result.numerators { share >= 0 }
  claim every cable, capacity in capacities {
    load(streams, result.numerators, cable) <= capacity * result.denominator
  }

  // Nobody is held back without need, which is what makes the shares max-min fair.
  claim every k, stream in streams {
    if stream.uses_any(capacities) {
      any cable, capacity in capacities { is_bottleneck(cable, capacity, k, streams, result) }
    } else {
      result.numerators[k] == 0
    }
  }

  var shares = Shares { numerators: List.filled(streams.size, 0), denominator: 1 }
  var is_rising = streams.map(stream => stream.uses_any(capacities))
  var stopped_by: List<CableId> = List.filled(streams.size, 0)
  loop {
    invariant shares.numerators.size == streams.size
      and is_rising.size == streams.size
      and stopped_by.size == streams.size
      and shares.denominator > 0
    invariant every k, share in shares.numerators {
      share >= 0 and (not is_rising[k] or every other in shares.numerators { other <= share })
    }

    invariant every k in 0..streams.size {
      streams[k].uses_any(capacities) or (shares.numerators[k] == 0 and not is_rising[k])
    }

    // The shares fit after every round, since they only rise until the first cable is full.
    invariant every cable, capacity in capacities {
      load(streams, shares.numerators, cable) <= capacity * shares.denominator
    }

    // The cable that stopped a stream stopped all of its others too, so it stays a bottleneck.
    invariant every k in 0..streams.size {
      if not is_rising[k] and streams[k].uses_any(capacities) {
        capacities.get(stopped_by[k]) is some(capacity)
          and is_bottleneck(stopped_by[k], capacity, k, streams, shares)
          and every j in 0..streams.size {
            streams[j].senders_on(stopped_by[k]) == 0 or not is_rising[j]
          }
      }
    }

    room = first_to_fill(streams, shares, is_rising, capacities) else break
    raised = raise(streams, shares, is_rising, room)
    prove every cable, capacity in capacities {
      spare_on(cable, capacity, streams, raised)
        == spare_on(cable, capacity, streams, shares) * room.crowd
          - room.spare * crowd_on(cable, streams, is_rising)
    }

    // A cable that was full has nobody rising on it, so it stays full.
    prove every k, cable in stopped_by {
      is_rising[k]
        or not streams[k].uses_any(capacities)
        or crowd_on(cable, streams, is_rising) == 0
    }

    shares = raised
    stopped_by =
      List.filled_by(streams.size, k => if is_rising[k] { room.cable } else { stopped_by[k] })
    is_rising =
      List.filled_by(streams.size, k => is_rising[k] and streams[k].senders_on(room.cable) == 0)
  }

  shares
}

fn Stream.uses_any(self, capacities: Map<CableId, Size>) -> Bool {
  capacities.any((cable, _) => @senders_on(cable) > 0)
}

// What a cable has to spare, over the shares' denominator, and how many senders are rising on it.
data Room { cable: CableId, spare: i128, crowd: Int }

spec fn spare_on(cable: CableId, capacity: Int, streams: [Stream], shares: Shares) -> Int {
  require shares.numerators.size == streams.size

  capacity * shares.denominator - load(streams, shares.numerators, cable)
}

spec fn crowd_on(cable: CableId, streams: [Stream], is_rising: [Bool]) -> Int {
  require is_rising.size == streams.size

  range_list(0, streams.size).sum(k => if is_rising[k] { streams[k].senders_on(cable) } else { 0 })
}

// The cable that has the least to spare for each of its rising senders, if any are rising.
fn first_to_fill(
  streams: [Stream],
  shares: Shares,
  is_rising: [Bool],
  capacities: Map<CableId, Size>,
) -> Room? {
  proved require shares.numerators.size == streams.size and is_rising.size == streams.size
  proved require every cable, capacity in capacities {
    spare_on(cable, capacity, streams, shares) >= 0
  }

  claim if result is some(room) {
    room.is_first(streams, shares, is_rising, capacities)
  } else {
    every k, stream in streams { not (is_rising[k] and stream.uses_any(capacities)) }
  }

  var first: Room? = none
  for cable, capacity in capacities {
    invariant if first is some(room) { room.is_measured(streams, shares, is_rising, capacities) }
    invariant every other, its_capacity in capacities {
      _rest.has(other)
        or if first is some(room) {
          room.spare * crowd_on(other, streams, is_rising)
            <= spare_on(other, its_capacity, streams, shares) * room.crowd
        } else {
          crowd_on(other, streams, is_rising) == 0
        }
    }

    spare = capacity * shares.denominator - add_up(streams, shares.numerators, cable)
    crowd = count_rising(streams, is_rising, cable)
    if crowd == 0 { continue }
    if first is some(least) and least.spare * crowd <= spare * least.crowd { continue }
    first = Room { cable, spare, crowd }
  }

  first
}

spec fn Room.is_measured(
  self,
  streams: [Stream],
  shares: Shares,
  is_rising: [Bool],
  capacities: Map<CableId, Size>,
) -> Bool {
  require shares.numerators.size == streams.size and is_rising.size == streams.size

  capacities.get(@cable) is some(capacity)
    and 0 <= @spare == spare_on(@cable, capacity, streams, shares)
    and 0 < @crowd == crowd_on(@cable, streams, is_rising)
}

spec fn Room.is_first(
  self,
  streams: [Stream],
  shares: Shares,
  is_rising: [Bool],
  capacities: Map<CableId, Size>,
) -> Bool {
  require shares.numerators.size == streams.size and is_rising.size == streams.size

  @is_measured(streams, shares, is_rising, capacities) and every cable, capacity in capacities {
    @spare * crowd_on(cable, streams, is_rising)
      <= spare_on(cable, capacity, streams, shares) * @crowd
  }
}

// Splits a cable's room among its crowd, and gives every other rising sender as much. That crowd
// then stops, so the denominator is no more than the product of the streams' sizes, if each is 2 or
// more.
fn raise(streams: [Stream], shares: Shares, is_rising: [Bool], room: Room) -> Shares {
  proved require shares.numerators.size == streams.size and is_rising.size == streams.size
  proved require room.crowd > 0 and room.spare >= 0
  claim result.numerators.size == streams.size
    and result.denominator == shares.denominator * room.crowd
  claim every k, share in shares.numerators {
    result.numerators[k] == share * room.crowd + if is_rising[k] { room.spare } else { 0 }
  }

  claim every cable: CableId {
    load(streams, result.numerators, cable)
      == load(streams, shares.numerators, cable) * room.crowd
        + room.spare * crowd_on(cable, streams, is_rising)
  } by {
    load_rises(streams, shares.numerators, result.numerators, is_rising, room, cable, streams.size)
  }

  Shares {
    numerators: List.filled_by(
      streams.size,
      k => shares.numerators[k] * room.crowd + if is_rising[k] { room.spare } else { 0 },
    ),
    denominator: shares.denominator * room.crowd,
  }
}

fn count_rising(streams: [Stream], is_rising: [Bool], cable: CableId) -> Int {
  require is_rising.size == streams.size
  claim result == crowd_on(cable, streams, is_rising)

  var total = 0
  for k, stream in streams {
    if is_rising[k] { total += stream.senders_on(cable) }
  }

  total
}

fn add_up(streams: [Stream], shares: [i128], cable: CableId) -> i128 {
  require shares.size == streams.size
  claim result == load(streams, shares, cable)

  var total: i128 = 0
  for k, stream in streams { total += stream.senders_on(cable) * shares[k] }
  total
}

// A stream gets as much of its bottleneck as it would if every sender shared that equally.
pub proof fn is_due_an_even_split(k: Int, streams: [Stream], shares: Shares) {
  require shares.numerators.size == streams.size and 0 <= k < streams.size
  require shares.numerators[k] >= 0
  claim every cable: CableId {
    every capacity: Int {
      if is_bottleneck(cable, capacity, k, streams, shares) {
        shares.numerators[k] * everyone(streams) >= capacity * shares.denominator
      }
    }
  } by {
    load_is_bounded(streams, shares.numerators, cable, shares.numerators[k], streams.size)
  }
}
