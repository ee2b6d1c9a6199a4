// Max-min fair shares. They come from the routes and the capacities alone, and know nothing of
// packets or queues. Every sender's share rises at the same pace, like water, and stops when a
// cable on its route is full. Rates are in packets a minute, so that little is lost to rounding.
import ./packet { CableId }

// Some senders that all take the same route, which is empty if they have no way through.
pub data Stream { senders: Size, route: List<CableId> }

// What the streams ask of a cable, if each sender in stream `k` gets `shares[k]`.
pub spec fn load(streams: [Stream], shares: [Int], cable: CableId) -> Int {
  require shares.size == streams.size

  range_list(0, streams.size).sum(k => streams[k].senders_on(cable) * shares[k])
}

pub fn Stream.senders_on(self, cable: CableId) -> Size {
  claim if any id in @route { id == cable } { result == @senders } else { result == 0 }

  if @route.has(cable) { @senders } else { 0 }
}

// A stream's bottleneck is a cable that's exactly full, and on which nobody gets more than it does.
pub spec fn is_bottleneck(
  cable: CableId,
  capacity: Int,
  k: Int,
  streams: [Stream],
  shares: [Int],
) -> Bool {
  require shares.size == streams.size and 0 <= k < streams.size

  streams[k].senders_on(cable) > 0
    and load(streams, shares, cable) == capacity
    and every j, other in streams { other.senders_on(cable) == 0 or shares[j] <= shares[k] }
}

spec fn crowd(streams: [Stream], cable: CableId) -> Int {
  range_list(0, streams.size).sum(k => streams[k].senders_on(cable))
}

pub spec fn everyone(streams: [Stream]) -> Int {
  range_list(0, streams.size).sum(k => streams[k].senders)
}

// The share of each sender, for each stream.
pub fn share_out(streams: [Stream], capacities: Map<CableId, Size>) -> List<Int> {
  claim result.size == streams.size
  claim every share in result { share >= 0 }
  claim every cable, capacity in capacities { load(streams, result, cable) <= capacity }

  // Nobody is held back without need, which is what makes the shares max-min fair.
  claim every k, stream in streams {
    if stream.uses_any(capacities) {
      any cable, capacity in capacities { is_bottleneck(cable, capacity, k, streams, result) }
    } else {
      result[k] == 0
    }
  }

  var shares = List.filled(streams.size, 0), level = 0
  var is_rising = streams.map(stream => stream.uses_any(capacities))
  var stopped_by: List<CableId> = List.filled(streams.size, 0)
  while is_rising.has(true) {
    invariant shares.size == streams.size
      and is_rising.size == streams.size
      and stopped_by.size == streams.size
    invariant every k in 0..streams.size {
      0 <= shares[k] <= level and (shares[k] == level or not is_rising[k])
    }

    invariant every k in 0..streams.size {
      streams[k].uses_any(capacities) or (shares[k] == 0 and not is_rising[k])
    }

    // The shares fit after every round, since a rise is only kept if it overloads nothing.
    invariant every cable, capacity in capacities { load(streams, shares, cable) <= capacity }

    // The cable that stopped a stream stopped all of its others too, so it stays a bottleneck.
    invariant every k in 0..streams.size {
      if not is_rising[k] and streams[k].uses_any(capacities) {
        capacities.get(stopped_by[k]) is some(capacity)
          and is_bottleneck(stopped_by[k], capacity, k, streams, shares)
          and every j in 0..streams.size {
            streams[j].senders_on(stopped_by[k]) == 0 or not is_rising[j]
          }
      }
    }

    raised = List.filled_by(streams.size, k => shares[k] + Int(is_rising[k]))
    prove every cable, _ in capacities {
      load(streams, shares, cable)
        <= load(streams, raised, cable)
        <= load(streams, shares, cable) + crowd(streams, cable)
    } by {
      raising_adds_little(streams, shares, raised, cable, streams.size)
    }

    if first_overloaded(streams, raised, capacities) is some(full) {
      stopped_by =
        List.filled_by(streams.size, k => if is_rising[k] { full } else { stopped_by[k] })
      is_rising =
        List.filled_by(streams.size, k => is_rising[k] and streams[k].senders_on(full) == 0)
    } else {
      shares = raised
      level += 1
    }
  }

  shares
}

fn Stream.uses_any(self, capacities: Map<CableId, Size>) -> Bool {
  capacities.any((cable, _) => @senders_on(cable) > 0)
}

proof fn raising_adds_little(
  streams: [Stream],
  shares: [Int],
  raised: [Int],
  cable: CableId,
  count: Int,
) {
  require shares.size == streams.size and raised.size == streams.size and 0 <= count <= streams.size
  require every k in 0..streams.size { raised[k] == shares[k] or raised[k] == shares[k] + 1 }

  spec before = range_list(0, count).sum(k => streams[k].senders_on(cable) * shares[k])
  spec after = range_list(0, count).sum(k => streams[k].senders_on(cable) * raised[k])
  claim before <= after <= before + range_list(0, count).sum(k => streams[k].senders_on(cable))

  if count > 0 {
    raising_adds_little(streams, shares, raised, cable, count - 1)
  }
}

fn first_overloaded(streams: [Stream], shares: [Int], capacities: Map<CableId, Size>) -> CableId? {
  require shares.size == streams.size
  claim if result is some(full) {
    capacities.get(full) is some(capacity) and load(streams, shares, full) > capacity
  } else {
    every cable, capacity in capacities { load(streams, shares, cable) <= capacity }
  }

  for cable, capacity in capacities {
    if add_up(streams, shares, cable) > capacity { return cable }
  }

  none
}

fn add_up(streams: [Stream], shares: [Int], cable: CableId) -> Int {
  require shares.size == streams.size
  claim result == load(streams, shares, cable)

  var total = 0
  for k, stream in streams { total += stream.senders_on(cable) * shares[k] }
  total
}

// A stream gets as much of its bottleneck as it would if every sender shared that equally.
pub proof fn is_due_an_even_split(k: Int, streams: [Stream], shares: [Int]) {
  require shares.size == streams.size and 0 <= k < streams.size and shares[k] >= 0
  claim every cable: CableId {
    every capacity: Int {
      if is_bottleneck(cable, capacity, k, streams, shares) {
        (shares[k] + 1) * everyone(streams) > capacity
      }
    }
  } by {
    load_is_bounded(streams, shares, cable, shares[k], streams.size)
  }
}

proof fn load_is_bounded(streams: [Stream], shares: [Int], cable: CableId, most: Int, count: Int) {
  require shares.size == streams.size and 0 <= count <= streams.size and most >= 0
  claim if every j, other in streams { other.senders_on(cable) == 0 or shares[j] <= most } {
    range_list(0, count).sum(k => streams[k].senders_on(cable) * shares[k])
        + range_list(0, count).sum(k => streams[k].senders_on(cable))
      <= (most + 1) * range_list(0, count).sum(k => streams[k].senders)
  }

  if count > 0 { load_is_bounded(streams, shares, cable, most, count - 1) }
}
