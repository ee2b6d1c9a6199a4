// Max-min fair shares. They come from the routes and the capacities alone, and know nothing of
// packets or queues. Every sender's share rises at the same pace, like water, and stops when a
// cable on its route is full. Rates are in packets a minute, so that little is lost to rounding.
import ./packet { CableId }

// Some senders that all take the same route, which is empty if they have no way through.
pub data Stream { senders: Size, route: List<CableId> }

// What the streams ask of a cable, if each sender in stream `k` gets `shares[k]`.
pub spec fn load(streams: [Stream], shares: [Int], cable: CableId) -> Int {
  require shares.size == streams.size

  range_list(0, streams.size).sum(k => streams[k].senders_on(cable) * shares[k])
}

pub fn Stream.senders_on(self, cable: CableId) -> Size {
  if @route.has(cable) { @senders } else { 0 }
}

// The share of each sender, for each stream.
pub fn share_out(streams: [Stream], capacities: Map<CableId, Size>) -> List<Int> {
  claim result.size == streams.size
  claim every share in result { share >= 0 }
  claim every cable, capacity in capacities { load(streams, result, cable) <= capacity }

  var shares = List.filled(streams.size, 0)
  var is_rising = streams.map(stream => capacities.any((cable, _) => stream.senders_on(cable) > 0))
  while is_rising.has(true) {
    invariant shares.size == streams.size and is_rising.size == streams.size
    invariant every share in shares { share >= 0 }
    invariant every cable, capacity in capacities { load(streams, shares, cable) <= capacity }

    raised = List.filled_by(streams.size, k => shares[k] + Int(is_rising[k]))
    full = overloaded(streams, raised, capacities)
    if full.is_empty() { shares = raised }
    for k, stream in streams {
      if stream.route.any(cable => full.has(cable)) { is_rising[k] = false }
    }
  }

  shares
}

fn overloaded(streams: [Stream], shares: [Int], capacities: Map<CableId, Size>) -> List<CableId> {
  require shares.size == streams.size
  claim if result.is_empty() {
    every cable, capacity in capacities { load(streams, shares, cable) <= capacity }
  }

  var cables = List<CableId>()
  for cable, capacity in capacities {
    if add_up(streams, shares, cable) > capacity { cables.push(cable) }
  }

  cables
}

fn add_up(streams: [Stream], shares: [Int], cable: CableId) -> Int {
  require shares.size == streams.size
  claim result == load(streams, shares, cable)

  var total = 0
  for k, stream in streams { total += stream.senders_on(cable) * shares[k] }
  total
}
