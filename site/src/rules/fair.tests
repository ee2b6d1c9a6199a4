import ./samples { Pick }

fn numbered(capacities: [Size]) -> Map<CableId, Size> {
  var by_cable = Map<CableId, Size>()
  for cable, capacity in capacities { by_cable[cable] = capacity }
  by_cable
}

// Expects each stream's senders to have just this many quarters of a packet a second.
fn Shares.expect_quarters(self, quarters: [Int]) {
  expect @numerators.map(share => share * 4) == quarters.map(count => count * @denominator)
}

test "senders share a cable equally, however they're grouped" {
  streams = [Stream { senders: 10, route: [0] }, Stream { senders: 30, route: [0] }]
  share_out(streams, numbered([410])).expect_quarters([41, 41])
}

test "what a stream can't use goes to the others" {
  streams = [
    Stream { senders: 1, route: [0, 1] },
    Stream { senders: 1, route: [0] },
    Stream { senders: 2, route: [1] },
  ]
  share_out(streams, numbered([100, 30])).expect_quarters([40, 360, 40])
}

test "a stream with no route gets nothing" {
  streams = [Stream { senders: 5, route: [] }, Stream { senders: 5, route: [0] }]
  share_out(streams, numbered([50])).expect_quarters([0, 40])
  expect share_out([], numbered([50])).numerators.is_empty()
}

// The denominator is largest when each stream is stopped alone.
test "there's room for the fractions of eight towns that are far larger than any scene's" {
  streams = List.filled_by(8, k => Stream { senders: 1600, route: [k] })
  share_out(streams, numbered(List.filled(8, 400))).expect_quarters(List.filled(8, 1))
}

type SmallStream = Int where 1 <= it <= 9

// This is the usual definition of max-min fairness.
test "each stream is held back by a full cable, on which nobody gets more" (
  wanted: List<(SmallStream, List<Pick>)>,
  sizes: (u8, u8, u8, u8),
) {
  capacities: List<Size> = [sizes.0, sizes.1, sizes.2, sizes.3]
  streams = wanted.map(((senders, route)) => Stream { senders, route: route.map(id => Int(id)) })
  Shares { numerators, denominator } = share_out(streams, numbered(capacities))

  for k, stream in streams {
    expect stream.route.is_empty() or stream.route.any(cable => {
      var total: i128 = 0, largest: i128 = 0
      for j, other in streams {
        if not other.route.has(cable) { continue }
        total += other.senders * numerators[j]
        largest = max(largest, numerators[j])
      }

      total == capacities[cable] * denominator and largest == numerators[k]
    })
  }
}
