fn numbered(capacities: [Size]) -> Map<CableId, Size> {
  var by_cable = Map<CableId, Size>()
  for cable, capacity in capacities { by_cable[cable] = capacity }
  by_cable
}

test "senders share a cable equally, however they're grouped" {
  streams = [Stream { senders: 10, route: [0] }, Stream { senders: 30, route: [0] }]
  expect share_out(streams, numbered([410])) == [10, 10]
}

test "what a stream can't use goes to the others" {
  streams = [
    Stream { senders: 1, route: [0, 1] },
    Stream { senders: 1, route: [0] },
    Stream { senders: 2, route: [1] },
  ]
  expect share_out(streams, numbered([100, 30])) == [10, 90, 10]
}

test "a stream with no route gets nothing" {
  streams = [Stream { senders: 5, route: [] }, Stream { senders: 5, route: [0] }]
  expect share_out(streams, numbered([50])) == [0, 10]
  expect share_out([], numbered([50])).is_empty()
}

type OneOfFour = Int where 0 <= it < 4
type Few = Int where 1 <= it <= 9

// This is the usual definition of max-min fairness, apart from the rounding.
test "each stream is held back by a full cable, on which nobody gets more" (
  wanted: List<(Few, List<OneOfFour>)>,
  sizes: (u8, u8, u8, u8),
) {
  capacities: List<Size> = [sizes.0, sizes.1, sizes.2, sizes.3]
  streams = wanted.map(((senders, route)) => Stream { senders, route: route.map(id => Int(id)) })
  shares = share_out(streams, numbered(capacities))

  for k, stream in streams {
    expect stream.route.is_empty() or stream.route.any(cable => {
      var if_raised = 0, largest = 0
      for j, other in streams {
        if not other.route.has(cable) { continue }
        if_raised += other.senders * (shares[j] + 1)
        largest = max(largest, shares[j])
      }

      if_raised > capacities[cable] and largest == shares[k]
    })
  }
}
