// A wiring, with the routes and the fair shares that follow from it. A plan can't be edited, so
// its shares can't go out of date.
import ./fair { Shares, Stream }
import ./packet { CableId }
import ./routes { Signposts }
import ./wiring { Wiring, min_capacity }

// Each list has an item for each town. A share is for one sender.
pub type Plan {
  pub readonly wiring: Wiring,
  pub readonly signposts: List<Signposts>,
  pub readonly streams: List<Stream>,
  pub readonly shares: Shares,
}
  claim @shares.numerators.size == @streams.size and @streams.size == @wiring.towns.size
  claim every k, stream in @streams { stream.senders == @wiring.towns[k].senders }
  claim @signposts.size == @wiring.towns.size
  // Each route is a shortest way from its town to its receiver, and the signposts point along it.
  claim every k, town in @wiring.towns {
    routes.is_shortest(@streams[k].route, town.home, town.destination, @wiring)
      and @signposts[k].are_right(town.destination, @wiring)
      and @signposts[k].point_along(@streams[k].route, @wiring)
  }
  claim @shares.denominator > 0 and every share in @shares.numerators { share >= 0 }
  // The fair shares never add up to more than a cable can carry.
  claim every id, cable in @wiring.cables {
    fair.load(@streams, @shares.numerators, id) <= cable.capacity * @shares.denominator
  }
  // They're max-min fair: each town that has a route is held back by one of its cables.
  claim every k, stream in @streams {
    if stream.route.is_empty() {
      @shares.numerators[k] == 0
    } else {
      any id, cable in @wiring.cables {
        fair.is_bottleneck(id, cable.capacity, k, @streams, @shares)
      }
    }
  }
  // So nobody is starved. Each is due as much as if everyone shared the narrowest cable there can
  // be.
  claim every k, stream in @streams {
    if not stream.route.is_empty() {
      @shares.numerators[k] * fair.everyone(@streams) >= min_capacity * @shares.denominator
    }
  }

pub fn Plan.new(take wiring: Wiring) -> Plan {
  claim identical(result.wiring, wiring)

  signposts = wiring.towns.map(town => routes.signposts_to(town.destination, wiring))
  streams = List.filled_by(wiring.towns.size, k => {
    town = wiring.towns[k]
    Stream { senders: town.senders, route: signposts[k].follow(town, wiring) }
  })

  capacities = capacities_of(wiring)
  shares = fair.share_out(streams, capacities)
  prove every k, stream in streams {
    if not stream.route.is_empty() {
      any id, cable in wiring.cables { fair.is_bottleneck(id, cable.capacity, k, streams, shares) }
    }
  }

  prove every k in 0..streams.size {
    if not streams[k].route.is_empty() {
      shares.numerators[k] * fair.everyone(streams) >= min_capacity * shares.denominator
    }
  } by {
    fair.is_due_an_even_split(k, streams, shares)
  }

  Plan { wiring, signposts, streams, shares }
}

fn capacities_of(wiring: Wiring) -> Map<CableId, Size> {
  claim every id, cable in wiring.cables { result.get(id) == cable.capacity }
  claim every id, capacity in result {
    wiring.cables.get(id) is some(cable) and capacity == cable.capacity
  }

  var capacities = Map<CableId, Size>()
  for id, cable in wiring.cables { capacities[id] = cable.capacity }
  capacities
}

// The fair share of a whole town, over the shares' denominator.
pub fn Plan.town_share(self, town: Size) -> i128 {
  @shares.numerators[town] * @streams[town].senders
}

// The same, in packets a second.
pub fn Plan.fair_rate(self, town: Size) -> F32 {
  F32(F64(@town_share(town)) / F64(@shares.denominator))
}
