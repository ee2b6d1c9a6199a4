// A wiring, with the routes and the fair shares that follow from it. A plan can't be edited, so
// its shares can't go out of date.
import ./fair { Stream }
import ./packet { CableId }
import ./routes { Signposts }
import ./wiring { Wiring }

// Each list has an item for each town. A share is for one sender, in packets a minute.
pub type Plan {
  pub readonly wiring: Wiring,
  pub readonly signposts: List<Signposts>,
  pub readonly streams: List<Stream>,
  pub readonly shares: List<Int>,
}
  claim @shares.size == @streams.size and @streams.size == @wiring.towns.size
  claim every k, stream in @streams { stream.senders == @wiring.towns[k].senders }
  claim @signposts.size == @wiring.towns.size
  // Each route is a shortest way from its town to its receiver, and the signposts point along it.
  claim every k, town in @wiring.towns {
    routes.is_shortest(@streams[k].route, town.home, town.destination, @wiring)
      and @signposts[k].are_right(town.destination, @wiring)
      and @signposts[k].point_along(@streams[k].route, @wiring)
  }
  claim every share in @shares { share >= 0 }
  // The fair shares never add up to more than a cable can carry.
  claim every id, cable in @wiring.cables {
    fair.load(@streams, @shares, id) <= 60 * cable.capacity
  }

pub fn Plan.new(take wiring: Wiring) -> Plan {
  claim identical(result.wiring, wiring)

  signposts = wiring.towns.map(town => routes.signposts_to(town.destination, wiring))
  streams = List.filled_by(wiring.towns.size, k => {
    town = wiring.towns[k]
    Stream { senders: town.senders, route: signposts[k].follow(town, wiring) }
  })

  var capacities = Map<CableId, Size>()
  for id, cable in wiring.cables { capacities[id] = 60 * cable.capacity }

  shares = fair.share_out(streams, capacities)
  Plan { wiring, signposts, streams, shares }
}

// The fair share of a whole town, in packets a minute.
pub fn Plan.town_share(self, town: Size) -> Int { @shares[town] * @streams[town].senders }

// The same, in packets a second.
pub fn Plan.fair_rate(self, town: Size) -> F32 { F32(@town_share(town)) / 60 }
