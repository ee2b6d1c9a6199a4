// Every packet takes the shortest way to where it's going, however crowded that is.
import ./packet { CableId }
import ./wiring { JunctionId, Town, Wiring }

// ## What a shortest way is

// These cables lead from one junction to another, each starting where the last one ended.
pub spec fn is_way(way: [CableId], from: JunctionId, to: JunctionId, wiring: Wiring) -> Bool {
  first = way.first() else return from == to
  wiring.cables.get(first) is some(cable)
    and cable.from == from
    and is_way(way[1..], cable.to, to, wiring)
}

pub spec fn ticks_by(way: [CableId], wiring: Wiring) -> Int { way.sum(id => wiring.length_of(id)) }

// The route is a way there, and no way takes fewer ticks. If there's no way at all, it's empty.
pub spec fn is_shortest(
  route: [CableId],
  from: JunctionId,
  to: JunctionId,
  wiring: Wiring,
) -> Bool {
  (route.is_empty() or is_way(route, from, to, wiring)) and every way: List<CableId> {
    if is_way(way, from, to, wiring) {
      is_way(route, from, to, wiring) and ticks_by(route, wiring) <= ticks_by(way, wiring)
    }
  }
}

// ## Finding one

// For one destination, the cable to take from each junction, and how long the rest of the way is.
// There's no cable at the destination itself, and neither at a junction that can't reach it.
pub data Signposts { cables: List<CableId?>, ticks_left: List<Int?> }

// Each signpost points along a cable that gets nearer by at least its own length.
spec fn Signposts.point_toward(self, destination: JunctionId, wiring: Wiring) -> Bool {
  @cables.size == wiring.junctions.size
    and @ticks_left.size == wiring.junctions.size
    and destination < wiring.junctions.size
    and @ticks_left[destination] == 0
    and every junction, ticks_left in @ticks_left {
      if ticks_left is some(left) and junction != destination {
        @cables[junction] is some(id)
          and wiring.cables.get(id) is some(cable)
          and cable.from == junction
          and @ticks_left.get(cable.to) is some(some(beyond))
          and beyond >= 0
          and left >= wiring.length_of(id) + beyond
      } else {
        @cables[junction] is none
      }
    }
}

spec fn Signposts.is_no_short_cut(self, id: CableId, wiring: Wiring) -> Bool {
  if wiring.cables.get(id) is some(cable) and @ticks_left.get(cable.to) is some(some(beyond)) {
    @ticks_left.get(cable.from) is some(some(left)) and left <= wiring.length_of(id) + beyond
  } else {
    true
  }
}

// This is enough for `follow` to prove that they show a shortest way from anywhere.
pub spec fn Signposts.are_right(self, destination: JunctionId, wiring: Wiring) -> Bool {
  @point_toward(destination, wiring)
    and every id, _ in wiring.cables { @is_no_short_cut(id, wiring) }
}

// This is the Bellman-Ford algorithm.
pub fn signposts_to(destination: JunctionId, wiring: Wiring) -> Signposts {
  claim result.are_right(destination, wiring)

  var signposts = Signposts {
    cables: List.filled(wiring.junctions.size, none),
    ticks_left: List.filled(wiring.junctions.size, none),
  }

  signposts.ticks_left[destination] = 0

  var has_improved = true
  while has_improved {
    invariant signposts.point_toward(destination, wiring)

    // A round that improves nothing has looked at every cable, and found no short cut.
    invariant has_improved or every id, _ in wiring.cables { signposts.is_no_short_cut(id, wiring) }

    has_improved = false
    for id, cable in wiring.cables {
      invariant signposts.point_toward(destination, wiring)
      invariant has_improved or every done, _ in wiring.cables {
        _rest.has(done) or signposts.is_no_short_cut(done, wiring)
      }

      beyond = signposts.ticks_left[cable.to] else continue
      ticks = wiring.ticks_along(cable) + beyond
      if signposts.ticks_left[cable.from] is some(best) and best <= ticks { continue }

      signposts.ticks_left[cable.from] = ticks
      signposts.cables[cable.from] = id
      has_improved = true
    }
  }

  signposts
}

// Each of the route's cables is the one that's signposted at its start.
pub spec fn Signposts.point_along(self, route: [CableId], wiring: Wiring) -> Bool {
  every id in route {
    wiring.cables.get(id) is some(cable)
      and @cables.get(cable.from) is some(some(next))
      and next == id
  }
}

pub fn Signposts.follow(self, town: Town, wiring: Wiring) -> List<CableId> {
  proved require @are_right(town.destination, wiring)
  claim is_shortest(result, town.home, town.destination, wiring)
  claim @point_along(result, wiring)
  claim terminates

  var route = List<CableId>(), junction = town.home
  while @cables[junction] is some(id) {
    invariant is_way(route, town.home, junction, wiring) and @point_along(route, wiring)
    invariant route.is_empty()
      or (@ticks_left.get(town.home) is some(some(whole))
        and @ticks_left.get(junction) is some(some(left))
        and ticks_by(route, wiring) + left <= whole)
    decreases @ticks_left[junction] else 0

    proof one_cable_further(route, town.home, id, wiring)
    route.push(id)
    junction = wiring.cable(id).to
  }

  prove every way: List<CableId> {
    if is_way(way, town.home, town.destination, wiring) {
      @ticks_left[town.home] is some(left) and left <= ticks_by(way, wiring)
    }
  } by {
    no_way_is_shorter(way, town.home, town.destination, self, wiring)
  }

  route
}

proof fn one_cable_further(way: [CableId], from: JunctionId, id: CableId, wiring: Wiring) {
  require wiring.cables.has(id) and is_way(way, from, wiring.cables[id].from, wiring)
  claim is_way(way + [id], from, wiring.cables[id].to, wiring)

  if way.first() is some(first) {
    one_cable_further(way[1..], wiring.cables[first].to, id, wiring)
  }
}

proof fn no_way_is_shorter(
  way: [CableId],
  from: JunctionId,
  to: JunctionId,
  signposts: Signposts,
  wiring: Wiring,
) {
  require signposts.are_right(to, wiring) and is_way(way, from, to, wiring)
  claim signposts.ticks_left.get(from) is some(some(left)) and left <= ticks_by(way, wiring)

  if way.first() is some(first) {
    no_way_is_shorter(way[1..], wiring.cables[first].to, to, signposts, wiring)
  }
}
