// Every packet takes the shortest way to where it's going, however crowded that is.
import ./packet { CableId }
import ./wiring { JunctionId, Wiring }

// For one destination, the cable to take from each junction. There's none at the destination
// itself, or at a junction that can't reach it.
pub type Signposts = List<CableId?>

// This is the Bellman-Ford algorithm.
pub fn signposts_to(destination: JunctionId, wiring: Wiring) -> Signposts {
  var signposts: Signposts = List.filled(wiring.junctions.size, none)
  var ticks_left: List<Int?> = List.filled(wiring.junctions.size, none)
  ticks_left[destination] = 0

  var has_improved = true
  while has_improved {
    has_improved = false
    for id, cable in wiring.cables {
      beyond = ticks_left[cable.to] else continue
      ticks = wiring.ticks_along(cable) + beyond
      if ticks_left[cable.from] is some(best) and best <= ticks { continue }

      ticks_left[cable.from] = ticks
      signposts[cable.from] = id
      has_improved = true
    }
  }

  signposts
}

pub fn follow(signposts: Signposts, start: JunctionId, wiring: Wiring) -> List<CableId> {
  var route = List<CableId>(), junction = start
  while signposts[junction] is some(id) {
    route.push(id)
    junction = wiring.cable(id).to
  }

  route
}
