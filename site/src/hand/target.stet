// What's under the pointer, and what can be chosen with it.
import shading { Vec2 }
import ../layout/layout { Layout }
import ../picture/towns
import ../rules/packet { CableId }
import ../rules/wiring { JunctionId }
import ../world { World }

// A petal's tip, with the brightest part of its halo.
const tip_radius: F32 = 4

pub type Target = coil(CableId) | hub(JunctionId) | cable(CableId) | sender(Size) | ground

// Whose panel is open.
pub type Selection = cable(CableId) | town(Size) | nothing

// `radius` is half a thing's width, and `distance` is from its middle to the pointer.
data Candidate { thing: Target, radius: F32, distance: F32 }

fn Candidate.gap(self) -> F32 { @distance - @radius }

// Smaller things come first, so that none is lost under a larger one. Cables come last of all.
fn Candidate.is_before(self, other: Candidate) -> Bool {
  if (@thing is :cable(_)) != (other.thing is :cable(_)) { return other.thing is :cable(_) }
  @radius < other.radius or (@radius == other.radius and @distance < other.distance)
}

// What a click would choose.
pub fn at(place: Vec2, slack: F32, world: World) -> Target {
  var candidates = handles(place, world.layout)
  for sender, petal in towns.petals(world) {
    candidates.push(Candidate {
      thing: :sender(sender),
      radius: tip_radius,
      distance: (petal.tip - place).length(),
    })
  }

  pick(candidates, slack)
}

// What a drag would hold. Petals can't be dragged, so they don't get in the way.
pub fn handle_at(place: Vec2, slack: F32, layout: Layout) -> Target {
  pick(handles(place, layout), slack)
}

fn handles(place: Vec2, layout: Layout) -> List<Candidate> {
  var all = List<Candidate>()
  for id, coil in layout.coils {
    all.push(Candidate {
      thing: :coil(id),
      radius: coil.radius,
      distance: (coil.eye - place).length(),
    })
  }

  for junction, hub in layout.hubs {
    if not hub.is_used { continue }
    all.push(Candidate {
      thing: :hub(junction),
      radius: hub.radius,
      distance: (hub.at - place).length(),
    })
  }

  for id, pipe in layout.pipes {
    all.push(Candidate {
      thing: :cable(id),
      radius: pipe.half_width,
      distance: pipe.track.distance_to(place),
    })
  }

  all
}

// The nearest miss counts, if it's within `slack` and nothing was hit squarely.
fn pick(candidates: [Candidate], slack: F32) -> Target {
  var hit: Candidate? = none, nearest = Target.ground, least = slack
  for candidate in candidates {
    if candidate.gap() < least { (nearest, least) = (candidate.thing, candidate.gap()) }
    if candidate.gap() >= 0 or (hit is some(best) and not candidate.is_before(best)) { continue }
    hit = candidate
  }

  hit?.thing else nearest
}
