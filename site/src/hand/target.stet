// What's under the pointer.
import shading { Vec2 }
import ../picture/towns
import ../rules/packet { CableId }
import ../rules/wiring { JunctionId }
import ../world { World }

pub type Target = coil(CableId) | hub(JunctionId) | cable(CableId) | sender(Size) | ground

// A near miss counts, if it's within `slack` and nothing was hit squarely.
pub fn at(place: Vec2, slack: F32, world: World) -> Target {
  hit = within(0, place, world)
  if hit != :ground { hit } else { within(slack, place, world) }
}

fn within(slack: F32, place: Vec2, world: World) -> Target {
  for id, coil in world.layout.coils {
    if (coil.eye - place).length() < coil.radius + slack { return :coil(id) }
  }

  for junction, hub in world.layout.hubs {
    if hub.is_used and (hub.at - place).length() < hub.radius + slack { return :hub(junction) }
  }

  for id, pipe in world.layout.pipes {
    if pipe.track.distance_to(place) < pipe.half_width + slack { return :cable(id) }
  }

  var nearest = Target.ground, least = slack
  for sender, petal in towns.petals(world) {
    distance = (petal.tip - place).length()
    if distance < least { (nearest, least) = (:sender(sender), distance) }
  }

  nearest
}
