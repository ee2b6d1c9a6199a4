// Which part of the world the canvas shows. Positions on the canvas are in CSS pixels.
import shading { Camera2d, Vec2, vec2 }
import extra/gestures { Placement }
import ../picture/towns
import ../world { World }

// A hub has some ground around it, and a coil has room for the count that's beside it.
const hub_margin: F32 = 135
const count_margin: F32 = 110
const least_margin: F32 = 10

pub data Bounds { low: Vec2, high: Vec2 }

fn Bounds.include(edit self, at: Vec2, margin: F32) {
  (@low, @high) = (@low.min(at - margin), @high.max(at + margin))
}

// The part of the world in which anything is drawn, or will be as the petals grow.
pub fn bounds_of(world: World) -> Bounds {
  start = world.layout.hubs[world.plan().wiring.towns[0].home].at
  var bounds = Bounds { low: start, high: start }
  for hub in world.layout.hubs {
    if hub.is_used {
      bounds.include(hub.at, max(hub_margin, hub.radius + least_margin))
    }
  }

  for _, coil in world.layout.coils {
    bounds.include(coil.eye, coil.radius + least_margin)
    bounds.include(coil.crown.at + coil.crown.heading * count_margin, 0)
  }

  for _, petal in towns.petals(world) { bounds.include(petal.farthest, least_margin) }

  bounds
}

// The placement that shows all that's within some bounds, in the middle of the room that there is
// at the top of a canvas.
pub fn fit(bounds: Bounds, room: Vec2) -> Placement {
  Bounds { low, high } = bounds
  scales = room / (high - low)
  scale = min(scales.x, scales.y)
  origin = (room - (low + high) * scale) / 2
  Placement { x: F64(origin.x), y: F64(origin.y), scale: F64(scale) }
}

pub fn to_world(placement: Placement, x: F64, y: F64) -> Vec2 {
  (across, down) = placement.point_under(x, y)
  vec2(F32(across), F32(down))
}

pub fn to_canvas(placement: Placement, at: Vec2) -> (F64, F64) {
  (placement.x + F64(at.x) * placement.scale, placement.y + F64(at.y) * placement.scale)
}

pub fn visible(placement: Placement, canvas_size: Vec2) -> Camera2d {
  Camera2d { top_left: to_world(placement, 0, 0), size: canvas_size / F32(placement.scale) }
}
