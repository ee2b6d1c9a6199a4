// Which part of the world the canvas shows. Positions on the canvas are in CSS pixels.
import shading { Camera2d, Vec2, vec2 }
import extra/gestures { Placement }
import ../layout/layout { to_vec }
import ../rules/wiring { Wiring }

// This leaves room for the senders around a town, and for a coil to be stretched.
const margin: F32 = 135
const toolbar_height: F32 = 60

// The placement that shows the whole of a wiring, in the middle of a canvas.
pub fn fit(wiring: Wiring, canvas_size: Vec2) -> Placement {
  var low = to_vec(wiring.junctions[0]), high = low
  for junction in wiring.junctions {
    (low, high) = (low.min(to_vec(junction)), high.max(to_vec(junction)))
  }

  room = vec2(canvas_size.x, max(canvas_size.y - toolbar_height, 1))
  scales = room / (high - low + 2 * margin)
  scale = min(scales.x, scales.y)
  origin = (room - (low + high) * scale) / 2
  Placement { x: F64(origin.x), y: F64(origin.y), scale: F64(scale) }
}

pub fn to_world(placement: Placement, x: F64, y: F64) -> Vec2 {
  (across, down) = placement.point_under(x, y)
  vec2(F32(across), F32(down))
}

pub fn to_canvas(placement: Placement, at: Vec2) -> (F64, F64) {
  (placement.x + F64(at.x) * placement.scale, placement.y + F64(at.y) * placement.scale)
}

pub fn visible(placement: Placement, canvas_size: Vec2) -> Camera2d {
  Camera2d { top_left: to_world(placement, 0, 0), size: canvas_size / F32(placement.scale) }
}
