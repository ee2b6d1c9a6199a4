// A rejected packet is thrown up from the eye of a full coil, and falls on the sender that made it.
import shading { Vec2, direction, random, rgb, sin, smoothstep, tanh, vec2, white }
import ../layout/layout { to_vec }
import ../rules/packet { CableId, Point }
import ../world { World }
import ./colors { spark }
import ./shapes { Shapes }

const ember = rgb(0.9, 0.12, 0.02)
const tail_pieces = 6

// `toss` is how far the middle of the flight is from the straight way home.
pub data Flight { from: Vec2, to: Vec2, toss: Vec2 }

pub fn flight(world: World, from: Point, queue: CableId?, to: Vec2, seed: Int) -> Flight {
  start = if queue is some(id) and world.layout.coils.get(id) is some(coil) {
    coil.eye
  } else {
    to_vec(from)
  }

  height = 30 + (to - start).length() * 0.13
  scatter = direction(random(seed + 1000) * 6.3) * (random(seed + 2000) * 0.6)
  Flight { from: start, to, toss: (vec2(0, -1) + scatter) * height }
}

pub fn Flight.at(self, progress: F32) -> Vec2 {
  // It bursts out quickly, and the air slows it down.
  t = max(progress * (1.55 - 0.55 * progress), 0)
  @from.mix(@to, t) + @toss * (4 * t * (1 - t))
}

pub fn draw(edit shapes: Shapes, path: Flight, progress: F32) {
  for piece in 0..tail_pieces {
    age = F32(piece) / F32(tail_pieces)
    at = progress - F32(piece) * 0.013
    shapes.line(
      path.at(at),
      path.at(at - 0.013),
      1.3 - age * 0.8,
      (spark.mix(ember, age) * 1.6).with_alpha((1 - age).powi(2)),
    )
  }

  twinkle = 1 + 0.3 * sin(progress * 90 + path.toss.x)
  shapes.dot(path.at(progress), 2, (spark.mix(white, 0.1) * (3.5 * twinkle)).opaque(), halo: 9)
}

// The eye of a coil burns while it's turning packets away.
pub fn draw_eyes(edit shapes: Shapes, world: World) {
  for id, coil in world.layout.coils {
    heat = tanh(world.meter.spill(id) / 8)
    shapes.dot(coil.eye, 1 + 3 * heat, (spark * 4).with_alpha(heat), halo: 20 + coil.radius * 0.6)
  }
}
