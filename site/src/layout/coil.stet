// A queue is drawn as a fiddlehead. Its front is where the stem meets the cable, and it fills
// inward, so a queue is full when its packets reach the eye.
import math { pi, tau }
import shading { Vec2, cos, direction, sin, sqrt }
import ../rules/wiring { QueueLimit, max_queue, min_queue }
import ./track { Gate, Track, sweep }

// The distance between one turn and the next.
pub const pitch: F32 = 10.5

const eye_radius: F32 = 6
const area_per_packet: F32 = 3.6 * pitch

// How far a packet sticks out from the coil that it's on.
const overhang: F32 = 2.6

// The crown is on the coil's rim, just clear of its packets, and heads away from its cable.
pub data Coil { eye: Vec2, crown: Gate, radius: F32, track: Track }

pub fn radius_for(limit: QueueLimit) -> F32 {
  sqrt(eye_radius * eye_radius + F32(limit) * area_per_packet / pi)
}

pub fn limit_for(radius: F32) -> QueueLimit {
  area = (max(radius, 0).powi(2) - eye_radius * eye_radius) * pi
  (area / area_per_packet).round().to_int_clamped(min_queue, max_queue)
}

// `side` is 1 or -1, and `clearance` is the room to leave for the cable.
pub fn eye_beside(mouth: Gate, side: F32, clearance: F32, radius: F32) -> Vec2 {
  mouth.shifted(side * (clearance + radius * 1.15 + pitch)).at + mouth.heading * (radius * 0.8 + 6)
}

pub fn Coil.new(mouth: Gate, side: F32, clearance: F32, limit: QueueLimit) -> Coil {
  radius = radius_for(limit)
  eye = eye_beside(mouth, side, clearance, radius)
  outward = mouth.heading.perpendicular() * side
  var corners = sweep(
    Gate { at: mouth.at, heading: (outward - mouth.heading).normalize_or_zero() },
    Gate { at: eye - mouth.heading * radius, heading: outward },
  )

  var angle: F32 = 0.08
  while radius - pitch * angle / tau > eye_radius {
    corners.push(
      eye + (outward * sin(angle) - mouth.heading * cos(angle)) * (radius - pitch * angle / tau)
    )
    angle += 0.08
  }

  heading = compass_point(outward)
  Coil {
    eye,
    crown: Gate { at: eye + heading * (radius + overhang), heading },
    radius,
    track: Track(corners, 5),
  }
}

// The nearest of the eight directions in which a label can touch a circle with the middle of an
// edge, or with a corner.
fn compass_point(heading: Vec2) -> Vec2 {
  direction((heading.y.atan2(heading.x) / (tau / 8)).round() * (tau / 8))
}
