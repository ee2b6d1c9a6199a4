// The marks that tell a coil's kind by their shape. A First come coil has none.
import math { tau }
import shading { black, direction, rgb, white }
import ../layout/coil { Coil }
import ../layout/layout { Layout }
import ../rules/queue { dropping_begins }
import ../rules/wiring { QueueLimit, Wiring }
import ./colors { spark }
import ./shapes { Shapes }

const silver = rgb(0.75, 0.85, 1).opaque()

// How far the marks around a coil are from its rim.
const standoff: F32 = 5.5

const arrow_count = 3

// These go over the beads, so that a full coil shows them too.
pub fn draw(edit shapes: Shapes, layout: Layout, wiring: Wiring) {
  for id, cable in wiring.cables {
    match cable.kind {
      :first_come => {}
      :early_drop => {
        thorns(edit shapes, layout.coil(id))
        bar(edit shapes, layout.coil(id), cable.queue_limit)
      }
      :take_turns => arrows(edit shapes, layout.coil(id))
    }
  }
}

fn thorns(edit shapes: Shapes, around: Coil) {
  count = (around.radius * tau / 16).to_int_clamped(8, 100)
  for k in 0..count {
    outward = direction(tau * F32(k) / F32(count))
    shapes.line(
      around.eye + outward * (around.radius + standoff - 3),
      around.eye + outward * (around.radius + standoff + 3),
      1.4,
      (spark * 0.8).opaque(),
    )
  }
}

// The bar lies across the coil, at the bead that's last in line when the dropping begins.
fn bar(edit shapes: Shapes, on: Coil, limit: QueueLimit) {
  at = on.track.at(F32(dropping_begins(limit)) / F32(limit))
  reach = on.track.across(on.track.nearest(at)) * 7
  shapes.line(at - reach, at + reach, 2.4, black.opaque())
  shapes.line(at - reach, at + reach, 1.6, (white * 2.5).opaque())
}

// They chase each other around the coil, as on the sign for a roundabout.
fn arrows(edit shapes: Shapes, around: Coil) {
  radius = around.radius + standoff
  for arrow in 0..arrow_count {
    start = tau * F32(arrow) / F32(arrow_count)
    angles = List.filled_by(13, k => start + F32(k) / 12 * 0.75 * tau / F32(arrow_count))
    points = angles.map(angle => around.eye + direction(angle) * radius)
    for k in 0..12 { shapes.line(points[k], points[k + 1], 1.1, silver) }

    back = (points[11] - points[12]).normalize_or_zero() * 6
    shapes.line(points[12], points[12] + back + back.perpendicular() * 0.6, 1.1, silver)
    shapes.line(points[12], points[12] + back - back.perpendicular() * 0.6, 1.1, silver)
  }
}
