// Each town's stream, drawn at its measured width, and the outline of its fair share.
import shading { Rgba, smoothstep, white }
import ../layout/layout { stream_width_per_rate }
import ../layout/track { Track }
import ../rules/packet { CableId }
import ../world { World }
import ./colors { color_of }
import ./shapes { Shapes }

// Outlines go in `raised`, which is drawn over the pulses. `pixel_size` is in the world's units.
pub fn draw(edit shapes: Shapes, edit raised: Shapes, world: World, pixel_size: F32) {
  for town, stream in world.plan().streams {
    if stream.route.first() is some(first) { spring(edit shapes, world, first, town) }

    // After a route has changed, the old way still has its queues to work through.
    for cable, _ in world.plan().wiring.cables {
      if stream.route.has(cable) or world.meter.is_flowing(cable, town) {
        flow(edit shapes, world, cable, town)
      }
    }
  }

  for town in 0..world.plan().streams.size {
    outline(edit shapes, edit raised, world, town, pixel_size)
  }
}

// Each edge is a pale line in a dark groove, so it looks the same in a stream as on a bare cable.
// An outline that's only a few pixels wide is fainter, or it would hide its stream.
fn outline(edit shapes: Shapes, edit raised: Shapes, world: World, town: Size, pixel_size: F32) {
  half_width = outline_half_width(world, town)
  strength = smoothstep(1, 5, half_width / pixel_size)
  groove = colors.well.with_alpha(0.9 * strength)
  faint = color_of(town).mix(white, 0.55).with_alpha(0.6)
  line = faint.mix((color_of(town).mix(white, 0.7) * 1.5).opaque(), strength)
  for cable in world.plan().streams[town].route {
    lane = world.layout.lane(cable, town)
    shapes.band(lane, _ => half_width, edge: groove, edge_weight: 2.2)
    raised.band(lane, _ => half_width, edge: line)
  }
}

// A stream is see-through, so that those that cross can both be seen.
fn water(town: Size) -> Rgba { (color_of(town) * 0.75).with_alpha(0.4) }

// The short stretch from the heart of a town to its first cable.
fn spring(edit shapes: Shapes, world: World, cable: CableId, town: Size) {
  heart = world.layout.hubs[world.plan().wiring.towns[town].home].at
  half_width = half_width_at(world, cable, town, 0)
  track = Track([heart, world.layout.lane(cable, town).at(0)], 10)
  shapes.band(track, along => half_width * along * (2 - along), fill: water(town))
}

fn flow(edit shapes: Shapes, world: World, cable: CableId, town: Size) {
  wiring = world.plan().wiring
  ticks = F32(wiring.ticks_along(wiring.cable(cable)))
  shapes.band(
    world.layout.lane(cable, town),
    along => half_width_at(world, cable, town, along * ticks),
    fill: water(town),
  )
}

// Half of a stream's width, at the place that its packets reach this long after entering a cable.
pub fn half_width_at(world: World, cable: CableId, town: Size, ticks: F32) -> F32 {
  half_width_for(world.meter.rate(cable, town, ticks.to_int_clamped()))
}

fn outline_half_width(world: World, town: Size) -> F32 {
  half_width_for(world.plan().fair_rate(town))
}

fn half_width_for(rate: F32) -> F32 { rate * stream_width_per_rate / 2 }

// A town that gets exactly its share never looks greedy, or starved.
pub proof fn a_fair_stream_fills_its_outline(world: World, cable: CableId, town: Size, ticks: F32) {
  require town < world.plan().streams.size
  claim if identical(
    world.meter.rate(cable, town, ticks.to_int_clamped()),
    world.plan().fair_rate(town),
  ) {
    identical(half_width_at(world, cable, town, ticks), outline_half_width(world, town))
  }
}
