// Each town's stream, drawn at its measured width over the outline of its fair share.
import shading { Rgba, white }
import ../layout/layout { stream_width_per_rate }
import ../layout/track { Track }
import ../rules/packet { CableId }
import ../world { World }
import ./colors { color_of }
import ./shapes { Shapes }

pub fn draw(edit shapes: Shapes, world: World) {
  for town, stream in world.plan().streams {
    if stream.route.first() is some(first) { spring(edit shapes, world, first, town) }
    for cable in stream.route {
      outline(edit shapes, world, cable, town)
      flow(edit shapes, world, cable, town)
    }
  }
}

fn outline(edit shapes: Shapes, world: World, cable: CableId, town: Size) {
  half_width = world.plan().fair_rate(town) * stream_width_per_rate / 2
  edge = color_of(town).mix(white, 0.55).opaque()
  shapes.band(world.layout.lane(cable, town), _ => half_width, edge: edge)
}

// A stream is see-through, so that its outline still shows when it takes more than its share.
fn water(town: Size) -> Rgba { (color_of(town) * 0.75).with_alpha(0.4) }

// The short stretch from the heart of a town to its first cable.
fn spring(edit shapes: Shapes, world: World, cable: CableId, town: Size) {
  heart = world.layout.hubs[world.plan().wiring.towns[town].home].at
  half_width = half_width_at(world, cable, town, 0)
  track = Track([heart, world.layout.lane(cable, town).at(0)], 10)
  shapes.band(track, along => half_width * along * (2 - along), fill: water(town))
}

fn flow(edit shapes: Shapes, world: World, cable: CableId, town: Size) {
  wiring = world.plan().wiring
  ticks = F32(wiring.ticks_along(wiring.cable(cable)))
  shapes.band(
    world.layout.lane(cable, town),
    along => half_width_at(world, cable, town, along * ticks),
    fill: water(town),
  )
}

// Half of a stream's width, at the place that its packets reach this long after entering a cable.
pub fn half_width_at(world: World, cable: CableId, town: Size, ticks: F32) -> F32 {
  world.meter.rate(cable, town, ticks.to_int_clamped()) * stream_width_per_rate / 2
}
