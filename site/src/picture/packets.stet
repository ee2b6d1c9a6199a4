// Every packet in flight: a pulse on a cable, a bead in a coil, or a spark on its way home.
import shading { Rgb, Vec2, random, smoothstep, white }
import ../rules/packet { CableId, Packet, Span, Tick, Ticket, ticks_per_second }
import ../world { World }
import ./colors { color_of }
import ./marks
import ./shapes { Shapes }
import ./sparks
import ./streams
import ./towns { Perch, Petals }

// A packet is eased from where it was to where it is for this long, so that it doesn't jump.
const launch_ticks: F32 = 22
const joining_ticks: F32 = 9

// Sparks go in the `sky`, which is drawn over everything else.
pub fn draw(edit shapes: Shapes, edit sky: Shapes, world: World, petals: Petals, followed: Size) {
  for k, sender in world.network.senders {
    perch = towns.perch(k, world, petals)
    for packet in sender.in_flight {
      at = draw_one(edit shapes, edit sky, world, packet, k, perch)
      if k == followed { marks.circle(edit sky, at) }
    }
  }
}

// Returns where it was drawn.
fn draw_one(
  edit shapes: Shapes,
  edit sky: Shapes,
  world: World,
  packet: Packet,
  sender: Size,
  perch: Perch,
) -> Vec2 {
  town = world.network.senders[sender].town
  seed = seed_of(packet.number, sender)
  launch = smoothstep(0, launch_ticks, world.ticks_since(packet.launched_at))
  match packet.place {
    :waiting(cable, ticket, since) => {
      at = perch.toward(bead_at(world, cable, ticket, since), launch)
      shapes.dot(at, 1.2 + 1.4 * launch, (color_of(town) * 1.25).opaque())
      at
    }
    :traveling(cable, span) => {
      (on_lane, heading) = pulse_at(world, cable, town, span, seed)
      at = perch.toward(on_lane, launch)
      pulse(edit shapes, at, heading * launch, color_of(town))
      at
    }
    :returning(from, queue, span) => {
      flight = sparks.flight(world, from, queue, perch.at, seed)
      sparks.draw(edit sky, flight, world.progress(span))
      flight.at(world.progress(span))
    }
  }
}

// A packet keeps its seed for life, so what's random about it doesn't flicker.
pub fn seed_of(number: Int, sender: Size) -> Int { number * 4099 + sender }

fn pulse(edit shapes: Shapes, at: Vec2, heading: Vec2, color: Rgb) {
  shapes.line(at, at - heading * 3.5, 1.05, (color.mix(white, 0.1) * 1.7).opaque())
}

// Where a traveling packet is, and which way it's heading. The seed sets its place across the
// stream.
pub fn pulse_at(world: World, cable: CableId, town: Size, span: Span, seed: Int) -> (Vec2, Vec2) {
  lane = world.layout.lane(cable, town)
  along = world.progress(span)
  heading = (lane.at(along + 0.02) - lane.at(along - 0.02)).normalize_or_zero()
  half_width = streams.half_width_at(world, cable, town, world.ticks_since(span.since))
  (
    lane.at(along) + heading.perpendicular() * ((random(seed) * 2 - 1) * max(half_width - 1.2, 0)),
    heading,
  )
}

pub fn bead_at(world: World, cable: CableId, ticket: Ticket, since: Tick) -> Vec2 {
  queue = world.network.fabric.queue(cable)
  served = F32(queue.effort) + world.spare * F32(world.plan().wiring.cable(cable).capacity)

  // Beads glide toward their next places. But when towns take turns, the next to leave may be
  // behind a bead, so it holds still until one that's ahead has gone.
  glide = if queue.kind == :take_turns { 0 } else { served / F32(ticks_per_second) }
  place_in_line = F32(queue.line.ahead_of(ticket) + 1) - glide
  track = world.layout.coil(cable).track
  track.at(0).mix(
    track.at(place_in_line / F32(queue.limit)),
    smoothstep(0, joining_ticks, world.ticks_since(since)),
  )
}
