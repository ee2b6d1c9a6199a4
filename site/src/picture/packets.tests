// The page's tests trust these positions, so here they're checked against the layout.
import shading { vec2 }
import ../looking { resize_town }
import ../rules/packet { Point }
import ../rules/samples { fork, shared_cable, with_cable }
import ../page/stage
import ../scenes { Scene }
import ./shapes { Stroke }
import ./towns

test "a queue's first bead is at its cable, and its last is at the eye" {
  var world = World(fork())
  while world.network.fabric.queue(shared_cable).length() < 100 { world.advance(0.01) }
  tickets = world.network.fabric.queue(shared_cable).line.tickets
  (mouth, eye) = (world.layout.pipe(shared_cable).mouth.at, world.layout.coil(shared_cable).eye)
  expect (bead_at(world, shared_cable, tickets[0], -99) - mouth).length() < 8
  expect (bead_at(world, shared_cable, tickets[99], -99) - eye).length() < 8
}

test "when towns take turns, the beads fill the first places, and none ever moves back" {
  var world = World(with_cable(fork(), shared_cable, kind: :take_turns))
  var places = Map<Ticket, Int>(), overtakings = 0
  world.advance(15)
  track = world.layout.coil(shared_cable).track
  for _ in 0..600 {
    world.advance(0.007)
    queue = world.network.fabric.queue(shared_cable)
    overtakings += queue.called.count(ticket => queue.line.ahead_of(ticket) > 0)
    for k, ticket in queue.line.tickets {
      expect (bead_at(world, shared_cable, ticket, -99) - track.at(F32(k + 1) / 100)).length()
        < 0.01
      expect k <= places.get_or_insert(ticket, k)
      places[ticket] = k
    }
  }

  expect overtakings > 0
}

test "a pulse runs from the start of its cable to the end" {
  world = World(fork())
  expect 240 < pulse_at(world, shared_cable, 0, Span { since: 0, until: 100 }, 0).0.x < 320
  expect 540 < pulse_at(world, shared_cable, 0, Span { since: -50, until: 50 }, 0).0.x < 580
  expect 820 < pulse_at(world, shared_cable, 0, Span { since: -99, until: 1 }, 0).0.x < 840
}

test "a spark flies from the eye that rejected it to its sender" {
  (world, sender) = (World(fork()), vec2(-20, -200))
  path = sparks.flight(world, Point { x: 240, y: 0 }, shared_cable, sender, 7)
  expect path.at(0) == world.layout.coil(shared_cable).eye
  expect (path.at(1) - sender).length() < 0.1
}

// Which town's color this is nearest to, whatever its brightness.
fn town_of(stroke: Stroke) -> Size {
  light = stroke.color.rgb()
  List.filled_by(8, town => town).min_by(town => {
    own = color_of(town)
    gap = light / (light.r + light.g + light.b) - own / (own.r + own.g + own.b)
    ((gap.r.abs() + gap.g.abs() + gap.b.abs()) * 1000).to_int_clamped()
  }) else panic("there are colors")
}

test "every packet in flight is drawn once: in its town's color, or as a spark bound for its sender" {
  set_time_limit(2m)
  var world = stage.under_way(each(Scene.all))

  // Senders that have gone still have packets in flight.
  if each(false, true) { resize_town(edit world, 1, 10) }
  petals = towns.petals(world)
  var shapes = Shapes {}, sky = Shapes {}
  draw(edit shapes, edit sky, world, petals, 20)

  var owners = List<Size>(), heads = List<Vec2>()
  for k, sender in world.network.senders {
    for packet in sender.in_flight {
      if packet.place is :returning(from, queue, span) {
        heart = world.layout.hubs[world.plan().wiring.towns[sender.town].home].at
        home = if sender.has_gone() { heart } else { petals[k].tip }
        path = sparks.flight(world, from, queue, home, seed_of(packet.number, k))
        heads.push(path.at(world.progress(span)))
      } else {
        owners.push(sender.town)
      }
    }
  }

  expect shapes.strokes.map(town_of) == owners
  expect sky.strokes.filter(stroke => stroke.halo > 0).map(stroke => stroke.from) == heads
  expect sky.strokes.count(stroke => stroke.hole > 0) == world.network.senders[20].in_flight.size
}

test "pulses fill their stream, and don't make it look wider" {
  var world = World(fork())
  world.advance(20)
  (lane, now) = (world.layout.lane(shared_cable, 1), world.network.fabric.now)
  span = Span { since: now - 50, until: now + 50 }
  farthest = List
      .filled_by(
        200,
        seed => (pulse_at(world, shared_cable, 1, span, seed).0 - lane.at(0.5)).length(),
      )
      .max()
    else 0
  half_width = world.meter.rate(shared_cable, 1, 50) * 0.12
  expect half_width > 4 and half_width - 2 < farthest < half_width - 1
}
