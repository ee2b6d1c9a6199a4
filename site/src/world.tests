// A student who tries anything, through the same edits that the pointer makes.
import shading { Vec2, vec2 }
import ./hand/edits
import ./hand/target
import ./looking { discs }
import ./page/camera
import ./page/stage
import ./picture/cables
import ./picture/colors { color_of }
import ./picture/kinds
import ./picture/packets
import ./picture/shapes { Shapes }
import ./picture/sparks
import ./picture/streams
import ./picture/towns
import ./report/report { Report }
import ./rules/samples { Tens, fork, shared_cable, with_cable, with_senders }
import ./rules/wiring { Capacity, QueueKind, QueueLimit, min_queue }

// Places are on a grid that the fork's junctions are on too, so that things often coincide.
data Spot { column: Column, row: Row }
type Column = Int where -2 <= it <= 9
type Row = Int where -4 <= it <= 4

fn Spot.place(self) -> Vec2 { vec2(F32(@column * 120), F32(@row * 90)) }

// A number picks one of the junctions, cables or towns that there are.
type Gesture =
  | wait(ticks: u8)
  | draw(from: u8, to: Spot)
  | move(junction: u8, to: Spot)
  | found(at: Spot)
  | refit(cable: u8, capacity: Capacity, limit: QueueLimit, kind: QueueKind)
  | cut(cable: u8)
  | resize(town: u8, tens: Tens)

type Gestures = List<Gesture> where it.size <= 12

fn World.perform(edit self, gesture: Gesture) {
  var wiring = copy @plan().wiring
  hubs = List.filled_by(@layout.hubs.size, k => k).filter(k => @layout.hubs[k].is_used)
  ids = wiring.cables.keys()
  match gesture {
    :wait(ticks) => return @advance(F32(ticks) / 100)
    :draw(from, to) => _ = edits.draw_cable(
      edit wiring,
      hubs[Int(from) % hubs.size],
      to.place(),
      @layout,
    ) catch _ {
      return
    }
    :move(junction, to) =>
      edits.move_junction(edit wiring, hubs[Int(junction) % hubs.size], to.place(), @layout)
    :found(at) => edits.found_town(edit wiring, at.place(), @plan(), @layout) catch _ { return }
    :refit(pick, capacity, queue_limit, kind) => {
      id = ids.get(Int(pick) % max(ids.size, 1)) else return
      wiring = with_cable(wiring, id, capacity: capacity, queue_limit: queue_limit, kind: kind)
    }
    :cut(pick) => wiring.cut(ids.get(Int(pick) % max(ids.size, 1)) else return)
    :resize(pick, tens) => wiring = with_senders(wiring, Int(pick) % wiring.towns.size, 10 * tens)
  }

  @rewire(wiring)
}

fn is_somewhere(place: Vec2) -> Bool { place.length() < 100_000 }

// A NaN isn't a panic, and a GPU may draw anything for one.
fn expect_drawable(world: World) {
  var shapes = Shapes {}, sky = Shapes {}
  petals = towns.petals(world)
  streams.draw(edit shapes, edit sky, world, 1)
  packets.draw(edit shapes, edit sky, world, petals, 0)
  kinds.draw(edit shapes, world.layout, world.plan().wiring)
  towns.draw(edit shapes, world, petals)
  sparks.draw_eyes(edit sky, world)
  for layer in [shapes, sky] + cables.layers(world.layout, world.plan().wiring) {
    expect layer.strokes.all(it => is_somewhere(it.from) and is_somewhere(it.to) and it.radius > 0)
    expect layer.slices.all(it => is_somewhere(it.to.at + it.to.across) and it.to.half_width >= 0)
  }
}

// Where they enter a cable, the outlines lie side by side, and none sticks out of it.
fn expect_outlines_fit(world: World) {
  for id, pipe in world.layout.pipes {
    var spans = List<(F32, F32)>()
    for town, stream in world.plan().streams {
      if not stream.route.has(id) { continue }
      middle = (world.layout.lane(id, town).at(0) - pipe.mouth.at).dot(pipe.track.across(0))
      half_width = world.plan().fair_rate(town) * 0.12
      expect middle.abs() + half_width < pipe.half_width
      expect spans.all(((other, its_half)) => (other - middle).abs() > half_width + its_half)
      spans.push((middle, half_width))
    }
  }
}

// Wherever a packet a second is measured, that town's stream is drawn, on its route or off it.
fn expect_streams_drawn(world: World) {
  var shapes = Shapes {}, raised = Shapes {}
  streams.draw(edit shapes, edit raised, world, 1)
  wiring = world.plan().wiring
  for id, cable in wiring.cables {
    for town in 0..wiring.towns.size {
      rates = List.filled_by(wiring.ticks_along(cable), ago => world.meter.rate(id, town, ago))
      if rates.all(rate => rate < 1) { continue }
      (end, color) = (world.layout.lane(id, town).points[0], color_of(town) * 0.75)
      expect shapes.slices.any(slice => slice.from.at == end and slice.fill.rgb() == color)
    }
  }
}

test "whatever the student does, the world goes on and can be drawn" (gestures: Gestures) {
  set_time_limit(5m)
  var world = World(fork())
  world.perform(:refit(shared_cable, 10, min_queue, :first_come))
  world.advance(1.5)
  for gesture in gestures {
    world.perform(gesture)

    // A paused world is drawn before its next tick, and a slow one between ticks.
    for seconds in [0.0, 0.025] {
      world.advance(F32(seconds))
      expect_drawable(world)
      rows = Report(world, world.network.rolls.flat_map(roll => roll).max() else 0).standings
      expect rows.all(row => row.percent_of_fair >= 0 and row.trip_seconds >= 0)
    }

    expect_outlines_fit(world)
    expect_streams_drawn(world)
    _ = target.at(vec2(500, 0), 12, world)
  }
}

// The slack is larger the farther out the student has zoomed.
test "pointing at the middle of something picks it, or a smaller thing that's there too" (
  gestures: Gestures,
  slack: u8,
) {
  set_time_limit(5m)
  var world = World(fork())
  for gesture in gestures { world.perform(gesture) }

  all = discs(world)
  for meant in all {
    thing = target.at(meant.middle, F32(slack) + 2, world)
    expect all.any(picked => {
      distance = (picked.middle - meant.middle).length()
      picked.thing == thing
        and (distance == 0 or (picked.radius < meant.radius and distance < picked.radius + 4))
    })
  }
}

test "the view that shows everything has all that's drawn, and little else" (gestures: Gestures) {
  set_time_limit(5m)
  var world = World(fork())
  for gesture in gestures { world.perform(gesture) }

  all = discs(world)
  var low = all[0].middle, high = low
  for disc in all {
    (low, high) = (low.min(disc.middle - disc.radius), high.max(disc.middle + disc.radius))
  }

  for room in [vec2(960, 660), vec2(390, 420), vec2(640, 130)] {
    placement = camera.fit(camera.bounds_of(world), room)
    before = low - camera.to_world(placement, 0, 0)
    after = camera.to_world(placement, F64(room.x), F64(room.y)) - high
    expect before.x > 0 and before.y > 0 and after.x > 0 and after.y > 0
    expect max(before.x, after.x) < 150 or max(before.y, after.y) < 150
  }
}

test "what a shrunk queue sheds counts as lost there, but its coil's eye stays dark" {
  set_time_limit(2m)
  var world = stage.under_way(:delta)
  world.rewire(with_cable(world.plan().wiring, 6, queue_limit: 7))
  expect [0, 1, 2].map(town => F64(world.meter.loss(6, town)).to_fixed(1)) == ["2.0", "4.0", "2.0"]

  var sky = Shapes {}
  sparks.draw_eyes(edit sky, world)
  expect sky.strokes.filter(eye => eye.from == world.layout.coil(6).eye).map(eye => eye.color.a)
    == [0.0]
}

test "a second is sixty ticks, however it's cut into frames" {
  var world = World(fork())
  frames: Int = each(1, 7, 60, 144)
  for _ in 0..frames { world.advance(1.005 / F32(frames)) }
  expect world.network.fabric.now == 60 and (world.spare - 0.3).abs() < 0.01
}
