import shading { Vec2 }
import test_tabs { TestColor }
import ../looking { Viewer, brightness, is_coral, is_sky }
import ../page/stage
import ../rules/packet { Point }
import ../rules/paper
import ../rules/samples { with_cable }
import ../rules/wiring { Cable, Town, Wiring }
import ../scenes { Scene }
import ./packets
import ./shapes { Rib }
import ./sparks
import ./towns

// An outline is this near to white where it's plain to see. Sky's pulses are about 140.
const pale = 150

fn paleness(color: TestColor) -> Int { min(color.r, min(color.g, color.b)) }

// Places along both edges of a town's outline, up to its receiver, each with the way out of it.
fn edges(twin: World, town: Size, step: Int) -> List<(Vec2, Vec2)> {
  receiver = twin.layout.hubs[twin.plan().wiring.towns[town].destination]
  half_width = twin.plan().fair_rate(town) * stream_width_per_rate / 2
  var found = List<(Vec2, Vec2)>()
  for cable in twin.plan().streams[town].route {
    lane = twin.layout.lane(cable, town)
    for k in 1..lane.points.size - 1 by step {
      if (lane.points[k] - receiver.at).length() < receiver.radius { continue }
      for outward in [lane.across(k), lane.across(k) * -1] {
        found.push((lane.points[k] + outward * half_width, outward))
      }
    }
  }

  found
}

// A hairline may fall between two pixels, so this takes the palest of a few.
fn line_at(viewer: Viewer, at: Vec2, outward: Vec2) -> Int {
  [at - outward, at, at + outward].map(place => paleness(viewer.color(place))).max() else 0
}

test "Sky's outline can be traced along the long road, and its stream spills past it"
    with test_tabs {
  set_time_limit(5m)
  (viewer, twin) = (looking.open(:long_road), stage.under_way(:long_road))
  viewer.draw()
  for (at, outward) in edges(twin, 1, 2) { expect line_at(viewer, at, outward) > pale }

  // The outline is 13.2 from the middle of its lane.
  for cable in twin.plan().streams[1].route {
    lane = twin.layout.lane(cable, 1)
    k = lane.points.size / 3
    expect is_sky(viewer.color(lane.points[k] + lane.across(k) * 17))
    expect is_sky(viewer.color(lane.points[k] - lane.across(k) * 17))
  }
}

// Where the sparks and their tails are, which fly over everything.
fn sparkles(twin: World) -> List<Vec2> {
  petals = towns.petals(twin)
  var found = List<Vec2>()
  for k, sender in twin.network.senders {
    for packet in sender.in_flight {
      :returning(from, queue, span) = packet.place else continue
      flight = sparks.flight(twin, from, queue, petals[k].tip, packets.seed_of(packet.number, k))
      for back in 0..=16 {
        found.push(flight.at(twin.progress(span) - F32(back) * 0.005))
      }
    }
  }

  found
}

test "every stream that takes more than its share has an unbroken outline" with test_tabs {
  set_time_limit(5m)
  scene = each(Scene.all)
  (viewer, twin) = (looking.open(scene), stage.under_way(scene))
  viewer.draw()
  var greedy_count = 0
  covered = sparkles(twin)
  for town in 0..twin.plan().streams.size {
    if twin.meter.reading(town).rate <= twin.plan().fair_rate(town) { continue }
    greedy_count += 1
    for (at, outward) in edges(twin, town, 6) {
      if covered.any(sparkle => (sparkle - at).length() < 7) { continue }
      expect line_at(viewer, at, outward) > pale
    }
  }

  expect greedy_count > 0
}

test "a narrow outline lets its stream's color through" with test_tabs {
  set_time_limit(5m)
  (viewer, twin) = (looking.open(), stage.under_way(:delta))
  viewer.tab.press_in("Cable 7", "enter")
  viewer.tab.type("Capacity", "45")
  viewer.draw()
  for k in 8..14 {
    expect is_sky(viewer.color(twin.layout.lane(1, 1).points[k]))
  }
}

// The far rib of each slice that's drawn, in order.
data Drawn { water: List<Rib>, grooves: List<Rib>, lines: List<Rib> }

fn drawn(world: World) -> Drawn {
  var low = Shapes {}, raised = Shapes {}
  draw(edit low, edit raised, world, 1)
  Drawn {
    water: low.slices.filter(slice => slice.fill.a > 0).map(slice => slice.to),
    grooves: low.slices.filter(slice => slice.fill.a == 0).map(slice => slice.to),
    lines: raised.slices.map(slice => slice.to),
  }
}

fn half_widths_at(ribs: [Rib], place: Vec2) -> List<F32> {
  ribs.filter(rib => rib.at == place).map(rib => rib.half_width)
}

// The queue never empties, so the cable carries just what it can, and that's all the town's share.
test "a town that gets exactly its share fills its outline, and no more" {
  capacity: Int = each(60, 120, 360)
  var wiring = Wiring { junctions: [Point { x: 0, y: 0 }, Point { x: 300, y: 0 }], next_cable: 1 }
  wiring.cables[0] = Cable { from: 0, to: 1, capacity, queue_limit: 1200 }
  wiring.towns = [Town { home: 0, destination: 1, senders: 100 }]
  var world = World(wiring)
  world.advance(15)

  (ribs, expected) = (drawn(world), F32(capacity) * 0.12)
  for place in world.layout.lane(0, 0).points[1..] {
    for part in [ribs.water, ribs.grooves, ribs.lines] {
      [half_width] = half_widths_at(part, place) else panic("it's drawn once")
      expect (half_width - expected).abs() < expected * 0.002
    }
  }

  // Nor is the stretch inside the town any wider.
  expect ribs.water.all(rib => rib.half_width < expected * 1.002)
}

test "four equal towns on a cable that carries 13 each have the outline of a stream of 3.25" {
  lines = drawn(World(with_cable(Scene.bottleneck.wiring(), 4, capacity: 13))).lines
  expect not lines.is_empty() and lines.all(rib => (rib.half_width - 3.25 * 0.12).abs() < 0.00001)
}

// A packet a second is 0.24 wide, and the width travels down the cable with its packets.
test "each stream is as wide as its own rate, and each outline as its own share" {
  set_time_limit(2m)
  world = stage.under_way(each(Scene.all))
  (ribs, plan) = (drawn(world), world.plan())
  var slice_count = 0
  for town, stream in plan.streams {
    share = F32(paper.town_shares(plan)[town].in_parts(10_000)) / 10_000
    for cable in stream.route {
      places = world.layout.lane(cable, town).points
      ticks = plan.wiring.ticks_along(plan.wiring.cable(cable))
      slice_count += places.size - 1
      for k in 1..places.size {
        // Rounding can put a rib on either side of a tick.
        ago = k * ticks / (places.size - 1)
        rates = [world.meter.rate(cable, town, ago), world.meter.rate(cable, town, max(ago - 1, 0))]
        expect half_widths_at(ribs.water, places[k])
          .any(half => rates.any(rate => (half - rate * 0.12).abs() < 0.001))
        expect half_widths_at(ribs.lines, places[k])
          .any(half => (half - share * 0.12).abs() < 0.001)
      }
    }
  }

  expect ribs.lines.size == slice_count and ribs.grooves == ribs.lines
}

test "a stream is drawn on its old way for as long as its packets go that way" {
  set_time_limit(2m)
  var world = stage.under_way(:bottleneck), wiring = copy world.plan().wiring
  _ = wiring.lay(Cable { from: 0, to: 2 })
  world.rewire(wiring)
  world.advance(0.5)
  start = world.layout.lane(4, 0).points[1]
  expect not world.plan().streams[0].route.has(4) and world.meter.rate(4, 0, 0) > 40
  expect half_widths_at(drawn(world).water, start).any(half => half > 40 * 0.12)

  world.advance(10)
  expect half_widths_at(drawn(world).water, start).is_empty()
}

test "each stream has its own town's color" {
  set_time_limit(2m)
  world = stage.under_way(:delta)
  var low = Shapes {}, raised = Shapes {}
  draw(edit low, edit raised, world, 1)
  for town, stream in world.plan().streams {
    for cable in stream.route {
      place = world.layout.lane(cable, town).points[3]
      fills = low.slices.filter(slice => slice.to.at == place and slice.fill.a > 0)
      expect fills.map(slice => slice.fill.rgb()) == [color_of(town) * 0.75]
    }
  }
}

test "on the screen, a stream ends where its rate says" with test_tabs {
  set_time_limit(5m)
  (viewer, twin) = (looking.open(:near_and_far), stage.under_way(:near_and_far))
  viewer.draw()
  lane = twin.layout.lane(0, 0)
  ticks = twin.plan().wiring.ticks_along(twin.plan().wiring.cable(0))
  covered = sparkles(twin)
  var seen = 0
  for k in 4..12 {
    half_width = twin.meter.rate(0, 0, k * ticks / (lane.points.size - 1)) * 0.12
    for outward in [lane.across(k), lane.across(k) * -1] {
      edge = lane.points[k] + outward * half_width
      if covered.any(sparkle => (sparkle - edge).length() < 12) { continue }
      inside = viewer.color(edge - outward * 2.5)
      expect is_coral(inside) and inside.r > 130
      expect brightness(viewer.color(edge + outward * 2.5)) < 100
      seen += 1
    }
  }

  expect seen >= 4
}
