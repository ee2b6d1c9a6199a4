import shading { Vec2 }
import test_tabs { TestColor }
import ../looking { Viewer, is_sky }
import ../page/stage
import ../scenes { Scene }
import ./packets
import ./sparks
import ./towns

// An outline is this near to white where it's plain to see. Sky's pulses are about 140.
const pale = 150

fn paleness(color: TestColor) -> Int { min(color.r, min(color.g, color.b)) }

// Places along both edges of a town's outline, up to its receiver, each with the way out of it.
fn edges(twin: World, town: Size, step: Int) -> List<(Vec2, Vec2)> {
  receiver = twin.layout.hubs[twin.plan().wiring.towns[town].destination]
  half_width = twin.plan().fair_rate(town) * stream_width_per_rate / 2
  var found = List<(Vec2, Vec2)>()
  for cable in twin.plan().streams[town].route {
    lane = twin.layout.lane(cable, town)
    for k in 1..lane.points.size - 1 by step {
      if (lane.points[k] - receiver.at).length() < receiver.radius { continue }
      for outward in [lane.across(k), lane.across(k) * -1] {
        found.push((lane.points[k] + outward * half_width, outward))
      }
    }
  }

  found
}

// A hairline may fall between two pixels, so this takes the palest of a few.
fn line_at(viewer: Viewer, at: Vec2, outward: Vec2) -> Int {
  [at - outward, at, at + outward].map(place => paleness(viewer.color(place))).max() else 0
}

test "Sky's outline can be traced along the long road, and its stream spills past it"
    with test_tabs {
  set_time_limit(5m)
  (viewer, twin) = (looking.open(:long_road), stage.under_way(:long_road))
  viewer.draw()
  for (at, outward) in edges(twin, 1, 2) { expect line_at(viewer, at, outward) > pale }

  // The outline is 13.2 from the middle of its lane.
  for cable in twin.plan().streams[1].route {
    lane = twin.layout.lane(cable, 1)
    k = lane.points.size / 3
    expect is_sky(viewer.color(lane.points[k] + lane.across(k) * 17))
    expect is_sky(viewer.color(lane.points[k] - lane.across(k) * 17))
  }
}

// Where the sparks and their tails are, which fly over everything.
fn sparkles(twin: World) -> List<Vec2> {
  petals = towns.petals(twin)
  var found = List<Vec2>()
  for k, sender in twin.network.senders {
    for packet in sender.in_flight {
      :returning(from, queue, span) = packet.place else continue
      flight = sparks.flight(twin, from, queue, petals[k].tip, packets.seed_of(packet.number, k))
      for back in 0..=16 {
        found.push(flight.at(twin.progress(span) - F32(back) * 0.005))
      }
    }
  }

  found
}

test "every stream that takes more than its share has an unbroken outline" with test_tabs {
  set_time_limit(5m)
  scene = each(Scene.all)
  (viewer, twin) = (looking.open(scene), stage.under_way(scene))
  viewer.draw()
  var greedy_count = 0
  covered = sparkles(twin)
  for town in 0..twin.plan().streams.size {
    if twin.meter.reading(town).rate <= twin.plan().fair_rate(town) { continue }
    greedy_count += 1
    for (at, outward) in edges(twin, town, 6) {
      if covered.any(sparkle => (sparkle - at).length() < 7) { continue }
      expect line_at(viewer, at, outward) > pale
    }
  }

  expect greedy_count > 0
}

test "a narrow outline lets its stream's color through" with test_tabs {
  set_time_limit(5m)
  (viewer, twin) = (looking.open(), stage.under_way(:delta))
  viewer.tab.press_in("Cable 7", "enter")
  viewer.tab.type("Capacity", "45")
  viewer.draw()
  for k in 8..14 {
    expect is_sky(viewer.color(twin.layout.lane(1, 1).points[k]))
  }
}
