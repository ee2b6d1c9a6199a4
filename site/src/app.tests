// These look in the picture. The world is the same on every run, so a twin of it says where to
// look.
import math { tau }
import shading { Vec2, direction, vec2 }
import test_tabs { TestColor, css, open_tab, wait }
import ./layout/track { Track }
import ./looking { Viewer, brightness, is_coral, is_sky }
import ./picture/packets
import ./picture/sparks
import ./picture/towns

with test_tabs

test "cables, hubs and empty coils stand out from the ground" {
  set_time_limit(5m)
  (viewer, twin) = (looking.open(), stage.under_way(:delta))
  viewer.draw()
  expect brightness(viewer.color(vec2(820, 515))) > 50
  expect brightness(viewer.color(twin.layout.coil(8).track.at(0.7))) > 50
  expect brightness(viewer.color(vec2(1400, 500))) < 40
}

test "streams, senders and receivers have their towns' colors" {
  set_time_limit(5m)
  (viewer, twin) = (looking.open(), stage.under_way(:delta))
  viewer.draw()
  expect is_coral(viewer.color(twin.layout.lane(6, 0).at(0.4)))
  expect is_sky(viewer.color(twin.layout.lane(6, 1).at(0.4)))

  petals = towns.petals(twin)
  expect is_coral(viewer.color(vec2(150, 170))) and is_sky(viewer.color(vec2(70, 490)))
  expect is_coral(viewer.color(petals[20].tip)) and is_sky(viewer.color(petals[60].tip))
  expect is_coral(viewer.color(vec2(1440 + twin.layout.hubs[4].radius * 0.8 - 1.3, 230)))
}

test "sparks, beads and pulses are drawn where their packets are" {
  set_time_limit(5m)
  (viewer, twin) = (looking.open(), stage.under_way(:delta))
  viewer.draw()
  petals = towns.petals(twin)
  var spark_count = 0, bead_count = 0, pulse_count = 0
  for k in 0..40 by 4 {
    for packet in twin.network.senders[k].in_flight {
      if twin.ticks_since(packet.launched_at) < 30 { continue }
      seed = packets.seed_of(packet.number, k)
      match packet.place {
        :returning(from, queue, span) => {
          color = viewer.color(
            sparks.flight(twin, from, queue, petals[k].tip, seed).at(twin.progress(span))
          )
          expect color.r > 240 and color.g > 200 and color.g > color.b
          spark_count += 1
        }
        :waiting(cable, ticket, since) => {
          expect brightness(viewer.color(packets.bead_at(twin, cable, ticket, since))) > 190
          bead_count += 1
        }
        :traveling(cable, span) => {
          // Near the end of its cable, a pulse may have gone under a receiver.
          if twin.progress(span) > 0.8 { continue }
          expect brightness(viewer.color(packets.pulse_at(twin, cable, 0, span, seed).0)) > 190
          pulse_count += 1
        }
      }
    }
  }

  expect spark_count > 0 and bead_count > 0 and pulse_count > 0
}

test "an overflowing coil's eye burns, and the followed sender's packets are ringed" {
  set_time_limit(5m)
  (viewer, twin) = (looking.open(), stage.under_way(:delta))
  viewer.draw()

  // Sparks fly west from here, so it's the eye alone that lights its east side.
  burning = viewer.color(twin.layout.coil(10).eye + vec2(4.5, 0))
  expect burning.r > 225 and burning.r > burning.b + 60
  expect brightness(viewer.color(twin.layout.coil(8).eye)) < 110

  var ringed = 0
  for packet in twin.network.senders[20].in_flight {
    :traveling(cable, span) = packet.place else continue
    if twin.ticks_since(packet.launched_at) < 30 { continue }
    (at, heading) = packets.pulse_at(twin, cable, 0, span, packets.seed_of(packet.number, 20))
    expect viewer.color(at + heading * 6.4).b > 140 and viewer.color(at - heading * 6.4).b > 140
    ringed += 1
  }

  expect ringed > 1
}

// The colors at this distance to one side of a lane, at several places along it.
fn beside(viewer: Viewer, lane: Track, distance: F32) -> List<TestColor> {
  List.filled_by(5, k => viewer.color(lane.points[6 + k] + lane.across(6 + k) * distance))
}

// Both towns' fair shares are 150 packets a second, so each outline is 18 from the middle of its
// lane.
test "a starved stream leaves its outline empty, and a greedy one spills over it" {
  set_time_limit(5m)
  (viewer, twin) = (looking.open(:near_and_far), stage.under_way(:near_and_far))
  viewer.draw()

  starved = twin.layout.lane(2, 1)
  expect beside(viewer, starved, 0).all(is_sky)
  expect beside(viewer, starved, 14).all(color => brightness(color) < 90)
  expect beside(viewer, starved, 18).all(color => color.r > 130)
  expect beside(viewer, starved, -18).all(color => color.r > 130)
  expect beside(viewer, starved, 23).all(color => brightness(color) < 90)

  greedy = twin.layout.lane(0, 0)
  expect beside(viewer, greedy, 22).all(color => is_coral(color) and color.r > 130)
}

// How many times it turns bright on the way around a circle.
fn bright_runs(viewer: Viewer, middle: Vec2, radius: F32) -> Int {
  are_bright = List.filled_by(
    120,
    k => brightness(viewer.color(middle + direction(F32(k) * tau / 120) * radius)) > 150,
  )
  List.filled_by(120, k => are_bright[k] and not are_bright[(k + 1) % 120]).count(ends => ends)
}

// No sparks fly near this coil, and nothing waits in it.
test "a coil that isn't chosen shows its kind by the shape of its marks" {
  set_time_limit(5m)
  (viewer, twin) = (looking.open(), stage.under_way(:delta))
  coil = twin.layout.coil(7)
  var runs = List<Int>(), bars = List<Bool>()
  for kind in ["First come", "Early drop", "Take turns"] {
    viewer.tab.press_in("Cable 8", "enter")
    viewer.tab.click(kind)
    viewer.tab.press_in("Cable 3", "enter")
    viewer.draw()
    runs.push(bright_runs(viewer, coil.eye, coil.radius + 5.5))
    bars.push(
      viewer.color(
        coil.track.at(23.0 / 90) + (coil.eye - coil.track.at(23.0 / 90)).normalize_or_zero() * 4
      ).b > 200
    )
  }

  expect runs == [0, 13, 3] and bars == [false, true, false]
}

test "the world is drawn again after the GPU has been lost" {
  set_time_limit(5m)
  viewer = looking.open()
  viewer.draw()
  viewer.tab.lose_gpu(missing_for: 1s)
  wait(2050ms)
  viewer.draw()
  expect is_coral(viewer.color(vec2(150, 170)))
  expect brightness(viewer.color(vec2(820, 515))) > 50
}

test "on a phone, the controls and every column of the table fit" {
  set_time_limit(5m)
  tab = open_tab("/")
  tab.resize(390, 800)
  for part in [".toolbar", "aside", "html"] { expect not tab.overflows_horizontally(css(part)) }
  trip = tab.bounding_box(css("th", text: "Trip"))
  expect trip.x + trip.width <= 390.0
  expect tab.texts(css(".standings td:nth-child(3)"))
    == ["50.0", "50.0", "50.0", "108.5", "120.0", "81.4"]
  expect not tab.overflows_horizontally(css("th, td"))
}

test "a browser without WebGPU is told so" {
  set_time_limit(5m)
  tab = open_tab("/")
  expect tab.is_visible("This page needs a browser that has WebGPU.")
}
