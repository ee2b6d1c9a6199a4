// These look in the picture. The world is the same on every run, so a twin of it says where to
// look.
import shading { vec2 }
import test_tabs { open_tab }
import ./looking { brightness, is_coral, is_sky }
import ./picture/packets
import ./picture/sparks
import ./picture/towns

with test_tabs

test "cables, hubs and empty coils stand out from the ground" {
  set_time_limit(3m)
  (viewer, twin) = (looking.open(), stage.under_way(:delta))
  viewer.draw()
  expect brightness(viewer.color(vec2(820, 515))) > 50
  expect brightness(viewer.color(twin.layout.coil(8).track.at(0.7))) > 50
  expect brightness(viewer.color(vec2(1400, 500))) < 40
}

test "streams, senders and receivers have their towns' colors" {
  set_time_limit(3m)
  (viewer, twin) = (looking.open(), stage.under_way(:delta))
  viewer.draw()
  expect is_coral(viewer.color(twin.layout.lane(6, 0).at(0.4)))
  expect is_sky(viewer.color(twin.layout.lane(6, 1).at(0.4)))

  petals = towns.petals(twin)
  expect is_coral(viewer.color(vec2(150, 170))) and is_sky(viewer.color(vec2(70, 490)))
  expect is_coral(viewer.color(petals[20].tip)) and is_sky(viewer.color(petals[60].tip))
  expect is_coral(viewer.color(vec2(1440 + twin.layout.hubs[4].radius * 0.8 - 1.3, 230)))
}

test "sparks, beads and pulses are drawn where their packets are" {
  set_time_limit(5m)
  (viewer, twin) = (looking.open(), stage.under_way(:delta))
  viewer.draw()
  petals = towns.petals(twin)
  var spark_count = 0, bead_count = 0, pulse_count = 0
  for k in 0..40 by 4 {
    for packet in twin.network.senders[k].in_flight {
      if twin.ticks_since(packet.launched_at) < 30 { continue }
      seed = packets.seed_of(packet.number, k)
      match packet.place {
        :returning(from, queue, span) => {
          color = viewer.color(
            sparks.flight(twin, from, queue, petals[k].tip, seed).at(twin.progress(span))
          )
          expect color.r > 240 and color.g > 200 and color.g > color.b
          spark_count += 1
        }
        :waiting(cable, ticket, since) => {
          expect brightness(viewer.color(packets.bead_at(twin, cable, ticket, since))) > 190
          bead_count += 1
        }
        :traveling(cable, span) => {
          // Near the end of its cable, a pulse may have gone under a receiver.
          if twin.progress(span) > 0.8 { continue }
          expect brightness(viewer.color(packets.pulse_at(twin, cable, 0, span, seed).0)) > 190
          pulse_count += 1
        }
      }
    }
  }

  expect spark_count > 0 and bead_count > 0 and pulse_count > 0
}

test "a browser without WebGPU is told so" {
  tab = open_tab("/")
  expect tab.is_visible("This page needs a browser that has WebGPU.")
}
