// These look in the picture. The world is the same on every run, so a twin of it says where to
// look.
import shading { vec2 }
import test_tabs { open_tab }
import ./looking { brightness, is_coral, is_sky }
import ./picture/towns

with test_tabs

test "cables, hubs and empty coils stand out from the ground" {
  set_time_limit(3m)
  (viewer, twin) = (looking.open(), stage.under_way(:delta))
  viewer.draw()
  expect brightness(viewer.color(vec2(820, 515))) > 50
  expect brightness(viewer.color(twin.layout.coil(8).track.at(0.7))) > 50
  expect brightness(viewer.color(vec2(1400, 500))) < 40
}

test "streams, senders and receivers have their towns' colors" {
  set_time_limit(3m)
  (viewer, twin) = (looking.open(), stage.under_way(:delta))
  viewer.draw()
  expect is_coral(viewer.color(twin.layout.lane(6, 0).at(0.4)))
  expect is_sky(viewer.color(twin.layout.lane(6, 1).at(0.4)))

  petals = towns.petals(twin)
  expect is_coral(viewer.color(vec2(150, 170))) and is_sky(viewer.color(vec2(70, 490)))
  expect is_coral(viewer.color(petals[20].tip)) and is_sky(viewer.color(petals[60].tip))
  expect is_coral(viewer.color(vec2(1440 + twin.layout.hubs[4].radius * 0.8 - 1.3, 230)))
}

test "a browser without WebGPU is told so" {
  tab = open_tab("/")
  expect tab.is_visible("This page needs a browser that has WebGPU.")
}
