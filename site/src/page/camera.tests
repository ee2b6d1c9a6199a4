import test_tabs { css, wait }
import ../looking { Lens, lens }
import ../scenes { Scene }

test "Show everything makes no room for a junction whose last cable was cut" with test_tabs {
  set_time_limit(5m)
  viewer = looking.open(:bottleneck)
  viewer.draw()
  tab = viewer.tab
  before = tab.bounding_boxes(css(".town"))
  for _ in 0..3 { tab.scroll_by(css("canvas"), 0, 400) }
  coral = tab.bounding_box("Follow Coral")
  tab.point_at(css("canvas"), coral.x + coral.width / 2, coral.y + coral.height / 2)
  tab.pointer_down()
  tab.point_at(css("canvas"), 940.0, 20.0)
  tab.pointer_up()
  tab.click("Cut")
  tab.click("Show everything")
  expect tab.bounding_boxes(css(".town")) == before
}

test "Show everything shows a coil that has been stretched off the screen" with test_tabs {
  set_time_limit(5m)
  viewer = looking.open(:near_and_far)
  viewer.draw()
  tab = viewer.tab
  tab.press_in("Cable 3", "enter")
  tab.type("Queue", "1200")
  expect tab.bounding_box("Cable 3").x < 0
  tab.click("Show everything")
  expect tab.bounding_box("Cable 3").x >= 0
}

test "on a phone, the whole coil of Near and far's Cable 4 is above the hint" with test_tabs {
  set_time_limit(5m)
  (tab, twin) = (looking.open().tab, World(Scene.near_and_far.wiring()))
  tab.resize(360, 640)
  for button in ["Near and far", "Show everything"] {
    tab.click(button)
    wait(34ms)
    Lens { origin, scale } = lens(tab, twin)
    coil = twin.layout.coil(3)
    expect F64(origin.y + (coil.eye.y + coil.radius) * scale)
      < tab.bounding_box(css(".hint span")).y
  }
}
