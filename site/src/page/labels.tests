import shading { Vec2, vec2 }
import test_tabs { BoundingBox, BrowserTab, css, open_tab }
import ../looking { Lens, lens, middle, set_queue_with_twin }
import ../scenes { Scene }
import ../world { World }
import ./stage

with test_tabs

const bead_radius: F32 = 2.6

fn distance(box: BoundingBox, spot: Vec2) -> F32 {
  reach = vec2(F32(box.width), F32(box.height)) / 2
  (spot.max(middle(box) - reach).min(middle(box) + reach) - spot).length()
}

// The part of a label that its digits fill, which are 8 pixels tall.
fn digits(box: BoundingBox) -> BoundingBox {
  BoundingBox { x: box.x + 3, y: box.y + box.height / 2 - 4, width: box.width - 6, height: 8 }
}

// A count is within a few pixels of the packets in its coil's outer turn, and covers no place where
// a packet can wait.
fn expect_beside_rim(tab: BrowserTab, twin: World, id: Int) {
  Lens { origin, scale } = lens(tab, twin)
  (count, spiral) = (tab.bounding_box("Cable {id + 1}"), twin.layout.coil(id))
  past_rim =
    distance(digits(count), origin + spiral.eye * scale) - (spiral.radius + bead_radius) * scale
  expect past_rim < 6
  expect spiral.track.points.all(at => distance(count, origin + at * scale) > bead_radius * scale)
}

test "a queue's count is beside its coil's rim, however far that's stretched" {
  set_time_limit(5m)
  viewer = looking.open()
  viewer.draw()
  expect viewer.tab.texts("Cable 7") == ["27 / 200"]
  expect_beside_rim(viewer.tab, stage.under_way(:delta), 6)

  viewer.tab.click("One cable")
  var twin = stage.under_way(:bottleneck)
  for limit in [20, 360, 1200] {
    set_queue_with_twin(viewer.tab, edit twin, 4, limit)
    expect viewer.tab.texts("Cable 5") == ["20 / {limit}"]
    expect_beside_rim(viewer.tab, twin, 4)
  }
}

// A test can't read an opacity. style.css hides an idle count, unless it has the keyboard's focus.
test "a queue's count is idle while fewer than 5 are waiting, and can still take the focus" {
  set_time_limit(3m)
  tab = open_tab("/")
  busy = ["Cable 7", "Cable 10", "Cable 11"].flat_map(cable => tab.texts(cable))
  expect busy == ["27 / 200", "293 / 300", "237 / 240"]
  expect tab.texts(css(".count:not(.idle)")) == busy
  for number in [1, 2, 3, 4, 5, 6, 8, 9] {
    cable = "Cable {number}"
    expect tab.texts(cable)[0].cut(' ').0.to_int() is some(0..=4)
    tab.focus(cable)
    expect tab.is_focused(cable) and tab.count(css(".idle[aria-label='{cable}']")) == 1
  }
}

// Between them, the scenes have coils on every side of a cable. The wheel ends at the closest zoom.
test "every count is beside its own coil's rim, at any size and any zoom" {
  set_time_limit(5m)
  tab = open_tab("/")
  for round, scene in Scene.all {
    tab.click(scene.title)
    var twin = World(scene.wiring())
    cable_count = twin.plan().wiring.cables.size
    for id in 0..cable_count {
      set_queue_with_twin(tab, edit twin, id, [7, 150, 1200][(id + round) % 3])
    }

    for turns in [0, 3, 6] {
      for _ in 0..turns { tab.scroll_by(css("canvas"), 0, -400) }
      for id in 0..cable_count { expect_beside_rim(tab, twin, id) }
    }

    expect lens(tab, twin).scale > 4.99
  }
}
