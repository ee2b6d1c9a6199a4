import test_tabs { BrowserTab, css, wait }
import ../looking { Lens, discs, lens, set_queue_with_twin }
import ../rules/samples { with_cable }
import ../scenes { Scene }
import ./pointer { Tool }
import ./stage

test "Show everything makes no room for a junction whose last cable was cut" with test_tabs {
  set_time_limit(5m)
  viewer = looking.open(:bottleneck)
  viewer.draw()
  tab = viewer.tab
  before = tab.bounding_boxes(css(".town"))
  for _ in 0..3 { tab.scroll_by(css("canvas"), 0, 400) }
  coral = tab.bounding_box("Follow Coral")
  tab.point_at(css("canvas"), coral.x + coral.width / 2, coral.y + coral.height / 2)
  tab.pointer_down()
  tab.point_at(css("canvas"), 940.0, 20.0)
  tab.pointer_up()
  tab.click("Cut")
  tab.click("Show everything")
  expect tab.bounding_boxes(css(".town")) == before
}

test "Show everything shows a coil that has been stretched off the screen" with test_tabs {
  set_time_limit(5m)
  viewer = looking.open(:near_and_far)
  viewer.draw()
  tab = viewer.tab
  tab.press_in("Cable 3", "enter")
  tab.type("Queue", "1200")
  expect tab.bounding_box("Cable 3").x < 0
  tab.click("Show everything")
  expect tab.bounding_box("Cable 3").x >= 0
}

test "on a phone, the whole coil of Near and far's Cable 4 is above the hint" with test_tabs {
  set_time_limit(5m)
  (tab, twin) = (looking.open().tab, World(Scene.near_and_far.wiring()))
  tab.resize(360, 640)
  for button in ["Near and far", "Show everything"] {
    tab.click(button)
    wait(34ms)
    Lens { origin, scale } = lens(tab, twin)
    coil = twin.layout.coil(3)
    expect F64(origin.y + (coil.eye.y + coil.radius) * scale)
      < tab.bounding_box(css(".hint span")).y
  }
}

// Every petal, hub and coil is on the canvas, and above all that the page shows along its bottom.
fn expect_in_the_clear(tab: BrowserTab, twin: World) {
  Lens { origin, scale } = lens(tab, twin)
  canvas = tab.bounding_box(css("canvas"))
  covers = tab.bounding_boxes(css(".hint span, .toolbar .segmented"))
  floor = covers.map(box => box.y).min() else panic("there's no toolbar")
  for disc in discs(twin) {
    low = origin + (disc.middle - disc.radius) * scale
    high = origin + (disc.middle + disc.radius) * scale
    expect F64(low.x) > canvas.x and F64(high.x) < canvas.x + canvas.width
    expect F64(low.y) > canvas.y and F64(high.y) < floor
  }
}

test "a scene as it opens, and Show everything, keep all of it clear of the toolbar"
    with test_tabs {
  set_time_limit(10m)
  tab = looking.open().tab
  for scene in Scene.all {
    tab.click(scene.title)
    opened = stage.under_way(scene)
    for (width, height) in [(360, 640), (390, 780), (640, 360), (1300, 720)] {
      tab.resize(width, height)
      wait(34ms)
      expect_in_the_clear(tab, opened)
    }

    var twin = opened
    set_queue_with_twin(tab, edit twin, 4, 1200)
    for (width, height) in [(360, 640), (390, 780), (640, 360), (1300, 720)] {
      tab.resize(width, height)
      wait(34ms)
      tab.click("Show everything")
      expect_in_the_clear(tab, twin)
    }
  }
}

// The hint changes with the tool and with what's pointed at, and some take more lines than others.
test "whichever hint shows, in a window of any width, the picture is clear of it and holds still"
    with test_tabs {
  set_time_limit(10m)
  (tab, twin) = (looking.open().tab, stage.under_way(:delta))
  places = [twin.layout.coil(6).eye, twin.layout.hubs[0].at]
  var uneven_count = 0
  for width in 280..=880 by 60 {
    tab.resize(width, 520)
    tab.click("Add a town")
    wait(34ms)
    tab.click("Show everything")
    first = lens(tab, twin)
    var heights = Set<Int>()
    for tool in Tool.all {
      tab.click(tool.title)
      for place in places {
        spot = first.origin + place * first.scale
        tab.point_at(css("canvas"), F64(spot.x), F64(spot.y))
        wait(34ms)
        expect lens(tab, twin) == first
        expect_in_the_clear(tab, twin)
        heights.add(tab.bounding_box(css(".hint span")).height.to_int_clamped())
      }
    }

    if heights.size > 1 { uneven_count += 1 }
  }

  expect uneven_count > 0
}

test "in a low window, dragging the ground moves the picture and doesn't zoom it" with test_tabs {
  set_time_limit(5m)
  (tab, twin) = (looking.open().tab, World(Scene.delta.wiring()))
  tab.resize(640, 360)
  wait(34ms)
  before = lens(tab, twin)
  tab.point_at(css("canvas"), 40.0, 40.0)
  tab.pointer_down()
  tab.point_at(css("canvas"), 90.0, 40.0)
  tab.pointer_up()
  after = lens(tab, twin)
  expect (after.scale - before.scale).abs() < 0.001
  expect (after.origin.x - before.origin.x - 50).abs() < 0.5
}

test "what was fitted stays in view as the world plays on, and its petals grow" {
  set_time_limit(5m)
  var world = stage.under_way(each(Scene.all))
  world.rewire(with_cable(world.plan().wiring, 4, queue_limit: 1200))
  Bounds { low, high } = bounds_of(world)
  for _ in 0..120 {
    world.advance(1)
    expect discs(world).all(disc => disc.middle.max(low).min(high) == disc.middle)
  }
}
