import shading { Vec2, vec2 }
import test_tabs { css }
import ../looking { Viewer, brightness, is_coral }
import ../picture/towns
import ../scenes { Scene }
import ../world { World }
import ./commands

with test_tabs

test "a cable that's drawn as a short cut takes its town's stream" {
  set_time_limit(5m)
  viewer = looking.open()
  viewer.draw()
  viewer.hold(vec2(900, 70), vec2(1420, 240))
  viewer.draw()
  expect 50 < brightness(viewer.color(vec2(1238, 170))) < 100

  viewer.tab.pointer_up()
  expect viewer.fair_shares() == "50.0 50.0 50.0 140.0 120.0 120.0"

  viewer.drag(vec2(900, 70), vec2(1420, 240))
  expect viewer.tab.is_visible("Those two are joined already.")
}

test "a pinched cable is narrower, and a stretched coil is larger" {
  set_time_limit(5m)
  (viewer, twin) = (looking.open(), stage.under_way(:delta))
  viewer.draw()
  (pipe, eye) = (twin.layout.pipe(6), twin.layout.coil(6).eye)
  (edge, beyond) = (pipe.track.at(0.7) - vec2(0, 20), pipe.mouth.at.mix(eye, 2))
  expect brightness(viewer.color(edge)) > 50 and brightness(viewer.color(beyond)) < 45

  viewer.point_at(eye)
  expect viewer.tab.has_text(css(".hint"), "Pull this coil")
  viewer.drag(eye, pipe.mouth.at.mix(eye, 2.6))
  viewer.drag(edge, edge + vec2(0, 60))
  expect viewer.fair_shares() == "3.3 3.3 3.3 135.2 200.0 101.4"

  // The streams take a few seconds to narrow, and until then they light up the ground.
  viewer.play(5s)
  viewer.draw()
  expect brightness(viewer.color(edge)) < 50 and brightness(viewer.color(beyond)) > 45
}

test "a town can be added and moved, a sender followed, and the view panned" {
  set_time_limit(5m)
  viewer = looking.open()
  viewer.draw()
  viewer.tap(towns.petals(stage.under_way(:delta))[40].tip)
  expect viewer.tab.is_visible("Sky's sender 1")

  viewer.tab.click("Add a town")
  viewer.tap(vec2(370, 220))
  expect viewer.fair_shares().starts_with("37.5 37.5 37.5 ") and viewer.tab.is_visible("Fern")

  viewer.tab.click("Move")
  viewer.drag(vec2(370, 220), vec2(420, 280))
  viewer.drag(vec2(1400, 500), vec2(1300, 600))
  viewer.draw()
  heart = viewer.color(vec2(320, 380))
  expect heart.g > 150 and heart.g > heart.r + 50 and heart.g > heart.b + 40
}

test "a second finger zooms, and lets go of the cable that the first one held" {
  set_time_limit(5m)
  viewer = looking.open()
  viewer.draw()
  (x, y) = viewer.on_canvas(vec2(300, 482))
  viewer.tab.finger_down(css("canvas"), x, y)
  viewer.tab.finger_down(css("canvas"), x, y + 200.0, finger: 2)
  viewer.tab.finger_move(css("canvas"), x, y + 100.0, finger: 2)
  viewer.draw()
  expect viewer.fair_shares() == "50.0 50.0 50.0 108.5 120.0 81.4"

  // Everything is now half as far from the first finger.
  expect is_coral(viewer.color(vec2(225, 326)))
  expect not is_coral(viewer.color(vec2(150, 170)))

  viewer.tab.cancel_touch()
  viewer.tab.click("Show everything")
  viewer.draw()
  expect is_coral(viewer.color(vec2(150, 170)))
}

test "a town's Trip reads \"no route\" for as long as it has none" {
  set_time_limit(5m)
  viewer = looking.open(:bottleneck)
  (tab, trips) = (viewer.tab, css(".standings td:nth-child(4)"))
  (left, right) = (vec2(520, 450), vec2(1030, 450))
  viewer.draw()
  expect tab.texts(trips).all(trip => trip.ends_with(" s"))

  // The world is paused, so the towns still get what they did.
  tab.press_in("Cable 5", "enter")
  tab.click("Cut")
  expect viewer.fair_shares() == "0.0 0.0 0.0 0.0"
  expect tab.texts(trips) == ["no route", "no route", "no route", "no route"]
  expect not tab.overflows_horizontally(css("td"))

  viewer.drag(right, left)
  viewer.play(15s)
  expect tab.is_visible("Cable 8") and viewer.fair_shares() == "0.0 0.0 0.0 0.0"
  expect tab.texts(trips) == ["no route", "no route", "no route", "no route"]

  // Nothing has been delivered for a while, so there's no trip to time yet.
  tab.click("Cut")
  viewer.drag(left, right)
  expect viewer.fair_shares() == "30.0 30.0 30.0 30.0"
  expect tab.texts(trips) == ["–", "–", "–", "–"]
}

fn capacity_shown(viewer: Viewer) -> Int {
  viewer.tab.value("Capacity").to_int() else panic("not a number")
}

test "a cable that's grabbed near its middle widens steadily" {
  set_time_limit(5m)
  (viewer, track) =
    (looking.open(:bottleneck), World(Scene.bottleneck.wiring()).layout.pipe(0).track)
  viewer.draw()
  k = track.points.size / 3
  (from, outward) = (track.points[k] - track.across(k) * 2, track.across(k) * -1)
  viewer.hold(from, from + outward * 15)
  capacities = List.filled_by(8, step => {
    viewer.point_at(from + outward * F32(18 + 3 * step))
    capacity_shown(viewer)
  })

  expect capacities == capacities.sorted() and capacities[0] > 130
}

// Drags something out and back through the same places, and expects the same settings at each.
fn expect_to_retrace(viewer: Viewer, slider: Str, setting: Int, from: Vec2, way: Vec2) {
  viewer.hold(from, from + way * 20)
  settings = [20.0, 30.0, 40.0, 30.0, 20.0, 0.0].map(distance => {
    viewer.point_at(from + way * F32(distance))
    viewer.tab.value(slider)
  })

  viewer.tab.pointer_up()
  expect settings[0] == settings[4] and settings[1] == settings[3]
  expect settings[0] != "{setting}" and settings[5] == "{setting}"
}

test "what a drag sets depends on where the pointer is, and not on how it got there" {
  set_time_limit(20m)
  (viewer, twin) = (looking.open(:bottleneck), World(Scene.bottleneck.wiring()))
  viewer.draw()
  for id, cable in twin.plan().wiring.cables {
    (pipe, eye) = (twin.layout.pipe(id), twin.layout.coil(id).eye)
    k = pipe.track.points.size / 3
    across = pipe.track.across(k)
    for side in [across, across * -1] {
      expect_to_retrace(viewer, "Capacity", cable.capacity, pipe.track.points[k] + side, side)
    }

    outward = (eye - pipe.mouth.at).normalize_or_zero()
    expect_to_retrace(viewer, "Queue", cable.queue_limit, eye, outward)
  }
}

test "a cable that's cut while it's held stays cut" {
  set_time_limit(5m)
  viewer = looking.open(:bottleneck)
  viewer.draw()
  viewer.hold(vec2(800, 470), vec2(800, 490))
  viewer.tab.press("x")
  viewer.point_at(vec2(800, 510))

  // The pointer is still on the cable, which has no outline to draw now.
  viewer.draw()
  viewer.tab.pointer_up()
  expect viewer.fair_shares() == "0.0 0.0 0.0 0.0" and viewer.tab.count(css(".count")) == 6
}

test "a sender that has been beaten down can be followed by clicking its petal" {
  set_time_limit(5m)
  (viewer, twin) = (looking.open(:near_and_far), stage.under_way(:near_and_far))
  viewer.draw()
  seat = twin.network.senders[91..].find_where(sender => sender.allowance == 1)
    else panic("Sky has such senders")
  viewer.tap(towns.petals(twin)[91 + seat].tip)
  expect viewer.tab.is_visible("Sky's sender {seat + 2}")
}

test "a cable that's cut in the middle of a click stays unchosen" {
  set_time_limit(5m)
  (viewer, eye) = (looking.open(), World(Scene.delta.wiring()).layout.coil(6).eye)
  tab = viewer.tab
  viewer.draw()
  viewer.tap(eye)
  expect tab.texts(css(".inspector h2")) == ["Cable 7"]

  tab.pointer_down()
  tab.press("x")
  tab.pointer_up()
  expect tab.count(css("[aria-label='Cable 7']")) == 0 and tab.count(css(".inspector")) == 0
  (before, ledger) = (tab.screen(), tab.texts(css(".made")))
  tab.press("q")
  tab.press("x")
  expect tab.screen() == before

  viewer.play(2s)
  viewer.draw()
  expect tab.texts(css(".made")) != ledger
}

// The claim in selection.stet says so, and Q would panic if it were given a cable that had been
// cut.
test "whatever key is pressed in the middle of a click or a drag, what's chosen is still there" {
  set_time_limit(10m)
  (viewer, layout) = (looking.open(), World(Scene.delta.wiring()).layout)
  tab = viewer.tab
  viewer.draw()
  for place in [layout.coil(6).eye, layout.pipe(6).track.at(0.7)] {
    for command in commands.all {
      for is_dragged in [false, true] {
        viewer.tap(place)
        expect tab.texts(css(".inspector h2")) == ["Cable 7"]
        tab.pointer_down()
        tab.press(command.keys)
        if is_dragged {
          viewer.point_at(place + vec2(0, 30))
          viewer.point_at(place)
        }

        tab.pointer_up()

        tab.press("q")
        if command.id is :cut | :pick(:found) { tab.press("shift+r") }
        tab.press("d")
      }
    }
  }
}

// ## Which panel is open

// The heading of the panel that's open, if any is.
fn panel(viewer: Viewer) -> Text { viewer.tab.texts(css(".inspector h2")).join(", ") }

test "a cable's panel stays open through clicks on hubs and petals, and open ground closes it" {
  set_time_limit(5m)
  (viewer, twin) = (looking.open(), stage.under_way(:delta))
  viewer.draw()
  viewer.tap(twin.layout.coil(6).eye)
  for hub in [vec2(820, 470), vec2(1440, 230)] {
    viewer.tap(hub)
    expect panel(viewer) == "Cable 7" and viewer.tab.is_visible("Coral's sender 21")
  }

  viewer.tap(towns.petals(twin)[44].tip)
  expect panel(viewer) == "Cable 7" and viewer.tab.is_visible("Sky's sender 5")
  viewer.tap(vec2(1400, 500))
  expect panel(viewer) == "" and viewer.tab.is_visible("Sky's sender 5")
}

test "adding a town leaves a cable's panel open, and one that's refused leaves a town's" {
  set_time_limit(5m)
  viewer = looking.open()
  tab = viewer.tab
  viewer.draw()
  tab.press_in("Cable 7", "enter")
  for place in [vec2(370, 220), vec2(1300, 500)] {
    tab.click("Add a town")
    viewer.tap(place)
    expect panel(viewer) == "Cable 7"
  }

  expect viewer.fair_shares() == "37.5 37.5 37.5 94.2 145.0 70.7 37.5 160.0"
  for cable in ["Cable 12", "Cable 13"] {
    tab.press_in(cable, "enter")
    expect settings(viewer) == ["160", "60", "First come"]
  }

  tab.press_in("Follow Pearl", "enter")
  tab.click("Add a town")
  viewer.tap(vec2(420, 700))
  expect tab.is_visible("There are no colors left for another town.") and panel(viewer) == "Pearl"
  expect tab.texts(css("[aria-label=Tool] [aria-pressed=true]")) == ["Add a town"]
}

// The chosen cable's capacity, and its queue's limit and kind.
fn settings(viewer: Viewer) -> List<Text> {
  [viewer.tab.value("Capacity"), viewer.tab.value("Queue")]
    + viewer.tab.texts(css(".inspector [aria-pressed=true]"))
}

test "a cable that's drawn opens its panel under a new number, and one that's refused doesn't" {
  set_time_limit(5m)
  (viewer, junction, shares) = (looking.open(:bottleneck), vec2(1030, 450), "70.0 70.0 70.0 70.0")
  tab = viewer.tab
  viewer.draw()
  tab.press_in("Follow Coral", "enter")
  viewer.drag(junction, vec2(1030, 530))
  expect tab.is_visible("Drag farther to draw a cable.") and panel(viewer) == "Coral"
  expect viewer.fair_shares() == shares

  for cable in ["Cable 8", "Cable 9"] {
    viewer.drag(junction, vec2(900, 750))
    expect panel(viewer) == cable and settings(viewer) == ["120", "120", "First come"]
    expect tab.is_visible("This isn't on any town's shortest way yet.")
    expect viewer.fair_shares() == shares
    tab.click("Cut")
    expect viewer.fair_shares() == shares
  }
}

test "moving a junction leaves a town's panel open, and pulling a coil opens its cable's" {
  set_time_limit(5m)
  (viewer, layout) = (looking.open(:bottleneck), World(Scene.bottleneck.wiring()).layout)
  tab = viewer.tab
  viewer.draw()
  tab.press_in("Follow Sky", "enter")
  tab.click("Move")
  before = tab.bounding_box("Cable 7")
  viewer.drag(vec2(1030, 450), vec2(1030, 530))
  expect tab.bounding_box("Cable 7") != before and panel(viewer) == "Sky"

  eye = layout.coil(0).eye
  viewer.drag(eye, layout.pipe(0).mouth.at.mix(eye, 2))
  expect (tab.value("Queue").to_int() else 0) > 60
  expect panel(viewer) == "Cable 1" and tab.is_visible("Sky's sender 1")
}
