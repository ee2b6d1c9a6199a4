import shading { Vec2, vec2 }
import test_tabs { css }
import ../looking { Viewer }
import ../picture/towns
import ./camera
import ./pointer { Tool }
import ./stage

with test_tabs

// A student with no mouse. `x` and `y` are how far the crosshair has gone, in the first view's
// pixels.
data Typist { viewer: Viewer, x: F64, y: F64 }

fn Typist.new(viewer: Viewer) -> Typist {
  box = viewer.tab.bounding_box(css("canvas"))
  viewer.tab.focus("Crosshair")
  Typist { viewer, x: box.width / 2, y: box.height / 2 }
}

// Presses one of two arrows until it has gone about this far, and returns how far it went.
fn Typist.walk(self, pixels: F64, back: Str, forward: Str) -> F64 {
  steps = (pixels / 16).round()
  for _ in 0..steps.abs().to_int_clamped() {
    @viewer.tab.press(if steps < 0 { back } else { forward })
  }

  steps * 16
}

fn Typist.press_at(edit self, place: Vec2, key: Str) {
  (x, y) = @viewer.on_canvas(place)
  @x += @walk(x - @x, "left", "right")
  @y += @walk(y - @y, "up", "down")
  @viewer.tab.press(key)
}

test "a cable that was cut from the keyboard can be drawn again from it" {
  set_time_limit(5m)
  viewer = looking.open(:bottleneck)
  viewer.draw()
  viewer.tab.press_in("Cable 5", "enter")
  viewer.tab.press("x")
  expect viewer.fair_shares() == "0.0 0.0 0.0 0.0"

  var typist = Typist(viewer)
  typist.press_at(vec2(520, 450), "space")
  typist.press_at(vec2(1030, 450), "space")
  expect viewer.fair_shares() == "30.0 30.0 30.0 30.0"
}

fn coral_from_sky(viewer: Viewer) -> F64 {
  viewer.tab.bounding_box("Follow Coral").x - viewer.tab.bounding_box("Follow Sky").x
}

// The match has to name every tool, so a new one needs its keys too.
test "every tool can be used from the keyboard" {
  set_time_limit(5m)
  viewer = looking.open(:bottleneck)
  viewer.draw()
  var typist = Typist(viewer)
  for tool in Tool.all {
    viewer.tab.press_in(tool.title, "enter")
    viewer.tab.focus("Crosshair")
    match tool {
      :draw => {
        typist.press_at(vec2(520, 450), "space")
        typist.press_at(vec2(520, 250), "escape")
        expect not viewer.tab.is_visible("Cable 8")
        typist.press_at(vec2(300, 110), "space")
        typist.press_at(vec2(500, 110), "space")
        expect viewer.tab.is_visible("Cable 8")
      }
      :move => {
        before = coral_from_sky(viewer)
        typist.press_at(vec2(300, 110), "space")
        for key in ["left", "left", "space", "left"] { viewer.tab.press(key) }
        typist.x -= 48
        expect (coral_from_sky(viewer) - (before - 32)).abs() < 1
      }
      :found => {
        typist.press_at(vec2(300, 110), "enter")
        expect viewer.tab.is_visible("A town needs more room than that.")
        typist.press_at(vec2(450, -20), "enter")
        expect viewer.tab.is_visible("Follow Orchid")
      }
    }
  }
}

test "the keyboard can zoom, and follow any sender" {
  set_time_limit(5m)
  (viewer, twin) = (looking.open(:bottleneck), stage.under_way(:bottleneck))
  viewer.draw()
  var typist = Typist(viewer)
  tips = towns.petals(twin).values()[50..100].map(petal => petal.tip)
  typist.press_at(tips[25], "enter")

  // The arrows stop a few pixels from that tip, where another may be nearer.
  place = camera.to_world(viewer.placement(), typist.x, typist.y)
  distances = tips.map(tip => (tip - place).length())
  seat = distances.find_where(own => distances.all(other => own <= other)) else panic("no tips")
  expect seat > 0 and viewer.tab.is_visible("Sky's sender {seat + 1}")

  before = coral_from_sky(viewer)
  viewer.tab.press("+")
  expect coral_from_sky(viewer) > before * 1.1
}

test "a drag that the mouse begins goes on when the crosshair loses the focus to it" {
  set_time_limit(5m)
  viewer = looking.open(:bottleneck)
  viewer.draw()
  viewer.tab.focus("Crosshair")
  viewer.drag(vec2(520, 450), vec2(1300, 260))
  expect viewer.tab.is_visible("Cable 8")
}
