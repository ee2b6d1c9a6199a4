import shading { Vec2, vec2 }
import test_tabs { css }
import ../looking { Viewer }

with test_tabs

// A student with no mouse. `x` and `y` are how far the crosshair has gone, in the first view's
// pixels.
data Typist { viewer: Viewer, x: F64, y: F64 }

fn Typist.new(viewer: Viewer) -> Typist {
  box = viewer.tab.bounding_box(css("canvas"))
  viewer.tab.focus("Crosshair")
  Typist { viewer, x: box.width / 2, y: box.height / 2 }
}

// Presses one of two arrows until it has gone about this far, and returns how far it went.
fn Typist.walk(self, pixels: F64, back: Str, forward: Str) -> F64 {
  steps = (pixels / 16).round()
  for _ in 0..steps.abs().to_int_clamped() {
    @viewer.tab.press(if steps < 0 { back } else { forward })
  }

  steps * 16
}

fn Typist.press_at(edit self, place: Vec2, key: Str) {
  (x, y) = @viewer.on_canvas(place)
  @x += @walk(x - @x, "left", "right")
  @y += @walk(y - @y, "up", "down")
  @viewer.tab.press(key)
}

test "a cable that was cut from the keyboard can be drawn again from it" {
  set_time_limit(5m)
  viewer = looking.open(:bottleneck)
  viewer.draw()
  viewer.tab.press_in("Cable 5", "enter")
  viewer.tab.press("x")
  expect viewer.fair_shares() == "0.0 0.0 0.0 0.0"

  var typist = Typist(viewer)
  typist.press_at(vec2(520, 450), "space")
  typist.press_at(vec2(1030, 450), "space")
  expect viewer.fair_shares() == "30.0 30.0 30.0 30.0"
}
