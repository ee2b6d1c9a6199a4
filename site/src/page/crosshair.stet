// The keyboard's pointer. It stays in the middle of the picture, which the arrows move under it.
import shading { Vec2 }
import extra/gestures { Motion }
import ./camera
import ./pointer
import ./viewport

// This is short enough to bring any place within the pointer's slack.
const step_pixels = 16.0

pub view Crosshair() {
  <div
    class="crosshair"
    role="application"
    aria-label="Crosshair"
    tabindex="0"
    on.focus={pointer.aim(place())}
    on.blur={pointer.lose_focus()}
    on.keydown={press(event)}
  >
    <span>"Arrows aim, and + and − zoom. Enter clicks. Space picks up and puts down."</span>
  </div>
}

fn place() -> Vec2 {
  camera.to_world(
    viewport.placement,
    F64(viewport.canvas_size.x) / 2,
    F64(viewport.canvas_size.y) / 2,
  )
}

fn press(key: KeyEvent) {
  if key.ctrl or key.alt or key.meta { return }
  match key.key {
    "Enter" => if not key.repeat { pointer.click(place()) }
    " " => if not key.repeat { pointer.pick_up_or_put_down(place()) }
    "Escape" => pointer.let_go()
    else => viewport.pan_and_zoom(motion_of(key) else return)
  }

  key.prevent_default()
  pointer.aim(place())
}

// The library's arrows move by a tenth of the picture, which is too far to aim with.
fn motion_of(key: KeyEvent) -> Motion? {
  match key.key {
    "ArrowLeft" => Motion { x: 0, y: 0, dx: step_pixels }
    "ArrowRight" => Motion { x: 0, y: 0, dx: -step_pixels }
    "ArrowUp" => Motion { x: 0, y: 0, dy: step_pixels }
    "ArrowDown" => Motion { x: 0, y: 0, dy: -step_pixels }
    "0" => none
    else => gestures.key(key, F64(viewport.canvas_size.x), F64(viewport.canvas_size.y))
  }
}
