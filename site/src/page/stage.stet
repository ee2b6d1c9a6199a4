// The world that the page shows, and how it's being watched.
import browser
import graphics
import shading { vec2 }
import ../picture/layers
import ../picture/picture
import ../report { Report }
import ../scenes { Scene }
import ../world { World }
import ./camera

// A scene opens this far in, just as its queues begin to overflow.
const head_start_seconds: F32 = 36

const first_followed = 20

pub table Pace | title: Str | speed: F32 {
  paused       | "Pause"    | 0
  slow         | "Slow"     | 0.2
  normal       | "Play"     | 1
  fast         | "Fast"     | 5
}

pub var pace = Pace.normal
pub var scene = Scene.delta
pub var world = under_way(:delta)
pub var followed: Size = first_followed
pub var figures = Report(@world, first_followed)
var canvas_size = vec2(1, 1)

pub live placement = camera.fit(@scene.wiring(), @canvas_size)

pub fn under_way(start: Scene) -> World {
  var started = World(start.wiring())
  started.advance(head_start_seconds)
  started
}

// Figures that changed at every frame couldn't be read.
task refresh_figures {
  loop {
    await sleep(250ms)
    refresh()
  }
}

fn refresh() { @figures = Report(@world, @followed) }

pub fn open(chosen: Scene) {
  @scene = chosen
  @world = under_way(chosen)
  @followed = first_followed
  refresh()
}

pub fn set_pace(chosen: Pace) { @pace = chosen }

pub fn advance(seconds: F32) { @world.advance(seconds * @pace.speed) }

pub fn draw(canvas: HTMLCanvasElement) {
  graphics.resize_to_display(canvas)
  @canvas_size = vec2(F32(max(canvas.client_width, 1)), F32(max(canvas.client_height, 1)))

  picture.draw(canvas, camera.visible(@placement, @canvas_size), layers.of(@world))
}
