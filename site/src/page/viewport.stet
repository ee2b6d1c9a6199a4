// The canvas's size, and where the student has panned and zoomed to. camera.stet does the sums.
import browser
import graphics
import shading { Camera2d, vec2 }
import extra/gestures { Motion, Placement }
import ./camera
import ./stage

var framed = camera.bounds_of(stage.world)
var chosen_placement: Placement? = none
pub var canvas_size = vec2(800, 600)

// The size of the part of the canvas that's above the hint and the toolbar.
var room = vec2(800, 540)

live fitted = camera.fit(@framed, @room)
pub live placement = @chosen_placement else @fitted

pub fn measure(canvas: HTMLCanvasElement, toolbar: HTMLElement) {
  graphics.resize_to_display(canvas)
  @canvas_size = vec2(F32(max(canvas.client_width, 1)), F32(max(canvas.client_height, 1)))
  @room = vec2(@canvas_size.x, F32(max(toolbar.offset_top, 1)))
}

pub fn visible() -> Camera2d { camera.visible(@placement, @canvas_size) }

pub fn pan_and_zoom(motion: Motion) {
  var moved = @placement

  // In a low window, the whole network only fits at less than the usual least scale.
  moved.follow(motion, min_scale: min(0.15, @fitted.scale), max_scale: 5.0)
  @chosen_placement = moved
}

pub fn show_all() {
  @framed = camera.bounds_of(stage.world)
  @chosen_placement = none
}
