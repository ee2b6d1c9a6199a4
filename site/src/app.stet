// The page. It finds a GPU, and then moves the world on and draws it at each frame.
import browser
import gpu
import extra/gestures
import widgets/toasts
import widgets/tooltips
import ./page/commands
import ./page/crosshair { Crosshair }
import ./page/labels { Labels }
import ./page/pace
import ./page/panel { Panel }
import ./page/pointer
import ./page/stage
import ./page/toolbar { Toolbar }
import ./page/viewport
import ./picture/painter { Painter }

// A hidden tab gets no frames, and the world doesn't try to catch up afterward.
const longest_frame_ms = 100.0

var screen: HTMLCanvasElement? = none
var toolbar: HTMLElement? = none
var has_gpu: Bool? = none

// A browser may take its GPU away, as after a long sleep, and then have none for a while.
task find_gpu {
  loop {
    @has_gpu = await gpu.start()
    if @has_gpu == true {
      await gpu.lost()
      @has_gpu = none
    }

    await sleep(2s)
  }
}

task play {
  run while @has_gpu == true and @screen is some(canvas) and @toolbar is some(toolbar)

  var painter = Painter()
  var last_frame = await Window.next_frame()
  loop {
    now = await Window.next_frame()
    stage.advance(F32(min(now - last_frame, longest_frame_ms) / 1000.0) * pace.chosen.speed)
    viewport.measure(canvas, toolbar)
    painter.paint(canvas, viewport.visible(), stage.world, pointer.marks())
    last_frame = now
  }
}

view Page() {
  <main class="dark" on.keydown={commands.press(event)}>
    <div class="stage">
      <canvas
        role="img"
        aria-label="Towns of senders push packets through shared cables, whose queues are spirals."
        class.over-something={pointer.is_over_something}
        on.mount={@screen = element}
        on.pointerdown={pointer.press(event)}
        on.pointermove={pointer.move(event)}
        on.pointerup={pointer.lift(event)}
        on.pointercancel={pointer.cancel(event)}
        on.pointerleave={pointer.let_go()}
        on.wheel.prevent={viewport.pan_and_zoom(gestures.wheel(event, always_zooms: true))}
      ></canvas>
      <Crosshair/>
      <Labels/>
      <Toolbar on.mount={@toolbar = element}/>
      if @has_gpu == false {
        <p class="alert">"This page needs a browser that has WebGPU."</p>
      }
    </div>
    <Panel/>
    <tooltips.Tooltips/>
    <toasts.ToastList/>
  </main>
}
