// The buttons along the bottom of the picture.
import ./stage { Pace }

pub view Toolbar() {
  <div class="toolbar">
    <div class="segmented" role="group" aria-label="Pace">
      for pace in Pace.all {
        <button aria-pressed={stage.pace == pace} on.click={stage.set_pace(pace)}>
          {pace.title}
        </button>
      }
    </div>
  </div>
}
