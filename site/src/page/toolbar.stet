// The buttons along the bottom of the picture.
import ./pointer { Tool }
import ./stage { Pace }

pub view Toolbar() {
  <div class="toolbar">
    <p class="hint">{pointer.hint(pointer.tool, pointer.hovered)}</p>
    <div class="segmented" role="group" aria-label="Tool">
      for tool in Tool.all {
        <button aria-pressed={pointer.tool == tool} on.click={pointer.choose(tool)}>
          {tool.title}
        </button>
      }
    </div>
    <div class="segmented" role="group" aria-label="Pace">
      for pace in Pace.all {
        <button aria-pressed={stage.pace == pace} on.click={stage.set_pace(pace)}>
          {pace.title}
        </button>
      }
    </div>
  </div>
}
