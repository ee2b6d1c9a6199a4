// The buttons along the bottom of the picture.
import icons { Icon }
import ./commands
import ./pace { Pace }
import ./pointer { Hint, Tool }

pub view Toolbar(...div) {
  <div class="toolbar" ...>
    // The picture is fitted above the toolbar, and mustn't move as the pointer goes over it. So
    // all the hints lie here unseen, and keep room for the one that takes the most lines.
    <div class="hints">
      for hint in Hint.all { <p class="unseen"><span>{hint.text}</span></p> }
      <p class="hint"><span>{pointer.hint.text}</span></p>
    </div>
    <div class="segmented" role="group" aria-label="Tool">
      for tool in Tool.all {
        <button aria-pressed={pointer.tool == tool} on.click={pointer.choose(tool)}>
          {tool.title}
        </button>
      }
    </div>
    <div class="segmented" role="group" aria-label="Pace">
      for choice in Pace.all {
        <button aria-pressed={pace.chosen == choice} on.click={pace.choose(choice)}>
          {choice.title}
        </button>
      }
    </div>
    <div class="segmented">
      <button
        aria-label="Show everything"
        data-tip="Show everything"
        on.click={commands.run(:show_all)}
      >
        <Icon name={icons.maximize}/>
      </button>
      <button aria-label="Start over" data-tip="Start over" on.click={commands.run(:start_over)}>
        <Icon name={icons.rotate_ccw}/>
      </button>
    </div>
  </div>
}
