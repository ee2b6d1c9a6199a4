// The words that lie over the picture. The pointer goes straight through them, but they're buttons,
// so that a cable or a town can be chosen from the keyboard.
import shading { Vec2, round }
import ./camera
import ./readout
import ./selection
import ./viewport

// In a smaller picture the labels would hide more than they tell.
const least_scale = 0.45

pub view Labels() {
  <div class="labels" class.crowded={viewport.placement.scale < least_scale}>
    for gauge in readout.figures.gauges key gauge.id {
      crown = readout.anchors.crown(gauge.id)
      <Label
        at={crown.at}
        toward={crown.heading}
        class="count"
        aria-label="Cable {gauge.id + 1}"
        class.idle={gauge.waiting < 5}
        on.click={selection.click(:cable(gauge.id))}
      >
        "{gauge.waiting} / {gauge.queue_limit}"
      </Label>
    }
    for row in readout.figures.standings key row.town {
      <Label
        at={readout.anchors.home(row.town)}
        class="town"
        aria-label="Follow {row.name}"
        on.click={selection.choose_town(row.town)}
      >
        {row.name}
      </Label>
    }
  </div>
}

// A label is centered on its place, or lies wholly to one side of it, toward a point of the
// compass. It's moved by its own size, which stays the same when the picture is zoomed.
view Label(at: Vec2, toward: Vec2 = Vec2.zero(), children: view(), ...button) {
  live spot = camera.to_canvas(viewport.placement, at)
  live shift = (toward.map(round) - 1) * 50

  <button
    style.left="{@spot.0}px"
    style.top="{@spot.1}px"
    style.translate="{@shift.x}% {@shift.y}%"
    ...
  >
    children()
  </button>
}
