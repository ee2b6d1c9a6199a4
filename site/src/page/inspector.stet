// The chosen cable's figures, with sliders that do what dragging it does.
import ../report { Gauge }
import ../rules/wiring { max_capacity, max_queue, min_capacity, min_queue }
import ./stage

pub view Inspector(gauge: Gauge) {
  <section class="inspector">
    <header>
      <h2>"Cable {gauge.id + 1}"</h2>
      <button class="small" on.click={stage.cut_selected()}>"Cut"</button>
    </header>
    <label>
      "Carries {gauge.capacity} packets a second"
      <input
        type="range"
        aria-label="Capacity"
        min={min_capacity}
        max={max_capacity}
        value={gauge.capacity}
        on.input={stage.set_capacity(gauge.id, value)}
      />
    </label>
    <label>
      "Its queue holds {gauge.queue_limit}"
      <input
        type="range"
        aria-label="Queue"
        min={min_queue}
        max={max_queue}
        value={gauge.queue_limit}
        on.input={stage.set_queue_limit(gauge.id, value)}
      />
    </label>
    <p class="caption muted">
      if gauge.is_on_a_route {
        "{gauge.waiting} waiting, which adds {gauge.wait_seconds().to_fixed(1)} s to a trip."
      } else {
        "This isn't on any town's shortest way yet."
      }
    </p>
  </section>
}
