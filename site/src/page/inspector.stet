// The chosen cable's figures, with sliders that do what dragging it does, and its queue's kind.
// Or else the chosen town, with a slider for its size.
import extra/data_table { column }
import ../hand/edits { min_slider_senders, slider_step }
import ../picture/colors { hue_of }
import ../report/gauge { Gauge, Visitor }
import ../report/standing { Standing }
import ../rules/wiring { QueueKind, max_capacity, max_queue, max_senders, min_capacity, min_queue }
import ./rewiring

table how_it_works(kind: QueueKind) -> Str {
  :first_come => "Packets leave in the order they came, and a newcomer is turned away when it's full."
  :early_drop => "Once packets reach the bar on the coil, newcomers are turned away by chance, more often as it fills."
  :take_turns => "Towns take turns in proportion to their senders, and when it overflows, the one with the most waiting for each sender loses a packet. A town's first packet isn't counted."
}

pub view Inspector(gauge: Gauge) {
  <section class="inspector">
    <header>
      <h2>"Cable {gauge.id + 1}"</h2>
      <button class="small" on.click={rewiring.cut_chosen()}>"Cut"</button>
    </header>
    <label>
      "Carries {gauge.capacity} packets a second"
      <input
        type="range"
        aria-label="Capacity"
        min={min_capacity}
        max={max_capacity}
        value={gauge.capacity}
        on.input={rewiring.set_capacity(gauge.id, value)}
      />
    </label>
    <label>
      "Its queue holds {gauge.queue_limit}"
      <input
        type="range"
        aria-label="Queue"
        min={min_queue}
        max={max_queue}
        value={gauge.queue_limit}
        on.input={rewiring.set_queue_limit(gauge.id, value)}
      />
    </label>
    <div class="segmented" role="group" aria-label="Kind of queue">
      for kind in QueueKind.all {
        <button aria-pressed={gauge.kind == kind} on.click={rewiring.set_kind(gauge.id, kind)}>
          {kind.title}
        </button>
      }
    </div>
    <p class="caption how">{how_it_works(gauge.kind)}</p>
    <p class="caption muted">
      if gauge.is_on_a_route {
        // When towns take turns, one may wait far longer than another.
        average = if gauge.kind == :take_turns { "an average of " } else { "" }
        "{gauge.waiting} waiting, which adds {average}{gauge.wait_seconds().to_fixed(1)} s to a trip."
      } else {
        "This isn't on any town's shortest way yet."
      }
    </p>
    if not gauge.visitors.is_empty() { <Visitors rows={gauge.visitors}/> }
  </section>
}

view Visitors(rows: List<Visitor>) {
  live columns = [
    column("name", "Town", sortable: false, width: 70),
    column("waiting", "Waiting", sortable: false, width: 70, numeric: true),
    column("losing", "Lost a second", sortable: false, width: 110, numeric: true),
  ]
  live table = data_table.table(rows, row => row.name, @columns, is_paged: false)

  <data_table.Table table={@table} label="Towns in this queue" cards={false}>
    view cell(row, field) {
      match field {
        "name" => <span style.color={hue_of(row.town).css}>{row.name}</span>
        "losing" => "{row.losing.to_fixed(1)}"
        else => "{@table.cell_text(row, field)}"
      }
    }
  </data_table.Table>
}

pub view TownInspector(row: Standing) {
  <section class="inspector">
    <header>
      <h2 style.color={hue_of(row.town).css}>{row.name}</h2>
      <span class="size">"{row.senders} senders"</span>
    </header>
    <label>
      "Senders"
      <input
        type="range"
        aria-label="Senders"
        min={min_slider_senders}
        max={max_senders}
        step={slider_step}
        value={row.senders}
        on.input={rewiring.set_senders(row.town, value)}
      />
    </label>
    <p class="caption">
      "Fairness is among senders, so a town can take more just by having more of them."
    </p>
  </section>
}
