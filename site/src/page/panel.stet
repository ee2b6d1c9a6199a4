// The side panel: the scenes, who gets what, one sender's sawtooth, and where the packets are.
import extra/data_table { column }
import widgets/tabs
import ../picture/colors { hue_of }
import ../report/ledger { Census }
import ../report/standing { Standing }
import ../scenes { Scene }
import ./commands
import ./inspector { Inspector, TownInspector }
import ./legend { Legend }
import ./readout
import ./sawtooth { Sawtooth }
import ./selection
import ./stage

pub view Panel() {
  <aside>
    <h1>"Everyone Slows Down a Little"</h1>
    <section>
      <tabs.Tabs
        id="scenes"
        aria-label="Scenes"
        items={Scene.all}
        selected={stage.scene}
        on.select={commands.open(value)}
      >
        view label(scene) { {scene.title} }
      </tabs.Tabs>
      <tabs.Panel id="scenes"><p class="lesson">{stage.scene.lesson()}</p></tabs.Panel>
    </section>
    <Standings rows={readout.figures.standings}/>
    match selection.chosen {
      :cable(id) => <Inspector gauge={readout.figures.gauge(id)}/>
      :town(town) => <TownInspector row={readout.figures.standings[town]}/>
      :nothing => {}
    }
    <Sawtooth sender={readout.figures.followed}/>
    <Ledger census={readout.figures.census}/>
    <Legend/>
  </aside>
}

view Standings(rows: List<Standing>) {
  // The widths leave room for the panel's scroll bar, and the last column takes any that is spare.
  live columns = [
    column("name", "Town", sortable: false, width: 124),
    column("gets", "Gets", sortable: false, width: 48, numeric: true),
    column("fair", "Fair", sortable: false, width: 52, numeric: true),
    column("trip_seconds", "Trip", sortable: false, width: 56, numeric: true),
  ]
  live table = data_table.table(rows, row => row.name, @columns, is_paged: false)

  <section class="standings">
    <h2>"Packets a second"</h2>
    <data_table.Table table={@table} label="Shares" cards={false}>
      view cell(row, field) {
        match field {
          "name" => <Share row={row}/>
          "trip_seconds" => "{row.trip()}"
          else => "{@table.cell_text(row, field)}"
        }
      }
    </data_table.Table>
  </section>
}

// As in the picture, what a town gets is drawn over the outline of its fair share.
view Share(row: Standing) {
  live percent = min(row.percent_of_fair, 190)

  <span class="share" style.color={hue_of(row.town).css}>
    <span class="name">{row.name}</span>
    <span class="outline"><span class="fill" style.width="{@percent}%"></span></span>
  </span>
}

view Ledger(census: Census) {
  <section>
    <h2 class="made">"All {census.made.with_commas()} packets"</h2>
    <dl class="ledger">
      <div><dt>"waiting"</dt><dd>{census.waiting.with_commas()}</dd></div>
      <div><dt>"traveling"</dt><dd>{census.traveling.with_commas()}</dd></div>
      <div><dt>"returning"</dt><dd class="sparks">{census.returning.with_commas()}</dd></div>
      <div><dt>"delivered"</dt><dd>{census.delivered.with_commas()}</dd></div>
    </dl>
  </section>
}
