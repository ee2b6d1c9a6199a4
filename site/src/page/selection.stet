// Whose panel is open, and what a click on each kind of thing chooses.
import ../hand/target { Selection, Target }
import ../rules/packet { CableId }
import ../rules/wiring { JunctionId }
import ./readout
import ./stage

pub var chosen = Selection.nothing

// Whatever is chosen is there, so the panel and the keys can act on it.
tested claim match @chosen {
  :cable(id) => stage.world.plan().wiring.cables.has(id)
  :town(town) => town < stage.world.plan().wiring.towns.size
  :nothing => true
}

pub fn choose_cable(id: CableId) { @chosen = :cable(id) }

pub fn choose_town(town: Size) {
  @chosen = :town(town)
  readout.follow(stage.world.first_sender(town))
}

pub fn clear() { @chosen = :nothing }

pub fn click(thing: Target) {
  match thing {
    :sender(index) => return readout.follow(index)
    :hub(junction) => return choose_town(town_at(junction) else return)
    :coil(id) | :cable(id) => choose_cable(id)
    :ground => clear()
  }

  readout.refresh()
}

fn town_at(junction: JunctionId) -> Size? {
  stage.world.plan().wiring.towns.find_where(town => town.home == junction)
}
