// Each edit that the student can make to the world, and whose panel is open after it.
import shading { Vec2 }
import ../hand/edits { SliderSenders }
import ../rules/packet { CableId }
import ../rules/wiring { Cable, Capacity, JunctionId, QueueKind, QueueLimit, Wiring }
import ./readout
import ./selection
import ./stage

fn rewire(wiring: Wiring) {
  stage.rewire(wiring)
  readout.refresh()
}

// ## Cables

fn cable(id: CableId) -> Cable { stage.world.plan().wiring.cable(id) }

fn replace_cable(id: CableId, changed: Cable) {
  var wiring = copy stage.world.plan().wiring
  wiring.cables[id] = changed
  selection.choose_cable(id)
  rewire(wiring)
}

pub fn set_capacity(id: CableId, capacity: Capacity) {
  replace_cable(id, Cable { ..cable(id), capacity })
}

pub fn set_queue_limit(id: CableId, queue_limit: QueueLimit) {
  replace_cable(id, Cable { ..cable(id), queue_limit })
}

pub fn set_kind(id: CableId, kind: QueueKind) { replace_cable(id, Cable { ..cable(id), kind }) }

pub fn step_chosen_kind() {
  :cable(id) = selection.chosen else return
  set_kind(id, QueueKind.all[(Int(cable(id).kind) + 1) % QueueKind.all.size])
}

pub fn cut_chosen() {
  :cable(id) = selection.chosen else return
  var wiring = copy stage.world.plan().wiring
  wiring.cut(id)
  selection.clear()
  rewire(wiring)
}

pub fn draw_cable(from: JunctionId, place: Vec2) {
  var wiring = copy stage.world.plan().wiring
  selection.choose_cable(edits.draw_cable(edit wiring, from, place, stage.world.layout))
  rewire(wiring)
}

// ## Junctions and towns

pub fn move_junction(junction: JunctionId, place: Vec2) {
  var wiring = copy stage.world.plan().wiring
  edits.move_junction(edit wiring, junction, place, stage.world.layout)
  rewire(wiring)
}

pub fn found_town(place: Vec2) {
  var wiring = copy stage.world.plan().wiring
  edits.found_town(edit wiring, place, stage.world.plan(), stage.world.layout)

  // It took a click on open ground, and another town's panel might be mistaken for the new one's.
  if selection.chosen is :town(_) { selection.clear() }
  rewire(wiring)
}

pub fn set_senders(town: Size, senders: SliderSenders) {
  var wiring = copy stage.world.plan().wiring
  wiring.towns[town].senders = senders
  rewire(wiring)
}
