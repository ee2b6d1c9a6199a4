// The world that the page shows, and how it's being watched.
import shading { Vec2 }
import ../hand/edits { SliderSenders }
import ../hand/target { Selection, Target }
import ../layout/anchors { Anchors }
import ../report/report { Report }
import ../rules/packet { CableId }
import ../rules/wiring { Cable, Capacity, JunctionId, QueueKind, QueueLimit, Wiring }
import ../scenes { Scene }
import ../world { World }

// A scene opens this far in, just as its queues begin to overflow.
const head_start_seconds: F32 = 36

// A scene opens on the sender in this seat of its first town, if that town has so many.
const opening_seat = 20

pub var scene = Scene.delta
pub var world = under_way(:delta)
pub var selection = Selection.nothing
pub var followed = opening_sender(@world)
pub var figures = Report(@world, @followed)
pub var anchors = Anchors(@world.plan().wiring, @world.layout)
var shelved = Map<Scene, World>()

// Whatever is chosen is there, so the panel and the keys can act on it.
tested claim match @selection {
  :cable(id) => @world.plan().wiring.cables.has(id)
  :town(town) => town < @world.plan().wiring.towns.size
  :nothing => true
}

pub fn under_way(start: Scene) -> World {
  var started = World(start.wiring())
  started.advance(head_start_seconds)
  started
}

fn opening_sender(shown: World) -> Size {
  shown.sender_in(0, opening_seat) else shown.first_sender(0)
}

// Figures that changed at every frame couldn't be read.
task refresh_figures {
  loop {
    await sleep(250ms)
    refresh()
  }
}

fn refresh() {
  @figures = Report(@world, @followed)
  @anchors = Anchors(@world.plan().wiring, @world.layout)
}

// The scene that's left stands still until the student comes back to it.
pub fn open(chosen: Scene) {
  @shelved[@scene] = @world
  @scene = chosen
  show(@shelved.swap_remove(chosen) else under_way(chosen))
}

pub fn start_over() { show(under_way(@scene)) }

fn show(take shown: World) {
  @world = shown
  @followed = opening_sender(@world)
  @selection = :nothing
  refresh()
}

pub fn advance(seconds: F32) { @world.advance(seconds) }

// ## Choosing

pub fn select(thing: Target) {
  match thing {
    :coil(id) | :cable(id) => @selection = :cable(id)
    :sender(index) => @followed = @world.stand_in(index)
    :hub(junction) =>
      select_town(@world.plan().wiring.towns.find_where(town => town.home == junction) else return)
    :ground => @selection = :nothing
  }

  refresh()
}

pub fn select_town(town: Size) {
  @selection = :town(town)
  @followed = @world.first_sender(town)
  refresh()
}

// ## Rewiring

fn rewire(wiring: Wiring) {
  @world.rewire(wiring)
  @followed = @world.stand_in(@followed)
  refresh()
}

fn replace_cable(id: CableId, cable: Cable) {
  var wiring = copy @world.plan().wiring
  wiring.cables[id] = cable
  @selection = :cable(id)
  rewire(wiring)
}

pub fn set_capacity(id: CableId, capacity: Capacity) {
  replace_cable(id, Cable { ..@world.plan().wiring.cable(id), capacity })
}

pub fn set_queue_limit(id: CableId, queue_limit: QueueLimit) {
  replace_cable(id, Cable { ..@world.plan().wiring.cable(id), queue_limit })
}

pub fn set_kind(id: CableId, kind: QueueKind) {
  replace_cable(id, Cable { ..@world.plan().wiring.cable(id), kind })
}

pub fn step_selected_kind() {
  :cable(id) = @selection else return
  set_kind(id, QueueKind.all[(Int(@world.plan().wiring.cable(id).kind) + 1) % QueueKind.all.size])
}

pub fn cut_selected() {
  :cable(id) = @selection else return
  var wiring = copy @world.plan().wiring
  wiring.cut(id)
  @selection = :nothing
  rewire(wiring)
}

pub fn move_junction(junction: JunctionId, place: Vec2) {
  var wiring = copy @world.plan().wiring
  edits.move_junction(edit wiring, junction, place, @world.layout)
  rewire(wiring)
}

pub fn draw_cable(from: JunctionId, place: Vec2) {
  var wiring = copy @world.plan().wiring
  @selection = :cable(edits.draw_cable(edit wiring, from, place, @world.layout))
  rewire(wiring)
}

pub fn found_town(place: Vec2) {
  var wiring = copy @world.plan().wiring
  edits.found_town(edit wiring, place, @world.plan(), @world.layout)

  // It took a click on open ground, and another town's panel might be mistaken for the new one's.
  if @selection is :town(_) { @selection = :nothing }
  rewire(wiring)
}

pub fn set_senders(town: Size, senders: SliderSenders) {
  var wiring = copy @world.plan().wiring
  wiring.towns[town].senders = senders
  rewire(wiring)
}
