// The world that the page shows, and how it's being watched.
import browser
import graphics
import shading { Vec2, vec2 }
import extra/gestures { Motion, Placement }
import ../hand/edits { SliderSenders }
import ../hand/target { Selection, Target }
import ../layout/anchors { Anchors }
import ../picture/marks { Marks }
import ../picture/painter { Painter }
import ../report/report { Report }
import ../rules/packet { CableId }
import ../rules/wiring { Cable, Capacity, JunctionId, QueueKind, QueueLimit, Wiring }
import ../scenes { Scene }
import ../world { World }
import ./camera

// A scene opens this far in, just as its queues begin to overflow.
const head_start_seconds: F32 = 36

// A scene opens on the sender in this seat of its first town, if that town has so many.
const opening_seat = 20

pub table Pace | title: Str | speed: F32 {
  paused       | "Pause"    | 0
  slow         | "Slow"     | 0.2
  normal       | "Play"     | 1
  fast         | "Fast"     | 5
}

pub var pace = Pace.normal
pub var scene = Scene.delta
pub var world = under_way(:delta)
pub var selection = Selection.nothing
pub var followed = opening_sender(@world)
pub var figures = Report(@world, @followed)
pub var anchors = Anchors(@world.plan().wiring, @world.layout)
var shelved = Map<Scene, World>()
var framed = camera.bounds_of(@world)
var chosen_placement: Placement? = none
pub var canvas_size = vec2(800, 600)

// The size of the part of the canvas that's above the hint and the toolbar.
var room = vec2(800, 540)

live fitted = camera.fit(@framed, @room)
pub live placement = @chosen_placement else @fitted

// Whatever is chosen is there, so the panel and the keys can act on it.
tested claim match @selection {
  :cable(id) => @world.plan().wiring.cables.has(id)
  :town(town) => town < @world.plan().wiring.towns.size
  :nothing => true
}

pub fn under_way(start: Scene) -> World {
  var started = World(start.wiring())
  started.advance(head_start_seconds)
  started
}

fn opening_sender(shown: World) -> Size {
  shown.sender_in(0, opening_seat) else shown.first_sender(0)
}

// Figures that changed at every frame couldn't be read.
task refresh_figures {
  loop {
    await sleep(250ms)
    refresh()
  }
}

fn refresh() {
  @figures = Report(@world, @followed)
  @anchors = Anchors(@world.plan().wiring, @world.layout)
}

// The scene that's left stands still until the student comes back to it.
pub fn open(chosen: Scene) {
  @shelved[@scene] = @world
  @scene = chosen
  show(@shelved.swap_remove(chosen) else under_way(chosen))
}

pub fn start_over() { show(under_way(@scene)) }

fn show(take shown: World) {
  @world = shown
  @followed = opening_sender(@world)
  @selection = :nothing
  show_all()
  refresh()
}

pub fn set_pace(chosen: Pace) { @pace = chosen }

pub fn advance(seconds: F32) { @world.advance(seconds * @pace.speed) }

pub fn draw(canvas: HTMLCanvasElement, toolbar: HTMLElement, edit painter: Painter, marks: Marks) {
  graphics.resize_to_display(canvas)
  @canvas_size = vec2(F32(max(canvas.client_width, 1)), F32(max(canvas.client_height, 1)))
  @room = vec2(@canvas_size.x, F32(max(toolbar.offset_top, 1)))

  painter.paint(canvas, camera.visible(@placement, @canvas_size), @world, marks)
}

// ## Looking around

pub fn pan_and_zoom(motion: Motion) {
  var moved = @placement

  // In a low window, the whole network only fits at less than the usual least scale.
  moved.follow(motion, min_scale: min(0.15, @fitted.scale), max_scale: 5.0)
  @chosen_placement = moved
}

pub fn show_all() {
  @framed = camera.bounds_of(@world)
  @chosen_placement = none
}

pub fn select(thing: Target) {
  match thing {
    :coil(id) | :cable(id) => @selection = :cable(id)
    :sender(index) => @followed = @world.stand_in(index)
    :hub(junction) =>
      select_town(@world.plan().wiring.towns.find_where(town => town.home == junction) else return)
    :ground => @selection = :nothing
  }

  refresh()
}

pub fn select_town(town: Size) {
  @selection = :town(town)
  @followed = @world.first_sender(town)
  refresh()
}

// ## Rewiring

fn rewire(wiring: Wiring) {
  @world.rewire(wiring)
  @followed = @world.stand_in(@followed)
  refresh()
}

fn replace_cable(id: CableId, cable: Cable) {
  var wiring = copy @world.plan().wiring
  wiring.cables[id] = cable
  @selection = :cable(id)
  rewire(wiring)
}

pub fn set_capacity(id: CableId, capacity: Capacity) {
  replace_cable(id, Cable { ..@world.plan().wiring.cable(id), capacity })
}

pub fn set_queue_limit(id: CableId, queue_limit: QueueLimit) {
  replace_cable(id, Cable { ..@world.plan().wiring.cable(id), queue_limit })
}

pub fn set_kind(id: CableId, kind: QueueKind) {
  replace_cable(id, Cable { ..@world.plan().wiring.cable(id), kind })
}

pub fn step_selected_kind() {
  :cable(id) = @selection else return
  set_kind(id, QueueKind.all[(Int(@world.plan().wiring.cable(id).kind) + 1) % QueueKind.all.size])
}

pub fn cut_selected() {
  :cable(id) = @selection else return
  var wiring = copy @world.plan().wiring
  wiring.cut(id)
  @selection = :nothing
  rewire(wiring)
}

pub fn move_junction(junction: JunctionId, place: Vec2) {
  var wiring = copy @world.plan().wiring
  edits.move_junction(edit wiring, junction, place, @world.layout)
  rewire(wiring)
}

pub fn draw_cable(from: JunctionId, place: Vec2) {
  var wiring = copy @world.plan().wiring
  @selection = :cable(edits.draw_cable(edit wiring, from, place, @world.layout))
  rewire(wiring)
}

pub fn found_town(place: Vec2) {
  var wiring = copy @world.plan().wiring
  edits.found_town(edit wiring, place, @world.plan(), @world.layout)

  // It took a click on open ground, and another town's panel might be mistaken for the new one's.
  if @selection is :town(_) { @selection = :nothing }
  rewire(wiring)
}

pub fn set_senders(town: Size, senders: SliderSenders) {
  var wiring = copy @world.plan().wiring
  wiring.towns[town].senders = senders
  rewire(wiring)
}
