// Turns presses and drags, of a pointer or of the keyboard's crosshair, into changes to the world.
import shading { Vec2 }
import extra/gestures
import widgets/toasts
import ../hand/edits { Drag }
import ../hand/target { Target }
import ../layout/layout { Pipe }
import ../picture/marks { Marks }
import ../rules/packet { CableId }
import ../rules/wiring { Capacity, JunctionId, QueueLimit }
import ./camera
import ./readout
import ./rewiring
import ./selection
import ./stage
import ./viewport

const slack_pixels = 12.0

pub table Tool | title: Str {
  draw         | "Draw cables"
  move         | "Move"
  found        | "Add a town"
}

// What the pointer is holding, as it was when it was grabbed. A drag is measured against that,
// since the drag itself moves things.
type Grip =
  | coil(cable: CableId, limit: QueueLimit, pipe: Pipe)
  | cable(cable: CableId, capacity: Capacity, pipe: Pipe)
  | new_cable(from: JunctionId)
  | hub(junction: JunctionId, start: Vec2)
  | ground

pub var tool = Tool.draw
var hovered = Target.ground
var pointers = gestures.Pointers.new()
var grip = Grip.ground
var drag = Drag { from: Vec2.zero(), to: Vec2.zero() }

pub live is_over_something = @hovered != :ground
pub live hint = hint_for(@tool, @hovered)

pub fn choose(chosen: Tool) { @tool = chosen }

// ## A cable that has been cut
// A key can cut a cable while the pointer is over it or holding it, so `hovered` and `grip` are the
// two places where a cable may no longer be there. Act on them only through `pointed` and `held`,
// and no other code needs a guard.

fn is_cut(id: CableId) -> Bool { not stage.world.plan().wiring.cables.has(id) }

fn pointed() -> Target? {
  match @hovered {
    :coil(id) | :cable(id) if is_cut(id) => none
    else => @hovered
  }
}

fn held() -> Grip? {
  match @grip {
    :coil(id, _, _) | :cable(id, _, _) if is_cut(id) => none
    else => @grip
  }
}

// ## A mouse or a finger

fn place_of(event: PointerEvent) -> Vec2 { camera.to_world(viewport.placement, event.x, event.y) }

pub fn press(event: PointerEvent) {
  if event.button != 0 { return }
  @pointers.press(event)
  hover(place_of(event))
  grab(place_of(event))

  // A second finger lets go of whatever the first one held, and the two then pan and zoom.
  if @pointers.count() > 1 { @grip = :ground }
}

pub fn move(event: PointerEvent) {
  if @pointers.count() == 0 { hover(place_of(event)) }
  motion = @pointers.move(event) else return
  if @grip is :ground { viewport.pan_and_zoom(motion) } else { pull(place_of(event)) }
}

pub fn lift(event: PointerEvent) {
  if @pointers.lift(event) { tap(place_of(event)) } else { put_down(place_of(event)) }
}

pub fn cancel(event: PointerEvent) {
  @pointers.cancel(event)
  let_go()
}

// ## The crosshair

pub fn aim(place: Vec2) {
  if @grip is :ground { hover(place) } else { pull(place) }
}

// The picture may have moved since it was aimed.
pub fn click(place: Vec2) {
  hover(place)
  tap(place)
}

pub fn pick_up_or_put_down(place: Vec2) {
  if @grip is :ground { grab(place) } else { put_down(place) }
}

// It may have lost the focus to a press of the mouse, whose drag has just begun.
pub fn lose_focus() {
  if @pointers.count() == 0 { let_go() }
}

// ## Either

fn slack() -> F32 { F32(slack_pixels / viewport.placement.scale) }

fn hover(place: Vec2) { @hovered = target.at(place, slack(), stage.world) }

fn grab(place: Vec2) {
  (wiring, layout) = (stage.world.plan().wiring, stage.world.layout)
  @drag = Drag { from: place, to: place }
  @grip = match target.handle_at(place, slack(), layout) {
    :coil(id) => :coil(id, wiring.cable(id).queue_limit, layout.pipe(id))
    :cable(id) => :cable(id, wiring.cable(id).capacity, layout.pipe(id))
    :hub(junction) if @tool == :move => :hub(junction, layout.hubs[junction].at)
    :hub(junction) => :new_cable(junction)
    :sender(_) | :ground => :ground
  }
}

fn pull(place: Vec2) {
  @drag.to = place
  holding = held() else return
  match holding {
    :coil(id, limit, pipe) => rewiring.set_queue_limit(id, edits.stretched(limit, pipe, @drag))
    :cable(id, capacity, pipe) => rewiring.set_capacity(id, edits.pinched(capacity, pipe, @drag))
    :hub(junction, start) => rewiring.move_junction(junction, start + @drag.to - @drag.from)
    :new_cable(_) | :ground => {}
  }
}

fn put_down(place: Vec2) {
  :new_cable(from) = replace(edit @grip, :ground) else return
  rewiring.draw_cable(from, place) catch refusal { toasts.show(refusal.reason) }
}

fn tap(place: Vec2) {
  @grip = :ground
  if @tool != :found { return selection.click(pointed() else return) }
  rewiring.found_town(place) catch refusal { return toasts.show(refusal.reason) }
  @tool = :draw
}

pub fn let_go() {
  @grip = :ground
  @hovered = :ground
}

pub fn marks() -> Marks {
  Marks {
    hovered: pointed() else :ground,
    selection: selection.chosen,
    followed: readout.followed,
    sketch: if @grip is :new_cable(from) { (from, @drag.to) } else { none },
  }
}

pub table Hint | text: Str {
  found        | "Click on open ground to add a town of senders."
  stretch      | "Pull this coil outward to stretch its queue, or push it in."
  pinch        | "Drag this cable's edge inward to pinch it, or outward to widen it."
  follow       | "Click this sender to follow its packets."
  draw         | "Drag from here to draw a cable. It runs the way that you draw it."
  move         | "Drag a junction or a town. Longer cables take longer to cross."
  explore      | "Stretch a coil, pinch a cable, or drag a new one from a junction."
}

table hint_for(chosen: Tool, under: Target) -> Hint {
  :found | _          => :found
  _      | :coil(_)   => :stretch
  _      | :cable(_)  => :pinch
  _      | :sender(_) => :follow
  :draw  | :hub(_)    => :draw
  :move  | _          => :move
  :draw  | :ground    => :explore
}
