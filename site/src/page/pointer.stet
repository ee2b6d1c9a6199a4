// Turns the pointer's presses and drags into changes to the world.
import shading { Vec2 }
import extra/gestures
import widgets/toasts
import ../hand/edits { Drag }
import ../hand/target { Target }
import ../layout/layout { Pipe }
import ../picture/marks { Marks }
import ../rules/packet { CableId }
import ../rules/wiring { Capacity, JunctionId, QueueLimit }
import ./camera
import ./stage

const slack_pixels = 12.0

pub table Tool | title: Str {
  draw         | "Draw cables"
  move         | "Move"
  found        | "Add a town"
}

// What the pointer is holding, as it was when it was grabbed. A drag is measured against that,
// since the drag itself moves things.
type Grip =
  | coil(cable: CableId, limit: QueueLimit, pipe: Pipe)
  | cable(cable: CableId, capacity: Capacity, pipe: Pipe)
  | new_cable(from: JunctionId)
  | hub(junction: JunctionId, start: Vec2)
  | ground

pub var tool = Tool.draw
pub var hovered = Target.ground
var pointers = gestures.Pointers.new()
var grip = Grip.ground
var drag = Drag { from: Vec2.zero(), to: Vec2.zero() }

pub fn choose(chosen: Tool) { @tool = chosen }

fn place_of(event: PointerEvent) -> Vec2 { camera.to_world(stage.placement, event.x, event.y) }

fn slack() -> F32 { F32(slack_pixels / stage.placement.scale) }

fn hover(event: PointerEvent) { @hovered = target.at(place_of(event), slack(), stage.world) }

pub fn press(event: PointerEvent) {
  if event.button != 0 { return }
  @pointers.press(event)
  hover(event)
  @drag = Drag { from: place_of(event), to: place_of(event) }

  // A second finger lets go of whatever the first one held, and the two then pan and zoom.
  @grip = if @pointers.count() > 1 { :ground } else { grab(place_of(event)) }
}

fn grab(place: Vec2) -> Grip {
  (wiring, layout) = (stage.world.plan().wiring, stage.world.layout)
  match target.handle_at(place, slack(), layout) {
    :coil(id) => :coil(id, wiring.cable(id).queue_limit, layout.pipe(id))
    :cable(id) => :cable(id, wiring.cable(id).capacity, layout.pipe(id))
    :hub(junction) if @tool == :move => :hub(junction, layout.hubs[junction].at)
    :hub(junction) => :new_cable(junction)
    :sender(_) | :ground => :ground
  }
}

pub fn move(event: PointerEvent) {
  if @pointers.count() == 0 { hover(event) }
  motion = @pointers.move(event) else return
  @drag.to = place_of(event)

  match @grip {
    // The cable that's held may have been cut since, from the keyboard.
    :coil(id, _, _) | :cable(id, _, _) if not stage.world.plan().wiring.cables.has(id) => {}
    :coil(id, limit, pipe) => stage.set_queue_limit(id, edits.stretched(limit, pipe, @drag))
    :cable(id, capacity, pipe) => stage.set_capacity(id, edits.pinched(capacity, pipe, @drag))
    :hub(junction, start) => stage.move_junction(junction, start + @drag.to - @drag.from)
    :new_cable(_) => {}
    :ground => stage.pan_and_zoom(motion)
  }
}

pub fn lift(event: PointerEvent) {
  is_tap = @pointers.lift(event)
  held = replace(edit @grip, :ground)
  {
    if is_tap {
      tap(place_of(event))
    } else if held is :new_cable(from) {
      stage.draw_cable(from, place_of(event))
    }
  } catch refusal {
    toasts.show(refusal.reason)
  }
}

fn tap(place: Vec2) {
  if @tool == :found {
    stage.found_town(place)
    @tool = :draw
  } else {
    stage.select(@hovered)
  }
}

pub fn cancel(event: PointerEvent) {
  @pointers.cancel(event)
  let_go()
}

pub fn let_go() {
  @grip = :ground
  @hovered = :ground
}

pub fn marks() -> Marks {
  Marks {
    hovered: @hovered,
    selected: stage.selected,
    followed: stage.followed,
    sketch: if @grip is :new_cable(from) { (from, @drag.to) } else { none },
  }
}

pub table hint(held: Tool, under: Target) -> Str {
  :found | _          => "Click on open ground to add a town of senders."
  _      | :coil(_)   => "Pull this coil outward to stretch its queue, or push it in."
  _      | :cable(_)  => "Drag this cable's edge inward to pinch it, or outward to widen it."
  _      | :sender(_) => "Click this sender to follow its packets."
  :draw  | :hub(_)    => "Drag from here to draw a cable. It runs the way that you draw it."
  :move  | _          => "Drag a junction or a town. Longer cables take longer to cross."
  :draw  | :ground    => "Stretch a coil, pinch a cable, or drag a new one from a junction."
}
