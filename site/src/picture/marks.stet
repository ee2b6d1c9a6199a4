// The marks that show what the student is pointing at, has chosen, or is drawing.
import shading { Rgba, Vec2, rgb }
import ../hand/edits
import ../hand/target { Target }
import ../layout/layout { Layout }
import ../layout/track { Track }
import ../rules/packet { CableId }
import ../rules/wiring { JunctionId }
import ./shapes { Shapes }
import ./towns { Petal }

const chalk = rgb(0.65, 0.8, 1.1)

// The sketch is of a cable that's being drawn, from a junction to the pointer.
pub data Marks { hovered: Target, selected: CableId?, followed: Size, sketch: (JunctionId, Vec2)? }

pub fn Marks.draw(self, edit shapes: Shapes, layout: Layout, petals: [Petal]) {
  outline(edit shapes, @hovered, layout, petals, chalk.with_alpha(0.45))
  outline(edit shapes, :sender(@followed), layout, petals, chalk.opaque())
  if @selected is some(id) {
    outline(edit shapes, :cable(id), layout, petals, chalk.with_alpha(0.6))
    outline(edit shapes, :coil(id), layout, petals, chalk.with_alpha(0.6))
  }

  if @sketch is some((from, to)) { sketch_cable(edit shapes, layout.hubs[from].at, to, layout) }
}

// This goes around the sender that's being followed, and each of its packets.
pub fn circle(edit shapes: Shapes, at: Vec2) { shapes.ring(at, 7, 1.3, chalk.opaque()) }

fn outline(edit shapes: Shapes, thing: Target, layout: Layout, petals: [Petal], color: Rgba) {
  match thing {
    :coil(id) => if layout.coils.get(id) is some(coil) {
      shapes.ring(coil.eye, coil.radius + 9, 1.4, color)
    }
    :cable(id) => if layout.pipes.get(id) is some(pipe) {
      shapes.band(pipe.track, _ => pipe.half_width + 1, edge: color)
    }
    :hub(junction) =>
      shapes.ring(layout.hubs[junction].at, layout.hubs[junction].radius + 2, 1.6, color)
    :sender(index) => circle(edit shapes, petals[index].tip)
    :ground => {}
  }
}

fn sketch_cable(edit shapes: Shapes, from: Vec2, pointer: Vec2, layout: Layout) {
  to = edits.junction_near(pointer, layout).map(junction => layout.hubs[junction].at) else pointer
  shapes.band(
    Track([from, to], 50),
    _ => 18,
    fill: chalk.with_alpha(0.06),
    edge: chalk.with_alpha(0.7),
  )
  shapes.ring(to, 26, 2, chalk.opaque())
}
