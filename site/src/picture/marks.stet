// The marks that show what the student is pointing at, has chosen, or is drawing.
import shading { Rgba, Vec2, rgb }
import ../hand/edits
import ../hand/target { Selection, Target }
import ../layout/layout { Layout }
import ../layout/track { Track }
import ../rules/wiring { JunctionId }
import ../world { World }
import ./shapes { Shapes }
import ./towns { Petals }

const chalk = rgb(0.65, 0.8, 1.1)

// The sketch is of a cable that's being drawn, from a junction to the pointer.
pub data Marks {
  hovered: Target,
  selection: Selection,
  followed: Size,
  sketch: (JunctionId, Vec2)?,
}

pub fn Marks.draw(self, edit shapes: Shapes, world: World, petals: Petals) {
  outline(edit shapes, @hovered, world, petals, chalk.with_alpha(0.45))
  outline(edit shapes, :sender(@followed), world, petals, chalk.opaque())
  if @selection is :cable(id) {
    outline(edit shapes, :cable(id), world, petals, chalk.with_alpha(0.6))
    outline(edit shapes, :coil(id), world, petals, chalk.with_alpha(0.6))
  }

  if @sketch is some((from, to)) {
    sketch_cable(edit shapes, world.layout.hubs[from].at, to, world.layout)
  }
}

// This goes around the sender that's being followed, and each of its packets.
pub fn circle(edit shapes: Shapes, at: Vec2) { shapes.ring(at, 7, 1.3, chalk.opaque()) }

fn outline(edit shapes: Shapes, thing: Target, world: World, petals: Petals, color: Rgba) {
  layout = world.layout
  match thing {
    :coil(id) => {
      coil = layout.coil(id)

      // The ring keeps clear of the marks that show a coil's kind.
      clearance: F32 = if world.plan().wiring.cable(id).kind == :first_come { 9 } else { 15 }
      shapes.ring(coil.eye, coil.radius + clearance, 1.4, color)
    }
    :cable(id) => {
      pipe = layout.pipe(id)
      shapes.band(pipe.track, _ => pipe.half_width + 1, edge: color)
    }
    :hub(junction) =>
      shapes.ring(layout.hubs[junction].at, layout.hubs[junction].radius + 2, 1.6, color)
    :sender(index) => if petals.get(index) is some(petal) { circle(edit shapes, petal.tip) }
    :ground => {}
  }
}

fn sketch_cable(edit shapes: Shapes, from: Vec2, pointer: Vec2, layout: Layout) {
  to = edits.junction_near(pointer, layout).map(junction => layout.hubs[junction].at) else pointer
  shapes.band(
    Track([from, to], 50),
    _ => 18,
    fill: chalk.with_alpha(0.06),
    edge: chalk.with_alpha(0.7),
  )
  shapes.ring(to, 26, 2, chalk.opaque())
}
