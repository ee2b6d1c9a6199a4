import ../rules/samples { fork, shared_cable, with_cable }
import ../rules/wiring { QueueKind }
import ../world { World }

fn marks_of(world: World) -> Shapes {
  var shapes = Shapes {}
  draw(edit shapes, world.layout, world.plan().wiring)
  shapes
}

test "an Early drop coil has a bar across it where the dropping begins" {
  (limit, waiting) = each((7, 7), (16, 7), (28, 8), (400, 101), (1200, 301))
  world = World(with_cable(fork(), shared_cable, queue_limit: limit, kind: :early_drop))
  begins = world.layout.coil(shared_cable).track.at(F32(waiting) / F32(limit))
  bar = marks_of(world).strokes.last() else panic("nothing is drawn")
  expect (bar.from.mix(bar.to, 0.5) - begins).length() < 0.01 and (bar.to - bar.from).length() > 12
}

// The view that shows everything leaves 10 around a coil.
test "a coil's marks keep close to it, and First come has none" {
  kind = each(QueueKind.all)
  world = World(with_cable(fork(), shared_cable, queue_limit: each(7, 80, 1200), kind: kind))
  (spiral, strokes) = (world.layout.coil(shared_cable), marks_of(world).strokes)
  expect strokes.is_empty() == (kind == :first_come)
  expect strokes.all(stroke => (stroke.to - spiral.eye).length() < spiral.radius + 10)
}
