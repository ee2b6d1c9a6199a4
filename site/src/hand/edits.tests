import shading { vec2 }
import ../picture/towns
import ../rules/packet { Point }
import ../rules/samples { fork, shared_cable, with_cable }
import ../scenes { Scene }
import ../world { World }
import ./target

test "each kind of thing can be pointed at" {
  world = World(fork())
  expect target.at(vec2(240, 10), 12, world) == :hub(2)
  expect target.at(vec2(600, 25), 12, world) == :cable(shared_cable)
  expect target.at(vec2(600, 35), 12, world) == :ground
  expect target.at(world.layout.coil(1).eye, 12, world) == :coil(1)
  expect target.at(towns.petals(world)[14].tip, 3, world) == :sender(14)
}

test "a near miss picks the nearest thing, and a drag takes no notice of petals" {
  world = World(fork())
  (pipe, petal) = (world.layout.pipe(shared_cable), towns.petals(world)[14])
  expect target.at(pipe.track.at(0.3) + vec2(0, 25), 200, world) == :cable(shared_cable)
  expect target.at(petal.root.mix(petal.tip, 3), 50, world) == :sender(14)
  expect target.handle_at(petal.tip, 50, world.layout) == :hub(1)
}

test "a stretched coil doesn't hide the town or the coil that it has grown over" {
  world = World(with_cable(Scene.bottleneck.wiring(), 2, queue_limit: 1200))
  expect target.at(world.layout.hubs[7].at, 12, world) == :hub(7)
  expect target.at(world.layout.coil(3).eye, 12, world) == :coil(3)
}

test "a cable is pinched from either side, and stays within its limits" {
  pipe = World(fork()).layout.pipe(shared_cable)
  side: F32 = each(1.0, -1.0)
  from = vec2(600, 15 * side)
  expect pinched(90, pipe, Drag { from, to: vec2(650, 6.5 * side) }) == 40
  expect pinched(90, pipe, Drag { from, to: vec2(600, 32 * side) }) == 190
  expect pinched(90, pipe, Drag { from, to: vec2(600, -90 * side) }) == 10
  expect pinched(90, pipe, Drag { from, to: vec2(600, 900 * side) }) == 400
}

test "a coil grows when it's pulled out, and shrinks when it's pushed in" {
  world = World(fork())
  (pipe, eye) = (world.layout.pipe(shared_cable), world.layout.coil(shared_cable).eye)
  expect stretched(100, pipe, Drag { from: eye, to: eye }) == 100
  expect stretched(100, pipe, Drag { from: eye, to: pipe.mouth.at }) == 7
  expect 200 < stretched(100, pipe, Drag { from: eye, to: pipe.mouth.at.mix(eye, 1.5) }) < 400
}

test "a drawn cable snaps to a junction, or makes a new one" {
  var wiring = fork()
  world = World(wiring)
  snapped = draw_cable(edit wiring, 0, vec2(800, 50), world.layout)
  loose = draw_cable(edit wiring, 0, vec2(500, -300), world.layout)
  expect (wiring.cable(snapped).from, wiring.cable(snapped).to) == (0, 3)
  expect wiring.junctions[wiring.cable(loose).to] == Point { x: 500, y: -300 }
}

test "a junction can be moved anywhere but onto another" {
  var wiring = fork()
  world = World(wiring)
  move_junction(edit wiring, 2, vec2(250, 20), world.layout)
  move_junction(edit wiring, 2, vec2(800, 0), world.layout)
  expect wiring.junctions[2] == Point { x: 250, y: 20 }
}

test "a new town joins the nearest junction, while there's room for it" {
  var wiring = fork()
  world = World(wiring)
  expect found_town(edit wiring, vec2(250, 0), world.plan(), world.layout) fails Refusal.no_room
  found_town(edit wiring, vec2(0, 400), world.plan(), world.layout)
  expect Plan(wiring).streams[2].route == [3, shared_cable]

  for _ in 3..8 {
    found_town(edit wiring, vec2(0, 400), world.plan(), world.layout)
  }

  expect found_town(
    edit wiring,
    vec2(0, 900),
    world.plan(),
    world.layout,
  ) fails Refusal.too_many_towns
}
