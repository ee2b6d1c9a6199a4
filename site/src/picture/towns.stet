// A town is a flower with a petal for each sender. A petal is as long as the sender's allowance, so
// it creeps outward and then snaps back.
import shading { Vec2, direction, mix, smoothstep, tanh, white }
import ../rules/sender { Seat, Sender }
import ../world { World }
import ./colors { color_of }
import ./shapes { Shapes }

// The petals fan out over this angle, away from the town's cable.
const fan_angle: F32 = 3.7
const longest_petal: F32 = 125

// Its tip never grows past `farthest`.
pub data Petal { root: Vec2, tip: Vec2, farthest: Vec2 }

// Each petal, by its sender's index. A sender that has gone has none.
pub type Petals = Map<Size, Petal>

pub fn petals(world: World) -> Petals {
  var all = Petals()
  for index, sender in world.network.senders {
    if sender.seat is some(seat) { all[index] = petal_of(sender, seat, world) }
  }

  all
}

fn petal_of(sender: Sender, seat: Seat, world: World) -> Petal {
  town = world.plan().wiring.towns[sender.town]
  hub = world.layout.hubs[town.home]
  angle = ((F32(seat.number) + 0.5) / F32(town.senders) - 0.5) * fan_angle
  outward = hub.heading.rotate(direction(angle)) * -1
  root = hub.at + outward * (hub.radius + 4)
  Petal {
    root,
    tip: root + outward * petal_length(sender, world),
    farthest: root + outward * longest_petal,
  }
}

// A sender's packets set out from `at`, and fall back there. `heart` is the middle of its flower.
pub data Perch { at: Vec2, heart: Vec2 }

// It's the tip of the sender's petal, or else the heart itself.
pub fn perch(sender: Size, world: World, all: Petals) -> Perch {
  town = world.plan().wiring.towns[world.network.senders[sender].town]
  heart = world.layout.hubs[town.home].at
  Perch { at: all.get(sender)?.tip else heart, heart }
}

// The way that a new packet takes: down the petal, through the flower's heart, and on to a goal.
pub fn Perch.toward(self, goal: Vec2, progress: F32) -> Vec2 {
  @at.mix(@heart, min(progress * 2, 1)).mix(goal, smoothstep(0.3, 1, progress))
}

// The longest petals are foreshortened, so that they stay out of the way.
fn petal_length(sender: Sender, world: World) -> F32 {
  allowance = F32(sender.allowance) * mix(1, 2, shock(sender, world, 18))
  longest_petal * tanh(allowance / 22)
}

// This is 1 when a sender halves its allowance, and fades to 0 over some ticks.
fn shock(sender: Sender, world: World, ticks: F32) -> F32 {
  smoothstep(ticks, 0, world.ticks_since(sender.halved_at else return 0))
}

pub fn draw(edit shapes: Shapes, world: World, all: Petals) {
  for index, petal in all {
    sender = world.network.senders[index]
    heat = shock(sender, world, 80)
    color = color_of(sender.town).mix(colors.spark * 2.5, heat)
    shapes.line(petal.root, petal.tip, 0.65, color.with_alpha(0.5))
    shapes.dot(petal.tip, 2.2 + heat, (color.mix(white, 0.08) * 1.5).opaque(), halo: 5 + 12 * heat)
  }

  for k, town in world.plan().wiring.towns {
    shapes.dot(
      world.layout.hubs[town.home].at,
      world.layout.hubs[town.home].radius * 0.6,
      (color_of(k) * 0.7).opaque(),
      halo: 14,
    )
    receiver(edit shapes, world, k)
  }
}

// A destination has a ring for each town that sends to it.
fn receiver(edit shapes: Shapes, world: World, town: Size) {
  all = world.plan().wiring.towns
  hub = world.layout.hubs[all[town].destination]
  count = all.count(other => other.destination == all[town].destination)
  rank = all[..town].count(other => other.destination == all[town].destination)
  if rank == 0 { shapes.dot(hub.at, hub.radius * 0.85, colors.well.opaque()) }

  radius = hub.radius * 0.8 * (1 - F32(rank) / F32(count + 1))
  glow = 0.25 + tanh(world.meter.reading(town).rate / 80)
  shapes.dot(hub.at, radius, (color_of(town) * (glow * 0.1)).opaque())
  shapes.ring(hub.at, radius, 2.6, (color_of(town) * glow).opaque())
}
