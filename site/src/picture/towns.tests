import shading { vec2 }
import ../hand/edits
import ../looking { resize_town }
import ../page/stage
import ../rules/samples { fork }

test "a sender with a larger allowance has a longer petal" {
  var world = World(fork())
  world.advance(60)
  all = petals(world)

  var settled = List<(Int, F32)>()
  for k, sender in world.network.senders {
    if shock(sender, world, 60) == 0 {
      settled.push((sender.allowance, (all[k].tip - all[k].root).length()))
    }
  }

  expect settled.any(petal => petal.0 != settled[0].0)
  for a in settled { expect settled.all(b => a.0 >= b.0 or a.1 + 1 < b.1) }
}

// A petal's stalk is the only line that a town draws.
fn stalks_of(town: Size, world: World) -> List<Vec2> {
  var shapes = Shapes {}
  draw(edit shapes, world, petals(world))
  hub = world.layout.hubs[world.plan().wiring.towns[town].home]
  shapes.strokes
    .filter(stroke => stroke.radius == 0.65 and (stroke.from - hub.at).length() < hub.radius + 5)
    .map(stroke => stroke.from)
}

test "a flower has a petal for each sender that its town has now, and no two lie together" {
  set_time_limit(2m)
  var world = stage.under_way(:delta)
  for senders in [90, 10, 100, 30] {
    resize_town(edit world, 5, senders)
    roots = stalks_of(5, world)
    expect roots.size == senders and stalks_of(4, world).size == 40
    expect roots.all(root => roots.count(other => (other - root).length() < 1) == 1)
  }
}

test "a town that's made smaller as soon as it's added has just that many petals" {
  set_time_limit(2m)
  var world = stage.under_way(:bottleneck), wiring = copy world.plan().wiring
  edits.found_town(edit wiring, vec2(560, 230), world.plan(), world.layout)
  world.rewire(wiring)
  expect stalks_of(4, world).size == 40
  resize_town(edit world, 4, 10)
  expect stalks_of(4, world).size == 10
}
