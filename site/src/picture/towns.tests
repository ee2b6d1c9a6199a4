import ../rules/samples { fork }

test "a sender with a larger allowance has a longer petal" {
  var world = World(fork())
  world.advance(60)
  all = petals(world)

  var settled = List<(Int, F32)>()
  for k, sender in world.network.senders {
    if shock(sender, world, 60) == 0 {
      settled.push((sender.allowance, (all[k].tip - all[k].root).length()))
    }
  }

  expect settled.any(petal => petal.0 != settled[0].0)
  for a in settled { expect settled.all(b => a.0 >= b.0 or a.1 + 1 < b.1) }
}
