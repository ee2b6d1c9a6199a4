import ../looking { resize_town, running }
import ../rules/samples { fork }
import ../rules/wiring { Town }
import ../scenes { Scene }
import ./report { Report }

test "the chart has the followed sender's allowances, and its own town's average" {
  var wiring = fork()
  wiring.towns.push(Town { home: 2, destination: 3, senders: 5 })
  var world = World(wiring), own = List<F64>(), average = List<F64>()
  for _ in 0..40 {
    world.advance(0.5)
    own.insert(0, F64(world.network.senders[33].allowance))
    average.insert(0, F64(world.network.senders[30..].sum(sender => Int(sender.allowance))) / 5)
  }

  followed = Report(world, 33).followed
  expect (followed.town, followed.seat) == (2, 3)
  expect followed.own == own and followed.average == average and own != average
}

test "a sender that's added has no sawtooth yet, and the others and the averages keep theirs" {
  var world = running(fork(), 20)
  (corals, skys) = (Report(world, 3).followed, Report(world, 12).followed)
  resize_town(edit world, 0, 5)
  expect Report(world, 3).followed == corals and Report(world, 12).followed == skys

  // By now those that went have finished, so the new ones take over their indexes.
  world.advance(20)
  resize_town(edit world, 0, 10)
  expect world.network.senders.size == 30
  added = Report(world, world.network.rolls[0][9]).followed
  expect (added.seat, added.allowance, added.in_flight) == (9, 1, 0) and added.own.is_empty()
  expect added.average[40..] == corals.average
  expect added.average[0] == F64(world.network.senders[..5].sum(it => Int(it.allowance))) / 5

  world.advance(1)
  expect Report(world, world.network.rolls[0][9]).followed.own.size == 2
}

test "a sender that takes over packets in flight is allowed 1, and has no sawtooth either" {
  var world = running(fork(), 20)
  resize_town(edit world, 0, 5)
  resize_town(edit world, 0, 10)
  added = Report(world, world.network.rolls[0][9]).followed
  expect (added.seat, added.allowance) == (9, 1) and added.in_flight > 1 and added.own.is_empty()
}

test "in Delta, Violet's new senders are allowed 1, and everyone else what they were" {
  set_time_limit(2m)
  var world = running(Scene.delta.wiring(), 36)
  var expected = allowances(world)
  expected[5].grow_by(60, 1)
  resize_town(edit world, 5, 90)
  expect allowances(world) == expected
}

fn allowances(world: World) -> List<List<Int>> {
  world.network.rolls.map(roll => roll.map(index => follow(world, index).allowance))
}
