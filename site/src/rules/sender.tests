import ./packet { Ticket }

const somewhere = Place.waiting(0, Ticket { number: 0, town: 0 }, 0)

fn fill(edit sender: Sender, now: Tick) {
  while sender.can_launch() { sender.launch(somewhere, now) }
}

fn after_rounds(rounds: Int) -> Sender {
  var sender = Sender(0)
  for _ in 0..rounds {
    fill(edit sender, 0)
    while not sender.in_flight.is_empty() { sender.deliver(0) }
  }

  sender
}

test "each round of deliveries raises the allowance by one, up to its limit" {
  expect after_rounds(0).allowance == 1
  expect after_rounds(7).allowance == 8
  expect after_rounds(7).delivered.count == 28
  expect after_rounds(70).allowance == 64
}

test "one overflow halves the allowance once, and the next halves it again" {
  var sender = after_rounds(8)
  fill(edit sender, 10)
  for _ in 0..9 { sender.take_back(0, 20) }
  expect sender.allowance == 4

  fill(edit sender, 20)
  sender.take_back(0, 30)
  expect sender.allowance == 2
}

test "a packet that came back goes again before any new one" {
  var sender = Sender(0)
  fill(edit sender, 0)
  sender.take_back(0, 5)
  expect (sender.allowance, sender.at_home.size) == (1, 1)

  fill(edit sender, 5)
  expect sender.in_flight.map(packet => packet.number) == [0]
  expect sender.made == 1
}

test "a sender that has gone sends again what came back, and makes nothing new" {
  var sender = after_rounds(5)
  fill(edit sender, 10)
  sender.leave()
  sender.take_back(0, 20)
  while not sender.in_flight.is_empty() { sender.deliver(0) }

  fill(edit sender, 30)
  expect sender.in_flight.map(packet => packet.number) == [15]
  sender.deliver(0)
  expect sender.in_flight.is_empty() and not sender.can_launch()
  expect (sender.made, sender.delivered.count) == (21, 21)
}

test "a sender that takes over another's books starts from an allowance of 1" {
  var sender = after_rounds(5)
  sender.leave()
  sender.take_over(Seat { number: 7, since: 40 })
  fill(edit sender, 40)
  expect sender.allowance == 1 and sender.in_flight.map(packet => packet.number) == [15]
  expect sender.delivered.count == 15
}

test "a sender that takes over another's books first sends what that one left at home" {
  var sender = after_rounds(5)
  sender.launch(somewhere, 10)
  sender.leave()
  sender.take_back(0, 20)
  sender.take_over(Seat { number: 7, since: 40 })
  fill(edit sender, 40)
  expect sender.in_flight.map(packet => packet.number) == [15] and sender.made == 16
  expect sender.allowance == 1 and sender.halved_at is none
}

test "a sender that takes over packets in flight launches nothing until it has room" {
  var sender = after_rounds(5)
  fill(edit sender, 10)
  sender.leave()
  sender.take_over(Seat { number: 7, since: 40 })
  expect (sender.allowance, sender.in_flight.size) == (1, 6)

  // They're its own now, so their deliveries raise its allowance.
  for _ in 0..3 {
    sender.deliver(0)
    expect not sender.can_launch()
  }

  sender.deliver(0)
  expect (sender.allowance, sender.room()) == (3, 1)
}
