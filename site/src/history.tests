import ./rules/packet { Ticket }

test "a trace is of a sender or of a town's senders, for as long as they've been there" {
  var quick = Sender(1), history = History()
  quick.launch(:waiting(0, Ticket { number: 0, town: 1 }, 0), 0)
  quick.deliver(0)
  for now in 1..=200 { history.record([Sender(0)], [[0]], now) }
  history.record([Sender(0), Sender(1), Sender(1)], [[0], [1, 2]], 201)
  history.record([Sender(0), quick, Sender(1)], [[0], [1, 2]], 202)

  expect history.of_sender(1, 200) == [2.0, 1.0]
  expect history.of_town(1) == [1.5, 1.0]
  expect history.of_sender(0, 0).size == 180 and history.of_town(0).size == 180

  // The town's average leaves out a sender that has gone, but only from then on.
  history.record([Sender(0), quick, Sender(1)], [[0], [1]], 203)
  expect history.of_town(1) == [2.0, 1.5, 1.0]
}
