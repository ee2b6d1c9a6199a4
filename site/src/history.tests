import ./rules/packet { Ticket }

test "a trace averages the chosen senders, for as long as they've been there" {
  var quick = Sender(0), history = History()
  quick.launch(:waiting(0, Ticket { number: 0, town: 0 }, 0), 0)
  quick.deliver(0)
  for _ in 0..200 { history.record([Sender(0)]) }
  history.record([Sender(0), Sender(0), Sender(0)])
  history.record([Sender(0), quick, Sender(0)])

  expect history.trace(1, 1) == [2.0, 1.0]
  expect history.trace(1, 2) == [1.5, 1.0]
  expect history.trace(0, 1).size == 180
}
