import ../looking { resize_town, running }
import ../rules/samples { fork, shared_cable, with_cable }
import ./report { Report }

test "the ledger is the same just after a town's size has changed, either way" {
  var world = running(with_cable(fork(), shared_cable, capacity: 30), 20)
  before = Report(world, 0).census
  for senders in [10, 100, 10] {
    resize_town(edit world, 1, senders)
    expect Report(world, 0).census == before
  }
}
