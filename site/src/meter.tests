import ./rules/samples { fork, shared_cable }

fn is_near(measured: F32, expected: F32) -> Bool { (measured - expected).abs() < expected * 0.002 }

test "steady traffic is measured at its rate, for its own town and cable" {
  plan = Plan(fork())
  var meter = Meter()
  for _ in 0..1200 {
    meter.record([:departed(2, 1), :departed(2, 1), :delivered(1, 150), :turned_away(0, 1)], plan)
  }

  expect is_near(meter.rate(shared_cable, 1, 0), 120)
  expect is_near(meter.reading(1).rate, 60) and is_near(meter.reading(1).trip_seconds, 2.5)
  expect is_near(meter.spill(0), 60) and is_near(meter.loss(0, 1), 60)
  expect meter.loss(0, 0) == 0 and meter.loss(shared_cable, 1) == 0
  expect meter.rate(shared_cable, 0, 0) == 0 and meter.reading(0).rate == 0 and meter.spill(2) == 0
}

test "a packet that's shed by a rewiring is a loss, but not a spill" {
  var meter = Meter()
  meter.record([], Plan(fork()))
  meter.record_rewiring([:turned_away(shared_cable, 1)])
  expect is_near(meter.loss(shared_cable, 1), 0.4) and meter.spill(shared_cable) == 0
}

test "a burst moves down the cable with its packets" {
  plan = Plan(fork())
  var meter = Meter()
  meter.record([:departed(shared_cable, 0)], plan)
  for _ in 0..31 { meter.record([], plan) }

  expect meter.rate(shared_cable, 0, 30) > meter.rate(shared_cable, 0, 29)
  expect meter.rate(shared_cable, 0, 31) == 0
}

test "a stream has no gap when its cable is lengthened" {
  plan = Plan(fork())
  var meter = Meter()
  for _ in 0..600 { meter.record([:departed(shared_cable, 0)], plan) }

  expect is_near(meter.rate(shared_cable, 0, 400), 60)
}

test "a town's trip is the average of its recent packets'" {
  plan = Plan(fork())
  var meter = Meter()
  for _ in 0..600 { meter.record([:delivered(0, 600)], plan) }
  for _ in 0..1800 { meter.record([:delivered(0, 60), :delivered(0, 180)], plan) }

  expect is_near(meter.reading(0).trip_seconds, 2)
}

test "a burst is remembered to the very end of its cable" {
  plan = Plan(fork())
  var meter = Meter()
  meter.record([:departed(shared_cable, 0)], plan)

  // The cable takes 101 ticks.
  for _ in 0..102 { meter.record([], plan) }
  expect meter.rate(shared_cable, 0, 101) == 1.25 and meter.rate(shared_cable, 0, 100) < 1.25
}
