// Small wirings for tests to share.
import ./packet { Point }
import ./wiring { Cable, Town, Wiring }

pub const shared_cable = 2

// Towns of 10 and 20 senders, whose cables meet at junction 2 and share one from there to 3.
pub fn fork() -> Wiring {
  var wiring = Wiring { next_cable: 3 }
  for (x, y) in [(0, -180), (0, 180), (240, 0), (840, 0)] { wiring.junctions.push(Point { x, y }) }
  wiring.cables[0] = Cable { from: 0, to: 2, capacity: 200 }
  wiring.cables[1] = Cable { from: 1, to: 2, capacity: 200 }
  wiring.cables[shared_cable] = Cable { from: 2, to: 3, capacity: 90, queue_limit: 100 }
  wiring.towns = [
    Town { home: 0, destination: 3, senders: 10 },
    Town { home: 1, destination: 3, senders: 20 },
  ]
  wiring
}
