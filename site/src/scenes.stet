// The networks that a student can start from. Each is meant to show one thing.
import ./rules/packet { Point }
import ./rules/wiring { Cable, Capacity, Headcount, JunctionId, QueueLimit, Town, Wiring }

pub table Scene | title: Str {
  delta         | "Delta"
  bottleneck    | "One cable"
  near_and_far  | "Near and far"
  long_road     | "Long road"
}

pub fn Scene.lesson(self) -> Str {
  match self {
    :delta =>
      "Senders speed up until a queue overflows. Each one that's hit by a spark halves its pace."
    :bottleneck => "Shrink the big coil, and more sparks fly. Stretch it, and every trip takes longer, but no more gets through. For a cure, click it and try Early drop."
    :near_and_far => "Coral is near, so it speeds up sooner and takes too much. Stretch the coil that they share, and the gap slowly narrows. For a cure, click that coil and try Take turns."
    :long_road => "Coral has three crowded queues to get through, and the others have one each. Can you win it a fair share? Click those coils and try Take turns."
  }
}

pub fn Scene.wiring(self) -> Wiring {
  var wiring = Wiring {}
  match self {
    :delta => delta(edit wiring)
    :bottleneck => bottleneck(edit wiring)
    :near_and_far => near_and_far(edit wiring)
    :long_road => long_road(edit wiring)
  }

  wiring
}

fn delta(edit wiring: Wiring) {
  (west, middle) = (junction(edit wiring, 400, 480), junction(edit wiring, 820, 470))
  (north, south) = (junction(edit wiring, 1080, 310), junction(edit wiring, 1020, 720))
  (north_end, south_end) = (junction(edit wiring, 1440, 230), junction(edit wiring, 1420, 760))

  for (x, y, end) in [(150, 170, north_end), (70, 490, south_end), (170, 810, south_end)] {
    join(edit wiring, town(edit wiring, x, y, 40, end), west, 130, 60)
  }

  join(edit wiring, town(edit wiring, 610, 150, 40, north_end), middle, 160, 60)
  join(edit wiring, town(edit wiring, 650, 890, 40, south_end), south, 200, 60)
  join(edit wiring, town(edit wiring, 900, 70, 30, north_end), north, 180, 60)
  join(edit wiring, west, middle, 150, 200)
  join(edit wiring, middle, north, 190, 90)
  join(edit wiring, middle, south, 160, 90)
  join(edit wiring, north, north_end, 240, 300)
  join(edit wiring, south, south_end, 220, 240)
}

fn bottleneck(edit wiring: Wiring) {
  (entrance, exit) = (junction(edit wiring, 520, 450), junction(edit wiring, 1030, 450))
  (north_end, south_end) = (junction(edit wiring, 1300, 260), junction(edit wiring, 1300, 640))
  for k, (x, y) in [(300, 110), (135, 325), (135, 575), (300, 790)] {
    home = town(edit wiring, x, y, 50, if k < 2 { north_end } else { south_end })
    join(edit wiring, home, entrance, 130, 60)
  }

  join(edit wiring, entrance, exit, 280, 360)
  join(edit wiring, exit, north_end, 220, 60)
  join(edit wiring, exit, south_end, 220, 60)
}

fn near_and_far(edit wiring: Wiring) {
  (entrance, end) = (junction(edit wiring, 980, 480), junction(edit wiring, 1270, 480))
  join(edit wiring, town(edit wiring, 830, 260, 90, end), entrance, 400, 150)

  var last = town(edit wiring, 520, 100, 90, end)
  for (x, y) in [(90, 300), (380, 780)] {
    bend = junction(edit wiring, x, y)
    join(edit wiring, last, bend, 240, 60)
    last = bend
  }

  join(edit wiring, last, entrance, 240, 60)
  join(edit wiring, entrance, end, 300, 80)
}

fn long_road(edit wiring: Wiring) {
  stops =
    [(330, 470), (700, 490), (1070, 450), (1440, 500)].map(((x, y)) => junction(edit wiring, x, y))
  (north_end, south_end) = (junction(edit wiring, 780, 230), junction(edit wiring, 1170, 790))
  join(edit wiring, town(edit wiring, 90, 700, 50, stops[3]), stops[0], 200, 60)
  for k, (x, y, end) in [(150, 170, north_end), (530, 820, south_end), (1020, 110, stops[3])] {
    join(edit wiring, town(edit wiring, x, y, 50, end), stops[k], 250, 60)
    join(edit wiring, stops[k], stops[k + 1], 220, 220)
  }

  join(edit wiring, stops[1], north_end, 230, 40)
  join(edit wiring, stops[2], south_end, 230, 40)
}

fn junction(edit wiring: Wiring, x: Int, y: Int) -> JunctionId {
  wiring.add_junction(Point { x, y })
}

fn town(
  edit wiring: Wiring,
  x: Int,
  y: Int,
  senders: Headcount,
  destination: JunctionId,
) -> JunctionId {
  home = junction(edit wiring, x, y)
  wiring.towns.push(Town { home, destination, senders })
  home
}

fn join(
  edit wiring: Wiring,
  from: JunctionId,
  to: JunctionId,
  capacity: Capacity,
  queue_limit: QueueLimit,
) {
  _ = wiring.lay(Cable { from, to, capacity, queue_limit }) catch _ {
    panic("a scene has a cable that can't be laid")
  }
}
