import ../rules/wiring { QueueLimit }
import ../scenes { Scene }

test "a track's points are evenly spaced, however its corners are" {
  track = Track([vec2(0, 0), vec2(1, 0), vec2(30, 0), vec2(30, 10)], 10)
  expect track.points == [vec2(0, 0), vec2(10, 0), vec2(20, 0), vec2(30, 0), vec2(30, 10)]
  expect track.at(0.375) == vec2(15, 0) and track.at(7) == vec2(30, 10)
}

test "a coil's radius gives back its limit" (limit: QueueLimit) {
  expect coil.limit_for(coil.radius_for(limit)) == limit
}

test "each stream's lanes join up, and end in its destination" {
  plan = Plan(each(Scene.all).wiring())
  layout = Layout(plan)
  for town, stream in plan.streams {
    for k, id in stream.route {
      end = layout.lane(id, town).at(1)
      if stream.route.get(k + 1) is some(next) {
        expect (layout.lane(next, town).at(0) - end).length() < 1
      } else {
        hub = layout.hubs[plan.wiring.towns[town].destination]
        expect (hub.at - end).length() < hub.radius
      }
    }
  }
}

test "no scene starts with a coil on top of a cable or another coil" {
  layout = Layout(Plan(each(Scene.all).wiring()))
  for id, one in layout.coils {
    for _, pipe in layout.pipes {
      expect pipe.track.distance_to(one.eye) > one.radius + pipe.half_width
    }

    for other_id, other in layout.coils {
      expect id == other_id or (one.eye - other.eye).length() > one.radius + other.radius
    }
  }
}
