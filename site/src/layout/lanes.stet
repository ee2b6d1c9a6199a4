// A lane is one town's path along a cable, and on through the hub to its next cable.
import ../rules/packet { CableId }
import ../rules/plan { Plan }
import ./layout { Layout, cable_width_per_rate }
import ./track { Gate, Track, sweep }

pub fn lay_out(plan: Plan, layout: Layout) -> Map<CableId, List<Track>> {
  var offsets = Map<(CableId, Size), F32>()
  for id, _ in layout.pipes {
    users = users_in_order(id, plan, layout)
    var edge: F32 = 0
    for town in users { edge -= room_for(town, plan) / 2 }
    for town in users {
      offsets[(id, town)] = edge + room_for(town, plan) / 2
      edge += room_for(town, plan)
    }
  }

  var lanes = Map<CableId, List<Track>>()
  for id, _ in layout.pipes {
    lanes[id] = List.filled_by(plan.streams.size, town => lane(id, town, offsets, plan, layout))
  }

  lanes
}

fn room_for(town: Size, plan: Plan) -> F32 { plan.fair_rate(town) * cable_width_per_rate }

// A stream keeps to the side that it comes from, so that few have to cross.
fn users_in_order(id: CableId, plan: Plan, layout: Layout) -> List<Size> {
  across = layout.pipe(id).mouth.heading.perpendicular()
  var users = List<(List<Int>, Size)>()
  for town, stream in plan.streams {
    position = stream.route.find(id) else continue
    upstream = stream.route[..position].reversed()
    users.push(
      (upstream.map(earlier => layout.pipe(earlier).outlet.at.dot(across).to_int_clamped()), town)
    )
  }

  users.sorted().map(user => user.1)
}

fn lane(
  id: CableId,
  town: Size,
  offsets: Map<(CableId, Size), F32>,
  plan: Plan,
  layout: Layout,
) -> Track {
  pipe = layout.pipe(id)
  offset = offsets.get((id, town)) else 0
  junction = plan.wiring.cable(id).to
  end = if plan.signposts[town].cables[junction] is some(next) {
    layout.pipe(next).mouth.shifted(offsets.get((next, town)) else 0)
  } else {
    Gate { at: layout.hubs[junction].at, heading: pipe.outlet.heading }.shifted(offset * 0.6)
  }

  along = List.filled_by(
    pipe.track.points.size - 1,
    k => pipe.track.points[k] + pipe.track.across(k) * offset,
  )
  Track(along + sweep(pipe.outlet.shifted(offset), end), 10)
}
