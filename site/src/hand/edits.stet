// What each of the student's gestures does to the wiring.
import shading { Vec2 }
import ../layout/coil
import ../layout/layout { Layout, Pipe, cable_width_per_rate, to_point }
import ../rules/packet { CableId }
import ../rules/plan { Plan }
import ../rules/wiring {
  Cable, Capacity, JunctionId, QueueLimit, Refusal, Town, Wiring, max_capacity, max_senders,
  max_towns, min_capacity,
}

// Junctions stay this far apart, so that there's room for a cable between them.
const elbow_room: F32 = 110
const new_town_senders = 40

pub const min_slider_senders = 10
pub const slider_step = 10

// The headcounts that a town's slider offers.
pub type SliderSenders = Int where min_slider_senders <= it <= max_senders and it % slider_step == 0

pub data Drag { from: Vec2, to: Vec2 }

// A coil grows as it's pulled away from the mouth of its cable, and keeps up with the pointer.
pub fn stretched(limit: QueueLimit, pipe: Pipe, drag: Drag) -> QueueLimit {
  pull = (drag.to - pipe.mouth.at).length() - (drag.from - pipe.mouth.at).length()
  coil.limit_for(coil.radius_for(limit) + pull / 1.4)
}

// The side of the cable that was grabbed follows the pointer.
pub fn pinched(capacity: Capacity, pipe: Pipe, drag: Drag) -> Capacity {
  k = pipe.track.nearest(drag.from)
  across = pipe.track.across(k)
  outward = if (drag.from - pipe.track.points[k]).dot(across) < 0 { across * -1 } else { across }
  gain = 2 * (drag.to - drag.from).dot(outward) / cable_width_per_rate
  (F32(capacity) + gain).round().to_int_clamped(min_capacity, max_capacity)
}

// The nearest junction that leaves no room for another at this place.
pub fn junction_near(place: Vec2, layout: Layout, except: JunctionId? = none) -> JunctionId? {
  var nearest: JunctionId? = none, least = elbow_room
  for junction, hub in layout.hubs {
    distance = (hub.at - place).length()
    if hub.is_used and except != junction and distance < least {
      (nearest, least) = (junction, distance)
    }
  }

  nearest
}

pub fn move_junction(edit wiring: Wiring, junction: JunctionId, place: Vec2, layout: Layout) {
  claim identical(wiring, Wiring { ..old wiring, junctions: wiring.junctions })

  if junction_near(place, layout, except: junction) is none {
    wiring.junctions[junction] = to_point(place)
  }
}

// A cable that ends on open ground gets a new junction there.
pub fn draw_cable(edit wiring: Wiring, from: JunctionId, place: Vec2, layout: Layout) -> CableId {
  claim wiring.towns == old wiring.towns

  to = junction_near(place, layout) else wiring.add_junction(to_point(place))
  wiring.lay(Cable { from, to })
}

pub fn found_town(edit wiring: Wiring, place: Vec2, plan: Plan, layout: Layout) {
  claim wiring.towns.size >= old wiring.towns.size
    and wiring.towns[..old wiring.towns.size] == old wiring.towns
  claim if succeeds { wiring.towns.size == old wiring.towns.size + 1 <= max_towns }

  if wiring.towns.size >= max_towns { fail Refusal.too_many_towns }
  if junction_near(place, layout) is not none { fail Refusal.no_room }

  (entrance, destination) = nearest_way_in(place, plan, layout)
  home = wiring.add_junction(to_point(place))
  _ = wiring.lay(Cable { from: home, to: entrance, capacity: 160, queue_limit: 60 })
  wiring.towns.push(Town { home, destination, senders: new_town_senders })
}

// The nearest junction that leads to a receiver and isn't a town, and that receiver.
fn nearest_way_in(place: Vec2, plan: Plan, layout: Layout) -> (JunctionId, JunctionId) {
  var ways = List<(JunctionId, JunctionId)>()
  for k, town in plan.wiring.towns {
    ways.push((town.destination, town.destination))
    for junction, signpost in plan.signposts[k].cables {
      is_town = plan.wiring.towns.any(other => other.home == junction)
      if signpost is not none and not is_town { ways.push((junction, town.destination)) }
    }
  }

  ways.min_by(way => (layout.hubs[way.0].at - place).length().to_int_clamped())
    else panic("every scene has a town")
}
