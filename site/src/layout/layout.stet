// Where everything in a plan is drawn. It's worked out again whenever the plan changes.
import shading { Vec2, vec2 }
import ../rules/packet { CableId, Point }
import ../rules/plan { Plan }
import ../rules/wiring { Cable, JunctionId, Wiring }
import ./coil { Coil }
import ./lanes
import ./track { Gate, Track, sweep }

// A stream of one packet a second is this wide. A cable is wider than the streams that fill it, to
// leave room for those that spill over their outlines.
pub const stream_width_per_rate: F32 = 0.24
pub const cable_width_per_rate: F32 = 0.34

// A junction. Its heading is the way that traffic mostly passes through it.
pub data Hub { at: Vec2, heading: Vec2, radius: F32, is_used: Bool }

// A cable, from the rim of one hub to the rim of another.
pub data Pipe { mouth: Gate, outlet: Gate, track: Track, half_width: F32 }

// Each cable has a lane for each town, since a packet may be on it after its route has changed.
pub data Layout {
  hubs: List<Hub>,
  pipes: Map<CableId, Pipe> = Map(),
  coils: Map<CableId, Coil> = Map(),
  lanes: Map<CableId, List<Track>> = Map(),
}

pub fn to_vec(point: Point) -> Vec2 { vec2(F32(point.x), F32(point.y)) }

pub fn to_point(at: Vec2) -> Point { Point { x: at.x.to_int_clamped(), y: at.y.to_int_clamped() } }

pub fn Layout.new(plan: Plan) -> Layout {
  wiring = plan.wiring
  var layout = Layout { hubs: List.filled_by(wiring.junctions.size, id => hub_for(id, wiring)) }
  for id, cable in wiring.cables { layout.pipes[id] = pipe_for(cable, layout.hubs) }
  for id, cable in wiring.cables {
    pipe = layout.pipe(id)
    side = layout.roomier_side(pipe, wiring)
    layout.coils[id] = Coil(pipe.mouth, side, pipe.half_width, cable.queue_limit)
  }

  layout.lanes = lanes.lay_out(plan, layout)
  layout
}

pub fn Layout.pipe(self, id: CableId) -> read Pipe { @pipes.get(id) else panic("no such cable") }

pub fn Layout.coil(self, id: CableId) -> read Coil { @coils.get(id) else panic("no such cable") }

pub fn Layout.lane(self, id: CableId, town: Size) -> read Track {
  (@lanes.get(id) else panic("no such cable"))[town]
}

fn half_width_of(cable: Cable) -> F32 { F32(cable.capacity) * cable_width_per_rate / 2 + 2 }

fn hub_for(junction: JunctionId, wiring: Wiring) -> Hub {
  var heading = Vec2.zero(), radius: F32 = 18
  var is_used = wiring.towns.any(town => town.home == junction or town.destination == junction)
  for _, cable in wiring.cables {
    if not cable.touches(junction) { continue }
    chord = to_vec(wiring.junctions[cable.to]) - to_vec(wiring.junctions[cable.from])
    heading += chord.normalize_or_zero()
    radius = max(radius, half_width_of(cable))
    is_used = true
  }

  // Streams need more room to cross where more cables meet.
  radius += 6 * F32(wiring.cables.count((_, cable) => cable.touches(junction)))
  Hub {
    at: to_vec(wiring.junctions[junction]),
    heading: heading.normalize() else vec2(1, 0),
    radius,
    is_used,
  }
}

// A cable bends a little toward the heading of the hub at each end, as rivers do where they meet.
fn pipe_for(cable: Cable, hubs: [Hub]) -> Pipe {
  (from, to) = (hubs[cable.from], hubs[cable.to])
  chord = (to.at - from.at).normalize() else vec2(1, 0)
  leaving = (chord + from.heading * 0.35).normalize_or_zero()
  arriving = (chord + to.heading * 0.35).normalize_or_zero()

  // Large hubs may overlap, and the cable between them still has to run forward.
  farthest = (to.at - from.at).length() * 0.4
  mouth = Gate { at: from.at + leaving * min(from.radius, farthest), heading: leaving }
  outlet = Gate { at: to.at - arriving * min(to.radius, farthest), heading: arriving }
  Pipe { mouth, outlet, track: Track(sweep(mouth, outlet), 10), half_width: half_width_of(cable) }
}

// This tries a coil of a fixed size, so that the real one doesn't change sides as it's stretched.
fn Layout.roomier_side(self, pipe: Pipe, wiring: Wiring) -> F32 {
  (right, left) = (coil.eye_beside(pipe.mouth, 1, 40, 70), coil.eye_beside(pipe.mouth, -1, 40, 70))
  if @room_at(right, wiring) > @room_at(left, wiring) + 1 { 1 } else { -1 }
}

fn Layout.room_at(self, place: Vec2, wiring: Wiring) -> F32 {
  var room: F32 = 1000
  for _, pipe in @pipes { room = min(room, pipe.track.distance_to(place)) }
  for town in wiring.towns {
    room = min(room, (@hubs[town.home].at - place).length() - 70)
  }

  room
}
