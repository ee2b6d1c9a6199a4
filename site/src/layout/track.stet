// A smooth path, kept as evenly spaced points. Cables, streams and coils are all tracks.
import shading { Vec2 }

pub type Track { pub readonly points: List<Vec2>, pub readonly length: F32 } where points.size >= 2

// The track along these corners, with its points about `spacing` apart.
pub fn Track.new(corners: [Vec2], spacing: F32) -> Track {
  require corners.size >= 2

  var distances: List<F32> = [0]
  for k in 1..corners.size {
    distances.push(distances[k - 1] + (corners[k] - corners[k - 1]).length())
  }

  length = distances[corners.size - 1]
  steps = (length / spacing).to_int_clamped(1, 2000)
  points = List.filled_by(steps + 1, step => {
    wanted = length * F32(step) / F32(steps)
    k = distances.partition_point(distance => distance < wanted).clamp(1, corners.size - 1)
    gap = max(distances[k] - distances[k - 1], 0.001)
    corners[k - 1].mix(corners[k], (wanted - distances[k - 1]) / gap)
  })

  Track { points, length }
}

// The point that's this fraction of the way along.
pub fn Track.at(self, fraction: F32) -> Vec2 {
  position = fraction.clamp(0, 1) * F32(@points.size - 1)
  k = position.to_int_clamped(0, @points.size - 2)
  @points[k].mix(@points[k + 1], position - F32(k))
}

// The unit vector across the track at one of its points.
pub fn Track.across(self, k: Size) -> Vec2 {
  (@points[min(k + 1, @points.size - 1)] - @points[max(k - 1, 0)]).normalize_or_zero()
    .perpendicular()
}

// The index of the point that's nearest to a place.
pub fn Track.nearest(self, place: Vec2) -> Size {
  var best = 0
  for k, point in @points {
    if (point - place).length_squared() < (@points[best] - place).length_squared() { best = k }
  }

  best
}

pub fn Track.distance_to(self, place: Vec2) -> F32 { (@points[@nearest(place)] - place).length() }

// A place, and the unit vector along which a path passes through it.
pub data Gate { at: Vec2, heading: Vec2 }

pub fn Gate.shifted(self, sideways: F32) -> Gate {
  Gate { at: @at + @heading.perpendicular() * sideways, heading: @heading }
}

// Corners along a Bézier curve from one gate to another.
pub fn sweep(from: Gate, to: Gate) -> List<Vec2> {
  reach = (to.at - from.at).length() * 0.38
  (second, third) = (from.at + from.heading * reach, to.at - to.heading * reach)
  List.filled_by(25, step => {
    t = F32(step) / 24
    middle = second.mix(third, t)
    from.at.mix(second, t).mix(middle, t).mix(middle.mix(third.mix(to.at, t), t), t)
  })
}
