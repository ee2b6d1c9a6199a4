// The whole picture is made of two shapes: slices of bands, and strokes with round ends.
import graphics { Fragment }
import shading { Camera2d, Quad, Rgb, Rgba, Vec2, Vec4, exp, saturate, transparent }
import ../layout/track { Track }

// A cross section of a band.
pub data Rib { at: Vec2, across: Vec2, half_width: F32 }

// The part of a band between two ribs. `edge` is the color of a hairline down each side, which
// `edge_weight` thickens.
pub data BandSlice { from: Rib, to: Rib, fill: Rgba, edge: Rgba, edge_weight: F32 }

// With a `hole`, a stroke is a ring. Its `halo` is how far its light reaches past its edge.
pub data Stroke { from: Vec2, to: Vec2, radius: F32, color: Rgba, hole: F32 = -9, halo: F32 = 0 }

// One layer of the picture. Its strokes are drawn over its bands.
pub data Shapes { slices: List<BandSlice> = [], strokes: List<Stroke> = [] }

// `half_width` is given how far along the track it is, from 0 to 1.
pub fn Shapes.band(
  edit self,
  track: Track,
  half_width: fn(F32) -> F32,
  fill: Rgba = transparent,
  edge: Rgba = transparent,
  edge_weight: F32 = 1,
) {
  var last: Rib? = none
  for k, at in track.points {
    rib = Rib {
      at,
      across: track.across(k),
      half_width: half_width(F32(k) / F32(track.points.size - 1)),
    }

    if last is some(from) {
      @slices.push(BandSlice { from, to: rib, fill, edge, edge_weight })
    }

    last = rib
  }
}

pub fn Shapes.line(edit self, from: Vec2, to: Vec2, radius: F32, color: Rgba) {
  @strokes.push(Stroke { from, to, radius, color })
}

pub fn Shapes.dot(edit self, at: Vec2, radius: F32, color: Rgba, halo: F32 = 0) {
  @strokes.push(Stroke { from: at, to: at, radius, color, halo })
}

pub fn Shapes.ring(edit self, at: Vec2, radius: F32, thickness: F32, color: Rgba) {
  @strokes.push(Stroke { from: at, to: at, radius, color, hole: radius - thickness })
}

// ## Shaders
// These run on the GPU. Their colors are premultiplied, and `pixel_size` is in the world's units.

pub data Crossing { offset: F32, half_width: F32 }

pub fn BandSlice.corner(self, corner: Size, camera: Camera2d, pixel_size: F32) -> (Vec4, Crossing) {
  rib = if corner < 2 { @from } else { @to }
  reach = rib.half_width + 2 * @edge_weight * pixel_size
  offset = if corner % 2 == 0 { reach } else { -reach }
  (camera.project(rib.at + rib.across * offset), Crossing { offset, half_width: rib.half_width })
}

pub fn BandSlice.color_at(self, crossing: Crossing, pixel_size: F32) -> Rgba {
  depth = (crossing.half_width - crossing.offset.abs()) / pixel_size

  // A line that's less than a pixel wide would fade wherever it fell between two.
  hairline = (0.5 + 0.45 / pixel_size).clamp(1, 2) * @edge_weight
  cover(@fill, saturate(depth + 0.5)) + cover(@edge, saturate(hairline - depth.abs()))
}

pub fn Stroke.quad(self, pixel_size: F32) -> Quad {
  Quad.stroke(@from, @to, @radius + @halo + pixel_size)
}

pub fn Stroke.color_at(self, pixel: Fragment, pixel_size: F32) -> Rgba {
  (offset, span) = (pixel.position_2d() - @from, @to - @from)
  distance =
    (offset - span * saturate(offset.dot(span) / max(span.length_squared(), 0.0001))).length()
  body = saturate(min(@radius - distance, distance - @hole) / pixel_size + 0.5)

  // The halo has no alpha, so it only adds light.
  beyond = saturate((distance - @radius) / max(@halo, 0.001))
  halo = exp(-4 * beyond) * (1 - beyond) * saturate(@halo) * (1 - body)
  cover(@color, body) + (@color.rgb() * (@color.a * halo * 0.4)).with_alpha(0)
}

fn cover(color: Rgba, coverage: F32) -> Rgba { color.rgb().opaque() * (color.a * coverage) }
