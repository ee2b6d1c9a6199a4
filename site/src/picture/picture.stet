// Draws a frame: the shapes on a dark ground, and then a glow around whatever is bright.
import browser
import gpu
import graphics { Fragment, Frame, RenderPass, Sampler, Texture }
import shading {
  Camera2d, Rgb, black, direction, fract, noise, rgb, smoothstep, tanh, transparent, vec2,
}
import ./shapes { BandSlice, Shapes, Stroke }

const grid_spacing: F32 = 40

// Shapes that have been sent to the GPU, and can be drawn many times.
pub type Layer { slices: gpu.Buffer<BandSlice>, strokes: gpu.Buffer<Stroke> }

pub fn Layer.new(shapes: Shapes) -> Layer {
  Layer { slices: gpu.Buffer.of(shapes.slices), strokes: gpu.Buffer.of(shapes.strokes) }
}

pub fn draw(canvas: HTMLCanvasElement, camera: Camera2d, backdrop: [Layer], foreground: [Layer]) {
  var frame = Frame.new(canvas)
  pixel_size = camera.size.y / F32(frame.height)
  aspect = camera.size.x / camera.size.y

  sharp = frame.render_to_texture(
    frame.width,
    frame.height,
    transparent,
    sampler: Sampler { repeats: false },
    (edit pass) => {
      pass.camera = camera
      for layer in backdrop { layer.draw(edit pass, camera, pixel_size) }
      for layer in foreground { layer.draw(edit pass, camera, pixel_size) }
    },
  )
  glow = frame.render_to_texture(
    frame.width / 4 + 1,
    frame.height / 4 + 1,
    transparent,
    (edit pass) => {
      level = F32(sharp.height).log2() - 6.5
      pass.fill(pixel => blur(sharp, pixel, aspect, level))
    },
  )

  frame.render_to_screen(black, (edit pass) => {
    pass.camera = camera
    pass.fill(pixel => {
      front = pixel.sample(sharp, pixel.uv)
      behind = ground(pixel, pixel_size) * (1 - front.a)
      (behind + front.rgb() + pixel.sample(glow, pixel.uv).rgb() * 0.16).map(tanh)
    })
  })
}

fn Layer.draw(self, edit pass: RenderPass, camera: Camera2d, pixel_size: F32) {
  pass.draw(
    :triangle_strip,
    4,
    @slices.size,
    :premultiplied,
    (corner, k) => (try @slices.items().get(k)).corner(corner, camera, pixel_size),
    (_, crossing, k) => (try @slices.items().get(k)).color_at(crossing, pixel_size),
  )
  pass.draw_quads(
    @strokes,
    :premultiplied,
    stroke => stroke.quad(pixel_size),
    (pixel, stroke) => stroke.color_at(pixel, pixel_size),
  )
}

// The samples wind outward by the golden angle, and the outer ones come from coarser mipmaps.
fn blur(texture: Texture, pixel: Fragment, aspect: F32, level: F32) -> Rgb {
  var sum = black
  for k in 0..12 {
    offset = direction(F32(k) * 2.4) * vec2(1 / aspect, 1) * (F32(k) * 0.003)
    sum += texture.sample(pixel.uv + offset, level + F32(k) * 0.2).rgb()
  }

  sum / 12
}

// Night-blue graph paper, whose dots show that the view is moving when it's panned.
fn ground(pixel: Fragment, pixel_size: F32) -> Rgb {
  place = pixel.position_2d()
  paper = rgb(0.002, 0.004, 0.012).mix(rgb(0.005, 0.005, 0.018), noise(place / 600))
  to_dot = ((place / grid_spacing).map(fract) - 0.5).length() * grid_spacing
  dot = smoothstep(1 + pixel_size, 0.5, to_dot)
  (paper + rgb(0.008, 0.012, 0.026) * dot) * (1.25 - (pixel.uv - 0.5).length())
}
