// Draws the world from back to front.
import browser
import shading { Camera2d }
import ../rules/wiring { Wiring }
import ../world { World }
import ./cables
import ./kinds
import ./marks { Marks }
import ./packets
import ./picture { Layer }
import ./shapes { Shapes }
import ./sparks
import ./streams
import ./towns

// The cables have most of the picture's slices, so they stay on the GPU until the wiring changes.
pub type Painter { wiring: Wiring = Wiring {}, backdrop: List<Layer> = [] }

pub fn Painter.new() -> Painter { Painter {} }

pub fn Painter.paint(
  edit self,
  canvas: HTMLCanvasElement,
  camera: Camera2d,
  world: World,
  marks: Marks,
) {
  if @wiring != world.plan().wiring {
    @wiring = world.plan().wiring
    @backdrop = cables.layers(world.layout, @wiring).map(shapes => Layer(shapes))
  }

  var traffic = Shapes {}, raised = Shapes {}, sky = Shapes {}
  petals = towns.petals(world)
  streams.draw(edit traffic, edit raised, world, pixel_size: camera.size.y / F32(canvas.height))
  packets.draw(edit traffic, edit sky, world, petals, marks.followed)
  kinds.draw(edit raised, world.layout, world.plan().wiring)
  towns.draw(edit raised, world, petals)
  sparks.draw_eyes(edit sky, world)
  marks.draw(edit sky, world, petals)

  picture.draw(canvas, camera, @backdrop, [Layer(traffic), Layer(raised), Layer(sky)])
}
