// The hubs, the cables and the empty coils, which everything else is drawn on.
import shading { Rgba, rgb }
import ../layout/coil
import ../layout/layout { Layout, Pipe }
import ../layout/track { Track }
import ../rules/wiring { Wiring }
import ./shapes { Shapes }

const sheath = rgb(0.045, 0.07, 0.15).opaque()
const core = rgb(0.009, 0.014, 0.036).opaque()

// Every sheath is drawn before any core, so that the parts run together where they meet.
pub fn layers(layout: Layout, wiring: Wiring) -> List<Shapes> {
  var cores = silhouette(layout, wiring, 0, core)
  for _, pipe in layout.pipes { chevrons(edit cores, pipe) }
  [silhouette(layout, wiring, 1.3, sheath), cores]
}

fn silhouette(layout: Layout, wiring: Wiring, margin: F32, color: Rgba) -> Shapes {
  var shapes = Shapes {}
  for hub in layout.hubs {
    if hub.is_used { shapes.dot(hub.at, hub.radius + margin, color) }
  }

  for id, cable in wiring.cables {
    pipe = layout.pipe(id)
    hub_to_hub =
      Track([layout.hubs[cable.from].at] + pipe.track.points + [layout.hubs[cable.to].at], 10)
    shapes.band(hub_to_hub, _ => pipe.half_width + margin, fill: color)
    shapes.band(layout.coil(id).track, _ => coil.pitch * 0.33 + margin * 0.7, fill: color)
  }

  shapes
}

fn chevrons(edit shapes: Shapes, pipe: Pipe) {
  size = min(pipe.half_width * 0.6, 7)
  for k in 4..pipe.track.points.size - 2 by 7 {
    (tip, across) = (pipe.track.points[k], pipe.track.across(k) * size)
    back = tip + across.perpendicular() * 0.8
    shapes.line(tip, back + across, 0.8, sheath)
    shapes.line(tip, back - across, 0.8, sheath)
  }
}
