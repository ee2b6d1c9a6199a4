// Where the labels go. The page keeps these few places apart from the world, so that it needn't lay
// its labels out again at every frame.
import shading { Vec2 }
import ../rules/packet { CableId }
import ../rules/wiring { Wiring }
import ./layout { Layout }
import ./track { Gate }

// A town's name is on its home, and a queue's count is at its coil's crown.
pub type Anchors { homes: List<Vec2>, crowns: Map<CableId, Gate> }

pub fn Anchors.new(wiring: Wiring, layout: Layout) -> Anchors {
  Anchors {
    homes: wiring.towns.map(town => layout.hubs[town.home].at),
    crowns: Map.of(layout.coils.keys(), id => (id, layout.coil(id).crown)),
  }
}

pub fn Anchors.home(self, town: Size) -> Vec2 { @homes[town] }

pub fn Anchors.crown(self, id: CableId) -> Gate { @crowns.get(id) else panic("no such cable") }
