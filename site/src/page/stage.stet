// The scene that the page shows, and its world. The other scenes wait as they were left.
import ../rules/wiring { Wiring }
import ../scenes { Scene }
import ../world { World }

// A scene opens this far in, just as its queues begin to overflow.
const head_start_seconds: F32 = 36

pub var scene = Scene.delta
pub var world = under_way(:delta)
var shelved = Map<Scene, World>()

pub fn under_way(start: Scene) -> World {
  var started = World(start.wiring())
  started.advance(head_start_seconds)
  started
}

// The rest of the page has to follow a new world, so go through commands.stet for these two.
pub fn open(chosen: Scene) {
  @shelved[@scene] = @world
  @scene = chosen
  @world = @shelved.swap_remove(chosen) else under_way(chosen)
}

pub fn start_over() { @world = under_way(@scene) }

pub fn advance(seconds: F32) { @world.advance(seconds) }

// The figures have to follow a new wiring, so go through rewiring.stet for this.
pub fn rewire(wiring: Wiring) { @world.rewire(wiring) }
