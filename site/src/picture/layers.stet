// All that's drawn of the world, from back to front.
import ../world { World }
import ./cables
import ./shapes { Shapes }
import ./streams
import ./towns

pub fn of(world: World) -> List<Shapes> {
  var traffic = Shapes {}
  petals = towns.petals(world)
  streams.draw(edit traffic, world)
  towns.draw(edit traffic, world, petals)

  var all = cables.layers(world.layout, world.plan().wiring)
  all.push(traffic)
  all
}
