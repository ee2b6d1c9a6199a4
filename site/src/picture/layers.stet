// All that's drawn of the world, from back to front.
import ../world { World }
import ./cables
import ./marks { Marks }
import ./packets
import ./shapes { Shapes }
import ./sparks
import ./streams
import ./towns

pub fn of(world: World, marks: Marks) -> List<Shapes> {
  var traffic = Shapes {}, sky = Shapes {}
  petals = towns.petals(world)
  streams.draw(edit traffic, world)
  packets.draw(edit traffic, edit sky, world, petals, marks.followed)
  sparks.draw_eyes(edit sky, world)
  towns.draw(edit traffic, world, petals)
  marks.draw(edit sky, world.layout, petals)

  var all = cables.layers(world.layout, world.plan().wiring)
  all.push(traffic)
  all.push(sky)
  all
}
