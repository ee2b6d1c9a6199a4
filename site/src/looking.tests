// Helpers for tests that look at a world, or that open the page with a GPU and look at places in
// it.
import shading { Vec2, vec2 }
import test_tabs { BoundingBox, BrowserTab, TestColor, css, open_blank_tab, wait }
import extra/gestures { Placement }
import ./hand/target { Target }
import ./page/camera { Bounds }
import ./page/stage
import ./picture/towns
import ./rules/packet { CableId }
import ./rules/samples { with_cable, with_senders }
import ./rules/wiring { Headcount, QueueLimit, Wiring }
import ./scenes { Scene }
import ./world { World }

pub fn brightness(color: TestColor) -> Int { max(color.r, max(color.g, color.b)) }

pub fn is_coral(color: TestColor) -> Bool { color.r > color.b + 20 and color.b >= color.g }

pub fn is_sky(color: TestColor) -> Bool { color.b > color.r + 50 and color.b > color.g > color.r }

pub data Viewer { tab: BrowserTab, bounds: Bounds }

// Opens the page, paused. The GPU is slow in a test, so it only draws when it's told to.
pub fn open(scene: Scene = :delta) -> Viewer {
  tab = open_blank_tab()
  tab.add_gpu()
  tab.resize(1300, 720)
  tab.visit("/")
  tab.set_gpu_drawing(false)
  tab.click("Pause")
  if scene != :delta { tab.click(scene.title) }
  Viewer { tab, bounds: camera.bounds_of(stage.under_way(scene)) }
}

pub fn Viewer.draw(self) {
  @tab.set_gpu_drawing(true)
  wait(34ms)
  @tab.set_gpu_drawing(false)
}

// How the scene lies on the canvas as it opens.
pub fn Viewer.placement(self) -> Placement {
  toolbar = @tab.bounding_box(css(".toolbar"))
  camera.fit(@bounds, vec2(F32(toolbar.width), F32(toolbar.y.round())))
}

pub fn Viewer.on_canvas(self, place: Vec2) -> (F64, F64) { camera.to_canvas(@placement(), place) }

pub fn Viewer.color(self, place: Vec2) -> TestColor {
  (x, y) = @on_canvas(place)
  @tab.color_at(css("canvas"), x, y)
}

pub fn Viewer.point_at(self, place: Vec2) {
  (x, y) = @on_canvas(place)
  @tab.point_at(css("canvas"), x, y)
}

pub fn Viewer.hold(self, from: Vec2, to: Vec2) {
  @point_at(from)
  @tab.pointer_down()
  @point_at(to)
}

pub fn Viewer.drag(self, from: Vec2, to: Vec2) {
  @hold(from, to)
  @tab.pointer_up()
}

pub fn Viewer.tap(self, place: Vec2) { @drag(place, place) }

pub fn fair_column(tab: BrowserTab) -> Text {
  tab.texts(css(".standings td:nth-child(3)")).join(" ")
}

pub fn Viewer.fair_shares(self) -> Text { fair_column(@tab) }

// Lets some of the world's time pass.
pub fn Viewer.play(self, time: Duration) {
  @tab.click("Fast")
  wait(time / 5)
  @tab.click("Pause")
}

pub fn middle(box: BoundingBox) -> Vec2 {
  vec2(F32(box.x + box.width / 2), F32(box.y + box.height / 2))
}

// How the world lies on the page, which the names of its first two towns give away.
pub data Lens { origin: Vec2, scale: F32 }

pub fn lens(tab: BrowserTab, twin: World) -> Lens {
  homes = twin.plan().wiring.towns.map(town => twin.layout.hubs[town.home].at)
  (coral, sky) = (middle(tab.bounding_box("Follow Coral")), middle(tab.bounding_box("Follow Sky")))
  scale = (coral - sky).length() / (homes[0] - homes[1]).length()
  Lens { origin: coral - homes[0] * scale, scale }
}

// Sets a cable's queue from its panel, and does the same to a twin of the page's world.
pub fn set_queue_with_twin(tab: BrowserTab, edit twin: World, id: CableId, limit: QueueLimit) {
  tab.press_in("Cable {id + 1}", "enter")
  tab.type("Queue", "{limit}")
  twin.rewire(with_cable(twin.plan().wiring, id, queue_limit: limit))
}

pub fn running(wiring: Wiring, seconds: F32) -> World {
  var world = World(wiring)
  world.advance(seconds)
  world
}

pub fn resize_town(edit world: World, town: Size, senders: Headcount) {
  world.rewire(with_senders(world.plan().wiring, town, senders))
}

pub data Disc { thing: Target, middle: Vec2, radius: F32 }

// Every coil, hub and petal's tip.
pub fn discs(world: World) -> List<Disc> {
  var all = world.layout.coils.map((id, coil) => Disc {
    thing: :coil(id),
    middle: coil.eye,
    radius: coil.radius,
  })

  for junction, hub in world.layout.hubs {
    if hub.is_used {
      all.push(Disc { thing: :hub(junction), middle: hub.at, radius: hub.radius })
    }
  }

  for sender, petal in towns.petals(world) {
    all.push(Disc { thing: :sender(sender), middle: petal.tip, radius: 0 })
  }

  all
}
