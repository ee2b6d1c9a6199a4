// What the panel and the labels show of the world, which is read from it a few times a second.
import ../layout/anchors { Anchors }
import ../report/report { Report }
import ./stage

// A scene opens on the sender in this seat of its first town, if that town has so many.
const opening_seat = 20

// The index of the sender that's in the chart.
pub var followed = opening_sender()
pub var figures = Report(stage.world, @followed)
pub var anchors = Anchors(stage.world.plan().wiring, stage.world.layout)

fn opening_sender() -> Size {
  stage.world.sender_in(0, opening_seat) else stage.world.first_sender(0)
}

// Figures that changed at every frame couldn't be read.
task keep_fresh {
  loop {
    await sleep(250ms)
    refresh()
  }
}

// If the sender that's followed has gone, this takes up the first of its town.
pub fn refresh() {
  @followed = stage.world.stand_in(@followed)
  @figures = Report(stage.world, @followed)
  @anchors = Anchors(stage.world.plan().wiring, stage.world.layout)
}

pub fn follow(sender: Size) {
  @followed = sender
  refresh()
}

pub fn follow_opening_sender() { follow(opening_sender()) }
