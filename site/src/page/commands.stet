// The keyboard's shortcuts, and what it takes to change from one world to another.
import widgets/shortcuts { Command }
import ../scenes { Scene }
import ./pace { Pace }
import ./pointer { Tool }
import ./readout
import ./rewiring
import ./selection
import ./stage
import ./viewport

pub type Order = pick(Tool) | toggle(Pace) | step_kind | cut | show_all | start_over

pub const all: List<Command<Order>> = [
  Command { id: :toggle(:paused), label: "Pause or play", keys: "p" },
  Command { id: :toggle(:slow), label: "Slow motion", keys: "s" },
  Command { id: :toggle(:fast), label: "Fast forward", keys: "f" },
  Command { id: :pick(:draw), label: "Draw cables", keys: "d" },
  Command { id: :pick(:move), label: "Move junctions", keys: "m" },
  Command { id: :pick(:found), label: "Add a town", keys: "t" },
  Command { id: :step_kind, label: "Change the chosen queue's kind", keys: "q" },
  Command { id: :cut, label: "Cut the chosen cable", keys: "x" },
  Command { id: :show_all, label: "Show everything", keys: "0" },
  Command { id: :start_over, label: "Start the scene over", keys: "shift+r" },
]

var listener = shortcuts.Listener()

pub fn press(key: KeyEvent) {
  if @listener.press(key, all) is some(order) { run(order) }
}

pub fn run(order: Order) {
  match order {
    :pick(tool) => pointer.choose(tool)
    :toggle(chosen) => pace.toggle(chosen)
    :step_kind => rewiring.step_chosen_kind()
    :cut => rewiring.cut_chosen()
    :show_all => viewport.show_all()
    :start_over => start_over()
  }
}

pub fn open(scene: Scene) {
  stage.open(scene)
  meet_new_world()
}

fn start_over() {
  stage.start_over()
  meet_new_world()
}

// Whatever was pointed at, chosen, followed or in view belongs to the old world.
fn meet_new_world() {
  pointer.let_go()
  selection.clear()
  readout.follow_opening_sender()
  viewport.show_all()
}
