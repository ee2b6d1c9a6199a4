// How fast the world's time passes. It stays the same from one scene to the next.
pub table Pace | title: Str | speed: F32 {
  paused       | "Pause"    | 0
  slow         | "Slow"     | 0.2
  normal       | "Play"     | 1
  fast         | "Fast"     | 5
}

pub var chosen = Pace.normal

pub fn choose(pace: Pace) { @chosen = pace }

// Choosing a pace again in this way goes back to Play.
pub fn toggle(pace: Pace) {
  @chosen = if @chosen == pace { :normal } else { pace }
}
