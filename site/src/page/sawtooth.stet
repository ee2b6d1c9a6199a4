// A chart of one sender's allowance, over the average of its town.
import ../picture/colors { hue_of }
import ../report { Followed }

const width = 300.0
const height = 80.0

pub view Sawtooth(sender: Followed) {
  live top =
    max((sender.own + sender.average).max_by(level => level.to_int_clamped()) else 0.0, 8.0) + 1.0

  <section>
    <h2>"{hue_of(sender.town).title}'s sender {sender.seat + 1}"</h2>
    <svg
      class="sawtooth"
      viewBox="0 0 {width} {height}"
      role="img"
      aria-label="Its allowance as it has risen and fallen"
      style.color={hue_of(sender.town).css}
    >
      <polyline class="average" points={points(sender.average, @top)}/>
      <polyline class="own" points={points(sender.own, @top)}/>
    </svg>
    <p class="caption">
      <span class="allowance">"Allowed {sender.allowance}, with {sender.in_flight} in flight"</span>
      <span class="muted">"┄ town's average"</span>
    </p>
  </section>
}

// The latest level is first, and is drawn at the right.
fn points(levels: [F64], top: F64) -> Text {
  List
    .filled_by(levels.size, age => {
      x = width * (1.0 - F64(age) / F64(max(levels.size - 1, 1)))
      "{x.to_fixed(1)},{(height * (1.0 - levels[age] / top)).to_fixed(1)}"
    })
    .join(" ")
}

expect points([5.0, 10.0], 10.0) == "300.0,40.0 0.0,0.0"
