// A chart of one sender's allowance, over the average of its town.
import ../picture/colors { hue_of }
import ../report/chart { Followed }

const width = 300.0
const height = 80.0

pub view Sawtooth(sender: Followed) {
  live top =
    max((sender.own + sender.average).max_by(level => level.to_int_clamped()) else 0.0, 8.0) + 1.0

  <section>
    <h2>"{hue_of(sender.town).title}'s sender {sender.seat + 1}"</h2>
    <svg
      class="sawtooth"
      viewBox="0 0 {width} {height}"
      role="img"
      aria-label="Its allowance as it has risen and fallen"
      style.color={hue_of(sender.town).css}
    >
      <polyline class="average" points={points(sender.average, sender.average.size, @top)}/>
      <polyline class="own" points={points(sender.own, sender.average.size, @top)}/>
    </svg>
    <p class="caption">
      <span class="allowance">"Allowed {sender.allowance}, with {sender.in_flight} in flight"</span>
      <span class="muted">"┄ town's average"</span>
    </p>
  </section>
}

// The latest level is first, and is drawn at the right. The chart is `count` samples wide, so the
// line of a sender that was added since doesn't reach its left edge.
fn points(levels: [F64], count: Size, top: F64) -> Text {
  List
    .filled_by(levels.size, age => {
      x = width * (1.0 - F64(age) / F64(max(count - 1, 1)))
      "{x.to_fixed(1)},{(height * (1.0 - levels[age] / top)).to_fixed(1)}"
    })
    .join(" ")
}

expect points([5.0, 10.0], 2, 10.0) == "300.0,40.0 0.0,0.0"
expect points([5.0, 10.0], 4, 10.0) == "300.0,40.0 200.0,0.0"
