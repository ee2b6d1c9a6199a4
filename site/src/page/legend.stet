// How to read the picture, and the keys.
import icons { Icon }
import widgets/shortcuts
import ./commands

pub view Legend() {
  <section class="legend">
    <p>
      <Icon name={icons.flower}/>
      "Each petal is a sender. It's longer if it may have more packets in flight. Click a town to choose how many it has."
    </p>
    <p><Icon name={icons.shell}/>"A coil is a queue. It's full when the packets reach its eye."</p>
    <p>
      <Icon name={icons.sun}/>
      "A coil with thorns is Early drop, and the bar across it is where the dropping begins."
    </p>
    <p>
      <Icon name={icons.refresh_cw}/>
      "A coil with arrows around it is Take turns. A plain one is First come."
    </p>
    <p><Icon name={icons.sparkles}/>"A spark is a packet that was turned away."</p>
    <p><Icon name={icons.equal}/>"A stream's pale outline is its fair share."</p>
    <p><Icon name={icons.circle_dot}/>"Rings follow the packets of the sender in the chart."</p>
    <details><summary>"Keys"</summary><shortcuts.Sheet commands={commands.all}/></details>
  </section>
}
