# Everyone Slows Down a Little

This program lets a networking student watch congestion control at work. Hundreds of senders push
packets through shared cables. Each one speeds up until a full queue turns one of its packets away,
and then halves its pace. You change the cables and their queues, and see who gets a fair share.

To run it, you need Stet, the language that it's written in, and a browser that has WebGPU. Type
this in the project's folder, and then open http://127.0.0.1:8080.

    stet run

The main rules are proved, for every network that you can build. No packet vanishes or is delivered
twice, no sender launches more than it's allowed, and the fair shares fit every cable. What the page
draws, and what each town really gets, are only tested. Both lists are in full below.

## A first experiment

1. Click **Near and far**, at the top of the side panel. Two towns, Coral and Sky, share one cable.
2. Read the table. **Fair** is 150.0 packets a second for each town. But under **Gets**, Coral has
   more than 200 and Sky less than 100, because Coral is nearer and so speeds up sooner.
3. Click the spiral beside the last cable, where the two colors run together. It's the one that the
   sparks fly from. A panel headed **Cable 5** opens below the table.
4. Click **Take turns** in that panel, and then **Fast**, below the picture.
5. Wait for about 15 seconds. Fair still reads 150.0, and Sky now gets about 120 to 150.

## Reading the picture

- Each flower is a *town* of senders. Each petal is a sender, whose length shows its *allowance*:
  how many packets it may have in flight.
- Each spiral *coil* is the queue at the start of a cable, and the beads on it are waiting packets.
  An Early drop coil has thorns, and a bar where the dropping begins. A Take turns coil has arrows.
- A *spark* is a rejected packet that's falling home. The petal that it hits snaps back.
- Each town's *stream* is drawn at its measured width, with a pale outline of its fair share. The
  outline shows through a stream that spills past it, and runs over its pulses.

## What you can do

- **Stretch a queue** by pulling its coil outward, and **pinch a cable** by dragging its edge.
- **Click a cable** for its panel, which has sliders, Cut, and what each town has waiting and is
  losing. Choose its queue's kind there, or press Q.
- **Draw a cable** by dragging from a junction to another, or to open ground. The other two tools
  move junctions and add towns.
- **Click a town** or its name to choose how many senders it has.
- **Click the tip of a petal** to follow that sender's packets, and see its sawtooth in the chart.
- Pause, slow or speed up time. Drag the ground to pan, and zoom by the wheel or two fingers.
- Try the scenes. After Delta, they show bufferbloat, a near town's advantage, and a route through
  several bottlenecks.
- With only a keyboard, press Tab to get a crosshair. The arrows aim it, + and − zoom, Enter clicks,
  and Space picks something up or puts it down. **Keys**, in the side panel, lists the shortcuts.

## The rules

### Senders

- A whole allowance of deliveries raises a sender's allowance by one, up to 64. There's no slow
  start, and a sender hears of a delivery at once, so there are no acknowledgments to draw.
- A sender halves its allowance when a rejected packet gets home. As in TCP, packets that left
  before the last halving don't halve it again. It sends those that came back before any new one.
- A sender may have more in flight than it's allowed, after a halving or when it takes over from one
  that has gone. It then launches nothing until it has room.

### Cables

- Time passes in ticks, 60 to a second.
- A cable runs one way, and two junctions can have only one between them. There can be 32 cables.
  One that you draw carries 120 packets a second, and has a queue of 120.
- Every packet takes the shortest route, however crowded that is. It's rejected if its cable is cut,
  or if it has no way on.
- A cable that carries less than 60 sends a packet only every few ticks, which is its *beat*. Cables
  that kept time with each other would give every free place in a queue to the same town. So a
  packet that has another queue ahead *lags* by chance, by less than the beat of its own cable or
  the next, whichever is longer. That's at most 5 ticks, and nil if both carry 60 or more.

### Queues

A packet spends at least one tick in each queue. So a queue holds at least 7, which is what the
fastest cable can take in a tick. There are three kinds, and every cable begins with the first.

- **First come** lets packets go in the order they came, and turns a newcomer away when it's full.
- **Early drop** does the same, but may also turn a newcomer away by chance. The chance is nil up to
  a quarter full, and rises from there in a straight line toward one half at full. It's also nil
  while fewer than 7 are waiting.
- **Take turns** keeps a line for each town, and together they hold no more than the limit. It lets
  each town's packets go in the order they came.
  - Turns go by a timetable, which gives a town one for each of its senders in every round, evenly
    spaced. A town misses any turn that comes while its line is empty, even for part of a tick, and
    saves none up.
  - When there's a packet too many, the most crowded town loses its newest. Of the towns that have
    any waiting, counting the newcomer, that's the one with the most beyond its first, for each of
    its senders. Of towns that tie, the one whose newest came last loses.

Whatever the kind:

- A queue that's shrunk rejects the packets that no longer fit. Take turns sheds them by its rule,
  one after another, and the other kinds keep those that have waited longest.
- A packet that's dropped early or pushed out falls home from that coil in the same tick.
- Changing the kind turns nobody away. Back in First come or Early drop, those that are waiting
  leave in the order they came. Routes, Fair and the outlines don't depend on the kind.
- Beads lie in the order they came. In Take turns they step forward as one that's ahead leaves, and
  in the other kinds they glide.
- A coil's eye burns while its queue overflows, but not for the packets that shrinking it sheds.

### Towns

- There can be 8 towns. One that you add has 40 senders, and a cable that carries 160, with a queue
  of 60.
- A town's slider runs from 10 to 100 senders, in tens, whether time is running or paused. Fair, the
  outlines, the bars, the petals and Take turns go by the new number at once.
- When there are to be fewer, the highest numbers go. The rest keep their numbers and allowances.
- A sender that's added is numbered after the town's others. It's a new one, even if it has the
  number of one that went, so it has an allowance of 1 and no sawtooth yet.

### Senders that have gone

- **A sender that goes makes no new packets, but sees through those that it has made,** since no
  packet may vanish. They keep their places and stay in the ledger, and any that's turned away is
  sent again, within that sender's allowance.
- It has no part in Fair or in Take turns' proportions, though its packets count as its town's. So
  behind a narrow cable, Gets can take minutes to follow the slider down.
- It has no petal, so its sparks fall on the flower's heart.
- If any of a town's senders have gone, one that's added takes over the packets of the one with the
  fewest in flight. They're then its own: it sends those at home first, and those in flight count
  against its allowance, and raise or halve it as they land. So a town never has more than 100
  senders, counting those that have gone.

### The figures

- **Fair** is a town's share in packets a second, rounded down to one decimal place. Shares are
  max-min fair among senders, worked out exactly, with fractions, and a town's is the sum of its
  senders'. The outlines and the bars use it to about seven digits, which is within a ten-thousandth
  of a packet a second.
- **Gets** is averaged over about 2.5 seconds, and rounded to the nearest whole number. The bar
  beside a town's name compares it with Fair before either is rounded, and stops at 190%.
- **Trip** is timed from a packet's last launch, and reads "no route" for as long as a town can't
  reach its receiver.
- **Lost a second,** in a cable's panel, is averaged as Gets is. It counts every spark from that
  coil, including those shed when it's shrunk.
- **The ledger** counts all the packets. One that's at home, to be sent again, counts as waiting.
- **The chart** has one sender's allowance, and the average of the senders that its town had at each
  moment. It stays with its sender, and if that one goes, it follows the first of that town.

### Panels

- One panel is open at a time, either a cable's or a town's. Clicking, pinching, stretching or
  drawing a cable opens its panel. Clicking a town opens its own, and follows its first sender.
- Clicking open ground, changing scene or starting over closes the panel. Adding a town closes a
  town's panel but not a cable's. Click the new town to open its own.
- On a phone, a panel opens at the top of the lower half, so you may have to scroll up to it.

### Scenes and the view

- A scene opens 36 seconds in. It keeps all your edits, and stands still while you look at the
  others, until you start it over or reload the page. All scenes share the tool and the pace.
- Nothing is saved. Cutting a cable and Start over can't be undone.
- Opening a scene, or coming back to one, follows Coral's sender 21, or its first if it has fewer.
- A scene as it opens, and Show everything, fit the network above the hint and the toolbar. They
  leave room for the petals to grow, and for the hint that takes the most lines in that window, so
  the picture holds still as the hint changes.
- Towns' names and queues' counts hide while the picture is small, and zooming in brings them back.
  A count also hides while fewer than 5 are waiting. Any of them shows while it has the keyboard's
  focus.

## What's proved

A proof covers every input, and `stet prove` checks them all. The files that are named here are in
site/src. Three gaps apply throughout:

- It isn't proved that the code never panics, or that all its loops end.
- The proofs stop short of the page. That it passes on your edits, and shows what the rules worked
  out, is only tested.
- Fair is what a town is due. It isn't proved that a town gets that much, or anything at all.

**Packets,** whatever you edit and whenever (`rules/sender.stet`, `rules/inbox.stet`,
`rules/network.stet`, `report/ledger.stet`)

- **Every packet is waiting, traveling, returning or delivered,** even if its sender has gone. It's
  in exactly one place, and the ledger counts it there, so the four counts add up to the number
  made.
- **None is delivered twice,** and no tick or edit makes a sender forget a packet or a delivery.
- **A sender never launches beyond its current allowance,** which rises and halves as is said above.
  It sends the packets that came back before any new one.
- A packet is delivered when it reaches its receiver, and at no other time. It starts at its own
  town, and at each junction it joins the queue for the shortest way on, or falls home. When a queue
  lets it go, it crosses in the time set by the cable's length, plus a lag within the bounds above.
  Only Take turns pushes a packet out, and that one falls in the same tick.
- An edit sends home just the packets whose cable was cut, or that no longer fit their queue. As
  many stay as fit, and except in Take turns, they're the oldest. Nothing else about a sender
  changes, unless it goes or is added.

**Routes and shares** (`rules/routes.stet`, `rules/plan.stet`, `report/standing.stet`,
`picture/streams.stet`)

- **The fair shares never add up to more than a cable can carry,** and nor do the table's Fair
  figures. Each figure is never above its share, and is less than 0.1 below it. Shares go by the
  towns' sizes, without looking at any packet.
- They're exactly max-min fair. Each town that has a route crosses a cable that the shares fill, and
  on which no sender is due more than its own are. So each of those is due at least 10 packets a
  second divided by the number of senders in the scene. A town with no route is due nothing.
- A town's packets take a route to its receiver, and no other way takes fewer ticks on cables. It
  has "no route" just when no cables lead there. Measuring a cable's length is only tested.
- A stream whose measured rate is its fair rate is given the same width as its outline. Turning a
  share into that rate, and drawing those widths, are only tested.

**Queues** (`rules/queue.stet`, `rules/crowding.stet`, `rules/proportion.stet`, `report/gauge.stet`)

- Each place in a queue holds exactly one packet, and no queue ends a tick over its limit. Every
  kind lets packets go at its cable's capacity unless it runs empty, and even the shortest does if
  it's kept full.
- Packets leave in the order they came, which in Take turns is within each town.
- First come and Take turns refuse a newcomer only when they're full. Early drop also refuses one
  sooner, with just the chance given above. That its random draws are fair is only tested.
- Take turns serves two towns in proportion to their senders, to within one packet, for as long as
  both keep their sizes and neither's line runs out. That's so whatever came before.
- Take turns sheds by the rule above, ties included. A town never loses its only packet there, even
  a newcomer, while another has two or more. Leaving out each town's first packet, a town loses
  nothing while its part of those waiting, counting the newcomer, is less than its part of all the
  senders.
- A cable's panel lists just the towns that have a route through it or packets in its queue, and how
  many each has waiting.

**Towns** (`rules/seating.stet`, `rules/network.stet`, `world.stet`)

- Each town has just as many senders as it's set to have, one with each number, and Take turns and
  its panel go by that size. Counting those that have gone, it never has more than 100.
- Just the highest numbers go, and the rest keep their numbers, allowances and packets. One that's
  added is numbered last and has an allowance of 1. It has no packets, or just those of one sender
  of its town that had gone.
- A sender that has gone makes no new packets, and those in flight move by the same rules as any.
- The chart keeps its sender, or if that one has gone, takes the first of its town.

Two things are checked as the program runs instead. An edit keeps every town at its junction and
with its receiver, which the proofs about edits rest on (`world.stet`). A size from the slider is
from 10 to 100, in tens (`hand/edits.stet`).

## What's only tested

A test covers just the cases that it tries. `stet test` runs them all, and takes some minutes.

- **Packets get through.** A sender that has a route uses all of its room. Every packet that has a
  way arrives in the end, even if its sender has gone. Towns that are alike each get at least half
  their share, whenever their cables were set, and each lag is as likely as any other.
- **Slow models agree** on which packets each kind of queue keeps, and on Fair and the rate behind
  each outline and bar. The fractions don't overflow with 8 towns and 32 cables. Routes and shares
  are the same under each kind.
- **Some finer rules hold.** A rejected packet falls from the right place, for the right time. An
  added sender takes over from the least busy, and has no sawtooth. Through a minute of each scene,
  with each kind of queue and an added town, every packet moves as was recorded.
- **The measurements are right.** A tick's events are just what happened to its packets, and the
  rates, losses, trips and charts follow from them.
- **The first experiment and the scenes' lessons are true,** as are their cures. A town with more
  senders takes more. In One cable, a town of 10 beside three of 100 gets over half its share of a
  short Take turns queue, and sweeping a slider behind a narrow cable crowds nobody out.
- **The page does as is said above,** with its panels, keys, sliders and scenes, and prints the
  figures that were proved. Every tool works from the keyboard, and a drag of a cable or a coil can
  be retraced. Whatever key is pressed in the middle of a click or a drag, what's chosen is there.
- **It all fits.** In windows from a phone's to a desktop's, a scene as it opens and Show everything
  keep every petal, hub and coil in the clear, and each can be pointed at. A queue's count is just
  outside its coil, at any zoom. The tables show whole beside a scroll bar of 17 pixels, for which a
  narrow window stands in.
- **All that's drawn.** The world can be drawn after any generated gestures, with outlines side by
  side within their cables, and a stream wherever there's traffic. Each stream is as wide as its
  rate, each outline as its share, and each packet in flight has one shape. Other tests look for
  these, and the petals and coils' marks, on the canvas. Their GPU is software, so the frame rate on
  a real one hasn't been measured.

## The code

It's all in site/src. Each file's tests are beside it, and its longer proof steps are in the proofs/
folder that's next to it.

| | |
|-|-|
| `rules/` | The network, whose state is whole numbers. Start with `rules/sender.stet` and `rules/network.stet`. |
| `rules/queue.stet` | The three kinds. For Take turns, `rules/rota.stet` says who leaves and `rules/crowding.stet` who loses. |
| `rules/seating.stet` | Which senders each town has, and who goes or is added as its size changes. |
| `rules/journey.stet` | Where a packet may go next. It never runs, and the network is proved to keep to it. |
| `world.stet` | The network with its meter, history and layout. `scenes.stet` has those to start from. |
| `report/` | The figures for the ledger, the table, the chart and each cable's gauge. |
| `layout/` | Where the hubs, cables, lanes, coils and labels go. |
| `picture/` | The shapes that are drawn, and the shaders. |
| `hand/` | What's under the pointer, and what a gesture does to the wiring. |
| `page/` | The page's state and views. `page/stage.stet` holds the world, and `page/rewiring.stet` edits it. |
| `rules/samples.tests` | What tests use to build and change a wiring. `looking.tests` has their helpers for a world or the page. |

The slow models, in `rules/paper.tests` and `rules/queue.tests`, and the spec functions must stay
apart from the code that they check.

The page uses Stet's look, data_table, gestures, tabs, toasts, tooltips, shortcuts and icons. It
leaves extra/zoomable, which is for a picture that has edges. This canvas has none, and is drawn
afresh at each zoom, so it uses extra/gestures, as zoomable's guide advises.
