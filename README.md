# Everyone Slows Down a Little

Congestion control that you can watch breathe, written in Stet and drawn in the browser by WebGPU.

Each flower is a town of senders, and each petal is a sender whose length shows its *allowance*:
how many packets it may have in flight. The petals creep outward and the spiral queues fill, until
one overflows. Rejected packets fall home as sparks, and the petals that they hit snap back. Each
town's stream is drawn at its measured width, with a pale outline of its fair share. The outline
shows through a stream that spills past it, and runs over its pulses.

    stet run     # serves it on port 8080, for a browser that has WebGPU
    stet test
    stet prove

## What you can do

- **Stretch a queue** by pulling its coil outward, and **pinch a cable** by dragging its edge.
- **Draw a cable** by dragging from a junction to another, or to open ground.
- Click a cable for its sliders, or to cut it. Move junctions, and add towns.
- **Choose its queue's kind** there too, or press Q, and see what each town has waiting and is
  losing. An Early drop coil has thorns, and a bar where the dropping begins. A Take turns coil has
  arrows around it.
- **Choose how many senders a town has** by clicking the town or its name, which opens its slider.
- Click the tip of a petal to follow that sender's packets, and see its sawtooth.
- Pause, slow or speed up time. Drag the ground to pan, and zoom by the wheel or two fingers.
- With only a keyboard, press Tab to get a crosshair. The arrows aim it, + and − zoom, Enter clicks,
  and Space picks something up or puts it down.
- Try the scenes. After the delta, they show bufferbloat, a near town's advantage, and a route
  through several bottlenecks.

### Limits to know of

- Behind a narrow cable, Gets can take minutes to follow the Senders slider down, since those that
  have gone still see their packets through.
- Cutting a cable and Start over can't be undone.
- Towns' names and queues' counts hide while the picture is small. Zooming in brings them back.
- On a phone, a town's or a cable's panel opens at the top of the lower half, so you may have to
  scroll up to it.

## The model

The brief left these choices open.

- A whole allowance of deliveries raises a sender's allowance by one, up to 64. There's no slow
  start, and a sender hears of a delivery at once, so there are no acknowledgments to draw.
- A sender halves its allowance when a rejected packet gets home, and later sends that packet again.
  As in TCP, packets that left before the last halving don't halve it again. After a halving it may
  have more in flight than it's allowed, and then it launches nothing.
- A cable runs one way, and two junctions can have only one between them. Every packet takes the
  shortest route, however crowded that is.
- Time passes in ticks, 60 to a second, and a packet spends at least one in each queue. So a queue
  holds at least 7, which is what the fastest cable can take in a tick.
- A cable that carries less than 60 sends a packet only every few ticks, which is its *beat*. Cables
  that kept time with each other would give every free place in a queue to the same town. So a
  packet that has another queue ahead *lags* by chance, by less than the beat of its own cable or
  the next, whichever is longer. That's at most 5 ticks, and nil if both carry 60 or more.
- Packets on a cable that's cut, or that no longer fit a queue that's shrunk, or with no way on, are
  rejected too.
- Fair means max-min fair among senders, worked out exactly, with fractions. A town's share is the
  sum of its senders'. The outlines and the bars use it to about seven digits, which is within a
  ten-thousandth of a packet a second.
- The table's Fair is a town's share in packets a second, rounded down to one decimal place. Gets is
  rounded to the nearest whole number. The bar beside a town's name compares the two before either
  is rounded. Trip is timed from a packet's last launch, and reads "no route" for as long as a town
  can't reach its receiver.
- A scene as it opens, and Show everything, fit the network above the hint and the toolbar. They
  leave room for the petals to grow, and for the hint that takes the most lines in that window, so
  the picture holds still as the hint changes.
- There can be 8 towns and 32 cables. A scene opens 36 seconds in. It stays as you leave it while
  you look at the others, until you start it over or reload the page. Nothing is saved.

### The three kinds of queue

Every scene opens with only First come queues, and a new cable has one.

- **First come** lets packets go in the order they came, and turns a newcomer away when it's full.
- **Early drop** does the same, but may also turn a newcomer away by chance. The chance is nil up to
  a quarter full, and rises from there in a straight line toward one half at full. It's also nil
  while fewer than 7 are waiting.
- **Take turns** keeps a line for each town, and together they hold no more than the limit. The
  cable serves the towns that have packets waiting in proportion to their senders, and each town's
  packets in the order they came. A town with nothing waiting saves up no turns. When there's a
  packet too many, a town's first waiting packet isn't counted. Of the towns that have any waiting,
  counting the newcomer, the one with the most beyond its first, for each of its senders, loses its
  newest. Of towns that tie, the one whose newest came last loses. Shrinking the queue sheds packets
  by the same rule, one after another.
- A packet that's dropped early or pushed out falls home from that coil in the same tick, like any
  other spark.
- Changing a queue's kind turns nobody away. Back in First come or Early drop, those that are
  waiting leave in the order they came. Routes, Fair and the outlines don't depend on the kind.

The ticket for these left some choices open.

- Turns go by a timetable, which gives a town one for each of its senders in every round, evenly
  spaced. A town misses any turn that comes while its line is empty, even for part of a tick.
- Beads lie in the order they came, whatever the kind. In Take turns they step forward as one that's
  ahead leaves, where the others glide.
- What a town is losing at a queue is averaged over about 2.5 seconds, as Gets is. It counts every
  spark from that coil, including those shed when it's shrunk.

### A town's size

- Clicking a town or its name follows its first sender, and opens its panel in place of any cable's.
  No cable is then chosen. Choosing a cable, clicking open ground, changing scene or starting over
  closes the panel.
- The slider runs from 10 to 100, in tens, whether time is running or paused. Fair, the outlines,
  the bars, the petals and Take turns go by the new number at once.
- A sender that's added starts with an allowance of 1, and is numbered after the town's others. When
  there are to be fewer, the highest numbers go. The rest keep their numbers and their allowances.
- A town never has more than 100 senders sending, counting those that have gone.
- The chart stays with its sender. If that one goes, it follows the first of that town.
- A size lasts until the scene starts over. An added town begins with 40.

The ticket for this left some choices open.

- **A sender that goes makes no new packets, but sees through those that it has made,** since no
  packet may vanish. They keep their places and stay in the ledger, and any that's turned away is
  sent again, within that sender's allowance. It has no petal, so its sparks fall on the flower's
  heart. It has no part in Fair or in Take turns' proportions, though its packets count as its
  town's. So Gets can take minutes to follow the slider down.
- A sender that's added is a new one, even if it has the number of one that went. It has no
  sawtooth yet. The town's average is of the senders that it had at each moment.
- If any of its town's senders have gone, one that's added takes over the packets of the one with
  the fewest in flight. They're then its own: it sends those at home first, and those in flight
  count against its allowance, and raise or halve it as they land. So it may begin with more in
  flight than it's allowed, and launches nothing until it has room.
- Adding a town is a click on open ground, so it closes a town's panel. Click the new town to open
  its own.
- Coming back to a scene follows Coral's sender 21, or its first if it has fewer.

## What's proved

A *rewiring* is any edit to the cables, the junctions or the towns. Three gaps apply throughout:

- It isn't proved that the code never panics, or that all its loops end.
- The proofs stop short of the page. That it passes on your edits, and shows what the rules worked
  out, is only tested.
- Fair is what a town is due. It isn't proved that a town gets that much, or anything at all, under
  any kind of queue.

**Packets,** whatever the queues' kinds and the towns' sizes, and whenever they're changed

- **Every packet is waiting, traveling, returning or delivered.** Each one that a sender has made is
  in exactly one place. The ledger counts each under its own heading, so its four counts add up to
  the number made. One that's at home, to be sent again, counts as waiting. That includes the
  packets of senders that have gone. (`sender.stet`, `report.stet`)
- **None is delivered twice.** A receiver is never handed a packet that it has had, and no tick or
  rewiring makes a sender forget a packet or a delivery. (`inbox.stet`, `network.stet`,
  `world.stet`)
- **A packet is delivered when it reaches its receiver, and at no other time.** It starts at its own
  town, and at each junction it joins the queue for the shortest way on, or falls home. It leaves a
  queue when its turn comes, and crosses the cable in the time set by the cable's length at that
  moment, plus a lag within the bounds given above. Only a Take turns queue pushes a packet out, and
  that one falls from its coil in the same tick. (`journey.stet`, `network.stet`)
- **A rewiring sends home just the packets whose cable was cut, or that no longer fit their queue.**
  As many stay as fit, so a change of kind turns nobody away. Except in Take turns, they're those
  that have waited longest. Nothing else about a sender changes, unless it goes or is added.
  (`network.stet`, `fabric.stet`, `queue.stet`)
- **A sender never launches beyond its current allowance,** which rises and halves as is said above.
  It sends the packets that came back before any new one. (`sender.stet`, `network.stet`)

**A town's size**

- **Each town has just as many senders as it's set to have,** one with each number, not counting
  those that have gone. Take turns and the town's panel go by that same size. (`seating.stet`,
  `network.stet`, `fabric.stet`, `report.stet`)
- **When there are to be fewer, just the highest numbers go.** Those that stay keep their numbers,
  their allowances and their packets. **One that's added has an allowance of 1,** and is numbered
  after the others. It has no packets, or just those of one sender of its town that had gone.
  (`seating.stet`, `network.stet`)
- **No town has more than 100 senders, counting those that have gone,** however its slider is moved.
  (`network.stet`)
- **A sender that has gone makes no new packets,** and those that it has in flight move by the same
  rules as any. That they all get through in the end is only tested. (`sender.stet`, `network.stet`)
- The chart keeps its sender, or if that one has gone, takes the first of its town. (`world.stet`)

**Queues**

- Each place in a queue holds exactly one packet, and no queue ends a tick over its limit. Every
  kind lets packets go at its cable's capacity unless it runs empty. Even the shortest queue keeps
  its cable at capacity, if it's kept full. (`queue.stet`, `fabric.stet`, `network.stet`)
- **First come and Early drop let packets go in the order they came,** even after a spell as Take
  turns. Take turns does so within each town. (`queue.stet`, `line.stet`)
- First come and Take turns refuse a newcomer only when they're full. **Early drop also refuses one
  sooner, with just the chance given above,** which is always less than half. That its random draws
  are fair is only tested. (`queue.stet`, `fabric.stet`)
- **Take turns serves two towns in proportion to their senders, to within one packet,** for as long
  as both keep their sizes and neither's line runs out. That's so whatever came before, so no turns
  are saved up. (`proportion.stet`, `rota.stet`)
- **A Take turns queue that's overfull or shrunk sheds by the rule above,** ties included. Leaving out
  each town's first packet, a town loses nothing there while its part of those waiting, counting the
  newcomer, is less than its part of all the senders. (`crowding.stet`, `queue.stet`)
- **In Take turns, a town never loses its only waiting packet while another town has two or more
  there,** whether the queue overflows or is shrunk. Nor is its newcomer turned away then, if it has
  nothing waiting. (`queue.stet`)
- A cable's panel lists just the towns that have a route through it or packets in its queue, and how
  many each has waiting. (`report.stet`)

**Routes and shares,** after any rewiring

- **A town's route leads to its receiver, and no other way is shorter,** in ticks spent on cables.
  Its packets are sent along it. A town has "no route" just when no cables lead to its receiver.
  Measuring the distance between two junctions is only tested. (`routes.stet`, `plan.stet`,
  `report.stet`)
- **The fair shares never add up to more than a cable can carry.** They're worked out for the
  senders that the towns are set to have, without looking at any packet. (`plan.stet`,
  `network.stet`)
- **They're exactly max-min fair, at any sizes.** Each town that has a route crosses a cable that
  the shares fill with nothing to spare, and on which no sender is due more than that town's are. So
  each of its senders is due at least 10 packets a second divided by the number of senders in the
  scene. A town with no route is due nothing. (`plan.stet`)
- **The table's Fair figures fit every cable too.** Each is never above its town's share, and is
  less than 0.1 below it. (`report.stet`)
- A stream whose measured rate is its fair rate is given the same width as its outline. Turning
  a share into that rate, and drawing those widths, are only tested. (`streams.stet`)

## What's checked as it runs

- That a rewiring keeps every town, at its junction and with its receiver. The proofs about rewiring
  rest on that. (`world.stet`)
- That a size from the slider is from 10 to 100, in tens. (`stage.stet`)

## What's only tested

- That a sender that has room and a route goes on to use all of that room, at every allowance.
- That every packet that has a way gets through in the end, through generated runs of edits.
- That the instant of an edit shuts no town out. Towns that are alike each get at least half their
  share, through generated cables of every kind, and each lag is as likely as any other.
- That Fair, and the rate behind each outline and bar, agree with a slow model that works as a
  student does on paper, and that the fractions don't overflow with 8 towns and 32 cables.
- That with only First come queues, and no cable under 60, every packet moves as it did before there
  were kinds, through a minute of each scene. That routes and shares are the same under each kind.
- That the same goes for Early drop and an added town, and that with all three kinds every packet
  moves as was last recorded.
- That a town with more senders takes more, in One cable and Long road. That in One cable, a town of
  10 beside three of 100 gets over half its share of a short Take turns queue.
- That an added sender takes over from the least busy of those that have gone, and has no sawtooth.
  That in One cable, pinched to 10, sweeping Coral's slider doesn't crowd out the other towns.
- That every kind keeps the same packets as a slow model does, through generated arrivals and edits.
- How long a rejected packet takes to fall home, and where a stranded one falls from.
- That a tick's events are just what happened to its packets, and that the rates, losses, trips and
  charts that are measured are right.
- That the world goes on and can be drawn, through generated gestures, and that the outlines then
  lie side by side within their cables. A stream is then drawn wherever its town has traffic, every
  petal, hub and coil can be pointed at, and Show everything fits them all.
- That as a scene opens, and after Show everything, every petal, hub and coil is on the canvas and
  above the hint and the toolbar, in windows from a phone's to a desktop's. They stay so as the hint
  changes and the petals grow.
- That the page passes your edits to the world that it has, and prints the figures that were proved,
  including "no route".
- That the chosen cable or town is always there, so a cable that's cut stays unchosen, whatever key
  is pressed in the middle of a click or a drag.
- That a drag of a cable or a coil can be retraced, that every tool works from the keyboard, and
  that each scene stays as you left it.
- That each queue's count sits just outside its coil's rim and covers none of its packets, in every
  scene, at several sizes and zooms.
- What the scenes say about long queues, near towns and long roads, and about their cures.
- That the panel and Q change a queue's kind, that it lasts until the scene starts over, and that a
  coil's marks show it.
- That a town's panel opens and closes as is said above, that its slider sets the size, which lasts
  until the scene starts over, and that the petals and the chart keep up with it.
- That the panel's tables show whole, and nothing in it scrolls sideways, in the room that a scroll
  bar of 17 pixels leaves. A test's browser draws none, so a narrow window stands in for that.
- All that's drawn. In every scene, tests measure each stream against its rate and each outline
  against its share, and find one shape for each packet in flight. Others open the page with a GPU
  and look for cables, coils, streams, outlines, petals, pulses, beads and sparks. They find a
  stream's edge, trace the outline of each that takes too much, drag things, and read the panel,
  with its bars. That GPU is software, so the frame rate on a real one hasn't been measured.

## The code

It's all in site/src.

| | |
|-|-|
| rules/ | The network, whose state is whole numbers. Start with sender.stet and network.stet. |
| rules/queue.stet | The three kinds. For Take turns, rota.stet says who leaves and crowding.stet who loses. |
| rules/seating.stet | Which senders each town has, and who goes or is added as its size changes. |
| rules/journey.stet | Where a packet may go next. It never runs, and the network is proved to keep to it. |
| world.stet | The network with its meter, history and layout. scenes.stet has those to start from. |
| layout/ | Where the hubs, cables, lanes and coils go. |
| picture/ | The shapes for each of those, and the shaders. |
| hand/ | What's under the pointer, and what a gesture does to the wiring. |
| page/ | The page's state and views, whose figures come from report.stet. |

The page uses Stet's look, data_table, gestures, tabs, toasts, tooltips, shortcuts and icons. It
leaves extra/zoomable, which is for a picture that has edges. This canvas has none, and is drawn
afresh at each zoom, so it uses extra/gestures, as zoomable's guide advises.
