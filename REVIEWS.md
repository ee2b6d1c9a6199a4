# Reviews

## 2027-01-08, of 950c716

### Bugs, worst first

**1. Senders that have gone pile up, and crowd out the other towns for minutes.**

- Input: in One cable, pinch Cable 5 to 10 and let 30 seconds pass. Click Coral. On its slider press
  End and then Home, a second apart, ten times over, with time running. Leave it at 10.
- Right answer: README.md says that those that have gone "don't pile up as the slider goes back and
  forth", and the ticket lets the student move it as often as they like. So ten sweeps should leave
  about as much to finish as one does. One leaves 90 gone senders, and Coral then gets about 3.
- What it did: the panel says "10 senders" and Coral's Fair is 0.6, but its Gets read 9, 9, 8 and 6
  over the next two minutes, of the cable's 10. The others, each due 3.1, mostly read 0 or 1.
  Nothing on the page says why. The same steps on the rules alone leave 819 gone senders still
  sending, and 60 sweeps leave 1,741, which take four minutes to clear. Ten sweeps leave 594 with
  the cable at 60, and 183 with it untouched, though those clear within a minute.

**2. A cable that's cut during a click is chosen again, and Q then panics.**

- Input: in Delta, click Cable 7's coil. Press the mouse on it again and hold it still, press X, and
  let go. Press Q.
- Right answer: the cable is gone and no panel is open, so Q should do nothing, as it does after any
  other cut.
- What it did: the page panicked with "no such cable" (wiring.stet:133, from stage.stet:158).

### For the owner to decide

- **Take turns can starve a small town, where First come doesn't.** In One cable, set Coral to 10 and
  the others to 100, and Cable 5 to Take turns, carrying 60, with a queue of 25. Coral's Gets stays
  at 0 against a Fair of 1.9. Over two minutes it gets 0.16 a second, and under First come 1.88. With
  the cable left at 280 it gets 1.2 of its 9.0, and with only Coral changed and a queue of 7, 2.7 of
  its 17.5. This follows the shedding rule: one packet of Coral's is more for each sender than nine
  of another town's, so Coral loses at nearly every overflow. With a queue of 31 it recovers. The
  proved proportions don't cover it, since Coral's line runs out. But the lessons offer Take turns
  as the cure for unfairness. Should a town's only waiting packet be safe?
- **Even one move of the slider can take minutes to show in Gets.** README.md says "a while". With
  Cable 5 at 10, one sweep of Coral to 100 and back to 10 left it getting 3.2, 1.8 and 1.0 in the
  next three minutes, against a Fair of 0.6. Should the panel say how many that have gone are still
  sending?
- **Cut, Start over and a reload lose the student's network,** with no warning or undo. README.md
  says that nothing is saved. X and Shift+R are one keystroke each.

### Tried, and found right

- In Chromium, with the software GPU: 8 towns of 70 to 100 senders, each with its own bottleneck
  and then four sharing one, against Fair worked out by hand. The ledger added up. Also a ninth
  town, every cable cut and a size then changed, the slider dragged by mouse while time ran, and a
  phone's window.
- Clicks across each town's name, at two window sizes and on an added town.
- On the rules: 200 random sessions of 150 steps, mixing sizes, kinds, cuts, moves, new cables and
  new towns. None panicked, upset the ledger or gave a packet no place on the canvas.
- Random clicks and keys on the page gave no panic. They stopped early, when a click missed a scene's
  tab that had moved, just after End was pressed.
- Not tried: a real GPU.

## 2027-01-08, a second review, of 07c698b

The code hasn't changed since the review above, so its bugs and questions still stand.

### Bugs, worst first

**1. Cables pinched to the same width can shut a town out for good, by luck of timing.**

- Input: in Near and far, with time running, pinch Cables 1, 4 and 5 all the way to 10, a second or
  two apart. Home on the Capacity slider does it. Press Fast, and let two minutes of the world's
  time pass.
- Right answer: both towns have a route and a Fair of 5.0, and each offers Cable 5 ten packets a
  second, so both should get some through. README.md says that "every packet that has a way gets
  through in the end", and lists that as tested.
- What it did: one town's Gets read 10 and the other's 0, and they stayed so. Cable 5's panel showed
  the loser with 0 waiting and 10.0 lost a second, and the winner with 79 waiting and none lost. In
  8 tries on the page, Sky was shut out 4 times and Coral twice. When it's Coral, the lesson above
  the table still says that Coral "takes too much".
- To repeat it on the rules: tick for 36 seconds, then pinch the three cables in that order, 127
  ticks apart, and let two minutes pass. In the next hour Coral delivers 36,000 packets and Sky
  none, with 304 made and undelivered. At 122 ticks apart it's Coral that gets none, and at 125
  they share evenly. Ten of the twelve gaps from 120 to 131 shut a town out.
- It isn't only at 10, or in that scene. It happens there with all three at 20. In One cable, with
  Cables 1 to 5 set to 30, 121 ticks apart, four towns of the same size deliver 14, 8,961, 12 and 13
  in five minutes. In the first case, Take turns shares evenly, and so does Early drop unless its
  queue is 7.

**2. Where scroll bars take up room, the table's Trip column is cut off.** This one is only ugly.

- Input: open the page in desktop Chromium, in a window of 1920 by 950, 1536 by 730 or 1366 by 650.
- Right answer: all four columns fit, as they do on a phone.
- What it did: the side panel has a scroll bar, and the table no longer fits beside it. "Trip", each
  "s" and "no route" lose part of their last letter, and the table gets a sideways scroll bar of its
  own. `tab.screenshot` draws no scroll bars, so it doesn't show this.

### For the owner to decide

- **On a phone, a town's panel can open out of sight.** At 390 by 664, scroll the lower half to the
  table, and tap Coral. The table stays put, and the slider opens about 250 pixels above what shows,
  so the tap seems to have opened nothing. Scrolling by just 60 pixels is enough to hide it all.
  Should the panel be brought into view?
- **In a small laptop's window, Delta opens with no towns' names and no queues' counts.** That's so
  at 1280 by 600 and at 1024 by 768, though not at 1280 by 620. The code hides them on purpose in a
  small picture, but README.md doesn't say so, and tells the student to click a town's name. Should
  they show at these sizes?

### Tried, and found right

- The built site in Chromium, in real time, with the GPU's drawing mostly left out.
- About 13,000 random steps that mixed the mouse, three fingers, the crosshair, the wheel, the keys,
  the sliders and the scenes, often in the middle of a drag. None panicked or upset the ledger. They
  reached 8 towns, but only 17 cables. The same watch did catch the panic of the first review.
- A large network: 8 towns of 100, moved far apart, with every cable at 400, a queue of 1,200 and
  Take turns. It ran on Fast for nearly four minutes, to 16,000 packets in flight and 1.2 million
  delivered. Fair matched figures worked by hand, Gets matched Fair, and the heap didn't grow. A
  frame took 28 to 62 ms of the processor, against about 12 as Delta opens.
- Clicks across a town's name, with its cable pinched to 10 or cut. In a window of 1300 by 720, only
  the first pixel or two of "Orchid" missed. In a larger one, none did.
- Not tried: a real GPU, a real phone, or any browser but Chromium.

## 2027-01-08, since those reviews

Their four bugs are mended, and Take turns no longer counts a town's first packet. Their other
questions are answered under "Limits to know of" in README.md.
