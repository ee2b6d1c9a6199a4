# Reviews

## 2027-01-08, of 950c716

### Bugs, worst first

**1. Senders that have gone pile up, and crowd out the other towns for minutes.**

- Input: in One cable, pinch Cable 5 to 10 and let 30 seconds pass. Click Coral. On its slider press
  End and then Home, a second apart, ten times over, with time running. Leave it at 10.
- Right answer: README.md says that those that have gone "don't pile up as the slider goes back and
  forth", and the ticket lets the student move it as often as they like. So ten sweeps should leave
  about as much to finish as one does. One leaves 90 gone senders, and Coral then gets about 3.
- What it did: the panel says "10 senders" and Coral's Fair is 0.6, but its Gets read 9, 9, 8 and 6
  over the next two minutes, of the cable's 10. The others, each due 3.1, mostly read 0 or 1.
  Nothing on the page says why. The same steps on the rules alone leave 819 gone senders still
  sending, and 60 sweeps leave 1,741, which take four minutes to clear. Ten sweeps leave 594 with
  the cable at 60, and 183 with it untouched, though those clear within a minute.

**2. A cable that's cut during a click is chosen again, and Q then panics.**

- Input: in Delta, click Cable 7's coil. Press the mouse on it again and hold it still, press X, and
  let go. Press Q.
- Right answer: the cable is gone and no panel is open, so Q should do nothing, as it does after any
  other cut.
- What it did: the page panicked with "no such cable" (wiring.stet:133, from stage.stet:158).

### For the owner to decide

- **Take turns can starve a small town, where First come doesn't.** In One cable, set Coral to 10 and
  the others to 100, and Cable 5 to Take turns, carrying 60, with a queue of 25. Coral's Gets stays
  at 0 against a Fair of 1.9. Over two minutes it gets 0.16 a second, and under First come 1.88. With
  the cable left at 280 it gets 1.2 of its 9.0, and with only Coral changed and a queue of 7, 2.7 of
  its 17.5. This follows the shedding rule: one packet of Coral's is more for each sender than nine
  of another town's, so Coral loses at nearly every overflow. With a queue of 31 it recovers. The
  proved proportions don't cover it, since Coral's line runs out. But the lessons offer Take turns
  as the cure for unfairness. Should a town's only waiting packet be safe?
- **Even one move of the slider can take minutes to show in Gets.** README.md says "a while". With
  Cable 5 at 10, one sweep of Coral to 100 and back to 10 left it getting 3.2, 1.8 and 1.0 in the
  next three minutes, against a Fair of 0.6. Should the panel say how many that have gone are still
  sending?
- **Cut, Start over and a reload lose the student's network,** with no warning or undo. README.md
  says that nothing is saved. X and Shift+R are one keystroke each.

### Tried, and found right

- In Chromium, with the software GPU: 8 towns of 70 to 100 senders, each with its own bottleneck
  and then four sharing one, against Fair worked out by hand. The ledger added up. Also a ninth
  town, every cable cut and a size then changed, the slider dragged by mouse while time ran, and a
  phone's window.
- Clicks across each town's name, at two window sizes and on an added town.
- On the rules: 200 random sessions of 150 steps, mixing sizes, kinds, cuts, moves, new cables and
  new towns. None panicked, upset the ledger or gave a packet no place on the canvas.
- Random clicks and keys on the page gave no panic. They stopped early, when a click missed a scene's
  tab that had moved, just after End was pressed.
- Not tried: a real GPU.
