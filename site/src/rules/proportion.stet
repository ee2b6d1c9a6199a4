// That Take turns gives each town its proportion, over any stretch of time. None of this runs.
import ./line { count_for }
import ./queue { Queue }
import ./rota
import ./wiring { Capacity }

// A queue just before and just after its cable has had one tick.
pub data Service { before: Queue, after: Queue, capacity: Capacity }

// These are a Take turns queue's ticks, one after another. Packets may come and be shed between
// them, and the student may rewire, since none of that changes whose turn it is.
pub spec fn is_stretch(ticks: [Service]) -> Bool {
  every k, tick in ticks {
    tick.after.kind == :take_turns
      and tick.after.is_served(tick.before, tick.capacity)
      and (k == 0 or tick.before.last_turn == ticks[k - 1].after.last_turn)
  }
}

// The town has so many senders, and its line never runs out.
pub spec fn is_waiting(town: Size, senders: Size, ticks: [Service]) -> Bool {
  every tick in ticks {
    tick.after.line.headcounts.get(town) == senders and count_for(town, tick.after.line.tickets) > 0
  }
}

pub spec fn sent_by(town: Size, ticks: [Service]) -> Int {
  ticks.sum(tick => count_for(town, tick.after.called))
}

// What a town sends is within one packet of its proportion of what it and another send.
pub proof fn each_gets_its_proportion(ticks: [Service], a: Size, of_a: Size, b: Size, of_b: Size) {
  require is_stretch(ticks) and is_waiting(a, of_a, ticks) and is_waiting(b, of_b, ticks)

  spec both = sent_by(a, ticks) + sent_by(b, ticks)
  claim (sent_by(a, ticks) * (of_a + of_b) - both * of_a).abs() <= of_a + of_b

  if ticks.size > 0 {
    // Each town sends a packet for each of its turns.
    sends_at_each_turn(a, of_a, ticks)

    // So does the other, and their turns are nearly in proportion at both ends of the stretch.
    sends_at_each_turn(b, of_b, ticks)
    rota.turns_keep_pace(ticks[0].before.last_turn, a, of_a, b, of_b)
    rota.turns_keep_pace(ticks[0].before.last_turn, b, of_b, a, of_a)
    rota.turns_keep_pace(ticks[ticks.size - 1].after.last_turn, a, of_a, b, of_b)
    rota.turns_keep_pace(ticks[ticks.size - 1].after.last_turn, b, of_b, a, of_a)
  }
}

proof fn sends_at_each_turn(town: Size, senders: Size, ticks: [Service]) {
  require ticks.size > 0 and is_stretch(ticks) and is_waiting(town, senders, ticks)
  claim sent_by(town, ticks)
    == ticks[ticks.size - 1].after.last_turn.latest_of(town, senders)
      - ticks[0].before.last_turn.latest_of(town, senders)

  if ticks.size > 1 { sends_at_each_turn(town, senders, ticks[..ticks.size - 1]) }
}
