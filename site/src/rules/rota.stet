// Whose turn it is in a Take turns queue. Turns go by a timetable, which gives a town one for each
// of its senders in every round, evenly spaced. A town that has nothing waiting misses its turn. So
// all that a queue has to remember is the last turn that was taken.
import ./line { Line, count_for }
import ./wiring { Headcount }

part proofs/rota

// This turn comes after `number / senders` rounds.
pub data Turn { town: Size, senders: Headcount, number: Int }

pub const first_turn = Turn { town: 0, senders: 1, number: 0 }

// Turns that fall together go in the order of their towns.
fn Turn.is_before(self, other: Turn) -> Bool {
  (own, its) = (@number * other.senders, other.number * @senders)
  own < its or (own == its and @town < other.town)
}

// The number of a town's latest turn by the end of this one, whether it was taken or missed.
pub spec fn Turn.latest_of(self, town: Int, senders: Int) -> Int {
  (@number * senders - Int(town > @town)).floor_div(@senders)
}

fn Turn.next_of(self, town: Size, senders: Headcount) -> Turn {
  claim result.town == town and result.senders == senders
  claim result.number == @latest_of(town, senders) + 1

  Turn { town, senders, number: (@number * senders - Int(town > @town)).floor_div(@senders) + 1 }
}

// The next turn of a town that has packets waiting.
pub fn Turn.next(self, line: Line) -> Turn {
  require not line.tickets.is_empty()

  // No such town misses a turn, or has one twice.
  claim every town, senders in line.headcounts {
    count_for(town, line.tickets) == 0
      or result.latest_of(town, senders) == @latest_of(town, senders) + Int(town == result.town)
  }

  var soonest: Turn? = none
  for town, senders in line.headcounts {
    invariant if soonest is some(best) {
      best.town < town
        and best.senders == line.headcounts[best.town]
        and best.number == @latest_of(best.town, best.senders) + 1
    }

    invariant every other in 0..town {
      count_for(other, line.tickets) == 0
        or (soonest is some(best)
          and (best.town == other
            or best.latest_of(other, line.headcounts[other])
              <= @latest_of(other, line.headcounts[other])))
    }

    if line.waiting_from(town) == 0 { continue }
    turn = @next_of(town, senders)
    if soonest is some(best) {
      proof is_before_just_later_numbers(best, turn)
      if best.is_before(turn) { continue }
      proof is_before_just_later_numbers(turn, best)
      prove every other, size in line.headcounts {
        turn.latest_of(other, size) <= best.latest_of(other, size)
      }
    }

    soonest = turn
  }

  turn = soonest else panic("some town has a packet waiting")
  prove every town, senders in line.headcounts {
    @latest_of(town, senders) <= turn.latest_of(town, senders)
  } by {
    later_turns_count_more(self, turn, town, senders)
  }

  turn
}

// At any turn, two towns' counts of turns are nearly in proportion to their senders.
pub proof fn turns_keep_pace(turn: Turn, a: Int, of_a: Int, b: Int, of_b: Int) {
  require of_a >= 0 and of_b >= 0
  claim turn.latest_of(a, of_a) * of_b - turn.latest_of(b, of_b) * of_a <= of_a

  prove turn.latest_of(a, of_a) * turn.senders <= turn.number * of_a
}
