// Who loses a place when a Take turns queue has too many packets.
import ./line { Line, count_for }
import ./packet { Ticket }

part proofs/crowding

// Were this ticket put back, it would be the one to go. It's its town's newest, no town would have
// more beyond its first for each of its senders, and any that would have as much has nothing newer.
pub spec fn is_rightly_shed(lost: Ticket, kept: Line) -> Bool {
  lost.town < kept.headcounts.size and every other in kept.tickets {
    own = count_for(lost.town, kept.tickets) * kept.headcounts[other.town]
    its = (count_for(other.town, kept.tickets) - 1) * kept.headcounts[lost.town]
    if other.town == lost.town {
      other.number < lost.number
    } else {
      own > its or (own == its and other.number < lost.number)
    }
  }
}

spec fn beyond_first(town: Int, line: Line) -> Int { max(count_for(town, line.tickets) - 1, 0) }

spec fn all_beyond_first(towns: Int, line: Line) -> Int {
  range_list(0, towns).sum(town => beyond_first(town, line))
}

// Sheds tickets, one after another, until the rest fit.
pub fn shed(edit line: Line, limit: Size) {
  claim line.tickets.size == min(old line.tickets.size, limit)
  claim line.issued == old line.issued and line.headcounts == old line.headcounts
  claim old line.tickets.size > limit or line.tickets == old line.tickets
  claim every ticket in line.tickets { (old line.tickets).has(ticket) }
  claim every ticket in old line.tickets {
    line.tickets.has(ticket) or is_rightly_shed(ticket, line)
  }

  while line.tickets.size > limit {
    // Each ticket that has gone would still be the one to go, after those that went later.
    invariant every ticket in old line.tickets {
      line.tickets.has(ticket) or is_rightly_shed(ticket, line)
    }

    spec before = line
    lost = shed_one(edit line)
    prove every ticket in old line.tickets {
      if not before.tickets.has(ticket) { is_rightly_shed(ticket, line) }
    } by {
      stays_rightly_shed(ticket, lost, before, line)
    }
  }
}

pub fn shed_one(edit line: Line) -> Ticket {
  claim (old line.tickets).has(result) and is_rightly_shed(result, line)
  claim line.is_without(result, old line)

  // Leaving out each town's first packet, a town that has less than its senders' part of the queue
  // never loses, whatever others send.
  claim beyond_first(result.town, old line) * line.headcounts.sum()
    >= all_beyond_first(line.headcounts.size, old line) * line.headcounts[result.town]

  index = loser(line)
  proof has_its_part(line.tickets[index].town, line, line.headcounts.size)
  line.remove(index)
}

// Where the newest ticket of any of the most crowded towns is.
fn loser(line: Line) -> Size {
  claim result < line.tickets.size and every other in line.tickets {
    is_as_crowded(line.tickets[result].town, other.town, line)
      and (other.number <= line.tickets[result].number
        or not is_as_crowded(other.town, line.tickets[result].town, line))
  }

  most = most_crowded(line)
  line.tickets.find_last_where(ticket => not is_more_crowded(most, ticket.town, line))
    else panic("that town has a packet waiting")
}

fn most_crowded(line: Line) -> Size {
  claim count_for(result, line.tickets) > 0
  claim every town in 0..line.headcounts.size { is_as_crowded(result, town, line) }

  var most = line.tickets[0].town
  for town in 0..line.headcounts.size {
    invariant count_for(most, line.tickets) > 0
    invariant every other in 0..town { is_as_crowded(most, other, line) }

    if is_more_crowded(town, most, line) { most = town }
  }

  most
}

// Whether one town has more waiting beyond its first, for each of its senders, than another has. A
// town that has nothing waiting is less crowded than any that has something.
fn is_more_crowded(town: Size, other: Size, line: Line) -> Bool {
  (line.waiting_from(town) - 1) * line.headcounts[other]
    > (line.waiting_from(other) - 1) * line.headcounts[town]
}
