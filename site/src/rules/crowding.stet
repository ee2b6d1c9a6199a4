// Who loses a place when a Take turns queue has too many packets.
import ./line { Line, count_for }
import ./packet { Ticket }

// Were this ticket put back, it would be the one to go. It's its town's newest, no town would have
// more waiting for each of its senders, and any that would have as much has nothing newer.
pub spec fn is_rightly_shed(lost: Ticket, kept: Line) -> Bool {
  lost.town < kept.senders.size and every other in kept.tickets {
    own = (count_for(lost.town, kept.tickets) + 1) * kept.senders[other.town]
    its = count_for(other.town, kept.tickets) * kept.senders[lost.town]
    if other.town == lost.town {
      other.number < lost.number
    } else {
      own > its or (own == its and other.number < lost.number)
    }
  }
}

// Sheds tickets, one after another, until the rest fit.
pub fn shed(edit line: Line, limit: Size) {
  claim line.tickets.size == min(old line.tickets.size, limit)
  claim line.issued == old line.issued and line.senders == old line.senders
  claim old line.tickets.size > limit or line.tickets == old line.tickets
  claim every ticket in line.tickets { (old line.tickets).has(ticket) }
  claim every ticket in old line.tickets {
    line.tickets.has(ticket) or is_rightly_shed(ticket, line)
  }

  while line.tickets.size > limit { line.remove(loser(line)) }
}

fn loser(line: Line) -> Size {
  most = most_crowded(line)
  line.tickets.find_last_where(ticket => not is_more_crowded(most, ticket.town, line))
    else panic("that town has a packet waiting")
}

fn most_crowded(line: Line) -> Size {
  var most = line.tickets[0].town
  for town in 0..line.senders.size {
    if is_more_crowded(town, most, line) { most = town }
  }

  most
}

// Whether one town has more waiting for each of its senders than another has.
fn is_more_crowded(town: Size, other: Size, line: Line) -> Bool {
  line.waiting_from(town) * line.senders[other] > line.waiting_from(other) * line.senders[town]
}
