// The tickets that are waiting in one queue. Any of them may leave, and the rest then close up.
import ./packet { Ticket }
import ./wiring { Headcount }

// `issued` is the next ticket's number. For each town, `headcounts` has how many senders it has,
// and `tallies` how many of the tickets.
pub type Line {
  pub readonly tickets: List<Ticket> = [],
  pub readonly issued: Int = 0,
  pub readonly headcounts: List<Headcount> = [],
  tallies: List<Int> = [],
}
  // The tickets are in the order they came, so none is there twice.
  claim every later in 0..@tickets.size {
    every earlier in 0..later { @tickets[earlier].number < @tickets[later].number }
  }
  claim every ticket in @tickets { ticket.number < @issued and ticket.town < @headcounts.size }
  claim @tallies.size == @headcounts.size
  claim every town, tally in @tallies { tally == count_for(town, @tickets) }

pub spec fn count_for(town: Int, tickets: [Ticket]) -> Int {
  tickets.count(ticket => ticket.town == town)
}

pub fn Line.new() -> Line {
  claim result.tickets.is_empty() and result.issued == 0 and result.headcounts.is_empty()

  Line {}
}

// Towns are only ever added.
pub fn Line.set_headcounts(edit self, headcounts: [Headcount]) {
  require headcounts.size >= @headcounts.size
  claim @headcounts == headcounts and @tickets == old @tickets and @issued == old @issued

  @tallies.grow_by(headcounts.size - @headcounts.size, 0)
  @headcounts = headcounts
}

pub fn Line.waiting_from(self, town: Size) -> Int {
  claim result == count_for(town, @tickets)

  @tallies[town]
}

// How many of those that are waiting came before this ticket.
pub fn Line.ahead_of(self, ticket: Ticket) -> Size {
  claim every k, other in @tickets { (k < result) == (other.number < ticket.number) }

  @tickets.partition_point(other => other.number < ticket.number)
}

pub fn Line.holds(self, ticket: Ticket) -> Bool {
  claim result == @tickets.has(ticket)

  @tickets.get(@ahead_of(ticket)) == ticket
}

// Where a town's oldest ticket is.
pub fn Line.first_from(self, town: Size) -> Size {
  claim result < @tickets.size and @tickets[result].town == town
  claim every ticket in @tickets {
    ticket.town != town or ticket.number >= @tickets[result].number
  }

  @tickets.find_where(ticket => ticket.town == town) else panic("that town has nothing waiting")
}

pub fn Line.join(edit self, town: Size) -> Ticket {
  claim result == Ticket { number: old @issued, town } and @issued == old @issued + 1
  claim @tickets == old @tickets + [result] and @headcounts == old @headcounts

  ticket = Ticket { number: @issued, town }
  @tickets.push(ticket)
  @issued += 1
  @tallies[town] += 1
  ticket
}

// One ticket has gone from those that were there, and nothing else has changed.
pub spec fn Line.is_without(self, gone: Ticket, earlier: Line) -> Bool {
  @issued == earlier.issued
    and @headcounts == earlier.headcounts
    and @tickets.size == earlier.tickets.size - 1
    and (every ticket: Ticket {
      @tickets.has(ticket) == (earlier.tickets.has(ticket) and ticket != gone)
    })
    and every town in 0..@headcounts.size {
      count_for(town, @tickets) == count_for(town, earlier.tickets) - Int(town == gone.town)
    }
}

pub fn Line.remove(edit self, index: Size) -> ignorable Ticket {
  require index < @tickets.size
  claim result == old @tickets[index] and @tickets == (old @tickets).without(index)
  claim @is_without(result, old self)

  ticket = @tickets.remove(index)
  @tallies[ticket.town] -= 1
  ticket
}
