// The queue at the start of a cable works as a bakery's does. Each packet takes a numbered ticket,
// and leaves when its number is called. So the queue holds no packets itself, and can't lose one.
import ./crowding { is_rightly_shed }
import ./line { Line, count_for }
import ./packet { Ticket, ticks_per_second }
import ./rota { Turn, first_turn }
import ./wiring { Cable, Capacity, QueueKind, QueueLimit, Town, min_queue }

// `called` and `has_pushed_out` say what has happened in this tick. `effort` is the part of a
// packet that the cable has had time for, in sixtieths.
pub type Queue {
  pub readonly limit: QueueLimit,
  pub readonly kind: QueueKind = :first_come,
  pub readonly line: Line,
  pub readonly called: List<Ticket> = [],
  pub readonly has_pushed_out: Bool = false,
  pub readonly effort: Int = 0,
  pub readonly last_turn: Turn = first_turn,
}
  claim @line.tickets.size <= @limit
  claim 0 <= @effort < ticks_per_second
  claim every ticket in @called {
    ticket.number < @line.issued and not @line.tickets.has(ticket)
  }
  // In Take turns, a town never loses its only waiting packet while another has two or more there.
  claim every method {
    @kind != :take_turns or every ticket in old @line.tickets {
      @has_called(ticket) or not is_crowded_out(ticket.town, @line.tickets)
    }
  }

// This town has nothing waiting, while another has two or more.
spec fn is_crowded_out(town: Size, tickets: [Ticket]) -> Bool {
  count_for(town, tickets) == 0 and any other in tickets { count_for(other.town, tickets) >= 2 }
}

pub fn Queue.new(limit: QueueLimit) -> Queue {
  claim result.limit == limit and result.length() == 0

  Queue { limit, line: Line() }
}

pub fn Queue.length(self) -> Int { @line.tickets.size }

pub spec fn Queue.has_settings_of(self, other: Queue) -> Bool {
  @limit == other.limit and @kind == other.kind and @line.headcounts == other.line.headcounts
}

pub spec fn Queue.holds(self, ticket: Ticket) -> Bool { @line.tickets.has(ticket) }

// It has been taken, and is no longer waiting. No ticket is given out twice.
pub spec fn Queue.has_spent(self, ticket: Ticket) -> Bool {
  ticket.number < @line.issued and not @holds(ticket)
}

pub fn Queue.has_called(self, ticket: Ticket) -> Bool { @called.has(ticket) }

pub fn Queue.has_canceled(self, ticket: Ticket) -> Bool {
  claim result == not (@holds(ticket) or @has_called(ticket))

  not (@line.holds(ticket) or @has_called(ticket))
}

// ## Joining

// Early drop rolls a die for each newcomer. It shows a number from 0 to one less than this.
pub fn die_sides(limit: QueueLimit) -> Int { 6 * limit }

// How many of the die's sides turn a newcomer away from an Early drop queue that isn't full.
pub fn losing_sides(waiting: Size, limit: QueueLimit) -> Int {
  // The chance is nil up to a quarter full, and while there's too little to last the fastest cable
  // for a tick. Otherwise it's half of the way that the queue has got from a quarter full to full.
  claim if waiting < 7 or 4 * waiting <= limit {
    result == 0
  } else {
    2 * result * (4 * limit - limit) == die_sides(limit) * (4 * waiting - limit)
  }

  // So wherever there's room, a newcomer is likelier to get in than not.
  claim result >= 0 and if waiting < limit { 2 * result < die_sides(limit) }

  if waiting < min_queue { 0 } else { max(4 * waiting - limit, 0) }
}

// The fewest that can be waiting when an Early drop queue turns a newcomer away.
pub fn dropping_begins(limit: QueueLimit) -> Int {
  claim result <= limit
    and every waiting in 0..=limit { (losing_sides(waiting, limit) > 0) == (waiting >= result) }

  max(limit / 4 + 1, min_queue)
}

// It's still the same tick, and nothing has happened but that newcomers may have come.
pub spec fn Queue.is_in_tick_of(self, earlier: Queue) -> Bool {
  @has_settings_of(earlier)
    and @called == earlier.called
    and @effort == earlier.effort
    and @last_turn == earlier.last_turn
    and @length() >= earlier.length()
    and (every ticket: Ticket {
      if earlier.has_spent(ticket) { @has_spent(ticket) }
    })
    and (@has_pushed_out or not earlier.has_pushed_out)
    // Only Take turns ever pushes a packet out.
    and ((@kind == :take_turns and @has_pushed_out)
      or every ticket in earlier.line.tickets { @holds(ticket) })
}

pub fn Queue.take_ticket(edit self, town: Size, roll: Int) -> Ticket? {
  spec newcomer = Ticket { number: old @line.issued, town }
  spec is_unlucky = old @kind == :early_drop and roll < losing_sides(old @length(), old @limit)
  claim @is_in_tick_of(old self)
  claim result == if @holds(newcomer) { some(newcomer) } else { none }
  claim every ticket in @line.tickets { ticket == newcomer or (old self).holds(ticket) }
  claim if @kind == :take_turns { not is_crowded_out(town, @line.tickets) }

  // A newcomer goes last, unless the queue is full or its roll is unlucky. When a Take turns queue
  // is full, just one packet loses its place, and it may be the newcomer.
  claim if old @length() < @limit and not is_unlucky {
    @line.tickets == old @line.tickets + [newcomer]
  } else if @kind == :take_turns {
    @length() == @limit and every ticket in old @line.tickets + [newcomer] {
      @holds(ticket) or is_rightly_shed(ticket, @line)
    }
  } else {
    @line.tickets == old @line.tickets
  }

  if @length() == @limit and @kind == :take_turns { return @squeeze_in(town) }
  if @length() == @limit { return none }
  if @kind == :early_drop and roll < losing_sides(@length(), @limit) { return none }
  @line.join(town)
}

fn Queue.squeeze_in(edit self, town: Size) -> Ticket? {
  ticket = @line.join(town)
  if crowding.shed_one(edit @line) == ticket { return none }
  @has_pushed_out = true
  ticket
}

// ## Sending

// What the cable has done in the tick since `earlier`, in sixtieths of a packet.
spec fn Queue.work_since(self, earlier: Queue) -> Int {
  @called.size * ticks_per_second + @effort - earlier.effort
}

// Each town's tickets are called in the order they came. Unless the towns take turns, all are.
spec fn are_called_in_order(called: [Ticket], left: [Ticket], kind: QueueKind) -> Bool {
  every k, ticket in called {
    (every j in k + 1..called.size { may_precede(ticket, called[j], kind) })
      and every later in left { may_precede(ticket, later, kind) }
  }
}

spec fn may_precede(ticket: Ticket, later: Ticket, kind: QueueKind) -> Bool {
  ticket.number < later.number or (kind == :take_turns and ticket.town != later.town)
}

// Each town that still has packets waiting has had one called at each of its turns, and no more.
pub spec fn have_had_turns(called: [Ticket], left: Line, from: Turn, to: Turn) -> Bool {
  every town, senders in left.headcounts {
    count_for(town, left.tickets) == 0
      or count_for(town, called) == to.latest_of(town, senders) - from.latest_of(town, senders)
  }
}

// In a tick, tickets only leave by being called, in order, and as many as the cable has time for.
pub spec fn Queue.is_served(self, earlier: Queue, capacity: Capacity) -> Bool {
  due = earlier.effort + capacity
  @has_settings_of(earlier)
    and @line.issued == earlier.line.issued
    and @called.size == min(due.floor_div(ticks_per_second), earlier.length())
    and @effort == due.floor_mod(ticks_per_second)
    and @length() == earlier.length() - @called.size
    and (every ticket: Ticket {
      earlier.holds(ticket) == (@holds(ticket) or @has_called(ticket))
    })
    and are_called_in_order(@called, @line.tickets, @kind)
    and if @kind == :take_turns {
      have_had_turns(@called, @line, earlier.last_turn, @last_turn)
    }
}

// Calls the tickets that the cable has time for in one tick. Idle time isn't saved up.
pub fn Queue.call_tickets(edit self, capacity: Capacity) {
  claim @work_since(old self) <= capacity
  claim @work_since(old self) == capacity or @length() == 0
  claim @is_served(old self, capacity)

  // A cable that's offered enough carries all of its capacity, however short its queue is.
  claim if old @length() == @limit { @work_since(old self) == capacity }

  effort = @effort + capacity
  @called.clear()
  @has_pushed_out = false
  for _ in 0..min(effort / ticks_per_second, @line.tickets.size) {
    invariant if @kind == :take_turns { have_had_turns(@called, @line, old @last_turn, @last_turn) }

    @called.push(call_next(edit @line, edit @last_turn, @kind))
  }

  @effort = effort % ticks_per_second
}

fn call_next(edit line: Line, edit last_turn: Turn, kind: QueueKind) -> Ticket {
  if kind != :take_turns { return line.remove(0) }
  last_turn = last_turn.next(line)
  line.remove(line.first_from(last_turn.town))
}

// ## Rewiring

// As many stay as fit, whatever the kind was before. They're those that have waited longest, unless
// the towns take turns.
pub spec fn Queue.is_refitted(self, earlier: Queue, limit: QueueLimit) -> Bool {
  @limit == limit
    and @called == earlier.called
    and @effort == earlier.effort
    and @last_turn == earlier.last_turn
    and @line.issued == earlier.line.issued
    and @length() == min(earlier.length(), limit)
    and (every ticket in @line.tickets { earlier.holds(ticket) })
    and if @kind == :take_turns and earlier.length() > limit {
      every ticket in earlier.line.tickets { @holds(ticket) or is_rightly_shed(ticket, @line) }
    } else {
      @line.tickets == earlier.line.tickets[..@length()]
    }
}

pub spec fn Queue.is_fit_for(self, cable: Cable, towns: [Town]) -> Bool {
  @limit == cable.queue_limit
    and @kind == cable.kind
    and @line.headcounts == towns.map(town => town.senders)
}

// Takes on a cable's settings, and cancels the tickets that no longer fit.
pub fn Queue.refit(edit self, cable: Cable, towns: [Town]) {
  claim @is_fit_for(cable, towns) and @is_refitted(old self, cable.queue_limit)

  (@limit, @kind) = (cable.queue_limit, cable.kind)
  @line.set_headcounts(towns.map(town => town.senders))
  if @kind == :take_turns { return crowding.shed(edit @line, @limit) }
  while @line.tickets.size > @limit { @line.remove(@line.tickets.size - 1) }
}
