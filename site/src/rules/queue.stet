// The queue at the start of a cable works as a bakery's does. Each packet takes a numbered ticket,
// and leaves when its number is called. So the queue holds no packets itself, and can't lose one.
import ./packet { ticks_per_second }
import ./wiring { Capacity, QueueLimit }

// The tickets from `front` up to `back` are still waiting. `effort` is the part of a packet that
// the cable has had time for, in sixtieths.
pub type Queue {
  pub readonly limit: QueueLimit,
  pub readonly front: Int = 0,
  back: Int = 0,
  pub readonly effort: Int = 0,
}
  claim 0 <= @back - @front <= @limit
  claim 0 <= @effort < ticks_per_second

pub fn Queue.new(limit: QueueLimit) -> Queue {
  claim result.limit == limit and result.length() == 0

  Queue { limit }
}

pub fn Queue.length(self) -> Int { @back - @front }

// How many are ahead of a ticket. It's negative once the ticket has been called.
pub spec fn Queue.ahead_of(self, ticket: Int) -> Int { ticket - @front }

pub spec fn Queue.holds(self, ticket: Int) -> Bool { 0 <= @ahead_of(ticket) < @back - @front }

pub fn Queue.has_called(self, ticket: Int) -> Bool {
  claim result == (@ahead_of(ticket) < 0)

  ticket < @front
}

pub fn Queue.has_canceled(self, ticket: Int) -> Bool {
  claim result == not (@holds(ticket) or @has_called(ticket))

  ticket >= @back
}

pub fn Queue.take_ticket(edit self) -> Int? {
  // Only a full queue turns a packet away, and any other puts it last.
  claim (result is none) == (old @length() == @limit)
  claim if result is some(ticket) { ticket == old @back and @length() == old @length() + 1 }
  claim identical(self, Queue { ..old self, back: old @back + Int(result is not none) })

  if @length() == @limit { return none }
  @back += 1
  @back - 1
}

spec fn Queue.work_done(self) -> Int { @front * ticks_per_second + @effort }

// In a tick, tickets only leave by being called, in order, and as many as the cable has time for.
pub spec fn Queue.is_served(self, earlier: Queue, capacity: Capacity) -> Bool {
  due = earlier.work_done() + capacity
  @limit == earlier.limit
    and @back == earlier.back
    and @front == min(due.floor_div(ticks_per_second), @back)
    and @effort == due.floor_mod(ticks_per_second)
}

// Calls the tickets that the cable has time for in one tick. Idle time isn't saved up.
pub fn Queue.call_tickets(edit self, capacity: Capacity) {
  claim @work_done() - old @work_done() <= capacity
  claim @work_done() - old @work_done() == capacity or @length() == 0
  claim @is_served(old self, capacity)

  // A cable that's offered enough carries all of its capacity, however short its queue is.
  claim if old @length() == @limit { @work_done() - old @work_done() == capacity }

  effort = @effort + capacity
  @front = min(@front + effort / ticks_per_second, @back)
  @effort = effort % ticks_per_second
}

pub spec fn Queue.is_resized(self, earlier: Queue, limit: QueueLimit) -> Bool {
  @limit == limit
    and @front == earlier.front
    and @effort == earlier.effort
    and @length() == min(earlier.length(), limit)
}

// Cancels the tickets that no longer fit. Their holders have to leave before any more are taken.
pub fn Queue.resize(edit self, limit: QueueLimit) {
  // Those that have waited longest stay, as many as fit, and each keeps its place in the line.
  claim every ticket: Int {
    @holds(ticket) == ((old self).holds(ticket) and (old self).ahead_of(ticket) < limit)
  }

  claim @is_resized(old self, limit)

  @limit = limit
  @back = min(@back, @front + limit)
}
