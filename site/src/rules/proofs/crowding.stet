// The steps that crowding.stet's claims need. None of this runs.
part of crowding

spec fn is_as_crowded(town: Int, other: Int, line: Line) -> Bool {
  0 <= town < line.headcounts.size
    and 0 <= other < line.headcounts.size
    and (count_for(town, line.tickets) - 1) * line.headcounts[other]
      >= (count_for(other, line.tickets) - 1) * line.headcounts[town]
}

// Shedding another ticket gives no cause to take back an earlier one.
proof fn stays_rightly_shed(earlier: Ticket, lost: Ticket, before: Line, after: Line) {
  require is_rightly_shed(earlier, before) and is_rightly_shed(lost, after)
  require before.tickets.has(lost) and after.headcounts == before.headcounts
  require every ticket in after.tickets { before.tickets.has(ticket) }
  require every town in 0..after.headcounts.size {
    count_for(town, after.tickets) == count_for(town, before.tickets) - Int(town == lost.town)
  }

  claim is_rightly_shed(earlier, after)
}

// The most crowded town has at least its part of what the first `count` towns have beyond their
// first packets.
proof fn has_its_part(town: Int, line: Line, count: Int) {
  require 0 <= town < line.headcounts.size and 0 <= count <= line.headcounts.size
  require every other in line.tickets { is_as_crowded(town, other.town, line) }
  claim beyond_first(town, line) * line.headcounts[..count].sum()
    >= all_beyond_first(count, line) * line.headcounts[town]

  if count > 0 {
    has_its_part(town, line, count - 1)
    prove count_for(count - 1, line.tickets) == 0 or is_as_crowded(town, count - 1, line)
  }
}
