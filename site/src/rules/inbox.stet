// What a receiver knows of one sender's packets, which are numbered from 0. As in TCP, it keeps
// how far the numbers have got and the gaps before that, so it stays small however long it runs.
pub type Inbox { next_number: Int = 0, gaps: Set<Int> = Set(), pub readonly count: Int = 0 }
  claim @next_number >= 0
  claim every gap in @gaps { gap < @next_number }

pub fn Inbox.new() -> Inbox {
  claim every number: Int { not result.has(number) }

  Inbox {}
}

pub fn Inbox.has(self, number: Int) -> Bool { 0 <= number < @next_number and not @gaps.has(number) }

pub fn Inbox.accept(edit self, number: Int) {
  // No packet is delivered twice. Nothing tests this at run time, since every caller proves it.
  proved require number >= 0 and not @has(number)
  claim every other: Int { @has(other) == (other == number or (old self).has(other)) }
  claim @count == old @count + 1

  if number < @next_number {
    _ = @gaps.swap_remove(number)
  } else {
    add_range(edit @gaps, @next_number, number)
    @next_number = number + 1
  }

  @count += 1
}

fn add_range(edit numbers: Set<Int>, from: Int, to: Int) {
  claim every n: Int { numbers.has(n) == ((old numbers).has(n) or from <= n < to) }

  for next in from..to { numbers.add(next) }
}
