// The steps that seating.stet's claims need. None of this runs.
part of seating

spec fn sits_below(sender: Sender, town: Size, seats: Int) -> Bool {
  sender.town == town and sender.seat is some(seat) and seat.number < seats
}

// No two senders share a seat, so a town's first seats hold just one each.
proof fn seated_below(senders: [Sender], rolls: [Roll], town: Size, seats: Int) {
  require are_seated(senders, rolls) and town < rolls.size and 0 <= seats <= rolls[town].size
  claim senders.count(sender => sits_below(sender, town, seats)) == seats

  if seats > 0 {
    seated_below(senders, rolls, town, seats - 1)
    count_differs_at(
      senders,
      rolls[town][seats - 1],
      sender => sits_below(sender, town, seats),
      sender => sits_below(sender, town, seats - 1),
    )
  }
}
