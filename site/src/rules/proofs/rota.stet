// The steps that rota.stet's claims need. None of this runs.
part of rota

// What `is_before` says, for numbers of any size.
spec fn Turn.precedes(self, other: Turn) -> Bool {
  (own, its) = (@number * other.senders, other.number * @senders)
  own < its or (own == its and @town < other.town)
}

proof fn later_turns_count_more(earlier: Turn, later: Turn, town: Int, senders: Headcount) {
  require not later.precedes(earlier)
  claim earlier.latest_of(town, senders) <= later.latest_of(town, senders)

  spec count = earlier.latest_of(town, senders)
  prove earlier.number * later.senders * senders <= later.number * earlier.senders * senders
  prove count * later.senders <= later.number * senders - Int(town > later.town)
}

proof fn is_before_just_later_numbers(turn: Turn, other: Turn) {
  claim turn.precedes(other) == (turn.latest_of(other.town, other.senders) < other.number)
}
