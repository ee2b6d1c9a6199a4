// The steps that fair.stet's claims need. None of this runs.
part of fair

proof fn load_rises(
  streams: [Stream],
  shares: [i128],
  raised: [i128],
  is_rising: [Bool],
  room: Room,
  cable: CableId,
  count: Int,
) {
  require shares.size == streams.size
    and raised.size == streams.size
    and is_rising.size == streams.size
  require 0 <= count <= streams.size
  claim if every k, share in shares {
    raised[k] == share * room.crowd + if is_rising[k] { room.spare } else { 0 }
  } {
    range_list(0, count).sum(k => streams[k].senders_on(cable) * raised[k])
      == range_list(0, count).sum(k => streams[k].senders_on(cable) * shares[k]) * room.crowd
        + room.spare * range_list(0, count)
          .sum(k => if is_rising[k] { streams[k].senders_on(cable) } else { 0 })
  }

  if count > 0 {
    load_rises(streams, shares, raised, is_rising, room, cable, count - 1)
  }
}

proof fn load_is_bounded(
  streams: [Stream],
  shares: [i128],
  cable: CableId,
  most: i128,
  count: Int,
) {
  require shares.size == streams.size and 0 <= count <= streams.size and most >= 0
  claim if every j, other in streams { other.senders_on(cable) == 0 or shares[j] <= most } {
    range_list(0, count).sum(k => streams[k].senders_on(cable) * shares[k])
      <= most * range_list(0, count).sum(k => streams[k].senders)
  }

  if count > 0 { load_is_bounded(streams, shares, cable, most, count - 1) }
}
