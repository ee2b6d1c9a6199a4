// The steps that standing.stet's claims need. None of this runs.
part of standing

proof fn rounding_down_adds_nothing(
  cable: CableId,
  rows: [Standing],
  streams: [Stream],
  shares: Shares,
  count: Int,
) {
  require rows.size == streams.size and shares.numerators.size == streams.size
  require 0 <= count <= streams.size
  require every k, row in rows {
    row.fair.units * shares.denominator <= 10 * shares.numerators[k] * streams[k].senders
  }

  spec tenths =
    range_list(0, count).sum(k => if streams[k].route.has(cable) { rows[k].fair.units } else { 0 })
  claim tenths * shares.denominator
    <= 10 * range_list(0, count).sum(k => streams[k].senders_on(cable) * shares.numerators[k])

  if count > 0 {
    rounding_down_adds_nothing(cable, rows, streams, shares, count - 1)
  }
}
