// The table, which has a row for each town with what it gets and what it's due.
import fields
import ../picture/colors { hue_of }
import ../rules/fair { Shares, Stream }
import ../rules/packet { CableId }
import ../rules/routes
import ../world { World }

part proofs/standing

pub type Tenths = Decimal(1)

// How one town is doing. Its rates are in packets a second.
// `percent_of_fair` compares what it gets with its share, before either is rounded.
pub data Standing {
  town: Size,
  name: Text,
  senders: Int,
  gets: Int,
  fair: Tenths,
  percent_of_fair: F64,
  has_route: Bool,
  trip_seconds: F64,
}

pub Standing is fields.Fields

pub fn Standing.trip(self) -> Text {
  if not @has_route { return "no route" }
  if @gets == 0 { "–" } else { "{@trip_seconds.to_fixed(1)} s" }
}

pub fn standings(world: World) -> List<Standing> {
  spec plan = world.plan()
  claim result.size == plan.streams.size

  // A Fair figure is never above the town's share, and is less than 0.1 below it.
  claim every k, row in result {
    share = plan.shares.numerators[k] * plan.streams[k].senders
    row.town == k
      and row.senders == plan.wiring.towns[k].senders
      and 0 <= 10 * share - row.fair.units * plan.shares.denominator < plan.shares.denominator
  }

  // The Fair figures of the towns that cross a cable never add up to more than it carries.
  claim every id, cable in plan.wiring.cables {
    fair_tenths_on(id, result, plan.streams) <= 10 * cable.capacity
  } by {
    rounding_down_adds_nothing(id, result, plan.streams, plan.shares, result.size)
  }

  // A town is said to have a route just when some cables lead from it to its receiver.
  claim every k, town in plan.wiring.towns {
    town.home == town.destination
      or result[k].has_route
        == any way: List<CableId> { routes.is_way(way, town.home, town.destination, plan.wiring) }
  }

  List.filled_by(world.plan().streams.size, town => {
    reading = world.meter.reading(town)
    Standing {
      town,
      name: hue_of(town).title,
      senders: world.plan().wiring.towns[town].senders,
      gets: reading.rate.round().to_int_clamped(),
      fair: Tenths.units(Int(10 * world.plan().town_share(town) / world.plan().shares.denominator)),
      percent_of_fair: percent_of(world.plan().fair_rate(town), reading.rate),
      has_route: not world.plan().streams[town].route.is_empty(),
      trip_seconds: F64(reading.trip_seconds),
    }
  })
}

// A measured rate fades without reaching 0. So where there's no share, it's compared with one
// packet a second, and the percentage fades too.
fn percent_of(share: F32, rate: F32) -> F64 {
  F64(100 * rate / if share > 0 { share } else { 1 })
}

spec fn fair_tenths_on(cable: CableId, rows: [Standing], streams: [Stream]) -> Int {
  require rows.size == streams.size

  range_list(0, rows.size)
    .sum(k => if streams[k].route.has(cable) { rows[k].fair.units } else { 0 })
}
