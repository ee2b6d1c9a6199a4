// All the figures that the page shows in words and charts, taken at one moment.
import ../rules/packet { CableId }
import ../world { World }
import ./chart { Followed, follow }
import ./gauge { Gauge, gauges }
import ./ledger { Census, census, is_count_of }
import ./standing { Standing, standings }

pub data Report {
  census: Census,
  standings: List<Standing>,
  gauges: List<Gauge>,
  followed: Followed,
}

pub fn Report.new(world: World, followed: Size) -> Report {
  // The ledger is of all the senders.
  claim is_count_of(world.network.senders, result.census)
  claim result.census.made == world.network.senders.sum(sender => sender.made)

  Report {
    census: census(world.network.senders),
    standings: standings(world),
    gauges: gauges(world),
    followed: follow(world, followed),
  }
}

pub fn Report.gauge(self, id: CableId) -> read Gauge {
  @gauges.first_where(gauge => gauge.id == id) else panic("no such cable")
}
