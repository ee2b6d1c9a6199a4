// Every sender's allowance over the last minute and a half, which is where the sawtooth shows.
import ./rules/packet { Tick }
import ./rules/seating { Roll }
import ./rules/sender { Sender }

pub const sample_ticks = 30
const sample_count = 180

// It has each sender's allowance, and each town's average of the senders that it had then.
data Sample { at: Tick, allowances: List<Int>, averages: List<F64> }

// The latest sample is first.
pub type History { samples: Deque<Sample> = Deque() }

pub fn History.new() -> History { History {} }

pub fn History.record(edit self, senders: [Sender], rolls: [Roll], now: Tick) {
  allowances = senders.map(sender => Int(sender.allowance))
  averages = rolls.map(roll => F64(roll.sum(index => allowances[index])) / F64(roll.size))
  @samples.push_front(Sample { at: now, allowances, averages })
  if @samples.size > sample_count { @samples.pop_back() }
}

// One sender's allowances, latest first. Before it was added, its index may have been another's.
pub fn History.of_sender(self, index: Size, since: Tick) -> List<F64> {
  var levels = List<F64>()
  for sample in @samples {
    if sample.at <= since { break }
    levels.push(F64(sample.allowances[index]))
  }

  levels
}

// A town's averages, latest first. One that was founded later is missing from the older samples.
pub fn History.of_town(self, town: Size) -> List<F64> {
  var levels = List<F64>()
  for sample in @samples { levels.push(sample.averages.get(town) else break) }
  levels
}
