// Every sender's allowance over the last minute and a half, which is where the sawtooth shows.
import ./rules/sender { Sender }

pub const sample_ticks = 30
const sample_count = 180

// The latest sample is first. A town that was founded later is missing from the older ones.
pub type History { samples: Deque<List<Int>> = Deque() }

pub fn History.new() -> History { History {} }

pub fn History.record(edit self, senders: [Sender]) {
  @samples.push_front(senders.map(sender => Int(sender.allowance)))
  if @samples.size > sample_count { @samples.pop_back() }
}

// The average allowance of `count` senders from `first` on, latest first.
pub fn History.trace(self, first: Size, count: Size) -> List<F64> {
  var averages = List<F64>()
  for sample in @samples {
    if sample.size < first + count { break }
    averages.push(F64(sample[first..first + count].sum()) / F64(count))
  }

  averages
}
