// The ledger, which counts every packet under one of four headings.
import ../rules/packet { Packet }
import ../rules/sender { Sender }

part proofs/ledger

// Where all the packets are. Those that are waiting are in a queue, or at home to be sent again.
pub data Census {
  made: Int = 0,
  waiting: Int = 0,
  traveling: Int = 0,
  returning: Int = 0,
  delivered: Int = 0,
}

pub fn census(senders: [Sender]) -> Census {
  // Every packet is waiting, traveling, returning or delivered.
  claim result.made == senders.sum(sender => sender.made)
  claim result.made == result.waiting + result.traveling + result.returning + result.delivered
  claim is_count_of(senders, result)

  var total = Census {}
  for sender in senders { total.add(sender) }

  total
}

// Each packet is under its own heading.
pub spec fn is_count_of(senders: [Sender], total: Census) -> Bool {
  total.waiting == senders.sum(sender => sender.at_home.size + in_queues(sender.in_flight))
    and total.traveling == senders.sum(sender => on_cables(sender.in_flight))
    and total.returning == senders.sum(sender => in_the_air(sender.in_flight))
    and total.delivered == senders.sum(sender => sender.delivered.count)
}

spec fn in_queues(packets: [Packet]) -> Int {
  packets.count(packet => packet.place is :waiting(_, _, _))
}

spec fn on_cables(packets: [Packet]) -> Int {
  packets.count(packet => packet.place is :traveling(_, _))
}

spec fn in_the_air(packets: [Packet]) -> Int {
  packets.count(packet => packet.place is :returning(_, _, _))
}

fn Census.add(edit self, sender: Sender) {
  claim @missing() == old @missing() and @made == old @made + sender.made
  claim @waiting == old @waiting + sender.at_home.size + in_queues(sender.in_flight)
  claim @traveling == old @traveling + on_cables(sender.in_flight)
  claim @returning == old @returning + in_the_air(sender.in_flight)
  claim @delivered == old @delivered + sender.delivered.count

  @made += sender.made
  @waiting += sender.at_home.size
  @delivered += sender.delivered.count
  for counted, packet in sender.in_flight {
    invariant @missing() == old @missing() + sender.in_flight.size - counted
    invariant @traveling == old @traveling + on_cables(sender.in_flight[..counted])

    match packet.place {
      :waiting(_, _, _) => @waiting += 1
      :traveling(_, _) => @traveling += 1
      :returning(_, _, _) => @returning += 1
    }
  }
}
