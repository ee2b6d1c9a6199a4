import random
import ./samples { Pick }
import ./wiring { Headcount }

// The towns are Delta's Coral, Sky and Violet.
const coral = 0
const sky = 1
const violet = 2
const delta_sizes: List<Headcount> = [40, 40, 30]

fn town_with(senders: Headcount) -> Town { Town { home: 0, destination: 1, senders } }

fn Queue.set(
  edit self,
  queue_limit: QueueLimit,
  kind: QueueKind,
  sizes: [Headcount] = delta_sizes,
) {
  @refit(Cable { from: 0, to: 1, queue_limit, kind }, sizes.map(town_with))
}

// A queue that holds a run of so many packets for each town that's named, in that order.
fn holding(
  limit: QueueLimit,
  kind: QueueKind,
  runs: [(Size, Int)],
  sizes: [Headcount] = delta_sizes,
) -> Queue {
  var queue = Queue(limit)
  queue.set(limit, :first_come, sizes: sizes)
  for (town, count) in runs {
    for _ in 0..count { expect queue.take_ticket(town, 0) is not none }
  }

  queue.set(limit, kind, sizes: sizes)
  queue
}

// Tries a newcomer with every roll of the die.
fn chance_of_refusal(limit: QueueLimit, kind: QueueKind, waiting: Int) -> F64 {
  queue = holding(limit, kind, [(coral, waiting)])
  var refusals = 0
  for roll in 0..die_sides(limit) {
    var tried = copy queue
    refusals += Int(tried.take_ticket(sky, roll) is none)
  }

  F64(refusals) / F64(die_sides(limit))
}

test "Early drop's chance rises from nil at a quarter full toward one half" {
  expect [100, 250, 400].map(waiting => chance_of_refusal(400, :early_drop, waiting))
    == [0.0, 0.25, 1.0]
  expect 0 < chance_of_refusal(400, :early_drop, 101) < 0.002
  expect 0.498 < chance_of_refusal(400, :early_drop, 399) < 0.5
}

test "Early drop's chance is nil while fewer than 7 are waiting" {
  expect [6, 7].map(waiting => chance_of_refusal(16, :early_drop, waiting)) == [0.0, 0.125]
}

test "First come leaves nothing to chance" {
  expect [399, 400].map(waiting => chance_of_refusal(400, :first_come, waiting)) == [0.0, 1.0]
}

// The tickets that are called in so many ticks, at one a tick.
fn Queue.send(edit self, ticks: Int) -> List<Ticket> {
  var sent = List<Ticket>()
  for _ in 0..ticks {
    @call_tickets(60)
    sent.extend(@called)
  }

  sent
}

fn towns_of(tickets: [Ticket]) -> List<Size> { tickets.map(ticket => ticket.town) }

test "First come serves the packets that came first, and Take turns serves each town its part" {
  var queue = holding(200, :first_come, [(coral, 80), (violet, 60)]), unchanged = copy queue
  expect towns_of(unchanged.send(70)) == List.filled(70, Size(coral))

  queue.set(200, :take_turns)
  expect queue.length() == 140
  corals = towns_of(queue.send(70)).count(town => town == coral)
  expect 38 <= corals <= 42

  queue.set(200, each(:first_come, :early_drop))
  expect towns_of(queue.send(70))
    == List.filled(80 - corals, Size(coral)) + List.filled(corals - 10, Size(violet))
}

test "a town with nothing waiting saves up no turns, and one that was alone owes none" {
  var queue = holding(400, :take_turns, [(coral, 300)])
  expect queue.send(200).size == 200
  for _ in 0..100 { _ = queue.take_ticket(sky, 0) }
  expect towns_of(queue.send(20)).chunks(2).all(pair => pair[0] != pair[1])
}

test "Take turns goes by a town's new size at once" {
  var queue = holding(400, :take_turns, [(coral, 200), (sky, 200)])
  expect towns_of(queue.send(20)).count(town => town == coral) == 10
  for (senders, turns) in [(100, 10), (10, 1), (40, 4)] {
    queue.set(400, :take_turns, sizes: [senders, 40, 30])
    expect towns_of(queue.send(turns + 4)).count(town => town == coral) == turns
  }
}

fn Queue.numbers_from(self, town: Size) -> List<Int> {
  @line.tickets.filter(ticket => ticket.town == town).map(ticket => ticket.number)
}

fn numbers(from: Int, to: Int) -> List<Int> { List.filled_by(to - from, k => from + k) }

test "the town that has the most beyond its first, for each sender, loses its newest" {
  var queue = holding(7, :take_turns, [(coral, 5), (violet, 2)])
  expect queue.take_ticket(violet, 0) is not none
  expect queue.has_canceled(Ticket { number: 4, town: coral })
  expect queue.take_ticket(violet, 0) is none
  expect queue.take_ticket(coral, 0) is none
  expect queue.numbers_from(coral) == [0, 1, 2, 3] and queue.numbers_from(violet) == [5, 6, 7]
}

test "a newcomer that makes a tie is turned away" {
  var queue = holding(7, :take_turns, [(coral, 4), (sky, 3)])
  expect queue.take_ticket(sky, 0) is none
  expect queue.numbers_from(coral) == [0, 1, 2, 3] and queue.numbers_from(sky) == [4, 5, 6]
}

test "of two other towns that tie, the one whose newest came last loses" {
  (first, last) = each((coral, sky), (sky, coral))
  var queue = holding(8, :take_turns, [(last, 3), (first, 4), (last, 1)])
  expect queue.take_ticket(violet, 0) is not none
  expect queue.numbers_from(first) == [3, 4, 5, 6] and queue.numbers_from(last) == [0, 1, 2]
}

const one_each: List<(Size, Int)> = [(0, 1), (1, 1), (2, 1), (3, 1), (4, 1), (5, 1), (6, 1)]

test "a town's first waiting packet isn't counted against it" {
  third: Headcount = each(10, 50, 100)
  var queue = holding(7, :take_turns, [(coral, 1), (sky, 6)], sizes: [10, 100, third])
  expect queue.take_ticket(sky, 0) is none
  expect queue.take_ticket(coral, 0) is none
  expect queue.numbers_from(coral) == [0] and queue.numbers_from(sky) == numbers(1, 7)

  expect queue.take_ticket(2, 0) is not none
  expect queue.numbers_from(coral) == [0] and queue.numbers_from(sky) == numbers(1, 6)

  queue = holding(7, :take_turns, one_each, sizes: [10, 10, 10, 10, 10, 10, 10, third])
  expect queue.take_ticket(7, 0) is none
}

test "when seven towns have one packet each, an eighth is turned away, whatever their sizes" (
  sizes: [Headcount; 8],
) {
  var queue = holding(7, :take_turns, one_each, sizes: sizes)
  expect queue.take_ticket(7, 0) is none
  expect towns_of(queue.line.tickets) == [0, 1, 2, 3, 4, 5, 6]
}

test "a Take turns queue that's shrunk sheds by the same rule, where the others keep the oldest" {
  var queue = holding(120, :take_turns, [(coral, 100), (violet, 20)]), other = copy queue
  queue.set(70, :take_turns)
  expect queue.numbers_from(coral) == numbers(0, 50)
    and queue.numbers_from(violet) == numbers(100, 120)
  queue.set(35, :take_turns)
  expect queue.numbers_from(coral) == numbers(0, 20)
    and queue.numbers_from(violet) == numbers(100, 115)

  other.set(70, each(:first_come, :early_drop))
  expect other.numbers_from(coral) == numbers(0, 70) and other.length() == 70
}

// ## A slow model, from the rules' words in README.md

type Short = Int where min_queue <= it <= 40

// `arrive` brings a burst from one town, `found` adds a town, and `resize` changes one's size.
type Step =
  | arrive(town: Pick, count: Short, roll: u8)
  | tick(Capacity)
  | set(limit: Short, kind: QueueKind)
  | found(Headcount)
  | resize(town: Pick, senders: Headcount)

data Model { waiting: List<Ticket> = [], towns: List<Town> = [], cable: Cable }

fn Model.line_of(self, town: Size) -> List<Ticket> { @waiting.filter(it => it.town == town) }

fn Model.load(self, town: Size) -> F64 { F64(@line_of(town)[1..].size) / F64(@towns[town].senders) }

fn Model.shed(edit self) {
  while @waiting.size > @cable.queue_limit {
    var loser = @waiting[0]
    for ticket in @waiting {
      if @cable.kind != :take_turns or @load(ticket.town) >= @load(loser.town) { loser = ticket }
    }

    @waiting.retain(ticket => ticket != loser)
  }
}

fn Model.chance(self) -> F64 {
  if @cable.kind != :early_drop or @waiting.size < 7 { return 0 }
  (F64(@waiting.size) / F64(@cable.queue_limit) - 0.25) / 0.75 / 2
}

test "every kind of queue keeps the packets that the model does" (
  first: Headcount,
  steps: List<Step>,
) {
  var model = Model { towns: [town_with(first), town_with(30)], cable: Cable { from: 0, to: 1 } }
  var queue = Queue(120)
  for step in [Step.set(12, :take_turns)] + steps {
    match step {
      :arrive(pick, count, roll) => for _ in 0..count - 6 {
        newcomer = Ticket { number: queue.line.issued, town: pick % model.towns.size }
        sides = die_sides(queue.limit)
        if (F64(Int(roll) % sides) + 0.5) / F64(sides) > model.chance() {
          model.waiting.push(newcomer)
        }

        model.shed()
        expect queue.take_ticket(newcomer.town, Int(roll) % sides)
          == model.waiting.first_where(ticket => ticket == newcomer)
      }
      :tick(capacity) => {
        due = min((queue.effort + capacity) / 60, model.waiting.size)
        queue.call_tickets(capacity)
        expect queue.called.size == due
        for ticket in queue.called {
          line = if model.cable.kind == :take_turns {
            model.line_of(ticket.town)
          } else {
            model.waiting
          }

          expect ticket == line[0]
          model.waiting.retain(other => other != ticket)
        }
      }
      :set(queue_limit, kind) => model.cable = Cable { ..model.cable, queue_limit, kind }
      :found(senders) => model.towns.push(town_with(senders))
      :resize(pick, senders) => model.towns[pick % model.towns.size] = town_with(senders)
    }

    model.shed()
    queue.refit(model.cable, model.towns)
    expect queue.line.tickets == model.waiting
  }
}

// Towns send in bursts, so that their lines often run out and begin again.
test "over any stretch in which two towns are waiting, each gets its part to within a packet" (
  sizes: (Headcount, Headcount, Headcount, Headcount),
  seed: u8,
) {
  set_time_limit(2m)
  senders = [sizes.0, sizes.1, sizes.2, sizes.3]
  var queue = holding(60, :take_turns, [], sizes: senders), rng = random.new(seed)

  // For two towns, what each has sent since each earlier moment of their present stretch.
  var stretches = Map<(Size, Size), List<(Int, Int)>>()
  for _ in 0..300 {
    town = rng.below(4)
    if rng.below(6) == 0 {
      for _ in 0..rng.below(15) { _ = queue.take_ticket(town, 0) }
    }

    stretches.retain(((a, b), _) => queue.line.waiting_from(a) * queue.line.waiting_from(b) > 0)
    for a in 0..4 {
      for b in 0..a {
        if queue.line.waiting_from(a) * queue.line.waiting_from(b) > 0 {
          stretches.get_or_insert((a, b), []).push((0, 0))
        }
      }
    }

    sent = towns_of(queue.send(1))
    for (a, b), edit counts in stretches {
      for edit count in counts {
        count = (count.0 + Int(sent.has(a)), count.1 + Int(sent.has(b)))
        part = F64((count.0 + count.1) * senders[a]) / F64(senders[a] + senders[b])
        expect (F64(count.0) - part).abs() <= 1
      }
    }

    stretches.retain(((a, b), _) => queue.line.waiting_from(a) * queue.line.waiting_from(b) > 0)
  }
}
