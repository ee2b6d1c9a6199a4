// Max-min shares as a student works them out on paper, with fractions. It's slow and plain, and is
// what the real shares are tested against, so keep it apart from their code.
import big { Nat }
import ./packet { CableId }
import ./plan { Plan }

pub data Fraction { top: Nat, bottom: Nat }

fn nat(number: Int) -> Nat { Nat.from_u64(u64(number)) }

fn quotient(top: Nat, bottom: Nat) -> Nat { (top.div_rem(bottom) else panic("over 0")).quotient }

fn Fraction.new(top: Nat, bottom: Nat) -> Fraction {
  common = top.gcd(bottom)
  Fraction { top: quotient(top, common), bottom: quotient(bottom, common) }
}

fn whole(number: Int) -> Fraction { Fraction(nat(number), nat(1)) }

fn Fraction.times(self, number: Int) -> Fraction { Fraction(@top.mul(nat(number)), @bottom) }

fn Fraction.over(self, number: Int) -> Fraction { Fraction(@top, @bottom.mul(nat(number))) }

fn Fraction.minus(self, other: Fraction) -> Fraction {
  top = @top.mul(other.bottom).checked_sub(other.top.mul(@bottom)) else panic("below 0")
  Fraction(top, @bottom.mul(other.bottom))
}

fn Fraction.is_below(self, other: Fraction) -> Bool {
  @top.mul(other.bottom).compare(other.top.mul(@bottom)) < 0
}

// How many whole tenths it has, if `parts` is 10.
pub fn Fraction.in_parts(self, parts: Int) -> Int {
  Int(quotient(@top.mul(nat(parts)), @bottom).to_u64() else panic("too large"))
}

// Each town's share, in packets a second. Split what's left of each cable among the senders that
// have no share yet, give the smallest of those splits to its senders, and go round again.
pub fn town_shares(plan: Plan) -> List<Fraction> {
  towns = plan.wiring.towns
  var shares: List<Fraction?> = List.filled(towns.size, none)
  loop {
    var smallest: (CableId, Fraction)? = none
    for id, cable in plan.wiring.cables {
      var left = whole(cable.capacity), senders = 0
      for k, town in towns {
        if not plan.streams[k].route.has(id) { continue }
        if shares[k] is some(share) { left = left.minus(share) } else { senders += town.senders }
      }

      if senders == 0 { continue }
      if smallest is some((_, least)) and least.is_below(left.over(senders)) { continue }
      smallest = (id, left.over(senders))
    }

    (id, split) = smallest else return shares.map(share => share else whole(0))
    for k, town in towns {
      if shares[k] is none and plan.streams[k].route.has(id) {
        shares[k] = split.times(town.senders)
      }
    }
  }
}
