// Subtracts what was drawn from a line from what was supplied to it, and judges what's left. All
// energy is in watt-hours.
import ./usage { Count, Energy, Usage, allows }

// An end of the range is none if the readings set no limit there. Either can be negative, since
// the meters below a line may be able to account for more than it was supplied.
pub data Loss { least: Int?, most: Int? }

pub type Hundredths = Decimal(2)
pub type Percent = Hundredths where 0 <= it <= 100

// How much a section may lose in the period. A share is of what the section was supplied.
pub type Allowance = share(Percent) | fixed(Count)

pub type Verdict =
  | inspect     // it lost more than the allowance, whatever happened between the readings
  | impossible  // more was drawn than supplied, so a meter or the wiring tree is wrong
  | unclear     // the gaps between readings leave it open
  | within_allowance

// What some meters really counted. These have no limit, since each may be the sum of many dials.
pub spec data Counted { amounts: List<Int> }

// Whether each meter could really have counted the amount at its position.
pub spec fn allow_all(usages: [Usage], amounts: [Int]) -> Bool {
  amounts.size == usages.size and every at, usage in usages { allows(usage, amounts[at]) }
}

pub spec fn allows_loss(loss: Loss, lost: Int) -> Bool {
  (if loss.least is some(least) { least <= lost }) and (if loss.most is some(most) { lost <= most })
}

// Whether a real loss is too much, with no ranges and no rounding.
pub spec fn is_excessive(lost: Int, supplied: Int, allowance: Allowance) -> Bool {
  match allowance {
    :share(percent) => lost * 10_000 > supplied * percent.units
    :fixed(amount) => lost > amount
  }
}

// Whether `allowed` is the largest loss that isn't too much for this supply.
spec fn is_allowance_of(supplied: Int, allowed: Int, allowance: Allowance) -> Bool {
  not is_excessive(allowed, supplied, allowance) and is_excessive(allowed + 1, supplied, allowance)
}

pub fn subtract(supplied: Usage, drawn: [Usage]) -> Loss {
  // **A true range.** Whatever each meter really counted, the loss is in range.
  claim every real_supply: Int {
    every real: Counted {
      if allows(supplied, real_supply) and allow_all(drawn, real.amounts) {
        allows_loss(result, real_supply - real.amounts.sum())
      }
    }
  }

  // **Unread isn't zero.** One meter with no upper limit could explain any loss.
  claim (result.least is none) == drawn.any(usage => usage.most is :unknown(_))

  // **No wider than it has to be.**
  claim if result.least is some(least) {
    least
      == supplied.least - drawn.sum(usage => if usage.most is :at_most(most) { most } else { 0 })
  }

  claim if supplied.most is :at_most(supply) {
    result.most is some(most) and most == supply - drawn.sum(usage => usage.least)
  }

  least = if most_used(drawn) is some(used) { supplied.least - used } else { none }
  most = if supplied.most is :at_most(supply) { supply - least_used(drawn) } else { none }
  Loss { least, most }
}

pub fn least_used(usages: [Usage]) -> Int {
  claim result == usages.sum(usage => usage.least)
  claim every real: Counted {
    if allow_all(usages, real.amounts) { result <= real.amounts.sum() }
  }

  var total = 0
  for usage in usages { total += usage.least }

  total
}

pub fn most_used(usages: [Usage]) -> Int? {
  claim (result is none) == usages.any(usage => usage.most is :unknown(_))
  claim if result is some(total) {
    total == usages.sum(usage => if usage.most is :at_most(most) { most } else { 0 })
  }

  claim if result is some(total) {
    every real: Counted {
      if allow_all(usages, real.amounts) { real.amounts.sum() <= total }
    }
  }

  var total = 0
  for usage in usages {
    :at_most(most) = usage.most else return none
    total += most
  }

  total
}

fn Allowance.amount(self, supplied: Energy) -> Energy {
  match self {
    :share(percent) => Int(i128(supplied) * percent.units / 10_000)
    :fixed(amount) => amount
  }
}

pub data Account { loss: Loss, allowed: Energy, verdict: Verdict }

// Whether the account is right about a line that was really supplied and really lost this much.
pub spec fn is_true(account: Account, supplied: Int, lost: Int, allowance: Allowance) -> Bool {
  allows_loss(account.loss, lost) and match account.verdict {
    :inspect => is_excessive(lost, supplied, allowance)
    :impossible => lost < 0
    :unclear => true
    :within_allowance => not is_excessive(lost, supplied, allowance)
  }
}

// Whether "Can't tell" is only said of a line that could really have lost too much. The largest
// loss is the largest share too, and comes with the largest supply.
pub spec fn has_no_idle_doubt(account: Account, supplied: Usage, allowance: Allowance) -> Bool {
  if account.verdict != :unclear { return true }
  :at_most(supply) = supplied.most else return true
  account.loss.most is some(lost) and is_excessive(lost, supply, allowance)
}

pub spec fn is_overdrawn_by_rule(account: Account) -> Bool {
  (account.verdict == :impossible) == (account.loss.most is some(most) and most < 0)
}

// Each end of the loss is judged by the supply that gives it. Any more that was supplied was all
// lost, so the loss grows at least as fast as its share does.
pub fn settle(supplied: Usage, drawn: [Usage], allowance: Allowance) -> Account {
  // **No wasted inspection, and no false comfort,** whatever each meter really counted.
  claim every real_supply: Int {
    every real: Counted {
      if allows(supplied, real_supply) and allow_all(drawn, real.amounts) {
        is_true(result, real_supply, real_supply - real.amounts.sum(), allowance)
      }
    }
  }

  // **A loss that's certain is flagged.**
  claim result.loss == subtract(supplied, drawn)
  claim (result.verdict == :inspect)
    == (result.loss.least is some(least) and is_excessive(least, supplied.least, allowance))

  // **So is a meter that certainly counted less than was drawn below it.**
  claim is_overdrawn_by_rule(result)

  // **No idle doubt.**
  claim has_no_idle_doubt(result, supplied, allowance)

  // The allowance that's shown is that of the supply that the verdict rests on.
  claim if result.verdict == :within_allowance {
    supplied.most is :at_most(supply) and is_allowance_of(supply, result.allowed, allowance)
  } else {
    is_allowance_of(supplied.least, result.allowed, allowance)
  }

  loss = subtract(supplied, drawn)
  allowed = allowance.amount(supplied.least)
  if loss.least is some(least) and least > allowed {
    return Account { loss, allowed, verdict: :inspect }
  }

  if loss.most is some(most) and supplied.most is :at_most(most_supplied) {
    if most < 0 { return Account { loss, allowed, verdict: :impossible } }

    most_allowed = allowance.amount(most_supplied)
    if most <= most_allowed {
      return Account { loss, allowed: most_allowed, verdict: :within_allowance }
    }
  }

  Account { loss, allowed, verdict: :unclear }
}
