// Money as people see it, the much finer unit that costs are worked out in, and the rounding that
// leads from one to the other without losing a cent.
import big { Integer }

pub type Money = Decimal(2)

// One Cost is 10^-18 of the currency an hour, for a millisecond. Nothing is rounded to cents until
// a bill is written.
pub type Cost = i128 where it >= 0

// A cent an hour, for an hour.
pub const cent: Cost = 10_000_000_000_000_000 * 3_600_000

// A trillionth of a cent, which is more than billions of records lose as their charges are rounded.
pub const dust: Cost = cent / 1_000_000_000_000

// The largest power of ten that a Cost can hold.
pub const max_bill: Money = 10_000_000_000_000

// What the provider charged for the whole cluster.
pub type Invoice = Money where 0 <= it <= max_bill

// Prices are worked out in parts of a Cost. A spread by charges can scale the smallest charge up to
// the largest bill, so even the lowest price needs many digits. precision.stet proves it has them.
pub type Parts = Integer where not it.negative

const part_bits = 256

pub spec fn parts_per_cost() -> Int { 1 << part_bits }

pub fn in_parts(cost: Cost) -> Parts {
  claim result.value() == cost * parts_per_cost()

  Integer.from_i128(cost).shl(part_bits)
}

// This rounds down, and so does `divide`.
pub fn whole_cost(parts: Parts) -> Cost {
  claim result == parts.value() / parts_per_cost()

  Cost(parts.shr(part_bits).to_i128() else panic("a charge is at most the bill"))
}

pub fn divide(parts: Parts, divisor: i128) -> Parts {
  require divisor > 0
  claim result.value() == parts.value() / divisor

  division = parts.div_rem_floor(Integer.from_i128(divisor)) else panic("the divisor isn't 0")
  division.quotient
}

// True if `amount` is `cost` rounded up or down. A whole number of cents can only round to itself.
pub spec fn is_within_a_cent(amount: Money, cost: Int) -> Bool {
  cost - cent < amount.units * cent < cost + cent
}

// The same, for some cost from `low` to `low + slack`.
pub spec fn is_rounded_from(amount: Money, low: Int, slack: Int) -> Bool {
  low - cent < amount.units * cent < low + slack + cent
}

// True if `amount` is `cost` rounded to the nearest cent, with half a cent going up.
pub spec fn is_nearest_cent(amount: Money, cost: Int) -> Bool {
  2 * cost - cent < 2 * amount.units * cent <= 2 * cost + cent
}

// How far rounding `cost` to `amount` raised it.
pub spec fn rise(amount: Money, cost: Int) -> Int { amount.units * cent - cost }

// True if `amount` would be within a cent of `cost` even if that were off by `margin`.
pub spec fn has_margin(amount: Money, cost: Int, margin: Int) -> Bool {
  margin - cent < rise(amount, cost) < cent - margin
}

pub fn round(cost: Cost) -> Money {
  claim is_nearest_cent(result, cost)

  Money.units(Int((cost + cent / 2) / cent))
}

// Fractions are compared in steps of about a billionth of a cent, so that costs which differ only
// by earlier rounding still tie. As it's a power of two, round amounts aren't on a step's edge.
const tie_step: Cost = 1 << 45

// True if no part went up while one with a larger fraction went down.
pub spec fn is_fair(amounts: [Money], parts: [Cost]) -> Bool {
  amounts.size == parts.size and every i in 0..parts.size {
    every j in 0..parts.size {
      rise(amounts[i], parts[i]) - rise(amounts[j], parts[j]) <= cent + tie_step
    }
  }
}

// Rounds each part up or down so that together they make `total`, which is their sum as it has
// already been rounded. The parts with the largest fractions of a cent go up, and of two equal
// fractions the earlier does.
pub fn round_parts(parts: [Cost], total: Money) -> List<Money> {
  proved require is_within_a_cent(total, parts.sum())
  claim result.size == parts.size and result.sum() == total
  claim every i in 0..parts.size { is_within_a_cent(result[i], parts[i]) }
  claim is_fair(result, parts)

  var amounts = List<Money>(), fractional = List<Size>()
  for at, part in parts {
    invariant amounts.size == at and every i in 0..at { amounts[i].units == parts[i] / cent }
    invariant every i in fractional { i < at and parts[i] % cent > 0 }
    invariant fractional.all_distinct(i => i)
    invariant every i in 0..at { parts[i] % cent == 0 or fractional.has(i) }

    amounts.push(Money.units(Int(part / cent)))
    if part % cent > 0 { fractional.push(at) }
  }

  fractional.sort_by(at => -(parts[at] % cent / tie_step))
  missing = total - amounts.sum()
  for rank in 0..missing.units {
    invariant every k in rank..fractional.size {
      amounts[fractional[k]].units == parts[fractional[k]] / cent
    }

    invariant every i in 0..parts.size {
      amounts[i].units == parts[i] / cent + if fractional[..rank].has(i) { 1 } else { 0 }
    }

    invariant is_fair(amounts, parts)

    amounts[fractional[rank]] += 0.01
  }

  amounts
}

// Divides `cost` in proportion to the weights. If they're all 0, so are the shares. What doesn't
// divide, which is far less than a cent, goes to the first that has any weight.
pub fn shares(cost: Cost, weights: [Integer]) -> List<Cost> {
  require every weight in weights { not weight.negative }
  spec whole = weights.sum(weight => weight.value())
  claim result.size == weights.size
  claim if whole > 0 { result.sum() == cost }
  claim every i, weight in weights {
    if weight.value() == 0 {
      result[i] == 0
    } else {
      (result[i] + 1) * whole > cost * weight.value()
    }
  }

  claim every i, weight in weights {
    if weight.value() > 0 {
      result[i] <= cost * weight.value() / whole + min(weights.size, cost)
    }
  }

  first = weights.find_where(weight => not weight.is_zero())
    else return List.filled(weights.size, Cost(0))
  var total_weight = Integer.from_int(0)
  for at, weight in weights {
    invariant total_weight.value() == weights[..at].sum(each => each.value())

    total_weight = total_weight.add(weight)
  }

  var parts = weights.map(weight => share(cost, weight, total_weight))
  proof little_is_left(cost, weights, whole)
  prove parts.sum() == weights.sum(weight => cost * weight.value() / whole)
  parts[first] += Cost(cost - parts.sum())
  parts
}

fn share(cost: Cost, weight: Integer, total_weight: Integer) -> Cost {
  proved require weight.value() >= 0 and total_weight.value() > 0
  claim result == cost * weight.value() / total_weight.value()

  division = Integer.from_i128(cost).mul(weight).div_rem_floor(total_weight)
    else panic("the total weight isn't 0")
  Cost(division.quotient.to_i128() else panic("a share is at most the whole"))
}

proof fn little_is_left(cost: Int, weights: [Integer], whole: Int) {
  require whole > 0
  claim (weights.sum(weight => cost * weight.value() / whole) + weights.size) * whole
    >= cost * weights.sum(weight => weight.value())

  if weights.size > 0 { little_is_left(cost, weights[..weights.size - 1], whole) }
}

// A part can't be moved by nearly a cent unless the others all move the same way, and then their
// total wouldn't be the nearest.
pub proof fn fair_rounding_has_margin(amounts: [Money], parts: [Cost], total: Money, at: Int) {
  require is_fair(amounts, parts), amounts.sum() == total, is_nearest_cent(total, parts.sum())
  require 0 <= at < parts.size <= 100_000
  claim has_margin(amounts[at], parts[at], cent / 500_000)

  own = rise(amounts[at], parts[at])
  rises_add_up(amounts, parts, at, own)
}

proof fn rises_add_up(amounts: [Money], parts: [Cost], at: Int, own: Int) {
  require amounts.size == parts.size, at >= 0
  require every i in 0..parts.size {
    own - cent - tie_step <= rise(amounts[i], parts[i]) <= own + cent + tie_step
  }

  require if at < parts.size { rise(amounts[at], parts[at]) == own }

  spec others = amounts.sum(amount => amount.units) * cent
    - parts.sum()
    - if at < parts.size { own } else { 0 }
  spec most = parts.size * (cent / 500_000 + tie_step)
  claim if own >= cent - cent / 500_000 { others >= -most }
  claim if own <= cent / 500_000 - cent { others <= most }

  if parts.size > 0 {
    rises_add_up(amounts[..parts.size - 1], parts[..parts.size - 1], at, own)
  }
}
