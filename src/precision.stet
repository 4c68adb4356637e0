// Bounds what rounding can take from a unit's price, and from a record's charge.
import ./dues { Column, Host, Resource }
import ./inputs { Machine, Record }
import ./money { cent, parts_per_cost }
import ./pricing { PriceSplit, hourly_rate }
import ./validity { applies_at, is_one_machine, is_priced_once }

// What the split says a resource is worth, compared with the machine's other one.
pub spec fn worth(machine: Machine, split: PriceSplit, resource: Resource) -> Int {
  match (split, resource) {
    (:gib_per_core(gib), :processor) => machine.millicores.units * gib.units * 1024
    (:gib_per_core(_), :memory) => machine.mib.units * 1_000_000
    (:processor_percent(percent), :processor) => percent.units
    (:processor_percent(percent), :memory) => 10_000 - percent.units
  }
}

// True if they differ by at most one part in 10^30, so that only 0 is close to 0.
pub spec fn is_close(actual: Int, exact: Int) -> Bool {
  max(actual - exact, exact - actual) * 1_000_000_000_000_000 * 1_000_000_000_000_000 <= exact
}

// A spread by charges multiplies any error in them, so a small error isn't enough. It has to be
// small beside the price itself, however cheap, lopsided or overcommitted the machine is.
pub proof fn unit_price_is_close(host: Host, period: Machine, resource: Resource, ms: Int) {
  require host.records.size <= Size.max_items()

  spec units = max(dues.capacity(period, resource), dues.load(host.records, resource, ms))
  spec whole = worth(period, host.split, :processor) + worth(period, host.split, :memory)
  claim is_close(
    host.unit_price(period, resource, ms) * units * whole,
    hourly_rate(period) * parts_per_cost() * worth(period, host.split, resource),
  )

  load_is_limited(host.records, resource, ms)
  split_is_fine(period, host.split, resource)
  is_close_at_one_rate(
    dues.rate(period, host.split, resource),
    units,
    whole,
    hourly_rate(period) * parts_per_cost() * worth(period, host.split, resource),
  )
}

proof fn load_is_limited(records: [Record], resource: Resource, ms: Int) {
  claim dues.load(records, resource, ms) <= records.size * (1 << 40)

  if records.size > 0 { load_is_limited(records[..records.size - 1], resource, ms) }
}

// True if `rate` is `exact / whole`, rounded up or down, and has many digits unless it's 0.
spec fn is_fine_rate(rate: Int, whole: Int, exact: Int) -> Bool {
  whole > 0
    and exact - whole < rate * whole < exact + whole
    and (exact == 0 or exact >= whole * (1 << 200))
}

proof fn split_is_fine(period: Machine, split: PriceSplit, resource: Resource) {
  claim is_fine_rate(
    dues.rate(period, split, resource),
    worth(period, split, :processor) + worth(period, split, :memory),
    hourly_rate(period) * parts_per_cost() * worth(period, split, resource),
  )
}

proof fn is_close_at_one_rate(rate: Int, units: Int, whole: Int, exact: Int) {
  require is_fine_rate(rate, whole, exact), 0 < units <= 1 << 96
  claim is_close(rate / units * units * whole, exact)
}

// The quantity's fraction of the resource's price for one millisecond. This multiplies before it
// divides, so whatever the sizes, it's less than one Cost (under 10^-22 of a cent) from exact.
pub spec fn fraction_at(host: Host, resource: Resource, quantity: Int, ms: Int) -> Int {
  host.periods.sum(period => {
    units = max(dues.capacity(period, resource), dues.load(host.records, resource, ms))
    if applies_at(period, ms) {
      dues.rate(period, host.split, resource) * quantity / units / parts_per_cost()
    } else {
      0
    }
  })
}

// A record's dues differ from those fractions by about one Cost for each millisecond, which is
// 10^-18 an hour. Even on the longest record, that's less than a ten-millionth of a cent.
pub proof fn dues_are_precise(host: Host, record: Record, resource: Resource) {
  require is_one_machine(host.periods, host.records), is_priced_once(host.periods)

  spec times = range_list(record.start.ms(), record.end.ms())
  spec used = host.due(record, Column { resource, heading: :used })
  spec unused = host.due(record, Column { resource, heading: :unused })
  spec for_use = times.sum(ms => fraction_at(host, resource, dues.used(record, resource), ms))
  spec for_weight = times.sum(ms => fraction_at(host, resource, dues.weight(record, resource), ms))
  claim for_use - times.size <= used <= for_use + times.size
  claim for_weight - times.size <= used + unused <= for_weight + times.size
  claim times.size * 10_000_000 < cent

  over_time(host, resource, dues.used(record, resource), record.start.ms(), record.end.ms())
  over_time(host, resource, dues.weight(record, resource), record.start.ms(), record.end.ms())
  price = host.price_for(record, resource)
  rounded_down(times.size, dues.used(record, resource) * price, for_use)
  rounded_down(times.size, dues.weight(record, resource) * price, for_weight)
}

proof fn rounded_down(error: Int, parts: Int, cost: Int) {
  require is_within(error, parts, cost), parts >= 0
  claim cost - error <= parts / parts_per_cost() <= cost + error
}

proof fn over_time(host: Host, resource: Resource, quantity: Int, from: Int, to: Int) {
  require is_one_machine(host.periods, host.records), is_priced_once(host.periods)
  require 0 <= quantity <= parts_per_cost(), from <= to
  decreases to - from
  claim is_within(
    to - from,
    quantity * range_list(from, to).sum(ms => host.price_at(resource, ms)),
    range_list(from, to).sum(ms => fraction_at(host, resource, quantity, ms)),
  )

  if from < to {
    over_time(host, resource, quantity, from, to - 1)
    one_price_applies(host.periods, to - 1)
    in_one_millisecond(host, resource, quantity, to - 1)
  }
}

// True if that many parts are at most `error` from `cost`.
spec fn is_within(error: Int, parts: Int, cost: Int) -> Bool {
  (cost - error) * parts_per_cost() <= parts <= (cost + error) * parts_per_cost()
}

proof fn one_price_applies(periods: [Machine], ms: Int) {
  require is_priced_once(periods), every period in periods { period.name == periods[0].name }
  claim periods.count(period => applies_at(period, ms)) <= 1

  prove every j in 0..periods.size {
    every i in 0..j {
      not (applies_at(periods[i], ms) and applies_at(periods[j], ms))
    }
  } by {
    time = if periods[i].start < periods[j].start { periods[j].start } else { periods[i].start }
    if applies_at(periods[i], ms) and applies_at(periods[j], ms) {
      prove validity.prices_at(periods, periods[0].name, time) <= 1
    }
  }
}

proof fn in_one_millisecond(host: Host, resource: Resource, quantity: Int, ms: Int) {
  require 0 <= quantity <= parts_per_cost()
  decreases host.periods.size
  claim is_within(
    host.periods.count(period => applies_at(period, ms)),
    quantity * host.price_at(resource, ms),
    fraction_at(host, resource, quantity, ms),
  )

  if host.periods.last() is some(last) {
    earlier = Host { ..host, periods: host.periods[..host.periods.size - 1] }
    in_one_millisecond(earlier, resource, quantity, ms)
    units = max(dues.capacity(last, resource), dues.load(host.records, resource, ms))
    at_one_rate(dues.rate(last, host.split, resource), units, quantity)
  }
}

proof fn at_one_rate(rate: Int, units: Int, quantity: Int) {
  require rate >= 0, units > 0, 0 <= quantity <= parts_per_cost()
  claim is_within(1, quantity * (rate / units), rate * quantity / units / parts_per_cost())
}
