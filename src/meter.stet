// Charges for one resource of one machine, interval by interval.
//
// Everyone in an interval pays the same for a unit of the resource. So the price of one unit is
// added up over time like a meter, and a workload pays for the difference between two readings.
// That takes linear time, however many intervals each workload runs through.
import ./money { Cost, Rate }

// What the machine offers during one interval. Quantities here are in a Quantity's smallest steps.
pub data Supply { capacity: Size, rate: Rate, ms: Size } where capacity > 0

// What a workload asks for during the intervals `first..end`.
pub data Demand { first: Size, end: Size, reserved: Size, used: Size } where first <= end

pub data Charge {
  used: Cost = 0,
  unused: Cost = 0,

  // What rounding took from their sum. Nobody pays it, but it counts when a cost is spread by
  // charges, which would otherwise multiply the error.
  rounded_off: Parts = 0,
}

pub fn Charge.add(edit self, other: Charge) {
  @used += other.used
  @unused += other.unused
  @rounded_off += other.rounded_off
}

// A unit's price is multiplied by up to 10^12, and so is whatever rounding takes from it. So it's
// counted in parts that are this much finer than a Cost.
pub const parts_per_cost = 1 << 60

pub type Parts = i128 where it >= 0

// The price of one unit. It takes two numbers, since it can have more parts than an i128 holds.
data UnitPrice { whole: Cost = 0, parts: Parts = 0 }

spec fn UnitPrice.in_parts(self) -> Int { @whole * parts_per_cost + @parts }

// What one unit costs if `units` of them pay for the supply.
fn UnitPrice.new(supply: Supply, units: i128) -> UnitPrice {
  require units > 0
  claim result.in_parts() == supply.rate * parts_per_cost / units * supply.ms

  whole = supply.rate / units
  parts = (supply.rate - whole * units).mul_div(parts_per_cost, units, :floor)
    else panic("a remainder is less than its divisor")
  UnitPrice { whole: whole * supply.ms, parts: parts * supply.ms }
}

fn UnitPrice.plus(self, other: UnitPrice) -> UnitPrice {
  UnitPrice { whole: @whole + other.whole, parts: @parts + other.parts }
}

fn UnitPrice.minus(self, other: UnitPrice) -> UnitPrice {
  UnitPrice { whole: @whole - other.whole, parts: @parts - other.parts }
}

// Returns what that many units cost, and the parts that are left over.
fn UnitPrice.times(self, quantity: Size) -> (Cost, Parts) {
  claim result.0 == quantity * @in_parts() / parts_per_cost
  claim result.1 == quantity * @in_parts() % parts_per_cost

  whole = quantity * (@whole + @parts / parts_per_cost)
  parts = quantity * (@parts % parts_per_cost)
  (whole + parts / parts_per_cost, parts % parts_per_cost)
}

fn Demand.weight(self) -> Size { max(@reserved, @used) }

// The combined weight of the workloads in interval `at`.
pub spec fn load(demands: [Demand], at: Int) -> Int {
  demands.sum(demand => {
    if demand.first <= at < demand.end { max(demand.reserved, demand.used) } else { 0 }
  })
}

// What one unit costs during the first `count` intervals, in parts.
pub spec fn reading(supplies: [Supply], demands: [Demand], count: Int) -> Int {
  if not (0 < count <= supplies.size) { return 0 }
  supply = supplies[count - 1]
  unit_rate = supply.rate * parts_per_cost / max(supply.capacity, load(demands, count - 1))
  reading(supplies, demands, count - 1) + unit_rate * supply.ms
}

// A workload pays for the greater of its reservation and its use, and its use is shown apart.
pub spec fn are_charges(charges: [Charge], supplies: [Supply], demands: [Demand]) -> Bool {
  charges.size == demands.size and every i, demand in demands {
    price = reading(supplies, demands, demand.end) - reading(supplies, demands, demand.first)
    weight = max(demand.reserved, demand.used)
    charges[i].used == demand.used * price / parts_per_cost
      and charges[i].used + charges[i].unused == weight * price / parts_per_cost
      and charges[i].rounded_off == weight * price % parts_per_cost
  }
}

// Returns a charge for each demand.
pub fn charge(supplies: [Supply], demands: [Demand]) -> List<Charge> {
  require every demand in demands { demand.end <= supplies.size }
  claim are_charges(result, supplies, demands)

  // The charges never exceed what the resource cost.
  claim result.sum(each => each.used + each.unused) <= supplies.sum(each => each.rate * each.ms)

  proof never_overcharged(supplies, demands, supplies.size)
  readings = read_meter(supplies, demands)
  charges = demands.map(demand => {
    price = readings[demand.end].minus(readings[demand.first])
    (used, _) = price.times(demand.used)
    (total, rounded_off) = price.times(demand.weight())
    Charge { used, unused: total - used, rounded_off }
  })

  proof rounded_down(supplies, demands, demands, charges)
  charges
}

// Returns the reading before each interval, and the one after the last.
fn read_meter(supplies: [Supply], demands: [Demand]) -> List<UnitPrice> {
  proved require every demand in demands { demand.end <= supplies.size }
  claim result.size == supplies.size + 1
  claim every i in 0..result.size { result[i].in_parts() == reading(supplies, demands, i) }

  changes = load_changes(demands, supplies.size)
  var readings: List<UnitPrice> = [UnitPrice {}], current_load: i128 = 0
  for at, supply in supplies {
    invariant current_load == load(demands, at - 1) and readings.size == at + 1

    current_load += changes[at]

    // Dividing by the load is what scales down the charges on an overcommitted machine.
    price = UnitPrice(supply, max(i128(supply.capacity), current_load))
    readings.push(readings[at].plus(price))
  }

  readings
}

// Returns how much the load rises as each interval begins.
fn load_changes(demands: [Demand], interval_count: Size) -> List<i128> {
  proved require every demand in demands { demand.end <= interval_count }
  claim result.size == interval_count + 1
  claim every i in 0..result.size { result[i] == load(demands, i) - load(demands, i - 1) }

  var changes = List.filled(interval_count + 1, i128(0))
  for at, demand in demands {
    invariant every i in 0..changes.size {
      changes[i] == load(demands[..at], i) - load(demands[..at], i - 1)
    }

    changes[demand.first] += demand.weight()
    changes[demand.end] -= demand.weight()
  }

  changes
}

// What `payers`, who are some of `demands`, owe for the first `count` intervals, in parts.
spec fn owed(supplies: [Supply], demands: [Demand], payers: [Demand], count: Int) -> Int {
  payers.sum(payer => {
    at_start = reading(supplies, demands, min(payer.first, count))
    at_end = reading(supplies, demands, min(payer.end, count))
    max(payer.reserved, payer.used) * (at_end - at_start)
  })
}

proof fn interval_adds_its_load(supplies: [Supply], demands: [Demand], payers: [Demand], at: Int) {
  spec price = reading(supplies, demands, at + 1) - reading(supplies, demands, at)
  claim owed(supplies, demands, payers, at + 1)
    == owed(supplies, demands, payers, at) + load(payers, at) * price

  if payers.size > 0 {
    interval_adds_its_load(supplies, demands, payers[..payers.size - 1], at)
  }
}

proof fn interval_is_not_overcharged(supply: Supply, units: Int) {
  spec price = supply.rate * parts_per_cost / max(supply.capacity, units) * supply.ms
  claim units * price <= supply.rate * supply.ms * parts_per_cost
}

proof fn never_overcharged(supplies: [Supply], demands: [Demand], count: Int) {
  require 0 <= count <= supplies.size
  claim owed(supplies, demands, demands, count)
    <= supplies[..count].sum(each => each.rate * each.ms) * parts_per_cost

  if count > 0 {
    never_overcharged(supplies, demands, count - 1)
    interval_adds_its_load(supplies, demands, demands, count - 1)
    interval_is_not_overcharged(supplies[count - 1], load(demands, count - 1))
  }
}

proof fn rounded_down(supplies: [Supply], demands: [Demand], payers: [Demand], charges: [Charge]) {
  require charges.size == payers.size
  require every i, payer in payers {
    price = reading(supplies, demands, payer.end) - reading(supplies, demands, payer.first)
    payer.end <= supplies.size
      and charges[i].used + charges[i].unused
        == max(payer.reserved, payer.used) * price / parts_per_cost
  }

  claim charges.sum(each => each.used + each.unused) * parts_per_cost
    <= owed(supplies, demands, payers, supplies.size)

  if payers.size > 0 {
    rounded_down(supplies, demands, payers[..payers.size - 1], charges[..payers.size - 1])
  }
}
