// Charges for one resource of one machine, interval by interval.
//
// Everyone in an interval pays the same for a unit of the resource. So the price of one unit is
// added up over time like a meter, and a workload pays for the difference between two readings.
// That takes linear time, however many intervals each workload runs through.
import big { Integer }
import ./money { Cost, Parts, parts_per_cost, whole_cost }

// What the machine offers during one interval. Quantities here are in a Quantity's smallest steps.
pub data Supply { capacity: Size, rate: Parts, ms: Size } where capacity > 0

// What a workload asks for during the intervals `first..end`.
pub data Demand { first: Size, end: Size, reserved: Size, used: Size } where first <= end

pub data Charge {
  used: Cost = 0,
  unused: Cost = 0,

  // Their sum before it was rounded. A spread by charges follows this, since it would otherwise
  // multiply the error.
  unrounded: Parts = Integer.from_int(0),
}

pub fn Charge.add(edit self, other: Charge) {
  @used += other.used
  @unused += other.unused
  @unrounded = @unrounded.add(other.unrounded)
}

fn Demand.weight(self) -> Size { max(@reserved, @used) }

fn Demand.charge(self, unit_price: Parts) -> Charge {
  claim result.is_for(self, unit_price.value())

  used = whole_cost(unit_price.mul_int(@used))
  unrounded = unit_price.mul_int(@weight())
  Charge { used, unused: whole_cost(unrounded) - used, unrounded }
}

// The combined weight of the workloads in interval `at`.
pub spec fn load(demands: [Demand], at: Int) -> Int {
  demands.sum(demand => {
    if demand.first <= at < demand.end { max(demand.reserved, demand.used) } else { 0 }
  })
}

// What one unit costs during the first `count` intervals, in parts.
pub spec fn reading(supplies: [Supply], demands: [Demand], count: Int) -> Int {
  if not (0 < count <= supplies.size) { return 0 }
  supply = supplies[count - 1]
  unit_rate = supply.rate.value() / max(supply.capacity, load(demands, count - 1))
  reading(supplies, demands, count - 1) + unit_rate * supply.ms
}

// A workload pays for the greater of its reservation and its use, and its use is shown apart.
spec fn Charge.is_for(self, demand: Demand, price: Int) -> Bool {
  weight = max(demand.reserved, demand.used)
  @used == demand.used * price / parts_per_cost()
    and @used + @unused == weight * price / parts_per_cost()
    and @unrounded.value() == weight * price
}

pub spec fn are_charges(charges: [Charge], supplies: [Supply], demands: [Demand]) -> Bool {
  charges.size == demands.size and every i, demand in demands {
    price = reading(supplies, demands, demand.end) - reading(supplies, demands, demand.first)
    charges[i].is_for(demand, price)
  }
}

// Returns a charge for each demand.
pub fn charge(supplies: [Supply], demands: [Demand]) -> List<Charge> {
  require every demand in demands { demand.end <= supplies.size }
  claim are_charges(result, supplies, demands)

  // The charges never exceed what the resource cost.
  claim result.sum(each => each.used + each.unused) * parts_per_cost()
    <= supplies.sum(each => each.rate.value() * each.ms)

  proof never_overcharged(supplies, demands, supplies.size)
  readings = read_meter(supplies, demands)
  charges = demands.map(demand => demand.charge(readings[demand.end].sub(readings[demand.first])))
  proof rounded_down(supplies, demands, demands, charges)
  charges
}

// Returns the reading before each interval, and the one after the last.
fn read_meter(supplies: [Supply], demands: [Demand]) -> List<Parts> {
  proved require every demand in demands { demand.end <= supplies.size }
  claim result.size == supplies.size + 1
  claim every i in 0..result.size { result[i].value() == reading(supplies, demands, i) }

  changes = load_changes(demands, supplies.size)
  var readings: List<Parts> = [Integer.from_int(0)], current_load: i128 = 0
  for at, supply in supplies {
    invariant current_load == load(demands, at - 1) and readings.size == at + 1

    current_load += changes[at]

    // Dividing by the load is what scales down the charges on an overcommitted machine.
    unit_rate = money.divide(supply.rate, max(i128(supply.capacity), current_load))
    readings.push(readings[at].add(unit_rate.mul_int(supply.ms)))
  }

  readings
}

// Returns how much the load rises as each interval begins.
fn load_changes(demands: [Demand], interval_count: Size) -> List<i128> {
  proved require every demand in demands { demand.end <= interval_count }
  claim result.size == interval_count + 1
  claim every i in 0..result.size { result[i] == load(demands, i) - load(demands, i - 1) }

  var changes = List.filled(interval_count + 1, i128(0))
  for at, demand in demands {
    invariant every i in 0..changes.size {
      changes[i] == load(demands[..at], i) - load(demands[..at], i - 1)
    }

    changes[demand.first] += demand.weight()
    changes[demand.end] -= demand.weight()
  }

  changes
}

// What `payers`, who are some of `demands`, owe for the first `count` intervals, in parts.
spec fn owed(supplies: [Supply], demands: [Demand], payers: [Demand], count: Int) -> Int {
  payers.sum(payer => {
    at_start = reading(supplies, demands, min(payer.first, count))
    at_end = reading(supplies, demands, min(payer.end, count))
    max(payer.reserved, payer.used) * (at_end - at_start)
  })
}

proof fn interval_adds_its_load(supplies: [Supply], demands: [Demand], payers: [Demand], at: Int) {
  spec price = reading(supplies, demands, at + 1) - reading(supplies, demands, at)
  claim owed(supplies, demands, payers, at + 1)
    == owed(supplies, demands, payers, at) + load(payers, at) * price

  if payers.size > 0 {
    interval_adds_its_load(supplies, demands, payers[..payers.size - 1], at)
  }
}

proof fn interval_is_not_overcharged(supply: Supply, units: Int) {
  spec price = supply.rate.value() / max(supply.capacity, units) * supply.ms
  claim units * price <= supply.rate.value() * supply.ms
}

proof fn never_overcharged(supplies: [Supply], demands: [Demand], count: Int) {
  require 0 <= count <= supplies.size
  claim owed(supplies, demands, demands, count)
    <= supplies[..count].sum(each => each.rate.value() * each.ms)

  if count > 0 {
    never_overcharged(supplies, demands, count - 1)
    interval_adds_its_load(supplies, demands, demands, count - 1)
    interval_is_not_overcharged(supplies[count - 1], load(demands, count - 1))
  }
}

proof fn rounded_down(supplies: [Supply], demands: [Demand], payers: [Demand], charges: [Charge]) {
  require charges.size == payers.size
  require every i, payer in payers {
    price = reading(supplies, demands, payer.end) - reading(supplies, demands, payer.first)
    payer.end <= supplies.size
      and charges[i].used + charges[i].unused
        == max(payer.reserved, payer.used) * price / parts_per_cost()
  }

  claim charges.sum(each => each.used + each.unused) * parts_per_cost()
    <= owed(supplies, demands, payers, supplies.size)

  if payers.size > 0 {
    rounded_down(supplies, demands, payers[..payers.size - 1], charges[..payers.size - 1])
  }
}
