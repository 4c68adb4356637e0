// What a machine costs, and how its price is divided between processor and memory.
import big { Integer }
import ./inputs { Machine }
import ./money { Cost, Parts, parts_per_cost }

pub type Gib = Decimal(3) where it > 0
pub type Percent = Decimal(2) where 0 <= it <= 100

pub type PriceSplit =
  | gib_per_core(Gib)           // A core costs as much as this much memory, on every machine.
  | processor_percent(Percent)  // The processor gets this share, whatever the machine's shape.

// What each resource costs for a millisecond.
pub data Rates { processor: Parts, memory: Parts }

// A Price has 6 decimal places. An hourly rate has 18, which makes it the Cost of a millisecond.
const rate_per_price_unit = 1_000_000_000_000

pub spec fn hourly_rate(machine: Machine) -> Int {
  machine.hourly_price.units * rate_per_price_unit
}

// What the machine cost over its whole period, as a Cost.
pub spec fn exact_cost(machine: Machine) -> Int {
  hourly_rate(machine) * (machine.end.ms() - machine.start.ms())
}

// The other claims share their units with the code, so this one ties them to real money.
claim every machine: Machine {
  if machine.hourly_price == 0.01 and machine.end.ms() - machine.start.ms() == 60 * 60 * 1000 {
    exact_cost(machine) == money.cent
  }
}

pub proof fn costs_go_in_steps(machines: [Machine]) {
  claim machines.sum(exact_cost) % rate_per_price_unit == 0

  if machines.size > 0 { costs_go_in_steps(machines[..machines.size - 1]) }
}

// Returns what the machines cost together, or none if that's more than `money.max_bill`.
pub fn total_cost(machines: [Machine]) -> Cost? {
  claim if result is some(total) { total == machines.sum(exact_cost) }
  claim (result is none) == (machines.sum(exact_cost) > money.max_bill.units * money.cent)

  // This counts in a Price's units, in which no one machine's cost can overflow.
  limit = money.max_bill.units * money.cent / rate_per_price_unit
  var sum: i128 = 0
  for at, machine in machines {
    invariant 0 <= sum <= limit and sum * rate_per_price_unit == machines[..at].sum(exact_cost)

    sum += i128(machine.hourly_price.units) * (machine.end.ms() - machine.start.ms())
    if sum > limit { return none }
  }

  sum * rate_per_price_unit
}

// The processor's share of the machine's hourly rate, in Parts and rounded down.
pub spec fn PriceSplit.processor_rate(self, machine: Machine) -> Int {
  claim 0 <= result <= hourly_rate(machine) * parts_per_cost()

  match self {
    :gib_per_core(gib) => {
      // These are both in billionths of a MiB.
      cores_as_memory = machine.millicores.units * gib.units * 1024
      memory = machine.mib.units * 1_000_000
      hourly_rate(machine) * parts_per_cost() * cores_as_memory / (cores_as_memory + memory)
    }
    :processor_percent(percent) => hourly_rate(machine) * parts_per_cost() * percent.units / 10_000
  }
}

// This ties those factors to real units: a core costs the same as the GiB that it's said to.
claim every machine: Machine {
  if machine.millicores == 1000 and machine.mib == 7680 {
    PriceSplit.gib_per_core(7.5).processor_rate(machine) * 2
      == hourly_rate(machine) * parts_per_cost()
  }
}

pub fn PriceSplit.rates(self, machine: Machine) -> Rates {
  claim result.processor.value() + result.memory.value() == hourly_rate(machine) * parts_per_cost()
  claim result.processor.value() == @processor_rate(machine)

  (processor_worth, memory_worth) = @worth(machine)
  whole = money.in_parts(i128(machine.hourly_price.units) * rate_per_price_unit)
  processor =
    money.divide(whole.mul(Integer.from_i128(processor_worth)), processor_worth + memory_worth)
  Rates { processor, memory: whole.sub(processor) }
}

// Returns what the machine's processor and memory are worth. Only their ratio has a meaning.
fn PriceSplit.worth(self, machine: Machine) -> (i128, i128) {
  match self {
    // A core is 1,000 millicores, a GiB is 1,024 MiB, and `gib` counts in thousandths.
    :gib_per_core(gib) =>
      (i128(machine.millicores.units) * gib.units * 1024, i128(machine.mib.units) * 1000 * 1000)
    :processor_percent(percent) => (i128(percent.units), i128((100 - percent).units))
  }
}
