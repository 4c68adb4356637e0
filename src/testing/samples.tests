// Short ways to write inputs in tests. Times are in hours.
import ../charging
import ../checks
import ../inputs { Machine, Name, Price, Quantity, Record }
import ../ledger { Ledger }
import ../policies { Policy }
import ../pricing { PriceSplit }

// On a `machine` that costs 12 an hour, a core then costs 2 and a GiB costs 0.25.
pub const eight_gib_a_core: PriceSplit = :gib_per_core(8)

pub fn hour(count: Int) -> Moment { Moment.epoch() + 1h * count }

// A machine with 4 cores and 16 GiB.
pub fn machine(
  name: Name,
  start: Int,
  end: Int,
  hourly_price: Price,
  pool: Name? = none,
) -> Machine {
  Machine {
    name,
    start: hour(start),
    end: hour(end),
    millicores: 4000,
    mib: 16384,
    hourly_price,
    pool,
  }
}

// The team's workload "app" on machine "a". `cores` and `gib` are what it reserved and what it
// used.
pub fn record(
  team: Name,
  start: Int,
  end: Int,
  cores: (Int, Int) = (0, 0),
  gib: (Int, Int) = (0, 0),
) -> Record {
  Record {
    team,
    workload: "app",
    machine: "a",
    start: hour(start),
    end: hour(end),
    millicores_reserved: Quantity(cores.0 * 1000),
    millicores_used: Quantity(cores.1 * 1000),
    mib_reserved: Quantity(gib.0 * 1024),
    mib_used: Quantity(gib.1 * 1024),
  }
}

// The books with every record charged at 8 GiB a core, and nothing spread.
pub fn ledger_of(machines: [Machine], records: [Record]) -> Ledger {
  charging.charge(checks.check(machines, records), Policy { price_split: eight_gib_a_core })
}
