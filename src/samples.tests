// Short ways to write inputs in tests. Times are in hours.
import ./inputs { Machine, Name, Price, Quantity, Record }

pub fn hour(count: Int) -> Moment { Moment.epoch() + 1h * count }

// A machine with 4 cores and 16 GiB.
pub fn machine(
  name: Name,
  start: Int,
  end: Int,
  hourly_price: Price,
  pool: Name? = none,
) -> Machine {
  Machine {
    name,
    start: hour(start),
    end: hour(end),
    millicores: 4000,
    mib: 16384,
    hourly_price,
    pool,
  }
}

// The team's workload "app" on machine "a". `cores` and `gib` are what it reserved and what it
// used.
pub fn record(
  team: Name,
  start: Int,
  end: Int,
  cores: (Int, Int) = (0, 0),
  gib: (Int, Int) = (0, 0),
) -> Record {
  Record {
    team,
    workload: "app",
    machine: "a",
    start: hour(start),
    end: hour(end),
    millicores_reserved: Quantity(cores.0 * 1000),
    millicores_used: Quantity(cores.1 * 1000),
    mib_reserved: Quantity(gib.0 * 1024),
    mib_used: Quantity(gib.1 * 1024),
  }
}
