// Short ways to write inputs in tests. Times are in hours.
import ./inputs { Machine, Name, Price }

pub fn hour(count: Int) -> Moment { Moment.epoch() + 1h * count }

// A machine with 4 cores and 16 GiB.
pub fn machine(name: Name, start: Int, end: Int, hourly_price: Price) -> Machine {
  Machine { name, start: hour(start), end: hour(end), millicores: 4000, mib: 16384, hourly_price }
}
