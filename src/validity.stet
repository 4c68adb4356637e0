// What input has to be like to be billed. Only claims use this, and the code has its own checks.
import ./inputs { Machine, Record }
import ./money
import ./pricing { exact_cost }

pub spec fn prices_at(machines: [Machine], name: Str, time: Moment) -> Int {
  machines.count(each => each.name == name and each.start <= time < each.end)
}

// How many records say that this one's workload was on its machine at `time`.
pub spec fn records_at(records: [Record], record: Record, time: Moment) -> Int {
  records.count(each => is_same_workload(each, record) and each.start <= time < each.end)
}

pub spec fn is_same_workload(a: Record, b: Record) -> Bool {
  a.machine == b.machine and a.team == b.team and a.workload == b.workload
}

pub spec fn is_priced_once(machines: [Machine]) -> Bool {
  every machine in machines {
    every time: Moment { prices_at(machines, machine.name, time) <= 1 }
  }
}

pub spec fn is_recorded_once(records: [Record]) -> Bool {
  every record in records {
    every time: Moment { records_at(records, record, time) <= 1 }
  }
}

pub spec fn is_one_machine(periods: [Machine], records: [Record]) -> Bool {
  periods.size > 0
    and (every period in periods { period.name == periods[0].name })
    and every record in records { record.machine == periods[0].name }
}

pub spec fn applies_at(period: Machine, ms: Int) -> Bool {
  period.start.ms() <= ms < period.end.ms()
}

// True if the record's machine has a price for all of its time.
pub spec fn is_priced(machines: [Machine], record: Record) -> Bool {
  every ms in record.start.ms()..record.end.ms() {
    machines.count(each => each.name == record.machine and applies_at(each, ms)) > 0
  }
}

// True if the record starts within one of its machine's periods, counting both ends. This places
// one that lasts no time, which `is_priced` says nothing about.
pub spec fn starts_in_a_period(machines: [Machine], record: Record) -> Bool {
  machines.count(each => {
    each.name == record.machine and each.start.ms() <= record.start.ms() <= each.end.ms()
  }) > 0
}

// True if nothing is priced or recorded twice, and nothing ran without a price.
pub spec fn is_consistent(machines: [Machine], records: [Record]) -> Bool {
  is_priced_once(machines) and is_recorded_once(records) and every record in records {
    is_priced(machines, record) and starts_in_a_period(machines, record)
  }
}

pub spec fn can_be_charged(machines: [Machine], records: [Record]) -> Bool {
  machines.sum(exact_cost) <= money.max_bill.units * money.cent
    and is_consistent(machines, records)
    and every record in records {
      any machine in machines { machine.name == record.machine }
    }
}
