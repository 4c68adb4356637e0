// Refuses machines and records that can't be charged. A policy's checks are in policies.stet.
part proofs/checks

import ./coverage { Coverage }
import ./inputs { Machine, Name, Record }
import ./pricing
import ./problems { Problem }
import ./proofs/lists { at_most_one_matches, two_match }
import ./validity {
  can_be_charged, is_consistent, is_one_machine, is_priced_once, is_recorded_once, is_same_workload,
  prices_at, records_at, starts_in_a_period,
}

// Only `check` makes one. It keeps the records as they were grouped for the checks, since that's
// slow to do again.
pub type CheckedInput {
  pub readonly machines: [Machine],
  pub readonly records: [Record],
  by_machine: Map<Name, List<Record>>,
}
  claim can_be_charged(@machines, @records) and is_by_machine(@by_machine, @records)

spec fn is_by_machine(groups: Map<Name, List<Record>>, records: [Record]) -> Bool {
  (every record in records { groups.has(record.machine) }) and every name, group in groups {
    identical(group, records.filter(each => each.machine == name))
  }
}

pub fn CheckedInput.records_on(self, machine: Name) -> [Record] {
  claim identical(result, @records.filter(record => record.machine == machine))

  group_for(machine, @by_machine)
}

fn group_for(machine: Name, groups: Map<Name, List<Record>>) -> [Record] {
  if groups.get(machine) is some(group) { group[..] } else { [] }
}

pub fn check(machines: [Machine], records: [Record]) -> CheckedInput {
  claim succeeds == can_be_charged(machines, records)
  claim if succeeds {
    identical(result.machines, machines) and identical(result.records, records)
  }

  if pricing.total_cost(machines) is none { fail Problem.bill_too_large }

  periods_by_name = machines.group_by(machine => machine.name)
  if records.first_where(record => not periods_by_name.has(record.machine)) is some(stray) {
    fail Problem.unknown_machine(stray)
  }

  by_machine = records.group_by(record => record.machine)
  for name, periods in periods_by_name {
    invariant every other, _ in periods_by_name {
      _rest.has(other) or is_consistent_on(machines, records, other)
    }

    own = group_for(name, by_machine)
    prove identical(own, records.filter(record => record.machine == name))
    proof consistent_on_each(machines, records, name)
    check_machine(periods, own)
  }

  proof consistent_on_all(machines, records, periods_by_name.keys())
  CheckedInput { machines, records, by_machine }
}

fn check_machine(periods: [Machine], records: [Record]) {
  proved require is_one_machine(periods, records)
  claim succeeds == is_consistent(periods, records)

  check_priced_once(periods)
  check_recorded_once(records)
  priced = Coverage(periods)
  for record in records {
    if not priced.has_all_of(record) { fail Problem.unpriced_time(record) }
  }
}

fn check_priced_once(periods: [Machine]) {
  proved require every period in periods { period.name == periods[0].name }
  claim succeeds == is_priced_once(periods)

  var lasting = periods.filter(period => period.start < period.end)
  lasting.sort_by(period => period.start)
  prove every period in lasting { periods.has(period) and period.start < period.end }
  prove every period in periods {
    every time: Moment {
      prices_at(periods, period.name, time) == prices_at(lasting, period.name, time)
    }
  }

  for at in 1..lasting.size {
    // The periods are in order, so comparing neighbors rules out every overlap so far.
    invariant every j in 0..min(at, lasting.size) {
      every i in 0..j { lasting[i].end <= lasting[j].start }
    }

    later = lasting[at]
    if later.start < lasting[at - 1].end {
      prove prices_at(lasting, later.name, later.start) >= 2

      fail Problem.priced_twice(later)
    }
  }

  prove every period in periods {
    every time: Moment { prices_at(lasting, period.name, time) <= 1 }
  } by {
    at_most_one_matches(lasting, each => each.name == period.name and each.start <= time < each.end)
  }
}

fn check_recorded_once(records: [Record]) {
  proved require every record in records { record.machine == records[0].machine }
  claim succeeds == is_recorded_once(records)

  var lasting = records.filter(record => record.start < record.end)
  lasting.sort_by(record => (record.team[..], record.workload[..], record.start))
  prove every record in lasting { records.has(record) and record.start < record.end }
  prove every record in records {
    every time: Moment {
      records_at(records, record, time) == records_at(lasting, record, time)
    }
  }

  for at in 1..lasting.size {
    invariant every j in 0..min(at, lasting.size) {
      every i in 0..j {
        if is_same_workload(lasting[i], lasting[j]) { lasting[i].end <= lasting[j].start }
      }
    }

    earlier = lasting[at - 1]
    later = lasting[at]
    if later.team == earlier.team
        and later.workload == earlier.workload
        and later.start < earlier.end {
      prove records_at(lasting, later, later.start) >= 2 by {
        two_match(
          lasting,
          each => is_same_workload(each, later) and each.start <= later.start < each.end,
          at - 1,
          at,
        )
      }

      fail Problem.recorded_twice(later)
    }
  }

  prove every record in records {
    every time: Moment { records_at(lasting, record, time) <= 1 }
  } by {
    at_most_one_matches(
      lasting,
      each => is_same_workload(each, record) and each.start <= time < each.end,
    )
  }
}
