// Where all of a cluster's cost has gone, before anything is rounded to cents.
import ./inputs { Machine, Name, Record }
import ./money { Cost }
import ./pricing { PriceSplit, exact_cost }
import ./problems { Problem }
import ./timeline { Charges }
import ./validity { is_one_machine }

// The costs that no team's own workloads account for.
pub data Overhead { idle: Cost = 0, shared: Cost = 0 }

pub data Account {
  team: Name,
  workloads: Map<Name, Charges> = Map(),
  overhead: Overhead = Overhead {},
}

pub spec fn Account.exact_charges(self) -> Int {
  @workloads.values().sum(each => each.exact_total())
}

pub spec fn Account.exact_total(self) -> Int {
  @exact_charges() + @overhead.idle + @overhead.shared
}

// What the team's own workloads were charged.
pub fn Account.charges(self) -> Cost {
  claim result == @exact_charges()

  @workloads.values().sum(each => each.total())
}

pub fn Account.total(self) -> Cost {
  claim result == @exact_total()

  @charges() + @overhead.idle + @overhead.shared
}

pub data Ledger { accounts: Map<Name, Account> = Map(), unassigned: Overhead = Overhead {} }

pub spec fn Ledger.exact_total(self) -> Int {
  @accounts.values().sum(account => account.exact_total()) + @unassigned.idle + @unassigned.shared
}

// Charges every record to its team. What's left of each machine is idle, and is still unassigned.
pub fn Ledger.new(machines: [Machine], records: [Record], split: PriceSplit) -> Ledger {
  claim if succeeds { result.exact_total() == machines.sum(exact_cost) }

  if pricing.total_cost(machines) is none { fail Problem.bill_too_large }

  periods_by_name = machines.group_by(machine => machine.name)
  if records.first_where(record => not periods_by_name.has(record.machine)) is some(stray) {
    fail Problem.unknown_machine(stray)
  }

  var records_by_machine = records.group_by(record => record.machine), ledger = Ledger {}
  for name, periods in periods_by_name {
    invariant every other, group in records_by_machine {
      identical(group, records.filter(record => record.machine == other))
    }

    ledger.add_machine(periods, records_by_machine.swap_remove(name) else [], split)
  }

  proof sum_by_groups(machines, machine => machine.name, periods_by_name, exact_cost)
  ledger
}

fn Ledger.add_machine(edit self, periods: [Machine], records: [Record], split: PriceSplit) {
  proved require is_one_machine(periods, records)
  claim if succeeds {
    @exact_total() == (old self).exact_total() + periods.sum(exact_cost)
  }

  charges = timeline.charge(periods, records, split)
  var idle = pricing.total_cost(periods) else panic("a machine costs no more than its cluster")
  for at, record in records {
    // Whatever a team is charged comes out of the machine's idle cost.
    invariant @exact_total() + idle == (old self).exact_total() + periods.sum(exact_cost)

    @add_record(record, charges[at])
    idle -= charges[at].total()
  }

  @unassigned.idle += idle
}

fn Ledger.add_record(edit self, record: Record, charges: Charges) {
  claim @exact_total() == (old self).exact_total() + charges.exact_total()

  edit account = @accounts.get_or_insert_by(record.team, () => Account { team: record.team })
  account.workloads.get_or_insert(record.workload, Charges {}).add(charges)
}

// Moves some of the unassigned costs to a team that has an account.
pub fn Ledger.assign(edit self, team: Name, idle: Cost, shared: Cost) {
  require @accounts.has(team), idle <= @unassigned.idle, shared <= @unassigned.shared
  claim @exact_total() == (old self).exact_total()

  @unassigned.idle -= idle
  @unassigned.shared -= shared
  edit overhead = @accounts[team].overhead
  overhead.idle += idle
  overhead.shared += shared
}
