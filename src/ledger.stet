// Where all of a cluster's cost has gone, before anything is rounded to cents.
part proofs/ledger

import big { Integer }
import ./coverage { Coverage }
import ./dues { Cluster, Column, Heading, Host, Payer }
import ./inputs { Machine, Name, Record }
import ./money { Cost }
import ./overlaps
import ./pricing { PriceSplit, exact_cost }
import ./problems { Problem }
import ./timeline { Charges }
import ./validity { can_be_charged, is_consistent, is_one_machine }

// The costs that no team's own workloads account for.
pub data Overhead { idle: Cost = 0, shared: Cost = 0 }

pub data Account {
  team: Name,
  workloads: Map<Name, Charges> = Map(),
  overhead: Overhead = Overhead {},
}

pub spec fn Account.exact_charges(self) -> Int {
  @workloads.values().sum(each => each.exact_total())
}

pub spec fn Account.exact_total(self) -> Int {
  @exact_charges() + @overhead.idle + @overhead.shared
}

// What one workload was charged in a column, or what all of them were.
pub spec fn Account.amount(self, workload: Name?, column: Column) -> Int {
  name = workload else return @workloads.values().sum(each => each.part(column))
  if @workloads.get(name) is some(charges) { charges.part(column) } else { 0 }
}

pub spec fn Account.under(self, heading: Heading) -> Int {
  @amount(none, Column { resource: :processor, heading })
    + @amount(none, Column { resource: :memory, heading })
}

pub spec fn Account.lists(self, workload: Name?) -> Bool {
  if workload is some(name) { @workloads.has(name) } else { true }
}

// True if the account has its team's workloads and no others, each charged its due.
pub spec fn Account.holds_dues(self, cluster: Cluster) -> Bool {
  @exact_charges() == cluster.charges([@team])
    and (every name: Name {
      @workloads.has(name) == cluster.has_record(Payer { team: @team, workload: name })
    })
    and every workload: Name? {
      every column: Column {
        @amount(workload, column) == cluster.due(Payer { team: @team, workload }, column)
      }
    }
}

// What the team's own workloads were charged.
pub fn Account.charges(self) -> Cost {
  claim result == @exact_charges()

  @workloads.values().sum(each => each.total())
}

// The same before it was rounded, in parts of a Cost.
pub fn Account.unrounded_charges(self) -> Integer {
  claim result.value() == @under(:unrounded)

  var parts = Integer.from_int(0)
  for _, each in @workloads {
    parts = parts.add(each.processor.unrounded).add(each.memory.unrounded)
  }

  parts
}

pub fn Account.total(self) -> Cost {
  claim result == @exact_total()

  @charges() + @overhead.idle + @overhead.shared
}

pub data Ledger { accounts: Map<Name, Account> = Map(), unassigned: Overhead = Overhead {} }

pub spec fn Ledger.exact_total(self) -> Int {
  @accounts.values().sum(account => account.exact_total()) + @unassigned.idle + @unassigned.shared
}

pub spec fn Ledger.amount(self, payer: Payer, column: Column) -> Int {
  if @accounts.get(payer.team) is some(account) {
    account.amount(payer.workload, column)
  } else {
    0
  }
}

pub spec fn Ledger.lists(self, payer: Payer) -> Bool {
  @accounts.get(payer.team) is some(account) and account.lists(payer.workload)
}

pub spec fn Ledger.is_filed_by_team(self) -> Bool {
  every team, account in @accounts { account.team == team }
}

// True if no account has a share of any overhead yet.
pub spec fn Ledger.is_unspread(self) -> Bool {
  @is_filed_by_team() and every _, account in @accounts { account.overhead == Overhead {} }
}

// True if the books hold every record's due, under its own team, workload and column, and nothing
// else but the idle cost.
pub spec fn Ledger.holds_dues(self, cluster: Cluster) -> Bool {
  @unassigned.idle == cluster.idle()
    and @unassigned.shared == 0
    and (every payer: Payer { @lists(payer) == cluster.has_record(payer) })
    and every payer: Payer {
      every column: Column { @amount(payer, column) == cluster.due(payer, column) }
    }
}

// Charges every record to its team. What's left of each machine is idle, and is still unassigned.
pub fn Ledger.new(machines: [Machine], records: [Record], split: PriceSplit) -> Ledger {
  spec cluster = Cluster { machines, records, split }
  claim if succeeds { result.exact_total() == machines.sum(exact_cost) }
  claim if succeeds { result.is_unspread() and result.holds_dues(cluster) }
  claim if succeeds {
    every machine in machines { cluster.host(machine.name).is_within_cost() }
  }

  claim succeeds == can_be_charged(machines, records)

  if pricing.total_cost(machines) is none { fail Problem.bill_too_large }

  periods_by_name = machines.group_by(machine => machine.name)
  if records.first_where(record => not periods_by_name.has(record.machine)) is some(stray) {
    fail Problem.unknown_machine(stray)
  }

  var records_by_machine = records.group_by(record => record.machine), ledger = Ledger {}
  spec var done: List<Name> = []
  for name, periods in periods_by_name {
    invariant every other, group in records_by_machine {
      identical(group, records.filter(record => record.machine == other))
    }

    invariant every record in records {
      if _rest.has(record.machine) { records_by_machine.has(record.machine) }
    }

    invariant done.size + _rest.size() == periods_by_name.size
    invariant every other, _ in periods_by_name { done.has(other) == not _rest.has(other) }
    invariant ledger.exact_total()
      == periods_by_name.entry_list()[..done.size].sum(entry => entry.value.sum(exact_cost))
    invariant ledger.is_unspread() and ledger.holds_dues_on(done, cluster)
    invariant every other in done {
      is_consistent_on(cluster, other) and cluster.host(other).is_within_cost()
    }

    own = records_by_machine.swap_remove(name) else []
    prove identical(own, cluster.host(name).records)
      and identical(periods, cluster.host(name).periods)
    proof consistent_on_each(cluster, name)
    spec before = ledger
    ledger.add_machine(periods, own, split)
    proof one_more_machine(before, ledger, cluster, done, name)
    spec done = done + [name]
  }

  proof consistent_on_all(cluster, done)
  proof all_machines(ledger, cluster, done)
  proof sum_by_groups(machines, machine => machine.name, periods_by_name, exact_cost)
  ledger
}

fn check_machine(periods: [Machine], records: [Record]) {
  proved require is_one_machine(periods, records)
  claim succeeds == is_consistent(periods, records)

  overlaps.check_priced_once(periods)
  overlaps.check_recorded_once(records)
  priced = Coverage(periods)
  if records.first_where(record => not priced.has_all_of(record)) is some(stray) {
    fail Problem.unpriced_time(stray)
  }
}

fn Ledger.add_machine(edit self, periods: [Machine], records: [Record], split: PriceSplit) {
  proved require is_one_machine(periods, records)
  claim if succeeds {
    @exact_total() == (old self).exact_total() + periods.sum(exact_cost)
  }

  spec host = Host { periods, records, split }
  claim if succeeds {
    @adds_dues(old self, host, records) and host.is_within_cost()
  }

  claim succeeds == is_consistent(periods, records)
  claim if (old self).is_unspread() { @is_unspread() }

  check_machine(periods, records)
  charges = timeline.charge(periods, records, split)
  var idle = pricing.total_cost(periods) else panic("a machine costs no more than its cluster")
  for at, record in records {
    // Whatever a team is charged comes out of the machine's idle cost.
    invariant @exact_total() + idle == (old self).exact_total() + periods.sum(exact_cost)
    invariant idle == periods.sum(exact_cost) - records[..at].sum(each => host.total_due(each))
    invariant @adds_dues(old self, host, records[..at])
    invariant if (old self).is_unspread() { @is_unspread() }

    prove charges[at].exact_total() == host.total_due(record)
    @add_record(record, charges[at])
    idle -= charges[at].total()
  }

  @unassigned.idle += idle
}

fn Ledger.add_record(edit self, record: Record, charges: Charges) {
  claim @exact_total() == (old self).exact_total() + charges.exact_total()
  claim @unassigned == old @unassigned
  claim if (old self).is_unspread() { @is_unspread() }
  claim every payer: Payer {
    @lists(payer) == ((old self).lists(payer) or payer.owns(record))
  }

  claim every payer: Payer {
    every column: Column {
      @amount(payer, column)
        == (old self).amount(payer, column)
          + if payer.owns(record) { charges.part(column) } else { 0 }
    }
  }

  edit account = @accounts.get_or_insert_by(record.team, () => Account { team: record.team })
  account.add(record.workload, charges)
}

fn Account.add(edit self, workload: Name, charges: Charges) {
  claim @team == old @team and @overhead == old @overhead
  claim @exact_charges() == (old self).exact_charges() + charges.exact_total()
  claim every name: Name {
    @workloads.has(name) == (name == workload or (old @workloads).has(name))
  }

  claim every name: Name? {
    every column: Column {
      added = if name is none or name == workload { charges.part(column) } else { 0 }
      @amount(name, column) == (old self).amount(name, column) + added
    }
  }

  @workloads.get_or_insert(workload, Charges {}).add(charges)
}

// Moves some of the unassigned costs to a team that has an account.
pub fn Ledger.assign(edit self, team: Name, idle: Cost, shared: Cost) {
  require @accounts.has(team), idle <= @unassigned.idle, shared <= @unassigned.shared
  claim @exact_total() == (old self).exact_total()
  claim @accounts.keys() == (old @accounts).keys()
  claim @unassigned.idle == (old @unassigned).idle - idle
  claim @unassigned.shared == (old @unassigned).shared - shared
  claim every other: Name {
    other == team or identical(@accounts.get(other), (old @accounts).get(other))
  }

  spec before = (old @accounts)[team]
  claim @accounts[team].team == before.team
    and identical(@accounts[team].workloads, before.workloads)
  claim @accounts[team].overhead.idle == before.overhead.idle + idle
  claim @accounts[team].overhead.shared == before.overhead.shared + shared

  @unassigned.idle -= idle
  @unassigned.shared -= shared
  edit overhead = @accounts[team].overhead
  overhead.idle += idle
  overhead.shared += shared
}
