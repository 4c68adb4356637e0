// What each record should be charged, stated a millisecond at a time and straight from the input.
// Only claims use this. It has no intervals or meters, and mustn't come to share them with the
// code.
import ./inputs { Machine, Name, Record }
import ./money { parts_per_cost }
import ./policies { Policy }
import ./pricing { PriceSplit, exact_cost, hourly_rate }
import ./proofs/lists { distinct }
import ./validity { applies_at }

pub type Resource = processor | memory

// No bill shows `unrounded`. It's the other two together, before rounding and in parts of a Cost.
pub type Heading = used | unused | unrounded

// One of the amounts that are kept for each workload.
pub data Column { resource: Resource, heading: Heading }

pub spec fn capacity(machine: Machine, resource: Resource) -> Int {
  match resource {
    :processor => machine.millicores.units
    :memory => machine.mib.units
  }
}

pub spec fn rate(machine: Machine, split: PriceSplit, resource: Resource) -> Int {
  match resource {
    :processor => split.processor_rate(machine)
    :memory => hourly_rate(machine) * parts_per_cost() - split.processor_rate(machine)
  }
}

pub spec fn reserved(record: Record, resource: Resource) -> Int {
  match resource {
    :processor => record.millicores_reserved.units
    :memory => record.mib_reserved.units
  }
}

pub spec fn used(record: Record, resource: Resource) -> Int {
  match resource {
    :processor => record.millicores_used.units
    :memory => record.mib_used.units
  }
}

// A workload is weighed by the greater of its reservation and its use.
pub spec fn weight(record: Record, resource: Resource) -> Int {
  max(reserved(record, resource), used(record, resource))
}

pub spec fn load(records: [Record], resource: Resource, ms: Int) -> Int {
  records.sum(each => if each.start.ms() <= ms < each.end.ms() {
    weight(each, resource)
  } else {
    0
  })
}

// One machine's periods in one pool, and the records of what ran on it then. A record is due
// nothing here for the rest of its time.
pub spec data Host { periods: List<Machine>, records: List<Record>, split: PriceSplit }

// What one unit costs during the millisecond `ms`, in parts of a Cost. If the machine is
// overcommitted, its price is divided by the load in place of its capacity.
pub spec fn Host.unit_price(self, period: Machine, resource: Resource, ms: Int) -> Int {
  units = max(capacity(period, resource), load(@records, resource, ms))
  rate(period, @split, resource) / units
}

pub spec fn Host.price_at(self, resource: Resource, ms: Int) -> Int {
  @periods.sum(period => if applies_at(period, ms) { @unit_price(period, resource, ms) } else { 0 })
}

pub spec fn Host.price_for(self, record: Record, resource: Resource) -> Int {
  range_list(record.start.ms(), record.end.ms()).sum(ms => @price_at(resource, ms))
}

// What the record is charged in that column.
pub spec fn Host.due(self, record: Record, column: Column) -> Int {
  opaque

  Column { resource, heading } = column
  price = @price_for(record, resource)
  for_use = used(record, resource) * price / parts_per_cost()
  match heading {
    :used => for_use
    :unused => weight(record, resource) * price / parts_per_cost() - for_use
    :unrounded => weight(record, resource) * price
  }
}

// What the record is charged for both resources, used and unused.
pub spec fn Host.total_due(self, record: Record) -> Int {
  @due(record, Column { resource: :processor, heading: :used })
    + @due(record, Column { resource: :processor, heading: :unused })
    + @due(record, Column { resource: :memory, heading: :used })
    + @due(record, Column { resource: :memory, heading: :unused })
}

pub spec fn Host.is_within_cost(self) -> Bool {
  @records.sum(record => @total_due(record)) <= @periods.sum(exact_cost)
}

// One of a team's workloads, or all of them.
pub data Payer { team: Name, workload: Name? = none }

pub spec fn Payer.owns(self, record: Record) -> Bool {
  record.team == @team and (@workload is none or @workload == record.workload)
}

// One node pool's periods, and the records that ran in them.
pub spec data Pool { machines: List<Machine>, records: List<Record>, split: PriceSplit }

pub spec fn Pool.host(self, name: Name) -> Host {
  Host {
    periods: @machines.filter(machine => machine.name == name),
    records: @records.filter(record => record.machine == name),
    split: @split,
  }
}

pub spec fn Pool.is_within_cost(self) -> Bool {
  every machine in @machines { @host(machine.name).is_within_cost() }
}

pub spec fn Pool.has_record(self, payer: Payer) -> Bool {
  @records.count(record => payer.owns(record)) > 0
}

pub spec fn Pool.due_for(self, record: Record, column: Column) -> Int {
  @host(record.machine).due(record, column)
}

pub spec fn Pool.total_for(self, record: Record) -> Int { @host(record.machine).total_due(record) }

pub spec fn Pool.due(self, payer: Payer, column: Column) -> Int {
  @records.sum(record => if payer.owns(record) { @due_for(record, column) } else { 0 })
}

pub spec fn Pool.under(self, team: Name, heading: Heading) -> Int {
  @due(Payer { team }, Column { resource: :processor, heading })
    + @due(Payer { team }, Column { resource: :memory, heading })
}

// What all the other teams are due.
pub spec fn Pool.due_except(self, teams: [Name], column: Column) -> Int {
  @records.sum(record => if teams.has(record.team) { 0 } else { @due_for(record, column) })
}

pub spec fn Pool.under_except(self, teams: [Name], heading: Heading) -> Int {
  @due_except(teams, Column { resource: :processor, heading })
    + @due_except(teams, Column { resource: :memory, heading })
}

// What those teams' own workloads are charged together.
pub spec fn Pool.charges(self, teams: [Name]) -> Int {
  @records.sum(record => if teams.has(record.team) { @total_for(record) } else { 0 })
}

pub spec fn Pool.cost(self) -> Int { @machines.sum(exact_cost) }

// What no record is charged for.
pub spec fn Pool.idle(self) -> Int { @cost() - @records.sum(record => @total_for(record)) }

// True if the record has at least a millisecond in one of those periods.
pub spec fn ran_in(machines: [Machine], record: Record) -> Bool {
  opaque

  any ms in record.start.ms()..record.end.ms() {
    any machine in machines { machine.name == record.machine and applies_at(machine, ms) }
  }
}

pub spec data Cluster { machines: List<Machine>, records: List<Record>, policy: Policy }

pub spec fn Cluster.pools(self) -> [Name] {
  opaque

  claim result.all_distinct(name => name)
  claim every name: Name {
    result.has(name) == any machine in @machines { machine.pool_name() == name }
  }

  distinct(@machines.map(machine => machine.pool_name()))
}

pub spec fn Cluster.pool(self, name: Name) -> Pool {
  opaque

  machines = @machines.filter(machine => machine.pool_name() == name)
  split = @policy.pools.get(name)?.price_split else @policy.price_split
  Pool { machines, records: @records.filter(record => ran_in(machines, record)), split }
}

// A record that lasts no time counts here, though it ran in no pool.
pub spec fn Cluster.has_record(self, payer: Payer) -> Bool {
  @records.count(record => payer.owns(record)) > 0
}

pub spec fn Cluster.due(self, payer: Payer, column: Column) -> Int {
  @pools().sum(name => @pool(name).due(payer, column))
}

pub spec fn Cluster.under(self, team: Name, heading: Heading) -> Int {
  @due(Payer { team }, Column { resource: :processor, heading })
    + @due(Payer { team }, Column { resource: :memory, heading })
}

pub spec fn Cluster.charges(self, teams: [Name]) -> Int {
  @pools().sum(name => @pool(name).charges(teams))
}

pub spec fn Cluster.is_within_cost(self) -> Bool {
  every name in @pools() { @pool(name).is_within_cost() }
}
