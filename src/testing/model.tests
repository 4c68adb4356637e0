// A model that follows the spec's words, a tick at a time, in exact fractions. It mustn't come to
// share any of its arithmetic with the library.
import ../bills
import ../chargeback {
  Bill, Invoice, Machine, Money, Policy, PoolPolicy, PriceSplit, Record, Statement,
}
import ../inputs { Name }
import ../policies { Weights }
import ./fractions { Fraction, sum_of }
import ./generator { Scale, pool_of, priced_at, running_at }

// Returns the capacity, the reservation and the use of resource 0, processor, or 1, memory.
fn measures(host: Machine, job: Record, resource: Int) -> (Int, Int, Int) {
  if resource == 0 {
    (host.millicores.units, job.millicores_reserved.units, job.millicores_used.units)
  } else {
    (host.mib.units, job.mib_reserved.units, job.mib_used.units)
  }
}

fn cost_for(host: Machine, ms: Int) -> Fraction {
  Fraction(host.hourly_price.units, 1_000_000).times(Fraction(ms, 3_600_000))
}

fn resource_share(split: PriceSplit, host: Machine, resource: Int) -> Fraction {
  processor = match split {
    :processor_percent(percent) => Fraction(percent.units, 100 * 100)
    :gib_per_core(gib) => {
      cores_as_gib = Fraction(host.millicores.units, 1000 * 1000).times(Fraction(gib.units, 1000))
      cores_as_gib.over(cores_as_gib.plus(Fraction(host.mib.units, 1000 * 1024)))
    }
  }

  if resource == 0 { processor } else { Fraction(1).minus(processor) }
}

// What one record owes for one resource in one tick.
pub data Debt {
  pool: Name,
  team: Name,
  workload: Name,
  resource: Int,
  used: Fraction,
  unused: Fraction,
}

pub data Model {
  machines: List<Machine>,
  debts: List<Debt>,
  teams: List<Name>,
  policy: Policy,
  invoice: Invoice? = none,
}

pub fn Model.new(scale: Scale, machines: [Machine], records: [Record], policy: Policy) -> Model {
  var debts = List<Debt>()
  for job in records {
    for time in scale.ticks(job.start, job.end) {
      host = priced_at(machines, job.machine, time)[0]
      split = policy.pools.get(pool_of(host))?.price_split else policy.price_split
      for resource in 0..2 {
        price = cost_for(host, scale.tick.ms).times(resource_share(split, host, resource))
        load = running_at(records, job.machine, time).sum(other => {
          max(measures(host, other, resource).1, measures(host, other, resource).2)
        })

        (capacity, reserved, used) = measures(host, job, resource)
        scaled = if load > capacity { price.times(Fraction(capacity, load)) } else { price }
        debts.push(Debt {
          pool: pool_of(host),
          team: job.team,
          workload: job.workload,
          resource,
          used: scaled.times(Fraction(used, capacity)),
          unused: scaled.times(Fraction(max(reserved - used, 0), capacity)),
        })
      }
    }
  }

  weighted = policy.weights.keys()
    + policy.pools.values().flat_map(own => (own.weights else Weights()).keys())
  named = Set.of(records.map(job => job.team) + weighted).keys().sorted()
  Model { machines, debts, teams: named.filter(team => not policy.system_teams.has(team)), policy }
}

// In these, a pool of none stands for the whole cluster.
fn Model.cost(self, pool: Name?) -> Fraction {
  hosts = @machines.filter(host => pool is none or pool == pool_of(host))
  sum_of(hosts, host => cost_for(host, host.end.ms() - host.start.ms()))
}

fn Model.debts_of(self, teams: [Name], pool: Name?) -> List<Debt> {
  @debts.filter(debt => teams.has(debt.team) and (pool is none or pool == debt.pool))
}

fn Model.charges(self, teams: [Name], pool: Name?) -> Fraction {
  sum_of(@debts_of(teams, pool), debt => debt.used.plus(debt.unused))
}

// Returns the team's weight for a pool's idle cost, or for the cluster's shared services.
fn Model.weight(self, team: Name, pool: Name?) -> Fraction {
  own = if pool is some(name) { @policy.pools.get(name) else PoolPolicy {} } else { PoolPolicy {} }
  spread = if pool is none { @policy.shared } else { own.idle else @policy.idle }
  match spread {
    :unassigned => Fraction(0)
    :evenly => {
      counts = pool is none or pool == "default" or not @debts_of([team], pool).is_empty()
      Fraction(if counts { 1 } else { 0 })
    }
    :by_charges => @charges([team], pool)
    :by_weights => {
      weight = if own.weights is some(weights) {
        weights.get(team) else 0
      } else {
        @policy.weights[team]
      }

      Fraction(weight.units, 1000)
    }
  }
}

// Returns the part of a cost that the team pays.
fn Model.share(self, cost: Fraction, team: Name, pool: Name?) -> Fraction {
  own = @weight(team, pool)
  if own.is_zero() { return own }
  cost.times(own).over(sum_of(@teams, other => @weight(other, pool)))
}

fn Model.pools(self) -> List<Name> { Set.of(@machines.map(pool_of)).keys().sorted() }

fn Model.idle(self, pool: Name) -> Fraction {
  @cost(pool).minus(@charges(@teams + @policy.system_teams, pool))
}

fn whole_cents(exact: Fraction) -> Money { Money.units(exact.times(Fraction(100)).floor()) }

pub fn Model.machines_cost(self) -> Money { whole_cents(@cost(none).plus(Fraction(1, 200))) }

fn Model.difference(self) -> Money {
  if @invoice is some(amount) { amount - @machines_cost() } else { 0 }
}

// Any less would take default's shared cost more than a trillionth of a cent below 0.
pub fn Model.lowest_invoice(self) -> Money {
  shared = @charges(@policy.system_teams, "default")
  @machines_cost() - whole_cents(shared.plus(Fraction(1, 100_000_000_000_000)))
}

// Adds the difference to a cost, if that's the whole cluster's or default's.
fn Model.invoiced(self, cost: Fraction, pool: Name?) -> Fraction {
  if pool is some(name) and name != "default" { return cost }

  size = Fraction(@difference().abs().units, 100)
  if @difference() >= 0 { return cost.plus(size) }

  shared = @charges(@policy.system_teams, "default")
  cost.minus(if shared.is_below(size) { shared } else { size })
}

fn is_rounded(amount: Money, exact: Fraction) -> Bool {
  amount >= 0
    and exact.is_below(Fraction(amount.units + 1, 100))
    and Fraction(amount.units, 100).is_below(exact.plus(Fraction(1, 100)))
}

fn Model.expect_workloads(self, statement: Statement) {
  own = @debts.filter(debt => debt.team == statement.team)
  expect is_rounded(statement.used, sum_of(own, debt => debt.used))
  expect is_rounded(statement.unused, sum_of(own, debt => debt.unused))
  for workload in statement.workloads {
    processor = own.filter(debt => debt.workload == workload.name and debt.resource == 0)
    memory = own.filter(debt => debt.workload == workload.name and debt.resource == 1)
    expect is_rounded(workload.used.processor, sum_of(processor, debt => debt.used))
    expect is_rounded(workload.unused.processor, sum_of(processor, debt => debt.unused))
    expect is_rounded(workload.used.memory, sum_of(memory, debt => debt.used))
    expect is_rounded(workload.unused.memory, sum_of(memory, debt => debt.unused))
  }
}

// `exact` has an amount for each pool.
fn Model.expect_idle(self, idle: Money, lines: [bills.PoolIdle], exact: [Fraction]) {
  expect is_rounded(idle, sum_of(exact, part => part)) and lines.sum(line => line.idle) == idle
  amounts = Map.of(lines, line => (line.pool, line.idle))
  expect lines.map(line => line.pool) == @pools().filter(pool => (amounts.get(pool) else 0) > 0)
  for at, pool in @pools() { expect is_rounded(amounts.get(pool) else 0, exact[at]) }
}

fn Model.expect_pools(self, actual: Bill) {
  var names = @pools()
  if @difference() != 0 { names.push_unique("default") }
  expect actual.pools.map(row => row.pool) == names.sorted()
  for row in actual.pools {
    paid = @debts_of(@teams, row.pool)
    expect is_rounded(row.total, @invoiced(@cost(row.pool), row.pool))
    expect is_rounded(row.used, sum_of(paid, debt => debt.used))
    expect is_rounded(row.unused, sum_of(paid, debt => debt.unused))
    expect is_rounded(row.idle, @idle(row.pool))
    expect is_rounded(row.shared, @invoiced(@charges(@policy.system_teams, row.pool), row.pool))
  }
}

pub fn Model.expect_amounts(self, actual: Bill) {
  shared = @invoiced(@charges(@policy.system_teams, none), none)
  var idle_left = @pools().map(pool => @idle(pool)), shared_left = shared
  for statement in actual.statements {
    own_idle = @pools().map(pool => @share(@idle(pool), statement.team, pool))
    own_shared = @share(shared, statement.team, none)
    overhead = sum_of(own_idle, part => part).plus(own_shared)
    @expect_idle(statement.idle, statement.idle_by_pool, own_idle)
    expect is_rounded(statement.shared, own_shared)
    expect is_rounded(statement.total, @charges([statement.team], none).plus(overhead))
    @expect_workloads(statement)
    for at, part in own_idle { idle_left[at] = idle_left[at].minus(part) }
    shared_left = shared_left.minus(own_shared)
  }

  @expect_idle(actual.unassigned.idle, actual.unassigned.idle_by_pool, idle_left)
  expect is_rounded(actual.unassigned.shared, shared_left)
  expect is_rounded(actual.unassigned.total, sum_of(idle_left, part => part).plus(shared_left))
  expect actual.total == (@invoice else @machines_cost())
  expect actual.machines == @invoice.map(_ => @machines_cost())
  @expect_pools(actual)
}
