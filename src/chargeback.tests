// Compares the library with a model that follows the spec's words, a tick at a time, in exact
// fractions.
import ./fractions { Fraction, sum_of }
import ./inputs { Capacity, Name, Price, Quantity }
import ./policies { Weight, Weights }
import ./samples { hour, machine, record }

// The generated cluster is small, so that workloads often meet and machines are often
// overcommitted.
type Host = a | b
type NodePool = default | gpu | spot
type Team = data | logging | system | web
type App = api | jobs
type Ticks = Int where 0 <= it <= 5
type Amount = Int where 0 <= it <= 6
type MachineSize = Int where 1 <= it <= 8

data Period {
  host: Host,
  pool: NodePool?,
  start: Ticks,
  ticks: Ticks,
  processor: MachineSize,
  memory: MachineSize,
  price: u8,
}

data Job {
  team: Team,
  app: App,
  host: Host,
  start: Ticks,
  ticks: Ticks,
  processor: (Amount, Amount),
  memory: (Amount, Amount),
}

// A Scale stretches those small numbers, as far as the limits of time, size and price.
data Scale { tick: Tick, machines: Steps, jobs: Steps, prices: Prices }

// Each resource has its own, so that one can be a minute part of a machine's price.
data Steps { processor: Step, memory: Step }

// `dearest` is the step of price that can come close to the largest bill.
table Tick    | ms: Int            | dearest: Price {
  hour        | 3_600_000          | 1_900_000_000.000001
  millisecond | 1                  | 30_000_000_000.000001
  millennium  | 31_557_600_000_000 | 220.000001
}

table Step | millicores: Quantity | mib: Quantity {
  ordinary | 1000                 | 1024
  smallest | 0.001                | 0.001
  largest  | 125_000_000          | 124_999_999.999
}

type Prices = ordinary | cheapest | dearest

fn Scale.time(self, ticks: Int) -> Moment { Moment.from_ms((ticks - 3) * @tick.ms) }

// Returns the start of each tick from `start` until `end`.
fn Scale.ticks(self, start: Moment, end: Moment) -> List<Moment> {
  List.filled_by(10, at => @time(at)).filter(time => start <= time < end)
}

fn Scale.machine(self, period: Period) -> Machine {
  price_step: Price = match @prices {
    :ordinary => 7.654321
    :cheapest => 0.000001
    :dearest => @tick.dearest
  }

  Machine {
    name: period.host.name,
    start: @time(period.start),
    end: @time(period.start + period.ticks),
    millicores: Capacity.units(period.processor * @machines.processor.millicores.units),
    mib: Capacity.units(period.memory * @machines.memory.mib.units),
    hourly_price: Price.units(Int(period.price) * price_step.units),
    pool: period.pool.map(pool => Name(pool.name)),
  }
}

fn Scale.record(self, job: Job) -> Record {
  Record {
    team: job.team.name,
    workload: job.app.name,
    machine: job.host.name,
    start: @time(job.start),
    end: @time(job.start + job.ticks),
    millicores_reserved: Quantity.units(job.processor.0 * @jobs.processor.millicores.units),
    millicores_used: Quantity.units(job.processor.1 * @jobs.processor.millicores.units),
    mib_reserved: Quantity.units(job.memory.0 * @jobs.memory.mib.units),
    mib_used: Quantity.units(job.memory.1 * @jobs.memory.mib.units),
  }
}

table Split      | value: PriceSplit {
  usual          | :gib_per_core(7.5)
  cheap_cores    | :gib_per_core(0.001)
  dearest_cores  | :gib_per_core(9_223_372_036_854_775.807)
  five_eighths   | :processor_percent(62.5)
  about_a_third  | :processor_percent(33.33)
  only_processor | :processor_percent(100)
}

// The weights are web's and data's.
data Choices {
  split: Split,
  idle: Spread,
  shared: Spread,
  weights: (Amount, Amount)?,
  pools: [PoolChoices?; 3],
}

// The weights are web's and lab's, which runs nothing.
data PoolChoices { split: Split?, idle: Spread?, weights: (Amount?, Amount?)? }

fn PoolChoices.policy(self) -> PoolPolicy {
  var policy = PoolPolicy { price_split: @split.map(split => split.value), idle: @idle }
  if @weights is some((web, lab)) {
    var weights = Map<Name, Weight>()
    if web is some(amount) { weights["web"] = Weight.units(amount * 77) }
    if lab is some(amount) { weights["lab"] = Weight.units(amount * 77) }
    policy.weights = weights
  }

  policy
}

fn pool_of(host: Machine) -> Name { host.pool else "default" }

fn Choices.policy(self, machines: [Machine]) -> Policy {
  var pools = Map<Name, PoolPolicy>()
  for pool in NodePool.all {
    if @pools[Int(pool)] is some(own) and machines.any(host => pool_of(host) == pool.name) {
      pools[pool.name] = own.policy()
    }
  }

  needs_weights = @shared == :by_weights or machines.any(host => {
    own = pools.get(pool_of(host)) else PoolPolicy {}
    (own.idle else @idle) == :by_weights and own.weights is none
  })

  var weights = Map<Name, Weight>()
  if needs_weights { weights["lab"] = 0 }
  if @weights is not none or needs_weights {
    (web, data) = @weights else (1, 2)
    weights["web"] = Weight.units(web * 333)
    weights["data"] = Weight.units(data * 333)
  }

  Policy {
    price_split: @split.value,
    system_teams: ["system", "logging"],
    idle: @idle,
    shared: @shared,
    weights,
    pools,
  }
}

fn priced_at(machines: [Machine], name: Str, time: Moment) -> List<Machine> {
  machines.filter(each => each.name == name and each.start <= time < each.end)
}

fn running_at(records: [Record], name: Str, time: Moment) -> List<Record> {
  records.filter(each => each.machine == name and each.start <= time < each.end)
}

fn can_add_machine(scale: Scale, machines: [Machine], next: Machine) -> Bool {
  scale.ticks(next.start, next.end).all(time => priced_at(machines, next.name, time).is_empty())
}

fn can_add_record(scale: Scale, machines: [Machine], records: [Record], next: Record) -> Bool {
  own = records.filter(each => each.team == next.team and each.workload == next.workload)
  rows = machines.filter(each => each.name == next.machine)
  (next.start < next.end or rows.any(row => row.start <= next.start <= row.end))
    and scale.ticks(next.start, next.end).all(time => {
      priced_at(machines, next.machine, time).size == 1
        and running_at(own, next.machine, time).is_empty()
    })
}

// Builds a valid cluster, and expects the library to refuse each row that had to be left out.
fn cluster(scale: Scale, periods: [Period], jobs: [Job]) -> (List<Machine>, List<Record>) {
  var machines = List<Machine>(), records = List<Record>()
  for next in periods.map(period => scale.machine(period)) {
    if can_add_machine(scale, machines, next) {
      machines.push(next)
    } else {
      expect bill(machines + [next], []) fails :priced_twice(_)
    }
  }

  for next in jobs.map(job => scale.record(job)) {
    if can_add_record(scale, machines, records, next) {
      records.push(next)
    } else if can_add_record(scale, machines, [], next) {
      expect bill(machines, records + [next]) fails :recorded_twice(_)
    } else if machines.any(each => each.name == next.machine) {
      expect bill(machines, [next]) fails :unpriced_time(_)
    } else {
      expect bill(machines, records + [next]) fails :unknown_machine(_)
    }
  }

  (machines, records)
}

// Returns the capacity, the reservation and the use of resource 0, processor, or 1, memory.
fn measures(host: Machine, job: Record, resource: Int) -> (Int, Int, Int) {
  if resource == 0 {
    (host.millicores.units, job.millicores_reserved.units, job.millicores_used.units)
  } else {
    (host.mib.units, job.mib_reserved.units, job.mib_used.units)
  }
}

fn cost_for(host: Machine, ms: Int) -> Fraction {
  Fraction(host.hourly_price.units, 1_000_000).times(Fraction(ms, 3_600_000))
}

fn resource_share(split: PriceSplit, host: Machine, resource: Int) -> Fraction {
  processor = match split {
    :processor_percent(percent) => Fraction(percent.units, 100 * 100)
    :gib_per_core(gib) => {
      cores_as_gib = Fraction(host.millicores.units, 1000 * 1000).times(Fraction(gib.units, 1000))
      cores_as_gib.over(cores_as_gib.plus(Fraction(host.mib.units, 1000 * 1024)))
    }
  }

  if resource == 0 { processor } else { Fraction(1).minus(processor) }
}

// What one record owes for one resource in one tick.
data Debt {
  pool: Name,
  team: Name,
  workload: Name,
  resource: Int,
  used: Fraction,
  unused: Fraction,
}

data Model {
  machines: List<Machine>,
  debts: List<Debt>,
  teams: List<Name>,
  policy: Policy,
  invoice: Invoice? = none,
}

fn Model.new(scale: Scale, machines: [Machine], records: [Record], policy: Policy) -> Model {
  var debts = List<Debt>()
  for job in records {
    for time in scale.ticks(job.start, job.end) {
      host = priced_at(machines, job.machine, time)[0]
      split = policy.pools.get(pool_of(host))?.price_split else policy.price_split
      for resource in 0..2 {
        price = cost_for(host, scale.tick.ms).times(resource_share(split, host, resource))
        load = running_at(records, job.machine, time).sum(other => {
          max(measures(host, other, resource).1, measures(host, other, resource).2)
        })

        (capacity, reserved, used) = measures(host, job, resource)
        scaled = if load > capacity { price.times(Fraction(capacity, load)) } else { price }
        debts.push(Debt {
          pool: pool_of(host),
          team: job.team,
          workload: job.workload,
          resource,
          used: scaled.times(Fraction(used, capacity)),
          unused: scaled.times(Fraction(max(reserved - used, 0), capacity)),
        })
      }
    }
  }

  weighted = policy.weights.keys()
    + policy.pools.values().flat_map(own => (own.weights else Weights()).keys())
  named = Set.of(records.map(job => job.team) + weighted).keys().sorted()
  Model { machines, debts, teams: named.filter(team => not policy.system_teams.has(team)), policy }
}

// In these, a pool of none stands for the whole cluster.
fn Model.cost(self, pool: Name?) -> Fraction {
  hosts = @machines.filter(host => pool is none or pool == pool_of(host))
  sum_of(hosts, host => cost_for(host, host.end.ms() - host.start.ms()))
}

fn Model.debts_of(self, teams: [Name], pool: Name?) -> List<Debt> {
  @debts.filter(debt => teams.has(debt.team) and (pool is none or pool == debt.pool))
}

fn Model.charges(self, teams: [Name], pool: Name?) -> Fraction {
  sum_of(@debts_of(teams, pool), debt => debt.used.plus(debt.unused))
}

// Returns the team's weight for a pool's idle cost, or for the cluster's shared services.
fn Model.weight(self, team: Name, pool: Name?) -> Fraction {
  own = if pool is some(name) { @policy.pools.get(name) else PoolPolicy {} } else { PoolPolicy {} }
  spread = if pool is none { @policy.shared } else { own.idle else @policy.idle }
  match spread {
    :unassigned => Fraction(0)
    :evenly => {
      counts = pool is none or pool == "default" or not @debts_of([team], pool).is_empty()
      Fraction(if counts { 1 } else { 0 })
    }
    :by_charges => @charges([team], pool)
    :by_weights => {
      weight = if own.weights is some(weights) {
        weights.get(team) else 0
      } else {
        @policy.weights[team]
      }

      Fraction(weight.units, 1000)
    }
  }
}

// Returns the part of a cost that the team pays.
fn Model.share(self, cost: Fraction, team: Name, pool: Name?) -> Fraction {
  own = @weight(team, pool)
  if own.is_zero() { return own }
  cost.times(own).over(sum_of(@teams, other => @weight(other, pool)))
}

fn Model.pools(self) -> List<Name> { Set.of(@machines.map(pool_of)).keys().sorted() }

fn Model.idle(self, pool: Name) -> Fraction {
  @cost(pool).minus(@charges(@teams + @policy.system_teams, pool))
}

fn whole_cents(exact: Fraction) -> Money { Money.units(exact.times(Fraction(100)).floor()) }

fn Model.machines_cost(self) -> Money { whole_cents(@cost(none).plus(Fraction(1, 200))) }

fn Model.difference(self) -> Money {
  if @invoice is some(amount) { amount - @machines_cost() } else { 0 }
}

// Any less would take default's shared cost more than a trillionth of a cent below 0.
fn Model.lowest_invoice(self) -> Money {
  shared = @charges(@policy.system_teams, "default")
  @machines_cost() - whole_cents(shared.plus(Fraction(1, 100_000_000_000_000)))
}

// Adds the difference to a cost, if that's the whole cluster's or default's.
fn Model.invoiced(self, cost: Fraction, pool: Name?) -> Fraction {
  if pool is some(name) and name != "default" { return cost }

  size = Fraction(@difference().abs().units, 100)
  if @difference() >= 0 { return cost.plus(size) }

  shared = @charges(@policy.system_teams, "default")
  cost.minus(if shared.is_below(size) { shared } else { size })
}

fn is_rounded(amount: Money, exact: Fraction) -> Bool {
  amount >= 0
    and exact.is_below(Fraction(amount.units + 1, 100))
    and Fraction(amount.units, 100).is_below(exact.plus(Fraction(1, 100)))
}

fn Model.expect_workloads(self, statement: Statement) {
  own = @debts.filter(debt => debt.team == statement.team)
  expect is_rounded(statement.used, sum_of(own, debt => debt.used))
  expect is_rounded(statement.unused, sum_of(own, debt => debt.unused))
  for workload in statement.workloads {
    processor = own.filter(debt => debt.workload == workload.name and debt.resource == 0)
    memory = own.filter(debt => debt.workload == workload.name and debt.resource == 1)
    expect is_rounded(workload.used.processor, sum_of(processor, debt => debt.used))
    expect is_rounded(workload.unused.processor, sum_of(processor, debt => debt.unused))
    expect is_rounded(workload.used.memory, sum_of(memory, debt => debt.used))
    expect is_rounded(workload.unused.memory, sum_of(memory, debt => debt.unused))
  }
}

// `exact` has an amount for each pool.
fn Model.expect_idle(self, idle: Money, lines: [bills.PoolIdle], exact: [Fraction]) {
  expect is_rounded(idle, sum_of(exact, part => part)) and lines.sum(line => line.idle) == idle
  amounts = Map.of(lines, line => (line.pool, line.idle))
  expect lines.map(line => line.pool) == @pools().filter(pool => (amounts.get(pool) else 0) > 0)
  for at, pool in @pools() { expect is_rounded(amounts.get(pool) else 0, exact[at]) }
}

fn Model.expect_pools(self, actual: Bill) {
  var names = @pools()
  if @difference() != 0 { names.push_unique("default") }
  expect actual.pools.map(row => row.pool) == names.sorted()
  for row in actual.pools {
    paid = @debts_of(@teams, row.pool)
    expect is_rounded(row.total, @invoiced(@cost(row.pool), row.pool))
    expect is_rounded(row.used, sum_of(paid, debt => debt.used))
    expect is_rounded(row.unused, sum_of(paid, debt => debt.unused))
    expect is_rounded(row.idle, @idle(row.pool))
    expect is_rounded(row.shared, @invoiced(@charges(@policy.system_teams, row.pool), row.pool))
  }
}

fn Model.expect_amounts(self, actual: Bill) {
  shared = @invoiced(@charges(@policy.system_teams, none), none)
  var idle_left = @pools().map(pool => @idle(pool)), shared_left = shared
  for statement in actual.statements {
    own_idle = @pools().map(pool => @share(@idle(pool), statement.team, pool))
    own_shared = @share(shared, statement.team, none)
    overhead = sum_of(own_idle, part => part).plus(own_shared)
    @expect_idle(statement.idle, statement.idle_by_pool, own_idle)
    expect is_rounded(statement.shared, own_shared)
    expect is_rounded(statement.total, @charges([statement.team], none).plus(overhead))
    @expect_workloads(statement)
    for at, part in own_idle { idle_left[at] = idle_left[at].minus(part) }
    shared_left = shared_left.minus(own_shared)
  }

  @expect_idle(actual.unassigned.idle, actual.unassigned.idle_by_pool, idle_left)
  expect is_rounded(actual.unassigned.shared, shared_left)
  expect is_rounded(actual.unassigned.total, sum_of(idle_left, part => part).plus(shared_left))
  expect actual.total == (@invoice else @machines_cost())
  expect actual.machines == @invoice.map(_ => @machines_cost())
  @expect_pools(actual)
}

test "every amount is less than a cent from the model's" (
  scale: Scale,
  periods: [Period; 5],
  jobs: [Job; 16],
  choices: Choices,
) {
  (machines, records) = cluster(scale, periods, jobs)
  model = Model(scale, machines, records, choices.policy(machines))
  actual = bill(machines, records, choices.policy(machines))
  expect actual.statements.map(statement => statement.team) == model.teams
  for statement in actual.statements {
    own = records.filter(job => job.team == statement.team)
    expect statement.workloads.map(each => each.name)
      == Set.of(own.map(job => job.workload)).keys().sorted()
  }

  model.expect_amounts(actual)
}

test "an idle cost that dwarfs the teams' charges is spread as precisely" (
  drawn: Scale,
  periods: [Period; 5],
  jobs: [Job; 16],
  choices: Choices,
  is_near_largest_bill: Bool,
) {
  // The dearest machines would leave no room in the bill for the spare one.
  scale = Scale { ..drawn, prices: if drawn.prices == :dearest { :ordinary } else { drawn.prices } }
  (busy, records) = cluster(scale, periods, jobs)
  spare_price: Price = if is_near_largest_bill { 90_000 } else { busy[0].hourly_price }
  machines = busy + [machine("spare", 0, 100_000_000, spare_price, busy[0].pool)]
  policy = Policy { ..choices.policy(machines), idle: :by_charges }
  Model(scale, machines, records, policy).expect_amounts(bill(machines, records, policy))
}

// An invoice is drawn a few cents from one of these.
type Landmark = lowest | halfway_down | machines_cost | largest | other(Invoice)
type Nudge = Int where -2 <= it <= 2

fn Model.invoice_near(self, landmark: Landmark, cents: Nudge) -> Invoice {
  amount: Money = match landmark {
    :lowest => @lowest_invoice()
    :halfway_down => (@lowest_invoice() + @machines_cost()).div(2, :down)
    :machines_cost => @machines_cost()
    :largest => money.max_bill
    :other(invoice) => invoice
  }

  Invoice((amount + Money.units(cents)).clamp(0, money.max_bill))
}

test "an invoice is billed as in the model, and is refused only if it's too low" (
  scale: Scale,
  periods: [Period; 5],
  jobs: [Job; 16],
  choices: Choices,
  landmark: Landmark,
  cents: Nudge,
) {
  (machines, records) = cluster(scale, periods, jobs)
  policy = choices.policy(machines)
  model = Model(scale, machines, records, policy)
  invoice = model.invoice_near(landmark, cents)
  actual = bill(machines, records, policy, :given(invoice)) catch problem {
    expect problem == :invoice_too_low(model.lowest_invoice(), model.machines_cost())
    expect invoice < model.lowest_invoice()
    return
  }

  expect invoice >= model.lowest_invoice()
  Model { ..model, invoice }.expect_amounts(actual)
  expect bill(machines.reversed(), records.reversed(), policy, :given(invoice)) == actual
}

test "an invoice equal to the machines' cost changes nobody's amounts" (
  scale: Scale,
  periods: [Period; 5],
  jobs: [Job; 16],
  choices: Choices,
) {
  (machines, records) = cluster(scale, periods, jobs)
  policy = choices.policy(machines)
  plain = bill(machines, records, policy)
  expect bill(machines, records, policy, :given(Invoice(plain.total)))
    == Bill { ..plain, machines: plain.total }
}

fn reversed(weights: Weights) -> Weights {
  Map.of(weights.entry_list().reversed(), entry => (entry.key, entry.value))
}

test "the order of the input, and how finely it's sampled, change nothing" (
  scale: Scale,
  periods: [Period; 5],
  jobs: [Job; 16],
  choices: Choices,
) {
  (machines, records) = cluster(scale, periods, jobs)
  sampled = records.flat_map(job => {
    scale.ticks(job.start, job.end).map(time => {
      Record { ..job, start: time, end: time + Duration.from_ms(scale.tick.ms) }
    }) + [Record { ..job, end: job.start }]  // This keeps a workload that ran for no time.
  })

  policy = choices.policy(machines)
  reordered = Policy {
    ..policy,
    system_teams: policy.system_teams.reversed(),
    weights: reversed(policy.weights),
    pools: Map.of(policy.pools.entry_list().reversed(), entry => {
      (entry.key, PoolPolicy { ..entry.value, weights: entry.value.weights.map(reversed) })
    }),
  }

  expect bill(machines.reversed(), sampled.reversed(), reordered) == bill(machines, records, policy)
}

test "any sizes, prices and times are billed or refused, with no panic" (
  host: Machine,
  jobs: List<Record>,
  policy: Policy,
  invoice: Invoice,
) {
  records = jobs.map(job => Record { ..job, machine: host.name, start: host.start, end: host.end })
  _ = bill([host], records, policy) catch _ { return }
  _ = bill([host], records, policy, :given(invoice)) catch _ { return }
}

test "an empty cluster has an empty bill" {
  expect bill([], []).total == 0 and bill([], []).statements.is_empty()
}

test "the largest bill is divided on the smallest machine and on the largest" {
  most: Capacity = 1_000_000_000
  size: Capacity = each(Capacity.units(1), most)
  host = Machine { ..machine("a", 0, 10, 1_000_000_000_000), millicores: size, mib: size }
  records = ["data", "web"].map(team => {
    Record { ..record(team, 0, 5), millicores_reserved: most, mib_used: most }
  })

  expect bill([host], records).statements.map(statement => statement.total)
    == [5_000_000_000_000, 5_000_000_000_000]
}

test "time is charged to the millisecond" {
  brief = Record { ..record("web", 0, 0, cores: (4, 4), gib: (16, 16)), end: hour(0) + 2900us }
  expect bill([machine("a", 0, 1, 3_600_000)], [brief]).statements[0].used == 2
}

// Times go in steps of 0.4 ms, from 2 ms before 1970.
type FineSteps = Int where 0 <= it <= 12

fn fine_time(steps: Int) -> Moment { Moment.from_ms(-2) + 400us * steps }
fn whole_ms(steps: Int) -> Int { steps * 400 / 1000 }

test "a record that lasts no time has to be within a row of its machine, to the millisecond" (
  edges: [FineSteps; 4],
) {
  times = edges.sorted()
  rows = [(times[2], times[3]), (times[0], times[1])]
  machines = [machine("b", -1, 1, 1)] + rows.map(row => {
    Machine { ..machine("a", 0, 0, 1), start: fine_time(row.0), end: fine_time(row.1) }
  })

  for start in 0..=14 {
    for end in [start, start + 1].filter(steps => whole_ms(steps) == whole_ms(start)) {
      instant = Record { ..record("web", 0, 0), start: fine_time(start), end: fine_time(end) }
      if rows.any(row => whole_ms(row.0) <= whole_ms(start) <= whole_ms(row.1)) {
        expect bill(machines, [instant]).statements.map(statement => statement.team) == ["web"]
      } else {
        expect bill(machines, [instant]) fails :unpriced_time(_)
      }
    }
  }
}

test "by default, a core costs as much as 7.5 GiB" {
  job = record("web", 0, 1, cores: (1, 1), gib: (1, 1))
  used = bill([machine("a", 0, 1, 46)], [job]).statements[0].workloads[0].used
  expect used.processor == 7.50 and used.memory == 1
}

test "a workload that fills a machine pays for all of it, whatever its size, price and age" {
  size: Capacity = each(1_000_000_000, 999_999_999.999, 3, 0.001)
  hours = each(17_544, 150_000_000)  // These are two years, and 17,000.
  price: Price = each(1, 0.07)
  host = Machine { ..machine("a", 0, hours, price), millicores: size, mib: size }
  job = Record {
    ..record("web", 0, hours),
    millicores_reserved: size,
    millicores_used: size,
    mib_reserved: size,
    mib_used: size,
  }

  actual = bill([host], [job], Policy { idle: :unassigned })
  expect actual.statements[0].used.units == price.units * hours / 10_000
  expect actual.unassigned.total == 0
}

test "a machine that's overcommitted a thousand times has no idle cost" {
  most: Capacity = 1_000_000_000
  host = Machine { ..machine("a", 0, 100_000_000, 0.000003), millicores: most, mib: most }
  jobs = List.filled_by(1000, at => {
    Record { ..record("team {at}", 0, 100_000_000), millicores_reserved: most, mib_used: most }
  })

  actual = bill([host], jobs, Policy { idle: :unassigned })
  expect actual.statements.all(statement => statement.total == 0.30)
  expect actual.unassigned.total == 0
}

test "idle cost follows charges exactly, even if they're a minute part of a cent" {
  most: Capacity = 1_000_000_000
  host = Machine { ..machine("a", 0, 1_000_000, each(1, 0.000001)), millicores: most, mib: most }
  (processor, memory) = each((1, 0), (0, 1))
  jobs = [("a", 1), ("b", 3)].map(((team, steps)) => {
    Record {
      ..record(team, 0, 0),
      end: hour(0) + 1ms,
      millicores_used: Quantity.units(steps * processor),
      mib_used: Quantity.units(steps * memory),
    }
  })

  actual = bill([host], jobs)
  expect actual.statements.map(statement => statement.idle * 4) == [actual.total, actual.total * 3]
}

// The processor is less than a hundred-billionth of this machine's price.
fn lopsided_machine() -> Machine {
  Machine { ..machine("a", 0, 10, 0.000001), millicores: 0.001, mib: 1_000_000_000 }
}

test "idle cost follows the price split exactly, however little one resource is worth" {
  machines = [lopsided_machine(), machine("spare", 0, 10, 100)]
  data = Record { ..record("data", 0, 10), mib_used: 0.008 }
  web = Record { ..record("web", 0, 10), millicores_used: 0.001 }  // That's worth 0.00768 MiB.
  expect bill(machines, [data, web]).statements.map(each => each.idle) == [510.20, 489.80]
}

test "the only team that's charged anything pays all of the idle cost" {
  machines = [lopsided_machine(), machine("spare", 0, 10, 100)]
  web = Record { ..record("web", 0, 10), millicores_used: 0.001 }
  actual = bill(machines, [web], Policy { price_split: :gib_per_core(0.5) })
  expect actual.statements[0].idle == 1000 and actual.unassigned.total == 0
}

test "names that only look alike are different teams" {
  teams: List<Name> = ["caf\u{e9}", "cafe\u{301}", "caf\u{e9}\u{200c}", "caf\u{e9}\u{fe0f}"]
  actual = bill([machine("a", 0, 1, 1)], teams.map(team => record(team, 0, 1)))
  expect actual.statements.map(statement => statement.team) == teams.sorted()
}
