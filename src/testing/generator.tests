// Turns drawn values into clusters and policies.
import ../chargeback { Machine, Policy, PoolPolicy, PriceSplit, Record, Spread, bill }
import ../inputs { Capacity, Name, Price, Quantity }
import ../policies { Weight }

// The generated cluster is small, so that workloads often meet and machines are often
// overcommitted.
pub type Host = a | b
pub type NodePool = default | gpu | spot
pub type Team = data | logging | system | web
pub type App = api | jobs
pub type Ticks = Int where 0 <= it <= 5
pub type Amount = Int where 0 <= it <= 6
pub type MachineSize = Int where 1 <= it <= 8

pub data Period {
  host: Host,
  pool: NodePool?,
  start: Ticks,
  ticks: Ticks,
  processor: MachineSize,
  memory: MachineSize,
  price: u8,
}

pub data Job {
  team: Team,
  app: App,
  host: Host,
  start: Ticks,
  ticks: Ticks,
  processor: (Amount, Amount),
  memory: (Amount, Amount),
}

// A Scale stretches those small numbers, as far as the limits of time, size and price.
pub data Scale { tick: Tick, machines: Steps, jobs: Steps, prices: Prices }

// Each resource has its own, so that one can be a minute part of a machine's price.
pub data Steps { processor: Step, memory: Step }

// `dearest` is the step of price that can come close to the largest bill.
pub table Tick | ms: Int            | dearest: Price {
  hour         | 3_600_000          | 1_900_000_000.000001
  millisecond  | 1                  | 30_000_000_000.000001
  millennium   | 31_557_600_000_000 | 220.000001
}

pub table Step | millicores: Quantity | mib: Quantity {
  ordinary     | 1000                 | 1024
  smallest     | 0.001                | 0.001
  largest      | 125_000_000          | 124_999_999.999
}

pub type Prices = ordinary | cheapest | dearest

fn Scale.time(self, ticks: Int) -> Moment { Moment.from_ms((ticks - 3) * @tick.ms) }

// Returns the start of each tick from `start` until `end`.
pub fn Scale.ticks(self, start: Moment, end: Moment) -> List<Moment> {
  List.filled_by(10, at => @time(at)).filter(time => start <= time < end)
}

fn Scale.machine(self, period: Period) -> Machine {
  price_step: Price = match @prices {
    :ordinary => 7.654321
    :cheapest => 0.000001
    :dearest => @tick.dearest
  }

  Machine {
    name: period.host.name,
    start: @time(period.start),
    end: @time(period.start + period.ticks),
    millicores: Capacity.units(period.processor * @machines.processor.millicores.units),
    mib: Capacity.units(period.memory * @machines.memory.mib.units),
    hourly_price: Price.units(Int(period.price) * price_step.units),
    pool: period.pool.map(pool => Name(pool.name)),
  }
}

fn Scale.record(self, job: Job) -> Record {
  Record {
    team: job.team.name,
    workload: job.app.name,
    machine: job.host.name,
    start: @time(job.start),
    end: @time(job.start + job.ticks),
    millicores_reserved: Quantity.units(job.processor.0 * @jobs.processor.millicores.units),
    millicores_used: Quantity.units(job.processor.1 * @jobs.processor.millicores.units),
    mib_reserved: Quantity.units(job.memory.0 * @jobs.memory.mib.units),
    mib_used: Quantity.units(job.memory.1 * @jobs.memory.mib.units),
  }
}

pub table Split  | value: PriceSplit {
  usual          | :gib_per_core(7.5)
  cheap_cores    | :gib_per_core(0.001)
  dearest_cores  | :gib_per_core(9_223_372_036_854_775.807)
  five_eighths   | :processor_percent(62.5)
  about_a_third  | :processor_percent(33.33)
  only_processor | :processor_percent(100)
}

// The weights are web's and data's.
pub data Choices {
  split: Split,
  idle: Spread,
  shared: Spread,
  weights: (Amount, Amount)?,
  pools: [PoolChoices?; 3],
}

// The weights are web's and lab's, which runs nothing.
pub data PoolChoices { split: Split?, idle: Spread?, weights: (Amount?, Amount?)? }

fn PoolChoices.policy(self) -> PoolPolicy {
  var policy = PoolPolicy { price_split: @split.map(split => split.value), idle: @idle }
  if @weights is some((web, lab)) {
    var weights = Map<Name, Weight>()
    if web is some(amount) { weights["web"] = Weight.units(amount * 77) }
    if lab is some(amount) { weights["lab"] = Weight.units(amount * 77) }
    policy.weights = weights
  }

  policy
}

pub fn pool_of(host: Machine) -> Name { host.pool else "default" }

pub fn Choices.policy(self, machines: [Machine]) -> Policy {
  var pools = Map<Name, PoolPolicy>()
  for pool in NodePool.all {
    if @pools[Int(pool)] is some(own) and machines.any(host => pool_of(host) == pool.name) {
      pools[pool.name] = own.policy()
    }
  }

  needs_weights = @shared == :by_weights or machines.any(host => {
    own = pools.get(pool_of(host)) else PoolPolicy {}
    (own.idle else @idle) == :by_weights and own.weights is none
  })

  var weights = Map<Name, Weight>()
  if needs_weights { weights["lab"] = 0 }
  if @weights is not none or needs_weights {
    (web, data) = @weights else (1, 2)
    weights["web"] = Weight.units(web * 333)
    weights["data"] = Weight.units(data * 333)
  }

  Policy {
    price_split: @split.value,
    system_teams: ["system", "logging"],
    idle: @idle,
    shared: @shared,
    weights,
    pools,
  }
}

pub fn priced_at(machines: [Machine], name: Str, time: Moment) -> List<Machine> {
  machines.filter(each => each.name == name and each.start <= time < each.end)
}

pub fn running_at(records: [Record], name: Str, time: Moment) -> List<Record> {
  records.filter(each => each.machine == name and each.start <= time < each.end)
}

fn can_add_machine(scale: Scale, machines: [Machine], next: Machine) -> Bool {
  scale.ticks(next.start, next.end).all(time => priced_at(machines, next.name, time).is_empty())
}

fn can_add_record(scale: Scale, machines: [Machine], records: [Record], next: Record) -> Bool {
  own = records.filter(each => each.team == next.team and each.workload == next.workload)
  rows = machines.filter(each => each.name == next.machine)
  (next.start < next.end or rows.any(row => row.start <= next.start <= row.end))
    and scale.ticks(next.start, next.end).all(time => {
      priced_at(machines, next.machine, time).size == 1
        and running_at(own, next.machine, time).is_empty()
    })
}

// Builds a valid cluster, and expects the library to refuse each row that had to be left out.
pub fn cluster(scale: Scale, periods: [Period], jobs: [Job]) -> (List<Machine>, List<Record>) {
  var machines = List<Machine>(), records = List<Record>()
  for next in periods.map(period => scale.machine(period)) {
    if can_add_machine(scale, machines, next) {
      machines.push(next)
    } else {
      expect bill(machines + [next], []) fails :priced_twice(_)
    }
  }

  for next in jobs.map(job => scale.record(job)) {
    if can_add_record(scale, machines, records, next) {
      records.push(next)
    } else if can_add_record(scale, machines, [], next) {
      expect bill(machines, records + [next]) fails :recorded_twice(_)
    } else if machines.any(each => each.name == next.machine) {
      expect bill(machines, [next]) fails :unpriced_time(_)
    } else {
      expect bill(machines, records + [next]) fails :unknown_machine(_)
    }
  }

  (machines, records)
}
