// Compares the library with a model that follows the spec's words, an hour at a time, in floats.
import ./inputs { Capacity, Name, Price }
import ./policies { Weight }
import ./samples { hour, machine, record }

// The generated cluster is small, so that workloads often meet and machines are often
// overcommitted.
type Host = a | b
type Team = data | system | web
type App = api | jobs
type Hour = Int where 0 <= it <= 5
type Amount = Int where 0 <= it <= 6
type MachineSize = Int where 1 <= it <= 8

data Period {
  host: Host,
  start: Hour,
  hours: Hour,
  cores: MachineSize,
  gib: MachineSize,
  price: u8,
}

data Job {
  team: Team,
  app: App,
  host: Host,
  start: Hour,
  hours: Hour,
  cores: (Amount, Amount),
  gib: (Amount, Amount),
}

data Choices { by_percent: Bool, idle: Spread, shared: Spread, weights: (Amount, Amount) }

fn Period.machine(self) -> Machine {
  Machine {
    ..machine(@host.name, @start, @start + @hours, Price.units(Int(@price) * 7_654_321)),
    millicores: Capacity(@cores * 1000),
    mib: Capacity(@gib * 1024),
  }
}

fn Job.record(self) -> Record {
  Record {
    ..record(@team.name, @start, @start + @hours, @cores, @gib),
    workload: @app.name,
    machine: @host.name,
  }
}

fn Choices.policy(self) -> Policy {
  var weights = Map<Name, Weight>()
  weights["web"] = Weight(@weights.0)
  weights["data"] = Weight(@weights.1)
  Policy {
    price_split: if @by_percent { :processor_percent(62.5) } else { :gib_per_core(7.5) },
    system_teams: ["system"],
    idle: @idle,
    shared: @shared,
    weights,
  }
}

fn hours_of(start: Moment, end: Moment) -> List<Moment> {
  List.filled_by(10, hour).filter(time => start <= time < end)
}

fn priced_at(machines: [Machine], name: Str, time: Moment) -> List<Machine> {
  machines.filter(each => each.name == name and each.start <= time < each.end)
}

fn running_at(records: [Record], name: Str, time: Moment) -> List<Record> {
  records.filter(each => each.machine == name and each.start <= time < each.end)
}

fn can_add_machine(machines: [Machine], next: Machine) -> Bool {
  hours_of(next.start, next.end).all(time => priced_at(machines, next.name, time).is_empty())
}

fn can_add_record(machines: [Machine], records: [Record], next: Record) -> Bool {
  own = records.filter(each => each.team == next.team and each.workload == next.workload)
  machines.any(each => each.name == next.machine) and hours_of(next.start, next.end).all(time => {
    priced_at(machines, next.machine, time).size == 1
      and running_at(own, next.machine, time).is_empty()
  })
}

// Builds a valid cluster, and expects the library to refuse each row that had to be left out.
fn cluster(periods: [Period], jobs: [Job]) -> (List<Machine>, List<Record>) {
  var machines = List<Machine>(), records = List<Record>()
  for next in periods.map(period => period.machine()) {
    if can_add_machine(machines, next) {
      machines.push(next)
    } else {
      expect bill(machines + [next], []) fails :priced_twice(_)
    }
  }

  for next in jobs.map(job => job.record()) {
    if can_add_record(machines, records, next) {
      records.push(next)
    } else if can_add_record(machines, [], next) {
      expect bill(machines, records + [next]) fails :recorded_twice(_)
    } else if machines.any(each => each.name == next.machine) {
      expect bill(machines, [next]) fails :unpriced_time(_)
    } else {
      expect bill(machines, records + [next]) fails :unknown_machine(_)
    }
  }

  (machines, records)
}

// Returns the capacity, the reservation and the use of resource 0, processor, or 1, memory.
fn measures(host: Machine, job: Record, resource: Int) -> (F64, F64, F64) {
  if resource == 0 {
    (F64(host.millicores), F64(job.millicores_reserved), F64(job.millicores_used))
  } else {
    (F64(host.mib), F64(job.mib_reserved), F64(job.mib_used))
  }
}

data Model { machines: List<Machine>, records: List<Record>, choices: Choices }

// Returns what these records are charged for a resource: the used part, and the unused part.
fn Model.charge(self, jobs: [Record], resource: Int) -> (F64, F64) {
  var used_cost = 0.0, unused_cost = 0.0
  for job in jobs {
    for time in hours_of(job.start, job.end) {
      host = priced_at(@machines, job.machine, time)[0]
      cores = F64(host.millicores) / 1000
      share = if @choices.by_percent {
        0.625
      } else {
        cores * 7.5 / (cores * 7.5 + F64(host.mib) / 1024)
      }

      price = F64(host.hourly_price) * if resource == 0 { share } else { 1 - share }
      load = running_at(@records, job.machine, time).sum(other => {
        max(measures(host, other, resource).1, measures(host, other, resource).2)
      })

      (capacity, reserved, used) = measures(host, job, resource)
      scale = if load > capacity { capacity / load } else { 1.0 }
      used_cost += price * used / capacity * scale
      if reserved > used { unused_cost += price * (reserved - used) / capacity * scale }
    }
  }

  (used_cost, unused_cost)
}

fn Model.team_charges(self, team: Str) -> F64 {
  jobs = @records.filter(job => job.team == team)
  [0, 1].sum(resource => @charge(jobs, resource).0 + @charge(jobs, resource).1)
}

// Returns the part of a cost that the team pays.
fn Model.share(self, spread: Spread, team: Str) -> F64 {
  (web, data) = match spread {
    :unassigned => (0.0, 0.0)
    :evenly => (1.0, 1.0)
    :by_charges => (@team_charges("web"), @team_charges("data"))
    :by_weights => (F64(@choices.weights.0), F64(@choices.weights.1))
  }

  own = if team == "web" { web } else { data }
  if own == 0 { 0.0 } else { own / (web + data) }
}

fn is_rounded(amount: Money, exact: F64) -> Bool {
  if exact == 0 { amount == 0 } else { amount >= 0 and (F64(amount) - exact).abs() < 0.01 }
}

fn Model.expect_workloads(self, statement: Statement) {
  own = @records.filter(job => job.team == statement.team)
  expect statement.workloads.map(each => each.name)
    == Set.of(own.map(job => job.workload)).keys().sorted()
  expect is_rounded(statement.used, @charge(own, 0).0 + @charge(own, 1).0)
  expect is_rounded(statement.unused, @charge(own, 0).1 + @charge(own, 1).1)
  for workload in statement.workloads {
    jobs = own.filter(job => job.workload == workload.name)
    expect is_rounded(workload.used.processor, @charge(jobs, 0).0)
    expect is_rounded(workload.unused.processor, @charge(jobs, 0).1)
    expect is_rounded(workload.used.memory, @charge(jobs, 1).0)
    expect is_rounded(workload.unused.memory, @charge(jobs, 1).1)
  }
}

test "every amount is the model's, rounded" (
  periods: [Period; 5],
  jobs: [Job; 16],
  choices: Choices,
) {
  (machines, records) = cluster(periods, jobs)
  model = Model { machines, records, choices }
  total = machines.sum(each => F64(each.hourly_price) * F64(hours_of(each.start, each.end).size))
  shared = model.team_charges("system")
  idle = total - shared - model.team_charges("web") - model.team_charges("data")

  actual = bill(machines, records, choices.policy())
  expect is_rounded(actual.total, total)
  expect actual.statements.map(statement => statement.team) == ["data", "web"]
  for statement in actual.statements {
    own_idle = idle * model.share(choices.idle, statement.team)
    own_shared = shared * model.share(choices.shared, statement.team)
    expect is_rounded(statement.idle, own_idle) and is_rounded(statement.shared, own_shared)
    expect is_rounded(statement.total, model.team_charges(statement.team) + own_idle + own_shared)
    model.expect_workloads(statement)
  }
}

test "the order of the input, and how finely it's sampled, change nothing" (
  periods: [Period; 5],
  jobs: [Job; 16],
  choices: Choices,
) {
  (machines, records) = cluster(periods, jobs)
  hourly = records.flat_map(job => {
    hours_of(job.start, job.end).map(time => Record { ..job, start: time, end: time + 1h })
      + [Record { ..job, end: job.start }]  // This keeps a workload that ran for no time.
  })

  expect bill(machines.reversed(), hourly.reversed(), choices.policy())
    == bill(machines, records, choices.policy())
}

test "any sizes, prices and times are billed or refused, with no panic" (
  host: Machine,
  jobs: List<Record>,
  policy: Policy,
) {
  records = jobs.map(job => Record { ..job, machine: host.name, start: host.start, end: host.end })
  _ = bill([host], records, policy) catch _ { return }
}

test "an empty cluster has an empty bill" {
  expect bill([], []).total == 0 and bill([], []).statements.is_empty()
}

test "the largest bill is divided on the smallest machine and on the largest" {
  most: Capacity = 1_000_000_000
  size: Capacity = each(Capacity.units(1), most)
  host = Machine { ..machine("a", 0, 10, 1_000_000_000_000), millicores: size, mib: size }
  records = ["data", "web"].map(team => {
    Record { ..record(team, 0, 5), millicores_reserved: most, mib_used: most }
  })

  expect bill([host], records).statements.map(statement => statement.total)
    == [5_000_000_000_000, 5_000_000_000_000]
}

test "time is charged to the millisecond" {
  brief = Record { ..record("web", 0, 0, cores: (4, 4), gib: (16, 16)), end: hour(0) + 2900us }
  expect bill([machine("a", 0, 1, 3_600_000)], [brief]).statements[0].used == 2
}

test "by default, a core costs as much as 7.5 GiB" {
  job = record("web", 0, 1, cores: (1, 1), gib: (1, 1))
  used = bill([machine("a", 0, 1, 46)], [job]).statements[0].workloads[0].used
  expect used.processor == 7.50 and used.memory == 1
}

test "a workload that fills a machine pays for all of it, whatever its size, price and age" {
  size: Capacity = each(1_000_000_000, 999_999_999.999, 3, 0.001)
  hours = each(17_544, 150_000_000)  // These are two years, and 17,000.
  price: Price = each(1, 0.07)
  host = Machine { ..machine("a", 0, hours, price), millicores: size, mib: size }
  job = Record {
    ..record("web", 0, hours),
    millicores_reserved: size,
    millicores_used: size,
    mib_reserved: size,
    mib_used: size,
  }

  actual = bill([host], [job], Policy { idle: :unassigned })
  expect actual.statements[0].used.units == price.units * hours / 10_000
  expect actual.unassigned.total == 0
}

test "a machine that's overcommitted a thousand times has no idle cost" {
  most: Capacity = 1_000_000_000
  host = Machine { ..machine("a", 0, 100_000_000, 0.000003), millicores: most, mib: most }
  jobs = List.filled_by(1000, at => {
    Record { ..record("team {at}", 0, 100_000_000), millicores_reserved: most, mib_used: most }
  })

  actual = bill([host], jobs, Policy { idle: :unassigned })
  expect actual.statements.all(statement => statement.total == 0.30)
  expect actual.unassigned.total == 0
}
