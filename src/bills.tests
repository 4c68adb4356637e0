import ./chargeback { Policy }
import ./inputs { Machine, Price, Record }
import ./testing/samples { ledger_of, machine, record }

fn bill_for(only: Machine, records: [Record]) -> Bill { Bill(ledger_of([only], records)) }

test "a statement shows the cost of reserving too much" {
  bill = bill_for(machine("a", 0, 2, 12), [record("web", 0, 2, cores: (3, 1), gib: (8, 6))])
  app = Workload {
    name: "app",
    used: ByResource { processor: 4, memory: 3 },
    unused: ByResource { processor: 8, memory: 1 },
  }

  expect bill.statements == [
    Statement {
      team: "web",
      total: 16,
      used: 7,
      unused: 9,
      idle: 0,
      shared: 0,
      workloads: [app],
      idle_by_pool: [],
    },
  ]
  idle = PoolIdle { pool: "default", idle: 8 }
  expect bill.unassigned == Remainder { total: 8, idle: 8, shared: 0, idle_by_pool: [idle] }
  expect bill.total == 24
}

test "among equal teams, the spare cent goes to the first by name" {
  records = ["c", "a", "b"].map(team => record(team, 0, 1, cores: (4, 4), gib: (16, 16)))
  bill = bill_for(machine("a", 0, 1, 1), records)
  expect bill.statements.map(each => "{each.team} {each.total}") == ["a 0.34", "b 0.33", "c 0.33"]
  expect bill.unassigned.total == 0
}

test "a tied spare cent goes to a team before the remainder, and to its first workload by name" {
  quarter = record("web", 0, 1, cores: (1, 1), gib: (4, 4))
  records = ["b", "a"].map(workload => Record { ..quarter, workload })
  bill = bill_for(machine("a", 0, 1, 0.01), records)
  expect bill.statements[0].total == 0.01 and bill.unassigned.total == 0
  expect bill.statements[0].workloads.map(each => "{each.name} {each.used.processor}")
    == ["a 0.01", "b 0.00"]
}

test "teams tie even if one pays for processor and another for memory" {
  on_memory = each("a", "b", "c")
  records = ["a", "b", "c"].map(team => {
    if team == on_memory { record(team, 0, 1, gib: (16, 16)) } else { record(team, 0, 1, (2, 1)) }
  })

  bill = bill_for(machine("a", 0, 1, 1), records)
  expect bill.statements.map(each => "{each.team} {each.total}") == ["a 0.34", "b 0.33", "c 0.33"]
}

test "they still tie after a year on 2,000 machines" {
  var machines = List<Machine>(), records = List<Record>()
  for at in 0..2000 {
    hours = if at == 0 { 8761 } else { 8760 }
    machines.push(machine("node {at}", 0, hours, 1))
    thirds = [
      record("a", 0, hours, cores: (2, 2)),
      record("b", 0, hours, cores: (2, 2)),
      record("c", 0, hours, gib: (16, 16)),
    ]
    records.append(thirds.map(job => Record { ..job, machine: "node {at}" }))
  }

  bill = Bill(ledger_of(machines, records))
  expect bill.statements.map(each => each.total) == [5_840_000.34, 5_840_000.33, 5_840_000.33]
}

test "many workloads that each cost less than a cent don't skew the headings" {
  jobs = List.filled_by(1000, at => {
    Record { ..record("ci", at, at + 1, cores: (4, 3), gib: (16, 12)), workload: "job {at}" }
  })

  statement = bill_for(machine("a", 0, 1000, 0.01), jobs).statements[0]
  expect statement.used == 7.50 and statement.unused == 2.50
}

test "pools are in order of name, and the first gets a tied spare cent" {
  machines = ["c", "a", "b"].map(name => machine(name, 0, 1, 0.333, pool: name))
  expect Bill(ledger_of(machines, [])).pools.map(each => "{each.pool} {each.total}")
    == ["a 0.34", "b 0.33", "c 0.33"]
}

test "a pool's tied spare cents go to used, unused and idle, in that order" {
  cents = each(1..4)
  quarters = [record("web", 0, 1, cores: (2, 1)), record("system", 0, 1, cores: (1, 0))]
  policy = Policy { price_split: :processor_percent(100), system_teams: ["system"] }
  pool =
    chargeback.bill([machine("a", 0, 1, Price.units(cents * 10_000))], quarters, policy).pools[0]
  expect [pool.used, pool.unused, pool.idle, pool.shared].map(part => part.units)
    == List.filled(cents, 1) + List.filled(4 - cents, 0)
}
