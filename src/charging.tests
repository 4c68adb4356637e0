import ./money
import ./testing/samples { ledger_of, machine, record }

test "a workload's charges are added up across machines, and the rest is idle" {
  on_a = record("web", 0, 1, cores: (1, 1))
  machines = [machine("a", 0, 1, 12), machine("b", 0, 1, 24), machine("spare", 0, 2, 5)]
  ledger = ledger_of(machines, [on_a, Record { ..on_a, machine: "b" }])
  expect money.round(ledger.accounts["web"].workloads["app"].processor.used) == 6
  expect money.round(ledger.unassigned.total_idle()) == 40
}

test "a record is charged in each pool for its time there" {
  machines = [
    machine("a", 0, 2, 12),
    machine("a", 2, 4, 24, pool: "gpu"),
    machine("a", 4, 6, 12, pool: "default"),
  ]
  ledger = ledger_of(machines, [record("web", 1, 6, cores: (1, 1))])
  expect ledger.pools.map((name, pool) => {
    "{name} {money.round(pool.teams["web"].total())} {money.round(pool.idle)}"
  }) == ["default 6.00 42.00", "gpu 8.00 40.00"]

  expect money.round(ledger.accounts["web"].charges()) == 14
}

test "a team ran in a pool only if it has a millisecond there" {
  machines = [machine("a", 0, 2, 12), machine("a", 2, 4, 12, pool: "gpu")]
  records = [record("before", 0, 2), record("instant", 3, 3), record("free", 3, 4)]
  ledger = ledger_of(machines, records)
  expect ledger.pools["gpu"].teams.keys() == ["free"]
  expect ledger.accounts["instant"].workloads.keys() == ["app"]
}
