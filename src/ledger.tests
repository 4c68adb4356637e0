import ./samples { machine, record }

fn ledger_of(machines: [Machine], records: [Record]) -> Ledger {
  Ledger(machines, records, Policy { price_split: :gib_per_core(8) })
}

test "a workload's charges are added up across machines, and the rest is idle" {
  on_a = record("web", 0, 1, cores: (1, 1))
  machines = [machine("a", 0, 1, 12), machine("b", 0, 1, 24), machine("spare", 0, 2, 5)]
  ledger = ledger_of(machines, [on_a, Record { ..on_a, machine: "b" }])
  expect money.round(ledger.accounts["web"].workloads["app"].processor.used) == 6
  expect money.round(ledger.unassigned.total_idle()) == 40
}

test "a record on a machine that isn't listed is refused" {
  expect ledger_of([machine("b", 0, 1, 12)], [record("web", 0, 1)]) fails :unknown_machine(_)
}

test "the largest bill is accepted, and any more is refused" {
  dearest = machine("a", 0, 10, 1_000_000_000_000)
  expect money.round(ledger_of([dearest], []).unassigned.total_idle()) == money.max_bill
  expect ledger_of([dearest, machine("b", 0, 1, 0.000001)], []) fails :bill_too_large
}

test "a record is refused unless all of its time has a price" {
  (start, end) = each((0, 2), (2, 4), (3, 4), (2, 6), (6, 8), (8, 9))
  stray = record("web", start, end)
  expect ledger_of([machine("a", 1, 3, 12), machine("a", 5, 7, 12)], [stray]) fails :unpriced_time(
    _
  )
}

test "a machine can't have two prices at once" {
  expect ledger_of(
    [machine("a", 2, 4, 1), machine("a", 1, 1, 1), machine("a", 0, 3, 1)],
    [],
  ) fails :priced_twice(_)
}

test "a workload's records may touch, but not overlap" {
  periods = [machine("a", 0, 9, 12)]
  touching = [record("web", 2, 4, cores: (1, 1)), record("web", 0, 2, cores: (1, 1))]
  expect money.round(ledger_of(periods, touching).accounts["web"].charges()) == 8
  expect ledger_of(periods, [
    record("web", 2, 4),
    record("web", 1, 1),
    record("web", 0, 3),
  ]) fails :recorded_twice(_)
}

test "a record is charged in each pool for its time there" {
  machines = [
    machine("a", 0, 2, 12),
    machine("a", 2, 4, 24, pool: "gpu"),
    machine("a", 4, 6, 12, pool: "default"),
  ]
  ledger = ledger_of(machines, [record("web", 1, 6, cores: (1, 1))])
  expect ledger.pools.map((name, pool) => {
    "{name} {money.round(pool.teams["web"].total())} {money.round(pool.idle)}"
  }) == ["default 6.00 42.00", "gpu 8.00 40.00"]

  expect money.round(ledger.accounts["web"].charges()) == 14
}

test "a team ran in a pool only if it has a millisecond there" {
  machines = [machine("a", 0, 2, 12), machine("a", 2, 4, 12, pool: "gpu")]
  records = [record("before", 0, 2), record("instant", 3, 3), record("free", 3, 4)]
  ledger = ledger_of(machines, records)
  expect ledger.pools["gpu"].teams.keys() == ["free"]
  expect ledger.accounts["instant"].workloads.keys() == ["app"]
}
