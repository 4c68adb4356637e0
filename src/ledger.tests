import ./samples { machine, record }

fn ledger_of(machines: [Machine], records: [Record]) -> Ledger {
  Ledger(machines, records, :gib_per_core(8))
}

test "a workload's charges are added up across machines, and the rest is idle" {
  on_a = record("web", 0, 1, cores: (1, 1))
  machines = [machine("a", 0, 1, 12), machine("b", 0, 1, 24), machine("spare", 0, 2, 5)]
  ledger = ledger_of(machines, [on_a, Record { ..on_a, machine: "b" }])
  expect money.round(ledger.accounts["web"].workloads["app"].processor.used) == 6
  expect money.round(ledger.unassigned.idle) == 40
}

test "a record on a machine that isn't listed is refused" {
  expect ledger_of([machine("b", 0, 1, 12)], [record("web", 0, 1)]) fails :unknown_machine(_)
}

test "the largest bill is accepted, and any more is refused" {
  dearest = machine("a", 0, 10, 1_000_000_000_000)
  expect money.round(ledger_of([dearest], []).unassigned.idle) == money.max_bill
  expect ledger_of([dearest, machine("b", 0, 1, 0.000001)], []) fails :bill_too_large
}
