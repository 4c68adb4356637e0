import ./chargeback { bill }
import ./money
import ./testing/samples { ledger_of, machine, record }

// Times go in steps of 0.4 ms, from 2 ms before 1970.
type FineSteps = Int where 0 <= it <= 12

fn fine_time(steps: Int) -> Moment { Moment.from_ms(-2) + 400us * steps }
fn whole_ms(steps: Int) -> Int { steps * 400 / 1000 }

test "a record on a machine that isn't listed is refused" {
  expect check([machine("b", 0, 1, 12)], [record("web", 0, 1)]) fails :unknown_machine(_)
}

test "the largest bill is accepted, and any more is refused" {
  dearest = machine("a", 0, 10, 1_000_000_000_000)
  expect money.round(ledger_of([dearest], []).unassigned.total_idle()) == money.max_bill
  expect check([dearest, machine("b", 0, 1, 0.000001)], []) fails :bill_too_large
}

test "a record is refused unless all of its time has a price" {
  (start, end) = each((0, 2), (2, 4), (3, 4), (2, 6), (6, 8), (8, 9))
  periods = [machine("a", 1, 3, 12), machine("a", 5, 7, 12)]
  expect check(periods, [record("web", start, end)]) fails :unpriced_time(_)
}

test "a machine can't have two prices at once" {
  periods = [machine("a", 2, 4, 1), machine("a", 1, 1, 1), machine("a", 0, 3, 1)]
  expect check(periods, []) fails :priced_twice(_)
}

test "a workload's records may touch, but not overlap" {
  periods = [machine("a", 0, 9, 12)]
  touching = [record("web", 2, 4, cores: (1, 1)), record("web", 0, 2, cores: (1, 1))]
  expect money.round(ledger_of(periods, touching).accounts["web"].charges()) == 8

  overlapping = [record("web", 2, 4), record("web", 1, 1), record("web", 0, 3)]
  expect check(periods, overlapping) fails :recorded_twice(_)
}

test "a record that lasts no time has to be within a row of its machine, to the millisecond" (
  edges: [FineSteps; 4],
) {
  times = edges.sorted()
  rows = [(times[2], times[3]), (times[0], times[1])]
  machines = [machine("b", -1, 1, 1)] + rows.map(row => {
    Machine { ..machine("a", 0, 0, 1), start: fine_time(row.0), end: fine_time(row.1) }
  })

  for start in 0..=14 {
    for end in [start, start + 1].filter(steps => whole_ms(steps) == whole_ms(start)) {
      instant = Record { ..record("web", 0, 0), start: fine_time(start), end: fine_time(end) }
      if rows.any(row => whole_ms(row.0) <= whole_ms(start) <= whole_ms(row.1)) {
        expect bill(machines, [instant]).statements.map(statement => statement.team) == ["web"]
      } else {
        expect bill(machines, [instant]) fails :unpriced_time(_)
      }
    }
  }
}
