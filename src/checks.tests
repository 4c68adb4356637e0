import server/scenarios { CommandResult, run_command, write_file }
import ./chargeback { bill }
import ./money
import ./testing/command { records_csv, refusal, with_tool, write_cluster }
import ./testing/samples { ledger_of, machine, record }

// Times go in steps of 0.4 ms, from 2 ms before 1970.
type FineSteps = Int where 0 <= it <= 12

fn fine_time(steps: Int) -> Moment { Moment.from_ms(-2) + 400us * steps }
fn whole_ms(steps: Int) -> Int { steps * 400 / 1000 }

const shared_evenly = `{"system_teams": ["kube-system"], "shared": "evenly"}`

test "a record on a machine that isn't listed is refused" {
  expect check([machine("b", 0, 1, 12)], [record("web", 0, 1)]) fails :unknown_machine(_)
}

test "the largest bill is accepted, and any more is refused" {
  dearest = machine("a", 0, 10, 1_000_000_000_000)
  expect money.round(ledger_of([dearest], []).unassigned.total_idle()) == money.max_bill
  expect check([dearest, machine("b", 0, 1, 0.000001)], []) fails :bill_too_large
}

test "a record is refused unless all of its time has a price" {
  (start, end) = each((0, 2), (2, 4), (3, 4), (2, 6), (6, 8), (8, 9))
  periods = [machine("a", 1, 3, 12), machine("a", 5, 7, 12)]
  expect check(periods, [record("web", start, end)]) fails :unpriced_time(_)
}

test "a machine can't have two prices at once" {
  periods = [machine("a", 2, 4, 1), machine("a", 1, 1, 1), machine("a", 0, 3, 1)]
  expect check(periods, []) fails :priced_twice(_)
}

test "a workload's records may touch, but not overlap" {
  periods = [machine("a", 0, 9, 12)]
  touching = [record("web", 2, 4, cores: (1, 1)), record("web", 0, 2, cores: (1, 1))]
  expect money.round(ledger_of(periods, touching).accounts["web"].charges()) == 8

  overlapping = [record("web", 2, 4), record("web", 1, 1), record("web", 0, 3)]
  expect check(periods, overlapping) fails :recorded_twice(_)
}

test "a millisecond with no price is refused" with scenarios {
  machines = """
    n1,,2027-01-01T00:00:00Z,2027-01-01T05:00:00Z,4000,4000,1
    n1,,2027-01-01T05:00:00.001Z,2027-01-01T10:00:00Z,4000,4000,1
    """
  records = """
    web,api,n1,2027-01-01T00:00:00Z,2027-01-01T10:00:00Z,1000,1000,1000,1000
    """
  with_tool(() => {
    write_cluster(machines, records)
    expect run_command("machines records") == refusal(
      "web/api on n1 from 2027-01-01T00:00:00.000Z to 2027-01-01T10:00:00.000Z: "
        + "the machine has no price for some of that time"
    )
  })
}

test "an overlap of a microsecond is refused" with scenarios {
  machines = """
    n1,,2027-01-01T00:00:00Z,2027-01-01T10:00:00Z,4000,4000,1
    """
  records = """
    web,api,n1,2027-01-01T00:00:00Z,2027-01-01T05:00:00.000001Z,1000,1000,1000,1000
    web,api,n1,2027-01-01T05:00:00Z,2027-01-01T10:00:00Z,1000,1000,1000,1000
    """
  with_tool(() => {
    write_cluster(machines, records)
    expect run_command("machines records") == refusal(
      "web/api on n1 from 2027-01-01T05:00:00.000Z to 2027-01-01T10:00:00.000Z: "
        + "it overlaps another record of that workload"
    )
  })
}

test "a record that lasts no time has to be within a row of its machine, to the millisecond" (
  edges: [FineSteps; 4],
) {
  times = edges.sorted()
  rows = [(times[2], times[3]), (times[0], times[1])]
  machines = [machine("b", -1, 1, 1)] + rows.map(row => {
    Machine { ..machine("a", 0, 0, 1), start: fine_time(row.0), end: fine_time(row.1) }
  })

  for start in 0..=14 {
    for end in [start, start + 1].filter(steps => whole_ms(steps) == whole_ms(start)) {
      instant = Record { ..record("web", 0, 0), start: fine_time(start), end: fine_time(end) }
      if rows.any(row => whole_ms(row.0) <= whole_ms(start) <= whole_ms(row.1)) {
        expect bill(machines, [instant]).statements.map(statement => statement.team) == ["web"]
      } else {
        expect bill(machines, [instant]) fails :unpriced_time(_)
      }
    }
  }
}

test "a record that lasts no time is refused if its machine had no price then" with scenarios {
  with_tool(() => {
    stale = "old,x,node-1,2020-01-01T00:00:00Z,2020-01-01T00:00:00Z,0,0,0,0"
    write_file("records", records_csv + stale)
    write_file("policy", shared_evenly)
    expect run_command("machines records --policy policy --invoice 427.30") == refusal(
      "old/x on node-1 from 2020-01-01T00:00:00.000Z to 2020-01-01T00:00:00.000Z: "
        + "the machine has no price for some of that time"
    )
  })
}

test "a record that lasts no time at the very end of its machine's last row earns a share"
    with scenarios {
  expected = `{"total":427.30,"machines":352.90,"statements":[{"team":"batch","total":27.24,`
    + `"used":0.00,"unused":0.00,"idle":0.00,"shared":27.24,"workloads":[{"name":"probe",`
    + `"used":{"processor":0.00,"memory":0.00},"unused":{"processor":0.00,"memory":0.00}}],`
    + `"idle_by_pool":[]},{"team":"data","total":127.01,"used":56.19,"unused":7.50,`
    + `"idle":36.08,"shared":27.24,"workloads":[{"name":"reports","used":{"processor":7.09,`
    + `"memory":1.20},"unused":{"processor":1.01,"memory":0.00}},{"name":"training",`
    + `"used":{"processor":37.73,"memory":10.17},"unused":{"processor":0.00,`
    + `"memory":6.49}}],"idle_by_pool":[{"pool":"default","idle":36.08}]},{"team":"web",`
    + `"total":273.05,"used":75.61,"unused":81.32,"idle":88.88,"shared":27.24,`
    + `"workloads":[{"name":"cache","used":{"processor":14.99,"memory":21.23},`
    + `"unused":{"processor":0.00,"memory":3.62}},{"name":"storefront",`
    + `"used":{"processor":20.76,"memory":18.63},"unused":{"processor":71.49,`
    + `"memory":6.21}}],"idle_by_pool":[{"pool":"default","idle":88.88}]}],`
    + `"unassigned":{"total":0.00,"idle":0.00,"shared":0.00,"idle_by_pool":[]},`
    + `"pools":[{"pool":"default","total":427.30,"used":131.80,"unused":88.82,`
    + `"idle":124.96,"shared":81.72}]}`
  with_tool(() => {
    probe = "batch,probe,spot-1,2027-01-20T00:00:00Z,2027-01-20T00:00:00Z,0,0,0,0"
    write_file("records", records_csv + probe)
    write_file("policy", shared_evenly)
    expect run_command("machines records --policy policy --invoice 427.30 --json")
      == CommandResult { stdout: "{expected}\n" }
  })
}
