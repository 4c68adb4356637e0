// Matching a bill to an invoice, first in the library and then in the command. generated.tests
// compares invoices with the model, and test/bad-invoice.sh tries the calls that mustn't compile.
import server/scenarios { CommandResult, run_command, write_file }
import ./chargeback { Policy, PoolPolicy, Spread }
import ./testing/command {
  machines_csv, records_csv, refusal, with_column, with_tool, write_cluster,
}
import ./testing/overheads { busy, overheads, spread_by }
import ./testing/samples { machine, record }

const two_pools = """
  node,general,2027-01-01T00:00:00Z,2027-01-01T10:00:00Z,4000,16384,0.46
  gpu-1,gpu,2027-01-01T00:00:00Z,2027-01-01T10:00:00Z,4000,16384,4.6
  """

const three_teams = """
  web,api,node,2027-01-01T00:00:00Z,2027-01-01T10:00:00Z,2000,1000,4096,4096
  data,etl,node,2027-01-01T00:00:00Z,2027-01-01T10:00:00Z,1000,1000,4096,2048
  ml,train,gpu-1,2027-01-01T00:00:00Z,2027-01-01T10:00:00Z,2000,2000,8192,8192
  """

test "a caller can read an invoice's amount back" {
  expect chargeback.Invoicing.given(427.30).amount() == 427.30
  expect chargeback.Invoicing.absent.amount() is none
}

test "an invoice's difference is spread with the shared services" {
  (shared, expected): (Spread, List<Text>) = each(
    (:by_charges, ["data 3.00 3.00", "web 9.00 9.00", "nobody 0.00 0.00"]),
    (:evenly, ["data 3.00 6.00", "web 9.00 6.00", "nobody 0.00 0.00"]),
    (:by_weights, ["data 3.00 12.00", "web 9.00 0.00", "nobody 0.00 0.00"]),
    (:unassigned, ["data 3.00 0.00", "web 9.00 0.00", "nobody 0.00 12.00"]),
  )

  expect overheads(spread_by(:by_charges, shared, [("web", 0), ("data", 1)]), busy(), :given(32))
    == expected
}

test "a lower invoice comes off the shared services, and is refused if they can't cover it" {
  policy = spread_by(:by_charges, :evenly)
  expect overheads(policy, busy(), :given(21))
    == ["data 3.00 0.50", "web 9.00 0.50", "nobody 0.00 0.00"]
  expect overheads(policy, busy(), :given(20))
    == ["data 3.00 0.00", "web 9.00 0.00", "nobody 0.00 0.00"]
  expect overheads(policy, busy(), :given(19.99)) fails :invoice_too_low(20, 24)
  expect overheads(Policy {}, busy(), :given(0)) fails :invoice_too_low(24, 24)
}

test "shared services in another pool can't keep default's from going negative" {
  machines = [
    machine("a", 0, 2, 12, pool: "gpu"),
    machine("b", 0, 2, 3, pool: each("default", "gpu")),
  ]
  expect chargeback.bill(
    machines,
    busy(),
    spread_by(:evenly, :evenly),
    :given(29.99),
  ) fails :invoice_too_low(30, 30)
}

test "a default that's listed only for the difference needs no weights, and can't be named" {
  machines = [machine("a", 0, 2, 12, pool: "gpu")]
  var policy = Policy { idle: :by_weights }
  policy.pools["gpu"] = PoolPolicy { idle: :evenly }
  bill = chargeback.bill(machines, busy(), policy, :given(25))
  expect bill.pools.map(each => "{each.pool} {each.shared} {each.total}")
    == ["default 1.00 1.00", "gpu 0.00 24.00"]

  policy.pools["default"] = PoolPolicy {}
  expect chargeback.bill(machines, busy(), policy, :given(25)) fails :unknown_pool("default")
}

test "an empty cluster's invoice stays unassigned, even if it's the largest" {
  bill = chargeback.bill([], [], invoice: :given(money.max_bill))
  expect bill.total == money.max_bill and bill.machines == 0
  expect bill.unassigned.shared == money.max_bill and bill.pools[0].shared == money.max_bill
}

test "an invoice can cancel shared services exactly, though their charges were rounded down" {
  // This is a quarter of the machine, and neither resource's part of that is a whole Cost.
  records = [record("system", 0, 1, cores: (1, 1), gib: (4, 4)), record("web", 0, 1, cores: (1, 1))]
  machines = [machine("a", 0, 1, 1)]
  policy = Policy { system_teams: ["system"] }
  bill = chargeback.bill(machines, records, policy, :given(0.75))
  expect bill.total == 0.75 and bill.statements[0].shared == 0 and bill.pools[0].shared == 0
  expect chargeback.bill(machines, records, policy, :given(0.74)) fails :invoice_too_low(0.75, 1)
}

test "shared services that only round up to a cent don't cover a cent" {
  records = [record("system", 0, 1, cores: (4, 4), gib: (16, 16))]
  policy = Policy { system_teams: ["system"] }
  expect chargeback.bill(
    [machine("a", 0, 1, 0.009999)],
    records,
    policy,
    :given(0),
  ) fails :invoice_too_low(0.01, 0.01)
}

test "the example is matched to an invoice" with scenarios {
  expected = """
    Team                  Used  Unused   Idle  Shared   Total
    data                 56.19    7.50  36.08   27.24  127.01
    web                  75.61   81.32  88.88   54.48  300.29
    (unassigned)                         0.00    0.00    0.00
    Cluster bill                                       427.30
      of which machines                                352.90

    Statement for data
      Used capacity              56.19
      Reserved but unused         7.50
      Share of idle machines     36.08
      Share of shared services   27.24
      Total                     127.01

      Workload  CPU used  Memory used  CPU unused  Memory unused
      training     37.73        10.17        0.00           6.49
      reports       7.09         1.20        1.01           0.00

    Statement for web
      Used capacity              75.61
      Reserved but unused        81.32
      Share of idle machines     88.88
      Share of shared services   54.48
      Total                     300.29

      Workload    CPU used  Memory used  CPU unused  Memory unused
      storefront     20.76        18.63       71.49           6.21
      cache          14.99        21.23        0.00           3.62
    """
  with_tool(() => {
    expect run_command("machines records --policy policy --invoice 427.30")
      == CommandResult { stdout: "{expected}\n" }
  })
}

test "default is listed for the difference alone, if no machine is in it" with scenarios {
  expected = """
    Team                  Used  Unused   Idle  Shared   Total
    data                  0.95    0.20   0.59   33.33   35.07
    ml                   23.00    0.00  23.00   33.33   79.33
    web                   1.15    0.75   0.97   33.33   36.20
    (unassigned)                         0.00    0.00    0.00
    Cluster bill                                       150.60
      of which machines                                 50.60

    Pool      Used  Unused   Idle  Shared   Total
    default   0.00    0.00   0.00  100.00  100.00
    general   2.10    0.95   1.55    0.00    4.60
    gpu      23.00    0.00  23.00    0.00   46.00

    Statement for data
      Used capacity              0.95
      Reserved but unused        0.20
      Share of idle machines     0.59
        of which general         0.59
      Share of shared services  33.33
      Total                     35.07

      Workload  CPU used  Memory used  CPU unused  Memory unused
      etl           0.75         0.20        0.00           0.20

    Statement for ml
      Used capacity             23.00
      Reserved but unused        0.00
      Share of idle machines    23.00
        of which gpu            23.00
      Share of shared services  33.33
      Total                     79.33

      Workload  CPU used  Memory used  CPU unused  Memory unused
      train        15.00         8.00        0.00           0.00

    Statement for web
      Used capacity              1.15
      Reserved but unused        0.75
      Share of idle machines     0.97
        of which general         0.97
      Share of shared services  33.33
      Total                     36.20

      Workload  CPU used  Memory used  CPU unused  Memory unused
      api           0.75         0.40        0.75           0.00
    """
  with_tool(() => {
    write_cluster(two_pools, three_teams)
    write_file("policy", `{"shared": "evenly"}`)
    expect run_command("machines records --policy policy --invoice 150.6")
      == CommandResult { stdout: "{expected}\n" }
  })
}

test "the difference joins the shared services in default, and in no other pool" with scenarios {
  system_records = """
    ops,dns,node,2027-01-01T00:00:00Z,2027-01-01T10:00:00Z,500,500,1024,1024
    ops,driver,gpu-1,2027-01-01T00:00:00Z,2027-01-01T10:00:00Z,500,500,1024,1024
    """
  expected = `{"total":60.00,"machines":50.60,"statements":[{"team":"data","total":2.20,`
    + `"used":0.95,"unused":0.20,"idle":0.40,"shared":0.65,"workloads":[{"name":"etl",`
    + `"used":{"processor":0.75,"memory":0.20},"unused":{"processor":0.00,"memory":0.20}}],`
    + `"idle_by_pool":[{"pool":"default","idle":0.40}]},`
    + `{"team":"ml","total":54.16,"used":23.00,"unused":0.00,"idle":18.25,"shared":12.91,`
    + `"workloads":[{"name":"train","used":{"processor":15.00,"memory":8.00},`
    + `"unused":{"processor":0.00,"memory":0.00}}],"idle_by_pool":[{"pool":"gpu","idle":18.25}]},`
    + `{"team":"web","total":3.64,"used":1.15,"unused":0.75,"idle":0.67,"shared":1.07,`
    + `"workloads":[{"name":"api","used":{"processor":0.75,"memory":0.40},`
    + `"unused":{"processor":0.75,"memory":0.00}}],"idle_by_pool":[{"pool":"default",`
    + `"idle":0.67}]}],`
    + `"unassigned":{"total":0.00,"idle":0.00,"shared":0.00,"idle_by_pool":[]},`
    + `"pools":[{"pool":"default","total":14.00,"used":2.10,"unused":0.95,"idle":1.08,`
    + `"shared":9.87},{"pool":"gpu","total":46.00,"used":23.00,"unused":0.00,"idle":18.25,`
    + `"shared":4.75}]}`
  with_tool(() => {
    write_cluster(two_pools.replace("general", ""), "{three_teams}\n{system_records}")
    write_file("policy", `{"system_teams": ["ops"]}`)
    expect run_command("machines records --policy policy --invoice 60 --json")
      == CommandResult { stdout: "{expected}\n" }
  })
}

test "the difference stays unassigned if shared services do" with scenarios {
  expected = `{"total":51.60,"machines":50.60,"statements":[{"team":"data","total":1.73,`
    + `"used":0.95,"unused":0.20,"idle":0.58,"shared":0.00,"workloads":[{"name":"etl",`
    + `"used":{"processor":0.75,"memory":0.20},"unused":{"processor":0.00,"memory":0.20}}],`
    + `"idle_by_pool":[{"pool":"general","idle":0.58}]},`
    + `{"team":"ml","total":46.00,"used":23.00,"unused":0.00,"idle":23.00,"shared":0.00,`
    + `"workloads":[{"name":"train","used":{"processor":15.00,"memory":8.00},`
    + `"unused":{"processor":0.00,"memory":0.00}}],"idle_by_pool":[{"pool":"gpu","idle":23.00}]},`
    + `{"team":"web","total":2.87,"used":1.15,"unused":0.75,"idle":0.97,"shared":0.00,`
    + `"workloads":[{"name":"api","used":{"processor":0.75,"memory":0.40},`
    + `"unused":{"processor":0.75,"memory":0.00}}],"idle_by_pool":[{"pool":"general",`
    + `"idle":0.97}]}],`
    + `"unassigned":{"total":1.00,"idle":0.00,"shared":1.00,"idle_by_pool":[]},`
    + `"pools":[{"pool":"default","total":1.00,"used":0.00,"unused":0.00,"idle":0.00,`
    + `"shared":1.00},{"pool":"general","total":4.60,"used":2.10,"unused":0.95,"idle":1.55,`
    + `"shared":0.00},{"pool":"gpu","total":46.00,"used":23.00,"unused":0.00,"idle":23.00,`
    + `"shared":0.00}]}`
  with_tool(() => {
    write_cluster(two_pools, three_teams)
    write_file("policy", `{"shared": "unassigned"}`)
    expect run_command("machines records --policy policy --invoice 51.60 --json")
      == CommandResult { stdout: "{expected}\n" }
  })
}

test "the difference is taken from the rounded cost, and one of 0.00 doesn't list default"
    with scenarios {
  expected = """
    Team                  Used  Unused   Idle  Shared  Total
    data                  0.95    0.20   0.58    0.00   1.73
    ml                   23.00    0.00  23.00    0.00  46.00
    web                   1.15    0.75   0.97    0.00   2.87
    (unassigned)                         0.00    0.00   0.00
    Cluster bill                                       50.60
      of which machines                                50.60

    Pool      Used  Unused   Idle  Shared  Total
    general   2.10    0.95   1.55    0.00   4.60
    gpu      23.00    0.00  23.00    0.00  46.00

    Statement for data
      Used capacity             0.95
      Reserved but unused       0.20
      Share of idle machines    0.58
        of which general        0.58
      Share of shared services  0.00
      Total                     1.73

      Workload  CPU used  Memory used  CPU unused  Memory unused
      etl           0.75         0.20        0.00           0.20

    Statement for ml
      Used capacity             23.00
      Reserved but unused        0.00
      Share of idle machines    23.00
        of which gpu            23.00
      Share of shared services   0.00
      Total                     46.00

      Workload  CPU used  Memory used  CPU unused  Memory unused
      train        15.00         8.00        0.00           0.00

    Statement for web
      Used capacity             1.15
      Reserved but unused       0.75
      Share of idle machines    0.97
        of which general        0.97
      Share of shared services  0.00
      Total                     2.87

      Workload  CPU used  Memory used  CPU unused  Memory unused
      api           0.75         0.40        0.75           0.00
    """
  with_tool(() => {
    write_cluster(two_pools.replace("0.46", "0.4604"), three_teams)
    expect run_command("machines records --invoice 50.60")
      == CommandResult { stdout: "{expected}\n" }
  })
}

test "the difference stays unassigned if there's nobody to pay" with scenarios {
  expected = `{"total":427.30,"machines":352.90,"statements":[],`
    + `"unassigned":{"total":427.30,"idle":352.90,"shared":74.40,`
    + `"idle_by_pool":[{"pool":"default","idle":352.90}]},`
    + `"pools":[{"pool":"default","total":427.30,"used":0.00,"unused":0.00,"idle":352.90,`
    + `"shared":74.40}]}`
  with_tool(() => {
    write_file("records", records_csv.lines()[0])
    expect run_command("machines records --invoice 427.30 --json")
      == CommandResult { stdout: "{expected}\n" }
  })
}

test "a default that's only there for the difference is outside the policy" with scenarios {
  machines = """
    g1,gpu,2027-01-01T00:00:00Z,2027-01-01T10:00:00Z,4000,4000,2.4
    """
  records = """
    ml,train,g1,2027-01-01T00:00:00Z,2027-01-01T10:00:00Z,2000,1000,2000,1000
    web,resize,g1,2027-01-01T00:00:00Z,2027-01-01T10:00:00Z,1000,1000,1000,1000
    """
  policy = `{"price_split": {"processor_percent": 50}, "idle": "by_weights",`
    + ` "pools": {"gpu": {"idle": "evenly"}}}`
  expected = `{"total":27.00,"machines":24.00,"statements":[{"team":"ml","total":17.00,`
    + `"used":6.00,"unused":6.00,"idle":3.00,"shared":2.00,"workloads":[{"name":"train",`
    + `"used":{"processor":3.00,"memory":3.00},"unused":{"processor":3.00,`
    + `"memory":3.00}}],"idle_by_pool":[{"pool":"gpu","idle":3.00}]},{"team":"web",`
    + `"total":10.00,"used":6.00,"unused":0.00,"idle":3.00,"shared":1.00,`
    + `"workloads":[{"name":"resize","used":{"processor":3.00,"memory":3.00},`
    + `"unused":{"processor":0.00,"memory":0.00}}],"idle_by_pool":[{"pool":"gpu",`
    + `"idle":3.00}]}],"unassigned":{"total":0.00,"idle":0.00,"shared":0.00,`
    + `"idle_by_pool":[]},"pools":[{"pool":"default","total":3.00,"used":0.00,`
    + `"unused":0.00,"idle":0.00,"shared":3.00},{"pool":"gpu","total":24.00,"used":12.00,`
    + `"unused":6.00,"idle":6.00,"shared":0.00}]}`
  with_tool(() => {
    write_cluster(machines, records)
    write_file("policy", policy)
    expect run_command("machines records --policy policy --invoice 27 --json")
      == CommandResult { stdout: "{expected}\n" }

    write_file("policy", `{"pools": {"default": {}}}`)
    expect run_command("machines records --policy policy --invoice 27")
      == refusal("the policy names pool default, but no machine is in it")
  })
}

test "a lower invoice comes off default, though system teams ran in two pools" with scenarios {
  machines = """
    n1,,2027-01-01T00:00:00Z,2027-01-01T10:00:00Z,4000,4000,1
    b1,batch,2027-01-01T00:00:00Z,2027-01-01T10:00:00Z,4000,4000,2
    """
  records = """
    ops,dns,n1,2027-01-01T00:00:00Z,2027-01-01T10:00:00Z,400,200,400,200
    ops,dns,b1,2027-01-01T00:00:00Z,2027-01-01T10:00:00Z,400,200,400,200
    logs,agent,b1,2027-01-01T00:00:00Z,2027-01-01T10:00:00Z,200,200,200,200
    web,api,n1,2027-01-01T00:00:00Z,2027-01-01T10:00:00Z,2000,1000,2000,1000
    data,etl,b1,2027-01-01T00:00:00Z,2027-01-01T10:00:00Z,1000,1000,1000,1000
    ml,train,b1,2027-01-01T00:00:00Z,2027-01-01T10:00:00Z,1000,1000,1000,1000
    """
  policy = `{"price_split": {"processor_percent": 50}, "system_teams": ["ops", "absent",`
    + ` "logs", "ops"], "shared": "evenly"}`
  expected = """
    Team                 Used  Unused  Idle  Shared  Total
    data                 5.00    0.00  3.50    1.17   9.67
    ml                   5.00    0.00  3.50    1.17   9.67
    web                  2.50    2.50  4.00    1.16  10.16
    (unassigned)                       0.00    0.00   0.00
    Cluster bill                                     29.50
      of which machines                              30.00

    Pool      Used  Unused  Idle  Shared  Total
    batch    10.00    0.00  7.00    3.00  20.00
    default   2.50    2.50  4.00    0.50   9.50

    Statement for data
      Used capacity             5.00
      Reserved but unused       0.00
      Share of idle machines    3.50
        of which batch          3.50
      Share of shared services  1.17
      Total                     9.67

      Workload  CPU used  Memory used  CPU unused  Memory unused
      etl           2.50         2.50        0.00           0.00

    Statement for ml
      Used capacity             5.00
      Reserved but unused       0.00
      Share of idle machines    3.50
        of which batch          3.50
      Share of shared services  1.17
      Total                     9.67

      Workload  CPU used  Memory used  CPU unused  Memory unused
      train         2.50         2.50        0.00           0.00

    Statement for web
      Used capacity              2.50
      Reserved but unused        2.50
      Share of idle machines     4.00
        of which default         4.00
      Share of shared services   1.16
      Total                     10.16

      Workload  CPU used  Memory used  CPU unused  Memory unused
      api           1.25         1.25        1.25           1.25
    """
  with_tool(() => {
    write_cluster(machines, records)
    write_file("policy", policy)
    expect run_command("machines records --policy policy --invoice 29.50")
      == CommandResult { stdout: "{expected}\n" }
  })
}

test "the lowest invoice leaves the example a cent of shared services" with scenarios {
  expected = """
    Team                  Used  Unused   Idle  Shared   Total
    data                 56.19    7.50  36.08    0.00   99.77
    web                  75.61   81.32  88.88    0.01  245.82
    (unassigned)                         0.00    0.00    0.00
    Cluster bill                                       345.59
      of which machines                                352.90

    Statement for data
      Used capacity             56.19
      Reserved but unused        7.50
      Share of idle machines    36.08
      Share of shared services   0.00
      Total                     99.77

      Workload  CPU used  Memory used  CPU unused  Memory unused
      training     37.73        10.17        0.00           6.49
      reports       7.09         1.20        1.01           0.00

    Statement for web
      Used capacity              75.61
      Reserved but unused        81.32
      Share of idle machines     88.88
      Share of shared services    0.01
      Total                     245.82

      Workload    CPU used  Memory used  CPU unused  Memory unused
      storefront     20.76        18.63       71.49           6.21
      cache          14.99        21.23        0.00           3.62
    """
  with_tool(() => {
    expect run_command("machines records --policy policy --invoice 345.59")
      == CommandResult { stdout: "{expected}\n" }
  })
}

test "an invoice that's malformed, negative or over the limit is a wrong option" with scenarios {
  amount = each(
    "427.305",
    "1,427.30",
    "427.300",
    "1e3",
    "4.e2",
    "+427",
    ".5",
    "427.",
    "4.2.7",
    "",
    "-427.30",
    "-0",
    "10000000000000.01",
    "99999999999999999999",
  )
  rule = "has to be a plain number from 0 to 10000000000000, with at most 2 decimal places"
  with_tool(() => {
    expect run_command("machines records --invoice={amount}")
      == CommandResult { exit_code: 2, stderr: "chargeback: --invoice {rule} (see --help)\n" }
  })
}

test "the lowest invoice that can be billed is, and so is the largest" with scenarios {
  amount = each("345.59", "10000000000000.00")
  with_tool(() => {
    expect run_command("machines records --policy policy --json --invoice {amount}").stdout
      .starts_with("\{\"total\":{amount},\"machines\":352.90,")
  })
}

test "an invoice that's too low is refused, with the lowest that isn't" with scenarios {
  (pool, amount, lowest) =
    each(("", "345.58", "345.59"), ("", "0", "345.59"), ("general", "352.89", "352.90"))

  with_tool(() => {
    if pool != "" {
      write_file("machines", with_column(machines_csv, ["pool", pool, pool, pool]))
    }

    expect run_command("machines records --policy policy --invoice {amount}") == refusal(
      "the invoice is too far below the machines' cost of 352.90, and must be at least {lowest}"
    )
  })
}
