// The command's output, its policy file, its messages and its exit codes.
import server/scenarios { CommandResult, run_command, start_command, write_file }
import ./testing/command {
  bill_txt, machines_csv, policy_json, records_csv, refusal, with_column, with_tool,
}

test "the example prints a summary and each team's statement" with scenarios {
  with_tool(() => {
    expect run_command("machines records --policy policy") == CommandResult { stdout: bill_txt }
  })
}

test "a bill is written as JSON" with scenarios {
  with_tool(() => {
    write_file("records", records_csv.lines()[..2].join("\r\n"))
    write_file("policy", `{"price_split": {"processor_percent": 50}, "idle": "unassigned"}`)
    expected = `{"total":352.90,"statements":[{"team":"web","total":107.14,"used":42.86,`
      + `"unused":64.28,"idle":0.00,"shared":0.00,"workloads":[{"name":"storefront",`
      + `"used":{"processor":16.07,"memory":26.79},"unused":{"processor":55.35,"memory":8.93}}],`
      + `"idle_by_pool":[]}],"unassigned":{"total":245.76,"idle":245.76,"shared":0.00,`
      + `"idle_by_pool":[{"pool":"default","idle":245.76}]},`
      + `"pools":[{"pool":"default","total":352.90,"used":42.86,"unused":64.28,"idle":245.76,`
      + `"shared":0.00}]}`
    expect run_command("machines records --policy policy --json")
      == CommandResult { stdout: "{expected}\n" }
  })
}

test "a record that the library refuses is named" with scenarios {
  with_tool(() => {
    write_file("records", records_csv + records_csv.lines()[2])
    expect run_command("machines records") == refusal(
      "web/cache on node-1 from 2027-01-01T00:00:00.000Z to 2027-02-01T00:00:00.000Z: "
        + "it overlaps another record of that workload"
    )
  })
}

test "each other refusal names what's at fault" with scenarios {
  reports = "data/reports on node-1 from 2027-01-25T00:00:00.000Z to 2027-02-28T00:00:00.000Z"
  training = "data/training on spot-2 from 2027-01-10T06:00:00.000Z to 2027-01-19T18:00:00.000Z"
  (file, contents, message): (Str, Text, Text) = each(
    (
      "machines",
      machines_csv.replace("1,2027-01-15", "1,2027-01-14"),
      "machine spot-1 has two prices at 2027-01-14T00:00:00.000Z",
    ),
    (
      "machines",
      machines_csv.replace("0.384", "20000000000"),
      "the machines cost more than 10,000,000,000,000.00",
    ),
    (
      "records",
      records_csv.replace("01-28", "02-28"),
      "{reports}: the machine has no price for some of that time",
    ),
    ("records", records_csv.replace("spot-1", "spot-2"), "{training}: there's no such machine"),
    (
      "policy",
      policy_json.replace("data", "lab"),
      "team data needs a weight in the policy, even if it's 0",
    ),
    (
      "policy",
      policy_json.replace("data", "kube-system"),
      "kube-system is a system team, so it can't have a weight",
    ),
  )

  with_tool(() => {
    write_file(file, contents)
    expect run_command("machines records --policy policy") == refusal(message)
  })
}

test "a team that ran nothing gets a statement with no workloads" with scenarios {
  with_tool(() => {
    write_file("records", records_csv.lines()[0])
    write_file("policy", `{"idle": "by_weights", "weights": {"lab": 0.5}}`)
    statement = """
      Statement for lab
        Used capacity               0.00
        Reserved but unused         0.00
        Share of idle machines    352.90
        Share of shared services    0.00
        Total                     352.90
      """
    expect run_command("machines records --policy policy").stdout.ends_with("\n\n{statement}\n")
  })
}

test "the summary shows what's unassigned under its own headings" with scenarios {
  with_tool(() => {
    write_file(
      "policy",
      `{"system_teams": ["kube-system"], "idle": "unassigned", "shared": "unassigned"}`,
    )
    expect run_command("machines records --policy policy").stdout.lines()[3]
      == "(unassigned)                 124.96    7.32  132.28"
  })
}

test "a missing file, an empty one and a misspelled policy are refused" with scenarios {
  with_tool(() => {
    expect run_command("machines x")
      == CommandResult { exit_code: 2, stderr: "chargeback: x: no such file or folder\n" }

    write_file("empty", "\u{feff}\r\n")
    expect run_command("machines empty") == refusal("empty: there's no header row")

    write_file("policy", `{"idel": "evenly"}`)
    expect run_command("machines records --policy policy")
      == refusal("policy: line 1: idel isn't allowed here. Did you mean idle?")
  })
}

test "a reader that goes away ends the tool with 141" with scenarios {
  with_tool(() => {
    process = start_command("machines records")
    process.close_output()
    expect process.wait_for_exit(1m) == 141
  })
}

test "no policy, an empty one and the README's defaults give the same bill" with scenarios {
  with_tool(() => {
    defaults = `{"price_split": {"gib_per_core": 7.5}, "system_teams": [], "weights": {}, `
      + `"idle": "by_charges", "shared": "by_charges"}`
    write_file("policy", each(`{}`, defaults[..]))
    expect run_command("machines records --policy policy")
      == CommandResult { stdout: run_command("machines records").stdout }
  })
}

test "the example is matched to an invoice" with scenarios {
  expected = """
    Team                  Used  Unused   Idle  Shared   Total
    data                 56.19    7.50  36.08   27.24  127.01
    web                  75.61   81.32  88.88   54.48  300.29
    (unassigned)                         0.00    0.00    0.00
    Cluster bill                                       427.30
      of which machines                                352.90

    Statement for data
      Used capacity              56.19
      Reserved but unused         7.50
      Share of idle machines     36.08
      Share of shared services   27.24
      Total                     127.01

      Workload  CPU used  Memory used  CPU unused  Memory unused
      training     37.73        10.17        0.00           6.49
      reports       7.09         1.20        1.01           0.00

    Statement for web
      Used capacity              75.61
      Reserved but unused        81.32
      Share of idle machines     88.88
      Share of shared services   54.48
      Total                     300.29

      Workload    CPU used  Memory used  CPU unused  Memory unused
      storefront     20.76        18.63       71.49           6.21
      cache          14.99        21.23        0.00           3.62
    """
  with_tool(() => {
    expect run_command("machines records --policy policy --invoice 427.30")
      == CommandResult { stdout: "{expected}\n" }
  })
}

const two_pools_csv = """
  machine,start,end,millicores,mib,hourly_price,pool
  node,2027-01-01T00:00:00Z,2027-01-01T10:00:00Z,4000,16384,0.46,general
  gpu-1,2027-01-01T00:00:00Z,2027-01-01T10:00:00Z,4000,16384,4.6,gpu
  """

const three_teams_csv = """
  team,workload,machine,start,end,millicores_reserved,millicores_used,mib_reserved,mib_used
  web,api,node,2027-01-01T00:00:00Z,2027-01-01T10:00:00Z,2000,1000,4096,4096
  data,etl,node,2027-01-01T00:00:00Z,2027-01-01T10:00:00Z,1000,1000,4096,2048
  ml,train,gpu-1,2027-01-01T00:00:00Z,2027-01-01T10:00:00Z,2000,2000,8192,8192
  """

test "default is listed for the difference alone, if no machine is in it" with scenarios {
  expected = """
    Team                  Used  Unused   Idle  Shared   Total
    data                  0.95    0.20   0.59   33.33   35.07
    ml                   23.00    0.00  23.00   33.33   79.33
    web                   1.15    0.75   0.97   33.33   36.20
    (unassigned)                         0.00    0.00    0.00
    Cluster bill                                       150.60
      of which machines                                 50.60

    Pool      Used  Unused   Idle  Shared   Total
    default   0.00    0.00   0.00  100.00  100.00
    general   2.10    0.95   1.55    0.00    4.60
    gpu      23.00    0.00  23.00    0.00   46.00

    Statement for data
      Used capacity              0.95
      Reserved but unused        0.20
      Share of idle machines     0.59
        of which general         0.59
      Share of shared services  33.33
      Total                     35.07

      Workload  CPU used  Memory used  CPU unused  Memory unused
      etl           0.75         0.20        0.00           0.20

    Statement for ml
      Used capacity             23.00
      Reserved but unused        0.00
      Share of idle machines    23.00
        of which gpu            23.00
      Share of shared services  33.33
      Total                     79.33

      Workload  CPU used  Memory used  CPU unused  Memory unused
      train        15.00         8.00        0.00           0.00

    Statement for web
      Used capacity              1.15
      Reserved but unused        0.75
      Share of idle machines     0.97
        of which general         0.97
      Share of shared services  33.33
      Total                     36.20

      Workload  CPU used  Memory used  CPU unused  Memory unused
      api           0.75         0.40        0.75           0.00
    """
  with_tool(() => {
    write_file("machines", two_pools_csv)
    write_file("records", three_teams_csv)
    write_file("policy", `{"shared": "evenly"}`)
    expect run_command("machines records --policy policy --invoice 150.6")
      == CommandResult { stdout: "{expected}\n" }
  })
}

test "the difference joins the shared services in default, and in no other pool" with scenarios {
  system_records = """
    ops,dns,node,2027-01-01T00:00:00Z,2027-01-01T10:00:00Z,500,500,1024,1024
    ops,driver,gpu-1,2027-01-01T00:00:00Z,2027-01-01T10:00:00Z,500,500,1024,1024
    """
  expected = `{"total":60.00,"machines":50.60,"statements":[{"team":"data","total":2.20,`
    + `"used":0.95,"unused":0.20,"idle":0.40,"shared":0.65,"workloads":[{"name":"etl",`
    + `"used":{"processor":0.75,"memory":0.20},"unused":{"processor":0.00,"memory":0.20}}],`
    + `"idle_by_pool":[{"pool":"default","idle":0.40}]},`
    + `{"team":"ml","total":54.16,"used":23.00,"unused":0.00,"idle":18.25,"shared":12.91,`
    + `"workloads":[{"name":"train","used":{"processor":15.00,"memory":8.00},`
    + `"unused":{"processor":0.00,"memory":0.00}}],"idle_by_pool":[{"pool":"gpu","idle":18.25}]},`
    + `{"team":"web","total":3.64,"used":1.15,"unused":0.75,"idle":0.67,"shared":1.07,`
    + `"workloads":[{"name":"api","used":{"processor":0.75,"memory":0.40},`
    + `"unused":{"processor":0.75,"memory":0.00}}],"idle_by_pool":[{"pool":"default",`
    + `"idle":0.67}]}],`
    + `"unassigned":{"total":0.00,"idle":0.00,"shared":0.00,"idle_by_pool":[]},`
    + `"pools":[{"pool":"default","total":14.00,"used":2.10,"unused":0.95,"idle":1.08,`
    + `"shared":9.87},{"pool":"gpu","total":46.00,"used":23.00,"unused":0.00,"idle":18.25,`
    + `"shared":4.75}]}`
  with_tool(() => {
    write_file("machines", two_pools_csv.replace("general", ""))
    write_file("records", "{three_teams_csv}\n{system_records}")
    write_file("policy", `{"system_teams": ["ops"]}`)
    expect run_command("machines records --policy policy --invoice 60 --json")
      == CommandResult { stdout: "{expected}\n" }
  })
}

test "the difference stays unassigned if shared services do" with scenarios {
  expected = `{"total":51.60,"machines":50.60,"statements":[{"team":"data","total":1.73,`
    + `"used":0.95,"unused":0.20,"idle":0.58,"shared":0.00,"workloads":[{"name":"etl",`
    + `"used":{"processor":0.75,"memory":0.20},"unused":{"processor":0.00,"memory":0.20}}],`
    + `"idle_by_pool":[{"pool":"general","idle":0.58}]},`
    + `{"team":"ml","total":46.00,"used":23.00,"unused":0.00,"idle":23.00,"shared":0.00,`
    + `"workloads":[{"name":"train","used":{"processor":15.00,"memory":8.00},`
    + `"unused":{"processor":0.00,"memory":0.00}}],"idle_by_pool":[{"pool":"gpu","idle":23.00}]},`
    + `{"team":"web","total":2.87,"used":1.15,"unused":0.75,"idle":0.97,"shared":0.00,`
    + `"workloads":[{"name":"api","used":{"processor":0.75,"memory":0.40},`
    + `"unused":{"processor":0.75,"memory":0.00}}],"idle_by_pool":[{"pool":"general",`
    + `"idle":0.97}]}],`
    + `"unassigned":{"total":1.00,"idle":0.00,"shared":1.00,"idle_by_pool":[]},`
    + `"pools":[{"pool":"default","total":1.00,"used":0.00,"unused":0.00,"idle":0.00,`
    + `"shared":1.00},{"pool":"general","total":4.60,"used":2.10,"unused":0.95,"idle":1.55,`
    + `"shared":0.00},{"pool":"gpu","total":46.00,"used":23.00,"unused":0.00,"idle":23.00,`
    + `"shared":0.00}]}`
  with_tool(() => {
    write_file("machines", two_pools_csv)
    write_file("records", three_teams_csv)
    write_file("policy", `{"shared": "unassigned"}`)
    expect run_command("machines records --policy policy --invoice 51.60 --json")
      == CommandResult { stdout: "{expected}\n" }
  })
}

test "the difference is taken from the rounded cost, and one of 0.00 doesn't list default"
    with scenarios {
  expected = """
    Team                  Used  Unused   Idle  Shared  Total
    data                  0.95    0.20   0.58    0.00   1.73
    ml                   23.00    0.00  23.00    0.00  46.00
    web                   1.15    0.75   0.97    0.00   2.87
    (unassigned)                         0.00    0.00   0.00
    Cluster bill                                       50.60
      of which machines                                50.60

    Pool      Used  Unused   Idle  Shared  Total
    general   2.10    0.95   1.55    0.00   4.60
    gpu      23.00    0.00  23.00    0.00  46.00

    Statement for data
      Used capacity             0.95
      Reserved but unused       0.20
      Share of idle machines    0.58
        of which general        0.58
      Share of shared services  0.00
      Total                     1.73

      Workload  CPU used  Memory used  CPU unused  Memory unused
      etl           0.75         0.20        0.00           0.20

    Statement for ml
      Used capacity             23.00
      Reserved but unused        0.00
      Share of idle machines    23.00
        of which gpu            23.00
      Share of shared services   0.00
      Total                     46.00

      Workload  CPU used  Memory used  CPU unused  Memory unused
      train        15.00         8.00        0.00           0.00

    Statement for web
      Used capacity             1.15
      Reserved but unused       0.75
      Share of idle machines    0.97
        of which general        0.97
      Share of shared services  0.00
      Total                     2.87

      Workload  CPU used  Memory used  CPU unused  Memory unused
      api           0.75         0.40        0.75           0.00
    """
  with_tool(() => {
    write_file("machines", two_pools_csv.replace("0.46", "0.4604"))
    write_file("records", three_teams_csv)
    expect run_command("machines records --invoice 50.60")
      == CommandResult { stdout: "{expected}\n" }
  })
}

test "the difference stays unassigned if there's nobody to pay" with scenarios {
  expected = `{"total":427.30,"machines":352.90,"statements":[],`
    + `"unassigned":{"total":427.30,"idle":352.90,"shared":74.40,`
    + `"idle_by_pool":[{"pool":"default","idle":352.90}]},`
    + `"pools":[{"pool":"default","total":427.30,"used":0.00,"unused":0.00,"idle":352.90,`
    + `"shared":74.40}]}`
  with_tool(() => {
    write_file("records", records_csv.lines()[0])
    expect run_command("machines records --invoice 427.30 --json")
      == CommandResult { stdout: "{expected}\n" }
  })
}

test "an invoice that's malformed, negative or over the limit is a wrong option" with scenarios {
  amount = each(
    "427.305",
    "1,427.30",
    "427.300",
    "1e3",
    "4.e2",
    "+427",
    ".5",
    "427.",
    "4.2.7",
    "",
    "-427.30",
    "-0",
    "10000000000000.01",
    "99999999999999999999",
  )
  rule = "has to be a plain number from 0 to 10000000000000, with at most 2 decimal places"
  with_tool(() => {
    expect run_command("machines records --invoice={amount}")
      == CommandResult { exit_code: 2, stderr: "chargeback: --invoice {rule} (see --help)\n" }
  })
}

test "the lowest invoice that can be billed is, and so is the largest" with scenarios {
  amount = each("345.59", "10000000000000.00")
  with_tool(() => {
    expect run_command("machines records --policy policy --json --invoice {amount}").stdout
      .starts_with("\{\"total\":{amount},\"machines\":352.90,")
  })
}

test "an invoice that's too low is refused, with the lowest that isn't" with scenarios {
  (pool, amount, lowest) =
    each(("", "345.58", "345.59"), ("", "0", "345.59"), ("general", "352.89", "352.90"))

  with_tool(() => {
    if pool != "" {
      write_file("machines", with_column(machines_csv, ["pool", pool, pool, pool]))
    }

    expect run_command("machines records --policy policy --invoice {amount}") == refusal(
      "the invoice is too far below the machines' cost of 352.90, and must be at least {lowest}"
    )
  })
}
