// How the command bills node pools. policies.tests has more on how their idle costs are spread.
import server/scenarios { CommandResult, run_command, write_file }
import ./testing/command { refusal, with_tool, write_cluster }

const gpu_machines = """
  n1,general,2027-01-01T00:00:00Z,2027-01-01T10:00:00Z,4000,4000,1
  g1,gpu,2027-01-01T00:00:00Z,2027-01-01T10:00:00Z,4000,4000,10
  """

const gpu_records = """
  web,api,n1,2027-01-01T00:00:00Z,2027-01-01T10:00:00Z,2000,1000,2000,1000
  data,etl,n1,2027-01-01T00:00:00Z,2027-01-01T10:00:00Z,1000,1000,1000,1000
  web,resize,g1,2027-01-01T00:00:00Z,2027-01-01T10:00:00Z,400,400,400,400
  kube-system,driver,g1,2027-01-01T00:00:00Z,2027-01-01T10:00:00Z,280,280,280,280
  """

test "a team doesn't pay for an idle pool that only another team uses" with scenarios {
  machines = """
    node-1,general,2027-01-01T00:00:00Z,2027-02-01T00:00:00Z,8000,32768,0.384
    gpu-1,gpu,2027-01-01T00:00:00Z,2027-02-01T00:00:00Z,96000,1179648,32.77
    """
  records = """
    web,cache,node-1,2027-01-01T00:00:00Z,2027-02-01T00:00:00Z,500,650,8192,7000
    web,storefront,node-1,2027-01-01T00:00:00Z,2027-02-01T00:00:00Z,4000,900,8192,6144
    ml,training,gpu-1,2027-01-10T00:00:00Z,2027-01-11T00:00:00Z,48000,40000,524288,400000
    """
  expected = """
    Team            Used  Unused       Idle  Shared      Total
    ml            290.15   76.20  24,014.53    0.00  24,380.88
    web            75.96   82.03     127.71    0.00     285.70
    (unassigned)                       0.00    0.00       0.00
    Cluster bill                                     24,666.58

    Pool       Used  Unused       Idle  Shared      Total
    general   75.96   82.03     127.71    0.00     285.70
    gpu      290.15   76.20  24,014.53    0.00  24,380.88

    Statement for ml
      Used capacity                290.15
      Reserved but unused           76.20
      Share of idle machines    24,014.53
        of which gpu            24,014.53
      Share of shared services       0.00
      Total                     24,380.88

      Workload  CPU used  Memory used  CPU unused  Memory unused
      training    126.04       164.11       25.21          50.99

    Statement for web
      Used capacity              75.96
      Reserved but unused        82.03
      Share of idle machines    127.71
        of which general        127.71
      Share of shared services    0.00
      Total                     285.70

      Workload    CPU used  Memory used  CPU unused  Memory unused
      storefront     20.96        18.63       72.20           6.21
      cache          15.14        21.23        0.00           3.62
    """
  with_tool(() => {
    write_cluster(machines, records)
    expect run_command("machines records") == CommandResult { stdout: "{expected}\n" }
  })
}

test "an even spread counts the teams that ran in a pool, and one with none is unassigned"
    with scenarios {
  machines = """
    n1,,2027-01-01T00:00:00Z,2027-01-01T10:00:00Z,4000,4000,1.2
    b1,batch,2027-01-01T00:00:00Z,2027-01-01T10:00:00Z,4000,4000,2
    s1,spare,2027-01-01T00:00:00Z,2027-01-01T10:00:00Z,4000,4000,3
    """
  records = """
    web,api,n1,2027-01-01T00:00:00Z,2027-01-01T10:00:00Z,1000,1000,1000,1000
    web,probe,b1,2027-01-01T05:00:00Z,2027-01-01T05:00:00Z,1000,1000,1000,1000
    data,etl,b1,2027-01-01T00:00:00Z,2027-01-01T10:00:00Z,2000,2000,2000,2000
    ml,notebook,b1,2027-01-01T00:00:00Z,2027-01-01T01:00:00Z,0,0,0,0
    kube-system,dns,s1,2027-01-01T00:00:00Z,2027-01-01T10:00:00Z,400,400,400,400
    """
  policy = `{"price_split": {"processor_percent": 50}, "system_teams": ["kube-system"],`
    + ` "idle": "evenly", "shared": "evenly"}`
  expected = `{"total":62.00,"statements":[{"team":"data","total":19.00,"used":10.00,"unused":0.00,`
    + `"idle":8.00,"shared":1.00,"workloads":[{"name":"etl","used":{"processor":5.00,`
    + `"memory":5.00},"unused":{"processor":0.00,"memory":0.00}}],`
    + `"idle_by_pool":[{"pool":"batch","idle":5.00},{"pool":"default","idle":3.00}]},`
    + `{"team":"ml","total":9.00,"used":0.00,"unused":0.00,"idle":8.00,"shared":1.00,`
    + `"workloads":[{"name":"notebook","used":{"processor":0.00,"memory":0.00},`
    + `"unused":{"processor":0.00,"memory":0.00}}],"idle_by_pool":[{"pool":"batch",`
    + `"idle":5.00},{"pool":"default","idle":3.00}]},`
    + `{"team":"web","total":7.00,"used":3.00,"unused":0.00,"idle":3.00,"shared":1.00,`
    + `"workloads":[{"name":"api","used":{"processor":1.50,"memory":1.50},`
    + `"unused":{"processor":0.00,"memory":0.00}},{"name":"probe","used":{"processor":0.00,`
    + `"memory":0.00},"unused":{"processor":0.00,"memory":0.00}}],`
    + `"idle_by_pool":[{"pool":"default","idle":3.00}]}],`
    + `"unassigned":{"total":27.00,"idle":27.00,"shared":0.00,"idle_by_pool":[{"pool":"spare",`
    + `"idle":27.00}]},`
    + `"pools":[{"pool":"batch","total":20.00,"used":10.00,"unused":0.00,"idle":10.00,`
    + `"shared":0.00},{"pool":"default","total":12.00,"used":3.00,"unused":0.00,"idle":9.00,`
    + `"shared":0.00},{"pool":"spare","total":30.00,"used":0.00,"unused":0.00,"idle":27.00,`
    + `"shared":3.00}]}`
  with_tool(() => {
    write_cluster(machines, records)
    write_file("policy", policy)
    expect run_command("machines records --policy policy --json")
      == CommandResult { stdout: "{expected}\n" }
  })
}

test "naming the default pool changes nothing in the text" with scenarios {
  machines = """
    n1,,2027-01-01T00:00:00Z,2027-01-01T01:00:00Z,4000,4000,0.05
    n2,default,2027-01-01T00:00:00Z,2027-01-01T01:00:00Z,4000,4000,1
    """
  records = """
    web,api,n1,2027-01-01T00:00:00Z,2027-01-01T01:00:00Z,4000,4000,4000,4000
    """
  policy = `{"price_split": {"processor_percent": 50}}`
  expected = """
    Team          Used  Unused  Idle  Shared  Total
    web           0.05    0.00  1.00    0.00   1.05
    (unassigned)                0.00    0.00   0.00
    Cluster bill                               1.05

    Statement for web
      Used capacity             0.05
      Reserved but unused       0.00
      Share of idle machines    1.00
      Share of shared services  0.00
      Total                     1.05

      Workload  CPU used  Memory used  CPU unused  Memory unused
      api           0.03         0.02        0.00           0.00
    """
  with_tool(() => {
    write_cluster(machines, records)
    write_file("policy", policy)
    expect run_command("machines records --policy policy")
      == CommandResult { stdout: "{expected}\n" }
  })
}

test "a record that spans a change of pool follows each pool's price split" with scenarios {
  machines = """
    n1,,2027-01-01T00:00:00Z,2027-01-01T10:00:00Z,4000,4000,1
    n1,batch,2027-01-01T10:00:00Z,2027-01-01T20:00:00Z,4000,4000,1
    """
  records = """
    web,api,n1,2027-01-01T05:00:00Z,2027-01-01T15:00:00Z,2000,1000,1000,1000
    data,etl,n1,2027-01-01T10:00:00Z,2027-01-01T20:00:00Z,1000,1000,1000,1000
    """
  policy = `{"price_split": {"processor_percent": 50},`
    + ` "pools": {"batch": {"price_split": {"processor_percent": 100}}}}`
  expected = `{"total":20.00,"statements":[{"team":"data","total":5.00,"used":2.50,"unused":0.00,`
    + `"idle":2.50,"shared":0.00,"workloads":[{"name":"etl","used":{"processor":2.50,`
    + `"memory":0.00},"unused":{"processor":0.00,"memory":0.00}}],`
    + `"idle_by_pool":[{"pool":"batch","idle":2.50}]},`
    + `{"team":"web","total":15.00,"used":2.50,"unused":1.88,"idle":10.62,"shared":0.00,`
    + `"workloads":[{"name":"api","used":{"processor":1.88,"memory":0.62},`
    + `"unused":{"processor":1.88,"memory":0.00}}],"idle_by_pool":[{"pool":"batch",`
    + `"idle":2.50},{"pool":"default","idle":8.12}]}],`
    + `"unassigned":{"total":0.00,"idle":0.00,"shared":0.00,"idle_by_pool":[]},`
    + `"pools":[{"pool":"batch","total":10.00,"used":3.75,"unused":1.25,"idle":5.00,`
    + `"shared":0.00},{"pool":"default","total":10.00,"used":1.25,"unused":0.63,"idle":8.12,`
    + `"shared":0.00}]}`
  with_tool(() => {
    write_cluster(machines, records)
    write_file("policy", policy)
    expect run_command("machines records --policy policy --json")
      == CommandResult { stdout: "{expected}\n" }
  })
}

test "a pool's own weights bill teams that didn't run there, and exempt those that did"
    with scenarios {
  policy = `{"price_split": {"processor_percent": 50}, "system_teams": ["kube-system"],`
    + ` "pools": {"gpu": {"idle": "by_weights", "weights": {"ml": 3, "data": 1}}}}`
  expected = """
    Team           Used  Unused   Idle  Shared   Total
    data           2.50    0.00  21.58    1.00   25.08
    ml             0.00    0.00  62.25    0.00   62.25
    web           12.50    2.50   1.67    6.00   22.67
    (unassigned)                  0.00    0.00    0.00
    Cluster bill                                110.00

    Pool      Used  Unused   Idle  Shared   Total
    general   5.00    2.50   2.50    0.00   10.00
    gpu      10.00    0.00  83.00    7.00  100.00

    Statement for data
      Used capacity              2.50
      Reserved but unused        0.00
      Share of idle machines    21.58
        of which general         0.83
        of which gpu            20.75
      Share of shared services   1.00
      Total                     25.08

      Workload  CPU used  Memory used  CPU unused  Memory unused
      etl           1.25         1.25        0.00           0.00

    Statement for ml
      Used capacity              0.00
      Reserved but unused        0.00
      Share of idle machines    62.25
        of which gpu            62.25
      Share of shared services   0.00
      Total                     62.25

    Statement for web
      Used capacity             12.50
      Reserved but unused        2.50
      Share of idle machines     1.67
        of which general         1.67
      Share of shared services   6.00
      Total                     22.67

      Workload  CPU used  Memory used  CPU unused  Memory unused
      api           1.25         1.25        1.25           1.25
      resize        5.00         5.00        0.00           0.00
    """
  with_tool(() => {
    write_cluster(gpu_machines, gpu_records)
    write_file("policy", policy)
    expect run_command("machines records --policy policy")
      == CommandResult { stdout: "{expected}\n" }
  })
}

test "pools follow the top level's weights, and their totals round to the bill" with scenarios {
  machines = """
    n1,c,2027-01-01T00:00:00Z,2027-01-01T01:00:00Z,4000,4000,0.335
    n2,b,2027-01-01T00:00:00Z,2027-01-01T01:00:00Z,4000,4000,0.335
    n3,a,2027-01-01T00:00:00Z,2027-01-01T01:00:00Z,4000,4000,0.335
    """
  policy = `{"idle": "by_weights", "weights": {"data": 1, "web": 1},`
    + ` "pools": {"c": {"idle": "unassigned"}}}`
  expected = `{"total":1.01,"statements":[{"team":"data","total":0.34,"used":0.00,"unused":0.00,`
    + `"idle":0.34,"shared":0.00,"workloads":[],"idle_by_pool":[{"pool":"a","idle":0.17},`
    + `{"pool":"b","idle":0.17}]},`
    + `{"team":"web","total":0.34,"used":0.00,"unused":0.00,"idle":0.34,"shared":0.00,`
    + `"workloads":[],"idle_by_pool":[{"pool":"a","idle":0.17},{"pool":"b","idle":0.17}]}],`
    + `"unassigned":{"total":0.33,"idle":0.33,"shared":0.00,"idle_by_pool":[{"pool":"c",`
    + `"idle":0.33}]},`
    + `"pools":[{"pool":"a","total":0.34,"used":0.00,"unused":0.00,"idle":0.34,"shared":0.00},`
    + `{"pool":"b","total":0.34,"used":0.00,"unused":0.00,"idle":0.34,"shared":0.00},`
    + `{"pool":"c","total":0.33,"used":0.00,"unused":0.00,"idle":0.33,"shared":0.00}]}`
  with_tool(() => {
    write_cluster(machines, "")
    write_file("policy", policy)
    expect run_command("machines records --policy policy --json")
      == CommandResult { stdout: "{expected}\n" }
  })
}

test "a mistake in a pool's policy is refused by name" with scenarios {
  (policy, message): (Str, Str) = each(
    (
      `{"pools": {"gpus": {"idle": "unassigned"}}}`,
      "the policy names pool gpus, but no machine is in it",
    ),
    (`{"pools": {"default": {}}}`, "the policy names pool default, but no machine is in it"),
    (
      `{"system_teams": ["kube-system"], "pools": {"gpu": {"weights": {"ml": 1, "kube-system": 0}}}}`,
      "kube-system is a system team, so it can't have a weight",
    ),
    (
      `{"pools": {"gpu": {"shared": "evenly"}}}`,
      `policy: "pools.gpu.shared": line 1: the name at column 20 isn't allowed here`,
    ),
    (`{"pools": {"gpu": {"weights": null}}}`, `policy: "pools.gpu.weights": is null`),
    (`{"pools": {"gpu": {}, "gpu": {}}}`, `policy: "pools.gpu": appears twice`),
  )

  with_tool(() => {
    write_cluster(gpu_machines, gpu_records)
    write_file("policy", policy)
    expect run_command("machines records --policy policy") == refusal(message)
  })
}
