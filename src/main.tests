// The command's output, its policy file, its messages and its exit codes.
import server/scenarios { CommandResult, run_command, start_command, write_file }
import ./testing/command { bill_txt, machines_csv, policy_json, records_csv, refusal, with_tool }

test "the example prints a summary and each team's statement" with scenarios {
  with_tool(() => {
    expect run_command("machines records --policy policy") == CommandResult { stdout: bill_txt }
  })
}

test "a bill is written as JSON" with scenarios {
  with_tool(() => {
    write_file("records", records_csv.lines()[..2].join("\r\n"))
    write_file("policy", `{"price_split": {"processor_percent": 50}, "idle": "unassigned"}`)
    expected = `{"total":352.90,"statements":[{"team":"web","total":107.14,"used":42.86,`
      + `"unused":64.28,"idle":0.00,"shared":0.00,"workloads":[{"name":"storefront",`
      + `"used":{"processor":16.07,"memory":26.79},"unused":{"processor":55.35,"memory":8.93}}],`
      + `"idle_by_pool":[]}],"unassigned":{"total":245.76,"idle":245.76,"shared":0.00,`
      + `"idle_by_pool":[{"pool":"default","idle":245.76}]},`
      + `"pools":[{"pool":"default","total":352.90,"used":42.86,"unused":64.28,"idle":245.76,`
      + `"shared":0.00}]}`
    expect run_command("machines records --policy policy --json")
      == CommandResult { stdout: "{expected}\n" }
  })
}

test "a record that the library refuses is named" with scenarios {
  with_tool(() => {
    write_file("records", records_csv + records_csv.lines()[2])
    expect run_command("machines records") == refusal(
      "web/cache on node-1 from 2027-01-01T00:00:00.000Z to 2027-02-01T00:00:00.000Z: "
        + "it overlaps another record of that workload"
    )
  })
}

test "each other refusal names what's at fault" with scenarios {
  reports = "data/reports on node-1 from 2027-01-25T00:00:00.000Z to 2027-02-28T00:00:00.000Z"
  training = "data/training on spot-2 from 2027-01-10T06:00:00.000Z to 2027-01-19T18:00:00.000Z"
  (file, contents, message): (Str, Text, Text) = each(
    (
      "machines",
      machines_csv.replace("1,2027-01-15", "1,2027-01-14"),
      "machine spot-1 has two prices at 2027-01-14T00:00:00.000Z",
    ),
    (
      "machines",
      machines_csv.replace("0.384", "20000000000"),
      "the machines cost more than 10,000,000,000,000.00",
    ),
    (
      "records",
      records_csv.replace("01-28", "02-28"),
      "{reports}: the machine has no price for some of that time",
    ),
    ("records", records_csv.replace("spot-1", "spot-2"), "{training}: there's no such machine"),
    (
      "policy",
      policy_json.replace("data", "lab"),
      "team data needs a weight in the policy, even if it's 0",
    ),
    (
      "policy",
      policy_json.replace("data", "kube-system"),
      "kube-system is a system team, so it can't have a weight",
    ),
  )

  with_tool(() => {
    write_file(file, contents)
    expect run_command("machines records --policy policy") == refusal(message)
  })
}

test "a team that ran nothing gets a statement with no workloads" with scenarios {
  with_tool(() => {
    write_file("records", records_csv.lines()[0])
    write_file("policy", `{"idle": "by_weights", "weights": {"lab": 0.5}}`)
    statement = """
      Statement for lab
        Used capacity               0.00
        Reserved but unused         0.00
        Share of idle machines    352.90
        Share of shared services    0.00
        Total                     352.90
      """
    expect run_command("machines records --policy policy").stdout.ends_with("\n\n{statement}\n")
  })
}

test "the summary shows what's unassigned under its own headings" with scenarios {
  with_tool(() => {
    write_file(
      "policy",
      `{"system_teams": ["kube-system"], "idle": "unassigned", "shared": "unassigned"}`,
    )
    expect run_command("machines records --policy policy").stdout.lines()[3]
      == "(unassigned)                 124.96    7.32  132.28"
  })
}

test "a missing file, an empty one and a misspelled policy are refused" with scenarios {
  with_tool(() => {
    expect run_command("machines x")
      == CommandResult { exit_code: 2, stderr: "chargeback: x: no such file or folder\n" }

    write_file("empty", "\u{feff}\r\n")
    expect run_command("machines empty") == refusal("empty: there's no header row")

    write_file("policy", `{"idel": "evenly"}`)
    expect run_command("machines records --policy policy")
      == refusal("policy: line 1: idel isn't allowed here. Did you mean idle?")
  })
}

test "a reader that goes away ends the tool with 141" with scenarios {
  with_tool(() => {
    process = start_command("machines records")
    process.close_output()
    expect process.wait_for_exit(1m) == 141
  })
}

test "no policy, an empty one and the README's defaults give the same bill" with scenarios {
  with_tool(() => {
    defaults = `{"price_split": {"gib_per_core": 7.5}, "system_teams": [], "weights": {}, `
      + `"idle": "by_charges", "shared": "by_charges"}`
    write_file("policy", each(`{}`, defaults[..]))
    expect run_command("machines records --policy policy")
      == CommandResult { stdout: run_command("machines records").stdout }
  })
}
