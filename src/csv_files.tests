// How the command reads its CSV files.
import server/scenarios { CommandResult, run_command, write_file }
import ./testing/command {
  bill_txt, line_break_on, lone_cr, machines_csv, machines_with_pools, no_stray_space, open_quote,
  records_csv, refusal, with_column, with_tool, write_cluster,
}

table Mistake | right: Str    | wrong: Str    | message: Str {
  negative    | ",900,"       | ",-900,"      | "millicores_used: must be 0 to 1000000000, on line 2"
  in_bytes    | ",6144"       | ",6442450944" | "mib_used: must be 0 to 1000000000, on line 2"
  no_team     | "kube-system" | " "           | "team: {no_stray_space}, on line 6"
  backward    | "01-28"       | "01-21"       | "it ends before it starts, on line 4"
}

// What an ignored column may hold, and why it's refused if it is.
table Note       | cell: Str    | cause: Str? {
  empty          | ""           | none
  plain          | "prod"       | none
  quoted_empty   | `""`         | none
  quoted_comma   | `"prod, eu"` | none
  doubled_quotes | `""""`       | none
  ditto          | `"`          | open_quote
  left_open      | `"a"",b`     | open_quote
  quoted_lf      | "\"a\nb\""   | open_quote
  quoted_crlf    | "\"\r\n\""   | open_quote
  quoted_cr      | "\"a\r\""    | lone_cr
  unquoted_cr    | "a\rb"       | lone_cr
}

table LineEnd | text: Str {
  lf          | "\n"
  crlf        | "\r\n"
  blank_lines | "\n\r\n\n"
}

// Other columns of a machines file, and how a refusal gives those that mention a pool.
table Extra   | heading: Str | shown: Str? {
  capitalized | "Pool"       | "Pool"
  padded      | " POOLS\t"   | "POOLS"
  prefixed    | "node_pool"  | "node_pool"
  in_a_word   | `"spOoLer"`  | "spOoLer"
  no_break    | "pool\u{a0}" | "pool\u{a0}"
  form_feed   | "pool\u{c}"  | `pool\x0c`
  zone        | "zone"       | none
  nearly      | "po ol"      | none
}

fn misnamed_pool_column(heading: Str) -> CommandResult {
  refusal(
    "machines: there's a column \"{heading}\", but pools are only read from one named \"pool\""
  )
}

test "a bad row is refused with its line" with scenarios {
  mistake = each(Mistake.all)
  with_tool(() => {
    write_file("records", records_csv.replace(mistake.right, mistake.wrong))
    expect run_command("machines records") == refusal("records: {mistake.message}")
  })
}

test "columns are found by name, and the spaces around a cell are trimmed" with scenarios {
  with_tool(() => {
    rows = records_csv.lines().map(row => "note, " + row.split(',').list().reversed().join(" , "))
    write_file("records", rows.join("\n"))
    expect run_command("machines records --policy policy") == CommandResult { stdout: bill_txt }
  })
}

test "a spreadsheet's blank row is skipped, like a blank line" with scenarios {
  with_tool(() => {
    write_file("records", records_csv.replace("\ndata", "\n,,,,,,,,\ndata"))
    expect run_command("machines records --policy policy") == CommandResult { stdout: bill_txt }
  })
}

test "an export may have a byte-order mark, CR LF, padding and blank rows at once" with scenarios {
  var rows = records_csv.lines().map(row => row.split(',').list().reversed().join(" , "))
  rows.insert(3, ",,,,,,,,")
  rows.insert(5, "")
  with_tool(() => {
    write_file("records", "\u{feff}" + rows.join("\r\n"))
    expect run_command("machines records --policy policy") == CommandResult { stdout: bill_txt }
  })
}

test "times may be given in any zone" with scenarios {
  machines = """
    n1,,2027-01-01T05:30:00+05:30,2027-01-01T02:00:00-08:00,4000,4000,1.2
    """
  records = """
    web,api,n1,2027-01-01T00:00:00Z,2027-01-01T10:00:00Z,1000,1000,4000,2000
    data,etl,n1,2027-01-01T06:00:00+01:00,2027-01-01T11:00:00+01:00,1000,500,1000,2000
    """
  policy = `{"price_split": {"processor_percent": 50}, "idle": "unassigned"}`
  expected = """
    Team          Used  Unused  Idle  Shared  Total
    data          1.38    0.37  0.00    0.00   1.75
    web           4.00    2.50  0.00    0.00   6.50
    (unassigned)                3.75    0.00   3.75
    Cluster bill                              12.00

    Statement for data
      Used capacity             1.38
      Reserved but unused       0.37
      Share of idle machines    0.00
      Share of shared services  0.00
      Total                     1.75

      Workload  CPU used  Memory used  CPU unused  Memory unused
      etl           0.38         1.00        0.37           0.00

    Statement for web
      Used capacity             4.00
      Reserved but unused       2.50
      Share of idle machines    0.00
      Share of shared services  0.00
      Total                     6.50

      Workload  CPU used  Memory used  CPU unused  Memory unused
      api           1.50         2.50        0.00           2.50
    """
  with_tool(() => {
    write_cluster(machines, records)
    write_file("policy", policy)
    expect run_command("machines records --policy policy")
      == CommandResult { stdout: "{expected}\n" }
  })
}

test "two ditto marks can't hide a record or a machine" with scenarios {
  spare = "spare,2027-01-01T00:00:00Z,2027-02-01T00:00:00Z,4000,16384,1"
  with_tool(() => {
    write_file("noted", with_column(records_csv, ["note", "prod", `"`, `"`, "", ""]))
    expect run_command("machines noted --policy policy")
      == refusal("noted: {line_break_on(3, open_quote)}")

    write_file("noted", with_column(machines_csv + spare, ["note", "", "prod", `"`, `"`]))
    expect run_command("noted records --policy policy")
      == refusal("noted: {line_break_on(4, open_quote)}")
  })
}

test "every line of a file is billed, or the first that breaks inside a cell is refused" (
  is_machines: Bool,
  has_byte_order_mark: Bool,
  column: u8,
  lines: [(Note?, LineEnd); 6],
) with scenarios {
  (file, original) = if is_machines { ("machines", machines_csv) } else { ("records", records_csv) }
  var text: Text = if has_byte_order_mark { "\u{feff}" } else { "" }
  var refusals = List<CommandResult>()
  for at, row in original.lines() {
    note = lines[at].0 else Note.plain
    if note.cause is some(cause) {
      refusals.push(refusal("{file}: {line_break_on(text.count("\n") + 1, cause)}"))
    }

    var cells = row.split(',').list()
    cells.insert(Int(column) % (cells.size + 1), note.cell)
    text += cells.join(",") + lines[at].1.text
  }

  with_tool(() => {
    write_file(file, text)
    expect run_command("machines records --policy policy")
      == (refusals.first() else CommandResult { stdout: bill_txt })
  })
}

test "a stray quote that takes in no line break isn't blamed on one" with scenarios {
  with_tool(() => {
    write_file("cut", records_csv + `"we`)
    expect run_command("machines cut") == refusal("cut: a quote isn't closed, on line 7")

    write_file("inches", records_csv.replace("cache", `19" rack`))
    expect run_command("machines inches") == refusal(
      "inches: an unquoted cell contains a quote, on line 3 "
        + "(put the whole cell in quotes, and double any quote inside it)"
    )
  })
}

test "a blank pool in the last column means default" with scenarios {
  with_tool(() => {
    write_file("machines", with_column(machines_csv, ["pool", "", "", ""]))
    expect run_command("machines records --policy policy") == CommandResult { stdout: bill_txt }
  })
}

test "a column of pools under another heading is refused" with scenarios {
  heading = each("Pool", "node_pool", "Node_Pool")
  with_tool(() => {
    write_file("machines", machines_with_pools(heading))
    expect run_command("machines records --policy policy") == misnamed_pool_column(heading)
  })
}

test "pools are billed if there's a column for them, and a heading like it is never just ignored" (
  extras: List<Extra>,
  pool_position: u8?,
) with scenarios {
  others = Set.of(extras).keys()
  var columns = others.map(extra => [extra.heading, "x", "y", "z"])
  if pool_position is some(at) {
    columns.insert(Int(at) % (columns.size + 1), [" pool\t", "general", "spot", "spot"])
  }

  var text: Text = machines_csv
  for cells in columns { text = with_column(text, cells) }
  with_tool(() => {
    write_file("machines", text)
    write_file("pooled", machines_with_pools("pool"))
    expected = if pool_position is not none {
      CommandResult { stdout: run_command("pooled records --policy policy").stdout }
    } else if others.filter_map(extra => extra.shown).first() is some(heading) {
      misnamed_pool_column(heading)
    } else {
      CommandResult { stdout: bill_txt }
    }

    expect run_command("machines records --policy policy") == expected
  })
}

test "beside a pool column others are ignored, and so are quoted commas and doubled quotes"
    with scenarios {
  owned = with_column(machines_csv, ["Pool_owner", "ops", "ops", "ops"])
  machines = with_column(owned, ["pool", "general", "spot", "spot"])
  records = with_column(records_csv, ["note", `"prod, eu"`, `""""`, `""""`, "", ""])
  expected = """
    Team           Used  Unused    Idle  Shared   Total
    data          56.19    7.50   19.10    2.44   85.23
    web           75.61   81.32  105.86    4.88  267.67
    (unassigned)                   0.00    0.00    0.00
    Cluster bill                                 352.90

    Pool      Used  Unused    Idle  Shared   Total
    general  83.90   82.33  112.15    7.32  285.70
    spot     47.90    6.49   12.81    0.00   67.20

    Statement for data
      Used capacity             56.19
      Reserved but unused        7.50
      Share of idle machines    19.10
        of which general         6.28
        of which spot           12.82
      Share of shared services   2.44
      Total                     85.23

      Workload  CPU used  Memory used  CPU unused  Memory unused
      training     37.73        10.17        0.00           6.49
      reports       7.09         1.20        1.01           0.00

    Statement for web
      Used capacity              75.61
      Reserved but unused        81.32
      Share of idle machines    105.86
        of which general        105.86
      Share of shared services    4.88
      Total                     267.67

      Workload    CPU used  Memory used  CPU unused  Memory unused
      storefront     20.76        18.63       71.49           6.21
      cache          14.99        21.23        0.00           3.62
    """
  with_tool(() => {
    write_file("machines", machines.replace("\n", "\r\n"))
    write_file("records", records.replace("\n", "\r\n"))
    expect run_command("machines records --policy policy")
      == CommandResult { stdout: "{expected}\n" }
  })
}
