// What a name may hold, and what it can't do to a bill, in the library and in the command.
import server/scenarios { CommandResult, run_command, write_file }
import ./chargeback { Record, bill }
import ./inputs { Name }
import ./report
import ./testing/command {
  line_break_on, machines_csv, machines_with_pools, no_invisible, no_stray_space, open_quote,
  records_csv, refusal, with_tool, write_cluster,
}
import ./testing/samples { machine, record }

// Unicode's White_Space characters.
const spaces = "\t\n\u{b}\u{c}\r \u{85}\u{a0}\u{1680}\u{2000}\u{2001}\u{2002}\u{2003}\u{2004}"
  + "\u{2005}\u{2006}\u{2007}\u{2008}\u{2009}\u{200a}\u{2028}\u{2029}\u{202f}\u{205f}\u{3000}"

// Unicode's Default_Ignorable_Code_Point, less Join_Control and Variation_Selector.
table is_refused(code: Int) -> Bool {
  0xad or 0x34f or 0x61c or 0x115f..=0x1160 or 0x17b4..=0x17b5 or 0x180e => true
  0x200b or 0x200e..=0x200f or 0x202a..=0x202e or 0x2060..=0x206f => true
  0x3164 or 0xfeff or 0xffa0 or 0xfff0..=0xfff8 => true
  0x1bca0..=0x1bca3 or 0x1d173..=0x1d17a or 0xe0000..=0xe00ff or 0xe01f0..=0xe0fff => true
  else => false
}

test "a name may have white space inside it, but none at either end" {
  space = each(spaces.char_list())
  word = each("web", "é", "日本語", "ന്\u{200d}")  // That joiner is part of a Malayalam letter.
  expect Name.of("{word}{space}{word}") is not none
  expect Name.of("{space}{word}") is none
  expect Name.of("{word}{space}") is none
  expect Name.of("{space}") is none
}

test "a name may hold any character but an invisible one, wherever that stands" {
  set_time_limit(120s)
  for code in 0..=0x10ffff {
    char = Char.of(u32(code)) else continue
    if is_refused(code) {
      expect Name.of("{char}") is none and Name.of("a{char}b") is none
      expect Name.of("{char}é") is none and Name.of("é{char}") is none
    } else {
      expect Name.of("a{char}b") is not none
    }
  }
}

test "names that only look alike are different teams" {
  teams: List<Name> = ["caf\u{e9}", "cafe\u{301}", "caf\u{e9}\u{200c}", "caf\u{e9}\u{fe0f}"]
  actual = bill([machine("a", 0, 1, 1)], teams.map(team => record(team, 0, 1)))
  expect actual.statements.map(statement => statement.team) == teams.sorted()
}

test "a no-break space can't make a second team, or hide a system team" with scenarios {
  with_tool(() => {
    write_file("repeated", records_csv + records_csv.lines()[2].replace("web", "web\u{a0}"))
    expect run_command("machines repeated")
      == refusal("repeated: team: {no_stray_space}, on line 7")

    write_file("policy", "\{\"system_teams\": [\"kube-system\u{a0}\"]}")
    expect run_command("machines records --policy policy")
      == refusal("policy: \"system_teams[0]\": {no_stray_space}")
  })
}

test "an invisible mark can't make a second team" with scenarios {
  with_tool(() => {
    write_file("records", records_csv.replace("web,cache", "web\u{200e},cache"))
    write_file("policy", `{"system_teams": ["kube-system"]}`)
    expect run_command("machines records --policy policy")
      == refusal("records: team: {no_invisible}, on line 3")
  })
}

test "an invisible character in any name is located as a stray space is" with scenarios {
  (file, contents): (Str, Text) = each(
    ("machines", machines_csv.replace("spot-1", "spot-1#")),
    ("machines", machines_with_pools("pool").replace("general", "general#")),
    ("records", records_csv.replace("data", "#data")),
    ("records", records_csv.replace("cache", "cache#")),
    ("records", records_csv.replace("spot-1", "spot-1#")),
    ("policy", `{"system_teams": ["ops", "kube-system#"]}`),
    ("policy", `{"weights": {"web#": 1}}`),
    ("policy", `{"pools": {"default#": {}}}`),
    ("policy", `{"pools": {"default": {"weights": {"web#": 1}}}}`),
  )

  mark = each("\u{ad}", "\u{200b}", "\u{feff}")
  with_tool(() => {
    write_file(file, contents.replace("#", "\u{a0}"))
    for_a_space = run_command("machines records --policy policy").stderr
    expected = for_a_space.replace(no_stray_space, no_invisible)
    expect expected.contains(no_invisible)

    write_file(file, contents.replace("#", mark))
    expect run_command("machines records --policy policy")
      == CommandResult { exit_code: 1, stderr: expected.replace("\u{a0}", mark) }
  })
}

test "a pool's name follows the rules for names, and can't control the terminal" with scenarios {
  with_tool(() => {
    rest = "2027-01-01T00:00:00Z,2027-02-01T00:00:00Z,8000,32768,1"
    write_cluster("node-1,gpu\u{a0},{rest}", "")
    expect run_command("machines records") == refusal("machines: pool: {no_stray_space}, on line 2")

    write_cluster("node-1, \t,{rest}\nnode-2,\"\",{rest}", "")
    expect run_command("machines records --json").stdout
      .contains(`"pools":[{"pool":"default","total":1488.00,`)

    write_cluster("node-1,\"x\u{1b}[2J\nForged\",{rest}", records_csv.lines()[1])
    expect run_command("machines records") == refusal("machines: {line_break_on(2, open_quote)}")

    write_cluster("node-1,x\u{1b}[2JWiped,{rest}", records_csv.lines()[1])
    output = run_command("machines records").stdout
    expect output.count("Wiped") == 2 and not output.contains("\u{1b}")
  })
}

test "a name can't forge a line of the report, or control the terminal" with scenarios {
  with_tool(() => {
    write_file("records", records_csv.replace("web,cache", "x\u{1b}[2JWiped,x\u{1b}[2JWiped"))
    write_file("policy", `{"weights": {"x\u001b[2J\nForged": 1}}`)
    output = run_command("machines records --policy policy").stdout
    expect output.count("Wiped") == 3 and output.count("Forged") == 2
    expect not output.contains("\nForged") and not output.contains("\u{1b}")
  })
}

test "a team, a workload or a pool from the library can't forge a line either" {
  forged: Name = "x\u{1b}[2J\nForged"
  job = Record { ..record(forged, 0, 1, cores: (1, 1)), workload: forged }
  output = report.bill_text(bill([machine("a", 0, 1, 1, pool: forged)], [job]))
  expect output.count("Forged") == 5
  expect not output.contains("\nForged") and not output.contains("\u{1b}")
}
