// Runs the real main on a simulated machine, and writes its files.
import server/scenarios { CommandResult, write_file }
import ../main

pub const machines_csv: Str = embed "../../example/machines.csv"
pub const records_csv: Str = embed "../../example/records.csv"
pub const policy_json: Str = embed "../../example/policy.json"
pub const bill_txt: Str = embed "../../example/bill.txt"

// The files of example/ are there as "machines", "records" and "policy".
pub fn with_tool(scene: fn()) {
  scenarios.run(
    main.main,
    autostart: false,
    files: [("machines", machines_csv), ("records", records_csv), ("policy", policy_json)],
    scene,
  )
}

pub fn refusal(message: Str) -> CommandResult {
  CommandResult { exit_code: 1, stderr: "chargeback: {message}\n" }
}

// Replaces both files. It takes rows with no header, and a machine's pool is its second cell.
pub fn write_cluster(machines: Str, records: Str) {
  write_file("machines", "machine,pool,start,end,millicores,mib,hourly_price\n{machines}")
  write_file("records", "{records_csv.lines()[0]}\n{records}")
}

// Adds a last column, whose heading is the first of those cells.
pub fn with_column(file: Str, cells: [Str]) -> Text {
  var text = ""
  for at, line in file.lines() { text += "{line},{cells[at]}\n" }
  text
}

pub fn machines_with_pools(heading: Str) -> Text {
  with_column(machines_csv, [heading, "general", "spot", "spot"])
}

pub const open_quote = "a quote isn't closed on that line"
pub const lone_cr = "a CR isn't followed by an LF"

pub fn line_break_on(line: Int, cause: Str) -> Text {
  "there's a line break inside a cell, on line {line} ({cause})"
}

// What a refusal says of a bad name.
pub const no_stray_space = "can't be empty, or start or end with a space"
pub const no_invisible = "can't contain an invisible character"
