// Reads the text of the command's two CSV files. It also refuses the slips that a CSV reader would
// let through, and that would change the bills unnoticed.
import csv
import ./inputs { Machine, Record }

pub data BadFile { message: Text }

pub fn read_machines(text: Str) -> List<Machine> {
  check_lines(text)
  check_pool_heading(text)
  decode<Machine>(text, optional_columns: ["pool"])
}

pub fn read_records(text: Str) -> List<Record> {
  check_lines(text)
  decode<Record>(text)
}

fn decode<Row: csv.Csv + Owned>(text: Str, optional_columns: [Str] = []) -> List<Row> {
  options = csv.RecordOptions { allow_missing: optional_columns, trim_cells: true }
  csv.decode<Row>(text, ',', options) catch e { fail BadFile { message: "{e}" } }
}

// What `trim_cells` removes.
const cell_padding = ascii_set(" \t")

fn check_lines(text: Str) {
  // An export that failed often leaves an empty file, which mustn't pass for an idle cluster.
  if text.trim_prefix("\u{feff}").is_blank() { fail BadFile { message: "there's no header row" } }

  check_one_row_per_line(text)
}

// CSV lets a quoted cell span lines, so two stray quotes would hide the rows between them.
fn check_one_row_per_line(text: Str) {
  lines = text.lines()
  for at, line in lines {
    // A last line with no ending has no line break for an open quote to take in. It's left for
    // `decode` to refuse, as a quote that isn't closed.
    has_ending = at + 1 < lines.size or text.ends_with("\n")
    cause = if line.has('\r') {
      "a CR isn't followed by an LF"
    } else if has_ending and leaves_quote_open(line) {
      "a quote isn't closed on that line"
    } else {
      continue
    }

    fail BadFile { message: "there's a line break inside a cell, on line {at + 1} ({cause})" }
  }
}

fn leaves_quote_open(line: Str) -> Bool {
  // Counting first saves parsing every line twice.
  if line.count(`"`) % 2 == 0 { return false }
  _ = csv.rows(line, ',') catch e { return e.kind == :unclosed_quote }
  false
}

// Unknown columns are ignored, so pools under a heading such as Node_Pool would pass for no pools.
fn check_pool_heading(text: Str) {
  reader = csv.named_reader(text, ',') catch e { fail BadFile { message: "{e}" } }
  headings = reader.names.map(name => name.trim_chars(cell_padding))
  if headings.has("pool") { return }

  if headings.first_where(heading => heading.lower_ascii().contains("pool")) is some(heading) {
    message = "there's a column \"{heading}\", but pools are only read from one named \"pool\""
    fail BadFile { message }
  }
}
