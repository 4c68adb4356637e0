// chargeback MACHINES RECORDS [--policy FILE] [--invoice AMOUNT] [--json]
import cli
import csv
import io
import json
import system
import ./chargeback { Invoice, Invoicing, Machine, Policy, Record }
import ./report

// Turns machine prices and workload records into team bills.
data Options {
  machines: cli.File,      // CSV with each machine's size, hourly price and pool
  records: cli.File,       // CSV with what each workload reserved and used
  policy: cli.File?,       // JSON that says how to split prices and spread overheads
  invoice: PlainInvoice?,  // what the provider charged, which the bill then comes to
  json: Bool,              // write the bill as JSON
}

Options is cli.Cli {
  machines as "MACHINES", records as "RECORDS", invoice as "--invoice AMOUNT"
}

// An invoice that's written as digits, with up to two more after a point. A Decimal alone would
// also take 1e3, and 1.500, which in many countries means 1500.
data PlainInvoice { amount: Invoice }

PlainInvoice is StandIn {
  rejection = "has to be a plain number from 0 to 10000000000000, with at most 2 decimal places"

  fn stand_in(self) -> Text { @amount.text() }

  fn from_stand_in(take text: Text) -> PlainInvoice? {
    (whole, fraction) = text.cut('.')
    if not is_digits(whole) { return none }
    if fraction is some(places) and not (is_digits(places) and places.size <= 2) { return none }
    PlainInvoice { amount: try Invoice.of(try chargeback.Money.read(text)) }
  }
}

fn is_digits(text: Str) -> Bool {
  not text.is_empty() and text.bytes.all(byte => byte.is_digit())
}

// Each case holds the message for the user.
type Failure = invalid_input(Text) | read_failed(Text) | write_failed(Text)

fn read_text(file: cli.File) -> Text {
  io.read_text(file.path()) catch e { fail Failure.read_failed("{e.unquoted()}") }
}

fn read_rows<Row: csv.Csv + Owned>(file: cli.File, optional_columns: [Str] = []) -> List<Row> {
  text = read_text(file)

  // An export that failed often leaves an empty file, which mustn't pass for an idle cluster.
  if text.trim_prefix("\u{feff}").is_blank() {
    fail Failure.invalid_input("{file}: there's no header row")
  }

  check_one_row_per_line(file, text)
  for column in optional_columns { check_not_misnamed(file, text, column) }
  options = csv.RecordOptions { allow_missing: optional_columns, trim_cells: true }
  csv.decode<Row>(text, ',', options) catch e { fail Failure.invalid_input("{file}: {e}") }
}

// CSV lets a quoted cell span lines, so two stray quotes would hide the rows between them.
fn check_one_row_per_line(file: cli.File, text: Str) {
  lines = text.lines()
  for at, line in lines {
    has_ending = at + 1 < lines.size or text.ends_with("\n")
    cause = if line.has('\r') {
      "a CR isn't followed by an LF"
    } else if has_ending and leaves_quote_open(line) {
      "a quote isn't closed on that line"
    } else {
      continue
    }

    message = "there's a line break inside a cell, on line {at + 1} ({cause})"
    fail Failure.invalid_input("{file}: {message}")
  }
}

fn leaves_quote_open(line: Str) -> Bool {
  // Counting first saves parsing every line twice.
  if line.count(`"`) % 2 == 0 { return false }
  _ = csv.rows(line, ',') catch e { return e.kind == :unclosed_quote }
  false
}

// Unknown columns are ignored, so an optional one under a similar heading would pass for absent.
fn check_not_misnamed(file: cli.File, text: Str, column: Str) {
  reader = csv.named_reader(text, ',') catch e { fail Failure.invalid_input("{file}: {e}") }
  headings = reader.names.map(name => name.trim_chars(cell_padding))
  if headings.has(column) { return }

  if headings.first_where(heading => heading.lower_ascii().contains(column)) is some(heading) {
    message =
      "there's a column \"{heading}\", but {column}s are only read from one named \"{column}\""
    fail Failure.invalid_input("{file}: {message}")
  }
}

// What `trim_cells` removes.
const cell_padding = ascii_set(" \t")

fn read_policy(file: cli.File) -> Policy {
  text = read_text(file)
  json.decode_strict<Policy>(text) catch e {
    // The error's own text hides a map's keys, so it wouldn't say which pool is at fault.
    message = if e.path.starts_with("pools.") { "\"{e.path}\": {e.reason}" } else { "{e}" }
    fail Failure.invalid_input("{file}: {message}")
  }
}

fn run(options: Options) {
  policy = if options.policy is some(file) { read_policy(file) } else { Policy {} }
  machines = read_rows<Machine>(options.machines, optional_columns: ["pool"])
  records = read_rows<Record>(options.records)
  invoice: Invoicing = if options.invoice is some(plain) { :given(plain.amount) } else { :absent }
  bill = chargeback.bill(machines, records, policy, invoice) catch e {
    fail Failure.invalid_input("{e}")
  }

  output = if options.json { "{json.encode(bill)}\n" } else { report.bill_text(bill) }
  io.with_stdout(add => add(output)) catch e {
    fail Failure.write_failed("the output is incomplete: {e.text()}")
  }
}

fn main() -> u8 {
  options = cli.read<Options>("chargeback") catch e { return cli.report(e) }
  run(options) catch failure {
    return match failure {
      :invalid_input(message) => report_error(1, message)
      :read_failed(message) => report_error(2, message)
      :write_failed(message) => report_error(3, message)
    }
  }

  0
}

fn report_error(exit_code: u8, message: Str) -> u8 {
  io.report(exit_code, "chargeback: {system.unquoted_line(message)}")
}
