// chargeback MACHINES RECORDS [--policy FILE] [--invoice AMOUNT] [--json]
import cli
import io
import json
import system
import ./chargeback { Invoice, Invoicing, Policy }
import ./csv_files { BadFile }
import ./report

// Turns machine prices and workload records into team bills.
data Options {
  machines: cli.File,      // CSV with each machine's size, hourly price and pool
  records: cli.File,       // CSV with what each workload reserved and used
  policy: cli.File?,       // JSON that says how to split prices and spread overheads
  invoice: PlainInvoice?,  // what the provider charged, which the bill then comes to
  json: Bool,              // write the bill as JSON
}

Options is cli.Cli {
  machines as "MACHINES", records as "RECORDS", invoice as "--invoice AMOUNT"
}

// An invoice that's written as digits, with up to two more after a point. A Decimal alone would
// also take 1e3, and 1.500, which in many countries means 1500.
data PlainInvoice { amount: Invoice }

PlainInvoice is StandIn {
  rejection = "has to be a plain number from 0 to 10000000000000, with at most 2 decimal places"

  fn stand_in(self) -> Text { @amount.text() }

  fn from_stand_in(take text: Text) -> PlainInvoice? {
    (whole, fraction) = text.cut('.')
    if not is_digits(whole) { return none }
    if fraction is some(places) and not (is_digits(places) and places.size <= 2) { return none }
    PlainInvoice { amount: try Invoice.of(try chargeback.Money.read(text)) }
  }
}

fn is_digits(text: Str) -> Bool {
  not text.is_empty() and text.bytes.all(byte => byte.is_digit())
}

// Each case holds the message for the user.
type Failure = invalid_input(Text) | read_failed(Text) | write_failed(Text)

fn read_text(file: cli.File) -> Text {
  io.read_text(file.path()) catch e { fail Failure.read_failed("{e.unquoted()}") }
}

fn read_rows<Row: Owned>(file: cli.File, read: fn(Str) -> List<Row> fails BadFile) -> List<Row> {
  text = read_text(file)
  read(text) catch e { fail Failure.invalid_input("{file}: {e.message}") }
}

fn read_policy(file: cli.File) -> Policy {
  text = read_text(file)
  json.decode_strict<Policy>(text) catch e {
    // The error's own text hides a map's keys, so it wouldn't say which pool is at fault.
    message = if e.path.starts_with("pools.") { "\"{e.path}\": {e.reason}" } else { "{e}" }
    fail Failure.invalid_input("{file}: {message}")
  }
}

fn run(options: Options) {
  policy = if options.policy is some(file) { read_policy(file) } else { Policy {} }
  machines = read_rows(options.machines, csv_files.read_machines)
  records = read_rows(options.records, csv_files.read_records)
  invoice: Invoicing = if options.invoice is some(plain) { :given(plain.amount) } else { :absent }
  bill = chargeback.bill(machines, records, policy, invoice) catch e {
    fail Failure.invalid_input("{e}")
  }

  output = if options.json { "{json.encode(bill)}\n" } else { report.bill_text(bill) }
  io.with_stdout(add => add(output)) catch e {
    fail Failure.write_failed("the output is incomplete: {e.text()}")
  }
}

fn main() -> u8 {
  options = cli.read<Options>("chargeback") catch e { return cli.report(e) }
  run(options) catch failure {
    return match failure {
      :invalid_input(message) => report_error(1, message)
      :read_failed(message) => report_error(2, message)
      :write_failed(message) => report_error(3, message)
    }
  }

  0
}

fn report_error(exit_code: u8, message: Str) -> u8 {
  io.report(exit_code, "chargeback: {system.unquoted_line(message)}")
}
