// What an operator supplies: the prices of machines, records of what ran on them, and any invoice.
import csv
import unicode
import ./money { Invoice }

// Names are compared exactly, so an invisible mark or a stray space would make a second team.
pub type Name = Text
  where is_visible(it), "can't contain an invisible character",
    is_trimmed(it), "can't be empty, or start or end with a space"

fn is_visible(text: Str) -> Bool { text.is_ascii() or not text.chars.any(is_invisible) }

fn is_invisible(char: Char) -> Bool {
  // Some scripts need these.
  is_joiner = char is '\u{200c}' | '\u{200d}'
  is_variation_selector = char is '\u{180b}'..='\u{180d}' | '\u{180f}'
    or char is '\u{fe00}'..='\u{fe0f}' | '\u{e0100}'..='\u{e01ef}'

  unicode.is_default_ignorable(char) and not is_joiner and not is_variation_selector
}

fn is_trimmed(text: Str) -> Bool { not text.is_empty() and unicode.trim(text) == text }

pub type Price = Decimal(6) where it >= 0

// Millicores or MiB. The bounds in precision.stet rely on the limit, which is a million cores or
// almost a PiB. It also catches most memory that's given in bytes.
pub type Quantity = Decimal(3) where 0 <= it <= 1_000_000_000
pub type Capacity = Quantity where it > 0

pub const default_pool: Name = "default"

// A machine's size, price and node pool from `start` until `end`. If any of them changes, the same
// name is given again for the later period.
pub data Machine {
  name: Name,
  start: Moment,
  end: Moment,
  millicores: Capacity,
  mib: Capacity,
  hourly_price: Price,
  pool: Name? = none,
} where start <= end, "it ends before it starts"

Machine is csv.Csv { name as "machine" }

pub fn Machine.pool_name(self) -> Name { @pool else default_pool }

// What one workload reserved from `start` until `end`, and what it used on average in that time.
pub data Record {
  team: Name,
  workload: Name,
  machine: Name,
  start: Moment,
  end: Moment,
  millicores_reserved: Quantity,
  millicores_used: Quantity,
  mib_reserved: Quantity,
  mib_used: Quantity,
} where start <= end, "it ends before it starts"

Record is csv.Csv

// Whether there's an invoice to match. As an optional, it would take the none from a failed check
// of the amount to mean that there isn't.
pub type Invoicing = absent | given(Invoice)

// This is for callers. The library passes an Invoicing all the way down.
pub fn Invoicing.amount(self) -> Invoice? {
  claim self == if result is some(amount) { Invoicing.given(amount) } else { :absent }

  match self {
    :absent => none
    :given(amount) => amount
  }
}
