// Lays out a bill for people to read.
import printf
import unicode
import ./bills { Bill, Statement }
import ./inputs { default_pool }
import ./money { Money }

// Returns the summary, any table of pools, and then each team's statement.
pub fn bill_text(bill: Bill) -> Text {
  var text = summary_text(bill)
  has_pools = names_pools(bill)
  if has_pools { text += "\n{pools_text(bill)}" }
  for statement in bill.statements { text += "\n{statement_text(statement, has_pools)}" }
  text
}

pub fn names_pools(bill: Bill) -> Bool { bill.pools.any(each => each.pool != default_pool) }

pub fn summary_text(bill: Bill) -> Text {
  var rows: List<List<Text>> = [["Team", "Used", "Unused", "Idle", "Shared", "Total"]]
  for each in bill.statements {
    rows.push(row(each.team, [each.used, each.unused, each.idle, each.shared, each.total]))
  }

  rest = bill.unassigned
  rows.push(row("(unassigned)", [none, none, rest.idle, rest.shared, rest.total]))
  rows.push(row("Cluster bill", [none, none, none, none, bill.total]))
  if bill.machines is some(cost) {
    rows.push(row("  of which machines", [none, none, none, none, cost]))
  }

  columns(rows)
}

pub fn pools_text(bill: Bill) -> Text {
  var rows: List<List<Text>> = [["Pool", "Used", "Unused", "Idle", "Shared", "Total"]]
  for each in bill.pools {
    rows.push(row(each.pool, [each.used, each.unused, each.idle, each.shared, each.total]))
  }

  columns(rows)
}

// Returns one team's statement, which shows nothing of the other teams. With `by_pool`, it breaks
// down the idle share.
pub fn statement_text(statement: Statement, by_pool: Bool = false) -> Text {
  title = "Statement for {printf.replace_control_chars(statement.team)}"
  var rows: List<List<Text>> = [
    row("  Used capacity", [statement.used]),
    row("  Reserved but unused", [statement.unused]),
    row("  Share of idle machines", [statement.idle]),
  ]
  if by_pool {
    for each in statement.idle_by_pool { rows.push(row("    of which {each.pool}", [each.idle])) }
  }

  rows.push(row("  Share of shared services", [statement.shared]))
  rows.push(row("  Total", [statement.total]))
  headings = columns(rows)
  if statement.workloads.is_empty() { return "{title}\n{headings}" }
  "{title}\n{headings}\n{workloads_text(statement)}"
}

// The workloads with the most to save come first.
fn workloads_text(statement: Statement) -> Text {
  var rows: List<List<Text>> = [
    ["  Workload", "CPU used", "Memory used", "CPU unused", "Memory unused"],
  ]
  by_waste = statement.workloads.sorted_by(each => -(each.unused.processor + each.unused.memory))
  for each in by_waste {
    rows.push(row("  {each.name}", [
      each.used.processor,
      each.used.memory,
      each.unused.processor,
      each.unused.memory,
    ]))
  }

  columns(rows)
}

// A none leaves its cell blank.
fn row(label: Str, amounts: [Money?]) -> List<Text> {
  var cells: List<Text> = [label]
  for amount in amounts {
    cells.push(amount.map(value => value.text().with_commas()) else "")
  }

  cells
}

fn columns(rows: [List<Text>]) -> Text {
  unicode.format_table(rows, [:left, :right, :right, :right, :right, :right])
}
