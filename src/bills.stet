// Rounds a ledger into statements. It works from the top down: the cluster's bill, each team's
// total, its four headings, and then its workloads and pools. So every level adds up, and no
// subtotal gathers the rounding of the lines below it. The pools are rounded in the same way, apart
// from the teams.
import json { Json }
import ./dues { Column }
import ./inputs { Name }
import ./ledger { Account, Ledger, Overhead }
import ./money { Cost, Money, is_nearest_cent, is_within_a_cent, round_parts }
import ./pools { PoolAccount }

// Statements and pools are in the order of their names.
pub data Bill {
  total: Money,
  machines: Money? = none,  // What the machines cost, if `total` is an invoice.
  statements: List<Statement>,
  unassigned: Remainder,
  pools: List<PoolCost>,
}

Bill is Json

// What the policy gave to no team.
pub data Remainder { total: Money, idle: Money, shared: Money, idle_by_pool: List<PoolIdle> }

pub data Statement {
  team: Name,
  total: Money,
  used: Money,
  unused: Money,  // The cost of reserving more than the team needed.
  idle: Money,
  shared: Money,
  workloads: List<Workload>,  // These break down `used` and `unused`, in the order of their names.
  idle_by_pool: List<PoolIdle>,
}

// These break down an idle amount, in the order of the pools' names. Those of 0.00 are left out.
pub data PoolIdle { pool: Name, idle: Money }

pub spec fn idle_in(lines: [PoolIdle], pool: Name) -> Money {
  if lines.first_where(line => line.pool == pool) is some(line) { line.idle } else { 0 }
}

pub spec fn breaks_down(lines: [PoolIdle], idle: Money) -> Bool {
  lines.sum(line => line.idle) == idle
    and lines.all_distinct(line => line.pool)
    and every line in lines { line.idle > 0 }
}

pub spec fn settles_idle(lines: [PoolIdle], overhead: Overhead) -> Bool {
  every pool: Name {
    is_within_a_cent(idle_in(lines, pool), overhead.part(:idle(pool)))
  }
}

pub data Workload { name: Name, used: ByResource, unused: ByResource }
pub data ByResource { processor: Money, memory: Money }

// What a pool's machines cost. `used` and `unused` are the paying teams' charges there, and
// `shared` is the system teams'. In `default`, `shared` and `total` include an invoice's
// difference.
pub data PoolCost {
  pool: Name,
  total: Money,
  used: Money,
  unused: Money,
  idle: Money,
  shared: Money,
}

pub spec fn PoolCost.adds_up(self) -> Bool { @total == @used + @unused + @idle + @shared }

pub spec fn PoolCost.has_no_credit(self) -> Bool {
  @used >= 0 and @unused >= 0 and @idle >= 0 and @shared >= 0
}

pub spec fn PoolCost.settles(self, account: PoolAccount) -> Bool {
  is_within_a_cent(@total, account.exact_total())
    and is_within_a_cent(@used, account.under(:used))
    and is_within_a_cent(@unused, account.under(:unused))
    and is_within_a_cent(@idle, account.idle)
    and is_within_a_cent(@shared, account.shared)
}

pub spec fn settles_pools(rows: [PoolCost], pools: Map<Name, PoolAccount>) -> Bool {
  is_permutation(rows.map(row => row.pool), pools.keys()) and every row in rows {
    pools.get(row.pool) is some(account) and row.settles(account)
  }
}

pub spec fn Statement.adds_up(self) -> Bool {
  @total == @used + @unused + @idle + @shared
    and breaks_down(@idle_by_pool, @idle)
    and @used == @workloads.sum(each => each.used.processor + each.used.memory)
    and @unused == @workloads.sum(each => each.unused.processor + each.unused.memory)
}

pub spec fn Statement.has_no_credit(self) -> Bool {
  @used >= 0
    and @unused >= 0
    and @idle >= 0
    and @shared >= 0
    and every each in @workloads { each.used.has_no_credit() and each.unused.has_no_credit() }
}

spec fn ByResource.has_no_credit(self) -> Bool { @processor >= 0 and @memory >= 0 }

// True if the line has that cost in that column, rounded up or down, or has no such column.
pub spec fn Workload.shows(self, column: Column, cost: Int) -> Bool {
  match (column.heading, column.resource) {
    (:used, :processor) => is_within_a_cent(@used.processor, cost)
    (:used, :memory) => is_within_a_cent(@used.memory, cost)
    (:unused, :processor) => is_within_a_cent(@unused.processor, cost)
    (:unused, :memory) => is_within_a_cent(@unused.memory, cost)
    (:unrounded, _) => true
  }
}

pub spec fn Statement.names(self) -> List<Name> { @workloads.map(workload => workload.name) }
pub spec fn Bill.teams(self) -> List<Name> { @statements.map(statement => statement.team) }

// True if each amount in the statement is the same amount in the account, rounded up or down.
pub spec fn Statement.settles(self, account: Account) -> Bool {
  @team == account.team
    and is_within_a_cent(@total, account.exact_total())
    and is_within_a_cent(@used, account.under(:used))
    and is_within_a_cent(@unused, account.under(:unused))
    and is_within_a_cent(@idle, account.overhead.exact_idle())
    and settles_idle(@idle_by_pool, account.overhead)
    and is_within_a_cent(@shared, account.overhead.shared)
    and is_permutation(@names(), account.workloads.keys())
    and every workload in @workloads {
      every column: Column {
        workload.shows(column, account.amount(workload.name, column))
      }
    }
}

// True if each account has one statement, which settles it, and the rest is the books' too.
pub spec fn Bill.settles(self, books: Ledger) -> Bool {
  is_permutation(@teams(), books.accounts.keys())
    and settles_pools(@pools, books.pools)
    and is_within_a_cent(@unassigned.idle, books.unassigned.exact_idle())
    and settles_idle(@unassigned.idle_by_pool, books.unassigned)
    and is_within_a_cent(@unassigned.shared, books.unassigned.shared)
    and every statement in @statements {
      books.accounts.get(statement.team) is some(account) and statement.settles(account)
    }
}

pub spec fn Bill.has_margins(self, books: Ledger) -> Bool {
  every statement in @statements {
    books.accounts.get(statement.team) is some(account)
      and money.has_margin(statement.total, account.exact_total(), money.cent / 500_000)
  }
}

pub spec fn Bill.adds_up(self) -> Bool {
  @total == @statements.sum(statement => statement.total) + @unassigned.total
    and @unassigned.total == @unassigned.idle + @unassigned.shared
    and breaks_down(@unassigned.idle_by_pool, @unassigned.idle)
    and @total == @pools.sum(pool => pool.total)
    and (every pool in @pools { pool.adds_up() })
    and every statement in @statements { statement.adds_up() }
}

// The totals are left out, since `adds_up` makes them sums of these.
pub spec fn Bill.has_no_credit(self) -> Bool {
  @unassigned.idle >= 0
    and @unassigned.shared >= 0
    and (every statement in @statements { statement.has_no_credit() })
    and every pool in @pools { pool.has_no_credit() }
}

pub fn Bill.new(books: Ledger, machines: Money? = none) -> Bill {
  proved require books.is_filed_by_team() and books.pools_total() == books.exact_total()
  claim is_nearest_cent(result.total, books.exact_total()) and result.machines == machines
  claim result.adds_up() and result.has_no_credit()
  claim result.settles(books)
  claim if result.statements.size < 100_000 { result.has_margins(books) }

  // Sorting comes before rounding, so that the order of the input can't decide a tie.
  accounts = books.accounts.values().sorted_by(account => account.team[..])
  var costs = accounts.map(account => account.total())
  prove accounts.sum(each => each.exact_total())
    == books.accounts.values().sum(each => each.exact_total())
  prove costs.sum() == accounts.sum(each => each.exact_total())
  costs.push(books.unassigned.total_idle() + books.unassigned.shared)
  prove costs.sum() == books.exact_total()
  total = money.round(costs.sum())
  amounts = round_parts(costs, total)
  prove every i in 0..accounts.size {
    if accounts.size < 100_000 {
      money.has_margin(amounts[i], accounts[i].exact_total(), money.cent / 500_000)
    }
  } by {
    money.fair_rounding_has_margin(amounts, costs, total, i)
  }

  var statements = List<Statement>()
  for at, account in accounts {
    invariant statements.sum(statement => statement.total) == amounts[..at].sum()
    invariant every statement in statements { statement.adds_up() and statement.has_no_credit() }
    invariant statements.size == at and every i in 0..at { statements[i].settles(accounts[i]) }
    invariant every i in 0..at { statements[i].total == amounts[i] }

    statements.push(statement_for(account, amounts[at]))
  }

  prove every i in 0..accounts.size {
    any account in books.accounts.values() { identical(account, accounts[i]) }
  }

  prove every account in accounts { identical(books.accounts.get(account.team), some(account)) }
  proof permutation_map(accounts, books.accounts.values(), account => account.team)
  prove books.accounts.values().map(account => account.team) == books.accounts.keys()
  prove statements.map(statement => statement.team) == accounts.map(account => account.team)

  unassigned = remainder_for(books.unassigned, amounts[accounts.size])
  Bill { total, machines, statements, unassigned, pools: pool_costs(books.pools, total) }
}

fn pool_costs(pools: Map<Name, PoolAccount>, total: Money) -> List<PoolCost> {
  proved require is_within_a_cent(total, pools.values().sum(pool => pool.exact_total()))
  claim result.sum(row => row.total) == total and settles_pools(result, pools)
  claim every row in result { row.adds_up() and row.has_no_credit() }

  entries = pools.entry_list().sorted_by(entry => entry.key[..])
  costs = entries.map(entry => entry.value.total())
  prove entries.sum(entry => entry.value.exact_total())
    == pools.values().sum(pool => pool.exact_total())
  totals = round_parts(costs, total)
  rows =
    List.filled_by(entries.size, at => pool_cost(entries[at].key, entries[at].value, totals[at]))
  prove every entry in entries { identical(pools.get(entry.key), some(entry.value)) }
  proof permutation_map(entries, pools.entry_list(), entry => entry.key)
  prove rows.map(row => row.pool) == entries.map(entry => entry.key)
  rows
}

fn pool_cost(pool: Name, account: PoolAccount, total: Money) -> PoolCost {
  proved require is_within_a_cent(total, account.exact_total())
  claim result.pool == pool and result.total == total and result.settles(account)
  claim result.adds_up() and result.has_no_credit()

  parts = round_parts([account.used(), account.unused(), account.idle, account.shared], total)
  PoolCost { pool, total, used: parts[0], unused: parts[1], idle: parts[2], shared: parts[3] }
}

fn remainder_for(overhead: Overhead, total: Money) -> Remainder {
  proved require is_within_a_cent(total, overhead.exact_total())
  claim result.total == total and result.idle + result.shared == total
  claim result.idle >= 0 and result.shared >= 0
  claim is_within_a_cent(result.idle, overhead.exact_idle())
  claim breaks_down(result.idle_by_pool, result.idle)
    and settles_idle(result.idle_by_pool, overhead)
  claim is_within_a_cent(result.shared, overhead.shared)

  amounts = round_parts([overhead.total_idle(), overhead.shared], total)
  Remainder {
    total,
    idle: amounts[0],
    shared: amounts[1],
    idle_by_pool: idle_lines(overhead, amounts[0]),
  }
}

fn idle_lines(overhead: Overhead, idle: Money) -> List<PoolIdle> {
  proved require is_within_a_cent(idle, overhead.exact_idle())
  claim breaks_down(result, idle) and settles_idle(result, overhead)

  entries = overhead.idle.entry_list().sorted_by(entry => entry.key[..])
  amounts = round_parts(entries.map(entry => entry.value), idle)
  lines = List.filled_by(entries.size, at => PoolIdle { pool: entries[at].key, idle: amounts[at] })
  proof zeros_can_be_left_out(lines, overhead, idle)
  lines.filter(line => line.idle > 0)
}

proof fn zeros_can_be_left_out(lines: [PoolIdle], overhead: Overhead, idle: Money) {
  require lines.all_distinct(line => line.pool), lines.sum(line => line.idle) == idle
  require every line in lines { is_within_a_cent(line.idle, overhead.part(:idle(line.pool))) }
  require every pool, _ in overhead.idle {
    any line in lines { line.pool == pool }
  }

  spec kept = lines.filter(line => line.idle > 0)
  claim breaks_down(kept, idle)
  claim settles_idle(kept, overhead)

  prove every line in lines { line.idle >= 0 }
}

fn statement_for(account: Account, total: Money) -> Statement {
  proved require is_within_a_cent(total, account.exact_total())
  claim result.settles(account) and result.total == total
  claim result.adds_up() and result.has_no_credit()

  entries = account.workloads.entry_list().sorted_by(entry => entry.key[..])
  used = entries.map(entry => (entry.value.processor.used, entry.value.memory.used))
  unused = entries.map(entry => (entry.value.processor.unused, entry.value.memory.unused))
  used_cost = used.sum(pair => pair.0 + pair.1)
  unused_cost = unused.sum(pair => pair.0 + pair.1)
  prove entries.sum(entry => entry.value.exact_total()) == account.exact_charges()
  prove used_cost + unused_cost == account.exact_charges()
  prove entries.sum(entry => entry.value.processor.used + entry.value.memory.used)
    == account.under(:used)
  prove entries.sum(entry => entry.value.processor.unused + entry.value.memory.unused)
    == account.under(:unused)
  prove used_cost == account.under(:used) and unused_cost == account.under(:unused)
  headings = round_parts(
    [used_cost, unused_cost, account.overhead.total_idle(), account.overhead.shared],
    total,
  )
  used_lines = round_pairs(used, headings[0])
  unused_lines = round_pairs(unused, headings[1])
  workloads = List.filled_by(entries.size, at => {
    Workload { name: entries[at].key, used: used_lines[at], unused: unused_lines[at] }
  })

  prove every entry in entries { account.workloads.get(entry.key) == entry.value }
  proof permutation_map(entries, account.workloads.entry_list(), entry => entry.key)
  prove workloads.map(workload => workload.name) == entries.map(entry => entry.key)

  Statement {
    team: account.team,
    total,
    used: headings[0],
    unused: headings[1],
    idle: headings[2],
    shared: headings[3],
    workloads,
    idle_by_pool: idle_lines(account.overhead, headings[2]),
  }
}

// Rounds each workload's costs for processor and memory, so that they all add up to `total`.
fn round_pairs(pairs: [(Cost, Cost)], total: Money) -> List<ByResource> {
  proved require is_within_a_cent(total, pairs.sum(pair => pair.0 + pair.1))
  claim result.size == pairs.size and result.sum(line => line.processor + line.memory) == total
  claim every line in result { line.has_no_credit() }
  claim every i, pair in pairs {
    is_within_a_cent(result[i].processor, pair.0) and is_within_a_cent(result[i].memory, pair.1)
  }

  costs = pairs.map(pair => Cost(pair.0 + pair.1))
  subtotals = round_parts(costs, total)
  List.filled_by(pairs.size, at => round_pair(pairs[at].0, pairs[at].1, subtotals[at]))
}

fn round_pair(processor: Cost, memory: Cost, total: Money) -> ByResource {
  proved require is_within_a_cent(total, processor + memory)
  claim result.processor + result.memory == total and result.has_no_credit()
  claim is_within_a_cent(result.processor, processor) and is_within_a_cent(result.memory, memory)

  amounts = round_parts([processor, memory], total)
  ByResource { processor: amounts[0], memory: amounts[1] }
}
