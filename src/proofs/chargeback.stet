// Joins what's proved of the books to what's proved of rounding them.
part of chargeback

proof fn bill_shows_plan(rounded: Bill, books: Ledger, cluster: Cluster, invoice: Invoicing) {
  require rounded.settles(books)
  require spreading.is_applied(books, Sharing { cluster, invoice, teams: books.accounts.keys() })

  spec plan = plan_for(rounded, cluster, invoice)
  claim spreading.is_applied(books, plan)
  claim shows_unassigned(rounded.unassigned, plan)
  claim if rounded.statements.size < 100_000
      and cluster.pools().size < 100_000_000_000
      and rounded.has_margins(books) {
    has_room_to_spare(rounded, plan)
  } by {
    margins_leave_room(rounded, books, plan)
  }

  claim every statement in rounded.statements {
    shows_dues(statement, cluster) and shows_shares(statement, plan)
  }

  order_of_teams_is_ignored(books, plan)
  unassigned_idle_adds_up(books.unassigned, plan)
  prove every statement in rounded.statements {
    shows_dues(statement, cluster) and shows_shares(statement, plan)
  } by {
    statement_shows_account(statement, books.accounts[statement.team], plan)
  }
}

proof fn order_of_teams_is_ignored(books: Ledger, plan: Sharing) {
  spec unsorted = Sharing { ..plan, teams: books.accounts.keys() }

  require is_permutation(plan.teams, unsorted.teams), spreading.is_applied(books, unsorted)

  claim spreading.is_applied(books, plan)

  prove every burden: Burden {
    every team: Name {
      plan.share(burden, team) == unsorted.share(burden, team)
        and plan.slack(burden, team) == unsorted.slack(burden, team)
    }
  }
}

proof fn statement_shows_account(statement: Statement, account: ledger.Account, plan: Sharing) {
  require statement.settles(account), account.holds_dues(plan.cluster)
  require every burden: Burden {
    plan.is_share(account.overhead.part(burden), burden, account.team)
  }

  claim shows_dues(statement, plan.cluster)
  claim shows_shares(statement, plan)

  idle_adds_up(account.overhead, plan, account.team)
}

proof fn idle_adds_up(overhead: Overhead, plan: Sharing, team: Name) {
  require every burden: Burden { plan.is_share(overhead.part(burden), burden, team) }
  claim plan.idle_share(team)
    <= overhead.exact_idle()
    <= plan.idle_share(team) + plan.idle_slack(team)
  claim plan.idle_slack(team) <= plan.teams.size * plan.cluster.pools().size

  pools = plan.cluster.pools()
  prove every pool: Name {
    if not pools.has(pool) { overhead.part(:idle(pool)) == 0 }
  } by {
    spreading.absent_pool_costs_nothing(plan, pool)
  }

  idle_is_in_pools(overhead, pools)

  // Each pool's part is at least its share, which gives the lower bound.
  sum_le(pools, pool => plan.share(:idle(pool), team), pool => overhead.part(:idle(pool)))

  // It's at most its share and its slack, which gives the upper one.
  sum_le(
    pools,
    pool => overhead.part(:idle(pool)),
    pool => plan.share(:idle(pool), team) + plan.slack(:idle(pool), team),
  )
}

proof fn unassigned_idle_adds_up(overhead: Overhead, plan: Sharing) {
  require every burden: Burden { overhead.part(burden) == plan.unassigned(burden) }
  claim overhead.exact_idle() == plan.unassigned_idle()

  pools = plan.cluster.pools()
  prove every pool: Name {
    if not pools.has(pool) { overhead.part(:idle(pool)) == 0 }
  } by {
    spreading.absent_pool_costs_nothing(plan, pool)
  }

  idle_is_in_pools(overhead, pools)
}

proof fn idle_is_in_pools(overhead: Overhead, pools: [Name]) {
  require pools.all_distinct(pool => pool)
  require every pool: Name { pools.has(pool) or overhead.part(:idle(pool)) == 0 }
  claim overhead.exact_idle() == pools.sum(pool => overhead.part(:idle(pool)))

  in_both = pools.filter(pool => overhead.idle.has(pool))
  sum_of_subset(in_both, overhead.idle.keys(), pool => overhead.part(:idle(pool)))
}

proof fn margins_leave_room(rounded: Bill, books: Ledger, plan: Sharing) {
  require spreading.is_applied(books, plan), rounded.has_margins(books)
  require plan.teams.size < 100_000, plan.cluster.pools().size < 100_000_000_000
  claim has_room_to_spare(rounded, plan)

  prove every team, account in books.accounts {
    plan.total(team) <= account.exact_total() <= plan.total(team) + money.cent / 1_000_000
  } by {
    idle_adds_up(account.overhead, plan, team)
  }
}

proof fn bill_shows_pools(rows: [PoolCost], books: Ledger, plan: Sharing) {
  require bills.settles_pools(rows, books.pools), books.has_pools_of(plan.cluster, plan.shared())
  require (plan.booked_difference() == 0) == (invoices.difference(plan.cluster, plan.invoice) == 0)
  claim shows_pools(rows, plan.cluster, plan.invoice)

  prove every row in rows { shows_pool(row, plan.cluster, plan.invoice) } by {
    prove books.pools[row.pool].holds_dues(
      plan.cluster.pool(row.pool),
      plan.shared().part_in(row.pool),
    )
  }
}

// What's booked may be dust above the difference. That can't tip the total over half a cent, since
// machines' costs go in far larger steps.
proof fn total_meets_invoice(total: Money, cluster: Cluster, invoice: Invoicing) {
  spec booked = invoices.booked_difference(cluster, invoice)

  require not invoices.is_too_low(cluster, invoice)
  require money.is_nearest_cent(total, cluster.machines.sum(pricing.exact_cost) + booked)

  claim if invoice is :given(amount) { total == amount } else { booked == 0 }
  claim (booked == 0) == (invoices.difference(cluster, invoice) == 0)

  pricing.costs_go_in_steps(cluster.machines)
}

proof fn outsiders_pay_nothing(rounded: Bill, plan: Sharing) {
  require every statement in rounded.statements {
    statement.adds_up() and shows_shares(statement, plan)
  }

  claim every statement in rounded.statements {
    every line in statement.idle_by_pool { may_pay_for(statement.team, line.pool, plan.cluster) }
  } by {
    prove plan.weight(:idle(line.pool), statement.team) != 0
    absent_team_is_due_nothing(plan.cluster.pool(line.pool), statement.team)
  }
}
