// Joins what's proved of the books to what's proved of rounding them.
part of chargeback

proof fn bill_shows_plan(rounded: Bill, books: Ledger, cluster: Cluster) {
  require rounded.settles(books)
  require policies.is_applied(books, Sharing { cluster, teams: books.accounts.keys() })

  spec plan = Sharing { cluster, teams: rounded.teams() }
  claim policies.is_applied(books, plan)
  claim if rounded.statements.size < 100_000 and rounded.has_margins(books) {
    has_room_to_spare(rounded, plan)
  }

  claim every statement in rounded.statements {
    shows_dues(statement, cluster) and shows_shares(statement, plan)
  }

  order_of_teams_is_ignored(books, plan)
  prove every statement in rounded.statements {
    shows_dues(statement, cluster) and shows_shares(statement, plan)
  } by {
    statement_shows_account(statement, books.accounts[statement.team], plan)
  }
}

proof fn order_of_teams_is_ignored(books: Ledger, plan: Sharing) {
  spec unsorted = Sharing { ..plan, teams: books.accounts.keys() }

  require is_permutation(plan.teams, unsorted.teams), policies.is_applied(books, unsorted)

  claim policies.is_applied(books, plan)

  prove every burden: Burden {
    every team: Name {
      plan.share(burden, team) == unsorted.share(burden, team)
        and plan.slack(burden, team) == unsorted.slack(burden, team)
    }
  }
}

proof fn statement_shows_account(statement: Statement, account: ledger.Account, plan: Sharing) {
  require statement.settles(account), account.holds_dues(plan.cluster)
  require every burden: Burden {
    plan.is_share(account.overhead.part(burden), burden, account.team)
  }

  claim shows_dues(statement, plan.cluster)
  claim shows_shares(statement, plan)
}
