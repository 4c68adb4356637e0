// Shows that spreading a burden among only its payers gives every team its share.
part of spreading

// A pool's account lists just the teams with a statement that ran there, and nobody else is due
// anything.
proof fn teams_of_pool(books: Ledger, plan: Sharing, name: Name) {
  require is_charged(books, plan), books.pools.has(name)

  spec pool = plan.cluster.pool(name)
  spec teams = books.pools[name].teams
  claim every team: Name {
    teams.has(team) == (plan.teams.has(team) and pool.has_record(Payer { team }))
  } by {
    records_of_pool(plan.cluster, name, Payer { team })
  }

  claim every team: Name {
    pool.has_record(Payer { team }) or pool.under(team, :unrounded) == 0
  } by {
    absent_team_is_due_nothing(pool, team)
  }

  claim every team, charges in teams {
    pool.under(team, :unrounded)
      == charges.processor.unrounded.value() + charges.memory.unrounded.value()
  } by {
    prove every resource: dues.Resource {
      column = dues.Column { resource, heading: :unrounded }
      pool.due(Payer { team }, column) == charges.part(column)
    }
  }
}

spec fn are_payers(teams: [Name], plan: Sharing, burden: Burden) -> Bool {
  teams.all_distinct(team => team)
    and (every team in teams { plan.teams.has(team) })
    and every team in plan.teams { teams.has(team) or plan.weight(burden, team) == 0 }
}

proof fn payers_have_all_weight(teams: [Name], plan: Sharing, burden: Burden) {
  require plan.teams.all_distinct(team => team), are_payers(teams, plan, burden)
  claim teams.sum(team => plan.weight(burden, team)) == plan.total_weight(burden)
  claim teams.size <= plan.teams.size

  sum_of_subset(teams, plan.teams, team => plan.weight(burden, team))
  pigeonhole(teams, team => team, plan.teams)
}

pub proof fn absent_pool_costs_nothing(plan: Sharing, name: Name) {
  require not plan.cluster.pools().has(name)
  claim plan.cost(:idle(name)) == 0 and plan.unassigned(:idle(name)) == 0
  claim every team: Name {
    plan.share(:idle(name), team) == 0 and plan.slack(:idle(name), team) == 0
  }

  absent_pool_is_empty(plan.cluster, name)
}
