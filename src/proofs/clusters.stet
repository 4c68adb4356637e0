// Lemmas about what a cluster's pools and teams are due.
import ../dues { Cluster, Payer, Pool }
import ../inputs { Name }
import ../ledger { Account, Ledger }
import ../pools { PoolAccount, Shared }

pub proof fn records_of_pool(cluster: Cluster, name: Name, payer: Payer) {
  claim if cluster.pool(name).has_record(payer) { cluster.has_record(payer) }
}

pub proof fn absent_pool_is_empty(cluster: Cluster, name: Name) {
  spec pool = cluster.pool(name)
  claim if not cluster.pools().has(name) {
    pool.idle() == 0
      and PoolAccount {}.holds_dues(pool, Shared { system_teams: cluster.policy.system_teams })
  } by {
    prove pool.records.size == 0
  }
}

pub proof fn absent_team_is_due_nothing(pool: Pool, team: Name) {
  claim pool.has_record(Payer { team }) or pool.under(team, :unrounded) == 0
}

// A team that ran nothing is due nothing, so an empty account is right for it.
pub proof fn account_holds_dues(books: Ledger, cluster: Cluster, team: Name) {
  require books.is_filed_by_team(), books.holds_dues(cluster)

  spec account = books.accounts.get(team) else Account { team }
  claim account.holds_dues(cluster)

  prove account.exact_charges() == account.under(:used) + account.under(:unused)
  headings_add_up(cluster, team)
}

proof fn headings_add_up(cluster: Cluster, team: Name) {
  claim cluster.charges([team]) == cluster.under(team, :used) + cluster.under(team, :unused)
}
