// Shows what the next system team adds to the shared services. A repeated one adds nothing.
part of shared_services

proof fn next_team_in_pool(pool: Pool, teams: [Name], at: Int) {
  require 0 <= at < teams.size

  spec payer = Payer { team: teams[at] }
  spec is_new = pool.has_record(payer) and not teams[..at].has(teams[at])
  claim pool.charges(teams[..at + 1])
    == pool.charges(teams[..at])
      + if is_new {
        pool.under(teams[at], :used) + pool.under(teams[at], :unused)
      } else {
        0
      }

  claim every column: Column {
    pool.due_except(teams[..at + 1], column)
      == pool.due_except(teams[..at], column) - if is_new { pool.due(payer, column) } else { 0 }
  }

  prove every record in pool.records {
    teams[..at + 1].has(record.team) == (teams[..at].has(record.team) or record.team == teams[at])
  }
}

proof fn next_team_in_cluster(cluster: Cluster, teams: [Name], at: Int) {
  require 0 <= at < teams.size

  spec is_new = cluster.has_record(Payer { team: teams[at] }) and not teams[..at].has(teams[at])
  claim cluster.charges(teams[..at + 1])
    == cluster.charges(teams[..at]) + if is_new { cluster.charges([teams[at]]) } else { 0 }

  prove every name in cluster.pools() {
    pool = cluster.pool(name)
    pool.charges(teams[..at + 1])
      == pool.charges(teams[..at]) + if is_new { pool.charges([teams[at]]) } else { 0 }
  } by {
    next_team_in_pool(cluster.pool(name), teams, at)
    records_of_pool(cluster, name, Payer { team: teams[at] })
  }
}
