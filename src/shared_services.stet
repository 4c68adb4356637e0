// Counts what the system teams were charged as shared services.
part proofs/shared_services

import ./dues { Cluster, Column, Payer, Pool }
import ./inputs { Name }
import ./ledger { Ledger }
import ./pools { PoolAccount, Shared, nothing_shared }
import ./proofs/clusters { records_of_pool }

// The books hold each charge twice, by team and by pool, so it has to move in both. The system
// teams' accounts are closed, and their cost is left unassigned.
pub fn gather(edit books: Ledger, system_teams: [Name], cluster: ProofOnly<Cluster>) {
  proved require books.is_unspread() and books.holds_only_dues(cluster)
  proved require books.has_pools_of(cluster, nothing_shared())
  proved require every team: Name {
    books.accounts.has(team) == cluster.has_record(Payer { team })
  }

  claim books.exact_total() == (old books).exact_total()
  claim books.is_unspread() and books.holds_only_dues(cluster)
  claim books.has_pools_of(cluster, Shared { system_teams })
  claim identical(books.unassigned.idle, (old books).unassigned.idle)
  claim books.unassigned.shared == (old books).unassigned.shared + cluster.charges(system_teams)
  claim every team: Name {
    books.accounts.has(team) == ((old books).accounts.has(team) and not system_teams.has(team))
  }

  // By pool.
  for name, edit account in books.pools {
    gather_in_pool(edit account, system_teams, proof_only(cluster.pool(name)))
  }

  // By team.
  for at, team in system_teams {
    invariant books.is_unspread() and books.holds_only_dues(cluster)
    invariant books.unassigned.shared
      == (old books).unassigned.shared + cluster.charges(system_teams[..at])
    invariant every other: Name {
      books.accounts.has(other)
        == ((old books).accounts.has(other) and not system_teams[..at].has(other))
    }

    proof next_team_in_cluster(cluster, system_teams, at)
    if books.accounts.swap_remove(team) is some(account) {
      books.unassigned.shared += account.total()
    }
  }
}

fn gather_in_pool(edit account: PoolAccount, system_teams: [Name], pool: ProofOnly<Pool>) {
  proved require account.holds_dues(pool, nothing_shared())
  claim account.holds_dues(pool, Shared { system_teams })

  for at, team in system_teams {
    invariant account.holds_dues(pool, Shared { system_teams: system_teams[..at] })

    proof next_team_in_pool(pool, system_teams, at)
    if account.teams.swap_remove(team) is some(charges) { account.shared += charges.total() }
  }
}
