// Passes each pool's idle cost, and the shared services, on to the teams as a policy says.
part proofs/spreading

import big { Integer }
import ./dues { Payer }
import ./inputs { Name, default_pool }
import ./ledger { Burden, Ledger, Overhead }
import ./money { Cost }
import ./policies { Policy }
import ./proofs/clusters { absent_pool_is_empty, absent_team_is_due_nothing, records_of_pool }
import ./proofs/lists { sum_of_subset }
import ./sharing { Sharing }

// True if each team has its dues and its shares, and only what the policy gives nobody is left.
pub spec fn is_applied(books: Ledger, plan: Sharing) -> Bool {
  plan.has_right_teams()
    and is_permutation(plan.teams, books.accounts.keys())
    and books.holds_only_dues(plan.cluster)
    and books.has_pools_of(plan.cluster, plan.shared())
    and every burden: Burden { is_spread(books, plan, burden) }
}

pub spec fn is_spread(books: Ledger, plan: Sharing, burden: Burden) -> Bool {
  books.unassigned.part(burden) == plan.unassigned(burden)
    and every team, account in books.accounts {
      plan.is_share(account.overhead.part(burden), burden, team)
    }
}

// True if every cost is in the books, and none has been spread yet.
pub spec fn is_ready(books: Ledger, plan: Sharing) -> Bool {
  is_charged(books, plan) and every burden: Burden { is_waiting(books, plan, burden) }
}

spec fn is_waiting(books: Ledger, plan: Sharing, burden: Burden) -> Bool {
  books.unassigned.part(burden) == plan.cost(burden)
    and every _, account in books.accounts { account.overhead.part(burden) == 0 }
}

// True if the books have the plan's teams, and the right charges for each team and pool.
spec fn is_charged(books: Ledger, plan: Sharing) -> Bool {
  plan.has_right_teams()
    and (every team: Name {
      if sharing.has_weight(team, plan.cluster.policy) { plan.teams.has(team) }
    })
    and books.accounts.keys() == plan.teams
    and books.holds_only_dues(plan.cluster)
    and books.has_pools_of(plan.cluster, plan.shared())
}

pub fn spread_all(edit books: Ledger, policy: Policy, plan: ProofOnly<Sharing>) {
  proved require identical(plan.cluster.policy, policy) and is_ready(books, plan)
  claim books.exact_total() == (old books).exact_total()
  claim books.accounts.keys() == plan.teams and is_applied(books, plan)

  burdens = books.burdens()
  for at, burden in burdens {
    invariant books.exact_total() == (old books).exact_total() and is_charged(books, plan)
    invariant every other: Burden {
      if burdens[..at].has(other) {
        is_spread(books, plan, other)
      } else {
        is_waiting(books, plan, other)
      }
    }

    spread(edit books, burden, policy, plan)
  }

  prove every pool: Name {
    if not burdens.has(:idle(pool)) { is_spread(books, plan, :idle(pool)) }
  } by {
    absent_pool_costs_nothing(plan, pool)
  }
}

fn spread(edit books: Ledger, burden: Burden, policy: Policy, plan: ProofOnly<Sharing>) {
  proved require identical(plan.cluster.policy, policy) and is_charged(books, plan)
  proved require is_waiting(books, plan, burden)
  claim only_moves(books, burden, old books) and is_spread(books, plan, burden)

  // The first team gets what doesn't divide, so the order mustn't depend on the input's.
  teams = payers(books, burden, policy, plan).sorted()
  prove are_payers(teams, plan, burden)
  weights = teams.map(team => weight_of(books, burden, team, policy, plan))
  prove every i, team in teams { weights[i].value() == plan.weight(burden, team) }
  proof payers_have_all_weight(teams, plan, burden)
  prove weights.sum(weight => weight.value()) == teams.sum(team => plan.weight(burden, team))
  shares = money.shares(books.unassigned.part(burden), weights)
  prove shares.sum() == plan.cost(burden) - plan.unassigned(burden)
  prove every i, team in teams { plan.is_share(shares[i], burden, team) }
  prove every team in plan.teams { teams.has(team) or plan.is_share(0, burden, team) }
  assign_all(edit books, burden, teams, shares)
  prove every team in plan.teams { plan.is_share(share_of(books, team, burden), burden, team) }
}

// Returns the teams that the burden is divided among.
fn payers(books: Ledger, burden: Burden, policy: Policy, plan: ProofOnly<Sharing>) -> List<Name> {
  proved require identical(plan.cluster.policy, policy) and is_charged(books, plan)
  claim are_payers(result, plan, burden)
  claim if plan.spread(burden) == :evenly {
    every team in result { plan.weight(burden, team) == 1 }
  }

  match (policy.spread_of(burden), burden) {
    (:unassigned, _) => []
    (:by_weights, _) => policy.weights_of(burden).keys()
    (_, :shared) => books.accounts.keys()
    (:evenly, :idle(pool)) if pool == default_pool => books.accounts.keys()
    (_, :idle(pool)) => {
      account = books.pools[pool]
      proof teams_of_pool(books, plan, pool)
      account.teams.keys()
    }
  }
}

// `team` is one of the burden's payers.
fn weight_of(
  books: Ledger,
  burden: Burden,
  team: Name,
  policy: Policy,
  plan: ProofOnly<Sharing>,
) -> Integer {
  proved require identical(plan.cluster.policy, policy) and is_charged(books, plan)
  claim result.value() == if plan.spread(burden) == :evenly { 1 } else { plan.weight(burden, team) }

  match (policy.spread_of(burden), burden) {
    (:unassigned, _) => Integer.from_int(0)
    (:evenly, _) => Integer.from_int(1)
    (:by_charges, :shared) => books.accounts[team].unrounded_charges()
    (:by_charges, :idle(pool)) => {
      account = books.pools[pool]
      proof teams_of_pool(books, plan, pool)
      account.teams[team].unrounded()
    }
    (:by_weights, _) => Integer.from_int(policy.weights_of(burden)[team].units)
  }
}

// Moves a share of an unassigned cost to each of those teams, which have accounts.
fn assign_all(edit books: Ledger, burden: Burden, teams: [Name], shares: [Cost]) {
  proved require teams.all_distinct(team => team) and shares.size == teams.size
  claim only_moves(books, burden, old books)
  claim books.unassigned.part(burden) == (old books).unassigned.part(burden) - shares.sum()
  claim every i, team in teams {
    share_of(books, team, burden) == share_of(old books, team, burden) + shares[i]
  }

  claim every team: Name {
    teams.has(team) or share_of(books, team, burden) == share_of(old books, team, burden)
  }

  for at, team in teams {
    invariant only_moves(books, burden, old books)
    invariant books.unassigned.part(burden)
      == (old books).unassigned.part(burden) - shares[..at].sum()
    invariant every i in 0..at {
      share_of(books, teams[i], burden) == share_of(old books, teams[i], burden) + shares[i]
    }

    invariant every other: Name {
      teams[..at].has(other) or share_of(books, other, burden) == share_of(old books, other, burden)
    }

    assign(edit books, team, burden, shares[at])
  }
}

fn assign(edit books: Ledger, team: Name, burden: Burden, share: Cost) {
  require books.accounts.has(team), share <= books.unassigned.part(burden)
  claim books.exact_total() == (old books).exact_total()
  claim books.accounts.keys() == (old books).accounts.keys()
    and identical(books.pools, (old books).pools)
  claim every other: Name {
    other == team or identical(books.accounts.get(other), (old books).accounts.get(other))
  }

  spec before = (old books).accounts[team]
  claim books.accounts[team].team == before.team
    and identical(books.accounts[team].workloads, before.workloads)
  claim every other: Burden {
    moved = if other == burden { share } else { 0 }
    books.unassigned.part(other) == (old books).unassigned.part(other) - moved
      and books.accounts[team].overhead.part(other) == before.overhead.part(other) + moved
  }

  books.unassigned.add(burden, -share)
  books.accounts[team].overhead.add(burden, share)
}

// True if the books differ from `before` only in who pays for that burden.
spec fn only_moves(books: Ledger, burden: Burden, before: Ledger) -> Bool {
  books.exact_total() == before.exact_total()
    and books.accounts.keys() == before.accounts.keys()
    and identical(books.pools, before.pools)
    and is_same_but(books.unassigned, burden, before.unassigned)
    and every team, account in books.accounts {
      before.accounts.get(team) is some(earlier)
        and account.team == earlier.team
        and identical(account.workloads, earlier.workloads)
        and is_same_but(account.overhead, burden, earlier.overhead)
    }
}

spec fn is_same_but(overhead: Overhead, burden: Burden, before: Overhead) -> Bool {
  every other: Burden {
    other == burden or overhead.part(other) == before.part(other)
  }
}

spec fn share_of(books: Ledger, team: Name, burden: Burden) -> Int {
  if books.accounts.get(team) is some(account) { account.overhead.part(burden) } else { 0 }
}
