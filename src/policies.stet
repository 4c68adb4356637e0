// What a policy says, and whether it fits a cluster.
import json { Json }
import ./dues { Cluster }
import ./inputs { Name }
import ./ledger { Account, Burden, Ledger }
import ./pools { nothing_shared }
import ./pricing { PriceSplit }
import ./problems { Problem }
import ./proofs/clusters { account_holds_dues }
import ./shared_services
import ./sharing { Sharing }
import ./spreading { is_ready }

pub type Spread =
  | unassigned  // No team pays.
  | evenly
  | by_charges  // In proportion to what each team's own workloads were charged.
  | by_weights  // In proportion to the policy's weights.

pub type Weight = Decimal(3) where it >= 0
pub type Weights = Map<Name, Weight>

pub data Policy {
  price_split: PriceSplit = :gib_per_core(7.5),

  // The workloads of these teams are shared services, and they get no statement.
  system_teams: List<Name> = [],
  idle: Spread = :by_charges,
  shared: Spread = :by_charges,

  // A team that's named here gets a statement even if it ran nothing.
  weights: Weights = Map(),
  pools: Map<Name, PoolPolicy> = Map(),
}

Policy is Json

// Whatever a pool leaves out comes from the top level.
pub data PoolPolicy {
  price_split: PriceSplit? = none,
  idle: Spread? = none,
  weights: Weights? = none,  // A team that isn't listed has 0.
}

PoolPolicy is Json { null_is_none = false }

pub fn Policy.split_in(self, pool: Name) -> PriceSplit {
  @pools.get(pool)?.price_split else @price_split
}

pub fn Policy.spread_of(self, burden: Burden) -> Spread {
  match burden {
    :idle(pool) => @pools.get(pool)?.idle else @idle
    :shared => @shared
  }
}

// Returns the weights that the burden has in place of the top level's.
fn Policy.own_weights(self, burden: Burden) -> read Weights? {
  :idle(pool) = burden else return none
  (try @pools.get(pool)).weights
}

pub fn Policy.weights_of(self, burden: Burden) -> read Weights {
  @own_weights(burden) else @weights
}

// Refuses a policy that doesn't fit the books. Otherwise it gets them ready to spread, with the
// shared services gathered and an account for each team that gets a statement. `cluster` is what
// the books were made from.
pub fn Policy.prepare(self, edit books: Ledger, cluster: ProofOnly<Cluster>) {
  proved require books.is_unspread() and books.holds_dues(cluster)
  proved require books.has_pools_of(cluster, nothing_shared())
  proved require identical(cluster.policy, self)
  claim succeeds == (sharing.has_known_pools(cluster) and sharing.has_right_weights(cluster))

  // A policy only moves money.
  claim if succeeds { books.exact_total() == (old books).exact_total() }
  claim if succeeds {
    is_ready(books, Sharing { cluster, invoice: :absent, teams: books.accounts.keys() })
  }

  prove every team: Name {
    (books.accounts.get(team) else Account { team }).holds_dues(cluster)
  } by {
    account_holds_dues(books, cluster, team)
  }

  @check_pools(books)
  weighted = @weighted_teams()
  if @system_teams.first_where(team => weighted.has(team)) is some(team) {
    fail Problem.system_team_has_weight(team)
  }

  shared_services.gather(edit books, @system_teams, cluster)
  open_accounts(weighted, edit books, cluster)
  prove Sharing { cluster, invoice: :absent, teams: books.accounts.keys() }.has_right_teams()
  @check_weights(books, cluster)
}

fn Policy.check_pools(self, books: Ledger) {
  claim succeeds == every pool, _ in @pools { books.pools.has(pool) }

  for pool, _ in @pools {
    if not books.pools.has(pool) { fail Problem.unknown_pool(pool) }
  }
}

fn Policy.weighted_teams(self) -> Set<Name> {
  claim every team: Name { result.has(team) == sharing.has_weight(team, self) }

  var teams = Set.of(@weights.keys())
  for _, pool in @pools {
    invariant every team in teams { sharing.has_weight(team, self) }
    invariant every team, _ in @weights { teams.has(team) }
    invariant every name, own in @pools {
      if not _rest.has(name) and own.weights is some(listed) {
        every team, _ in listed { teams.has(team) }
      }
    }

    if pool.weights is some(weights) { teams.extend(weights.keys()) }
  }

  teams
}

fn open_accounts(teams: Set<Name>, edit books: Ledger, cluster: ProofOnly<Cluster>) {
  proved require books.is_unspread() and books.holds_only_dues(cluster)
  proved require every team in teams {
    books.accounts.has(team) or Account { team }.holds_dues(cluster)
  }

  claim books.exact_total() == (old books).exact_total()
  claim books.is_unspread() and books.holds_only_dues(cluster)
  claim every team: Name {
    books.accounts.has(team) == ((old books).accounts.has(team) or teams.has(team))
  }

  for team in teams {
    invariant books.exact_total() == (old books).exact_total()
    invariant books.is_unspread() and books.holds_only_dues(cluster)
    invariant every other: Name {
      books.accounts.has(other)
        == ((old books).accounts.has(other) or (teams.has(other) and not _rest.has(other)))
    }

    if not books.accounts.has(team) { books.accounts[team] = Account { team } }
  }
}

fn Policy.check_weights(self, books: Ledger, cluster: ProofOnly<Cluster>) {
  proved require identical(cluster.policy, self)
  proved require every name: Name { books.pools.has(name) == cluster.pools().has(name) }
  claim fails
    == (sharing.needs_weights(cluster) and any team, _ in books.accounts { not @weights.has(team) })

  are_needed =
    books.burdens().any(each => @spread_of(each) == :by_weights and @own_weights(each) is none)
  if are_needed
      and books.accounts.keys().filter(team => not @weights.has(team)).min() is some(team) {
    fail Problem.team_has_no_weight(team)
  }
}
