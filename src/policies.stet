// How idle capacity and system services are passed on to teams.
part proofs/policies

import big { Integer }
import json { Json }
import ./dues { Cluster, Payer, Pool }
import ./inputs { Name, default_pool }
import ./ledger { Account, Burden, Ledger }
import ./money { Cost }
import ./pools { nothing_shared }
import ./pricing { PriceSplit }
import ./problems { Problem }
import ./proofs/clusters {
  absent_pool_is_empty, absent_team_is_due_nothing, account_holds_dues, records_of_pool,
}
import ./proofs/lists { sum_of_subset }
import ./shared_services
import ./sharing { Sharing, gets_statement }

pub type Spread =
  | unassigned  // No team pays.
  | evenly
  | by_charges  // In proportion to what each team's own workloads were charged.
  | by_weights  // In proportion to the policy's weights.

pub type Weight = Decimal(3) where it >= 0
pub type Weights = Map<Name, Weight>

pub data Policy {
  price_split: PriceSplit = :gib_per_core(7.5),

  // The workloads of these teams are shared services, and they get no statement.
  system_teams: List<Name> = [],
  idle: Spread = :by_charges,
  shared: Spread = :by_charges,

  // A team that's named here gets a statement even if it ran nothing.
  weights: Weights = Map(),
  pools: Map<Name, PoolPolicy> = Map(),
}

Policy is Json

// Whatever a pool leaves out comes from the top level.
pub data PoolPolicy {
  price_split: PriceSplit? = none,
  idle: Spread? = none,
  weights: Weights? = none,  // A team that isn't listed has 0.
}

PoolPolicy is Json { null_is_none = false }

pub fn Policy.split_in(self, pool: Name) -> PriceSplit {
  @pools.get(pool)?.price_split else @price_split
}

// True if each team has its dues and its shares, and only what the policy gives nobody is left.
pub spec fn is_applied(books: Ledger, plan: Sharing) -> Bool {
  plan.has_right_teams()
    and is_permutation(plan.teams, books.accounts.keys())
    and books.holds_only_dues(plan.cluster)
    and books.has_pools_of(plan.cluster, plan.shared())
    and every burden: Burden { is_spread(books, plan, burden) }
}

pub spec fn is_spread(books: Ledger, plan: Sharing, burden: Burden) -> Bool {
  books.unassigned.part(burden) == plan.unassigned(burden)
    and every team, account in books.accounts {
      plan.is_share(account.overhead.part(burden), burden, team)
    }
}

// True if every cost is in the books, and none has been spread yet.
pub spec fn is_ready(books: Ledger, plan: Sharing) -> Bool {
  is_charged(books, plan) and every burden: Burden { is_waiting(books, plan, burden) }
}

spec fn is_waiting(books: Ledger, plan: Sharing, burden: Burden) -> Bool {
  books.unassigned.part(burden) == plan.cost(burden)
    and every _, account in books.accounts { account.overhead.part(burden) == 0 }
}

// True if the books have the plan's teams, and the right charges for each team and pool.
spec fn is_charged(books: Ledger, plan: Sharing) -> Bool {
  plan.has_right_teams()
    and (every team: Name {
      if sharing.has_weight(team, plan.cluster.policy) { plan.teams.has(team) }
    })
    and books.accounts.keys() == plan.teams
    and books.holds_only_dues(plan.cluster)
    and books.has_pools_of(plan.cluster, plan.shared())
}

// Refuses a policy that doesn't fit the books. Otherwise it gets them ready to spread, with the
// shared services gathered and an account for each team that gets a statement. `cluster` is what
// the books were made from.
pub fn Policy.prepare(self, edit books: Ledger, cluster: ProofOnly<Cluster>) {
  proved require books.is_unspread() and books.holds_dues(cluster)
  proved require books.has_pools_of(cluster, nothing_shared())
  proved require identical(cluster.policy, self)
  claim succeeds == (sharing.has_known_pools(cluster) and sharing.has_right_weights(cluster))

  // A policy only moves money.
  claim if succeeds { books.exact_total() == (old books).exact_total() }
  claim if succeeds {
    is_ready(books, Sharing { cluster, invoice: :absent, teams: books.accounts.keys() })
  }

  prove every team: Name {
    (books.accounts.get(team) else Account { team }).holds_dues(cluster)
  } by {
    account_holds_dues(books, cluster, team)
  }

  @check_pools(books)
  weighted = @weighted_teams()
  if @system_teams.first_where(team => weighted.has(team)) is some(team) {
    fail Problem.system_team_has_weight(team)
  }

  shared_services.gather(edit books, @system_teams, cluster)
  open_accounts(weighted, edit books, cluster)
  prove Sharing { cluster, invoice: :absent, teams: books.accounts.keys() }.has_right_teams()
  @check_weights(books, cluster)
}

fn Policy.check_pools(self, books: Ledger) {
  claim succeeds == every pool, _ in @pools { books.pools.has(pool) }

  for pool, _ in @pools {
    if not books.pools.has(pool) { fail Problem.unknown_pool(pool) }
  }
}

fn Policy.weighted_teams(self) -> Set<Name> {
  claim every team: Name { result.has(team) == sharing.has_weight(team, self) }

  var teams = Set.of(@weights.keys())
  for _, pool in @pools {
    invariant every team in teams { sharing.has_weight(team, self) }
    invariant every team, _ in @weights { teams.has(team) }
    invariant every name, own in @pools {
      if not _rest.has(name) and own.weights is some(listed) {
        every team, _ in listed { teams.has(team) }
      }
    }

    if pool.weights is some(weights) { teams.extend(weights.keys()) }
  }

  teams
}

fn open_accounts(teams: Set<Name>, edit books: Ledger, cluster: ProofOnly<Cluster>) {
  proved require books.is_unspread() and books.holds_only_dues(cluster)
  proved require every team in teams {
    books.accounts.has(team) or Account { team }.holds_dues(cluster)
  }

  claim books.exact_total() == (old books).exact_total()
  claim books.is_unspread() and books.holds_only_dues(cluster)
  claim every team: Name {
    books.accounts.has(team) == ((old books).accounts.has(team) or teams.has(team))
  }

  for team in teams {
    invariant books.exact_total() == (old books).exact_total()
    invariant books.is_unspread() and books.holds_only_dues(cluster)
    invariant every other: Name {
      books.accounts.has(other)
        == ((old books).accounts.has(other) or (teams.has(other) and not _rest.has(other)))
    }

    if not books.accounts.has(team) { books.accounts[team] = Account { team } }
  }
}

fn Policy.check_weights(self, books: Ledger, cluster: ProofOnly<Cluster>) {
  proved require identical(cluster.policy, self)
  proved require every name: Name { books.pools.has(name) == cluster.pools().has(name) }
  claim fails
    == (sharing.needs_weights(cluster) and any team, _ in books.accounts { not @weights.has(team) })

  are_needed =
    books.burdens().any(each => @spread_of(each) == :by_weights and @own_weights(each) is none)
  if are_needed
      and books.accounts.keys().filter(team => not @weights.has(team)).min() is some(team) {
    fail Problem.team_has_no_weight(team)
  }
}

pub fn Policy.spread_all(self, edit books: Ledger, plan: ProofOnly<Sharing>) {
  proved require identical(plan.cluster.policy, self) and is_ready(books, plan)
  claim books.exact_total() == (old books).exact_total()
  claim books.accounts.keys() == plan.teams and is_applied(books, plan)

  burdens = books.burdens()
  for at, burden in burdens {
    invariant books.exact_total() == (old books).exact_total() and is_charged(books, plan)
    invariant every other: Burden {
      if burdens[..at].has(other) {
        is_spread(books, plan, other)
      } else {
        is_waiting(books, plan, other)
      }
    }

    @spread(burden, edit books, plan)
  }

  prove every pool: Name {
    if not burdens.has(:idle(pool)) { is_spread(books, plan, :idle(pool)) }
  } by {
    absent_pool_costs_nothing(plan, pool)
  }
}

fn Policy.spread(self, burden: Burden, edit books: Ledger, plan: ProofOnly<Sharing>) {
  proved require identical(plan.cluster.policy, self) and is_charged(books, plan)
  proved require is_waiting(books, plan, burden)
  claim books.only_moves(burden, old books) and is_spread(books, plan, burden)

  // The first team gets what doesn't divide, so the order mustn't depend on the input's.
  teams = @payers(burden, books, plan).sorted()
  prove are_payers(teams, plan, burden)
  weights = teams.map(team => @weight(burden, team, books, plan))
  prove every i, team in teams { weights[i].value() == plan.weight(burden, team) }
  proof payers_have_all_weight(teams, plan, burden)
  prove weights.sum(weight => weight.value()) == teams.sum(team => plan.weight(burden, team))
  shares = money.shares(books.unassigned.part(burden), weights)
  prove shares.sum() == plan.cost(burden) - plan.unassigned(burden)
  prove every i, team in teams { plan.is_share(shares[i], burden, team) }
  prove every team in plan.teams { teams.has(team) or plan.is_share(0, burden, team) }
  books.assign_all(burden, teams, shares)
  prove every team in plan.teams { plan.is_share(books.share(team, burden), burden, team) }
}

fn Policy.spread_of(self, burden: Burden) -> Spread {
  match burden {
    :idle(pool) => @pools.get(pool)?.idle else @idle
    :shared => @shared
  }
}

// Returns the weights that the burden has in place of the top level's.
fn Policy.own_weights(self, burden: Burden) -> read Weights? {
  :idle(pool) = burden else return none
  (try @pools.get(pool)).weights
}

fn Policy.weights_of(self, burden: Burden) -> read Weights { @own_weights(burden) else @weights }

// Returns the teams that the burden is divided among.
fn Policy.payers(self, burden: Burden, books: Ledger, plan: ProofOnly<Sharing>) -> List<Name> {
  proved require identical(plan.cluster.policy, self) and is_charged(books, plan)
  claim are_payers(result, plan, burden)
  claim if plan.spread(burden) == :evenly {
    every team in result { plan.weight(burden, team) == 1 }
  }

  match (@spread_of(burden), burden) {
    (:unassigned, _) => []
    (:by_weights, _) => @weights_of(burden).keys()
    (_, :shared) => books.accounts.keys()
    (:evenly, :idle(pool)) if pool == default_pool => books.accounts.keys()
    (_, :idle(pool)) => {
      account = books.pools[pool]
      proof teams_of_pool(books, plan, pool)
      account.teams.keys()
    }
  }
}

// `team` is one of the burden's payers.
fn Policy.weight(
  self,
  burden: Burden,
  team: Name,
  books: Ledger,
  plan: ProofOnly<Sharing>,
) -> Integer {
  proved require identical(plan.cluster.policy, self) and is_charged(books, plan)
  claim result.value() == if plan.spread(burden) == :evenly { 1 } else { plan.weight(burden, team) }

  match (@spread_of(burden), burden) {
    (:unassigned, _) => Integer.from_int(0)
    (:evenly, _) => Integer.from_int(1)
    (:by_charges, :shared) => books.accounts[team].unrounded_charges()
    (:by_charges, :idle(pool)) => {
      account = books.pools[pool]
      proof teams_of_pool(books, plan, pool)
      account.teams[team].unrounded()
    }
    (:by_weights, _) => Integer.from_int(@weights_of(burden)[team].units)
  }
}
