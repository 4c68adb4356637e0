// How idle capacity and system services are passed on to teams.
import big { Integer }
import json { Json }
import ./dues { Cluster, Payer }
import ./inputs { Name }
import ./ledger { Account, Ledger }
import ./money { Cost }
import ./pricing { PriceSplit }
import ./problems { Problem }
import ./sharing { Burden, Sharing, gets_statement }

pub type Spread =
  | unassigned  // No team pays.
  | evenly
  | by_charges  // In proportion to what each team's own workloads were charged.
  | by_weights  // In proportion to the policy's weights.

pub type Weight = Decimal(3) where it >= 0

pub data Policy {
  price_split: PriceSplit = :gib_per_core(7.5),

  // The workloads of these teams are shared services, and they get no statement.
  system_teams: List<Name> = [],
  idle: Spread = :by_charges,
  shared: Spread = :by_charges,

  // A team that's named here gets a statement even if it ran nothing.
  weights: Map<Name, Weight> = Map(),
}

Policy is Json

// True if each team has its dues and its shares, and only what the policy gives nobody is left.
pub spec fn is_applied(books: Ledger, plan: Sharing) -> Bool {
  plan.has_right_teams()
    and is_permutation(plan.teams, books.accounts.keys())
    and holds_only_dues(books, plan.cluster)
    and books.has_pools_of(plan.cluster, plan.policy.system_teams)
    and books.unassigned.idle == plan.unassigned(:idle)
    and books.unassigned.shared == plan.unassigned(:shared)
    and every team, account in books.accounts {
      plan.is_share(account.overhead.idle, :idle, team)
        and plan.is_share(account.overhead.shared, :shared, team)
    }
}

pub spec fn holds_only_dues(books: Ledger, cluster: Cluster) -> Bool {
  books.is_filed_by_team() and every _, account in books.accounts { account.holds_dues(cluster) }
}

// `cluster` is what the books were made from.
pub fn Policy.apply(self, edit books: Ledger, cluster: ProofOnly<Cluster>) {
  proved require books.is_unspread() and books.holds_dues(cluster)
  proved require books.has_pools_of(cluster, [])
  claim succeeds == sharing.has_right_weights(self, cluster)

  // A policy only moves money.
  claim if succeeds { books.exact_total() == (old books).exact_total() }
  claim if succeeds {
    is_applied(books, Sharing { cluster, policy: self, teams: books.accounts.keys() })
  }

  prove every team: Name {
    (books.accounts.get(team) else Account { team }).holds_dues(cluster)
  } by {
    ledger.account_holds_dues(books, cluster, team)
  }

  @share_system_teams(edit books, cluster)
  @share_in_pools(edit books, cluster)
  @open_weighted_accounts(edit books, cluster)
  @spread(edit books, cluster)
}

fn Policy.share_system_teams(self, edit books: Ledger, cluster: ProofOnly<Cluster>) {
  proved require books.is_unspread() and holds_only_dues(books, cluster)
  proved require every team: Name {
    books.accounts.has(team) == cluster.has_record(Payer { team })
  }

  claim books.exact_total() == (old books).exact_total()
  claim books.is_unspread() and holds_only_dues(books, cluster)
  claim fails == any team in @system_teams { @weights.has(team) }
  claim books.unassigned.idle == (old books).unassigned.idle
  claim if succeeds {
    books.unassigned.shared == (old books).unassigned.shared + cluster.charges(@system_teams)
  }

  claim if succeeds {
    every team: Name {
      books.accounts.has(team) == ((old books).accounts.has(team) and not @system_teams.has(team))
    }
  }

  for at, team in @system_teams {
    invariant books.is_unspread() and holds_only_dues(books, cluster)
    invariant books.unassigned.shared
      == (old books).unassigned.shared + cluster.charges(@system_teams[..at])
    invariant every other: Name {
      books.accounts.has(other)
        == ((old books).accounts.has(other) and not @system_teams[..at].has(other))
    }

    if @weights.has(team) { fail Problem.system_team_has_weight(team) }
    proof one_more_team(cluster, @system_teams, at)
    if books.accounts.swap_remove(team) is some(account) {
      books.unassigned.shared += account.total()
    }
  }
}

fn Policy.share_in_pools(self, edit books: Ledger, cluster: ProofOnly<Cluster>) {
  proved require books.has_pools_of(cluster, [])
  claim books.has_pools_of(cluster, @system_teams)

  for name, edit pool in books.pools { pool.share(@system_teams, proof_only(cluster.pool(name))) }
}

fn Policy.open_weighted_accounts(self, edit books: Ledger, cluster: ProofOnly<Cluster>) {
  proved require books.is_unspread() and holds_only_dues(books, cluster)
  proved require every team, _ in @weights {
    books.accounts.has(team) or Account { team }.holds_dues(cluster)
  }

  claim books.exact_total() == (old books).exact_total()
  claim books.is_unspread() and holds_only_dues(books, cluster)
  claim every team: Name {
    books.accounts.has(team) == ((old books).accounts.has(team) or @weights.has(team))
  }

  for team, _ in @weights {
    invariant books.exact_total() == (old books).exact_total()
    invariant books.is_unspread() and holds_only_dues(books, cluster)
    invariant every other: Name {
      books.accounts.has(other)
        == ((old books).accounts.has(other) or (@weights.has(other) and not _rest.has(other)))
    }

    if not books.accounts.has(team) { books.accounts[team] = Account { team } }
  }
}

fn Policy.spread(self, edit books: Ledger, cluster: ProofOnly<Cluster>) {
  spec plan = Sharing { cluster, policy: self, teams: (old books).accounts.keys() }
  proved require books.is_unspread() and holds_only_dues(books, cluster)
  proved require every team: Name {
    books.accounts.has(team) == gets_statement(team, cluster, self)
  }

  proved require books.unassigned.idle == cluster.idle()
  proved require books.unassigned.shared == cluster.charges(@system_teams)
  claim books.exact_total() == (old books).exact_total()
  claim books.accounts.keys() == plan.teams
  claim if succeeds { is_applied(books, plan) }
  claim fails
    == ((@idle == :by_weights or @shared == :by_weights)
      and any team in plan.teams { not @weights.has(team) })

  // The first team gets what doesn't divide, so the order mustn't depend on the input's.
  teams = books.accounts.keys().sorted()
  prove plan.has_right_teams()
  prove teams.all_distinct(team => team)
  idle = @shares(:idle, books, teams, proof_only(plan))
  shared = @shares(:shared, books, teams, proof_only(plan))
  for at, team in teams {
    invariant books.exact_total() == (old books).exact_total()
    invariant books.accounts.keys() == plan.teams and holds_only_dues(books, cluster)
    invariant books.unassigned.idle == plan.cost(:idle) - idle[..at].sum()
    invariant books.unassigned.shared == plan.cost(:shared) - shared[..at].sum()
    invariant every i in 0..teams.size {
      books.accounts.get(teams[i]) is some(account)
        and account.overhead.idle == (if i < at { idle[i] } else { 0 })
        and account.overhead.shared == (if i < at { shared[i] } else { 0 })
    }

    prove every i in 0..teams.size { i == at or teams[i] != team }
    books.assign(team, idle[at], shared[at])
  }

  prove every team, _ in books.accounts { teams.has(team) }
}

// Returns each team's share of the burden.
fn Policy.shares(
  self,
  burden: Burden,
  books: Ledger,
  teams: [Name],
  plan: ProofOnly<Sharing>,
) -> List<Cost> {
  proved require identical(plan.policy, self) and is_permutation(teams, plan.teams)
  proved require holds_only_dues(books, plan.cluster)
  proved require books.unassigned.idle == plan.cost(:idle)
    and books.unassigned.shared == plan.cost(:shared)
  claim if succeeds {
    result.size == teams.size and result.sum() == plan.cost(burden) - plan.unassigned(burden)
  }

  claim if succeeds {
    every i, team in teams { plan.is_share(result[i], burden, team) }
  }

  claim fails
    == (plan.spread(burden) == :by_weights and any team in teams { not @weights.has(team) })

  (cost, spread) = match burden {
    :idle => (books.unassigned.idle, @idle)
    :shared => (books.unassigned.shared, @shared)
  }

  weights = teams.map(team => @weight(spread, books.accounts[team]))
  prove every i, team in teams { weights[i].value() == plan.weight(burden, team) }
  prove weights.sum(weight => weight.value()) == teams.sum(team => plan.weight(burden, team))
  prove weights.sum(weight => weight.value()) == plan.total_weight(burden)
  money.shares(cost, weights)
}

fn Policy.weight(self, spread: Spread, account: Account) -> Integer {
  match spread {
    :unassigned => Integer.from_int(0)
    :evenly => Integer.from_int(1)
    :by_charges => account.unrounded_charges()
    :by_weights => {
      weight = @weights.get(account.team) else fail Problem.team_has_no_weight(account.team)
      Integer.from_int(weight.units)
    }
  }
}

proof fn one_more_team(cluster: Cluster, teams: [Name], at: Int) {
  require 0 <= at < teams.size

  spec is_new = cluster.has_record(Payer { team: teams[at] }) and not teams[..at].has(teams[at])
  claim cluster.charges(teams[..at + 1])
    == cluster.charges(teams[..at]) + if is_new { cluster.charges([teams[at]]) } else { 0 }

  prove every record in cluster.records {
    teams[..at + 1].has(record.team) == (teams[..at].has(record.team) or record.team == teams[at])
  }
}
