// How idle capacity and system services are passed on to teams.
import json { Json }
import ./inputs { Name }
import ./ledger { Account, Ledger }
import ./money { Cost }
import ./pricing { PriceSplit }
import ./problems { Problem }

pub type Spread =
  | unassigned  // No team pays.
  | evenly
  | by_charges  // In proportion to what each team's own workloads were charged.
  | by_weights  // In proportion to the policy's weights.

pub type Weight = Decimal(3) where it >= 0

pub data Policy {
  price_split: PriceSplit = :gib_per_core(7.5),

  // The workloads of these teams are shared services, and they get no statement.
  system_teams: List<Name> = [],
  idle: Spread = :by_charges,
  shared: Spread = :by_charges,

  // A team that's named here gets a statement even if it ran nothing.
  weights: Map<Name, Weight> = Map(),
}

Policy is Json

pub fn Policy.apply(self, edit books: Ledger) {
  // A policy only moves money.
  claim if succeeds { books.exact_total() == (old books).exact_total() }

  for team in @system_teams {
    if @weights.has(team) { fail Problem.system_team_has_weight(team) }
    if books.accounts.swap_remove(team) is some(account) {
      books.unassigned.shared += account.total()
    }
  }

  for team, _ in @weights {
    invariant books.exact_total() == (old books).exact_total()

    if not books.accounts.has(team) { books.accounts[team] = Account { team } }
  }

  // The first team gets what doesn't divide, so the order mustn't depend on the input's.
  teams = books.accounts.keys().sorted()
  idle =
    money.shares(books.unassigned.idle, teams.map(team => @weight(@idle, books.accounts[team])))
  shared =
    money.shares(books.unassigned.shared, teams.map(team => @weight(@shared, books.accounts[team])))
  for at, team in teams { books.assign(team, idle[at], shared[at]) }
}

fn Policy.weight(self, spread: Spread, account: Account) -> i128 {
  match spread {
    :unassigned => 0
    :evenly => 1
    :by_charges => account.charges()
    :by_weights =>
      (@weights.get(account.team) else fail Problem.team_has_no_weight(account.team)).units
  }
}
