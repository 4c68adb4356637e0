// What a policy should pass on to each team, stated straight from the input. Only claims use this.
import ./dues { Cluster, Payer }
import ./inputs { Invoicing, Name }
import ./invoices
import ./ledger { Burden }
import ./policies { Policy, Spread, Weights }
import ./pools { Shared }

// True if the team has a weight, at the top level or in any pool.
pub spec fn has_weight(team: Name, policy: Policy) -> Bool {
  policy.weights.has(team)
    or any _, pool in policy.pools { pool.weights is some(weights) and weights.has(team) }
}

pub spec fn gets_statement(team: Name, cluster: Cluster) -> Bool {
  not cluster.policy.system_teams.has(team)
    and (cluster.has_record(Payer { team }) or has_weight(team, cluster.policy))
}

pub spec fn has_known_pools(cluster: Cluster) -> Bool {
  every pool, _ in cluster.policy.pools { cluster.pools().has(pool) }
}

pub spec fn idle_spread(policy: Policy, pool: Name) -> Spread {
  if policy.pools.get(pool) is some(own) and own.idle is some(spread) {
    spread
  } else {
    policy.idle
  }
}

pub spec fn pool_weights(policy: Policy, pool: Name) -> Weights? {
  if policy.pools.get(pool) is some(own) { own.weights } else { none }
}

// True if anything is spread by the top level's weights.
pub spec fn needs_weights(cluster: Cluster) -> Bool {
  policy = cluster.policy
  policy.shared == :by_weights or any pool in cluster.pools() {
    idle_spread(policy, pool) == :by_weights and pool_weights(policy, pool) is none
  }
}

// No system team may have a weight. To spread by the top level's, every other team needs one there.
pub spec fn has_right_weights(cluster: Cluster) -> Bool {
  policy = cluster.policy
  (every team in policy.system_teams { not has_weight(team, policy) })
    and if needs_weights(cluster) {
      every team: Name {
        if gets_statement(team, cluster) { policy.weights.has(team) }
      }
    }
}

// `teams` are those that get a statement.
pub spec data Sharing { cluster: Cluster, invoice: Invoicing, teams: List<Name> }

pub spec fn Sharing.booked_difference(self) -> Int {
  invoices.booked_difference(@cluster, @invoice)
}

// All that counts as shared services.
pub spec fn Sharing.shared(self) -> Shared {
  Shared { system_teams: @cluster.policy.system_teams, difference: @booked_difference() }
}

pub spec fn Sharing.has_right_teams(self) -> Bool {
  @teams.all_distinct(team => team)
    and every team: Name { @teams.has(team) == gets_statement(team, @cluster) }
}

pub spec fn Sharing.cost(self, burden: Burden) -> Int {
  match burden {
    :idle(pool) => @cluster.pool(pool).idle()
    :shared => @cluster.charges(@cluster.policy.system_teams) + @booked_difference()
  }
}

pub spec fn Sharing.spread(self, burden: Burden) -> Spread {
  match burden {
    :idle(pool) => idle_spread(@cluster.policy, pool)
    :shared => @cluster.policy.shared
  }
}

pub spec fn Sharing.weight(self, burden: Burden, team: Name) -> Int {
  match (@spread(burden), burden) {
    (:unassigned, _) => 0
    (:evenly, :shared) => 1
    (:evenly, :idle(pool)) => if pool == "default"
        or @cluster.pool(pool).has_record(Payer { team }) {
      1
    } else {
      0
    }
    (:by_charges, :shared) => @cluster.under(team, :unrounded)
    (:by_charges, :idle(pool)) => @cluster.pool(pool).under(team, :unrounded)
    (:by_weights, :shared) => weight_in(@cluster.policy.weights, team)
    (:by_weights, :idle(pool)) =>
      weight_in(pool_weights(@cluster.policy, pool) else @cluster.policy.weights, team)
  }
}

spec fn weight_in(weights: Weights, team: Name) -> Int {
  if weights.get(team) is some(weight) { weight.units } else { 0 }
}

pub spec fn Sharing.total_weight(self, burden: Burden) -> Int {
  @teams.sum(team => @weight(burden, team))
}

// The team's part of the burden, as a Cost, rounded down.
pub spec fn Sharing.share(self, burden: Burden, team: Name) -> Int {
  whole = @total_weight(burden)
  if whole > 0 { @cost(burden) * @weight(burden, team) / whole } else { 0 }
}

// What doesn't divide goes to a team that has a share, so it may pay up to this much more. That's
// under 10^-22 of a cent for each team.
pub spec fn Sharing.slack(self, burden: Burden, team: Name) -> Int {
  if @cost(burden) == 0 or @weight(burden, team) == 0 { 0 } else { @teams.size }
}

pub spec fn Sharing.is_share(self, cost: Int, burden: Burden, team: Name) -> Bool {
  @share(burden, team) <= cost <= @share(burden, team) + @slack(burden, team)
}

pub spec fn Sharing.unassigned(self, burden: Burden) -> Int {
  if @total_weight(burden) > 0 { 0 } else { @cost(burden) }
}

pub spec fn Sharing.idle_share(self, team: Name) -> Int {
  @cluster.pools().sum(pool => @share(:idle(pool), team))
}

pub spec fn Sharing.idle_slack(self, team: Name) -> Int {
  @cluster.pools().sum(pool => @slack(:idle(pool), team))
}

pub spec fn Sharing.unassigned_idle(self) -> Int {
  @cluster.pools().sum(pool => @unassigned(:idle(pool)))
}

// All that the team owes: its own workloads, and all of its shares.
pub spec fn Sharing.total(self, team: Name) -> Int {
  @cluster.charges([team]) + @idle_share(team) + @share(:shared, team)
}
