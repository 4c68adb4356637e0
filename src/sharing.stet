// What a policy should pass on to each team, stated straight from the input. Only claims use this.
import ./dues { Cluster, Payer }
import ./inputs { Name }
import ./policies { Policy, Spread }

// A cost that has to be spread.
pub type Burden = idle | shared

pub spec fn gets_statement(team: Name, cluster: Cluster, policy: Policy) -> Bool {
  not policy.system_teams.has(team)
    and (cluster.has_record(Payer { team }) or policy.weights.has(team))
}

// No system team may have a weight. To spread by weights, every other team needs one.
pub spec fn has_right_weights(policy: Policy, cluster: Cluster) -> Bool {
  (every team in policy.system_teams { not policy.weights.has(team) })
    and if policy.idle == :by_weights or policy.shared == :by_weights {
      every team: Name {
        if gets_statement(team, cluster, policy) { policy.weights.has(team) }
      }
    }
}

// `teams` are those that get a statement.
pub spec data Sharing { cluster: Cluster, policy: Policy, teams: List<Name> }

pub spec fn Sharing.has_right_teams(self) -> Bool {
  @teams.all_distinct(team => team)
    and every team: Name { @teams.has(team) == gets_statement(team, @cluster, @policy) }
}

pub spec fn Sharing.cost(self, burden: Burden) -> Int {
  match burden {
    :idle => @cluster.idle()
    :shared => @cluster.charges(@policy.system_teams)
  }
}

pub spec fn Sharing.spread(self, burden: Burden) -> Spread {
  match burden {
    :idle => @policy.idle
    :shared => @policy.shared
  }
}

pub spec fn Sharing.weight(self, burden: Burden, team: Name) -> Int {
  match @spread(burden) {
    :unassigned => 0
    :evenly => 1
    :by_charges => @cluster.under(team, :unrounded)
    :by_weights => if @policy.weights.get(team) is some(weight) { weight.units } else { 0 }
  }
}

pub spec fn Sharing.total_weight(self, burden: Burden) -> Int {
  @teams.sum(team => @weight(burden, team))
}

// The team's part of the burden, as a Cost, rounded down.
pub spec fn Sharing.share(self, burden: Burden, team: Name) -> Int {
  whole = @total_weight(burden)
  if whole > 0 { @cost(burden) * @weight(burden, team) / whole } else { 0 }
}

// What doesn't divide goes to a team that has a share, so it may pay up to this much more. That's
// under 10^-22 of a cent for each team.
pub spec fn Sharing.slack(self, burden: Burden, team: Name) -> Int {
  if @cost(burden) == 0 or @weight(burden, team) == 0 { 0 } else { @teams.size }
}

pub spec fn Sharing.is_share(self, cost: Int, burden: Burden, team: Name) -> Bool {
  @share(burden, team) <= cost <= @share(burden, team) + @slack(burden, team)
}

pub spec fn Sharing.unassigned(self, burden: Burden) -> Int {
  if @total_weight(burden) > 0 { 0 } else { @cost(burden) }
}

// All that the team owes: its own workloads, and both of its shares.
pub spec fn Sharing.total(self, team: Name) -> Int {
  @cluster.charges([team]) + @share(:idle, team) + @share(:shared, team)
}
