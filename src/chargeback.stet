// Turns machine prices and workload records into team bills. This is the module to import.
//
//     bill = chargeback.bill(machines, records, chargeback.Policy { idle: :evenly })
part proofs/chargeback

import ./bills { idle_in }
import ./charging
import ./checks
import ./dues { Cluster, Column, Payer }
import ./inputs { Name }
import ./invoices
import ./ledger { Burden, Ledger, Overhead }
import ./money { is_rounded_from, is_within_a_cent }
import ./policies
import ./pricing
import ./problems
import ./proofs/clusters { absent_team_is_due_nothing }
import ./proofs/lists { sum_of_subset }
import ./reconciliation
import ./sharing { Sharing }
import ./spreading
import ./validity

pub type Machine = inputs.Machine
pub type Record = inputs.Record
pub type Policy = policies.Policy
pub type PoolPolicy = policies.PoolPolicy
pub type Spread = policies.Spread
pub type PriceSplit = pricing.PriceSplit
pub type Bill = bills.Bill
pub type Statement = bills.Statement
pub type PoolCost = bills.PoolCost
pub type Money = money.Money
pub type Invoice = money.Invoice
pub type Invoicing = inputs.Invoicing
pub type Problem = problems.Problem

// Bills all the time that the machines have a price for. Both lists may be in any order. With an
// invoice, the bill comes to that amount, and the difference counts as shared services.
pub fn bill(
  machines: [Machine],
  records: [Record],
  policy: Policy = Policy {},
  invoice: Invoicing = :absent,
) -> Bill fails Problem uses nothing {
  spec cluster = Cluster { machines, records, policy }

  // All valid input is billed, and nothing else is.
  claim succeeds
    == (validity.can_be_charged(machines, records)
      and sharing.has_known_pools(cluster)
      and sharing.has_right_weights(cluster)
      and not invoices.is_too_low(cluster, invoice))

  // Without an invoice, the cluster's bill is what its machines cost.
  claim if succeeds and invoice is :absent {
    money.is_nearest_cent(result.total, machines.sum(pricing.exact_cost))
      and result.machines is none
  }

  // With one, it's the invoice, and what the machines cost is given beside it.
  claim if succeeds and invoice is :given(amount) {
    result.total == amount
      and result.machines is some(cost)
      and money.is_nearest_cent(cost, machines.sum(pricing.exact_cost))
  }

  // Team bills plus the unassigned remainder equal the bill to the cent, and so do the pools'
  // totals. Every statement and every pool adds up.
  claim if succeeds { result.adds_up() }

  // No amount is negative.
  claim if succeeds { result.has_no_credit() }

  // The workloads on a machine are never due more than it cost, in any pool.
  claim if succeeds { cluster.is_within_cost() }

  // Each charge reaches its own team, workload and heading.
  claim if succeeds {
    every statement in result.statements { shows_dues(statement, cluster) }
  }

  // Each pool is listed once, with what its machines cost and where that went. An invoice's
  // difference counts in `default`, which is listed for it even if no machine is there.
  claim if succeeds { shows_pools(result.pools, cluster, invoice) }

  // Each team but the system's gets one statement, if it has a record or a weight. Each pool's idle
  // capacity, and the shared services with any invoice's difference, are spread as the policy says.
  claim if succeeds { follows(result, plan_for(result, cluster, invoice)) }

  // Nobody pays for an idle pool that they had nothing to do with.
  claim if succeeds {
    every statement in result.statements {
      every line in statement.idle_by_pool { may_pay_for(statement.team, line.pool, cluster) }
    }
  }

  // Rounding to cents leaves a millionth of a cent to spare on each team's total. That's room for
  // what its dues lost earlier, which precision.stet bounds.
  claim if succeeds
      and result.statements.size < 100_000
      and cluster.pools().size < 100_000_000_000 {
    has_room_to_spare(result, plan_for(result, cluster, invoice))
  }

  var books = charging.charge(checks.check(machines, records), policy)
  policy.prepare(edit books, proof_only(cluster))

  // This has to follow the policy's checks, which mustn't see a `default` that's only listed for
  // the difference.
  machines_cost = reconciliation.match_invoice(edit books, invoice, proof_only(cluster))
  spec plan = Sharing { cluster, invoice, teams: books.accounts.keys() }
  spreading.spread_all(edit books, policy, proof_only(plan))
  rounded = bills.Bill(books, machines_cost)

  proof bill_shows_plan(rounded, books, cluster, invoice)
  proof total_meets_invoice(rounded.total, cluster, invoice)
  proof bill_shows_pools(rounded.pools, books, plan)
  proof outsiders_pay_nothing(rounded, plan_for(rounded, cluster, invoice))
  rounded
}

// True if the statement has one line for each of its team's workloads, and its used and unused
// amounts are what their records are due, rounded up or down.
pub spec fn shows_dues(statement: Statement, cluster: Cluster) -> Bool {
  team = statement.team
  is_within_a_cent(statement.used, cluster.under(team, :used))
    and is_within_a_cent(statement.unused, cluster.under(team, :unused))
    and statement.names().all_distinct(name => name)
    and (every name: Name {
      statement.names().has(name) == cluster.has_record(Payer { team, workload: name })
    })
    and every line in statement.workloads {
      every column: Column {
        line.shows(column, cluster.due(Payer { team, workload: line.name }, column))
      }
    }
}

pub spec fn shows_pools(rows: [PoolCost], cluster: Cluster, invoice: Invoicing) -> Bool {
  names = rows.map(row => row.pool)
  has_difference = invoices.difference(cluster, invoice) != 0
  names.all_distinct(name => name)
    and (every name: Name {
      names.has(name) == (cluster.pools().has(name) or (name == "default" and has_difference))
    })
    and every row in rows { shows_pool(row, cluster, invoice) }
}

pub spec fn shows_pool(row: PoolCost, cluster: Cluster, invoice: Invoicing) -> Bool {
  pool = cluster.pool(row.pool)
  system_teams = cluster.policy.system_teams
  booked = invoices.part_in(row.pool, invoices.booked_difference(cluster, invoice))
  is_within_a_cent(row.total, pool.cost() + booked)
    and is_within_a_cent(row.used, pool.under_except(system_teams, :used))
    and is_within_a_cent(row.unused, pool.under_except(system_teams, :unused))
    and is_within_a_cent(row.idle, pool.idle())
    and is_within_a_cent(row.shared, pool.charges(system_teams) + booked)
}

// What the policy should pass on to the bill's teams.
pub spec fn plan_for(rounded: Bill, cluster: Cluster, invoice: Invoicing) -> Sharing {
  Sharing { cluster, invoice, teams: rounded.teams() }
}

pub spec fn follows(rounded: Bill, plan: Sharing) -> Bool {
  plan.has_right_teams()
    and shows_unassigned(rounded.unassigned, plan)
    and every statement in rounded.statements { shows_shares(statement, plan) }
}

pub spec fn shows_unassigned(rest: bills.Remainder, plan: Sharing) -> Bool {
  is_within_a_cent(rest.idle, plan.unassigned_idle())
    and is_within_a_cent(rest.shared, plan.unassigned(:shared))
    and every pool: Name {
      is_within_a_cent(idle_in(rest.idle_by_pool, pool), plan.unassigned(:idle(pool)))
    }
}

pub spec fn shows_shares(statement: Statement, plan: Sharing) -> Bool {
  team = statement.team
  is_rounded_from(statement.idle, plan.idle_share(team), plan.idle_slack(team))
    and (every pool: Name {
      idle = idle_in(statement.idle_by_pool, pool)
      is_rounded_from(idle, plan.share(:idle(pool), team), plan.slack(:idle(pool), team))
    })
    and is_rounded_from(statement.shared, plan.share(:shared, team), plan.slack(:shared, team))
    and is_rounded_from(
      statement.total,
      plan.total(team),
      plan.idle_slack(team) + plan.slack(:shared, team),
    )
}

// True if the team ran in the pool, has a weight that the pool follows, or shares `default` evenly.
pub spec fn may_pay_for(team: Name, pool: Name, cluster: Cluster) -> Bool {
  own = cluster.policy.pools.get(pool) else PoolPolicy {}
  spread = own.idle else cluster.policy.idle
  weights = own.weights else cluster.policy.weights
  cluster.pool(pool).has_record(Payer { team })
    or (spread == :by_weights and weights.get(team) is some(weight) and weight > 0)
    or (spread == :evenly and pool == "default")
}

pub spec fn has_room_to_spare(rounded: Bill, plan: Sharing) -> Bool {
  every statement in rounded.statements {
    money.has_margin(statement.total, plan.total(statement.team), money.cent / 1_000_000)
  }
}
