// Turns machine prices and workload records into team bills. This is the module to import.
//
//     bill = chargeback.bill(machines, records, chargeback.Policy { idle: :evenly })
import ./bills
import ./dues { Cluster }
import ./inputs
import ./ledger { Ledger }
import ./money
import ./policies
import ./pricing
import ./problems

pub type Machine = inputs.Machine
pub type Record = inputs.Record
pub type Policy = policies.Policy
pub type Spread = policies.Spread
pub type PriceSplit = pricing.PriceSplit
pub type Bill = bills.Bill
pub type Statement = bills.Statement
pub type Money = money.Money
pub type Problem = problems.Problem

// Bills all the time that the machines have a price for. Both lists may be in any order.
pub fn bill(machines: [Machine], records: [Record], policy: Policy = Policy {}) -> Bill
    fails Problem uses nothing {
  spec cluster = Cluster { machines, records, split: policy.price_split }

  // The cluster's bill is what its machines cost.
  claim if succeeds {
    money.is_nearest_cent(result.total, machines.sum(pricing.exact_cost))
  }

  // Team bills plus the unassigned remainder equal it to the cent, and every statement adds up.
  claim if succeeds { result.adds_up() }

  // The teams never pay more than the cluster cost.
  claim if succeeds {
    result.statements.sum(statement => statement.total) <= result.total
  }

  // No amount is negative.
  claim if succeeds {
    result.unassigned.idle >= 0 and result.unassigned.shared >= 0
  }

  claim if succeeds {
    every statement in result.statements { statement.has_no_credit() }
  }

  var books = Ledger(machines, records, policy.price_split)
  policy.apply(edit books, proof_only(cluster))
  bills.Bill(books)
}
