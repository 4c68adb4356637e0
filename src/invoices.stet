// What an invoice should add to a bill, stated straight from the input. Only claims use this.
import ./dues { Cluster }
import ./inputs { Invoicing }
import ./money { cent }
import ./pricing { exact_cost }

// The invoice less the machines' cost to the nearest cent, as a Cost. With no invoice, it's 0.
pub spec fn difference(cluster: Cluster, invoice: Invoicing) -> Int {
  :given(amount) = invoice else return 0
  (amount.units - (2 * cluster.machines.sum(exact_cost) + cent) / (2 * cent)) * cent
}

pub spec fn shared_in_default(cluster: Cluster) -> Int {
  cluster.pool("default").charges(cluster.policy.system_teams)
}

// True if the difference would take the shared cost in `default` below 0, by more than a
// trillionth of a cent.
pub spec fn is_too_low(cluster: Cluster, invoice: Invoicing) -> Bool {
  change = difference(cluster, invoice)
  change < 0 and shared_in_default(cluster) + change < -cent / 1_000_000_000_000
}

// The difference as it's added to shared services. A negative one stops where those in `default`
// reach 0, so unless the invoice is too low, the two are within a trillionth of a cent.
pub spec fn booked_difference(cluster: Cluster, invoice: Invoicing) -> Int {
  opaque

  change = difference(cluster, invoice)
  if change >= 0 { change } else { max(change, -shared_in_default(cluster)) }
}

// How much of the booked difference counts in that pool.
pub spec fn part_in(pool: Str, amount: Int) -> Int {
  if pool == "default" { amount } else { 0 }
}
