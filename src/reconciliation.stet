// Brings the books to the provider's invoice.
import ./dues { Cluster }
import ./inputs { Invoicing, default_pool }
import ./invoices
import ./ledger { Burden, Ledger }
import ./money { Money, is_nearest_cent }
import ./pools { PoolAccount, Shared }
import ./pricing { exact_cost }
import ./problems { Problem }
import ./proofs/clusters { absent_pool_is_empty }

// Adds the difference to the shared services in `default`, which mustn't have been spread yet.
// Returns the machines' cost, which the books then no longer show, or none if there's no invoice.
pub fn match_invoice(
  edit books: Ledger,
  invoice: Invoicing,
  cluster: ProofOnly<Cluster>,
) -> Money? {
  spec system_teams = cluster.policy.system_teams
  spec exact = cluster.machines.sum(exact_cost)
  spec booked = invoices.booked_difference(cluster, invoice)
  proved require books.has_pools_of(cluster, Shared { system_teams })
  claim fails == invoices.is_too_low(cluster, invoice)
  claim identical(books.accounts, (old books).accounts)
  claim if succeeds {
    if result is some(cost) {
      invoice is :given(_) and is_nearest_cent(cost, exact)
    } else {
      invoice is :absent
    }
  }

  claim if succeeds { books.exact_total() == (old books).exact_total() + booked }
  claim if succeeds {
    books.has_pools_of(cluster, Shared { system_teams, difference: booked })
  }

  claim if succeeds {
    every burden: Burden {
      books.unassigned.part(burden)
        == (old books).unassigned.part(burden) + if burden == :shared { booked } else { 0 }
    }
  }

  // An invoice that's equal to the machines' cost changes nothing.
  claim if invoice is :given(amount) and is_nearest_cent(amount, exact) {
    succeeds and identical(books, old books)
  }

  :given(amount) = invoice else return none
  machines_cost = books.rounded_total()

  // Both sides round the same exact cost to the nearest cent.
  prove invoices.difference(cluster, invoice) == (amount.units - machines_cost.units) * money.cent
  if amount == machines_cost { return machines_cost }

  shared = books.pools.get(default_pool)?.shared else 0
  proof absent_pool_is_empty(cluster, default_pool)
  prove shared == invoices.shared_in_default(cluster)

  // Charges are rounded down, so a shared cost that the invoice cancels can fall short by dust.
  // That much is accepted, and left out of what's booked.
  lowest = machines_cost - Money.units(Int((shared + money.dust) / money.cent))
  if amount < lowest { fail Problem.invoice_too_low(lowest, machines_cost) }

  booked_difference = max(i128((amount - machines_cost).units) * money.cent, -shared)
  prove booked_difference == booked and booked != 0
  books.unassigned.add(:shared, booked_difference)
  books.pools.get_or_insert(default_pool, PoolAccount {}).shared += booked_difference
  machines_cost
}
