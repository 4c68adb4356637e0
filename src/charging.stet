// Charges every record to its team, a pool and a machine at a time.
part proofs/charging

import ./checks { CheckedInput }
import ./coverage { Coverage }
import ./dues { Cluster, Column, Payer, Pool }
import ./inputs { Machine, Name, Record }
import ./ledger { Ledger }
import ./policies { Policy }
import ./pools { PoolAccount, nothing_shared }
import ./pricing { PriceSplit, exact_cost }
import ./proofs/clusters { absent_pool_is_empty }
import ./proofs/lists { filter_keeps_all, filters_commute, sum_of_subset }
import ./timeline { Charges }
import ./validity { is_one_machine, is_priced_once }

// What's left of each machine is idle, and is still unassigned.
pub fn charge(input: CheckedInput, policy: Policy) -> Ledger {
  spec cluster = Cluster { machines: input.machines, records: input.records, policy }
  claim result.exact_total() == input.machines.sum(exact_cost)
  claim result.is_unspread() and result.holds_dues(cluster)
  claim result.has_pools_of(cluster, nothing_shared()) and cluster.is_within_cost()

  var books = Ledger {}
  periods_by_pool = input.machines.group_by(machine => machine.pool_name())
  prove every name, periods in periods_by_pool { cluster.pools().has(name) } by {
    prove input.machines.has(periods[0]) and periods[0].pool_name() == name
  }

  prove every name: Name { periods_by_pool.has(name) == cluster.pools().has(name) }
  for name, periods in periods_by_pool {
    invariant every other: Name {
      books.pools.has(other) == (periods_by_pool.has(other) and not _rest.has(other))
    }

    invariant books.is_unspread() and holds_dues_in(books, books.pools.keys(), cluster)
    invariant every other, account in books.pools {
      account.holds_dues(cluster.pool(other), nothing_shared())
        and cluster.pool(other).is_within_cost()
    }

    proof still_priced_once(input.machines, machine => machine.pool_name() == name)
    spec before = books
    account = charge_pool(edit books, periods, input, policy.split_in(name))
    prove adds_dues(books, before, cluster.pool(name), cluster.pool(name).records)
    prove account.holds_dues(cluster.pool(name), nothing_shared())
      and cluster.pool(name).is_within_cost()
    books.unassigned.add(:idle(name), account.idle)
    books.pools[name] = account
    prove books.pools.keys() == before.pools.keys() + [name]
  }

  spec charged = books
  list_instant_records(edit books, input.records)
  proof all_pools(charged, books, cluster, books.pools.keys())
  books
}

// Charges the teams for their time in one pool's periods, and returns that pool's account.
fn charge_pool(
  edit books: Ledger,
  machines: [Machine],
  input: CheckedInput,
  split: PriceSplit,
) -> PoolAccount {
  spec records = input.records
  spec pool = Pool { machines, records: records.filter(each => dues.ran_in(machines, each)), split }
  proved require is_priced_once(machines)
  claim adds_dues(books, old books, pool, pool.records)
    and result.holds_dues(pool, nothing_shared())
  claim pool.is_within_cost()

  var account = PoolAccount {}
  spec var done: List<Record> = []
  spec var names: List<Name> = []
  periods_by_name = machines.group_by(machine => machine.name)
  for name, periods in periods_by_name {
    invariant every other, _ in periods_by_name { names.has(other) == not _rest.has(other) }
    invariant is_permutation(done, pool.records.filter(record => names.has(record.machine)))
    invariant adds_dues(books, old books, pool, done)
      and account.adds_dues(PoolAccount {}, pool, done)
    invariant every other, _ in periods_by_name {
      _rest.has(other) or pool.host(other).is_within_cost()
    }

    in_pool = Coverage(periods)
    own = input.records_on(name)
    proof finds_host(pool, records, name, in_pool)
    proof still_priced_once(machines, machine => machine.name == name)

    spec before = books
    spec account_before = account

    // Most machines stay in one pool, and their records needn't be copied.
    if own.all(record => in_pool.has_any_of(record)) {
      proof filter_keeps_all(own, record => in_pool.has_any_of(record))
      charge_machine(edit books, edit account, periods, own, split, proof_only(pool))
    } else {
      here = own.filter(record => in_pool.has_any_of(record))
      charge_machine(edit books, edit account, periods, here, split, proof_only(pool))
    }

    proof one_more_machine(pool.records, done, names, name)
    proof dues_join(old books, before, books, pool, done, pool.host(name).records)
    proof pool_dues_join(account_before, account, pool, done, pool.host(name).records)
    spec done = done + pool.host(name).records
    spec names = names + [name]
  }

  proof all_machines(pool, records, names)
  proof in_any_order(old books, books, account, pool, done)
  cost = pricing.total_cost(machines) else panic("a pool costs no more than its cluster")
  account.idle = cost - account.used() - account.unused()
  proof pool_holds_dues(account, pool)
  account
}

fn charge_machine(
  edit books: Ledger,
  edit account: PoolAccount,
  periods: [Machine],
  records: [Record],
  split: PriceSplit,
  pool: ProofOnly<Pool>,
) {
  proved require is_one_machine(periods, records) and is_priced_once(periods)
  proved require identical(pool.host(periods[0].name), dues.Host { periods, records, split })
  claim adds_dues(books, old books, pool, records) and account.adds_dues(old account, pool, records)
  claim pool.host(periods[0].name).is_within_cost()

  charges = timeline.charge(periods, records, split)
  spec host = dues.Host { periods, records, split }
  prove every i, record in records { charges[i].exact_total() == host.total_due(record) }
  prove charges.sum(each => each.exact_total()) == records.sum(record => host.total_due(record))
  for at, record in records {
    invariant adds_dues(books, old books, pool, records[..at])
    invariant account.adds_dues(old account, pool, records[..at])

    prove every column: Column { charges[at].part(column) == pool.due_for(record, column) }
    prove charges[at].exact_total() == pool.total_for(record)
    books.add_record(record, charges[at])
    account.add(record.team, charges[at])
  }
}

// A record that lasts no time ran in no pool, but its workload still gets a line.
fn list_instant_records(edit books: Ledger, records: [Record]) {
  claim lists_instants(books, old books, records)

  for record in records {
    if record.start.ms() == record.end.ms() { books.add_record(record, Charges {}) }
  }
}
