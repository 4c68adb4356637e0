// Shows that charging a pool and a machine at a time leaves every record's due in the books.
part of charging

spec fn assigned(books: Ledger) -> Int {
  books.accounts.values().sum(account => account.exact_total())
}

// True if the books differ from `before` only in what the teams' workloads are charged.
spec fn only_charges(books: Ledger, before: Ledger) -> Bool {
  identical(books.unassigned, before.unassigned)
    and identical(books.pools, before.pools)
    and if before.is_unspread() { books.is_unspread() }
}

// True if the books are `before` with the dues of those records added.
spec fn adds_dues(books: Ledger, before: Ledger, pool: Pool, records: [Record]) -> Bool {
  only_charges(books, before)
    and assigned(books) == assigned(before) + records.sum(record => pool.total_for(record))
    and (every payer: Payer {
      books.lists(payer) == (before.lists(payer) or records.count(record => payer.owns(record)) > 0)
    })
    and every payer: Payer {
      every column: Column {
        books.amount(payer, column)
          == before.amount(payer, column)
            + records.sum(each => if payer.owns(each) { pool.due_for(each, column) } else { 0 })
      }
    }
}

spec fn lists_instants(books: Ledger, before: Ledger, records: [Record]) -> Bool {
  only_charges(books, before)
    and assigned(books) == assigned(before)
    and (every payer: Payer {
      books.lists(payer)
        == (before.lists(payer)
          or records.count(each => payer.owns(each) and each.start.ms() == each.end.ms()) > 0)
    })
    and every payer: Payer {
      every column: Column { books.amount(payer, column) == before.amount(payer, column) }
    }
}

// This is `Ledger.holds_dues`, for the named pools.
spec fn holds_dues_in(books: Ledger, names: [Name], cluster: Cluster) -> Bool {
  books.unassigned.shared == 0
    and (every name: Name {
      books.unassigned.part(:idle(name))
        == if names.has(name) { cluster.pool(name).idle() } else { 0 }
    })
    and books.pools_total() == books.exact_total()
    and books.exact_total() == names.sum(name => cluster.pool(name).cost())
    and (every payer: Payer {
      books.lists(payer) == any name in names { cluster.pool(name).has_record(payer) }
    })
    and every payer: Payer {
      every column: Column {
        books.amount(payer, column) == names.sum(name => cluster.pool(name).due(payer, column))
      }
    }
}

proof fn finds_host(pool: Pool, records: [Record], name: Name, in_pool: Coverage) {
  require identical(pool.records, records.filter(each => dues.ran_in(pool.machines, each)))
  require every ms: Int {
    in_pool.has(ms) == any period in pool.host(name).periods { validity.applies_at(period, ms) }
  }

  claim identical(
    pool.host(name).records,
    records.filter(each => each.machine == name).filter(each => in_pool.has_any_of(each)),
  )

  // On this machine, the coverage picks out exactly the records that ran in the pool.
  prove every record in records {
    if record.machine == name {
      in_pool.has_any_of(record) == dues.ran_in(pool.machines, record)
    }
  }

  filters_commute(
    records,
    each => each.machine == name,
    each => dues.ran_in(pool.machines, each),
    each => in_pool.has_any_of(each),
  )
}

proof fn still_priced_once(machines: [Machine], keeps: fn(Machine) -> Bool) {
  require is_priced_once(machines)
  claim is_priced_once(machines.filter(keeps))

  prove every machine in machines {
    every time: Moment {
      validity.prices_at(machines.filter(keeps), machine.name, time)
        <= validity.prices_at(machines, machine.name, time)
    }
  }
}

proof fn one_more_machine(records: [Record], done: [Record], names: [Name], name: Name) {
  require is_permutation(done, records.filter(each => names.has(each.machine))), not names.has(name)

  spec own = records.filter(each => each.machine == name)
  spec both = records.filter(each => (names + [name]).has(each.machine))
  claim is_permutation(done + own, both)
}

proof fn dues_join(
  first: Ledger,
  second: Ledger,
  third: Ledger,
  pool: Pool,
  done: [Record],
  more: [Record],
) {
  require adds_dues(second, first, pool, done), adds_dues(third, second, pool, more)
  claim adds_dues(third, first, pool, done + more)
}

proof fn pool_dues_join(
  before: PoolAccount,
  after: PoolAccount,
  pool: Pool,
  done: [Record],
  more: [Record],
) {
  require before.adds_dues(PoolAccount {}, pool, done), after.adds_dues(before, pool, more)
  claim after.adds_dues(PoolAccount {}, pool, done + more)
}

proof fn all_machines(pool: Pool, records: [Record], names: [Name]) {
  require identical(pool.records, records.filter(each => dues.ran_in(pool.machines, each)))
  require every machine in pool.machines { names.has(machine.name) }
  claim identical(pool.records.filter(record => names.has(record.machine)), pool.records)

  prove every record in pool.records { dues.ran_in(pool.machines, record) }
}

proof fn in_any_order(
  before: Ledger,
  after: Ledger,
  account: PoolAccount,
  pool: Pool,
  done: [Record],
) {
  require is_permutation(done, pool.records)
  require adds_dues(after, before, pool, done), account.adds_dues(PoolAccount {}, pool, done)
  claim adds_dues(after, before, pool, pool.records)
  claim account.adds_dues(PoolAccount {}, pool, pool.records)
}

proof fn pool_holds_dues(account: PoolAccount, pool: Pool) {
  require account.adds_dues(PoolAccount {}, pool, pool.records),
    account.exact_total() == pool.cost()
  claim account.holds_dues(pool, nothing_shared())

  prove every column: Column { account.amount(none, column) == pool.due_except([], column) }
  prove pool.under_except([], :used) + pool.under_except([], :unused)
    == pool.records.sum(record => pool.total_for(record))
  prove every team: Name {
    every column: Column {
      account.amount(team, column) == pool.due(Payer { team }, column)
    }
  }
}

proof fn ran_in_some_pool(cluster: Cluster, record: Record) {
  require cluster.records.has(record), validity.is_priced(cluster.machines, record)
  require record.start.ms() < record.end.ms()
  claim any name in cluster.pools() { cluster.pool(name).records.has(record) }

  start = record.start.ms()
  prove cluster.machines.count(
    each => each.name == record.machine and validity.applies_at(each, start)
  ) > 0
  if cluster.machines.first_where(
    each => each.name == record.machine and validity.applies_at(each, start)
  ) is some(period) {
    pool = cluster.pool(period.pool_name())
    prove pool.records.has(record) and cluster.pools().has(period.pool_name())
  }
}

proof fn pools_add_up(cluster: Cluster) {
  claim cluster.pools().sum(name => cluster.pool(name).cost()) == cluster.machines.sum(exact_cost)

  prove every machine in cluster.machines {
    exact_cost(machine) == cluster.pools().sum(name => cost_in(name, machine))
  } by {
    sum_of_subset([machine.pool_name()], cluster.pools(), name => cost_in(name, machine))
  }

  sum_by_rows_or_columns(
    cluster.pools(),
    cluster.machines,
    cost_in,
    name => cluster.pool(name).cost(),
    exact_cost,
  )
}

spec fn cost_in(pool: Name, machine: Machine) -> Int {
  if machine.pool_name() == pool { exact_cost(machine) } else { 0 }
}

proof fn all_pools(charged: Ledger, books: Ledger, cluster: Cluster, done: [Name]) {
  require holds_dues_in(charged, done, cluster), lists_instants(books, charged, cluster.records)
  require done.all_distinct(name => name)
  require every name: Name { done.has(name) == cluster.pools().has(name) }
  require every record in cluster.records { validity.is_priced(cluster.machines, record) }
  claim books.holds_dues(cluster) and books.exact_total() == cluster.machines.sum(exact_cost)

  pools_add_up(cluster)
  sum_of_subset(done, cluster.pools(), name => cluster.pool(name).cost())
  prove every name: Name {
    if not done.has(name) { cluster.pool(name).idle() == 0 }
  } by {
    absent_pool_is_empty(cluster, name)
  }

  prove every payer: Payer {
    every column: Column { books.amount(payer, column) == cluster.due(payer, column) }
  } by {
    sum_of_subset(done, cluster.pools(), name => cluster.pool(name).due(payer, column))
  }

  prove every payer: Payer { books.lists(payer) == cluster.has_record(payer) } by {
    no_record_is_left_out(cluster, payer)
  }
}

proof fn no_record_is_left_out(cluster: Cluster, payer: Payer) {
  require every record in cluster.records { validity.is_priced(cluster.machines, record) }
  claim cluster.has_record(payer)
    == ((any name in cluster.pools() { cluster.pool(name).has_record(payer) })
      or cluster.records.count(each => payer.owns(each) and each.start.ms() == each.end.ms()) > 0)

  if cluster.records.first_where(each => payer.owns(each)) is some(record)
      and record.start.ms() < record.end.ms() {
    ran_in_some_pool(cluster, record)
  }
}
