// Shows that charging a machine at a time leaves every record's due in the books.
part of ledger

spec fn Ledger.assigned(self) -> Int { @accounts.values().sum(account => account.exact_total()) }

// True if these books are `before` with the dues of those records added.
spec fn Ledger.adds_dues(self, before: Ledger, host: Host, records: [Record]) -> Bool {
  @unassigned.shared == before.unassigned.shared
    and @assigned() == before.assigned() + records.sum(record => host.total_due(record))
    and (every payer: Payer {
      @lists(payer) == (before.lists(payer) or records.count(record => payer.owns(record)) > 0)
    })
    and every payer: Payer {
      every column: Column {
        @amount(payer, column)
          == before.amount(payer, column)
            + records.sum(record => if payer.owns(record) { host.due(record, column) } else { 0 })
      }
    }
}

// Adds up a term for each record on the named machines.
spec fn sum_on(names: [Name], records: [Record], term: fn(Record) -> Int) -> Int {
  records.sum(record => if names.has(record.machine) { term(record) } else { 0 })
}

spec fn own_due(cluster: Cluster, payer: Payer, column: Column, record: Record) -> Int {
  if payer.owns(record) { cluster.host(record.machine).due(record, column) } else { 0 }
}

// This is `holds_dues`, for the records on the named machines.
spec fn Ledger.holds_dues_on(self, names: [Name], cluster: Cluster) -> Bool {
  records = cluster.records
  @unassigned.shared == 0
    and @assigned() == sum_on(names, records, each => cluster.host(each.machine).total_due(each))
    and (every payer: Payer {
      @lists(payer) == (records.count(each => names.has(each.machine) and payer.owns(each)) > 0)
    })
    and every payer: Payer {
      every column: Column {
        @amount(payer, column)
          == sum_on(names, records, each => own_due(cluster, payer, column, each))
      }
    }
}

proof fn sum_on_one_more(
  names: [Name],
  name: Name,
  records: [Record],
  term: fn(Record) -> Int,
  on_it: fn(Record) -> Int,
) {
  require not names.has(name)
  require every record in records {
    if record.machine == name { on_it(record) == term(record) }
  }

  claim sum_on(names + [name], records, term)
    == sum_on(names, records, term) + records.filter(record => record.machine == name).sum(on_it)

  if records.size > 0 {
    sum_on_one_more(names, name, records[..records.size - 1], term, on_it)
  }
}

proof fn one_more_machine(
  before: Ledger,
  after: Ledger,
  cluster: Cluster,
  done: [Name],
  name: Name,
) {
  require before.holds_dues_on(done, cluster), not done.has(name)
  require after.adds_dues(before, cluster.host(name), cluster.host(name).records)
  claim after.holds_dues_on(done + [name], cluster)

  host = cluster.host(name)
  records = cluster.records
  prove every payer: Payer {
    records.count(each => (done + [name]).has(each.machine) and payer.owns(each))
      == records.count(each => done.has(each.machine) and payer.owns(each))
        + host.records.count(each => payer.owns(each))
  }

  prove every payer: Payer {
    every column: Column {
      after.amount(payer, column)
        == sum_on(done + [name], records, each => own_due(cluster, payer, column, each))
    }
  } by {
    sum_on_one_more(
      done,
      name,
      records,
      each => own_due(cluster, payer, column, each),
      each => if payer.owns(each) { host.due(each, column) } else { 0 },
    )
  }
}

proof fn all_machines(books: Ledger, cluster: Cluster, done: [Name]) {
  require books.holds_dues_on(done, cluster),
    every record in cluster.records { done.has(record.machine) }
  claim if books.exact_total() == cluster.machines.sum(exact_cost) { books.holds_dues(cluster) }
}

// A team that ran nothing is due nothing, so an empty account is right for it.
pub proof fn account_holds_dues(books: Ledger, cluster: Cluster, team: Name) {
  require books.is_filed_by_team(), books.holds_dues(cluster)

  spec account = books.accounts.get(team) else Account { team }
  claim account.holds_dues(cluster)

  prove account.exact_charges() == account.under(:used) + account.under(:unused)
  headings_add_up(cluster, team)
}

proof fn headings_add_up(cluster: Cluster, team: Name) {
  claim cluster.charges([team]) == cluster.under(team, :used) + cluster.under(team, :unused)
}

spec fn is_consistent_on(cluster: Cluster, name: Name) -> Bool {
  opaque

  is_consistent(cluster.host(name).periods, cluster.host(name).records)
}

// The other machines make no difference to what's priced or recorded on this one.
proof fn host_counts_the_same(cluster: Cluster, name: Name) {
  spec host = cluster.host(name)
  claim every time: Moment {
    validity.prices_at(host.periods, name, time) == validity.prices_at(cluster.machines, name, time)
  }

  claim every record in host.records {
    every time: Moment {
      validity.records_at(host.records, record, time)
        == validity.records_at(cluster.records, record, time)
    }
  }

  claim every record in host.records {
    validity.is_priced(host.periods, record) == validity.is_priced(cluster.machines, record)
  }
}

proof fn consistent_on_each(cluster: Cluster, name: Name) {
  claim if is_consistent(cluster.machines, cluster.records) { is_consistent_on(cluster, name) }

  host_counts_the_same(cluster, name)
}

proof fn consistent_on_all(cluster: Cluster, names: [Name]) {
  require every name in names { is_consistent_on(cluster, name) }
  require every machine in cluster.machines { names.has(machine.name) }
  require every record in cluster.records { names.has(record.machine) }
  claim is_consistent(cluster.machines, cluster.records)

  prove every machine in cluster.machines {
    every time: Moment {
      validity.prices_at(cluster.machines, machine.name, time) <= 1
    }
  } by {
    host_counts_the_same(cluster, machine.name)
  }

  prove every record in cluster.records {
    validity.is_priced(cluster.machines, record)
      and every time: Moment { validity.records_at(cluster.records, record, time) <= 1 }
  } by {
    host_counts_the_same(cluster, record.machine)
  }
}
