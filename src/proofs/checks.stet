// Shows that checking one machine at a time checks the whole cluster.
part of checks

spec fn is_consistent_on(machines: [Machine], records: [Record], name: Name) -> Bool {
  opaque

  is_consistent(
    machines.filter(each => each.name == name),
    records.filter(each => each.machine == name),
  )
}

// The other machines make no difference to what's priced or recorded on this one.
proof fn host_counts_the_same(machines: [Machine], records: [Record], name: Name) {
  spec periods = machines.filter(each => each.name == name)
  spec own = records.filter(each => each.machine == name)
  claim every time: Moment {
    validity.prices_at(periods, name, time) == validity.prices_at(machines, name, time)
  }

  claim every record in own {
    every time: Moment {
      validity.records_at(own, record, time) == validity.records_at(records, record, time)
    }
  }

  claim every record in own {
    validity.is_priced(periods, record) == validity.is_priced(machines, record)
      and starts_in_a_period(periods, record) == starts_in_a_period(machines, record)
  }
}

proof fn consistent_on_each(machines: [Machine], records: [Record], name: Name) {
  claim if is_consistent(machines, records) { is_consistent_on(machines, records, name) }

  host_counts_the_same(machines, records, name)
}

proof fn consistent_on_all(machines: [Machine], records: [Record], names: [Name]) {
  require every name in names { is_consistent_on(machines, records, name) }
  require every machine in machines { names.has(machine.name) }
  require every record in records { names.has(record.machine) }
  claim is_consistent(machines, records)

  prove every machine in machines {
    every time: Moment { validity.prices_at(machines, machine.name, time) <= 1 }
  } by {
    host_counts_the_same(machines, records, machine.name)
  }

  prove every record in records {
    validity.is_priced(machines, record)
      and starts_in_a_period(machines, record)
      and every time: Moment { validity.records_at(records, record, time) <= 1 }
  } by {
    host_counts_the_same(machines, records, record.machine)
  }
}
