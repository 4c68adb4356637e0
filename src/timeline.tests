import ./money { Money }
import ./testing/samples { eight_gib_a_core, machine, record }

// Returns used and unused processor, and then used and unused memory, for each record.
fn amounts(periods: [Machine], records: [Record]) -> List<List<Money>> {
  charge(periods, records, eight_gib_a_core).map(each => {
    [each.processor.used, each.processor.unused, each.memory.used, each.memory.unused].map(
      money.round
    )
  })
}

test "processor and memory are weighed separately" {
  expect amounts([machine("a", 0, 9, 12)], [record("web", 1, 3, cores: (3, 1), gib: (4, 6))])
    == [[4, 8, 3, 0]]
}

test "only the overcommitted resource is scaled, and only while records overlap" {
  records = [
    record("web", 0, 2, cores: (4, 4), gib: (4, 4)),
    record("data", 1, 4, cores: (4, 0), gib: (4, 0)),
  ]
  expect amounts([machine("a", 0, 4, 12)], records) == [[12, 0, 2, 0], [0, 20, 0, 3]]
}

test "a record runs through a change of price and size" {
  periods = [
    Machine { ..machine("a", 2, 4, 12), millicores: 8000, mib: 32768 },
    machine("a", 0, 2, 24),
  ]
  expect amounts(periods, [record("web", 1, 4, cores: (1, 1))]) == [[6, 0, 0, 0]]
}

test "a record is charged only for the time that the periods cover" {
  periods = [machine("a", 1, 3, 12), machine("a", 5, 6, 12)]
  expect amounts(periods, [record("web", 0, 9, cores: (1, 1))]) == [[6, 0, 0, 0]]
}

test "sizes, reservations and uses count to their last decimal place" {
  tiny = Machine { ..machine("a", 0, 1, 5002), millicores: 2.501, mib: 2.501 }
  job = Record {
    ..record("web", 0, 1),
    millicores_reserved: 1.502,
    millicores_used: 0.403,
    mib_reserved: 2.304,
    mib_used: 1.205,
  }

  [only] = charge([tiny], [job], :processor_percent(50)) else panic("there's one record")
  expect [only.processor.used, only.processor.unused].map(money.round) == [403, 1502 - 403]
  expect [only.memory.used, only.memory.unused].map(money.round) == [1205, 2304 - 1205]
}
