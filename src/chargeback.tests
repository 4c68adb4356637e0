// Plain examples of `bill`, mostly at the limits of size, price and time.
import ./inputs { Capacity, Price, Quantity }
import ./testing/samples { hour, machine, record }

// The processor is less than a hundred-billionth of this machine's price.
fn lopsided_machine() -> Machine {
  Machine { ..machine("a", 0, 10, 0.000001), millicores: 0.001, mib: 1_000_000_000 }
}

test "an empty cluster has an empty bill" {
  expect bill([], []).total == 0 and bill([], []).statements.is_empty()
}

test "the largest bill is divided on the smallest machine and on the largest" {
  most: Capacity = 1_000_000_000
  size: Capacity = each(Capacity.units(1), most)
  host = Machine { ..machine("a", 0, 10, 1_000_000_000_000), millicores: size, mib: size }
  records = ["data", "web"].map(team => {
    Record { ..record(team, 0, 5), millicores_reserved: most, mib_used: most }
  })

  expect bill([host], records).statements.map(statement => statement.total)
    == [5_000_000_000_000, 5_000_000_000_000]
}

test "time is charged to the millisecond" {
  brief = Record { ..record("web", 0, 0, cores: (4, 4), gib: (16, 16)), end: hour(0) + 2900us }
  expect bill([machine("a", 0, 1, 3_600_000)], [brief]).statements[0].used == 2
}

test "by default, a core costs as much as 7.5 GiB" {
  job = record("web", 0, 1, cores: (1, 1), gib: (1, 1))
  used = bill([machine("a", 0, 1, 46)], [job]).statements[0].workloads[0].used
  expect used.processor == 7.50 and used.memory == 1
}

test "a workload that fills a machine pays for all of it, whatever its size, price and age" {
  size: Capacity = each(1_000_000_000, 999_999_999.999, 3, 0.001)
  hours = each(17_544, 150_000_000)  // These are two years, and 17,000.
  price: Price = each(1, 0.07)
  host = Machine { ..machine("a", 0, hours, price), millicores: size, mib: size }
  job = Record {
    ..record("web", 0, hours),
    millicores_reserved: size,
    millicores_used: size,
    mib_reserved: size,
    mib_used: size,
  }

  actual = bill([host], [job], Policy { idle: :unassigned })
  expect actual.statements[0].used.units == price.units * hours / 10_000
  expect actual.unassigned.total == 0
}

test "a machine that's overcommitted a thousand times has no idle cost" {
  most: Capacity = 1_000_000_000
  host = Machine { ..machine("a", 0, 100_000_000, 0.000003), millicores: most, mib: most }
  jobs = List.filled_by(1000, at => {
    Record { ..record("team {at}", 0, 100_000_000), millicores_reserved: most, mib_used: most }
  })

  actual = bill([host], jobs, Policy { idle: :unassigned })
  expect actual.statements.all(statement => statement.total == 0.30)
  expect actual.unassigned.total == 0
}

test "idle cost follows charges exactly, even if they're a minute part of a cent" {
  most: Capacity = 1_000_000_000
  host = Machine { ..machine("a", 0, 1_000_000, each(1, 0.000001)), millicores: most, mib: most }
  (processor, memory) = each((1, 0), (0, 1))
  jobs = [("a", 1), ("b", 3)].map(((team, steps)) => {
    Record {
      ..record(team, 0, 0),
      end: hour(0) + 1ms,
      millicores_used: Quantity.units(steps * processor),
      mib_used: Quantity.units(steps * memory),
    }
  })

  actual = bill([host], jobs)
  expect actual.statements.map(statement => statement.idle * 4) == [actual.total, actual.total * 3]
}

test "idle cost follows the price split exactly, however little one resource is worth" {
  machines = [lopsided_machine(), machine("spare", 0, 10, 100)]
  data = Record { ..record("data", 0, 10), mib_used: 0.008 }
  web = Record { ..record("web", 0, 10), millicores_used: 0.001 }  // That's worth 0.00768 MiB.
  expect bill(machines, [data, web]).statements.map(each => each.idle) == [510.20, 489.80]
}

test "the only team that's charged anything pays all of the idle cost" {
  machines = [lopsided_machine(), machine("spare", 0, 10, 100)]
  web = Record { ..record("web", 0, 10), millicores_used: 0.001 }
  actual = bill(machines, [web], Policy { price_split: :gib_per_core(0.5) })
  expect actual.statements[0].idle == 1000 and actual.unassigned.total == 0
}
