import ./testing/samples { machine }

fn hourly(processor: Int, memory: Int) -> Rates {
  one = money.in_parts(1_000_000_000_000_000_000)
  Rates { processor: one.mul_int(processor), memory: one.mul_int(memory) }
}

test "a core's worth in memory follows the machine's shape" {
  split = PriceSplit.gib_per_core(8)
  expect split.rates(machine("a", 0, 1, 12)) == hourly(8, 4)
  expect split.rates(Machine { ..machine("a", 0, 1, 12), mib: 65536 }) == hourly(4, 8)
}

test "a percentage may give either resource all of the price" {
  expect PriceSplit.processor_percent(75).rates(machine("a", 0, 1, 12)) == hourly(9, 3)
  expect PriceSplit.processor_percent(0).rates(machine("a", 0, 1, 12)) == hourly(0, 12)
  expect PriceSplit.processor_percent(100).rates(machine("a", 0, 1, 12)) == hourly(12, 0)
}

test "no size or price is too large to divide" (split: PriceSplit, any_machine: Machine) {
  rates = split.rates(any_machine)
  price_unit = money.in_parts(1_000_000_000_000)
  expect rates.processor.add(rates.memory) == price_unit.mul_int(any_machine.hourly_price.units)
}
