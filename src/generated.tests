// Bills generated clusters, and compares each bill with the model's or with another bill.
import ./chargeback { Bill, Invoice, Machine, Money, Policy, PoolPolicy, Record, bill }
import ./inputs { Price }
import ./money
import ./policies { Weights }
import ./testing/generator { Choices, Job, Period, Scale, cluster }
import ./testing/model { Model }
import ./testing/samples { machine }

// An invoice is drawn a few cents from one of these.
type Landmark = lowest | halfway_down | machines_cost | largest | other(Invoice)
type Nudge = Int where -2 <= it <= 2

fn invoice_near(exact: Model, landmark: Landmark, cents: Nudge) -> Invoice {
  amount: Money = match landmark {
    :lowest => exact.lowest_invoice()
    :halfway_down => (exact.lowest_invoice() + exact.machines_cost()).div(2, :down)
    :machines_cost => exact.machines_cost()
    :largest => money.max_bill
    :other(invoice) => invoice
  }

  Invoice((amount + Money.units(cents)).clamp(0, money.max_bill))
}

fn reversed(weights: Weights) -> Weights {
  Map.of(weights.entry_list().reversed(), entry => (entry.key, entry.value))
}

test "every amount is less than a cent from the model's" (
  scale: Scale,
  periods: [Period; 5],
  jobs: [Job; 16],
  choices: Choices,
) {
  (machines, records) = cluster(scale, periods, jobs)
  model = Model(scale, machines, records, choices.policy(machines))
  actual = bill(machines, records, choices.policy(machines))
  expect actual.statements.map(statement => statement.team) == model.teams
  for statement in actual.statements {
    own = records.filter(job => job.team == statement.team)
    expect statement.workloads.map(each => each.name)
      == Set.of(own.map(job => job.workload)).keys().sorted()
  }

  model.expect_amounts(actual)
}

test "an idle cost that dwarfs the teams' charges is spread as precisely" (
  drawn: Scale,
  periods: [Period; 5],
  jobs: [Job; 16],
  choices: Choices,
  is_near_largest_bill: Bool,
) {
  // The dearest machines would leave no room in the bill for the spare one.
  scale = Scale { ..drawn, prices: if drawn.prices == :dearest { :ordinary } else { drawn.prices } }
  (busy, records) = cluster(scale, periods, jobs)
  spare_price: Price = if is_near_largest_bill { 90_000 } else { busy[0].hourly_price }
  machines = busy + [machine("spare", 0, 100_000_000, spare_price, busy[0].pool)]
  policy = Policy { ..choices.policy(machines), idle: :by_charges }
  Model(scale, machines, records, policy).expect_amounts(bill(machines, records, policy))
}

test "an invoice is billed as in the model, and is refused only if it's too low" (
  scale: Scale,
  periods: [Period; 5],
  jobs: [Job; 16],
  choices: Choices,
  landmark: Landmark,
  cents: Nudge,
) {
  (machines, records) = cluster(scale, periods, jobs)
  policy = choices.policy(machines)
  model = Model(scale, machines, records, policy)
  invoice = invoice_near(model, landmark, cents)
  actual = bill(machines, records, policy, :given(invoice)) catch problem {
    expect problem == :invoice_too_low(model.lowest_invoice(), model.machines_cost())
    expect invoice < model.lowest_invoice()
    return
  }

  expect invoice >= model.lowest_invoice()
  Model { ..model, invoice }.expect_amounts(actual)
  expect bill(machines.reversed(), records.reversed(), policy, :given(invoice)) == actual
}

test "an invoice equal to the machines' cost changes nobody's amounts" (
  scale: Scale,
  periods: [Period; 5],
  jobs: [Job; 16],
  choices: Choices,
) {
  (machines, records) = cluster(scale, periods, jobs)
  policy = choices.policy(machines)
  plain = bill(machines, records, policy)
  expect bill(machines, records, policy, :given(Invoice(plain.total)))
    == Bill { ..plain, machines: plain.total }
}

test "the order of the input, and how finely it's sampled, change nothing" (
  scale: Scale,
  periods: [Period; 5],
  jobs: [Job; 16],
  choices: Choices,
) {
  (machines, records) = cluster(scale, periods, jobs)
  sampled = records.flat_map(job => {
    scale.ticks(job.start, job.end).map(time => {
      Record { ..job, start: time, end: time + Duration.from_ms(scale.tick.ms) }
    }) + [Record { ..job, end: job.start }]  // This keeps a workload that ran for no time.
  })

  policy = choices.policy(machines)
  reordered = Policy {
    ..policy,
    system_teams: policy.system_teams.reversed(),
    weights: reversed(policy.weights),
    pools: Map.of(policy.pools.entry_list().reversed(), entry => {
      (entry.key, PoolPolicy { ..entry.value, weights: entry.value.weights.map(reversed) })
    }),
  }

  expect bill(machines.reversed(), sampled.reversed(), reordered) == bill(machines, records, policy)
}

test "any sizes, prices and times are billed or refused, with no panic" (
  host: Machine,
  jobs: List<Record>,
  policy: Policy,
  invoice: Invoice,
) {
  records = jobs.map(job => Record { ..job, machine: host.name, start: host.start, end: host.end })
  _ = bill([host], records, policy) catch _ { return }
  _ = bill([host], records, policy, :given(invoice)) catch _ { return }
}
