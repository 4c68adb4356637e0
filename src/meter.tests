// A unit costs 60 in each of these intervals, unless more than 10 are asked for.
const supply = Supply { capacity: 10, rate: money.in_parts(200), ms: 3 }

fn exactly(used: Int, unused: Int) -> Charge {
  Charge { used, unused, unrounded: money.in_parts(used + unused) }
}

test "a workload pays for the greater of its reservation and its use" {
  expect charge([supply], [Demand { first: 0, end: 1, reserved: 5, used: 2 }])
    == [exactly(used: 120, unused: 180)]
  expect charge([supply], [Demand { first: 0, end: 1, reserved: 2, used: 5 }])
    == [exactly(used: 300, unused: 0)]
}

test "charges are scaled only in the interval that is overcommitted" {
  steady = Demand { first: 0, end: 3, reserved: 10, used: 4 }
  burst = Demand { first: 1, end: 2, reserved: 0, used: 10 }
  expect charge([supply, supply, supply], [steady, burst])
    == [exactly(used: 240 + 120 + 240, unused: 360 + 180 + 360), exactly(used: 300, unused: 0)]
}

test "a demand for no time costs nothing, and doesn't scale the others" {
  instant = Demand { first: 0, end: 0, reserved: 99, used: 99 }
  expect charge([supply], [instant, Demand { first: 0, end: 1, reserved: 1, used: 1 }])
    == [exactly(used: 0, unused: 0), exactly(used: 60, unused: 0)]
}
