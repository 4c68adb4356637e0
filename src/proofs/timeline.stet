// The terms and lemmas that tie a machine's intervals to its periods and records.
part of timeline

spec fn Interval.end(self) -> Int { @start + @processor.ms }

spec fn Interval.supply(self, resource: Resource) -> Supply {
  match resource {
    :processor => @processor
    :memory => @memory
  }
}

// What one unit costs for a millisecond under that load.
spec fn Interval.unit_rate(self, resource: Resource, load: Int) -> Int {
  @supply(resource).rate * parts_per_cost / max(@supply(resource).capacity, load)
}

spec fn is_in_order(intervals: [Interval]) -> Bool {
  (every j in 0..intervals.size {
    every i in 0..j { intervals[i].end() <= intervals[j].start }
  })
    and every each in intervals {
      each.memory.ms == each.processor.ms and each.processor.ms > 0
    }
}

spec fn is_cut_at(intervals: [Interval], time: Int) -> Bool {
  every interval in intervals { time <= interval.start or interval.end() <= time }
}

spec fn is_cut_for(intervals: [Interval], records: [Record]) -> Bool {
  is_in_order(intervals) and every record in records {
    is_cut_at(intervals, record.start.ms()) and is_cut_at(intervals, record.end.ms())
  }
}

spec fn is_one_after_another(periods: [Machine]) -> Bool {
  every j in 0..periods.size {
    every i in 0..j {
      periods[j].start == periods[j].end or periods[i].end <= periods[j].start
    }
  }
}

// A question that both periods and intervals can answer: what would a unit cost under this load?
spec data Probe { resource: Resource, ms: Int, load: Int }

spec fn Probe.of_period(self, period: Machine, split: PriceSplit) -> Int {
  dues.rate(period, split, @resource) * parts_per_cost
    / max(dues.capacity(period, @resource), @load)
}

spec fn Probe.of_periods(self, periods: [Machine], split: PriceSplit) -> Int {
  periods.sum(period => if applies_at(period, @ms) { @of_period(period, split) } else { 0 })
}

spec fn Probe.of_intervals(self, intervals: [Interval]) -> Int {
  intervals.sum(each => if each.start <= @ms < each.end() {
    each.unit_rate(@resource, @load)
  } else {
    0
  })
}

spec fn count_at(intervals: [Interval], ms: Int) -> Int {
  intervals.sum(each => if each.start <= ms < each.end() { 1 } else { 0 })
}

// True if the intervals cover the periods' time once, at the same prices.
spec fn follows(intervals: [Interval], periods: [Machine], split: PriceSplit) -> Bool {
  (every probe: Probe {
    probe.of_intervals(intervals) == probe.of_periods(periods, split)
  })
    and every ms: Int {
      count_at(intervals, ms) == periods.count(period => applies_at(period, ms))
    }
}

// The same for one period, as far as `end`.
spec fn fills(intervals: [Interval], period: Machine, split: PriceSplit, end: Int) -> Bool {
  start = period.start.ms()
  (every interval in intervals { start <= interval.start and interval.end() <= end })
    and (every ms: Int {
      count_at(intervals, ms) == if start <= ms < end { 1 } else { 0 }
    })
    and every probe: Probe {
      probe.of_intervals(intervals)
        == if start <= probe.ms < end { probe.of_period(period, split) } else { 0 }
    }
}

proof fn sorted_periods_are_apart(periods: [Machine], in_order: [Machine]) {
  require is_priced_once(periods), every period in periods { period.name == periods[0].name }
  require is_permutation(in_order, periods)
  require every j in 0..in_order.size {
    every i in 0..j { in_order[i].start <= in_order[j].start }
  }

  claim is_one_after_another(in_order)

  prove every period in in_order { period.name == periods[0].name }
  prove every j in 0..in_order.size {
    every i in 0..j {
      in_order[j].start == in_order[j].end or in_order[i].end <= in_order[j].start
    }
  } by {
    time = in_order[j].start
    prove prices_at(in_order, periods[0].name, time) == prices_at(periods, periods[0].name, time)
    if time < in_order[i].end and time < in_order[j].end {
      two_match(
        in_order,
        each => each.name == periods[0].name and each.start <= time < each.end,
        i,
        j,
      )
    }
  }
}
