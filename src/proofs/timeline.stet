// The terms and lemmas that tie a machine's intervals to its periods and records.
part of timeline

spec fn Interval.end(self) -> Int { @start + @processor.ms }

spec fn Interval.supply(self, resource: Resource) -> Supply {
  match resource {
    :processor => @processor
    :memory => @memory
  }
}

// What one unit costs for a millisecond under that load.
spec fn Interval.unit_rate(self, resource: Resource, load: Int) -> Int {
  @supply(resource).rate.value() / max(@supply(resource).capacity, load)
}

spec fn is_in_order(intervals: [Interval]) -> Bool {
  (every j in 0..intervals.size {
    every i in 0..j { intervals[i].end() <= intervals[j].start }
  })
    and every each in intervals {
      each.memory.ms == each.processor.ms and each.processor.ms > 0
    }
}

spec fn is_cut_at(intervals: [Interval], time: Int) -> Bool {
  every interval in intervals { time <= interval.start or interval.end() <= time }
}

spec fn is_cut_for(intervals: [Interval], records: [Record]) -> Bool {
  is_in_order(intervals) and every record in records {
    is_cut_at(intervals, record.start.ms()) and is_cut_at(intervals, record.end.ms())
  }
}

spec fn is_one_after_another(periods: [Machine]) -> Bool {
  every j in 0..periods.size {
    every i in 0..j {
      periods[j].start == periods[j].end or periods[i].end <= periods[j].start
    }
  }
}

// A question that both periods and intervals can answer: what would a unit cost under this load?
spec data Probe { resource: Resource, ms: Int, load: Int }

spec fn Probe.of_period(self, period: Machine, split: PriceSplit) -> Int {
  dues.rate(period, split, @resource) / max(dues.capacity(period, @resource), @load)
}

spec fn Probe.of_periods(self, periods: [Machine], split: PriceSplit) -> Int {
  periods.sum(period => if applies_at(period, @ms) { @of_period(period, split) } else { 0 })
}

spec fn Probe.of_intervals(self, intervals: [Interval]) -> Int {
  intervals.sum(each => if each.start <= @ms < each.end() {
    each.unit_rate(@resource, @load)
  } else {
    0
  })
}

// True if the intervals have the same prices as the periods, at every time.
spec fn follows(intervals: [Interval], periods: [Machine], split: PriceSplit) -> Bool {
  every probe: Probe {
    probe.of_intervals(intervals) == probe.of_periods(periods, split)
  }
}

// The same for one period, as far as `end`.
spec fn fills(intervals: [Interval], period: Machine, split: PriceSplit, end: Int) -> Bool {
  start = period.start.ms()
  (every interval in intervals { start <= interval.start and interval.end() <= end })
    and every probe: Probe {
      probe.of_intervals(intervals)
        == if start <= probe.ms < end { probe.of_period(period, split) } else { 0 }
    }
}

proof fn sorted_periods_are_apart(periods: [Machine], in_order: [Machine]) {
  require is_priced_once(periods), every period in periods { period.name == periods[0].name }
  require is_permutation(in_order, periods)
  require every j in 0..in_order.size {
    every i in 0..j { in_order[i].start <= in_order[j].start }
  }

  claim is_one_after_another(in_order)

  prove every period in in_order { period.name == periods[0].name }
}

spec fn Interval.is_during(self, record: Record) -> Bool {
  record.start.ms() <= @start < record.end.ms()
}

// True if `first..end` are the intervals that the record ran in.
spec fn is_span_of(first: Int, end: Int, intervals: [Interval], record: Record) -> Bool {
  0 <= first <= end <= intervals.size
    and every i, interval in intervals { (first <= i < end) == interval.is_during(record) }
}

spec fn are_demands(
  asked: [Demand],
  intervals: [Interval],
  records: [Record],
  resource: Resource,
) -> Bool {
  asked.size == records.size and every i, record in records {
    is_span_of(asked[i].first, asked[i].end, intervals, record)
      and asked[i].reserved == dues.reserved(record, resource)
      and asked[i].used == dues.used(record, resource)
  }
}

proof fn sum_of_span(
  intervals: [Interval],
  record: Record,
  first: Int,
  end: Int,
  term: fn(Interval) -> Int,
) {
  require is_span_of(first, end, intervals, record)
  claim intervals[..end].sum(term) - intervals[..first].sum(term)
    == intervals.sum(each => if each.is_during(record) { term(each) } else { 0 })

  if intervals.size > 0 {
    last = intervals.size - 1
    sum_of_span(intervals[..last], record, min(first, last), min(end, last), term)
  }
}

proof fn sum_of_overlap(from: Int, to: Int, start: Int, end: Int, value: Int) {
  decreases to - from
  claim range_list(from, to).sum(ms => if start <= ms < end { value } else { 0 })
    == value * max(min(to, end) - max(from, start), 0)

  if from < to { sum_of_overlap(from, to - 1, start, end, value) }
}

// A sum over a record's milliseconds can be taken an interval at a time.
proof fn sum_by_intervals(intervals: [Interval], record: Record, per_ms: fn(Interval) -> Int) {
  require is_cut_at(intervals, record.start.ms()), is_cut_at(intervals, record.end.ms())
  claim range_list(record.start.ms(), record.end.ms()).sum(ms => {
    intervals.sum(each => if each.start <= ms < each.end() { per_ms(each) } else { 0 })
  })
    == intervals.sum(each => if each.is_during(record) {
      per_ms(each) * each.processor.ms
    } else {
      0
    })

  if intervals.last() is some(last) {
    sum_by_intervals(intervals[..intervals.size - 1], record, per_ms)
    sum_of_overlap(record.start.ms(), record.end.ms(), last.start, last.end(), per_ms(last))
  }
}

// What one unit costs for each millisecond of the interval.
spec fn Interval.price_on(self, host: Host, resource: Resource) -> Int {
  @unit_rate(resource, dues.load(host.records, resource, @start))
}

// The price is the same throughout an interval, since no record starts or ends in it.
proof fn price_is_steady(host: Host, intervals: [Interval], resource: Resource, ms: Int) {
  require follows(intervals, host.periods, host.split), is_cut_for(intervals, host.records)
  claim host.price_at(resource, ms) == intervals.sum(each => {
    if each.start <= ms < each.end() { each.price_on(host, resource) } else { 0 }
  })

  probe = Probe { resource, ms, load: dues.load(host.records, resource, ms) }
  prove host.price_at(resource, ms) == probe.of_periods(host.periods, host.split)
  prove every each in intervals {
    if each.start <= ms < each.end() { dues.load(host.records, resource, each.start) == probe.load }
  }
}

proof fn loads_agree(
  asked: [Demand],
  intervals: [Interval],
  records: [Record],
  resource: Resource,
  at: Int,
) {
  require are_demands(asked, intervals, records, resource), 0 <= at < intervals.size
  claim meter.load(asked, at) == dues.load(records, resource, intervals[at].start)

  if asked.size > 0 {
    loads_agree(asked[..asked.size - 1], intervals, records[..asked.size - 1], resource, at)
  }
}

proof fn reading_adds_prices(
  host: Host,
  intervals: [Interval],
  resource: Resource,
  asked: [Demand],
  count: Int,
) {
  require are_demands(asked, intervals, host.records, resource), 0 <= count <= intervals.size
  claim meter.reading(intervals.map(each => each.supply(resource)), asked, count)
    == intervals[..count].sum(each => each.price_on(host, resource) * each.supply(resource).ms)

  if count > 0 {
    reading_adds_prices(host, intervals, resource, asked, count - 1)
    loads_agree(asked, intervals, host.records, resource, count - 1)
  }
}

proof fn readings_give_price(
  host: Host,
  intervals: [Interval],
  resource: Resource,
  asked: [Demand],
  at: Int,
) {
  require follows(intervals, host.periods, host.split), is_cut_for(intervals, host.records)
  require are_demands(asked, intervals, host.records, resource), 0 <= at < asked.size

  spec supplies = intervals.map(each => each.supply(resource))
  claim meter.reading(supplies, asked, asked[at].end)
      - meter.reading(supplies, asked, asked[at].first)
    == host.price_for(host.records[at], resource)

  record = host.records[at]

  // Each reading adds up the intervals before it, so their difference adds up the record's own.
  reading_adds_prices(host, intervals, resource, asked, asked[at].end)
  reading_adds_prices(host, intervals, resource, asked, asked[at].first)
  sum_of_span(
    intervals,
    record,
    asked[at].first,
    asked[at].end,
    each => each.price_on(host, resource) * each.supply(resource).ms,
  )
  price_by_intervals(host, intervals, resource, record)
}

proof fn price_by_intervals(host: Host, intervals: [Interval], resource: Resource, record: Record) {
  require follows(intervals, host.periods, host.split)
  require is_cut_for(intervals, host.records), host.records.has(record)
  claim host.price_for(record, resource) == intervals.sum(each => {
    if each.is_during(record) {
      each.price_on(host, resource) * each.supply(resource).ms
    } else {
      0
    }
  })

  prove every ms in range_list(record.start.ms(), record.end.ms()) {
    host.price_at(resource, ms) == intervals.sum(each => {
      if each.start <= ms < each.end() { each.price_on(host, resource) } else { 0 }
    })
  } by {
    price_is_steady(host, intervals, resource, ms)
  }

  sum_by_intervals(intervals, record, each => each.price_on(host, resource))
}

proof fn meter_charges_dues(
  host: Host,
  intervals: [Interval],
  resource: Resource,
  asked: [Demand],
  charges: [Charge],
) {
  require follows(intervals, host.periods, host.split), is_cut_for(intervals, host.records)
  require are_demands(asked, intervals, host.records, resource)
  require meter.are_charges(charges, intervals.map(each => each.supply(resource)), asked)
  claim every i, record in host.records {
    charges[i].used == host.due(record, Column { resource, heading: :used })
      and charges[i].unused == host.due(record, Column { resource, heading: :unused })
      and charges[i].unrounded.value() == host.due(record, Column { resource, heading: :unrounded })
  } by {
    readings_give_price(host, intervals, resource, asked, i)
  }
}
