// Charges the workloads of one machine. Its life is cut into intervals wherever its price changes
// or a record starts or ends, so that nothing changes within an interval.
import ./inputs { Machine, Record }
import ./meter { Charge, Demand, Supply }
import ./money { Cost }
import ./overlaps
import ./pricing { PriceSplit, exact_cost, hourly_rate }
import ./problems { Problem }
import ./validity { is_one_machine, is_priced_once, is_recorded_once }

pub data Charges { processor: Charge = Charge {}, memory: Charge = Charge {} }

pub spec fn Charges.exact_total(self) -> Int {
  @processor.used + @processor.unused + @memory.used + @memory.unused
}

pub fn Charges.total(self) -> Cost {
  claim result == @exact_total()

  @processor.used + @processor.unused + @memory.used + @memory.unused
}

pub fn Charges.add(edit self, other: Charges) {
  claim @exact_total() == (old self).exact_total() + other.exact_total()

  @processor.add(other.processor)
  @memory.add(other.memory)
}

// Times are in milliseconds. There are no intervals for the time between two periods.
data Interval { start: Int, processor: Supply, memory: Supply }

spec fn Interval.cost(self) -> Int { @processor.rate * @processor.ms + @memory.rate * @memory.ms }

// Returns the charges for each record.
pub fn charge(periods: [Machine], records: [Record], split: PriceSplit) -> List<Charges> {
  proved require is_one_machine(periods, records)
  claim if succeeds { result.size == records.size }
  claim if succeeds { is_priced_once(periods) and is_recorded_once(records) }

  // The workloads on a machine are never charged more than it cost.
  claim if succeeds {
    result.sum(each => each.exact_total()) <= periods.sum(exact_cost)
  }

  overlaps.check_priced_once(periods)
  overlaps.check_recorded_once(records)
  intervals = cut(periods.sorted_by(period => period.start), boundaries(records), split)
  (for_processor, for_memory) = demands(intervals, records)
  processor = meter.charge(intervals.map(interval => interval.processor), for_processor)
  memory = meter.charge(intervals.map(interval => interval.memory), for_memory)
  prove intervals.sum(interval => interval.cost()) == periods.sum(exact_cost)
  prove processor.sum(each => each.used + each.unused) + memory.sum(each => each.used + each.unused)
    <= intervals.sum(interval => interval.cost())

  var charges = List<Charges>()
  for at in 0..records.size {
    invariant charges.sum(each => each.exact_total())
      == processor[..at].sum(each => each.used + each.unused)
        + memory[..at].sum(each => each.used + each.unused)

    charges.push(Charges { processor: processor[at], memory: memory[at] })
  }

  charges
}

// Returns the times at which a record starts or ends, in order.
fn boundaries(records: [Record]) -> List<Int> {
  var times = List<Int>()
  for record in records { times.extend([record.start.ms(), record.end.ms()]) }
  times.sort()
  times.dedup()
  times
}

// Cuts the periods at each of the times. Both have to be in order.
fn cut(periods: [Machine], times: [Int], split: PriceSplit) -> List<Interval> {
  claim result.sum(interval => interval.cost()) == periods.sum(exact_cost)

  var intervals = List<Interval>(), next = 0
  for at, period in periods {
    invariant intervals.sum(interval => interval.cost()) == periods[..at].sum(exact_cost)

    rates = split.rates(period)
    var start: Int = period.start.ms()
    while start < period.end.ms() {
      invariant intervals.sum(interval => interval.cost())
        == periods[..at].sum(exact_cost) + hourly_rate(period) * (start - period.start.ms())

      while next < times.size and times[next] <= start { next += 1 }
      end = if next < times.size { min(times[next], period.end.ms()) } else { period.end.ms() }
      ms = end - start
      intervals.push(Interval {
        start,
        processor: Supply { capacity: period.millicores.units, rate: rates.processor, ms },
        memory: Supply { capacity: period.mib.units, rate: rates.memory, ms },
      })

      start = end
    }
  }

  intervals
}

// Returns each record's demand for processor, and its demand for memory.
fn demands(intervals: [Interval], records: [Record]) -> (List<Demand>, List<Demand>) {
  var priced_ms_before: List<Int> = [0]
  for at, interval in intervals {
    priced_ms_before.push(priced_ms_before[at] + interval.processor.ms)
  }

  var processor = List<Demand>(), memory = List<Demand>()
  for record in records {
    first = intervals.partition_point(interval => interval.start < record.start.ms())
    end = intervals.partition_point(interval => interval.start < record.end.ms())
    if priced_ms_before[end] - priced_ms_before[first] < record.end.ms() - record.start.ms() {
      fail Problem.unpriced_time(record)
    }

    processor.push(Demand {
      first,
      end,
      reserved: record.millicores_reserved.units,
      used: record.millicores_used.units,
    })

    memory.push(Demand {
      first,
      end,
      reserved: record.mib_reserved.units,
      used: record.mib_used.units,
    })
  }

  (processor, memory)
}
