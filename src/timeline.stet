// Charges the workloads of one machine. Its life is cut into intervals wherever its price changes
// or a record starts or ends, so that nothing changes within an interval.
part proofs/timeline

import ./dues { Column, Host, Resource }
import ./inputs { Machine, Record }
import ./meter { Charge, Demand, Supply }
import ./money { Cost, Parts, parts_per_cost }
import ./pricing { PriceSplit, exact_cost, hourly_rate }
import ./validity { applies_at, is_one_machine, is_priced_once }

pub data Charges { processor: Charge = Charge {}, memory: Charge = Charge {} }

pub spec fn Charges.exact_total(self) -> Int {
  @processor.used + @processor.unused + @memory.used + @memory.unused
}

pub spec fn Charges.part(self, column: Column) -> Int {
  match (column.resource, column.heading) {
    (:processor, :used) => @processor.used
    (:processor, :unused) => @processor.unused
    (:processor, :unrounded) => @processor.unrounded.value()
    (:memory, :used) => @memory.used
    (:memory, :unused) => @memory.unused
    (:memory, :unrounded) => @memory.unrounded.value()
  }
}

pub fn Charges.total(self) -> Cost {
  claim result == @exact_total()

  @processor.used + @processor.unused + @memory.used + @memory.unused
}

pub fn Charges.unrounded(self) -> Parts { @processor.unrounded.add(@memory.unrounded) }

pub fn Charges.add(edit self, other: Charges) {
  claim @exact_total() == (old self).exact_total() + other.exact_total()
  claim every column: Column {
    @part(column) == (old self).part(column) + other.part(column)
  }

  @processor.add(other.processor)
  @memory.add(other.memory)
}

// Times are in milliseconds. There are no intervals for the time between two periods.
data Interval { start: Int, processor: Supply, memory: Supply }

// In parts of a Cost.
spec fn Interval.cost(self) -> Int {
  @processor.rate.value() * @processor.ms + @memory.rate.value() * @memory.ms
}

// Returns the charges for each record, for as much of its time as the periods cover.
pub fn charge(periods: [Machine], records: [Record], split: PriceSplit) -> List<Charges> {
  proved require is_one_machine(periods, records) and is_priced_once(periods)
  claim result.size == records.size

  // Each record is charged exactly what it's due.
  spec host = Host { periods, records, split }
  claim every i, record in records {
    every column: Column { result[i].part(column) == host.due(record, column) }
  }

  // The workloads on a machine are never charged more than it cost.
  claim result.sum(each => each.exact_total()) <= periods.sum(exact_cost)

  intervals = intervals_of(periods, records, split)
  (for_processor, for_memory) = demands(intervals, records)
  processor = meter.charge(intervals.map(interval => interval.processor), for_processor)
  memory = meter.charge(intervals.map(interval => interval.memory), for_memory)
  proof meter_charges_dues(host, intervals, :processor, for_processor, processor)
  proof meter_charges_dues(host, intervals, :memory, for_memory, memory)
  prove intervals.sum(interval => interval.cost()) == periods.sum(exact_cost) * parts_per_cost()
  prove (
    processor.sum(each => each.used + each.unused) + memory.sum(each => each.used + each.unused)
  ) * parts_per_cost() <= intervals.sum(interval => interval.cost())

  var charges = List<Charges>()
  for at in 0..records.size {
    invariant charges.sum(each => each.exact_total())
      == processor[..at].sum(each => each.used + each.unused)
        + memory[..at].sum(each => each.used + each.unused)

    charges.push(Charges { processor: processor[at], memory: memory[at] })
  }

  charges
}

// Cuts the machine's life wherever a record starts or ends.
fn intervals_of(periods: [Machine], records: [Record], split: PriceSplit) -> List<Interval> {
  proved require is_one_machine(periods, records) and is_priced_once(periods)
  claim result.sum(interval => interval.cost()) == periods.sum(exact_cost) * parts_per_cost()
  claim follows(result, periods, split)
  claim is_cut_for(result, records)

  in_order = periods.sorted_by(period => period.start)
  proof sorted_periods_are_apart(periods, in_order)
  prove every probe: Probe {
    probe.of_periods(in_order, split) == probe.of_periods(periods, split)
  }

  cut(in_order, boundaries(records), split)
}

// Returns the times at which a record starts or ends, in order.
fn boundaries(records: [Record]) -> List<Int> {
  claim every j in 0..result.size {
    every i in 0..j { result[i] <= result[j] }
  }

  claim every record in records {
    result.has(record.start.ms()) and result.has(record.end.ms())
  }

  var times = List<Int>()
  for record in records { times.extend([record.start.ms(), record.end.ms()]) }

  times.sort()
  times.dedup()
  times
}

// Cuts the periods at each of the times.
fn cut(periods: [Machine], times: [Int], split: PriceSplit) -> List<Interval> {
  proved require is_one_after_another(periods)
  proved require every j in 0..times.size {
    every i in 0..j { times[i] <= times[j] }
  }

  claim result.sum(interval => interval.cost()) == periods.sum(exact_cost) * parts_per_cost()
  claim follows(result, periods, split)
  claim is_in_order(result) and every time in times { is_cut_at(result, time) }

  var intervals = List<Interval>()
  for at, period in periods {
    invariant follows(intervals, periods[..at], split)
    invariant every interval in intervals {
      every j in at..periods.size {
        periods[j].start == periods[j].end or interval.end() <= periods[j].start.ms()
      }
    }

    intervals.append(cut_period(period, times, split))
  }

  intervals
}

fn cut_period(period: Machine, times: [Int], split: PriceSplit) -> List<Interval> {
  proved require every j in 0..times.size {
    every i in 0..j { times[i] <= times[j] }
  }

  claim result.sum(interval => interval.cost()) == exact_cost(period) * parts_per_cost()
  claim fills(result, period, split, period.end.ms())
  claim is_in_order(result) and every time in times { is_cut_at(result, time) }

  rates = split.rates(period)
  var intervals = List<Interval>(), start: Int = period.start.ms()
  var next = times.partition_point(time => time <= start)
  while start < period.end.ms() {
    invariant intervals.sum(interval => interval.cost())
      == hourly_rate(period) * (start - period.start.ms()) * parts_per_cost()
    invariant period.start.ms() <= start <= period.end.ms()
    invariant fills(intervals, period, split, start)
    invariant 0 <= next <= times.size and every i in 0..next { times[i] <= start }

    while next < times.size and times[next] <= start { next += 1 }
    end = if next < times.size { min(times[next], period.end.ms()) } else { period.end.ms() }
    ms = end - start
    intervals.push(Interval {
      start,
      processor: Supply { capacity: period.millicores.units, rate: rates.processor, ms },
      memory: Supply { capacity: period.mib.units, rate: rates.memory, ms },
    })

    start = end
  }

  intervals
}

// Returns each record's demand for processor, and its demand for memory.
fn demands(intervals: [Interval], records: [Record]) -> (List<Demand>, List<Demand>) {
  proved require is_in_order(intervals)
  claim are_demands(result.0, intervals, records, :processor)
  claim are_demands(result.1, intervals, records, :memory)

  var processor = List<Demand>(), memory = List<Demand>()
  for record in records {
    first = intervals.partition_point(interval => interval.start < record.start.ms())
    end = intervals.partition_point(interval => interval.start < record.end.ms())

    // The intervals are in order, so these searches find exactly those that the record ran in.
    prove is_span_of(first, end, intervals, record)
    processor.push(Demand {
      first,
      end,
      reserved: record.millicores_reserved.units,
      used: record.millicores_used.units,
    })

    memory.push(Demand {
      first,
      end,
      reserved: record.mib_reserved.units,
      used: record.mib_used.units,
    })
  }

  (processor, memory)
}
