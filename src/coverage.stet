// The time that some of a machine's periods cover, to the millisecond.
import ./inputs { Machine, Record }
import ./validity { applies_at }

data Span { start: Int, end: Int } where start < end

// `instants` are the times of the periods that last no time, and so make no span.
pub type Coverage { spans: List<Span>, instants: Set<Int> }
  // The spans are in order, and there's a gap after each.
  claim are_apart(@spans)

spec fn are_apart(spans: [Span]) -> Bool {
  every j in 0..spans.size {
    every i in 0..j { spans[i].end < spans[j].start }
  }
}

spec fn is_in_any(spans: [Span], ms: Int) -> Bool {
  any span in spans { span.start <= ms < span.end }
}

pub spec fn Coverage.has(self, ms: Int) -> Bool { is_in_any(@spans, ms) }

// True if that time is within a period, counting both of its ends.
pub spec fn Coverage.touches(self, ms: Int) -> Bool {
  @has(ms) or @has(ms - 1) or @instants.has(ms)
}

pub fn Coverage.new(periods: [Machine]) -> Coverage {
  claim every ms: Int {
    result.has(ms) == any period in periods { applies_at(period, ms) }
  }

  claim every ms: Int {
    result.touches(ms) == any period in periods { period.start.ms() <= ms <= period.end.ms() }
  }

  in_order = periods.sorted_by(period => period.start)
  var spans = List<Span>(), instants = Set<Int>()
  for at, period in in_order {
    invariant every span in spans {
      every i in at..in_order.size { span.start <= in_order[i].start.ms() }
    }

    invariant every ms: Int {
      is_in_any(spans, ms) == any each in in_order[..at] { applies_at(each, ms) }
    }

    invariant every ms: Int {
      instants.has(ms)
        == any each in in_order[..at] { each.start.ms() == ms and each.end.ms() == ms }
    }

    (start, end) = (period.start.ms(), period.end.ms())
    if start < end { join(edit spans, Span { start, end }) } else { instants.add(start) }
  }

  Coverage { spans, instants }
}

fn join(edit spans: List<Span>, next: Span) {
  proved require are_apart(spans) and every span in spans { span.start <= next.start }
  claim are_apart(spans) and every span in spans { span.start <= next.start }
  claim every ms: Int {
    is_in_any(spans, ms) == (is_in_any(old spans, ms) or next.start <= ms < next.end)
  }

  if spans.last() is some(last) and next.start <= last.end {
    spans[spans.size - 1] = Span { start: last.start, end: max(last.end, next.end) }
  } else {
    spans.push(next)
  }
}

// True if the record lies within the periods. One that lasts no time may be at either end of one.
pub fn Coverage.has_all_of(self, record: Record) -> Bool {
  claim result
    == (@touches(record.start.ms()) and every ms in record.start.ms()..record.end.ms() { @has(ms) })

  (start, end) = (record.start.ms(), record.end.ms())
  (@first_ending_after(start - 1) is some(span) and span.start <= start and end <= span.end)
    or (start == end and @instants.has(start))
}

// True if at least one millisecond of the record is covered.
pub fn Coverage.has_any_of(self, record: Record) -> Bool {
  claim result == any ms in record.start.ms()..record.end.ms() { @has(ms) }

  (start, end) = (record.start.ms(), record.end.ms())
  span = @first_ending_after(start) else return false
  prove @has(max(start, span.start))
  max(start, span.start) < end
}

fn Coverage.first_ending_after(self, ms: Int) -> Span? {
  @spans.get(@spans.partition_point(span => span.end <= ms))
}
