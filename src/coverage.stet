// The time that some of a machine's periods cover, to the millisecond.
import ./inputs { Machine, Record }
import ./validity { applies_at }

data Span { start: Int, end: Int } where start < end

pub type Coverage { spans: List<Span> }
  // The spans are in order, and there's a gap after each.
  claim are_apart(@spans)

spec fn are_apart(spans: [Span]) -> Bool {
  every j in 0..spans.size {
    every i in 0..j { spans[i].end < spans[j].start }
  }
}

spec fn is_in_any(spans: [Span], ms: Int) -> Bool {
  any span in spans { span.start <= ms < span.end }
}

pub spec fn Coverage.has(self, ms: Int) -> Bool { is_in_any(@spans, ms) }

spec fn covers(period: Machine, ms: Int, with_ends: Bool) -> Bool {
  applies_at(period, ms) or (with_ends and ms == period.end.ms())
}

// `with_ends` adds the millisecond in which each period ends.
pub fn Coverage.new(periods: [Machine], with_ends: Bool = false) -> Coverage {
  claim every ms: Int {
    result.has(ms) == any period in periods { covers(period, ms, with_ends) }
  }

  in_order = periods.sorted_by(period => period.start)
  var spans = List<Span>()
  for at, period in in_order {
    invariant every span in spans {
      every i in at..in_order.size { span.start <= in_order[i].start.ms() }
    }

    invariant every ms: Int {
      is_in_any(spans, ms) == any each in in_order[..at] { covers(each, ms, with_ends) }
    }

    (start, end) = (period.start.ms(), period.end.ms() + if with_ends { 1 } else { 0 })
    if start < end { join(edit spans, Span { start, end }) }
  }

  Coverage { spans }
}

fn join(edit spans: List<Span>, next: Span) {
  proved require are_apart(spans) and every span in spans { span.start <= next.start }
  claim are_apart(spans) and every span in spans { span.start <= next.start }
  claim every ms: Int {
    is_in_any(spans, ms) == (is_in_any(old spans, ms) or next.start <= ms < next.end)
  }

  if spans.last() is some(last) and next.start <= last.end {
    spans[spans.size - 1] = Span { start: last.start, end: max(last.end, next.end) }
  } else {
    spans.push(next)
  }
}

// True if every millisecond of the record is covered.
pub fn Coverage.has_all_of(self, record: Record) -> Bool {
  claim result == every ms in record.start.ms()..record.end.ms() { @has(ms) }

  (start, end) = (record.start.ms(), record.end.ms())
  start == end
    or (@first_ending_after(start) is some(span) and span.start <= start and end <= span.end)
}

// True if at least one is.
pub fn Coverage.has_any_of(self, record: Record) -> Bool {
  claim result == any ms in record.start.ms()..record.end.ms() { @has(ms) }

  (start, end) = (record.start.ms(), record.end.ms())
  span = @first_ending_after(start) else return false
  prove @has(max(start, span.start))
  max(start, span.start) < end
}

pub fn Coverage.has_start_of(self, record: Record) -> Bool {
  claim result == @has(record.start.ms())

  @first_ending_after(record.start.ms()) is some(span) and span.start <= record.start.ms()
}

fn Coverage.first_ending_after(self, ms: Int) -> Span? {
  @spans.get(@spans.partition_point(span => span.end <= ms))
}
