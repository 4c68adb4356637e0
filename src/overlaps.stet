// Refuses the periods or records of one machine if they would charge for the same time twice.
import ./inputs { Machine, Record }
import ./problems { Problem }
import ./proofs/lists { at_most_one_matches, two_match }
import ./validity { is_priced_once, is_recorded_once, is_same_workload, prices_at, records_at }

pub fn check_priced_once(periods: [Machine]) {
  proved require every period in periods { period.name == periods[0].name }
  claim succeeds == is_priced_once(periods)

  var lasting = periods.filter(period => period.start < period.end)
  lasting.sort_by(period => period.start)
  prove every period in lasting { periods.has(period) and period.start < period.end }
  prove every period in periods {
    every time: Moment {
      prices_at(periods, period.name, time) == prices_at(lasting, period.name, time)
    }
  }

  for at in 1..lasting.size {
    // The periods are in order, so comparing neighbors rules out every overlap so far.
    invariant every j in 0..min(at, lasting.size) {
      every i in 0..j { lasting[i].end <= lasting[j].start }
    }

    later = lasting[at]
    if later.start < lasting[at - 1].end {
      prove prices_at(lasting, later.name, later.start) >= 2

      fail Problem.priced_twice(later)
    }
  }

  prove every period in periods {
    every time: Moment { prices_at(lasting, period.name, time) <= 1 }
  } by {
    at_most_one_matches(lasting, each => each.name == period.name and each.start <= time < each.end)
  }
}

pub fn check_recorded_once(records: [Record]) {
  proved require every record in records { record.machine == records[0].machine }
  claim succeeds == is_recorded_once(records)

  var lasting = records.filter(record => record.start < record.end)
  lasting.sort_by(record => (record.team[..], record.workload[..], record.start))
  prove every record in lasting { records.has(record) and record.start < record.end }
  prove every record in records {
    every time: Moment {
      records_at(records, record, time) == records_at(lasting, record, time)
    }
  }

  for at in 1..lasting.size {
    invariant every j in 0..min(at, lasting.size) {
      every i in 0..j {
        if is_same_workload(lasting[i], lasting[j]) { lasting[i].end <= lasting[j].start }
      }
    }

    earlier = lasting[at - 1]
    later = lasting[at]
    if later.team == earlier.team
        and later.workload == earlier.workload
        and later.start < earlier.end {
      prove records_at(lasting, later, later.start) >= 2 by {
        two_match(
          lasting,
          each => is_same_workload(each, later) and each.start <= later.start < each.end,
          at - 1,
          at,
        )
      }

      fail Problem.recorded_twice(later)
    }
  }

  prove every record in records {
    every time: Moment { records_at(lasting, record, time) <= 1 }
  } by {
    at_most_one_matches(
      lasting,
      each => is_same_workload(each, record) and each.start <= time < each.end,
    )
  }
}
