import ./testing/samples { hour, machine, record }

type Hours = Int where 0 <= it <= 6

// Each pair is a start and a length.
test "coverage agrees with looking at each hour" (rows: List<(Hours, Hours)>, job: (Hours, Hours)) {
  coverage = Coverage(rows.map(row => machine("a", row.0, row.0 + row.1, 1)))
  covered = List.filled_by(job.1, at => rows.any(row => row.0 <= job.0 + at < row.0 + row.1))
  starts_in_a_row = rows.any(row => row.0 <= job.0 <= row.0 + row.1)
  expect coverage.has_all_of(record("web", job.0, job.0 + job.1))
    == (starts_in_a_row and not covered.has(false))
  expect coverage.has_any_of(record("web", job.0, job.0 + job.1)) == covered.has(true)
}

test "a millisecond is enough to run in a period, and less isn't" {
  coverage = Coverage([machine("a", 1, 2, 1)])
  expect coverage.has_any_of(Record { ..record("web", 0, 1), end: hour(1) + 1ms })
  expect not coverage.has_any_of(Record { ..record("web", 0, 1), end: hour(1) + 999us })
}
