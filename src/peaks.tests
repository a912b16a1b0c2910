const january = YearMonth { year: 2027, month: 1 }

fn reading(day: time.Day, peak: Peak) -> Reading {
  Reading { day: Date { year: 2027, month: 1, day }, peak }
}

test "three high hours on one day give one peak" {
  readings = [reading(5, 9), reading(5, 11), reading(5, 10), reading(2, 3), reading(9, 4)]
  expect counted_peaks(readings, january) == [reading(5, 11), reading(9, 4), reading(2, 3)]
}

test "days that tie all count, up to three" {
  readings = [reading(1, 5), reading(2, 5), reading(3, 5), reading(4, 5)]
  expect counted_peaks(readings, january) == readings[..3]
}

test "another month's peaks don't count" {
  expect counted_peaks([reading(31, 9)], YearMonth { year: 2027, month: 2 }).is_empty()
  expect counted_peaks([reading(31, 9)], YearMonth { year: 2028, month: 1 }).is_empty()
  expect counted_peaks([], january).is_empty()
}
