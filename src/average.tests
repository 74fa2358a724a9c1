import ./fixtures { census, day, version }

test "a span is calendar days, and an uncounted one isn't replaced by an earlier one" {
  days = [0, 1, 3, 6].map(number => census(number, [("1", 1)]))
  (span, first) = each((1, 3), (3, 3), (4, 2), (5, 2), (6, 1), (7, 0), (90, 0))
  expect days_in(span, days) == days[first..]
}

test "an average adds up devices and not shares, and is rounded up" {
  days = [census(2, [("2.9", 1), ("2.10", 1)]), census(4, [("2.10", 298)])]
  expect of(version("2.10"), days)
    == Average { first_day: day(2), counted_days: 2, stranded: 3_334 }
}
