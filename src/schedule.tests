import ./tests/samples { day }

fn monthly(amount: Money, count: PaymentCount, start: Str) -> Schedule {
  Schedule { amount, count, interval: :month, starts_on: day(start) }
}

test "the earliest payments get the odd cents" {
  expect monthly(100.01, 3, "2027-01-10").payments().map(payment => "{payment.amount}")
    == ["33.34", "33.34", "33.33"]
}

test "a series on the 31st returns to it after a short month" {
  expect monthly(30, 3, "2027-01-31").payments().map(payment => "{payment.due_on}")
    == ["2027-01-31", "2027-02-28", "2027-03-31"]
}

test "each interval has its length" {
  (interval, second) = each(
    (Interval.month, "2027-02-10"),
    (Interval.quarter, "2027-04-10"),
    (Interval.half_year, "2027-07-10"),
    (Interval.year, "2028-01-10"),
  )
  schedule = Schedule { ..monthly(2, 2, "2027-01-10"), interval }
  expect schedule.payments()[1].due_on == day(second)
}

test "a payment on the anniversary belongs to the new year" {
  expect monthly(500, 5, "2027-01-15").shares(day("2024-03-15")) == [
    Share {
      year: 3,
      first_on: day("2027-01-15"),
      last_on: day("2027-02-15"),
      count: 2,
      amount: 200,
    },
    Share {
      year: 4,
      first_on: day("2027-03-15"),
      last_on: day("2027-05-15"),
      count: 3,
      amount: 300,
    },
  ]
}

test "a series can pass several anniversaries" {
  expect monthly(2700, 27, "2027-01-14").shares(day("2024-03-15")).map(share => share.count)
    == [3, 12, 12]
}

test "a series can run to the end of the calendar and no further" {
  expect monthly(12, 12, "9999-01-31").payments()[11].due_on == day("9999-12-31")
  expect not fits_calendar(day("9999-01-31"), each(13, Int.max_value()), :month)
}

test "payments are stopped from a day on, and the others keep their dates and cents" {
  whole = monthly(1000.03, 4, "2027-01-31")
  (from, count) = each(("2027-01-31", 0), ("2027-02-28", 1), ("2027-03-01", 2), ("2027-05-01", 4))
  schedule = Schedule { ..whole, stopped_from: day(from) }
  expect schedule.standing() == whole.payments()[..count]
  expect schedule.stopped() == whole.payments()[count..]
}
