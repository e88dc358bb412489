// The payments that a request asks for, and how they divide among contract years.
import time { Date }
import ./money { Dollars, Money }
import ./years { contract_year }

pub type PaymentCount = Int where it >= 1

pub table Interval | months: Int | word: Str {
  month            | 1           | "month"
  quarter          | 3           | "quarter"
  half_year        | 6           | "half year"
  year             | 12          | "year"
}

// `amount` is the total of all the payments. A single withdrawal is a series of one.
pub data Schedule {
  amount: Money,
  count: PaymentCount,
  interval: Interval,
  starts_on: Date,
  stopped_from: Date? = none,  // payments that are due on or after this day have been stopped
} where fits_calendar(starts_on, count, interval)

// Whether the last payment is due by the end of the year 9999, where dates end.
pub fn fits_calendar(starts_on: Date, count: PaymentCount, interval: Interval) -> Bool {
  count - 1 <= (120_000 - starts_on.year * 12 - starts_on.month) / interval.months
}

pub data Payment { due_on: Date, amount: Money }

// Divides the amount evenly. The earliest payments get any odd cents.
pub fn Schedule.payments(self) -> List<Payment> {
  claim result.size == @count
  claim result.sum(payment => payment.amount) == @amount
  claim every index, payment in result {
    is_months_after(payment.due_on, @starts_on, index * months_in(@interval))
  }

  // No two payments differ by more than a cent, and none is larger than an earlier one.
  claim every later in 0..result.size {
    every earlier in 0..later {
      0 <= result[earlier].amount.units - result[later].amount.units <= 1
    }
  }

  even_cents = @amount.units / @count
  odd_cents = @amount.units % @count
  var payments = List<Payment>()
  for index in 0..@count {
    invariant payments.sum(payment => payment.amount).units
      == even_cents * index + min(index, odd_cents)

    // Counting from the first date lets a series on the 31st return to it after a short month.
    due_on =
      @starts_on.plus_months(index * @interval.months) else panic("a schedule fits the calendar")
    amount = Dollars.units(even_cents + if index < odd_cents { 1 } else { 0 })
    payments.push(Payment { due_on, amount })
  }

  payments
}

fn Schedule.is_stopped_on(self, day: Date) -> Bool { @stopped_from is some(first) and day >= first }

// The payments that haven't been stopped.
pub fn Schedule.standing(self) -> List<Payment> {
  claim result == @payments().filter(payment => not is_stopped(self, payment.due_on))

  var payments = @payments()
  payments.retain(payment => not @is_stopped_on(payment.due_on))
  payments
}

pub fn Schedule.stopped(self) -> List<Payment> {
  claim result == @payments().filter(payment => is_stopped(self, payment.due_on))

  if @stopped_from is none { return [] }
  @payments().filter(payment => @is_stopped_on(payment.due_on))
}

pub fn Schedule.stopped_amount(self) -> Money { @stopped().sum(payment => payment.amount) }

// Whether a payment that stands is due on or after the day.
pub fn Schedule.has_payment_from(self, day: Date) -> Bool {
  claim result == any payment in @payments() {
    payment.due_on >= day and not is_stopped(self, payment.due_on)
  }

  not @is_stopped_on(day) and @standing().any(payment => payment.due_on >= day)
}

pub fn Schedule.stop_from(edit self, day: Date) {
  claim as_asked(self) == as_asked(old self)
  claim every other: Date {
    is_stopped(self, other) == (is_stopped(old self, other) or other >= day)
  }

  if not @is_stopped_on(day) { @stopped_from = day }
}

// Whatever is stopped, each payment keeps its date and its cents.
pub proof fn stops_move_nothing(a: Schedule, b: Schedule) {
  require as_asked(a) == as_asked(b)

  claim a.payments() == b.payments()
}

// The day of the last payment, whether or not it has been stopped.
pub fn Schedule.ends_on(self) -> Date {
  @starts_on.plus_months((@count - 1) * @interval.months) else panic("a schedule fits the calendar")
}

// The payments of one request that fall in one contract year.
pub data Share { year: Int, first_on: Date, last_on: Date, count: Int, amount: Money }

// Splits the payments that stand at each anniversary of the issue date.
pub fn Schedule.shares(self, issued: Date) -> List<Share> {
  claim result.sum(share => share.amount) + @stopped_amount() == @amount
  claim every year: Int { shared_to(result, year) == due_in(@standing(), issued, year) }

  // A year has a share only if a payment that stands falls in it.
  claim every year: Int {
    (any share in result { share.year == year }) == draws_on(self, issued, year)
  }

  // No share reaches back to a year that ended before the first payment.
  claim every share in result { share.year >= contract_year(issued, @starts_on) }

  group_by_year(@standing(), issued)
}

pub proof fn single_has_one_share(single: Schedule, issued: Date) {
  require single.count == 1

  spec shares = single.shares(issued)
  claim if is_stopped(single, single.starts_on) {
    shares.size == 0
  } else {
    shares.size == 1
      and shares[0].year == contract_year(issued, single.starts_on)
      and shares[0].amount == single.amount
  }
}

fn group_by_year(payments: [Payment], issued: Date) -> List<Share> {
  claim result.sum(share => share.amount) == payments.sum(payment => payment.amount)
  claim result.size <= payments.size

  // Each year's share is exactly the payments that fall in that year.
  claim every year: Int { shared_to(result, year) == due_in(payments, issued, year) }
  claim every share in result {
    any payment in payments { contract_year(issued, payment.due_on) == share.year }
  }

  claim every payment in payments {
    any share in result { contract_year(issued, payment.due_on) == share.year }
  }

  var shares = List<Share>()
  for Payment { due_on, amount } in payments {
    year = contract_year(issued, due_on)
    if shares.last() is some(last) and last.year == year {
      shares[shares.size - 1] = Share {
        ..last,
        last_on: due_on,
        count: last.count + 1,
        amount: last.amount + amount,
      }
    } else {
      shares.push(Share { year, first_on: due_on, last_on: due_on, count: 1, amount })
    }
  }

  shares
}

pub spec fn is_stopped(schedule: Schedule, day: Date) -> Bool {
  schedule.stopped_from is some(first) and first <= day
}

pub spec fn draws_on(schedule: Schedule, issued: Date, year: Int) -> Bool {
  any payment in schedule.payments() {
    not is_stopped(schedule, payment.due_on) and contract_year(issued, payment.due_on) == year
  }
}

pub spec fn as_asked(schedule: Schedule) -> Schedule { Schedule { ..schedule, stopped_from: none } }

pub spec fn shared_to(shares: [Share], year: Int) -> Int {
  shares.sum(share => if share.year == year { share.amount.units } else { 0 })
}

spec fn due_in(payments: [Payment], issued: Date, year: Int) -> Int {
  payments.sum(payment => {
    if contract_year(issued, payment.due_on) == year { payment.amount.units } else { 0 }
  })
}

// This repeats Interval's column, so that a slip in the table can't pass.
spec fn months_in(interval: Interval) -> Int {
  match interval {
    :month => 1
    :quarter => 3
    :half_year => 6
    :year => 12
  }
}

// It's the same day of the month as `start`, or the last day of a month that's too short for that.
spec fn is_months_after(date: Date, start: Date, months: Int) -> Bool {
  (date.year - start.year) * 12 + date.month - start.month == months
    and date.day == min(start.day, time.days_in_month(date.year, date.month))
}
