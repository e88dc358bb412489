import time
import ./form { RequestForm }
import ./mailbox { Heading }
import ./tests/samples { day, register_of }

fn accept_from_ann(
  form: RequestForm,
  at: Str = "2027-03-15T02:00:00Z",
  zone_rule: Str = "UTC0",
) -> Request {
  register = register_of([
    "A-1,ann@example.com,2024-03-15,3,10000,10,",
    "B-2,bob@example.com,2024-03-15,3,10000,10,",
  ])

  letter = RequestLetter {
    heading: Heading { position: 1, from: "Ann", subject: "" },
    message_id: :absent,
    received_at: time.parse(at) else panic("that's a time"),
    sender: "ann@example.com",
    form,
  }

  accept(letter, register, zone.parse_posix(zone_rule) else panic("that's a zone"))
}

const plain = RequestForm { contract: "A-1", amount: 5 }

test "a request without a date is paid on the day that the desk received it" {
  expect accept_from_ann(plain).schedule.starts_on == day("2027-03-15")
  expect accept_from_ann(plain, zone_rule: "EST5").schedule.starts_on == day("2027-03-14")
}

test "a first payment may be on that day or later, but not earlier" {
  start = day(each("2027-03-15", "2077-03-15"))
  expect accept_from_ann(RequestForm { ..plain, starts_on: start }).schedule.starts_on == start
  expect accept_from_ann(RequestForm { ..plain, starts_on: day("2027-03-14") }) fails :backdated
}

test "the 50 years run from the desk's day of receipt, and may end on a short month's last" {
  (at, zone_rule, last, next) = each(
    ("2027-03-15T02:00:00Z", "EST5", "2077-03-14", "2077-03-15"),
    ("2028-02-29T12:00:00Z", "UTC0", "2078-02-28", "2078-03-01"),
    ("2030-02-28T12:00:00Z", "UTC0", "2080-02-28", "2080-02-29"),
  )
  expect accept_from_ann(
    RequestForm { ..plain, starts_on: day(last) },
    at,
    zone_rule,
  ).schedule.starts_on == day(last)
  expect accept_from_ann(
    RequestForm { ..plain, starts_on: day(each(next, "9999-12-31")) },
    at,
    zone_rule,
  ) fails :too_far_ahead
}

test "the calendar may end before the 50 years do" {
  form = RequestForm { ..plain, starts_on: day("9999-12-31") }
  expect accept_from_ann(form, "9990-01-01T00:00:00Z").schedule.starts_on == day("9999-12-31")
}

test "only the owner of a registered contract may ask" {
  expect accept_from_ann(RequestForm { ..plain, contract: "B-2" }) fails :not_owner("B-2")
  expect accept_from_ann(RequestForm { ..plain, contract: "C-3" }) fails :unknown_contract("C-3")
}

test "a request from before the register's years is refused" {
  expect accept_from_ann(plain, "2024-03-14T12:00:00Z") fails :before_issue
  expect accept_from_ann(plain, "2026-03-14T12:00:00Z") fails :no_value(2)
}

test "a series has to be payable" {
  expect accept_from_ann(RequestForm { ..plain, count: 500 }).schedule.count == 500
  expect accept_from_ann(RequestForm { ..plain, count: 501 }) fails :under_a_cent
  expect accept_from_ann(RequestForm { ..plain, count: 602 }) fails :too_far_ahead
  expect accept_from_ann(RequestForm { ..plain, count: Int.max_value() }) fails :past_calendar
}

test "the free amount has to be a single withdrawal, in a year that has its own row" {
  free = RequestForm { ..plain, amount: none }
  expect accept_from_ann(free, "2027-03-14T12:00:00Z").is_for_free_amount
  expect accept_from_ann(RequestForm {
    ..free,
    contract: "C-3",
    count: each(2, 602),
  }) fails :free_series

  expect accept_from_ann(RequestForm { ..free, contract: "B-2" }) fails :not_owner("B-2")
  expect accept_from_ann(RequestForm { ..free, starts_on: day("2077-03-16") }) fails :too_far_ahead
  expect accept_from_ann(free, "2026-03-14T12:00:00Z") fails :no_value(2)
  expect accept_from_ann(free) fails :free_unknown(4)
}
