import ./tests/samples { day, register_of }
import ./schedule { Schedule }

// It pays $100 on the 10th of February, March and April, and the last of those is in year 4.
const series = Request {
  recorded_id: :absent,
  received_at: day("2027-01-05").start_of_day(),
  sender: "ann@example.com",
  contract: "A-1",
  schedule: Schedule { amount: 300, count: 3, interval: :month, starts_on: day("2027-02-10") },
}

fn ask_on(received: Str, year: Int = 3, ahead: Size = 0) -> Ask {
  Ask {
    letter_index: 0,
    received_at: day(received).start_of_day(),
    contract: "A-1",
    year,
    ahead,
    figure: :amount(0),
  }
}

fn left_for(asks: [Ask], reported: [Request] = [], fresh: [Request] = []) -> List<Money> {
  register = register_of([
    "A-1,ann@example.com,2024-03-15,3,10000,10,50",
    "A-1,ann@example.com,2024-03-15,4,5000,10,",
    "B-2,ann@example.com,2024-03-15,3,10000,10,",
  ])

  amounts_left(asks, reported, fresh, register)
}

test "a reported request holds its years' allowance from the time that it was received" {
  later = Request { ..series, received_at: day("2027-01-09").start_of_day() }
  asks = [ask_on("2027-01-04"), ask_on("2027-01-05"), ask_on("2027-01-05", year: 4)]
  expect left_for(asks, reported: [later, series]) == [950, 750, 400]
}

test "at the same time, a new request holds allowance only if it's ahead" {
  expect left_for([ask_on("2027-01-05"), ask_on("2027-01-05", ahead: 1)], fresh: [series, series])
    == [950, 750]
}

test "stopped payments and other contracts hold nothing" {
  var stopped = copy series
  stopped.schedule.stop_from(day("2027-03-01"))
  other = Request { ..series, contract: each("B-2", "Z-9") }
  expect left_for([ask_on("2027-01-06")], reported: [stopped, other]) == [850]
}

test "however much is held, what's left is never below nothing" {
  var huge = copy series
  huge.schedule.amount = Dollars.units(Int.max_value())
  expect left_for([ask_on("2027-01-06")], reported: [huge, huge, huge]) == [0]
}
