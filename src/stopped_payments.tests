import ./tests/samples { day }
import ./schedule { Schedule }

// It pays on the 4th of January, February, March and April.
const series = Request {
  recorded_id: :absent,
  received_at: day("2027-01-04").start_of_day(),
  sender: "ann@example.com",
  contract: "A-1",
  schedule: Schedule { amount: 400, count: 4, interval: :month, starts_on: day("2027-01-04") },
}

const plain = Stop {
  message_id: :absent,
  received_at: day("2027-02-04").start_of_day(),
  sender: "lee@example.com",
  contract: "A-1",
  amount: 400,
  effective_on: day("2027-02-04"),
  has_effective_line: false,
}

fn effective(date: Str) -> Stop {
  Stop { ..plain, effective_on: day(date), has_effective_line: true }
}

// How many payments stand of the series if it has been reported, and if it hasn't.
fn left_after(stops: [Stop], are_new: Bool = true) -> List<Int> {
  var stoppable = StoppableRequests.new([series], [series])
  for stop in stops { stoppable.apply(stop, are_new) }
  stoppable.requests.map(request => request.schedule.standing().size)
}

test "without an Effective line, a request that hasn't been reported is stopped whole" {
  expect left_after([Stop { ..plain, amount: each(plain.amount, none) }]) == [1, 0]
  expect left_after([effective("2027-02-04")]) == [1, 1]
}

test "a stop leaves other contracts, other amounts and later requests alone" {
  stop = each(
    Stop { ..plain, contract: "B-2" },
    Stop { ..plain, amount: 100 },
    Stop { ..plain, received_at: series.received_at },
    Stop { ..plain, received_at: series.received_at - 1s },
  )
  expect left_after([stop]) == [4, 4]
    and not StoppableRequests.new([series], [series]).has_payment_for(stop)
}

test "a further stop may stop more, but never brings a payment back" {
  expect left_after([effective("2027-04-04"), effective("2027-03-04")]) == [2, 2]
  expect left_after([effective("2027-03-04"), effective("2027-04-04")]) == [2, 2]
}

test "a remembered stop reaches a request that turns up later" {
  expect left_after([plain], are_new: false) == [4, 0]
}

test "a payment is left to stop only if it stands, and is due on or after the day" {
  var stoppable = StoppableRequests.new([series], [])
  expect stoppable.has_payment_for(effective("2027-04-04"))
  expect not stoppable.has_payment_for(effective("2027-04-05"))
  stoppable.apply(effective("2027-03-20"), is_new: true)
  expect stoppable.has_payment_for(effective("2027-03-04"))
  expect not stoppable.has_payment_for(effective(each("2027-03-05", "2027-03-20", "2027-04-04")))
}
