import ./charging { NoValue }
import ./message_ids { MessageId }
import ./money { Money }
import ./tests/samples { day, register_of }
import ./schedule { Schedule }

const year_3 = "A-1,ann@example.com,2024-03-15,3,10000,10,"
const year_4 = "A-1,ann@example.com,2024-03-15,4,5000,10,"

fn asks(received: Str, amount: Money, start: Str) -> Request {
  Request {
    recorded_id: none,
    received_at: day(received).start_of_day(),
    sender: "ann@example.com",
    contract: "A-1",
    schedule: Schedule { amount, count: 1, interval: :month, starts_on: day(start) },
  }
}

fn ledger_with(request: Request) -> Ledger {
  Ledger { entries: [] }.with_requests(register_of([year_3]), [request])
}

fn Ledger.free_amounts(self) -> List<Text> { @entries.map(entry => "{entry.free()}") }

test "a later week gets only what the earlier ones left" {
  ledger = ledger_with(asks("2027-01-04", 800, "2027-01-04")).with_requests(register_of([year_3]), [
    asks(each("2027-01-04", "2027-01-11"), 700, "2027-01-11"),
  ])
  expect ledger.free_amounts() == ["800.00", "200.00"]
}

test "a request that turns up late takes its place in receipt order" {
  ledger = ledger_with(asks("2027-01-04", 800, "2027-01-04"))
    .with_requests(register_of([year_3]), [asks("2027-01-03", 700, "2027-01-11")])
  expect ledger.free_amounts() == ["700.00", "300.00"]
}

test "a year's real value replaces the estimate" {
  ledger = ledger_with(asks("2027-01-04", 800, "2027-04-01"))
  expect ledger.free_amounts() == ["800.00"]
  expect ledger.with_requests(register_of([year_3, year_4]), []).free_amounts() == ["500.00"]
}

test "a contract may leave the register, but a year that was charged may not" {
  ledger = ledger_with(asks("2027-01-04", 800, "2027-01-04"))
  expect ledger.with_requests(register_of([]), []) == ledger
  expect ledger.with_requests(register_of([year_4]), []) fails NoValue { contract: "A-1", year: 3 }
}

test "a row that has replaced an estimate can't go again, even while its contract is away" {
  ledger = ledger_with(asks("2027-01-04", 300, "2027-04-01"))
    .with_requests(register_of([year_3, year_4]), [])
    .with_requests(each(register_of([year_4]), register_of([])), [])
  expect ledger.with_requests(register_of([year_3]), []) fails NoValue { contract: "A-1", year: 4 }
}

test "a row may go if a corrected issue date moves the payments out of its year" {
  ledger = ledger_with(asks("2027-01-04", 800, "2027-01-04"))
  corrected = register_of(["A-1,ann@example.com,2025-03-15,2,5000,10,"])
  expect ledger.with_requests(corrected, []).free_amounts() == ["500.00"]
}

fn Ledger.stop_first(edit self, from: Str) { @entries[0].request.schedule.stopped_from = day(from) }

test "what a stopped payment held goes to a later request" {
  var ledger = ledger_with(asks("2027-01-04", 800, "2027-02-01"))
    .with_requests(register_of([year_3]), [asks("2027-01-11", 700, "2027-01-11")])
  ledger.stop_first("2027-02-01")
  expect ledger.with_requests(register_of([year_3]), []).free_amounts() == ["0.00", "700.00"]
}

test "a stopped payment needs no row" {
  var ledger = ledger_with(asks("2027-01-04", 800, "2027-02-01"))
  ledger.stop_first("2027-02-01")
  expect ledger.with_requests(register_of([year_4]), []).free_amounts() == ["0.00"]
}

test "an entry adds up only if each payment is either charged or stopped" {
  var ledger = ledger_with(asks("2027-01-04", 800, "2027-02-01"))
  ledger.stop_first("2027-02-01")
  expect ledger.check() fails :unbalanced(1)
  ledger = ledger.with_requests(register_of([year_3]), [])
  ledger.check()
  ledger.stop_first("2027-02-02")
  expect ledger.check() fails :unbalanced(1)
}

test "a saved ledger reads back" (ledger: Ledger) { expect Ledger.parse(ledger.encode()) == ledger }

test "a damaged ledger isn't taken for an empty one" {
  expect Ledger.parse(each("", "\{}", "\{\"entries\":[")) fails _
}

test "an ID that's given, absent or not recorded is saved as every version has saved it" {
  (recorded_id, start): (MessageId?, Str) = each(
    (:given("a@example.com"), `"message_id":"a@example.com","received_at"`),
    (:absent, `"message_id":"","received_at"`),
    (none, `"received_at"`),
  )
  ledger = ledger_with(Request { ..asks("2027-01-04", 800, "2027-01-04"), recorded_id })
  expect ledger.encode().starts_with(`{"entries":[{"request":{` + start)
  expect Ledger.parse(ledger.encode()) == ledger
}
