import ./tests/samples { day, register_of }
import ./schedule { PaymentCount }

// A-1 has $1,000 free in year 3, which ends on 2027-03-14, and $500 in year 4. B-2 has $150 left.
fn contracts() -> Register {
  register_of([
    "A-1,ann@example.com,2024-03-15,3,10000,10,",
    "A-1,ann@example.com,2024-03-15,4,5000,10,",
    "B-2,bob@example.com,2024-03-15,3,2000,10,50",
  ])
}

fn asks(minute: Int, contract: Str, amount: Money, start: Str, count: PaymentCount = 1) -> Request {
  Request {
    recorded_id: none,
    received_at: day("2027-01-04").start_of_day() + 1m * minute,
    sender: "ann@example.com",
    contract,
    schedule: Schedule { amount, count, interval: :month, starts_on: day(start) },
  }
}

// Describes each entry's parts as "year: free + charged".
fn charges(requests: [Request]) -> List<Text> {
  charge_all(contracts(), copy requests).map(entry => {
    entry.parts.map(part => "{part.share.year}: {part.free} + {part.charged}").join(", ")
  })
}

test "requests are free until the allowance runs out" {
  expect charges([
    asks(1, "A-1", 600, "2027-01-04"),
    asks(2, "A-1", 400.01, "2027-01-04"),
    asks(3, "A-1", 5, "2027-01-04"),
  ]) == ["3: 600.00 + 0.00", "3: 400.00 + 0.01", "3: 0.00 + 5.00"]
}

test "the request that was received first wins, even if it's listed and paid last" {
  expect charges([asks(2, "A-1", 700, "2027-01-04"), asks(1, "A-1", 800, "2027-03-01")])
    == ["3: 800.00 + 0.00", "3: 200.00 + 500.00"]
}

test "requests that were received together keep their order" {
  expect charges([asks(1, "A-1", 700, "2027-01-04"), asks(1, "A-1", 800, "2027-01-04")])
    == ["3: 700.00 + 0.00", "3: 300.00 + 500.00"]
}

test "unused allowance doesn't carry past the anniversary" {
  expect charges([asks(1, "A-1", 1200, "2027-02-15", 4)])
    == ["3: 300.00 + 0.00, 4: 500.00 + 400.00"]
}

test "a series holds next year's allowance against later requests" {
  expect charges([asks(1, "A-1", 800, "2027-02-15", 2), asks(2, "A-1", 300, "2027-03-15")])
    == ["3: 400.00 + 0.00, 4: 400.00 + 0.00", "4: 100.00 + 200.00"]
}

test "each contract has its own allowance, less what was taken elsewhere" {
  expect charges([asks(1, "A-1", 1000, "2027-01-04"), asks(2, "B-2", 200, "2027-01-04")])
    == ["3: 1000.00 + 0.00", "3: 150.00 + 50.00"]
}

test "a year that the register can't value stops the charging" {
  expect charges([asks(1, "A-1", 1, "2026-03-14")]) fails NoValue { contract: "A-1", year: 2 }
}
