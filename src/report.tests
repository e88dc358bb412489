import ./charging { Request }
import ./mailbox { Heading }
import ./register { Allowance }
import ./tests/samples { day }
import ./schedule { Schedule, Share }

const part = Part {
  share: Share {
    year: 3,
    first_on: day("2027-01-04"),
    last_on: day("2027-01-04"),
    count: 1,
    amount: 300,
  },
  allowance: Allowance { amount: 1000, taken_elsewhere: 0, estimated_from: none },
  left: 400,
  free: 300,
  charged: 0,
}

test "the reason says how much of the allowance was left" {
  expect reason(part) == "It fits in the $400.00 that was left of the year's $1,000.00 allowance."
  expect reason(Part { ..part, left: 100, free: 100, charged: 200 })
    == "Only $100.00 was left of the year's $1,000.00 allowance."
  expect reason(Part { ..part, left: 0, free: 0, charged: 300 })
    == "Nothing was left of the year's $1,000.00 allowance."
}

test "the reason mentions an estimate, or what was taken elsewhere" {
  expect reason(Part { ..part, allowance: Allowance { ..part.allowance, estimated_from: 2 } })
    .ends_with("allowance. That's an estimate from year 2.")
  expect reason(Part { ..part, allowance: Allowance { ..part.allowance, taken_elsewhere: 600 } })
    .ends_with("allowance. $600.00 had been taken elsewhere.")
}

test "stopped payments are in the totals, and are listed after those that stand" {
  request = Request {
    recorded_id: :absent,
    received_at: day("2027-01-04").start_of_day(),
    sender: "ann@example.com",
    contract: "A-1",
    schedule: Schedule {
      amount: 900,
      count: 3,
      interval: :quarter,
      starts_on: day("2027-01-04"),
      stopped_from: day("2027-02-01"),
    },
  }

  expect charged("NEW", Entry { request, parts: [part] }, Zone.new_utc()) == """
    NEW: contract A-1, received 2027-01-04 00:00:00 from ann@example.com
      $900.00 requested: $300.00 free, $0.00 charged, $600.00 stopped
      Year 3, 1 payment on 2027-01-04: $300.00 free, $0.00 charged
        It fits in the $400.00 that was left of the year's $1,000.00 allowance.
      Stopped: 2 payments from 2027-04-04 to 2027-07-04

    """
}

test "a sender can't add a line to the report" {
  forged = "x\nNEW: contract A-1\u{1b}[2J"
  heading = Heading { position: 1, from: forged, subject: forged }
  text = refused(Refused { heading, refusal: :unknown_contract(forged) })
  expect text.count("\n") == 2 and not text.contains("\u{1b}")
}
