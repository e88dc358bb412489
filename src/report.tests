import ./mailbox { Heading }
import ./register { Allowance }
import ./samples { day }

const part = Part {
  share: Share {
    year: 3,
    first_on: day("2027-01-04"),
    last_on: day("2027-01-04"),
    count: 1,
    amount: 300,
  },
  allowance: Allowance { amount: 1000, taken_elsewhere: 0, estimated_from: none },
  left: 400,
  free: 300,
  charged: 0,
}

test "the reason says how much of the allowance was left" {
  expect reason(part) == "It fits in the $400.00 that was left of the year's $1,000.00 allowance."
  expect reason(Part { ..part, left: 100, free: 100, charged: 200 })
    == "Only $100.00 was left of the year's $1,000.00 allowance."
  expect reason(Part { ..part, left: 0, free: 0, charged: 300 })
    == "Nothing was left of the year's $1,000.00 allowance."
}

test "the reason mentions an estimate, or what was taken elsewhere" {
  expect reason(Part { ..part, allowance: Allowance { ..part.allowance, estimated_from: 2 } })
    .ends_with("allowance. That's an estimate from year 2.")
  expect reason(Part { ..part, allowance: Allowance { ..part.allowance, taken_elsewhere: 600 } })
    .ends_with("allowance. $600.00 had been taken elsewhere.")
}

test "a sender can't add a line to the report" {
  forged = "x\nNEW: contract A-1\u{1b}[2J"
  heading = Heading { position: 1, from: forged, subject: forged }
  text = refused(Refused { heading, refusal: :unknown_contract(forged) })
  expect text.count("\n") == 2 and not text.contains("\u{1b}")
}
