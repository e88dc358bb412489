// Requests for whatever is still free.
import server/scenarios { CommandResult, write_file }
import ../ledger { Ledger }
import ../week { Notice }
import ./desk { answers, first_run, nothing_left, run_export, summary, with_tool }
import ./drawn { DrawnMessage, Few, Pot, register_with, week_of }
import ./samples { all_free, day, mail, register_csv, replying_to, stop_all, three_thousand }

test "the free amount is what's left, and is then an ordinary request for that figure"
    with scenarios {
  with_tool(() => {
    write_file("register", register_csv([
      "A-1,ann@example.com,2024-03-15,3,50000.00,10,250.50",
      "A-1,ann@example.com,2024-03-15,4,60000.00,10,",
    ]))
    var result = run_export(
      mail(
        "a1",
        "6 Jan 2027 10:00",
        "Contract: A-1\nAmount: $6,000.00\nPayments: 6\nEvery: month\nFirst payment: 2027-01-15",
      )
        + mail("a2", "7 Jan 2027 09:00", "Contract: A-1\nAmount: free")
        + mail("a3", "7 Jan 2027 11:00", "Contract: A-1\nAmount: FREE\nFirst payment: 2027-03-15")
        + mail("a4", "8 Jan 2027 09:00", "Contract: A-1\nAmount: $100.00"),
      first_run,
    )
    expect result == CommandResult {
      stdout: """
        NEW: contract A-1, received 2027-01-06 10:00:00 from ann@example.com
          $6,000.00 requested: $6,000.00 free, $0.00 charged
          Split by contract year. Unused allowance doesn't carry past an anniversary.
          Year 3, 2 payments from 2027-01-15 to 2027-02-15: $2,000.00 free, $0.00 charged
            It fits in the $4,749.50 that was left of the year's $5,000.00 allowance. $250.50 had been taken elsewhere.
          Year 4, 4 payments from 2027-03-15 to 2027-06-15: $4,000.00 free, $0.00 charged
            It fits in the $6,000.00 that was left of the year's $6,000.00 allowance.

        NEW: contract A-1, received 2027-01-07 09:00:00 from ann@example.com
          $2,749.50 requested: $2,749.50 free, $0.00 charged
          Year 3, 1 payment on 2027-01-07: $2,749.50 free, $0.00 charged
            It fits in the $2,749.50 that was left of the year's $5,000.00 allowance. $250.50 had been taken elsewhere.

        NEW: contract A-1, received 2027-01-07 11:00:00 from ann@example.com
          $2,000.00 requested: $2,000.00 free, $0.00 charged
          Year 4, 1 payment on 2027-03-15: $2,000.00 free, $0.00 charged
            It fits in the $2,000.00 that was left of the year's $6,000.00 allowance.

        NEW: contract A-1, received 2027-01-08 09:00:00 from ann@example.com
          $100.00 requested: $0.00 free, $100.00 charged
          Year 3, 1 payment on 2027-01-08: $0.00 free, $100.00 charged
            Nothing was left of the year's $5,000.00 allowance. $250.50 had been taken elsewhere.

        4 new, 0 revised, 0 already reported, 0 refused

        """,
    }

    write_file("register", register_csv([
      "A-1,ann@example.com,2024-03-15,3,48000.00,10,250.50",
      "A-1,ann@example.com,2024-03-15,4,65000.00,10,",
    ]))
    expect run_export("", "register mail --ledger new") == CommandResult {
      stdout: """
        REVISED: contract A-1, received 2027-01-07 09:00:00 from ann@example.com
          $2,749.50 requested: $2,549.50 free, $200.00 charged
          Year 3, 1 payment on 2027-01-07: $2,549.50 free, $200.00 charged
            Only $2,549.50 was left of the year's $4,800.00 allowance. $250.50 had been taken elsewhere.
          Last reported for year 3: $2,749.50 free, $0.00 charged

        0 new, 1 revised, 0 already reported, 0 refused

        """,
    }

    result = run_export(
      mail("a5", "1 Feb 2027 10:00", "Contract: A-1\nStop: $2,000.00"),
      "register mail --ledger new",
    )
    expect result == CommandResult {
      stdout: """
        REVISED: contract A-1, received 2027-01-07 11:00:00 from ann@example.com
          $2,000.00 requested: $0.00 free, $0.00 charged, $2,000.00 stopped
          Stopped: 1 payment on 2027-03-15
          Last reported for year 4: $2,000.00 free, $0.00 charged

        NEW STOP: contract A-1, received 2027-02-01 10:00:00 from ann@example.com
          It stops earlier requests for $2,000.00, effective 2027-02-01.

        1 new, 1 revised, 0 already reported, 0 refused

        """,
    }
  })
}

test "the free amount is worked out in receipt order, and only one request gets it" with scenarios {
  with_tool(() => {
    write_file("register", register_csv(["A-1,ann@example.com,2024-03-15,3,50000.00,10,"]))
    result = run_export(
      mail("b3", "8 Jan 2027 10:00", "Contract: A-1\nAmount: free", subject: "Again")
        + mail("b2", "7 Jan 2027 10:00", "Contract: A-1\nAmount: free")
        + mail("b1", "6 Jan 2027 10:00", "Contract: A-1\nAmount: $1,234.56"),
      first_run,
    )
    expect result == CommandResult {
      exit_code: 1,
      stdout: """
        NEW: contract A-1, received 2027-01-06 10:00:00 from ann@example.com
          $1,234.56 requested: $1,234.56 free, $0.00 charged
          Year 3, 1 payment on 2027-01-06: $1,234.56 free, $0.00 charged
            It fits in the $5,000.00 that was left of the year's $5,000.00 allowance.

        NEW: contract A-1, received 2027-01-07 10:00:00 from ann@example.com
          $3,765.44 requested: $3,765.44 free, $0.00 charged
          Year 3, 1 payment on 2027-01-07: $3,765.44 free, $0.00 charged
            It fits in the $3,765.44 that was left of the year's $5,000.00 allowance.

        REFUSED: message 1 from Ann <ann@example.com>, "Again"
          Nothing is left of the allowance for contract year 3.

        2 new, 0 revised, 0 already reported, 1 refused

        """,
    }
  })
}

test "a stopped payment leaves its allowance to a request for the free amount" with scenarios {
  with_tool(() => {
    write_file("register", register_csv(["A-1,ann@example.com,2024-03-15,3,50000.00,10,"]))
    result = run_export(
      mail("c1", "6 Jan 2027 10:00", "Contract: A-1\nAmount: $50,000.00")
        + mail("c2", "6 Jan 2027 11:00", "Contract: A-1\nStop: $50,000.00")
        + mail("c3", "6 Jan 2027 12:00", "Contract: A-1\nAmount: free"),
      first_run,
    )
    expect result == CommandResult {
      stdout: """
        NEW: contract A-1, received 2027-01-06 10:00:00 from ann@example.com
          $50,000.00 requested: $0.00 free, $0.00 charged, $50,000.00 stopped
          Stopped: 1 payment on 2027-01-06

        NEW: contract A-1, received 2027-01-06 12:00:00 from ann@example.com
          $5,000.00 requested: $5,000.00 free, $0.00 charged
          Year 3, 1 payment on 2027-01-06: $5,000.00 free, $0.00 charged
            It fits in the $5,000.00 that was left of the year's $5,000.00 allowance.

        NEW STOP: contract A-1, received 2027-01-06 11:00:00 from ann@example.com
          It stops earlier requests for $50,000.00, effective 2027-01-06.

        3 new, 0 revised, 0 already reported, 0 refused

        """,
    }
  })
}

test "a stop that comes after a request for the free amount counts toward its figure"
    with scenarios {
  with_tool(() => {
    result = run_export(
      mail("w", "4 Jan 2027 09:00", three_thousand)
        + mail("f", "4 Jan 2027 10:00", all_free)
        + mail("x", "4 Jan 2027 11:00", "Contract: A-1001\nStop: 2000")
        + mail("y", "4 Jan 2027 12:00", "Contract: A-1001\nStop: 3000")
    )
    expect result.stdout.contains("$5,000.00 requested: $5,000.00 free, $0.00 charged\n")
    expect summary(result) == "3 new, 0 revised, 0 already reported, 1 refused"
    expect answers(result).last() == nothing_left
  })
}

test "a request for the free amount is refused with the first reason that applies" with scenarios {
  with_tool(() => {
    write_file("register", register_csv(["A-1,ann@example.com,2024-03-15,3,50000.00,10,5000.00"]))
    result = run_export(
      mail(
        "d1",
        "6 Jan 2027 10:00",
        "Contract: A-1\nAmount: free\nPayments: 6\nEvery: month",
        subject: "Series",
      )
        + mail(
          "d2",
          "6 Jan 2027 11:00",
          "Contract: A-1\nAmount: free\nFirst payment: 2027-03-15",
          subject: "Next year",
        )
        + mail("d3", "6 Jan 2027 12:00", "Contract: A-1\nAmount: free", subject: "This year")
        + mail(
          "d4",
          "6 Jan 2027 13:00",
          "Contract: A-1\nAmount: free\nFirst payment: 2027-01-05",
          subject: "Yesterday",
        ),
      first_run,
    )
    expect result == CommandResult {
      exit_code: 1,
      stdout: """
        REFUSED: message 1 from Ann <ann@example.com>, "Series"
          The free amount can only be taken as a single withdrawal.

        REFUSED: message 2 from Ann <ann@example.com>, "Next year"
          The free amount isn't known until the register has a row for contract year 4.

        REFUSED: message 3 from Ann <ann@example.com>, "This year"
          Nothing is left of the allowance for contract year 3.

        REFUSED: message 4 from Ann <ann@example.com>, "Yesterday"
          Its first payment is dated before the day it was received.

        0 new, 0 revised, 0 already reported, 4 refused

        """,
    }
  })
}

// If it has a figure, the first stop is accepted and the reply refused, which leaves it nothing. If
// it has none, the reply stops the $5,000.00, which leaves it that.
test "a free amount that no figure fits is refused, and gets one from the next export"
    with scenarios {
  file = mail("w", "4 Jan 2027 09:00", "Contract: A-1001\nAmount: 5000")
    + mail("f", "4 Jan 2027 10:00", "{all_free}\nFirst payment: 2027-03-01")
    + mail("x", "4 Jan 2027 11:00", "{stop_all}\nEffective: 2027-02-01")
    + replying_to("x", mail("y", "4 Jan 2027 12:00", stop_all))
    + mail("b", "4 Jan 2027 13:00", "Contract: B-2002\nAmount: free", from: "bob@example.com")
  with_tool(() => {
    var result = run_export(file)
    expect result.stdout.contains("$1,500.00 requested: $1,500.00 free, $0.00 charged")
    expect answers(result)[3..] == [
      "The free amount and this export's stops depend on each other. Export it again.",
      nothing_left,
    ]
    result = run_export(file)
    expect result.stdout.starts_with("ALREADY REPORTED")
    expect answers(result)[1] == "NEW: contract A-1001, received 2027-01-04 10:00:00"
    expect summary(result) == "2 new, 0 revised, 3 already reported, 0 refused"
  })
}

// Its message may have another's ID, or be a reply to another.
data Tangled { message: DrawnMessage, id: Few, replies_to: Few? }

test "however stops and requests copy each other, the free amount is all that's left" (
  tangled: [Tangled; 8],
  year_3: Pot,
  year_4: Pot,
) {
  var ledger = Ledger { entries: [] }
  for number in 0..3 {
    file = tangled.filter(each => each.message.weeks[number]).map(each => {
      text = each.message.mail(each.id)
      if each.replies_to is some(id) { replying_to("{id}", text) } else { text }
    })

    week = week_of(register_with(year_3, year_4), ledger, file.join(""))
    ledger = week.ledger
    ledger.check()
    for Notice { status, entry } in week.notices {
      if status is :new and entry.request.is_for_free_amount {
        expect entry.parts.all(part => part.charged == 0 and part.free == part.left)
      }
    }
  }
}

test "when no figure fits the free amount, the stop that's accepted is the reply" with scenarios {
  with_tool(() => {
    result = run_export(
      mail("e1", "4 Jan 2027 09:00", "Contract: A-1001\nAmount: $5,000.00")
        + mail("e2", "4 Jan 2027 10:00", "{all_free}\nFirst payment: 2027-03-01")
        + mail("e3", "4 Jan 2027 11:00", "{stop_all}\nEffective: 2027-02-01")
        + replying_to("e3", mail("e4", "4 Jan 2027 12:00", stop_all))
    )
    expect result == CommandResult {
      exit_code: 1,
      stdout: """
        NEW: contract A-1001, received 2027-01-04 09:00:00 from ann@example.com
          $5,000.00 requested: $0.00 free, $0.00 charged, $5,000.00 stopped
          Stopped: 1 payment on 2027-01-04

        NEW STOP: contract A-1001, received 2027-01-04 12:00:00 from ann@example.com
          It stops all earlier requests, effective 2027-01-04.

        REFUSED: message 2 from Ann <ann@example.com>, "Withdrawal"
          The free amount and this export's stops depend on each other. Export it again.

        REFUSED: message 3 from Ann <ann@example.com>, "Withdrawal"
          There's no payment left for it to stop.

        2 new, 0 revised, 0 already reported, 2 refused

        """,
    }
  })
}
