// What a stop does to the requests that came before it.
import server/scenarios { CommandResult, write_file }
import ./desk { run_export, with_tool }
import ./samples { ann_row, day, mail, register_csv }

test "a stop ends a series, passes on what it held, and is remembered" with scenarios {
  with_tool(() => {
    write_file("register", register_csv([ann_row]))
    var result = run_export(
      mail(
        "s1",
        "4 Jan 2027 09:00",
        "Contract: A-1\nAmount: $6,000.00\nPayments: 6\nEvery: month\nFirst payment: 2027-01-15",
      ) + mail("w1", "6 Jan 2027 11:30", "Contract: A-1\nAmount: $4,500.00")
    )
    expect result == CommandResult {
      stdout: """
        NEW: contract A-1, received 2027-01-04 09:00:00 from ann@example.com
          $6,000.00 requested: $6,000.00 free, $0.00 charged
          Split by contract year. Unused allowance doesn't carry past an anniversary.
          Year 3, 2 payments from 2027-01-15 to 2027-02-15: $2,000.00 free, $0.00 charged
            It fits in the $5,000.00 that was left of the year's $5,000.00 allowance.
          Year 4, 4 payments from 2027-03-15 to 2027-06-15: $4,000.00 free, $0.00 charged
            It fits in the $5,000.00 that was left of the year's $5,000.00 allowance. That's an estimate from year 3.

        NEW: contract A-1, received 2027-01-06 11:30:00 from ann@example.com
          $4,500.00 requested: $3,000.00 free, $1,500.00 charged
          Year 3, 1 payment on 2027-01-06: $3,000.00 free, $1,500.00 charged
            Only $3,000.00 was left of the year's $5,000.00 allowance.

        2 new, 0 revised, 0 already reported, 0 refused

        """,
    }

    result =
      run_export(mail("x1", "1 Feb 2027 10:00", "Contract: A-1\nStop: $6,000.00", subject: "Stop"))
    expect result == CommandResult {
      stdout: """
        REVISED: contract A-1, received 2027-01-04 09:00:00 from ann@example.com
          $6,000.00 requested: $1,000.00 free, $0.00 charged, $5,000.00 stopped
          Year 3, 1 payment on 2027-01-15: $1,000.00 free, $0.00 charged
            It fits in the $5,000.00 that was left of the year's $5,000.00 allowance.
          Stopped: 5 payments from 2027-02-15 to 2027-06-15
          Last reported for year 3: $2,000.00 free, $0.00 charged
          Last reported for year 4: $4,000.00 free, $0.00 charged

        REVISED: contract A-1, received 2027-01-06 11:30:00 from ann@example.com
          $4,500.00 requested: $4,000.00 free, $500.00 charged
          Year 3, 1 payment on 2027-01-06: $4,000.00 free, $500.00 charged
            Only $4,000.00 was left of the year's $5,000.00 allowance.
          Last reported for year 3: $3,000.00 free, $1,500.00 charged

        NEW STOP: contract A-1, received 2027-02-01 10:00:00 from ann@example.com
          It stops earlier requests for $6,000.00, effective 2027-02-01.

        1 new, 2 revised, 0 already reported, 0 refused

        """,
    }

    result = run_export(
      mail(
        "s1",
        "4 Jan 2027 09:00",
        "Contract: A-1\nAmount: $6,000.00\nPayments: 6\nEvery: month\nFirst payment: 2027-01-15",
      )
        + mail("x1", "1 Feb 2027 10:00", "Contract: A-1\nStop: $6,000.00", subject: "Stop")
        + mail("x2", "2 Feb 2027 10:00", "Contract: A-1\nStop: $6,000.00", subject: "Stop")
        + mail(
          "s2",
          "3 Feb 2027 09:00",
          "Contract: A-1\nAmount: $6,000.00\nPayments: 6\nEvery: month\nFirst payment: 2027-03-15",
        )
        + mail("x3", "4 Feb 2027 10:00", "Contract: A-1\nStop: $4,500.00", subject: "Stop")
    )
    expect result == CommandResult {
      exit_code: 1,
      stdout: """
        ALREADY REPORTED: contract A-1, received 2027-01-04 09:00:00 from ann@example.com
          $6,000.00 requested: $1,000.00 free, $0.00 charged, $5,000.00 stopped
          Year 3, 1 payment on 2027-01-15: $1,000.00 free, $0.00 charged
            It fits in the $5,000.00 that was left of the year's $5,000.00 allowance.
          Stopped: 5 payments from 2027-02-15 to 2027-06-15

        NEW: contract A-1, received 2027-02-03 09:00:00 from ann@example.com
          $6,000.00 requested: $5,000.00 free, $1,000.00 charged
          Year 4, 6 payments from 2027-03-15 to 2027-08-15: $5,000.00 free, $1,000.00 charged
            Only $5,000.00 was left of the year's $5,000.00 allowance. That's an estimate from year 3.

        ALREADY REPORTED STOP: contract A-1, received 2027-02-01 10:00:00 from ann@example.com
          It stops earlier requests for $6,000.00, effective 2027-02-01.

        REFUSED: message 3 from Ann <ann@example.com>, "Stop"
          There's no payment left for it to stop.

        REFUSED: message 5 from Ann <ann@example.com>, "Stop"
          There's no payment left for it to stop.

        1 new, 0 revised, 2 already reported, 2 refused

        """,
    }
  })
}

test "a stop cancels a request that hasn't been reported, even one that turns up later"
    with scenarios {
  with_tool(() => {
    write_file("register", register_csv([ann_row]))
    var result = run_export(
      mail("x1", "5 Jan 2027 08:00", "Contract: A-1\nStop: $60,000.00")
        + mail("w1", "4 Jan 2027 09:00", "Contract: A-1\nAmount: $60,000.00")
        + mail("w2", "5 Jan 2027 08:10", "Contract: A-1\nAmount: $6,000.00")
    )
    expect result == CommandResult {
      stdout: """
        NEW: contract A-1, received 2027-01-04 09:00:00 from ann@example.com
          $60,000.00 requested: $0.00 free, $0.00 charged, $60,000.00 stopped
          Stopped: 1 payment on 2027-01-04

        NEW: contract A-1, received 2027-01-05 08:10:00 from ann@example.com
          $6,000.00 requested: $5,000.00 free, $1,000.00 charged
          Year 3, 1 payment on 2027-01-05: $5,000.00 free, $1,000.00 charged
            Only $5,000.00 was left of the year's $5,000.00 allowance.

        NEW STOP: contract A-1, received 2027-01-05 08:00:00 from ann@example.com
          It stops earlier requests for $60,000.00, effective 2027-01-05.

        3 new, 0 revised, 0 already reported, 0 refused

        """,
    }

    result = run_export(
      mail("w0", "4 Jan 2027 08:55", "Contract: A-1\nAmount: $60,000.00")
        + mail("w3", "4 Jan 2027 08:00", "Contract: A-1\nAmount: $100.00")
    )
    expect result == CommandResult {
      stdout: """
        NEW: contract A-1, received 2027-01-04 08:00:00 from ann@example.com
          $100.00 requested: $100.00 free, $0.00 charged
          Year 3, 1 payment on 2027-01-04: $100.00 free, $0.00 charged
            It fits in the $5,000.00 that was left of the year's $5,000.00 allowance.

        NEW: contract A-1, received 2027-01-04 08:55:00 from ann@example.com
          $60,000.00 requested: $0.00 free, $0.00 charged, $60,000.00 stopped
          Stopped: 1 payment on 2027-01-04

        REVISED: contract A-1, received 2027-01-05 08:10:00 from ann@example.com
          $6,000.00 requested: $4,900.00 free, $1,100.00 charged
          Year 3, 1 payment on 2027-01-05: $4,900.00 free, $1,100.00 charged
            Only $4,900.00 was left of the year's $5,000.00 allowance.
          Last reported for year 3: $5,000.00 free, $1,000.00 charged

        2 new, 1 revised, 0 already reported, 0 refused

        """,
    }
  })
}

test "a stop may name a day, and a further one may stop more" with scenarios {
  with_tool(() => {
    write_file("register", register_csv([ann_row, "B-2,bob@example.com,2025-06-01,2,20000.00,10,"]))
    result = run_export(
      mail(
        "s1",
        "4 Jan 2027 09:00",
        "Contract: A-1\nAmount: $1,000.03\nPayments: 4\nEvery: month\nFirst payment: 2027-01-31",
      )
        + mail(
          "s2",
          "4 Jan 2027 10:00",
          "Contract: A-1\nAmount: $12,000.00\nPayments: 4\nEvery: quarter\nFirst payment: 2027-01-20",
        )
        + mail(
          "b1",
          "4 Jan 2027 11:00",
          "Contract: B-2\nAmount: $600.00\nPayments: 2\nEvery: half year",
          from: "bob@example.com",
        )
        + mail(
          "x1",
          "5 Jan 2027 09:00",
          "Please end these in April.\n\ncontract: a-1\nstop: ALL\neffective: 2027-04-30\n\nOn Monday, Ann wrote:\n> Contract: A-1\n> Amount: $12,000.00",
        )
        + mail("x2", "6 Jan 2027 09:00", "Contract: A-1\nStop: $12,000.00\nEffective: 2027-04-20")
    )
    expect result == CommandResult {
      stdout: """
        NEW: contract A-1, received 2027-01-04 09:00:00 from ann@example.com
          $1,000.03 requested: $750.03 free, $0.00 charged, $250.00 stopped
          Split by contract year. Unused allowance doesn't carry past an anniversary.
          Year 3, 2 payments from 2027-01-31 to 2027-02-28: $500.02 free, $0.00 charged
            It fits in the $5,000.00 that was left of the year's $5,000.00 allowance.
          Year 4, 1 payment on 2027-03-31: $250.01 free, $0.00 charged
            It fits in the $5,000.00 that was left of the year's $5,000.00 allowance. That's an estimate from year 3.
          Stopped: 1 payment on 2027-04-30

        NEW: contract A-1, received 2027-01-04 10:00:00 from ann@example.com
          $12,000.00 requested: $3,000.00 free, $0.00 charged, $9,000.00 stopped
          Year 3, 1 payment on 2027-01-20: $3,000.00 free, $0.00 charged
            It fits in the $4,499.98 that was left of the year's $5,000.00 allowance.
          Stopped: 3 payments from 2027-04-20 to 2027-10-20

        NEW: contract B-2, received 2027-01-04 11:00:00 from bob@example.com
          $600.00 requested: $600.00 free, $0.00 charged
          Split by contract year. Unused allowance doesn't carry past an anniversary.
          Year 2, 1 payment on 2027-01-04: $300.00 free, $0.00 charged
            It fits in the $2,000.00 that was left of the year's $2,000.00 allowance.
          Year 3, 1 payment on 2027-07-04: $300.00 free, $0.00 charged
            It fits in the $2,000.00 that was left of the year's $2,000.00 allowance. That's an estimate from year 2.

        NEW STOP: contract A-1, received 2027-01-05 09:00:00 from ann@example.com
          It stops all earlier requests, effective 2027-04-30.

        NEW STOP: contract A-1, received 2027-01-06 09:00:00 from ann@example.com
          It stops earlier requests for $12,000.00, effective 2027-04-20.

        5 new, 0 revised, 0 already reported, 0 refused

        """,
    }
  })
}

test "a stop that can't be carried out is refused, with the first reason that applies"
    with scenarios {
  with_tool(() => {
    write_file("register", register_csv([ann_row]))
    result = run_export(
      mail("s1", "4 Jan 2027 09:00", "Contract: A-1\nAmount: $1,200.00\nPayments: 3\nEvery: month")
        + mail(
          "x1",
          "5 Jan 2027 09:00",
          "Contract: A-1\nAmount: $1,200.00\nStop: all",
          subject: "Stop",
        )
        + mail("x2", "5 Jan 2027 10:00", "Contract: A-1\nStop: yes", subject: "Stop")
        + mail(
          "x3",
          "5 Jan 2027 11:00",
          "Contract: A-1\nStop: all\nEffective: soon",
          subject: "Stop",
        )
        + mail(
          "x4",
          "5 Jan 2027 12:00",
          "Contract: A-1\nStop: all",
          from: "eve@example.com",
          subject: "Stop",
        )
        + mail(
          "x5",
          "5 Jan 2027 13:00",
          "Contract: A-1\nStop: all\nEffective: 2027-01-04",
          subject: "Stop",
        )
        + mail("x6", "5 Jan 2027 14:00", "Contract: A-1\nStop: $400.00", subject: "Stop")
        + mail(
          "x7",
          "5 Jan 2027 15:00",
          "Contract: A-1\nStop: $1,200.00\nEffective: 2027-03-01",
          subject: "Stop",
        )
        + mail(
          "x7",
          "5 Jan 2027 15:00",
          "Contract: A-1\nStop: $1,200.00\nEffective: 2027-03-01",
          subject: "Stop",
        )
        + mail("w1", "6 Jan 2027 09:00", "Contract: A-1\nAmount: $100.00\nEffective: 2027-04-01")
    )
    expect result == CommandResult {
      exit_code: 1,
      stdout: """
        NEW: contract A-1, received 2027-01-04 09:00:00 from ann@example.com
          $1,200.00 requested: $800.00 free, $0.00 charged, $400.00 stopped
          Year 3, 2 payments from 2027-01-04 to 2027-02-04: $800.00 free, $0.00 charged
            It fits in the $5,000.00 that was left of the year's $5,000.00 allowance.
          Stopped: 1 payment on 2027-03-04

        NEW STOP: contract A-1, received 2027-01-05 15:00:00 from ann@example.com
          It stops earlier requests for $1,200.00, effective 2027-03-01.

        REFUSED: message 2 from Ann <ann@example.com>, "Stop"
          It mixes a stop with a request.

        REFUSED: message 3 from Ann <ann@example.com>, "Stop"
          The Stop line must be a request's amount, or all.

        REFUSED: message 4 from Ann <ann@example.com>, "Stop"
          The Effective line must be a date such as 2027-03-01.

        REFUSED: message 5 from eve@example.com, "Stop"
          The sender isn't the registered owner of contract A-1.

        REFUSED: message 6 from Ann <ann@example.com>, "Stop"
          Its Effective date is before the day it was received.

        REFUSED: message 7 from Ann <ann@example.com>, "Stop"
          There's no payment left for it to stop.

        REFUSED: message 9 from Ann <ann@example.com>, "Stop"
          It's a copy of message 8.

        REFUSED: message 10 from Ann <ann@example.com>, "Withdrawal"
          The form has no line called Effective.

        2 new, 0 revised, 0 already reported, 8 refused

        """,
    }
  })
}
