// The allowance from week to week, as the register changes.
import server/scenarios { CommandResult, read_file, run_command, write_file }
import ./desk { complaint, example_register, run_export, summary, weekly, with_tool }
import ./samples { mail, register_csv, with_field }

test "allowance that was used in one week is gone in the next" with scenarios {
  with_tool(() => {
    _ = run_command(weekly)
    result = run_export(mail("next", "16 Mar 2027 09:00", "Contract: A-1001\nAmount: 1500"))
    expect result.exit_code == 0
    expect result.stdout.contains("$1,500.00 requested: $1,000.00 free, $500.00 charged")
    expect summary(result) == "1 new, 0 revised, 0 already reported, 0 refused"
  })
}

test "a lower value at the anniversary revises a series, once" with scenarios {
  with_tool(() => {
    _ = run_command(weekly)
    write_file("mail", "")
    write_file("register", concat([
      example_register,
      "A-1001,ann@example.com,2024-03-15,4,30000,10,\n",
    ]))
    expect run_command(weekly) == CommandResult {
      stdout: """
        REVISED: contract A-1001, received 2027-01-06 11:30:00 from ann@example.com
          $6,000.00 requested: $3,500.00 free, $2,500.00 charged
          Split by contract year. Unused allowance doesn't carry past an anniversary.
          Year 3, 2 payments from 2027-01-15 to 2027-02-15: $500.00 free, $1,500.00 charged
            Only $500.00 was left of the year's $5,000.00 allowance.
          Year 4, 4 payments from 2027-03-15 to 2027-06-15: $3,000.00 free, $1,000.00 charged
            Only $3,000.00 was left of the year's $3,000.00 allowance.
          Last reported for year 3: $500.00 free, $1,500.00 charged
          Last reported for year 4: $4,000.00 free, $0.00 charged

        0 new, 1 revised, 0 already reported, 0 refused

        """,
    }

    expect summary(run_command(weekly)) == "0 new, 0 revised, 0 already reported, 0 refused"
  })
}

test "a charged year's row may be corrected, but not left to an estimate" with scenarios {
  year_2 = "A-1,ann@example.com,2024-03-15,2,90000.00,10,"
  with_tool(() => {
    write_file("register", register_csv([year_2, "A-1,ann@example.com,2024-03-15,3,20000.00,10,"]))
    var result = run_export(mail("a1", "4 Jan 2027 09:00", "Contract: A-1\nAmount: $3,000.00"))
    expect result.stdout.contains("requested: $2,000.00 free, $1,000.00 charged")
    saved = read_file("ledger")

    write_file("register", register_csv([year_2]))
    result = run_export(mail("a2", "11 Jan 2027 09:00", "Contract: A-1\nAmount: $100.00"))
    expect result == complaint(
      2,
      "the ledger has a request for year 3 of contract A-1, but the register has no value for it",
    )
    expect read_file("ledger") == saved

    write_file("register", register_csv([year_2, "A-1,ann@example.com,2024-03-15,3,25000.00,10,"]))
    expect run_command(weekly) == CommandResult {
      stdout: """
        REVISED: contract A-1, received 2027-01-04 09:00:00 from ann@example.com
          $3,000.00 requested: $2,500.00 free, $500.00 charged
          Year 3, 1 payment on 2027-01-04: $2,500.00 free, $500.00 charged
            Only $2,500.00 was left of the year's $2,500.00 allowance.
          Last reported for year 3: $2,000.00 free, $1,000.00 charged

        NEW: contract A-1, received 2027-01-11 09:00:00 from ann@example.com
          $100.00 requested: $0.00 free, $100.00 charged
          Year 3, 1 payment on 2027-01-11: $0.00 free, $100.00 charged
            Nothing was left of the year's $2,500.00 allowance.

        1 new, 1 revised, 0 already reported, 0 refused

        """,
    }
  })
}

test "a register that has lost a charged year stops the run" with scenarios {
  with_tool(() => {
    _ = run_command(weekly)
    write_file("register", register_csv(["A-1001,ann@example.com,2024-03-15,4,30000,10,"]))
    expect run_command(weekly) == complaint(
      2,
      "the ledger has a request for year 3 of contract A-1001, but the register has no value for it",
    )
  })
}

test "a contract that leaves the register and comes back doesn't get its allowance again"
    with scenarios {
  with_tool(() => {
    _ = run_command(weekly)
    saved = read_file("ledger")
    write_file("register", register_csv([]))
    expect summary(run_command(weekly)) == "0 new, 0 revised, 2 already reported, 1 refused"
    expect read_file("ledger") == saved

    write_file("register", example_register)
    result = run_export(mail("next", "11 Jan 2027 09:00", "Contract: A-1001\nAmount: 5"))
    expect result.stdout.contains("$5.00 requested: $0.00 free, $5.00 charged")
    expect summary(result) == "1 new, 0 revised, 0 already reported, 0 refused"
  })
}

test "mail in any encoding is charged by the desk's time, around a leap day's anniversary"
    with scenarios {
  first = mail("c1", "27 Feb 2027 22:30", "Q29udHJhY3Q6IEEtMQpBbW91bnQ6ICQxLDAwMC4wMAo=")
    .replace("+0000", "-0500 (EST)")
  second = mail(
    "c2",
    "27 Feb 2027 09:00",
    "Contract: A-1\nAmount: $1,0=\n00.01\nPayments: 2\nEvery: month",
  )
  third = "From - Sat Feb 27 08:00:00 2027\nFrom: ann@example.com\n"
    + "Content-Type: multipart/alternative; boundary=x\n\n"
    + "--x\nContent-Type: text/plain\n\nContract: A-1\nAmount: $300.00\n"
    + "--x\nContent-Type: text/html\n\n<p>Amount: $999.00</p>\n--x--\n\n"
  file = with_field(first, "Date: 1 Feb 2027 09:00 +0000\nContent-Transfer-Encoding: base64")
    + with_field(second, "Content-Transfer-Encoding: quoted-printable")
    + third
  with_tool(() => {
    write_file("register", register_csv([
      "A-1,ann@example.com,2024-02-29,3,10000.99,7.5,",
      "A-1,ann@example.com,2024-02-29,4,20000.00,7.5,",
    ]))
    result = run_export(file.replace("\n", "\r\n"))
    expect result == CommandResult {
      stdout: """
        NEW: contract A-1, received 2027-02-27 08:00:00 from ann@example.com
          $300.00 requested: $300.00 free, $0.00 charged
          Year 3, 1 payment on 2027-02-27: $300.00 free, $0.00 charged
            It fits in the $750.07 that was left of the year's $750.07 allowance.

        NEW: contract A-1, received 2027-02-27 09:00:00 from ann@example.com
          $1,000.01 requested: $950.07 free, $49.94 charged
          Split by contract year. Unused allowance doesn't carry past an anniversary.
          Year 3, 1 payment on 2027-02-27: $450.07 free, $49.94 charged
            Only $450.07 was left of the year's $750.07 allowance.
          Year 4, 1 payment on 2027-03-27: $500.00 free, $0.00 charged
            It fits in the $1,500.00 that was left of the year's $1,500.00 allowance.

        NEW: contract A-1, received 2027-02-28 03:30:00 from ann@example.com
          $1,000.00 requested: $1,000.00 free, $0.00 charged
          Year 4, 1 payment on 2027-02-28: $1,000.00 free, $0.00 charged
            It fits in the $1,000.00 that was left of the year's $1,500.00 allowance.

        3 new, 0 revised, 0 already reported, 0 refused

        """,
    }
  })
}
