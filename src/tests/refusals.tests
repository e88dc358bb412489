// Mail that's refused for what it is or says, whatever other mail there has been.
import server/scenarios { CommandResult, read_file, write_file }
import ./desk {
  answers, empty_ledger, nothing_left, run_export, totals, with_series, with_tool, with_two_years,
}
import ./samples {
  ann_row, day, from_january, mail, monthly, register_csv, six_thousand, stop_all, three_thousand,
  with_field,
}

const too_far = "Its last payment is more than 50 years away."
const deleted = "It's marked as deleted. That doesn't cancel a request which has been charged."

test "a refused message is reported with its reason, and uses no allowance" with scenarios {
  at = "4 Jan 2027 09:00"
  body = "Contract: A-1001\nAmount: 5000"
  good = mail("a", at, body)
  (message, reason) = each(
    (copy good.trim_end(), "The message is damaged or cut short."),
    ("From - \nFrom: ann@example.com\n\n{body}\n", "Nothing shows when the desk received it."),
    (mail("a", at, body, from: "Ann <>"), "It doesn't have exactly one sender."),
    (good.replace("Subject", "Content-Type: text/html\nSubject"), "It has no plain-text body."),
    (mail("a", at, "{body}\nPayments: 0"), "The Payments line must be a whole number above zero."),
    (good.replace("A-1001", "Z-9"), "Contract Z-9 isn't in the register."),
    (mail("a", "4 Jan 2020 09:00", body), "It was received before the contract was issued."),
    (
      mail("a", at, "{body}\nFirst payment: 2027-01-03"),
      "Its first payment is dated before the day it was received.",
    ),
    (mail("a", at, "{body}\nPayments: 9000\nEvery: year"), "Its payments run past the year 9999."),
    (
      mail("a", at, "Contract: A-1001\nAmount: 0.01\nPayments: 2\nEvery: year"),
      "Its payments would be less than a cent each.",
    ),
    (
      mail("a", "4 Jan 2025 09:00", body),
      "The register has no value for contract year 1 or an earlier one.",
    ),
  )
  with_tool(() => {
    result = run_export(message)
    expect result.exit_code == 1 and result.stdout.starts_with("REFUSED: message 1 from ")
    expect result.stdout.ends_with(
      "\n  {reason}\n\n0 new, 0 revised, 0 already reported, 1 refused\n"
    )
    expect read_file("ledger") == "{empty_ledger}\n"
  })
}

test "a stop has to pass the checks that any mail does" with scenarios {
  good = mail("x", "1 Feb 2027 09:00", stop_all)
  (message, reason) = each(
    (with_field(good, "X-Status: D"), deleted),
    (copy good.trim_end(), "The message is damaged or cut short."),
    (good.replace("A-1001", "Z-9"), "Contract Z-9 isn't in the register."),
    (good.replace("2027", "2020"), "It was received before the contract was issued."),
    (mail("x", "4 Jan 2027 09:00", stop_all), nothing_left),
    (mail("x", "1 Feb 2027 09:00", "{stop_all}\nEffective: 9999-12-31"), nothing_left),
  )
  with_series(() => {
    saved = read_file("ledger")
    expect answers(run_export(message)) == [reason] and read_file("ledger") == saved
  })
}

test "a request's last payment may be 50 years after its day of receipt, but no later"
    with scenarios {
  with_tool(() => {
    result = run_export(
      mail("a1", "4 Jan 2027 09:00", "{three_thousand}\nFirst payment: 2077-01-04")
        + mail("a2", "4 Jan 2027 10:00", "{three_thousand}\nFirst payment: 2077-01-05")
        + mail(
          "a3",
          "4 Jan 2027 11:00",
          "Contract: A-1001\nAmount: $60,200.00\nPayments: 602\nEvery: month",
        )
        + mail("a4", "4 Jan 2027 12:00", "{three_thousand}\nFirst payment: 2207-03-01")
    )
    expect answers(result)
      == ["NEW: contract A-1001, received 2027-01-04 09:00:00", too_far, too_far, too_far]
    expect result.exit_code == 1
      and result.stdout.contains("Year 53, 1 payment on 2077-01-04: $3,000.00 free")
  })
}

test "mail that's flagged as deleted is refused, and an unflagged copy is charged" with scenarios {
  third = mail("a3", "6 Jan 2027 09:00", "Contract: A-1001\nAmount: $1,000.00")
  with_tool(() => {
    result = run_export(
      with_field(mail("a1", "4 Jan 2027 09:00", three_thousand), "X-Mozilla-Status: 0009")
        + with_field(
          mail("a2", "5 Jan 2027 09:00", "Contract: A-1001\nAmount: $4,000.00"),
          "X-Status: AD",
        )
        + with_field(third, "X-Mozilla-Status: 001b")
        + with_field(third, "X-Mozilla-Status: 0013\nX-Status: A")
    )
    expect result.exit_code == 1
      and result.stdout.contains("It fits in the $5,000.00 that was left")
    expect answers(result)
      == ["NEW: contract A-1001, received 2027-01-06 09:00:00", deleted, deleted, deleted]
  })
}

test "deleting a request that has been charged doesn't cancel it" with scenarios {
  message = mail("a", "4 Jan 2027 09:00", three_thousand)
  with_tool(() => {
    _ = run_export(message)
    saved = read_file("ledger")
    expect answers(run_export(with_field(message, "X-Status: D"))) == [deleted]
      and read_file("ledger") == saved
  })
}

test "a line without its colon isn't passed over, whatever its value is" with scenarios {
  with_two_years(() => {
    result = run_export(
      mail("a1", "4 Jan 2027 09:00", "{from_january}\nPayments go to my bank.")
        + mail("x1", "5 Jan 2027 09:00", "Contract: A-1\nStop: all\nEffective May 1, 2027")
        + mail(
          "a2",
          "5 Jan 2027 10:00",
          "Contract: A-1\n\nAmount: $6,000.00\n\nFirst payment April 1, 2027",
        )
        + mail("a3", "5 Jan 2027 11:00", "{six_thousand}\nPayments six")
        + mail("a4", "5 Jan 2027 12:00", "Contract: A-1\nAmount: $500.00\nEvery month")
        + mail("a5", "5 Jan 2027 13:00", "{six_thousand}\nStop all")
        + mail(
          "a6",
          "6 Jan 2027 09:00",
          "Contract: A-1\nAmount: $700.00\nEverything else stays as it is.\n\nThanks, Ann\n\nEvery effort is made to keep this mail free of viruses.",
        )
    )
    expect answers(result) == [
      "NEW: contract A-1, received 2027-01-04 09:00:00",
      "NEW: contract A-1, received 2027-01-06 09:00:00",
      "The Effective line has no colon.",
      "The First payment line has no colon.",
      "The Payments line has no colon.",
      "The Every line has no colon.",
      "The Stop line has no colon.",
    ]
    expect totals(result) == [
      "$6,000.00 requested: $6,000.00 free, $0.00 charged",
      "$700.00 requested: $700.00 free, $0.00 charged",
    ]
  })
}

test "From and To lines don't hide the rest of a form" with scenarios {
  unknown = "The form has no line called From."
  quoted = "Contract: A-1\nAmount: $100.00"
  with_two_years(() => {
    result = run_export(
      mail("a1", "4 Jan 2027 09:00", "{monthly}\nFrom: 2027-04-01\nTo: 2027-09-01")
        + mail(
          "a2",
          "4 Jan 2027 10:00",
          from_january.replace("Payments", "From: my annuity\nTo: my checking account\nPayments"),
        )
        + mail(
          "a3",
          "5 Jan 2027 09:00",
          "Contract: A-1\nAmount: $500.00\n________________________________\nFrom: The Desk\nSent: Monday\nTo: Ann\nSubject: Your form\n\n{quoted}",
        )
        + mail(
          "a4",
          "5 Jan 2027 10:00",
          "Has this been paid?\n\nFrom: Ann\nTo: The Desk\n\n{quoted}",
        )
        + mail(
          "x1",
          "6 Jan 2027 09:00",
          "Contract: A-1\nStop: all\n\nFrom: 2027-05-01\nTo: 2027-06-30",
        )
    )
    expect answers(result) == [
      "NEW: contract A-1, received 2027-01-05 09:00:00",
      unknown,
      unknown,
      "It has no Contract or Amount line outside quoted mail.",
      unknown,
    ]
    expect totals(result) == ["$500.00 requested: $500.00 free, $0.00 charged"]
  })
}

test "the report names each refused message by its place, sender and subject" with scenarios {
  at = "4 Jan 2027 09:00"
  form = "Contract: A-1\nAmount: $100.00"
  with_tool(() => {
    write_file("register", register_csv([ann_row]))
    result = run_export(
      "From - \nFrom: Ann <ann@example.com>\nSubject: Withdrawal\n\n{form}\n\n"
        + mail("b2", at, form, from: "ann@example.com, bob@example.com")
        + with_field(mail("b3", at, "<p>{form}</p>"), "Content-Type: text/html")
        + mail("b4", at, "{form}\nAmount: $200.00")
        + mail("b5", at, form.replace("A-1", "Z-9"))
        + mail("b6", "14 Mar 2024 09:00", form)
        + mail("b7", "14 Mar 2026 09:00", form)
        + mail("b8", at, "Contract: A-1\nAmount: $0.05\nPayments: 6\nEvery: month")
        + mail("b9", at, form).cut_text("0.00").0
    )
    expect result == CommandResult {
      exit_code: 1,
      stdout: """
        REFUSED: message 1 from Ann <ann@example.com>, "Withdrawal"
          Nothing shows when the desk received it.

        REFUSED: message 2 from ann@example.com, bob@example.com, "Withdrawal"
          It doesn't have exactly one sender.

        REFUSED: message 3 from Ann <ann@example.com>, "Withdrawal"
          It has no plain-text body.

        REFUSED: message 4 from Ann <ann@example.com>, "Withdrawal"
          It has more than one Amount line.

        REFUSED: message 5 from Ann <ann@example.com>, "Withdrawal"
          Contract Z-9 isn't in the register.

        REFUSED: message 6 from Ann <ann@example.com>, "Withdrawal"
          It was received before the contract was issued.

        REFUSED: message 7 from Ann <ann@example.com>, "Withdrawal"
          The register has no value for contract year 2 or an earlier one.

        REFUSED: message 8 from Ann <ann@example.com>, "Withdrawal"
          Its payments would be less than a cent each.

        REFUSED: message 9 from Ann <ann@example.com>, "Withdrawal"
          The message is damaged or cut short.

        0 new, 0 revised, 0 already reported, 9 refused

        """,
    }
  })
}
