// Messages that are exported or delivered more than once.
import server/scenarios { CommandResult, read_file, run_command, write_file }
import ./desk { answers, example_register, run_export, summary, weekly, with_series, with_tool }
import ./samples {
  all_free, ann_row, bare_mail, from_january, mail, register_csv, replying_to, six_thousand,
  stop_all, three_thousand,
}

test "an export that's run again charges nothing, even after the owner's address changes"
    with scenarios {
  with_tool(() => {
    _ = run_command(weekly)
    saved = read_file("ledger")
    write_file("register", example_register.replace("ann@", each("ann@", "lee@")))
    result = run_command(weekly)
    expect result.stdout.starts_with("ALREADY REPORTED: contract A-1001, received 2027-01-04")
    expect summary(result) == "0 new, 0 revised, 2 already reported, 1 refused"
    expect read_file("ledger") == saved
  })
}

test "a stop that's exported again is already reported, whatever the register now says"
    with scenarios {
  stop = mail("x", "1 Feb 2027 09:00", stop_all)
    .replace("<x@example.com>", each("<x@example.com>", "x@example.com", ""))
  with_series(() => {
    _ = run_export(stop)
    saved = read_file("ledger")
    write_file(
      "register",
      each(example_register.utf8_lossy().replace("ann@", "lee@"), register_csv([])),
    )
    expect answers(run_export(stop + stop)) == [
      "ALREADY REPORTED STOP: contract A-1001, received 2027-02-01 09:00:00",
      "It's a copy of message 1.",
    ]
    expect read_file("ledger") == saved
  })
}

test "a request for the free amount that's exported again keeps its figure" with scenarios {
  message = mail("f", "4 Jan 2027 09:00", all_free)
    .replace("<f@example.com>", each("<f@example.com>", "f@example.com", ""))
  with_tool(() => {
    _ = run_export(message)
    write_file("register", example_register.replace("50000.00", "60000.00"))
    result = run_export(message + message)
    expect answers(result) == [
      "ALREADY REPORTED: contract A-1001, received 2027-01-04 09:00:00",
      "It's a copy of message 1.",
    ]
    expect result.stdout.contains("$5,000.00 requested: $5,000.00 free, $0.00 charged")
  })
}

test "a message that was delivered twice is charged once, but a reused ID loses nothing"
    with scenarios {
  with_tool(() => {
    body = "Contract: A-1001\nAmount: 5"
    result = run_export(
      mail("a", "5 Jan 2027 00:01", body)
        + mail("a", "4 Jan 2027 23:59", body)
        + mail("a", "6 Jan 2027 09:00", "{body}0")
    )
    expect result.stdout.contains("It's a copy of message 2.")
    expect summary(result) == "2 new, 0 revised, 0 already reported, 1 refused"
  })
}

test "an ID without <> counts as it does with them" with scenarios {
  with_tool(() => {
    result = run_export(
      bare_mail("a1", "4 Jan 2027 09:00")
        + bare_mail("a1", "4 Jan 2027 09:05")
        + mail("a1", "4 Jan 2027 09:10", three_thousand)
        + bare_mail("a2", "5 Jan 2027 09:00")
    )
    expect result.exit_code == 1
      and answers(result) == [
        "NEW: contract A-1001, received 2027-01-04 09:00:00",
        "NEW: contract A-1001, received 2027-01-05 09:00:00",
        "It's a copy of message 1.",
        "It's a copy of message 1.",
      ]
    expect result.stdout.contains("requested: $2,000.00 free, $1,000.00 charged")
  })
}

test "messages without an ID are told apart by when they were received" with scenarios {
  with_tool(() => {
    body = "Contract: A-1001\nAmount: 5"
    both = mail("a", "4 Jan 2027 09:00", body) + mail("a", "5 Jan 2027 09:00", body)
    result = run_export(both.replace("Message-ID: <a@example.com>\n", each("", "Message-ID: <>\n")))
    expect summary(result) == "2 new, 0 revised, 0 already reported, 0 refused"
    expect summary(run_command(weekly)) == "0 new, 0 revised, 2 already reported, 0 refused"
  })
}

test "a message that differs from the one that was charged isn't shown as already reported"
    with scenarios {
  body = "Contract: A-1001\nAmount: 3000"
  (at, form, reason) = each(
    ("4 Jan 2027 09:00", "{body}\nFirst payment: 2027-06-01", "One of the two was cut short."),
    ("4 Feb 2027 09:00", "{body}", "Check whether it's a new request."),
    ("3 Jan 2027 09:00", "{body}", "Check whether it's a new request."),
  )
  with_tool(() => {
    _ = run_export(mail("a", "4 Jan 2027 09:00", body))
    saved = read_file("ledger")
    result = run_export(mail("a", at, form))
    expect summary(result) == "0 new, 0 revised, 0 already reported, 1 refused"
    expect result.stdout.contains(reason) and read_file("ledger") == saved
  })
}

test "a reused ID with the same amount and other payments is a new request" with scenarios {
  with_tool(() => {
    body = "Contract: A-1001\nAmount: 3000"
    _ = run_export(mail("a", "4 Jan 2027 09:00", body))
    result = run_export(mail("a", "11 Jan 2027 09:00", "{body}\nPayments: 2\nEvery: month"))
    expect summary(result) == "1 new, 0 revised, 0 already reported, 0 refused"
  })
}

test "a copy of a stop, or a reply that repeats it, doesn't reach a request that came after it"
    with scenarios {
  stop = mail("x", "1 Feb 2027 09:00", stop_all)
  later = mail("w", "1 Feb 2027 10:00", three_thousand)
  are_joined = each(false, true)
  (again, reason) = each(
    (
      bare_mail("x", "1 Feb 2027 11:00", stop_all),
      if are_joined { "It's a copy of message 3." } else { "Check whether it's a new stop." },
    ),
    (
      replying_to("x", mail("y", "1 Feb 2027 11:00", stop_all)),
      "To stop more, the owner has to send a new message.",
    ),
  )
  with_series(() => {
    if not are_joined { _ = run_export(stop) }
    result = run_export(again + later + if are_joined { stop } else { "" })
    expect result.stdout.contains("$3,000.00 requested: $3,000.00 free, $0.00 charged\n")
    expect result.exit_code == 1 and result.stdout.contains(reason)
  })
}

test "a copy of a request for the free amount, or a reply that repeats it, gets no more"
    with scenarios {
  first = mail("f", "4 Jan 2027 09:00", all_free)
  are_joined = each(false, true)

  // It comes after the anniversary, when there's a new allowance to take.
  later = "16 Mar 2027 09:00"
  reply = mail("r", later, all_free.replace("free", each("free", "$5,000.00")))
  (again, reason) = each(
    (
      mail("f", later, all_free),
      if are_joined { "It's a copy of message 2." } else { "Check whether it's a new request." },
    ),
    (replying_to("f", reply), "To ask again, the owner has to send a new message."),
  )
  with_tool(() => {
    write_file(
      "register",
      example_register + "A-1001,ann@example.com,2024-03-15,4,60000.00,10,\n".bytes,
    )
    if not are_joined { _ = run_export(first) }
    result = run_export(again + if are_joined { first } else { "" })
    expect summary(result)
      == "{if are_joined { 1 } else { 0 }} new, 0 revised, 0 already reported, 1 refused"
    expect result.stdout.contains(reason)
  })
}

test "a message that was refused the free amount has no copies" with scenarios {
  nothing = "Nothing is left of the allowance for contract year 3."
  refused = mail("f", "5 Jan 2027 09:00", all_free)
  reply = replying_to("f", mail("r", "6 Jan 2027 09:00", all_free))
  with_tool(() => {
    _ = run_export(mail("a", "4 Jan 2027 09:00", all_free))
    expect answers(run_export(refused + refused + reply)) == [nothing, nothing, nothing]
  })
}

test "a stop that reaches only the free amount still has its copy refused" with scenarios {
  with_tool(() => {
    result = run_export(
      mail("f", "4 Jan 2027 09:00", all_free)
        + mail("x", "4 Jan 2027 10:00", stop_all)
        + mail("w", "4 Jan 2027 11:00", three_thousand)
        + mail("x", "4 Jan 2027 12:00", stop_all)
        + mail("g", "4 Jan 2027 13:00", all_free)
    )
    expect result.stdout.lines().filter(line => line.contains("requested")) == [
      "  $5,000.00 requested: $0.00 free, $0.00 charged, $5,000.00 stopped",
      "  $3,000.00 requested: $3,000.00 free, $0.00 charged",
      "  $2,000.00 requested: $2,000.00 free, $0.00 charged",
    ]
    expect answers(result).last() == "It's a copy of message 2."
  })
}

// In the first export, the shorter of each pair lacks lines from its middle, so it isn't a cut
// copy. In the second, the other copies are only in the ledger.
test "one copy of a delivery counts, even if their texts differ or they're in two exports"
    with scenarios {
  stop = "Contract: A-1\nStop: $6,000.00\nEffective: 2027"
  with_tool(() => {
    write_file("register", register_csv([ann_row]))
    var result = run_export(
      mail("a1", "4 Jan 2027 09:00", "{six_thousand}\n\nThanks, Ann")
        + mail("a1", "4 Jan 2027 09:00", "{from_january}\n\nThanks, Ann")
        + mail(
          "x1",
          "5 Jan 2027 09:00",
          "Contract: A-1\nStop: all\nEffective: 2027-01-01\n\nThanks, Ann",
        )
        + mail("x1", "5 Jan 2027 09:00", "Contract: A-1\nStop: all\n\nThanks, Ann")
        + mail("x2", "6 Jan 2027 09:00", "{stop}-06-01")
    )
    expect result == CommandResult {
      exit_code: 1,
      stdout: """
        NEW: contract A-1, received 2027-01-04 09:00:00 from ann@example.com
          $6,000.00 requested: $5,000.00 free, $0.00 charged, $1,000.00 stopped
          Split by contract year. Unused allowance doesn't carry past an anniversary.
          Year 3, 2 payments from 2027-01-15 to 2027-02-15: $2,000.00 free, $0.00 charged
            It fits in the $5,000.00 that was left of the year's $5,000.00 allowance.
          Year 4, 3 payments from 2027-03-15 to 2027-05-15: $3,000.00 free, $0.00 charged
            It fits in the $5,000.00 that was left of the year's $5,000.00 allowance. That's an estimate from year 3.
          Stopped: 1 payment on 2027-06-15

        NEW STOP: contract A-1, received 2027-01-06 09:00:00 from ann@example.com
          It stops earlier requests for $6,000.00, effective 2027-06-01.

        REFUSED: message 1 from Ann <ann@example.com>, "Withdrawal"
          It's a copy of message 2.

        REFUSED: message 3 from Ann <ann@example.com>, "Withdrawal"
          Its Effective date is before the day it was received.

        REFUSED: message 4 from Ann <ann@example.com>, "Withdrawal"
          It's a copy of message 3.

        2 new, 0 revised, 0 already reported, 3 refused

        """,
    }

    result = run_export(
      mail("a1", "4 Jan 2027 09:00", six_thousand)
        + mail("a1", "4 Jan 2027 09:05", from_january)
        + mail("x2", "6 Jan 2027 09:00", "{stop}-05-01")
        + mail("x2", "6 Jan 2027 09:05", "{stop}-06-01")
    )
    expect result == CommandResult {
      exit_code: 1,
      stdout: """
        REFUSED: message 1 from Ann <ann@example.com>, "Withdrawal"
          It was charged from an earlier export, with other payments. One of the two was cut short.

        REFUSED: message 2 from Ann <ann@example.com>, "Withdrawal"
          A message with this ID and amount was charged, but was received at another time. Check whether it's a new request.

        REFUSED: message 3 from Ann <ann@example.com>, "Withdrawal"
          It was accepted from an earlier export, with another effective day. One of the two was cut short.

        REFUSED: message 4 from Ann <ann@example.com>, "Withdrawal"
          A stop with this ID and Stop line was accepted, but was received at another time. Check whether it's a new stop.

        0 new, 0 revised, 0 already reported, 4 refused

        """,
    }
  })
}
