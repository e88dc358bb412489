// Replies and forwards that may repeat a request or a stop.
import server/scenarios { write_file }
import ./desk { answers, run_export, summary, totals, with_series, with_tool, with_two_years }
import ./samples {
  all_free, from_january, mail, register_csv, replying_to, six_thousand, three_thousand, two_years,
  with_field,
}

const quoted_request = "It's a reply that repeats a request which has been charged. To ask again, the owner has to send a new message."

test "a reply that quotes a request in another language isn't charged" with scenarios {
  with_tool(() => {
    form = "Contract: A-1001\nAmount: 3000"
    quote = "Paid yet?\n\nVon: Ann <ann@example.com>\nGesendet: Montag\nAn: Desk\n\n{form}"
    reply = replying_to("a", mail("b", "5 Jan 2027 09:00", quote))
    result = run_export(mail("a", "4 Jan 2027 09:00", form) + reply)
    expect summary(result) == "1 new, 0 revised, 0 already reported, 1 refused"
    expect result.stdout.contains("It's a reply that repeats a request which has been charged.")
  })
}

test "a reply isn't paid again if it leaves out the payments, or comes from a new address"
    with scenarios {
  single = "Contract: A-1\nAmount: $2,000.00"
  stop = "Contract: A-1\nStop: $6,000.00\nEffective: 2027-05-01"
  with_two_years(() => {
    var result = run_export(
      mail("a1", "4 Jan 2027 09:00", from_january)
        + mail("a2", "5 Jan 2027 09:00", single)
        + replying_to(
          "a1",
          mail("a3", "6 Jan 2027 09:00", "Please stop this request:\n\n{six_thousand}"),
        )
        + mail("x1", "7 Jan 2027 09:00", stop)
    )
    expect answers(result) == [
      "NEW: contract A-1, received 2027-01-04 09:00:00",
      "NEW: contract A-1, received 2027-01-05 09:00:00",
      "NEW STOP: contract A-1, received 2027-01-07 09:00:00",
      quoted_request,
    ]

    moved = "ann@new.example"
    write_file("register", register_csv(two_years).replace("ann@example.com", moved))
    quote = "Did you get this?\n\nAm 05.01.2027 schrieb Ann:\n\n"
    result = run_export(
      replying_to("a2", mail("a4", "11 Jan 2027 09:00", "{quote}{single}", moved))
        + replying_to("a2", mail("a5", "12 Jan 2027 09:00", "Contract: A-1\nAmount: 200", moved))
        + mail("a6", "13 Jan 2027 09:00", "{six_thousand}\nFirst payment: 2027-06-01", moved)
        + replying_to("x1", mail("x2", "14 Jan 2027 09:00", "{quote}{stop}", moved))
    )
    expect answers(result) == [
      "NEW: contract A-1, received 2027-01-12 09:00:00",
      "NEW: contract A-1, received 2027-01-13 09:00:00",
      quoted_request,
      "It's a reply that repeats a stop which has been accepted. To stop more, the owner has to send a new message.",
    ]
    expect totals(result) == [
      "$200.00 requested: $200.00 free, $0.00 charged",
      "$6,000.00 requested: $4,000.00 free, $2,000.00 charged",
    ]
  })
}

test "a reply may stop the request that it follows, and a further one may name another day"
    with scenarios {
  form = "Contract: A-1001\nStop: 4000\nEffective: 2027"
  thread = "References: <s@example.com> <x@example.com>"
  with_series(() => {
    result = run_export(
      with_field(mail(each("x", "s"), "1 Feb 2027 09:00", "{form}-10-01"), thread)
        + with_field(mail("y", "2 Feb 2027 09:00", "{form}-07-01"), thread)
    )
    expect summary(result) == "2 new, 1 revised, 0 already reported, 0 refused"
    expect result.stdout.contains("Stopped: 2 payments from 2027-07-04 to 2027-10-04")
  })
}

test "the word free doesn't repeat a figure, and nor does another figure repeat it" with scenarios {
  (first, second) = each((three_thousand, all_free), (all_free, three_thousand))
  reply = replying_to("a", mail(each("a", "b"), "5 Jan 2027 09:00", second))
  with_tool(() => {
    _ = run_export(mail("a", "4 Jan 2027 09:00", first))
    expect summary(run_export(reply)) == "1 new, 0 revised, 0 already reported, 0 refused"
  })
}
