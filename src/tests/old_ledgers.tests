// Ledgers that earlier versions saved.
import server/scenarios { CommandResult, read_file, write_file }
import ../charging { Entry, Request }
import ../ledger { Ledger }
import ./desk { answers, run_export, summary, with_series, with_tool }
import ./samples {
  ann_row, bare_mail, mail, register_csv, replying_to, stop_all, three_thousand, with_field,
}

// What the version that didn't read such IDs saved for bare_mail("a1", "4 Jan 2027 09:00").
const old_ledger = `{"entries":[{"request":{"received_at":"2027-01-04T09:00:00.000Z",`
  + `"sender":"ann@example.com","contract":"A-1001","schedule":{"amount":3000.00,"count":1,`
  + `"interval":"month","starts_on":"2027-01-04"}},"parts":[{"share":{"year":3,`
  + `"first_on":"2027-01-04","last_on":"2027-01-04","count":1,"amount":3000.00},`
  + `"allowance":{"amount":5000.00,"taken_elsewhere":0.00},"left":5000.00,"free":3000.00,`
  + `"charged":0.00}]}]}`

// What the version before stops saved for a series and a single withdrawal.
const ledger_before_stops = `{"entries":[{"request":{"message_id":"s1@example.com",`
  + `"received_at":"2027-01-04T09:00:00.000Z","sender":"ann@example.com","contract":"A-1",`
  + `"schedule":{"amount":8000.00,"count":4,"interval":"month","starts_on":"2027-01-10"}},`
  + `"parts":[{"share":{"year":3,"first_on":"2027-01-10","last_on":"2027-03-10","count":3,`
  + `"amount":6000.00},"allowance":{"amount":5000.00,"taken_elsewhere":0.00},"left":5000.00,`
  + `"free":5000.00,"charged":1000.00},{"share":{"year":4,"first_on":"2027-04-10",`
  + `"last_on":"2027-04-10","count":1,"amount":2000.00},"allowance":{"amount":5000.00,`
  + `"taken_elsewhere":0.00,"estimated_from":3},"left":5000.00,"free":2000.00,`
  + `"charged":0.00}]},{"request":{"message_id":"w1@example.com",`
  + `"received_at":"2027-01-05T09:00:00.000Z","sender":"ann@example.com","contract":"A-1",`
  + `"schedule":{"amount":1000.00,"count":1,"interval":"month","starts_on":"2027-02-09"}},`
  + `"parts":[{"share":{"year":3,"first_on":"2027-02-09","last_on":"2027-02-09","count":1,`
  + `"amount":1000.00},"allowance":{"amount":5000.00,"taken_elsewhere":0.00},"left":0.00,`
  + `"free":0.00,"charged":1000.00}]}]}`

test "a request that an old ledger has without its ID is already reported" with scenarios {
  with_tool(() => {
    write_file("ledger", old_ledger)
    result = run_export(bare_mail("a1", "4 Jan 2027 09:00") + bare_mail("a2", "5 Jan 2027 09:00"))
    expect result.exit_code == 0
      and answers(result) == [
        "ALREADY REPORTED: contract A-1001, received 2027-01-04 09:00:00",
        "NEW: contract A-1001, received 2027-01-05 09:00:00",
      ]
    expect result.stdout.contains("requested: $2,000.00 free, $1,000.00 charged")
  })
}

test "a possible copy of an old ledger's request waits until that one is exported" with scenarios {
  (later, answer) = each(
    (bare_mail("a1", "4 Jan 2027 09:05"), "A message with this ID and amount was charged"),
    (bare_mail("a2", "4 Jan 2027 09:05"), "NEW"),
  )
  with_tool(() => {
    write_file("ledger", old_ledger)
    result = run_export(later + later.replace("a1@example.com", "<a1@example.com>"))
    expect answers(result).count(reason => reason.starts_with("It may be a copy")) == 2
    expect run_export(bare_mail("a1", "4 Jan 2027 09:00")).exit_code == 0
    expect answers(run_export(later))[0].starts_with(answer)
  })
}

test "an old ledger's request is told from other mail" with scenarios {
  at = "4 Jan 2027 09:00"
  own = bare_mail("a1", at)
  dated = "{three_thousand}\nFirst payment: 2027-06-01"
  series = "{three_thousand}\nPayments: 2\nEvery: month"
  (file, counts) = each(
    (mail("a1", at, three_thousand), (0, 1, 0)),
    (mail("a2", "5 Jan 2027 09:00", three_thousand), (1, 0, 0)),
    (bare_mail("a2", "5 Jan 2027 09:00", series), (1, 0, 0)),
    (bare_mail("a2", at, dated) + own, (1, 1, 0)),
    (own + bare_mail("a2", at), (1, 1, 0)),
    (bare_mail("a1", at, series), (0, 0, 1)),
    (bare_mail("a1", at, dated), (0, 0, 1)),
    (
      own
        + with_field(mail("b", "5 Jan 2027 09:00", three_thousand), "In-Reply-To: a1@example.com"),
      (0, 1, 1),
    ),
  )
  with_tool(() => {
    write_file("ledger", old_ledger)
    expect summary(run_export(file))
      == "{counts.0} new, 0 revised, {counts.1} already reported, {counts.2} refused"
  })
}

test "a reply that repeats an old ledger's request isn't charged" with scenarios {
  field = each("In-Reply-To: <a1@example.com>", "References: a1@example.com")
  with_tool(() => {
    write_file("ledger", old_ledger)
    result = run_export(with_field(mail("b", "5 Jan 2027 09:00", three_thousand), field))
    expect summary(result) == "0 new, 0 revised, 0 already reported, 1 refused"
  })
}

test "a stop that replies to an old ledger's request isn't taken for a copy of it" with scenarios {
  stop = bare_mail("x", "4 Jan 2027 10:00", "Contract: A-1001\nStop: 3000")
  with_tool(() => {
    write_file("ledger", old_ledger)
    var result = run_export(with_field(stop, "In-Reply-To: a1@example.com"))
    expect summary(result) == "1 new, 1 revised, 0 already reported, 0 refused"
    result = run_export(bare_mail("a1", "4 Jan 2027 09:00") + stop)
    expect summary(result) == "0 new, 0 revised, 2 already reported, 0 refused"
    expect result.stdout.contains("$3,000.00 stopped")
  })
}

test "a request that's known to have had no ID doesn't hold up one that has" with scenarios {
  with_tool(() => {
    _ = run_export(mail("a1", "4 Jan 2027 09:00", three_thousand).replace("Message-ID", "X-Other"))
    expect summary(run_export(bare_mail("a2", "5 Jan 2027 09:00")))
      == "1 new, 0 revised, 0 already reported, 0 refused"
  })
}

// One delivery of one of three messages that all ask for the same.
data Posting { message: UpToTwo, delivery: UpToTwo }

type UpToTwo = Int where 0 <= it <= 2

fn Posting.received(self) -> Text { "09:{@message}{@delivery}" }

fn export_of(postings: [Posting]) -> Text {
  postings
    .map(posting => bare_mail("{posting.message}", "4 Jan 2027 {posting.received()}"))
    .join("")
}

test "whatever an old ledger has, each message is paid, and none is paid again" (
  old_postings: [Posting?; 3],
  weeks: [[Posting?; 3]; 3],
) with scenarios {
  var all = List<Posting>()
  for at in 0..9 { all.push(Posting { message: at / 3, delivery: at % 3 }) }

  // The old version charged each delivery, and saved no ID.
  var paid = all.filter(posting => old_postings.has(posting))
  entry = Ledger.parse(old_ledger).entries[0]
  entries = paid.map(posting => {
    received_at = entry.request.received_at + 10m * posting.message + 1m * posting.delivery
    Entry { ..entry, request: Request { ..entry.request, received_at } }
  })

  with_tool(() => {
    write_file("register", register_csv(["A-1001,ann@example.com,2024-03-15,3,500000,10,"]))
    write_file("ledger", Ledger { entries }.encode())
    for postings in weeks.map(drawn => drawn.filter_map(posting => posting)) + [all] {
      printed = answers(run_export(export_of(postings)))
      for posting in all {
        ending = ": contract A-1001, received 2027-01-04 {posting.received()}:00"
        if paid.has(posting) {
          expect printed.has("ALREADY REPORTED{ending}") == postings.has(posting)
        }

        if printed.has("NEW{ending}") {
          expect not paid.any(earlier => earlier.message == posting.message)
          paid.push(posting)
        }
      }
    }

    expect all.all(posting => paid.any(earlier => earlier.message == posting.message))
  })
}

test "a request that's already in the ledger stays accepted, however far away it is"
    with scenarios {
  with_tool(() => {
    write_file(
      "ledger",
      old_ledger
        .replace(`_on":"2027`, `_on":"2207`)
        .replace(`"year":3`, `"year":183`)
        .replace(`elsewhere":0.00`, `elsewhere":0.00,"estimated_from":3`),
    )
    result =
      run_export(bare_mail("a1", "4 Jan 2027 09:00", "{three_thousand}\nFirst payment: 2207-01-04"))
    expect answers(result) == ["ALREADY REPORTED: contract A-1001, received 2027-01-04 09:00:00"]
  })
}

test "a stop reaches an older ledger's requests, whichever address sent them" with scenarios {
  with_tool(() => {
    write_file("register", register_csv([ann_row.replace("ann@", "ann.lee@")]))
    write_file("ledger", ledger_before_stops)
    result = run_export(
      mail("x1", "10 Feb 2027 16:00", "Contract: A-1\nStop: all", from: "ann.lee@example.com")
    )
    expect result == CommandResult {
      stdout: """
        REVISED: contract A-1, received 2027-01-04 09:00:00 from ann@example.com
          $8,000.00 requested: $2,000.00 free, $0.00 charged, $6,000.00 stopped
          Year 3, 1 payment on 2027-01-10: $2,000.00 free, $0.00 charged
            It fits in the $5,000.00 that was left of the year's $5,000.00 allowance.
          Stopped: 3 payments from 2027-02-10 to 2027-04-10
          Last reported for year 3: $5,000.00 free, $1,000.00 charged
          Last reported for year 4: $2,000.00 free, $0.00 charged

        REVISED: contract A-1, received 2027-01-05 09:00:00 from ann@example.com
          $1,000.00 requested: $1,000.00 free, $0.00 charged
          Year 3, 1 payment on 2027-02-09: $1,000.00 free, $0.00 charged
            It fits in the $3,000.00 that was left of the year's $5,000.00 allowance.
          Last reported for year 3: $0.00 free, $1,000.00 charged

        NEW STOP: contract A-1, received 2027-02-10 16:00:00 from ann.lee@example.com
          It stops all earlier requests, effective 2027-02-10.

        1 new, 2 revised, 0 already reported, 0 refused

        """,
    }
  })
}

test "a ledger without a request for the free amount is saved as it was before" with scenarios {
  with_tool(() => {
    write_file("register", register_csv([ann_row]))
    write_file("ledger", ledger_before_stops)
    expect run_export("").exit_code == 0 and read_file("ledger") == ledger_before_stops + "\n"
  })
}

// An earlier version passed over what follows `form`, and so saved just what `form` does.
test "mail that an earlier version misread is refused, and what was accepted stays" with scenarios {
  (form, more) = each(
    (three_thousand, "Payments six"),
    (three_thousand, "From: my annuity\nTo: my bank"),
    (three_thousand, "\nThanks\n\nFrom: my annuity\nTo: my bank\n\nPayments: 2\nEvery: month"),
    (three_thousand, "\nThank{mail("y", "2 Feb 2027 09:00", stop_all)}"),
    (stop_all, "Effective May 1, 2027"),
    (stop_all, "\nThanks\n\nFrom: May\nTo: June\n\nEffective: 2027-05-01"),
  )
  with_series(() => {
    _ = run_export(mail("x", "1 Feb 2027 09:00", form))
    saved = read_file("ledger")
    expect summary(run_export(mail("x", "1 Feb 2027 09:00", "{form}\n{more}")))
      == "0 new, 0 revised, 0 already reported, 1 refused"
    expect read_file("ledger") == saved
  })
}

test "an old ledger's request holds up a bare ID and a reply, but not a new message"
    with scenarios {
  with_tool(() => {
    write_file("ledger", old_ledger)
    result = run_export(
      bare_mail("d1", "4 Jan 2027 09:05")
        + replying_to("d1", mail("d2", "5 Jan 2027 09:00", three_thousand))
        + mail("d3", "6 Jan 2027 09:00", three_thousand)
    )
    expect result == CommandResult {
      exit_code: 1,
      stdout: """
        NEW: contract A-1001, received 2027-01-06 09:00:00 from ann@example.com
          $3,000.00 requested: $2,000.00 free, $1,000.00 charged
          Year 3, 1 payment on 2027-01-06: $2,000.00 free, $1,000.00 charged
            Only $2,000.00 was left of the year's $5,000.00 allowance.

        REFUSED: message 1 from Ann <ann@example.com>, "Withdrawal"
          It may be a copy of a request that was charged without its ID. To find out, export that request's message along with it.

        REFUSED: message 2 from Ann <ann@example.com>, "Withdrawal"
          It may be a copy of a request that was charged without its ID. To find out, export that request's message along with it.

        1 new, 0 revised, 0 already reported, 2 refused

        """,
    }
  })
}
