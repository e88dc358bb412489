// These tests run the real main on a simulated machine.
import tasks
import server/scenarios {
  CommandResult, check_all_or_nothing, check_concurrent, read_file, run_command, start_command,
  write_file,
}
import ./charging { Entry, Request }
import ./samples { bare_mail, mail, register_csv, replying_to, three_thousand, with_field }

const example_register: [u8] = embed "../example/register.csv"
const example_mailbox: [u8] = embed "../example/week.mbox"
const example_report: [u8] = embed "../example/report.txt"
const empty_ledger = `{"entries":[]}`

fn with_tool(scene: fn()) {
  files: List<(Str, [u8])> = [
    ("register", example_register),
    ("mail", example_mailbox),
    ("ledger", empty_ledger.bytes),
  ]
  scenarios.run(main, autostart: false, files: files, scene)
}

fn complaint(exit_code: u8, message: Str) -> CommandResult {
  CommandResult { exit_code, stderr: "withdrawals: {message}\n" }
}

test "the example in README.md" with scenarios {
  with_tool(() => {
    expect run_command("register mail --ledger new --first-run")
      == CommandResult { exit_code: 1, stdout: example_report.utf8_lossy() }
  })
}

test "an empty mailbox is a quiet week" with scenarios {
  with_tool(() => {
    expect run_export("")
      == CommandResult { stdout: "0 new, 0 revised, 0 already reported, 0 refused\n" }
  })
}

test "the desk's time zone decides the day of receipt" with scenarios {
  with_tool(() => {
    result = run_export(
      mail("a", "15 Mar 2027 02:00", "Contract: A-1001\nAmount: 5"),
      "TZ=EST5 register mail --ledger ledger",
    )
    expect result.stdout.contains("Year 3, 1 payment on 2027-03-14")
  })
}

test "input that can't be read stops the run" with scenarios {
  with_tool(() => {
    expect run_command("x mail --ledger ledger")
      == complaint(2, "can't read the register: \"x\": no such file or folder")
    expect run_command("register register --ledger ledger") == complaint(
      2,
      "can't read the mailbox: the file isn't an mbox, because it doesn't begin with a From line that ends in LF or CR LF",
    )
    write_file("register", register_csv([",ann@example.com,2024-03-15,3,1000,10,"]))
    expect run_command("register mail --ledger ledger")
      == complaint(2, "can't read the register: line 2: the contract number is blank")
  })
}

test "a report that nobody reads is a failure" with scenarios {
  with_tool(() => {
    process = start_command("register mail --ledger ledger")
    process.close_output()
    expect process.wait_for_exit(1m) == 3
    expect read_file("ledger") == empty_ledger
  })
}

const weekly = "register mail --ledger ledger"

fn summary(result: CommandResult) -> Text { result.stdout.lines().last() else "" }

test "allowance that was used in one week is gone in the next" with scenarios {
  with_tool(() => {
    _ = run_command(weekly)
    result = run_export(mail("next", "16 Mar 2027 09:00", "Contract: A-1001\nAmount: 1500"))
    expect result.exit_code == 0
    expect result.stdout.contains("$1,500.00 requested: $1,000.00 free, $500.00 charged")
    expect summary(result) == "1 new, 0 revised, 0 already reported, 0 refused"
  })
}

test "an export that's run again charges nothing, even after the owner's address changes"
    with scenarios {
  with_tool(() => {
    _ = run_command(weekly)
    saved = read_file("ledger")
    write_file("register", example_register.replace("ann@", each("ann@", "lee@")))
    result = run_command(weekly)
    expect result.stdout.starts_with("ALREADY REPORTED: contract A-1001, received 2027-01-04")
    expect summary(result) == "0 new, 0 revised, 2 already reported, 1 refused"
    expect read_file("ledger") == saved
  })
}

test "a message that was delivered twice is charged once, but a reused ID loses nothing"
    with scenarios {
  with_tool(() => {
    body = "Contract: A-1001\nAmount: 5"
    result = run_export(
      mail("a", "5 Jan 2027 00:01", body)
        + mail("a", "4 Jan 2027 23:59", body)
        + mail("a", "6 Jan 2027 09:00", "{body}0")
    )
    expect result.stdout.contains("It's a copy of message 2.")
    expect summary(result) == "2 new, 0 revised, 0 already reported, 1 refused"
  })
}

test "a message that's cut short in one export isn't charged again from another" with scenarios {
  with_tool(() => {
    whole = mail(
      "a",
      "4 Jan 2027 09:00",
      "Contract: A-1001\nAmount: 3000\nPayments: 2\nEvery: month",
    ).replace("Message-ID", each("Message-ID", "X-Other"))
    cut = whole.cut_text("Payments").0
    is_cut_first = each(true, false)
    expect summary(run_export(if is_cut_first { cut } else { whole }))
      == "1 new, 0 revised, 0 already reported, 0 refused"
    saved = read_file("ledger")
    result = run_export(if is_cut_first { whole } else { cut })
    expect result.stdout.contains("One of the two was cut short.")
    expect summary(result) == "0 new, 0 revised, 0 already reported, 1 refused"
    expect read_file("ledger") == saved
  })
}

test "an export that has a message both whole and cut short charges the whole one, once"
    with scenarios {
  with_tool(() => {
    form = "Contract: A-1001\nAmount: 3000\nPayments: 2\nEvery: month\nFirst payment: 2027-06-01"
    whole = mail("a", "4 Jan 2027 09:00", form)
    cut = whole.cut_text(each("Payments", "First")).0
    tied = mail("b", "4 Jan 2027 09:00", "Contract: A-1001\nAmount: 5")
    result = run_export(each(cut + tied + whole, whole + tied + cut))
    expect summary(result) == "2 new, 0 revised, 0 already reported, 1 refused"
    expect result.stdout.lines()[2].starts_with("  Year 4, 2 payments from 2027-06-01")
    expect result.stdout.contains("It's a copy of message")
  })
}

test "a message that differs from the one that was charged isn't shown as already reported"
    with scenarios {
  body = "Contract: A-1001\nAmount: 3000"
  (at, form, reason) = each(
    ("4 Jan 2027 09:00", "{body}\nFirst payment: 2027-06-01", "One of the two was cut short."),
    ("4 Feb 2027 09:00", "{body}", "Check whether it's a new request."),
    ("3 Jan 2027 09:00", "{body}", "Check whether it's a new request."),
  )
  with_tool(() => {
    _ = run_export(mail("a", "4 Jan 2027 09:00", body))
    saved = read_file("ledger")
    result = run_export(mail("a", at, form))
    expect summary(result) == "0 new, 0 revised, 0 already reported, 1 refused"
    expect result.stdout.contains(reason) and read_file("ledger") == saved
  })
}

test "a reused ID with the same amount and other payments is a new request" with scenarios {
  with_tool(() => {
    body = "Contract: A-1001\nAmount: 3000"
    _ = run_export(mail("a", "4 Jan 2027 09:00", body))
    result = run_export(mail("a", "11 Jan 2027 09:00", "{body}\nPayments: 2\nEvery: month"))
    expect summary(result) == "1 new, 0 revised, 0 already reported, 0 refused"
  })
}

test "a reply that quotes a request in another language isn't charged" with scenarios {
  with_tool(() => {
    form = "Contract: A-1001\nAmount: 3000"
    quote = "Paid yet?\n\nVon: Ann <ann@example.com>\nGesendet: Montag\nAn: Desk\n\n{form}"
    reply = replying_to("a", mail("b", "5 Jan 2027 09:00", quote))
    result = run_export(mail("a", "4 Jan 2027 09:00", form) + reply)
    expect summary(result) == "1 new, 0 revised, 0 already reported, 1 refused"
    expect result.stdout.contains("It's a reply that repeats a request which has been charged.")
  })
}

test "messages without an ID are told apart by when they were received" with scenarios {
  with_tool(() => {
    body = "Contract: A-1001\nAmount: 5"
    both = mail("a", "4 Jan 2027 09:00", body) + mail("a", "5 Jan 2027 09:00", body)
    result = run_export(both.replace("Message-ID: <a@example.com>\n", each("", "Message-ID: <>\n")))
    expect summary(result) == "2 new, 0 revised, 0 already reported, 0 refused"
    expect summary(run_command(weekly)) == "0 new, 0 revised, 2 already reported, 0 refused"
  })
}

// Each entry's first line up to the sender, or a refusal's reason.
fn answers(result: CommandResult) -> List<Text> {
  result.stdout.split_text("\n\n").list().filter_map(block => {
    [first, second, ..] = block.lines() else return none
    copy if first.starts_with("REFUSED") { second.trim() } else { first.cut_text(" from ").0 }
  })
}

test "an ID without <> counts as it does with them" with scenarios {
  with_tool(() => {
    result = run_export(
      bare_mail("a1", "4 Jan 2027 09:00")
        + bare_mail("a1", "4 Jan 2027 09:05")
        + mail("a1", "4 Jan 2027 09:10", three_thousand)
        + bare_mail("a2", "5 Jan 2027 09:00")
    )
    expect result.exit_code == 1
      and answers(result) == [
        "NEW: contract A-1001, received 2027-01-04 09:00:00",
        "NEW: contract A-1001, received 2027-01-05 09:00:00",
        "It's a copy of message 1.",
        "It's a copy of message 1.",
      ]
    expect result.stdout.contains("requested: $2,000.00 free, $1,000.00 charged")
  })
}

// What the version that didn't read such IDs saved for bare_mail("a1", "4 Jan 2027 09:00").
const old_ledger = `{"entries":[{"request":{"received_at":"2027-01-04T09:00:00.000Z",`
  + `"sender":"ann@example.com","contract":"A-1001","schedule":{"amount":3000.00,"count":1,`
  + `"interval":"month","starts_on":"2027-01-04"}},"parts":[{"share":{"year":3,`
  + `"first_on":"2027-01-04","last_on":"2027-01-04","count":1,"amount":3000.00},`
  + `"allowance":{"amount":5000.00,"taken_elsewhere":0.00},"left":5000.00,"free":3000.00,`
  + `"charged":0.00}]}]}`

test "a request that an old ledger has without its ID is already reported" with scenarios {
  with_tool(() => {
    write_file("ledger", old_ledger)
    result = run_export(bare_mail("a1", "4 Jan 2027 09:00") + bare_mail("a2", "5 Jan 2027 09:00"))
    expect result.exit_code == 0
      and answers(result) == [
        "ALREADY REPORTED: contract A-1001, received 2027-01-04 09:00:00",
        "NEW: contract A-1001, received 2027-01-05 09:00:00",
      ]
    expect result.stdout.contains("requested: $2,000.00 free, $1,000.00 charged")
  })
}

test "a possible copy of an old ledger's request waits until that one is exported" with scenarios {
  (later, answer) = each(
    (bare_mail("a1", "4 Jan 2027 09:05"), "A message with this ID and amount was charged"),
    (bare_mail("a2", "4 Jan 2027 09:05"), "NEW"),
  )
  with_tool(() => {
    write_file("ledger", old_ledger)
    result = run_export(later + later.replace("a1@example.com", "<a1@example.com>"))
    expect answers(result).count(reason => reason.starts_with("It may be a copy")) == 2
    expect run_export(bare_mail("a1", "4 Jan 2027 09:00")).exit_code == 0
    expect answers(run_export(later))[0].starts_with(answer)
  })
}

test "an old ledger's request is told from other mail" with scenarios {
  at = "4 Jan 2027 09:00"
  own = bare_mail("a1", at)
  dated = "{three_thousand}\nFirst payment: 2027-06-01"
  series = "{three_thousand}\nPayments: 2\nEvery: month"
  (file, counts) = each(
    (mail("a1", at, three_thousand), (0, 1, 0)),
    (mail("a2", "5 Jan 2027 09:00", three_thousand), (1, 0, 0)),
    (bare_mail("a2", "5 Jan 2027 09:00", series), (1, 0, 0)),
    (bare_mail("a2", at, dated) + own, (1, 1, 0)),
    (own + bare_mail("a2", at), (1, 1, 0)),
    (bare_mail("a1", at, series), (0, 0, 1)),
    (bare_mail("a1", at, dated), (0, 0, 1)),
    (
      own
        + with_field(mail("b", "5 Jan 2027 09:00", three_thousand), "In-Reply-To: a1@example.com"),
      (0, 1, 1),
    ),
  )
  with_tool(() => {
    write_file("ledger", old_ledger)
    expect summary(run_export(file))
      == "{counts.0} new, 0 revised, {counts.1} already reported, {counts.2} refused"
  })
}

test "a reply that repeats an old ledger's request isn't charged" with scenarios {
  field = each("In-Reply-To: <a1@example.com>", "References: a1@example.com")
  with_tool(() => {
    write_file("ledger", old_ledger)
    result = run_export(with_field(mail("b", "5 Jan 2027 09:00", three_thousand), field))
    expect summary(result) == "0 new, 0 revised, 0 already reported, 1 refused"
  })
}

test "a request that's known to have had no ID doesn't hold up one that has" with scenarios {
  with_tool(() => {
    _ = run_export(mail("a1", "4 Jan 2027 09:00", three_thousand).replace("Message-ID", "X-Other"))
    expect summary(run_export(bare_mail("a2", "5 Jan 2027 09:00")))
      == "1 new, 0 revised, 0 already reported, 0 refused"
  })
}

// One delivery of one of three messages that all ask for the same.
data Posting { message: UpToTwo, delivery: UpToTwo }
type UpToTwo = Int where 0 <= it <= 2

fn Posting.received(self) -> Text { "09:{@message}{@delivery}" }

fn export_of(postings: [Posting]) -> Text {
  postings
    .map(posting => bare_mail("{posting.message}", "4 Jan 2027 {posting.received()}"))
    .join("")
}

test "whatever an old ledger has, each message is paid, and none is paid again" (
  old_postings: [Posting?; 3],
  weeks: [[Posting?; 3]; 3],
) with scenarios {
  var all = List<Posting>()
  for at in 0..9 { all.push(Posting { message: at / 3, delivery: at % 3 }) }

  // The old version charged each delivery, and saved no ID.
  var paid = all.filter(posting => old_postings.has(posting))
  entry = Ledger.parse(old_ledger).entries[0]
  entries = paid.map(posting => {
    received_at = entry.request.received_at + 10m * posting.message + 1m * posting.delivery
    Entry { ..entry, request: Request { ..entry.request, received_at } }
  })

  with_tool(() => {
    write_file("register", register_csv(["A-1001,ann@example.com,2024-03-15,3,500000,10,"]))
    write_file("ledger", Ledger { entries }.encode())
    for postings in weeks.map(drawn => drawn.filter_map(posting => posting)) + [all] {
      printed = answers(run_export(export_of(postings)))
      for posting in all {
        ending = ": contract A-1001, received 2027-01-04 {posting.received()}:00"
        if paid.has(posting) {
          expect printed.has("ALREADY REPORTED{ending}") == postings.has(posting)
        }

        if printed.has("NEW{ending}") {
          expect not paid.any(earlier => earlier.message == posting.message)
          paid.push(posting)
        }
      }
    }

    expect all.all(posting => paid.any(earlier => earlier.message == posting.message))
  })
}

test "a lower value at the anniversary revises a series, once" with scenarios {
  with_tool(() => {
    _ = run_command(weekly)
    write_file("mail", "")
    write_file("register", concat([
      example_register,
      "A-1001,ann@example.com,2024-03-15,4,30000,10,\n",
    ]))
    expect run_command(weekly) == CommandResult {
      stdout: """
        REVISED: contract A-1001, received 2027-01-06 11:30:00 from ann@example.com
          $6,000.00 requested: $3,500.00 free, $2,500.00 charged
          Split by contract year. Unused allowance doesn't carry past an anniversary.
          Year 3, 2 payments from 2027-01-15 to 2027-02-15: $500.00 free, $1,500.00 charged
            Only $500.00 was left of the year's $5,000.00 allowance.
          Year 4, 4 payments from 2027-03-15 to 2027-06-15: $3,000.00 free, $1,000.00 charged
            Only $3,000.00 was left of the year's $3,000.00 allowance.
          Last reported for year 3: $500.00 free, $1,500.00 charged
          Last reported for year 4: $4,000.00 free, $0.00 charged

        0 new, 1 revised, 0 already reported, 0 refused

        """,
    }

    expect summary(run_command(weekly)) == "0 new, 0 revised, 0 already reported, 0 refused"
  })
}

test "a contract that leaves the register and comes back doesn't get its allowance again"
    with scenarios {
  with_tool(() => {
    _ = run_command(weekly)
    saved = read_file("ledger")
    write_file("register", register_csv([]))
    expect summary(run_command(weekly)) == "0 new, 0 revised, 2 already reported, 1 refused"
    expect read_file("ledger") == saved

    write_file("register", example_register)
    result = run_export(mail("next", "11 Jan 2027 09:00", "Contract: A-1001\nAmount: 5"))
    expect result.stdout.contains("$5.00 requested: $0.00 free, $5.00 charged")
    expect summary(result) == "1 new, 0 revised, 0 already reported, 0 refused"
  })
}

test "a refused message is reported with its reason, and uses no allowance" with scenarios {
  at = "4 Jan 2027 09:00"
  body = "Contract: A-1001\nAmount: 5000"
  good = mail("a", at, body)
  (message, reason) = each(
    (copy good.trim_end(), "The message is damaged or cut short."),
    ("From - \nFrom: ann@example.com\n\n{body}\n", "Nothing shows when the desk received it."),
    (mail("a", at, body, from: "Ann <>"), "It doesn't have exactly one sender."),
    (good.replace("Subject", "Content-Type: text/html\nSubject"), "It has no plain-text body."),
    (mail("a", at, "{body}\nPayments: 0"), "The Payments line must be a whole number above zero."),
    (good.replace("A-1001", "Z-9"), "Contract Z-9 isn't in the register."),
    (mail("a", "4 Jan 2020 09:00", body), "It was received before the contract was issued."),
    (
      mail("a", at, "{body}\nFirst payment: 2027-01-03"),
      "Its first payment is dated before the day it was received.",
    ),
    (mail("a", at, "{body}\nPayments: 9000\nEvery: year"), "Its payments run past the year 9999."),
    (
      mail("a", at, "Contract: A-1001\nAmount: 0.01\nPayments: 2\nEvery: year"),
      "Its payments would be less than a cent each.",
    ),
    (
      mail("a", "4 Jan 2025 09:00", body),
      "The register has no value for contract year 1 or an earlier one.",
    ),
  )
  with_tool(() => {
    result = run_export(message)
    expect result.exit_code == 1 and result.stdout.starts_with("REFUSED: message 1 from ")
    expect result.stdout.ends_with(
      "\n  {reason}\n\n0 new, 0 revised, 0 already reported, 1 refused\n"
    )
    expect read_file("ledger") == "{empty_ledger}\n"
  })
}

const too_far = "Its last payment is more than 50 years away."

test "a request's last payment may be 50 years after its day of receipt, but no later"
    with scenarios {
  with_tool(() => {
    result = run_export(
      mail("a1", "4 Jan 2027 09:00", "{three_thousand}\nFirst payment: 2077-01-04")
        + mail("a2", "4 Jan 2027 10:00", "{three_thousand}\nFirst payment: 2077-01-05")
        + mail(
          "a3",
          "4 Jan 2027 11:00",
          "Contract: A-1001\nAmount: $60,200.00\nPayments: 602\nEvery: month",
        )
        + mail("a4", "4 Jan 2027 12:00", "{three_thousand}\nFirst payment: 2207-03-01")
    )
    expect answers(result)
      == ["NEW: contract A-1001, received 2027-01-04 09:00:00", too_far, too_far, too_far]
    expect result.exit_code == 1
      and result.stdout.contains("Year 53, 1 payment on 2077-01-04: $3,000.00 free")
  })
}

test "a request that's already in the ledger stays accepted, however far away it is"
    with scenarios {
  with_tool(() => {
    write_file(
      "ledger",
      old_ledger
        .replace(`_on":"2027`, `_on":"2207`)
        .replace(`"year":3`, `"year":183`)
        .replace(`elsewhere":0.00`, `elsewhere":0.00,"estimated_from":3`),
    )
    result =
      run_export(bare_mail("a1", "4 Jan 2027 09:00", "{three_thousand}\nFirst payment: 2207-01-04"))
    expect answers(result) == ["ALREADY REPORTED: contract A-1001, received 2027-01-04 09:00:00"]
  })
}

const deleted = "It's marked as deleted. That doesn't cancel a request which has been charged."

test "mail that's flagged as deleted is refused, and an unflagged copy is charged" with scenarios {
  third = mail("a3", "6 Jan 2027 09:00", "Contract: A-1001\nAmount: $1,000.00")
  with_tool(() => {
    result = run_export(
      with_field(mail("a1", "4 Jan 2027 09:00", three_thousand), "X-Mozilla-Status: 0009")
        + with_field(
          mail("a2", "5 Jan 2027 09:00", "Contract: A-1001\nAmount: $4,000.00"),
          "X-Status: AD",
        )
        + with_field(third, "X-Mozilla-Status: 001b")
        + with_field(third, "X-Mozilla-Status: 0013\nX-Status: A")
    )
    expect result.exit_code == 1
      and result.stdout.contains("It fits in the $5,000.00 that was left")
    expect answers(result)
      == ["NEW: contract A-1001, received 2027-01-06 09:00:00", deleted, deleted, deleted]
  })
}

test "deleting a request that has been charged doesn't cancel it" with scenarios {
  message = mail("a", "4 Jan 2027 09:00", three_thousand)
  with_tool(() => {
    _ = run_export(message)
    saved = read_file("ledger")
    expect answers(run_export(with_field(message, "X-Status: D"))) == [deleted]
      and read_file("ledger") == saved
  })
}

test "a ledger is never started or replaced by mistake" with scenarios {
  with_tool(() => {
    expect run_command("register mail --ledger legder")
      == complaint(2, "there's no such ledger. To start a new one, add --first-run")
    expect run_command("{weekly} --first-run")
      == complaint(2, "the ledger already exists, so leave out --first-run")
    expect run_command("register mail --ledger register").exit_code == 2
    expect read_file("register") == example_register.utf8_lossy()
  })
}

test "a ledger that has been edited into nonsense stops the run" with scenarios {
  with_tool(() => {
    _ = run_command(weekly)
    first = Ledger.parse(read_file("ledger") else "").entries[0]
    var huge = copy first.parts[0]
    huge.free = 92233720368547758.07
    (entries, problem): (List<Entry>, Str) = each(
      ([first, first], "entry 2 repeats an earlier one"),
      ([Entry { ..first, parts: [huge, huge] }], "the amounts of entry 1 don't add up"),
    )
    write_file("ledger", Ledger { entries }.encode())

    // A contract that has left the register has its entries printed as they were saved.
    if each(false, true) { write_file("register", register_csv([])) }
    expect run_command(weekly) == complaint(2, "can't read the ledger: {problem}")
  })
}

test "a register that has lost a charged year stops the run" with scenarios {
  with_tool(() => {
    _ = run_command(weekly)
    write_file("register", register_csv(["A-1001,ann@example.com,2024-03-15,4,30000,10,"]))
    expect run_command(weekly) == complaint(
      2,
      "the ledger has a request for year 3 of contract A-1001, but the register has no value for it",
    )
  })
}

test "a charged year's row may be corrected, but not left to an estimate" with scenarios {
  year_2 = "A-1,ann@example.com,2024-03-15,2,90000.00,10,"
  with_tool(() => {
    write_file("register", register_csv([year_2, "A-1,ann@example.com,2024-03-15,3,20000.00,10,"]))
    var result = run_export(mail("a1", "4 Jan 2027 09:00", "Contract: A-1\nAmount: $3,000.00"))
    expect result.stdout.contains("requested: $2,000.00 free, $1,000.00 charged")
    saved = read_file("ledger")

    write_file("register", register_csv([year_2]))
    result = run_export(mail("a2", "11 Jan 2027 09:00", "Contract: A-1\nAmount: $100.00"))
    expect result == complaint(
      2,
      "the ledger has a request for year 3 of contract A-1, but the register has no value for it",
    )
    expect read_file("ledger") == saved

    write_file("register", register_csv([year_2, "A-1,ann@example.com,2024-03-15,3,25000.00,10,"]))
    expect run_command(weekly) == CommandResult {
      stdout: """
        REVISED: contract A-1, received 2027-01-04 09:00:00 from ann@example.com
          $3,000.00 requested: $2,500.00 free, $500.00 charged
          Year 3, 1 payment on 2027-01-04: $2,500.00 free, $500.00 charged
            Only $2,500.00 was left of the year's $2,500.00 allowance.
          Last reported for year 3: $2,000.00 free, $1,000.00 charged

        NEW: contract A-1, received 2027-01-11 09:00:00 from ann@example.com
          $100.00 requested: $0.00 free, $100.00 charged
          Year 3, 1 payment on 2027-01-11: $0.00 free, $100.00 charged
            Nothing was left of the year's $2,500.00 allowance.

        1 new, 1 revised, 0 already reported, 0 refused

        """,
    }
  })
}

test "whatever fails, the ledger is the old one or the new one" with scenarios {
  with_tool(() => {
    write_file("mail", mail("a", "4 Jan 2027 09:00", "Contract: A-1001\nAmount: 5"))
    check_all_or_nothing(weekly)
  })
}

test "two clerks at once can't both give away the same allowance" with scenarios {
  with_tool(() => {
    for name in ["a", "b"] {
      write_file(name, mail(name, "4 Jan 2027 09:00", "Contract: A-1001\nAmount: 4000"))
    }

    simulate(only: [:slow], () => {
      results = tasks.map(["a", "b"], name => run_command("register {name} --ledger ledger"))
      finished = results.filter(result => result.exit_code == 0)
      saved = Ledger.parse(read_file("ledger") else "")
      expect results.all(result => result.exit_code == 0 or result.stderr.contains("run again"))
      expect finished.size >= 1 and saved.entries.size == finished.size
      expect finished.count(result => result.stdout.contains("$4,000.00 free")) == 1
    })
  })
}

// After exit code 3, README.md has the clerk pay from the first report if a second run shows its
// requests as already reported.
test "two clerks with the same export aren't both told to pay" with scenarios {
  with_tool(() => {
    write_file("mail", mail("a", "4 Jan 2027 09:00", "Contract: A-1001\nAmount: 4000"))
    simulate(only: [:slow], () => {
      results = tasks.map([1, 2], _ => run_command(weekly))
      told_to_pay = results.filter(result => result.stdout.contains("NEW:"))
      expect told_to_pay.count(result => result.exit_code == 0) == 1
      for result in told_to_pay {
        if result.exit_code == 0 { continue }
        expect result.exit_code == 4 and result.stderr.contains("throw this report away")
      }
    })
  })
}

test "two runs at once act as if one ran after the other" with scenarios {
  with_tool(() => {
    write_file("other", mail("a", "5 Jan 2027 09:00", "Contract: A-1001\nAmount: 4000"))
    check_concurrent(weekly, "register other --ledger ledger", busy: ["run again"])
  })
}

const ann_row = "A-1,ann@example.com,2024-03-15,3,50000.00,10,"

test "a stop ends a series, passes on what it held, and is remembered" with scenarios {
  with_tool(() => {
    write_file("register", register_csv([ann_row]))
    var result = run_export(
      mail(
        "s1",
        "4 Jan 2027 09:00",
        "Contract: A-1\nAmount: $6,000.00\nPayments: 6\nEvery: month\nFirst payment: 2027-01-15",
      ) + mail("w1", "6 Jan 2027 11:30", "Contract: A-1\nAmount: $4,500.00")
    )
    expect result == CommandResult {
      stdout: """
        NEW: contract A-1, received 2027-01-04 09:00:00 from ann@example.com
          $6,000.00 requested: $6,000.00 free, $0.00 charged
          Split by contract year. Unused allowance doesn't carry past an anniversary.
          Year 3, 2 payments from 2027-01-15 to 2027-02-15: $2,000.00 free, $0.00 charged
            It fits in the $5,000.00 that was left of the year's $5,000.00 allowance.
          Year 4, 4 payments from 2027-03-15 to 2027-06-15: $4,000.00 free, $0.00 charged
            It fits in the $5,000.00 that was left of the year's $5,000.00 allowance. That's an estimate from year 3.

        NEW: contract A-1, received 2027-01-06 11:30:00 from ann@example.com
          $4,500.00 requested: $3,000.00 free, $1,500.00 charged
          Year 3, 1 payment on 2027-01-06: $3,000.00 free, $1,500.00 charged
            Only $3,000.00 was left of the year's $5,000.00 allowance.

        2 new, 0 revised, 0 already reported, 0 refused

        """,
    }

    result =
      run_export(mail("x1", "1 Feb 2027 10:00", "Contract: A-1\nStop: $6,000.00", subject: "Stop"))
    expect result == CommandResult {
      stdout: """
        REVISED: contract A-1, received 2027-01-04 09:00:00 from ann@example.com
          $6,000.00 requested: $1,000.00 free, $0.00 charged, $5,000.00 stopped
          Year 3, 1 payment on 2027-01-15: $1,000.00 free, $0.00 charged
            It fits in the $5,000.00 that was left of the year's $5,000.00 allowance.
          Stopped: 5 payments from 2027-02-15 to 2027-06-15
          Last reported for year 3: $2,000.00 free, $0.00 charged
          Last reported for year 4: $4,000.00 free, $0.00 charged

        REVISED: contract A-1, received 2027-01-06 11:30:00 from ann@example.com
          $4,500.00 requested: $4,000.00 free, $500.00 charged
          Year 3, 1 payment on 2027-01-06: $4,000.00 free, $500.00 charged
            Only $4,000.00 was left of the year's $5,000.00 allowance.
          Last reported for year 3: $3,000.00 free, $1,500.00 charged

        NEW STOP: contract A-1, received 2027-02-01 10:00:00 from ann@example.com
          It stops earlier requests for $6,000.00, effective 2027-02-01.

        1 new, 2 revised, 0 already reported, 0 refused

        """,
    }

    result = run_export(
      mail(
        "s1",
        "4 Jan 2027 09:00",
        "Contract: A-1\nAmount: $6,000.00\nPayments: 6\nEvery: month\nFirst payment: 2027-01-15",
      )
        + mail("x1", "1 Feb 2027 10:00", "Contract: A-1\nStop: $6,000.00", subject: "Stop")
        + mail("x2", "2 Feb 2027 10:00", "Contract: A-1\nStop: $6,000.00", subject: "Stop")
        + mail(
          "s2",
          "3 Feb 2027 09:00",
          "Contract: A-1\nAmount: $6,000.00\nPayments: 6\nEvery: month\nFirst payment: 2027-03-15",
        )
        + mail("x3", "4 Feb 2027 10:00", "Contract: A-1\nStop: $4,500.00", subject: "Stop")
    )
    expect result == CommandResult {
      exit_code: 1,
      stdout: """
        ALREADY REPORTED: contract A-1, received 2027-01-04 09:00:00 from ann@example.com
          $6,000.00 requested: $1,000.00 free, $0.00 charged, $5,000.00 stopped
          Year 3, 1 payment on 2027-01-15: $1,000.00 free, $0.00 charged
            It fits in the $5,000.00 that was left of the year's $5,000.00 allowance.
          Stopped: 5 payments from 2027-02-15 to 2027-06-15

        NEW: contract A-1, received 2027-02-03 09:00:00 from ann@example.com
          $6,000.00 requested: $5,000.00 free, $1,000.00 charged
          Year 4, 6 payments from 2027-03-15 to 2027-08-15: $5,000.00 free, $1,000.00 charged
            Only $5,000.00 was left of the year's $5,000.00 allowance. That's an estimate from year 3.

        ALREADY REPORTED STOP: contract A-1, received 2027-02-01 10:00:00 from ann@example.com
          It stops earlier requests for $6,000.00, effective 2027-02-01.

        REFUSED: message 3 from Ann <ann@example.com>, "Stop"
          There's no payment left for it to stop.

        REFUSED: message 5 from Ann <ann@example.com>, "Stop"
          There's no payment left for it to stop.

        1 new, 0 revised, 2 already reported, 2 refused

        """,
    }
  })
}

test "a stop cancels a request that hasn't been reported, even one that turns up later"
    with scenarios {
  with_tool(() => {
    write_file("register", register_csv([ann_row]))
    var result = run_export(
      mail("x1", "5 Jan 2027 08:00", "Contract: A-1\nStop: $60,000.00")
        + mail("w1", "4 Jan 2027 09:00", "Contract: A-1\nAmount: $60,000.00")
        + mail("w2", "5 Jan 2027 08:10", "Contract: A-1\nAmount: $6,000.00")
    )
    expect result == CommandResult {
      stdout: """
        NEW: contract A-1, received 2027-01-04 09:00:00 from ann@example.com
          $60,000.00 requested: $0.00 free, $0.00 charged, $60,000.00 stopped
          Stopped: 1 payment on 2027-01-04

        NEW: contract A-1, received 2027-01-05 08:10:00 from ann@example.com
          $6,000.00 requested: $5,000.00 free, $1,000.00 charged
          Year 3, 1 payment on 2027-01-05: $5,000.00 free, $1,000.00 charged
            Only $5,000.00 was left of the year's $5,000.00 allowance.

        NEW STOP: contract A-1, received 2027-01-05 08:00:00 from ann@example.com
          It stops earlier requests for $60,000.00, effective 2027-01-05.

        3 new, 0 revised, 0 already reported, 0 refused

        """,
    }

    result = run_export(
      mail("w0", "4 Jan 2027 08:55", "Contract: A-1\nAmount: $60,000.00")
        + mail("w3", "4 Jan 2027 08:00", "Contract: A-1\nAmount: $100.00")
    )
    expect result == CommandResult {
      stdout: """
        NEW: contract A-1, received 2027-01-04 08:00:00 from ann@example.com
          $100.00 requested: $100.00 free, $0.00 charged
          Year 3, 1 payment on 2027-01-04: $100.00 free, $0.00 charged
            It fits in the $5,000.00 that was left of the year's $5,000.00 allowance.

        NEW: contract A-1, received 2027-01-04 08:55:00 from ann@example.com
          $60,000.00 requested: $0.00 free, $0.00 charged, $60,000.00 stopped
          Stopped: 1 payment on 2027-01-04

        REVISED: contract A-1, received 2027-01-05 08:10:00 from ann@example.com
          $6,000.00 requested: $4,900.00 free, $1,100.00 charged
          Year 3, 1 payment on 2027-01-05: $4,900.00 free, $1,100.00 charged
            Only $4,900.00 was left of the year's $5,000.00 allowance.
          Last reported for year 3: $5,000.00 free, $1,000.00 charged

        2 new, 1 revised, 0 already reported, 0 refused

        """,
    }
  })
}

test "a stop may name a day, and a further one may stop more" with scenarios {
  with_tool(() => {
    write_file("register", register_csv([ann_row, "B-2,bob@example.com,2025-06-01,2,20000.00,10,"]))
    result = run_export(
      mail(
        "s1",
        "4 Jan 2027 09:00",
        "Contract: A-1\nAmount: $1,000.03\nPayments: 4\nEvery: month\nFirst payment: 2027-01-31",
      )
        + mail(
          "s2",
          "4 Jan 2027 10:00",
          "Contract: A-1\nAmount: $12,000.00\nPayments: 4\nEvery: quarter\nFirst payment: 2027-01-20",
        )
        + mail(
          "b1",
          "4 Jan 2027 11:00",
          "Contract: B-2\nAmount: $600.00\nPayments: 2\nEvery: half year",
          from: "bob@example.com",
        )
        + mail(
          "x1",
          "5 Jan 2027 09:00",
          "Please end these in April.\n\ncontract: a-1\nstop: ALL\neffective: 2027-04-30\n\nOn Monday, Ann wrote:\n> Contract: A-1\n> Amount: $12,000.00",
        )
        + mail("x2", "6 Jan 2027 09:00", "Contract: A-1\nStop: $12,000.00\nEffective: 2027-04-20")
    )
    expect result == CommandResult {
      stdout: """
        NEW: contract A-1, received 2027-01-04 09:00:00 from ann@example.com
          $1,000.03 requested: $750.03 free, $0.00 charged, $250.00 stopped
          Split by contract year. Unused allowance doesn't carry past an anniversary.
          Year 3, 2 payments from 2027-01-31 to 2027-02-28: $500.02 free, $0.00 charged
            It fits in the $5,000.00 that was left of the year's $5,000.00 allowance.
          Year 4, 1 payment on 2027-03-31: $250.01 free, $0.00 charged
            It fits in the $5,000.00 that was left of the year's $5,000.00 allowance. That's an estimate from year 3.
          Stopped: 1 payment on 2027-04-30

        NEW: contract A-1, received 2027-01-04 10:00:00 from ann@example.com
          $12,000.00 requested: $3,000.00 free, $0.00 charged, $9,000.00 stopped
          Year 3, 1 payment on 2027-01-20: $3,000.00 free, $0.00 charged
            It fits in the $4,499.98 that was left of the year's $5,000.00 allowance.
          Stopped: 3 payments from 2027-04-20 to 2027-10-20

        NEW: contract B-2, received 2027-01-04 11:00:00 from bob@example.com
          $600.00 requested: $600.00 free, $0.00 charged
          Split by contract year. Unused allowance doesn't carry past an anniversary.
          Year 2, 1 payment on 2027-01-04: $300.00 free, $0.00 charged
            It fits in the $2,000.00 that was left of the year's $2,000.00 allowance.
          Year 3, 1 payment on 2027-07-04: $300.00 free, $0.00 charged
            It fits in the $2,000.00 that was left of the year's $2,000.00 allowance. That's an estimate from year 2.

        NEW STOP: contract A-1, received 2027-01-05 09:00:00 from ann@example.com
          It stops all earlier requests, effective 2027-04-30.

        NEW STOP: contract A-1, received 2027-01-06 09:00:00 from ann@example.com
          It stops earlier requests for $12,000.00, effective 2027-04-20.

        5 new, 0 revised, 0 already reported, 0 refused

        """,
    }
  })
}

// What the version before stops saved for a series and a single withdrawal.
const ledger_before_stops = `{"entries":[{"request":{"message_id":"s1@example.com",`
  + `"received_at":"2027-01-04T09:00:00.000Z","sender":"ann@example.com","contract":"A-1",`
  + `"schedule":{"amount":8000.00,"count":4,"interval":"month","starts_on":"2027-01-10"}},`
  + `"parts":[{"share":{"year":3,"first_on":"2027-01-10","last_on":"2027-03-10","count":3,`
  + `"amount":6000.00},"allowance":{"amount":5000.00,"taken_elsewhere":0.00},"left":5000.00,`
  + `"free":5000.00,"charged":1000.00},{"share":{"year":4,"first_on":"2027-04-10",`
  + `"last_on":"2027-04-10","count":1,"amount":2000.00},"allowance":{"amount":5000.00,`
  + `"taken_elsewhere":0.00,"estimated_from":3},"left":5000.00,"free":2000.00,`
  + `"charged":0.00}]},{"request":{"message_id":"w1@example.com",`
  + `"received_at":"2027-01-05T09:00:00.000Z","sender":"ann@example.com","contract":"A-1",`
  + `"schedule":{"amount":1000.00,"count":1,"interval":"month","starts_on":"2027-02-09"}},`
  + `"parts":[{"share":{"year":3,"first_on":"2027-02-09","last_on":"2027-02-09","count":1,`
  + `"amount":1000.00},"allowance":{"amount":5000.00,"taken_elsewhere":0.00},"left":0.00,`
  + `"free":0.00,"charged":1000.00}]}]}`

test "a stop reaches an older ledger's requests, whichever address sent them" with scenarios {
  with_tool(() => {
    write_file("register", register_csv([ann_row.replace("ann@", "ann.lee@")]))
    write_file("ledger", ledger_before_stops)
    result = run_export(
      mail("x1", "10 Feb 2027 16:00", "Contract: A-1\nStop: all", from: "ann.lee@example.com")
    )
    expect result == CommandResult {
      stdout: """
        REVISED: contract A-1, received 2027-01-04 09:00:00 from ann@example.com
          $8,000.00 requested: $2,000.00 free, $0.00 charged, $6,000.00 stopped
          Year 3, 1 payment on 2027-01-10: $2,000.00 free, $0.00 charged
            It fits in the $5,000.00 that was left of the year's $5,000.00 allowance.
          Stopped: 3 payments from 2027-02-10 to 2027-04-10
          Last reported for year 3: $5,000.00 free, $1,000.00 charged
          Last reported for year 4: $2,000.00 free, $0.00 charged

        REVISED: contract A-1, received 2027-01-05 09:00:00 from ann@example.com
          $1,000.00 requested: $1,000.00 free, $0.00 charged
          Year 3, 1 payment on 2027-02-09: $1,000.00 free, $0.00 charged
            It fits in the $3,000.00 that was left of the year's $5,000.00 allowance.
          Last reported for year 3: $0.00 free, $1,000.00 charged

        NEW STOP: contract A-1, received 2027-02-10 16:00:00 from ann.lee@example.com
          It stops all earlier requests, effective 2027-02-10.

        1 new, 2 revised, 0 already reported, 0 refused

        """,
    }
  })
}

test "a stop that can't be carried out is refused, with the first reason that applies"
    with scenarios {
  with_tool(() => {
    write_file("register", register_csv([ann_row]))
    result = run_export(
      mail("s1", "4 Jan 2027 09:00", "Contract: A-1\nAmount: $1,200.00\nPayments: 3\nEvery: month")
        + mail(
          "x1",
          "5 Jan 2027 09:00",
          "Contract: A-1\nAmount: $1,200.00\nStop: all",
          subject: "Stop",
        )
        + mail("x2", "5 Jan 2027 10:00", "Contract: A-1\nStop: yes", subject: "Stop")
        + mail(
          "x3",
          "5 Jan 2027 11:00",
          "Contract: A-1\nStop: all\nEffective: soon",
          subject: "Stop",
        )
        + mail(
          "x4",
          "5 Jan 2027 12:00",
          "Contract: A-1\nStop: all",
          from: "eve@example.com",
          subject: "Stop",
        )
        + mail(
          "x5",
          "5 Jan 2027 13:00",
          "Contract: A-1\nStop: all\nEffective: 2027-01-04",
          subject: "Stop",
        )
        + mail("x6", "5 Jan 2027 14:00", "Contract: A-1\nStop: $400.00", subject: "Stop")
        + mail(
          "x7",
          "5 Jan 2027 15:00",
          "Contract: A-1\nStop: $1,200.00\nEffective: 2027-03-01",
          subject: "Stop",
        )
        + mail(
          "x7",
          "5 Jan 2027 15:00",
          "Contract: A-1\nStop: $1,200.00\nEffective: 2027-03-01",
          subject: "Stop",
        )
        + mail("w1", "6 Jan 2027 09:00", "Contract: A-1\nAmount: $100.00\nEffective: 2027-04-01")
    )
    expect result == CommandResult {
      exit_code: 1,
      stdout: """
        NEW: contract A-1, received 2027-01-04 09:00:00 from ann@example.com
          $1,200.00 requested: $800.00 free, $0.00 charged, $400.00 stopped
          Year 3, 2 payments from 2027-01-04 to 2027-02-04: $800.00 free, $0.00 charged
            It fits in the $5,000.00 that was left of the year's $5,000.00 allowance.
          Stopped: 1 payment on 2027-03-04

        NEW STOP: contract A-1, received 2027-01-05 15:00:00 from ann@example.com
          It stops earlier requests for $1,200.00, effective 2027-03-01.

        REFUSED: message 2 from Ann <ann@example.com>, "Stop"
          It mixes a stop with a request.

        REFUSED: message 3 from Ann <ann@example.com>, "Stop"
          The Stop line must be a request's amount, or all.

        REFUSED: message 4 from Ann <ann@example.com>, "Stop"
          The Effective line must be a date such as 2027-03-01.

        REFUSED: message 5 from eve@example.com, "Stop"
          The sender isn't the registered owner of contract A-1.

        REFUSED: message 6 from Ann <ann@example.com>, "Stop"
          Its Effective date is before the day it was received.

        REFUSED: message 7 from Ann <ann@example.com>, "Stop"
          There's no payment left for it to stop.

        REFUSED: message 9 from Ann <ann@example.com>, "Stop"
          It's a copy of message 8.

        REFUSED: message 10 from Ann <ann@example.com>, "Withdrawal"
          The form has no line called Effective.

        2 new, 0 revised, 0 already reported, 8 refused

        """,
    }
  })
}

const quarterly = "Contract: A-1001\nAmount: 4000\nPayments: 4\nEvery: quarter"
const stop_all = "Contract: A-1001\nStop: all"
const nothing_left = "There's no payment left for it to stop."

// A run has reported a series that pays on the 4th of January, April, July and October.
fn with_series(scene: fn()) {
  with_tool(() => {
    expect run_export(mail("s", "4 Jan 2027 09:00", quarterly)).exit_code == 0
    scene()
  })
}

fn run_export(file: Str, command: Str = weekly) -> CommandResult {
  write_file("mail", file)
  run_command(command)
}

test "a stop that's exported again is already reported, whatever the register now says"
    with scenarios {
  stop = mail("x", "1 Feb 2027 09:00", stop_all)
    .replace("<x@example.com>", each("<x@example.com>", "x@example.com", ""))
  with_series(() => {
    _ = run_export(stop)
    saved = read_file("ledger")
    write_file(
      "register",
      each(example_register.utf8_lossy().replace("ann@", "lee@"), register_csv([])),
    )
    expect answers(run_export(stop + stop)) == [
      "ALREADY REPORTED STOP: contract A-1001, received 2027-02-01 09:00:00",
      "It's a copy of message 1.",
    ]
    expect read_file("ledger") == saved
  })
}

test "a copy of a stop, or a reply that repeats it, doesn't reach a request that came after it"
    with scenarios {
  stop = mail("x", "1 Feb 2027 09:00", stop_all)
  later = mail("w", "1 Feb 2027 10:00", three_thousand)
  are_joined = each(false, true)
  (again, reason) = each(
    (
      bare_mail("x", "1 Feb 2027 11:00", stop_all),
      if are_joined { "It's a copy of message 3." } else { "Check whether it's a new stop." },
    ),
    (
      replying_to("x", mail("y", "1 Feb 2027 11:00", stop_all)),
      "To stop more, the owner has to send a new message.",
    ),
  )
  with_series(() => {
    if not are_joined { _ = run_export(stop) }
    result = run_export(again + later + if are_joined { stop } else { "" })
    expect result.stdout.contains("$3,000.00 requested: $3,000.00 free, $0.00 charged\n")
    expect result.exit_code == 1 and result.stdout.contains(reason)
  })
}

test "a reply may stop the request that it follows, and a further one may name another day"
    with scenarios {
  form = "Contract: A-1001\nStop: 4000\nEffective: 2027"
  thread = "References: <s@example.com> <x@example.com>"
  with_series(() => {
    result = run_export(
      with_field(mail(each("x", "s"), "1 Feb 2027 09:00", "{form}-10-01"), thread)
        + with_field(mail("y", "2 Feb 2027 09:00", "{form}-07-01"), thread)
    )
    expect summary(result) == "2 new, 1 revised, 0 already reported, 0 refused"
    expect result.stdout.contains("Stopped: 2 payments from 2027-07-04 to 2027-10-04")
  })
}

test "of a stop's whole and cut copies in one export, only the whole one can count" with scenarios {
  (date, counts) = each(("2027-10-01", "1 new, 1 revised"), ("2027-11-01", "0 new, 0 revised"))
  whole = mail("x", "1 Feb 2027 09:00", "{stop_all}\nEffective: {date}")
  cut = whole.cut_text("Effective").0
  (file, position) = each((cut + whole, 2), (whole + cut, 1))
  with_series(() => {
    result = run_export(file)
    expect summary(result).starts_with(counts) and not result.stdout.contains("3 payments")
    expect answers(result).has("It's a copy of message {position}.")
  })
}

test "of a stop's whole and cut copies in two exports, the first stands" with scenarios {
  whole = mail("x", "1 Feb 2027 09:00", "{stop_all}\nEffective: 2027-10-01")
  cut = copy whole.cut_text("Effective").0
  (first, second, answer) = each(
    (cut, whole, "It was accepted from an earlier export, with another effective day."),
    (whole, cut, "ALREADY REPORTED STOP"),
  )
  with_series(() => {
    _ = run_export(first)
    saved = read_file("ledger")
    expect answers(run_export(second))[0].starts_with(answer) and read_file("ledger") == saved
  })
}

test "a stop has to pass the checks that any mail does" with scenarios {
  good = mail("x", "1 Feb 2027 09:00", stop_all)
  (message, reason) = each(
    (with_field(good, "X-Status: D"), deleted),
    (copy good.trim_end(), "The message is damaged or cut short."),
    (good.replace("A-1001", "Z-9"), "Contract Z-9 isn't in the register."),
    (good.replace("2027", "2020"), "It was received before the contract was issued."),
    (mail("x", "4 Jan 2027 09:00", stop_all), nothing_left),
    (mail("x", "1 Feb 2027 09:00", "{stop_all}\nEffective: 9999-12-31"), nothing_left),
  )
  with_series(() => {
    saved = read_file("ledger")
    expect answers(run_export(message)) == [reason] and read_file("ledger") == saved
  })
}

test "a stop that replies to an old ledger's request isn't taken for a copy of it" with scenarios {
  stop = bare_mail("x", "4 Jan 2027 10:00", "Contract: A-1001\nStop: 3000")
  with_tool(() => {
    write_file("ledger", old_ledger)
    var result = run_export(with_field(stop, "In-Reply-To: a1@example.com"))
    expect summary(result) == "1 new, 1 revised, 0 already reported, 0 refused"
    result = run_export(bare_mail("a1", "4 Jan 2027 09:00") + stop)
    expect summary(result) == "0 new, 0 revised, 2 already reported, 0 refused"
    expect result.stdout.contains("$3,000.00 stopped")
  })
}

test "a stop and a request that are run at once act as if one ran after the other" with scenarios {
  with_series(() => {
    write_file("mail", mail("x", "1 Feb 2027 09:00", stop_all))
    write_file("other", mail("w", "5 Jan 2027 09:00", three_thousand))
    check_concurrent(weekly, "register other --ledger ledger", busy: ["run again"])
  })
}

const first_run = "register mail --ledger new --first-run"

test "the free amount is what's left, and is then an ordinary request for that figure"
    with scenarios {
  with_tool(() => {
    write_file("register", register_csv([
      "A-1,ann@example.com,2024-03-15,3,50000.00,10,250.50",
      "A-1,ann@example.com,2024-03-15,4,60000.00,10,",
    ]))
    var result = run_export(
      mail(
        "a1",
        "6 Jan 2027 10:00",
        "Contract: A-1\nAmount: $6,000.00\nPayments: 6\nEvery: month\nFirst payment: 2027-01-15",
      )
        + mail("a2", "7 Jan 2027 09:00", "Contract: A-1\nAmount: free")
        + mail("a3", "7 Jan 2027 11:00", "Contract: A-1\nAmount: FREE\nFirst payment: 2027-03-15")
        + mail("a4", "8 Jan 2027 09:00", "Contract: A-1\nAmount: $100.00"),
      first_run,
    )
    expect result == CommandResult {
      stdout: """
        NEW: contract A-1, received 2027-01-06 10:00:00 from ann@example.com
          $6,000.00 requested: $6,000.00 free, $0.00 charged
          Split by contract year. Unused allowance doesn't carry past an anniversary.
          Year 3, 2 payments from 2027-01-15 to 2027-02-15: $2,000.00 free, $0.00 charged
            It fits in the $4,749.50 that was left of the year's $5,000.00 allowance. $250.50 had been taken elsewhere.
          Year 4, 4 payments from 2027-03-15 to 2027-06-15: $4,000.00 free, $0.00 charged
            It fits in the $6,000.00 that was left of the year's $6,000.00 allowance.

        NEW: contract A-1, received 2027-01-07 09:00:00 from ann@example.com
          $2,749.50 requested: $2,749.50 free, $0.00 charged
          Year 3, 1 payment on 2027-01-07: $2,749.50 free, $0.00 charged
            It fits in the $2,749.50 that was left of the year's $5,000.00 allowance. $250.50 had been taken elsewhere.

        NEW: contract A-1, received 2027-01-07 11:00:00 from ann@example.com
          $2,000.00 requested: $2,000.00 free, $0.00 charged
          Year 4, 1 payment on 2027-03-15: $2,000.00 free, $0.00 charged
            It fits in the $2,000.00 that was left of the year's $6,000.00 allowance.

        NEW: contract A-1, received 2027-01-08 09:00:00 from ann@example.com
          $100.00 requested: $0.00 free, $100.00 charged
          Year 3, 1 payment on 2027-01-08: $0.00 free, $100.00 charged
            Nothing was left of the year's $5,000.00 allowance. $250.50 had been taken elsewhere.

        4 new, 0 revised, 0 already reported, 0 refused

        """,
    }

    write_file("register", register_csv([
      "A-1,ann@example.com,2024-03-15,3,48000.00,10,250.50",
      "A-1,ann@example.com,2024-03-15,4,65000.00,10,",
    ]))
    expect run_export("", "register mail --ledger new") == CommandResult {
      stdout: """
        REVISED: contract A-1, received 2027-01-07 09:00:00 from ann@example.com
          $2,749.50 requested: $2,549.50 free, $200.00 charged
          Year 3, 1 payment on 2027-01-07: $2,549.50 free, $200.00 charged
            Only $2,549.50 was left of the year's $4,800.00 allowance. $250.50 had been taken elsewhere.
          Last reported for year 3: $2,749.50 free, $0.00 charged

        0 new, 1 revised, 0 already reported, 0 refused

        """,
    }

    result = run_export(
      mail("a5", "1 Feb 2027 10:00", "Contract: A-1\nStop: $2,000.00"),
      "register mail --ledger new",
    )
    expect result == CommandResult {
      stdout: """
        REVISED: contract A-1, received 2027-01-07 11:00:00 from ann@example.com
          $2,000.00 requested: $0.00 free, $0.00 charged, $2,000.00 stopped
          Stopped: 1 payment on 2027-03-15
          Last reported for year 4: $2,000.00 free, $0.00 charged

        NEW STOP: contract A-1, received 2027-02-01 10:00:00 from ann@example.com
          It stops earlier requests for $2,000.00, effective 2027-02-01.

        1 new, 1 revised, 0 already reported, 0 refused

        """,
    }
  })
}

test "the free amount is worked out in receipt order, and only one request gets it" with scenarios {
  with_tool(() => {
    write_file("register", register_csv(["A-1,ann@example.com,2024-03-15,3,50000.00,10,"]))
    result = run_export(
      mail("b3", "8 Jan 2027 10:00", "Contract: A-1\nAmount: free", subject: "Again")
        + mail("b2", "7 Jan 2027 10:00", "Contract: A-1\nAmount: free")
        + mail("b1", "6 Jan 2027 10:00", "Contract: A-1\nAmount: $1,234.56"),
      first_run,
    )
    expect result == CommandResult {
      exit_code: 1,
      stdout: """
        NEW: contract A-1, received 2027-01-06 10:00:00 from ann@example.com
          $1,234.56 requested: $1,234.56 free, $0.00 charged
          Year 3, 1 payment on 2027-01-06: $1,234.56 free, $0.00 charged
            It fits in the $5,000.00 that was left of the year's $5,000.00 allowance.

        NEW: contract A-1, received 2027-01-07 10:00:00 from ann@example.com
          $3,765.44 requested: $3,765.44 free, $0.00 charged
          Year 3, 1 payment on 2027-01-07: $3,765.44 free, $0.00 charged
            It fits in the $3,765.44 that was left of the year's $5,000.00 allowance.

        REFUSED: message 1 from Ann <ann@example.com>, "Again"
          Nothing is left of the allowance for contract year 3.

        2 new, 0 revised, 0 already reported, 1 refused

        """,
    }
  })
}

test "a stopped payment leaves its allowance to a request for the free amount" with scenarios {
  with_tool(() => {
    write_file("register", register_csv(["A-1,ann@example.com,2024-03-15,3,50000.00,10,"]))
    result = run_export(
      mail("c1", "6 Jan 2027 10:00", "Contract: A-1\nAmount: $50,000.00")
        + mail("c2", "6 Jan 2027 11:00", "Contract: A-1\nStop: $50,000.00")
        + mail("c3", "6 Jan 2027 12:00", "Contract: A-1\nAmount: free"),
      first_run,
    )
    expect result == CommandResult {
      stdout: """
        NEW: contract A-1, received 2027-01-06 10:00:00 from ann@example.com
          $50,000.00 requested: $0.00 free, $0.00 charged, $50,000.00 stopped
          Stopped: 1 payment on 2027-01-06

        NEW: contract A-1, received 2027-01-06 12:00:00 from ann@example.com
          $5,000.00 requested: $5,000.00 free, $0.00 charged
          Year 3, 1 payment on 2027-01-06: $5,000.00 free, $0.00 charged
            It fits in the $5,000.00 that was left of the year's $5,000.00 allowance.

        NEW STOP: contract A-1, received 2027-01-06 11:00:00 from ann@example.com
          It stops earlier requests for $50,000.00, effective 2027-01-06.

        3 new, 0 revised, 0 already reported, 0 refused

        """,
    }
  })
}

test "a request for the free amount is refused with the first reason that applies" with scenarios {
  with_tool(() => {
    write_file("register", register_csv(["A-1,ann@example.com,2024-03-15,3,50000.00,10,5000.00"]))
    result = run_export(
      mail(
        "d1",
        "6 Jan 2027 10:00",
        "Contract: A-1\nAmount: free\nPayments: 6\nEvery: month",
        subject: "Series",
      )
        + mail(
          "d2",
          "6 Jan 2027 11:00",
          "Contract: A-1\nAmount: free\nFirst payment: 2027-03-15",
          subject: "Next year",
        )
        + mail("d3", "6 Jan 2027 12:00", "Contract: A-1\nAmount: free", subject: "This year")
        + mail(
          "d4",
          "6 Jan 2027 13:00",
          "Contract: A-1\nAmount: free\nFirst payment: 2027-01-05",
          subject: "Yesterday",
        ),
      first_run,
    )
    expect result == CommandResult {
      exit_code: 1,
      stdout: """
        REFUSED: message 1 from Ann <ann@example.com>, "Series"
          The free amount can only be taken as a single withdrawal.

        REFUSED: message 2 from Ann <ann@example.com>, "Next year"
          The free amount isn't known until the register has a row for contract year 4.

        REFUSED: message 3 from Ann <ann@example.com>, "This year"
          Nothing is left of the allowance for contract year 3.

        REFUSED: message 4 from Ann <ann@example.com>, "Yesterday"
          Its first payment is dated before the day it was received.

        0 new, 0 revised, 0 already reported, 4 refused

        """,
    }
  })
}

const all_free = "Contract: A-1001\nAmount: free"

test "a request for the free amount that's exported again keeps its figure" with scenarios {
  message = mail("f", "4 Jan 2027 09:00", all_free)
    .replace("<f@example.com>", each("<f@example.com>", "f@example.com", ""))
  with_tool(() => {
    _ = run_export(message)
    write_file("register", example_register.replace("50000.00", "60000.00"))
    result = run_export(message + message)
    expect answers(result) == [
      "ALREADY REPORTED: contract A-1001, received 2027-01-04 09:00:00",
      "It's a copy of message 1.",
    ]
    expect result.stdout.contains("$5,000.00 requested: $5,000.00 free, $0.00 charged")
  })
}

test "a copy of a request for the free amount, or a reply that repeats it, gets no more"
    with scenarios {
  first = mail("f", "4 Jan 2027 09:00", all_free)
  are_joined = each(false, true)

  // It comes after the anniversary, when there's a new allowance to take.
  later = "16 Mar 2027 09:00"
  reply = mail("r", later, all_free.replace("free", each("free", "$5,000.00")))
  (again, reason) = each(
    (
      mail("f", later, all_free),
      if are_joined { "It's a copy of message 2." } else { "Check whether it's a new request." },
    ),
    (replying_to("f", reply), "To ask again, the owner has to send a new message."),
  )
  with_tool(() => {
    write_file(
      "register",
      example_register + "A-1001,ann@example.com,2024-03-15,4,60000.00,10,\n".bytes,
    )
    if not are_joined { _ = run_export(first) }
    result = run_export(again + if are_joined { first } else { "" })
    expect summary(result)
      == "{if are_joined { 1 } else { 0 }} new, 0 revised, 0 already reported, 1 refused"
    expect result.stdout.contains(reason)
  })
}

test "the word free doesn't repeat a figure, and nor does another figure repeat it" with scenarios {
  (first, second) = each((three_thousand, all_free), (all_free, three_thousand))
  reply = replying_to("a", mail(each("a", "b"), "5 Jan 2027 09:00", second))
  with_tool(() => {
    _ = run_export(mail("a", "4 Jan 2027 09:00", first))
    expect summary(run_export(reply)) == "1 new, 0 revised, 0 already reported, 0 refused"
  })
}

test "a message that was refused the free amount has no copies" with scenarios {
  nothing = "Nothing is left of the allowance for contract year 3."
  refused = mail("f", "5 Jan 2027 09:00", all_free)
  reply = replying_to("f", mail("r", "6 Jan 2027 09:00", all_free))
  with_tool(() => {
    _ = run_export(mail("a", "4 Jan 2027 09:00", all_free))
    expect answers(run_export(refused + refused + reply)) == [nothing, nothing, nothing]
  })
}

test "a cut copy of a request for the free amount doesn't take another year's" with scenarios {
  whole = mail("f", "4 Jan 2027 09:00", "{all_free}\nFirst payment: 2027-04-01")
  cut = copy whole.cut_text("First").0
  with_tool(() => {
    write_file(
      "register",
      example_register + "A-1001,ann@example.com,2024-03-15,4,60000.00,10,\n".bytes,
    )
    result = run_export(cut + whole)
    expect result.stdout.contains("$6,000.00 requested")
      and answers(result)[1..] == ["It's a copy of message 2."]
    expect summary(run_export(cut)) == "0 new, 0 revised, 1 already reported, 0 refused"
  })
}

test "a stop that comes after a request for the free amount counts toward its figure"
    with scenarios {
  with_tool(() => {
    result = run_export(
      mail("w", "4 Jan 2027 09:00", three_thousand)
        + mail("f", "4 Jan 2027 10:00", all_free)
        + mail("x", "4 Jan 2027 11:00", "Contract: A-1001\nStop: 2000")
        + mail("y", "4 Jan 2027 12:00", "Contract: A-1001\nStop: 3000")
    )
    expect result.stdout.contains("$5,000.00 requested: $5,000.00 free, $0.00 charged\n")
    expect summary(result) == "3 new, 0 revised, 0 already reported, 1 refused"
    expect answers(result).last() == nothing_left
  })
}

test "a stop that reaches only the free amount still has its copy refused" with scenarios {
  with_tool(() => {
    result = run_export(
      mail("f", "4 Jan 2027 09:00", all_free)
        + mail("x", "4 Jan 2027 10:00", stop_all)
        + mail("w", "4 Jan 2027 11:00", three_thousand)
        + mail("x", "4 Jan 2027 12:00", stop_all)
        + mail("g", "4 Jan 2027 13:00", all_free)
    )
    expect result.stdout.lines().filter(line => line.contains("requested")) == [
      "  $5,000.00 requested: $0.00 free, $0.00 charged, $5,000.00 stopped",
      "  $3,000.00 requested: $3,000.00 free, $0.00 charged",
      "  $2,000.00 requested: $2,000.00 free, $0.00 charged",
    ]
    expect answers(result).last() == "It's a copy of message 2."
  })
}

// If it has a figure, the first stop is accepted and the reply refused, which leaves it nothing. If
// it has none, the reply stops the $5,000.00, which leaves it that.
test "a free amount that no figure fits is refused, and gets one from the next export"
    with scenarios {
  file = mail("w", "4 Jan 2027 09:00", "Contract: A-1001\nAmount: 5000")
    + mail("f", "4 Jan 2027 10:00", "{all_free}\nFirst payment: 2027-03-01")
    + mail("x", "4 Jan 2027 11:00", "{stop_all}\nEffective: 2027-02-01")
    + replying_to("x", mail("y", "4 Jan 2027 12:00", stop_all))
    + mail("b", "4 Jan 2027 13:00", "Contract: B-2002\nAmount: free", from: "bob@example.com")
  with_tool(() => {
    var result = run_export(file)
    expect result.stdout.contains("$1,500.00 requested: $1,500.00 free, $0.00 charged")
    expect answers(result)[3..] == [
      "The free amount and this export's stops depend on each other. Export it again.",
      nothing_left,
    ]
    result = run_export(file)
    expect result.stdout.starts_with("ALREADY REPORTED")
    expect answers(result)[1] == "NEW: contract A-1001, received 2027-01-04 10:00:00"
    expect summary(result) == "2 new, 0 revised, 3 already reported, 0 refused"
  })
}

test "two clerks at once can't both give out the free amount" with scenarios {
  with_tool(() => {
    write_file("mail", mail("f", "4 Jan 2027 09:00", all_free))
    write_file("other", mail("g", "4 Jan 2027 09:00", all_free))
    check_concurrent(weekly, "register other --ledger ledger", busy: ["run again"])
  })
}

test "a ledger without a request for the free amount is saved as it was before" with scenarios {
  with_tool(() => {
    write_file("register", register_csv([ann_row]))
    write_file("ledger", ledger_before_stops)
    expect run_export("").exit_code == 0 and read_file("ledger") == ledger_before_stops + "\n"
  })
}

const two_years = [ann_row, "A-1,ann@example.com,2024-03-15,4,60000.00,10,"]
const six_thousand = "Contract: A-1\nAmount: $6,000.00"
const monthly = "Contract: A-1\nAmount: $6,000.00\nPayments: 6\nEvery: month"
const from_january = "{monthly}\nFirst payment: 2027-01-15"
const quoted_request = "It's a reply that repeats a request which has been charged. To ask again, the owner has to send a new message."

fn with_two_years(scene: fn()) {
  with_tool(() => {
    write_file("register", register_csv(two_years))
    scene()
  })
}

// What each request in the report comes to.
fn totals(result: CommandResult) -> List<Text> {
  result.stdout.lines().filter(line => line.contains(" requested: ")).map(line => copy line.trim())
}

test "a reply isn't paid again if it leaves out the payments, or comes from a new address"
    with scenarios {
  single = "Contract: A-1\nAmount: $2,000.00"
  stop = "Contract: A-1\nStop: $6,000.00\nEffective: 2027-05-01"
  with_two_years(() => {
    var result = run_export(
      mail("a1", "4 Jan 2027 09:00", from_january)
        + mail("a2", "5 Jan 2027 09:00", single)
        + replying_to(
          "a1",
          mail("a3", "6 Jan 2027 09:00", "Please stop this request:\n\n{six_thousand}"),
        )
        + mail("x1", "7 Jan 2027 09:00", stop)
    )
    expect answers(result) == [
      "NEW: contract A-1, received 2027-01-04 09:00:00",
      "NEW: contract A-1, received 2027-01-05 09:00:00",
      "NEW STOP: contract A-1, received 2027-01-07 09:00:00",
      quoted_request,
    ]

    moved = "ann@new.example"
    write_file("register", register_csv(two_years).replace("ann@example.com", moved))
    quote = "Did you get this?\n\nAm 05.01.2027 schrieb Ann:\n\n"
    result = run_export(
      replying_to("a2", mail("a4", "11 Jan 2027 09:00", "{quote}{single}", moved))
        + replying_to("a2", mail("a5", "12 Jan 2027 09:00", "Contract: A-1\nAmount: 200", moved))
        + mail("a6", "13 Jan 2027 09:00", "{six_thousand}\nFirst payment: 2027-06-01", moved)
        + replying_to("x1", mail("x2", "14 Jan 2027 09:00", "{quote}{stop}", moved))
    )
    expect answers(result) == [
      "NEW: contract A-1, received 2027-01-12 09:00:00",
      "NEW: contract A-1, received 2027-01-13 09:00:00",
      quoted_request,
      "It's a reply that repeats a stop which has been accepted. To stop more, the owner has to send a new message.",
    ]
    expect totals(result) == [
      "$200.00 requested: $200.00 free, $0.00 charged",
      "$6,000.00 requested: $4,000.00 free, $2,000.00 charged",
    ]
  })
}

test "a line without its colon isn't passed over, whatever its value is" with scenarios {
  with_two_years(() => {
    result = run_export(
      mail("a1", "4 Jan 2027 09:00", "{from_january}\nPayments go to my bank.")
        + mail("x1", "5 Jan 2027 09:00", "Contract: A-1\nStop: all\nEffective May 1, 2027")
        + mail(
          "a2",
          "5 Jan 2027 10:00",
          "Contract: A-1\n\nAmount: $6,000.00\n\nFirst payment April 1, 2027",
        )
        + mail("a3", "5 Jan 2027 11:00", "{six_thousand}\nPayments six")
        + mail("a4", "5 Jan 2027 12:00", "Contract: A-1\nAmount: $500.00\nEvery month")
        + mail("a5", "5 Jan 2027 13:00", "{six_thousand}\nStop all")
        + mail(
          "a6",
          "6 Jan 2027 09:00",
          "Contract: A-1\nAmount: $700.00\nEverything else stays as it is.\n\nThanks, Ann\n\nEvery effort is made to keep this mail free of viruses.",
        )
    )
    expect answers(result) == [
      "NEW: contract A-1, received 2027-01-04 09:00:00",
      "NEW: contract A-1, received 2027-01-06 09:00:00",
      "The Effective line has no colon.",
      "The First payment line has no colon.",
      "The Payments line has no colon.",
      "The Every line has no colon.",
      "The Stop line has no colon.",
    ]
    expect totals(result) == [
      "$6,000.00 requested: $6,000.00 free, $0.00 charged",
      "$700.00 requested: $700.00 free, $0.00 charged",
    ]
  })
}

test "From and To lines don't hide the rest of a form" with scenarios {
  unknown = "The form has no line called From."
  quoted = "Contract: A-1\nAmount: $100.00"
  with_two_years(() => {
    result = run_export(
      mail("a1", "4 Jan 2027 09:00", "{monthly}\nFrom: 2027-04-01\nTo: 2027-09-01")
        + mail(
          "a2",
          "4 Jan 2027 10:00",
          from_january.replace("Payments", "From: my annuity\nTo: my checking account\nPayments"),
        )
        + mail(
          "a3",
          "5 Jan 2027 09:00",
          "Contract: A-1\nAmount: $500.00\n________________________________\nFrom: The Desk\nSent: Monday\nTo: Ann\nSubject: Your form\n\n{quoted}",
        )
        + mail(
          "a4",
          "5 Jan 2027 10:00",
          "Has this been paid?\n\nFrom: Ann\nTo: The Desk\n\n{quoted}",
        )
        + mail(
          "x1",
          "6 Jan 2027 09:00",
          "Contract: A-1\nStop: all\n\nFrom: 2027-05-01\nTo: 2027-06-30",
        )
    )
    expect answers(result) == [
      "NEW: contract A-1, received 2027-01-05 09:00:00",
      unknown,
      unknown,
      "It has no Contract or Amount line outside quoted mail.",
      unknown,
    ]
    expect totals(result) == ["$500.00 requested: $500.00 free, $0.00 charged"]
  })
}

test "a stop's cut copy is refused when the whole one's form is" with scenarios {
  whole = mail("x1", "1 Feb 2027 10:00", "Contract: A-1\nStop: all\nEffective: 5/1/2027")
  with_two_years(() => {
    result = run_export(
      mail("a1", "4 Jan 2027 09:00", from_january) + whole + whole.cut_text("Effective").0
    )
    expect answers(result) == [
      "NEW: contract A-1, received 2027-01-04 09:00:00",
      "The Effective line must be a date such as 2027-03-01.",
      "It's a copy of message 2.",
    ]
    expect totals(result) == ["$6,000.00 requested: $6,000.00 free, $0.00 charged"]
  })
}

test "a request's cut copy is refused when the whole one is" with scenarios {
  three = "Contract: A-1\nAmount: $3,000.00"
  whole = mail("a2", "5 Jan 2027 09:00", "{three}\nPayments: 6\nEvery: monthly")
  with_two_years(() => {
    result = run_export(
      mail("a1", "4 Jan 2027 09:00", six_thousand)
        + mail("a1", "4 Jan 2027 09:00", "{monthly}\nFirst payment: 2027-01-01")
        + whole
        + whole.cut_text("Payments").0
    )
    expect answers(result) == [
      "It's a copy of message 2.",
      "Its first payment is dated before the day it was received.",
      "The Every line must be month, quarter, half year or year.",
      "It's a copy of message 3.",
    ]
  })
}

test "a cut copy that's already in the ledger stands, beside its whole message" with scenarios {
  (form, more, label) = each(
    (three_thousand, "Payments: 2\nEvery: {each("month", "monthly")}", "ALREADY REPORTED"),
    (stop_all, "Effective: {each("2027-10-01", "10/1/2027")}", "ALREADY REPORTED STOP"),
  )
  cut = mail("x", "1 Feb 2027 09:00", form)
  whole = mail("x", "1 Feb 2027 09:00", "{form}\n{more}")
  with_series(() => {
    _ = run_export(cut)
    saved = read_file("ledger")
    result = run_export(each(cut + whole, whole + cut))
    expect answers(result)[0] == "{label}: contract A-1001, received 2027-02-01 09:00:00"
    expect summary(result) == "0 new, 0 revised, 1 already reported, 1 refused"
    expect read_file("ledger") == saved
  })
}

test "a message isn't a cut copy of one that's deleted, or of another delivery" with scenarios {
  at = "4 Jan 2027 09:00"
  form = "{three_thousand}\nPayments: 2\nEvery: monthly"
  fuller = each(
    with_field(mail("a", at, form), "X-Status: D"),
    mail("b", at, form),
    mail("a", "4 Jan 2027 09:01", form),
    mail("a", at, form, from: "eve@example.com"),
  )
  with_tool(() => {
    expect summary(run_export(fuller + mail("a", at, three_thousand)))
      == "1 new, 0 revised, 0 already reported, 1 refused"
  })
}

const joined = "Another message seems to start inside it. Export both again."

test "a message doesn't vanish into one that was cut in the middle of a line" with scenarios {
  first = mail("a1", "4 Jan 2027 09:00", "Contract: A-1\nAmount: $700.00\n\nThank you, Ann")
  rest = mail("a2", "5 Jan 2027 09:00", "Contract: A-1\nAmount: $900.00")
    + mail("a3", "6 Jan 2027 09:00", "Contract: A-1\nAmount: $4,000.00")
  with_two_years(() => {
    var result = run_export(first.cut_text(" you").0 + rest)
    expect result.exit_code == 1
      and answers(result) == ["NEW: contract A-1, received 2027-01-06 09:00:00", joined]
    result = run_export(first + rest)
    expect summary(result) == "2 new, 1 revised, 0 already reported, 0 refused"
    expect totals(result) == [
      "$700.00 requested: $700.00 free, $0.00 charged",
      "$900.00 requested: $900.00 free, $0.00 charged",
      "$4,000.00 requested: $3,400.00 free, $600.00 charged",
    ]
  })
}

test "messages that have run together count as fuller ones, each up to where it ends"
    with scenarios {
  whole = mail("a", "4 Jan 2027 09:00", "{three_thousand}\nPayments: 2\nEvery: month")
  other = mail("b", "5 Jan 2027 09:00", "Contract: A-1001\nAmount: 5")
  cut = copy whole.cut_text("Payments").0
  with_tool(() => {
    together = each(whole.cut_text("nth").0 + other, other.trim_end() + whole)
    expect answers(run_export(together + cut)) == [joined, "It's a copy of message 1."]
    expect answers(run_export(whole.cut_text("nth").0 + other + whole.trim_end() + other + whole))
      == ["NEW: contract A-1001, received 2027-01-04 09:00:00", joined, joined]
  })
}

// An earlier version passed over what follows `form`, and so saved just what `form` does.
test "mail that an earlier version misread is refused, and what was accepted stays" with scenarios {
  (form, more) = each(
    (three_thousand, "Payments six"),
    (three_thousand, "From: my annuity\nTo: my bank"),
    (three_thousand, "\nThanks\n\nFrom: my annuity\nTo: my bank\n\nPayments: 2\nEvery: month"),
    (three_thousand, "\nThank{mail("y", "2 Feb 2027 09:00", stop_all)}"),
    (stop_all, "Effective May 1, 2027"),
    (stop_all, "\nThanks\n\nFrom: May\nTo: June\n\nEffective: 2027-05-01"),
  )
  with_series(() => {
    _ = run_export(mail("x", "1 Feb 2027 09:00", form))
    saved = read_file("ledger")
    expect summary(run_export(mail("x", "1 Feb 2027 09:00", "{form}\n{more}")))
      == "0 new, 0 revised, 0 already reported, 1 refused"
    expect read_file("ledger") == saved
  })
}
