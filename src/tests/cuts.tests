// Exports that are cut short: cut copies, and messages that have run together.
import codec
import server/scenarios { read_file, write_file }
import ../ledger { Ledger }
import ../refusal { Refusal }
import ./desk {
  answers, example_register, joined, run_export, summary, totals, with_series, with_tool,
  with_two_years,
}
import ./drawn { DrawnRequest, amounts_charged, second_week }
import ./samples {
  all_free, day, from_january, mail, monthly, six_thousand, stop_all, three_thousand, with_field,
}

test "an export that has a message both whole and cut short charges the whole one, once"
    with scenarios {
  with_tool(() => {
    form = "Contract: A-1001\nAmount: 3000\nPayments: 2\nEvery: month\nFirst payment: 2027-06-01"
    whole = mail("a", "4 Jan 2027 09:00", form)
    cut = whole.cut_text(each("Payments", "First")).0
    tied = mail("b", "4 Jan 2027 09:00", "Contract: A-1001\nAmount: 5")
    result = run_export(each(cut + tied + whole, whole + tied + cut))
    expect summary(result) == "2 new, 0 revised, 0 already reported, 1 refused"
    expect result.stdout.lines()[2].starts_with("  Year 4, 2 payments from 2027-06-01")
    expect result.stdout.contains("It's a copy of message")
  })
}

test "of a stop's whole and cut copies in one export, only the whole one can count" with scenarios {
  (date, counts) = each(("2027-10-01", "1 new, 1 revised"), ("2027-11-01", "0 new, 0 revised"))
  whole = mail("x", "1 Feb 2027 09:00", "{stop_all}\nEffective: {date}")
  cut = whole.cut_text("Effective").0
  (file, position) = each((cut + whole, 2), (whole + cut, 1))
  with_series(() => {
    result = run_export(file)
    expect summary(result).starts_with(counts) and not result.stdout.contains("3 payments")
    expect answers(result).has("It's a copy of message {position}.")
  })
}

test "a cut copy of a request for the free amount doesn't take another year's" with scenarios {
  whole = mail("f", "4 Jan 2027 09:00", "{all_free}\nFirst payment: 2027-04-01")
  cut = copy whole.cut_text("First").0
  with_tool(() => {
    write_file(
      "register",
      example_register + "A-1001,ann@example.com,2024-03-15,4,60000.00,10,\n".bytes,
    )
    result = run_export(cut + whole)
    expect result.stdout.contains("$6,000.00 requested")
      and answers(result)[1..] == ["It's a copy of message 2."]
    expect summary(run_export(cut)) == "0 new, 0 revised, 1 already reported, 0 refused"
  })
}

test "a request's cut copy is refused when the whole one is" with scenarios {
  three = "Contract: A-1\nAmount: $3,000.00"
  whole = mail("a2", "5 Jan 2027 09:00", "{three}\nPayments: 6\nEvery: monthly")
  with_two_years(() => {
    result = run_export(
      mail("a1", "4 Jan 2027 09:00", six_thousand)
        + mail("a1", "4 Jan 2027 09:00", "{monthly}\nFirst payment: 2027-01-01")
        + whole
        + whole.cut_text("Payments").0
    )
    expect answers(result) == [
      "It's a copy of message 2.",
      "Its first payment is dated before the day it was received.",
      "The Every line must be month, quarter, half year or year.",
      "It's a copy of message 3.",
    ]
  })
}

test "a stop's cut copy is refused when the whole one's form is" with scenarios {
  whole = mail("x1", "1 Feb 2027 10:00", "Contract: A-1\nStop: all\nEffective: 5/1/2027")
  with_two_years(() => {
    result = run_export(
      mail("a1", "4 Jan 2027 09:00", from_january) + whole + whole.cut_text("Effective").0
    )
    expect answers(result) == [
      "NEW: contract A-1, received 2027-01-04 09:00:00",
      "The Effective line must be a date such as 2027-03-01.",
      "It's a copy of message 2.",
    ]
    expect totals(result) == ["$6,000.00 requested: $6,000.00 free, $0.00 charged"]
  })
}

test "a message isn't a cut copy of one that's deleted, or of another delivery" with scenarios {
  at = "4 Jan 2027 09:00"
  form = "{three_thousand}\nPayments: 2\nEvery: monthly"
  fuller = each(
    with_field(mail("a", at, form), "X-Status: D"),
    mail("b", at, form),
    mail("a", "4 Jan 2027 09:01", form),
    mail("a", at, form, from: "eve@example.com"),
  )
  with_tool(() => {
    expect summary(run_export(fuller + mail("a", at, three_thousand)))
      == "1 new, 0 revised, 0 already reported, 1 refused"
  })
}

test "a message that's cut short in one export isn't charged again from another" with scenarios {
  with_tool(() => {
    whole = mail(
      "a",
      "4 Jan 2027 09:00",
      "Contract: A-1001\nAmount: 3000\nPayments: 2\nEvery: month",
    ).replace("Message-ID", each("Message-ID", "X-Other"))
    cut = whole.cut_text("Payments").0
    is_cut_first = each(true, false)
    expect summary(run_export(if is_cut_first { cut } else { whole }))
      == "1 new, 0 revised, 0 already reported, 0 refused"
    saved = read_file("ledger")
    result = run_export(if is_cut_first { whole } else { cut })
    expect result.stdout.contains("One of the two was cut short.")
    expect summary(result) == "0 new, 0 revised, 0 already reported, 1 refused"
    expect read_file("ledger") == saved
  })
}

test "of a stop's whole and cut copies in two exports, the first stands" with scenarios {
  whole = mail("x", "1 Feb 2027 09:00", "{stop_all}\nEffective: 2027-10-01")
  cut = copy whole.cut_text("Effective").0
  (first, second, answer) = each(
    (cut, whole, "It was accepted from an earlier export, with another effective day."),
    (whole, cut, "ALREADY REPORTED STOP"),
  )
  with_series(() => {
    _ = run_export(first)
    saved = read_file("ledger")
    expect answers(run_export(second))[0].starts_with(answer) and read_file("ledger") == saved
  })
}

test "a cut copy that's already in the ledger stands, beside its whole message" with scenarios {
  (form, more, label) = each(
    (three_thousand, "Payments: 2\nEvery: {each("month", "monthly")}", "ALREADY REPORTED"),
    (stop_all, "Effective: {each("2027-10-01", "10/1/2027")}", "ALREADY REPORTED STOP"),
  )
  cut = mail("x", "1 Feb 2027 09:00", form)
  whole = mail("x", "1 Feb 2027 09:00", "{form}\n{more}")
  with_series(() => {
    _ = run_export(cut)
    saved = read_file("ledger")
    result = run_export(each(cut + whole, whole + cut))
    expect answers(result)[0] == "{label}: contract A-1001, received 2027-02-01 09:00:00"
    expect summary(result) == "0 new, 0 revised, 1 already reported, 1 refused"
    expect read_file("ledger") == saved
  })
}

test "a message doesn't vanish into one that was cut in the middle of a line" with scenarios {
  first = mail("a1", "4 Jan 2027 09:00", "Contract: A-1\nAmount: $700.00\n\nThank you, Ann")
  rest = mail("a2", "5 Jan 2027 09:00", "Contract: A-1\nAmount: $900.00")
    + mail("a3", "6 Jan 2027 09:00", "Contract: A-1\nAmount: $4,000.00")
  with_two_years(() => {
    var result = run_export(first.cut_text(" you").0 + rest)
    expect result.exit_code == 1
      and answers(result) == ["NEW: contract A-1, received 2027-01-06 09:00:00", joined]
    result = run_export(first + rest)
    expect summary(result) == "2 new, 1 revised, 0 already reported, 0 refused"
    expect totals(result) == [
      "$700.00 requested: $700.00 free, $0.00 charged",
      "$900.00 requested: $900.00 free, $0.00 charged",
      "$4,000.00 requested: $3,400.00 free, $600.00 charged",
    ]
  })
}

test "messages that have run together count as fuller ones, each up to where it ends"
    with scenarios {
  whole = mail("a", "4 Jan 2027 09:00", "{three_thousand}\nPayments: 2\nEvery: month")
  other = mail("b", "5 Jan 2027 09:00", "Contract: A-1001\nAmount: 5")
  cut = copy whole.cut_text("Payments").0
  with_tool(() => {
    together = each(whole.cut_text("nth").0 + other, other.trim_end() + whole)
    expect answers(run_export(together + cut)) == [joined, "It's a copy of message 1."]
    expect answers(run_export(whole.cut_text("nth").0 + other + whole.trim_end() + other + whole))
      == ["NEW: contract A-1001, received 2027-01-04 09:00:00", joined, joined]
  })
}

type Encoding = plain | base64 | quoted_printable
type LineWidth = Int where 1 <= it <= 12
type Exports = cut_then_whole | whole_then_cut | joined

// Short lines put a break at every kind of place in the form.
fn encoded_mail(text: Str, encoding: Encoding, width: LineWidth) -> Text {
  (name, body) = match encoding {
    :plain => ("7bit", copy text)
    :base64 => ("base64", broken(codec.base64(text), 4 * width, "\n"))
    :quoted_printable =>
      ("quoted-printable", text.lines().map(line => broken(line, width, "=\n")).join("\n"))
  }

  with_field(mail("a", "4 Jan 2027 09:00", body), "Content-Transfer-Encoding: {name}")
}

fn broken(line: Str, width: Int, separator: Str) -> Text {
  line.bytes.chunks(width).map(piece => piece.utf8_lossy()).join(separator)
}

test "wherever an export cuts a message, it's charged once and for its whole amount" (
  request: DrawnRequest,
  encoding: Encoding,
  width: LineWidth,
  exports: Exports,
  has_crlf: Bool,
) {
  whole = encoded_mail(request.form(), encoding, width)
    .replace("\n", if has_crlf { "\r\n" } else { "\n" })
  for size in whole.cut_text("Received").0.size..whole.size {
    cut = whole.first_bytes(size)

    // After half a line, what follows isn't a separator, so the file isn't two exports any more.
    if exports is :joined and not cut.ends_with("\n") { continue }
    files: List<Text> = match exports {
      :cut_then_whole => [cut, whole]
      :whole_then_cut => [whole, cut]
      :joined => [cut + whole]
    }

    expect amounts_charged(files) == [request.cents]
  }
}

table Line      | text: Str {
  series        | "Payments: 2\nEvery: month"
  bad_series    | "Payments: 2\nEvery: monthly"
  dated         | "First payment: 2027-06-01"
  backdated     | "First payment: 2026-06-01"
  effective     | "Effective: 2027-06-01"
  bad_effective | "Effective: 6/1/2027"
  unknown       | "Phone: 555 0100"
  closing       | "\nMerci, Ren\u{e9}e"
}

// The ledger after one export, and the refusals by position. The export starts with a request for
// a stop to reach.
fn after_export(file: Str) -> (Ledger, Map<Int, Refusal>) {
  first = mail("s", "3 Jan 2027 09:00", "Contract: A-1\nAmount: 9\nFirst payment: 2027-09-01")
  week = second_week("", first + file, "ann@example.com")
  (week.ledger, Map.of(week.refused, message => (message.heading.position, message.refusal)))
}

test "whatever becomes of a message, a cut copy in its export changes nothing" (
  more_lines: [Line?; 3],
  encoding: Encoding,
  width: LineWidth,
  has_id: Bool,
  has_crlf: Bool,
  is_damaged: Bool,
) {
  text = "Contract: A-1\n{each("Amount: 600", "Amount: free", "Stop: all")}"
    + more_lines.filter_map(line => line).map(line => "\n{line.text}").join("")
  whole = encoded_mail("{text}\n\nAnn", encoding, width)
    .replace("Message-ID", if has_id { "Message-ID" } else { "X-Other" })
    .replace("\n", if has_crlf { "\r\n" } else { "\n" })
  fuller = if is_damaged { whole.trim_end() } else { whole[..] }
  (expected, _) = after_export(fuller)
  for size in "Contract: A-1\nStop".size..=text.size {
    cut = encoded_mail(text.first_bytes(size), encoding, width)
      .replace("Message-ID", if has_id { "Message-ID" } else { "X-Other" })
    (file, at, of) = if is_damaged or size % 2 == 0 {
      (cut + fuller, 2, 3)
    } else {
      (fuller + cut, 3, 2)
    }

    (ledger, refusals) = after_export(file)
    expect ledger == expected and refusals.get(at) == :duplicate(of)
  }
}
