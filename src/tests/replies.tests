// Replies and forwards that may repeat a request or a stop.
import server/scenarios { write_file }
import ../refusal { Refusal }
import ./desk { answers, run_export, summary, totals, with_series, with_tool, with_two_years }
import ./drawn { DrawnRequest, amounts_charged, second_week }
import ./samples {
  all_free, from_january, mail, register_csv, replying_to, six_thousand, three_thousand, two_years,
  with_field,
}

const quoted_request = "It's a reply that repeats a request which has been charged. To ask again, the owner has to send a new message."

test "a reply that quotes a request in another language isn't charged" with scenarios {
  with_tool(() => {
    form = "Contract: A-1001\nAmount: 3000"
    quote = "Paid yet?\n\nVon: Ann <ann@example.com>\nGesendet: Montag\nAn: Desk\n\n{form}"
    reply = replying_to("a", mail("b", "5 Jan 2027 09:00", quote))
    result = run_export(mail("a", "4 Jan 2027 09:00", form) + reply)
    expect summary(result) == "1 new, 0 revised, 0 already reported, 1 refused"
    expect result.stdout.contains("It's a reply that repeats a request which has been charged.")
  })
}

test "a reply isn't paid again if it leaves out the payments, or comes from a new address"
    with scenarios {
  single = "Contract: A-1\nAmount: $2,000.00"
  stop = "Contract: A-1\nStop: $6,000.00\nEffective: 2027-05-01"
  with_two_years(() => {
    var result = run_export(
      mail("a1", "4 Jan 2027 09:00", from_january)
        + mail("a2", "5 Jan 2027 09:00", single)
        + replying_to(
          "a1",
          mail("a3", "6 Jan 2027 09:00", "Please stop this request:\n\n{six_thousand}"),
        )
        + mail("x1", "7 Jan 2027 09:00", stop)
    )
    expect answers(result) == [
      "NEW: contract A-1, received 2027-01-04 09:00:00",
      "NEW: contract A-1, received 2027-01-05 09:00:00",
      "NEW STOP: contract A-1, received 2027-01-07 09:00:00",
      quoted_request,
    ]

    moved = "ann@new.example"
    write_file("register", register_csv(two_years).replace("ann@example.com", moved))
    quote = "Did you get this?\n\nAm 05.01.2027 schrieb Ann:\n\n"
    result = run_export(
      replying_to("a2", mail("a4", "11 Jan 2027 09:00", "{quote}{single}", moved))
        + replying_to("a2", mail("a5", "12 Jan 2027 09:00", "Contract: A-1\nAmount: 200", moved))
        + mail("a6", "13 Jan 2027 09:00", "{six_thousand}\nFirst payment: 2027-06-01", moved)
        + replying_to("x1", mail("x2", "14 Jan 2027 09:00", "{quote}{stop}", moved))
    )
    expect answers(result) == [
      "NEW: contract A-1, received 2027-01-12 09:00:00",
      "NEW: contract A-1, received 2027-01-13 09:00:00",
      quoted_request,
      "It's a reply that repeats a stop which has been accepted. To stop more, the owner has to send a new message.",
    ]
    expect totals(result) == [
      "$200.00 requested: $200.00 free, $0.00 charged",
      "$6,000.00 requested: $4,000.00 free, $2,000.00 charged",
    ]
  })
}

test "a reply may stop the request that it follows, and a further one may name another day"
    with scenarios {
  form = "Contract: A-1001\nStop: 4000\nEffective: 2027"
  thread = "References: <s@example.com> <x@example.com>"
  with_series(() => {
    result = run_export(
      with_field(mail(each("x", "s"), "1 Feb 2027 09:00", "{form}-10-01"), thread)
        + with_field(mail("y", "2 Feb 2027 09:00", "{form}-07-01"), thread)
    )
    expect summary(result) == "2 new, 1 revised, 0 already reported, 0 refused"
    expect result.stdout.contains("Stopped: 2 payments from 2027-07-04 to 2027-10-04")
  })
}

test "the word free doesn't repeat a figure, and nor does another figure repeat it" with scenarios {
  (first, second) = each((three_thousand, all_free), (all_free, three_thousand))
  reply = replying_to("a", mail(each("a", "b"), "5 Jan 2027 09:00", second))
  with_tool(() => {
    _ = run_export(mail("a", "4 Jan 2027 09:00", first))
    expect summary(run_export(reply)) == "1 new, 0 revised, 0 already reported, 0 refused"
  })
}

table Thread | field: Str {
  to_own     | "In-Reply-To: <0@example.com>"
  to_desk    | "In-Reply-To: <ack@desk.example>\nReferences: <0@example.com> <ack@desk.example>"
  forwarded  | "References: <old@example.com>\n <0@example.com>"
}

fn exports_of(first: Str, second: Str, are_joined: Bool) -> List<Text> {
  if are_joined { [second + first] } else { [first, second] }
}

test "however a reply marks its quote, the request is charged once" (
  request: DrawnRequest,
  mark: Text,
  thread: Thread,
  are_joined: Bool,
) {
  reply = mail("1", "5 Jan 2027 09:00", "Paid yet?\n\n{mark}\n\n{request.form()}")
  files = exports_of(request.mail(0), with_field(reply, thread.field), are_joined)
  expect amounts_charged(files) == [request.cents]
}

test "a reply that asks for something else is charged" (
  request: DrawnRequest,
  thread: Thread,
  are_joined: Bool,
) {
  (was, now) = each(("Amount: ", "Amount: 1"), ("2027-", "2028-"))
  form = request.form().replace(was, now)
  reply = with_field(mail("1", "5 Jan 2027 09:00", form), thread.field)
  expect amounts_charged(exports_of(request.mail(0), reply, are_joined)).size == 2
}

// What a reply's form does with a part of the one that it follows.
type Echo = left_out | same | other

fn Echo.line(self, same: Str, other: Str) -> Text {
  match self {
    :left_out => ""
    :same => "\n{same}"
    :other => "\n{other}"
  }
}

test "from any address, a reply is paid only if it gives another amount, other payments or date" (
  request: DrawnRequest,
  thread: Thread,
  has_other_amount: Bool,
  payments: Echo,
  date: Echo,
) {
  [contract, amount, count, interval, start] = request.form().lines() else panic("it has five")
  other_payments = each(
    "Payments: {request.count % 30 + 1}\n{interval}",
    if request.count > 1 { "Payments: 1" } else { "Payments: 2\n{interval}" },
    "Payments: {max(request.count, 2)}\nEvery: {if request.interval is :year { "month" } else { "year" }}",
  )
  form = "{contract}\n{if has_other_amount { amount.replace(": ", ": 1") } else { copy amount }}"
    + payments.line("{count}\n{interval}", other_payments)
    + date.line(start, start.replace("2027", "2028"))
  (address, forgets_ids) =
    each(("ann@example.com", false), ("lee@example.com", false), ("lee@example.com", true))
  reply = with_field(mail("1", "5 Jan 2027 09:00", form, address), thread.field)
  week = second_week(request.mail(0), reply, address, forgets_ids)
  if has_other_amount or payments is :other or date is :other {
    expect week.ledger.entries.size == 2
  } else {
    expect week.refused.map(message => message.refusal)
      == [if forgets_ids { Refusal.possible_copy } else { :quoted(:request) }]
  }
}

test "from any address, a reply stops more only if it gives another amount or date" {
  (has_other_amount, date) = (each(false, true), each(Echo.all))
  address = each("ann@example.com", "lee@example.com")
  request = "Contract: A-1\nAmount: 60\nFirst payment: 2027-08-01"
  stop = "Contract: A-1\nStop: all\nEffective: 2027-05-01"
  form = "Contract: A-1\nStop: {if has_other_amount { "60" } else { "all" }}"
    + date.line("Effective: 2027-05-01", "Effective: 2027-06-01")
  week = second_week(
    mail("a", "4 Jan 2027 09:00", request) + mail("0", "5 Jan 2027 09:00", stop),
    mail("b", "6 Jan 2027 09:00", request, address)
      + with_field(mail("1", "7 Jan 2027 09:00", form, address), each(Thread.all).field),
    address,
  )
  if has_other_amount or date is :other {
    expect week.ledger.stops.size == 2
  } else {
    expect week.refused.map(message => message.refusal) == [:quoted(:stop)]
  }
}
