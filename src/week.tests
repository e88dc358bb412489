// Runs several weeks of generated mail, and compares the outcome with plain models of charging, of
// stops and of the free amount.
import ./charging { NoValue }
import ./report
import ./tests/drawn {
  Account, DrawnMessage, DrawnRequest, Figures, Hour, Pot, figures_as_register, register_with,
  week_of,
}
import ./tests/samples { mail }

// A number such as 20270231, where a day that the month lacks stands for its last.
fn model_date(request: DrawnRequest, payment: Int) -> Int {
  months = payment * match request.interval {
    :month => 1
    :quarter => 3
    :half_year => 6
    :year => 12
  }

  (2027 + months / 12) * 10_000 + (months % 12 + 1) * 100 + request.due.day
}

fn model_year(request: DrawnRequest, payment: Int) -> Int {
  date = model_date(request, payment)
  year = date / 10_000
  anniversary = if request.account is :leap_day and year % 4 != 0 {
    228
  } else {
    request.account.anniversary
  }

  year - 2024 + if date % 10_000 >= anniversary { 1 } else { 0 }
}

fn model_allowance(figures: Figures, year: Int) -> Int {
  if year == 3 {
    return max(figures.year_3 * 15 / 2 - figures.taken_in_3 * 100, 0)
  }

  (figures.year_4 else figures.year_3) * 15 / 2
}

// Each request's free and charged cents by contract year, keyed by its Message-ID.
type Outcome = Map<Text, Map<Int, (Int, Int)>>

// `left_out` has the payments that draw on nothing, by their request's position and their own.
fn model(requests: [DrawnRequest], figures: Figures, left_out: Set<(Int, Int)> = Set()) -> Outcome {
  var outcome = Map<Text, Map<Int, (Int, Int)>>(), left = Map<(Account, Int), Int>()
  for hour in 10..=13 {
    for id, request in requests {
      if request.hour != hour { continue }
      var by_year = Map<Int, (Int, Int)>(), unpaid: Int = request.cents
      for payment in 0..request.count {
        cents = unpaid.ceil_div(request.count - payment)
        unpaid -= cents
        if left_out.has((id, payment)) { continue }
        year = model_year(request, payment)
        edit pot = left.get_or_insert((request.account, year), model_allowance(figures, year))
        free = min(cents, pot)
        pot -= free
        (had_free, had_charged) = by_year.get(year) else (0, 0)
        by_year[year] = (had_free + free, had_charged + cents - free)
      }

      outcome["{id}@example.com"] = by_year
    }
  }

  outcome
}

// Once this is so, a run stops if the register lacks that row.
fn uses_row_4(outcome: Outcome, figures: Figures) -> Bool {
  figures.year_4 is not none and outcome.any((_, by_year) => by_year.has(4))
}

data Batch { requests: List<DrawnRequest>, figures: Figures, exports_old_mail: Bool }

fn id_of(entry: Entry) -> Str {
  some(:given(id)) = entry.request.recorded_id else panic("each message has an ID")
  id
}

test "what the reports have said so far matches the model" (batches: List<Batch>) {
  var saved = Ledger { entries: [] }.encode(), requests = List<DrawnRequest>()
  var reported = Map<Text, Map<Int, (Int, Int)>>(), needs_row_4 = false
  for batch in batches.first_items(4) {
    old_count = requests.size
    requests.extend(batch.requests.first_items(8))
    var file = ""
    for id, request in requests {
      if id >= old_count or batch.exports_old_mail { file.add(request.mail(id)) }
    }

    register = figures_as_register(batch.figures)
    if needs_row_4 and batch.figures.year_4 is none {
      expect week_of(register, Ledger.parse(saved), file) fails NoValue { year: 4, .. }

      requests.truncate(old_count)
      continue
    }

    week = week_of(register, Ledger.parse(saved), file)
    saved = week.ledger.encode()

    // The clerk acts only on what's new or revised.
    for Notice { status, entry } in week.notices {
      id = id_of(entry)
      expect (status is :new) == not reported.has(id)
      if status is :repeated { continue }
      reported[id] =
        Map.of(entry.parts, part => (part.share.year, (part.free.units, part.charged.units)))
    }

    expect week.refused.is_empty()
    expect reported == model(requests, batch.figures)
    needs_row_4 = uses_row_4(reported, batch.figures)
  }
}

// A message that has to be refused, which is sent along with a good one.
type Stray = second_copy | from_stranger | backdated | no_form
data Sent { request: DrawnRequest, stray: Stray? }
data Export { sent: List<Sent>, figures: Figures }

// The report doesn't show a Message-ID, so each request is received in a minute of its own.
fn time_of(id: Int, request: DrawnRequest) -> Text { "{request.hour}:{id.zero_pad(2)}" }

fn stray_as_mail(id: Int, request: DrawnRequest, stray: Stray) -> Text {
  later = "5 Jan 2027 09:00"
  match stray {
    :second_copy => mail("{id}", later, request.form())
    :from_stranger => mail("{id}", later, request.form(), from: "eve@example.com")
    :backdated => mail("late{id}", "1 Feb 2027 09:00", request.form())
    :no_form => mail("chat{id}", later, "Has it been paid?")
  }
}

// Reads the cents from the end of a line such as "…: $1,000.00 free, $5.00 charged".
fn printed_amounts(line: Str) -> (Int, Int) {
  [.., free, "free,", charged, "charged"] = line.words().list() else panic("no amounts in {line}")
  (printed_cents(free), printed_cents(charged))
}

fn printed_cents(word: Str) -> Int {
  word.trim_prefix("$").replace(",", "").replace(".", "").to_int() else panic("{word} isn't money")
}

// The claims stop at a Week, so this reads the text that the clerk gets. Each export has all the
// mail.
test "the printed report answers every message, with the model's amounts" (exports: List<Export>) {
  var ledger = Ledger { entries: [] }, requests = List<DrawnRequest>(), file = ""
  var message_count = 0
  var stray_positions = List<Int>()
  var last_week = Map<Text, Map<Int, (Int, Int)>>(), needs_row_4 = false
  for export in exports.first_items(3) {
    for Sent { request, stray } in export.sent.first_items(6) {
      file.add(
        mail("{requests.size}", "4 Jan 2027 {time_of(requests.size, request)}", request.form())
      )
      message_count += 1
      if stray is some(kind) {
        file.add(stray_as_mail(requests.size, request, kind))
        message_count += 1
        stray_positions.push(message_count)
      }

      requests.push(request)
    }

    register = figures_as_register(export.figures)
    if needs_row_4 and export.figures.year_4 is none {
      expect week_of(register, ledger, file) fails NoValue { year: 4, .. }

      continue
    }

    week = week_of(register, ledger, file)
    text = report.of(week, Zone.new_utc())
    ledger = week.ledger
    blocks = text.split_text("\n\n").list()
    expect blocks.size == message_count + 1

    // The model lists the requests in receipt order, as the report has to.
    outcome = model(requests, export.figures)
    var labels = List<Str>()
    for key, by_year in outcome {
      id = key.cut('@').0.to_int() else panic("an ID starts with a number")
      request = requests[id]
      lines = blocks[labels.size].lines()
      label = if not last_week.has(key) {
        "NEW"
      } else if last_week[key] != by_year {
        "REVISED"
      } else {
        "ALREADY REPORTED"
      }

      labels.push(label)
      expect lines[0]
        == "{label}: contract {request.account.number}, received 2027-01-04 {time_of(id, request)}:00 from ann@example.com"

      amounts = by_year.values()
      expect printed_cents(lines[1].trim().cut(' ').0) == request.cents
      expect printed_amounts(lines[1]) == (amounts.sum(each => each.0), amounts.sum(each => each.1))
      expect lines
          .filter(line => line.starts_with("  Year "))
          .map(line => ("{line.cut(',').0}", printed_amounts(line)))
        == by_year.map((year, cents) => ("  Year {year}", cents))
    }

    for index, position in stray_positions {
      expect blocks[requests.size + index].starts_with("REFUSED: message {position} from ")
    }

    counts =
      ["NEW", "REVISED", "ALREADY REPORTED"].map(label => labels.count(each => each == label))
    expect blocks[message_count]
      == "{counts[0]} new, {counts[1]} revised, {counts[2]} already reported, {stray_positions.size} refused\n"
    needs_row_4 = uses_row_4(outcome, export.figures)
    last_week = outcome
  }
}

table Day  | number: Int | mailed: Str   | written: Str {
  first    | 2027_01_04  | "4 Jan 2027"  | "2027-01-04"
  january  | 2027_01_15  | "15 Jan 2027" | "2027-01-15"
  february | 2027_02_28  | "28 Feb 2027" | "2027-02-28"
  april    | 2027_04_14  | "14 Apr 2027" | "2027-04-14"
}

type RequestId = Int where 0 <= it <= 3

// It's received at the time of day of the request `beside`, and names the amount of `target`, or
// all.
data DrawnStop { day: Day, beside: RequestId, target: RequestId?, effective: Day? }

// Which of the requests and the stops an export has.
data Pick { requests: [Bool; 4], stops: [Bool; 4], figures: Figures }

fn stop_as_mail(id: Int, stop: DrawnStop, requests: [DrawnRequest]) -> Text {
  request = requests[stop.target else 0]
  amount = if stop.target is none { "all" } else { request.form().lines()[1].cut(':').1 else "" }
  var form = "Contract: {request.account.number}\nStop: {amount}"
  if stop.effective is some(day) { form.add("\nEffective: {day.written}") }
  mail("stop{id}", "{stop.day.mailed} {time_of(stop.beside, requests[stop.beside])}", form)
}

fn stop_time(stop: DrawnStop, requests: [DrawnRequest]) -> (Int, Text) {
  (stop.day.number, time_of(stop.beside, requests[stop.beside]))
}

fn model_stops(
  stop: DrawnStop,
  requests: [DrawnRequest],
  id: Int,
  payment: Int,
  is_reported: Bool,
) -> Bool {
  request = requests[id]
  is_due_later = model_date(request, payment) >= (stop.effective else stop.day).number
  request.account == requests[stop.target else 0].account
    and (stop.target is none or request.cents == requests[stop.target else 0].cents)
    and (Day.first.number, time_of(id, request)) < stop_time(stop, requests)
    and (is_due_later or (stop.effective is none and not is_reported))
}

test "whatever each export has, the report stops the payments that the model does" (
  drawn: [DrawnRequest; 4],
  stops: [DrawnStop; 4],
  picks: [Pick; 4],
) {
  // Two of the requests are for one amount.
  requests = [drawn[0], drawn[1], drawn[2], DrawnRequest { ..drawn[3], cents: drawn[1].cents }]
  payments = [0, 1, 2, 3].flat_map(id => List.filled_by(requests[id].count, at => (id, Int(at))))
  var saved = Ledger { entries: [] }.encode(), in_year_4 = List<(Int, Int)>()
  var reported = Map<Int, Map<Int, (Int, Int)>>(), stopped = Set<(Int, Int)>()
  var remembered = List<Int>()
  for pick in picks {
    var file = ""
    for id, stop in stops {
      if pick.stops[id] { file.add(stop_as_mail(id, stop, requests)) }
    }

    for id, request in requests {
      if pick.requests[id] {
        file.add(mail("{id}", "4 Jan 2027 {time_of(id, request)}", request.form()))
      }
    }

    known = payments.filter(((id, _)) => pick.requests[id] or reported.has(id))
    mailed = [0, 1, 2, 3].filter(id => pick.stops[id] and not remembered.has(id))
    var now_stopped = copy stopped, accepted = List<Int>()
    for number in (remembered + mailed).sorted_by(id => stop_time(stops[id], requests)) {
      stop = stops[number]
      if (stop.effective else stop.day).number < stop.day.number { continue }
      hits = known.filter(((id, at)) => model_stops(stop, requests, id, at, reported.has(id)))
      if mailed.has(number) and hits.all(hit => now_stopped.has(hit)) { continue }
      if mailed.has(number) { accepted.push(number) }
      now_stopped.extend(hits)
    }

    register = figures_as_register(pick.figures)
    if pick.figures.year_4 is none and in_year_4.any(payment => not now_stopped.has(payment)) {
      expect week_of(register, Ledger.parse(saved), file) fails NoValue { year: 4, .. }

      continue
    }

    week = week_of(register, Ledger.parse(saved), file)
    week.ledger.check()
    saved = week.ledger.encode()
    stopped = now_stopped
    standing = known.filter(payment => not stopped.has(payment))
    outcome = model(requests, pick.figures, Set.of(payments.filter(each => not standing.has(each))))
    in_year_4 = standing.filter(((id, at)) => {
      pick.figures.year_4 is not none and model_year(requests[id], at) == 4
    })

    var blocks =
      report.of(week, Zone.new_utc()).split_text("\n\n").map(block => copy block).reversed()
    for id in [0, 1, 2, 3].sorted_by(id => requests[id].hour) {
      by_year = outcome["{id}@example.com"]
      is_revised = reported.get(id) is some(was) and was != by_year
      if not pick.requests[id] and not is_revised { continue }
      label = if is_revised {
        "REVISED"
      } else if reported.has(id) {
        "ALREADY REPORTED"
      } else {
        "NEW"
      }

      reported[id] = by_year
      block = blocks.pop() else ""
      expect block.starts_with(
        "{label}: contract {requests[id].account.number}, received 2027-01-04 {time_of(id, requests[id])}"
      )
      expect_amounts(block, requests[id], by_year, stopped.count(((of, _)) => of == id))
    }

    listed = remembered.filter(id => pick.stops[id]) + accepted
    for id in listed.sorted_by(id => stop_time(stops[id], requests)) {
      label = if accepted.has(id) { "NEW" } else { "ALREADY REPORTED" }
      expect (blocks.pop() else "").starts_with("{label} STOP: ")
    }

    expect blocks.size == mailed.size - accepted.size + 1
    expect blocks[1..].all(block => block.starts_with("REFUSED: "))
    remembered.extend(accepted)
  }
}

fn expect_amounts(
  block: Str,
  request: DrawnRequest,
  by_year: Map<Int, (Int, Int)>,
  stopped_count: Int,
) {
  lines = block.lines()
  (free, charged) = (by_year.values().sum(each => each.0), by_year.values().sum(each => each.1))
  stopped: List<Int> = if stopped_count > 0 { [request.cents - free - charged] } else { [] }
  expect lines[1].words().filter(word => word.starts_with("$")).map(word => printed_cents(word))
    == [request.cents, free, charged] + stopped
  expect lines.filter(line => line.starts_with("  Year ")).map(line => printed_amounts(line))
    == by_year.values()
  expect block.contains("\n  Stopped: {stopped_count} payment") == (stopped_count > 0)
}

// Each request's ID, with the cents that it asked for and that were free and charged.
// `order` has the messages that count, and `figures` remembers each request's payment in dollars.
fn model_with_free(
  messages: [DrawnMessage],
  order: [Int],
  take left: [Int; 2],
  edit figures: Map<Int, Int>,
) -> List<(Int, List<Int>)> {
  var outcome = List<(Int, List<Int>)>()
  for id in order.sorted_by(each => messages[each].hour) {
    (dollars, count, start): (Int, Int, Int) = match messages[id].form {
      :series(dollars_each, payments, month) => (dollars_each, payments, month)
      :free(month) => (figures.get(id) else left[if month < 3 { 0 } else { 1 }], 1, month)
      :stop(_, _) => continue
    }

    if dollars == 0 { continue }
    figures[id] = dollars
    var free = 0, charged = 0
    for month in start..start + count {
      if order.any(
        other => stops_payment(messages[other], messages[id].hour, dollars * count, month)
      ) {
        continue
      }

      edit pot = left[if month < 3 { 0 } else { 1 }]
      taken = min(dollars, pot)
      pot -= taken
      free += taken
      charged += dollars - taken
    }

    outcome.push((id, [dollars * count * 100, free * 100, charged * 100]))
  }

  outcome
}

fn stops_payment(message: DrawnMessage, hour: Hour, total: Int, due_month: Int) -> Bool {
  message.form is :stop(dollars, month)
    and message.hour > hour
    and (dollars is none or dollars == total)
    and due_month >= (month else 1)
}

test "whatever each export has, the free amount is the model's" (
  messages: [DrawnMessage; 8],
  allowances: [[Pot; 2]; 3],
) {
  var saved = Ledger { entries: [] }.encode(), accepted = List<Int>(), figures = Map<Int, Int>()
  for number, [year_3, year_4] in allowances {
    mailed = [0, 1, 2, 3, 4, 5, 6, 7].filter(id => messages[id].weeks[number])
    file = mailed.map(id => messages[id].mail(id)).join("")
    week = week_of(register_with(year_3, year_4), Ledger.parse(saved), file)
    week.ledger.check()
    saved = week.ledger.encode()

    order = accepted + mailed.filter(id => not accepted.has(id))
    charges = week.ledger.entries.map(entry => {
      id = id_of(entry).cut('@').0.to_int() else panic("an ID starts with a number")
      (
        id,
        [entry.request.schedule.amount, entry.free(), entry.charged()].map(amount => amount.units),
      )
    })

    expect charges == model_with_free(messages, order, [year_3, year_4], edit figures)

    // Which stops are accepted is checked against the model of stops, above.
    refused = week.refused.map(each => mailed[each.heading.position - 1])
    accepted = order.filter(id => not refused.has(id))
    expect week.refused.all(each => each.refusal is :nothing_free(_) | :nothing_to_stop)
  }
}
