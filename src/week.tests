// Runs several weeks of generated mail, and compares the outcome with a plain model of the spec.
import codec
import ./charging { NoValue }
import ./old_entries
import ./refusal { Refusal }
import ./tests/samples { mail, mailbox_of, register_of, replying_to, with_field }
import ./schedule { Interval }

// The anniversaries are on 15 March and at the end of February.
table Account | number: Str | issued: Str  | anniversary: Int {
  mid_month   | "A-1"       | "2024-03-15" | 315
  leap_day    | "B-2"       | "2024-02-29" | 229
}

table DueDay | day: Int {
  before     | 14
  on         | 15
  short_end  | 28
  leap       | 29
  long_end   | 31
}

type Cents = Int where 30 <= it <= 200_000
type Count = Int where 1 <= it <= 30
type Hour = Int where 10 <= it <= 13
type Value = Int where 0 <= it <= 20_000
type Taken = Int where 0 <= it <= 500

// A series that starts in January 2027, which is in year 3 of both contracts.
data Ask {
  account: Account,
  hour: Hour,
  cents: Cents,
  count: Count,
  interval: Interval,
  due: DueDay,
}

// The register's figures in dollars, which both contracts share. They may change every week.
data Figures { year_3: Value, taken_in_3: Taken, year_4: Value? }
data Batch { asks: List<Ask>, figures: Figures, exports_old_mail: Bool }

fn ask_as_form(ask: Ask) -> Text {
  """
    Contract: {ask.account.number}
    Amount: {ask.cents / 100}.{(ask.cents % 100).zero_pad(2)}
    Payments: {ask.count}
    Every: {ask.interval.word}
    First payment: 2027-01-{ask.due.day}
    """
}

fn ask_as_mail(id: Int, ask: Ask) -> Text {
  mail("{id}", "4 Jan 2027 {ask.hour}:00", ask_as_form(ask))
}

fn figures_as_register(figures: Figures) -> Register {
  var rows = List<Text>()
  for account in Account.all {
    start = "{account.number},ann@example.com,{account.issued}"
    rows.push("{start},3,{figures.year_3},7.5,{figures.taken_in_3}")
    if figures.year_4 is some(value) { rows.push("{start},4,{value},7.5,") }
  }

  register_of(rows.map(row => row[..]))
}

// A number such as 20270231, where a day that the month lacks stands for its last.
fn model_date(ask: Ask, payment: Int) -> Int {
  months = payment * match ask.interval {
    :month => 1
    :quarter => 3
    :half_year => 6
    :year => 12
  }

  (2027 + months / 12) * 10_000 + (months % 12 + 1) * 100 + ask.due.day
}

fn model_year(ask: Ask, payment: Int) -> Int {
  date = model_date(ask, payment)
  year = date / 10_000
  anniversary = if ask.account is :leap_day and year % 4 != 0 {
    228
  } else {
    ask.account.anniversary
  }

  year - 2024 + if date % 10_000 >= anniversary { 1 } else { 0 }
}

fn model_allowance(figures: Figures, year: Int) -> Int {
  if year == 3 {
    return max(figures.year_3 * 15 / 2 - figures.taken_in_3 * 100, 0)
  }

  (figures.year_4 else figures.year_3) * 15 / 2
}

// Each request's free and charged cents by contract year, keyed by its Message-ID.
type Outcome = Map<Text, Map<Int, (Int, Int)>>

// `left_out` has the payments that draw on nothing, by their ask's position and their own.
fn model(asks: [Ask], figures: Figures, left_out: Set<(Int, Int)> = Set()) -> Outcome {
  var outcome = Map<Text, Map<Int, (Int, Int)>>(), left = Map<(Account, Int), Int>()
  for hour in 10..=13 {
    for id, ask in asks {
      if ask.hour != hour { continue }
      var by_year = Map<Int, (Int, Int)>(), unpaid: Int = ask.cents
      for payment in 0..ask.count {
        cents = unpaid.ceil_div(ask.count - payment)
        unpaid -= cents
        if left_out.has((id, payment)) { continue }
        year = model_year(ask, payment)
        edit pot = left.get_or_insert((ask.account, year), model_allowance(figures, year))
        free = min(cents, pot)
        pot -= free
        (had_free, had_charged) = by_year.get(year) else (0, 0)
        by_year[year] = (had_free + free, had_charged + cents - free)
      }

      outcome["{id}@example.com"] = by_year
    }
  }

  outcome
}

// Once this is so, a run stops if the register lacks that row.
fn uses_row_4(outcome: Outcome, figures: Figures) -> Bool {
  figures.year_4 is not none and outcome.any((_, by_year) => by_year.has(4))
}

test "what the reports have said so far matches the model" (batches: List<Batch>) {
  var saved = Ledger { entries: [] }.encode(), asks = List<Ask>()
  var reported = Map<Text, Map<Int, (Int, Int)>>(), needs_row_4 = false
  for batch in batches.first_items(4) {
    old_count = asks.size
    asks.extend(batch.asks.first_items(8))
    var file = ""
    for id, ask in asks {
      if id >= old_count or batch.exports_old_mail { file.add(ask_as_mail(id, ask)) }
    }

    mailbox = mailbox_of(file)
    register = figures_as_register(batch.figures)
    if needs_row_4 and batch.figures.year_4 is none {
      expect process(register, Ledger.parse(saved), mailbox, Zone.new_utc()) fails NoValue {
        year: 4,
        ..,
      }

      asks.truncate(old_count)
      continue
    }

    week = process(register, Ledger.parse(saved), mailbox, Zone.new_utc())
    saved = week.ledger.encode()

    // The clerk acts only on what's new or revised.
    for Notice { status, entry } in week.notices {
      id = entry.request.message_id else panic("each message has an ID")
      expect (status is :new) == not reported.has(id)
      if status is :repeated { continue }
      reported[id] =
        Map.of(entry.parts, part => (part.share.year, (part.free.units, part.charged.units)))
    }

    expect week.refused.is_empty()
    expect reported == model(asks, batch.figures)
    needs_row_4 = uses_row_4(reported, batch.figures)
  }
}

// A message that has to be refused, which is sent along with a good one.
type Stray = second_copy | from_stranger | backdated | no_form
data Sent { ask: Ask, stray: Stray? }
data Export { sent: List<Sent>, figures: Figures }

// The report doesn't show a Message-ID, so each request is received in a minute of its own.
fn time_of(id: Int, ask: Ask) -> Text { "{ask.hour}:{id.zero_pad(2)}" }

fn stray_as_mail(id: Int, ask: Ask, stray: Stray) -> Text {
  later = "5 Jan 2027 09:00"
  match stray {
    :second_copy => mail("{id}", later, ask_as_form(ask))
    :from_stranger => mail("{id}", later, ask_as_form(ask), from: "eve@example.com")
    :backdated => mail("late{id}", "1 Feb 2027 09:00", ask_as_form(ask))
    :no_form => mail("chat{id}", later, "Has it been paid?")
  }
}

// Reads the cents from the end of a line such as "…: $1,000.00 free, $5.00 charged".
fn printed_amounts(line: Str) -> (Int, Int) {
  [.., free, "free,", charged, "charged"] = line.words().list() else panic("no amounts in {line}")
  (printed_cents(free), printed_cents(charged))
}

fn printed_cents(word: Str) -> Int {
  word.trim_prefix("$").replace(",", "").replace(".", "").to_int() else panic("{word} isn't money")
}

// The claims stop at a Week, so this reads the text that the clerk gets. Each export has all the
// mail.
test "the printed report answers every message, with the model's amounts" (exports: List<Export>) {
  var ledger = Ledger { entries: [] }, asks = List<Ask>(), file = ""
  var message_count = 0
  var stray_positions = List<Int>()
  var last_week = Map<Text, Map<Int, (Int, Int)>>(), needs_row_4 = false
  for export in exports.first_items(3) {
    for Sent { ask, stray } in export.sent.first_items(6) {
      file.add(mail("{asks.size}", "4 Jan 2027 {time_of(asks.size, ask)}", ask_as_form(ask)))
      message_count += 1
      if stray is some(kind) {
        file.add(stray_as_mail(asks.size, ask, kind))
        message_count += 1
        stray_positions.push(message_count)
      }

      asks.push(ask)
    }

    register = figures_as_register(export.figures)
    if needs_row_4 and export.figures.year_4 is none {
      expect process(register, ledger, mailbox_of(file), Zone.new_utc()) fails NoValue {
        year: 4,
        ..,
      }

      continue
    }

    week = process(register, ledger, mailbox_of(file), Zone.new_utc())
    text = week.report(Zone.new_utc())
    ledger = week.ledger
    blocks = text.split_text("\n\n").list()
    expect blocks.size == message_count + 1

    // The model lists the requests in receipt order, as the report has to.
    outcome = model(asks, export.figures)
    var labels = List<Str>()
    for key, by_year in outcome {
      id = key.cut('@').0.to_int() else panic("an ID starts with a number")
      ask = asks[id]
      lines = blocks[labels.size].lines()
      label = if not last_week.has(key) {
        "NEW"
      } else if last_week[key] != by_year {
        "REVISED"
      } else {
        "ALREADY REPORTED"
      }

      labels.push(label)
      expect lines[0]
        == "{label}: contract {ask.account.number}, received 2027-01-04 {time_of(id, ask)}:00 from ann@example.com"

      amounts = by_year.values()
      expect printed_cents(lines[1].trim().cut(' ').0) == ask.cents
      expect printed_amounts(lines[1]) == (amounts.sum(each => each.0), amounts.sum(each => each.1))
      expect lines
          .filter(line => line.starts_with("  Year "))
          .map(line => ("{line.cut(',').0}", printed_amounts(line)))
        == by_year.map((year, cents) => ("  Year {year}", cents))
    }

    for index, position in stray_positions {
      expect blocks[asks.size + index].starts_with("REFUSED: message {position} from ")
    }

    counts =
      ["NEW", "REVISED", "ALREADY REPORTED"].map(label => labels.count(each => each == label))
    expect blocks[message_count]
      == "{counts[0]} new, {counts[1]} revised, {counts[2]} already reported, {stray_positions.size} refused\n"
    needs_row_4 = uses_row_4(outcome, export.figures)
    last_week = outcome
  }
}

table Day  | number: Int | mailed: Str   | written: Str {
  first    | 2027_01_04  | "4 Jan 2027"  | "2027-01-04"
  january  | 2027_01_15  | "15 Jan 2027" | "2027-01-15"
  february | 2027_02_28  | "28 Feb 2027" | "2027-02-28"
  april    | 2027_04_14  | "14 Apr 2027" | "2027-04-14"
}

type AskId = Int where 0 <= it <= 3

// It's received at the time of day of the ask `beside`, and names the amount of `target`, or all.
data Halt { day: Day, beside: AskId, target: AskId?, effective: Day? }

// Which of the asks and the halts an export has.
data Pick { asks: [Bool; 4], halts: [Bool; 4], figures: Figures }

fn halt_as_mail(id: Int, halt: Halt, asks: [Ask]) -> Text {
  ask = asks[halt.target else 0]
  amount = if halt.target is none { "all" } else { ask_as_form(ask).lines()[1].cut(':').1 else "" }
  var form = "Contract: {ask.account.number}\nStop: {amount}"
  if halt.effective is some(day) { form.add("\nEffective: {day.written}") }
  mail("stop{id}", "{halt.day.mailed} {time_of(halt.beside, asks[halt.beside])}", form)
}

fn halt_time(halt: Halt, asks: [Ask]) -> (Int, Text) {
  (halt.day.number, time_of(halt.beside, asks[halt.beside]))
}

fn model_stops(halt: Halt, asks: [Ask], id: Int, payment: Int, is_reported: Bool) -> Bool {
  ask = asks[id]
  is_due_later = model_date(ask, payment) >= (halt.effective else halt.day).number
  ask.account == asks[halt.target else 0].account
    and (halt.target is none or ask.cents == asks[halt.target else 0].cents)
    and (Day.first.number, time_of(id, ask)) < halt_time(halt, asks)
    and (is_due_later or (halt.effective is none and not is_reported))
}

test "whatever each export has, the report stops the payments that the model does" (
  drawn: [Ask; 4],
  halts: [Halt; 4],
  picks: [Pick; 4],
) {
  // Two of the requests are for one amount.
  asks = [drawn[0], drawn[1], drawn[2], Ask { ..drawn[3], cents: drawn[1].cents }]
  payments = [0, 1, 2, 3].flat_map(id => List.filled_by(asks[id].count, at => (id, Int(at))))
  var saved = Ledger { entries: [] }.encode(), in_year_4 = List<(Int, Int)>()
  var reported = Map<Int, Map<Int, (Int, Int)>>(), stopped = Set<(Int, Int)>()
  var remembered = List<Int>()
  for pick in picks {
    var file = ""
    for id, halt in halts {
      if pick.halts[id] { file.add(halt_as_mail(id, halt, asks)) }
    }

    for id, ask in asks {
      if pick.asks[id] {
        file.add(mail("{id}", "4 Jan 2027 {time_of(id, ask)}", ask_as_form(ask)))
      }
    }

    known = payments.filter(((id, _)) => pick.asks[id] or reported.has(id))
    mailed = [0, 1, 2, 3].filter(id => pick.halts[id] and not remembered.has(id))
    var now_stopped = copy stopped, accepted = List<Int>()
    for number in (remembered + mailed).sorted_by(id => halt_time(halts[id], asks)) {
      halt = halts[number]
      if (halt.effective else halt.day).number < halt.day.number { continue }
      hits = known.filter(((id, at)) => model_stops(halt, asks, id, at, reported.has(id)))
      if mailed.has(number) and hits.all(hit => now_stopped.has(hit)) { continue }
      if mailed.has(number) { accepted.push(number) }
      now_stopped.extend(hits)
    }

    register = figures_as_register(pick.figures)
    if pick.figures.year_4 is none and in_year_4.any(payment => not now_stopped.has(payment)) {
      expect process(
        register,
        Ledger.parse(saved),
        mailbox_of(file),
        Zone.new_utc(),
      ) fails NoValue { year: 4, .. }

      continue
    }

    week = process(register, Ledger.parse(saved), mailbox_of(file), Zone.new_utc())
    week.ledger.check()
    saved = week.ledger.encode()
    stopped = now_stopped
    standing = known.filter(payment => not stopped.has(payment))
    outcome = model(asks, pick.figures, Set.of(payments.filter(each => not standing.has(each))))
    in_year_4 = standing.filter(((id, at)) => {
      pick.figures.year_4 is not none and model_year(asks[id], at) == 4
    })

    var blocks = week.report(Zone.new_utc()).split_text("\n\n").map(block => copy block).reversed()
    for id in [0, 1, 2, 3].sorted_by(id => asks[id].hour) {
      by_year = outcome["{id}@example.com"]
      is_revised = reported.get(id) is some(was) and was != by_year
      if not pick.asks[id] and not is_revised { continue }
      label = if is_revised {
        "REVISED"
      } else if reported.has(id) {
        "ALREADY REPORTED"
      } else {
        "NEW"
      }

      reported[id] = by_year
      block = blocks.pop() else ""
      expect block.starts_with(
        "{label}: contract {asks[id].account.number}, received 2027-01-04 {time_of(id, asks[id])}"
      )
      expect_amounts(block, asks[id], by_year, stopped.count(((of, _)) => of == id))
    }

    listed = remembered.filter(id => pick.halts[id]) + accepted
    for id in listed.sorted_by(id => halt_time(halts[id], asks)) {
      label = if accepted.has(id) { "NEW" } else { "ALREADY REPORTED" }
      expect (blocks.pop() else "").starts_with("{label} STOP: ")
    }

    expect blocks.size == mailed.size - accepted.size + 1
    expect blocks[1..].all(block => block.starts_with("REFUSED: "))
    remembered.extend(accepted)
  }
}

fn expect_amounts(block: Str, ask: Ask, by_year: Map<Int, (Int, Int)>, stopped_count: Int) {
  lines = block.lines()
  (free, charged) = (by_year.values().sum(each => each.0), by_year.values().sum(each => each.1))
  stopped: List<Int> = if stopped_count > 0 { [ask.cents - free - charged] } else { [] }
  expect lines[1].words().filter(word => word.starts_with("$")).map(word => printed_cents(word))
    == [ask.cents, free, charged] + stopped
  expect lines.filter(line => line.starts_with("  Year ")).map(line => printed_amounts(line))
    == by_year.values()
  expect block.contains("\n  Stopped: {stopped_count} payment") == (stopped_count > 0)
}

type Encoding = plain | base64 | quoted_printable
type LineWidth = Int where 1 <= it <= 12
type Exports = cut_then_whole | whole_then_cut | joined

// Short lines put a break at every kind of place in the form.
fn encoded_mail(text: Str, encoding: Encoding, width: LineWidth) -> Text {
  (name, body) = match encoding {
    :plain => ("7bit", copy text)
    :base64 => ("base64", broken(codec.base64(text), 4 * width, "\n"))
    :quoted_printable =>
      ("quoted-printable", text.lines().map(line => broken(line, width, "=\n")).join("\n"))
  }

  with_field(mail("a", "4 Jan 2027 09:00", body), "Content-Transfer-Encoding: {name}")
}

fn broken(line: Str, width: Int, separator: Str) -> Text {
  line.bytes.chunks(width).map(piece => piece.utf8_lossy()).join(separator)
}

// Runs each export in turn, and returns the cents of each request in the ledger.
fn amounts_charged(files: [Text]) -> List<Int> {
  register = figures_as_register(Figures { year_3: 10_000, taken_in_3: 0, year_4: none })
  var ledger = Ledger { entries: [] }
  for file in files {
    ledger = process(register, ledger, mailbox_of(file), Zone.new_utc()).ledger
  }

  ledger.entries.map(entry => entry.request.schedule.amount.units)
}

test "wherever an export cuts a message, it's charged once and for its whole amount" (
  ask: Ask,
  encoding: Encoding,
  width: LineWidth,
  exports: Exports,
  has_crlf: Bool,
) {
  whole = encoded_mail(ask_as_form(ask), encoding, width)
    .replace("\n", if has_crlf { "\r\n" } else { "\n" })
  for size in whole.cut_text("Received").0.size..whole.size {
    cut = whole.first_bytes(size)

    // After half a line, what follows isn't a separator, so the file isn't two exports any more.
    if exports is :joined and not cut.ends_with("\n") { continue }
    files: List<Text> = match exports {
      :cut_then_whole => [cut, whole]
      :whole_then_cut => [whole, cut]
      :joined => [cut + whole]
    }

    expect amounts_charged(files) == [ask.cents]
  }
}

table Line      | text: Str {
  series        | "Payments: 2\nEvery: month"
  bad_series    | "Payments: 2\nEvery: monthly"
  dated         | "First payment: 2027-06-01"
  backdated     | "First payment: 2026-06-01"
  effective     | "Effective: 2027-06-01"
  bad_effective | "Effective: 6/1/2027"
  unknown       | "Phone: 555 0100"
  closing       | "\nMerci, Ren\u{e9}e"
}

// The ledger after one export, and the refusals by position. The export starts with a request for
// a stop to reach.
fn after_export(file: Str) -> (Ledger, Map<Int, Refusal>) {
  first = mail("s", "3 Jan 2027 09:00", "Contract: A-1\nAmount: 9\nFirst payment: 2027-09-01")
  week = second_week("", first + file, "ann@example.com")
  (week.ledger, Map.of(week.refused, message => (message.heading.position, message.refusal)))
}

test "whatever becomes of a message, a cut copy in its export changes nothing" (
  more_lines: [Line?; 3],
  encoding: Encoding,
  width: LineWidth,
  has_id: Bool,
  has_crlf: Bool,
  is_damaged: Bool,
) {
  text = "Contract: A-1\n{each("Amount: 600", "Amount: free", "Stop: all")}"
    + more_lines.filter_map(line => line).map(line => "\n{line.text}").join("")
  whole = encoded_mail("{text}\n\nAnn", encoding, width)
    .replace("Message-ID", if has_id { "Message-ID" } else { "X-Other" })
    .replace("\n", if has_crlf { "\r\n" } else { "\n" })
  fuller = if is_damaged { whole.trim_end() } else { whole[..] }
  (expected, _) = after_export(fuller)
  for size in "Contract: A-1\nStop".size..=text.size {
    cut = encoded_mail(text.first_bytes(size), encoding, width)
      .replace("Message-ID", if has_id { "Message-ID" } else { "X-Other" })
    (file, at, of) = if is_damaged or size % 2 == 0 {
      (cut + fuller, 2, 3)
    } else {
      (fuller + cut, 3, 2)
    }

    (ledger, refusals) = after_export(file)
    expect ledger == expected and refusals.get(at) == :duplicate(of)
  }
}

table Thread | field: Str {
  to_own     | "In-Reply-To: <0@example.com>"
  to_desk    | "In-Reply-To: <ack@desk.example>\nReferences: <0@example.com> <ack@desk.example>"
  forwarded  | "References: <old@example.com>\n <0@example.com>"
}

fn exports_of(first: Str, second: Str, are_joined: Bool) -> List<Text> {
  if are_joined { [second + first] } else { [first, second] }
}

test "however a reply marks its quote, the request is charged once" (
  ask: Ask,
  mark: Text,
  thread: Thread,
  are_joined: Bool,
) {
  reply = mail("1", "5 Jan 2027 09:00", "Paid yet?\n\n{mark}\n\n{ask_as_form(ask)}")
  files = exports_of(ask_as_mail(0, ask), with_field(reply, thread.field), are_joined)
  expect amounts_charged(files) == [ask.cents]
}

test "a reply that asks for something else is charged" (
  ask: Ask,
  thread: Thread,
  are_joined: Bool,
) {
  (was, now) = each(("Amount: ", "Amount: 1"), ("2027-", "2028-"))
  form = ask_as_form(ask).replace(was, now)
  reply = with_field(mail("1", "5 Jan 2027 09:00", form), thread.field)
  expect amounts_charged(exports_of(ask_as_mail(0, ask), reply, are_joined)).size == 2
}

// What a reply's form does with a part of the one that it follows.
type Echo = left_out | same | other

fn Echo.line(self, same: Str, other: Str) -> Text {
  match self {
    :left_out => ""
    :same => "\n{same}"
    :other => "\n{other}"
  }
}

fn owned_by(address: Str) -> Register {
  rows = Account.all.map(account => "{account.number},{address},{account.issued},3,9000,10,")
  register_of(rows.map(row => row[..]))
}

// Runs a first export, and then a second once the owner's address is `address`. With `forgets_ids`,
// the ledger between them is one that an earlier version would have saved.
fn second_week(first: Str, second: Str, address: Str, forgets_ids: Bool = false) -> Week {
  var ledger = Ledger { entries: [] }
  ledger = process(owned_by("ann@example.com"), ledger, mailbox_of(first), Zone.new_utc()).ledger
  for edit entry in ledger.entries {
    if forgets_ids { entry.request.message_id = none }
  }

  matched = old_entries.match_up(ledger, mailbox_of(second), Zone.new_utc())
  process(owned_by(address), matched.ledger, matched.mailbox, Zone.new_utc())
}

test "from any address, a reply is paid only if it gives another amount, other payments or date" (
  ask: Ask,
  thread: Thread,
  has_other_amount: Bool,
  payments: Echo,
  date: Echo,
) {
  [contract, amount, count, interval, start] = ask_as_form(ask).lines() else panic("it has five")
  other_payments = each(
    "Payments: {ask.count % 30 + 1}\n{interval}",
    if ask.count > 1 { "Payments: 1" } else { "Payments: 2\n{interval}" },
    "Payments: {max(ask.count, 2)}\nEvery: {if ask.interval is :year { "month" } else { "year" }}",
  )
  form = "{contract}\n{if has_other_amount { amount.replace(": ", ": 1") } else { copy amount }}"
    + payments.line("{count}\n{interval}", other_payments)
    + date.line(start, start.replace("2027", "2028"))
  (address, forgets_ids) =
    each(("ann@example.com", false), ("lee@example.com", false), ("lee@example.com", true))
  reply = with_field(mail("1", "5 Jan 2027 09:00", form, address), thread.field)
  week = second_week(ask_as_mail(0, ask), reply, address, forgets_ids)
  if has_other_amount or payments is :other or date is :other {
    expect week.ledger.entries.size == 2
  } else {
    expect week.refused.map(message => message.refusal)
      == [if forgets_ids { Refusal.possible_copy } else { :quoted_request }]
  }
}

test "from any address, a reply stops more only if it gives another amount or date" {
  (has_other_amount, date) = (each(false, true), each(Echo.all))
  address = each("ann@example.com", "lee@example.com")
  request = "Contract: A-1\nAmount: 60\nFirst payment: 2027-08-01"
  stop = "Contract: A-1\nStop: all\nEffective: 2027-05-01"
  form = "Contract: A-1\nStop: {if has_other_amount { "60" } else { "all" }}"
    + date.line("Effective: 2027-05-01", "Effective: 2027-06-01")
  week = second_week(
    mail("a", "4 Jan 2027 09:00", request) + mail("0", "5 Jan 2027 09:00", stop),
    mail("b", "6 Jan 2027 09:00", request, address)
      + with_field(mail("1", "7 Jan 2027 09:00", form, address), each(Thread.all).field),
    address,
  )
  if has_other_amount or date is :other {
    expect week.ledger.stops.size == 2
  } else {
    expect week.refused.map(message => message.refusal) == [:quoted_stop]
  }
}

// Whole dollars from a small range, so that stops often name a free amount's figure.
type Few = Int where 1 <= it <= 4
type Pot = Int where 0 <= it <= 6
type Month = Int where 1 <= it <= 4

// Payments are due on the 20th, so from March they're in year 4.
type Wish =
  | series(dollars_each: Few, count: Few, month: Month)
  | free(month: Month)
  | stop(dollars: Few?, month: Month?)

// It's received on 4 January. `weeks` says which exports have it.
data Note { wish: Wish, hour: Hour, weeks: [Bool; 3] }

fn note_as_mail(id: Int, note: Note) -> Text {
  form = match note.wish {
    :series(dollars_each, count, month) => "Amount: {dollars_each * count}\nPayments: {count}\nEvery: month\nFirst payment: 2027-0{month}-20"
    :free(month) => "Amount: free\nFirst payment: 2027-0{month}-20"
    :stop(dollars, month) => (if dollars is some(figure) { "Stop: {figure}" } else { "Stop: all" })
      + if month is some(from) { "\nEffective: 2027-0{from}-10" } else { "" }
  }

  mail("{id}", "4 Jan 2027 {note.hour}:00", "Contract: A-1\n{form}")
}

fn register_with(year_3: Pot, year_4: Pot) -> Register {
  register_of([
    "A-1,ann@example.com,2024-03-15,3,{year_3 + 1},100,1",
    "A-1,ann@example.com,2024-03-15,4,{year_4},100,",
  ])
}

// Each request's ID, with the cents that it asked for and that were free and charged.
// `order` has the notes that count, and `figures` remembers each request's payment in dollars.
fn model_with_free(
  notes: [Note],
  order: [Int],
  take left: [Int; 2],
  edit figures: Map<Int, Int>,
) -> List<(Int, List<Int>)> {
  var outcome = List<(Int, List<Int>)>()
  for id in order.sorted_by(each => notes[each].hour) {
    (dollars, count, start): (Int, Int, Int) = match notes[id].wish {
      :series(dollars_each, payments, month) => (dollars_each, payments, month)
      :free(month) => (figures.get(id) else left[if month < 3 { 0 } else { 1 }], 1, month)
      :stop(_, _) => continue
    }

    if dollars == 0 { continue }
    figures[id] = dollars
    var free = 0, charged = 0
    for month in start..start + count {
      if order.any(other => stops_payment(notes[other], notes[id].hour, dollars * count, month)) {
        continue
      }

      edit pot = left[if month < 3 { 0 } else { 1 }]
      taken = min(dollars, pot)
      pot -= taken
      free += taken
      charged += dollars - taken
    }

    outcome.push((id, [dollars * count * 100, free * 100, charged * 100]))
  }

  outcome
}

fn stops_payment(note: Note, hour: Hour, total: Int, due_month: Int) -> Bool {
  note.wish is :stop(dollars, month)
    and note.hour > hour
    and (dollars is none or dollars == total)
    and due_month >= (month else 1)
}

test "whatever each export has, the free amount is the model's" (
  notes: [Note; 8],
  allowances: [[Pot; 2]; 3],
) {
  var saved = Ledger { entries: [] }.encode(), accepted = List<Int>(), figures = Map<Int, Int>()
  for number, [year_3, year_4] in allowances {
    mailed = [0, 1, 2, 3, 4, 5, 6, 7].filter(id => notes[id].weeks[number])
    mailbox = mailbox_of(mailed.map(id => note_as_mail(id, notes[id])).join(""))
    week = process(register_with(year_3, year_4), Ledger.parse(saved), mailbox, Zone.new_utc())
    week.ledger.check()
    saved = week.ledger.encode()

    order = accepted + mailed.filter(id => not accepted.has(id))
    charges = week.ledger.entries.map(entry => {
      id = entry.request.message_id?.cut('@').0.to_int() else panic("an ID starts with a number")
      (
        id,
        [entry.request.schedule.amount, entry.free(), entry.charged()].map(amount => amount.units),
      )
    })

    expect charges == model_with_free(notes, order, [year_3, year_4], edit figures)

    // Which stops are accepted is checked against the model of stops, further up.
    refused = week.refused.map(message => mailed[message.heading.position - 1])
    accepted = order.filter(id => not refused.has(id))
    expect week.refused.all(message => message.refusal is :nothing_free(_) | :nothing_to_stop)
  }
}

// Its message may have another's ID, or be a reply to another.
data Tangled { note: Note, id: Few, replies_to: Few? }

test "however stops and requests copy each other, the free amount is all that's left" (
  messages: [Tangled; 8],
  year_3: Pot,
  year_4: Pot,
) {
  var ledger = Ledger { entries: [] }
  for number in 0..3 {
    file = messages.filter(each => each.note.weeks[number]).map(each => {
      message = note_as_mail(each.id, each.note)
      if each.replies_to is some(id) { replying_to("{id}", message) } else { message }
    })

    week = process(register_with(year_3, year_4), ledger, mailbox_of(file.join("")), Zone.new_utc())
    ledger = week.ledger
    ledger.check()
    for Notice { status, entry } in week.notices {
      if status is :new and entry.request.is_for_free_amount {
        expect entry.parts.all(part => part.charged == 0 and part.free == part.left)
      }
    }
  }
}
