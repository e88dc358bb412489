// Runs several weeks of generated mail, and compares the outcome with a plain model of the spec.
import ./mailbox as mailboxes
import ./register as registers
import ./samples { mail, register_csv }
import ./schedule { Interval }

// The anniversaries are on 15 March and at the end of February.
table Account | number: Str | issued: Str  | anniversary: Int {
  mid_month   | "A-1"       | "2024-03-15" | 315
  leap_day    | "B-2"       | "2024-02-29" | 229
}

table DueDay | day: Int {
  before     | 14
  on         | 15
  short_end  | 28
  leap       | 29
  long_end   | 31
}

type Cents = Int where 30 <= it <= 200_000
type Count = Int where 1 <= it <= 30
type Hour = Int where 10 <= it <= 13
type Value = Int where 0 <= it <= 20_000
type Taken = Int where 0 <= it <= 500

// A series that starts in January 2027, which is in year 3 of both contracts.
data Ask {
  account: Account,
  hour: Hour,
  cents: Cents,
  count: Count,
  interval: Interval,
  due: DueDay,
}

// The register's figures in dollars, which both contracts share. They may change every week.
data Figures { year_3: Value, taken_in_3: Taken, year_4: Value? }
data Batch { asks: List<Ask>, figures: Figures, exports_old_mail: Bool }

fn ask_as_mail(id: Int, ask: Ask) -> Text {
  body = """
    Contract: {ask.account.number}
    Amount: {ask.cents / 100}.{(ask.cents % 100).zero_pad(2)}
    Payments: {ask.count}
    Every: {ask.interval.word}
    First payment: 2027-01-{ask.due.day}
    """
  mail("{id}", "4 Jan 2027 {ask.hour}:00", body)
}

fn figures_as_register(figures: Figures) -> Register {
  var text = register_csv([])
  for account in Account.all {
    start = "{account.number},ann@example.com,{account.issued}"
    text.add("{start},3,{figures.year_3},7.5,{figures.taken_in_3}\n")
    if figures.year_4 is some(value) { text.add("{start},4,{value},7.5,\n") }
  }

  registers.parse(text) catch e { panic("{e}") }
}

fn model_year(ask: Ask, payment: Int) -> Int {
  months = payment * match ask.interval {
    :month => 1
    :quarter => 3
    :half_year => 6
    :year => 12
  }

  year = 2027 + months / 12
  month = months % 12 + 1
  anniversary = if ask.account is :leap_day and year % 4 != 0 {
    228
  } else {
    ask.account.anniversary
  }

  year - 2024 + if month * 100 + ask.due.day >= anniversary { 1 } else { 0 }
}

fn model_allowance(figures: Figures, year: Int) -> Int {
  if year == 3 {
    return max(figures.year_3 * 15 / 2 - figures.taken_in_3 * 100, 0)
  }

  (figures.year_4 else figures.year_3) * 15 / 2
}

// Each request's free and charged cents by contract year, keyed by its Message-ID.
type Outcome = Map<Text, Map<Int, (Int, Int)>>

fn model(asks: [Ask], figures: Figures) -> Outcome {
  var outcome = Map<Text, Map<Int, (Int, Int)>>(), left = Map<(Account, Int), Int>()
  for hour in 10..=13 {
    for id, ask in asks {
      if ask.hour != hour { continue }
      var by_year = Map<Int, (Int, Int)>(), unpaid: Int = ask.cents
      for payment in 0..ask.count {
        cents = unpaid.ceil_div(ask.count - payment)
        unpaid -= cents
        year = model_year(ask, payment)
        edit pot = left.get_or_insert((ask.account, year), model_allowance(figures, year))
        free = min(cents, pot)
        pot -= free
        (had_free, had_charged) = by_year.get(year) else (0, 0)
        by_year[year] = (had_free + free, had_charged + cents - free)
      }

      outcome["{id}@example.com"] = by_year
    }
  }

  outcome
}

test "what the reports have said so far matches the model" (batches: List<Batch>) {
  var saved = Ledger { entries: [] }.encode(), asks = List<Ask>()
  var reported = Map<Text, Map<Int, (Int, Int)>>()
  for batch in batches.first_items(4) {
    old_count = asks.size
    asks.extend(batch.asks.first_items(8))
    var file = ""
    for id, ask in asks {
      if id >= old_count or batch.exports_old_mail { file.add(ask_as_mail(id, ask)) }
    }

    var chunk: List<u8>? = file.into_bytes()
    mailbox = mailboxes.read(() => chunk.take())
    week = process(figures_as_register(batch.figures), Ledger.parse(saved), mailbox, Zone.new_utc())
    saved = week.ledger.encode()

    // The clerk acts only on what's new or revised.
    for Notice { status, entry } in week.notices {
      id = entry.request.message_id else panic("each message has an ID")
      expect (status is :new) == not reported.has(id)
      if status is :repeated { continue }
      reported[id] =
        Map.of(entry.parts, part => (part.share.year, (part.free.units, part.charged.units)))
    }

    expect week.refused.is_empty()
    expect reported == model(asks, batch.figures)
  }
}
