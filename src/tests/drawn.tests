// Mail and registers that tests generate, and quick ways to run them.
import zone { Zone }
import ../ledger { Ledger }
import ../old_entries
import ../register { Register }
import ../schedule { Interval }
import ../week { Week }
import ./samples { mail, mailbox_of, register_of }

// The anniversaries are on 15 March and at the end of February.
pub table Account | number: Str | issued: Str  | anniversary: Int {
  mid_month       | "A-1"       | "2024-03-15" | 315
  leap_day        | "B-2"       | "2024-02-29" | 229
}

pub table DueDay | day: Int {
  before         | 14
  on             | 15
  short_end      | 28
  leap           | 29
  long_end       | 31
}

type Cents = Int where 30 <= it <= 200_000
type Count = Int where 1 <= it <= 30
pub type Hour = Int where 10 <= it <= 13

// A series that starts in January 2027, which is in year 3 of both contracts.
pub data DrawnRequest {
  account: Account,
  hour: Hour,
  cents: Cents,
  count: Count,
  interval: Interval,
  due: DueDay,
}

pub fn DrawnRequest.form(self) -> Text {
  """
    Contract: {@account.number}
    Amount: {@cents / 100}.{(@cents % 100).zero_pad(2)}
    Payments: {@count}
    Every: {@interval.word}
    First payment: 2027-01-{@due.day}
    """
}

pub fn DrawnRequest.mail(self, id: Int) -> Text { mail("{id}", "4 Jan 2027 {@hour}:00", @form()) }

type Value = Int where 0 <= it <= 20_000
type Taken = Int where 0 <= it <= 500

// The register's figures in dollars, which both contracts share. They may change every week.
pub data Figures { year_3: Value, taken_in_3: Taken, year_4: Value? }

pub fn figures_as_register(figures: Figures) -> Register {
  var rows = List<Text>()
  for account in Account.all {
    start = "{account.number},ann@example.com,{account.issued}"
    rows.push("{start},3,{figures.year_3},7.5,{figures.taken_in_3}")
    if figures.year_4 is some(value) { rows.push("{start},4,{value},7.5,") }
  }

  register_of(rows.map(row => row[..]))
}

// Whole dollars from a small range, so that stops often name a free amount's figure.
pub type Few = Int where 1 <= it <= 4
pub type Pot = Int where 0 <= it <= 6
pub type Month = Int where 1 <= it <= 4

// Payments are due on the 20th, so from March they're in year 4.
pub type DrawnForm =
  | series(dollars_each: Few, count: Few, month: Month)
  | free(month: Month)
  | stop(dollars: Few?, month: Month?)

// It's received on 4 January. `weeks` says which exports have it.
pub data DrawnMessage { form: DrawnForm, hour: Hour, weeks: [Bool; 3] }

pub fn DrawnMessage.mail(self, id: Int) -> Text {
  form = match @form {
    :series(dollars_each, count, month) => "Amount: {dollars_each * count}\nPayments: {count}\nEvery: month\nFirst payment: 2027-0{month}-20"
    :free(month) => "Amount: free\nFirst payment: 2027-0{month}-20"
    :stop(dollars, month) => (if dollars is some(figure) { "Stop: {figure}" } else { "Stop: all" })
      + if month is some(from) { "\nEffective: 2027-0{from}-10" } else { "" }
  }

  mail("{id}", "4 Jan 2027 {@hour}:00", "Contract: A-1\n{form}")
}

pub fn register_with(year_3: Pot, year_4: Pot) -> Register {
  register_of([
    "A-1,ann@example.com,2024-03-15,3,{year_3 + 1},100,1",
    "A-1,ann@example.com,2024-03-15,4,{year_4},100,",
  ])
}

// One week's work in UTC, with no machine to run it on.
pub fn week_of(register: Register, ledger: Ledger, file: Str) -> Week {
  week.process(register, ledger, mailbox_of(file), Zone.new_utc())
}

// Runs each export in turn, and returns the cents of each request in the ledger.
pub fn amounts_charged(files: [Text]) -> List<Int> {
  register = figures_as_register(Figures { year_3: 10_000, taken_in_3: 0, year_4: none })
  var ledger = Ledger { entries: [] }
  for file in files { ledger = week_of(register, ledger, file).ledger }

  ledger.entries.map(entry => entry.request.schedule.amount.units)
}

fn owned_by(address: Str) -> Register {
  rows = Account.all.map(account => "{account.number},{address},{account.issued},3,9000,10,")
  register_of(rows.map(row => row[..]))
}

// Runs a first export, and then a second once the owner's address is `address`. With `forgets_ids`,
// the ledger between them is one that an earlier version would have saved.
pub fn second_week(first: Str, second: Str, address: Str, forgets_ids: Bool = false) -> Week {
  var ledger = Ledger { entries: [] }
  ledger = week_of(owned_by("ann@example.com"), ledger, first).ledger
  for edit entry in ledger.entries {
    if forgets_ids { entry.request.recorded_id = none }
  }

  matched = old_entries.match_up(ledger, mailbox_of(second), Zone.new_utc())
  week.process(owned_by(address), matched.ledger, matched.mailbox, Zone.new_utc())
}
