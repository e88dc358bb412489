// The contract register, and the free allowance that it gives each contract year.
import csv
import time { Date }
import ./money { Dollars, Money }

pub type Percent = Decimal(4) where 0 <= it <= 100
type ContractYear = Int where it >= 1

// The contracts, by their numbers in capitals.
pub type Register = Map<Text, Contract>

pub data Contract {
  owner_email: Text,  // in lower case
  issued: Date,
  years: Map<Int, Terms>,
}

// What the register says about one contract year.
pub data Terms { value: Money, free_percent: Percent, taken_elsewhere: Money }

pub data Allowance {
  amount: Money,
  taken_elsewhere: Money,
  estimated_from: Int?,  // the year whose terms stand in, if this year has none yet
}

// What mailed requests may take free in the year.
pub fn Allowance.available(self) -> Money { max(@amount - @taken_elsewhere, 0) }

fn Terms.allowance(self) -> Money {
  // It's the percentage of the value, rounded down to a cent.
  claim result.units == @value.units * @free_percent.units / 1_000_000

  @value.mul_div(@free_percent.units, 1_000_000, :down) else never
}

// Returns none if the register has no terms for this year or an earlier one.
pub fn Contract.allowance(self, year: Int) -> Allowance? {
  claim if @years.get(year) is some(terms) {
    result is some(allowance)
      and allowance.amount == terms.allowance()
      and allowance.taken_elsewhere == terms.taken_elsewhere
      and allowance.estimated_from is none
  }

  claim (result is none) == every known, _ in @years { known > year }

  // A year without a row gets the latest earlier row's percentage of its value, and nothing
  // besides.
  claim if not @years.has(year) and result is some(allowance) {
    allowance.estimated_from is some(source)
      and @years.get(source) is some(terms)
      and source < year
      and (every known, _ in @years { known <= source or known > year })
      and allowance.amount == terms.allowance()
      and allowance.taken_elsewhere == 0
  }

  if @years.get(year) is some(terms) {
    return Allowance {
      amount: terms.allowance(),
      taken_elsewhere: terms.taken_elsewhere,
      estimated_from: none,
    }
  }

  latest = try @years.keys().filter(known => known < year).max()
  Allowance { amount: @years[latest].allowance(), taken_elsewhere: 0, estimated_from: latest }
}

// What was taken in other years, however little, makes no difference to this year's allowance.
pub proof fn nothing_carries_over(a: Contract, b: Contract, year: Int) {
  require every known: Int {
    a.years.get(known)?.value == b.years.get(known)?.value
      and a.years.get(known)?.free_percent == b.years.get(known)?.free_percent
  }

  require a.years.get(year)?.taken_elsewhere == b.years.get(year)?.taken_elsewhere

  claim a.allowance(year) == b.allowance(year)
}

data Row {
  contract: Text,
  owner_email: Text,
  issue_date: Date,
  year: ContractYear,
  value: Money,
  free_percent: Percent,
  free_taken_elsewhere: Money?,
}

Row is csv.Csv

pub table Problem | message: LogLine {
  no_number       | "the contract number is blank"
  conflict        | "the owner_email or issue_date differs from this contract's earlier rows"
  repeated_year   | "this contract already has a row for that year"
}

pub data BadRow { line: Int, problem: Problem }

BadRow is Shown {
  fn text(self) -> LogLine { "line {@line}: {@problem.message}" }
}

pub data NoColumn { name: Text }

NoColumn is Shown {
  fn text(self) -> LogLine { "it has no column called {@name}" }
}

// Reads CSV that has a row for each contract year whose value is known.
pub fn parse(text: Str) -> Register {
  var register = Map<Text, Contract>(), reader = csv.named_reader(text, ',')
  reader.rename_columns(name => name.trim().lower_ascii())
  for name in csv.column_names<Row>() {
    if not reader.names.has(name) { fail NoColumn { name } }
  }

  while reader.next() {
    row = reader.decode<Row>(csv.RecordOptions { trim_cells: true })
    add_row(edit register, row) catch problem { fail BadRow { line: reader.line, problem } }
  }

  register
}

fn add_row(edit register: Register, row: Row) {
  if row.contract.is_empty() { fail Problem.no_number }
  owner_email = row.owner_email.lower_ascii()
  edit contract = register.get_or_insert(row.contract.upper_ascii(), Contract {
    owner_email,
    issued: row.issue_date,
    years: Map(),
  })

  if contract.owner_email != owner_email or contract.issued != row.issue_date {
    fail Problem.conflict
  }

  if contract.years.has(row.year) { fail Problem.repeated_year }

  contract.years[row.year] = Terms {
    value: row.value,
    free_percent: row.free_percent,
    taken_elsewhere: row.free_taken_elsewhere else 0,
  }
}
