// The forms for a request and a stop: lines such as "Amount: $500.00" in an owner's message.
import time { Date }
import ./form_lines { Field, Values }
import ./money { Money }
import ./quotes
import ./refusal { Refusal }
import ./schedule { Interval, PaymentCount }

pub data RequestForm {
  contract: Text,  // in capitals
  amount: Money?,  // none for whatever is still free
  count: PaymentCount = 1,
  has_payments_line: Bool = false,
  interval: Interval = :month,
  starts_on: Date? = none,
}

pub data StopForm {
  contract: Text,  // in capitals
  amount: Money?,  // none for all
  effective_on: Date? = none,
}

// A request's number of payments, and their interval.
pub type Payments = (Int, Interval)

// What the rules on copies and replies ask of either form.
pub trait Form: Copy + Equal {
  contract_number(self) -> Str uses nothing
  written_amount(self) -> Money? uses nothing  // none for the word free or all
  payments(self) -> Payments? uses nothing     // none for a stop
  day(self) -> Date? uses nothing              // from the First payment or Effective line
}

// How many of the optional parts it has: a series, and a day.
pub fn Form.detail_count(self) -> Int {
  is_series = @payments() is some((count, _)) and count > 1
  [is_series, @day() is not none].count(has => has)
}

pub RequestForm is Form {
  fn contract_number(self) -> Str { @contract }
  fn written_amount(self) -> Money? { @amount }
  fn payments(self) -> Payments? { (@count, @interval) }
  fn day(self) -> Date? { @starts_on }
}

pub StopForm is Form {
  fn contract_number(self) -> Str { @contract }
  fn written_amount(self) -> Money? { @amount }
  fn payments(self) -> Payments? { none }
  fn day(self) -> Date? { @effective_on }
}

pub type AnyForm = request(RequestForm) | stop(StopForm)

pub fn read(text: Str) -> AnyForm {
  values = form_lines.values_in(quotes.own_lines(text))
  if values.has(:stop) { :stop(parse_stop(values)) } else { :request(parse_request(values)) }
}

fn parse_request(values: Values) -> RequestForm {
  var form = RequestForm { contract: contract_in(values), amount: none }
  amount = values.get(:amount) else fail missing(:amount)
  if not amount.equals_no_case_ascii("free") {
    form.amount = parse_amount(amount) else fail bad(:amount)
  }

  if values.get(:payments) is some(digits) {
    form.count = parse_count(digits) else fail bad(:payments)
    form.has_payments_line = true
  } else if values.has(:interval) {
    fail missing(:payments)
  }

  if values.get(:interval) is some(word) {
    form.interval = Interval.all.first_where(interval => word.equals_no_case_ascii(interval.word))
      else fail bad(:interval)
  } else if form.count > 1 {
    fail missing(:interval)
  }

  if values.get(:start) is some(date) { form.starts_on = Date.parse(date) else fail bad(:start) }

  form
}

fn parse_stop(values: Values) -> StopForm {
  var form = StopForm { contract: contract_in(values), amount: none }
  if [Field.amount, :payments, :interval, :start].any(field => values.has(field)) {
    fail Refusal.mixed_forms
  }

  if not values[:stop].equals_no_case_ascii("all") {
    form.amount = parse_amount(values[:stop]) else fail bad(:stop)
  }

  if values.get(:effective) is some(date) {
    form.effective_on = Date.parse(date) else fail bad(:effective)
  }

  form
}

fn contract_in(values: Values) -> Text {
  contract = values.get(:contract) else fail missing(:contract)
  if contract.is_empty() { fail bad(:contract) }
  contract.upper_ascii()
}

fn parse_amount(text: Str) -> Money? {
  amount = try money.parse(text)
  if amount == 0 { none } else { amount }
}

fn parse_count(digits: Str) -> PaymentCount? { PaymentCount.of(try digits.parse_digits(10)) }

fn missing(field: Field) -> Refusal { :missing_line(field.label) }
fn bad(field: Field) -> Refusal { :bad_line(field.label, field.expected) }
