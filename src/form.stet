// The forms for a request and a stop: lines such as "Amount: $500.00" in an owner's message.
import time { Date }
import unicode
import ./money { Money }
import ./refusal { Refusal }
import ./schedule { Interval, PaymentCount }

pub data RequestForm {
  contract: Text,  // in capitals
  amount: Money?,  // none for whatever is still free
  count: PaymentCount = 1,
  has_payments_line: Bool = false,
  interval: Interval = :month,
  starts_on: Date? = none,
}

// How many of the optional parts it has: a series, and a date.
pub fn RequestForm.detail_count(self) -> Int {
  [@count > 1, @starts_on is not none].count(has => has)
}

pub data StopForm {
  contract: Text,  // in capitals
  amount: Money?,  // none for all
  effective_on: Date? = none,
}

pub fn StopForm.detail_count(self) -> Int {
  if @effective_on is none { 0 } else { 1 }
}

pub type AnyForm = request(RequestForm) | stop(StopForm)

table Field | label: Str      | expected: Str {
  contract  | "Contract"      | "a contract number"
  amount    | "Amount"        | "dollars and cents above zero, such as $1,500.00"
  payments  | "Payments"      | "a whole number above zero"
  interval  | "Every"         | "month, quarter, half year or year"
  start     | "First payment" | "a date such as 2027-03-01"
  stop      | "Stop"          | "a request's amount, or all"
  effective | "Effective"     | "a date such as 2027-03-01"
}

const request_fields = [Field.contract, :amount, :payments, :interval, :start]
const optional_fields = [Field.payments, :interval, :start, :stop, :effective]

fn Field.missing(self) -> Refusal { :missing_line(@label) }
fn Field.bad(self) -> Refusal { :bad_line(@label, @expected) }

// Whether the line is the label and then a number, with at most some punctuation between.
fn Field.is_before_number_in(self, line: Str) -> Bool {
  begins_with(line, @label)
    and line.bytes[@label.size..].first_where(byte => byte.is_letter() or byte.is_digit())
      is some(next)
    and next.is_digit()
}

// Whether the line begins with the label's whole words, with no colon next.
fn Field.lacks_colon_in(self, line: Str) -> Bool {
  var rest = line
  for word in @label.words() {
    if not begins_with(rest, word) { return false }
    after = rest[word.size..]
    if after.chars.first() is some(next) and (unicode.is_letter(next) or next.is_digit()) {
      return false
    }

    rest = unicode.trim(after)
  }

  not rest.starts_with(":")
}

pub fn read(text: Str) -> AnyForm {
  lines = own_lines(text)
  is_stop = lines.any(line => {
    split_label(line) is some((label, _)) and label.equals_no_case_ascii(Field.stop.label)
  })

  if is_stop { :stop(parse_stop(lines)) } else { :request(parse_request(lines)) }
}

fn parse_request(lines: [Str]) -> RequestForm {
  (values, nearby) = field_values(lines, request_fields)
  if not values.has(:contract) and not values.has(:amount) { fail Refusal.no_form }
  check_colons(lines, nearby, values, [:payments, :start])

  var form = RequestForm { contract: contract_in(values), amount: none }
  amount = values.get(:amount) else fail Field.amount.missing()
  if not amount.equals_no_case_ascii("free") {
    form.amount = parse_amount(amount) else fail Field.amount.bad()
  }

  if values.get(:payments) is some(digits) {
    form.count = parse_count(digits) else fail Field.payments.bad()
    form.has_payments_line = true
  } else if values.has(:interval) {
    fail Field.payments.missing()
  }

  if values.get(:interval) is some(word) {
    form.interval = Interval.all.first_where(interval => word.equals_no_case_ascii(interval.word))
      else fail Field.interval.bad()
  } else if form.count > 1 {
    fail Field.interval.missing()
  }

  if values.get(:start) is some(date) {
    form.starts_on = Date.parse(date) else fail Field.start.bad()
  }

  form
}

fn parse_stop(lines: [Str]) -> StopForm {
  (values, nearby) = field_values(lines, Field.all)
  check_colons(lines, nearby, values, [:payments, :start, :effective])

  var form = StopForm { contract: contract_in(values), amount: none }
  if [Field.amount, :payments, :interval, :start].any(field => values.has(field)) {
    fail Refusal.mixed_forms
  }

  if not values[:stop].equals_no_case_ascii("all") {
    form.amount = parse_amount(values[:stop]) else fail Field.stop.bad()
  }

  if values.get(:effective) is some(date) {
    form.effective_on = Date.parse(date) else fail Field.effective.bad()
  }

  form
}

// A form is valid without the optional fields, so nothing else would show that one was mistyped.
// Those that are `numbered` are recognized anywhere by their number, and the rest only `nearby`.
fn check_colons(lines: [Str], nearby: [Str], values: Map<Field, Text>, numbered: [Field]) {
  for field in numbered {
    if not values.has(field) and lines.any(line => field.is_before_number_in(line)) {
      fail Refusal.no_colon(field.label)
    }
  }

  for field in optional_fields {
    if not values.has(field) and nearby.any(line => field.lacks_colon_in(line)) {
      fail Refusal.no_colon(field.label)
    }
  }
}

fn contract_in(values: Map<Field, Text>) -> Text {
  contract = values.get(:contract) else fail Field.contract.missing()
  if contract.is_empty() { fail Field.contract.bad() }
  contract.upper_ascii()
}

fn parse_amount(text: Str) -> Money? {
  amount = try money.parse(text)
  if amount == 0 { none } else { amount }
}

fn parse_count(digits: Str) -> PaymentCount? { PaymentCount.of(try digits.parse_digits(10)) }

// Returns the trimmed lines that come before any earlier mail that's quoted without >. Otherwise a
// reply such as "Has this been paid?" would be charged as a new request.
fn own_lines(text: Str) -> List<Str> {
  var lines = List<Str>(), is_below_form = false, has_header = false
  written = text.lines().map(line => unicode.trim(line))
  for at, line in written {
    // Below a line of the form, From and To may as well be an owner's dates or accounts.
    if at == 0 or written[at - 1].is_empty() { has_header = has_sent_or_subject(written[at..]) }
    if introduces_marked_quote(written[at..]) {
      lines.push("")
      continue
    }

    if starts_quoted_mail(line) { break }
    if (has_header or not is_below_form) and starts_header(written[at..]) { break }
    is_below_form = is_below_form or is_field_line(line)
    lines.push(line)
  }

  lines
}

fn is_field_line(line: Str) -> Bool {
  split_label(line) is some((label, _)) and field_called(label, Field.all) is not none
}

fn is_attribution(line: Str) -> Bool {
  (line.cut_last(' ').1 else line).equals_no_case_ascii("wrote:")
}

// The > marks show where such a quote ends, so the owner may go on below it.
fn introduces_marked_quote(lines: [Str]) -> Bool {
  is_attribution(lines[0])
    and lines[1..].first_where(line => not line.is_empty()) is some(next)
    and next.starts_with(">")
}

fn starts_quoted_mail(line: Str) -> Bool {
  if is_attribution(line) { return true }
  line.starts_with("--")
    and ["original message", "forwarded"].any(words => line.lower_ascii().contains(words))
}

fn starts_header(lines: [Str]) -> Bool {
  begins_with(lines[0], "from:")
    and lines.get(1) is some(next)
    and ["sent:", "date:", "to:", "subject:"].any(name => begins_with(next, name))
}

// Looks only at the first paragraph of the lines.
fn has_sent_or_subject(lines: [Str]) -> Bool {
  paragraph = lines[..lines.find_where(line => line.is_empty()) else lines.size]
  paragraph.any(line => begins_with(line, "sent:") or begins_with(line, "subject:"))
}

fn begins_with(line: Str, start: Str) -> Bool {
  line.first_bytes(start.size).equals_no_case_ascii(start)
}

// A line with an unknown label is refused if it's in a paragraph with the form's lines, since it
// may be one of them misspelled. Many mail programs double-space a form, so the same goes for the
// next paragraph, if that has only lines like the form's. Elsewhere, as in a signature, it's
// ignored. This also returns the lines of the form's paragraphs, and of the one after each.
fn field_values(lines: [Str], fields: [Field]) -> (Map<Field, Text>, List<Str>) {
  var values = Map<Field, Text>(), nearby = List<Str>(), follows_form = false
  for paragraph in lines.split_where(line => line.is_empty()) {
    if paragraph.is_empty() { continue }
    labeled = paragraph.filter_map(line => split_label(line))
    has_field = labeled.any(((label, _)) => field_called(label, fields) is not none)
    if follows_form and not has_field and paragraph.all(line => looks_like_field(line)) {
      fail Refusal.unknown_line(labeled[0].0)
    }

    if has_field or follows_form { nearby.extend(paragraph) }
    follows_form = has_field
    if not has_field { continue }
    for (label, value) in labeled {
      if field_called(label, fields) is some(field) {
        if values.has(field) { fail Refusal.repeated_line(field.label) }
        values[field] = value
      } else if value.bytes.any(byte => byte.is_letter() or byte.is_digit()) {
        fail Refusal.unknown_line(label)
      }
    }
  }

  (values, nearby)
}

// Whether a trimmed line is one to three words of letters, a colon, a space and a value.
fn looks_like_field(line: Str) -> Bool {
  (label, some(rest)) = line.cut(':') else return false
  words = unicode.words(label)
  1 <= words.size <= 3
    and words.all(word => word.chars.all(c => unicode.is_letter(c)))
    and rest.chars.first() is some(next)
    and next.is_space()
}

// A label is whatever comes before a colon, unless the line is quoted.
fn split_label(line: Str) -> (Str, Str)? {
  if line.starts_with(">") { return none }
  (label, value) = line.cut(':')
  (unicode.trim(label), unicode.trim(try value))
}

fn field_called(label: Str, fields: [Field]) -> Field? {
  fields.first_where(field => label.equals_no_case_ascii(field.label))
}
