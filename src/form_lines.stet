// Finds a form's lines among an owner's words, and refuses those that look like a slip in one.
import unicode
import ./refusal { Refusal }

// A field is optional if a form can be valid without it, and numbered if its label and a number
// are enough to recognize it.
pub table Field | label: Str      | is_optional: Bool | is_numbered: Bool | expected: Str {
  contract      | "Contract"      | false             | false             | "a contract number"
  amount        | "Amount"        | false             | false             | "dollars and cents above zero, such as $1,500.00"
  payments      | "Payments"      | true              | true              | "a whole number above zero"
  interval      | "Every"         | true              | false             | "month, quarter, half year or year"
  start         | "First payment" | true              | true              | "a date such as 2027-03-01"
  stop          | "Stop"          | true              | false             | "a request's amount, or all"
  effective     | "Effective"     | true              | true              | "a date such as 2027-03-01"
}

pub type Values = Map<Field, Str>

// Takes trimmed lines. Fails with the first of these checks that they don't pass.
pub fn values_in(lines: [Str]) -> Values {
  // Without a Stop line, Effective is an unknown label.
  is_stop = lines.any(line => field_in(line) is some(:stop))
  fields = Field.all.filter(field => is_stop or field is not :effective)
  near = lines_near_form(lines, fields)
  check_labels(near)
  var values = Map<Field, Str>()
  for line in near {
    if line.field is some(field) { values[field] = line.value }
  }

  if not [Field.contract, :amount, :stop].any(field => values.has(field)) { fail Refusal.no_form }

  // Nothing else would show that an optional line had been mistyped.
  left_out = Field.all.filter(field => field.is_optional and not values.has(field))
  check_numbers(lines, left_out.filter(field => field.is_numbered and fields.has(field)))
  check_words(near, left_out)
  values
}

// What a paragraph near the form is to it.
type Place =
  | in_form    // it has a line of the form
  | like_form  // it comes next, and all its lines look like a form's, as if that were double-spaced
  | next       // it comes next, and has other lines

// `label` is none if the line has no colon or is quoted, and `field` if it isn't one of the form's.
data NearLine { text: Str, place: Place, label: Str? = none, field: Field? = none, value: Str = "" }

fn NearLine.of(text: Str, place: Place, fields: [Field]) -> NearLine {
  (label, value) = split_label(text) else return NearLine { text, place }
  NearLine { text, place, label, field: field_called(label, fields), value }
}

// The lines of the form's paragraphs, and of the one after each. Others, such as a signature's, may
// have any labels.
fn lines_near_form(lines: [Str], fields: [Field]) -> List<NearLine> {
  var near = List<NearLine>(), last_place: Place? = none
  for paragraph in lines.split_where(line => line.is_empty()) {
    if paragraph.is_empty() { continue }
    last_place = place_of(paragraph, last_place, fields)
    place = last_place else continue
    for line in paragraph { near.push(NearLine.of(line, place, fields)) }
  }

  near
}

fn place_of(paragraph: [Str], last_place: Place?, fields: [Field]) -> Place? {
  if paragraph.any(line => field_in(line, fields) is not none) { return :in_form }
  if last_place is not some(:in_form) { return none }
  if paragraph.all(line => looks_like_field(line)) { :like_form } else { :next }
}

// An unknown label is refused, since it may be one of the form's misspelled.
fn check_labels(near: [NearLine]) {
  var seen = List<Field>()
  for line in near {
    label = line.label else continue
    if line.field is some(field) {
      if seen.has(field) { fail Refusal.repeated_line(field.label) }
      seen.push(field)
    } else if line.place is :like_form or (line.place is :in_form and has_word(line.value)) {
      fail Refusal.unknown_line(label)
    }
  }
}

fn has_word(value: Str) -> Bool { value.bytes.any(byte => byte.is_letter() or byte.is_digit()) }

// "Payments 6" is a slip wherever it is.
fn check_numbers(lines: [Str], left_out: [Field]) {
  for field in left_out {
    if lines.any(line => field.is_before_number_in(line)) { fail Refusal.no_colon(field.label) }
  }
}

// "Payments six" is one only near the form, since further off it's likelier to start a sentence.
fn check_words(near: [NearLine], left_out: [Field]) {
  for field in left_out {
    if near.any(line => line.field is none and field.lacks_colon_in(line.text)) {
      fail Refusal.no_colon(field.label)
    }
  }
}

// Whether the line is the label and then a number, with at most some punctuation between.
fn Field.is_before_number_in(self, line: Str) -> Bool {
  begins_with(line, @label)
    and line.bytes[@label.size..].first_where(byte => byte.is_letter() or byte.is_digit())
      is some(next)
    and next.is_digit()
}

// Whether the line begins with the label's whole words, with no colon next.
fn Field.lacks_colon_in(self, line: Str) -> Bool {
  var rest = line
  for word in @label.words() {
    if not begins_with(rest, word) { return false }
    after = rest[word.size..]
    if after.chars.first() is some(next) and (unicode.is_letter(next) or next.is_digit()) {
      return false
    }

    rest = unicode.trim(after)
  }

  not rest.starts_with(":")
}

// Whether a trimmed line is one to three words of letters, a colon, a space and a value.
fn looks_like_field(line: Str) -> Bool {
  (label, some(rest)) = line.cut(':') else return false
  words = unicode.words(label)
  1 <= words.size <= 3
    and words.all(word => word.chars.all(c => unicode.is_letter(c)))
    and rest.chars.first() is some(next)
    and next.is_space()
}

// A label is whatever comes before a colon, unless the line is quoted.
fn split_label(line: Str) -> (Str, Str)? {
  if line.starts_with(">") { return none }
  (label, value) = line.cut(':')
  (unicode.trim(label), unicode.trim(try value))
}

pub fn field_in(line: Str, fields: [Field] = Field.all) -> Field? {
  (label, _) = try split_label(line)
  field_called(label, fields)
}

fn field_called(label: Str, fields: [Field]) -> Field? {
  fields.first_where(field => label.equals_no_case_ascii(field.label))
}

pub fn begins_with(line: Str, start: Str) -> Bool {
  line.first_bytes(start.size).equals_no_case_ascii(start)
}
