import ./tests/samples { day }

const single = "Contract: A-1\nAmount: 500\n"

fn parse(text: Str) -> RequestForm {
  :request(form) = read(text) else panic("that's a stop")
  form
}

test "a single withdrawal needs only a contract and an amount" {
  expect parse(
    "Dear desk,\r\nMy request:\r\n  CONTRACT : a-1\r\namount:\u{a0}$500\r\nThanks :)\r\n"
  ) == RequestForm { contract: "A-1", amount: 500 }
}

test "the amount may be the word free, in any case" {
  expect parse("Contract: A-1\nAmount: {each("free", "FREE", " Free ")}")
    == RequestForm { contract: "A-1", amount: none }
}

test "a series says how many payments, how often and from when" {
  expect parse("{single}Payments: 4\nEvery: Half year\n\nFirst payment: 2027-02-01")
    == RequestForm {
      contract: "A-1",
      amount: 500,
      count: 4,
      has_payments_line: true,
      interval: :half_year,
      starts_on: day("2027-02-01"),
    }
}

test "a form that's incomplete or unclear is refused" {
  (text, reason) = each(
    ("Hello", "It has no Contract or Amount line outside quoted mail."),
    ("Amount: 5", "The Contract line is missing."),
    ("Contract: A-1", "The Amount line is missing."),
    ("{single}Payments: 2", "The Every line is missing."),
    ("{single}Every: month", "The Payments line is missing."),
    ("{single}\nAmount: 600", "It has more than one Amount line."),
    ("{single}Frist payment: 2027-06-01", "The form has no line called Frist payment."),
    ("{single}1st payment: 2027-06-01", "The form has no line called 1st payment."),
    ("{single}Date of first payment: June", "The form has no line called Date of first payment."),
  )
  _ = parse(text) catch refusal {
    expect refusal.reason() == reason
    return
  }

  expect false
}

test "a value that can't be read is refused" {
  (text, field) = each(
    ("Contract:\nAmount: 5", Field.contract),
    ("Contract: A-1\nAmount: 0.00", Field.amount),
    ("Contract: A-1\nAmount: 500 each", Field.amount),
    ("Contract: A-1\nAmount: $free", Field.amount),
    ("Contract: A-1\nAmount: free 500", Field.amount),
    ("Contract: A-1\nAmount: all", Field.amount),
    ("Contract: A-1\nStop: free", Field.stop),
    ("{single}Payments: 0", Field.payments),
    ("{single}Payments: 99999999999999999999", Field.payments),
    ("{single}Payments: 2\nEvery: fortnight", Field.interval),
    ("{single}First payment: 02/03/2027", Field.start),
  )
  expect parse(text) fails :bad_line(label, _) and label == field.label
}

test "a signature's labels are ignored" {
  expect parse("{single}\nAnn\nPhone: 555 0100") == RequestForm { contract: "A-1", amount: 500 }
}

test "a mislabeled line below a blank line is refused" {
  (text, label) = each(
    ("Contract: A-1\n\nAmount: $3,000.00\n\nStart date: 2027-04-01\n\nThanks", "Start date"),
    ("{single}\nNumber of payments: 6\nFrequency: monthly", "Number of payments"),
  )
  expect parse(text) fails :unknown_line(found) and found == label
}

table Word | text: Str {
  capital  | "Start"
  lower    | "date"
  short    | "a"
  accented | "D\u{e9}but"
}

table Gap  | text: Str {
  unspaced | "\n"
  double   | "\n\n"
  triple   | "\r\n\r\n\r\n"
  padded   | "\n \u{a0}\n"
}

type LaterLine = Int where 1 <= it <= 4

test "however a form is spaced, it reads the same, and a mislabeled line in it is refused" (
  gaps: [Gap; 5],
  first_word: Word,
  more_words: [Word?; 2],
  mislabeled: LaterLine,
) {
  label = ([first_word.text] + more_words.filter_map(word => word?.text)).join(" ")
  colon = each(": ", ":  ", ":\u{a0}", " : ")
  lines = [
    "Contract: A-1",
    "Amount: 500",
    "Payments: 2",
    "Every: year",
    "First payment: 2027-02-01",
  ]
  var right = "", wrong = ""
  for at, line in lines {
    right.add("{line}{gaps[at].text}")
    wrong.add(
      if at == mislabeled { "{label}{colon}{line.cut_last(' ').1 else ""}" } else { copy line }
    )
    wrong.add(gaps[at].text)
  }

  expect parse(right) == parse(lines.join("\n"))
  expect parse(wrong) fails :unknown_line(found) and found == label
}

test "any other paragraph below the form is ignored" {
  below = each(
    "Thanks, Ann\n\nPhone: 555 0100",
    "Phone: 555 0100\nThanks, Ann",
    "On Wed, Jan 6, 2027 at 9:00 AM The Desk <desk@example.com>\nwrote:\n\n> Please send the form.",
    "Please call me on: 555 0100",
    "Line 2: High Street",
    "E-mail: ann@example.com",
    "https://example.com",
    "Regards:",
    ": Ann",
    "> Start date: 2027-04-01",
  )
  expect parse("Phone: 555 0100\n\n{single}\n{below}")
    == RequestForm { contract: "A-1", amount: 500 }
}

test "quoted mail isn't a request" {
  quoted = each(
    "> Contract: A-1\n> Amount: 500",
    "On Monday, Ann <ann@example.com> wrote:\n\n{single}",
    "-----Original Message-----\n\n{single}",
    "---------- Forwarded message ---------\n\n{single}",
    "From: Ann\nSent: Monday\n\n{single}",
  )
  expect parse("Has this been paid?\n\n{quoted}") fails :no_form
  expect parse("Contract: B-2\nAmount: 7\n\n{quoted}") == RequestForm { contract: "B-2", amount: 7 }
}

test "what an owner writes below a quote is read" {
  quote = "On Monday at 09:15, Desk <desk@example.com> wrote:\n> How many payments?\n"
  expect parse("{quote}\n{single}") == RequestForm { contract: "A-1", amount: 500 }
  expect parse("{single}\n{quote}\nPayments: 6\nEvery: month")
    == RequestForm { contract: "A-1", amount: 500, count: 6, has_payments_line: true }
}

table Introduction | text: Str {
  bare             | ""
  one_line         | "On Monday at 09:15, Desk wrote:\n"
  spaced           | "On Monday at 09:15, Desk wrote:\n\n"
  wrapped          | "\nOn Monday at 09:15, Desk <desk@example.com>\nwrote:\n\n"
}

test "a quote that's marked by > changes nothing, wherever it comes among the form's lines" (
  quotes: [Introduction?; 6],
) {
  lines = [
    "Contract: A-1",
    "Amount: 500",
    "Payments: 2",
    "Every: year",
    "First payment: 2027-02-01",
    "",
  ]
  var text = ""
  for at, line in lines {
    if quotes[at] is some(quote) { text.add("{quote.text}> Contract: B-2\n>\n> Amount: 7\n") }
    text.add("{line}\n")
  }

  expect parse(text) == parse(lines.join("\n"))
}

test "a date that lacks its colon isn't passed over" {
  expect parse("{single}First payment 2027-06-01") fails _
}

test "whatever stands in for the colon, an optional line isn't passed over" {
  (label, value) = each(("Payments", "6"), ("First payment", "2027-06-01"))
  mark = each("", " ", "\t", " - ", "=", "; ", ". ", " \u{2013} ", "\u{ff1a}")
  line = "{each(copy label, label.upper_ascii())}{mark}{value}"
  _ = parse("{single}{each("", "\n")}{line}") catch refusal {
    expect refusal.reason() == "The {label} line has no colon."
    return
  }

  expect false
}

test "a sentence that starts like an optional line is only a sentence further down" {
  sentence =
    each("Payments go to account 1234", "Every 1 of you", "Payments", "Effective 2027-04-01")
  expect parse("{single}{sentence}") fails :no_colon(_)
  expect parse("{single}\nThanks\n\n{sentence}") == RequestForm { contract: "A-1", amount: 500 }
}

expect parse("{single}Contract 1 is mine") == RequestForm { contract: "A-1", amount: 500 }
expect parse("{single}\nThanks\n\nPayments 6") fails :no_colon("Payments")
expect parse("{single}Payments per year: 6") fails :unknown_line("Payments per year")

const stop_all = "Contract: A-1\nStop: all\n"

test "a stop names an amount or all, and may have a date" {
  expect read("Contract: a-1\nStop: $6,000.00") == :stop(StopForm { contract: "A-1", amount: 6000 })
  expect read("stop : ALL\n\neffective: 2027-05-01\n\ncontract: a-1\n\n> Amount: 5")
    == :stop(StopForm { contract: "A-1", amount: none, effective_on: day("2027-05-01") })
}

test "a stop that's incomplete or unclear is refused" {
  mixed = "It mixes a stop with a request."
  bad_stop = "The Stop line must be a request's amount, or all."
  (text, reason) = each(
    ("Stop: all", "The Contract line is missing."),
    ("{stop_all}Stop: 5", "It has more than one Stop line."),
    ("{stop_all}Efective: 2027-05-01", "The form has no line called Efective."),
    ("{stop_all}\nAs of: 2027-05-01", "The form has no line called As of."),
    ("{stop_all}Effective 2027-05-01", "The Effective line has no colon."),
    ("{stop_all}First payment 2027-05-01", "The First payment line has no colon."),
    ("{single}\nThanks\n\nStop: yes\nEffective: soon", mixed),
    ("{stop_all}Payments: 2", mixed),
    ("{stop_all}Every: month", mixed),
    ("{stop_all}First payment: 2027-05-01", mixed),
    ("Contract: A-1\nStop: yes\nEffective: soon", bad_stop),
    ("Contract: A-1\nStop: 0.00", bad_stop),
    ("Contract: A-1\nStop:", bad_stop),
    ("{stop_all}Effective: soon", "The Effective line must be a date such as 2027-03-01."),
    ("{stop_all}Effective:", "The Effective line must be a date such as 2027-03-01."),
  )
  expect read(text) fails refusal and refusal.reason() == reason
}

test "without a Stop line of its own, Effective is an unknown label" {
  expect parse("{single}{each("", "\n")}effective: 2027-04-01") fails :unknown_line("effective")
  below = each(
    "\nThanks\n\nEffective: 2027-04-01\nPhone: 555 0100",
    "Please stop all payments.",
    "> Stop: all",
    "\nOn Monday, Ann wrote:\n\n{stop_all}",
  )
  expect parse("{single}{below}") == RequestForm { contract: "A-1", amount: 500 }
}

// Where a line is put: among the form's lines, in the next paragraph, further down, or above it.
table Place    | before: Str          | after: Str | is_near: Bool {
  first        | ""                   | "\n"       | true
  last         | "\n"                 | ""         | true
  next         | "\n\n"               | ""         | true
  late_in_next | "\n\n \n\nThanks,\n" | "\nAnn"    | true
  further      | "\n\nThanks\n\n"     | ""         | false
  above        | ""                   | "\n\n"     | false
}

fn Place.put(self, line: Str, form: Str) -> Text {
  if @before.is_empty() { "{line}{@after}{form}" } else { "{form}{@before}{line}{@after}" }
}

table Mark   | text: Str {
  space      | " "
  tab        | "\t"
  hard_space | "\u{a0}"
  comma      | ", "
  dash       | "-"
  wide_colon | "\u{ff1a}"
}

const optional_lines = [
  ("Payments", "Contract: A-1\nAmount: 5\nPayments: 1"),
  ("Every", "Contract: A-1\nAmount: 5\nPayments: 2\nEvery: year"),
  ("First payment", "Contract: A-1\nAmount: 5\nFirst payment: 2027-02-01"),
  ("Stop", "Contract: A-1\nStop: all"),
  ("Effective", "Contract: A-1\nStop: all\nEffective: 2027-02-01"),
]

test "a label without its colon is refused in or just below any form that lacks that line" (
  words: List<(Mark, Word)>,
  is_upper_case: Bool,
  space: Mark,
) {
  label = each(optional_lines).0
  form = each(optional_lines).1
  place = each(Place.all)
  typed = label.replace(" ", if space is :hard_space { " \u{a0}" } else { " " })
  line = (if is_upper_case { typed.upper_ascii() } else { typed })
    + words.map(((mark, word)) => "{mark.text}{word.text}").join("")
  if place.is_near and not form.contains("{label}:") {
    expect read(place.put(line, form)) fails :no_colon(found) and found == label
  } else {
    expect read(place.put(line, form)) == read(form)
  }
}

test "a longer word that starts like a label isn't one" (ending: Word, place: Place) {
  line = "{each(optional_lines).0}{each(ending.text, "\u{e9}")} stays as it is"
  expect read(place.put(line, single.trim())) == read(single)
}

table Header | label: Str {
  from       | "From"
  to         | "To"
  date       | "Date"
  cc         | "Cc"
}

// What the text reads as, or why it's refused.
fn outcome(text: Str) -> Text { "{read(text) catch refusal { return refusal.reason() }}" }

test "below a line of the form, a header without Sent or Subject is as any unknown labels are" (
  headers: List<Header>,
  gaps: [Gap; 6],
  place: LaterLine,
) {
  lines = each(
    ["Contract: A-1", "Amount: 500", "Payments: 2", "Every: year", "First payment: 2027-02-01"],
    ["Stop: all", "Thanks, Ann", "Contract: A-1", "Thanks again", "Effective: 2027-02-01"],
  )
  block = ([Header.from] + headers).map(header => "{header.label}: my bank").join("\n")
  var text = "Subject: my form\n\n"
  for at, line in lines {
    if at == place { text.add("{block}{gaps[5].text}") }
    text.add("{line}{gaps[at].text}")
  }

  expect outcome(text) == outcome(text.replace("From", "Source")).replace("Source", "From")
}

test "a header is quoted mail above the form, or below it with Sent or Subject" (
  headers: List<Header>,
  gap: Gap,
) {
  block = "From: Desk\n{each("To", "Date")}: Ann\n"
    + headers.map(header => "{header.label}: Ann\n").join("")
  quoted = "\nContract: B-2\nAmount: 7\nPayments six"
  expect parse("Has this been paid?{gap.text}{block}{quoted}") fails :no_form

  mark = each("Sent: Monday\n", "SUBJECT: Your form\n")
  expect parse(each("{single}{gap.text}{block}{mark}", "{single}\n-----\n{mark}{block}") + quoted)
    == RequestForm { contract: "A-1", amount: 500 }
}
