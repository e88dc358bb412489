import time
import ./tests/samples { mail, mailbox_of, with_field }

const body = "Contract: A-1\nAmount: 500\n"
const from_ann = "From: ann@example.com\n"

fn mailbox_with(message: Str) -> Mailbox {
  mailbox_of("From - Fri Jan  8 17:00:00 2027\n{message}")
}

fn received(headers: Str) -> Text {
  time.format(mailbox_with("{headers}{from_ann}\n{body}").request_letters[0].received_at)
}

test "every message is kept, with its place in the file" {
  file = mail("a", "4 Jan 2027 09:00", "Hello")
    + mail("b", "4 Jan 2027 08:00", body, from: "Ann <ANN@example.com>")
  mailbox = mailbox_of(file.replace("\n", each("\n", "\r\n")))
  expect mailbox.refused.map(refused => (refused.heading.position, refused.refusal))
    == [(1, :no_form)]
  expect mailbox.request_letters == [
    RequestLetter {
      heading: Heading { position: 2, from: "Ann <ANN@example.com>", subject: "Withdrawal" },
      message_id: :given("b@example.com"),
      received_at: time.parse("2027-01-04T08:00:00Z") else panic("that's a time"),
      sender: "ann@example.com",
      form: RequestForm { contract: "A-1", amount: 500 },
    },
  ]
}

expect mailbox_of("") == Mailbox {}
expect mailbox_of("contract,value\n") fails mbox.FormatError {}

test "the received time is the desk's, and never the sender's" {
  forged = "Received: by sender; 1 Jan 2027 00:00 +0000\n"
  dated = "Date: Fri, 1 Jan 2027 00:00:00 +0000\n"
  stamp = "Received: from a (b; c)\n\tby desk;\n\tMon, 4 Jan 2027 09:00:00 -0500 (EST)\n"
  expect received("{stamp}{forged}{dated}") == "2027-01-04T14:00:00.000Z"
  expect received("Received: by desk\n{forged}{dated}") == "2027-01-08T17:00:00.000Z"
  expect received(dated) == "2027-01-08T17:00:00.000Z"
  expect mailbox_of("From - \n{dated}{from_ann}\n{body}").refused[0].refusal == :no_received_date
}

test "a comment after the desk's date doesn't change it" {
  comment = each("(a; b)", `(envelope-from "x; 1 Jan 2027 00:00 +0000 \("@example.com)`)
  expect received("Received: by desk; 20 Mar 2027 09:00 +0000\n\t{comment}\n")
    == "2027-03-20T09:00:00.000Z"
}

table Scrap | text: Str {
  semicolon | ";"
  date      | "; 1 Jan 2027 00:00 +0000 "
  open      | "("
  close     | ")"
  backslash | "\\"
  quote     | "\""
  word      | " x "
}

// The desk's server copies the sender's greeting and address into its field.
test "nothing that a sender gets into the desk's field makes the received time earlier" (
  greeting: List<Scrap>,
  address: List<Scrap>,
) {
  stamp = "from {greeting.map(scrap => scrap.text).join("")} by desk; 20 Mar 2027 09:00 +0000"
  comment = "(envelope-from {address.map(scrap => scrap.text).join("")})"
  expect received("Received: {stamp}{each("", " (UTC) {comment}", " {comment}")}\n")
    == "2027-03-20T09:00:00.000Z"
}

table Filler | text: Str {
  space      | " "
  fold       | "\n\t"
  comment    | " (added by desk.example) "
  nested     | "(a (b@example.com) \\) <c>)"
}

test "an ID is the same however it's written, in a message's own field and in a reply's" (
  before: List<Filler>,
  after: List<Filler>,
  has_opening: Bool,
  has_closing: Bool,
) {
  id = each("a1@example.com", "20270104", "A.1$x=y+z@[192.0.2.1]")
  value = before.map(filler => filler.text).join("")
    + "{if has_opening { "<" } else { "" }}{id}{if has_closing { ">" } else { "" }}"
    + after.map(filler => filler.text).join("")
  thread = each("In-Reply-To: {value}", "References: old@example.com {value} <ack@desk.example>")
  letter = mailbox_with("Message-ID: {value}\n{thread}\n{from_ann}\n{body}").request_letters[0]
  expect letter.message_id == :given(id) and letter.replies_to.has(id)
}

test "the form is found in encoded and multipart mail" {
  content = each(
    "Content-Transfer-Encoding: base64\n\nQ29udHJhY3Q6IEEtMQpBbW91bnQ6IDUwMAo=\n",
    "Content-Transfer-Encoding: quoted-printable\n\nContract: A-1\nAmount:=205=\n00\n\nRen=E9e\n",
    "Content-Type: multipart/alternative; boundary=x\n\n--x\n\n{body}--x\nContent-Type: text/html\n\n{body}--x--\n",
  )
  expect mailbox_with("{from_ann}{content}").request_letters[0].form
    == RequestForm { contract: "A-1", amount: 500 }
}

test "mail that can't be trusted to mean one thing is refused" {
  (message, refusal) = each(
    ("From: Ann <>\n\n{body}", Refusal.unclear_sender),
    ("Subject: Hi\n\n{body}", Refusal.unclear_sender),
    ("From: ann@example.com, bob@example.com\n\n{body}", Refusal.unclear_sender),
    ("{from_ann}From: bob@example.com\n\n{body}", Refusal.unclear_sender),
    ("{from_ann}Content-Type: text/html\n\n{body}", Refusal.no_plain_text),
    ("{from_ann}Content-Type: multipart/mixed; boundary=x\n\n--x\n\n{body}", Refusal.damaged),
    ("{from_ann}Content-Transfer-Encoding: base64\n\nQ29ud*HJhY\n", Refusal.damaged),
    ("{from_ann}\nContract: A-1\nAmount: 50", Refusal.damaged),
  )
  expect mailbox_with(message).refused.map(refused => refused.refusal) == [refusal]
}

test "encoded mail that stops partway through its amount is refused" {
  (encoding, start, rest) = each(
    ("base64", "Q29udHJhY3Q6IEEtMQpBbW91bnQ6ICAgJDMw\n", "MDAw\n"),
    ("quoted-printable", "Contract: A-1\nAmount: 30=\n", "000=\n"),
  )
  cut = "{from_ann}Content-Transfer-Encoding: {encoding}\n\n{start}"
  expect mailbox_with(cut).refused.map(refused => refused.refusal) == [:damaged]
  expect mailbox_with("{cut}{rest}\n").request_letters[0].form.amount == 30_000
}

test "encoded mail needn't end its last line, however the file is read" {
  message = "From - Fri Jan  8 17:00:00 2027\n{from_ann}Content-Transfer-Encoding: base64\n\n"
    + "Q29udHJhY3Q6IEEtMQpBbW91bnQ6ICAgJDMw\n"
  file = "{message}\n{message}{message}\n".replace("\n", each("\n", "\r\n"))
  var chunks = file.bytes.chunks(each(1, 7, 100, 1000)).map(chunk => copy chunk).reversed()
  mailbox = read(() => chunks.pop())
  expect mailbox.request_letters.map(letter => letter.heading.position) == [1, 3]
  expect mailbox.refused.map(refused => refused.refusal) == [:damaged]
}

// The mbox library writes X-Status and the others for `standard`. Thunderbird's flags are bits.
data Marks { standard: List<mbox.Flag>, mozilla: u16?, is_upper_case: Bool }

fn Marks.is_deleted(self) -> Bool { @standard.has(:deleted) or (@mozilla else 0) % 16 >= 8 }

test "a message is read as if it had no flags, unless one says that it's deleted" (marks: Marks) {
  plain = mail("a", "4 Jan 2027 09:00", "{body}\nAnn\nX-Status: D")
  bits = marks.mozilla.map(number => Int(number).hex(4)) else ""
  field = "X-Mozilla-Status: {bits}\nX-Mozilla-Status2: 00000008"
  var message = copy mbox.parse(plain)[0], file = List<u8>()
  message.set_flags(mbox.Flags { standard: marks.standard })
  mbox.write(message, edit file)
  mailbox = mailbox_of(
    with_field(file.utf8_lossy(), if marks.is_upper_case { field.upper_ascii() } else { field })
  )
  if marks.is_deleted() {
    expect mailbox.request_letters.is_empty() and mailbox.refused.size == 1
  } else {
    expect mailbox == mailbox_of(plain)
  }
}

test "a sender's Content-Length can't swallow the next message" {
  next = mail("b", "4 Jan 2027 09:00", body)
  length = each(0..4) + next.size
  expect mailbox_with("{from_ann}Content-Length: {length}\n\nHi\n\n{next}").request_letters.size
    == 1
}

test "a damaged mailbox doesn't crash the reader" (position: u16, new_byte: u8?) {
  var file = copy mail("a", "4 Jan 2027 09:00", "{body}Payments: 2\nEvery: year").bytes
  index = Int(position) % file.size
  if new_byte is some(byte) { file[index] = byte } else { file.truncate(index) }
  mailbox = mailbox_of(file) catch mbox.FormatError(_) { return }
  expect file.is_empty() or mailbox.request_letters.size + mailbox.refused.size == 1
}

test "a cut copy is found whatever the fuller message has after the cut" {
  start = "From - Fri Jan  8 17:00:00 2027\n{from_ann}\n{body}\nRen\u{e9}e\n"
  file = "begin 644 a\n#86)C\n`\nend\n"
  (cut, rest): (Text, List<u8>) = each(
    (copy start, copy "\u{e9}".bytes[..1]),
    ("{start}{file.cut_text(each("#", "`", "end")).0}", copy "{file}Payments: 2\n".bytes),
  )
  expect mailbox_of(concat([cut, start, rest])).request_letters.map(letter => letter.cut_from)
    == [2]
}

table Separator | line: Str {
  dash          | "From - Fri Jan  8 17:00:00 2027"
  bare_dash     | "From -"
  dated         | "From bob@example.com Tue Jan  5 09:00:00 2027"
  zoned         | "From 17@xxx Tue Jan 05 09:00:00 EST 2027"
  address       | "From bob@example.com"
}

test "wherever an export is cut, the one that's appended is read or the clerk is told" (
  separator: Separator,
  is_deleted: Bool,
  has_crlf: Bool,
) {
  ending = if has_crlf { "\r\n" } else { "\n" }
  before = mail("z", "3 Jan 2027 09:00", body).replace("\n", ending)
  first = with_field(
    mail("a", "4 Jan 2027 09:00", "{body}\nFrom Ann\n> Quoted\nThank you, Ann"),
    if is_deleted { "X-Status: D" } else { "Status: R" },
  ).replace("\n", ending)
  second = "{separator.line}\n{mail("b", "5 Jan 2027 09:00", body).cut('\n').1 else ""}"
  for size in 0..=first.size {
    cut = first.first_bytes(size)

    // A separator after > marks can't be told from a body line that the export has quoted.
    if cut.ends_with("\n>") { continue }
    mailbox = mailbox_of(before + cut + second.replace("\n", ending))
    is_read = mailbox.request_letters.any(letter => letter.message_id == :given("b@example.com"))
    expect is_read != mailbox.refused.any(message => {
      message.refusal.reason() == "Another message seems to start inside it. Export both again."
    })
  }
}

test "a line that only looks like a joined separator doesn't get a message refused" {
  (field, below) = each(
    ("Status: R", "{each(">", ">>", ">>>")}{each(Separator.all).line}\nReceived: by desk"),
    ("Status: R", "> {Separator.dated.line}\n> Received: by desk"),
    ("Status: R", "Thank{Separator.dated.line}\n{each("", "See you: soon", ": Ann", "Ann")}"),
    ("Status: R", "Greetings From Ann\nPhone: 555 0100"),
    ("Received: From a.example by b.example; Mon, 4 Jan 2027 08:59:00 +0000", ""),
  )
  message = with_field(mail("a", "4 Jan 2027 09:00", "{body}\nThanks\n\n{below}"), field)
  expect mailbox_of(message).request_letters.size == 1
}
