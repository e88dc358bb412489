// The registers and the mail that every module's tests are built from.
import time { Date }
import ../mailbox { Mailbox }
import ../register { Register }

pub fn day(text: Str) -> Date { Date.parse(text) else panic("not a date: {text}") }

pub fn register_csv(rows: [Str]) -> Text {
  var text = "contract,owner_email,issue_date,year,value,free_percent,free_taken_elsewhere\n"
  for row in rows { text.add("{row}\n") }
  text
}

pub fn register_of(rows: [Str]) -> Register {
  register.parse(register_csv(rows)) catch e { panic("{e}") }
}

// Forms for A-1001, which is in the example's register.
pub const three_thousand = "Contract: A-1001\nAmount: $3,000.00"
pub const all_free = "Contract: A-1001\nAmount: free"
pub const stop_all = "Contract: A-1001\nStop: all"

// Rows and forms for A-1.
pub const ann_row = "A-1,ann@example.com,2024-03-15,3,50000.00,10,"
pub const two_years = [ann_row, "A-1,ann@example.com,2024-03-15,4,60000.00,10,"]
pub const six_thousand = "Contract: A-1\nAmount: $6,000.00"
pub const monthly = "Contract: A-1\nAmount: $6,000.00\nPayments: 6\nEvery: month"
pub const from_january = "{monthly}\nFirst payment: 2027-01-15"

// One message of an mbox file. `received` is a time in UTC, such as "4 Jan 2027 09:00".
pub fn mail(
  id: Str,
  received: Str,
  body: Str,
  from: Str = "Ann <ann@example.com>",
  subject: Str = "Withdrawal",
) -> Text {
  """
    From - Fri Jan  8 17:00:00 2027
    Received: from mail.example.com by desk.example; {received} +0000
    Message-ID: <{id}@example.com>
    From: {from}
    Subject: {subject}

    {body}


    """
}

// A message whose Message-ID has no <>.
pub fn bare_mail(id: Str, received: Str, body: Str = three_thousand) -> Text {
  mail(id, received, body).replace("<{id}@example.com>", "{id}@example.com")
}

// Adds a field to the header of a message from `mail`.
pub fn with_field(message: Str, field: Str) -> Text {
  (above, some(below)) = message.cut_text("Subject: ") else panic("it has a subject")
  "{above}{field}\nSubject: {below}"
}

pub fn replying_to(id: Str, message: Str) -> Text {
  with_field(message, "In-Reply-To: <{id}@example.com>")
}

pub fn mailbox_of(file: [u8]) -> Mailbox {
  var chunk: List<u8>? = copy file
  mailbox.read(() => chunk.take())
}
