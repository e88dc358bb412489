// Values that several modules' tests use.
import time { Date }

pub fn day(text: Str) -> Date { Date.parse(text) else panic("not a date: {text}") }

pub fn register_csv(rows: [Str]) -> Text {
  var text = "contract,owner_email,issue_date,year,value,free_percent,free_taken_elsewhere\n"
  for row in rows { text.add("{row}\n") }
  text
}

// One message of an mbox file. `received` is a time in UTC, such as "4 Jan 2027 09:00".
pub fn mail(id: Str, received: Str, body: Str, from: Str = "Ann <ann@example.com>") -> Text {
  """
    From - Fri Jan  8 17:00:00 2027
    Received: from mail.example.com by desk.example; {received} +0000
    Message-ID: <{id}@example.com>
    From: {from}
    Subject: Withdrawal

    {body}


    """
}

// Adds a field to the header of a message from `mail`.
pub fn with_field(message: Str, field: Str) -> Text {
  message.replace("Subject: Withdrawal", "{field}\nSubject: Withdrawal")
}
