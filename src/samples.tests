// Values that several modules' tests use.
import time { Date }

pub fn day(text: Str) -> Date { Date.parse(text) else panic("not a date: {text}") }

pub fn register_csv(rows: [Str]) -> Text {
  var text = "contract,owner_email,issue_date,year,value,free_percent,free_taken_elsewhere\n"
  for row in rows { text.add("{row}\n") }
  text
}
