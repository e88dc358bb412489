// Contract years. Year 1 starts on the issue date, and each later one on an anniversary.
import time { Date }

// Returns the contract year that a date falls in, which is below 1 before the issue date.
pub fn contract_year(issued: Date, date: Date) -> Int {
  // A date is on or after the anniversary that starts its year, and before the next one.
  claim has_reached(issued, result - 1, date) and not has_reached(issued, result, date)

  // A contract that was issued on 29 February has its anniversary on the 28th in other years.
  day = min(issued.day, time.days_in_month(date.year, issued.month))
  is_past_anniversary = (date.month, date.day) >= (issued.month, day)
  date.year - issued.year + if is_past_anniversary { 1 } else { 0 }
}

// Whether the date is at least this many whole years after the issue date.
spec fn has_reached(issued: Date, years: Int, date: Date) -> Bool {
  if date.year != issued.year + years { return date.year > issued.year + years }
  if date.month != issued.month { return date.month > issued.month }
  date.day >= issued.day or date.day == time.days_in_month(date.year, date.month)
}
