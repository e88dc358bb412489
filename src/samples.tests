// Values that several modules' tests use.
import time { Date }

pub fn day(text: Str) -> Date { Date.parse(text) else panic("not a date: {text}") }
