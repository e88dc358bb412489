// Finds messages that have run together. That happens when an export is appended to one that was
// cut in the middle of a line, since its first separator then doesn't start a line.
import extra/mbox

// Returns the message up to the first join, and then each that starts inside it. Returns none if it
// has no join.
pub fn split(message: mbox.Message) -> List<mbox.Message>? {
  bytes = message.bytes[..]
  var pieces = List<mbox.Message>(), start = 0, received_at = message.received_at
  var line_start = 0
  while bytes[line_start..].find('\n') is some(size) {
    line_end = line_start + size + 1
    if separator_start(bytes[line_start..line_end]) is some(at)
        and starts_with_field(bytes[line_end..])
        and read_separator(bytes[line_start + at..line_end]) is some(next) {
      pieces.push(mbox.Message { bytes: bytes[start..line_start + at], received_at })
      start = line_end
      received_at = next.received_at
    }

    line_start = line_end
  }

  if pieces.is_empty() { return none }
  pieces.push(mbox.Message { bytes: bytes[start..], received_at })
  pieces
}

// Where the line's last "From " is, if that comes after anything but > marks.
fn separator_start(line: [u8]) -> Int? {
  var at = try line.find_bytes("From ")
  while line[at + 1..].find_bytes("From ") is some(gap) { at += gap + 1 }
  if line[..at].all(byte => byte == '>') { none } else { at }
}

// The reader takes any "From " with a time and a year for a separator. That fits the value of many
// a Received field too, but those have a semicolon.
fn read_separator(line: [u8]) -> mbox.Message? {
  if line.has(';') { return none }
  (mbox.parse(line) catch mbox.FormatError(_) { return none }).pop()
}

fn starts_with_field(bytes: [u8]) -> Bool {
  bytes.find_where(byte => byte == ':' or byte is not '!'..='~') is some(end)
    and end > 0
    and bytes[end] == ':'
}
