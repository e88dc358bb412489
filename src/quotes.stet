// Tells an owner's own words from the earlier mail that they quote. Otherwise a reply such as "Has
// this been paid?" would be charged as a new request.
import unicode
import ./form_lines { begins_with, field_in }

// Returns the trimmed lines that come before any mail that's quoted without >. That starts at a
// line which introduces it, or at its own header.
pub fn own_lines(text: Str) -> List<Str> {
  written = text.lines().map(line => unicode.trim(line))
  var lines = above_introduction(written)
  form_start = lines.find_where(line => field_in(line) is not none) else lines.size
  if header_start(written, form_start) is some(end) { lines.truncate(end) }
  lines
}

fn above_introduction(written: [Str]) -> List<Str> {
  var lines = List<Str>()
  for at, line in written {
    if is_attribution(line) {
      // The > marks show where such a quote ends, so the owner may go on below it.
      if not starts_marked(written[at + 1..]) { break }
      lines.push("")
    } else {
      if is_divider(line) { break }
      lines.push(line)
    }
  }

  lines
}

fn is_attribution(line: Str) -> Bool {
  (line.cut_last(' ').1 else line).equals_no_case_ascii("wrote:")
}

fn is_divider(line: Str) -> Bool {
  line.starts_with("--")
    and ["original message", "forwarded"].any(words => line.lower_ascii().contains(words))
}

fn starts_marked(lines: [Str]) -> Bool {
  lines.first_where(line => not line.is_empty()) is some(first) and first.starts_with(">")
}

// Below a line of the form, From and To may as well be an owner's dates or accounts. So there a
// header counts only if its paragraph has a Sent or Subject line.
fn header_start(lines: [Str], form_start: Int) -> Int? {
  var start = 0
  for paragraph in lines.split_where(line => line.is_empty()) {
    if find_header(paragraph) is some(at)
        and (start + at < form_start or has_sent_or_subject(paragraph)) {
      return start + at
    }

    start += paragraph.size + 1
  }

  none
}

fn find_header(paragraph: [Str]) -> Int? {
  for at in 1..paragraph.size {
    if begins_with(paragraph[at - 1], "from:")
        and ["sent:", "date:", "to:", "subject:"].any(name => begins_with(paragraph[at], name)) {
      return at - 1
    }
  }

  none
}

fn has_sent_or_subject(paragraph: [Str]) -> Bool {
  paragraph.any(line => begins_with(line, "sent:") or begins_with(line, "subject:"))
}
