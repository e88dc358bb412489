// Reads a message's header: its flags, received time, sender and IDs.
import zone
import extra/mime
import ./message_ids { IdText, MessageId }

// What the header says about the message's delivery, as far as that can be read.
pub data Envelope {
  is_deleted: Bool,
  received_at: Moment?,
  sender: Text?,  // the address, in lower case
  message_id: MessageId,
  has_bare_id: Bool,  // whether the ID was written without <>
}

pub fn Envelope.of(headers: mime.Headers, separator_time: Moment?) -> Envelope {
  (message_id, has_bare_id) = own_id(headers)
  Envelope {
    is_deleted: is_deleted(headers),
    received_at: delivery_time(headers) else separator_time,
    sender: sender(headers),
    message_id,
    has_bare_id,
  }
}

const mozilla_deleted_bit = 0x0008

// Mail programs leave a deleted message in the file, with a flag, until they compact it.
fn is_deleted(headers: mime.Headers) -> Bool {
  headers.get_all("x-status").any(flags => flags.has('D'))
    or headers.get_all("x-mozilla-status").any(digits => {
      digits.trim().parse_digits(16) is some(bits) and (bits & mozilla_deleted_bit) != 0
    })
}

// The desk's own server adds the first Received field. The sender can write any of the others, and
// the Date field, so trusting those would let a request jump the queue.
fn delivery_time(headers: mime.Headers) -> Moment? {
  stamp = (try headers.get("received")).utf8_lossy()
  if not stamp.ends_with(")") { return parse_moment(try stamp.cut_last(';').1) }

  // A comment after the date may have the sender's address, which can hold a semicolon, a date and
  // stray parentheses. Of several dates the latest counts, so writing one gains nothing.
  pieces = (try stamp.cut(';').1).split(';')
  pieces.filter_map(piece => parse_moment(piece) else parse_moment(piece.cut('(').0)).max()
}

fn parse_moment(date: Str) -> Moment? { (try zone.parse_email_date(date.trim())).moment() }

fn sender(headers: mime.Headers) -> Text? {
  [field] = headers.get_all("from") else return none
  [mailbox] = (mime.parse_mailboxes_strict(field) catch _ { return none }) else return none

  // An empty address would match an owner who has none in the register.
  if mailbox.address.is_empty() { return none }
  mailbox.address.lower_ascii()
}

// Also returns whether the ID lacks its <>.
fn own_id(headers: mime.Headers) -> (MessageId, Bool) {
  field = headers.get("message-id") else []
  if mime.parse_message_ids(field).first() is some(id) { return (MessageId.of(id), false) }
  id = bare_ids(field).join("")
  (MessageId.of(id), not id.is_empty())
}

// The IDs of the earlier messages that a reply or a forward names.
pub fn thread_ids(headers: mime.Headers) -> List<IdText> {
  fields = headers.get_all("in-reply-to") + headers.get_all("references")
  fields
    .flat_map(field => mime.parse_message_ids(field) + bare_ids(field))
    .filter_map(id => IdText.of(id))
}

// Reads each word that's outside the field's comments as if it had <> around it.
fn bare_ids(field: [u8]) -> List<Text> {
  var plain = List<u8>(), depth = 0, is_escaped = false
  for byte in field {
    if is_escaped {
      is_escaped = false
    } else if byte == '(' {
      depth += 1
    } else if depth == 0 {
      plain.push(if byte is '<' | '>' { ' ' } else { byte })
    } else if byte == ')' {
      depth -= 1
    } else {
      is_escaped = byte == '\\'
    }
  }

  plain.words().filter_map(word => mime.parse_message_ids(concat(["<", word, ">"])).pop())
}
