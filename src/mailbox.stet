// Reads the desk's exported mailbox.
import system
import zone
import extra/mbox
import extra/mime
import ./form { Form }
import ./refusal { Refusal }

// What the clerk needs to find a message. `position` counts from 1, in file order.
pub data Heading { position: Int, from: Text, subject: Text }

// A message that has a readable form.
pub data Letter {
  heading: Heading,
  message_id: Text?,
  received_at: Moment,
  sender: Text,  // the address, in lower case
  form: Form,
}

pub data Refused { heading: Heading, refusal: Refusal }

// Every message of the file is in one of these lists, in file order.
pub data Mailbox { letters: List<Letter> = [], refused: List<Refused> = [] }

// `next_chunk` returns the file a piece at a time, so only one message is in memory at once.
pub fn read<E>(next_chunk: fn() -> List<u8>? fails E) -> Mailbox {
  // No message that the reader finds is left out. Its last call finds the end of the file.
  claim if succeeds {
    result.letters.size + result.refused.size == mbox.Reader.next.calls.size - 1
  }

  var reader = mbox.Reader.new(), mailbox = Mailbox {}
  reader.max_message_bytes = system.no_limit

  // A sender can write that field, and could use it to swallow the next owner's request.
  reader.trusts_content_length = false
  while reader.next(() => next_chunk()) is some(message) {
    invariant mailbox.letters.size + mailbox.refused.size == mbox.Reader.next.calls.size

    mailbox.add(message)
  }

  mailbox
}

fn Mailbox.add(edit self, message: mbox.Message) {
  claim @letters.size + @refused.size == old @letters.size + old @refused.size + 1
  claim (old @letters).is_prefix_of(@letters) and (old @refused).is_prefix_of(@refused)

  (root, problems) = mime.parse(message.bytes, mime.Limits {})
  heading = Heading {
    position: @letters.size + @refused.size + 1,
    from: root.headers.get_text("from") else "",
    subject: root.headers.get_text("subject") else "",
  }

  {
    // An export that stops in the middle of a line may have lost the end of an amount.
    if not problems.is_empty() or not message.bytes.ends_with("\n") { fail Refusal.damaged }
    @letters.push(Letter {
      heading,
      message_id: message_id(root.headers),
      received_at: delivery_time(root.headers)
        else message.received_at
        else fail Refusal.no_received_date,
      sender: sender(root.headers) else fail Refusal.unclear_sender,
      form: form.parse(plain_text(root)),
    })
  } catch refusal {
    @refused.push(Refused { heading, refusal })
  }
}

fn message_id(headers: mime.Headers) -> Text? {
  mime.parse_message_ids(try headers.get("message-id")).first()
}

// The desk's own server adds the first Received field. The sender can write any of the others, and
// the Date field, so trusting those would let a request jump the queue.
fn delivery_time(headers: mime.Headers) -> Moment? {
  stamp = (try headers.get("received")).utf8_lossy()
  (_, date) = stamp.cut_last(';')
  (try zone.parse_email_date((try date).trim())).moment()
}

fn sender(headers: mime.Headers) -> Text? {
  [field] = headers.get_all("from") else return none
  [mailbox] = (mime.parse_mailboxes_strict(field) catch _ { return none }) else return none

  // An empty address would match an owner who has none in the register.
  if mailbox.address.is_empty() { return none }
  mailbox.address.lower_ascii()
}

fn plain_text(root: mime.Part) -> Text {
  parts = root.body_parts("text/plain").filter(part => part.headers.content_type() == "text/plain")
  if parts.is_empty() { fail Refusal.no_plain_text }

  // A broken transfer encoding may lose digits. A stray byte in a signature does no harm.
  for part in parts {
    _ = part.decoded_body_strict() catch _ { fail Refusal.damaged }
  }

  parts.map(part => part.text_lossy()).join("\n")
}
