// Reads the desk's exported mailbox.
import system
import zone
import extra/mbox
import extra/mime
import ./cut_copies { Body }
import ./form { RequestForm, StopForm }
import ./joins
import ./message_ids { IdText, MessageId }
import ./refusal { Refusal }

// What the clerk needs to find a message. `position` counts from 1, in file order.
pub data Heading { position: Int, from: Text, subject: Text }

// A message that has a readable form.
pub data Letter<F> {
  heading: Heading,
  message_id: MessageId,
  has_bare_id: Bool = false,      // whether the ID was written without <>
  replies_to: List<IdText> = [],  // the IDs of the earlier messages in its thread
  received_at: Moment,
  sender: Text,  // the address, in lower case
  form: F,
  cut_from: Int? = none,  // if it's a cut copy, the position of the fuller message
}

pub type RequestLetter = Letter<RequestForm>
pub type StopLetter = Letter<StopForm>

pub data Refused { heading: Heading, refusal: Refusal }

// Every message of the file is in one of these lists, in file order.
pub data Mailbox {
  request_letters: List<RequestLetter> = [],
  stop_letters: List<StopLetter> = [],
  refused: List<Refused> = [],
}

pub spec fn Mailbox.message_count(self) -> Int {
  @request_letters.size + @stop_letters.size + @refused.size
}

// `next_chunk` returns the file a piece at a time, so only the messages' plain text stays in
// memory.
pub fn read<E>(next_chunk: fn() -> List<u8>? fails E) -> Mailbox {
  // No message that the reader finds is left out. Its last call finds the end of the file.
  claim if succeeds { result.message_count() == mbox.Reader.next.calls.size - 1 }

  var reader = mbox.Reader.new(), mailbox = Mailbox {}
  reader.max_message_bytes = system.no_limit

  // A sender can write that field, and could use it to swallow the next owner's request.
  reader.trusts_content_length = false
  var window = Window {}, bodies = List<Body>()
  while reader.next(() => window.pass_on(next_chunk())) is some(message) {
    invariant mailbox.message_count() == mbox.Reader.next.calls.size

    mailbox.add(message, edit bodies, is_closed: window.end_message(reader.offset()))
  }

  mailbox.mark_cut_copies(cut_copies.find(bodies))
  mailbox
}

// The reader doesn't say whether a message had the empty line that closes it, so this keeps the
// bytes to look at. `start` and `message_start` are offsets in the file.
type Window { bytes: List<u8> = [], start: Int = 0, message_start: Int = 0 }

fn Window.pass_on(edit self, take chunk: List<u8>?) -> List<u8>? {
  @bytes.remove_range(0, @message_start - @start)
  @start = @message_start
  if chunk is some(bytes) { @bytes.extend(bytes) }
  chunk
}

// Returns whether the message that ends at this offset was closed.
fn Window.end_message(edit self, offset: Int) -> Bool {
  @message_start = offset
  before = @bytes[..offset - @start]
  before.ends_with("\n\n") or before.ends_with("\n\r\n")
}

fn Mailbox.add(edit self, message: mbox.Message, edit bodies: List<Body>, is_closed: Bool) {
  claim @message_count() == (old self).message_count() + 1
  claim (old @request_letters).is_prefix_of(@request_letters)
    and (old @refused).is_prefix_of(@refused)
  claim (old @stop_letters).is_prefix_of(@stop_letters)

  (root, problems) = mime.parse(message.bytes, mime.Limits {})
  heading = Heading {
    position: @request_letters.size + @stop_letters.size + @refused.size + 1,
    from: root.headers.get_text("from") else "",
    subject: root.headers.get_text("subject") else "",
  }

  // Any of the messages that have run together may be the fuller one of a cut copy.
  if joins.split(message) is some(pieces) {
    bodies.extend(pieces.filter_map(piece => {
      (part, _) = mime.parse(piece.bytes, mime.Limits {})
      body_of(part, Envelope.of(part.headers, piece.received_at), heading.position)
    }))

    @refused.push(Refused { heading, refusal: :joined })
    return
  }

  envelope = Envelope.of(root.headers, message.received_at)
  if body_of(root, envelope, heading.position) is some(body) { bodies.push(body) }
  {
    if envelope.is_deleted { fail Refusal.deleted }

    // An export that stops in the middle of a line may have lost the end of an amount.
    if not problems.is_empty() or not message.bytes.ends_with("\n") { fail Refusal.damaged }
    received_at = envelope.received_at else fail Refusal.no_received_date
    from = envelope.sender else fail Refusal.unclear_sender
    match form.read(plain_text(root, is_closed)) {
      :request(asked) =>
        @request_letters.push(mail_of(heading, root.headers, envelope.id, received_at, from, asked))
      :stop(asked) =>
        @stop_letters.push(mail_of(heading, root.headers, envelope.id, received_at, from, asked))
    }
  } catch refusal {
    @refused.push(Refused { heading, refusal })
  }
}

// A readable one isn't refused here, since it stands if it's already in the ledger.
fn Mailbox.mark_cut_copies(edit self, cut_from: Map<Int, Int>) {
  claim @message_count() == (old self).message_count()

  for edit letter in @request_letters { letter.cut_from = cut_from.get(letter.heading.position) }
  for edit letter in @stop_letters { letter.cut_from = cut_from.get(letter.heading.position) }
  for edit message in @refused {
    if cut_from.get(message.heading.position) is some(fuller) and message.refusal is not :joined {
      message.refusal = :duplicate(fuller)
    }
  }
}

// What a message's header says about its delivery, as far as that can be read.
data Envelope { is_deleted: Bool, received_at: Moment?, sender: Text?, id: WrittenId }
data WrittenId { value: MessageId, is_bare: Bool }

fn Envelope.of(headers: mime.Headers, separator_time: Moment?) -> Envelope {
  Envelope {
    is_deleted: is_deleted(headers),
    received_at: delivery_time(headers) else separator_time,
    sender: sender(headers),
    id: message_id(headers),
  }
}

// As much as can be read of a message, even a damaged one. A deleted one doesn't count.
fn body_of(root: mime.Part, envelope: Envelope, position: Int) -> Body? {
  if envelope.is_deleted { return none }

  // `plain_parts` would leave out a uuencoded file, but not the first line of one that's cut.
  parts: List<mime.Part> = if is_plain(root) { [root] } else { plain_parts(root) }
  if parts.is_empty() { return none }
  Body {
    position,
    received_at: try envelope.received_at,
    message_id: envelope.id.value,
    sender: try envelope.sender,
    text: parts.map(part => part.decoded_body_lossy()).join("\n"),
  }
}

fn mail_of<F>(
  heading: Heading,
  headers: mime.Headers,
  id: WrittenId,
  received_at: Moment,
  from: Str,
  take asked: F,
) -> Letter<F> {
  Letter {
    heading,
    message_id: id.value,
    has_bare_id: id.is_bare,
    replies_to: thread_ids(headers),
    received_at,
    sender: from,
    form: asked,
  }
}

const mozilla_deleted_bit = 0x0008

// Mail programs leave a deleted message in the file, with a flag, until they compact it.
fn is_deleted(headers: mime.Headers) -> Bool {
  headers.get_all("x-status").any(flags => flags.has('D'))
    or headers.get_all("x-mozilla-status").any(digits => {
      digits.trim().parse_digits(16) is some(bits) and (bits & mozilla_deleted_bit) != 0
    })
}

fn message_id(headers: mime.Headers) -> WrittenId {
  field = headers.get("message-id") else []
  if mime.parse_message_ids(field).first() is some(id) {
    return WrittenId { value: MessageId.of(id), is_bare: false }
  }

  id = bare_ids(field).join("")
  WrittenId { value: MessageId.of(id), is_bare: not id.is_empty() }
}

fn thread_ids(headers: mime.Headers) -> List<IdText> {
  fields = headers.get_all("in-reply-to") + headers.get_all("references")
  fields
    .flat_map(field => mime.parse_message_ids(field) + bare_ids(field))
    .filter_map(id => IdText.of(id))
}

// Reads each word that's outside the field's comments as if it had <> around it.
fn bare_ids(field: [u8]) -> List<Text> {
  var plain = List<u8>(), depth = 0, is_escaped = false
  for byte in field {
    if is_escaped {
      is_escaped = false
    } else if byte == '(' {
      depth += 1
    } else if depth == 0 {
      plain.push(if byte is '<' | '>' { ' ' } else { byte })
    } else if byte == ')' {
      depth -= 1
    } else {
      is_escaped = byte == '\\'
    }
  }

  plain.words().filter_map(word => mime.parse_message_ids(concat(["<", word, ">"])).pop())
}

// The desk's own server adds the first Received field. The sender can write any of the others, and
// the Date field, so trusting those would let a request jump the queue.
fn delivery_time(headers: mime.Headers) -> Moment? {
  stamp = (try headers.get("received")).utf8_lossy()
  if not stamp.ends_with(")") { return parse_moment(try stamp.cut_last(';').1) }

  // A comment after the date may have the sender's address, which can hold a semicolon, a date and
  // stray parentheses. Of several dates the latest counts, so writing one gains nothing.
  pieces = (try stamp.cut(';').1).split(';')
  pieces.filter_map(piece => parse_moment(piece) else parse_moment(piece.cut('(').0)).max()
}

fn parse_moment(date: Str) -> Moment? { (try zone.parse_email_date(date.trim())).moment() }

fn sender(headers: mime.Headers) -> Text? {
  [field] = headers.get_all("from") else return none
  [mailbox] = (mime.parse_mailboxes_strict(field) catch _ { return none }) else return none

  // An empty address would match an owner who has none in the register.
  if mailbox.address.is_empty() { return none }
  mailbox.address.lower_ascii()
}

fn plain_parts(root: mime.Part) -> List<mime.Part> {
  root.body_parts("text/plain").filter(part => is_plain(part))
}

fn is_plain(part: mime.Part) -> Bool { part.headers.content_type() == "text/plain" }

fn plain_text(root: mime.Part, is_closed: Bool) -> Text {
  parts = plain_parts(root)
  if parts.is_empty() { fail Refusal.no_plain_text }

  // A broken transfer encoding may lose digits. A stray byte in a signature does no harm.
  for part in parts {
    _ = part.decoded_body_strict() catch _ { fail Refusal.damaged }
  }

  text = parts.map(part => part.text_lossy()).join("\n")

  // An encoding breaks its lines anywhere, so the text can stop in the middle of a line though the
  // export doesn't. A multipart's last boundary shows that it's whole.
  if not (text.ends_with("\n") or is_closed or root.is_multipart) { fail Refusal.damaged }
  text
}
