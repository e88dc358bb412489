// Reads the desk's exported mailbox, and sorts it into requests, stops and unreadable mail.
import extra/mbox
import extra/mime
import ./cut_copies { Body }
import ./envelope { Envelope, thread_ids }
import ./form { RequestForm, StopForm }
import ./joins
import ./message_ids { IdText, MessageId }
import ./plain_text
import ./refusal { Refusal }
import ./splitting { Splitter }

// What the clerk needs to find a message. `position` counts from 1, in file order.
pub data Heading { position: Int, from: Text, subject: Text }

// A message that has a readable form.
pub data Letter<F> {
  heading: Heading,
  message_id: MessageId,
  has_bare_id: Bool = false,      // whether the ID was written without <>
  replies_to: List<IdText> = [],  // the IDs of the earlier messages in its thread
  received_at: Moment,
  sender: Text,  // the address, in lower case
  form: F,
  cut_from: Int? = none,  // if it's a cut copy, the position of the fuller message
}

pub type RequestLetter = Letter<RequestForm>
pub type StopLetter = Letter<StopForm>

pub data Refused { heading: Heading, refusal: Refusal }

// Every message of the file is in one of these lists, in file order.
pub data Mailbox {
  request_letters: List<RequestLetter> = [],
  stop_letters: List<StopLetter> = [],
  refused: List<Refused> = [],
}

pub spec fn Mailbox.message_count(self) -> Int {
  @request_letters.size + @stop_letters.size + @refused.size
}

// `next_chunk` returns the file a piece at a time, so only the messages' plain text stays in
// memory.
pub fn read<E>(next_chunk: fn() -> List<u8>? fails E) -> Mailbox {
  // No message that the reader finds is left out. Its last call finds the end of the file.
  claim if succeeds { result.message_count() == mbox.Reader.next.calls.size - 1 }

  var splitter = Splitter.new(), mailbox = Mailbox {}, bodies = List<Body>()
  var position = 1
  while splitter.next(next_chunk) is some((message, is_closed)) {
    invariant mailbox.message_count() == mbox.Reader.next.calls.size

    (reading, its_bodies) = read_message(message, is_closed, position)
    mailbox.add(reading)
    bodies.append(its_bodies)
    position += 1
  }

  mailbox.mark_cut_copies(cut_copies.find(bodies))
  mailbox
}

// What one message turns out to be.
type Reading = request(RequestLetter) | stop(StopLetter) | refused(Refused)

fn Mailbox.add(edit self, take reading: Reading) {
  claim @message_count() == (old self).message_count() + 1
  claim (old @request_letters).is_prefix_of(@request_letters)
    and (old @refused).is_prefix_of(@refused)
  claim (old @stop_letters).is_prefix_of(@stop_letters)

  match take reading {
    :request(letter) => @request_letters.push(letter)
    :stop(letter) => @stop_letters.push(letter)
    :refused(message) => @refused.push(message)
  }
}

// A readable one isn't refused here, since it stands if it's already in the ledger.
fn Mailbox.mark_cut_copies(edit self, cut_from: Map<Int, Int>) {
  claim @message_count() == (old self).message_count()

  for edit letter in @request_letters { letter.cut_from = cut_from.get(letter.heading.position) }
  for edit letter in @stop_letters { letter.cut_from = cut_from.get(letter.heading.position) }
  for edit message in @refused {
    if cut_from.get(message.heading.position) is some(fuller) and message.refusal is not :joined {
      message.refusal = :duplicate(fuller)
    }
  }
}

// Also returns the bodies that cut copies are compared with. Messages that have run together have
// one each, since any of them may be the fuller one.
fn read_message(message: mbox.Message, is_closed: Bool, position: Int) -> (Reading, List<Body>) {
  (root, problems) = mime.parse(message.bytes, mime.Limits {})
  heading = Heading {
    position,
    from: root.headers.get_text("from") else "",
    subject: root.headers.get_text("subject") else "",
  }

  if joins.split(message) is some(pieces) {
    bodies = pieces.filter_map(piece => body_of_piece(piece, position))
    return (:refused(Refused { heading, refusal: :joined }), bodies)
  }

  envelope = Envelope.of(root.headers, message.received_at)
  bodies: List<Body> = if body_of(root, envelope, position) is some(body) { [body] } else { [] }

  // An export that stops in the middle of a line may have lost the end of an amount.
  is_damaged = not problems.is_empty() or not message.bytes.ends_with("\n")
  reading = read_letter(heading, envelope, root, is_damaged, is_closed) catch refusal {
    :refused(Refused { heading, refusal })
  }

  (reading, bodies)
}

// Fails with the first reason that the message can't be read.
fn read_letter(
  heading: Heading,
  envelope: Envelope,
  root: mime.Part,
  is_damaged: Bool,
  is_closed: Bool,
) -> Reading {
  if envelope.is_deleted { fail Refusal.deleted }
  if is_damaged { fail Refusal.damaged }
  received_at = envelope.received_at else fail Refusal.no_received_date
  sender = envelope.sender else fail Refusal.unclear_sender
  written = form.read(plain_text.whole(root, is_closed))
  Envelope { message_id, has_bare_id, .. } = envelope
  replies_to = thread_ids(root.headers)
  match take written {
    :request(asked) => :request(Letter {
      heading,
      message_id,
      has_bare_id,
      replies_to,
      received_at,
      sender,
      form: asked,
    })
    :stop(asked) => :stop(Letter {
      heading,
      message_id,
      has_bare_id,
      replies_to,
      received_at,
      sender,
      form: asked,
    })
  }
}

// Even a damaged message has a body, but a deleted one doesn't count.
fn body_of(root: mime.Part, envelope: Envelope, position: Int) -> Body? {
  if envelope.is_deleted { return none }
  Body {
    position,
    received_at: try envelope.received_at,
    message_id: envelope.message_id,
    sender: try envelope.sender,
    text: try plain_text.bytes_so_far(root),
  }
}

fn body_of_piece(piece: mbox.Message, position: Int) -> Body? {
  (root, _) = mime.parse(piece.bytes, mime.Limits {})
  body_of(root, Envelope.of(root.headers, piece.received_at), position)
}
