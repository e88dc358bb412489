// Finds the messages of an export that are only the start of another. It goes by their text, since
// the fuller one may have no form that can be read.
import ./message_ids { MessageId }

// A message's text, with what says which delivery it is.
pub data Body {
  position: Int,
  received_at: Moment,
  message_id: MessageId,
  sender: Text,
  text: List<u8>,
}

// What all the copies of one delivery share.
fn Body.delivery(self) -> (Moment, Str, Str) { (@received_at, @message_id.text(), @sender) }

// For each cut copy's position, returns that of a fuller message which isn't a cut copy itself.
pub fn find(take bodies: List<Body>) -> Map<Int, Int> {
  // Exports differ in their line endings, and one that's cut may gain more of them.
  for edit body in bodies { body.text = body.text.trim_end().replace("\r\n", "\n") }

  // This puts each text straight before those that start with it.
  bodies.sort_by(body => (body.delivery(), body.text[..]))
  var cut_from = Map<Int, Int>(), whole_at = bodies.size - 1
  for at, body in reverse bodies {
    whole = bodies[whole_at]
    if body.delivery() == whole.delivery()
        and body.text.size < whole.text.size
        and whole.text.starts_with(body.text) {
      cut_from[body.position] = whole.position
    } else {
      whole_at = at
    }
  }

  cut_from
}
