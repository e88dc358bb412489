// Gets a message's plain text. A form is read only from text that's sure to be whole, while a cut
// copy has to be recognized however damaged it is, so there's a function for each.
import extra/mime
import ./refusal { Refusal }

// The text as the owner saw it. `is_closed` says whether the mbox had the message's closing line.
pub fn whole(root: mime.Part, is_closed: Bool) -> Text {
  parts = plain_parts(root)
  if parts.is_empty() { fail Refusal.no_plain_text }

  // A broken transfer encoding may lose digits. A stray byte in a signature does no harm.
  for part in parts {
    _ = part.decoded_body_strict() catch _ { fail Refusal.damaged }
  }

  text = parts.map(part => part.text_lossy()).join("\n")

  // An encoding breaks its lines anywhere, so the text can stop in the middle of a line though the
  // export doesn't. A multipart's last boundary shows that it's whole.
  if not (text.ends_with("\n") or is_closed or root.is_multipart) { fail Refusal.damaged }
  text
}

// As much of the text as there is. It isn't decoded from its character set, since a cut can fall
// inside a character, or change which set is guessed.
pub fn bytes_so_far(root: mime.Part) -> List<u8>? {
  // `plain_parts` would leave out a uuencoded file, but not the first line of one that's cut.
  if is_plain(root) { return root.decoded_body_lossy() }
  parts = plain_parts(root)
  if parts.is_empty() { none } else { parts.map(part => part.decoded_body_lossy()).join("\n") }
}

fn plain_parts(root: mime.Part) -> List<mime.Part> {
  var parts = root.body_parts("text/plain")
  parts.retain(part => is_plain(part))
  parts
}

fn is_plain(part: mime.Part) -> Bool { part.headers.content_type() == "text/plain" }
