// Splits an mbox file into its messages, a piece of the file at a time.
import system
import extra/mbox

pub type Splitter { reader: mbox.Reader, window: Window }

pub fn Splitter.new() -> Splitter {
  var reader = mbox.Reader.new()
  reader.max_message_bytes = system.no_limit

  // A sender can write that field, and could use it to swallow the next owner's request.
  reader.trusts_content_length = false
  Splitter { reader, window: Window {} }
}

// Returns the next message, and whether it had the empty line that closes it.
pub fn Splitter.next<E>(edit self, next_chunk: fn() -> List<u8>? fails E) -> (mbox.Message, Bool)? {
  claim mbox.Reader.next.calls.size == 1

  message = try @reader.next(() => @window.pass_on(next_chunk()))
  (message, @window.end_message(@reader.offset()))
}

// The reader doesn't say whether a message had the empty line that closes it, so this keeps the
// bytes to look at. `start` and `message_start` are offsets in the file.
type Window { bytes: List<u8> = [], start: Int = 0, message_start: Int = 0 }

fn Window.pass_on(edit self, take chunk: List<u8>?) -> List<u8>? {
  @bytes.remove_range(0, @message_start - @start)
  @start = @message_start
  if chunk is some(bytes) { @bytes.extend(bytes) }
  chunk
}

// Returns whether the message that ends at this offset was closed.
fn Window.end_message(edit self, offset: Int) -> Bool {
  @message_start = offset
  before = @bytes[..offset - @start]
  before.ends_with("\n\n") or before.ends_with("\n\r\n")
}
