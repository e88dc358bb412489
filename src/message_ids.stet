// A message's Message-ID, which it may lack.

// What's between the <> of a Message-ID.
pub type IdText = Text where not it.is_empty()

pub type MessageId = given(IdText) | absent

pub fn MessageId.of(text: Str) -> MessageId {
  if text.is_empty() { :absent } else { :given(text) }
}

// How it's saved and sorted. No ID that's given has the same text as one that's absent.
pub fn MessageId.text(self) -> Str {
  if self is :given(text) { text } else { "" }
}

pub MessageId is StandIn {
  fn stand_in(self) -> Text { copy @text() }
  fn from_stand_in(take text: Text) -> MessageId? { MessageId.of(text) }
}
