// Why a message wasn't charged.

pub type Refusal =
  | damaged
  | no_received_date
  | unclear_sender
  | no_plain_text
  | no_form
  | missing_line(label: Text)
  | repeated_line(label: Text)
  | unknown_line(label: Text)
  | bad_line(label: Text, expected: Text)

pub fn Refusal.reason(self) -> Text {
  match self {
    :damaged => "The message is damaged or cut short."
    :no_received_date => "Nothing shows when the desk received it."
    :unclear_sender => "It doesn't have exactly one sender."
    :no_plain_text => "It has no plain-text body."
    :no_form => "It has no Contract or Amount line outside quoted mail."
    :missing_line(label) => "The {label} line is missing."
    :repeated_line(label) => "It has more than one {label} line."
    :unknown_line(label) => "The form has no line called {label}."
    :bad_line(label, expected) => "The {label} line must be {expected}."
  }
}
