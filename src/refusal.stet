// Why a message wasn't accepted.

pub type Kind = request | stop

pub type Refusal =
  | joined
  | deleted
  | damaged
  | no_received_date
  | unclear_sender
  | no_plain_text
  | no_form
  | missing_line(label: Text)
  | repeated_line(label: Text)
  | no_colon(label: Text)
  | unknown_line(label: Text)
  | mixed_forms
  | bad_line(label: Text, expected: Text)
  | unknown_contract(number: Text)
  | not_owner(number: Text)
  | before_issue
  | backdated
  | backdated_stop
  | nothing_to_stop
  | past_calendar
  | too_far_ahead
  | under_a_cent
  | no_value(year: Int)
  | free_series
  | free_unknown(year: Int)
  | nothing_free(year: Int)
  | free_circular
  | duplicate(of: Int)
  | changed_copy(Kind)
  | other_delivery(Kind)
  | quoted(Kind)
  | possible_copy

pub fn Refusal.reason(self) -> Text {
  match self {
    :joined => "Another message seems to start inside it. Export both again."
    :deleted => "It's marked as deleted. That doesn't cancel a request which has been charged."
    :damaged => "The message is damaged or cut short."
    :no_received_date => "Nothing shows when the desk received it."
    :unclear_sender => "It doesn't have exactly one sender."
    :no_plain_text => "It has no plain-text body."
    :no_form => "It has no Contract or Amount line outside quoted mail."
    :missing_line(label) => "The {label} line is missing."
    :repeated_line(label) => "It has more than one {label} line."
    :no_colon(label) => "The {label} line has no colon."
    :unknown_line(label) => "The form has no line called {label}."
    :mixed_forms => "It mixes a stop with a request."
    :bad_line(label, expected) => "The {label} line must be {expected}."
    :unknown_contract(number) => "Contract {number} isn't in the register."
    :not_owner(number) => "The sender isn't the registered owner of contract {number}."
    :before_issue => "It was received before the contract was issued."
    :backdated => "Its first payment is dated before the day it was received."
    :backdated_stop => "Its Effective date is before the day it was received."
    :nothing_to_stop => "There's no payment left for it to stop."
    :past_calendar => "Its payments run past the year 9999."
    :too_far_ahead => "Its last payment is more than 50 years away."
    :under_a_cent => "Its payments would be less than a cent each."
    :no_value(year) => "The register has no value for contract year {year} or an earlier one."
    :free_series => "The free amount can only be taken as a single withdrawal."
    :free_unknown(year) =>
      "The free amount isn't known until the register has a row for contract year {year}."
    :nothing_free(year) => "Nothing is left of the allowance for contract year {year}."
    :free_circular =>
      "The free amount and this export's stops depend on each other. Export it again."
    :duplicate(position) => "It's a copy of message {position}."
    :changed_copy(:request) =>
      "It was charged from an earlier export, with other payments. One of the two was cut short."
    :changed_copy(:stop) => "It was accepted from an earlier export, with another effective day. One of the two was cut short."
    :other_delivery(:request) => "A message with this ID and amount was charged, but was received at another time. Check whether it's a new request."
    :other_delivery(:stop) => "A stop with this ID and Stop line was accepted, but was received at another time. Check whether it's a new stop."
    :quoted(:request) => "It's a reply that repeats a request which has been charged. To ask again, the owner has to send a new message."
    :quoted(:stop) => "It's a reply that repeats a stop which has been accepted. To stop more, the owner has to send a new message."
    :possible_copy => "It may be a copy of a request that was charged without its ID. To find out, export that request's message along with it."
  }
}
