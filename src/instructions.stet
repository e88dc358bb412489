// An instruction is a request or a stop that has been accepted. This has all that differs between
// the two, for the rules in repeats.stet.
import time { Date }
import zone { Zone }
import ./charging { Request, is_valued }
import ./form { Form, RequestForm, StopForm }
import ./identity { Delivery, Identity, says_nothing_different, stops_nothing_different }
import ./intake { is_acceptable, is_acceptable_stop, is_request_of, stop_of }
import ./mailbox { Letter, RequestLetter, StopLetter }
import ./message_ids { MessageId }
import ./refusal { Kind, Refusal }
import ./register { Register }
import ./stopped_payments { Stop }

// A Message-ID, unless none was recorded, and a contract number.
pub type Thread = (MessageId?, Text)

pub trait Instruction: Copy + Equal + Owned {
  type Form: Form
  const kind: Kind

  accept(letter: Letter<Self.Form>, register: Register, desk_zone: Zone) -> Self fails Refusal
  identity(self) -> Identity uses nothing
  delivery(self) -> Delivery uses nothing
  thread(self) -> Thread uses nothing
  receipt(self) -> Moment uses nothing
  day(self) -> Date uses nothing  // of the first payment, or the first that's stopped

  // Whether the form is for the same amount, and gives no other payments.
  has_terms_of(self, form: Self.Form) -> Bool uses nothing

  // For the claims: when `accept` succeeds, what it returns, and what it is to repeat that.
  spec can_accept(letter: Letter<Self.Form>, register: Register, desk_zone: Zone) -> Bool
  spec is_made_from(self, letter: Letter<Self.Form>, register: Register, desk_zone: Zone) -> Bool
  spec is_restated_by(self, form: Self.Form) -> Bool
}

// Whether the form gives a day, and that isn't this one's.
pub fn Instruction.has_other_day_in(self, form: Self.Form) -> Bool {
  form.day() is some(day) and day != @day()
}

pub Request is Instruction {
  Form = RequestForm
  kind = :request

  fn accept(letter: RequestLetter, register: Register, desk_zone: Zone) -> Request {
    intake.accept(letter, register, desk_zone)
  }

  fn identity(self) -> Identity { Identity.of_request(self) }
  fn delivery(self) -> Delivery { Delivery.of_request(self) }
  fn thread(self) -> Thread { (@recorded_id, @contract) }
  fn receipt(self) -> Moment { @received_at }
  fn day(self) -> Date { @schedule.starts_on }

  fn has_terms_of(self, form: RequestForm) -> Bool {
    if form.amount != @schedule.amount and form.amount != @written_amount() { return false }
    if not form.has_payments_line { return true }
    form.count == @schedule.count and (form.count == 1 or form.interval == @schedule.interval)
  }

  spec fn can_accept(letter: RequestLetter, register: Register, desk_zone: Zone) -> Bool {
    is_acceptable(letter, register, desk_zone)
  }

  spec fn is_made_from(self, letter: RequestLetter, register: Register, desk_zone: Zone) -> Bool {
    is_request_of(self, letter, desk_zone)
      and @schedule.stopped_from is none
      and register.get(@contract) is some(contract)
      and is_valued(self, contract)
  }

  spec fn is_restated_by(self, form: RequestForm) -> Bool { says_nothing_different(form, self) }
}

pub Stop is Instruction {
  Form = StopForm
  kind = :stop

  fn accept(letter: StopLetter, register: Register, desk_zone: Zone) -> Stop {
    intake.accept_stop(letter, register, desk_zone)
  }

  fn identity(self) -> Identity { Identity.of_stop(self) }
  fn delivery(self) -> Delivery { Delivery.of_stop(self) }
  fn thread(self) -> Thread { (@message_id, @contract) }
  fn receipt(self) -> Moment { @received_at }
  fn day(self) -> Date { @effective_on }
  fn has_terms_of(self, form: StopForm) -> Bool { form.amount == @amount }

  spec fn can_accept(letter: StopLetter, register: Register, desk_zone: Zone) -> Bool {
    is_acceptable_stop(letter, register, desk_zone)
  }

  spec fn is_made_from(self, letter: StopLetter, _register: Register, desk_zone: Zone) -> Bool {
    self == stop_of(letter, desk_zone)
  }

  spec fn is_restated_by(self, form: StopForm) -> Bool { stops_nothing_different(form, self) }
}
