// Recognizes a request or a stop that has been seen before, in this export or an earlier one.
import zone { Zone }
import ./charging { Request }
import ./form { Form, Payments, RequestForm, StopForm }
import ./intake { is_request_of }
import ./mailbox { Letter, RequestLetter }
import ./message_ids { IdText, MessageId }
import ./money { Money }
import ./stopped_payments { Stop }

// It has what's asked for as well as the Message-ID, so that a mail program that reuses an ID
// doesn't lose a request. It leaves out the form's day, which may differ between two deliveries of
// one message. So may the figure for the free amount, so `amount` is none for that.
pub data Identity {
  message: MessageKey,
  sender: Text,
  contract: Text,
  amount: Money?,
  payments: Payments?,  // none for a stop
}

// Without an ID, the received time stands in for it.
pub type MessageKey = id(IdText) | received(Moment)

fn MessageKey.of(message_id: MessageId, received_at: Moment) -> MessageKey {
  if message_id is :given(id) { :id(id) } else { :received(received_at) }
}

fn MessageKey.of_request(request: Request) -> MessageKey {
  message_id = request.recorded_id else return :received(request.received_at)
  MessageKey.of(message_id, request.received_at)
}

pub fn Identity.of_letter<F: Form>(letter: Letter<F>) -> Identity {
  Identity {
    message: MessageKey.of(letter.message_id, letter.received_at),
    sender: letter.sender,
    contract: letter.form.contract_number(),
    amount: letter.form.written_amount(),
    payments: letter.form.payments(),
  }
}

pub fn Identity.of_request(request: Request) -> Identity {
  Identity {
    message: MessageKey.of_request(request),
    sender: request.sender,
    contract: request.contract,
    amount: request.written_amount(),
    payments: (request.schedule.count, request.schedule.interval),
  }
}

pub fn Identity.of_stop(stop: Stop) -> Identity {
  Identity {
    message: MessageKey.of(stop.message_id, stop.received_at),
    sender: stop.sender,
    contract: stop.contract,
    amount: stop.amount,
    payments: none,
  }
}

// One delivery of a message, by what's sure to be left of it if an export stops at the end of a
// line in its form. A form that has lost its Payments and Every lines reads as a single withdrawal,
// and so has another Identity.
pub data Delivery {
  message: MessageKey,
  received_at: Moment,
  sender: Text,
  contract: Text,
  amount: Money?,
}

pub fn Delivery.of_letter<F: Form>(letter: Letter<F>) -> Delivery {
  Delivery {
    message: MessageKey.of(letter.message_id, letter.received_at),
    received_at: letter.received_at,
    sender: letter.sender,
    contract: letter.form.contract_number(),
    amount: letter.form.written_amount(),
  }
}

pub fn Delivery.of_request(request: Request) -> Delivery {
  Delivery {
    message: MessageKey.of_request(request),
    received_at: request.received_at,
    sender: request.sender,
    contract: request.contract,
    amount: request.written_amount(),
  }
}

pub fn Delivery.of_stop(stop: Stop) -> Delivery {
  Delivery {
    message: MessageKey.of(stop.message_id, stop.received_at),
    received_at: stop.received_at,
    sender: stop.sender,
    contract: stop.contract,
    amount: stop.amount,
  }
}

// The other modules' claims compare requests and stops by these two keys, so here's what that comes
// to.
pub proof fn keys_compare_requests(a: Request, b: Request) {
  claim (Identity.of_request(a) == Identity.of_request(b))
    == (is_same_message(a, b)
      and a.schedule.count == b.schedule.count
      and a.schedule.interval == b.schedule.interval)

  claim (Delivery.of_request(a) == Delivery.of_request(b))
    == (is_same_message(a, b) and a.received_at == b.received_at)
}

pub proof fn keys_compare_stops(a: Stop, b: Stop) {
  claim (Identity.of_stop(a) == Identity.of_stop(b))
    == (a.message_id == b.message_id
      and (a.message_id is :given(_) or a.received_at == b.received_at)
      and a.sender == b.sender
      and a.contract == b.contract
      and a.amount == b.amount)

  claim (Delivery.of_stop(a) == Delivery.of_stop(b))
    == (Identity.of_stop(a) == Identity.of_stop(b) and a.received_at == b.received_at)
}

// A letter that's exported again is recognized as the request that was made from it.
pub proof fn keys_survive_acceptance(request: Request, letter: RequestLetter, desk_zone: Zone) {
  require is_request_of(request, letter, desk_zone)

  claim Identity.of_request(request) == Identity.of_letter(letter)
  claim Delivery.of_request(request) == Delivery.of_letter(letter)
}

// Whether the request has the letter's received time and all that its form says.
pub spec fn asks_for(letter: RequestLetter, request: Request) -> Bool {
  Identity.of_request(request) == Identity.of_letter(letter)
    and request.received_at == letter.received_at
    and if letter.form.starts_on is some(date) { request.schedule.starts_on == date }
}

// Whether the letter is the request's own message, or a copy of which one of the two was cut short.
pub spec fn is_copy_of(letter: RequestLetter, request: Request) -> Bool {
  Identity.of_request(request) == Identity.of_letter(letter)
    or Delivery.of_request(request) == Delivery.of_letter(letter)
}

// Whether the letter is a reply to the request's message, and its form says nothing different.
pub spec fn is_quote_of(letter: RequestLetter, request: Request) -> Bool {
  request.recorded_id is some(:given(id))
    and letter.replies_to.has(id)
    and says_nothing_different(letter.form, request)
}

pub spec fn quotes_an_earlier(letter: RequestLetter, requests: [Request]) -> Bool {
  any request in requests {
    request.received_at < letter.received_at and is_quote_of(letter, request)
  }
}

// A request for the free amount has both the word and a figure. A single payment has no interval.
pub spec fn says_nothing_different(form: RequestForm, request: Request) -> Bool {
  form.contract == request.contract
    and (if form.amount is some(figure) {
      figure == request.schedule.amount
    } else {
      request.is_for_free_amount
    })
    and (if form.has_payments_line {
      form.count == request.schedule.count
        and if form.count > 1 { form.interval == request.schedule.interval }
    })
    and if form.starts_on is some(date) { request.schedule.starts_on == date }
}

pub spec fn stops_nothing_different(form: StopForm, stop: Stop) -> Bool {
  stop.contract == form.contract
    and stop.amount == form.amount
    and if form.effective_on is some(date) { stop.effective_on == date }
}

spec fn is_same_message(a: Request, b: Request) -> Bool {
  (if a.recorded_id is some(:given(_)) or b.recorded_id is some(:given(_)) {
    a.recorded_id == b.recorded_id
  } else {
    a.received_at == b.received_at
  })
    and a.sender == b.sender
    and a.contract == b.contract
    and a.is_for_free_amount == b.is_for_free_amount
    and (a.is_for_free_amount or a.schedule.amount == b.schedule.amount)
}
