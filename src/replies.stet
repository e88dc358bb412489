// Finds the request that a reply repeats. Mail programs mark a quote in too many ways for the
// form's reader to know them all, but they do name the messages that a reply or a forward follows.
import ./charging { Request }
import ./form { RequestForm }
import ./identity { says_nothing_different }
import ./message_ids { MessageId }

// Charged requests, by Message-ID and contract. Who sent them doesn't count, since an owner's
// address may change.
pub type Quotable { requests: Map<(MessageId?, Text), List<Request>> }
  claim every key, requests in @requests {
    every request in requests { key == (request.recorded_id, request.contract) }
  }

pub fn Quotable.new() -> Quotable {
  claim every request: Request { not result.has(request) }

  Quotable { requests: Map() }
}

pub fn Quotable.add(edit self, request: Request) {
  claim every other: Request { @has(other) == ((old self).has(other) or other == request) }

  @requests.get_or_insert((request.recorded_id, request.contract), []).push(request)
}

// Whether the form repeats a request with this ID, or with none recorded.
pub fn Quotable.is_repeated_by(self, recorded_id: MessageId?, form: RequestForm) -> Bool {
  claim result == any request: Request {
    @has(request) and request.recorded_id == recorded_id and says_nothing_different(form, request)
  }

  requests = @requests.get((recorded_id, form.contract)) else return false
  requests.any(request => repeats(form, request))
}

fn repeats(form: RequestForm, request: Request) -> Bool {
  schedule = request.schedule
  if form.amount != schedule.amount and form.amount != request.written_amount() { return false }
  if form.has_payments_line and form.count != schedule.count { return false }
  if form.has_payments_line and form.count > 1 and form.interval != schedule.interval {
    return false
  }

  (form.starts_on else schedule.starts_on) == schedule.starts_on
}

// The terms that the claims use.

pub spec fn Quotable.has(self, request: Request) -> Bool {
  @requests.get((request.recorded_id, request.contract)) is some(requests) and requests.has(request)
}
