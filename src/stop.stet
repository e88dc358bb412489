// An owner's order to stop payments, and what it does to the requests that came before it.
import time { Date }
import ./charging { Request }
import ./money { Money }

// A stop that has been accepted. `message_id` is empty if its message had none.
pub data Stop {
  message_id: Text,
  received_at: Moment,
  sender: Text,
  contract: Text,
  amount: Money?,  // of the requests that it stops, or none for all
  effective_on: Date,
  has_effective_line: Bool,
}

// The day from which it stops the request's payments, or none if it doesn't apply to the request.
// One that no earlier run has reported hasn't been paid, so even its past payments can be stopped.
fn Stop.first_day(self, request: Request, is_reported: Bool) -> Date? {
  if request.contract != @contract or request.received_at >= @received_at { return none }
  if @amount is some(amount) and amount != request.schedule.amount { return none }
  if is_reported or @has_effective_line { @effective_on } else { request.schedule.starts_on }
}

// The requests of all the weeks so far. The first `reported_count` are from earlier runs.
pub type Book {
  pub readonly requests: List<Request>,
  pub readonly reported_count: Size,
  places: Map<Text, List<Size>>,  // where each contract's requests are
}

pub fn Book.new(take reported: List<Request>, fresh: [Request]) -> Book {
  reported_count = reported.size
  reported.extend(fresh)
  var places = Map<Text, List<Size>>()
  for at, request in reported { places.get_or_insert(request.contract, []).push(at) }
  Book { requests: reported, reported_count, places }
}

// Whether the stop would stop any further payment.
pub fn Book.has_payment_for(self, stop: Stop) -> Bool {
  places = @places.get(stop.contract) else return false
  places.any(at => {
    stop.first_day(@requests[at], is_reported: at < @reported_count) is some(day)
      and @requests[at].schedule.has_payment_from(day)
  })
}

// A stop that an earlier run accepted has already done its work on the reported requests.
pub fn Book.apply(edit self, stop: Stop, is_new: Bool) {
  places = @places.get(stop.contract) else return
  for at in places {
    is_reported = at < @reported_count
    if is_reported and not is_new { continue }
    day = stop.first_day(@requests[at], is_reported) else continue
    @requests[at].schedule.stop_from(day)
  }
}
