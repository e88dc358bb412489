// An owner's order to stop payments, and what it does to the requests that came before it.
import time { Date }
import ./charging { Request, is_same_request }
import ./message_ids { MessageId }
import ./money { Money }
import ./schedule { is_stopped }

// A stop that has been accepted.
pub data Stop {
  message_id: MessageId,
  received_at: Moment,
  sender: Text,
  contract: Text,
  amount: Money?,  // of the requests that it stops, or none for all
  effective_on: Date,
  has_effective_line: Bool,
}

// The day from which it stops the request's payments, or none if it doesn't apply to the request.
// One that no earlier run has reported hasn't been paid, so even its past payments can be stopped.
fn Stop.first_day(self, request: Request, is_reported: Bool) -> Date? {
  if @amount is some(amount) and amount != request.schedule.amount { return none }
  if request.contract != @contract or request.received_at >= @received_at { return none }
  if is_reported or @has_effective_line { @effective_on } else { request.schedule.starts_on }
}

// The requests of all the weeks so far. The first `reported_count` are from earlier runs.
pub type StoppableRequests {
  pub readonly requests: List<Request>,
  pub readonly reported_count: Size,
  places: Map<Text, List<Size>>,  // where each contract's requests are
}
  claim @reported_count <= @requests.size
  claim every _, places in @places {
    every at in places { at < @requests.size }
  }
  claim every at, request in @requests {
    @places.get(request.contract) is some(places) and places.has(at)
  }

pub fn StoppableRequests.new(take reported: List<Request>, fresh: [Request]) -> StoppableRequests {
  claim result.requests == (old reported) + fresh and result.reported_count == (old reported).size

  reported_count = reported.size
  reported.extend(fresh)
  var places = Map<Text, List<Size>>()
  for at, request in reported { places.get_or_insert(request.contract, []).push(at) }
  StoppableRequests { requests: reported, reported_count, places }
}

// Whether the stop would stop any further payment.
pub fn StoppableRequests.has_payment_for(self, stop: Stop) -> Bool {
  claim result == any at, request in @requests { would_stop(stop, request, at < @reported_count) }

  places = @places.get(stop.contract) else return false
  places.any(at => {
    stop.first_day(@requests[at], is_reported: at < @reported_count) is some(day)
      and @requests[at].schedule.has_payment_from(day)
  })
}

// A stop that an earlier run accepted has already done its work on the reported requests.
pub fn StoppableRequests.apply(edit self, stop: Stop, is_new: Bool) {
  claim @requests.size == old @requests.size and @reported_count == old @reported_count
  claim every at, was in old @requests {
    if was.contract != stop.contract or (at < @reported_count and not is_new) {
      @requests[at] == was
    } else {
      is_stopped_by([stop], was, @requests[at], at < @reported_count)
    }
  }

  places = @places.get(stop.contract) else return
  for done, at in places {
    invariant @requests.size == old @requests.size
    invariant every i, was in old @requests {
      if not places[..done].has(i)
          or was.contract != stop.contract
          or (i < @reported_count and not is_new) {
        @requests[i] == was
      } else {
        is_stopped_by([stop], was, @requests[i], i < @reported_count)
      }
    }

    is_reported = at < @reported_count
    if is_reported and not is_new { continue }
    day = stop.first_day(@requests[at], is_reported) else continue
    @requests[at].schedule.stop_from(day)
  }
}

// Returns the reported requests, and then the others.
pub fn StoppableRequests.split(take self) -> (List<Request>, List<Request>) {
  claim result.0 + result.1 == (old self).requests and result.0.size == (old self).reported_count

  StoppableRequests { requests, reported_count, .. } = take self
  var reported = requests
  fresh = reported.split_off(reported_count)
  (reported, fresh)
}

// The terms that the claims use.

// Whether the stop reaches a payment of the request that's due on this day.
pub spec fn reaches(stop: Stop, request: Request, is_reported: Bool, due_on: Date) -> Bool {
  stop.contract == request.contract
    and (stop.amount is none or stop.amount == request.schedule.amount)
    and request.received_at < stop.received_at
    and if not is_reported and not stop.has_effective_line {
      due_on >= request.schedule.starts_on
    } else {
      due_on >= stop.effective_on
    }
}

pub spec fn would_stop(stop: Stop, request: Request, is_reported: Bool) -> Bool {
  any payment in request.schedule.payments() {
    reaches(stop, request, is_reported, payment.due_on)
      and not is_stopped(request.schedule, payment.due_on)
  }
}

// What's stopped now is exactly what was already, and what the stops reach.
pub spec fn is_stopped_by(stops: [Stop], was: Request, now: Request, is_reported: Bool) -> Bool {
  is_same_request(was, now) and every day: Date {
    is_stopped(now.schedule, day)
      == (is_stopped(was.schedule, day)
        or any stop in stops { reaches(stop, was, is_reported, day) })
  }
}
