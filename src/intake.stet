// Decides whether a letter is a request that the desk can charge, or a stop that it can take.
import time { Date }
import zone { Zone }
import ./charging { Request }
import ./mailbox { RequestLetter, Letter, StopLetter }
import ./refusal { Refusal }
import ./register { Contract, Register }
import ./schedule { Schedule, fits_calendar }
import ./stopped_payments { Stop }
import ./years { contract_year }

const max_years_ahead = 50

// The desk's time zone decides which day the letter was received on. A request for the free
// amount is for $0.00 until it's given its figure.
pub fn accept(letter: RequestLetter, register: Register, desk_zone: Zone) -> Request {
  claim succeeds == is_acceptable(letter, register, desk_zone)
  claim if succeeds { is_request_of(result, letter, desk_zone) }
  claim if succeeds { result.schedule.stopped_from is none }

  // A request can't be paid before the day it was received, or draw on a year that had ended by
  // then.
  claim if succeeds {
    result.schedule.starts_on >= day_of_receipt(letter, desk_zone)
      and register.get(result.contract) is some(contract)
      and every share in result.schedule.shares(contract.issued) {
        share.year >= contract_year(contract.issued, day_of_receipt(letter, desk_zone))
      }
  }

  // Nor can it hold allowance for a day that's more than 50 years off.
  claim if succeeds {
    every payment in result.schedule.payments() {
      is_within_50_years(payment.due_on, day_of_receipt(letter, desk_zone))
    }
  }

  // An accepted request can be charged, so it can't stop the week's run.
  claim if succeeds {
    register.get(result.contract) is some(contract)
      and every share in result.schedule.shares(contract.issued) {
        contract.allowance(share.year) is not none
      }
  }

  form = letter.form
  if form.amount is none and form.count > 1 { fail Refusal.free_series }
  received_on = desk_zone.to_local(letter.received_at).date
  contract = owned_contract(register, form.contract, letter.sender, received_on)

  // An earlier date could reach back past an anniversary, to allowance that has lapsed.
  starts_on = form.starts_on else received_on
  if starts_on < received_on { fail Refusal.backdated }
  if not fits_calendar(starts_on, form.count, form.interval) { fail Refusal.past_calendar }
  schedule = Schedule {
    amount: form.amount else 0,
    count: form.count,
    interval: form.interval,
    starts_on,
  }

  if received_on.plus_months(12 * max_years_ahead) is some(limit) and schedule.ends_on() > limit {
    fail Refusal.too_far_ahead
  }

  if form.amount is some(amount) and amount.units < form.count { fail Refusal.under_a_cent }

  // If the first year has an allowance, so does every later one.
  first_year = contract_year(contract.issued, starts_on)
  if contract.allowance(first_year) is none { fail Refusal.no_value(first_year) }
  if form.amount is none and not contract.years.has(first_year) {
    fail Refusal.free_unknown(first_year)
  }

  Request {
    recorded_id: letter.message_id,
    received_at: letter.received_at,
    sender: letter.sender,
    contract: form.contract,
    schedule,
    is_for_free_amount: form.amount is none,
  }
}

pub fn accept_stop(letter: StopLetter, register: Register, desk_zone: Zone) -> Stop {
  claim succeeds == is_acceptable_stop(letter, register, desk_zone)
  claim if succeeds { result == stop_of(letter, desk_zone) }

  form = letter.form
  received_on = desk_zone.to_local(letter.received_at).date
  _ = owned_contract(register, form.contract, letter.sender, received_on)

  // An earlier date could undo payments that have been made.
  effective_on = form.effective_on else received_on
  if effective_on < received_on { fail Refusal.backdated_stop }

  Stop {
    message_id: letter.message_id,
    received_at: letter.received_at,
    sender: letter.sender,
    contract: form.contract,
    amount: form.amount,
    effective_on,
    has_effective_line: form.effective_on is not none,
  }
}

fn owned_contract(
  register: Register,
  number: Str,
  sender: Str,
  received_on: Date,
) -> read Contract {
  contract = register.get(number) else fail Refusal.unknown_contract(number)
  if sender != contract.owner_email { fail Refusal.not_owner(number) }
  if received_on < contract.issued { fail Refusal.before_issue }
  contract
}

// The terms that the claims use.

pub spec fn day_of_receipt<F>(letter: Letter<F>, desk_zone: Zone) -> Date {
  desk_zone.to_local(letter.received_at).date
}

pub spec fn first_day(letter: RequestLetter, desk_zone: Zone) -> Date {
  letter.form.starts_on else day_of_receipt(letter, desk_zone)
}

spec fn is_within_50_years(date: Date, from: Date) -> Bool {
  if date.year != from.year + 50 { return date.year < from.year + 50 }
  if date.month != from.month { date.month < from.month } else { date.day <= from.day }
}

pub spec fn is_acceptable(letter: RequestLetter, register: Register, desk_zone: Zone) -> Bool {
  form = letter.form
  contract = register.get(form.contract) else return false
  start = first_day(letter, desk_zone)
  letter.sender == contract.owner_email
    and contract.issued <= day_of_receipt(letter, desk_zone) <= start
    and start.year * 12 + start.month + (form.count - 1) * form.interval.months <= 9999 * 12 + 12
    and (start.plus_months((form.count - 1) * form.interval.months) is some(last)
      and is_within_50_years(last, day_of_receipt(letter, desk_zone)))
    and (any known, _ in contract.years { known <= contract_year(contract.issued, start) })
    and if form.amount is some(amount) {
      amount.units >= form.count
    } else {
      form.count == 1 and contract.years.has(contract_year(contract.issued, start))
    }
}

// Whether the request is just what the letter asks for.
pub spec fn is_request_of(request: Request, letter: RequestLetter, desk_zone: Zone) -> Bool {
  request.recorded_id == letter.message_id
    and request.received_at == letter.received_at
    and request.sender == letter.sender
    and request.contract == letter.form.contract
    and request.written_amount() == letter.form.amount
    and request.schedule.count == letter.form.count
    and request.schedule.interval == letter.form.interval
    and request.schedule.starts_on == first_day(letter, desk_zone)
}

pub spec fn is_acceptable_stop(letter: StopLetter, register: Register, desk_zone: Zone) -> Bool {
  contract = register.get(letter.form.contract) else return false
  letter.sender == contract.owner_email
    and contract.issued <= day_of_receipt(letter, desk_zone)
    and if letter.form.effective_on is some(date) { date >= day_of_receipt(letter, desk_zone) }
}

// The stop that the letter asks for.
pub spec fn stop_of(letter: StopLetter, desk_zone: Zone) -> Stop {
  Stop {
    message_id: letter.message_id,
    received_at: letter.received_at,
    sender: letter.sender,
    contract: letter.form.contract,
    amount: letter.form.amount,
    effective_on: letter.form.effective_on else day_of_receipt(letter, desk_zone),
    has_effective_line: letter.form.effective_on is not none,
  }
}
