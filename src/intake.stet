// Decides whether a letter is a request that the desk can charge.
import zone { Zone }
import ./charging { Request }
import ./mailbox { Letter }
import ./refusal { Refusal }
import ./register { Register }
import ./schedule { Schedule, fits_calendar }
import ./years { contract_year }

// The desk's time zone decides which day the letter was received on.
pub fn accept(letter: Letter, register: Register, desk_zone: Zone) -> Request {
  form = letter.form
  contract = register.get(form.contract) else fail Refusal.unknown_contract(form.contract)
  if letter.sender != contract.owner_email { fail Refusal.not_owner(form.contract) }

  received_on = desk_zone.to_local(letter.received_at).date
  if received_on < contract.issued { fail Refusal.before_issue }

  // An earlier date could reach back past an anniversary, to allowance that has lapsed.
  starts_on = form.starts_on else received_on
  if starts_on < received_on { fail Refusal.backdated }
  if not fits_calendar(starts_on, form.count, form.interval) { fail Refusal.past_calendar }
  if form.amount.units < form.count { fail Refusal.under_a_cent }

  // If the first year has an allowance, so does every later one.
  first_year = contract_year(contract.issued, starts_on)
  if contract.allowance(first_year) is none { fail Refusal.no_value(first_year) }

  Request {
    message_id: letter.message_id,
    received_at: letter.received_at,
    sender: letter.sender,
    contract: form.contract,
    schedule: Schedule {
      amount: form.amount,
      count: form.count,
      interval: form.interval,
      starts_on,
    },
  }
}
