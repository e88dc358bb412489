// Works out the figure for each request that asks for whatever is still free.
part proofs/free_amount

import ./charging {
  Entry, Request, adds_up, asked_in, available, free_in, is_fair, total_asked, total_free,
}
import ./ledger { Ledger }
import ./money { Dollars, Money }
import ./refusal { Refusal }
import ./register { Register }
import ./schedule { is_stopped, shared_to }
import ./stop_screening { AfterStops }
import ./years { contract_year }

// It's `circular` if it decides which stops are accepted, and those then change it.
pub type Figure = amount(Money) | circular

// A letter that needs a figure, and the one that it was given. It comes after the first `ahead` of
// this week's new requests.
pub data Ask {
  letter_index: Size,
  received_at: Moment,
  contract: Text,
  year: Int,
  ahead: Size,
  figure: Figure,
}

pub fn Ask.of(
  request: Request,
  letter_index: Size,
  ahead: Size,
  figure: Figure,
  register: Register,
) -> Ask {
  Request { received_at, contract, .. } = request
  year = contract_year(register[contract].issued, request.schedule.starts_on)
  Ask { letter_index, received_at, contract, year, ahead, figure }
}

// Fails if its letter has to be refused.
pub fn Ask.amount(self) -> Money {
  :amount(figure) = @figure else fail Refusal.free_circular
  if figure == 0 { fail Refusal.nothing_free(@year) }
  figure
}

// A figure depends on what's stopped, a stop on the figures that it reaches, and a copy on whether
// the first was accepted. So the mail is judged with a guess for each letter, until all are right.
pub type Guesses { pub readonly figures: List<Figure>, tried: Set<List<Figure>> }

pub fn Guesses.new(letter_count: Size) -> Guesses {
  Guesses { figures: List.filled(letter_count, Figure.amount(0)), tried: Set() }
}

// Takes what came of the figures, and corrects those that were wrong. Returns whether any was.
pub fn Guesses.correct(
  edit self,
  asks: [Ask],
  after_stops: AfterStops,
  register: Register,
) -> Bool {
  proved require are_in_order(asks, after_stops.requests.size)

  claim result or are_right(asks, after_stops.ledger.requests(), after_stops.requests, register)

  if asks.is_empty() { return false }
  reported = after_stops.ledger.entries.map(entry => entry.request)
  amounts = amounts_left(asks, reported, after_stops.requests, register)

  // If these were tried before, correcting them again would go round for ever.
  is_circle = not @tried.add(@figures)
  var was_wrong = false
  for at, ask in asks {
    if ask.figure is :amount(guess) and guess != amounts[at] {
      @figures[ask.letter_index] = if is_circle { :circular } else { :amount(amounts[at]) }
      was_wrong = true
    }
  }

  was_wrong
}

// The cents that standing payments come to, by contract number and year.
type Held = Map<(Text, Int), i128>

// What's left of the allowance for each ask. `asks` and `fresh` are in receipt order, and at the
// same time the reported requests come before both.
fn amounts_left(
  asks: [Ask],
  take reported: List<Request>,
  fresh: [Request],
  register: Register,
) -> List<Money> {
  proved require are_in_order(asks, fresh.size)

  claim result.size == asks.size
  claim every at, ask in asks {
    result[at].units == left_for(ask, old reported, fresh, register)
  }

  reported.sort_by_int(request => request.received_at.micros())
  var amounts = List<Money>(), held = Map<(Text, Int), i128>()
  var reported_done: Size = 0, fresh_done: Size = 0
  for at, ask in asks {
    invariant amounts.size == at and reported_done <= reported.size and fresh_done <= fresh.size
    invariant every i in 0..at {
      amounts[i].units == left_for(asks[i], old reported, fresh, register)
    }

    invariant is_tally(held, reported[..reported_done], fresh[..fresh_done], register)
    invariant every i in at..asks.size {
      fresh_done <= asks[i].ahead
        and (reported_done == 0 or reported[reported_done - 1].received_at <= asks[i].received_at)
    }

    while reported_done < reported.size and reported[reported_done].received_at <= ask.received_at {
      invariant reported_done <= reported.size
      invariant is_tally(held, reported[..reported_done], fresh[..fresh_done], register)
      invariant reported_done == 0 or reported[reported_done - 1].received_at <= ask.received_at

      hold(edit held, reported[reported_done], register)
      reported_done += 1
    }

    while fresh_done < ask.ahead {
      invariant fresh_done <= ask.ahead
      invariant is_tally(held, reported[..reported_done], fresh[..fresh_done], register)

      hold(edit held, fresh[fresh_done], register)
      fresh_done += 1
    }

    proof prefix_is_earlier(reported, old reported, reported_done, ask, register)
    allowance = register[ask.contract].allowance(ask.year) else panic("an ask's year has a row")
    left = allowance.available().units - (held.get((ask.contract, ask.year)) else 0)
    amounts.push(Dollars.units(Int(max(left, 0))))
  }

  amounts
}

fn hold(edit held: Held, request: Request, register: Register) {
  claim every number: Text {
    every year: Int {
      tallied(held, number, year)
        == tallied(old held, number, year) + held_by(request, register, number, year)
    }
  }

  contract = register.get(request.contract) else return
  shares = request.schedule.shares(contract.issued)
  for at, share in shares {
    invariant every number: Text {
      every year: Int {
        tallied(held, number, year)
          == tallied(old held, number, year)
            + if number == request.contract { shared_to(shares[..at], year) } else { 0 }
      }
    }

    held.get_or_insert((request.contract, share.year), 0) += share.amount.units
  }
}

// The terms that the claims use. Their amounts are in cents.

pub spec fn are_in_order(asks: [Ask], request_count: Int) -> Bool {
  (every ask in asks { ask.ahead <= request_count }) and every j in 0..asks.size {
    every i in 0..j {
      asks[i].ahead <= asks[j].ahead and asks[i].received_at <= asks[j].received_at
    }
  }
}

pub spec fn are_right(
  asks: [Ask],
  reported: [Request],
  fresh: [Request],
  register: Register,
) -> Bool {
  opaque
  every ask in asks {
    if ask.figure is :amount(figure) { figure.units == left_for(ask, reported, fresh, register) }
  }
}

// Each new request for the free amount has the figure of an ask at its own place.
pub spec fn have_their_figures(fresh: [Request], asks: [Ask], register: Register) -> Bool {
  every at, request in fresh {
    if request.is_for_free_amount {
      any ask in asks { ask.ahead == at and has_figure_of(request, ask, register) }
    }
  }
}

pub spec fn has_figure_of(request: Request, ask: Ask, register: Register) -> Bool {
  register.get(request.contract) is some(contract)
    and ask.contract == request.contract
    and ask.received_at == request.received_at
    and ask.year == contract_year(contract.issued, request.schedule.starts_on)
    and ask.figure == :amount(request.schedule.amount)
    and request.schedule.amount > 0
    and request.schedule.count == 1
}

// Whether the entry's amount is all that those before it left of its year's allowance. None of it
// bears a charge, and unless it's stopped, it leaves nothing.
pub spec fn takes_what_is_left(entries: [Entry], at: Int, register: Register) -> Bool {
  opaque
  entry = entries.get(at) else return false
  (number, asked) = (entry.request.contract, entry.request.schedule)
  contract = register.get(number) else return false
  year = contract_year(contract.issued, asked.starts_on)
  asked.amount > 0
    and asked.amount.units == available(contract, year) - total_free(entries[..at], number, year)
    and (every part in entry.parts { part.charged == 0 })
    and (is_stopped(asked, asked.starts_on)
      or is_used_up(entries[..at + 1], register, number, year))
}

pub spec fn is_used_up(entries: [Entry], register: Register, number: Text, year: Int) -> Bool {
  register.get(number) is some(contract)
    and total_free(entries, number, year) == available(contract, year)
}

spec fn left_for(ask: Ask, reported: [Request], fresh: [Request], register: Register) -> Int {
  contract = register.get(ask.contract) else return 0
  earlier = reported.filter(request => request.received_at <= ask.received_at)
  max(
    available(contract, ask.year)
      - total_held(earlier, register, ask.contract, ask.year)
      - total_held(fresh[..min(ask.ahead, fresh.size)], register, ask.contract, ask.year),
    0,
  )
}

spec fn total_held(requests: [Request], register: Register, number: Text, year: Int) -> Int {
  requests.sum(request => held_by(request, register, number, year))
}

spec fn held_by(request: Request, register: Register, number: Text, year: Int) -> Int {
  if request.contract != number { return 0 }
  contract = register.get(number) else return 0
  shared_to(request.schedule.shares(contract.issued), year)
}

spec fn tallied(held: Held, number: Text, year: Int) -> Int { held.get((number, year)) else 0 }
