// Charges requests against each contract year's free allowance, in the order they were received.
import json { Json }
import ./message_ids { MessageId }
import ./money { Money }
import ./register { Allowance, Contract, Register }
import ./schedule { Schedule, Share, as_asked, draws_on }

// A withdrawal request that has been accepted.
pub data Request {
  recorded_id: MessageId?,  // none if an earlier version didn't record it (old_entries.stet)
  received_at: Moment,
  sender: Text,
  contract: Text,
  schedule: Schedule,
  is_for_free_amount: Bool = false,  // whether its message had `free` in place of the figure
}

pub Request is Json {
  omits_defaults = true
  recorded_id as "message_id"
}

// The amount as its form gave it.
pub fn Request.written_amount(self) -> Money? {
  if @is_for_free_amount { none } else { @schedule.amount }
}

// How one year's share of a request was charged. `left` is the allowance that remained before it.
pub data Part { share: Share, allowance: Allowance, left: Money, free: Money, charged: Money }

pub data Entry { request: Request, parts: List<Part> }

pub fn Entry.free(self) -> Money {
  claim result.units == @parts.sum(part => part.free.units)

  @parts.sum(part => part.free)
}

pub fn Entry.charged(self) -> Money {
  claim result.units == @parts.sum(part => part.charged.units)

  @parts.sum(part => part.charged)
}

// The three totals that the report prints come to exactly the request's amount.
pub proof fn totals_add_up(entry: Entry) {
  require adds_up(entry)

  claim entry.free() + entry.charged() + entry.request.schedule.stopped_amount()
    == entry.request.schedule.amount
}

// The register has no value for a year that a payment falls in, and no estimate can stand in.
pub data NoValue { contract: Text, year: Int }

// The free amount that has been given so far, by contract number and year.
type Used = Map<(Text, Int), Money>

// Returns the requests in receipt order, each with its parts. Ties stay in the order given.
pub fn charge_all(register: Register, take requests: List<Request>) -> List<Entry> {
  require requests.all(request => register.has(request.contract))

  // Every request is charged once, in receipt order.
  claim if succeeds {
    is_permutation(result.map(entry => entry.request), old requests)
  }

  claim if succeeds {
    every i in 1..result.size {
      result[i - 1].request.received_at <= result[i].request.received_at
    }
  }

  claim if succeeds {
    keeps_ties(result.map(entry => entry.request), old requests, (a, b) => {
      a.received_at.micros() < b.received_at.micros()
    })
  }

  // It fails only for want of a value.
  claim if fails {
    any request in old requests { not is_valued(request, register[request.contract]) }
  }

  claim if succeeds {
    every entry in result { adds_up(entry) }
  }

  // The parts are the request's own shares, so each draws on the year that its payments fall in.
  claim if succeeds {
    every entry in result {
      entry.parts.map(part => part.share)
        == entry.request.schedule.shares(register[entry.request.contract].issued)
    }
  }

  claim if succeeds {
    every entry in result {
      has_allowances_of(entry.parts, register[entry.request.contract])
    }
  }

  // No year gives more than its own allowance, whatever other years left unused.
  claim if succeeds {
    every number, contract in register {
      every year: Int {
        total_free(result, number, year) <= available(contract, year)
      }
    }
  }

  // The first n requests get all that they ask for, up to the allowance, whatever comes after them.
  claim if succeeds {
    every n in 0..=result.size { is_fair(register, result[..n]) }
  }

  requests.sort_by_int(request => request.received_at.micros())
  var entries = List<Entry>(), used = Map<(Text, Int), Money>()
  for at, request in requests {
    invariant entries.map(entry => entry.request) == requests[..at]
    invariant every n in 0..=entries.size { is_fair(register, entries[..n]) }
    invariant every number: Text {
      every year: Int {
        given(used, number, year) == total_free(entries, number, year)
      }
    }

    entry = charge(request, register[request.contract], edit used)

    // The earlier entries are untouched, so only the whole list has to be shown fair.
    prove is_fair(register, entries)
    prove is_fair(register, entries + [entry])
    entries.push(entry)
  }

  entries
}

fn charge(request: Request, contract: Contract, edit used: Used) -> Entry {
  proved require every year: Int {
    given(used, request.contract, year) <= available(contract, year)
  }

  claim if fails { not is_valued(request, contract) }
  claim if succeeds { result.request == request and adds_up(result) }
  claim if succeeds { has_allowances_of(result.parts, contract) }
  claim if succeeds {
    result.parts.map(part => part.share) == request.schedule.shares(contract.issued)
  }

  claim if succeeds {
    every year: Int {
      free_in(result.parts, year) == min(
        asked_in(result.parts, year),
        available(contract, year) - given(old used, request.contract, year),
      )
    }
  }

  claim if succeeds {
    every number: Text {
      every year: Int {
        given(used, number, year)
          == given(old used, number, year)
            + if number == request.contract { free_in(result.parts, year) } else { 0 }
      }
    }
  }

  var parts = List<Part>()
  shares = request.schedule.shares(contract.issued)
  for at, share in shares {
    invariant parts.map(part => part.share) == shares[..at]
    invariant parts.sum(part => part.free) + parts.sum(part => part.charged)
      == shares[..at].sum(each => each.amount)
    invariant every year: Int {
      free_in(parts, year) == min(
        asked_in(parts, year),
        available(contract, year) - given(old used, request.contract, year),
      )
    }

    invariant every number: Text {
      every year: Int {
        given(used, number, year)
          == given(old used, number, year)
            + if number == request.contract { free_in(parts, year) } else { 0 }
      }
    }

    allowance = contract.allowance(share.year)
      else fail NoValue { contract: request.contract, year: share.year }
    edit so_far = used.get_or_insert((request.contract, share.year), 0)
    left = allowance.available() - so_far
    free = min(share.amount, left)
    so_far += free
    parts.push(Part { share, allowance, left, free, charged: share.amount - free })
  }

  Entry { request, parts }
}

// The terms that the claims use. Their amounts are in cents.

// Whether the two differ at most in which payments have been stopped.
pub spec fn is_same_request(a: Request, b: Request) -> Bool {
  Request { ..a, schedule: as_asked(a.schedule) } == Request { ..b, schedule: as_asked(b.schedule) }
}

// The whole request adds up, and so does each year's part of it.
pub spec fn adds_up(entry: Entry) -> Bool {
  entry.parts.sum(part => part.free)
        + entry.parts.sum(part => part.charged)
        + entry.request.schedule.stopped_amount()
      == entry.request.schedule.amount
    and every part in entry.parts { part.free + part.charged == part.share.amount }
}

// Whether the register gives an allowance for every year that a standing payment falls in.
pub spec fn is_valued(request: Request, contract: Contract) -> Bool {
  every year: Int {
    if draws_on(request.schedule, contract.issued, year) { contract.allowance(year) is not none }
  }
}

spec fn has_allowances_of(parts: [Part], contract: Contract) -> Bool {
  every part in parts { contract.allowance(part.share.year) == part.allowance }
}

pub spec fn is_fair(register: Register, entries: [Entry]) -> Bool {
  every number, contract in register {
    every year: Int {
      total_free(entries, number, year)
        == min(total_asked(entries, number, year), available(contract, year))
    }
  }
}

pub spec fn available(contract: Contract, year: Int) -> Int {
  allowance = contract.allowance(year) else return 0
  max(allowance.amount.units - allowance.taken_elsewhere.units, 0)
}

spec fn given(used: Used, number: Text, year: Int) -> Int { used.get((number, year))?.units else 0 }

pub spec fn free_in(parts: [Part], year: Int) -> Int {
  parts.sum(part => if part.share.year == year { part.free.units } else { 0 })
}

pub spec fn asked_in(parts: [Part], year: Int) -> Int {
  parts.sum(part => if part.share.year == year { part.share.amount.units } else { 0 })
}

pub spec fn total_free(entries: [Entry], number: Text, year: Int) -> Int {
  entries.sum(entry => if entry.request.contract == number {
    free_in(entry.parts, year)
  } else {
    0
  })
}

pub spec fn total_asked(entries: [Entry], number: Text, year: Int) -> Int {
  entries.sum(entry => if entry.request.contract == number {
    asked_in(entry.parts, year)
  } else {
    0
  })
}
