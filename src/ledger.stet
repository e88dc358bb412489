// The requests and stops that earlier runs accepted, and how each request was last reported.
part proofs/ledger

import json { Json }
import ./charging { Entry, NoValue, Request, adds_up, available, is_fair, is_valued, total_free }
import ./identity { Identity }
import ./register { Register }
import ./schedule { draws_on }
import ./stopped_payments { Stop }

pub data Ledger { entries: List<Entry>, stops: List<Stop> = [] }

pub Ledger is Json {
  is_saved = true
  omits_defaults = true
}

pub fn Ledger.parse(saved: [u8]) -> Ledger { json.decode_saved<Ledger>(saved) }
pub fn Ledger.encode(self) -> Text { json.encode(self) + "\n" }

// Next week starts from exactly what this week saved.
pub proof fn reads_back(ledger: Ledger) { claim Ledger.parse(ledger.encode()) == ledger }

// What's wrong with an entry that somebody has edited. `number` counts from 1.
pub type BadEntry = repeated(number: Int) | unbalanced(number: Int)

BadEntry is Shown {
  fn text(self) -> LogLine {
    match self {
      :repeated(number) => "entry {number} repeats an earlier one"
      :unbalanced(number) => "the amounts of entry {number} don't add up"
    }
  }
}

pub fn Ledger.check(self) {
  claim succeeds == (has_no_repeats(self) and all_add_up(self))

  var seen = Set<Identity>()
  for at, entry in @entries {
    invariant @requests()[..at].all_distinct(request => Identity.of_request(request))
    invariant every identity: Identity {
      seen.has(identity) == any i in 0..at { Identity.of_request(@requests()[i]) == identity }
    }

    invariant every done in @entries[..at] { adds_up(done) }

    identity = Identity.of_request(entry.request)
    if seen.has(identity) { fail BadEntry.repeated(at + 1) }
    if not is_balanced(entry) { fail BadEntry.unbalanced(at + 1) }
    seen.add(identity)
  }
}

// The amounts come from a file, so their sum may not fit in Money.
fn is_balanced(entry: Entry) -> Bool {
  claim result == adds_up(entry)

  schedule = entry.request.schedule
  entry.parts.all(part => part.share.amount - part.free == part.charged)
    and entry.parts.sum(part => i128(part.share.amount.units))
      == schedule.amount.units - schedule.stopped_amount().units
}

// Adds the requests, and charges the old ones again along with them. An old one's charges change if
// the register's values have, or if a request that was received before it has only now turned up.
// A contract that has left the register keeps its entries as they were.
pub fn Ledger.with_requests(self, register: Register, requests: [Request]) -> Ledger {
  proved require every request in requests { register.has(request.contract) }

  // No request is lost, repeated or made up.
  claim if succeeds { is_permutation(result.requests(), @requests() + requests) }
  claim if succeeds { result.stops == @stops }
  claim if succeeds { result.keeps_the_rules(register) }
  claim if succeeds { result.closed(register) == @closed(register) }
  claim if succeeds { result.has_no_fallback_from(self, register) }

  // At the same received time, earlier weeks' requests stay in order, and ahead of the new ones.
  claim if succeeds {
    keeps_ties(
      result.open(register).map(entry => entry.request),
      @open(register).map(entry => entry.request) + requests,
      (a, b) => a.received_at.micros() < b.received_at.micros(),
    )
  }

  claim if fails {
    @has_lost_a_row(register) or any request in @requests() + requests {
      register.get(request.contract) is some(contract) and not is_valued(request, contract)
    }
  }

  @check_rows(register)

  var open = List<Request>(), closed = List<Entry>()
  for at, entry in @entries {
    invariant open == @entries[..at]
      .filter(each => register.has(each.request.contract))
      .map(each => each.request)

    if register.has(entry.request.contract) { open.push(entry.request) } else { closed.push(entry) }
  }

  open.extend(requests)
  charged = charging.charge_all(register, open)
  spec halves = (charged, closed)  // for the lemma, since joining them moves them
  ledger = Ledger { entries: charged + closed, stops: @stops }
  proof splits_back(ledger, register, halves.0, halves.1)
  proof keeps_every_request(self, ledger, register, requests)
  ledger
}

// An estimate stands in for a row that hasn't come yet, and never for one that has gone. A row
// isn't missed if the request's payments in its year have been stopped, or a corrected issue date
// has moved them out of it.
fn Ledger.check_rows(self, register: Register) {
  claim fails == @has_lost_a_row(register)

  for entry in @entries {
    contract = register.get(entry.request.contract) else continue
    for part in entry.parts {
      year = part.share.year
      if part.allowance.estimated_from is none
          and not contract.years.has(year)
          and entry.request.schedule.shares(contract.issued).any(share => share.year == year) {
        fail NoValue { contract: entry.request.contract, year }
      }
    }
  }
}

// The terms that the claims use.

pub spec fn Ledger.requests(self) -> [Request] { @entries.map(entry => entry.request) }

pub spec fn has_no_repeats(ledger: Ledger) -> Bool {
  ledger.requests().all_distinct(request => Identity.of_request(request))
}

pub spec fn all_add_up(ledger: Ledger) -> Bool {
  every entry in ledger.entries { adds_up(entry) }
}

// The entries whose contracts are in the register, and the others.
pub spec fn Ledger.open(self, register: Register) -> [Entry] {
  @entries.filter(entry => register.has(entry.request.contract))
}

pub spec fn Ledger.closed(self, register: Register) -> [Entry] {
  @entries.filter(entry => not register.has(entry.request.contract))
}

// The spec's rules, over the requests of all the weeks so far.
pub spec fn Ledger.keeps_the_rules(self, register: Register) -> Bool {
  entries = @open(register)
  (every entry in entries { adds_up(entry) })
    and (every entry in entries {
      register.get(entry.request.contract) is some(contract)
        and entry.parts.map(part => part.share) == entry.request.schedule.shares(contract.issued)
    })
    and (every number, contract in register {
      every year: Int {
        total_free(entries, number, year) <= available(contract, year)
      }
    })
    and (every i in 1..entries.size {
      entries[i - 1].request.received_at <= entries[i].request.received_at
    })
    and every n in 0..=entries.size { is_fair(register, entries[..n]) }
}

// No year that a request was charged for from the year's own row has gone back to an estimate.
pub spec fn Ledger.has_no_fallback_from(self, earlier: Ledger, register: Register) -> Bool {
  every was in earlier.entries {
    every now in @open(register) {
      if now.request == was.request { keeps_own_rows(was, now) }
    }
  }
}

pub spec fn keeps_own_rows(was: Entry, now: Entry) -> Bool {
  every part in now.parts {
    if had_own_row(was, part.share.year) { part.allowance.estimated_from is none }
  }
}

pub spec fn Ledger.has_lost_a_row(self, register: Register) -> Bool {
  any entry in @entries {
    register.get(entry.request.contract) is some(contract) and any part in entry.parts {
      part.allowance.estimated_from is none
        and not contract.years.has(part.share.year)
        and draws_on(entry.request.schedule, contract.issued, part.share.year)
    }
  }
}

spec fn had_own_row(entry: Entry, year: Int) -> Bool {
  any part in entry.parts {
    part.share.year == year and part.allowance.estimated_from is none
  }
}
