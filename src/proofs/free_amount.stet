// Lemmas that take a figure from the tally to the ledger that's charged with it.
part of free_amount

spec fn is_tally(held: Held, reported: [Request], fresh: [Request], register: Register) -> Bool {
  every number: Text {
    every year: Int {
      tallied(held, number, year)
        == total_held(reported, register, number, year) + total_held(fresh, register, number, year)
    }
  }
}

pub spec fn is_in_receipt_order(requests: [Request]) -> Bool {
  every j in 0..requests.size {
    every i in 0..j { requests[i].received_at <= requests[j].received_at }
  }
}

proof fn prefix_is_earlier(
  sorted: [Request],
  reported: [Request],
  count: Int,
  ask: Ask,
  register: Register,
) {
  require is_permutation(sorted, reported), is_in_receipt_order(sorted), 0 <= count <= sorted.size
  require count == 0 or sorted[count - 1].received_at <= ask.received_at
  require count == sorted.size or sorted[count].received_at > ask.received_at

  claim total_held(sorted[..count], register, ask.contract, ask.year) == total_held(
    reported.filter(request => request.received_at <= ask.received_at),
    register,
    ask.contract,
    ask.year,
  )

  filter_none(sorted[count..], request => request.received_at <= ask.received_at)
  prove sorted.filter(request => request.received_at <= ask.received_at) == sorted[..count]
}

// What comes before a new request once they're all sorted.
proof fn are_ahead(sorted: [Request], reported: [Request], fresh: [Request], at: Int, ahead: Int) {
  require keeps_ties(
    sorted,
    reported + fresh,
    (a, b) => a.received_at.micros() < b.received_at.micros(),
  )
  require is_in_receipt_order(sorted),
    is_in_receipt_order(fresh),
    sorted.all_distinct(request => request)
  require 0 <= at < sorted.size, 0 <= ahead < fresh.size, sorted[at] == fresh[ahead]

  spec earlier = reported.filter(request => request.received_at <= fresh[ahead].received_at)
  claim is_permutation(sorted[..at], earlier + fresh[..ahead])

  all = reported + fresh
  permutation_distinct(all, sorted, request => request)
  prove all[reported.size + ahead] == sorted[at]
  prove every request in earlier { sorted[..at].has(request) }
  prove every request in fresh[..ahead] { sorted[..at].has(request) }
}

spec fn have_own_shares(entries: [Entry], register: Register) -> Bool {
  every entry in entries {
    register.get(entry.request.contract) is some(contract)
      and entry.parts.map(part => part.share) == entry.request.schedule.shares(contract.issued)
  }
}

proof fn asked_is_held(entries: [Entry], register: Register, number: Text, year: Int) {
  require have_own_shares(entries, register)

  claim total_asked(entries, number, year)
    == total_held(entries.map(entry => entry.request), register, number, year)
  claim every entry in entries { held_by(entry.request, register, number, year) >= 0 }

  prove every entry in entries {
    asked_in(entry.parts, year) == shared_to(entry.parts.map(part => part.share), year)
  }
}

proof fn one_takes_the_rest(entries: [Entry], at: Int, register: Register, ask: Ask) {
  require 0 <= at < entries.size, have_own_shares(entries, register), adds_up(entries[at])
  require is_fair(register, entries[..at]), is_fair(register, entries[..at + 1])
  require has_figure_of(entries[at].request, ask, register)
  require entries[at].request.schedule.amount.units
    == available(register[ask.contract], ask.year)
      - total_asked(entries[..at], ask.contract, ask.year)

  claim takes_what_is_left(entries, at, register)

  entry = entries[at]
  asked = entry.request.schedule
  prove entries[..at + 1] == entries[..at] + [entry]
  prove asked_in(entry.parts, ask.year) == shared_to(entry.parts.map(part => part.share), ask.year)
  schedule.single_has_one_share(asked, register[ask.contract].issued)
  prove free_in(entry.parts, ask.year) == asked_in(entry.parts, ask.year)
  prove entry.parts.size <= 1
  if not is_stopped(asked, asked.starts_on) {
    prove entry.parts.size == 1
      and entry.parts[0].share.year == ask.year
      and entry.parts[0].share.amount == asked.amount
    prove asked_in(entry.parts, ask.year) == asked.amount.units
    prove is_used_up(entries[..at + 1], register, ask.contract, ask.year)
  }

  prove every part in entry.parts { part.charged == 0 }
}

// `ledger` is `was` with the fresh requests.
pub spec fn is_charged_from(
  ledger: Ledger,
  was: Ledger,
  fresh: [Request],
  register: Register,
) -> Bool {
  ledger.keeps_the_rules(register)
    and keeps_ties(
      ledger.open(register).map(entry => entry.request),
      was.open(register).map(entry => entry.request) + fresh,
      (a, b) => a.received_at.micros() < b.received_at.micros(),
    )
}

proof fn closed_hold_nothing(entries: [Entry], register: Register, ask: Ask) {
  spec open = entries.filter(entry => register.has(entry.request.contract))

  claim total_held(
    entries.map(entry => entry.request).filter(request => request.received_at <= ask.received_at),
    register,
    ask.contract,
    ask.year,
  )
    == total_held(
      open.map(entry => entry.request).filter(request => request.received_at <= ask.received_at),
      register,
      ask.contract,
      ask.year,
    )

  if entries.size > 0 {
    closed_hold_nothing(entries[..entries.size - 1], register, ask)
  }
}

proof fn figure_is_the_rest(
  ledger: Ledger,
  was: Ledger,
  fresh: [Request],
  register: Register,
  at: Int,
  ask: Ask,
) {
  spec entries = ledger.open(register)

  require is_charged_from(ledger, was, fresh, register), is_in_receipt_order(fresh)
  require entries.map(entry => entry.request).all_distinct(request => request)
  require 0 <= at < entries.size, ask.ahead < fresh.size, entries[at].request == fresh[ask.ahead]
  require has_figure_of(fresh[ask.ahead], ask, register)
  require fresh[ask.ahead].schedule.amount.units == left_for(ask, was.requests(), fresh, register)

  claim takes_what_is_left(entries, at, register)

  sorted = entries.map(entry => entry.request)
  reported = was.open(register).map(entry => entry.request)
  earlier = reported.filter(request => request.received_at <= ask.received_at)
  prove is_in_receipt_order(sorted)
  are_ahead(sorted, reported, fresh, at, ask.ahead)
  prove total_held(sorted[..at], register, ask.contract, ask.year)
    == total_held(earlier + fresh[..ask.ahead], register, ask.contract, ask.year)
  prove entries[..at].map(entry => entry.request) == sorted[..at]
  asked_is_held(entries[..at], register, ask.contract, ask.year)
  closed_hold_nothing(was.entries, register, ask)
  one_takes_the_rest(entries, at, register, ask)
}

pub proof fn figures_are_the_rest(
  ledger: Ledger,
  was: Ledger,
  fresh: [Request],
  asks: [Ask],
  register: Register,
) {
  spec entries = ledger.open(register)

  require is_charged_from(ledger, was, fresh, register), is_in_receipt_order(fresh)
  require entries.map(entry => entry.request).all_distinct(request => request)
  require have_their_figures(fresh, asks, register),
    are_right(asks, was.requests(), fresh, register)

  claim every at, entry in entries {
    if entry.request.is_for_free_amount and fresh.has(entry.request) {
      takes_what_is_left(entries, at, register)
    }
  }

  prove every at in 0..entries.size {
    every ask in asks {
      if ask.ahead < fresh.size
          and entries[at].request == fresh[ask.ahead]
          and has_figure_of(fresh[ask.ahead], ask, register) {
        takes_what_is_left(entries, at, register)
      }
    }
  } by {
    figure_is_the_rest(ledger, was, fresh, register, at, ask)
  }
}

proof fn nothing_left_is_used_up(
  ledger: Ledger,
  was: Ledger,
  fresh: [Request],
  register: Register,
  ask: Ask,
) {
  require is_charged_from(ledger, was, fresh, register), register.has(ask.contract)
  require left_for(ask, was.requests(), fresh, register) == 0

  claim is_used_up(ledger.open(register), register, ask.contract, ask.year)

  entries = ledger.open(register)
  reported = was.open(register).map(entry => entry.request)
  asked_is_held(entries, register, ask.contract, ask.year)
  closed_hold_nothing(was.entries, register, ask)
  prove is_permutation(entries.map(entry => entry.request), reported + fresh)
  prove every request in reported + fresh {
    held_by(request, register, ask.contract, ask.year) >= 0
  }

  some_hold_no_more(reported, fresh, register, ask)
  prove is_fair(register, entries)
}

proof fn some_hold_no_more(reported: [Request], fresh: [Request], register: Register, ask: Ask) {
  require every request in reported + fresh {
    held_by(request, register, ask.contract, ask.year) >= 0
  }

  claim total_held(
    reported.filter(request => request.received_at <= ask.received_at),
    register,
    ask.contract,
    ask.year,
  ) <= total_held(reported, register, ask.contract, ask.year)
  claim total_held(fresh[..min(ask.ahead, fresh.size)], register, ask.contract, ask.year)
    <= total_held(fresh, register, ask.contract, ask.year)
}

pub proof fn zeros_are_used_up(
  ledger: Ledger,
  was: Ledger,
  fresh: [Request],
  asks: [Ask],
  register: Register,
) {
  require is_charged_from(ledger, was, fresh, register),
    are_right(asks, was.requests(), fresh, register)

  claim every ask in asks {
    if ask.figure == :amount(0) and register.has(ask.contract) {
      is_used_up(ledger.open(register), register, ask.contract, ask.year)
    }
  } by {
    nothing_left_is_used_up(ledger, was, fresh, register, ask)
  }
}
