// Lemmas that put a week's claims together from those of its steps.
part of week

// All that `screen`, `carry_out` and the guesses claim, once the last round is over.
spec fn is_judged(
  mailbox: Mailbox,
  earlier: Ledger,
  history: History<Request>,
  screened: ScreenedRequests,
  after_stops: AfterStops,
  register: Register,
  desk_zone: Zone,
) -> Bool {
  (requests, stops) = (mailbox.request_letters, mailbox.stop_letters)
  screened.answers_each(requests, history)
    and screened.takes_every_fresh(requests, history, register, desk_zone)
    and screened.takes_only_fresh(requests, history, register, desk_zone)
    and screened.repeats_nothing(history)
    and screened.can_be_charged(register)
    and after_stops.applies_every_stop(earlier, screened.requests, register)
    and adds_only_mailed_stops(after_stops.ledger, earlier, stops, register, desk_zone)
    and answers_every_stop(after_stops.notices, after_stops.refused, stops)
    and are_true_notices(after_stops.notices, after_stops.ledger, earlier)
    and after_stops.notices.size + after_stops.refused.size == stops.size
    and after_stops.takes_every_good_stop(stops, earlier, register, desk_zone)
    and are_right(screened.asks, after_stops.ledger.requests(), after_stops.requests, register)
}

// It requires what each step of `process` claims, and shows the rest of what that claims.
proof fn week_is_right(
  week: Week,
  earlier: Ledger,
  mailbox: Mailbox,
  history: History<Request>,
  screened: ScreenedRequests,
  after_stops: AfterStops,
  register: Register,
  desk_zone: Zone,
) {
  spec (ledger, letters) = (week.ledger, mailbox.request_letters)

  require history.accepted == earlier.requests(), history.is_indexed()
  require is_judged(mailbox, earlier, history, screened, after_stops, register, desk_zone)
  require is_charged_from(ledger, after_stops.ledger, after_stops.requests, register)
  require is_permutation(ledger.requests(), after_stops.ledger.requests() + after_stops.requests)
  require ledger.stops == after_stops.ledger.stops, week.stops == after_stops.notices
  require ledger.closed(register) == after_stops.ledger.closed(register)
  require ledger.has_no_fallback_from(after_stops.ledger, register)
  require are_notices_of(week.notices, ledger, earlier, screened.positions)
  require if has_no_repeats(ledger) { week.notices.all_distinct(each => identity_of(each.entry)) }
  require is_permutation(week.refused, mailbox.refused + screened.refused + after_stops.refused)

  claim ledger.closed(register) == earlier.closed(register) and loses_no_request(ledger, earlier)
  claim week.adds_only_mailed_requests(earlier, mailbox, register, desk_zone)
  claim if has_one_per_delivery(earlier) { has_one_per_delivery(ledger) }
  claim if has_no_repeats(earlier) {
    has_no_repeats(ledger)
      and pays_no_repeat(ledger, earlier, letters)
      and has_no_fallback(earlier, ledger, register)
      and harms_no_request(ledger, earlier, mailbox, desk_zone)
      and gives_what_is_free(ledger, earlier, register)
      and week.answer_count(mailbox) == mailbox.message_count()
  }

  claim answers_every_stop(week.stops, week.refused, mailbox.stop_letters)
  claim week.takes_every_good_request(mailbox, register, desk_zone)
  claim week.takes_every_good_stop(earlier, mailbox, register, desk_zone)
  claim week.has_true_notices(earlier) and week.announces_every_change(earlier)
  claim every each in week.notices { ledger.entries.has(each.entry) }
  claim if all_add_up(earlier) { all_add_up(ledger) }
  claim week.drops_no_message(mailbox)

  // A request that screening found to be new is new to the ledger.
  prove every letter in letters {
    was_charged(letter, earlier)
      == (history.known.has(Identity.of_letter(letter))
        or history.delivered.has(Delivery.of_letter(letter)))
  }

  prove if has_no_repeats(earlier) {
    (earlier.requests() + screened.requests).all_distinct(request => Identity.of_request(request))
  }

  prove if has_one_per_delivery(earlier) {
    (earlier.requests() + screened.requests).all_distinct(request => Delivery.of_request(request))
  }

  // What was true of the screened requests survives the stops and the charging.
  stops_lose_nothing(earlier, screened.requests, after_stops, ledger, register)
  stops_repeat_nothing(earlier, screened.requests, after_stops, ledger, register)
  stops_keep_entries(earlier, screened.requests, after_stops, ledger, register)
  stops_leave_nothing(earlier, screened.requests, after_stops, ledger, register)
  stops_do_no_harm(earlier, ledger, mailbox, register, desk_zone)
  free_amounts_are_right(earlier, screened, after_stops, ledger, register)
  no_repeat_is_paid(earlier, ledger, letters, history, screened.requests)
  ledger_has_what_was_taken(earlier, ledger, letters, history, screened)
  prove every letter in letters {
    if is_acceptable(letter, register, desk_zone) and letter.cut_from is none {
      was_charged(letter, ledger)
        or quotes_a_request(letter, ledger)
        or has_no_figure(letter, screened.asks, screened.refused, register, desk_zone)
    }
  }

  // The notices and the refusals tell the clerk all of it.
  notices_are_true(week, earlier, screened.positions)
  refusals_leave_nothing(week, screened, mailbox, after_stops, register, desk_zone)
  still_add_up(ledger, earlier, register)
  mail_is_answered(week, earlier, mailbox, screened, after_stops)
}

proof fn notices_are_true(week: Week, earlier: Ledger, positions: Map<Identity, Int>) {
  require are_notices_of(week.notices, week.ledger, earlier, positions)

  claim week.has_true_notices(earlier)
  claim week.announces_every_change(earlier)
  claim every each in week.notices { week.ledger.entries.has(each.entry) }
}

proof fn still_add_up(ledger: Ledger, earlier: Ledger, register: Register) {
  require ledger.keeps_the_rules(register), ledger.closed(register) == earlier.closed(register)

  claim if all_add_up(earlier) { all_add_up(ledger) }
}

proof fn ledger_has_what_was_taken(
  earlier: Ledger,
  ledger: Ledger,
  letters: [RequestLetter],
  history: History<Request>,
  screened: ScreenedRequests,
) {
  require history.accepted == earlier.requests(), history.is_indexed()
  require every was in earlier.requests() { has_same_request(ledger, was) }
  require every was in screened.requests { has_same_request(ledger, was) }
  require every now in ledger.requests() {
    any was in earlier.requests() + screened.requests { is_same_request(was, now) }
  }

  require every request in screened.requests {
    screened.positions.has(Identity.of_request(request))
  }

  require every letter in letters {
    if is_repeat(letter, history) { screened.positions.has(Identity.of_letter(letter)) }
  }

  claim every letter in letters {
    if has_request(letter, history, screened.requests) { is_in_ledger(letter, ledger) }
  }

  claim every letter in letters {
    if is_quote(letter, history, screened.requests) { quotes_a_request(letter, ledger) }
  }

  claim if has_no_repeats(earlier) {
    every letter in letters {
      if is_in_ledger(letter, ledger) { screened.positions.has(Identity.of_letter(letter)) }
    }
  }

  prove every was in history.accepted { has_same_request(ledger, was) }
  prove if has_no_repeats(earlier) {
    every request in earlier.requests() { history.has(request) }
  }
}

proof fn no_repeat_is_paid(
  earlier: Ledger,
  ledger: Ledger,
  letters: [RequestLetter],
  history: History<Request>,
  requests: [Request],
) {
  require history.accepted == earlier.requests(), history.is_indexed()
  require every now in ledger.requests() {
    any was in earlier.requests() + requests { is_same_request(was, now) }
  }

  require every request in requests {
    any letter in letters { may_be_paid_for(request, letter, history, requests) }
  }

  claim if has_no_repeats(earlier) { pays_no_repeat(ledger, earlier, letters) }

  prove every letter in letters {
    if quotes_an_earlier(letter, ledger.requests()) {
      quotes_a_request(letter, earlier) or quotes_an_earlier(letter, requests)
    }
  }
}

proof fn mail_is_answered(
  week: Week,
  earlier: Ledger,
  mailbox: Mailbox,
  screened: ScreenedRequests,
  after_stops: AfterStops,
) {
  spec letters = mailbox.request_letters

  require is_permutation(week.refused, mailbox.refused + screened.refused + after_stops.refused)
  require week.stops.size + after_stops.refused.size == mailbox.stop_letters.size
  require answers_every_stop(week.stops, after_stops.refused, mailbox.stop_letters)
  require are_notices_of(week.notices, week.ledger, earlier, screened.positions)
  require every identity, _ in screened.positions { has_identity(week.ledger, identity) }
  require screened.positions.size + screened.refused.size == letters.size
  require every letter in letters {
    (screened.positions.get(Identity.of_letter(letter)) == letter.heading.position
        and is_in_ledger(letter, week.ledger))
      or is_refused(letter, screened.refused)
  }

  require if has_no_repeats(earlier) {
    has_no_repeats(week.ledger) and every letter in letters {
      if is_in_ledger(letter, week.ledger) { screened.positions.has(Identity.of_letter(letter)) }
    }
  }

  require every identity, _ in screened.positions {
    any letter in letters {
      Identity.of_letter(letter) == identity and is_in_ledger(letter, week.ledger)
    }
  }

  require if has_no_repeats(earlier) { week.notices.all_distinct(each => identity_of(each.entry)) }

  claim week.drops_no_message(mailbox)
  claim answers_every_stop(week.stops, week.refused, mailbox.stop_letters)
  claim if has_no_repeats(earlier) { week.answer_count(mailbox) == mailbox.message_count() }

  if has_no_repeats(earlier) { one_notice_each(week.notices, mailbox, screened.positions) }
}

proof fn one_notice_each(notices: [Notice], mailbox: Mailbox, positions: Map<Identity, Int>) {
  require notices.all_distinct(each => identity_of(each.entry))
  require every identity, _ in positions { has_notice(notices, identity) }
  require every each in notices {
    has_letter(mailbox, each.entry.request) == positions.has(identity_of(each.entry))
  }

  claim notices.count(each => has_letter(mailbox, each.entry.request)) == positions.size

  mailed = notices.filter(each => has_letter(mailbox, each.entry.request))
  pigeonhole(mailed, each => identity_of(each.entry), positions.keys())
  pigeonhole(positions.keys(), identity => identity, mailed.map(each => identity_of(each.entry)))
}

spec fn has_same_request(ledger: Ledger, was: Request) -> Bool {
  any now in ledger.requests() { is_same_request(was, now) }
}

// Stops only take payments away, so they can't be why a year has no value.
proof fn stops_need_no_new_row(
  earlier: Ledger,
  requests: [Request],
  after_stops: AfterStops,
  register: Register,
) {
  require after_stops.applies_every_stop(earlier, requests, register)
  require every request in requests {
    register.get(request.contract) is some(contract) and is_valued(request, contract)
  }

  claim every request in after_stops.requests { register.has(request.contract) }
  claim if after_stops.ledger.has_lost_a_row(register) { earlier.has_lost_a_row(register) }
  claim if lacks_a_value(after_stops.ledger.requests() + after_stops.requests, register) {
    lacks_a_value(earlier.requests(), register)
  }

  prove every at, was in earlier.entries {
    if register.get(was.request.contract) is some(contract) {
      has_no_new_year(
        was.request.schedule,
        after_stops.ledger.entries[at].request.schedule,
        contract.issued,
      )
    }
  }

  prove every at, was in requests {
    has_no_new_year(was.schedule, after_stops.requests[at].schedule, register[was.contract].issued)
  }
}

spec fn has_no_new_year(was: Schedule, now: Schedule, issued: Date) -> Bool {
  every year: Int {
    if draws_on(now, issued, year) { draws_on(was, issued, year) }
  }
}

proof fn stops_lose_nothing(
  earlier: Ledger,
  requests: [Request],
  after_stops: AfterStops,
  ledger: Ledger,
  register: Register,
) {
  require after_stops.applies_every_stop(earlier, requests, register)
  require is_permutation(ledger.requests(), after_stops.ledger.requests() + after_stops.requests)
  require ledger.stops == after_stops.ledger.stops

  claim loses_no_request(ledger, earlier)
  claim every was in earlier.requests() + requests { has_same_request(ledger, was) }
  claim every was in earlier.requests() + requests {
    has_identity(ledger, Identity.of_request(was))
  }

  claim every letter: RequestLetter {
    if any was in earlier.requests() + requests { is_copy_of(letter, was) } {
      was_charged(letter, ledger)
    }
  }

  claim every now in ledger.requests() {
    (any was in earlier.requests() { is_stopped_by(stops_since(ledger, earlier), was, now, true) })
      or any was in requests { is_stopped_by(ledger.stops, was, now, false) }
  }
}

proof fn stops_repeat_nothing(
  earlier: Ledger,
  requests: [Request],
  after_stops: AfterStops,
  ledger: Ledger,
  register: Register,
) {
  require after_stops.applies_every_stop(earlier, requests, register)
  require is_permutation(ledger.requests(), after_stops.ledger.requests() + after_stops.requests)

  spec was = earlier.requests() + requests
  claim if was.all_distinct(request => Identity.of_request(request)) { has_no_repeats(ledger) }
  claim if was.all_distinct(request => Delivery.of_request(request)) {
    has_one_per_delivery(ledger)
  }

  now = after_stops.ledger.requests() + after_stops.requests
  prove now.size == was.size and every at in 0..now.size { is_same_request(was[at], now[at]) }
  permutation_distinct(ledger.requests(), now, request => Identity.of_request(request))
  permutation_distinct(ledger.requests(), now, request => Delivery.of_request(request))
}

proof fn stops_keep_entries(
  earlier: Ledger,
  requests: [Request],
  after_stops: AfterStops,
  ledger: Ledger,
  register: Register,
) {
  require after_stops.applies_every_stop(earlier, requests, register)
  require ledger.has_no_fallback_from(after_stops.ledger, register)
  require is_permutation(ledger.requests(), after_stops.ledger.requests() + after_stops.requests)

  claim after_stops.ledger.closed(register) == earlier.closed(register)
  claim if has_no_repeats(ledger) { has_no_fallback(earlier, ledger, register) }

  same_closed(earlier.entries, after_stops.ledger.entries, register)
  permutation_has_same_items(
    ledger.requests(),
    after_stops.ledger.requests() + after_stops.requests,
  )
  prove every now in ledger.open(register) { ledger.requests().has(now.request) }
}

proof fn same_closed(was: [Entry], now: [Entry], register: Register) {
  require was.size == now.size
  require every at, entry in was {
    now[at].request.contract == entry.request.contract
      and (register.has(entry.request.contract) or now[at] == entry)
  }

  claim now.filter(entry => not register.has(entry.request.contract))
    == was.filter(entry => not register.has(entry.request.contract))

  if was.size > 0 {
    same_closed(was[..was.size - 1], now[..now.size - 1], register)
  }
}

proof fn stops_do_no_harm(
  earlier: Ledger,
  ledger: Ledger,
  mailbox: Mailbox,
  register: Register,
  desk_zone: Zone,
) {
  require adds_only_mailed_stops(ledger, earlier, mailbox.stop_letters, register, desk_zone)
  require loses_no_request(ledger, earlier)

  claim if has_no_repeats(ledger) { harms_no_request(ledger, earlier, mailbox, desk_zone) }
}

proof fn stops_leave_nothing(
  earlier: Ledger,
  requests: [Request],
  after_stops: AfterStops,
  ledger: Ledger,
  register: Register,
) {
  spec now = after_stops.ledger.requests() + after_stops.requests

  require after_stops.applies_every_stop(earlier, requests, register)
  require is_permutation(ledger.requests(), now)
  require every request in requests { not has_identity(earlier, Identity.of_request(request)) }

  claim every stop: Stop {
    if has_nothing_left(stop, now, earlier.entries.size) { finds_no_payment(stop, ledger, earlier) }
  }

  prove every at, request in now {
    has_identity(earlier, Identity.of_request(request)) == (at < earlier.entries.size)
  }
}

spec fn has_true_zeros(asks: [free_amount.Ask], ledger: Ledger, register: Register) -> Bool {
  opaque
  every ask in asks {
    if ask.figure == :amount(0) and register.has(ask.contract) {
      is_used_up(ledger.open(register), register, ask.contract, ask.year)
    }
  }
}

proof fn free_amounts_are_right(
  earlier: Ledger,
  screened: ScreenedRequests,
  after_stops: AfterStops,
  ledger: Ledger,
  register: Register,
) {
  require after_stops.applies_every_stop(earlier, screened.requests, register)
  require is_charged_from(ledger, after_stops.ledger, after_stops.requests, register)
  require is_permutation(ledger.requests(), after_stops.ledger.requests() + after_stops.requests)
  require is_in_receipt_order(screened.requests),
    have_their_figures(screened.requests, screened.asks, register)
  require are_right(screened.asks, after_stops.ledger.requests(), after_stops.requests, register)

  claim has_true_zeros(screened.asks, ledger, register)
  claim if has_no_repeats(ledger) { gives_what_is_free(ledger, earlier, register) }

  free_amount.zeros_are_used_up(
    ledger, after_stops.ledger, after_stops.requests, screened.asks, register,
  )
  if has_no_repeats(ledger) {
    prove ledger.entries.all_distinct(entry => entry.request)
    prove ledger.open(register).all_distinct(entry => entry.request)
    free_amount.figures_are_the_rest(
      ledger, after_stops.ledger, after_stops.requests, screened.asks, register,
    )
    prove every request in after_stops.ledger.requests() {
      has_identity(earlier, Identity.of_request(request))
    }

    prove every entry in ledger.open(register) { ledger.requests().has(entry.request) }
  }
}

proof fn refusals_leave_nothing(
  week: Week,
  screened: ScreenedRequests,
  mailbox: Mailbox,
  after_stops: AfterStops,
  register: Register,
  desk_zone: Zone,
) {
  require is_permutation(week.refused, mailbox.refused + screened.refused + after_stops.refused)
  require has_true_zeros(screened.asks, week.ledger, register)

  claim every letter in mailbox.request_letters {
    if register.has(letter.form.contract)
        and has_no_figure(letter, screened.asks, screened.refused, register, desk_zone) {
      gets_nothing_free(letter, week.ledger, week.refused, register, desk_zone)
    }
  }
}
