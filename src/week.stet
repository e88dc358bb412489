// One week's work, from the mailbox to the report. It uses no ports.
part proofs/week

import time { Date }
import zone { Zone }
import ./charging { Entry, Part, Request, is_same_request, is_valued }
import ./free_amount {
  Guesses, are_right, have_their_figures, is_charged_from, is_in_receipt_order, is_used_up,
  takes_what_is_left,
}
import ./identity { Delivery, Identity, asks_for, is_copy_of, is_quote_of, quotes_an_earlier }
import ./intake { day_of_receipt, is_acceptable, is_acceptable_stop, is_request_of, stop_of }
import ./ledger { Ledger, all_add_up, has_no_repeats, keeps_own_rows }
import ./mailbox { Mailbox, Refused, RequestLetter, StopLetter }
import ./money { Money }
import ./register { Register }
import ./repeats { History }
import ./request_screening {
  ScreenedRequests, first_year, has_no_figure, has_request, is_circular, is_quote, is_refused,
  is_repeat, may_be_paid_for,
}
import ./schedule { Schedule, as_asked, draws_on, is_stopped }
import ./stop_screening {
  AfterStops, StopNotice, adds_only_mailed_stops, answers_every_stop, are_true_notices,
  has_nothing_left, is_known_or_cut, stops_since,
}
import ./stopped_payments { Stop, is_stopped_by, would_stop }

pub type Status = new | revised(was: Entry) | repeated
pub data Notice { status: Status, entry: Entry }

// `notices` has the mailbox's requests, and any earlier ones whose charges have changed.
pub data Week {
  ledger: Ledger,
  notices: List<Notice>,
  stops: List<StopNotice>,  // those in the mailbox
  refused: List<Refused>,
}

pub fn process(register: Register, earlier: Ledger, mailbox: Mailbox, desk_zone: Zone) -> Week {
  // The rules hold over all the weeks so far, and no earlier request is lost.
  claim if succeeds { result.ledger.keeps_the_rules(register) }
  claim if succeeds { result.ledger.closed(register) == earlier.closed(register) }
  claim if succeeds {
    every was in earlier.requests() {
      any now in result.ledger.requests() {
        is_stopped_by(stops_since(result.ledger, earlier), was, now, true)
      }
    }
  }

  // A year that was charged from its own row never falls back to an estimate.
  claim if succeeds and has_no_repeats(earlier) {
    has_no_fallback(earlier, result.ledger, register)
  }

  // No request is charged twice, and nor is one delivery, however its copies were cut short.
  claim if succeeds and has_no_repeats(earlier) { has_no_repeats(result.ledger) }
  claim if succeeds and has_one_per_delivery(earlier) { has_one_per_delivery(result.ledger) }

  // Any other request is just what a letter asked for, which isn't a cut copy and wasn't charged in
  // an earlier week. The stops of every week apply to it.
  claim if succeeds {
    every request in result.ledger.requests() {
      (any was in earlier.requests() {
        is_stopped_by(stops_since(result.ledger, earlier), was, request, true)
      })
        or (is_stopped_by(result.ledger.stops, unstopped(request), request, false)
          and any letter in mailbox.request_letters {
            is_acceptable(letter, register, desk_zone)
              and letter.cut_from is none
              and not was_charged(letter, earlier)
              and is_request_of(request, letter, desk_zone)
          })
    }
  }

  // A reply is never paid if it repeats a request from an earlier week, or one received before it.
  claim if succeeds and has_no_repeats(earlier) {
    pays_no_repeat(result.ledger, earlier, mailbox.request_letters)
  }

  // A new request for the free amount is for just what those before it left. It bears no charge,
  // and leaves nothing unless it's stopped.
  claim if succeeds and has_no_repeats(earlier) {
    gives_what_is_free(result.ledger, earlier, register)
  }

  // Once a request has been reported, its amount never changes.
  claim if succeeds and has_no_repeats(earlier) {
    every was in earlier.requests() {
      every now in result.ledger.requests() {
        if Identity.of_request(now) == Identity.of_request(was) {
          now.schedule.amount == was.schedule.amount
        }
      }
    }
  }

  // Stops are remembered, and each one in the mailbox is announced or refused.
  claim if succeeds {
    adds_only_mailed_stops(result.ledger, earlier, mailbox.stop_letters, register, desk_zone)
      and answers_every_stop(result.stops, result.refused, mailbox.stop_letters)
      and are_true_notices(result.stops, result.ledger, earlier)
  }

  // A stop from the owner is refused only if it's a copy or a reply, or has no payment to stop.
  claim if succeeds {
    every letter in mailbox.stop_letters {
      if is_acceptable_stop(letter, register, desk_zone) {
        is_known_or_cut(letter, result.ledger.stops, mailbox.stop_letters)
          or finds_no_payment(stop_of(letter, desk_zone), result.ledger, earlier)
      }
    }
  }

  // Whatever the stops say, they do no harm to what has been reported.
  claim if succeeds and has_no_repeats(earlier) {
    every was in earlier.requests() {
      every now in result.ledger.requests() {
        if Identity.of_request(now) == Identity.of_request(was) {
          is_unharmed(was, now, mailbox, desk_zone)
        }
      }
    }
  }

  // A letter that can be accepted is charged, this week if not before, unless it's a cut copy, only
  // repeats a request in its thread, or asks for the free amount when there's none to give.
  claim if succeeds {
    every letter in mailbox.request_letters {
      if is_acceptable(letter, register, desk_zone) and letter.cut_from is none {
        was_charged(letter, result.ledger)
          or quotes_a_request(letter, result.ledger)
          or gets_nothing_free(letter, result.ledger, result.refused, register, desk_zone)
      }
    }
  }

  // A request is announced as new only once, and nothing is added or changed without a notice.
  claim if succeeds { result.has_true_notices(earlier) }
  claim if succeeds { result.announces_every_change(earlier) }
  claim if succeeds and has_no_repeats(earlier) {
    result.notices.all_distinct(each => identity_of(each.entry))
  }

  // The totals that are printed add up. A closed entry is only as good as it was before.
  claim if succeeds and all_add_up(earlier) { all_add_up(result.ledger) }
  claim if succeeds and all_add_up(earlier) {
    every each in result.notices {
      each.entry.free() + each.entry.charged() + each.entry.request.schedule.stopped_amount()
        == each.entry.request.schedule.amount
    }
  }

  // Each message is charged or refused, and never both.
  claim if succeeds { result.drops_no_message(mailbox) }
  claim if succeeds and has_no_repeats(earlier) {
    result.answer_count(mailbox) == mailbox.message_count()
  }

  // No mail can stop the run, but only a register that has lost a year that was charged before.
  claim if fails {
    earlier.has_lost_a_row(register) or any request in earlier.requests() {
      register.get(request.contract) is some(contract) and not is_valued(request, contract)
    }
  }

  history = History.of(earlier.entries.map(entry => entry.request))

  // In receipt order, the copy of a message that counts is the one that came first.
  letters = repeats.in_order(mailbox.request_letters)
  (screened, after_stops) =
    judge(letters, mailbox.stop_letters, earlier, history, register, desk_zone)
  spec as_screened = screened

  prove every letter in letters {
    was_charged(letter, earlier)
      == (history.known.has(Identity.of_letter(letter))
        or history.delivered.has(Delivery.of_letter(letter)))
  }

  prove if has_no_repeats(earlier) {
    (earlier.requests() + screened.requests).all_distinct(request => Identity.of_request(request))
  }

  prove if has_one_per_delivery(earlier) {
    (earlier.requests() + screened.requests).all_distinct(request => Delivery.of_request(request))
  }

  spec as_stopped = after_stops
  proof stops_need_no_new_row(earlier, screened.requests, after_stops, register)
  ledger = after_stops.ledger.with_requests(register, after_stops.requests)
  proof stops_lose_nothing(earlier, screened.requests, after_stops, ledger, register)
  proof stops_repeat_nothing(earlier, screened.requests, after_stops, ledger, register)
  proof stops_keep_entries(earlier, screened.requests, after_stops, ledger, register)
  proof stops_leave_nothing(earlier, screened.requests, after_stops, ledger, register)
  proof stops_do_no_harm(earlier, ledger, mailbox, register, desk_zone)

  proof free_amounts_are_right(earlier, screened, after_stops, ledger, register)
  proof no_repeat_is_paid(earlier, ledger, mailbox.request_letters, history, screened.requests)
  proof ledger_has_what_was_taken(earlier, ledger, letters, history, screened)
  prove every letter in letters {
    if is_acceptable(letter, register, desk_zone) and letter.cut_from is none {
      was_charged(letter, ledger)
        or quotes_a_request(letter, ledger)
        or has_no_figure(letter, screened.asks, screened.refused, register, desk_zone)
    }
  }

  _ = take after_stops.ledger  // That's a whole copy of the entries, so free it now.
  notices = announce(ledger, earlier, history, screened.positions)
  var refused = mailbox.refused + screened.refused + after_stops.refused
  refused.sort_by_int(message => message.heading.position)
  week = Week { ledger, notices, stops: after_stops.notices, refused }
  proof notices_are_true(week, earlier, as_screened.positions)
  proof refusals_leave_nothing(week, as_screened, mailbox, as_stopped, register, desk_zone)
  proof still_add_up(week.ledger, earlier, register)
  proof mail_is_answered(week, earlier, mailbox, letters, as_screened, as_stopped)
  week
}

// Screens the letters and carries out the stops. That takes one round, unless a new letter asks for
// the free amount. It's inline so that it's proved with what `process` knows.
inline fn judge(
  letters: [RequestLetter],
  stops: [StopLetter],
  earlier: Ledger,
  history: History<Request>,
  register: Register,
  desk_zone: Zone,
) -> (ScreenedRequests, AfterStops) {
  var guesses = Guesses.new(letters.size)
  loop {
    screened = request_screening.screen(letters, guesses.figures, history, register, desk_zone)
    after_stops = stop_screening.carry_out(stops, earlier, screened.requests, register, desk_zone)
    if not guesses.correct(screened.asks, after_stops, register) { return (screened, after_stops) }
  }
}

// `positions` has the mailbox's requests.
fn announce(
  ledger: Ledger,
  earlier: Ledger,
  history: History<Request>,
  positions: Map<Identity, Int>,
) -> List<Notice> {
  proved require history.accepted == earlier.requests() and history.is_indexed()

  claim are_notices_of(result, ledger, earlier, positions)
  claim if has_no_repeats(ledger) { result.all_distinct(each => identity_of(each.entry)) }
  claim every i in 1..result.size {
    result[i - 1].entry.request.received_at <= result[i].entry.request.received_at
  }

  prove if has_no_repeats(ledger) { ledger.entries.all_distinct(entry => identity_of(entry)) }
  var notices = ledger.entries.filter_map(entry => {
    identity = Identity.of_request(entry.request)
    at = history.known.get(identity) else return Notice { status: :new, entry }
    notice(entry, earlier.entries[at], positions.has(identity))
  })

  prove if has_no_repeats(ledger) { notices.all_distinct(each => identity_of(each.entry)) }
  spec unsorted = notices
  notices.sort_by(each => each.entry.request.received_at)
  proof permutation_distinct(notices, unsorted, each => identity_of(each.entry))
  notices
}

// `was` is how the request was last reported.
fn notice(entry: Entry, was: Entry, is_in_mailbox: Bool) -> Notice? {
  claim if result is some(given) {
    given.entry == entry and is_status_of(given.status, entry, was)
  }

  claim (result is none) == (not is_in_mailbox and has_same_charges(was, entry))

  if is_revised(was, entry) { return Notice { status: :revised(was), entry } }
  if is_in_mailbox { Notice { status: :repeated, entry } } else { none }
}

fn is_revised(was: Entry, now: Entry) -> Bool {
  claim result != has_same_charges(was, now)

  if was.parts.size != now.parts.size { return true }
  for at, part in now.parts {
    if charge(part) != charge(was.parts[at]) { return true }
  }

  false
}

fn charge(part: Part) -> (Int, Money, Money) { (part.share.year, part.free, part.charged) }

// The terms that the claims use.

spec fn has_one_per_delivery(ledger: Ledger) -> Bool {
  ledger.requests().all_distinct(request => Delivery.of_request(request))
}

spec fn has_no_fallback(earlier: Ledger, ledger: Ledger, register: Register) -> Bool {
  opaque
  every was in earlier.entries {
    every now in ledger.open(register) {
      if identity_of(now) == identity_of(was) { keeps_own_rows(was, now) }
    }
  }
}

spec fn pays_no_repeat(ledger: Ledger, earlier: Ledger, letters: [RequestLetter]) -> Bool {
  opaque
  every request in ledger.requests() {
    has_identity(earlier, Identity.of_request(request)) or any letter in letters {
      asks_for(letter, request)
        and not quotes_a_request(letter, earlier)
        and not quotes_an_earlier(letter, ledger.requests())
    }
  }
}

spec fn gives_what_is_free(ledger: Ledger, earlier: Ledger, register: Register) -> Bool {
  opaque
  every at, entry in ledger.open(register) {
    if entry.request.is_for_free_amount and not has_identity(earlier, identity_of(entry)) {
      takes_what_is_left(ledger.open(register), at, register)
    }
  }
}

// Whether the letter asks for the free amount of a year that's used up, or is refused as circular.
spec fn gets_nothing_free(
  letter: RequestLetter,
  ledger: Ledger,
  refused: [Refused],
  register: Register,
  desk_zone: Zone,
) -> Bool {
  opaque
  year = first_year(letter, register, desk_zone)
  letter.form.amount is none
    and (is_used_up(ledger.open(register), register, letter.form.contract, year)
      or is_circular(letter, refused))
}

spec fn finds_no_payment(stop: Stop, ledger: Ledger, earlier: Ledger) -> Bool {
  opaque
  every request in ledger.requests() {
    not would_stop(stop, request, has_identity(earlier, Identity.of_request(request)))
  }
}

spec fn unstopped(request: Request) -> Request {
  Request { ..request, schedule: as_asked(request.schedule) }
}

// No stopped payment comes back. Any other is stopped only if a stop for its contract came after
// the request, and the payment wasn't due before that day.
spec fn is_unharmed(was: Request, now: Request, mailbox: Mailbox, desk_zone: Zone) -> Bool {
  is_same_request(was, now) and every due_on: Date {
    if is_stopped(was.schedule, due_on) {
      is_stopped(now.schedule, due_on)
    } else {
      not is_stopped(now.schedule, due_on) or any letter in mailbox.stop_letters {
        letter.form.contract == was.contract
          and letter.received_at > was.received_at
          and day_of_receipt(letter, desk_zone) <= due_on
      }
    }
  }
}

spec fn was_charged(letter: RequestLetter, ledger: Ledger) -> Bool {
  any request in ledger.requests() { is_copy_of(letter, request) }
}

spec fn quotes_a_request(letter: RequestLetter, ledger: Ledger) -> Bool {
  any request in ledger.requests() { is_quote_of(letter, request) }
}

spec fn has_identity(ledger: Ledger, identity: Identity) -> Bool {
  any request in ledger.requests() { Identity.of_request(request) == identity }
}

spec fn identity_of(entry: Entry) -> Identity { Identity.of_request(entry.request) }

// `last` is how the request was last reported.
spec fn is_status_of(status: Status, entry: Entry, last: Entry) -> Bool {
  if has_same_charges(last, entry) { status is :repeated } else { status == :revised(last) }
}

spec fn has_same_charges(a: Entry, b: Entry) -> Bool {
  a.parts.size == b.parts.size and every i in 0..a.parts.size {
    a.parts[i].share.year == b.parts[i].share.year
      and a.parts[i].free == b.parts[i].free
      and a.parts[i].charged == b.parts[i].charged
  }
}

spec fn has_true_status(given: Notice, earlier: Ledger) -> Bool {
  identity = identity_of(given.entry)
  if given.status is :new { return not has_identity(earlier, identity) }
  any was in earlier.entries {
    identity_of(was) == identity and is_status_of(given.status, given.entry, was)
  }
}

spec fn has_notice(notices: [Notice], identity: Identity) -> Bool {
  any each in notices { identity_of(each.entry) == identity }
}

spec fn has_letter(mailbox: Mailbox, request: Request) -> Bool {
  any letter in mailbox.request_letters { asks_for(letter, request) }
}

spec fn is_in_ledger(letter: RequestLetter, ledger: Ledger) -> Bool {
  any request in ledger.requests() { asks_for(letter, request) }
}

spec fn are_copies_refused(letter: RequestLetter, mailbox: Mailbox, refused: [Refused]) -> Bool {
  every other in mailbox.request_letters {
    Identity.of_letter(other) != Identity.of_letter(letter)
      or other.heading.position == letter.heading.position
      or is_refused(other, refused)
  }
}

spec fn Week.has_true_notices(self, earlier: Ledger) -> Bool {
  opaque
  every each in @notices {
    @ledger.entries.has(each.entry) and has_true_status(each, earlier)
  }
}

spec fn Week.announces_every_change(self, earlier: Ledger) -> Bool {
  opaque
  every entry in @ledger.entries {
    (any each in @notices { each.entry == entry }) or any was in earlier.entries {
      identity_of(was) == identity_of(entry) and has_same_charges(was, entry)
    }
  }
}

// A message is refused, or else it has a notice of what it asks for and any other copies of it are
// refused.
spec fn Week.drops_no_message(self, mailbox: Mailbox) -> Bool {
  opaque
  (every message in mailbox.refused { @refused.has(message) })
    and every letter in mailbox.request_letters {
      is_refused(letter, @refused)
        or ((any each in @notices { asks_for(letter, each.entry.request) })
          and are_copies_refused(letter, mailbox, @refused))
    }
}

// The refusals, the stops, and the notices that are about a letter in the mailbox.
spec fn Week.answer_count(self, mailbox: Mailbox) -> Int {
  opaque
  @notices.count(each => has_letter(mailbox, each.entry.request)) + @stops.size + @refused.size
}

spec fn are_notices_of(
  notices: [Notice],
  ledger: Ledger,
  earlier: Ledger,
  positions: Map<Identity, Int>,
) -> Bool {
  opaque
  (every each in notices {
    ledger.entries.has(each.entry) and has_true_status(each, earlier)
  })
    and every entry in ledger.entries {
      (any each in notices { each.entry == entry })
        or (not positions.has(identity_of(entry)) and any was in earlier.entries {
          identity_of(was) == identity_of(entry) and has_same_charges(was, entry)
        })
    }
}
