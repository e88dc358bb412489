// One week's work, from the mailbox to the report. It uses no ports.
part proofs/week

import time { Date }
import zone { Zone }
import ./charging { Entry, Part, Request, is_same_request, is_valued }
import ./free_amount {
  Guesses, are_right, have_their_figures, is_charged_from, is_in_receipt_order, is_used_up,
  takes_what_is_left,
}
import ./identity { Delivery, Identity, asks_for, is_copy_of, is_quote_of, quotes_an_earlier }
import ./intake { day_of_receipt, is_acceptable, is_acceptable_stop, is_request_of, stop_of }
import ./ledger { Ledger, all_add_up, has_no_repeats, keeps_own_rows }
import ./mailbox { Mailbox, Refused, RequestLetter, StopLetter }
import ./money { Money }
import ./register { Register }
import ./repeats { History }
import ./request_screening {
  ScreenedRequests, first_year, has_no_figure, has_request, is_circular, is_quote, is_refused,
  is_repeat, may_be_paid_for,
}
import ./schedule { Schedule, as_asked, draws_on, is_stopped }
import ./stop_screening {
  AfterStops, StopNotice, adds_only_mailed_stops, answers_every_stop, are_true_notices,
  has_nothing_left, is_known_or_cut, stops_since,
}
import ./stopped_payments { Stop, is_stopped_by, would_stop }

pub type Status = new | revised(was: Entry) | repeated
pub data Notice { status: Status, entry: Entry }

// `notices` has the mailbox's requests, and any earlier ones whose charges have changed.
pub data Week {
  ledger: Ledger,
  notices: List<Notice>,
  stops: List<StopNotice>,  // those in the mailbox
  refused: List<Refused>,
}

pub fn process(register: Register, earlier: Ledger, mailbox: Mailbox, desk_zone: Zone) -> Week {
  // The rules hold over all the weeks so far, and the ledger changes only as the mail asks.
  claim if succeeds { result.ledger.keeps_the_rules(register) }
  claim if succeeds { result.ledger.closed(register) == earlier.closed(register) }
  claim if succeeds { loses_no_request(result.ledger, earlier) }
  claim if succeeds {
    result.adds_only_mailed_requests(earlier, mailbox, register, desk_zone)
  }

  // No request is charged twice, and nor is one delivery, or a reply that repeats a request.
  claim if succeeds and has_no_repeats(earlier) { has_no_repeats(result.ledger) }
  claim if succeeds and has_one_per_delivery(earlier) { has_one_per_delivery(result.ledger) }
  claim if succeeds and has_no_repeats(earlier) {
    pays_no_repeat(result.ledger, earlier, mailbox.request_letters)
  }

  // What has been reported comes to no harm, and a new request for the free amount gets just that.
  claim if succeeds and has_no_repeats(earlier) {
    has_no_fallback(earlier, result.ledger, register)
      and harms_no_request(result.ledger, earlier, mailbox, desk_zone)
      and gives_what_is_free(result.ledger, earlier, register)
  }

  // Stops are remembered, and each one in the mailbox is announced or refused.
  claim if succeeds {
    adds_only_mailed_stops(result.ledger, earlier, mailbox.stop_letters, register, desk_zone)
      and answers_every_stop(result.stops, result.refused, mailbox.stop_letters)
      and are_true_notices(result.stops, result.ledger, earlier)
  }

  // An owner's good mail is refused only for the reasons that these list.
  claim if succeeds {
    result.takes_every_good_request(mailbox, register, desk_zone)
  }

  claim if succeeds {
    result.takes_every_good_stop(earlier, mailbox, register, desk_zone)
  }

  // A request is announced as new only once, and nothing is added or changed without a notice.
  claim if succeeds {
    result.has_true_notices(earlier) and result.announces_every_change(earlier)
  }

  claim if succeeds and has_no_repeats(earlier) {
    result.notices.all_distinct(each => identity_of(each.entry))
  }

  // The totals that are printed add up. A closed entry is only as good as it was before.
  claim if succeeds and all_add_up(earlier) { all_add_up(result.ledger) }
  claim if succeeds and all_add_up(earlier) {
    every each in result.notices {
      each.entry.free() + each.entry.charged() + each.entry.request.schedule.stopped_amount()
        == each.entry.request.schedule.amount
    }
  }

  // Each message is charged or refused, and never both.
  claim if succeeds { result.drops_no_message(mailbox) }
  claim if succeeds and has_no_repeats(earlier) {
    result.answer_count(mailbox) == mailbox.message_count()
  }

  // No mail can stop the run, but only a register that has lost a year that was charged before.
  claim if fails {
    earlier.has_lost_a_row(register) or lacks_a_value(earlier.requests(), register)
  }

  history = History.of(earlier.entries.map(entry => entry.request))
  (screened, after_stops) = screen_mail(mailbox, earlier, history, register, desk_zone)

  // These are freed or moved below, and the last lemma still speaks of them.
  spec (as_indexed, as_screened, as_stopped) = (history, screened, after_stops)
  History { known, .. } = take history  // The rest is large, and isn't needed any more.

  proof stops_need_no_new_row(earlier, screened.requests, after_stops, register)
  ledger = after_stops.ledger.with_requests(register, after_stops.requests)
  _ = take after_stops.ledger  // That's a whole copy of the entries, so free it now.

  notices = announce(ledger, earlier, known, screened.positions)
  var refused = mailbox.refused + screened.refused + after_stops.refused
  refused.sort_by_int(message => message.heading.position)
  week = Week { ledger, notices, stops: after_stops.notices, refused }
  proof week_is_right(
    week, earlier, mailbox, as_indexed, as_screened, as_stopped, register, desk_zone,
  )
  week
}

// Screens the requests and carries out the stops. That takes one round, unless a new letter asks
// for the free amount.
fn screen_mail(
  mailbox: Mailbox,
  earlier: Ledger,
  history: History<Request>,
  register: Register,
  desk_zone: Zone,
) -> (ScreenedRequests, AfterStops) {
  proved require history.is_indexed()

  claim is_judged(mailbox, earlier, history, result.0, result.1, register, desk_zone)

  letters = repeats.in_order(mailbox.request_letters)
  var guesses = Guesses.new(letters.size)
  loop {
    screened = request_screening.screen(letters, guesses.figures, history, register, desk_zone)
    after_stops = stop_screening.carry_out(
      mailbox.stop_letters, earlier, screened.requests, register, desk_zone,
    )
    if not guesses.correct(screened.asks, after_stops, register) { return (screened, after_stops) }
  }
}

// `known` says where each request is in `earlier`, and `positions` has the mailbox's requests.
fn announce(
  ledger: Ledger,
  earlier: Ledger,
  known: Map<Identity, Size>,
  positions: Map<Identity, Int>,
) -> List<Notice> {
  proved require every entry in earlier.entries { known.has(identity_of(entry)) }
  proved require every identity, at in known {
    at < earlier.entries.size and identity_of(earlier.entries[at]) == identity
  }

  claim are_notices_of(result, ledger, earlier, positions)
  claim if has_no_repeats(ledger) { result.all_distinct(each => identity_of(each.entry)) }
  claim every i in 1..result.size {
    result[i - 1].entry.request.received_at <= result[i].entry.request.received_at
  }

  prove if has_no_repeats(ledger) { ledger.entries.all_distinct(entry => identity_of(entry)) }
  var notices = ledger.entries.filter_map(entry => {
    identity = Identity.of_request(entry.request)
    at = known.get(identity) else return Notice { status: :new, entry }
    notice(entry, earlier.entries[at], positions.has(identity))
  })

  prove if has_no_repeats(ledger) { notices.all_distinct(each => identity_of(each.entry)) }
  spec unsorted = notices  // so that the lemma can compare them with the sorted ones
  notices.sort_by(each => each.entry.request.received_at)
  proof permutation_distinct(notices, unsorted, each => identity_of(each.entry))
  notices
}

// `was` is how the request was last reported.
fn notice(entry: Entry, was: Entry, is_in_mailbox: Bool) -> Notice? {
  claim if result is some(given) {
    given.entry == entry and is_status_of(given.status, entry, was)
  }

  claim (result is none) == (not is_in_mailbox and has_same_charges(was, entry))

  if is_revised(was, entry) { return Notice { status: :revised(was), entry } }
  if is_in_mailbox { Notice { status: :repeated, entry } } else { none }
}

fn is_revised(was: Entry, now: Entry) -> Bool {
  claim result != has_same_charges(was, now)

  if was.parts.size != now.parts.size { return true }
  for at, part in now.parts {
    if charge(part) != charge(was.parts[at]) { return true }
  }

  false
}

fn charge(part: Part) -> (Int, Money, Money) { (part.share.year, part.free, part.charged) }

// The terms that the claims use.

spec fn loses_no_request(ledger: Ledger, earlier: Ledger) -> Bool {
  every was in earlier.requests() {
    any now in ledger.requests() { is_stopped_by(stops_since(ledger, earlier), was, now, true) }
  }
}

// Any other request is just what a letter asked for, which isn't a cut copy and wasn't charged in
// an earlier week. The stops of every week apply to it.
spec fn Week.adds_only_mailed_requests(
  self,
  earlier: Ledger,
  mailbox: Mailbox,
  register: Register,
  desk_zone: Zone,
) -> Bool {
  opaque
  every request in @ledger.requests() {
    (any was in earlier.requests() {
      is_stopped_by(stops_since(@ledger, earlier), was, request, true)
    })
      or (is_stopped_by(@ledger.stops, unstopped(request), request, false)
        and any letter in mailbox.request_letters {
          is_acceptable(letter, register, desk_zone)
            and letter.cut_from is none
            and not was_charged(letter, earlier)
            and is_request_of(request, letter, desk_zone)
        })
  }
}

// A letter that can be accepted is charged, this week if not before, unless it's a cut copy, only
// repeats a request in its thread, or asks for the free amount when there's none to give.
spec fn Week.takes_every_good_request(
  self,
  mailbox: Mailbox,
  register: Register,
  desk_zone: Zone,
) -> Bool {
  opaque
  every letter in mailbox.request_letters {
    if is_acceptable(letter, register, desk_zone) and letter.cut_from is none {
      was_charged(letter, @ledger)
        or quotes_a_request(letter, @ledger)
        or gets_nothing_free(letter, @ledger, @refused, register, desk_zone)
    }
  }
}

// A stop from the owner is refused only if it's a copy or a reply, or has no payment to stop.
spec fn Week.takes_every_good_stop(
  self,
  earlier: Ledger,
  mailbox: Mailbox,
  register: Register,
  desk_zone: Zone,
) -> Bool {
  opaque
  every letter in mailbox.stop_letters {
    if is_acceptable_stop(letter, register, desk_zone) {
      is_known_or_cut(letter, @ledger.stops, mailbox.stop_letters)
        or finds_no_payment(stop_of(letter, desk_zone), @ledger, earlier)
    }
  }
}

// Once a request has been reported, its amount never changes, and no stop does it any harm.
spec fn harms_no_request(
  ledger: Ledger,
  earlier: Ledger,
  mailbox: Mailbox,
  desk_zone: Zone,
) -> Bool {
  opaque
  every was in earlier.requests() {
    every now in ledger.requests() {
      if Identity.of_request(now) == Identity.of_request(was) {
        now.schedule.amount == was.schedule.amount and is_unharmed(was, now, mailbox, desk_zone)
      }
    }
  }
}

spec fn lacks_a_value(requests: [Request], register: Register) -> Bool {
  any request in requests {
    register.get(request.contract) is some(contract) and not is_valued(request, contract)
  }
}

spec fn has_one_per_delivery(ledger: Ledger) -> Bool {
  ledger.requests().all_distinct(request => Delivery.of_request(request))
}

// A year that was charged from its own row never falls back to an estimate.
spec fn has_no_fallback(earlier: Ledger, ledger: Ledger, register: Register) -> Bool {
  opaque
  every was in earlier.entries {
    every now in ledger.open(register) {
      if identity_of(now) == identity_of(was) { keeps_own_rows(was, now) }
    }
  }
}

// A reply is never paid if it repeats a request from an earlier week, or one received before it.
spec fn pays_no_repeat(ledger: Ledger, earlier: Ledger, letters: [RequestLetter]) -> Bool {
  opaque
  every request in ledger.requests() {
    has_identity(earlier, Identity.of_request(request)) or any letter in letters {
      asks_for(letter, request)
        and not quotes_a_request(letter, earlier)
        and not quotes_an_earlier(letter, ledger.requests())
    }
  }
}

// A new request for the free amount is for just what those before it left. It bears no charge, and
// leaves nothing unless it's stopped.
spec fn gives_what_is_free(ledger: Ledger, earlier: Ledger, register: Register) -> Bool {
  opaque
  every at, entry in ledger.open(register) {
    if entry.request.is_for_free_amount and not has_identity(earlier, identity_of(entry)) {
      takes_what_is_left(ledger.open(register), at, register)
    }
  }
}

// Whether the letter asks for the free amount of a year that's used up, or is refused as circular.
spec fn gets_nothing_free(
  letter: RequestLetter,
  ledger: Ledger,
  refused: [Refused],
  register: Register,
  desk_zone: Zone,
) -> Bool {
  opaque
  year = first_year(letter, register, desk_zone)
  letter.form.amount is none
    and (is_used_up(ledger.open(register), register, letter.form.contract, year)
      or is_circular(letter, refused))
}

spec fn finds_no_payment(stop: Stop, ledger: Ledger, earlier: Ledger) -> Bool {
  opaque
  every request in ledger.requests() {
    not would_stop(stop, request, has_identity(earlier, Identity.of_request(request)))
  }
}

spec fn unstopped(request: Request) -> Request {
  Request { ..request, schedule: as_asked(request.schedule) }
}

// No stopped payment comes back. Any other is stopped only if a stop for its contract came after
// the request, and the payment wasn't due before that day.
spec fn is_unharmed(was: Request, now: Request, mailbox: Mailbox, desk_zone: Zone) -> Bool {
  is_same_request(was, now) and every due_on: Date {
    if is_stopped(was.schedule, due_on) {
      is_stopped(now.schedule, due_on)
    } else {
      not is_stopped(now.schedule, due_on) or any letter in mailbox.stop_letters {
        letter.form.contract == was.contract
          and letter.received_at > was.received_at
          and day_of_receipt(letter, desk_zone) <= due_on
      }
    }
  }
}

spec fn was_charged(letter: RequestLetter, ledger: Ledger) -> Bool {
  any request in ledger.requests() { is_copy_of(letter, request) }
}

spec fn quotes_a_request(letter: RequestLetter, ledger: Ledger) -> Bool {
  any request in ledger.requests() { is_quote_of(letter, request) }
}

spec fn has_identity(ledger: Ledger, identity: Identity) -> Bool {
  any request in ledger.requests() { Identity.of_request(request) == identity }
}

spec fn identity_of(entry: Entry) -> Identity { Identity.of_request(entry.request) }

// `last` is how the request was last reported.
spec fn is_status_of(status: Status, entry: Entry, last: Entry) -> Bool {
  if has_same_charges(last, entry) { status is :repeated } else { status == :revised(last) }
}

spec fn has_same_charges(a: Entry, b: Entry) -> Bool {
  a.parts.size == b.parts.size and every i in 0..a.parts.size {
    a.parts[i].share.year == b.parts[i].share.year
      and a.parts[i].free == b.parts[i].free
      and a.parts[i].charged == b.parts[i].charged
  }
}

spec fn has_true_status(given: Notice, earlier: Ledger) -> Bool {
  identity = identity_of(given.entry)
  if given.status is :new { return not has_identity(earlier, identity) }
  any was in earlier.entries {
    identity_of(was) == identity and is_status_of(given.status, given.entry, was)
  }
}

spec fn has_notice(notices: [Notice], identity: Identity) -> Bool {
  any each in notices { identity_of(each.entry) == identity }
}

spec fn has_letter(mailbox: Mailbox, request: Request) -> Bool {
  any letter in mailbox.request_letters { asks_for(letter, request) }
}

spec fn is_in_ledger(letter: RequestLetter, ledger: Ledger) -> Bool {
  any request in ledger.requests() { asks_for(letter, request) }
}

spec fn are_copies_refused(letter: RequestLetter, mailbox: Mailbox, refused: [Refused]) -> Bool {
  every other in mailbox.request_letters {
    Identity.of_letter(other) != Identity.of_letter(letter)
      or other.heading.position == letter.heading.position
      or is_refused(other, refused)
  }
}

spec fn Week.has_true_notices(self, earlier: Ledger) -> Bool {
  opaque
  every each in @notices {
    @ledger.entries.has(each.entry) and has_true_status(each, earlier)
  }
}

spec fn Week.announces_every_change(self, earlier: Ledger) -> Bool {
  opaque
  every entry in @ledger.entries {
    (any each in @notices { each.entry == entry }) or any was in earlier.entries {
      identity_of(was) == identity_of(entry) and has_same_charges(was, entry)
    }
  }
}

// A message is refused, or else it has a notice of what it asks for and any other copies of it are
// refused.
spec fn Week.drops_no_message(self, mailbox: Mailbox) -> Bool {
  opaque
  (every message in mailbox.refused { @refused.has(message) })
    and every letter in mailbox.request_letters {
      is_refused(letter, @refused)
        or ((any each in @notices { asks_for(letter, each.entry.request) })
          and are_copies_refused(letter, mailbox, @refused))
    }
}

// The refusals, the stops, and the notices that are about a letter in the mailbox.
spec fn Week.answer_count(self, mailbox: Mailbox) -> Int {
  opaque
  @notices.count(each => has_letter(mailbox, each.entry.request)) + @stops.size + @refused.size
}

spec fn are_notices_of(
  notices: [Notice],
  ledger: Ledger,
  earlier: Ledger,
  positions: Map<Identity, Int>,
) -> Bool {
  opaque
  (every each in notices {
    ledger.entries.has(each.entry) and has_true_status(each, earlier)
  })
    and every entry in ledger.entries {
      (any each in notices { each.entry == entry })
        or (not positions.has(identity_of(entry)) and any was in earlier.entries {
          identity_of(was) == identity_of(entry) and has_same_charges(was, entry)
        })
    }
}
