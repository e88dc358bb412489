// Handles a mailbox's stops along with the remembered ones, in the order they were received.
part proofs/stop_screening

import zone { Zone }
import ./charging { Entry, Request }
import ./identity { Delivery, Identity, stops_nothing_different }
import ./intake { is_acceptable_stop, stop_of }
import ./ledger { Ledger }
import ./mailbox { Refused, StopLetter }
import ./refusal { Refusal }
import ./register { Register }
import ./repeats { Answers, History }
import ./schedule { stops_move_nothing }
import ./stopped_payments { StoppableRequests, Stop, is_stopped_by, would_stop }

pub data StopNotice { is_new: Bool, stop: Stop }

// `ledger` and `requests` are those that were given, with the stops applied. The ledger has gained
// the new stops, and its entries are still to be charged again.
pub data AfterStops {
  ledger: Ledger,
  requests: List<Request>,
  notices: List<StopNotice>,
  refused: List<Refused>,
}

type Turn = remembered(Stop) | mailed(StopLetter)

fn Turn.received_at(self) -> Moment {
  match self {
    :remembered(stop) => stop.received_at
    :mailed(letter) => letter.received_at
  }
}

// `requests` are this week's new ones.
pub fn carry_out(
  letters: [StopLetter],
  earlier: Ledger,
  requests: [Request],
  register: Register,
  desk_zone: Zone,
) -> AfterStops {
  claim result.applies_every_stop(earlier, requests, register)
  claim adds_only_mailed_stops(result.ledger, earlier, letters, register, desk_zone)
  claim answers_every_stop(result.notices, result.refused, letters)
  claim are_true_notices(result.notices, result.ledger, earlier)
  claim result.notices.size + result.refused.size == letters.size
  claim result.takes_every_good_stop(letters, earlier, register, desk_zone)

  turns = in_turn(earlier.stops, letters)
  var stoppable = StoppableRequests.new(earlier.entries.map(entry => entry.request), requests)
  history = History.of(earlier.stops)
  var answers = Answers<Stop>.new(), notices = List<StopNotice>()

  // For the proof: the requests before any stop, and the stops that have been applied to them.
  spec start = stoppable.requests
  spec var applied = List<Stop>()
  for at, turn in turns {
    // Each stop so far has been applied, whether it was remembered or is new.
    invariant stoppable.reported_count == earlier.entries.size
    invariant has_applied(
      stoppable.requests, start, stoppable.reported_count, applied, answers.added, register,
    )
    invariant are_stops_of(applied, turns[..at], earlier.stops, answers.added)

    // Each letter so far has one answer, and a good one was refused only for good reason.
    invariant are_sound(answers, notices, history, earlier, letters, register, desk_zone)
    invariant notices.size + answers.refused.size == mailed_count(turns[..at])
    invariant every done in turns[..at] {
      if done is :mailed(letter) { is_answered(letter, notices, answers.refused) }
    }

    invariant every done in turns[..at] {
      if done is :mailed(letter) and is_acceptable_stop(letter, register, desk_zone) {
        is_known_or_cut(letter, earlier.stops + answers.added, letters)
          or has_nothing_left(
            stop_of(letter, desk_zone),
            stoppable.requests,
            stoppable.reported_count,
          )
      }
    }

    spec (was, had) = (stoppable.requests, answers.added)
    (stop, is_new) = match turn {
      :remembered(known) => (known, false)
      :mailed(letter) => {
        notice = answer(edit answers, letter, history, stoppable, register, desk_zone) else continue
        notices.push(notice)
        if not notice.is_new { continue }
        (notice.stop, true)
      }
    }

    stoppable.apply(stop, is_new)
    proof one_more_stop(start, was, stoppable, applied, had, stop, is_new, register)
    spec applied = applied + [stop]
  }

  // These are about to be moved, and the lemmas below still speak of them.
  spec (answered, unsorted, stopped) = (answers, notices, stoppable.requests)
  (reported, fresh) = stoppable.split()
  after_stops = AfterStops {
    ledger: updated(earlier, reported, answers.added),
    requests: fresh,
    notices: notices.sorted_by(notice => (notice.stop.received_at, notice.is_new)),
    refused: answers.refused,
  }

  proof all_are_applied(after_stops, earlier, requests, stopped, applied, answered.added, register)
  proof answers_stand(
    after_stops, answered, unsorted, history, earlier, letters, register, desk_zone,
  )
  after_stops
}

// Returns none if the letter is refused.
fn answer(
  edit answers: Answers<Stop>,
  letter: StopLetter,
  history: History<Stop>,
  stoppable: StoppableRequests,
  register: Register,
  desk_zone: Zone,
) -> StopNotice? {
  proved require history.is_indexed()
    and answers.are_indexed()
    and answers.are_known_or_added(history)

  claim answers.are_indexed() and answers.are_known_or_added(history)
  claim every delivery, _ in answers.dated_stops {
    (old answers).dated_stops.has(delivery) or has_dated_copy(delivery, [letter])
  }

  claim if result is some(notice) {
    is_letter_of(letter, notice.stop) and answers.refused == (old answers).refused
  } else {
    answers.refused.size == (old answers).refused.size + 1
      and (old answers).refused.is_prefix_of(answers.refused)
      and answers.refused[answers.refused.size - 1].heading == letter.heading
  }

  claim if result is some(notice) and notice.is_new {
    answers.added == (old answers).added + [notice.stop]
      and is_mailed(notice.stop, [letter], register, desk_zone)
      and not history.known.has(Identity.of_stop(notice.stop))
      and not has_nothing_left(notice.stop, stoppable.requests, stoppable.reported_count)
  } else {
    answers.added == (old answers).added
  }

  claim if result is some(notice) and not notice.is_new { history.accepted.has(notice.stop) }

  // A stop from the owner is refused only if it's a copy or a reply, or has no payment to stop.
  claim if is_acceptable_stop(letter, register, desk_zone) {
    (any stop in history.accepted + answers.added { is_repeat_of(letter, stop) })
      or letter.cut_from is not none
      or (letter.form.effective_on is none
        and (old answers).dated_stops.has(Delivery.of_letter(letter)))
      or has_nothing_left(stop_of(letter, desk_zone), stoppable.requests, stoppable.reported_count)
  }

  {
    verdict = answers.judge(letter, history, register, desk_zone)
    notice = match verdict {
      :new(stop) if not stoppable.has_payment_for(stop) => fail Refusal.nothing_to_stop
      :new(stop) => StopNotice { is_new: true, stop }
      :already_reported => StopNotice {
        is_new: false,
        stop: history.get(Identity.of_letter(letter)) else panic("it was reported"),
      }
    }

    answers.accept(letter, verdict)
    notice
  } catch refusal {
    answers.refuse(letter, refusal)
    none
  }
}

// At the same received time, the remembered stops come first.
fn in_turn(remembered: [Stop], letters: [StopLetter]) -> List<Turn> {
  claim every turn in result {
    match turn {
      :remembered(stop) => remembered.has(stop)
      :mailed(letter) => letters.has(letter)
    }
  }

  claim every stop in remembered { result.has(:remembered(stop)) }
  claim every letter in letters { result.has(:mailed(letter)) }
  claim mailed_count(result) == letters.size
  claim every i in 1..result.size { result[i - 1].received_at() <= result[i].received_at() }

  in_order = repeats.in_order(letters)
  known = remembered.map(stop => Turn.remembered(stop))
  mailed = in_order.map(letter => Turn.mailed(letter))
  prove mailed_count(known) == 0 and mailed_count(mailed) == letters.size
  (known + mailed).sorted_by(turn => turn.received_at())
}

// The ledger with these requests in place of its own, and with the added stops.
fn updated(earlier: Ledger, take requests: List<Request>, added: [Stop]) -> Ledger {
  require requests.size == earlier.entries.size

  claim result.stops == earlier.stops + added and result.entries.size == (old requests).size
  claim every at, entry in result.entries {
    entry.request == (old requests)[at] and entry.parts == earlier.entries[at].parts
  }

  var entries = List<Entry>()
  for at, request in take requests {
    entries.push(Entry { request, parts: earlier.entries[at].parts })
  }

  Ledger { entries, stops: earlier.stops + added }
}

// The terms that the claims use.

// The stops that `now` has gained.
pub spec fn stops_since(now: Ledger, earlier: Ledger) -> [Stop] {
  now.stops[min(earlier.stops.size, now.stops.size)..]
}

// The new stops apply to every request, and the remembered ones to the new requests.
pub spec fn AfterStops.applies_every_stop(
  self,
  earlier: Ledger,
  requests: [Request],
  register: Register,
) -> Bool {
  @ledger.entries.size == earlier.entries.size
    and @requests.size == requests.size
    and (every at, was in earlier.entries {
      now = @ledger.entries[at]
      now.parts == was.parts
        and is_stopped_by(stops_since(@ledger, earlier), was.request, now.request, true)
        and (register.has(was.request.contract) or now == was)
    })
    and every at, was in requests { is_stopped_by(@ledger.stops, was, @requests[at], false) }
}

// A stop from the owner is refused only if it's a copy or a reply, or has no payment to stop.
pub spec fn AfterStops.takes_every_good_stop(
  self,
  letters: [StopLetter],
  earlier: Ledger,
  register: Register,
  desk_zone: Zone,
) -> Bool {
  every letter in letters {
    if is_acceptable_stop(letter, register, desk_zone) {
      is_known_or_cut(letter, @ledger.stops, letters)
        or has_nothing_left(
          stop_of(letter, desk_zone),
          @ledger.requests() + @requests,
          earlier.entries.size,
        )
    }
  }
}

// No stop is lost or accepted twice, and a new one is just what an acceptable letter asks for,
// and not a cut copy.
pub spec fn adds_only_mailed_stops(
  now: Ledger,
  earlier: Ledger,
  letters: [StopLetter],
  register: Register,
  desk_zone: Zone,
) -> Bool {
  earlier.stops.is_prefix_of(now.stops)
    and stops_since(now, earlier).all_distinct(stop => Identity.of_stop(stop))
    and every stop in stops_since(now, earlier) {
      not is_remembered(stop, earlier) and is_mailed(stop, letters, register, desk_zone)
    }
}

spec fn is_remembered(stop: Stop, earlier: Ledger) -> Bool {
  any other in earlier.stops { Identity.of_stop(other) == Identity.of_stop(stop) }
}

spec fn is_mailed(stop: Stop, letters: [StopLetter], register: Register, desk_zone: Zone) -> Bool {
  any letter in letters {
    is_acceptable_stop(letter, register, desk_zone)
      and letter.cut_from is none
      and stop == stop_of(letter, desk_zone)
  }
}

pub spec fn answers_every_stop(
  notices: [StopNotice],
  refused: [Refused],
  letters: [StopLetter],
) -> Bool {
  every letter in letters { is_answered(letter, notices, refused) }
}

spec fn is_answered(letter: StopLetter, notices: [StopNotice], refused: [Refused]) -> Bool {
  (any notice in notices { is_letter_of(letter, notice.stop) })
    or any message in refused { message.heading == letter.heading }
}

// Every new stop is announced, and only those are announced as new.
pub spec fn are_true_notices(notices: [StopNotice], now: Ledger, earlier: Ledger) -> Bool {
  (every stop in stops_since(now, earlier) {
    any notice in notices { notice.stop == stop }
  })
    and every notice in notices {
      now.stops.has(notice.stop) and notice.is_new != is_remembered(notice.stop, earlier)
    }
}

// Whether the stop has the letter's received time and all that its form says.
spec fn is_letter_of(letter: StopLetter, stop: Stop) -> Bool {
  Identity.of_stop(stop) == Identity.of_letter(letter)
    and stop.received_at == letter.received_at
    and if letter.form.effective_on is some(date) { stop.effective_on == date }
}

// Whether the letter is the stop's own message, a copy of that, or a reply that says the same.
spec fn is_repeat_of(letter: StopLetter, stop: Stop) -> Bool {
  opaque
  Identity.of_stop(stop) == Identity.of_letter(letter)
    or (stop.message_id is :given(id)
      and letter.replies_to.has(id)
      and stops_nothing_different(letter.form, stop))
}

pub spec fn is_known_or_cut(letter: StopLetter, stops: [Stop], letters: [StopLetter]) -> Bool {
  (any stop in stops { is_repeat_of(letter, stop) })
    or letter.cut_from is not none
    or (letter.form.effective_on is none and has_dated_copy(Delivery.of_letter(letter), letters))
}

spec fn has_dated_copy(delivery: Delivery, letters: [StopLetter]) -> Bool {
  any letter in letters {
    Delivery.of_letter(letter) == delivery and letter.form.effective_on is not none
  }
}

pub spec fn has_nothing_left(stop: Stop, requests: [Request], reported_count: Int) -> Bool {
  opaque
  every at, request in requests { not would_stop(stop, request, at < reported_count) }
}
