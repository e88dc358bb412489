// What holds while stops are handled one after another, and lemmas about it.
part of stop_screening

spec fn mailed_count(turns: [Turn]) -> Int { turns.count(turn => turn is :mailed(_)) }

// `applied` are all the stops so far, and `added` the new ones among them.
spec fn has_applied(
  now: [Request],
  start: [Request],
  reported_count: Int,
  applied: [Stop],
  added: [Stop],
  register: Register,
) -> Bool {
  opaque
  now.size == start.size and every at, was in start {
    if at < reported_count {
      is_stopped_by(added, was, now[at], true) and (register.has(was.contract) or now[at] == was)
    } else {
      is_stopped_by(applied, was, now[at], false)
    }
  }
}

spec fn are_stops_of(applied: [Stop], done: [Turn], remembered: [Stop], added: [Stop]) -> Bool {
  (every stop in applied { remembered.has(stop) or added.has(stop) })
    and (every stop in added { applied.has(stop) })
    and every turn in done {
      if turn is :remembered(stop) { applied.has(stop) }
    }
}

// Each new stop was mailed and has a notice, and every other notice is of a remembered stop.
spec fn are_sound(
  answers: Answers<Stop>,
  notices: [StopNotice],
  history: History<Stop>,
  earlier: Ledger,
  letters: [StopLetter],
  register: Register,
  desk_zone: Zone,
) -> Bool {
  answers.are_indexed()
    and answers.are_known_or_added(history)
    and (every delivery, _ in answers.dated_stops { has_dated_copy(delivery, letters) })
    and (every stop in answers.added {
      not is_remembered(stop, earlier)
        and is_mailed(stop, letters, register, desk_zone)
        and any notice in notices { notice.stop == stop }
    })
    and every notice in notices {
      if notice.is_new { answers.added.has(notice.stop) } else { earlier.stops.has(notice.stop) }
    }
}

proof fn one_more_stop(
  start: [Request],
  was: [Request],
  stoppable: StoppableRequests,
  applied: [Stop],
  added: [Stop],
  stop: Stop,
  is_new: Bool,
  register: Register,
) {
  spec (now, count) = (stoppable.requests, stoppable.reported_count)

  require has_applied(was, start, count, applied, added, register)
  require now.size == was.size, not is_new or register.has(stop.contract)
  require every at, request in was {
    if request.contract != stop.contract or (at < count and not is_new) {
      now[at] == request
    } else {
      is_stopped_by([stop], request, now[at], at < count)
    }
  }

  claim has_applied(
    now,
    start,
    count,
    applied + [stop],
    if is_new { added + [stop] } else { added },
    register,
  )
  claim every other: Stop {
    if has_nothing_left(other, was, count) { has_nothing_left(other, now, count) }
  }

  prove every at, request in was { request.schedule.payments() == now[at].schedule.payments() } by {
    stops_move_nothing(request.schedule, now[at].schedule)
  }
}

proof fn all_are_applied(
  after_stops: AfterStops,
  earlier: Ledger,
  requests: [Request],
  now: [Request],
  applied: [Stop],
  added: [Stop],
  register: Register,
) {
  spec count = earlier.entries.size

  require has_applied(now, earlier.requests() + requests, count, applied, added, register)
  require after_stops.ledger.stops == earlier.stops + added
  require every stop in applied { after_stops.ledger.stops.has(stop) }
  require every stop in after_stops.ledger.stops { applied.has(stop) }
  require count <= now.size,
    after_stops.requests == now[count..],
    after_stops.ledger.entries.size == count
  require every at, entry in after_stops.ledger.entries {
    entry.request == now[at] and entry.parts == earlier.entries[at].parts
  }

  claim after_stops.applies_every_stop(earlier, requests, register)
  claim after_stops.ledger.requests() + after_stops.requests == now

  prove every at, was in requests { is_stopped_by(applied, was, after_stops.requests[at], false) }
}

proof fn answers_stand(
  after_stops: AfterStops,
  answers: Answers<Stop>,
  notices: [StopNotice],
  history: History<Stop>,
  earlier: Ledger,
  letters: [StopLetter],
  register: Register,
  desk_zone: Zone,
) {
  require history.accepted == earlier.stops, history.is_indexed()
  require are_sound(answers, notices, history, earlier, letters, register, desk_zone)
  require answers_every_stop(notices, answers.refused, letters)
  require after_stops.ledger.stops == earlier.stops + answers.added
  require is_permutation(after_stops.notices, notices), after_stops.refused == answers.refused

  claim adds_only_mailed_stops(after_stops.ledger, earlier, letters, register, desk_zone)
  claim answers_every_stop(after_stops.notices, after_stops.refused, letters)
  claim are_true_notices(after_stops.notices, after_stops.ledger, earlier)
}
