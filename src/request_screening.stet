// Sorts a mailbox's request letters into new requests, ones that are already reported, and
// refusals.
import zone { Zone }
import ./charging { Request, is_valued }
import ./free_amount { Ask, Figure, are_in_order, have_their_figures, is_in_receipt_order }
import ./identity { Delivery, Identity, asks_for, is_copy_of, is_quote_of, quotes_an_earlier }
import ./intake { first_day, is_acceptable, is_request_of }
import ./mailbox { Refused, RequestLetter }
import ./register { Register }
import ./repeats { Answers, History }
import ./replies { quotes }
import ./years { contract_year }

// `requests` are the new ones. `positions` says where those and the repeats are in the mailbox.
// `asks` are the letters that were accepted or refused by their figures.
pub data ScreenedRequests {
  requests: List<Request>,
  positions: Map<Identity, Int>,
  refused: List<Refused>,
  asks: List<Ask>,
}

// Each letter has a figure, which is used only if it asks for the free amount.
pub fn screen(
  letters: [RequestLetter],
  figures: [Figure],
  history: History<Request>,
  register: Register,
  desk_zone: Zone,
) -> ScreenedRequests {
  require figures.size == letters.size
  proved require every j in 0..letters.size {
    every i in 0..j { letters[i].received_at <= letters[j].received_at }
  }

  proved require history.is_indexed()

  claim result.answers_each(letters, history)
  claim result.takes_every_fresh(letters, history, register, desk_zone)
  claim result.takes_only_fresh(letters, history, register, desk_zone)
  claim result.repeats_nothing(history)
  claim result.can_be_charged(register)

  var answers = Answers<Request>.new(), asks = List<Ask>()
  for at, letter in letters {
    // The claims hold of the letters so far.
    invariant so_far(answers, asks).answers_each(letters[..at], history)
    invariant so_far(answers, asks).takes_every_fresh(letters[..at], history, register, desk_zone)
    invariant so_far(answers, asks).takes_only_fresh(letters, history, register, desk_zone)
    invariant so_far(answers, asks).can_be_charged(register)

    // What `judge` looks up is right, and none of it was received after this letter.
    invariant answers.are_indexed() and answers.are_known_or_added(history)
    invariant answers.dated_stops.is_empty()
    invariant every request in answers.added {
      at > 0 and request.received_at <= letters[at - 1].received_at
    }

    invariant every ask in asks { at > 0 and ask.received_at <= letters[at - 1].received_at }

    // `judge` speaks of its indexes, and the claims of the requests in them.
    prove is_quote(letter, history, answers.added)
      == ((any each: Request { history.quotable.has(each) and quotes(letter, each) })
        or any each: Request { answers.quotable.has(each) and quotes(letter, each) })
    {
      var verdict = answers.judge(letter, history, register, desk_zone)
      if edit verdict is :new(request) and request.is_for_free_amount {
        asks.push(Ask.of(request, at, ahead: answers.added.size, figures[at], register))
        request.schedule.amount = asks[asks.size - 1].amount()
      }

      answers.accept(letter, verdict)
    } catch refusal {
      answers.refuse(letter, refusal)
    }
  }

  so_far(answers, asks)
}

// What the claims are about, without the indexes.
fn so_far(take answers: Answers<Request>, take asks: List<Ask>) -> ScreenedRequests {
  Answers { added, positions, refused, .. } = take answers
  ScreenedRequests { requests: added, positions, refused, asks }
}

// The terms that the claims use.

// Each letter is either taken or refused, and `positions` has just those that are taken.
pub spec fn ScreenedRequests.answers_each(
  self,
  letters: [RequestLetter],
  history: History<Request>,
) -> Bool {
  @positions.size + @refused.size == letters.size
    and (every letter in letters {
      (@positions.get(Identity.of_letter(letter)) == letter.heading.position
          and has_request(letter, history, @requests))
        or is_refused(letter, @refused)
    })
    and (every letter in letters {
      if is_repeat(letter, history) { @positions.has(Identity.of_letter(letter)) }
    })
    and every identity, _ in @positions {
      any letter in letters {
        Identity.of_letter(letter) == identity and has_request(letter, history, @requests)
      }
    }
}

// A fresh letter is refused only as a copy or a reply, or for want of a figure.
pub spec fn ScreenedRequests.takes_every_fresh(
  self,
  letters: [RequestLetter],
  history: History<Request>,
  register: Register,
  desk_zone: Zone,
) -> Bool {
  every letter in letters {
    if is_fresh(letter, history, register, desk_zone) {
      (any request in @requests { is_copy_of(letter, request) })
        or is_quote(letter, history, @requests)
        or has_no_figure(letter, @asks, @refused, register, desk_zone)
    }
  }
}

// Each new request is what a fresh letter asks for, and isn't a reply that repeats an earlier one.
pub spec fn ScreenedRequests.takes_only_fresh(
  self,
  letters: [RequestLetter],
  history: History<Request>,
  register: Register,
  desk_zone: Zone,
) -> Bool {
  (every request in @requests {
    any letter in letters {
      is_fresh(letter, history, register, desk_zone) and is_request_of(request, letter, desk_zone)
    }
  })
    and every request in @requests {
      any letter in letters { may_be_paid_for(request, letter, history, @requests) }
    }
}

// No message or delivery is taken twice, and each one that's taken is either known or new.
pub spec fn ScreenedRequests.repeats_nothing(self, history: History<Request>) -> Bool {
  @requests.all_distinct(request => Identity.of_request(request))
    and @requests.all_distinct(request => Delivery.of_request(request))
    and (every request in @requests { @positions.has(Identity.of_request(request)) })
    and every identity, _ in @positions {
      history.known.has(identity)
        or any request in @requests { Identity.of_request(request) == identity }
    }
}

// The new requests are in receipt order, with nothing stopped, a value for each year, and figures.
pub spec fn ScreenedRequests.can_be_charged(self, register: Register) -> Bool {
  (every request in @requests { request.schedule.stopped_from is none })
    and (every request in @requests {
      register.get(request.contract) is some(contract) and is_valued(request, contract)
    })
    and is_in_receipt_order(@requests)
    and are_in_order(@asks, @requests.size)
    and have_their_figures(@requests, @asks, register)
}

pub spec fn is_refused(letter: RequestLetter, refused: [Refused]) -> Bool {
  any message in refused { message.heading == letter.heading }
}

pub spec fn is_repeat(letter: RequestLetter, history: History<Request>) -> Bool {
  history.found(Identity.of_letter(letter)) is some(was) and asks_for(letter, was)
}

// Whether what the letter asks for was accepted in an earlier week, or is among the new requests.
pub spec fn has_request(
  letter: RequestLetter,
  history: History<Request>,
  requests: [Request],
) -> Bool {
  is_repeat(letter, history) or any request in requests { asks_for(letter, request) }
}

pub spec fn is_quote(
  letter: RequestLetter,
  history: History<Request>,
  requests: [Request],
) -> Bool {
  (any was in history.accepted { history.has(was) and is_quote_of(letter, was) })
    or any request in requests { is_quote_of(letter, request) }
}

// Whether the letter asks for the free amount, and its figure was nothing or was circular.
pub spec fn has_no_figure(
  letter: RequestLetter,
  asks: [Ask],
  refused: [Refused],
  register: Register,
  desk_zone: Zone,
) -> Bool {
  letter.form.amount is none
    and (is_circular(letter, refused) or any ask in asks {
      ask.figure == :amount(0)
        and ask.contract == letter.form.contract
        and ask.year == first_year(letter, register, desk_zone)
    })
}

pub spec fn is_circular(letter: RequestLetter, refused: [Refused]) -> Bool {
  any message in refused {
    message.heading == letter.heading and message.refusal is :free_circular
  }
}

pub spec fn first_year(letter: RequestLetter, register: Register, desk_zone: Zone) -> Int {
  contract = register.get(letter.form.contract) else return 0
  contract_year(contract.issued, first_day(letter, desk_zone))
}

// Whether the letter asks for the request, and isn't a reply that repeats one from before it.
pub spec fn may_be_paid_for(
  request: Request,
  letter: RequestLetter,
  history: History<Request>,
  requests: [Request],
) -> Bool {
  asks_for(letter, request)
    and not is_quote(letter, history, [])
    and not quotes_an_earlier(letter, requests)
}

// Whether the letter can be accepted, isn't a cut copy, and no earlier week has had it.
pub spec fn is_fresh(
  letter: RequestLetter,
  history: History<Request>,
  register: Register,
  desk_zone: Zone,
) -> Bool {
  is_acceptable(letter, register, desk_zone)
    and letter.cut_from is none
    and not history.known.has(Identity.of_letter(letter))
    and not history.delivered.has(Delivery.of_letter(letter))
}
