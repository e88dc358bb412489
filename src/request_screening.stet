// Sorts a mailbox's letters into new requests, repeats of earlier ones, and refusals.
import zone { Zone }
import ./charging { Entry, Request, is_valued }
import ./form { Form }
import ./free_amount { Ask, Figure, are_in_order, have_their_figures, is_in_receipt_order }
import ./identity { Delivery, Identity, asks_for, is_copy_of, is_quote_of, quotes_an_earlier }
import ./intake { first_day, is_acceptable, is_request_of }
import ./mailbox { RequestLetter, Letter, Refused }
import ./refusal { Refusal }
import ./register { Register }
import ./replies { Quotable }
import ./years { contract_year }

// The requests of earlier weeks.
pub data History { known: Map<Identity, Entry>, delivered: Set<Delivery> }

pub fn History.of(entries: [Entry]) -> History {
  claim every entry in entries { result.known.has(Identity.of_request(entry.request)) }
  claim every identity, entry in result.known {
    entries.has(entry) and Identity.of_request(entry.request) == identity
  }

  claim every delivery: Delivery {
    result.delivered.has(delivery)
      == any entry in entries { Delivery.of_request(entry.request) == delivery }
  }

  var delivered = Set<Delivery>()
  for entry in entries { delivered.add(Delivery.of_request(entry.request)) }
  History {
    known: Map.of(entries, entry => (Identity.of_request(entry.request), entry)),
    delivered,
  }
}

fn History.quotable(self) -> Quotable {
  claim every request: Request { result.has(request) == @has(request) }

  var quotable = Quotable.new()
  for _, entry in @known { quotable.add(entry.request) }
  quotable
}

// `requests` are the new ones. `positions` says where those and the repeats are in the mailbox.
// `asks` are the letters that were accepted or refused by their figures.
pub data ScreenedRequests {
  requests: List<Request>,
  positions: Map<Identity, Int>,
  refused: List<Refused>,
  asks: List<Ask>,
}

// Puts letters in receipt order, with ties in file order. Copies of one delivery come together, and
// the one whose text and form have the most comes first, since the others were cut short.
pub fn in_order<F: Form>(letters: [Letter<F>]) -> List<Letter<F>> {
  claim is_permutation(result, letters)
  claim every j in 0..result.size {
    every i in 0..j { result[i].received_at <= result[j].received_at }
  }

  var first_seen = Map<Delivery, Int>(), place_of = Map<Int, Int>()
  for letter in letters {
    position = letter.heading.position
    place_of[position] = first_seen.get_or_insert(Delivery.of_letter(letter), position)
  }

  letters.sorted_by(letter => {
    is_cut = letter.cut_from is not none
    (letter.received_at, place_of[letter.heading.position], is_cut, -letter.form.detail_count())
  })
}

// Of several copies of a message, the one that counts is the first in `letters`. Each letter has
// a figure, which is used only if it asks for the free amount.
pub fn screen(
  letters: [RequestLetter],
  figures: [Figure],
  history: History,
  register: Register,
  desk_zone: Zone,
) -> ScreenedRequests {
  require figures.size == letters.size
  proved require every j in 0..letters.size {
    every i in 0..j { letters[i].received_at <= letters[j].received_at }
  }

  proved require every identity, entry in history.known {
    Identity.of_request(entry.request) == identity
  }

  // Each letter is either taken or refused.
  claim result.positions.size + result.refused.size == letters.size
  claim every letter in letters {
    (result.positions.get(Identity.of_letter(letter)) == letter.heading.position
        and has_request(letter, history, result.requests))
      or is_refused(letter, result.refused)
  }

  claim every letter in letters {
    if is_repeat(letter, history) { result.positions.has(Identity.of_letter(letter)) }
  }

  claim every letter in letters {
    if is_fresh(letter, history, register, desk_zone) {
      (any request in result.requests { is_copy_of(letter, request) })
        or is_quote(letter, history, result.requests)
        or has_no_figure(letter, result.asks, result.refused, register, desk_zone)
    }
  }

  claim every identity, _ in result.positions {
    any letter in letters {
      Identity.of_letter(letter) == identity and has_request(letter, history, result.requests)
    }
  }

  claim every identity, _ in result.positions {
    history.known.has(identity)
      or any request in result.requests { Identity.of_request(request) == identity }
  }

  claim result.requests.all_distinct(request => Identity.of_request(request))
  claim result.requests.all_distinct(request => Delivery.of_request(request))
  claim every request in result.requests { request.schedule.stopped_from is none }
  claim every request in result.requests { result.positions.has(Identity.of_request(request)) }
  claim every request in result.requests {
    any letter in letters {
      is_fresh(letter, history, register, desk_zone) and is_request_of(request, letter, desk_zone)
    }
  }

  claim every request in result.requests {
    any letter in letters { may_be_paid_for(request, letter, history, result.requests) }
  }

  claim every request in result.requests {
    register.get(request.contract) is some(contract) and is_valued(request, contract)
  }

  claim is_in_receipt_order(result.requests) and are_in_order(result.asks, result.requests.size)
  claim have_their_figures(result.requests, result.asks, register)

  var requests = List<Request>(), positions = Map<Identity, Int>(), refused = List<Refused>()
  var delivered = Map<Delivery, Int>()  // where each of `requests` is in the mailbox
  var asks = List<Ask>(), quotable = history.quotable()
  for at, letter in letters {
    invariant positions.size + refused.size == at
    invariant every done in letters[..at] {
      (positions.get(Identity.of_letter(done)) == done.heading.position
          and has_request(done, history, requests))
        or is_refused(done, refused)
    }

    invariant every done in letters[..at] {
      if is_repeat(done, history) { positions.has(Identity.of_letter(done)) }
    }

    invariant every done in letters[..at] {
      if is_fresh(done, history, register, desk_zone) {
        (any request in requests { is_copy_of(done, request) })
          or is_quote(done, history, requests)
          or has_no_figure(done, asks, refused, register, desk_zone)
      }
    }

    invariant is_in_receipt_order(requests) and are_in_order(asks, requests.size)
    invariant have_their_figures(requests, asks, register)
    invariant every request in requests {
      at > 0 and request.received_at <= letters[at - 1].received_at
    }

    invariant every ask in asks { at > 0 and ask.received_at <= letters[at - 1].received_at }
    invariant every request: Request {
      quotable.has(request) == (history.has(request) or requests.has(request))
    }

    invariant every request in requests {
      register.get(request.contract) is some(contract) and is_valued(request, contract)
    }

    invariant every request in requests {
      any done in letters { may_be_paid_for(request, done, history, requests) }
    }

    invariant every key, _ in delivered {
      any request in requests { Delivery.of_request(request) == key }
    }

    invariant every request in requests { delivered.has(Delivery.of_request(request)) }
    invariant requests.all_distinct(request => Delivery.of_request(request))

    invariant every key, _ in positions {
      any done in letters {
        Identity.of_letter(done) == key and has_request(done, history, requests)
      }
    }

    invariant every key, _ in positions {
      history.known.has(key) or any request in requests { Identity.of_request(request) == key }
    }

    invariant requests.all_distinct(request => Identity.of_request(request))
    invariant every request in requests { positions.has(Identity.of_request(request)) }
    invariant every request in requests {
      any done in letters {
        is_fresh(done, history, register, desk_zone) and is_request_of(request, done, desk_zone)
      }
    }

    prove repeats_its_thread(letter, quotable) == is_quote(letter, history, requests)
    identity = Identity.of_letter(letter)
    {
      if positions.get(identity) is some(position) { fail Refusal.duplicate(position) }

      // A request that was accepted once stays accepted, even if the owner's address has changed.
      if history.known.get(identity) is some(was) {
        check_repeat(letter, was.request)
      } else {
        if letter.cut_from is some(position) { fail Refusal.duplicate(position) }
        var request = intake.accept(letter, register, desk_zone)
        delivery = Delivery.of_letter(letter)
        if history.delivered.has(delivery) { fail Refusal.changed_copy }
        if delivered.get(delivery) is some(position) { fail Refusal.duplicate(position) }
        if repeats_its_thread(letter, quotable) { fail Refusal.quoted_request }
        if request.is_for_free_amount {
          Request { received_at, contract, .. } = request
          year = contract_year(register[contract].issued, request.schedule.starts_on)
          asks.push(Ask {
            letter_index: at,
            received_at,
            contract,
            year,
            ahead: requests.size,
            figure: figures[at],
          })

          :amount(figure) = figures[at] else fail Refusal.free_circular
          if figure == 0 { fail Refusal.nothing_free(year) }
          request.schedule.amount = figure
        }

        delivered[delivery] = letter.heading.position
        quotable.add(request)
        requests.push(request)
      }

      positions[identity] = letter.heading.position
    } catch refusal {
      refused.push(Refused { heading: letter.heading, refusal })
    }
  }

  ScreenedRequests { requests, positions, refused, asks }
}

// A letter with a charged request's Identity may still be another request, if its ID was reused, or
// the whole of one that was cut short. The clerk has to hear of either.
fn check_repeat(letter: RequestLetter, request: Request) {
  if letter.received_at != request.received_at { fail Refusal.other_delivery }
  if letter.form.starts_on is some(date) and date != request.schedule.starts_on {
    fail Refusal.changed_copy
  }
}

fn repeats_its_thread(letter: RequestLetter, quotable: Quotable) -> Bool {
  letter.replies_to.any(id => quotable.is_repeated_by(:given(id), letter.form))
}

// The terms that the claims use.

pub spec fn is_refused(letter: RequestLetter, refused: [Refused]) -> Bool {
  any message in refused { message.heading == letter.heading }
}

pub spec fn is_repeat(letter: RequestLetter, history: History) -> Bool {
  history.known.get(Identity.of_letter(letter)) is some(was) and asks_for(letter, was.request)
}

// Whether what the letter asks for was accepted in an earlier week, or is among the new requests.
pub spec fn has_request(letter: RequestLetter, history: History, requests: [Request]) -> Bool {
  is_repeat(letter, history) or any request in requests { asks_for(letter, request) }
}

pub spec fn is_quote(letter: RequestLetter, history: History, requests: [Request]) -> Bool {
  (any _, was in history.known { is_quote_of(letter, was.request) })
    or any request in requests { is_quote_of(letter, request) }
}

// Whether the letter asks for the free amount, and its figure was nothing or was circular.
pub spec fn has_no_figure(
  letter: RequestLetter,
  asks: [Ask],
  refused: [Refused],
  register: Register,
  desk_zone: Zone,
) -> Bool {
  letter.form.amount is none
    and (is_circular(letter, refused) or any ask in asks {
      ask.figure == :amount(0)
        and ask.contract == letter.form.contract
        and ask.year == first_year(letter, register, desk_zone)
    })
}

pub spec fn is_circular(letter: RequestLetter, refused: [Refused]) -> Bool {
  any message in refused {
    message.heading == letter.heading and message.refusal is :free_circular
  }
}

pub spec fn first_year(letter: RequestLetter, register: Register, desk_zone: Zone) -> Int {
  contract = register.get(letter.form.contract) else return 0
  contract_year(contract.issued, first_day(letter, desk_zone))
}

spec fn History.has(self, request: Request) -> Bool {
  any _, was in @known { was.request == request }
}

// Whether the letter asks for the request, and isn't a reply that repeats one from before it.
pub spec fn may_be_paid_for(
  request: Request,
  letter: RequestLetter,
  history: History,
  requests: [Request],
) -> Bool {
  asks_for(letter, request)
    and not is_quote(letter, history, [])
    and not quotes_an_earlier(letter, requests)
}

// Whether the letter can be accepted, isn't a cut copy, and no earlier week has had it.
pub spec fn is_fresh(
  letter: RequestLetter,
  history: History,
  register: Register,
  desk_zone: Zone,
) -> Bool {
  is_acceptable(letter, register, desk_zone)
    and letter.cut_from is none
    and not history.known.has(Identity.of_letter(letter))
    and not history.delivered.has(Delivery.of_letter(letter))
}
