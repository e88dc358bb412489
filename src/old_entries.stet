// An earlier version took a Message-ID without <> for none, so its ledgers have requests whose ID
// isn't known. This matches them up with a mailbox, so that none of them is charged again.
import time { Date }
import zone { Zone }
import ./charging { Entry, Request }
import ./form { Payments }
import ./identity { Delivery, Identity, is_copy_of, says_nothing_different }
import ./intake { first_day, is_request_of }
import ./ledger { Ledger, all_add_up, has_no_repeats }
import ./mailbox { RequestLetter, Mailbox, Refused }
import ./message_ids { MessageId }
import ./money { Money }
import ./replies { Quotable }
import ./request_screening { is_refused }

pub data Matched { ledger: Ledger, mailbox: Mailbox }

pub fn match_up(take ledger: Ledger, take mailbox: Mailbox, desk_zone: Zone) -> Matched {
  claim only_gains_ids(old ledger, result.ledger, old mailbox.request_letters, desk_zone)
  claim if has_no_repeats(old ledger) { has_no_repeats(result.ledger) }
  claim if all_add_up(old ledger) { all_add_up(result.ledger) }
  claim keeps_every_message(old mailbox, result.mailbox, result.ledger)
  claim has_no_hidden_copy(result.mailbox.request_letters, result.ledger)

  if ledger.entries.all(entry => entry.request.recorded_id is not none)
      and mailbox.request_letters.all(letter => not letter.has_bare_id) {
    return Matched { ledger, mailbox }
  }

  fill_in_ids(edit ledger, mailbox.request_letters, desk_zone)
  matched = matched_mail(mailbox, ledger)
  Matched { ledger, mailbox: matched }
}

// Gives each such request the ID of its own message, if that has been exported again. A message
// that was charged twice has its ID on only one entry, and the other is known by its time.
fn fill_in_ids(edit ledger: Ledger, letters: [RequestLetter], desk_zone: Zone) {
  claim only_gains_ids(old ledger, ledger, letters, desk_zone)
  claim if has_no_repeats(old ledger) { has_no_repeats(ledger) }

  ids = ids_on_offer(letters, ledger, desk_zone)
  var identities = identities_in(ledger)
  for at in 0..ledger.entries.size {
    invariant only_gains_ids(old ledger, ledger, letters, desk_zone)
    invariant every i in at..ledger.entries.size { ledger.entries[i] == (old ledger).entries[i] }
    invariant if has_no_repeats(old ledger) { has_no_repeats(ledger) }
    invariant every entry in ledger.entries { identities.has(Identity.of_request(entry.request)) }

    request = ledger.entries[at].request
    if request.recorded_id is not none { continue }
    id = ids.get((Identity.of_request(request), request.schedule.starts_on)) else continue
    is_free = identities.add(Identity.of_request(Request { ..request, recorded_id: id }))
    ledger.entries[at].request.recorded_id = if is_free { id } else { :absent }
  }
}

// The letters' IDs, by the request that each would have been without one, and its first day.
fn ids_on_offer(
  letters: [RequestLetter],
  ledger: Ledger,
  desk_zone: Zone,
) -> Map<(Identity, Date), MessageId> {
  claim every key, id in result {
    any letter in letters {
      letter.message_id == id
        and key == (Identity.of_letter(without_id(letter)), first_day(letter, desk_zone))
    }
  }

  deliveries = deliveries_in(ledger)
  var ids = Map<(Identity, Date), MessageId>()
  for letter in letters {
    if letter.message_id is :given(_) and deliveries.has(Delivery.of_letter(letter)) { continue }
    starts_on = letter.form.starts_on else desk_zone.to_local(letter.received_at).date
    _ = ids.get_or_insert((Identity.of_letter(without_id(letter)), starts_on), letter.message_id)
  }

  ids
}

// A letter that the ledger knows only by its time goes on without its ID. One that may be another
// delivery of a request whose ID is still unknown, or a reply that quotes it, is refused.
fn matched_mail(take mailbox: Mailbox, ledger: Ledger) -> Mailbox {
  claim keeps_every_message(old mailbox, result, ledger)
  claim has_no_hidden_copy(result.request_letters, ledger)

  identities = identities_in(ledger)
  deliveries = deliveries_in(ledger)
  unknown = asked_without_ids(ledger)
  quotable = requests_without_ids(ledger)
  bare_ids = bare_ids_in(mailbox.request_letters)
  var matched = Mailbox { stop_letters: mailbox.stop_letters, refused: mailbox.refused }
  for at, letter in mailbox.request_letters {
    invariant matched.request_letters.size + matched.refused.size == at + (old mailbox).refused.size
    invariant (old mailbox).refused.is_prefix_of(matched.refused)
    invariant every kept in matched.request_letters {
      comes_from(kept, (old mailbox).request_letters, ledger)
    }

    invariant every done in (old mailbox).request_letters[..at] { is_kept(done, matched, ledger) }
    invariant has_no_hidden_copy(matched.request_letters, ledger)

    identity = Identity.of_letter(letter)
    is_bare = bare_ids.has(letter.message_id)  // in this copy or another
    is_reply = not letter.replies_to.is_empty()
    is_suspect = ((is_bare or is_reply) and unknown.has(Asked.of(identity)))
      or (is_reply and quotable.is_repeated_by(none, letter.form))
    if deliveries.has(Delivery.of_letter(letter)) {
      matched.request_letters.push(letter)
    } else if is_bare and deliveries.has(Delivery.of_letter(without_id(letter))) {
      matched.request_letters.push(without_id(letter))
    } else if is_suspect and not identities.has(identity) {
      matched.refused.push(Refused { heading: letter.heading, refusal: :possible_copy })
    } else {
      matched.request_letters.push(letter)
    }
  }

  matched
}

fn without_id(letter: RequestLetter) -> RequestLetter {
  RequestLetter { ..letter, message_id: :absent, has_bare_id: false }
}

// Who asks for what, in whichever message.
data Asked { sender: Text, contract: Text, amount: Money?, payments: Payments? }

fn Asked.of(identity: Identity) -> Asked {
  Identity { sender, contract, amount, payments, .. } = identity
  Asked { sender, contract, amount, payments }
}

fn asked_without_ids(ledger: Ledger) -> Set<Asked> {
  claim every asked: Asked {
    result.has(asked) == any entry in ledger.entries {
      entry.request.recorded_id is none and Asked.of(Identity.of_request(entry.request)) == asked
    }
  }

  var asked = Set<Asked>()
  for Entry { request, .. } in ledger.entries {
    if request.recorded_id is none { asked.add(Asked.of(Identity.of_request(request))) }
  }

  asked
}

fn requests_without_ids(ledger: Ledger) -> Quotable<Request> {
  claim every request: Request {
    result.has(request)
      == (request.recorded_id is none and any entry in ledger.entries { entry.request == request })
  }

  var quotable = Quotable<Request>.new()
  for Entry { request, .. } in ledger.entries {
    if request.recorded_id is none { quotable.add(request) }
  }

  quotable
}

fn bare_ids_in(letters: [RequestLetter]) -> Set<MessageId> {
  claim every letter in letters {
    if letter.has_bare_id { result.has(letter.message_id) }
  }

  var ids = Set<MessageId>()
  for letter in letters {
    if letter.has_bare_id { ids.add(letter.message_id) }
  }

  ids
}

fn identities_in(ledger: Ledger) -> Set<Identity> {
  Set.of(ledger.entries.map(entry => Identity.of_request(entry.request)))
}

fn deliveries_in(ledger: Ledger) -> Set<Delivery> {
  Set.of(ledger.entries.map(entry => Delivery.of_request(entry.request)))
}

// The terms that the claims use.

// An entry is unchanged, except that a missing ID may be filled in from the request's own letter.
spec fn only_gains_ids(
  was: Ledger,
  now: Ledger,
  letters: [RequestLetter],
  desk_zone: Zone,
) -> Bool {
  was.stops == now.stops
    and was.entries.size == now.entries.size
    and every i in 0..was.entries.size {
      is_same_or_named(was.entries[i], now.entries[i], letters, desk_zone)
    }
}

spec fn is_same_or_named(
  was: Entry,
  now: Entry,
  letters: [RequestLetter],
  desk_zone: Zone,
) -> Bool {
  now == was
    or (was.request.recorded_id is none
      and now.parts == was.parts
      and Request { ..now.request, recorded_id: none } == was.request
      and (now.request.recorded_id == :absent
        or any letter in letters { is_request_of(now.request, letter, desk_zone) }))
}

// No message is lost or made up.
spec fn keeps_every_message(was: Mailbox, now: Mailbox, ledger: Ledger) -> Bool {
  now.request_letters.size + now.refused.size == was.request_letters.size + was.refused.size
    and now.stop_letters == was.stop_letters
    and was.refused.is_prefix_of(now.refused)
    and (every letter in now.request_letters { comes_from(letter, was.request_letters, ledger) })
    and every letter in was.request_letters { is_kept(letter, now, ledger) }
}

spec fn comes_from(letter: RequestLetter, letters: [RequestLetter], ledger: Ledger) -> Bool {
  letters.has(letter)
    or (has_delivery(ledger, letter) and any other in letters { letter == without_id(other) })
}

// A letter loses its ID only if it was charged without one, and is refused only if it asks for the
// same as a request whose ID is unknown.
spec fn is_kept(letter: RequestLetter, mailbox: Mailbox, ledger: Ledger) -> Bool {
  mailbox.request_letters.has(letter)
    or (mailbox.request_letters.has(without_id(letter))
      and has_delivery(ledger, without_id(letter)))
    or ((may_be_copy(letter, ledger) or may_be_quote(letter, ledger))
      and is_refused(letter, mailbox.refused))
}

// A letter that may be, or quote, one that the earlier version charged goes on only if the ledger
// recognizes it.
spec fn has_no_hidden_copy(letters: [RequestLetter], ledger: Ledger) -> Bool {
  every letter in letters {
    if ((letter.has_bare_id or letter.replies_to.size > 0) and may_be_copy(letter, ledger))
        or may_be_quote(letter, ledger)
        or (letter.has_bare_id and has_delivery(ledger, without_id(letter))) {
      any entry in ledger.entries { is_copy_of(letter, entry.request) }
    }
  }
}

spec fn has_delivery(ledger: Ledger, letter: RequestLetter) -> Bool {
  any entry in ledger.entries {
    Delivery.of_request(entry.request) == Delivery.of_letter(letter)
  }
}

spec fn may_be_copy(letter: RequestLetter, ledger: Ledger) -> Bool {
  any entry in ledger.entries {
    entry.request.recorded_id is none
      and entry.request.sender == letter.sender
      and entry.request.contract == letter.form.contract
      and entry.request.written_amount() == letter.form.amount
      and entry.request.schedule.count == letter.form.count
      and entry.request.schedule.interval == letter.form.interval
  }
}

spec fn may_be_quote(letter: RequestLetter, ledger: Ledger) -> Bool {
  letter.replies_to.size > 0 and any entry in ledger.entries {
    entry.request.recorded_id is none and says_nothing_different(letter.form, entry.request)
  }
}
