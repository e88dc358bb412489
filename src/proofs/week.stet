// Lemmas that put a week's claims together from those of its steps.
part of week

proof fn notices_are_true(
  week: Week,
  earlier: Ledger,
  known: Map<Identity, Entry>,
  positions: Map<Identity, Int>,
) {
  require every entry in earlier.entries { known.has(identity_of(entry)) }
  require every identity, entry in known {
    earlier.entries.has(entry) and identity_of(entry) == identity
  }

  require are_notices_of(week.notices, week.ledger, known, positions)

  claim week.has_true_notices(earlier)
  claim week.announces_every_change(earlier)
  claim every each in week.notices { week.ledger.entries.has(each.entry) }
}

proof fn still_add_up(ledger: Ledger, earlier: Ledger, register: Register) {
  require ledger.keeps_the_rules(register), ledger.closed(register) == earlier.closed(register)

  claim if all_add_up(earlier) { all_add_up(ledger) }
}

proof fn ledger_has_what_was_taken(
  earlier: Ledger,
  ledger: Ledger,
  letters: [Letter],
  history: History,
  screened: Screened,
) {
  require every entry in earlier.entries { history.known.has(identity_of(entry)) }
  require every identity, entry in history.known {
    earlier.entries.has(entry) and identity_of(entry) == identity
  }

  require is_permutation(ledger.requests(), earlier.requests() + screened.requests)
  require every request in screened.requests {
    screened.positions.has(Identity.of_request(request))
  }

  require every letter in letters {
    if is_repeat(letter, history) { screened.positions.has(Identity.of_letter(letter)) }
  }

  claim every letter in letters {
    if has_request(letter, history, screened.requests) { is_in_ledger(letter, ledger) }
  }

  claim every letter in letters {
    if is_quote(letter, history, screened.requests) { quotes_a_request(letter, ledger) }
  }

  claim if has_no_repeats(earlier) {
    every letter in letters {
      if is_in_ledger(letter, ledger) { screened.positions.has(Identity.of_letter(letter)) }
    }
  }

  prove every _, entry in history.known { ledger.requests().has(entry.request) }
  prove if has_no_repeats(earlier) {
    every request in earlier.requests() {
      history.known.get(Identity.of_request(request)) is some(was) and was.request == request
    }
  }
}

proof fn mail_is_answered(
  week: Week,
  earlier: Ledger,
  mailbox: Mailbox,
  letters: [Letter],
  known: Map<Identity, Entry>,
  screened: Screened,
) {
  require is_permutation(letters, mailbox.letters)
  require is_permutation(week.refused, mailbox.refused + screened.refused)
  require are_notices_of(week.notices, week.ledger, known, screened.positions)
  require every identity, _ in screened.positions { has_identity(week.ledger, identity) }
  require screened.positions.size + screened.refused.size == letters.size
  require every letter in letters {
    (screened.positions.get(Identity.of_letter(letter)) == letter.heading.position
        and is_in_ledger(letter, week.ledger))
      or is_refused(letter, screened.refused)
  }

  require if has_no_repeats(earlier) {
    has_no_repeats(week.ledger) and every letter in letters {
      if is_in_ledger(letter, week.ledger) { screened.positions.has(Identity.of_letter(letter)) }
    }
  }

  require every identity, _ in screened.positions {
    any letter in letters {
      Identity.of_letter(letter) == identity and is_in_ledger(letter, week.ledger)
    }
  }

  require if has_no_repeats(earlier) { week.notices.all_distinct(each => identity_of(each.entry)) }

  claim week.drops_no_message(mailbox)
  claim if has_no_repeats(earlier) {
    week.answer_count(mailbox) == mailbox.letters.size + mailbox.refused.size
  }

  prove every identity, _ in screened.positions { has_notice(week.notices, identity) }

  if has_no_repeats(earlier) { one_notice_each(week.notices, mailbox, screened.positions) }
}

proof fn one_notice_each(notices: [Notice], mailbox: Mailbox, positions: Map<Identity, Int>) {
  require notices.all_distinct(each => identity_of(each.entry))
  require every identity, _ in positions { has_notice(notices, identity) }
  require every each in notices {
    has_letter(mailbox, each.entry.request) == positions.has(identity_of(each.entry))
  }

  claim notices.count(each => has_letter(mailbox, each.entry.request)) == positions.size

  mailed = notices.filter(each => has_letter(mailbox, each.entry.request))
  pigeonhole(mailed, each => identity_of(each.entry), positions.keys())
  pigeonhole(positions.keys(), identity => identity, mailed.map(each => identity_of(each.entry)))
}
