// Lemmas about a ledger's open and closed entries.
part of ledger

proof fn splits_back(ledger: Ledger, register: Register, open: [Entry], closed: [Entry]) {
  require ledger.entries == open + closed
  require every entry in open { register.has(entry.request.contract) }
  require every entry in closed { not register.has(entry.request.contract) }

  claim ledger.open(register) == open and ledger.closed(register) == closed

  filter_none(closed, entry => register.has(entry.request.contract))
  filter_none(open, entry => not register.has(entry.request.contract))
  filter_all(closed, entry => not register.has(entry.request.contract))
}

proof fn keeps_every_request(was: Ledger, now: Ledger, register: Register, added: [Request]) {
  require now.closed(register) == was.closed(register)
  require is_permutation(
    now.open(register).map(entry => entry.request),
    was.open(register).map(entry => entry.request) + added,
  )

  claim is_permutation(now.requests(), was.requests() + added)

  is_open_or_closed(was, register)
  is_open_or_closed(now, register)
}

proof fn is_open_or_closed(ledger: Ledger, register: Register) {
  claim is_permutation(
    ledger.open(register).map(entry => entry.request)
      + ledger.closed(register).map(entry => entry.request),
    ledger.requests(),
  )

  permutation_partition(
    ledger.entries,
    entry => register.has(entry.request.contract),
    entry => not register.has(entry.request.contract),
  )
}
