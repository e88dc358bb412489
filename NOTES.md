# Notes

## Open questions about the spec
- **Should mail wait if it may be a copy of a request in an old ledger?** An earlier version saved no
  Message-ID if it lacked its <>. A later message with such an ID, and the same sender, contract, amount
  and payments, could be a second delivery or a new request. We refuse it, since nothing may be charged
  twice. One export that has the earlier message settles it for good. Without that, the owner has to ask
  for another amount. Mail whose ID has <> isn't held up, so a second delivery that has gained them on
  the way, and is exported by itself, would be charged.
- **Which value sets a year's allowance?** We take the value at the start of that contract year,
  which the register gives. A series can reach a year whose value isn't known yet. That year is
  estimated from the latest earlier value, and its charges are revised once the register has its own.
- **How does one week know what the last one used?** The spec names only a mailbox and a register,
  but an allowance lasts a year. So the tool keeps a ledger of the requests that it has charged.
- **What does a request look like?** The spec gives no form, so README.md defines one. The amount of
  a series is its total, since an owner who meant "each payment" then gets too little and not too much.
- **Is the "charged amount" the surrender charge itself?** We take it to be the part of the request
  that bears a charge, since it and the free part add up to the request. No fee is worked out.
- **Can a request be canceled, or be more than the contract is worth?** The spec says nothing of
  either. The tool has no way to cancel one, and doesn't track a balance.
- **Should a whole message replace a copy that was cut short, and has been charged?** That one may have
  been paid, so it stands, and the whole one is refused. It could be revised instead.
- **Should a later phone withdrawal take allowance from earlier mail?** The register gives no date for
  what was taken elsewhere, so that always comes first, and earlier mail is revised. With a date, it
  could take its place in receipt order.
- **May an owner ask for the same again in a reply?** That can't always be told from a quote, so it's
  refused. The alternative is to pay some requests twice. A quote in an unknown style is still charged
  if its header doesn't name the request, or if it's exported before the request is.
- **Should mail with more than the form in it wait for a clerk?** Sentences, HTML parts and unknown labels
  outside the form's paragraph are ignored, even if they ask for a series or a later date. Refusing them
  would refuse most signatures too.
- **Which program exports the mailbox?** We take it to quote body lines that begin with "From ", and to
  leave out deleted mail. If it doesn't quote them, a stranger can write an owner's message inside
  their own. Trusting Content-Length would stop that, but would let a sender hide the next message in
  other programs' exports.
- **How long may a series be?** Only the year 9999 ends one. The longest adds about 1.7 MB to the ledger
  for good, and holds every later year's allowance.

## Rules that must always hold
1. In no contract year does an owner get more free than that year's allowance, however many weeks
   the requests are spread over.
2. The free and charged parts of a request add up to exactly its amount, to the cent.
3. Allowance that's unused at an anniversary is gone. Each payment draws only on the year it falls in.
4. A request that was received later never takes allowance from an earlier one.
5. Nobody bears a charge while that year still has allowance left.
6. No request is charged twice, even if it's exported again, or the ledger is from an earlier version.
7. No message is dropped in silence: it's charged, or the report says why it wasn't.
8. A year that was charged from its own row never falls back to an estimate.

## Other rules that a user would notice
- The received time is that of the message's first Received field, which the desk's server adds. If
  that's missing or unreadable, it's the time on the mbox separator line, in UTC unless it names a
  zone. The sender's Date field is never used. If a comment at the field's end gives it more than one
  date, the latest counts.
- Requests that were received at the same time are charged in file order, after any in the ledger.
- A request holds allowance from the time it's received, even for payments in later years.
- A first payment that's dated before the day of receipt is refused, and so is mail that was received
  before the contract was issued, or whose first year has no value in the register.
- A new request is refused if its last payment is after the 50th anniversary of its day of receipt.
  One that's already in the ledger stays accepted.
- A series' odd cents go to its earliest payments. Each payment has to be at least a cent.
- A payment day that a month lacks falls on that month's last day. So does a 29 February anniversary.
- Labels, contract numbers and addresses ignore ASCII case.
- Quoted and forwarded mail isn't read, where it's marked by > or in one of the usual English ways.
  What comes after a quote is read only if the quote is marked by >.
  However it's marked, a reply or a forward is refused if its form repeats a charged request that its
  In-Reply-To or References field names. So an owner who wants the same again sends a new message.
- A form with a repeated line is refused, and so is one with an unknown `Label: value` line in the same
  paragraph, or in a next one that has only such lines (README.md). Any number of blank lines may come
  between, the letters may be of any alphabet, and extra spaces don't matter.
- HTML-only mail, damaged mail and mail that ends in the middle of a line are refused.
  Encoded text needn't end its last line if the mbox has the empty line that closes the message.
- A form is refused if its Payments or First payment line lacks the colon, as in "Payments 6".
- Two messages are one request if they have the same Message-ID, sender, contract, amount, number of
  payments and interval. Without a Message-ID, the received time stands in for it. A second copy in
  one export is refused. So is one in a later export, if it was received at another time or names another
  day for the first payment.
- A Message-ID is the same with or without its <>, and so is one that a reply names.
- An old ledger's request that has no ID gets one when its message is exported again. If an earlier
  version charged two deliveries of that message, both entries stay, and both are ALREADY REPORTED.
- An export that stops at the end of a line can leave a series looking like a single withdrawal. So a
  message is refused if the ledger has one with the same Message-ID, received time, sender, contract and
  amount, but other payments. The one that was charged first stands. If one export has both copies,
  the fuller one is charged and the other is refused.
- A message is refused as deleted, before any other reason, if an X-Status field has a D or an
  X-Mozilla-Status has the bit 0008. An unflagged copy is judged as if the flagged one weren't there.
- Refusals aren't remembered. A message that's exported again is judged again, and keeps its place in
  receipt order if it's then accepted.
- An accepted request stays accepted, even if the owner's address changes.
- If a contract leaves the register, its ledger entries stay as they are. If it's still there but a
  year that was charged can no longer be valued, the run stops. So it does if a request was charged
  from a year's own row, the row is gone, and any of that request's payments fall in that year.
- A new ledger can be read only by the user who created it, until they change its permissions.
