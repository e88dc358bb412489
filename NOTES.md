# Notes

## Open questions about the spec
- **What if a reply is received before the request that it repeats?** That request hasn't been charged when the
  reply is judged, so both are paid, even from one export. The same goes for a reply that's received at the same
  time and is ahead of it in the file. Should one of the two be refused?

## Rules that must always hold
1. In no contract year does an owner get more free than that year's allowance, however many weeks
   the requests are spread over.
2. The free, charged and stopped parts of a request add up to exactly its amount, to the cent.
3. Allowance that's unused at an anniversary is gone. Each payment draws only on the year it falls in.
4. A request that was received later never takes allowance from an earlier one.
5. Nobody bears a charge while that year still has allowance left.
6. No request is charged twice, even if it's exported again, or the ledger is from an earlier version.
7. No message is dropped in silence: it's accepted, or the report says why it wasn't.
8. A year that was charged from its own row never falls back to an estimate.
9. A stop never undoes a reported payment that fell due before its day of receipt, and never touches a
   request that was received after it.
10. A stopped payment never comes back, whatever is exported again.
11. When a request for the free amount is first reported, none of it bears a charge. Unless it's stopped,
    it leaves nothing of that year's allowance.
12. A request's amount never changes once it has been reported, even if it was for the free amount.
13. A reply that names a charged request and repeats it is never paid, whatever address it's from.
14. A cut copy is never NEW if its export has more of that message, not marked as deleted.

## Other rules that a user would notice
- A year's allowance comes from the contract's value at the start of that year. A year that's been
  estimated has its charges revised once the register has its own row.
- The "charged" amount is the part of a request that bears a surrender charge. No fee is worked out.
- No balance is tracked, so a request may be more than the contract is worth.
- The received time is that of the message's first Received field, which the desk's server adds. If
  that's missing or unreadable, it's the time on the mbox separator line, in UTC unless it names a
  zone. The sender's Date field is never used. If a comment at the field's end gives it more than one
  date, the latest counts.
- Requests that were received at the same time are charged in file order, after any in the ledger.
- A request holds allowance from the time it's received, even for payments in later years, until
  they're stopped.
- A first payment that's dated before the day of receipt is refused, and so is mail that was received
  before the contract was issued, or whose first year has no value in the register, even if a stop
  would stop all of it.
- A new request is refused if its last payment is after the 50th anniversary of its day of receipt.
  One that's already in the ledger stays accepted.
- A series' odd cents go to its earliest payments. Each payment has to be at least a cent.
- A payment day that a month lacks falls on that month's last day. So does a 29 February anniversary.
- Labels, contract numbers and addresses ignore ASCII case.
- Quoted and forwarded mail isn't read, where it's marked by > or in one of the usual English ways.
  A `From:` line marks it only if a Sent, Date, To or Subject line comes next, and as README.md says.
  What comes after a quote is read only if the quote is marked by >.
  However it's marked, a reply or a forward is refused if its form repeats a charged request that its
  In-Reply-To or References field names. So an owner who wants the same again sends a new message.
- A reply repeats a request if it has the same contract and amount, and gives no other payments or date.
  `Payments: 1` is other payments than a series has. Every doesn't count for a single payment.
- A form with a repeated line is refused, and so is one with an unknown `Label: value` line in the same
  paragraph, or in a next one that has only such lines (README.md). Any number of blank lines may come
  between, the letters may be of any alphabet, and extra spaces don't matter.
- HTML-only mail, damaged mail and mail that ends in the middle of a line are refused.
  Encoded text needn't end its last line if the mbox has the empty line that closes the message.
- A Payments or First payment line that has a number but no colon, as in "Payments 6", is refused in any
  paragraph, and not just near the form (README.md). A line that's refused as an unknown label, such as
  `Effective date: May 1`, gets that reason and not the one for a missing colon.
- Two messages are one request if they have the same Message-ID, sender, contract, amount, number of
  payments and interval. Without a Message-ID, the received time stands in for it. A second copy in
  one export is refused. So is one in a later export, if it was received at another time or names another
  day for the first payment.
- A Message-ID is the same with or without its <>, and so is one that a reply names.
- An old ledger's request that has no ID gets one when its message is exported again. If an earlier
  version charged two deliveries of that message, both entries stay, and both are ALREADY REPORTED.
  Until then, a reply or a message whose ID lacks its <> is refused as a possible copy if it has the same
  sender, contract, amount and payments. So is any reply that repeats it, whatever message that names.
- An export that stops at the end of a line can leave a series looking like a single withdrawal. So a
  message is refused if the ledger has one with the same Message-ID, received time, sender, contract and
  amount, but other payments. The one that was charged first stands, even if it's the cut one. If one
  export has both copies and the fuller one is charged, the other is refused, even if their texts differ.
- In finding a cut copy (README.md), line endings and any space at the end of the text don't count. So
  `Amount: 15` is the start of `Amount: 1500`. A cut copy is refused as a copy even if it's also damaged or its
  form is incomplete, and the reason names a message that isn't itself a cut copy.
- A message that another starts inside (README.md) gets that reason before all others. What counts as a
  separator there is what would at the start of a line, unless it has a semicolon, as a Received field does.
  Each of the messages that have run together can still be the fuller one of a cut copy.
- A message is refused as deleted, before any other reason but that, if an X-Status field has a D or an
  X-Mozilla-Status has the bit 0008. An unflagged copy is judged as if the flagged one weren't there.
- Refusals aren't remembered. A message that's exported again is judged again, and keeps its place in
  receipt order if it's then accepted.
- An accepted request stays accepted, even if the owner's address changes.
- If a contract leaves the register, its ledger entries stay as they are. If it's still there but a
  year that was charged can no longer be valued, the run stops. So it does if a request was charged
  from a year's own row, the row is gone, and any of that request's payments that stand fall in that year.
  Once all of a year's payments are stopped, its row may go, and a later request for that year is estimated.
- `Amount: free` asks for what's left once all of the run's stops are carried out, even those received after
  it. A stop reaches it by that figure or by `all`. If it turns up late, it may revise later requests.
- A request for the free amount is refused if it has more than one payment, which is checked straight after
  the form; if its year would be estimated, checked after the year's value; or, last of all, if nothing is left.
- If no figure for the free amount agrees with the export's stops, the request is refused and the stops are
  carried out. It gets its figure when it's exported again. That takes a stop which would reach only that
  request, and a copy or a reply which stops more if the first is refused.
- In telling copies of a message apart, `free` is an amount of its own. But a reply repeats a request for the
  free amount if it has either the word or that request's figure.
- The rules above for mail, forms, copies and replies apply to stops, with Stop in place of Amount and
  Effective in place of First payment. A stop is never a copy of a request, or a reply that repeats one.
- A stop is refused if it has a request's Amount, Payments, Every or First payment line, if it was received
  before the contract was issued, if its Effective date is before its day of receipt, or if it would stop no
  further payment. That date may be any distance ahead. Without a Stop line, Effective is an unknown label.
- A stop doesn't reach a request that has the same received time.
- Stops are handled in receipt order, with the ledger's first at the same time. But a payment that an earlier
  run stopped is never left to stop, even for a stop that was received sooner and turns up late.
- If one export has a stop both with and without its Effective line, the cut copy is refused even if the
  fuller one is, since it would stop more than the owner asked.
- A new ledger can be read only by the user who created it, until they change its permissions.
