# Notes

## Rules that must always hold
1. In no contract year does an owner get more free than that year's allowance, however many weeks
   the requests are spread over.
2. The free, charged and stopped parts of a request add up to exactly its amount, to the cent.
3. Allowance that's unused at an anniversary is gone. Each payment draws only on the year it falls in.
4. A request that was received later never takes allowance from an earlier one.
5. Nobody bears a charge while that year still has allowance left.
6. No request is charged twice, even if it's exported again, or the ledger is from an earlier version.
   A reply that names a charged request and repeats it is never paid, whatever address it's from. A cut
   copy is never NEW if its export has more of that message, not marked as deleted.
7. No message is dropped in silence: it's accepted, or the report says why it wasn't.
8. A year that was charged from its own row never falls back to an estimate.
9. A stop never undoes a reported payment that fell due before its day of receipt, and never touches a
   request that was received after it.
10. A stopped payment never comes back, whatever is exported again.
11. When a request for the free amount is first reported, none of it bears a charge. Unless it's stopped,
    it leaves nothing of that year's allowance.
12. A request's amount never changes once it has been reported, even if it was for the free amount.

## Other rules that a user would notice

### Reading mail
- The received time is that of the message's first Received field, which the desk's server adds. If
  that's missing or unreadable, it's the time on the mbox separator line, in UTC unless it gives an
  offset such as -0500. The sender's Date field is never used. If a comment at the field's end gives it
  more than one date, the latest counts.
- A Message-ID is the same with or without its <>, and so is one that a reply names.
- Labels, contract numbers and addresses ignore ASCII case.
- A message that can't be read gets the first of these reasons that applies:
  1. Another starts inside it. What counts as a separator there is what would at the start of a line,
     unless it has a semicolon, as a Received field does.
  2. It's deleted: an X-Status field has a D, or an X-Mozilla-Status has the bit 0008. An unflagged copy
     is judged as if the flagged one weren't there.
  3. It's a cut copy.
  4. It's damaged or ends in the middle of a line, has no received time, hasn't exactly one sender, or has
     only HTML. Encoded text needn't end its last line if the mbox has the empty line that closes the message.
  5. Its form is wrong.

### Forms
- Quoted and forwarded mail is recognized by >, or by one of the usual English ways to introduce it. A
  `From:` line introduces it only if a Sent, Date, To or Subject line comes next. What comes after a quote
  is read only if the quote is marked by >.
- A form is refused if it repeats a line, or has both a Stop line and a request's Amount, Payments, Every or
  First payment line. Without a Stop line, Effective is an unknown label.
- Any number of blank lines may come before the paragraph that's checked for unknown labels. Their letters
  may be of any alphabet, and extra spaces don't matter. An unknown label, such as `Effective date: May 1`,
  is reported ahead of a missing colon.
- A Payments or First payment line, or a stop's Effective line, that has a number but no colon is refused
  in any paragraph, and not just near the form.

### Copies and replies
- Two messages are one request if they have the same Message-ID, sender, contract, amount, number of payments
  and interval, and one stop if they have the same Message-ID, sender, contract and Stop line. Without a
  Message-ID, the received time stands in for it. `free` is an amount of its own. A stop is never a copy of
  a request, or a reply that repeats one.
- A message with a readable form gets the first of these answers that applies. Its day is its First payment
  or Effective date.
  1. It's refused as a copy if this export already has that request or stop accepted or already reported.
  2. If the ledger has it, it's ALREADY REPORTED, unless it was received at another time or names another day.
     Then it's refused, and what's in the ledger stands, even if that's the cut one.
  3. It's refused if it's a cut copy.
  4. It's refused if the register or its dates rule it out.
  5. It's refused if another copy of its delivery counts, even if their texts differ. Those have the same
     Message-ID, received time, sender, contract and amount. A request that has been charged counts, from the
     ledger or this export, where the one with more of a series and a date is judged first. A stop with an
     Effective line counts against one without, even if it's refused, since that would stop more than was asked.
  6. It's refused if it's a reply or a forward that repeats an accepted request or stop, which its In-Reply-To
     or References field names. It repeats one if it has the same contract and amount, and gives no other
     payments or day. `Payments: 1` is other payments than a series has, and Every doesn't count for a single
     payment. For the free amount, either the word or its figure is the same amount.
  7. It's refused if nothing is left of the free amount that it asks for, or no payment is left for it to stop.
- In finding a cut copy, line endings and any space at the end of the text don't count. So `Amount: 15` is the
  start of `Amount: 1500`. The reason names a message that isn't itself a cut copy, which may be one of several
  that have run together.
- While an old ledger's request has no ID, a reply or a message whose ID lacks its <> is refused as a possible
  copy if it has the same sender, contract, amount and payments. So is any reply that repeats it, whatever
  message that names. If an earlier version charged two deliveries of one message, both entries stay, and
  both are ALREADY REPORTED.
- Refusals aren't remembered. A message that's exported again is judged again, and keeps its place in
  receipt order if it's then accepted.
- What has been accepted stays accepted, even if the owner's address changes, or its last payment is more than
  50 years away.

### Charging
- Requests that were received at the same time are charged in file order, after any in the ledger.
- A request holds allowance from the time it's received, even for payments in later years, until
  they're stopped.
- No balance is tracked, so a request may be more than the contract is worth.
- A contract that was issued on 29 February has its anniversary on the 28th in other years.
- A request that's backdated, or whose first year has no value, is refused even if a stop would stop all of it.
- Once all of a year's payments are stopped and its row has gone, a later request for that year is estimated.
- A new ledger can be read only by the user who created it, until they change its permissions.

### The free amount and stops
- A request for the free amount that turns up late may revise later requests.
- That it has one payment is checked before the register is, and that its year has a row of its own after
  the year's value.
- If no figure for it agrees with the export's stops, the request is refused and the stops are carried out. It
  gets its figure when it's exported again. That takes a stop which would reach only that request, and a copy
  or a reply which stops more if the first is refused.
- A stop's Effective date may be any distance ahead.
- A stop doesn't reach a request that has the same received time.
- Stops are handled in receipt order, with the ledger's first at the same time. But a payment that an earlier
  run stopped is never left to stop, even for a stop that was received sooner and turns up late.
