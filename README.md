# Withdrawal Requests by Mail

Reads a mailbox of owners' withdrawal requests, and charges each against its contract year's free
allowance in the order they were received. A series of payments is split at each anniversary. For
each request it prints the free amount, the charged amount and the reason. An owner can also ask
for whatever is still free, or stop payments.

## Running it
Build it with `stet build`, which writes tmp/main. This prints [example/report.txt](example/report.txt):

    TZ=UTC tmp/main example/register.csv example/week.mbox --ledger tmp/ledger.json --first-run

The ledger remembers what has been charged. Name the same one every week, and leave out
`--first-run` after the first. Exports may overlap. Keep every run's report, since each change is
announced only once.

An earlier version didn't record a Message-ID that lacks its <>. If your ledger has such requests, export
their messages once more, so that it learns their IDs. Until then, mail that may be a copy of one is refused.
One case isn't caught: a second delivery of such a message is charged if its ID has gained <> on the way,
and it's exported by itself.

A message that an earlier version accepted may be refused when it's exported again, as for a missing colon. What
was accepted still stands, so check the old reports before you ask the owner to send it again.

| A report's entry | Means |
|-|-|
| NEW | The request is charged for the first time. |
| REVISED | An earlier request's charges have changed, because the register did, because payments were stopped, or because mail that was received before it has turned up. |
| ALREADY REPORTED | The request was in an earlier export, and nothing has changed. Don't pay it again. |
| NEW STOP | The stop is accepted. The requests that it changes are listed above it. |
| ALREADY REPORTED STOP | The stop was in an earlier export. |
| REFUSED | The message wasn't accepted, for the reason given. |

It exits with 0 if every message was accepted, 1 if the run finished but some were refused, and 2 if
an input is wrong and nothing was done. 3 means that writing the report or the ledger failed, so run
it again and use the new report. If that shows the same requests as ALREADY REPORTED, and nobody else
has run them, the ledger was saved after all, and the first report stands. 4 means that another run
changed the ledger first. Throw that report away, whatever the next one shows, and run it again.

## The register
It's CSV in UTF-8, with a row for each contract year whose value is known. Other columns are ignored.

    contract,owner_email,issue_date,year,value,free_percent,free_taken_elsewhere
    A-1001,ann@example.com,2024-03-15,3,50000.00,10,

`year` is 1 from the issue date, and goes up at each anniversary. The year's allowance is
`free_percent` (10 is 10%) of `value`, rounded down to a cent. `free_taken_elsewhere` may be blank. It's
what was taken free that year without going through this ledger, such as by phone. That has been paid,
so it comes first, whatever its date, and mail that was received before it may be revised. Put only what
was really free there, and not any part that bore a charge.

At an anniversary, add a row and keep the old one. Until then, the new year is estimated from the latest
earlier row. A row that has been charged from may be corrected, but if it's gone, the run stops with exit
code 2 and names the contract and year. Stopped payments need no row, and a whole contract may leave the
register.

## A request
It's plain-text mail from the owner's registered address, with these lines:

    Contract: A-1001
    Amount: $6,000.00
    Payments: 6
    Every: month
    First payment: 2027-01-15

A single withdrawal needs only the first two. `Amount` is the total of all the payments, and `Every`
is month, quarter, half year or year. Without `First payment`, it's the day of receipt, in the
machine's time zone or the one that TZ names. The last payment has to be within 50 years of receipt.

The From address can be forged, so the desk's mail server has to reject forged mail. It also has to add a
Received field to every message, and the export has to quote body lines that begin with "From ", or a
sender can forge a time or a whole message.

A line with an unknown label, such as `Start date: 2027-04-01`, gets the message refused if it's in one
of the form's paragraphs. A paragraph straight after one of those is part of the form if each of its lines
is one to three words of letters, a colon, a space and a value. So a `Phone: 555 0100` that stands alone
there is refused too.

So is a line that begins with the whole words Payments, Every, First payment, Stop or Effective, with no colon
next, unless the form has that line properly too. That goes for the form's paragraphs and the one straight after
each, and it includes a sentence there, such as "Payments go to my bank". Other sentences, HTML parts and unknown
labels in any other paragraph are ignored, even if they ask for a series or a later date.

Quoted mail isn't read. Below a line of the form, `From:` starts it only if that paragraph has a `Sent:` or
`Subject:` line, and is otherwise an unknown label. A line that ends in "wrote:" always starts it, even in the
owner's own sentence. Unless a quote that's marked by > comes next, any lines of the form below that are lost.

A reply that repeats a charged request is refused, whichever address it's from, and even if it leaves out
Payments and Every. So an owner who wants the same again sends a new message. A reply that gives another amount,
other payments or another date is a new request. So is a quote in a style that the tool doesn't know, if the
reply's In-Reply-To and References fields don't name the request, or if the reply is received or exported
before the request is.

A cut copy has the same sender, received time and Message-ID (or none) as a fuller message in its export, and
its text is the start of that one's. It's refused as a copy, even if the fuller one is refused, unless that's
flagged as deleted. A cut copy that's already in the ledger stands.

If an export is appended to one that was cut in the middle of a line, two messages run together. So a message is
refused if a separator line is joined to the end of one of its lines, and a header field comes next. Export both
again. That isn't noticed if the line has only > marks before the separator.

A later delivery of a refused message is judged by itself. So it may be accepted, and a stop may then reach a
request that came between the two.

Mail that the export flags as deleted is refused. That doesn't cancel a request which has been charged.

## Asking for whatever is still free
An owner may write `free`, in any case, in place of the amount:

    Contract: B-2002
    Amount: free

It's a single withdrawal, which may have a `First payment` line. It's for all that's left of the allowance of
the year that the payment falls in, after what was taken elsewhere and what the requests before it hold.
Stopped payments hold nothing, even if a later message in the same export stops them.

    NEW: contract B-2002, received 2027-02-01 10:00:00 from bob@example.com
      $1,500.00 requested: $1,500.00 free, $0.00 charged
      Year 6, 1 payment on 2027-02-01: $1,500.00 free, $0.00 charged
        It fits in the $1,500.00 that was left of the year's $2,000.00 allowance. $500.00 had been taken elsewhere.

From then on it's an ordinary request for that figure. Its charges may be revised, but its amount stays. A stop
names it by that figure or by `all`, and `Stop: free` is refused.

It's refused if it has more than one payment, if the register has no row for its year yet, or if nothing is
left. Rarely, an export's stops and the figure depend on each other (NOTES.md). The report then says to export it
again.

Don't run an earlier version on a ledger that has such a request. It would forget that the request was for the
free amount, and so its message could be charged again.

## A stop
It's mail from the owner's registered address too:

    Contract: A-1001
    Stop: $6,000.00
    Effective: 2027-05-01

`Stop` is a request's whole Amount, or `all`. It applies to each such request on the contract that was
received before it, even one that turns up in a later export. Payments that are due on or after the
`Effective` day are stopped, and what they held goes to the other requests. Without that line it's the day
of receipt, and a request that no earlier run has reported is stopped whole, since it hasn't been paid.
A further stop may stop more, but nothing brings a payment back.

If that stop follows the example's week, its series is reported again:

    REVISED: contract A-1001, received 2027-01-06 11:30:00 from ann@example.com
      $6,000.00 requested: $2,500.00 free, $1,500.00 charged, $2,000.00 stopped
      …
      Stopped: 2 payments from 2027-05-15 to 2027-06-15
      Last reported for year 3: $500.00 free, $1,500.00 charged
      Last reported for year 4: $4,000.00 free, $0.00 charged

    NEW STOP: contract A-1001, received 2027-02-01 10:00:00 from ann@example.com
      It stops earlier requests for $6,000.00, effective 2027-05-01.

Its limits:
- Two requests for one amount are both stopped.
- A sentence, such as "Please stop my payments", stops nothing. Above Contract and Amount lines, in a message
  that isn't a reply to that request, it's even paid as a new one.
- The tool doesn't know what the desk has paid. A payment that the desk made after the stop arrived has to
  be reversed.
- A stop with no payment left to stop is refused, and isn't remembered. If its request turns up later,
  export the two together.
- If an export ends just before a stop's Effective line, it counts as a stop without one, unless the export also
  has more of that message.

## What's proved
The proofs start from the register and the messages as they were read, and end at the entries that the
report is made from. They cover every run that finishes. Reading is only tested, so a message or a line
that the tool overlooks isn't covered, and [REVIEWS.md](REVIEWS.md) has cases of both. "From the owner" means
that the From address is the registered one.

**Charging,** over all the weeks in the ledger, for each contract that's in the register. These rules hold
for the latest figures, so the desk has to act on each REVISED entry.
- No year gives more free than its own allowance, less what was taken elsewhere.
- That allowance is the percentage of the value, rounded down, from the year's own row or else the latest
  earlier one. What other years used makes no difference to it, so nothing carries over.
- Requests are charged in order of their received time. The earliest get all that they ask for, up to
  the allowance, whatever comes after them.
- A request's free, charged and stopped totals add up to exactly its amount, and each year's free and
  charged parts to that year's payments.
- A series' payments fall due a whole interval apart, on the first payment's day of the month or a
  shorter month's last. They differ by a cent at most, with the larger ones first.
- Each payment that stands counts against the contract year that its date falls in, and a stopped one
  against none.

**Messages:**
- Each message that's found in the mailbox is either refused or has an entry in the report, and never both.
  The entry has the message's sender and received time, and all that was read from its form.
- A new request is accepted only if it's from the owner of a contract that has been issued, isn't backdated,
  has a value for its first year, and pays at least a cent each time. It also has to end within 50 years of
  its day of receipt, and by the year 9999.
- A request that passes those checks and gives a figure is charged, with four exceptions: a copy of a charged
  request, a reply that repeats one, a cut copy, and mail that may repeat a request whose ID an earlier version
  didn't record.
- A reply is never paid if it names and repeats a request that an earlier run charged, or that was received before
  it. That holds whatever address it's from, and even if it leaves out Payments and Every.
- A message that was found to be a cut copy is never a new request or stop. Finding those is only tested.
- A request can't start before its day of receipt, or draw on a year that had ended by then.
- Charging stops the run only if the register can no longer value a request that's already in the ledger, or
  has lost a row that one was charged from. Stopped payments don't count for either.

**The free amount:**
- A new request for it is a single payment, in a year that has its own row. Its amount is exactly what the
  requests before it left of that year's allowance, once the run's stops are carried out.
- When it's first reported, none of it bears a charge. Unless it's stopped, it leaves nothing of that allowance.
- Its amount never changes once it has been reported, and nor does any other request's.
- Apart from the checks and exceptions above, it's refused only if the year's allowance is all used by the end of the
  run, or with the words "Export it again". Those should come only when its figure and the export's stops depend on
  each other, but that's only tested.

**Stops:**
- The payments that are stopped are exactly those that were already, and those that an accepted stop
  reaches by the rules above. The others keep their dates and cents.
- A stop never undoes a reported payment that fell due before its day of receipt, and never touches a
  request that was received after it. A payment that's stopped in the ledger stays stopped.
- A new stop is accepted only if it's from the owner of a contract that has been issued, and isn't backdated.
- Such a stop is refused only if it's a copy, if it's a reply that repeats a stop, or if there's no payment left
  for it to stop by the end of the run.
- A stop is NEW only if the ledger didn't have it, and none is added without an entry in the report.

**From week to week:**
- No request or stop is lost from the ledger. The entries of a contract that has left the register don't change.
- No request or stop is accepted twice. Two messages count as one if they have the same Message-ID, sender,
  contract, amount, number of payments and interval. Without an ID, the received time stands in for it.
- Two copies that differ only in their payments are never both charged, if they have the same received time
  and the ledger has no such pair already. A cut copy with another received time can be charged as well.
- Once a request has been charged from a year's own row, it never falls back to an estimate for that year.
- While an old ledger's request has no ID, mail that asks for the same is never NEW if it's a reply or its ID
  lacks the <>. The request takes an ID only from a message that matches it exactly, received time included,
  and nothing else in the ledger changes when it does.
- A request is NEW only if the ledger didn't have it, and REVISED only if its charges have changed.
  Nothing is added to the ledger, and no charge changes, without an entry for the report.
- A run starts from the saved ledger, and saves its own outcome only after its report has been written.
  What's saved reads back exactly, and passes the check that's made on reading it.

## What's only tested
- Splitting the mailbox into messages, reading each one's flags, ID, sender, received time and form,
  and reading the register. The day of receipt comes from the time zone library, which the proofs take
  as given.
- The order of requests that were received at the same time. Charging is proved to keep ties as it's
  given them, with earlier weeks' first, but not that it's given them in file order.
- Which of two copies of a message counts, and which reason a refusal gives.
- Which of several stops for the same payments is accepted, and that one with nothing to stop is refused.
- That the free amount is refused as used up only if the requests before it used it, and not later ones, and that
  working out its figure comes to an end. A plain model checks the figures and refusals over several weeks of
  generated mail.
- That an old ledger's request gets its ID, and is ALREADY REPORTED, when it's exported again, and that
  its ID counts as unknown until then.
- That a message which an export cut short isn't charged for part of its amount, and that a reply which
  repeats a stop is refused.
- That every cut copy is found and no other message is taken for one, that one in the ledger stands, and that
  messages which have run together are refused. Generated messages are cut at every byte.
- The report's text: that it prints each entry with the right amounts, dates and reason. Several weeks of
  generated requests and stops are run, and the printed amounts are compared with a plain model's.
- The exit codes, and that a missing ledger is started only with `--first-run`.
- That damaged input doesn't crash the tool.
- That a crash or two runs at once can't damage the ledger or give out an allowance twice.
- Size: 100,000 requests on 50,000 contracts take about 2 seconds and 450 MB, and so do 50,000 stops of
  them. Each stop looks at all of its contract's requests, so 10,000 of each on one contract take 5 seconds.
  50,000 requests for the free amount on top of those take about 2 seconds and 470 MB, and so do
  100,000 replies. All of an export's plain text is kept in memory while it's read.

## What's checked at run time
A ledger isn't read if it has a negative amount, a schedule that doesn't fit the calendar, a request
twice or an entry that doesn't add up. Other edits, such as deleting an entry, aren't noticed. Just
before the ledger is saved, the run checks that nothing else has changed it. The limits in package.stet
keep the tool from changing any other file.
