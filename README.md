# Withdrawal Requests by Mail

An annuity contract lets its owner take a percentage of its value each contract year without a surrender
charge. That's the year's free allowance, and what's unused at the anniversary is gone. Owners ask for
withdrawals by mail, and this tool tells the desk's clerk how much of each one is free.

It reads the desk's exported mailbox and the contract register, and charges the requests against the allowance
in the order they were received. A series of payments is split at each anniversary. An owner can also ask for
whatever is still free, or stop payments. The tool keeps a ledger, so that it knows what earlier weeks have used.

## Running a week
1. Bring [the register](#the-register) up to date.
2. Export the desk's mailbox as an mbox file. It may overlap with earlier exports.
3. Run the tool on both, and name the same ledger every week. Add `--first-run` only the first time, to start
   the ledger.
4. Check the exit code, and act on the report. Keep every report, since each change is announced only once.

To try it, build the tool with `stet build`, which writes tmp/main. Then run this from the project's folder:

    TZ=UTC tmp/main example/register.csv example/week.mbox --ledger tmp/ledger.json --first-run

It prints this report, and exits with 1, because one message was refused:

    NEW: contract A-1001, received 2027-01-04 09:15:00 from ann@example.com
      $4,500.00 requested: $4,500.00 free, $0.00 charged
      Year 3, 1 payment on 2027-01-04: $4,500.00 free, $0.00 charged
        It fits in the $5,000.00 that was left of the year's $5,000.00 allowance.

    NEW: contract A-1001, received 2027-01-06 11:30:00 from ann@example.com
      $6,000.00 requested: $4,500.00 free, $1,500.00 charged
      Split by contract year. Unused allowance doesn't carry past an anniversary.
      Year 3, 2 payments from 2027-01-15 to 2027-02-15: $500.00 free, $1,500.00 charged
        Only $500.00 was left of the year's $5,000.00 allowance.
      Year 4, 4 payments from 2027-03-15 to 2027-06-15: $4,000.00 free, $0.00 charged
        It fits in the $5,000.00 that was left of the year's $5,000.00 allowance. That's an estimate from year 3.

    REFUSED: message 3 from Eve Ray <eve@example.com>, "For my father"
      The sender isn't the registered owner of contract B-2002.

    2 new, 0 revised, 0 already reported, 1 refused

If you run it again without `--first-run`, both requests are ALREADY REPORTED. To start over, delete
tmp/ledger.json. Days and times are in the machine's time zone, or the one that TZ names.

### The report
For each request, the report gives the free amount, the charged amount and the reason. The charged amount is
the part that bears a surrender charge. The tool doesn't work out the fee.

| An entry that says | Means |
|-|-|
| NEW | The request is charged for the first time. |
| REVISED | An earlier request's charges have changed, because the register did, because payments were stopped, or because mail that was received before it has turned up. |
| ALREADY REPORTED | The request was in an earlier export, and nothing has changed. Don't pay it again. |
| NEW STOP | The stop is accepted. The requests that it changes are listed above it. |
| ALREADY REPORTED STOP | The stop was in an earlier export. |
| REFUSED | The message wasn't accepted, for the reason given. Messages are numbered from 1, in file order. |

### Exit codes
| Code | Means |
|-|-|
| 0 | Every message was accepted. |
| 1 | The run finished, but some messages were refused. |
| 2 | An input is wrong, and nothing was done. |
| 3 | Writing the report or the ledger failed. Run it again, and use the new report. If that shows the same requests as ALREADY REPORTED, and nobody else has run them, the ledger was saved after all, and the first report stands. |
| 4 | Another run changed the ledger first. Throw this report away, whatever the next one shows, and run it again. |

## The register
The register is CSV in UTF-8, with a row for each contract year whose value is known. Other columns are ignored.

    contract,owner_email,issue_date,year,value,free_percent,free_taken_elsewhere
    A-1001,ann@example.com,2024-03-15,3,50000.00,10,

`year` is 1 from the issue date, and goes up at each anniversary. `value` is the contract's value at the start of
that year. The year's allowance is `free_percent` (10 is 10%) of `value`, rounded down to a cent.

`free_taken_elsewhere` may be blank. It's what was taken free that year without going through this ledger, such
as by phone. That has been paid, so it comes first, whatever its date, and mail that was received before it may
be revised. Put only what was really free there, and not any part that bore a charge.

At an anniversary, add a row and keep the old one. Until then, the new year is estimated from the latest earlier
row, and its charges are revised once it has its own. A row that has been charged from may be corrected, but if
it's gone, the run stops with exit code 2 and names the contract and year. Stopped payments need no row. A whole
contract may leave the register, and its entries then stay in the ledger as they are.

## What an owner writes
An owner sends plain-text mail from their registered address, with one of these three forms.

### A request
    Contract: A-1001
    Amount: $6,000.00
    Payments: 6
    Every: month
    First payment: 2027-01-15

A single withdrawal needs only the first two lines. `Amount` is the total of all the payments, and `Every` is
month, quarter, half year or year. Without `First payment`, the first is due on the day of receipt, and it can't
be dated earlier. The last has to be within 50 years of that day.

### A request for whatever is still free
    Contract: B-2002
    Amount: free

The word `free` may be in any case. This is a single withdrawal, which may have a `First payment` line. It's for
all that's left of the allowance of the year that the payment falls in, after what was taken elsewhere and what
the requests before it hold. Stopped payments hold nothing, even if a later message in the same export stops them.

    NEW: contract B-2002, received 2027-02-01 10:00:00 from bob@example.com
      $1,500.00 requested: $1,500.00 free, $0.00 charged
      Year 6, 1 payment on 2027-02-01: $1,500.00 free, $0.00 charged
        It fits in the $1,500.00 that was left of the year's $2,000.00 allowance. $500.00 had been taken elsewhere.

From then on it's an ordinary request for that figure. Its charges may be revised, but its amount stays. A stop
names it by that figure or by `all`, and `Stop: free` is refused.

It's refused if it has more than one payment, if the register has no row for its year yet, or if nothing is
left. Rarely, an export's stops and the figure depend on each other. The report then says to export it again.

### A stop
    Contract: A-1001
    Stop: $6,000.00
    Effective: 2027-05-01

`Stop` is a request's whole Amount, or `all`. It applies to each such request on the contract that was
received before it, even one that turns up in a later export. Payments that are due on or after the
`Effective` day are stopped, and what they held goes to the other requests. That day can't be before the day of
receipt. Without the line it's the day of receipt, and a request that no earlier run has reported is stopped
whole, since it hasn't been paid. A further stop may stop more, but nothing brings a payment back.

If that stop follows the example's week, its series is reported again:

    REVISED: contract A-1001, received 2027-01-06 11:30:00 from ann@example.com
      $6,000.00 requested: $2,500.00 free, $1,500.00 charged, $2,000.00 stopped
      …
      Stopped: 2 payments from 2027-05-15 to 2027-06-15
      Last reported for year 3: $500.00 free, $1,500.00 charged
      Last reported for year 4: $4,000.00 free, $0.00 charged

    NEW STOP: contract A-1001, received 2027-02-01 10:00:00 from ann@example.com
      It stops earlier requests for $6,000.00, effective 2027-05-01.

## Why mail may be refused
The tool refuses a message when it can't be sure what the owner wants, or when paying it might pay twice.
[NOTES.md](NOTES.md) has the finer rules, and the order of the checks.

**It has an unknown label.** A line such as `Start date: 2027-04-01` gets the message refused if it's in one of
the form's paragraphs. The paragraph straight after one of those is part of the form if each of its lines is one to
three words of letters, a colon, a space and a value. So a `Phone: 555 0100` that stands alone there is refused too.

**A line lacks its colon.** A line that begins with the whole words Payments, Every, First payment, Stop or
Effective has to have a colon next, unless the form has that line properly too. That goes for the form's paragraphs
and the one straight after each, and it includes a sentence there, such as "Payments go to my bank".

**Its form is quoted.** Quoted mail isn't read. A line that ends in "wrote:" always starts it. Below a line of the
form, `From:` starts it only if that paragraph has a `Sent:` or `Subject:` line, and is otherwise an unknown label.

**It's a copy, or a reply that repeats a request or a stop.** A reply is refused whichever address it's from, and
even if it leaves out Payments and Every. So an owner who wants the same again sends a new message. A reply that
gives another amount, other payments or another date is a new request.

**It's a cut copy.** A cut copy has the same sender, received time and Message-ID (or none) as a fuller message in
its export, and its text is the start of that one's. It's refused as a copy, even if the fuller one is refused,
unless that's flagged as deleted. A cut copy that's already in the ledger stands.

**Two messages have run together.** That happens if an export is appended to one that was cut in the middle of a
line. It's noticed when a separator line is joined to the end of another line, and a header field comes next.
Export both again.

**The export flags it as deleted.** That doesn't cancel a request which has been charged.

## A ledger from an earlier version
An earlier version didn't record a Message-ID that lacks its <>. If your ledger has such requests, export their
messages once more, so that it learns their IDs. Until then, mail that may be a copy of one is refused.

A message that an earlier version accepted may be refused when it's exported again, as for a missing colon. What
was accepted still stands, so check the old reports before you ask the owner to send it again.

Don't run an earlier version on a ledger that has a request for the free amount. It would forget that the request
was for the free amount, and so its message could be charged again.

## Limits
**A request can be paid twice** in these cases:
- It's refused and the owner sends it again, and then the first message is exported again and accepted.
- An export is cut in the middle of its amount and then gains a line ending, as many editors add. `Amount: 15` is
  paid, and so is the whole `Amount: 1500` in a later export.
- A series is delivered twice, at different times, and the second delivery is cut before its Payments line.
- A reply repeats it, and is received or exported before it, or in the same second and ahead of it in the file.
- A reply quotes it in a style that the tool doesn't know, and its In-Reply-To and References fields don't name it.
- An old ledger has it without its ID, and a second delivery whose ID has gained <> is exported by itself.
- Its entry is deleted from the ledger by hand. Edits that leave the ledger adding up aren't noticed.

**An owner's words can be missed,** so that the money is paid at another time or in another amount:
- A series that's cut after its Amount line, and exported alone, is paid at once. A stop that's cut just before
  its Effective line, and exported alone, counts as a stop without one.
- Sentences, HTML parts, and unknown labels away from the form are ignored, even if they ask for a series or a
  later date.
- A form's line is ignored if it's in an attached text part, or in its own paragraph behind a bullet, a star or an
  invisible character.
- An unknown label may be ignored if it or its value isn't ASCII.
- An amount that flowed mail (format=flowed) wraps onto a second line is cut at the wrap.
- A line that ends in "wrote:" starts a quote even in the owner's own sentence. Unless a quote that's marked by >
  comes next, any lines of the form below it are lost.

**A stop may do more or less than the owner meant:**
- A sentence, such as "Please stop my payments", stops nothing. Above Contract and Amount lines, in a message
  that isn't a reply to that request, it's even paid as a new one.
- Two requests for one amount are both stopped.
- The tool doesn't know what the desk has paid. A payment that the desk made after the stop arrived has to
  be reversed.
- A stop with no payment left to stop is refused, and isn't remembered. If its request turns up later,
  export the two together.
- A later delivery of a refused message is judged by itself. So it may be accepted, and a stop may then reach a
  request that came between the two.

**A message can be hidden, or get the wrong time:**
- A separator line with a two-digit year can hide its message. So can an export that's cut just after a line's >
  marks, if another is appended to it.
- A separator line with a named zone, such as EST, gives no time, so its message needs a Received field.
- A received time in the future is trusted.
- A sender can backdate a message if the desk's server writes a zone that can't be read.

**Some input is trusted:**
- The From address can be forged, so the desk's mail server has to reject forged mail. It also has to add a
  Received field to every message, and the export has to quote body lines that begin with "From ", or a sender
  can forge a time or a whole message.
- A From field with two names and no comma counts as from the last of them.
- Mail with Gmail's Trash label doesn't count as deleted.
- A register that's cut in its last cell is read without a warning. A value of `50.000` is read as $50.00, and
  ditto marks (`"`) on two rows hide the second.
- A ledger with two hard links splits in two at the next save, and each gives out the allowance.

**A stranger can use up the machine's memory.** A small message with a large header and many uuencoded files can
take gigabytes.

## What's proved
The proofs start from the register and the messages as they were read, and end at the entries that the
report is made from. They cover every run that finishes. Reading is only tested, so a message or a line
that the tool overlooks isn't covered, and [Limits](#limits) has cases of both. "From the owner" means that the
From address is the registered one.

**Charging,** over all the weeks in the ledger, for each contract that's in the register. These rules hold
for the latest figures, so the desk has to act on each REVISED entry.
- No year gives more free than its own allowance, less what was taken elsewhere.
- That allowance is the percentage of the value, rounded down, from the year's own row or else the latest
  earlier one. What other years used makes no difference to it, so nothing carries over.
- Requests are charged in order of their received time. The earliest get all that they ask for, up to
  the allowance, whatever comes after them.
- A request's free, charged and stopped totals add up to exactly its amount, and each year's free and
  charged parts to that year's payments.
- A series' payments fall due a whole interval apart, on the first payment's day of the month or a
  shorter month's last. They differ by a cent at most, with the larger ones first.
- Each payment that stands counts against the contract year that its date falls in, and a stopped one
  against none.

**Messages:**
- Each message that's found in the mailbox is either refused or has an entry in the report, and never both.
  The entry has the message's sender and received time, and all that was read from its form.
- A new request is accepted only if it's from the owner of a contract that has been issued, isn't backdated,
  has a value for its first year, and pays at least a cent each time. It also has to end within 50 years of
  its day of receipt, and by the year 9999.
- A request that passes those checks and gives a figure is charged, with four exceptions: a copy of a charged
  request, a reply that repeats one, a cut copy, and mail that may repeat a request whose ID an earlier version
  didn't record.
- A reply is never paid if it names and repeats a request that an earlier run charged, or that was received before
  it. That holds whatever address it's from, and even if it leaves out Payments and Every.
- A message that was found to be a cut copy is never a new request or stop. Finding those is only tested.
- A request can't start before its day of receipt, or draw on a year that had ended by then.
- Charging stops the run only if the register can no longer value a request that's already in the ledger, or
  has lost a row that one was charged from. Stopped payments don't count for either.

**The free amount:**
- A new request for it is a single payment, in a year that has its own row. Its amount is exactly what the
  requests before it left of that year's allowance, once the run's stops are carried out.
- When it's first reported, none of it bears a charge. Unless it's stopped, it leaves nothing of that allowance.
- Its amount never changes once it has been reported, and nor does any other request's.
- Apart from the checks and exceptions above, it's refused only if the year's allowance is all used by the end of the
  run, or with the words "Export it again". Those should come only when its figure and the export's stops depend on
  each other, but that's only tested.

**Stops:**
- The payments that are stopped are exactly those that were already, and those that an accepted stop
  reaches by the rules above. The others keep their dates and cents.
- A stop never undoes a reported payment that fell due before its day of receipt, and never touches a
  request that was received after it. A payment that's stopped in the ledger stays stopped.
- A new stop is accepted only if it's from the owner of a contract that has been issued, and isn't backdated.
- Such a stop is refused only if it's a copy, if it's a reply that repeats a stop, or if there's no payment left
  for it to stop by the end of the run.
- A stop is NEW only if the ledger didn't have it, and none is added without an entry in the report.

**From week to week:**
- No request or stop is lost from the ledger. The entries of a contract that has left the register don't change.
- No request or stop is accepted twice. Two messages count as one if they have the same Message-ID, sender,
  contract, amount, number of payments and interval. Without an ID, the received time stands in for it.
- Two copies that differ only in their payments are never both charged, if they have the same received time
  and the ledger has no such pair already. A cut copy with another received time can be charged as well.
- Once a request has been charged from a year's own row, it never falls back to an estimate for that year.
- While an old ledger's request has no ID, mail that asks for the same is never NEW if it's a reply or its ID
  lacks the <>. The request takes an ID only from a message that matches it exactly, received time included,
  and nothing else in the ledger changes when it does.
- A request is NEW only if the ledger didn't have it, and REVISED only if its charges have changed.
  Nothing is added to the ledger, and no charge changes, without an entry for the report.
- A run starts from the saved ledger, and saves its own outcome only after its report has been written.
  What's saved reads back exactly, and passes the check that's made on reading it.

## What's only tested
The tests cover these jobs, and no proof does:
- Splitting the mailbox into messages, reading each one's flags, ID, sender, received time and form,
  and reading the register. The day of receipt comes from the time zone library, which the proofs take
  as given.
- The order of requests that were received at the same time. Charging is proved to keep ties as it's
  given them, with earlier weeks' first, but not that it's given them in file order.
- Which of two copies of a message counts, and which reason a refusal gives.
- Which of several stops for the same payments is accepted, and that one with nothing to stop is refused.
- That the free amount is refused as used up only if the requests before it used it, and not later ones, and that
  working out its figure comes to an end. A plain model checks the figures and refusals over several weeks of
  generated mail.
- That an old ledger's request gets its ID, and is ALREADY REPORTED, when it's exported again, and that
  its ID counts as unknown until then.
- That a message which an export cut short isn't charged for part of its amount, and that a reply which
  repeats a stop is refused.
- That every cut copy is found and no other message is taken for one, that one in the ledger stands, and that
  messages which have run together are refused. Generated messages are cut at every byte.
- The report's text: that it prints each entry with the right amounts, dates and reason. Several weeks of
  generated requests and stops are run, and the printed amounts are compared with a plain model's.
- The exit codes, and that a missing ledger is started only with `--first-run`.
- That damaged input doesn't crash the tool.
- That a crash or two runs at once can't damage the ledger or give out an allowance twice.
- Size: 100,000 requests on 50,000 contracts take about 2 seconds and 450 MB, and so do 50,000 stops of
  them. Each stop looks at all of its contract's requests, so 10,000 of each on one contract take 5 seconds.
  50,000 requests for the free amount on top of those take about 2 seconds and 470 MB, and so do
  100,000 replies. All of an export's plain text is kept in memory while it's read.

## What's checked at run time
A ledger isn't read if it has a negative amount, a schedule that doesn't fit the calendar, a request
twice or an entry that doesn't add up. Just before the ledger is saved, the run checks that nothing else
has changed it. The limits in package.stet keep the tool from changing any other file.

## Finding your way in the code
A run goes through these modules of src/, in this order:

| Step | Where it is |
|-|-|
| Read the command line and the files | main.stet, register.stet and ledger.stet |
| Split the mailbox, and read each message | mailbox.stet, with splitting.stet, joins.stet, envelope.stet, plain_text.stet and cut_copies.stet |
| Read a message's form | form.stet, with quotes.stet and form_lines.stet |
| Match mail with an old ledger's requests that have no ID | old_entries.stet |
| Accept or refuse each request and stop | week.stet, which calls request_screening.stet and stop_screening.stet. Both ask `Answers.judge` in repeats.stet, which has the rules on copies and replies in order |
| Work out free amounts, and stop payments | free_amount.stet and stopped_payments.stet |
| Charge the requests | ledger.stet, with charging.stet and schedule.stet |
| Write the report | report.stet and refusal.stet |

The claims on `week.process` are the main rules, and their lemmas are in src/proofs/. A module's own tests are
beside it, and week.tests has the plain models. src/tests/ has the tests of the whole tool by subject, with their
helpers in samples.tests, desk.tests and drawn.tests. To check everything, run `stet prove --thorough` and then
`stet test --thorough --scripts`.
