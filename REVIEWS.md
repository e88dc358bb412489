# Reviews

## 2027-01-07, of commit 513fb58

### What was tried
All of it was run through the built program.
- 4,000 generated histories of four overlapping exports, with series, stops, `free` and corrected registers,
  against a model written for this review. Totals and accepted stops agreed, and no rerun added or revised anything.
- Odd forms, quotes, senders, Received fields, encodings, attachments, time zones and registers. The largest
  amount, 3,000 damaged mailboxes, 100,000 requests and a 100 MB message. Nothing crashed or took over 2 seconds.
- Ledgers that were cut short, linked, written by two earlier versions, or used by three runs at once. Pipes as
  input, and a full or closed output. A free amount that depends on the export's stops.

Below, TZ is UTC, mail is from the owner, and the register's row is `A-1,ann@example.com,2024-03-15,3,50000.00,10,`.
Requests are received on 2027-01-04 at 09:00, and stops on 2027-02-01 at 10:00. "The series" is $6,000.00 in 6
monthly payments from 2027-01-15, which an earlier run has reported.

### Bugs, worst first
**1. `From:` and `To:` lines in a form hide the rest of it, and the request is paid on the wrong days.**

    Contract: A-1
    Amount: $6,000.00
    Payments: 6
    Every: month
    From: 2027-04-01
    To: 2027-09-01

- Right: refused with "The form has no line called From.", as it is without the `To:` line. README.md says that an
  unknown label in one of the form's paragraphs gets the message refused, and nothing here is quoted.
- Seen: NEW, exit code 0, with payments from 2027-01-04. Three are in year 3, though the owner asked for none there.
- With `From: my annuity` and `To: my checking account` straight after the Amount line, correct Payments, Every and
  First payment lines below them are lost too. The whole $6,000.00 is paid on 2027-01-04, with $1,000.00 charged.
  The same happens with `From: Ann Lee` and `Date: 2027-01-04` there, or with the sentence "Please pay it on the
  schedule that my advisor wrote:" as a paragraph above those three lines.
- `Stop: all` with `From: 2027-05-01` and `To: 2027-06-30` stops five payments of the series, from 2027-02-15, for good.

**2. A line without its colon is passed over if its value starts with a letter.**

    Contract: A-1
    Stop: all
    Effective May 1, 2027

- Right: refused with "The Effective line has no colon.", as `Effective 2027-05-01` is. NOTES.md says that a form is
  refused if its Payments or First payment line lacks the colon, and that the same goes for Effective.
- Seen: NEW STOP, effective 2027-02-01, exit code 0. Five payments of the series are stopped for good, and not two.
- A request for $6,000.00 with `First payment April 1, 2027` is paid on 2027-01-04, from year 3 and not year 4, though
  `First payment 1 April 2027` is refused. With `Payments six` and `Every month` it's paid all at once.

**3. A stop's cut copy is carried out if the whole copy's form is refused.**
- Input: one export has `Contract: A-1`, `Stop: all`, `Effective: 5/1/2027`. It ends with the same message, with the
  same ID and received time, cut just before the Effective line.
- Right: both are refused. NOTES.md: "the cut copy is refused even if the fuller one is, since it would stop more than
  the owner asked". That does happen if the whole one is refused as backdated.
- Seen: the whole one is refused for its date. The cut one is a NEW STOP, and stops five payments of the series for good.
  It's the same if the whole one has a good date, and is refused for a `Phone: 555` line below that.

**4. A message vanishes if its export is appended to one that was cut in the middle of a line.**
- Input: `cat a.mbox b.mbox`. The first is a request for $700.00, cut after "Thank" in a closing paragraph of
  "Thank you, Ann". The second is a whole request for $900.00, or a stop, received on 2027-01-05.
- Right: the report shows that something is wrong. NOTES.md says that no message is dropped in silence, and a.mbox by
  itself is refused as damaged.
- Seen: the $700.00 is NEW, with "1 new, 0 revised, 0 already reported, 0 refused" and exit code 0. Nothing mentions
  the second message.

**5. An unknown label in the form's own paragraph is ignored if its value has no ASCII letter or digit.**
- Input: `Contract: A-1`, `Amount: $6,000.00` and `开始日期: 四月一日` (start date: 1 April), with no blank line.
- Right: refused, as it is with a blank line before the third line. NOTES.md says that letters may be of any alphabet.
- Seen: NEW, paid on 2027-01-04, exit code 0. So is `Дата: апрель`, and `Start date:` with `2027-04-01` on the next line.

### For the owner to decide
Each of these was seen and could hurt someone, but the rules allow it or leave it open.

Paid twice:
- A request that's refused, say from a new address, and is then sent again once the register is mended. If the next
  export overlaps, both are NEW, since refusals aren't remembered.
- A series is delivered at 09:00 and again at 09:05, and the export ends after the second one's Amount line. Both are
  NEW, for $12,000.00 in all, though they have one Message-ID.
- A reply or forward whose quote isn't recognized, if it doesn't name the request or is exported first. Such quotes
  include English ones: "Quoting Ann:", "Ann writes:", "---- On … wrote ----", `*From:*` with `*Sent:*`, and a
  double-spaced From and Sent. A reply in the same second as its request, and ahead of it in the file, is charged too.
- An old ledger's request whose second delivery has gained <> around its ID (README.md).
- A ledger with two hard links splits in two at the next save, and each gives out the allowance. Symbolic links are fine.
  An entry that's deleted from the ledger by hand is charged again (README.md).

Paid or stopped otherwise than the owner asked:
- A request's cut copy is charged if the whole one in the same export is refused. `Amount: free` with `Payments: 6` is
  refused, and its cut copy takes $5,000.00 at once. NOTES.md says only that the fuller one is charged.
- A series that's cut after its Amount line is paid at once, with exit code 0, and the whole one is refused next week.
- In a paragraph of its own, `1st payment: 2027-04-01` or `*First payment:* 2027-04-01` is ignored, and so are
  `- Payments: 6` and `- Every: month`. The whole amount is paid on the day of receipt.
- An owner asks for $5,000.00, then for `free`, then stops the $5,000.00, all in one export. The free amount comes to
  $5,000.00 too, so both are stopped.
- A stop that's exported before its request is refused and forgotten, and the request is paid (README.md).
- A request for `free` that turns up late takes the whole allowance, so a $3,000.00 request that was reported as free
  is REVISED to bear a charge on all of it.
- Mail with `X-Gmail-Labels: Trash` is charged. Only X-Status and X-Mozilla-Status count as deleting it.

Input that's trusted:
- A register that's cut in its last cell is read without a warning. If 4500.00 taken elsewhere is cut to 45, then
  $4,955.00 is given free in place of $500.00.
- `From: Eve <eve@evil.com> Ann <ann@example.com>`, with no comma, counts as from Ann alone. That's safe only if the desk's
  server rejects such a field, or checks its last address.

## 2027-01-07, a second look, of commit de7834c

### What was tried
All of it was run through the built program. The code is as it was for the review above, so those findings still
stand, and aren't repeated here.
- 20,000 generated histories of three overlapping exports, with second deliveries, cut copies, replies, missing and
  bare IDs, ties, stops and `free`, around an anniversary in four time zones. Without ties, file order never mattered.
  A rerun changed nothing, except once after "Export it again", and it didn't say that a second time.
- Replies after a change of address, copies of refused messages, attachments, uuencoded and flowed text, labels in
  other scripts, invisible characters, separator lines, and received times from the year 0 to 99999.
- Huge and malformed header fields from a stranger, odd numbers and columns in the register, odd command lines, a
  dangling link as the ledger, and the ledger's owner and permissions after a save. Nothing crashed.

The register, the times and "the series" are as above. I found nothing wrong in the charging.

### Bugs, worst first
**1. A reply that repeats a charged request is paid again if the owner's address has changed.**
- Input: $3,000.00 is charged from ann@example.com, with the ID `<a@x>`. The register's address is then changed to
  ann@new.example. On 2027-01-11 she writes from there, with `In-Reply-To: <a@x>` and `References: <a@x>`:

      Has this been paid?

      Am 04.01.2027 schrieb Ann:

      Contract: A-1
      Amount: $3,000.00

- Right: refused, as it is if her address stays the same. NOTES.md: "However it's marked, a reply or a forward is
  refused if its form repeats a charged request that its In-Reply-To or References field names."
- Seen: NEW, $2,000.00 free and $1,000.00 charged, exit code 0. A reply with the figure of a free amount is paid too.
  A reply that quotes an accepted `Stop: all` is a NEW STOP, and cancels a request that she made after the real one.

**2. A stop's second delivery cancels a request that was sent after the stop, if its first delivery is refused.**
- Input: a new ledger, and one export. `Stop: all` is received at 09:00, a request for $3,000.00 at 09:03, and the same
  stop, with the same Message-ID, at 09:05.
- Right: the request is paid and both copies are refused. NOTES.md says that a second copy in one export is refused,
  and that a stop never touches a request that was received after it. That's what happens if the first copy has
  something to stop.
- Seen: the first copy is refused with "There's no payment left for it to stop." The second is a NEW STOP, and the
  $3,000.00 is stopped for good.
- Likewise, with year 3 used up and a row for year 4, `Amount: free` is refused at 23:58 on 2027-03-14. Its second
  delivery at 00:03 is NEW, and takes all $5,000.00 of year 4.
- NOTES.md's second open question and the test "a message that was refused the free amount has no copies" suggest
  that this was meant. If so, the owner should confirm it, since the rule for copies says otherwise.

**3. A correct line is ignored if it starts its own paragraph with an invisible character.**
- Input: `Contract: A-1`, `Amount: $6,000.00` and `First payment: 2027-04-01`, double-spaced, with a zero-width space
  (U+200B) before `First`. Pasting can leave one, and on screen the form looks just right.
- Right: paid on 2027-04-01, or else refused, as it is without the blank lines.
- Seen: NEW, paid on 2027-01-04 from year 3, exit code 0. It's the same with U+FEFF or U+200E. With U+200B before a
  double-spaced `Effective: 2027-05-01`, five payments of the series are stopped for good, and not two.
- `First payment` is also ignored there with two spaces or a no-break space between its words, if "Thanks, Ann" is on
  the next line. NOTES.md says that extra spaces don't matter.

**4. A small message from a stranger takes gigabytes of memory.**
- Input: a 607 KB message from eve@example.com. Its header has 5,600 lines of `X-A<number>: ` and 60 letters. Its body
  is these five lines, 8,000 times over:

      hi
      begin 644 a
      #86)C
      `
      end

- Right: it's refused at little cost. Without the extra header lines the run takes 15 MB, and README.md gives 440 MB
  for 100,000 requests.
- Seen: it's refused, but the run takes 6.6 GB. That grows with the header's size times the number of repeats: 700
  lines with 8,000, 16,000 and 32,000 repeats take 0.8, 1.7 and 3.3 GB. At that rate a 2 MB message needs over 40 GB,
  and nobody's requests could be run until the clerk found it. I didn't run that size.

**5. An unknown label in the next paragraph is ignored if it's in Hindi, Thai or Tamil.**
- Input: `Contract: A-1`, `Amount: $6,000.00`, a blank line, and `तारीख: 2027-04-01`.
- Right: refused, as `Дата: 2027-04-01` is. NOTES.md says that the letters may be of any alphabet.
- Seen: NEW, paid on 2027-01-04, exit code 0. So are `วันที่`, `தேதி`, and `Début` if its accent is a separate character.

**6. If the desk's own date can't be read, a sender can backdate a request into a year that has ended.**
- Input: the separator line says 2027-03-20 03:30. The desk's server names its zone, and adds the sender's address:

      Received: from a by desk; Sat, 20 Mar 2027 09:00:00 IST (envelope-from ";10 Mar 2027 09:00 +0000;"@example.com)

- Right: received on 2027-03-20, in year 4, as it is without the comment or with `+0530`. NOTES.md says that the latest
  date counts, or the separator's if the field is unreadable.
- Seen: NEW, received on 2027-03-10, and $3,000.00 is free from year 3's lapsed allowance. Few servers write such a zone.

**7. A separator line that names its zone isn't read.**
- Input: a request with no Received field, under `From ann@example.com Mon Jan  4 23:30:00 EST 2027`.
- Right: received on 2027-01-05 at 04:30, as it is with `-0500`. NOTES.md: "in UTC unless it names a zone".
- Seen: refused with "Nothing shows when the desk received it." So it is with UTC, GMT or CET.

### For the owner to decide
Each of these was seen and could hurt someone, but the rules allow it or leave it open.

Paid twice:
- An owner who tries to stop the series in their own words is paid another $6,000.00 at once, and the series goes on.
  That happens with "Please stop this request:" above its Contract and Amount lines, even in a reply to it, and with
  `Stop all`, without the colon, below them. README.md says only that a sentence stops nothing.
- An export is cut in the middle of `Amount: 1500`, and then gains a last line ending, as many editors add. $15.00 is
  NEW. Next week the whole message, with the same ID and time, is NEW for $1,500.00.

Paid or stopped otherwise than the owner asked:
- A received time in the future isn't questioned. If a wrong clock dates a `Stop: all` in 2037 and it finds one request
  to stop, every new request on that contract until then is stopped whole. Later reports exit with 0 and don't name the
  stop. A sender can get such a time too, by a date between semicolons anywhere in a Received field that ends in "(UTC)".
- A picture in the middle of a form can leave its later lines in a text part with a file name, such as ATT00001.txt.
  Those are ignored, so a series is paid at once. README.md doesn't mention attachments.
- A label with a full-width colon, as in `开始日期：2027-04-01`, is ignored even in the form's own paragraph.
- In format=flowed mail with delsp=yes, an amount that's wrapped as `15 ` and `00` is read as $15.00, and not $1,500.00.

Input that's trusted:
- A message vanishes, with exit code 0, if its separator line has a two-digit year, a Unix time, or a byte order mark
  before it. That's like bug 4 of the first review, but nothing has been cut.
- A register value of `50.000` is read as $50.00, though an owner's `1.500` is refused as easy to misread.
- A ditto mark (`"`) that's typed by hand in a notes column, on two rows, hides the second row. Its year is then
  estimated, here at $5,000.00 in place of $1,000.00.
