# Reviews

## 2027-01-07, of commit 513fb58

### What was tried
All of it was run through the built program.
- 4,000 generated histories of four overlapping exports, with series, stops, `free` and corrected registers,
  against a model written for this review. Totals and accepted stops agreed, and no rerun added or revised anything.
- Odd forms, quotes, senders, Received fields, encodings, attachments, time zones and registers. The largest
  amount, 3,000 damaged mailboxes, 100,000 requests and a 100 MB message. Nothing crashed or took over 2 seconds.
- Ledgers that were cut short, linked, written by two earlier versions, or used by three runs at once. Pipes as
  input, and a full or closed output. A free amount that depends on the export's stops.

Below, TZ is UTC, mail is from the owner, and the register's row is `A-1,ann@example.com,2024-03-15,3,50000.00,10,`.
Requests are received on 2027-01-04 at 09:00, and stops on 2027-02-01 at 10:00. "The series" is $6,000.00 in 6
monthly payments from 2027-01-15, which an earlier run has reported.

### Bugs, worst first
**1. `From:` and `To:` lines in a form hide the rest of it, and the request is paid on the wrong days.**

    Contract: A-1
    Amount: $6,000.00
    Payments: 6
    Every: month
    From: 2027-04-01
    To: 2027-09-01

- Right: refused with "The form has no line called From.", as it is without the `To:` line. README.md says that an
  unknown label in one of the form's paragraphs gets the message refused, and nothing here is quoted.
- Seen: NEW, exit code 0, with payments from 2027-01-04. Three are in year 3, though the owner asked for none there.
- With `From: my annuity` and `To: my checking account` straight after the Amount line, correct Payments, Every and
  First payment lines below them are lost too. The whole $6,000.00 is paid on 2027-01-04, with $1,000.00 charged.
  The same happens with `From: Ann Lee` and `Date: 2027-01-04` there, or with the sentence "Please pay it on the
  schedule that my advisor wrote:" as a paragraph above those three lines.
- `Stop: all` with `From: 2027-05-01` and `To: 2027-06-30` stops five payments of the series, from 2027-02-15, for good.

**2. A line without its colon is passed over if its value starts with a letter.**

    Contract: A-1
    Stop: all
    Effective May 1, 2027

- Right: refused with "The Effective line has no colon.", as `Effective 2027-05-01` is. NOTES.md says that a form is
  refused if its Payments or First payment line lacks the colon, and that the same goes for Effective.
- Seen: NEW STOP, effective 2027-02-01, exit code 0. Five payments of the series are stopped for good, and not two.
- A request for $6,000.00 with `First payment April 1, 2027` is paid on 2027-01-04, from year 3 and not year 4, though
  `First payment 1 April 2027` is refused. With `Payments six` and `Every month` it's paid all at once.

**3. A stop's cut copy is carried out if the whole copy's form is refused.**
- Input: one export has `Contract: A-1`, `Stop: all`, `Effective: 5/1/2027`. It ends with the same message, with the
  same ID and received time, cut just before the Effective line.
- Right: both are refused. NOTES.md: "the cut copy is refused even if the fuller one is, since it would stop more than
  the owner asked". That does happen if the whole one is refused as backdated.
- Seen: the whole one is refused for its date. The cut one is a NEW STOP, and stops five payments of the series for good.
  It's the same if the whole one has a good date, and is refused for a `Phone: 555` line below that.

**4. A message vanishes if its export is appended to one that was cut in the middle of a line.**
- Input: `cat a.mbox b.mbox`. The first is a request for $700.00, cut after "Thank" in a closing paragraph of
  "Thank you, Ann". The second is a whole request for $900.00, or a stop, received on 2027-01-05.
- Right: the report shows that something is wrong. NOTES.md says that no message is dropped in silence, and a.mbox by
  itself is refused as damaged.
- Seen: the $700.00 is NEW, with "1 new, 0 revised, 0 already reported, 0 refused" and exit code 0. Nothing mentions
  the second message.

**5. An unknown label in the form's own paragraph is ignored if its value has no ASCII letter or digit.**
- Input: `Contract: A-1`, `Amount: $6,000.00` and `开始日期: 四月一日` (start date: 1 April), with no blank line.
- Right: refused, as it is with a blank line before the third line. NOTES.md says that letters may be of any alphabet.
- Seen: NEW, paid on 2027-01-04, exit code 0. So is `Дата: апрель`, and `Start date:` with `2027-04-01` on the next line.

### For the owner to decide
Each of these was seen and could hurt someone, but the rules allow it or leave it open.

Paid twice:
- A request that's refused, say from a new address, and is then sent again once the register is mended. If the next
  export overlaps, both are NEW, since refusals aren't remembered.
- A series is delivered at 09:00 and again at 09:05, and the export ends after the second one's Amount line. Both are
  NEW, for $12,000.00 in all, though they have one Message-ID.
- A reply or forward whose quote isn't recognized, if it doesn't name the request or is exported first. Such quotes
  include English ones: "Quoting Ann:", "Ann writes:", "---- On … wrote ----", `*From:*` with `*Sent:*`, and a
  double-spaced From and Sent. A reply in the same second as its request, and ahead of it in the file, is charged too.
- An old ledger's request whose second delivery has gained <> around its ID (README.md).
- A ledger with two hard links splits in two at the next save, and each gives out the allowance. Symbolic links are fine.
  An entry that's deleted from the ledger by hand is charged again (README.md).

Paid or stopped otherwise than the owner asked:
- A request's cut copy is charged if the whole one in the same export is refused. `Amount: free` with `Payments: 6` is
  refused, and its cut copy takes $5,000.00 at once. NOTES.md says only that the fuller one is charged.
- A series that's cut after its Amount line is paid at once, with exit code 0, and the whole one is refused next week.
- In a paragraph of its own, `1st payment: 2027-04-01` or `*First payment:* 2027-04-01` is ignored, and so are
  `- Payments: 6` and `- Every: month`. The whole amount is paid on the day of receipt.
- An owner asks for $5,000.00, then for `free`, then stops the $5,000.00, all in one export. The free amount comes to
  $5,000.00 too, so both are stopped.
- A stop that's exported before its request is refused and forgotten, and the request is paid (README.md).
- A request for `free` that turns up late takes the whole allowance, so a $3,000.00 request that was reported as free
  is REVISED to bear a charge on all of it.
- Mail with `X-Gmail-Labels: Trash` is charged. Only X-Status and X-Mozilla-Status count as deleting it.

Input that's trusted:
- A register that's cut in its last cell is read without a warning. If 4500.00 taken elsewhere is cut to 45, then
  $4,955.00 is given free in place of $500.00.
- `From: Eve <eve@evil.com> Ann <ann@example.com>`, with no comma, counts as from Ann alone. That's safe only if the desk's
  server rejects such a field, or checks its last address.
