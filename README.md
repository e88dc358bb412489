# Withdrawal Requests by Mail

Reads a mailbox of owners' withdrawal requests, and charges each against its contract year's free
allowance in the order they were received. A series of payments is split at each anniversary. For
each request it prints the free amount, the charged amount and the reason.

## Running it
Build it with `stet build`, which writes tmp/main. This prints [example/report.txt](example/report.txt):

    TZ=UTC tmp/main example/register.csv example/week.mbox --ledger tmp/ledger.json --first-run

The ledger remembers what has been charged. Name the same one every week, and leave out
`--first-run` after the first. Exports may overlap. Keep every run's report, since each change is
announced only once.

| A report's entry | Means |
|-|-|
| NEW | The request is charged for the first time. |
| REVISED | An earlier request's charges have changed, because the register did, or because mail that was received before it has turned up. |
| ALREADY REPORTED | The request was in an earlier export, and nothing has changed. Don't pay it again. |
| REFUSED | The message wasn't charged, for the reason given. |

It exits with 0 if every message was accepted, 1 if the run finished but some were refused, and 2 if
an input is wrong and nothing was done. 3 means that writing the report or the ledger failed, so run
it again and use the new report. If that shows the same requests as ALREADY REPORTED, the ledger was
saved after all, and the first report stands.

## The register
It's CSV in UTF-8, with a row for each contract year whose value is known. Other columns are ignored.

    contract,owner_email,issue_date,year,value,free_percent,free_taken_elsewhere
    A-1001,ann@example.com,2024-03-15,3,50000.00,10,

`year` is 1 from the issue date, and goes up at each anniversary. The year's allowance is
`free_percent` (10 is 10%) of `value`, rounded down to a cent. `free_taken_elsewhere` may be blank. It's
what was taken free that year without going through this ledger, such as by phone. At an anniversary,
add a row and keep the old one. Until then, the new year is estimated from the latest earlier row.

## A request
It's plain-text mail from the owner's registered address, with these lines:

    Contract: A-1001
    Amount: $6,000.00
    Payments: 6
    Every: month
    First payment: 2027-01-15

A single withdrawal needs only the first two. `Amount` is the total of all the payments, and `Every`
is month, quarter, half year or year. Without `First payment`, it's the day of receipt, in the
machine's time zone or the one that TZ names. The From address can be forged, so the desk's mail
server has to reject forged mail.

## What's proved
For the requests that are charged together, given the register as it was read:
- Each is charged once, in order of its received time.
- Its free and charged parts add up to exactly its amount.
- Each payment counts against the contract year that its date falls in.
- No year gives more free than its own allowance, less what was taken elsewhere. So nothing carries over.
- The earliest requests get all that they ask for, up to the allowance, whatever comes after them.
- For a year that has its own row, the allowance is the percentage of the value, rounded down.

It's also proved that the ledger is saved only after the report has been written.

## What's only tested
- Reading the mail, the form and the register, and deciding which messages to refuse.
- The payments' dates and even sizes, estimated allowances, and the order of ties.
- Carrying requests from week to week, recognizing repeats, and announcing revisions. Several weeks of
  generated mail are compared with a plain model.
- The report's words and totals.
- That a crash or two runs at once can't damage the ledger or give out an allowance twice.
- Size: 100,000 requests on 50,000 contracts take about 2 seconds and 400 MB.
