#!/bin/sh
# Runs far more than a desk's year of mail through the built program, twice, and stops half of it.
# Then asks for the free amount of each contract, and many times of one.
# Then runs the longest series that's accepted, and stops the longest that an old ledger can hold.
# Last, runs as many replies, cut copies and joined messages.
set -eu
export TZ=UTC

awk 'BEGIN {
  print "contract,owner_email,issue_date,year,value,free_percent,free_taken_elsewhere"
  for (i = 0; i < 50000; i++) printf "C-%d,owner%d@example.com,2024-03-15,3,10000,10,\n", i, i
}' > register.csv

# Each contract gets two series, and the later one is first in the file.
awk 'BEGIN {
  for (i = 0; i < 100000; i++) {
    printf "From - Mon Jan  4 %s:00:00 2027\nMessage-ID: <%d@example.com>\n", i < 50000 ? 10 : "09", i
    printf "From: owner%d@example.com\n\nContract: C-%d\n", i % 50000, i % 50000
    printf "Amount: %d\nPayments: 12\nEvery: month\n\n", i < 50000 ? 2400 : 1200
  }
}' > week.mbox

"$PROGRAM" register.csv week.mbox --ledger ledger.json --first-run > report
test "$(tail -n 1 report)" = '100000 new, 0 revised, 0 already reported, 0 refused'
test "$(grep -cF '$1,200.00 requested: $1,200.00 free, $0.00 charged' report)" = 50000
test "$(grep -cF '$2,400.00 requested: $700.00 free, $1,700.00 charged' report)" = 50000

"$PROGRAM" register.csv week.mbox --ledger ledger.json > report
test "$(tail -n 1 report)" = '0 new, 0 revised, 100000 already reported, 0 refused'

awk 'BEGIN {
  for (i = 0; i < 50000; i++) {
    printf "From - Mon Feb  1 09:00:00 2027\nMessage-ID: <stop%d@example.com>\n", i
    printf "From: owner%d@example.com\n\nContract: C-%d\nStop: 1200\n\n", i, i
  }
}' > stops.mbox

"$PROGRAM" register.csv stops.mbox --ledger ledger.json > report
test "$(tail -n 1 report)" = '50000 new, 100000 revised, 0 already reported, 0 refused'
test "$(grep -cF '$1,200.00 requested: $100.00 free, $0.00 charged, $1,100.00 stopped' report)" = 50000
test "$(grep -cF '$2,400.00 requested: $1,600.00 free, $800.00 charged' report)" = 50000

awk 'BEGIN {
  for (i = 0; i < 50000; i++) {
    printf "From - Tue Feb  2 09:00:00 2027\nMessage-ID: <free%d@example.com>\n", i
    printf "From: owner%d@example.com\n\nContract: C-%d\nAmount: free\n\n", i, i
  }
}' > free.mbox

"$PROGRAM" register.csv free.mbox --ledger ledger.json > report
test "$(tail -n 1 report)" = '50000 new, 0 revised, 0 already reported, 0 refused'
test "$(grep -cF '$300.00 requested: $300.00 free, $0.00 charged' report)" = 50000

sed 's/owner[0-9]*@/owner0@/; s/C-[0-9]*/C-0/' free.mbox > rivals.mbox
code=0
"$PROGRAM" register.csv rivals.mbox --ledger rivals.json --first-run > report || code=$?
test "$code" = 1
test "$(tail -n 1 report)" = '1 new, 0 revised, 0 already reported, 49999 refused'

cat > longest.mbox <<'END'
From - Mon Jan  4 09:00:00 2027
From: owner0@example.com

Contract: C-0
Amount: 92233720368547758.07
Payments: 601
Every: month
END
"$PROGRAM" register.csv longest.mbox --ledger longest.json --first-run > report
grep -qF '$51,000.00 free, $92,233,720,368,496,758.07 charged' report
grep -qF 'to 2077-01-04' report

# Earlier versions accepted a series up to the end of the calendar.
sed 's/"count":601,/"count":95676,/' longest.json > older.json
sed 's/Payments: 601/Payments: 95676/' longest.mbox > older.mbox
"$PROGRAM" register.csv older.mbox --ledger older.json > report
grep -qF '$7,974,000.00 free, $92,233,720,360,573,758.07 charged' report
grep -qF 'to 9999-12-04' report

printf 'From - Mon Feb  1 09:00:00 2027\nFrom: owner0@example.com\n\nContract: C-0\nStop: all\n' > stop.mbox
"$PROGRAM" register.csv stop.mbox --ledger older.json > report
grep -qF 'Stopped: 95675 payments from 2027-02-04 to 9999-12-04' report

# Every request gets a reply from a new address, which leaves out its payments.
sed 's/@example/@new.example/' register.csv > moved.csv
sed '/^Payments/d; /^Every/d; s/^Message-ID/In-Reply-To/; s/^\(From: .*\)@example/\1@new.example/' \
  week.mbox > replies.mbox
"$PROGRAM" moved.csv replies.mbox --ledger ledger.json > report || test $? = 1
test "$(grep -cF "It's a reply that repeats a request" report)" = 100000

# Every request is refused for its Every line, and has a copy that's cut before its payments.
{ sed 's/month/monthly/' week.mbox; sed '/^Payments/d; /^Every/d' week.mbox; } > cut.mbox
"$PROGRAM" register.csv cut.mbox --ledger cut.json --first-run > report || test $? = 1
test "$(grep -cF "It's a copy of message" report)" = 100000
test "$(tail -n 1 report)" = '0 new, 0 revised, 0 already reported, 200000 refused'

# All the requests have run together.
awk '/^From - / && NR > 1 { printf "Thank" } { print }' week.mbox > joined.mbox
"$PROGRAM" register.csv joined.mbox --ledger joined.json --first-run > report || test $? = 1
grep -qF 'Another message seems to start inside it.' report
test "$(tail -n 1 report)" = '0 new, 0 revised, 0 already reported, 1 refused'
