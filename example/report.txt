NEW: contract A-1001, received 2027-01-04 09:15:00 from ann@example.com
  $4,500.00 requested: $4,500.00 free, $0.00 charged
  Year 3, 1 payment on 2027-01-04: $4,500.00 free, $0.00 charged
    It fits in the $5,000.00 that was left of the year's $5,000.00 allowance.

NEW: contract A-1001, received 2027-01-06 11:30:00 from ann@example.com
  $6,000.00 requested: $4,500.00 free, $1,500.00 charged
  Split by contract year. Unused allowance doesn't carry past an anniversary.
  Year 3, 2 payments from 2027-01-15 to 2027-02-15: $500.00 free, $1,500.00 charged
    Only $500.00 was left of the year's $5,000.00 allowance.
  Year 4, 4 payments from 2027-03-15 to 2027-06-15: $4,000.00 free, $0.00 charged
    It fits in the $5,000.00 that was left of the year's $5,000.00 allowance. That's an estimate from year 3.

REFUSED: message 3 from Eve Ray <eve@example.com>, "For my father"
  The sender isn't the registered owner of contract B-2002.

2 new, 0 revised, 0 already reported, 1 refused
