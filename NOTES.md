# Notes

## Open questions about the spec
- **Which value sets a year's allowance?** We take the value at the start of that contract year,
  which the register gives. A series can reach a year whose value isn't known yet. That year is
  estimated from the latest earlier value, and its charges are revised once the register has its own.
- **How does one week know what the last one used?** The spec names only a mailbox and a register,
  but an allowance lasts a year. So the tool keeps a ledger of the requests that it has charged.
- **What does a request look like?** The spec gives no form, so README.md defines one. The amount of
  a series is its total, since an owner who meant "each payment" then gets too little and not too much.
- **Is the "charged amount" the surrender charge itself?** We take it to be the part of the request
  that bears a charge, since it and the free part add up to the request. No fee is worked out.
- **Can a request be canceled, or be more than the contract is worth?** The spec says nothing of
  either. The tool has no way to cancel one, and doesn't track a balance.

## Rules that must always hold
1. In no contract year does an owner get more free than that year's allowance, however many weeks
   the requests are spread over.
2. The free and charged parts of a request add up to exactly its amount, to the cent.
3. Allowance that's unused at an anniversary is gone. Each payment draws only on the year it falls in.
4. A request that was received later never takes allowance from an earlier one.
5. Nobody bears a charge while that year still has allowance left.
6. No request is charged twice, even if it's exported again.
7. No message is dropped in silence: it's charged, or the report says why it wasn't.
