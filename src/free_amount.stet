// Works out the figure for each request that asks for whatever is still free.
import ./charging { Request }
import ./money { Money }
import ./register { Register }

// A letter that needs a figure. It comes after the first `ahead` of this week's new requests.
pub data Ask { letter_index: Size, received_at: Moment, contract: Text, year: Int, ahead: Size }

// The cents that standing payments come to, by contract number and year.
type Held = Map<(Text, Int), i128>

// What's left of the allowance for each ask. `asks` and `fresh` are in receipt order, and at the
// same time the reported requests come before both.
pub fn amounts_left(
  asks: [Ask],
  take reported: List<Request>,
  fresh: [Request],
  register: Register,
) -> List<Money> {
  reported.sort_by_int(request => request.received_at.micros())
  var amounts = List<Money>(), held = Map<(Text, Int), i128>()
  var reported_done: Size = 0, fresh_done: Size = 0
  for ask in asks {
    while reported_done < reported.size and reported[reported_done].received_at <= ask.received_at {
      hold(edit held, reported[reported_done], register)
      reported_done += 1
    }

    while fresh_done < ask.ahead {
      hold(edit held, fresh[fresh_done], register)
      fresh_done += 1
    }

    allowance = register[ask.contract].allowance(ask.year) else panic("an ask's year has a row")
    left = allowance.available().units - (held.get((ask.contract, ask.year)) else 0)
    amounts.push(money.Dollars.units(Int(max(left, 0))))
  }

  amounts
}

fn hold(edit held: Held, request: Request, register: Register) {
  contract = register.get(request.contract) else return
  for share in request.schedule.shares(contract.issued) {
    held.get_or_insert((request.contract, share.year), 0) += share.amount.units
  }
}
