// Works out the figure for each request that asks for whatever is still free.
import ./charging { Request }
import ./money { Dollars, Money }
import ./register { Register }
import ./stopping { Handled }

// It's `circular` if it decides which stops are accepted, and those then change it.
pub type Figure = amount(Money) | circular

// A letter that needs a figure. It comes after the first `ahead` of this week's new requests.
pub data Ask { letter_index: Size, received_at: Moment, contract: Text, year: Int, ahead: Size }

// A figure depends on what's stopped, a stop on the figures that it reaches, and a copy on whether
// the first was accepted. So the mail is judged with a guess for each letter, until all are right.
pub type Guesses { pub readonly figures: List<Figure>, tried: Set<List<Figure>> }

pub fn Guesses.new(letter_count: Size) -> Guesses {
  Guesses { figures: List.filled(letter_count, Figure.amount(0)), tried: Set() }
}

// Takes what came of the figures, and corrects those that were wrong. Returns whether any was.
pub fn Guesses.correct(edit self, asks: [Ask], handled: Handled, register: Register) -> Bool {
  if asks.is_empty() { return false }
  reported = handled.ledger.entries.map(entry => entry.request)
  amounts = amounts_left(asks, reported, handled.requests, register)

  // If these were tried before, correcting them again would go round for ever.
  is_circle = not @tried.add(@figures)
  var was_wrong = false
  for at, ask in asks {
    if @figures[ask.letter_index] is :amount(guess) and guess != amounts[at] {
      @figures[ask.letter_index] = if is_circle { :circular } else { :amount(amounts[at]) }
      was_wrong = true
    }
  }

  was_wrong
}

// The cents that standing payments come to, by contract number and year.
type Held = Map<(Text, Int), i128>

// What's left of the allowance for each ask. `asks` and `fresh` are in receipt order, and at the
// same time the reported requests come before both.
fn amounts_left(
  asks: [Ask],
  take reported: List<Request>,
  fresh: [Request],
  register: Register,
) -> List<Money> {
  reported.sort_by_int(request => request.received_at.micros())
  var amounts = List<Money>(), held = Map<(Text, Int), i128>()
  var reported_done: Size = 0, fresh_done: Size = 0
  for ask in asks {
    while reported_done < reported.size and reported[reported_done].received_at <= ask.received_at {
      hold(edit held, reported[reported_done], register)
      reported_done += 1
    }

    while fresh_done < ask.ahead {
      hold(edit held, fresh[fresh_done], register)
      fresh_done += 1
    }

    allowance = register[ask.contract].allowance(ask.year) else panic("an ask's year has a row")
    left = allowance.available().units - (held.get((ask.contract, ask.year)) else 0)
    amounts.push(Dollars.units(Int(max(left, 0))))
  }

  amounts
}

fn hold(edit held: Held, request: Request, register: Register) {
  contract = register.get(request.contract) else return
  for share in request.schedule.shares(contract.issued) {
    held.get_or_insert((request.contract, share.year), 0) += share.amount.units
  }
}
