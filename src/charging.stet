// Charges requests against each contract year's free allowance, in the order they were received.
import ./money { Money }
import ./register { Allowance, Contract, Register }
import ./schedule { Schedule, Share }

// A withdrawal request that has been accepted.
pub data Request {
  message_id: Text?,
  received_at: Moment,
  sender: Text,
  contract: Text,
  schedule: Schedule,
}

// How one year's share of a request was charged. `left` is the allowance that remained before it.
pub data Part { share: Share, allowance: Allowance, left: Money, free: Money, charged: Money }

pub data Entry { request: Request, parts: List<Part> }

pub fn Entry.free(self) -> Money { @parts.sum(part => part.free) }
pub fn Entry.charged(self) -> Money { @parts.sum(part => part.charged) }

// The register has no value for a year that a payment falls in, nor for any earlier one.
pub data NoValue { contract: Text, year: Int }

// The free amount that has been given so far, by contract number and year.
type Used = Map<(Text, Int), Money>

// Returns the requests in receipt order, each with its parts. Ties stay in the order given.
pub fn charge_all(register: Register, take requests: List<Request>) -> List<Entry> {
  require requests.all(request => register.has(request.contract))

  requests.sort_by_int(request => request.received_at.micros())
  var entries = List<Entry>(), used = Map<(Text, Int), Money>()
  for request in requests {
    entries.push(charge(request, register[request.contract], edit used))
  }

  entries
}

fn charge(request: Request, contract: Contract, edit used: Used) -> Entry {
  var parts = List<Part>()
  for share in request.schedule.shares(contract.issued) {
    allowance = contract.allowance(share.year)
      else fail NoValue { contract: request.contract, year: share.year }
    edit given = used.get_or_insert((request.contract, share.year), 0)
    left = allowance.available() - given
    free = min(share.amount, left)
    given += free
    parts.push(Part { share, allowance, left, free, charged: share.amount - free })
  }

  Entry { request, parts }
}
