// The requests that earlier runs accepted, and how each was last reported.
import json { Json }
import ./charging { Entry, Request }
import ./register { Register }

pub data Ledger { entries: List<Entry> }
pub Ledger is Json { is_saved = true }

pub fn Ledger.parse(saved: [u8]) -> Ledger { json.decode_saved<Ledger>(saved) }
pub fn Ledger.encode(self) -> Text { json.encode(self) + "\n" }

// Adds the requests, and charges the old ones again along with them. An old one's charges change if
// the register's values have, or if a request that was received before it has only now turned up.
// A contract that has left the register keeps its entries as they were.
pub fn Ledger.with_requests(self, register: Register, requests: [Request]) -> Ledger {
  var open = List<Request>(), closed = List<Entry>()
  for entry in @entries {
    if register.has(entry.request.contract) { open.push(entry.request) } else { closed.push(entry) }
  }

  open.extend(requests)
  Ledger { entries: charging.charge_all(register, open) + closed }
}
