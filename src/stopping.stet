// Handles a mailbox's stops along with the remembered ones, in the order they were received.
import zone { Zone }
import ./charging { Request }
import ./intake
import ./ledger { Ledger }
import ./mailbox { Refused, StopLetter }
import ./refusal { Refusal }
import ./register { Register }
import ./stop { Book, Stop }

pub data StopNotice { is_new: Bool, stop: Stop }

// `ledger` and `requests` are those that were given, with the stops applied. The ledger has gained
// the new stops, and its entries are still to be charged again.
pub data Handled {
  ledger: Ledger,
  requests: List<Request>,
  notices: List<StopNotice>,
  refused: List<Refused>,
}

type Turn = remembered(Stop) | mailed(StopLetter)

fn Turn.received_at(self) -> Moment {
  match self {
    :remembered(stop) => stop.received_at
    :mailed(letter) => letter.received_at
  }
}

// `requests` are this week's new ones.
pub fn handle(
  letters: [StopLetter],
  earlier: Ledger,
  requests: [Request],
  register: Register,
  desk_zone: Zone,
) -> Handled {
  var turns =
    earlier.stops.map(stop => Turn.remembered(stop)) + letters.map(letter => Turn.mailed(letter))
  turns.sort_by(turn => turn.received_at())

  var book = Book.new(earlier.entries.map(entry => entry.request), requests)
  var stops = copy earlier.stops, notices = List<StopNotice>(), refused = List<Refused>()
  for turn in turns {
    match turn {
      :remembered(stop) => book.apply(stop, is_new: false)
      :mailed(letter) => {
        {
          stop = intake.accept_stop(letter, register, desk_zone)
          if not book.has_payment_for(stop) { fail Refusal.nothing_to_stop }
          book.apply(stop, is_new: true)
          stops.push(stop)
          notices.push(StopNotice { is_new: true, stop })
        } catch refusal {
          refused.push(Refused { heading: letter.heading, refusal })
        }
      }
    }
  }

  var ledger = Ledger { entries: earlier.entries, stops }
  for at in 0..ledger.entries.size { ledger.entries[at].request = book.requests[at] }
  Handled { ledger, requests: book.requests[book.reported_count..], notices, refused }
}
