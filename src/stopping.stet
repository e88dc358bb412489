// Handles a mailbox's stops along with the remembered ones, in the order they were received.
import zone { Zone }
import ./charging { Request }
import ./identity { StopIdentity }
import ./intake
import ./ledger { Ledger }
import ./mailbox { Refused, StopLetter }
import ./refusal { Refusal }
import ./register { Register }
import ./screening
import ./stop { Book, Stop }

pub data StopNotice { is_new: Bool, stop: Stop }

// `ledger` and `requests` are those that were given, with the stops applied. The ledger has gained
// the new stops, and its entries are still to be charged again.
pub data Handled {
  ledger: Ledger,
  requests: List<Request>,
  notices: List<StopNotice>,
  refused: List<Refused>,
}

type Turn = remembered(Stop) | mailed(StopLetter)

fn Turn.received_at(self) -> Moment {
  match self {
    :remembered(stop) => stop.received_at
    :mailed(letter) => letter.received_at
  }
}

// `requests` are this week's new ones.
pub fn handle(
  letters: [StopLetter],
  earlier: Ledger,
  requests: [Request],
  register: Register,
  desk_zone: Zone,
) -> Handled {
  in_order = screening.in_order(letters, letter => delivery_of(letter), form => form.detail_count())
  var turns =
    earlier.stops.map(stop => Turn.remembered(stop)) + in_order.map(letter => Turn.mailed(letter))
  turns.sort_by(turn => turn.received_at())

  var book = Book.new(earlier.entries.map(entry => entry.request), requests)
  var seen = Seen { accepted: Map.of(earlier.stops, stop => (StopIdentity.of_stop(stop), stop)) }
  var stops = copy earlier.stops, notices = List<StopNotice>(), refused = List<Refused>()
  for turn in turns {
    match turn {
      :remembered(stop) => book.apply(stop, is_new: false)
      :mailed(letter) => {
        notice = seen.judge(letter, book, register, desk_zone) catch refusal {
          refused.push(Refused { heading: letter.heading, refusal })
          continue
        }

        if notice.is_new {
          book.apply(notice.stop, is_new: true)
          stops.push(notice.stop)
        }

        notices.push(notice)
      }
    }
  }

  notices.sort_by(notice => (notice.stop.received_at, notice.is_new))
  var ledger = Ledger { entries: earlier.entries, stops }
  for at in 0..ledger.entries.size { ledger.entries[at].request = book.requests[at] }
  Handled { ledger, requests: book.requests[book.reported_count..], notices, refused }
}

fn delivery_of(letter: StopLetter) -> (StopIdentity, Moment) {
  (StopIdentity.of_letter(letter), letter.received_at)
}

// The stops so far, for recognizing copies and replies.
type Seen {
  accepted: Map<StopIdentity, Stop>,                // in any week
  positions: Map<StopIdentity, Int> = Map(),        // where they are in this mailbox
  dated: Map<(StopIdentity, Moment), Int> = Map(),  // and where any with an Effective line are
}

// Fails if the letter is refused.
fn Seen.judge(
  edit self,
  letter: StopLetter,
  book: Book,
  register: Register,
  desk_zone: Zone,
) -> StopNotice {
  identity = StopIdentity.of_letter(letter)
  if @positions.get(identity) is some(position) { fail Refusal.duplicate(position) }

  // A stop that was accepted once stays accepted, even if the owner's address has changed.
  if @accepted.get(identity) is some(stop) {
    if letter.received_at != stop.received_at { fail Refusal.other_stop_delivery }
    if not agrees_with(letter, stop) { fail Refusal.changed_stop }
    @positions[identity] = letter.heading.position
    return StopNotice { is_new: false, stop }
  }

  if letter.form.effective_on is not none { @dated[delivery_of(letter)] = letter.heading.position }
  stop = intake.accept_stop(letter, register, desk_zone)

  // The fuller copy was refused, and this one would stop more than the owner asked.
  if not stop.has_effective_line and @dated.get(delivery_of(letter)) is some(position) {
    fail Refusal.duplicate(position)
  }

  if @repeats_its_thread(letter) { fail Refusal.quoted_stop }
  if not book.has_payment_for(stop) { fail Refusal.nothing_to_stop }
  @accepted[identity] = stop
  @positions[identity] = letter.heading.position
  StopNotice { is_new: true, stop }
}

fn Seen.repeats_its_thread(self, letter: StopLetter) -> Bool {
  letter.replies_to.any(id => {
    @accepted.get(StopIdentity { ..StopIdentity.of_letter(letter), message: :id(id) }) is some(stop)
      and agrees_with(letter, stop)
  })
}

// Whether the letter names no other effective day than the stop's.
fn agrees_with(letter: StopLetter, stop: Stop) -> Bool {
  (letter.form.effective_on else stop.effective_on) == stop.effective_on
}
