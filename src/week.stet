// One week's work, from the mailbox to the report. It uses no ports.
import zone { Zone }
import ./charging { Entry, Request }
import ./identity { Delivery, Identity }
import ./intake
import ./ledger { Ledger }
import ./mailbox { Mailbox, Refused }
import ./money { Money }
import ./refusal { Refusal }
import ./register { Register }
import ./report

pub type Status = new | revised(was: Entry) | repeated
pub data Notice { status: Status, entry: Entry }

// `notices` has the mailbox's requests, and any earlier ones whose charges have changed.
pub data Week { ledger: Ledger, notices: List<Notice>, refused: List<Refused> }

pub fn process(register: Register, earlier: Ledger, mailbox: Mailbox, desk_zone: Zone) -> Week {
  known = Map.of(earlier.entries, entry => (Identity.of_request(entry.request), entry))
  var delivered = Set<Delivery>()
  for entry in earlier.entries { delivered.add(Delivery.of_request(entry.request)) }
  var positions = Map<Identity, Int>()  // where each accepted request is in this mailbox
  var requests = List<Request>(), refused = copy mailbox.refused

  // In receipt order, the copy of a message that counts is the one that came first.
  for letter in mailbox.letters.sorted_by(letter => letter.received_at) {
    identity = Identity.of_letter(letter)
    {
      if positions.get(identity) is some(position) { fail Refusal.duplicate(position) }

      // A request that was accepted once stays accepted, even if the owner's address has changed.
      if not known.has(identity) {
        request = intake.accept(letter, register, desk_zone)
        if delivered.has(Delivery.of_request(request)) { fail Refusal.changed_copy }
        requests.push(request)
      }

      positions[identity] = letter.heading.position
    } catch refusal {
      refused.push(Refused { heading: letter.heading, refusal })
    }
  }

  refused.sort_by_int(message => message.heading.position)
  ledger = earlier.with_requests(register, requests)
  var notices = ledger.entries.filter_map(entry => {
    identity = Identity.of_request(entry.request)
    notice(entry, known.get(identity), positions.has(identity))
  })

  notices.sort_by(each => each.entry.request.received_at)
  Week { ledger, notices, refused }
}

fn notice(entry: Entry, earlier: Entry?, is_in_mailbox: Bool) -> Notice? {
  was = earlier else return Notice { status: :new, entry }
  if charges(was) != charges(entry) { return Notice { status: :revised(was), entry } }
  if is_in_mailbox { Notice { status: :repeated, entry } } else { none }
}

fn charges(entry: Entry) -> List<(Int, Money, Money)> {
  entry.parts.map(part => (part.share.year, part.free, part.charged))
}

pub fn Week.report(self, desk_zone: Zone) -> Text {
  var text = ""
  for Notice { status, entry } in @notices {
    text.add(match status {
      :new => report.charged("NEW", entry, desk_zone)
      :revised(was) => report.charged("REVISED", entry, desk_zone) + report.previously(was)
      :repeated => report.charged("ALREADY REPORTED", entry, desk_zone)
    })

    text.add("\n")
  }

  for message in @refused { text.add("{report.refused(message)}\n") }

  new = @notices.count(each => each.status is :new)
  revised = @notices.count(each => each.status is :revised(_))
  repeated = @notices.count(each => each.status is :repeated)
  text + "{new} new, {revised} revised, {repeated} already reported, {@refused.size} refused\n"
}
