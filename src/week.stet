// One week's work, from the mailbox to the report. It uses no ports.
import zone { Zone }
import ./charging { Entry }
import ./identity { Identity }
import ./ledger { Ledger }
import ./mailbox { Mailbox, Refused }
import ./money { Money }
import ./register { Register }
import ./report
import ./screening { History }

pub type Status = new | revised(was: Entry) | repeated
pub data Notice { status: Status, entry: Entry }

// `notices` has the mailbox's requests, and any earlier ones whose charges have changed.
pub data Week { ledger: Ledger, notices: List<Notice>, refused: List<Refused> }

pub fn process(register: Register, earlier: Ledger, mailbox: Mailbox, desk_zone: Zone) -> Week {
  history = History.of(earlier.entries)

  // In receipt order, the copy of a message that counts is the one that came first.
  letters = mailbox.letters.sorted_by(letter => letter.received_at)
  screened = screening.screen(letters, history, register, desk_zone)
  var refused = mailbox.refused + screened.refused
  refused.sort_by_int(message => message.heading.position)

  ledger = earlier.with_requests(register, screened.requests)
  var notices = ledger.entries.filter_map(entry => {
    identity = Identity.of_request(entry.request)
    notice(entry, history.known.get(identity), screened.positions.has(identity))
  })

  notices.sort_by(each => each.entry.request.received_at)
  Week { ledger, notices, refused }
}

fn notice(entry: Entry, earlier: Entry?, is_in_mailbox: Bool) -> Notice? {
  was = earlier else return Notice { status: :new, entry }
  if charges(was) != charges(entry) { return Notice { status: :revised(was), entry } }
  if is_in_mailbox { Notice { status: :repeated, entry } } else { none }
}

fn charges(entry: Entry) -> List<(Int, Money, Money)> {
  entry.parts.map(part => (part.share.year, part.free, part.charged))
}

pub fn Week.report(self, desk_zone: Zone) -> Text {
  var text = ""
  for Notice { status, entry } in @notices {
    text.add(match status {
      :new => report.charged("NEW", entry, desk_zone)
      :revised(was) => report.charged("REVISED", entry, desk_zone) + report.previously(was)
      :repeated => report.charged("ALREADY REPORTED", entry, desk_zone)
    })

    text.add("\n")
  }

  for message in @refused { text.add("{report.refused(message)}\n") }

  new = @notices.count(each => each.status is :new)
  revised = @notices.count(each => each.status is :revised(_))
  repeated = @notices.count(each => each.status is :repeated)
  text + "{new} new, {revised} revised, {repeated} already reported, {@refused.size} refused\n"
}
