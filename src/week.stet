// One week's work, from the mailbox to the report. It uses no ports.
import zone { Zone }
import ./charging { Entry, Request }
import ./intake
import ./mailbox { Mailbox, Refused }
import ./register { Register }
import ./report

pub data Week { entries: List<Entry>, refused: List<Refused> }

pub fn process(register: Register, mailbox: Mailbox, desk_zone: Zone) -> Week {
  var requests = List<Request>(), refused = copy mailbox.refused
  for letter in mailbox.letters {
    requests.push(intake.accept(letter, register, desk_zone)) catch refusal {
      refused.push(Refused { heading: letter.heading, refusal })
    }
  }

  refused.sort_by_int(message => message.heading.position)
  entries = charging.charge_all(register, requests) catch _ {
    panic("intake checks the first year")
  }

  Week { entries, refused }
}

pub fn Week.report(self, desk_zone: Zone) -> Text {
  var text = ""
  for entry in @entries { text.add("{report.charged("NEW", entry, desk_zone)}\n") }
  for message in @refused { text.add("{report.refused(message)}\n") }
  text + "{@entries.size} new, {@refused.size} refused\n"
}
