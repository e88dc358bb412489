// The words of the report that the clerk reads.
import printf
import time { Date }
import zone { Zone }
import ./charging { Entry, Part }
import ./mailbox { Refused }
import ./money { Money, show }
import ./stop_screening { StopNotice }
import ./stopped_payments { Stop }
import ./week { Notice, Week }

pub fn of(week: Week, desk_zone: Zone) -> Text {
  var text = ""
  for Notice { status, entry } in week.notices {
    text.add(match status {
      :new => charged("NEW", entry, desk_zone)
      :revised(was) => charged("REVISED", entry, desk_zone) + previously(was)
      :repeated => charged("ALREADY REPORTED", entry, desk_zone)
    })

    text.add("\n")
  }

  for StopNotice { is_new, stop } in week.stops {
    label = if is_new { "NEW STOP" } else { "ALREADY REPORTED STOP" }
    text.add("{accepted_stop(label, stop, desk_zone)}\n")
  }

  for message in week.refused { text.add("{refused(message)}\n") }
  text + summary(week)
}

fn summary(week: Week) -> Text {
  new = week.notices.count(each => each.status is :new) + week.stops.count(each => each.is_new)
  revised = week.notices.count(each => each.status is :revised(_))
  repeated =
    week.notices.count(each => each.status is :repeated) + week.stops.count(each => not each.is_new)
  "{new} new, {revised} revised, {repeated} already reported, {week.refused.size} refused\n"
}

fn charged(label: Str, entry: Entry, desk_zone: Zone) -> Text {
  request = entry.request
  var text = title(label, request.contract, request.received_at, request.sender, desk_zone)
  stopped = request.schedule.stopped()
  text.add("  {show(request.schedule.amount)} requested: {amounts(entry.free(), entry.charged())}")
  if not stopped.is_empty() {
    text.add(", {show(request.schedule.stopped_amount())} stopped")
  }

  text.add("\n")
  if entry.parts.size > 1 {
    text.add("  Split by contract year. Unused allowance doesn't carry past an anniversary.\n")
  }

  for part in entry.parts {
    share = part.share
    text.add("  Year {share.year}, {payments(share.count, share.first_on, share.last_on)}: ")
    text.add("{amounts(part.free, part.charged)}\n    {reason(part)}\n")
  }

  if stopped.first() is some(first) and stopped.last() is some(last) {
    text.add("  Stopped: {payments(stopped.size, first.due_on, last.due_on)}\n")
  }

  text
}

// How a revised request was charged when it was last reported.
fn previously(entry: Entry) -> Text {
  var text = ""
  for part in entry.parts {
    text.add("  Last reported for year {part.share.year}: {amounts(part.free, part.charged)}\n")
  }

  text
}

fn accepted_stop(label: Str, stop: Stop, desk_zone: Zone) -> Text {
  requests = if stop.amount is some(amount) {
    "earlier requests for {show(amount)}"
  } else {
    "all earlier requests"
  }

  title(label, stop.contract, stop.received_at, stop.sender, desk_zone)
    + "  It stops {requests}, effective {stop.effective_on}.\n"
}

fn title(label: Str, contract: Str, received_at: Moment, sender: Str, desk_zone: Zone) -> Text {
  received = desk_zone.format("%Y-%m-%d %H:%M:%S", received_at)
  "{label}: contract {safe(contract)}, received {received} from {safe(sender)}\n"
}

fn amounts(free: Money, charged: Money) -> Text { "{show(free)} free, {show(charged)} charged" }

fn payments(count: Int, first_on: Date, last_on: Date) -> Text {
  if count == 1 { return "1 payment on {first_on}" }
  "{count} payments from {first_on} to {last_on}"
}

fn reason(part: Part) -> Text {
  allowance = "the year's {show(part.allowance.amount)} allowance"
  var text = if part.charged == 0 {
    "It fits in the {show(part.left)} that was left of {allowance}."
  } else if part.free == 0 {
    "Nothing was left of {allowance}."
  } else {
    "Only {show(part.left)} was left of {allowance}."
  }

  if part.allowance.taken_elsewhere > 0 {
    text.add(" {show(part.allowance.taken_elsewhere)} had been taken elsewhere.")
  }

  if part.allowance.estimated_from is some(year) {
    text.add(" That's an estimate from year {year}.")
  }

  text
}

fn refused(message: Refused) -> Text {
  heading = message.heading
  "REFUSED: message {heading.position} from {safe(heading.from)}, \"{safe(heading.subject)}\"\n"
    + "  {safe(message.refusal.reason())}\n"
}

// Keeps a sender's words from adding lines to the report, or from controlling the terminal.
fn safe(text: Str) -> Text { printf.replace_control_chars(text) }
