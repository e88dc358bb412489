// withdrawals REGISTER MAILBOX --ledger FILE [--first-run]
import cli
import file_changes
import io
import system
import zone
import ./charging { NoValue }
import ./ledger { Ledger, all_add_up, has_no_repeats }
import ./mailbox { Mailbox }
import ./old_entries
import ./register { Register }
import ./report
import ./week

// Charges owners' mailed withdrawal requests against each contract year's free allowance.
data Options {
  register: cli.File,  // the contract register, as CSV
  mailbox: cli.File,   // the desk's exported mail, as mbox
  ledger: cli.File,    // where the requests of earlier weeks are kept
  first_run: Bool,     // start a new ledger
}

Options is cli.Cli {
  register as "REGISTER", mailbox as "MAILBOX", ledger as "--ledger FILE"
}

// The ledger is written only by `run`, and only if no other run has changed it.
claim never uses files except [
  files.read,
  file_changes.snapshot,
  file_changes.Snapshot.replace_if_unchanged,
]

claim never uses file_changes.Snapshot.replace_if_unchanged except [run]

// The ways that a run can fail. Each one holds the message for the user.
type Failure = bad_input(Text) | write_failed(Text) | overtaken(Text)

fn read_register(path: Path) -> Register {
  register.parse(io.read_text(path)) catch e {
    fail Failure.bad_input("can't read the register: {e}")
  }
}

fn read_mailbox(path: Path) -> Mailbox {
  {
    var file = io.reader(path)
    mailbox.read(() => file.next())
  } catch e {
    fail Failure.bad_input("can't read the mailbox: {e}")
  }
}

// A mistyped name mustn't start an empty ledger, which would give every allowance out again.
fn parse_ledger(saved: [u8]?, is_first_run: Bool) -> Ledger {
  bytes = saved else {
    if is_first_run { return Ledger { entries: [] } }
    fail Failure.bad_input("there's no such ledger. To start a new one, add --first-run")
  }

  if is_first_run {
    fail Failure.bad_input("the ledger already exists, so leave out --first-run")
  }

  {
    earlier = Ledger.parse(bytes)
    earlier.check()
    earlier
  } catch e {
    fail Failure.bad_input("can't read the ledger: {e}")
  }
}

// Returns whether every message was accepted.
fn run(options: Options) -> Bool {
  // A request is never recorded without having been reported.
  claim before file_changes.Snapshot.replace_if_unchanged(_, _, _, _) { io.write_stdout returned _ }

  // What's printed and saved is the week's own outcome, and that started from the saved ledger.
  claim before io.write_stdout(text) {
    last week.process(_, _, _, desk) returned outcome and text == report.of(outcome, desk).bytes
  }

  claim before file_changes.Snapshot.replace_if_unchanged(seen, _, bytes, _) {
    (last week.process returned outcome and bytes == outcome.ledger.encode().bytes)
      and last old_entries.match_up(before_run, _, _) returned _
      and if seen.bytes is some(was) {
        Ledger.parse(was) == before_run
      } else {
        before_run.entries.is_empty() and before_run.stops.is_empty()
      }
  }

  claim before old_entries.match_up(_, mail_used, _) {
    last read_mailbox returned m and m == mail_used
  }

  claim before week.process(register_used, start, mail_used, _) {
    (last read_register returned r and identical(r, register_used))
      and (last old_entries.match_up returned m and m.ledger == start and m.mailbox == mail_used)
  }

  // The week's claims about repeats and totals suppose this, whoever wrote the file.
  claim before week.process(_, start, _, _) { has_no_repeats(start) and all_add_up(start) }

  claim week.process.calls.size <= 1 and old_entries.match_up.calls.size <= 1

  // A run that finishes has saved the ledger, and says so if any message was refused.
  claim if succeeds { file_changes.Snapshot.replace_if_unchanged returned _ }
  claim if succeeds {
    last week.process returned outcome and result == outcome.refused.is_empty()
  }

  // A report that another run has overtaken never passes for one that may have been saved.
  claim if file_changes.Snapshot.replace_if_unchanged failed io.Error { reason: :changed, .. } {
    fails :overtaken(_)
  }

  desk_zone = zone.local(system.time_zone()) catch e { fail Failure.bad_input("{e}") }
  contracts = read_register(options.register.path())
  mail = read_mailbox(options.mailbox.path())
  saved = file_changes.snapshot(options.ledger.path()) catch e {
    fail Failure.bad_input("can't read the ledger: {e}")
  }

  earlier = parse_ledger(saved.bytes, options.first_run)
  matched = old_entries.match_up(earlier, mail, desk_zone)
  outcome = week.process(
    contracts, matched.ledger, matched.mailbox, desk_zone,
  ) catch NoValue { contract, year } {
    fail Failure.bad_input(
      "the ledger has a request for year {year} of contract {contract}, but the register has no value for it"
    )
  }

  io.write_stdout(report.of(outcome, desk_zone)) catch e {
    fail Failure.write_failed("the report is incomplete, so the ledger wasn't changed: {e}")
  }

  saved.replace_if_unchanged(options.ledger.path(), outcome.ledger.encode()) catch e {
    if e.reason is :changed {
      fail Failure.overtaken(
        "the ledger changed during this run, so throw this report away and run again"
      )
    }

    fail Failure.write_failed("can't save the ledger, so run again before you use this report: {e}")
  }

  outcome.refused.is_empty()
}

fn report_error(exit_code: u8, message: Str) -> u8 {
  io.report(exit_code, "withdrawals: {system.unquoted_line(message)}")
}

pub fn main() -> u8 {
  options = cli.read<Options>("withdrawals") catch e { return cli.report(e) }
  is_all_accepted = run(options) catch failure {
    return match failure {
      :bad_input(message) => report_error(2, message)
      :write_failed(message) => report_error(3, message)
      :overtaken(message) => report_error(4, message)
    }
  }

  if is_all_accepted { 0 } else { 1 }
}
