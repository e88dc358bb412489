// withdrawals REGISTER MAILBOX
import cli
import io
import system
import zone
import ./mailbox { Mailbox }
import ./register { Register }
import ./week

// Charges owners' mailed withdrawal requests against each contract year's free allowance.
data Options {
  register: cli.File,  // the contract register, as CSV
  mailbox: cli.File,   // the desk's exported mail, as mbox
}

Options is cli.Cli { register as "REGISTER", mailbox as "MAILBOX" }

// The ways that a run can fail. Each one holds the message for the user.
type Failure = bad_input(Text) | write_failed(Text)

fn read_register(path: Path) -> Register {
  register.parse(io.read_text(path)) catch e {
    fail Failure.bad_input("can't read the register: {e}")
  }
}

fn read_mailbox(path: Path) -> Mailbox {
  {
    var file = io.reader(path)
    mailbox.read(() => file.next())
  } catch e {
    fail Failure.bad_input("can't read the mailbox: {e}")
  }
}

// Returns whether every message was accepted.
fn run(options: Options) -> Bool {
  desk_zone = zone.local(system.time_zone()) catch e { fail Failure.bad_input("{e}") }
  contracts = read_register(options.register.path())
  outcome = week.process(contracts, read_mailbox(options.mailbox.path()), desk_zone)
  io.write_stdout(outcome.report(desk_zone)) catch e {
    fail Failure.write_failed("the report is incomplete: {e}")
  }

  outcome.refused.is_empty()
}

fn report_error(exit_code: u8, message: Str) -> u8 {
  io.report(exit_code, "withdrawals: {system.unquoted_line(message)}")
}

fn main() -> u8 {
  options = cli.read<Options>("withdrawals") catch e { return cli.report(e) }
  is_all_accepted = run(options) catch failure {
    return match failure {
      :bad_input(message) => report_error(2, message)
      :write_failed(message) => report_error(3, message)
    }
  }

  if is_all_accepted { 0 } else { 1 }
}
