// Runs the real main on a simulated machine, and reads its report.
import server/scenarios { CommandResult, run_command, write_file }
import ../main
import ./samples { mail, register_csv, two_years }

pub const example_register: [u8] = embed "../../example/register.csv"
const example_mailbox: [u8] = embed "../../example/week.mbox"
pub const empty_ledger = `{"entries":[]}`
pub const weekly = "register mail --ledger ledger"
pub const first_run = "register mail --ledger new --first-run"

// The machine starts with the example's register and mail, and an empty ledger.
pub fn with_tool(scene: fn()) {
  files: List<(Str, [u8])> = [
    ("register", example_register),
    ("mail", example_mailbox),
    ("ledger", empty_ledger.bytes),
  ]
  scenarios.run(main.main, autostart: false, files: files, scene)
}

// A run has reported a series that pays on the 4th of January, April, July and October.
pub fn with_series(scene: fn()) {
  quarterly = "Contract: A-1001\nAmount: 4000\nPayments: 4\nEvery: quarter"
  with_tool(() => {
    expect run_export(mail("s", "4 Jan 2027 09:00", quarterly)).exit_code == 0
    scene()
  })
}

// The register has A-1's rows for years 3 and 4.
pub fn with_two_years(scene: fn()) {
  with_tool(() => {
    write_file("register", register_csv(two_years))
    scene()
  })
}

pub fn run_export(file: Str, command: Str = weekly) -> CommandResult {
  write_file("mail", file)
  run_command(command)
}

pub fn complaint(exit_code: u8, message: Str) -> CommandResult {
  CommandResult { exit_code, stderr: "withdrawals: {message}\n" }
}

// The report's last line.
pub fn summary(result: CommandResult) -> Text { result.stdout.lines().last() else "" }

// Each entry's first line up to the sender, or a refusal's reason.
pub fn answers(result: CommandResult) -> List<Text> {
  result.stdout.split_text("\n\n").list().filter_map(block => {
    [first, second, ..] = block.lines() else return none
    copy if first.starts_with("REFUSED") { second.trim() } else { first.cut_text(" from ").0 }
  })
}

// What each request in the report comes to.
pub fn totals(result: CommandResult) -> List<Text> {
  result.stdout.lines().filter(line => line.contains(" requested: ")).map(line => copy line.trim())
}

// Reasons that several subjects expect.
pub const nothing_left = "There's no payment left for it to stop."
pub const joined = "Another message seems to start inside it. Export both again."
