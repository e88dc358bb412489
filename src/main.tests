// These tests run the real main on a simulated machine.
import server/scenarios { CommandResult, run_command, start_command, write_file }
import ./samples { mail, register_csv }

const example_register: [u8] = embed "../example/register.csv"
const example_mailbox: [u8] = embed "../example/week.mbox"
const example_report: [u8] = embed "../example/report.txt"

fn with_tool(scene: fn()) {
  files: List<(Str, [u8])> = [("register", example_register), ("mail", example_mailbox)]
  scenarios.run(main, autostart: false, files: files, scene)
}

fn complaint(exit_code: u8, message: Str) -> CommandResult {
  CommandResult { exit_code, stderr: "withdrawals: {message}\n" }
}

test "the example in README.md" with scenarios {
  with_tool(() => {
    expect run_command("register mail")
      == CommandResult { exit_code: 1, stdout: example_report.utf8_lossy() }
  })
}

test "an empty mailbox is a quiet week" with scenarios {
  with_tool(() => {
    write_file("mail", "")
    expect run_command("register mail") == CommandResult { stdout: "0 new, 0 refused\n" }
  })
}

test "the desk's time zone decides the day of receipt" with scenarios {
  with_tool(() => {
    write_file("mail", mail("a", "15 Mar 2027 02:00", "Contract: A-1001\nAmount: 5"))
    expect run_command("TZ=EST5 register mail").stdout.contains("Year 3, 1 payment on 2027-03-14")
  })
}

test "input that can't be read stops the run" with scenarios {
  with_tool(() => {
    expect run_command("x mail")
      == complaint(2, "can't read the register: \"x\": no such file or folder")
    expect run_command("register register") == complaint(
      2,
      "can't read the mailbox: the file isn't an mbox, because it doesn't begin with a From line that ends in LF or CR LF",
    )
    write_file("register", register_csv([",ann@example.com,2024-03-15,3,1000,10,"]))
    expect run_command("register mail")
      == complaint(2, "can't read the register: line 2: the contract number is blank")
  })
}

test "a report that nobody reads is a failure" with scenarios {
  with_tool(() => {
    process = start_command("register mail")
    process.close_output()
    expect process.wait_for_exit(1m) == 3
  })
}
