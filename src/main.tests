// The command itself: its inputs, its exit codes, and the ledger's file. The desk's rules are
// tested by subject, in tests/.
import tasks
import server/scenarios {
  CommandResult, check_all_or_nothing, check_concurrent, read_file, run_command, start_command,
  write_file,
}
import ./charging { Entry }
import ./tests/desk {
  complaint, empty_ledger, example_register, run_export, weekly, with_series, with_tool,
}
import ./tests/samples { all_free, mail, register_csv, stop_all, three_thousand }

const example_report: [u8] = embed "../example/report.txt"

test "the example in README.md" with scenarios {
  with_tool(() => {
    expect run_command("register mail --ledger new --first-run")
      == CommandResult { exit_code: 1, stdout: example_report.utf8_lossy() }
  })
}

test "an empty mailbox is a quiet week" with scenarios {
  with_tool(() => {
    expect run_export("")
      == CommandResult { stdout: "0 new, 0 revised, 0 already reported, 0 refused\n" }
  })
}

test "the desk's time zone decides the day of receipt" with scenarios {
  with_tool(() => {
    result = run_export(
      mail("a", "15 Mar 2027 02:00", "Contract: A-1001\nAmount: 5"),
      "TZ=EST5 register mail --ledger ledger",
    )
    expect result.stdout.contains("Year 3, 1 payment on 2027-03-14")
  })
}

test "input that can't be read stops the run" with scenarios {
  with_tool(() => {
    expect run_command("x mail --ledger ledger")
      == complaint(2, "can't read the register: \"x\": no such file or folder")
    expect run_command("register register --ledger ledger") == complaint(
      2,
      "can't read the mailbox: the file isn't an mbox, because it doesn't begin with a From line that ends in LF or CR LF",
    )
    write_file("register", register_csv([",ann@example.com,2024-03-15,3,1000,10,"]))
    expect run_command("register mail --ledger ledger")
      == complaint(2, "can't read the register: line 2: the contract number is blank")
  })
}

test "a report that nobody reads is a failure" with scenarios {
  with_tool(() => {
    process = start_command("register mail --ledger ledger")
    process.close_output()
    expect process.wait_for_exit(1m) == 3
    expect read_file("ledger") == empty_ledger
  })
}

test "a ledger is never started or replaced by mistake" with scenarios {
  with_tool(() => {
    expect run_command("register mail --ledger legder")
      == complaint(2, "there's no such ledger. To start a new one, add --first-run")
    expect run_command("{weekly} --first-run")
      == complaint(2, "the ledger already exists, so leave out --first-run")
    expect run_command("register mail --ledger register").exit_code == 2
    expect read_file("register") == example_register.utf8_lossy()
  })
}

test "a ledger that has been edited into nonsense stops the run" with scenarios {
  with_tool(() => {
    _ = run_command(weekly)
    first = Ledger.parse(read_file("ledger") else "").entries[0]
    var huge = copy first.parts[0]
    huge.free = 92233720368547758.07
    (entries, problem): (List<Entry>, Str) = each(
      ([first, first], "entry 2 repeats an earlier one"),
      ([Entry { ..first, parts: [huge, huge] }], "the amounts of entry 1 don't add up"),
    )
    write_file("ledger", Ledger { entries }.encode())

    // A contract that has left the register has its entries printed as they were saved.
    if each(false, true) { write_file("register", register_csv([])) }
    expect run_command(weekly) == complaint(2, "can't read the ledger: {problem}")
  })
}

test "whatever fails, the ledger is the old one or the new one" with scenarios {
  with_tool(() => {
    write_file("mail", mail("a", "4 Jan 2027 09:00", "Contract: A-1001\nAmount: 5"))
    check_all_or_nothing(weekly)
  })
}

test "two clerks at once can't both give away the same allowance" with scenarios {
  with_tool(() => {
    for name in ["a", "b"] {
      write_file(name, mail(name, "4 Jan 2027 09:00", "Contract: A-1001\nAmount: 4000"))
    }

    simulate(only: [:slow], () => {
      results = tasks.map(["a", "b"], name => run_command("register {name} --ledger ledger"))
      finished = results.filter(result => result.exit_code == 0)
      saved = Ledger.parse(read_file("ledger") else "")
      expect results.all(result => result.exit_code == 0 or result.stderr.contains("run again"))
      expect finished.size >= 1 and saved.entries.size == finished.size
      expect finished.count(result => result.stdout.contains("$4,000.00 free")) == 1
    })
  })
}

// After exit code 3, README.md has the clerk pay from the first report if a second run shows its
// requests as already reported.
test "two clerks with the same export aren't both told to pay" with scenarios {
  with_tool(() => {
    write_file("mail", mail("a", "4 Jan 2027 09:00", "Contract: A-1001\nAmount: 4000"))
    simulate(only: [:slow], () => {
      results = tasks.map([1, 2], _ => run_command(weekly))
      told_to_pay = results.filter(result => result.stdout.contains("NEW:"))
      expect told_to_pay.count(result => result.exit_code == 0) == 1
      for result in told_to_pay {
        if result.exit_code == 0 { continue }
        expect result.exit_code == 4 and result.stderr.contains("throw this report away")
      }
    })
  })
}

test "two runs at once act as if one ran after the other" with scenarios {
  with_tool(() => {
    write_file("other", mail("a", "5 Jan 2027 09:00", "Contract: A-1001\nAmount: 4000"))
    check_concurrent(weekly, "register other --ledger ledger", busy: ["run again"])
  })
}

test "a stop and a request that are run at once act as if one ran after the other" with scenarios {
  with_series(() => {
    write_file("mail", mail("x", "1 Feb 2027 09:00", stop_all))
    write_file("other", mail("w", "5 Jan 2027 09:00", three_thousand))
    check_concurrent(weekly, "register other --ledger ledger", busy: ["run again"])
  })
}

test "two clerks at once can't both give out the free amount" with scenarios {
  with_tool(() => {
    write_file("mail", mail("f", "4 Jan 2027 09:00", all_free))
    write_file("other", mail("g", "4 Jan 2027 09:00", all_free))
    check_concurrent(weekly, "register other --ledger ledger", busy: ["run again"])
  })
}
