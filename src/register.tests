import ./tests/samples { day, register_csv, register_of }

fn contract_of(rows: [Str]) -> Contract { register_of(rows)["A-1"] }

fn complaint(text: Str) -> Text {
  _ = parse(text) catch e { return "{e}" }
  "accepted"
}

test "the allowance is rounded down to a cent" {
  contract = contract_of(["A-1,ann@example.com,2024-03-15,1,999.99,7.5,"])
  expect contract.allowance(1)?.amount == 74.99
}

test "the largest value doesn't overflow" {
  contract = contract_of(["A-1,ann@example.com,2024-03-15,1,92233720368547758.07,100,"])
  expect contract.allowance(1)?.amount == 92233720368547758.07
}

test "a year without a row is estimated from the latest earlier one" {
  contract = contract_of([
    "A-1,ann@example.com,2024-03-15,3,3000,10,50",
    "A-1,ann@example.com,2024-03-15,6,6000,10,",
    "A-1,ann@example.com,2024-03-15,2,2000,10,",
  ])
  expect contract.allowance(1) is none
  expect contract.allowance(3)
    == Allowance { amount: 300, taken_elsewhere: 50, estimated_from: none }
  expect contract.allowance(5) == Allowance { amount: 300, taken_elsewhere: 0, estimated_from: 3 }
}

test "what was taken elsewhere isn't available" {
  expect Allowance { amount: 300, taken_elsewhere: 50, estimated_from: none }.available() == 250
  expect Allowance { amount: 300, taken_elsewhere: 301, estimated_from: none }.available() == 0
}

test "case, spaces and other columns don't matter" {
  register = parse("""
    Name, Contract,Owner_Email,issue_date,year,value,free_percent,free_taken_elsewhere
    Ann, a-1 , Ann@Example.com ,2024-03-15,1,1000,10,
    """)
  expect register["A-1"].owner_email == "ann@example.com"
  expect register["A-1"].issued == day("2024-03-15")
}

test "rows that contradict each other are refused" {
  (second, problem) = each(
    ("a-1,ann@example.com,2024-03-15,1,2000,10,", Problem.repeated_year),
    ("A-1,bob@example.com,2024-03-15,2,2000,10,", Problem.conflict),
    ("A-1,ann@example.com,2024-03-16,2,2000,10,", Problem.conflict),
    (",ann@example.com,2024-03-15,2,2000,10,", Problem.no_number),
  )
  expect complaint(register_csv(["A-1,ann@example.com,2024-03-15,1,1000,10,", second]))
    == "line 3: {problem.message}"
}

test "a cell that's out of range is refused, and its column is named" {
  (row, column) = each(
    ("2024-02-30,1,1000,10,", "issue_date"),
    ("2024-03-15,0,1000,10,", "year"),
    ("2024-03-15,1,-1,10,", "value"),
    ("2024-03-15,1,0.001,10,", "value"),
    ("2024-03-15,1,1000,100.01,", "free_percent"),
    ("2024-03-15,1,1000,10,-1", "free_taken_elsewhere"),
  )
  expect complaint(register_csv(["A-1,ann@example.com,{row}"])).contains(column)
}

test "a misspelled column isn't taken for a blank one" {
  text = register_csv(["A-1,ann@example.com,2024-03-15,1,1000,10,50"]).replace("elsewhere", "else")
  expect complaint(text).contains("free_taken_elsewhere")
}

test "a file without the register's header isn't taken for a register with no contracts" {
  expect complaint(each("", "\n", "Export failed\n")) == "it has no column called contract"
  for column in register_csv([]).trim().split(',') {
    expect complaint(register_csv([]).replace(column, "x")) == "it has no column called {column}"
  }

  expect complaint(register_csv([])) == "accepted"
}
