import ./tests/samples { day }

test "a year starts on its anniversary" {
  issued = day("2024-03-15")
  expect contract_year(issued, day("2024-03-14")) == 0
  expect contract_year(issued, issued) == 1
  expect contract_year(issued, day("2025-03-14")) == 1
  expect contract_year(issued, day("2025-03-15")) == 2
  expect contract_year(issued, day("9999-12-31")) == 7976
}

test "a leap day's anniversary is the last day of February" {
  issued = day("2024-02-29")
  expect contract_year(issued, day("2025-02-27")) == 1
  expect contract_year(issued, day("2025-02-28")) == 2
  expect contract_year(issued, day("2028-02-28")) == 4
  expect contract_year(issued, day("2028-02-29")) == 5
}
