fn named(typed: Str) -> Text? { Code.read(typed)?.name() }

test "case, spaces, leading zeros and the hyphen don't matter" {
  typed = each("M-42", "m42", " m 0042 ", "M - 4 2", "\tm\u{a0}42\n", "m-0000000000000000000000042")
  expect named(typed) == "M-42"
}

test "anything else isn't a code" {
  for typed in ["M-0", "M-10000", "M-4.2", "M--42", "X-5", "42", "", " ", "M", "M-", "-M42"] {
    expect named(typed) is none
  }

  for typed in ["M+42", "M-+42", "M42-", "M4-2", "MM42", "M-1e2", "M-4_2", "M–42", "ſ-42", "M-٤٢"] {
    expect named(typed) is none
  }

  expect named("M-18446744073709551658") is none
}

test "every code is read back from its name" {
  for size in MineSize.all {
    codes = all_codes(size)
    expect Set.of(codes).size == 9999 and codes.all(code => Code.read(code.name()) == code)
  }
}

fn code_on(day: Str) -> Text {
  Code.of_day(time.Date.parse(day) else panic("not a date")).name()
}

test code_on {
  "2027-01-01" => "M-1"
  "2027-01-08" => "M-8"
  "2027-03-15" => "M-74"
  "2028-01-01" => "M-366"
  "2029-01-01" => "M-732"
  "2026-12-31" => "M-9999"
  "2054-05-17" => "M-9999"
  "2054-05-18" => "M-1"
  "1999-08-17" => "M-1"
  "1999-08-16" => "M-9999"
}
