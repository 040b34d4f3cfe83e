test "each part has a bay or -1, and blank lines and comments are skipped" {
  expect parse("% plan\r\n 2 % the radar\r\n\n\t-1\n00", 3, 3) == [2, none, 0]
  expect parse("65534\n", 1, 65_535) == [65_534]
  expect parse(each("", "% nothing\n"), 0, 1).is_empty()
}

test "a mistake is reported with its line" {
  for line in ["x", "-2", "-0", "-01", "+1", "1.0", "1%", "0 1", "-1 -1", "99999999999999999999"] {
    expect parse("0\n\n{line}\n", 2, 2) fails ParseError { line_number: 3, problem: :not_one_bay }
  }

  expect parse(each("2", "65536"), 1, 2) fails ParseError { line_number: 1, problem: :no_such_bay }
  expect parse("0\n% more\n-1\n", 1, 2) fails ParseError { line_number: 3, problem: :extra_line }
  expect parse(each("", "0\n"), 2, 2) fails ParseError { line_number: none, problem: :ends_early }
}

test "what's written reads back the same" (bays: List<u8?>) {
  text = bays.map(bay => "{bay.map(number => Int(number)) else -1}\n").join("")
  expect parse(text, bays.size, 256) == bays.map(bay => bay.map(number => Bay(number)))
}
