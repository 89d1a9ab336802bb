fn clauses_of(line: Str) -> Clauses { Clauses(line.words().map(word => "{word}"), ["via", "for"]) }

test "a line is divided at its keywords, in any order" {
  clauses = clauses_of("a b for 2s via r1 r2")
  expect clauses.subjects == ["a", "b"] and clauses.words("via") == ["r1", "r2"]
  expect clauses.span("for") == 2s
  expect clauses.word("via") fails Mistake { message: "'via' needs exactly one word after it" }
  expect clauses_of("a").word("via") is none
}

expect clauses_of("via a via b") fails Mistake { message: "'via' is given twice" }
expect clauses_of("for 1s via") fails Mistake { message: "'via' needs something after it" }

expect clauses_of("via for 1s") fails Mistake {
  message: "'via' needs something after it, and 'for' is a keyword",
}

test parse_time {
  "0ms"  => 0s
  "1.5s" => 1500ms
  "365d" => 8760h
}

test "values that are malformed or out of range are refused" {
  for word in ["5", "-1s", "1500us", "366d"] { expect parse_time(word) fails Mistake { .. } }
  for word in ["5", "101%", "-1%", "%"] { expect parse_percent(word) fails Mistake { .. } }
  expect parse_span("0s") fails Mistake { .. }
  expect check_names(["orders,", "stock"]) fails Mistake { .. }
  expect check_names(["a", "a"]) fails Mistake { message: "'a' is listed twice" }
}

expect parse_percent("100%") == 100
expect check_names(["sales.order_lines-2"]) succeeds
