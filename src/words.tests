fn clauses_of(line: Str) -> Clauses { Clauses(line.words().map(word => "{word}"), ["via", "for"]) }

test "a line is divided at its keywords, in any order" {
  clauses = clauses_of("a b for 2s via r1 r2")
  expect clauses.subjects == ["a", "b"] and clauses.words("via") == ["r1", "r2"]
  expect clauses.span("for") == 2s
  expect clauses.word("via") fails Mistake { message: "'via' needs exactly one word after it" }
  expect clauses_of("a").word("via") is none
}

expect clauses_of("via a via b") fails Mistake { message: "'via' is given twice" }
expect clauses_of("for 1s via") fails Mistake { message: "'via' needs something after it" }

expect clauses_of("via for 1s") fails Mistake {
  message: "'via' needs something after it, and 'for' is a keyword",
}

test parse_time {
  "0ms"  => 0s
  "1.5s" => 1500ms
  "365d" => 8760h
}

// Each way to write a time, with # for where more digits can go.
const spellings: List<(Text, Duration)> = [
  ("0.#ms", 0s),
  ("-0.#s", 0s),
  ("+007.#ms", 7ms),
  ("2000000.#ns", 2ms),
  ("3000.#µs", 3ms),
  ("1.5#s", 1500ms),
  (".00005#minutes", 3ms),
  ("0.0000025#h", 9ms),
  ("0.0000003125#d", 27ms),
  ("0.5#w", 84h),
  ("0.5#y", 4380h),
  ("1.5#h30m", 2h),
  ("1m0.0005s0.5#ms", 60001ms),
  ("999us1000.#ns", 1ms),
  ("PT0.5#M", 30s),
  ("P0.5#DT1H", 13h),
  ("P1DT0.001#S", 24h + 1ms),
]

test "a time is read exactly or refused, in any unit and however far out its last digit is" {
  for (spelling, exact) in spellings {
    for places in 0..40 {
      zeros = "0".repeat(places)
      expect parse_time(spelling.replace("#", zeros)) == exact
      word = spelling.replace("#", "{zeros}1")

      // Near the point, one more digit can make another time that's valid.
      expect (parse_time(word) catch _ { continue }) != exact and places < 5
    }
  }
}

test "values that are malformed or out of range are refused" {
  for word in ["5", "-1s", "1500us", "1ns", "1ms1ns", "366d"] {
    expect parse_time(word) fails Mistake { .. }
  }

  for word in ["5", "101%", "-1%", "%"] { expect parse_percent(word) fails Mistake { .. } }
  expect parse_span("0s") fails Mistake { .. }
  expect check_names(["orders,", "stock"]) fails Mistake { .. }
  expect check_names(["a", "a"]) fails Mistake { message: "'a' is listed twice" }
}

expect parse_percent("100%") == 100
expect check_names(["sales.order_lines-2"]) succeeds
