// The parts that a script's lines are made of: clauses, names, lengths of time and percentages.
import time
import ./network { Percent }

// What's wrong with a line, in words for its author.
pub data Mistake { message: Text }

// This keeps the simulated clock far from the end of its range.
const longest_time = 24h * 365

// A line's words, divided at its keywords. Those before the first keyword are its subjects.
pub type Clauses { pub readonly subjects: List<Text>, by_keyword: Map<Text, List<Text>> }

pub fn Clauses.new(words: [Text], keywords: [Str]) -> Clauses {
  var subjects = List<Text>(), by_keyword = Map<Text, List<Text>>(), open: Text? = none
  for word in words {
    if keywords.has(word) {
      if by_keyword.has(word) { fail Mistake { message: "'{word}' is given twice" } }
      if open is some(keyword) and by_keyword[keyword].is_empty() {
        fail Mistake { message: "'{keyword}' needs something after it, and '{word}' is a keyword" }
      }

      by_keyword[word] = []
      open = word
    } else if open is some(keyword) {
      by_keyword[keyword].push(word)
    } else {
      subjects.push(word)
    }
  }

  if open is some(keyword) and by_keyword[keyword].is_empty() {
    fail Mistake { message: "'{keyword}' needs something after it" }
  }

  Clauses { subjects, by_keyword }
}

// The words after a keyword. There are none if the line doesn't have it.
pub fn Clauses.words(self, keyword: Str) -> [Text] {
  if @by_keyword.get(keyword) is some(values) { values } else { [] }
}

pub fn Clauses.word(self, keyword: Str) -> Text? {
  only_word(keyword, try @by_keyword.get(keyword))
}

// The length of time after a keyword, which can't be zero.
pub fn Clauses.span(self, keyword: Str) -> Duration? { parse_span(try @word(keyword)) }

pub fn only_word(keyword: Str, words: [Text]) -> Text {
  [word] = words else fail Mistake { message: "'{keyword}' needs exactly one word after it" }
  word
}

pub fn parse_time(word: Str) -> Duration {
  parsed = time.parse_duration(word)
    else fail Mistake { message: "'{word}' isn't a time, such as 250ms or 2s" }
  if not 0s <= parsed <= longest_time or exact_nanos(word) != parsed.ms() * 1_000_000 {
    fail Mistake { message: "'{word}' has to be whole milliseconds, from 0 to a year" }
  }

  parsed
}

// The library drops what's finer than a microsecond, so this adds up a valid time's numbers again.
// It's none if any of them isn't whole nanoseconds.
fn exact_nanos(word: Str) -> Int? {
  runs = word.bytes.chunks_by(is_in_number)
  var total = 0
  for at in 1..runs.size {
    if not is_in_number(runs[at - 1][0]) { continue }

    // ISO 8601 has capitals, and a T between the days and the hours.
    unit = runs[at].utf8_lossy().lower_ascii()
    total += try exact_product(runs[at - 1], nanos_in(unit.trim_suffix("t")))
  }

  total
}

// This asks the library, so that there's no second list of its units to keep. It would round 1ns
// down to nothing, but a thousand of any unit are as many microseconds as one is nanoseconds.
fn nanos_in(unit: Str) -> Int {
  thousand = time.parse_duration("1000{unit}") else panic("a valid time only has valid units")
  thousand.micros()
}

fn is_in_number(byte: u8) -> Bool { byte.is_digit() or byte == '.' }

// Multiplies a decimal with any number of places, or returns none if that leaves a fraction.
fn exact_product(decimal: [u8], factor: Int) -> Int? {
  (whole, fraction) = decimal.cut('.')
  var carry = 0
  for digit in reverse (fraction else []) {
    carry += Int(digit - '0') * factor
    if carry % 10 != 0 { return none }
    carry /= 10
  }

  if whole.is_empty() { carry } else { carry + (try whole.to_int()) * factor }
}

pub fn parse_span(word: Str) -> Duration {
  span = parse_time(word)
  if span == 0s { fail Mistake { message: "'{word}' has to be at least 1ms" } }
  span
}

pub fn parse_percent(word: Str) -> Percent {
  if word.strip_suffix("%")?.to_int() is some(number) and Percent.of(number) is some(percent) {
    return percent
  }

  fail Mistake { message: "'{word}' isn't a whole percentage from 0% to 100%" }
}

// Punctuation is refused so that "orders, stock" can't silently name a table called "orders,".
pub fn check_names(names: [Text]) {
  var seen = Set<Text>()
  for name in names {
    if not name.bytes.all(byte => byte.is_letter() or byte.is_digit() or byte is '_' | '-' | '.') {
      fail Mistake { message: "'{name}' isn't a name: use ASCII letters, digits, _, - and ." }
    }

    if not seen.add(name) { fail Mistake { message: "'{name}' is listed twice" } }
  }
}
