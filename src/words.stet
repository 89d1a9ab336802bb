// The parts that a script's lines are made of: clauses, names, lengths of time and percentages.
import time
import ./network { Percent }

// What's wrong with a line, in words for its author.
pub data Mistake { message: Text }

// This keeps the simulated clock far from the end of its range.
const longest_time = 24h * 365

// A line's words, divided at its keywords. Those before the first keyword are its subjects.
pub type Clauses { pub readonly subjects: List<Text>, by_keyword: Map<Text, List<Text>> }

pub fn Clauses.new(words: [Text], keywords: [Str]) -> Clauses {
  var subjects = List<Text>(), by_keyword = Map<Text, List<Text>>(), open: Text? = none
  for word in words {
    if keywords.has(word) {
      if by_keyword.has(word) { fail Mistake { message: "'{word}' is given twice" } }
      if open is some(keyword) and by_keyword[keyword].is_empty() {
        fail Mistake { message: "'{keyword}' needs something after it, and '{word}' is a keyword" }
      }

      by_keyword[word] = []
      open = word
    } else if open is some(keyword) {
      by_keyword[keyword].push(word)
    } else {
      subjects.push(word)
    }
  }

  if open is some(keyword) and by_keyword[keyword].is_empty() {
    fail Mistake { message: "'{keyword}' needs something after it" }
  }

  Clauses { subjects, by_keyword }
}

// The words after a keyword. There are none if the line doesn't have it.
pub fn Clauses.words(self, keyword: Str) -> [Text] {
  if @by_keyword.get(keyword) is some(values) { values } else { [] }
}

pub fn Clauses.word(self, keyword: Str) -> Text? {
  only_word(keyword, try @by_keyword.get(keyword))
}

// The length of time after a keyword, which can't be zero.
pub fn Clauses.span(self, keyword: Str) -> Duration? { parse_span(try @word(keyword)) }

pub fn only_word(keyword: Str, words: [Text]) -> Text {
  [word] = words else fail Mistake { message: "'{keyword}' needs exactly one word after it" }
  word
}

pub fn parse_time(word: Str) -> Duration {
  parsed = time.parse_duration(word)
    else fail Mistake { message: "'{word}' isn't a time, such as 250ms or 2s" }
  if not 0s <= parsed <= longest_time or parsed.round_down(1ms) != parsed {
    fail Mistake { message: "'{word}' has to be whole milliseconds, from 0 to a year" }
  }

  parsed
}

pub fn parse_span(word: Str) -> Duration {
  span = parse_time(word)
  if span == 0s { fail Mistake { message: "'{word}' has to be at least 1ms" } }
  span
}

pub fn parse_percent(word: Str) -> Percent {
  if word.strip_suffix("%")?.to_int() is some(number) and Percent.of(number) is some(percent) {
    return percent
  }

  fail Mistake { message: "'{word}' isn't a whole percentage from 0% to 100%" }
}

// Punctuation is refused so that "orders, stock" can't silently name a table called "orders,".
pub fn check_names(names: [Text]) {
  var seen = Set<Text>()
  for name in names {
    if not name.bytes.all(byte => byte.is_letter() or byte.is_digit() or byte is '_' | '-' | '.') {
      fail Mistake { message: "'{name}' isn't a name: use ASCII letters, digits, _, - and ." }
    }

    if not seen.add(name) { fail Mistake { message: "'{name}' is listed twice" } }
  }
}
