import random

const sample = """
  # Cues may come before the declarations that they use.
  at 0ms call order browse every 30ms for 100ms
  function order writes orders stock current prices takes 35ms
  function browse reads prices  # It may lag.
  routers east west
  latency 2ms

  at 5ms call browse via west
  at 1s move order
  at 2s retreat order browse limit 0.2s
  at 3s crash   east for 1m
  at 4s lose 30% between old new for 1s
  at 5s duplicate 5% from console for 2s
  at 6s delay 80ms to west for 3s
  """

test "a script with every kind of line" {
  script = parse(sample)
  expect script.setup.routers == ["east", "west"] and script.setup.latency == 2ms
  expect script.setup.plan.functions == [
    Function { name: "order", writes: ["orders", "stock"], current: ["prices"], takes: 35ms },
    Function { name: "browse", reads: ["prices"], takes: 20ms },
  ]

  expect script.cues.map(cue => cue.act) == [
    :call(Traffic { functions: [0, 1], via: none, rounds: 4, gap: 30ms }),
    :call(Traffic { functions: [1], via: 1 }),
    :order([0], :modern, none),
    :order([0, 1], :legacy, 200ms),
    :crash(:router(0), 1m),
    :fault(Fault { harm: :lose(30), links: :between(:system(:legacy), :system(:modern)) }, 1s),
    :fault(Fault { harm: :duplicate(5), links: :one_way(:console, none) }, 2s),
    :fault(Fault { harm: :delay(80ms), links: :one_way(none, :router(1)) }, 3s),
  ]

  expect script.cues[4].at == 3s and script.cues[4].text == "crash east for 1m"
}

fn complaint(lines: Str) -> Text {
  _ = parse("function f\n{lines}") catch error { return "{error.line}: {error.message}" }
  "none"
}

test complaint {
  "table t"                             => "2: expected function, routers, latency or at, not 'table'"
  "function f"                          => "2: there's already a function 'f'"
  "function g write t"                  => "2: expected one name, and then writes, current, reads or takes"
  "function g writes t t"               => "2: 't' is listed twice"
  "function g writes t reads t"         => "none"
  "routers"                             => "2: 'routers' needs at least one name"
  "routers old"                         => "2: 'old' is a reserved word"
  "routers a\nrouters b"                => "3: 'routers' is given twice"
  "latency 1ms\nlatency 2ms"            => "3: 'latency' is given twice"
  "at 1s"                               => "2: 'at' needs a time and an action"
  "at 1s move"                          => "2: name at least one function"
  "at 1s move g"                        => "2: there's no function 'g'"
  "at 1s call f via old"                => "2: there's no router 'old'"
  "at 1s call f every 5ms"              => "2: 'every' and 'for' go together"
  "at 1s crash old"                     => "2: say how long it lasts, as in 'for 200ms'"
  "at 1s crash r3 for 1s"               => "2: 'r3' isn't old, new, console or a router"
  "at 1s crash console for 1s"          => "2: only a system or a router can crash"
  "at 1s lose 5% between old"           => "2: 'between' needs two nodes, and no 'from' or 'to'"
  "at 1s lose 5% between old new to r1" => "2: 'between' needs two nodes, and no 'from' or 'to'"
  "at 1s stop f"                        => "2: expected call, move, retreat, crash, lose, duplicate or delay, not 'stop'"
  "at 1s lose 5% from r1 to r2"         => "2: those nodes never send each other messages"
}

test complaint {
  "at 1s move f limit 5ms"              => "none"
  "at 1s move f limit 4ms"              => "2: a limit has to be at least one latency, which is 5ms"
  "latency 1ms\nat 1s move f limit 1ms" => "none"
  "at 1s move f limit 0s"               => "2: '0s' has to be at least 1ms"
  "at 1s move f limit"                  => "2: 'limit' needs something after it"
  "at 1s move f limit 1s f"             => "2: 'limit' needs exactly one word after it"
  "at 1s move f limit 1s limit 2s"      => "2: 'limit' is given twice"
  "at 1s retreat limit 1s"              => "2: name at least one function"
  "at 1s call f limit 1s"               => "2: there's no function 'limit'"
  "function limit"                      => "2: 'limit' is a reserved word"
  "routers limit"                       => "2: 'limit' is a reserved word"
  "function g writes limit"             => "none"
}

// The word with a capital at each position whose bit is set.
fn with_capitals(word: Str, bits: Int) -> Text {
  List
    .filled_by(word.size, at => {
      letter = word[at..at + 1]
      if ((bits >> at) & 1) == 1 { letter.upper_ascii() } else { "{letter}" }
    })
    .join("")
}

test "no table is named like a keyword, in any clause, position or mix of capitals" {
  for word in ["write", "writes", "read", "reads", "take", "takes", "current"] {
    for bits in 0..1 << word.size {
      name = with_capitals(word, bits)
      for clause in ["writes", "current", "reads"] {
        for tables in [name, "t {name}", "{name} t", "t {name} t"] {
          // A real keyword between two tables starts a clause.
          if tables == "t {name} t" and name is "writes" | "current" | "reads" | "takes" {
            continue
          }

          said = complaint("function g {clause} {tables}")
          expect said.starts_with("2: ") and said.contains("'{name}'")
        }
      }
    }
  }
}

test complaint {
  "function g writes writer rewrite reads.old currents" => "none"
  "function read writes t\nrouters Take"                => "none"
}

// A script of functions, and each table that it names, in order, with its line's number. The
// functions are F0, f0, F1, f1 and so on, since only tables ignore capitals.
fn mixed_spellings(seed: Int) -> (Text, List<(Int, Text)>) {
  var rng = random.new(seed), text = "", mentions = List<(Int, Text)>()
  for at in 0..rng.between(1, 5) {
    text += "function {["F", "f"][at % 2]}{at / 2}"
    for clause in ["writes", "current", "reads"] {
      words = ["ab", "a.b", "c-1", "d_e"].filter(_ => rng.chance(0.2))
      if not words.is_empty() { text += " {clause}" }
      for word in words {
        name = with_capitals(word, if rng.chance(0.7) { seed % 8 } else { rng.below(8) })
        text += " {name}"
        mentions.push((at + 1, name))
      }
    }

    text += "\n"
  }

  (text, mentions)
}

// The line on which a table is first spelled a second way, and both spellings.
fn first_clash(mentions: [(Int, Text)]) -> (Int, Text, Text)? {
  for at, (line, second) in mentions {
    for (_, first) in mentions[..at] {
      if first != second and first.equals_no_case_ascii(second) { return (line, first, second) }
    }
  }

  none
}

test "a script is refused at the first line that spells a table a second way, and only then" {
  var refused = 0
  for seed in 0..2000 {
    (text, mentions) = mixed_spellings(seed)
    said = complaint(text)
    if first_clash(mentions) is some((line, first, second)) {
      expect said.starts_with("{line + 1}: ")
      expect said.contains("'{first}'") and said.contains("'{second}'")
      refused += 1
    } else {
      expect said == "none"
    }
  }

  expect 500 <= refused <= 1500
}

test "a script means the same, and has the same line numbers, with any mix of line ends" (
  seed: Int,
) {
  var rng = random.new(seed), text = ""
  for line in sample.lines() {
    // A line feed straight after a lone carriage return would make one line's end of the two.
    ends: List<Text> = if line.is_empty() and text.ends_with("\r") {
      ["\r", "\r\n"]
    } else {
      ["\r", "\r\n", "\n"]
    }

    text += "{line}{ends[rng.below(ends.size)]}"
  }

  expect parse(text).cues == parse(sample).cues
  expect parse(text).setup.plan.functions == parse(sample).setup.plan.functions
  expect parse("{text}oops") fails ScriptError { line: 15, .. }
}
