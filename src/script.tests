import random

const sample = """
  # Cues may come before the declarations that they use.
  at 0ms call order browse every 30ms for 100ms
  function order writes orders stock current prices takes 35ms
  function browse reads prices  # It may lag.
  routers east west
  latency 2ms

  at 5ms call browse via west
  at 1s move order
  at 2s retreat order browse limit 0.2s
  at 3s crash   east for 1m
  at 4s lose 30% between old new for 1s
  at 5s duplicate 5% from console for 2s
  at 6s delay 80ms to west for 3s
  """

test "a script with every kind of line" {
  script = parse(sample)
  expect script.setup.routers == ["east", "west"] and script.setup.latency == 2ms
  expect script.setup.plan.functions == [
    Function { name: "order", writes: ["orders", "stock"], current: ["prices"], takes: 35ms },
    Function { name: "browse", reads: ["prices"], takes: 20ms },
  ]

  expect script.cues.map(cue => cue.act) == [
    :call(Traffic { functions: [0, 1], via: none, rounds: 4, gap: 30ms }),
    :call(Traffic { functions: [1], via: 1 }),
    :order([0], :modern, none),
    :order([0, 1], :legacy, 200ms),
    :crash(:router(0), 1m),
    :fault(Fault { harm: :lose(30), links: :between(:system(:legacy), :system(:modern)) }, 1s),
    :fault(Fault { harm: :duplicate(5), links: :one_way(:console, none) }, 2s),
    :fault(Fault { harm: :delay(80ms), links: :one_way(none, :router(1)) }, 3s),
  ]

  expect script.cues[4].at == 3s and script.cues[4].text == "crash east for 1m"
}

fn complaint(lines: Str) -> Text {
  _ = parse("function f\n{lines}") catch error { return "{error.line}: {error.message}" }
  "none"
}

test complaint {
  "table t"                             => "2: expected function, routers, latency or at, not 'table'"
  "function f"                          => "2: there's already a function 'f'"
  "function g write t"                  => "2: expected one name, and then writes, current, reads or takes"
  "function g writes t t"               => "2: 't' is listed twice"
  "function g writes t reads t"         => "none"
  "routers"                             => "2: 'routers' needs at least one name"
  "routers old"                         => "2: 'old' is a reserved word"
  "routers a\nrouters b"                => "3: 'routers' is given twice"
  "latency 1ms\nlatency 2ms"            => "3: 'latency' is given twice"
  "at 1s"                               => "2: 'at' needs a time and an action"
  "at 1s move"                          => "2: name at least one function"
  "at 1s move g"                        => "2: there's no function 'g'"
  "at 1s call f via old"                => "2: there's no router 'old'"
  "at 1s call f every 5ms"              => "2: 'every' and 'for' go together"
  "at 1s crash old"                     => "2: say how long it lasts, as in 'for 200ms'"
  "at 1s crash r3 for 1s"               => "2: 'r3' isn't old, new, console or a router"
  "at 1s crash console for 1s"          => "2: only a system or a router can crash"
  "at 1s lose 5% between old"           => "2: 'between' needs two nodes, and no 'from' or 'to'"
  "at 1s lose 5% between old new to r1" => "2: 'between' needs two nodes, and no 'from' or 'to'"
  "at 1s stop f"                        => "2: expected call, move, retreat, crash, lose, duplicate or delay, not 'stop'"
  "at 1s lose 5% from r1 to r2"         => "2: those nodes never send each other messages"
}

test complaint {
  "at 1s move f limit 5ms"              => "none"
  "at 1s move f limit 4ms"              => "2: a limit has to be at least one latency, which is 5ms"
  "latency 1ms\nat 1s move f limit 1ms" => "none"
  "at 1s move f limit 0s"               => "2: '0s' has to be at least 1ms"
  "at 1s move f limit"                  => "2: 'limit' needs something after it"
  "at 1s move f limit 1s f"             => "2: 'limit' needs exactly one word after it"
  "at 1s move f limit 1s limit 2s"      => "2: 'limit' is given twice"
  "at 1s retreat limit 1s"              => "2: name at least one function"
  "at 1s call f limit 1s"               => "2: there's no function 'limit'"
  "function limit"                      => "2: 'limit' is a reserved word"
  "routers limit"                       => "2: 'limit' is a reserved word"
  "function g writes limit"             => "none"
}

// The word with a capital at each position whose bit is set.
fn with_capitals(word: Str, bits: Int) -> Text {
  List
    .filled_by(word.size, at => {
      letter = word[at..at + 1]
      if ((bits >> at) & 1) == 1 { letter.upper_ascii() } else { "{letter}" }
    })
    .join("")
}

test "no table is named like a keyword, in any clause, position or mix of capitals" {
  for word in ["write", "writes", "read", "reads", "take", "takes", "current"] {
    for bits in 0..1 << word.size {
      name = with_capitals(word, bits)
      for clause in ["writes", "current", "reads"] {
        for tables in [name, "t {name}", "{name} t", "t {name} t"] {
          // A real keyword between two tables starts a clause.
          if tables == "t {name} t" and name is "writes" | "current" | "reads" | "takes" {
            continue
          }

          said = complaint("function g {clause} {tables}")
          expect said.starts_with("2: ") and said.contains("'{name}'")
        }
      }
    }
  }
}

test complaint {
  "function g writes writer rewrite reads.old currents" => "none"
  "function read writes t\nrouters Take"                => "none"
}

test "a script means the same, and has the same line numbers, with any mix of line ends" (
  seed: Int,
) {
  var rng = random.new(seed), text = ""
  for line in sample.lines() {
    // A line feed straight after a lone carriage return would make one line's end of the two.
    ends: List<Text> = if line.is_empty() and text.ends_with("\r") {
      ["\r", "\r\n"]
    } else {
      ["\r", "\r\n", "\n"]
    }

    text += "{line}{ends[rng.below(ends.size)]}"
  }

  expect parse(text).cues == parse(sample).cues
  expect parse(text).setup.plan.functions == parse(sample).setup.plan.functions
  expect parse("{text}oops") fails ScriptError { line: 15, .. }
}
