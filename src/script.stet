// Reads a script: the team's list of functions, and what happens when. README.md has the format.
import ./network { Fault, Harm, Links }
import ./plan { Function, FunctionId, Plan }
import ./protocol { Node, RouterId, Setup }
import ./replica { Side }
import ./words { Clauses, Mistake, check_names, only_word, parse_percent, parse_span, parse_time }

pub data Script { setup: Setup, cues: List<Cue> }

// A line that starts with `at`. Its text is what follows the time.
pub data Cue { at: Duration, act: Act, text: Text }

pub type Act =
  | call(Traffic)
  | order(List<FunctionId>, target: Side, limit: Duration?)
  | crash(Node, lasts: Duration)
  | fault(Fault, lasts: Duration)

pub fn Act.limit(self) -> Duration? {
  if self is :order(_, _, limit) { limit } else { none }
}

// Each function is called once in each round.
pub data Traffic {
  functions: List<FunctionId>,
  via: RouterId?,
  rounds: Size = 1,
  gap: Duration = 0s,
}

pub data ScriptError { line: Size, message: Text }

// A function or a router with one of these names couldn't be told from a keyword or another node.
const reserved: List<Text> = [
  "old", "new", "console", "via", "every", "for", "from", "to", "between", "limit",
]

// A table with one of these names, in any capitals, is a keyword that was mistyped.
const like_keywords: List<Text> = ["write", "writes", "read", "reads", "take", "takes", "current"]

// The declarations, which may come anywhere in the script.
data Declarations {
  functions: List<Function> = [],
  function_ids: Map<Text, FunctionId> = Map(),
  table_spellings: Map<Text, Text> = Map(),  // By the name in lower case.
  routers: List<Text>? = none,
  latency: Duration? = none,
}

pub fn parse(text: Str) -> Script {
  var declared = Declarations {}
  each_line(text, (keyword, rest) => if keyword != "at" { declared.add(keyword, rest) })

  var setup = Setup { plan: Plan(declared.functions) }
  if declared.routers is some(routers) { setup.routers = routers }
  if declared.latency is some(latency) { setup.latency = latency }

  names = Names { functions: declared.function_ids, routers: setup.routers, latency: setup.latency }
  var cues = List<Cue>()
  each_line(text, (keyword, rest) => if keyword == "at" { cues.push(names.parse_cue(rest)) })
  Script { setup, cues }
}

// Passes on the first word and the other words of each line that has any.
fn each_line(text: Str, handle: fn(Str, [Text]) fails Mistake) {
  // `lines` doesn't know that a lone carriage return ends one.
  with_line_feeds = text.replace("\r\n", "\n").replace("\r", "\n")
  for index, line in with_line_feeds.trim_prefix("\u{feff}").lines() {
    parts = line.cut('#').0.words().map(word => "{word}")
    if parts.is_empty() { continue }
    handle(parts[0], parts[1..]) catch mistake {
      fail ScriptError { line: index + 1, message: mistake.message }
    }
  }
}

fn Declarations.add(edit self, keyword: Str, rest: [Text]) {
  match keyword {
    "function" => {
      function = parse_function(rest)
      if @function_ids.has(function.name) {
        fail Mistake { message: "there's already a function '{function.name}'" }
      }

      for name in function.tied_tables() + function.reads { @add_table(name) }
      @function_ids[function.name] = @functions.size
      @functions.push(function)
    }
    "routers" => {
      if @routers is not none { fail Mistake { message: "'routers' is given twice" } }
      if rest.is_empty() {
        fail Mistake { message: "'routers' needs at least one name" }
      }

      check_new_names(rest)
      @routers = copy rest
    }
    "latency" => {
      if @latency is not none { fail Mistake { message: "'latency' is given twice" } }
      @latency = parse_span(only_word(keyword, rest))
    }
    else => fail Mistake { message: "expected function, routers, latency or at, not '{keyword}'" }
  }
}

// The team's database ignores capitals, so the plan would take one table for two.
fn Declarations.add_table(edit self, name: Text) {
  first = @table_spellings.get_or_insert(name.lower_ascii(), name)
  if first != name {
    fail Mistake { message: "the tables '{first}' and '{name}' differ only in capitals" }
  }
}

fn check_new_names(names: [Text]) {
  check_names(names)
  for name in names {
    if reserved.has(name) { fail Mistake { message: "'{name}' is a reserved word" } }
  }
}

fn check_table_names(names: [Text]) {
  for name in names {
    if like_keywords.has(name.lower_ascii()) {
      fail Mistake { message: "'{name}' looks like a keyword, so it can't be a table's name" }
    }
  }

  check_names(names)
}

fn parse_function(rest: [Text]) -> Function {
  clauses = Clauses(rest, ["writes", "current", "reads", "takes"])
  [name] = clauses.subjects
    else fail Mistake { message: "expected one name, and then writes, current, reads or takes" }
  check_new_names(clauses.subjects)
  for keyword in ["writes", "current", "reads"] { check_table_names(clauses.words(keyword)) }
  var function = Function {
    name,
    writes: clauses.words("writes"),
    current: clauses.words("current"),
    reads: clauses.words("reads"),
  }

  if clauses.span("takes") is some(takes) { function.takes = takes }
  function
}

// What a cue can refer to, or has to fit.
data Names { functions: Map<Text, FunctionId>, routers: List<Text>, latency: Duration }

fn Names.parse_cue(self, parts: [Text]) -> Cue {
  [when, verb, ..] = parts else fail Mistake { message: "'at' needs a time and an action" }
  Cue { at: parse_time(when), act: @parse_act(verb, parts[2..]), text: parts[1..].join(" ") }
}

fn Names.parse_act(self, verb: Str, rest: [Text]) -> Act {
  match verb {
    "call" => :call(@parse_traffic(rest))
    "move" => @parse_order(rest, :modern)
    "retreat" => @parse_order(rest, :legacy)
    "crash" => {
      clauses = Clauses(rest, ["for"])
      node = @find_node(only_word(verb, clauses.subjects))
      if node == :console {
        fail Mistake { message: "only a system or a router can crash" }
      }

      :crash(node, parse_lasts(clauses))
    }
    "lose" => @parse_fault(verb, rest, amount => :lose(parse_percent(amount)))
    "duplicate" => @parse_fault(verb, rest, amount => :duplicate(parse_percent(amount)))
    "delay" => @parse_fault(verb, rest, amount => :delay(parse_span(amount)))
    else => fail Mistake {
      message: "expected call, move, retreat, crash, lose, duplicate or delay, not '{verb}'",
    }
  }
}

fn Names.parse_order(self, rest: [Text], target: Side) -> Act {
  clauses = Clauses(rest, ["limit"])
  functions = @find_functions(clauses.subjects)
  limit = clauses.span("limit")

  // Even with no calls to drain, a handover takes that long.
  if limit is some(length) and length < @latency {
    fail Mistake { message: "a limit has to be at least one latency, which is {@latency}" }
  }

  :order(functions, target, limit)
}

fn Names.parse_traffic(self, rest: [Text]) -> Traffic {
  clauses = Clauses(rest, ["via", "every", "for"])
  functions = @find_functions(clauses.subjects)
  via = clauses.word("via").map(name => @find_router(name))
  match (clauses.span("every"), clauses.span("for")) {
    (none, none) => Traffic { functions, via }
    (some(gap), some(lasts)) => Traffic {
      functions,
      via,
      rounds: lasts.ms().ceil_div(gap.ms()),
      gap,
    }
    else => fail Mistake { message: "'every' and 'for' go together" }
  }
}

fn Names.parse_fault(
  self,
  verb: Str,
  rest: [Text],
  parse_harm: fn(Str) -> Harm fails Mistake,
) -> Act {
  clauses = Clauses(rest, ["from", "to", "between", "for"])
  harm = parse_harm(only_word(verb, clauses.subjects))
  from = clauses.word("from").map(name => @find_node(name))
  to = clauses.word("to").map(name => @find_node(name))
  links: Links = match clauses.words("between") {
    [] => :one_way(from, to)
    [a, b] if from is none and to is none => :between(@find_node(a), @find_node(b))
    else => fail Mistake { message: "'between' needs two nodes, and no 'from' or 'to'" }
  }

  // A fault on a link that doesn't exist would look like one that the nodes had survived.
  if links is :one_way(some(a), some(b)) | :between(a, b) and not are_linked(a, b) {
    fail Mistake { message: "those nodes never send each other messages" }
  }

  :fault(Fault { harm, links }, parse_lasts(clauses))
}

fn are_linked(a: Node, b: Node) -> Bool { a != b and (a is :system(_) or b is :system(_)) }

// Every fault has an end, so that every run has one.
fn parse_lasts(clauses: Clauses) -> Duration {
  clauses.span("for") else fail Mistake { message: "say how long it lasts, as in 'for 200ms'" }
}

fn Names.find_functions(self, names: [Text]) -> List<FunctionId> {
  if names.is_empty() { fail Mistake { message: "name at least one function" } }
  names.map(name => @functions.get(name)
    else fail Mistake { message: "there's no function '{name}'" })
}

fn Names.find_router(self, name: Str) -> RouterId {
  @routers.find(name) else fail Mistake { message: "there's no router '{name}'" }
}

fn Names.find_node(self, name: Str) -> Node {
  if name == "console" { return :console }
  if Side.all.first_where(side => side.text == name) is some(side) { return :system(side) }
  :router(@routers.find(name)
    else fail Mistake { message: "'{name}' isn't old, new, console or a router" })
}
