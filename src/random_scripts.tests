// Makes the random scripts that tests share, which are called storms.
import random
import ./script

// A script's lines, by kind, so that a test can leave some out.
pub data Storm {
  declarations: Text = "",
  calls: Text = "",
  orders: Text = "",
  crashes: Text = "",
  faults: Text = "",
}

pub fn Storm.text(self) -> Text { @declarations + @calls + @orders + @crashes + @faults }

pub fn Storm.without_faults(self) -> Storm { Storm { ..self, crashes: "", faults: "" } }

// Keeps the crashes, and only the faults that hit every message. The others all draw on the same
// random numbers, so two runs that differ in one message would differ in which others are hit.
pub fn Storm.with_sure_faults(self) -> Storm {
  sure = @faults.lines().filter(line => line.contains(" 100% "))
  Storm { ..self, faults: sure.map(line => "{line}\n").join("") }
}

type Maker { rng: random.Rng, functions: List<Text>, routers: List<Text>, tick: Int }

// Everything is drawn: the functions and their tables, the routers, the latency, the calls, the
// orders and the faults. Every cue is over within 2s, and no call takes longer than 1s.
pub fn storm(seed: Int) -> Storm {
  var rng = random.new(seed)
  functions = List.filled_by(rng.between(1, 7), id => "f{id}")
  routers = List.filled_by(rng.between(1, 4), id => "r{id}")

  // Times that are multiples of 5ms or 10ms make many things happen in the same instant.
  tick = [1, 5, 10][rng.below(3)]
  var maker = Maker { rng, functions, routers, tick }
  maker.storm()
}

// Three groups: a chain of three functions, one writer, and one function that only reads.
pub const three_groups = """
  function a writes x reads z takes 7ms
  function b writes x y takes 30ms
  function c current y takes 12ms
  function d writes z reads x
  function e reads x z

  """

// Up to 40 orders, crashes and faults within a second, all on those three groups.
pub fn dense_storm(seed: Int) -> Text {
  functions: List<Text> = ["a", "b", "c", "d", "e"]
  var maker = Maker { rng: random.new(seed), functions, routers: ["r1", "r2"], tick: 1 }
  three_groups + maker.dense_cues()
}

pub fn limited_storm(seed: Int) -> Text { with_limits(storm(seed).text(), seed) }

// The two systems are also cut apart during a move, so that more pauses reach their limits.
pub fn limited_storm_with_cut(seed: Int) -> Text {
  text = storm(seed).text() + """
    function busy writes t0 takes 40ms
    at 0s call busy every 15ms for 900ms
    at 300ms move busy
    at {310 + seed.floor_mod(100)}ms lose 100% between old new for 200ms
    """
  with_limits(text, seed)
}

// Gives most of a script's orders a limit. Some are at or beside a bound that the rules care about.
pub fn with_limits(text: Str, seed: Int) -> Text {
  var rng = random.new(seed), limited = ""
  latency = script.parse(text).setup.latency.ms()
  for line in text.lines() {
    limited += line
    if (line.contains(" move ") or line.contains(" retreat ")) and rng.chance(0.8) {
      choices = [latency, latency * 3 - 1, latency * 3, latency * 4]
      limit = if rng.chance(0.3) {
        choices[rng.below(choices.size)]
      } else {
        latency * 3 + rng.below([10, 60][rng.below(2)]) * 5
      }

      limited += " limit {limit}ms"
    }

    limited += "\n"
  }

  limited
}

fn Maker.storm(edit self) -> Storm {
  var made = Storm {
    declarations: "routers {@routers.join(" ")}\nlatency {@span([10, 20, 100])}\n",
  }

  tables = @rng.between(1, 8)
  for name in copy @functions { made.declarations += @declare(name, tables) }
  for _ in 0..@rng.between(1, 5) { made.calls += @cue(@traffic()) }
  for _ in 0..@rng.between(1, 12) {
    made.orders += @cue("{@pick(["move", "retreat"])} {@some_functions()}")
  }

  nodes = @routers + ["old", "new", "old", "new"]
  for _ in 0..@rng.below(8) {
    made.crashes += @cue("crash {@pick(nodes)} for {@span([10, 80, 600])}")
  }

  for _ in 0..@rng.below(8) {
    made.faults += @cue("{@harm()} {@links()} for {@span([50, 600])}")
  }

  made
}

fn Maker.dense_cues(edit self) -> Text {
  var cues = "latency {@rng.between(1, 20)}ms\n"
  cues += "at 0ms call {@functions.join(" ")} every {@rng.between(15, 200)}ms"
  cues += " for {@rng.between(1, 1000)}ms\n"
  for _ in 0..@rng.between(1, 40) {
    act = @disturbance()
    cues += "at {@rng.below(900)}ms {act}\n"
  }

  cues
}

fn Maker.disturbance(edit self) -> Text {
  function = @pick(@functions)
  links = @pick(["", "", "between old new", "from old", "to new", "from console", "to r1"])
  lasts = "for {@rng.between(1, 300)}ms"
  match @rng.below(9) {
    0 | 1 => "move {function}"
    2 | 3 => "retreat {function}"
    4 | 5 => "crash {@pick(["old", "new"] + @routers)} for {@rng.between(1, 80)}ms"
    6 => "lose {@rng.between(10, 100)}% {links} {lasts}"
    7 => "duplicate {@rng.between(10, 100)}% {links} {lasts}"
    else => "delay {@rng.between(1, 400)}ms {links} {lasts}"
  }
}

fn Maker.pick(edit self, choices: [Text]) -> Text { choices[@rng.below(choices.size)] }

// A length of time, up to one of these numbers of milliseconds.
fn Maker.span(edit self, limits: [Int]) -> Text {
  limit = limits[@rng.below(limits.size)]
  "{@rng.between(1, limit / @tick) * @tick}ms"
}

fn Maker.cue(edit self, act: Str) -> Text { "at {@rng.below(1000 / @tick) * @tick}ms {act}\n" }

fn Maker.declare(edit self, name: Str, tables: Int) -> Text {
  var line = "function {name} takes {@span([30, 30, 200, 1000])}"
  for (clause, share) in [("writes", 0.25), ("current", 0.1), ("reads", 0.4)] {
    used = List.filled_by(tables, id => "t{id}").filter(_ => @rng.chance(share))
    if not used.is_empty() { line += " {clause} {used.join(" ")}" }
  }

  "{line}\n"
}

// A name may come twice.
fn Maker.some_functions(edit self) -> Text {
  List.filled_by(@rng.between(1, 3), _ => @pick(@functions)).join(" ")
}

fn Maker.traffic(edit self) -> Text {
  var act = "call {@some_functions()}"
  if @rng.chance(0.4) { act += " via {@pick(@routers)}" }
  if @rng.chance(0.8) {
    act += " every {@rng.between(2, 12) * 10}ms for {@span([1000])}"
  }

  act
}

fn Maker.harm(edit self) -> Text {
  percent = if @rng.chance(0.3) { 100 } else { @rng.between(10, 99) }
  @pick(["lose {percent}%", "duplicate {percent}%", "delay {@span([30, 400])}"])
}

fn Maker.links(edit self) -> Text {
  (system, peer) = if @rng.chance(0.5) { ("old", "new") } else { ("new", "old") }
  node = @pick(@routers + ["console", peer, peer])
  @pick([
    "",
    "from {system}",
    "to {system}",
    "from {node}",
    "to {node}",
    "from {system} to {node}",
    "from {node} to {system}",
    "between {system} {node}",
  ])
}
