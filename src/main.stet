import cli
import io
import system
import ./audit { Audit }
import ./plan_report
import ./run_report
import ./script { Script, ScriptError }
import ./summary { Summary }
import ./trace_report
import ./world

// Simulates moving an application's functions from an old system to a new one.
type Command =
  | plan(script: cli.FileOrDash)             // show which functions have to move together, and why
  | run(script: cli.FileOrDash, RunOptions)  // play the script, and explain each group's pauses

data RunOptions {
  seed: Int = 1,  // decides which messages the faults hit
  trace: Bool,    // print every step before the report
}

Command is cli.Cli
RunOptions is cli.Cli

fn load(file: cli.FileOrDash) -> Script {
  reader = io.reader_or_stdin(file.path())

  // A bad byte is harmless in a comment, and anywhere else it's refused with its line's number.
  script.parse(reader.read_all().utf8_lossy())
}

fn execute(command: Command) -> u8 {
  match command {
    :plan(file) => {
      print(plan_report.describe_plan(load(file).setup.plan))
      0
    }
    :run(file, options) => if run(load(file), options) { 0 } else { 1 }
  }
}

// Returns whether every rule held.
fn run(script: Script, options: RunOptions) -> Bool {
  setup = script.setup
  var audit = Audit(setup.plan), summary = Summary(setup)
  cluster = world.play(script, options.seed, (now, happening, nodes) => {
    if options.trace and trace_report.line(setup, now, happening) is some(line) {
      Console.print(line)
    }

    audit.observe(setup.plan, now, happening, nodes)
    summary.observe(setup, now, happening)
  })

  audit.finish(setup.plan, cluster)
  if options.trace { Console.print("") }
  print(run_report.describe_run(script, options.seed, summary, audit))
  audit.breaches.is_empty()
}

fn print(text: Str) {
  for line in text.lines() { Console.print(line) }
}

fn main() -> u8 {
  command = cli.read<Command>("cutover") catch e { return cli.report(e) }
  execute(command) catch failure {
    match failure {
      ScriptError(e) => io.report(2, "cutover: line {e.line}: {system.unquoted_line(e.message)}")
      io.Error(e) => io.report(2, "cutover: {e}")
    }
  }
}
