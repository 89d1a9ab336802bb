import cli
import io
import system
import ./plan_report
import ./script { Script, ScriptError }

// Simulates moving an application's functions from an old system to a new one.
type Command =
  | plan(script: cli.FileOrDash)  // show which functions have to move together, and why

Command is cli.Cli

fn load(file: cli.FileOrDash) -> Script {
  reader = io.reader_or_stdin(file.path())

  // A bad byte is harmless in a comment, and anywhere else it's refused with its line's number.
  script.parse(reader.read_all().utf8_lossy())
}

fn execute(command: Command) -> u8 {
  match command {
    :plan(file) => {
      print(plan_report.describe_plan(load(file).setup.plan))
      0
    }
  }
}

fn print(text: Str) {
  for line in text.lines() { Console.print(line) }
}

fn main() -> u8 {
  command = cli.read<Command>("cutover") catch e { return cli.report(e) }
  execute(command) catch failure {
    match failure {
      ScriptError(e) => io.report(2, "cutover: line {e.line}: {system.unquoted_line(e.message)}")
      io.Error(e) => io.report(2, "cutover: {e}")
    }
  }
}
