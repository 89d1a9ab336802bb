import server/scenarios { run_command }
import ../main { with_tool }

const readme: Str = embed "../../README.md"
const payments: Str = embed "../../examples/payments.cutover"

// The text as a whole block of code in Markdown.
fn as_block(text: Str) -> Text {
  lines = text.lines().map(line => if line.is_empty() { "\n" } else { "    {line}\n" })
  "\n\n{lines.join("")}\n"
}

test "the README shows its script whole, and the report that it really gives" with scenarios {
  expect readme.contains(as_block(payments))
  with_tool(() => {
    result = run_command("run -", input: payments)
    expect result.exit_code == 0 and readme.contains(as_block(result.stdout))
  })
}
