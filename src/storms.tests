// Plays whole scripts with many faults, and has the audit check every rule on each.
import ./random_scripts { limited_storm, three_groups }
import ./run_report
import ./runs

// Besides the audit's rules, it expects the report to account for every call, change and pause.
fn expect_sound(text: Str, seed: Int = 1) {
  run = runs.play(text, seed, settles_by: 10s)
  groups = run.summary.groups
  expect groups.sum(group => group.answered + group.cut_off) == run.arrivals.size
  expect groups.all(group => group.copied_to.sum() == group.changes)
  report = run_report.describe_run(run.script, seed, run.summary, run.audit)
  expect report.count("paused for") == groups.sum(group => group.pauses.size)
}

const move_under_load = "at 0ms call a b c every 15ms for 120ms\nat 20ms move a\n"

test "a move survives each mishap at every millisecond" {
  move = each("{move_under_load}", move_under_load.replace("move a", "move a limit 40ms"))
  mishap = each(
    "crash old for 1ms",
    "crash old for 90ms",
    "crash new for 1ms",
    "crash new for 90ms",
    "crash r1 for 1ms",
    "lose 100% for 1ms",
    "lose 100% between old new for 90ms",
    "retreat c",
  )

  for ms in 15..90 { expect_sound(three_groups + "{move}at {ms}ms {mishap}") }
}

test "a retreat at any stage of a move survives a crash at any stage" {
  victim = each("old", "new")
  for retreat in 20..90 by 5 {
    for crash in 22..130 by 5 {
      cues = "at {retreat}ms retreat b\nat {crash}ms crash {victim} for 12ms"
      expect_sound(three_groups + move_under_load + cues)
    }
  }
}

test "every rule holds in a random storm of moves, retreats, crashes and faults" (seed: Int) {
  expect_sound(random_scripts.dense_storm(seed), seed)
}

test "every rule holds in storms with any functions, routers and lengths of call" (seed: Int) {
  expect_sound(random_scripts.storm(seed).text(), seed)
}

// Unlike the generated seeds, these are all tried on every run.
test "every rule holds in the first 1,000 storms with any functions, routers and lengths of call" {
  for seed in 0..1000 { expect_sound(random_scripts.storm(seed).text(), seed) }
}

test "every rule holds in storms with limits" (seed: Int) {
  expect_sound(limited_storm(seed), seed)
}

test "every rule holds in the first 1,000 storms with limits" {
  for seed in 0..1000 { expect_sound(limited_storm(seed), seed) }
}
