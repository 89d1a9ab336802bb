// Plays a script for a test. Every run is audited, and fails the test if it breaks a rule.
import ./audit { Audit }
import ./cluster { Cluster }
import ./plan { GroupId }
import ./protocol { Call }
import ./script { Script }
import ./summary { Summary }
import ./world { Happening }

// A call that was answered, and how long it takes when nothing holds it up.
pub data Answer { call: Call, arrived: Duration, at: Duration, usual: Duration }

pub fn Answer.delay(self) -> Duration { @at - @arrived - @usual }

pub data Run {
  script: Script,
  cluster: Cluster,  // The nodes as the run left them.
  audit: Audit,
  summary: Summary,
  arrivals: Map<Call, Duration>,
  answers: List<Answer>,
}

pub fn Run.answers_in(self, group: GroupId) -> List<Answer> {
  @answers.filter(answer => @script.setup.plan.group_of[answer.call.function] == group)
}

// If `settles_by` is given, the test also fails if anything happens after that.
pub fn play(text: Str, seed: Int = 1, settles_by: Duration? = none) -> Run {
  watch(text, seed, settles_by, (_, _, _) => {})
}

// The same, for a test that has to see each happening, or the nodes just after it.
pub fn watch(
  text: Str,
  seed: Int,
  settles_by: Duration?,
  look: fn(Duration, Happening, Cluster),
) -> Run {
  parsed = script.parse(text)
  setup = parsed.setup
  var checker = Audit(setup.plan), figures = Summary(setup)
  var arrivals = Map<Call, Duration>(), answers = List<Answer>()
  ended = world.play(parsed, seed, (now, happening, nodes) => {
    if settles_by is some(deadline) and now > deadline {
      panic("the run should have settled by now:\n{text}")
    }

    if happening is :arrived(call) { arrivals[call] = now }
    if happening is :noted(_, _, :answered(call)) {
      usual = setup.latency + setup.plan.functions[call.function].takes + setup.latency
      answers.push(Answer { call, arrived: arrivals[call], at: now, usual })
    }

    checker.observe(setup.plan, now, happening, nodes)
    figures.observe(setup, now, happening)
    look(now, happening, nodes)
  })

  checker.finish(setup.plan, ended)
  expect checker.breaches.values().map(breach => "{breach}, with seed {seed}, in:\n{text}") == []
  Run { script: parsed, cluster: ended, audit: checker, summary: figures, arrivals, answers }
}
