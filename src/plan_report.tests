import ./random_scripts
import ./script

fn plan_of(text: Str) -> Plan { script.parse(text).setup.plan }

test "a table that nobody writes can't lag, even if it moves with another group" {
  plan = plan_of("function ship current pin_codes\nfunction browse reads pin_codes")
  expect describe_group(plan, 1).lines().last() == "    pin_codes  read by browse; never written"
}

test "a group is warned of lag for just the tables that it reads and another writes" (seed: Int) {
  plan = plan_of(random_scripts.storm(seed).declarations)
  for id, group in plan.groups {
    var can_lag = Set<Text>()
    for writer, function in plan.functions {
      if group.functions.has(writer) { continue }
      for reader in group.functions {
        can_lag.extend(plan.functions[reader].reads.filter(name => function.writes.has(name)))
      }
    }

    warnings = describe_group(plan, id).lines().filter(line => line.ends_with("may lag"))
    expect Set.of(warnings.map(line => "{line.trim().cut(' ').0}")) == can_lag
  }
}
