import ./script

fn plan_of(text: Str) -> Plan { script.parse(text).setup.plan }

test "a table that nobody writes can't lag, even if it moves with another group" {
  plan = plan_of("function ship current pin_codes\nfunction browse reads pin_codes")
  expect describe_group(plan, 1).lines().last() == "    pin_codes  read by browse; never written"
}
