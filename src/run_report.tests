import ./cluster { Cluster }
import ./helpers { new_system, shop }

test "a broken rule is shown with its first breach" {
  var audit = Audit(shop().plan)
  for now in [1s, 2s] {
    audit.observe(shop().plan, now, :noted(new_system, 0, :took_over), Cluster(shop()))
  }

  expect verdicts(audit).lines()[1]
    == "  BROKEN  {Rule.one_writer.text}: at 1s, new took group 1 before it was given up"
}
