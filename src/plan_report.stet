// Explains each group: what's in it, what ties it together, and what it reads from outside.
import unicode
import ./plan { GroupId, Plan }

pub fn describe_plan(plan: Plan) -> Text {
  var text = "{headline(plan)}\n"
  for group in 0..plan.groups.size { text += "\n{describe_group(plan, group)}" }
  text
}

pub fn headline(plan: Plan) -> Text {
  functions = plan.functions.size.with_noun("function", "functions")
  "{functions} in {plan.groups.size.with_noun("group", "groups")}"
}

// The names of a group's functions that use a table, by how they use it.
data Users { writers: List<Text> = [], current: List<Text> = [], readers: List<Text> = [] }

pub fn describe_group(plan: Plan, id: GroupId) -> Text {
  group = plan.groups[id]
  var own = List<List<Text>>(), outside = List<List<Text>>()
  for name, users in users_by_table(plan, id) {
    if group.tables.has(name) {
      own.push([name, describe_ties(users)])
    } else {
      outside.push([name, "read by {users.readers.join(", ")}; {describe_source(plan, name)}"])
    }
  }

  members = group.functions.map(function => plan.functions[function].name)
  "Group {id + 1}: {members.join(", ")}\n"
    + section("Tables that move with it", own)
    + section("Other tables that it reads", outside)
}

fn users_by_table(plan: Plan, group: GroupId) -> Map<Text, Users> {
  var users = Map<Text, Users>()
  for id in plan.groups[group].functions {
    function = plan.functions[id]
    for name in function.writes {
      users.get_or_insert(name, Users {}).writers.push(function.name)
    }

    for name in function.current {
      users.get_or_insert(name, Users {}).current.push(function.name)
    }

    for name in function.reads {
      users.get_or_insert(name, Users {}).readers.push(function.name)
    }
  }

  users
}

fn describe_ties(users: Users) -> Text {
  var ties = List<Text>()
  if not users.writers.is_empty() { ties.push("written by {users.writers.join(", ")}") }
  if not users.current.is_empty() { ties.push("needed current by {users.current.join(", ")}") }
  ties.join("; ")
}

fn describe_source(plan: Plan, name: Text) -> Text {
  if not plan.written_tables.has(name) { return "never written" }
  "moves with group {plan.group_of_table[name] + 1}, so it may lag"
}

// A title and a table under it, or nothing if there are no rows.
pub fn section(title: Str, rows: [List<Text>]) -> Text {
  if rows.is_empty() { return "" }
  "  {title}\n" + unicode.format_table(rows, []).lines().map(line => "    {line}\n").join("")
}
