test "writers and current readers of a table move together, through any chain of tables" {
  plan = Plan([
    Function { name: "order", writes: ["orders"] },
    Function { name: "browse", reads: ["orders", "prices"] },
    Function { name: "restock", writes: ["stock"] },
    Function { name: "ship", writes: ["stock"], current: ["orders"] },
  ])

  expect plan.group_of == [0, 1, 0, 0]
  expect plan.groups[0].functions == [0, 2, 3]
    and plan.groups[0].tables.keys() == ["orders", "stock"]
  expect plan.groups[1].functions == [1] and plan.groups[1].tables.is_empty()
  expect plan.group_of_table.get("prices") is none
}

test "current readers of a table that nobody writes still move together" {
  plan = Plan([Function { name: "a", current: ["t"] }, Function { name: "b", current: ["t"] }])
  expect plan.groups.size == 1
}

expect Plan([]).groups.is_empty()

type Access = unused | reads | current | writes
type Accesses = List<[Access; 4]> where it.size <= 7

fn share_a_table(a: [Access; 4], b: [Access; 4]) -> Bool {
  any at in 0..4 { a[at] is :current | :writes and b[at] is :current | :writes }
}

// The functions that a chain of shared tables leads to.
fn linked_to(start: Size, accesses: Accesses) -> List<Size> {
  var linked: List<Size> = [start]
  for _ in accesses {
    for id, access in accesses {
      if linked.any(other => share_a_table(access, accesses[other])) { linked.push_unique(id) }
    }
  }

  linked.sorted()
}

fn tables_with(access: [Access; 4], wanted: Access) -> List<Text> {
  [0, 1, 2, 3].filter(at => access[at] == wanted).map(at => "t{at}")
}

test "a group has just the functions and tables that a chain links" (accesses: Accesses) {
  plan = Plan(accesses.map(access => Function {
    name: "f",
    writes: tables_with(access, :writes),
    current: tables_with(access, :current),
    reads: tables_with(access, :reads),
  }))

  expect plan.groups.all(group => not group.functions.is_empty())
  for id, group in plan.group_of {
    linked = linked_to(id, accesses)
    expect plan.groups[group].functions == linked
    for at in 0..4 {
      moves = linked.any(other => accesses[other][at] is :current | :writes)
      expect plan.groups[group].tables.has("t{at}") == moves
      expect (plan.group_of_table.get("t{at}") == group) == moves
    }
  }
}
