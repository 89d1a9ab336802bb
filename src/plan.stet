// Works out which functions have to move together. Every node derives the same plan from the same
// list of functions, so messages can name a group by its number.

// A position in the team's list of functions.
pub type FunctionId = Size

// A position in a plan's list of groups.
pub type GroupId = Size

pub type DistinctNames = List<Text> where every at, name in it { not it[..at].has(name) }

// A business function, and the names of the tables that it uses.
pub data Function {
  name: Text,
  writes: DistinctNames = [],
  current: List<Text> = [],  // These reads have to see every change.
  reads: List<Text> = [],    // These can make do with a copy that lags.
  takes: Duration = 20ms,
}

// The tables that have to be owned by the system where this function runs.
pub fn Function.tied_tables(self) -> List<Text> {
  claim every name: Text { result.has(name) == is_tied(self, name) }

  @writes + @current
}

pub fn Function.is_lookup(self) -> Bool { @writes.is_empty() }

// Functions that move together, and the tables that move with them.
pub data Group { functions: List<FunctionId> = [], tables: Set<Text> = Set() }

pub type Plan {
  pub readonly functions: List<Function>,
  pub readonly group_of: List<GroupId>,
  pub readonly groups: List<Group>,
  // A table that no function is tied to never changes, and isn't in any group.
  pub readonly group_of_table: Map<Text, GroupId>,
  pub readonly written_tables: Set<Text>,
}
  // Functions that write the same table, or need it current, are in the same group.
  claim keeps_ties(@functions, @group_of)
  // No group could be split without breaking that rule.
  claim is_forced(@functions, @group_of)
  // `groups` and `group_of_table` say the same as `group_of`.
  claim lists_functions(@groups, @group_of)
  claim places_tables(@group_of_table, @functions, @group_of)
  claim lists_tables(@groups, @group_of_table)

pub fn Plan.new(take functions: List<Function>) -> Plan {
  claim result.functions == old functions

  group_of = number_groups(functions)
  group_of_table = place_tables(functions, group_of)
  var groups = gather_functions(group_of)
  for name, group in group_of_table {
    invariant every number, gathered in groups {
      every done: Text {
        gathered.tables.has(done) == (group_of_table.get(done) == number and not _rest.has(done))
      }
    }

    groups[group].tables.add(name)
  }

  written_tables = Set.of(functions.flat_map(function => function.writes))
  Plan { functions, group_of, groups, group_of_table, written_tables }
}

fn gather_functions(group_of: [GroupId]) -> List<Group> {
  claim lists_functions(result, group_of)
  claim every group in result { group.tables.is_empty() }

  var groups = List<Group>()
  for id, group in group_of {
    groups.grow_to(group + 1, Group {})
    groups[group].functions.push(id)
  }

  groups
}

fn place_tables(functions: [Function], group_of: [GroupId]) -> Map<Text, GroupId> {
  proved require keeps_ties(functions, group_of)
  claim places_tables(result, functions, group_of)

  var group_of_table = Map<Text, GroupId>()
  for name, anchor in find_anchors(functions) { group_of_table[name] = group_of[anchor] }
  group_of_table
}

// The groups that have to move if these functions do.
pub fn Plan.groups_with(self, functions: [FunctionId]) -> Set<GroupId> {
  claim every group: GroupId {
    result.has(group) == any id in functions { @group_of[id] == group }
  }

  Set.of(functions.map(id => @group_of[id]))
}

// No table is in two groups.
pub proof fn table_is_in_one_group(plan: Plan, name: Text, a: GroupId, b: GroupId) {
  require a < plan.groups.size and b < plan.groups.size
  claim if plan.groups[a].tables.has(name) and plan.groups[b].tables.has(name) { a == b }
}

// A function's group has each table that it writes or needs current.
pub proof fn tables_move_with_function(plan: Plan, id: FunctionId, name: Text) {
  require id < plan.functions.size and is_tied(plan.functions[id], name)
  claim plan.groups[plan.group_of[id]].functions.has(id)
  claim plan.groups[plan.group_of[id]].tables.has(name)
}

pub spec fn is_tied(function: Function, name: Text) -> Bool {
  function.writes.has(name) or function.current.has(name)
}

// Any two functions that are tied to the same table have the same group.
spec fn keeps_ties(functions: [Function], group_of: [GroupId]) -> Bool {
  group_of.size == functions.size and every a in 0..functions.size {
    every b in 0..functions.size {
      every name: Text {
        if is_tied(functions[a], name) and is_tied(functions[b], name) {
          group_of[a] == group_of[b]
        }
      }
    }
  }
}

// Functions that are together in `fine` are together in `coarse` too.
spec fn refines(fine: [GroupId], coarse: [GroupId]) -> Bool {
  fine.size == coarse.size and every a in 0..fine.size {
    every b in 0..fine.size {
      if fine[a] == fine[b] { coarse[a] == coarse[b] }
    }
  }
}

// Functions are only together if there's no way to keep the ties with them apart.
spec fn is_forced(functions: [Function], group_of: [GroupId]) -> Bool {
  every other: List<GroupId> {
    if keeps_ties(functions, other) { refines(group_of, other) }
  }
}

// Each group lists its own functions, and no others.
spec fn lists_functions(groups: [Group], group_of: [GroupId]) -> Bool {
  (every group in group_of { group < groups.size }) and every number, group in groups {
    every id: FunctionId { group.functions.has(id) == (group_of.get(id) == number) }
  }
}

// A table is in the group of the functions that are tied to it, or in none if there aren't any.
spec fn places_tables(
  group_of_table: Map<Text, GroupId>,
  functions: [Function],
  group_of: [GroupId],
) -> Bool {
  group_of.size == functions.size
    and (every name, _ in group_of_table {
      any id in 0..functions.size { is_tied(functions[id], name) }
    })
    and every id, function in functions {
      every name: Text {
        if is_tied(function, name) { group_of_table.get(name) == group_of[id] }
      }
    }
}

// Each group lists its own tables, and no others.
spec fn lists_tables(groups: [Group], group_of_table: Map<Text, GroupId>) -> Bool {
  every number, group in groups {
    every name: Text {
      group.tables.has(name) == (group_of_table.get(name) == number)
    }
  }
}

// Returns each function's group. Groups are numbered from 0, in the order of their first functions.
fn number_groups(functions: [Function]) -> List<GroupId> {
  claim keeps_ties(functions, result)
  claim is_forced(functions, result)

  anchors = find_anchors(functions)
  var group_of: List<GroupId> = List.filled_by(functions.size, id => id)
  for id, function in functions {
    invariant group_of.size == functions.size and is_forced(functions, group_of)

    // Two functions that share a table end up together because each is with that table's anchor.
    invariant every done in 0..id { is_anchored(functions, anchors, group_of, done) }

    names = function.tied_tables()
    for at, name in names {
      invariant group_of.size == functions.size and is_forced(functions, group_of)
      invariant every done in 0..id { is_anchored(functions, anchors, group_of, done) }
      invariant every done in names[..at] { group_of[anchors[done]] == group_of[id] }

      join(edit group_of, anchors[name], id)
    }
  }

  group_of
}

// Picks one of the functions that are tied to each table, for the others to join.
fn find_anchors(functions: [Function]) -> Map<Text, FunctionId> {
  claim every name, id in result { id < functions.size and is_tied(functions[id], name) }
  claim every function in functions {
    every name: Text {
      if is_tied(function, name) { result.has(name) }
    }
  }

  var anchors = Map<Text, FunctionId>()
  for id, function in functions {
    for name in function.tied_tables() { anchors[name] = id }
  }

  anchors
}

// The function is with the anchor of each table that it's tied to.
spec fn is_anchored(
  functions: [Function],
  anchors: Map<Text, FunctionId>,
  group_of: [GroupId],
  id: Int,
) -> Bool {
  every name: Text {
    if is_tied(functions[id], name) { group_of[anchors[name]] == group_of[id] }
  }
}

// Merges the groups of two functions, and closes the gap in the numbering.
fn join(edit group_of: List<GroupId>, a: FunctionId, b: FunctionId) {
  require a < group_of.size and b < group_of.size
  claim refines(old group_of, group_of) and group_of[a] == group_of[b]
  claim every other: List<GroupId> {
    if refines(old group_of, other) and other[a] == other[b] { refines(group_of, other) }
  }

  kept = min(group_of[a], group_of[b])
  merged = max(group_of[a], group_of[b])
  if kept == merged { return }
  group_of = group_of.map(group => if group == merged {
    kept
  } else if group > merged {
    group - 1
  } else {
    group
  })
}
