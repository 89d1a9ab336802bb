// Works out which functions have to move together. Every node derives the same plan from the same
// list of functions, so messages can name a group by its number.

// A position in the team's list of functions.
pub type FunctionId = Size

// A position in a plan's list of groups.
pub type GroupId = Size

pub type DistinctNames = List<Text> where every at, name in it { not it[..at].has(name) }

// A business function, and the names of the tables that it uses.
pub data Function {
  name: Text,
  writes: DistinctNames = [],
  current: List<Text> = [],  // These reads have to see every change.
  reads: List<Text> = [],    // These can make do with a copy that lags.
  takes: Duration = 20ms,
}

// The tables that have to be owned by the system where this function runs.
pub fn Function.tied_tables(self) -> List<Text> {
  claim every name: Text { result.has(name) == is_tied(self, name) }

  @writes + @current
}

// Functions that move together, and the tables that move with them.
pub data Group { functions: List<FunctionId> = [], tables: Set<Text> = Set() }

pub type Plan {
  pub readonly functions: List<Function>,
  pub readonly group_of: List<GroupId>,
  pub readonly groups: List<Group>,
  // A table that no function is tied to never changes, and isn't in any group.
  pub readonly group_of_table: Map<Text, GroupId>,
}
  // Functions that write the same table, or need it current, are in the same group.
  claim keeps_ties(@functions, @group_of)
  // No group could be split without breaking that rule.
  claim is_forced(@functions, @group_of)

pub fn Plan.new(take functions: List<Function>) -> Plan {
  group_of = number_groups(functions)
  var groups = List<Group>(), group_of_table = Map<Text, GroupId>()
  for id, group in group_of {
    groups.grow_to(group + 1, Group {})
    groups[group].functions.push(id)
    for name in functions[id].tied_tables() {
      groups[group].tables.add(name)
      group_of_table[name] = group
    }
  }

  Plan { functions, group_of, groups, group_of_table }
}

// The groups that have to move if these functions do.
pub fn Plan.groups_with(self, functions: [FunctionId]) -> Set<GroupId> {
  Set.of(functions.map(id => @group_of[id]))
}

spec fn is_tied(function: Function, name: Text) -> Bool {
  function.writes.has(name) or function.current.has(name)
}

// Any two functions that are tied to the same table have the same group.
spec fn keeps_ties(functions: [Function], group_of: [GroupId]) -> Bool {
  group_of.size == functions.size and every a in 0..functions.size {
    every b in 0..functions.size {
      every name: Text {
        if is_tied(functions[a], name) and is_tied(functions[b], name) {
          group_of[a] == group_of[b]
        }
      }
    }
  }
}

// Functions that are together in `fine` are together in `coarse` too.
spec fn refines(fine: [GroupId], coarse: [GroupId]) -> Bool {
  fine.size == coarse.size and every a in 0..fine.size {
    every b in 0..fine.size {
      if fine[a] == fine[b] { coarse[a] == coarse[b] }
    }
  }
}

// Functions are only together if there's no way to keep the ties with them apart.
spec fn is_forced(functions: [Function], group_of: [GroupId]) -> Bool {
  every other: List<GroupId> {
    if keeps_ties(functions, other) { refines(group_of, other) }
  }
}

// Returns each function's group. Groups are numbered from 0, in the order of their first functions.
fn number_groups(functions: [Function]) -> List<GroupId> {
  claim keeps_ties(functions, result)
  claim is_forced(functions, result)

  anchors = find_anchors(functions)
  var group_of: List<GroupId> = List.filled_by(functions.size, id => id)
  for id, function in functions {
    invariant group_of.size == functions.size and is_forced(functions, group_of)

    // Two functions that share a table end up together because each is with that table's anchor.
    invariant every done in 0..id { is_anchored(functions, anchors, group_of, done) }

    names = function.tied_tables()
    for at, name in names {
      invariant group_of.size == functions.size and is_forced(functions, group_of)
      invariant every done in 0..id { is_anchored(functions, anchors, group_of, done) }
      invariant every done in names[..at] { group_of[anchors[done]] == group_of[id] }

      join(edit group_of, anchors[name], id)
    }
  }

  group_of
}

// Picks one of the functions that are tied to each table, for the others to join.
fn find_anchors(functions: [Function]) -> Map<Text, FunctionId> {
  claim every name, id in result { id < functions.size and is_tied(functions[id], name) }
  claim every function in functions {
    every name: Text {
      if is_tied(function, name) { result.has(name) }
    }
  }

  var anchors = Map<Text, FunctionId>()
  for id, function in functions {
    for name in function.tied_tables() { anchors[name] = id }
  }

  anchors
}

// The function is with the anchor of each table that it's tied to.
spec fn is_anchored(
  functions: [Function],
  anchors: Map<Text, FunctionId>,
  group_of: [GroupId],
  id: Int,
) -> Bool {
  every name: Text {
    if is_tied(functions[id], name) { group_of[anchors[name]] == group_of[id] }
  }
}

// Merges the groups of two functions, and closes the gap in the numbering.
fn join(edit group_of: List<GroupId>, a: FunctionId, b: FunctionId) {
  require a < group_of.size and b < group_of.size
  claim refines(old group_of, group_of) and group_of[a] == group_of[b]
  claim every other: List<GroupId> {
    if refines(old group_of, other) and other[a] == other[b] { refines(group_of, other) }
  }

  kept = min(group_of[a], group_of[b])
  merged = max(group_of[a], group_of[b])
  if kept == merged { return }
  group_of = group_of.map(group => if group == merged {
    kept
  } else if group > merged {
    group - 1
  } else {
    group
  })
}
