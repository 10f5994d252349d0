// What each task waits for: each unfinished task that it comes after, by itself or in a branch, and
// all that those wait for.
import ./outline { ItemId, Outline }
import ./project { Project, is_right_behind }

// This has a set for each row of the outline, with the positions of the tasks that it waits for.
pub type Waits { pub readonly sets: List<Set<Size>> }
  claim every task in 0..@sets.size {
    every other in @sets[task] {
      other < @sets.size
        and other != task
        and every further in @sets[other] { @sets[task].has(further) }
    }
  }

// The rule above. Since links have no loop, just one Waits meets it.
pub spec fn Waits.is_true_of(self, project: Project) -> Bool {
  rows = project.outline.rows
  count = rows.size
  @sets.size == count
    and (every task in 0..count {
      every other in @sets[task] { rows[task].is_task() and rows[other].is_task() }
    })
    and every task in 0..count {
      every other in 0..count {
        @sets[task].has(other) == any first in 0..count {
          is_right_behind(project, task, first) and (first == other or @sets[first].has(other))
        }
      }
    }
}

pub proof fn waits_for_those_right_before(waits: Waits, project: Project) {
  require waits.is_true_of(project)
  claim every task in 0..waits.sets.size {
    every first in 0..waits.sets.size {
      waits.sets[task].has(first) or not is_right_behind(project, task, first)
    }
  }
}

pub fn Waits.of(project: Project) -> Waits {
  claim result.is_true_of(project)

  // A task's own links come before any link to it or its branches, so its set is whole before it's
  // passed on. Many tasks may come after one branch, so what that entails is worked out once.
  var sets = List.filled(project.outline.rows.size, Set<Size>())
  var entailed = Map<Size, Set<Size>>()
  for link in project.links.all {
    (task, top) =
      (position_of(project.outline, link.task), position_of(project.outline, link.after))
    if not entailed.has(top) { entailed[top] = with_waits(sets, project.left_in(top)) }
    sets[task].add_all(entailed[top])
  }

  Waits { sets }
}

// Returns some tasks, and all that they wait for.
fn with_waits(sets: [Set<Size>], tasks: [Size]) -> Set<Size> {
  require every task in tasks { task < sets.size }
  claim every other: Size {
    result.has(other) == any task in tasks { task == other or sets[task].has(other) }
  }

  var found = Set<Size>()
  for task in tasks {
    found.add(task)
    found.add_all(sets[task])
  }

  found
}

fn position_of(outline: Outline, id: ItemId) -> Size {
  outline.position(id) else panic("a link is between items of the outline")
}

// Whether all that a task waits for is among these tasks.
pub fn Waits.is_covered(self, task: Size, tasks: [Size]) -> Bool {
  require task < @sets.size
  claim result == every other in @sets[task] { tasks.has(other) }

  @sets[task].all(other => tasks.has(other))
}

// Says that no task is listed before one that it waits for.
pub spec fn Waits.is_respected_by(self, listed: [Size]) -> Bool {
  every later in 0..listed.size {
    every earlier in 0..later { not @sets[listed[earlier]].has(listed[later]) }
  }
}

// Says that a task is only passed over for one further down the outline while it waits for
// something that's still to be listed.
pub spec fn Waits.follows_outline(self, listed: [Size]) -> Bool {
  every later in 0..listed.size {
    every earlier in 0..later {
      listed[earlier] <= listed[later]
        or any still in earlier..listed.size { @sets[listed[later]].has(listed[still]) }
    }
  }
}

// The next task is always the first in the outline that waits for nothing still to be listed.
pub fn Waits.in_order(self, tasks: [Size]) -> List<Size> {
  require every task in tasks { task < @sets.size }
  claim is_permutation(result, tasks)
  claim @is_respected_by(result) and @follows_outline(result)

  var left = tasks.sorted(), listed = List<Size>()
  while not left.is_empty() {
    invariant is_permutation(listed + left, tasks)
    invariant every task in listed { task < @sets.size }
    invariant every task in left { task < @sets.size }
    invariant every later in 0..left.size {
      every earlier in 0..later { left[earlier] <= left[later] }
    }

    invariant @is_respected_by(listed)
    invariant every task in listed {
      every other in left { not @sets[task].has(other) }
    }

    invariant every earlier in 0..listed.size {
      every task: Size {
        if task < listed[earlier] and (left.has(task) or listed[earlier..].has(task)) {
          any other in @sets[task] { left.has(other) or listed[earlier..].has(other) }
        }
      }
    }

    next = left.find_where(task => not @sets[task].any(other => left.has(other)))
      else panic("only in a loop could every task wait for another")
    listed.push(left.remove(next))
  }

  listed
}
