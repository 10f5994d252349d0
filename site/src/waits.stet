// What each task waits for: each unfinished task that it comes after, by itself or in a branch, and
// all that those wait for.
import ./links { Link }
import ./outline { ItemId, Outline, is_part_of }
import ./project { Project, is_left_in, is_linked, is_right_behind }

// This has a set for each row of the outline, with the positions of the tasks that it waits for.
pub type Waits { pub readonly sets: List<Set<Size>> }
  claim every task in 0..@sets.size {
    every other in @sets[task] {
      other < @sets.size
        and other != task
        and every further in @sets[other] { @sets[task].has(further) }
    }
  }

// The rule above. Since links have no loop, just one Waits meets it.
pub spec fn Waits.is_true_of(self, project: Project) -> Bool {
  rows = project.outline.rows
  count = rows.size
  @sets.size == count
    and (every task in 0..count {
      every other in @sets[task] { rows[task].is_task() and rows[other].is_task() }
    })
    and every task in 0..count {
      every other in 0..count {
        @sets[task].has(other) == any first in 0..count {
          is_right_behind(project, task, first) and (first == other or @sets[first].has(other))
        }
      }
    }
}

pub proof fn waits_for_those_right_before(waits: Waits, project: Project) {
  require waits.is_true_of(project)
  claim every task in 0..waits.sets.size {
    every first in 0..waits.sets.size {
      waits.sets[task].has(first) or not is_right_behind(project, task, first)
    }
  }
}

// This has the tasks that are left in some rows, each with all that they wait for.
type Entailed = Map<Size, Set<Size>>

pub fn Waits.of(project: Project) -> Waits {
  claim result.is_true_of(project)

  // A task's own links come before any link to it or its branches, so its set is whole before it's
  // passed on. Many tasks may come after one branch, so what that entails is worked out once.
  var sets = List.filled(project.outline.rows.size, Set<Size>())
  var entailed = Entailed()
  spec rows = project.outline.rows
  spec links = project.links.all
  for done, link in project.links.all {
    invariant is_sound(project, sets, entailed)
    invariant every top, _ in entailed {
      any earlier in 0..done { links[earlier].after == rows[top].id }
    }

    invariant every task in 0..rows.size {
      every top in 0..rows.size {
        if links[..done].has(Link { task: rows[task].id, after: rows[top].id }) {
          every first in 0..rows.size {
            sets[task].has(first) or not is_left_in(project, first, top)
          }
        }
      }
    }

    (task, top) =
      (position_of(project.outline, link.task), position_of(project.outline, link.after))
    if not entailed.has(top) { work_out(project, sets, edit entailed, top) }
    prove every named, _ in entailed { not is_part_of(rows, link.task, rows[named].id) }
    pass_on(project, edit sets, entailed, task, top)
  }

  proof is_complete(project, sets, entailed)
  Waits { sets }
}

// Says that each task has just some of what it waits for, and that what's been worked out is up to
// date.
spec fn is_sound(project: Project, sets: [Set<Size>], entailed: Entailed) -> Bool {
  rows = project.outline.rows
  sets.size == rows.size
    and (every top, set in entailed { top < rows.size and is_entailed_by(project, sets, top, set) })
    and (every task in 0..rows.size {
      every other in sets[task] {
        other < rows.size and other != task and rows[task].is_task() and rows[other].is_task()
      }
    })
    and (every task in 0..rows.size {
      every other in sets[task] {
        any top, _ in entailed { is_left_in(project, other, top) }
      }
    })
    and (every task in 0..rows.size {
      every other in sets[task] {
        every further in sets[other] { sets[task].has(further) }
      }
    })
    and every task in 0..rows.size {
      every other in sets[task] {
        any first in 0..rows.size {
          is_right_behind(project, task, first) and (first == other or sets[first].has(other))
        }
      }
    }
}

// Says that `set` has just the tasks that are left in the row at `top`, and all that they wait for.
spec fn is_entailed_by(project: Project, sets: [Set<Size>], top: Size, set: Set<Size>) -> Bool {
  every other: Size {
    set.has(other) == any first in 0..sets.size {
      is_left_in(project, first, top) and (first == other or sets[first].has(other))
    }
  }
}

// Once each task waits for those right before it, it waits for all that it should.
proof fn is_complete(project: Project, sets: [Set<Size>], entailed: Entailed) {
  require is_sound(project, sets, entailed)
  require every task in 0..sets.size {
    every first in 0..sets.size {
      sets[task].has(first) or not is_right_behind(project, task, first)
    }
  }

  claim every task in 0..sets.size {
    every other in 0..sets.size {
      sets[task].has(other) == any first in 0..sets.size {
        is_right_behind(project, task, first) and (first == other or sets[first].has(other))
      }
    }
  }
}

fn work_out(project: Project, sets: [Set<Size>], edit entailed: Entailed, top: Size) {
  proved require is_sound(project, sets, entailed) and top < sets.size
  claim is_sound(project, sets, entailed)
  claim every other: Size {
    entailed.has(other) == (other == top or (old entailed).has(other))
  }

  var found = Set<Size>()
  tasks = project.left_in(top)
  for done, task in tasks {
    invariant every other: Size {
      found.has(other) == any first in tasks[..done] { first == other or sets[first].has(other) }
    }

    found.add(task)
    found.add_all(sets[task])
  }

  prove is_entailed_by(project, sets, top, found)
  entailed[top] = found
}

// Has a task wait for all that the row at `top` entails.
fn pass_on(
  project: Project,
  edit sets: List<Set<Size>>,
  entailed: Entailed,
  task: Size,
  top: Size,
) {
  proved require is_sound(project, sets, entailed) and entailed.has(top)
  proved require is_linked(project, task, top) and project.outline.rows[task].is_task()
  proved require every named, _ in entailed { not is_left_in(project, task, named) }
  claim is_sound(project, sets, entailed)
  claim every at in 0..sets.size {
    every other in (old sets)[at] { sets[at].has(other) }
  }

  claim every first in 0..sets.size { sets[task].has(first) or not is_left_in(project, first, top) }

  prove every at in 0..sets.size { not sets[at].has(task) }
  prove every other in entailed[top] {
    other < sets.size and other != task and project.outline.rows[other].is_task()
  }

  prove every other in entailed[top] {
    any named, _ in entailed { is_left_in(project, other, named) }
  }

  prove every other in entailed[top] {
    every further in sets[other] { entailed[top].has(further) }
  }

  prove every other in entailed[top] {
    any first in 0..sets.size {
      is_right_behind(project, task, first) and (first == other or sets[first].has(other))
    }
  }

  spec before = sets
  sets[task].add_all(entailed[top])
  prove every at in 0..sets.size {
    every other: Size {
      sets[at].has(other) == (before[at].has(other) or (at == task and entailed[top].has(other)))
    }
  }
}

fn position_of(outline: Outline, id: ItemId) -> Size {
  outline.position(id) else panic("a link is between items of the outline")
}

// Whether all that a task waits for is among these tasks.
pub fn Waits.is_covered(self, task: Size, tasks: [Size]) -> Bool {
  require task < @sets.size
  claim result == every other in @sets[task] { tasks.has(other) }

  @sets[task].all(other => tasks.has(other))
}

// Says that no task is listed before one that it waits for.
pub spec fn Waits.is_respected_by(self, listed: [Size]) -> Bool {
  every later in 0..listed.size {
    every earlier in 0..later { not @sets[listed[earlier]].has(listed[later]) }
  }
}

// Says that a task is only passed over for one further down the outline while it waits for
// something that's still to be listed.
pub spec fn Waits.follows_outline(self, listed: [Size]) -> Bool {
  every later in 0..listed.size {
    every earlier in 0..later {
      listed[earlier] <= listed[later]
        or any still in earlier..listed.size { @sets[listed[later]].has(listed[still]) }
    }
  }
}

// The next task is always the first in the outline that waits for nothing still to be listed.
pub fn Waits.in_order(self, tasks: [Size]) -> List<Size> {
  require every task in tasks { task < @sets.size }
  claim is_permutation(result, tasks)
  claim @is_respected_by(result) and @follows_outline(result)

  var left = tasks.sorted(), listed = List<Size>()
  while not left.is_empty() {
    invariant is_permutation(listed + left, tasks)
    invariant every task in listed { task < @sets.size }
    invariant every task in left { task < @sets.size }
    invariant every later in 0..left.size {
      every earlier in 0..later { left[earlier] <= left[later] }
    }

    invariant @is_respected_by(listed)
    invariant every task in listed {
      every other in left { not @sets[task].has(other) }
    }

    invariant every earlier in 0..listed.size {
      every task: Size {
        if task < listed[earlier] and (left.has(task) or listed[earlier..].has(task)) {
          any other in @sets[task] { left.has(other) or listed[earlier..].has(other) }
        }
      }
    }

    next = left.find_where(task => not @sets[task].any(other => left.has(other)))
      else panic("only in a loop could every task wait for another")
    listed.push(left.remove(next))
  }

  listed
}
