// What each task waits for: each unfinished task that it comes after, and all that those wait for.
import ./outline { ItemId, Outline }
import ./project { Project, is_right_behind }

// This has a set for each row of the outline, with the positions of the tasks that it waits for.
pub type Waits { pub readonly sets: List<Set<Size>> }
  claim every task in 0..@sets.size {
    every other in @sets[task] {
      other < @sets.size
        and other != task
        and every further in @sets[other] { @sets[task].has(further) }
    }
  }

// The rule above. Since links have no loop, just one Waits meets it.
pub spec fn Waits.is_true_of(self, project: Project) -> Bool {
  count = project.outline.rows.size
  @sets.size == count and every task in 0..count {
    every other in 0..count {
      @sets[task].has(other) == any first in 0..count {
        is_right_behind(project, task, first) and (first == other or @sets[first].has(other))
      }
    }
  }
}

pub fn Waits.of(project: Project) -> Waits {
  claim result.is_true_of(project)

  // A task's own links come before any link to it, so its set is whole before it's passed on.
  var sets = List.filled(project.outline.rows.size, Set<Size>())
  for link in project.links.all {
    if project.finished.has(link.after) { continue }
    (task, first) =
      (position_of(project.outline, link.task), position_of(project.outline, link.after))
    sets[task].add(first)
    sets[task].add_all(copy sets[first])
  }

  Waits { sets }
}

fn position_of(outline: Outline, task: ItemId) -> Size {
  outline.position(task) else panic("a link is between tasks of the outline")
}

// Whether all that a task waits for is among these tasks.
pub fn Waits.is_covered(self, task: Size, tasks: [Size]) -> Bool {
  require task < @sets.size
  claim result == every other in @sets[task] { tasks.has(other) }

  @sets[task].all(other => tasks.has(other))
}
