// The changes that the page can ask for, and what each one may do to the work that's there already.
import ./item_entry { Conflict, ItemEntry }
import ./outline { ItemId, Place, has_kept, has_task, is_within }
import ./outline_text { Entry, add_entries }
import ./project { Progress, Project }
import ./volunteer { Volunteer, VolunteerId }

pub data Finish { task: ItemId, by: VolunteerId }

pub type Change =
  | rename(Text)
  | paste(entries: List<Entry>, into: ItemId?)
  | move(ItemId, Place)
  | save(entry: ItemEntry, seen: ItemEntry)
  | split(task: ItemId, count: Int)
  | remove_item(ItemId)
  | add_volunteer(Volunteer)
  | update_volunteer(VolunteerId, Volunteer)
  | set_here(VolunteerId, Bool)
  | remove_volunteer(VolunteerId)
  | release(tasks: List<ItemId>, owner: VolunteerId)
  | wrap_up(List<Finish>)

// Whether a change may alter the row at `at`, or take it away.
spec fn may_alter(change: Change, before: Project, at: Size) -> Bool {
  row = before.outline.rows[at]
  match change {
    :save(entry, seen) => entry.id == row.id and row.item == seen.item
    :split(task, _) => task == row.id and before.progress(task) == :open
    :remove_item(id) => is_within(before.outline.rows, at, id)
    else => false
  }
}

// Whether a change may give the task at `at` another status, and so begin or end a claim.
spec fn may_become(change: Change, before: Project, at: Size, to: Progress) -> Bool {
  task = before.outline.rows[at].id
  from = before.progress(task)
  match change {
    :save(entry, seen) => entry.id == task and from == seen.progress and to == entry.progress
    :remove_item(id) => is_within(before.outline.rows, at, id)
    :remove_volunteer(owner) => from == :claimed(owner) and to == :open
    :release(tasks, owner) => tasks.has(task) and from == :claimed(owner) and to == :open
    :wrap_up(finishes) => is_finished_in(finishes, task, from) and to == :done
    else => false
  }
}

// Nobody can finish a task that somebody else has claimed.
spec fn is_finished_in(finishes: [Finish], task: ItemId, from: Progress) -> Bool {
  any finish in finishes {
    finish.task == task and (from == :open or from == :claimed(finish.by))
  }
}

// Says that every item, and every task's status, is as it was, unless the change is about it.
pub spec fn spares_the_rest(change: Change, before: Project, after: Project) -> Bool {
  (every at, row in before.outline.rows {
    has_kept(after.outline.rows, row) or may_alter(change, before, at)
  })
    and every at, row in before.outline.rows {
      after.progress(row.id) == before.progress(row.id)
        or may_become(change, before, at, after.progress(row.id))
    }
}

// Only saving a form can fail.
pub fn Change.apply(self, edit project: Project) fails Conflict {
  claim spares_the_rest(self, old project, project)
  claim if fails { self is :save(_, _) and identical(project, old project) }

  match self {
    :rename(title) => project.title = title
    :paste(entries, into) => _ = add_entries(edit project, entries, into)
    :move(id, place) => _ = project.move_item(id, place)
    :save(entry, seen) => entry.save(seen, edit project)
    :split(task, count) => project.split(task, count)
    :remove_item(id) => project.remove_item(id)
    :add_volunteer(volunteer) => _ = project.add_volunteer(volunteer)
    :update_volunteer(id, volunteer) => _ = project.update_volunteer(id, volunteer)
    :set_here(id, is_here) => project.set_here(id, is_here)
    :remove_volunteer(id) => project.remove_volunteer(id)
    :release(tasks, owner) => for task in tasks { project.release(task, owner) }
    :wrap_up(finishes) => finish_all(edit project, finishes)
  }
}

fn finish_all(edit project: Project, finishes: [Finish]) {
  claim identical(project.outline, old project.outline)
  claim every task: ItemId {
    was = (old project).progress(task)
    is_finished = has_task(project.outline.rows, task) and is_finished_in(finishes, task, was)
    project.progress(task) == if is_finished { :done } else { was }
  }

  for finish in finishes { project.finish_by(finish.task, finish.by) }
}
