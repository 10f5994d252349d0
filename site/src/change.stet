// The changes that the page can ask for, and what each one may do to the work that's there already.
import ./conflict { Conflict, loop_in_words }
import ./item_entry { ItemEntry, check_unchanged, may_relink }
import ./links { Link }
import ./outline { Item, ItemId, Place, has_item, has_kept, has_row, has_task, is_within }
import ./outline_text { PastedItem }
import ./paste { add_pasted }
import ./project {
  Claims, Progress, Project, is_about_split, is_taught, keeps_visits, keeps_volunteer,
}
import ./spent { has_same_work_done }
import ./volunteer { Volunteer, VolunteerId }

// A line of a wrap-up's list. `title` and `name` are those of the task and the volunteer, as it
// showed them. Work that they've done tonight needs no tick.
pub data Finish { task: ItemId, title: Text, by: VolunteerId, name: Text, is_ticked: Bool }

// Ids repeat between projects and after Undo, and either can happen while a dialog is open. So a
// dialog's change also says what it showed, and may only touch what's still like that.
// `counted` has the claims that its question said would end.
pub type Change =
  | rename(Text)
  | paste(items: List<PastedItem>, into: ItemId?)
  | move(ItemId, Place)
  | save(entry: ItemEntry, seen: ItemEntry)
  | split(task: ItemId, count: Int)
  | remove_item(id: ItemId, seen: Item, counted: Claims)
  | add_volunteer(Volunteer)
  | update_volunteer(id: VolunteerId, entry: Volunteer, seen: Volunteer)
  | set_here(VolunteerId, Bool)
  | remove_volunteer(id: VolunteerId, seen: Volunteer, counted: Claims)
  | release(tasks: List<ItemId>, owner: VolunteerId)
  | wrap_up(List<Finish>)

// Whether a change may alter the row at `at`, or take it away.
spec fn may_alter(change: Change, before: Project, at: Size) -> Bool {
  row = before.outline.rows[at]
  match change {
    :save(entry, seen) => entry.id == row.id and row.item == seen.item
    :split(task, _) => task == row.id and before.progress(task) == :open
    :remove_item(id, seen, _) =>
      has_item(before.outline.rows, id, seen) and is_within(before.outline.rows, at, id)
    else => false
  }
}

// Whether a change may give the task at `at` another status, and so begin or end a claim.
spec fn may_become(change: Change, before: Project, at: Size, to: Progress) -> Bool {
  task = before.outline.rows[at].id
  from = before.progress(task)
  match change {
    :save(entry, seen) =>
      may_alter(change, before, at) and from == seen.progress and to == entry.progress
    :remove_item(_, _, counted) => may_alter(change, before, at)
      and if from is :claimed(owner) { counted.get(task) == owner }
    :remove_volunteer(id, _, counted) => may_revise(change, before, id)
      and ((from == :claimed(id) and counted.get(task) == id and to == :open)
        or (from == :done_tonight(id) and to == :done_earlier))
    :release(tasks, owner) => tasks.has(task) and from == :claimed(owner) and to == :open
    :wrap_up(finishes) => is_finished_in(finishes, before, task) and to == :done_earlier
    else => false
  }
}

// Nobody can finish a task that somebody else has claimed, or has done tonight.
spec fn is_finished_in(finishes: [Finish], before: Project, task: ItemId) -> Bool {
  from = before.progress(task)
  any finish in finishes {
    finish.task == task
      and is_as_listed(finish, before)
      and (from == :done_tonight(finish.by)
        or (finish.is_ticked and (from == :open or from == :claimed(finish.by))))
  }
}

spec fn is_as_listed(finish: Finish, project: Project) -> Bool {
  (any row in project.outline.rows { row.id == finish.task and row.item.title == finish.title })
    and project.volunteers.get(finish.by) is some(volunteer)
    and volunteer.name == finish.name
}

// Whether a change may alter someone's details, or take them off the list.
spec fn may_revise(change: Change, before: Project, id: VolunteerId) -> Bool {
  match change {
    :update_volunteer(edited, _, seen) | :remove_volunteer(edited, seen, _) => edited == id
      and before.volunteers.get(id) is some(was)
      and was.name == seen.name
      and was.minutes == seen.minutes
      and was.skills == seen.skills
      and was.knows == seen.knows
    else => false
  }
}

// Says that every item, every task's status and every volunteer is spared, unless the change is
// about it.
pub spec fn spares_the_rest(change: Change, before: Project, after: Project) -> Bool {
  (every at, row in before.outline.rows {
    has_kept(after.outline.rows, row) or may_alter(change, before, at)
  })
    and every at, row in before.outline.rows {
      after.progress(row.id) == before.progress(row.id)
        or may_become(change, before, at, after.progress(row.id))
    }
    and every id, _ in before.volunteers {
      keeps_volunteer(before, after, id) or may_revise(change, before, id)
    }
}

// Says that a claim is only new if it's on a form's own task, by the owner that was chosen there.
pub spec fn begins_no_other_claim(change: Change, before: Project, after: Project) -> Bool {
  every task, owner in after.owners {
    before.owners.get(task) == owner
      or (change is :save(entry, _)
        and task == (entry.id else ItemId(before.outline.next_id))
        and entry.progress == :claimed(owner))
  }
}

// Says that a link only comes or goes by its task's own form, by a split of the task at one of its
// ends, or with an item that's pasted or deleted.
pub spec fn spares_other_links(change: Change, before: Project, after: Project) -> Bool {
  every link: Link {
    after.links.all.has(link) == before.links.all.has(link) or match change {
      :save(entry, seen) => may_relink(entry, seen, before, link.task)
      :split(task, _) => is_about_split(link, task, before.outline.next_id)
      :paste(_, _) => Int(link.task) >= before.outline.next_id
      :remove_item(_, _, _) =>
        not has_task(after.outline.rows, link.task) or not has_row(after.outline.rows, link.after)
      else => false
    }
  }
}

// Whether a change is a move, or an edit to a branch or to someone's details.
spec fn is_beside_the_work(change: Change) -> Bool {
  match change {
    :move(_, _) | :update_volunteer(_, _, _) => true
    :save(entry, seen) =>
      entry.item.kind == :branch or (entry.item == seen.item and entry.progress == seen.progress)
    else => false
  }
}

// Says that nobody learns a branch unless a task that's listed under them teaches it.
spec fn teaches_no_more(finishes: [Finish], before: Project, after: Project) -> Bool {
  every id, volunteer in after.volunteers {
    every branch in volunteer.knows {
      before.volunteers[id].knows.has(branch) or any finish in finishes {
        finish.by == id and is_taught(before, finish.task, id, branch)
      }
    }
  }
}

// Only a move, or what a form asks for, can fail.
pub fn Change.apply(self, edit project: Project) fails Conflict {
  claim spares_the_rest(self, old project, project)
  claim begins_no_other_claim(self, old project, project)
  claim spares_other_links(self, old project, project)
  claim keeps_visits(old project, project)
  claim if is_beside_the_work(self) { has_same_work_done(old project, project) }
  claim if self is :wrap_up(finishes) { teaches_no_more(finishes, old project, project) }
  claim if fails {
    self is :save(_, _)
        | :paste(_, _)
        | :move(_, _)
        | :remove_item(_, _, _)
        | :update_volunteer(_, _, _)
        | :remove_volunteer(_, _, _)
      and identical(project, old project)
  }

  // A delete or a removal spares every claim that its question didn't count.
  claim if self is :remove_item(_, _, counted) | :remove_volunteer(_, _, counted) {
    every task, owner in old project.owners {
      project.owners.get(task) == owner or counted.get(task) == owner
    }
  }

  // A wrap-up frees all the time that was spent on the work that it listed.
  claim if self is :wrap_up(finishes) {
    every finish in finishes {
      not is_as_listed(finish, old project) or project.doers.get(finish.task) != finish.by
    }
  }

  match self {
    :rename(title) => project.title = title
    :paste(items, into) => add_pasted(edit project, items, into)
    :move(id, place) => _ = project.move_item(id, place) catch ring {
      fail Conflict.makes_loop(loop_in_words(project.outline, ring))
    }
    :save(entry, seen) => entry.save(seen, edit project)
    :split(task, count) => project.split(task, count)
    :remove_item(id, seen, counted) => {
      check_unchanged(project, id, seen)
      check_counted(project.claims_within(id), counted)
      project.remove_item(id)
    }
    :add_volunteer(volunteer) => _ = project.add_volunteer(volunteer)
    :update_volunteer(id, entry, seen) => {
      check_volunteer(project, id, seen)
      _ = project.update_volunteer(id, entry)
    }
    :set_here(id, is_here) => project.set_here(id, is_here)
    :remove_volunteer(id, seen, counted) => {
      check_volunteer(project, id, seen)
      check_counted(project.claims_of(id), counted)
      project.remove_volunteer(id)
    }
    :release(tasks, owner) => for task in tasks { project.release(task, owner) }
    :wrap_up(finishes) => wrap_up_all(edit project, finishes)
  }
}

// Fails unless someone is still as a form showed them. It doesn't show whether they're here.
fn check_volunteer(project: Project, id: VolunteerId, seen: Volunteer) fails Conflict {
  current = project.volunteers.get(id) else fail Conflict.volunteer_gone
  if current != (Volunteer { ..seen, is_here: current.is_here, color: current.color }) {
    fail Conflict.volunteer_changed
  }
}

// The same number of claims isn't enough, since one may have taken another's place.
fn check_counted(ending: Claims, counted: Claims) fails Conflict {
  if ending.any((task, owner) => counted.get(task) != owner) { fail Conflict.claims_changed }
}

fn wrap_up_all(edit project: Project, finishes: [Finish]) {
  claim identical(project.outline, old project.outline)
  claim keeps_visits(old project, project) and teaches_no_more(finishes, old project, project)
  claim every id, _ in old project.volunteers { keeps_volunteer(old project, project, id) }
  claim every task: ItemId {
    was = (old project).progress(task)
    is_finished =
      has_task(project.outline.rows, task) and is_finished_in(finishes, old project, task)
    project.progress(task) == if is_finished { :done_earlier } else { was }
  }

  current = finishes.filter(
    finish => finish.is_current(project)
      and (finish.is_ticked or project.progress(finish.task) == :done_tonight(finish.by))
  )
  for at, finish in current {
    invariant every task: ItemId {
      was = (old project).progress(task)
      is_listed = any earlier in current[..at] {
        earlier.task == task and (was.volunteer() else earlier.by) == earlier.by
      }

      project.progress(task)
        == if has_task(project.outline.rows, task) and is_listed { :done_earlier } else { was }
    }

    invariant every task: ItemId {
      every id: VolunteerId {
        every branch: ItemId {
          is_taught(old project, task, id, branch) or not is_taught(project, task, id, branch)
        }
      }
    }

    invariant teaches_no_more(finishes, old project, project)

    project.wrap_up_task(finish.task, finish.by)
  }
}

fn Finish.is_current(self, project: Project) -> Bool {
  claim result == is_as_listed(self, project)

  project.outline.item(@task)?.title == @title and project.volunteers.get(@by)?.name == @name
}

pub fn Finish.is_recorded(self, project: Project) -> Bool {
  @is_current(project) and project.progress(@task) == :done_earlier
}
