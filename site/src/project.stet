// All that an organizer has written down: the outline and its links, the volunteers, each task's
// status, and what was read tonight. This file has the rules that always hold between those, and
// the parts in project/ have the methods.
import json { Json }
import unicode
import ./links { Link, Links, Loop, is_divided_link, is_in_order }
import ./outline {
  Item, ItemId, Outline, Place, Row, has_item, has_kept, has_row, has_task, is_ancestor, is_divided,
  is_within,
}
import ./visits {
  BranchesRead, Visit, branches_read, have_one_time_each, is_reading_for, times_agree, visits_for,
}
import ./volunteer { Color, Volunteer, VolunteerId, color_count }

part project/items, project/splitting, project/work_left
part project/statuses, project/teaching, project/volunteers
part project/saved_form

pub type Project {
  pub title: Text,
  pub readonly outline: Outline = Outline(),
  pub readonly volunteers: Map<VolunteerId, Volunteer> = Map(),
  pub readonly owners: Map<ItemId, VolunteerId> = Map(),
  pub readonly finished: Set<ItemId> = Set(),
  // This has who did each of the finished tasks that were done tonight.
  pub readonly doers: Map<ItemId, VolunteerId> = Map(),
  pub readonly visits: List<Visit> = [],
  pub readonly links: Links = Links(),
  pub readonly next_id: Int = 1,
}
  claim every id, _ in @volunteers { Int(id) < @next_id }
  // Claimed work belongs to someone on the list, and isn't finished yet.
  claim every task, owner in @owners { @volunteers.has(owner) and not @finished.has(task) }
  // A claim is on a task that exists, and no item is finished before it's been added.
  claim every task, _ in @owners { has_task(@outline.rows, task) }
  claim every task in @finished { Int(task) < @outline.next_id }
  // Work that's done tonight is a finished task that exists, and counts for one person on the list.
  claim every task, doer in @doers {
    @finished.has(task) and has_task(@outline.rows, task) and @volunteers.has(doer)
  }
  // A visit is for a task that its volunteer has done tonight. Its branch may have been deleted,
  // but isn't one that's yet to be added.
  claim every visit in @visits {
    @doers.get(visit.task) == visit.by and Int(visit.branch) < @outline.next_id
  }
  claim have_one_time_each(@visits)
  // A link is from a task to a task or a branch, and there's no loop.
  claim every link in @links.all {
    has_task(@outline.rows, link.task) and has_row(@outline.rows, link.after)
  }
  claim is_in_order(@links.all, @outline.rows)
  // Only these can make or drop a link, so renaming and finishing keep them all. A move only sorts
  // them, as it says.
  claim every method except [add_link, drop_links_from, move_item, remove_item, split] {
    identical(@links, old @links)
  }
  // Only these methods can end a claim, and each of them says which claims it leaves alone.
  claim every method except [
    release,
    mark_done_earlier,
    wrap_up_task,
    set_progress,
    remove_item,
    remove_volunteer,
  ] {
    every task, owner in old @owners { @owners.get(task) == owner }
  }
  // Only these can alter an item or take one away, and each says which items it leaves alone.
  claim every method except [update_item, remove_item, split] {
    every row in old @outline.rows { has_kept(@outline.rows, row) }
  }
  // What was read for a task stays just as it is for as long as the same person has done the task.
  claim every method {
    every visit: Visit {
      @visits.has(visit) == (old @visits).has(visit)
        or @doers.get(visit.task) != (old @doers).get(visit.task)
    }
  }
  // Only these can let someone off any reading.
  claim every method except [add_volunteer, update_volunteer, wrap_up_task] {
    every id, volunteer in @volunteers {
      (old @volunteers).get(id) is some(was)
        and every branch in volunteer.knows { was.knows.has(branch) }
    }
  }

pub fn Project.new(title: Str) -> Project { Project { title } }

pub spec fn keeps_visits(before: Project, after: Project) -> Bool {
  every visit: Visit {
    after.visits.has(visit) == before.visits.has(visit)
      or after.doers.get(visit.task) != before.doers.get(visit.task)
  }
}

// Returns every skill that a task or a volunteer mentions.
pub fn Project.skills(self) -> List<Text> {
  var skills = Set<Text>()
  for row in @outline.rows {
    for skill in row.item.skills { skills.add(skill) }
  }

  for _, volunteer in @volunteers {
    for skill in volunteer.skills { skills.add(skill) }
  }

  skills.into_list().sorted()
}
