// All that an organizer has written down: the outline, the volunteers, and who has claimed what.
import json { Json }
import unicode
import ./links { Link, Links, Loop, is_divided_link, is_in_order }
import ./outline {
  Item, ItemId, Outline, Place, Row, has_item, has_kept, has_row, has_task, is_ancestor, is_divided,
  is_within,
}
import ./reading {
  BranchesRead, Reading, branches_read, have_one_time_each, is_reading_for, readings_for,
  times_agree,
}
import ./volunteer { Color, Volunteer, VolunteerId, color_count }

part project/saved_form, project/statuses, project/teaching, project/volunteers

pub type Project {
  pub title: Text,
  pub readonly outline: Outline = Outline(),
  pub readonly volunteers: Map<VolunteerId, Volunteer> = Map(),
  pub readonly owners: Map<ItemId, VolunteerId> = Map(),
  pub readonly finished: Set<ItemId> = Set(),
  // This has who did each of the finished tasks that were done tonight.
  pub readonly doers: Map<ItemId, VolunteerId> = Map(),
  pub readonly readings: List<Reading> = [],
  pub readonly links: Links = Links(),
  pub readonly next_id: Int = 1,
}
  claim every id, _ in @volunteers { Int(id) < @next_id }
  // Claimed work belongs to someone on the list, and isn't finished yet.
  claim every task, owner in @owners { @volunteers.has(owner) and not @finished.has(task) }
  // A claim is on a task that exists, and no item is finished before it's been added.
  claim every task, _ in @owners { has_task(@outline.rows, task) }
  claim every task in @finished { Int(task) < @outline.next_id }
  // Work that's done tonight is a finished task that exists, and counts for one person on the list.
  claim every task, doer in @doers {
    @finished.has(task) and has_task(@outline.rows, task) and @volunteers.has(doer)
  }
  // A reading is for a task that its reader has done tonight. Its branch may have been deleted, but
  // isn't one that's yet to be added.
  claim every reading in @readings {
    @doers.get(reading.task) == reading.by and Int(reading.branch) < @outline.next_id
  }
  claim have_one_time_each(@readings)
  // A link is from a task to a task or a branch, and there's no loop.
  claim every link in @links.all {
    has_task(@outline.rows, link.task) and has_row(@outline.rows, link.after)
  }
  claim is_in_order(@links.all, @outline.rows)
  // Only these can make or drop a link, so renaming and finishing keep them all. A move only sorts
  // them, as it says.
  claim every method except [add_link, drop_links_from, move_item, remove_item, split] {
    identical(@links, old @links)
  }
  // Only these methods can end a claim, and each of them says which claims it leaves alone.
  claim every method except [
    release,
    mark_done_earlier,
    wrap_up_task,
    set_progress,
    remove_item,
    remove_volunteer,
  ] {
    every task, owner in old @owners { @owners.get(task) == owner }
  }
  // Only these can alter an item or take one away, and each says which items it leaves alone.
  claim every method except [update_item, remove_item, split] {
    every row in old @outline.rows { has_kept(@outline.rows, row) }
  }
  // What was read for a task stays just as it is for as long as the same person has done the task.
  claim every method {
    every reading: Reading {
      @readings.has(reading) == (old @readings).has(reading)
        or @doers.get(reading.task) != (old @doers).get(reading.task)
    }
  }
  // Only these can let someone off any reading.
  claim every method except [add_volunteer, update_volunteer, wrap_up_task] {
    every id, volunteer in @volunteers {
      (old @volunteers).get(id) is some(was)
        and every branch in volunteer.knows { was.knows.has(branch) }
    }
  }

pub fn Project.new(title: Str) -> Project { Project { title } }

pub spec fn keeps_items(before: Project, after: Project) -> Bool {
  every row in before.outline.rows { has_kept(after.outline.rows, row) }
}

pub spec fn keeps_readings(before: Project, after: Project) -> Bool {
  every reading: Reading {
    after.readings.has(reading) == before.readings.has(reading)
      or after.doers.get(reading.task) != before.doers.get(reading.task)
  }
}

// Returns the new item's id, or none if its parent isn't a branch of the outline.
pub fn Project.add_item(edit self, item: Item, place: Place) -> ItemId? {
  claim if result is some(id) {
    has_item(@outline.rows, id, item) and @outline.rows.size == old @outline.rows.size + 1
  } else {
    identical(self, old self)
  }

  // Nobody has claimed a new item, finished it or read it.
  claim if result is some(id) {
    not @owners.has(id)
      and not @finished.has(id)
      and every _, volunteer in @volunteers { not volunteer.knows.has(id) }
  }

  claim every id, _ in old @volunteers { keeps_volunteer(old self, self, id) }

  id = try @outline.add(item, place)

  // Undo frees an id, and a form that was open in another tab may have saved it as known since.
  for _, edit volunteer in @volunteers { volunteer.knows.retain(known => known != id) }
  id
}

// Returns false if the item has gone. A task can't become a branch, or the reverse.
pub fn Project.update_item(edit self, id: ItemId, item: Item) -> Bool {
  claim every row in old @outline.rows { row.id == id or has_kept(@outline.rows, row) }
  claim if result { has_item(@outline.rows, id, item) } else { identical(self, old self) }

  @outline.update(id, item)
}

// Returns false if the item or the place has gone, or if the place is inside the item.
pub fn Project.move_item(edit self, id: ItemId, place: Place) -> Bool fails Loop {
  claim (succeeds and result) or identical(self, old self)
  claim every link: Link { @links.all.has(link) == (old @links.all).has(link) }

  var moved = copy @outline
  if not moved.move(id, place) { return false }
  @links = Links.of(@links.all, moved)
  @outline = moved
  true
}

// Returns false unless the link is from a task of the outline to one of its tasks or branches.
pub fn Project.add_link(edit self, added: Link) -> Bool fails Loop {
  claim if succeeds and result {
    every link: Link {
      @links.all.has(link) == (link == added or (old @links.all).has(link))
    }
  } else {
    identical(self, old self)
  }

  if not @outline.is_task(added.task) or @outline.position(added.after) is none { return false }
  @links.add(added, @outline)
  true
}

pub fn Project.drop_links_from(edit self, task: ItemId) { @links.drop_from(task) }

// Whether the row at `at` is an unfinished task, and is the one at `top` or is somewhere inside it.
pub spec fn is_left_in(project: Project, at: Size, top: Size) -> Bool {
  rows = project.outline.rows
  at < rows.size
    and (at == top or is_ancestor(rows, top, at))
    and rows[at].is_task()
    and not project.finished.has(rows[at].id)
}

pub spec fn has_work_left(project: Project, top: Size) -> Bool {
  any at in 0..project.outline.rows.size { is_left_in(project, at, top) }
}

// Returns the positions of a branch's unfinished tasks, at any depth. A task has just itself.
pub fn Project.left_in(self, top: Size) -> List<Size> {
  require top < @outline.rows.size
  claim every at: Size { result.has(at) == is_left_in(self, at, top) }
  claim result.all_distinct(at => at) and result.is_empty() == not has_work_left(self, top)

  var found = List<Size>()
  for at in top..@outline.end_of(top) {
    invariant found.all_distinct(it => it) and every task in found { task < at }

    row = @outline.rows[at]
    if row.is_task() and not @finished.has(row.id) { found.push(at) }
  }

  found
}

// Whether the row at `earlier` is an unfinished task, and the one at `at` comes directly after it
// or after a branch around it.
pub spec fn is_right_behind(project: Project, at: Size, earlier: Size) -> Bool {
  any top in 0..project.outline.rows.size {
    is_linked(project, at, top) and is_left_in(project, earlier, top)
  }
}

pub spec fn is_linked(project: Project, at: Size, top: Size) -> Bool {
  rows = project.outline.rows
  at < rows.size
    and top < rows.size
    and project.links.all.has(Link { task: rows[at].id, after: rows[top].id })
}

// Returns the positions of what a row comes directly after, apart from the tasks that are finished
// and the branches that have none left.
pub fn Project.unfinished_before(self, at: Size) -> List<Size> {
  require at < @outline.rows.size
  claim every top: Size {
    result.has(top) == (is_linked(self, at, top) and has_work_left(self, top))
  }

  linked = @links.before(@outline.rows[at].id)
  if linked.is_empty() { return [] }
  var found = List<Size>()
  for top, row in @outline.rows {
    invariant every earlier: Size {
      found.has(earlier)
        == (earlier < top and is_linked(self, at, earlier) and has_work_left(self, earlier))
    }

    if linked.has(row.id) and not @left_in(top).is_empty() { found.push(top) }
  }

  found
}

// Removes an item, all that's inside it, and the claims on those and their links.
pub fn Project.remove_item(edit self, id: ItemId) {
  claim every at, row in old @outline.rows {
    if is_within(old @outline.rows, at, id) {
      @outline.position(row.id) is none and not @owners.has(row.id) and not @doers.has(row.id)
    } else {
      has_kept(@outline.rows, row) and @progress(row.id) == (old self).progress(row.id)
    }
  }

  claim every link: Link {
    @links.all.has(link)
      == ((old @links.all).has(link)
        and has_task(@outline.rows, link.task)
        and has_row(@outline.rows, link.after))
  }

  @outline.remove(id)
  @links.keep_among(Set.of(@outline.rows.map(row => row.id)))
  @owners.retain((task, _) => @outline.position(task) is not none)
  @doers.retain((task, _) => @outline.position(task) is not none)
  @readings.retain(reading => @doers.has(reading.task))

  // This step keeps the proof quick.
  prove every row in @outline.rows {
    @owners.get(row.id) == (old @owners).get(row.id)
      and @doers.get(row.id) == (old @doers).get(row.id)
  }
}

// Returns the claims that would end if this item were removed.
pub fn Project.claims_within(self, id: ItemId) -> Claims {
  claim every task, owner in result { @owners.get(task) == owner }
  claim every at, row in @outline.rows {
    result.has(row.id) == (is_within(@outline.rows, at, id) and @owners.has(row.id))
  }

  at = @outline.position(id) else return Claims()
  rows = @outline.rows[at..@outline.end_of(at)]
  var claims = copy @owners
  claims.retain((task, _) => rows.any(row => row.id == task))
  claims
}

// Returns every skill that a task or a volunteer mentions.
pub fn Project.skills(self) -> List<Text> {
  var skills = Set<Text>()
  for row in @outline.rows {
    for skill in row.item.skills { skills.add(skill) }
  }

  for _, volunteer in @volunteers {
    for skill in volunteer.skills { skills.add(skill) }
  }

  skills.into_list().sorted()
}

// Cuts an open task into parts of about the same length, which take its place in the outline and
// among the links.
pub fn Project.split(edit self, task: ItemId, count: Int) {
  claim every row in old @outline.rows { row.id == task or has_kept(@outline.rows, row) }
  claim every at, row in old @outline.rows {
    if row.id == task {
      if row.is_task() and old @progress(task) == :open and 2 <= count <= row.item.minutes {
        is_split(old @outline.rows, @outline.rows, at, count) and every link: Link {
          parts = @outline.rows[at..at + count].map(part => part.id)
          @links.all.has(link) == is_divided_link(old @links.all, task, parts, link)
        }
      } else {
        identical(self, old self)
      }
    }
  }

  claim every link: Link {
    @links.all.has(link) == (old @links.all).has(link)
      or is_about_split(link, task, old @outline.next_id)
  }

  at = @outline.position(task) else return
  whole = @outline.rows[at].item
  if whole.kind != :task or @progress(task) != :open or not 2 <= count <= whole.minutes { return }
  @outline.divide(at, parts_of(whole, count))
  @links.divide(task, @outline.rows[at..at + count].map(row => row.id), @outline)
}

// Whether a link has the task that's split, or one of its new parts, at either end.
pub spec fn is_about_split(link: Link, whole: ItemId, next_id: Int) -> Bool {
  link.task == whole
    or link.after == whole
    or Int(link.task) >= next_id
    or Int(link.after) >= next_id
}

// Whether the task at `at` has given way to `count` tasks in the same branch, which add up to it.
pub spec fn is_split(before: [Row], after: [Row], at: Size, count: Int) -> Bool {
  0 <= count <= after.size - at
    and is_divided(before, after, at, after[at..at + count].map(row => row.item))
    and are_parts(after[at..at + count].map(row => row.item), before[at].item)
}

// No part is longer than an equal share, rounded up, and each needs the skills that the whole did.
pub spec fn are_parts(parts: [Item], whole: Item) -> Bool {
  parts.sum(part => part.minutes) == whole.minutes and every part in parts {
    part.kind == :task
      and part.skills == whole.skills
      and part.notes == whole.notes
      and 1 <= part.minutes <= whole.minutes.ceil_div(parts.size)
  }
}

fn parts_of(whole: Item, count: Int) -> List<Item> {
  proved require whole.kind == :task and 2 <= count <= whole.minutes
  claim result.size == count and are_parts(result, whole)

  (share, extra) = (whole.minutes / count, whole.minutes % count)
  var parts = List<Item>()
  for part in 0..count {
    invariant parts.sum(it => it.minutes) == share * part + min(part, extra)

    title = "{whole.title}, part {part + 1} of {count}"
    parts.push(Item { ..whole, title, minutes: if part < extra { share + 1 } else { share } })
  }

  parts
}
