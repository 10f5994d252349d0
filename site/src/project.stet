// All that an organizer has written down: the outline, the volunteers, and who has claimed what.
import json { Json }
import unicode
import ./links { Link, Links, Loop, is_divided_link, is_in_order }
import ./outline {
  Item, ItemId, Outline, Place, Row, has_item, has_kept, has_row, has_task, is_ancestor, is_divided,
  is_within,
}
import ./reading {
  BranchesRead, Reading, branches_read, have_one_time_each, is_reading_for, readings_for,
  times_agree,
}
import ./volunteer { Color, Volunteer, VolunteerId, color_count }

part project/saved_form, project/volunteers

// Work that's done tonight takes its volunteer's time until the wrap-up. Earlier work is nobody's.
pub type Progress = open | claimed(VolunteerId) | done_tonight(VolunteerId) | done_earlier

// Some claimed tasks, each with its owner.
pub type Claims = Map<ItemId, VolunteerId>

// Returns whoever has claimed a task, or has done it tonight.
pub fn Progress.volunteer(self) -> VolunteerId? {
  match self {
    :claimed(id) | :done_tonight(id) => id
    :open | :done_earlier => none
  }
}

pub type Project {
  pub title: Text,
  pub readonly outline: Outline = Outline(),
  pub readonly volunteers: Map<VolunteerId, Volunteer> = Map(),
  pub readonly owners: Map<ItemId, VolunteerId> = Map(),
  pub readonly finished: Set<ItemId> = Set(),
  // This has who did each of the finished tasks that were done tonight.
  pub readonly doers: Map<ItemId, VolunteerId> = Map(),
  pub readonly readings: List<Reading> = [],
  pub readonly links: Links = Links(),
  pub readonly next_id: Int = 1,
}
  claim every id, _ in @volunteers { Int(id) < @next_id }
  // Claimed work belongs to someone on the list, and isn't finished yet.
  claim every task, owner in @owners { @volunteers.has(owner) and not @finished.has(task) }
  // A claim is on a task that exists, and no item is finished before it's been added.
  claim every task, _ in @owners { has_task(@outline.rows, task) }
  claim every task in @finished { Int(task) < @outline.next_id }
  // Work that's done tonight is a finished task that exists, and counts for one person on the list.
  claim every task, doer in @doers {
    @finished.has(task) and has_task(@outline.rows, task) and @volunteers.has(doer)
  }
  // A reading is for a task that its reader has done tonight. Its branch may have been deleted, but
  // isn't one that's yet to be added.
  claim every reading in @readings {
    @doers.get(reading.task) == reading.by and Int(reading.branch) < @outline.next_id
  }
  claim have_one_time_each(@readings)
  // A link is from a task to a task or a branch, and there's no loop.
  claim every link in @links.all {
    has_task(@outline.rows, link.task) and has_row(@outline.rows, link.after)
  }
  claim is_in_order(@links.all, @outline.rows)
  // Only these can make or drop a link, so renaming and finishing keep them all. A move only sorts
  // them, as it says.
  claim every method except [add_link, drop_links_from, move_item, remove_item, split] {
    identical(@links, old @links)
  }
  // Only these methods can end a claim, and each of them says which claims it leaves alone.
  claim every method except [
    release,
    mark_done_earlier,
    wrap_up_task,
    set_progress,
    remove_item,
    remove_volunteer,
  ] {
    every task, owner in old @owners { @owners.get(task) == owner }
  }
  // Only these can alter an item or take one away, and each says which items it leaves alone.
  claim every method except [update_item, remove_item, split] {
    every row in old @outline.rows { has_kept(@outline.rows, row) }
  }
  // What was read for a task stays just as it is for as long as the same person has done the task.
  claim every method {
    every reading: Reading {
      @readings.has(reading) == (old @readings).has(reading)
        or @doers.get(reading.task) != (old @doers).get(reading.task)
    }
  }
  // Only these can let someone off any reading.
  claim every method except [add_volunteer, update_volunteer, wrap_up_task] {
    every id, volunteer in @volunteers {
      (old @volunteers).get(id) is some(was)
        and every branch in volunteer.knows { was.knows.has(branch) }
    }
  }

pub fn Project.new(title: Str) -> Project { Project { title } }

pub fn Project.progress(self, task: ItemId) -> Progress {
  claim match result {
    :open => not @owners.has(task) and not @finished.has(task)
    :claimed(owner) => @owners.get(task) == owner
    :done_tonight(doer) => @doers.get(task) == doer
    :done_earlier => @finished.has(task) and not @doers.has(task)
  }

  if @owners.get(task) is some(owner) { return :claimed(owner) }
  if @doers.get(task) is some(doer) { return :done_tonight(doer) }
  if @finished.has(task) { :done_earlier } else { :open }
}

pub spec fn is_owner(project: Project, id: VolunteerId, task: Int) -> Bool {
  project.outline.rows.get(task) is some(row) and row.is_task() and project.owners.get(row.id) == id
}

pub spec fn is_doer(project: Project, id: VolunteerId, task: Int) -> Bool {
  project.outline.rows.get(task) is some(row) and row.is_task() and project.doers.get(row.id) == id
}

pub spec fn keeps_items(before: Project, after: Project) -> Bool {
  every row in before.outline.rows { has_kept(after.outline.rows, row) }
}

pub spec fn keeps_readings(before: Project, after: Project) -> Bool {
  every reading: Reading {
    after.readings.has(reading) == before.readings.has(reading)
      or after.doers.get(reading.task) != before.doers.get(reading.task)
  }
}

// Says that the readings for a task are just the branches now above it that have minutes or notes.
// Each was read unless it's known, and took the minutes that it has now, unless it was read
// `before`.
pub spec fn has_just_read(
  before: Project,
  after: Project,
  task: ItemId,
  doer: VolunteerId,
) -> Bool {
  (every branch: ItemId {
    (any reading in after.readings { reading.task == task and reading.branch == branch })
      == is_reading_for(after.outline.rows, branch, task)
  })
    and every reading in after.readings {
      if reading.task == task {
        reading.was_known == after.volunteers[doer].knows.has(reading.branch)
          and ((any row in after.outline.rows {
            row.id == reading.branch and row.item.minutes == reading.minutes
          })
            or any earlier in before.readings {
              earlier.is_read_by(doer)
                and earlier.branch == reading.branch
                and earlier.minutes == reading.minutes
            })
      }
    }
}

// Returns the positions of the tasks that someone has claimed.
pub fn Project.claimed_by(self, owner: VolunteerId) -> List<Size> {
  claim every task in result {
    is_owner(self, owner, task) and result.count(it => it == task) == 1
  }

  claim every at in 0..@outline.rows.size { result.has(at) == is_owner(self, owner, at) }

  tasks_of(@outline.rows, @owners, owner)
}

// Returns the positions of the tasks that someone has done tonight.
pub fn Project.done_by(self, doer: VolunteerId) -> List<Size> {
  claim every task in result {
    is_doer(self, doer, task) and result.count(it => it == task) == 1
  }

  claim every at in 0..@outline.rows.size { result.has(at) == is_doer(self, doer, at) }

  tasks_of(@outline.rows, @doers, doer)
}

fn tasks_of(rows: [Row], people: Map<ItemId, VolunteerId>, id: VolunteerId) -> List<Size> {
  claim every task in result { task < rows.size and result.count(it => it == task) == 1 }
  claim every at, row in rows {
    result.has(at) == (row.is_task() and people.get(row.id) == id)
  }

  var found = List<Size>()
  for at, row in rows {
    invariant every task in found { task < at and found.count(it => it == task) == 1 }

    if row.is_task() and people.get(row.id) == id { found.push(at) }
  }

  found
}

// Returns false if the task isn't open, or if it or the volunteer has gone. A claim may go beyond
// someone's time or skills, since that's their own choice.
pub fn Project.take_on(edit self, task: ItemId, owner: VolunteerId) -> Bool {
  claim if result { @owners.get(task) == owner } else { identical(self, old self) }
  claim result
    == (has_task(@outline.rows, task) and @volunteers.has(owner) and old @progress(task) == :open)

  if not @outline.is_task(task) or not @volunteers.has(owner) { return false }
  if @progress(task) != :open { return false }
  @owners[task] = owner
  true
}

// Gives a task back, if it's still this owner's.
pub fn Project.release(edit self, task: ItemId, owner: VolunteerId) {
  claim every other, holder in old @owners {
    @owners.get(other) == if other == task and holder == owner { none } else { some(holder) }
  }

  @owners.retain((other, holder) => other != task or holder != owner)
}

// The task then counts for nobody, and teaches nothing. Does nothing if there's no such task.
pub fn Project.mark_done_earlier(edit self, task: ItemId) {
  claim every other, owner in old @owners { other == task or @owners.get(other) == owner }
  claim every other: ItemId { other == task or @progress(other) == old @progress(other) }
  claim if has_task(@outline.rows, task) {
    @progress(task) == :done_earlier
  } else {
    identical(self, old self)
  }

  if not @outline.is_task(task) { return }
  @owners.retain((other, _) => other != task)
  _ = @doers.swap_remove(task)
  @readings.retain(reading => reading.task != task)
  @finished.add(task)
}

// Whether someone learns a branch by finishing a task. For work that they've done tonight, that's
// just what they read then.
pub spec fn is_taught(project: Project, task: ItemId, by: VolunteerId, branch: ItemId) -> Bool {
  match project.progress(task) {
    :done_tonight(_) => any reading in project.readings {
      reading.task == task and reading.branch == branch and reading.is_read_by(by)
    }
    :claimed(owner) => owner == by and is_reading_for(project.outline.rows, branch, task)
    :open =>
      has_task(project.outline.rows, task) and is_reading_for(project.outline.rows, branch, task)
    :done_earlier => false
  }
}

// Marks a task as done earlier, and has whoever did it know what they read for it. It does nothing
// if the task is somebody else's, or was done earlier already.
pub fn Project.wrap_up_task(edit self, task: ItemId, by: VolunteerId) {
  claim identical(@outline, old @outline)
  claim every id, _ in old @volunteers { keeps_volunteer(old self, self, id) }
  claim every other: ItemId {
    was = old @progress(other)
    is_theirs = other == task and has_task(@outline.rows, task) and (was.volunteer() else by) == by
    @progress(other) == if is_theirs { :done_earlier } else { was }
  }

  // No task then teaches more than it would have.
  claim every other: ItemId {
    every id: VolunteerId {
      every branch: ItemId {
        is_taught(old self, other, id, branch) or not is_taught(self, other, id, branch)
      }
    }
  }

  // Nobody is let off any reading but the finisher, and they only what the task taught them.
  claim every id, volunteer in @volunteers {
    every branch in volunteer.knows {
      (old @volunteers)[id].knows.has(branch)
        or (id == by and is_taught(old self, task, by, branch))
    }
  }

  // The finisher then knows all of that.
  claim if @volunteers.get(by) is some(finisher) {
    every branch: ItemId {
      if is_taught(old self, task, by, branch) { finisher.knows.has(branch) }
    }
  }

  progress = @progress(task)
  if not @outline.is_task(task) or progress == :done_earlier { return }
  if progress.volunteer() is some(other) and other != by { return }
  taught = if progress is :done_tonight(_) {
    @readings.filter(reading => reading.task == task and reading.is_read_by(by))
  } else {
    readings_for(@outline, task, by, [], BranchesRead())
  }

  // These steps keep the proof quick.
  prove every branch: ItemId {
    is_taught(self, task, by, branch) == any reading in taught { reading.branch == branch }
  }

  @mark_done_earlier(task)
  prove every reading in @readings { (old @readings).has(reading) }

  edit volunteer = @volunteers.get(by) else return
  for at, reading in taught {
    invariant every earlier in taught[..at] { volunteer.knows.has(earlier.branch) }

    if not volunteer.knows.has(reading.branch) { volunteer.knows.push(reading.branch) }
  }
}

pub fn Project.reopen(edit self, task: ItemId) {
  claim every other: ItemId { other == task or @progress(other) == old @progress(other) }

  _ = @doers.swap_remove(task)
  @readings.retain(reading => reading.task != task)
  _ = @finished.swap_remove(task)
}

// The task then takes this person's time, with the reading that it needs now.
fn Project.mark_done_tonight(edit self, task: ItemId, doer: VolunteerId) {
  proved require @outline.is_task(task) and @volunteers.has(doer)
  proved require not @owners.has(task) and not @finished.has(task)
  claim identical(@outline, old @outline) and identical(@volunteers, old @volunteers)
  claim identical(@owners, old @owners)
  claim every other: ItemId {
    @progress(other) == if other == task { :done_tonight(doer) } else { old @progress(other) }
  }

  claim has_just_read(old self, self, task, doer)

  read = branches_read(@readings, doer)
  @readings += readings_for(@outline, task, doer, @volunteers[doer].knows, read)
  @finished.add(task)
  @doers[task] = doer
}

// Changes a task from how someone saw it. Returns false, and leaves it, if it has changed or gone.
pub fn Project.set_progress(edit self, task: ItemId, seen: Progress, wanted: Progress) -> Bool {
  claim every other, owner in old @owners {
    (other == task and seen == :claimed(owner)) or @owners.get(other) == owner
  }

  claim every other: ItemId { other == task or @progress(other) == old @progress(other) }
  claim if result {
    old @progress(task) == seen and @progress(task) == wanted
  } else {
    identical(self, old self)
  }

  claim if result and wanted != seen and wanted is :done_tonight(doer) {
    has_just_read(old self, self, task, doer)
  }

  if not @outline.is_task(task) or @progress(task) != seen { return false }
  if wanted == seen { return true }
  if wanted.volunteer() is some(id) and not @volunteers.has(id) { return false }
  if seen is :claimed(owner) { @release(task, owner) }
  @reopen(task)
  match wanted {
    :open => {}
    :claimed(owner) => return @take_on(task, owner)
    :done_tonight(doer) => @mark_done_tonight(task, doer)
    :done_earlier => @mark_done_earlier(task)
  }

  true
}

// Returns the new item's id, or none if its parent isn't a branch of the outline.
pub fn Project.add_item(edit self, item: Item, place: Place) -> ItemId? {
  claim if result is some(id) {
    has_item(@outline.rows, id, item) and @outline.rows.size == old @outline.rows.size + 1
  } else {
    identical(self, old self)
  }

  // Nobody has claimed a new item, finished it or read it.
  claim if result is some(id) {
    not @owners.has(id)
      and not @finished.has(id)
      and every _, volunteer in @volunteers { not volunteer.knows.has(id) }
  }

  claim every id, _ in old @volunteers { keeps_volunteer(old self, self, id) }

  id = try @outline.add(item, place)

  // Undo frees an id, and a form that was open in another tab may have saved it as known since.
  for _, edit volunteer in @volunteers { volunteer.knows.retain(known => known != id) }
  id
}

// Returns false if the item has gone. A task can't become a branch, or the reverse.
pub fn Project.update_item(edit self, id: ItemId, item: Item) -> Bool {
  claim every row in old @outline.rows { row.id == id or has_kept(@outline.rows, row) }
  claim if result { has_item(@outline.rows, id, item) } else { identical(self, old self) }

  @outline.update(id, item)
}

// Returns false if the item or the place has gone, or if the place is inside the item.
pub fn Project.move_item(edit self, id: ItemId, place: Place) -> Bool fails Loop {
  claim (succeeds and result) or identical(self, old self)
  claim every link: Link { @links.all.has(link) == (old @links.all).has(link) }

  var moved = copy @outline
  if not moved.move(id, place) { return false }
  @links = Links.of(@links.all, moved)
  @outline = moved
  true
}

// Returns false unless the link is from a task of the outline to one of its tasks or branches.
pub fn Project.add_link(edit self, added: Link) -> Bool fails Loop {
  claim if succeeds and result {
    every link: Link {
      @links.all.has(link) == (link == added or (old @links.all).has(link))
    }
  } else {
    identical(self, old self)
  }

  if not @outline.is_task(added.task) or @outline.position(added.after) is none { return false }
  @links.add(added, @outline)
  true
}

pub fn Project.drop_links_from(edit self, task: ItemId) { @links.drop_from(task) }

// Whether the row at `at` is an unfinished task, and is the one at `top` or is somewhere inside it.
pub spec fn is_left_in(project: Project, at: Size, top: Size) -> Bool {
  rows = project.outline.rows
  at < rows.size
    and (at == top or is_ancestor(rows, top, at))
    and rows[at].is_task()
    and not project.finished.has(rows[at].id)
}

pub spec fn has_work_left(project: Project, top: Size) -> Bool {
  any at in 0..project.outline.rows.size { is_left_in(project, at, top) }
}

// Returns the positions of a branch's unfinished tasks, at any depth. A task has just itself.
pub fn Project.left_in(self, top: Size) -> List<Size> {
  require top < @outline.rows.size
  claim every at: Size { result.has(at) == is_left_in(self, at, top) }
  claim result.all_distinct(at => at) and result.is_empty() == not has_work_left(self, top)

  var found = List<Size>()
  for at in top..@outline.end_of(top) {
    invariant found.all_distinct(it => it) and every task in found { task < at }

    row = @outline.rows[at]
    if row.is_task() and not @finished.has(row.id) { found.push(at) }
  }

  found
}

// Whether the row at `earlier` is an unfinished task, and the one at `at` comes directly after it
// or after a branch around it.
pub spec fn is_right_behind(project: Project, at: Size, earlier: Size) -> Bool {
  any top in 0..project.outline.rows.size {
    is_linked(project, at, top) and is_left_in(project, earlier, top)
  }
}

pub spec fn is_linked(project: Project, at: Size, top: Size) -> Bool {
  rows = project.outline.rows
  at < rows.size
    and top < rows.size
    and project.links.all.has(Link { task: rows[at].id, after: rows[top].id })
}

// Returns the positions of what a row comes directly after, apart from the tasks that are finished
// and the branches that have none left.
pub fn Project.unfinished_before(self, at: Size) -> List<Size> {
  require at < @outline.rows.size
  claim every top: Size {
    result.has(top) == (is_linked(self, at, top) and has_work_left(self, top))
  }

  linked = @links.before(@outline.rows[at].id)
  if linked.is_empty() { return [] }
  var found = List<Size>()
  for top, row in @outline.rows {
    invariant every earlier: Size {
      found.has(earlier)
        == (earlier < top and is_linked(self, at, earlier) and has_work_left(self, earlier))
    }

    if linked.has(row.id) and not @left_in(top).is_empty() { found.push(top) }
  }

  found
}

// Removes an item, all that's inside it, and the claims on those and their links.
pub fn Project.remove_item(edit self, id: ItemId) {
  claim every at, row in old @outline.rows {
    if is_within(old @outline.rows, at, id) {
      @outline.position(row.id) is none and not @owners.has(row.id) and not @doers.has(row.id)
    } else {
      has_kept(@outline.rows, row) and @progress(row.id) == (old self).progress(row.id)
    }
  }

  claim every link: Link {
    @links.all.has(link)
      == ((old @links.all).has(link)
        and has_task(@outline.rows, link.task)
        and has_row(@outline.rows, link.after))
  }

  @outline.remove(id)
  @links.keep_among(Set.of(@outline.rows.map(row => row.id)))
  @owners.retain((task, _) => @outline.position(task) is not none)
  @doers.retain((task, _) => @outline.position(task) is not none)
  @readings.retain(reading => @doers.has(reading.task))

  // This step keeps the proof quick.
  prove every row in @outline.rows {
    @owners.get(row.id) == (old @owners).get(row.id)
      and @doers.get(row.id) == (old @doers).get(row.id)
  }
}

// Returns the claims that would end if this item were removed.
pub fn Project.claims_within(self, id: ItemId) -> Claims {
  claim every task, owner in result { @owners.get(task) == owner }
  claim every at, row in @outline.rows {
    result.has(row.id) == (is_within(@outline.rows, at, id) and @owners.has(row.id))
  }

  at = @outline.position(id) else return Claims()
  rows = @outline.rows[at..@outline.end_of(at)]
  var claims = copy @owners
  claims.retain((task, _) => rows.any(row => row.id == task))
  claims
}

// Returns every skill that a task or a volunteer mentions.
pub fn Project.skills(self) -> List<Text> {
  var skills = Set<Text>()
  for row in @outline.rows {
    for skill in row.item.skills { skills.add(skill) }
  }

  for _, volunteer in @volunteers {
    for skill in volunteer.skills { skills.add(skill) }
  }

  skills.into_list().sorted()
}

// Cuts an open task into parts of about the same length, which take its place in the outline and
// among the links.
pub fn Project.split(edit self, task: ItemId, count: Int) {
  claim every row in old @outline.rows { row.id == task or has_kept(@outline.rows, row) }
  claim every at, row in old @outline.rows {
    if row.id == task {
      if row.is_task() and old @progress(task) == :open and 2 <= count <= row.item.minutes {
        is_split(old @outline.rows, @outline.rows, at, count) and every link: Link {
          parts = @outline.rows[at..at + count].map(part => part.id)
          @links.all.has(link) == is_divided_link(old @links.all, task, parts, link)
        }
      } else {
        identical(self, old self)
      }
    }
  }

  claim every link: Link {
    @links.all.has(link) == (old @links.all).has(link)
      or is_about_split(link, task, old @outline.next_id)
  }

  at = @outline.position(task) else return
  whole = @outline.rows[at].item
  if whole.kind != :task or @progress(task) != :open or not 2 <= count <= whole.minutes { return }
  @outline.divide(at, parts_of(whole, count))
  @links.divide(task, @outline.rows[at..at + count].map(row => row.id), @outline)
}

// Whether a link has the task that's split, or one of its new parts, at either end.
pub spec fn is_about_split(link: Link, whole: ItemId, next_id: Int) -> Bool {
  link.task == whole
    or link.after == whole
    or Int(link.task) >= next_id
    or Int(link.after) >= next_id
}

// Whether the task at `at` has given way to `count` tasks in the same branch, which add up to it.
pub spec fn is_split(before: [Row], after: [Row], at: Size, count: Int) -> Bool {
  0 <= count <= after.size - at
    and is_divided(before, after, at, after[at..at + count].map(row => row.item))
    and are_parts(after[at..at + count].map(row => row.item), before[at].item)
}

// No part is longer than an equal share, rounded up, and each needs the skills that the whole did.
pub spec fn are_parts(parts: [Item], whole: Item) -> Bool {
  parts.sum(part => part.minutes) == whole.minutes and every part in parts {
    part.kind == :task
      and part.skills == whole.skills
      and part.notes == whole.notes
      and 1 <= part.minutes <= whole.minutes.ceil_div(parts.size)
  }
}

fn parts_of(whole: Item, count: Int) -> List<Item> {
  proved require whole.kind == :task and 2 <= count <= whole.minutes
  claim result.size == count and are_parts(result, whole)

  (share, extra) = (whole.minutes / count, whole.minutes % count)
  var parts = List<Item>()
  for part in 0..count {
    invariant parts.sum(it => it.minutes) == share * part + min(part, extra)

    title = "{whole.title}, part {part + 1} of {count}"
    parts.push(Item { ..whole, title, minutes: if part < extra { share + 1 } else { share } })
  }

  parts
}
