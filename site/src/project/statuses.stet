// Whether each task is open, claimed or done, and how that changes.
part of project

// Work that's done tonight takes its volunteer's time until the wrap-up. Earlier work is nobody's.
pub type Progress = open | claimed(VolunteerId) | done_tonight(VolunteerId) | done_earlier

// Some claimed tasks, each with its owner.
pub type Claims = Map<ItemId, VolunteerId>

// Returns whoever has claimed a task, or has done it tonight.
pub fn Progress.volunteer(self) -> VolunteerId? {
  match self {
    :claimed(id) | :done_tonight(id) => id
    :open | :done_earlier => none
  }
}

pub fn Project.progress(self, task: ItemId) -> Progress {
  claim match result {
    :open => not @owners.has(task) and not @finished.has(task)
    :claimed(owner) => @owners.get(task) == owner
    :done_tonight(doer) => @doers.get(task) == doer
    :done_earlier => @finished.has(task) and not @doers.has(task)
  }

  if @owners.get(task) is some(owner) { return :claimed(owner) }
  if @doers.get(task) is some(doer) { return :done_tonight(doer) }
  if @finished.has(task) { :done_earlier } else { :open }
}

pub spec fn is_owner(project: Project, id: VolunteerId, task: Int) -> Bool {
  project.outline.rows.get(task) is some(row) and row.is_task() and project.owners.get(row.id) == id
}

pub spec fn is_doer(project: Project, id: VolunteerId, task: Int) -> Bool {
  project.outline.rows.get(task) is some(row) and row.is_task() and project.doers.get(row.id) == id
}

// Returns the positions of the tasks that someone has claimed.
pub fn Project.claimed_by(self, owner: VolunteerId) -> List<Size> {
  claim every task in result {
    is_owner(self, owner, task) and result.count(it => it == task) == 1
  }

  claim every at in 0..@outline.rows.size { result.has(at) == is_owner(self, owner, at) }

  tasks_of(@outline.rows, @owners, owner)
}

// Returns the positions of the tasks that someone has done tonight.
pub fn Project.done_by(self, doer: VolunteerId) -> List<Size> {
  claim every task in result {
    is_doer(self, doer, task) and result.count(it => it == task) == 1
  }

  claim every at in 0..@outline.rows.size { result.has(at) == is_doer(self, doer, at) }

  tasks_of(@outline.rows, @doers, doer)
}

fn tasks_of(rows: [Row], people: Map<ItemId, VolunteerId>, id: VolunteerId) -> List<Size> {
  claim every task in result { task < rows.size and result.count(it => it == task) == 1 }
  claim every at, row in rows {
    result.has(at) == (row.is_task() and people.get(row.id) == id)
  }

  var found = List<Size>()
  for at, row in rows {
    invariant every task in found { task < at and found.count(it => it == task) == 1 }

    if row.is_task() and people.get(row.id) == id { found.push(at) }
  }

  found
}

// Returns false if the task isn't open, or if it or the volunteer has gone. A claim may go beyond
// someone's time or skills, since that's their own choice.
pub fn Project.take_on(edit self, task: ItemId, owner: VolunteerId) -> Bool {
  claim if result { @owners.get(task) == owner } else { identical(self, old self) }
  claim result
    == (has_task(@outline.rows, task) and @volunteers.has(owner) and old @progress(task) == :open)

  if not @outline.is_task(task) or not @volunteers.has(owner) { return false }
  if @progress(task) != :open { return false }
  @owners[task] = owner
  true
}

// Gives a task back, if it's still this owner's.
pub fn Project.release(edit self, task: ItemId, owner: VolunteerId) {
  claim every other, holder in old @owners {
    @owners.get(other) == if other == task and holder == owner { none } else { some(holder) }
  }

  @owners.retain((other, holder) => other != task or holder != owner)
}

pub fn Project.reopen(edit self, task: ItemId) {
  claim every other: ItemId { other == task or @progress(other) == old @progress(other) }

  _ = @doers.swap_remove(task)
  @visits.retain(visit => visit.task != task)
  _ = @finished.swap_remove(task)
}

// The task then counts for nobody, and teaches nothing. Does nothing if there's no such task.
pub fn Project.mark_done_earlier(edit self, task: ItemId) {
  claim every other, owner in old @owners { other == task or @owners.get(other) == owner }
  claim every other: ItemId { other == task or @progress(other) == old @progress(other) }
  claim if has_task(@outline.rows, task) {
    @progress(task) == :done_earlier
  } else {
    identical(self, old self)
  }

  if not @outline.is_task(task) { return }
  @owners.retain((other, _) => other != task)
  _ = @doers.swap_remove(task)
  @visits.retain(visit => visit.task != task)
  @finished.add(task)
}

// Says that the visits for a task are to just the branches now above it that have minutes or notes.
// Each was read unless it's known, and took the minutes that it has now, unless it was read
// `before`.
pub spec fn has_just_read(
  before: Project,
  after: Project,
  task: ItemId,
  doer: VolunteerId,
) -> Bool {
  (every branch: ItemId {
    (any visit in after.visits { visit.task == task and visit.branch == branch })
      == is_reading_for(after.outline.rows, branch, task)
  })
    and every visit in after.visits {
      if visit.task == task {
        visit.was_known == after.volunteers[doer].knows.has(visit.branch)
          and ((any row in after.outline.rows {
            row.id == visit.branch and row.item.minutes == visit.minutes
          })
            or any earlier in before.visits {
              earlier.is_read_by(doer)
                and earlier.branch == visit.branch
                and earlier.minutes == visit.minutes
            })
      }
    }
}

// The task then takes this person's time, with the reading that it needs now.
fn Project.mark_done_tonight(edit self, task: ItemId, doer: VolunteerId) {
  proved require @outline.is_task(task) and @volunteers.has(doer)
  proved require not @owners.has(task) and not @finished.has(task)
  claim identical(@outline, old @outline) and identical(@volunteers, old @volunteers)
  claim identical(@owners, old @owners)
  claim every other: ItemId {
    @progress(other) == if other == task { :done_tonight(doer) } else { old @progress(other) }
  }

  claim has_just_read(old self, self, task, doer)

  already_read = branches_read(@visits, doer)
  @visits += visits_for(@outline, task, doer, @volunteers[doer].knows, already_read)
  @finished.add(task)
  @doers[task] = doer
}

// Changes a task from how someone saw it. Returns false, and leaves it, if it has changed or gone.
pub fn Project.set_progress(edit self, task: ItemId, seen: Progress, wanted: Progress) -> Bool {
  claim every other, owner in old @owners {
    (other == task and seen == :claimed(owner)) or @owners.get(other) == owner
  }

  claim every other: ItemId { other == task or @progress(other) == old @progress(other) }
  claim if result {
    old @progress(task) == seen and @progress(task) == wanted
  } else {
    identical(self, old self)
  }

  claim if result and wanted != seen and wanted is :done_tonight(doer) {
    has_just_read(old self, self, task, doer)
  }

  if not @outline.is_task(task) or @progress(task) != seen { return false }
  if wanted == seen { return true }
  if wanted.volunteer() is some(id) and not @volunteers.has(id) { return false }
  if seen is :claimed(owner) { @release(task, owner) }
  @reopen(task)
  match wanted {
    :open => {}
    :claimed(owner) => return @take_on(task, owner)
    :done_tonight(doer) => @mark_done_tonight(task, doer)
    :done_earlier => @mark_done_earlier(task)
  }

  true
}
