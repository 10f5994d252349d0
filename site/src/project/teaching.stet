// What a wrap-up teaches whoever did a task.
part of project

// Whether someone learns a branch by finishing a task. For work that they've done tonight, that's
// just what they read then.
pub spec fn is_taught(project: Project, task: ItemId, by: VolunteerId, branch: ItemId) -> Bool {
  match project.progress(task) {
    :done_tonight(_) => any visit in project.visits {
      visit.task == task and visit.branch == branch and visit.is_read_by(by)
    }
    :claimed(owner) => owner == by and is_reading_for(project.outline.rows, branch, task)
    :open =>
      has_task(project.outline.rows, task) and is_reading_for(project.outline.rows, branch, task)
    :done_earlier => false
  }
}

// Marks a task as done earlier, and has whoever did it know what they read for it. It does nothing
// if the task is somebody else's, or was done earlier already.
pub fn Project.wrap_up_task(edit self, task: ItemId, by: VolunteerId) {
  claim identical(@outline, old @outline)
  claim every id, _ in old @volunteers { keeps_volunteer(old self, self, id) }
  claim every other: ItemId {
    was = old @progress(other)
    is_theirs = other == task and has_task(@outline.rows, task) and (was.volunteer() else by) == by
    @progress(other) == if is_theirs { :done_earlier } else { was }
  }

  // No task then teaches more than it would have.
  claim every other: ItemId {
    every id: VolunteerId {
      every branch: ItemId {
        is_taught(old self, other, id, branch) or not is_taught(self, other, id, branch)
      }
    }
  }

  // Nobody is let off any reading but the finisher, and they only what the task taught them.
  claim every id, volunteer in @volunteers {
    every branch in volunteer.knows {
      (old @volunteers)[id].knows.has(branch)
        or (id == by and is_taught(old self, task, by, branch))
    }
  }

  // The finisher then knows all of that.
  claim if @volunteers.get(by) is some(finisher) {
    every branch: ItemId {
      if is_taught(old self, task, by, branch) { finisher.knows.has(branch) }
    }
  }

  progress = @progress(task)
  if not @outline.is_task(task) or progress == :done_earlier { return }
  if progress.volunteer() is some(other) and other != by { return }
  taught = @branches_taught(task, by)
  @mark_done_earlier(task)

  // This step keeps the proof quick.
  prove every visit in @visits { (old @visits).has(visit) }

  edit volunteer = @volunteers.get(by) else return
  for at, branch in taught {
    invariant every earlier in taught[..at] { volunteer.knows.has(earlier) }

    if not volunteer.knows.has(branch) { volunteer.knows.push(branch) }
  }
}

fn Project.branches_taught(self, task: ItemId, by: VolunteerId) -> List<ItemId> {
  proved require has_task(@outline.rows, task) and (@progress(task).volunteer() else by) == by
  claim every branch: ItemId { result.has(branch) == is_taught(self, task, by, branch) }

  match @progress(task) {
    :done_tonight(_) => @visits
      .filter(visit => visit.task == task and visit.is_read_by(by))
      .map(visit => visit.branch)
    :open | :claimed(_) => {
      at = @outline.position(task) else panic("the task is in the outline")
      @outline.background(at).map(above => @outline.rows[above].id)
    }
    :done_earlier => []
  }
}
