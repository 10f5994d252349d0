// The branches that people have been through tonight, and so what they've read. It's written down
// as each task is marked done, since the outline and what they know may both change afterward.
import ./outline { ItemId, Minutes, Outline, Row, is_ancestor }
import ./volunteer { VolunteerId }

// A branch that was above a task, and had minutes or notes, when someone did that task. They read
// it unless it `was_known`.
pub data Visit { task: ItemId, by: VolunteerId, branch: ItemId, minutes: Minutes, was_known: Bool }

// The branches that one person has read tonight, each with the minutes that it took them.
pub type BranchesRead = Map<ItemId, Minutes>

pub fn Visit.is_read_by(self, id: VolunteerId) -> Bool { @by == id and not @was_known }

// Whether a branch is above a task, and has something to read.
pub spec fn is_reading_for(rows: [Row], branch: ItemId, task: ItemId) -> Bool {
  any above in 0..rows.size {
    any below in 0..rows.size {
      rows[above].id == branch
        and rows[below].id == task
        and is_ancestor(rows, above, below)
        and (rows[above].item.minutes > 0 or not rows[above].item.notes.is_blank())
    }
  }
}

// Whether each branch took its reader one length of time, however many of their tasks needed it.
pub spec fn have_one_time_each(visits: [Visit]) -> Bool {
  every one in visits {
    every other in visits {
      if not one.was_known and other.is_read_by(one.by) and one.branch == other.branch {
        one.minutes == other.minutes
      }
    }
  }
}

pub fn times_agree(visits: [Visit]) -> Bool {
  claim result == have_one_time_each(visits)

  var times = Map<(VolunteerId, ItemId), Minutes>()
  for at, visit in visits {
    invariant every earlier in visits[..at] {
      earlier.was_known or times.get((earlier.by, earlier.branch)) == earlier.minutes
    }

    invariant every key, minutes in times {
      any earlier in visits[..at] {
        earlier.is_read_by(key.0) and earlier.branch == key.1 and earlier.minutes == minutes
      }
    }

    if visit.was_known { continue }
    if times.get_or_insert((visit.by, visit.branch), visit.minutes) != visit.minutes {
      return false
    }
  }

  true
}

// Says that `already_read` has just the branches that someone has read, with their minutes.
pub spec fn is_all_read(already_read: BranchesRead, visits: [Visit], by: VolunteerId) -> Bool {
  (every branch, minutes in already_read {
    any visit in visits {
      visit.is_read_by(by) and visit.branch == branch and visit.minutes == minutes
    }
  }) and every visit in visits { already_read.has(visit.branch) or not visit.is_read_by(by) }
}

pub fn branches_read(visits: [Visit], by: VolunteerId) -> BranchesRead {
  claim is_all_read(result, visits, by)

  var found = BranchesRead()
  for visit in visits {
    if visit.is_read_by(by) { found[visit.branch] = visit.minutes }
  }

  found
}

// Returns the visits for a task that someone does now. A branch that they've read already keeps
// the minutes that it took them.
pub fn visits_for(
  outline: Outline,
  task: ItemId,
  by: VolunteerId,
  knows: [ItemId],
  already_read: BranchesRead,
) -> List<Visit> {
  claim every branch: ItemId {
    (any visit in result { visit.branch == branch }) == is_reading_for(outline.rows, branch, task)
  }

  claim every visit in result {
    visit.task == task
      and visit.by == by
      and visit.was_known == knows.has(visit.branch)
      and any row in outline.rows {
        row.id == visit.branch and visit.minutes == (already_read.get(row.id) else row.item.minutes)
      }
  }

  at = outline.position(task) else return []
  outline.background(at).map(above => {
    row = outline.rows[above]
    minutes = already_read.get(row.id) else row.item.minutes
    Visit { task, by, branch: row.id, minutes, was_known: knows.has(row.id) }
  })
}
