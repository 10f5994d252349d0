// What people have read tonight. It's written down as each task is marked done, since the outline
// and what they know may both change afterward.
import ./outline { ItemId, Minutes, Outline, Row, is_ancestor }
import ./volunteer { VolunteerId }

// A branch that was above a task, and had minutes or notes, when someone did that task. They read
// it unless it `was_known`.
pub data Reading {
  task: ItemId,
  by: VolunteerId,
  branch: ItemId,
  minutes: Minutes,
  was_known: Bool,
}

// The branches that one person has read tonight, each with the minutes that it took them.
pub type BranchesRead = Map<ItemId, Minutes>

pub fn Reading.is_read_by(self, id: VolunteerId) -> Bool { @by == id and not @was_known }

// Whether a branch is above a task, and has something to read.
pub spec fn is_reading_for(rows: [Row], branch: ItemId, task: ItemId) -> Bool {
  any above in 0..rows.size {
    any below in 0..rows.size {
      rows[above].id == branch
        and rows[below].id == task
        and is_ancestor(rows, above, below)
        and (rows[above].item.minutes > 0 or not rows[above].item.notes.is_blank())
    }
  }
}

// Whether each branch took its reader one length of time, however many of their tasks needed it.
pub spec fn have_one_time_each(readings: [Reading]) -> Bool {
  every one in readings {
    every other in readings {
      if not one.was_known and other.is_read_by(one.by) and one.branch == other.branch {
        one.minutes == other.minutes
      }
    }
  }
}

pub fn times_agree(readings: [Reading]) -> Bool {
  claim result == have_one_time_each(readings)

  var times = Map<(VolunteerId, ItemId), Minutes>()
  for at, reading in readings {
    invariant every earlier in readings[..at] {
      earlier.was_known or times.get((earlier.by, earlier.branch)) == earlier.minutes
    }

    invariant every key, minutes in times {
      any earlier in readings[..at] {
        earlier.is_read_by(key.0) and earlier.branch == key.1 and earlier.minutes == minutes
      }
    }

    if reading.was_known { continue }
    if times.get_or_insert((reading.by, reading.branch), reading.minutes) != reading.minutes {
      return false
    }
  }

  true
}

// Says that `already_read` has just the branches that someone has read, with their minutes.
pub spec fn is_all_read(already_read: BranchesRead, readings: [Reading], by: VolunteerId) -> Bool {
  (every branch, minutes in already_read {
    any reading in readings {
      reading.is_read_by(by) and reading.branch == branch and reading.minutes == minutes
    }
  }) and every reading in readings { already_read.has(reading.branch) or not reading.is_read_by(by) }
}

pub fn branches_read(readings: [Reading], by: VolunteerId) -> BranchesRead {
  claim is_all_read(result, readings, by)

  var found = BranchesRead()
  for reading in readings {
    if reading.is_read_by(by) { found[reading.branch] = reading.minutes }
  }

  found
}

// Returns the readings for a task that someone does now. A branch that they've read already keeps
// the minutes that it took them.
pub fn readings_for(
  outline: Outline,
  task: ItemId,
  by: VolunteerId,
  knows: [ItemId],
  already_read: BranchesRead,
) -> List<Reading> {
  claim every branch: ItemId {
    (any reading in result { reading.branch == branch })
      == is_reading_for(outline.rows, branch, task)
  }

  claim every reading in result {
    reading.task == task
      and reading.by == by
      and reading.was_known == knows.has(reading.branch)
      and any row in outline.rows {
        row.id == reading.branch and reading.minutes == (already_read.get(row.id) else row.item.minutes)
      }
  }

  at = outline.position(task) else return []
  outline.ancestors(at).filter(above => outline.rows[above].item.has_reading()).map(above => {
    row = outline.rows[above]
    minutes = already_read.get(row.id) else row.item.minutes
    Reading { task, by, branch: row.id, minutes, was_known: knows.has(row.id) }
  })
}
