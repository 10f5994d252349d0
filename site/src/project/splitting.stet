// Splitting a task that's too large into parts.
part of project

// Cuts an open task into parts of about the same length, which take its place in the outline and
// among the links.
pub fn Project.split(edit self, task: ItemId, count: Int) {
  claim every row in old @outline.rows { row.id == task or has_kept(@outline.rows, row) }
  claim every at, row in old @outline.rows {
    if row.id == task {
      if row.is_task() and old @progress(task) == :open and 2 <= count <= row.item.minutes {
        is_split(old @outline.rows, @outline.rows, at, count) and every link: Link {
          parts = @outline.rows[at..at + count].map(part => part.id)
          @links.all.has(link) == is_divided_link(old @links.all, task, parts, link)
        }
      } else {
        identical(self, old self)
      }
    }
  }

  claim every link: Link {
    @links.all.has(link) == (old @links.all).has(link)
      or is_about_split(link, task, old @outline.next_id)
  }

  at = @outline.position(task) else return
  whole = @outline.rows[at].item
  if whole.kind != :task or @progress(task) != :open or not 2 <= count <= whole.minutes { return }
  @outline.divide(at, parts_of(whole, count))
  @links.divide(task, @outline.rows[at..at + count].map(row => row.id), @outline)
}

// Whether a link has the task that's split, or one of its new parts, at either end.
pub spec fn is_about_split(link: Link, whole: ItemId, next_id: Int) -> Bool {
  link.task == whole
    or link.after == whole
    or Int(link.task) >= next_id
    or Int(link.after) >= next_id
}

// Whether the task at `at` has given way to `count` tasks in the same branch, which add up to it.
pub spec fn is_split(before: [Row], after: [Row], at: Size, count: Int) -> Bool {
  0 <= count <= after.size - at
    and is_divided(before, after, at, after[at..at + count].map(row => row.item))
    and are_parts(after[at..at + count].map(row => row.item), before[at].item)
}

// No part is longer than an equal share, rounded up, and each needs the skills that the whole did.
pub spec fn are_parts(parts: [Item], whole: Item) -> Bool {
  parts.sum(part => part.minutes) == whole.minutes and every part in parts {
    part.kind == :task
      and part.skills == whole.skills
      and part.notes == whole.notes
      and 1 <= part.minutes <= whole.minutes.ceil_div(parts.size)
  }
}

fn parts_of(whole: Item, count: Int) -> List<Item> {
  proved require whole.kind == :task and 2 <= count <= whole.minutes
  claim result.size == count and are_parts(result, whole)

  (share, extra) = (whole.minutes / count, whole.minutes % count)
  var parts = List<Item>()
  for part in 0..count {
    invariant parts.sum(it => it.minutes) == share * part + min(part, extra)

    title = "{whole.title}, part {part + 1} of {count}"
    parts.push(Item { ..whole, title, minutes: if part < extra { share + 1 } else { share } })
  }

  parts
}
