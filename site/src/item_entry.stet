// What the form for a task or a branch holds, and how that's saved.
import ./conflict { Conflict, loop_in_words }
import ./links { Link }
import ./outline { Item, ItemId, Kind, Place, has_item, has_kept }
import ./project { Progress, Project, has_just_read, keeps_visits, keeps_volunteer }

// `id` is none for an item that's being added. `after` has what it comes directly after.
pub data ItemEntry {
  id: ItemId? = none,
  item: Item,
  parent: ItemId?,
  progress: Progress = :open,
  after: Set<ItemId> = Set(),
}

pub fn ItemEntry.blank(kind: Kind, parent: ItemId?) -> ItemEntry {
  ItemEntry { item: Item { kind, title: "", minutes: if kind == :task { 30 } else { 10 } }, parent }
}

pub fn ItemEntry.of(project: Project, id: ItemId) -> ItemEntry? {
  at = try project.outline.position(id)
  ItemEntry {
    id,
    item: project.outline.rows[at].item,
    parent: project.outline.parent(at),
    progress: project.progress(id),
    after: project.links.before(id),
  }
}

// Fails unless the item with this id is still the one that a form showed.
pub fn check_unchanged(project: Project, id: ItemId, seen: Item) fails Conflict {
  claim succeeds == has_item(project.outline.rows, id, seen)

  current = project.outline.item(id) else fail Conflict.item_gone
  if current != seen { fail Conflict.item_changed }
}

// Saves whatever differs from the entry as it was `seen`. The project may have changed since then,
// and if that gets in the way, nothing is saved.
pub fn ItemEntry.save(self, seen: ItemEntry, edit project: Project) fails Conflict {
  claim if fails { identical(project, old project) }

  // A form changes nothing at all unless its item is still as the form showed it.
  claim if @id is some(id) and not has_item(old project.outline.rows, id, seen.item) {
    identical(project, old project)
  }

  // No other item is altered, and this one only if the form showed it as it is, and altered it.
  claim every row in old project.outline.rows {
    has_kept(project.outline.rows, row)
      or (@id == row.id and row.item == seen.item and @item != seen.item)
  }

  // No other task's status changes, and this one's only from the one that the form showed.
  claim every row in old project.outline.rows {
    was = (old project).progress(row.id)
    now = project.progress(row.id)
    now == was or (@id == row.id and was == seen.progress and now == @progress)
  }

  // The only claim that can begin is the one that was chosen, and no volunteer loses anything.
  claim every task, owner in project.owners {
    (old project.owners).get(task) == owner
      or (task == (@id else ItemId(old project.outline.next_id)) and @progress == :claimed(owner))
  }

  claim every id, _ in old project.volunteers { keeps_volunteer(old project, project, id) }

  // What's been read tonight only changes with a task's status.
  claim keeps_visits(old project, project)
  claim if @item.kind == :branch or @progress == seen.progress {
    identical(project.doers, old project.doers) and identical(project.visits, old project.visits)
  }

  claim if succeeds and @progress != seen.progress and @progress is :done_tonight(doer) {
    has_just_read(old project, project, @id else ItemId(old project.outline.next_id), doer)
  }

  // No other task's links change, and this one's only from those that the form showed.
  claim every link: Link {
    project.links.all.has(link) == (old project.links.all).has(link)
      or may_relink(self, seen, old project, link.task)
  }

  // A form that's still up to date, and keeps its place, its status and its links, is never
  // refused.
  claim if @id is some(id) and has_item(old project.outline.rows, id, seen.item) {
    succeeds
      or @item.kind != seen.item.kind
      or @parent != seen.parent
      or @progress != seen.progress
      or @after != seen.after
  }

  // What was entered is what's saved.
  claim if succeeds {
    id = @id else ItemId(old project.outline.next_id)
    has_item(project.outline.rows, id, @item)
      and (project.progress(id) == @progress or @progress == seen.progress)
      and (comes_after_just(project, id, @after) or @after == seen.after)
  }

  if @id is some(known) { check_unchanged(project, known, seen.item) }

  var changed = copy project
  place = Place { parent: @parent }
  id = @id else (changed.add_item(@item, place) else fail Conflict.branch_gone)
  if not changed.update_item(id, @item) { fail Conflict.item_changed }

  // The old links go before the move, and the new ones come after it, or a loop that's only there
  // halfway would refuse the form.
  if @after != seen.after { relink(edit changed, id, seen.after, Set()) }
  if @parent != seen.parent {
    is_moved = changed.move_item(id, place) catch ring {
      fail Conflict.makes_loop(loop_in_words(changed.outline, ring))
    }

    if not is_moved { fail Conflict.branch_gone }
  }

  if @progress != seen.progress {
    if @progress.volunteer() is some(chosen) and not changed.volunteers.has(chosen) {
      fail Conflict.owner_gone
    }

    if not changed.set_progress(id, seen.progress, @progress) { fail Conflict.progress_changed }
  }

  // These steps keep the proof quick.
  prove every row in project.outline.rows { row.id != id or @id == id }
  prove @id is none
    or changed.progress(id) == project.progress(id)
    or (project.progress(id) == seen.progress and changed.progress(id) == @progress)
  prove every other: ItemId {
    other == id or changed.progress(other) == project.progress(other)
  }

  if @after != seen.after { relink(edit changed, id, Set(), @after) }
  project = changed
}

spec fn comes_after_just(project: Project, task: ItemId, tasks: Set<ItemId>) -> Bool {
  every after: ItemId {
    project.links.all.has(Link { task, after }) == tasks.has(after)
  }
}

// Whether this is a form's own task, and the form showed what it comes after and altered that.
pub spec fn may_relink(entry: ItemEntry, seen: ItemEntry, project: Project, task: ItemId) -> Bool {
  task == (entry.id else ItemId(project.outline.next_id))
    and entry.after != seen.after
    and comes_after_just(project, task, seen.after)
}

fn relink(edit project: Project, task: ItemId, seen: Set<ItemId>, wanted: Set<ItemId>)
    fails Conflict {
  claim identical(project.outline, old project.outline)
  claim identical(project.volunteers, old project.volunteers)
  claim identical(project.owners, old project.owners)
  claim identical(project.doers, old project.doers)
    and identical(project.visits, old project.visits)
  claim every other: ItemId { project.progress(other) == (old project).progress(other) }
  claim if succeeds {
    comes_after_just(old project, task, seen) and comes_after_just(project, task, wanted)
  }

  claim every link: Link {
    link.task == task or project.links.all.has(link) == (old project.links.all).has(link)
  }

  if project.links.before(task) != seen { fail Conflict.item_changed }
  project.drop_links_from(task)
  for after in wanted {
    is_added = project.add_link(Link { task, after }) catch ring {
      fail Conflict.makes_loop(loop_in_words(project.outline, ring))
    }

    if not is_added { fail Conflict.earlier_item_gone }
  }
}
