// What the form for a task or a branch holds, and how that's saved.
import ./conflict { Conflict }
import ./outline { Item, ItemId, Kind, Place, has_item, has_kept }
import ./project { Progress, Project, keeps_volunteer }

// `id` is none for an item that's being added.
pub data ItemEntry { id: ItemId? = none, item: Item, parent: ItemId?, progress: Progress = :open }

pub fn ItemEntry.blank(kind: Kind, parent: ItemId?) -> ItemEntry {
  ItemEntry { item: Item { kind, title: "", minutes: if kind == :task { 30 } else { 10 } }, parent }
}

pub fn ItemEntry.of(project: Project, id: ItemId) -> ItemEntry? {
  at = try project.outline.position(id)
  ItemEntry {
    id,
    item: project.outline.rows[at].item,
    parent: project.outline.parent(at),
    progress: project.progress(id),
  }
}

// Fails unless the item with this id is still the one that a form showed.
pub fn check_unchanged(project: Project, id: ItemId, seen: Item) fails Conflict {
  claim succeeds == has_item(project.outline.rows, id, seen)

  current = project.outline.item(id) else fail Conflict.item_gone
  if current != seen { fail Conflict.item_changed }
}

// Saves whatever differs from the entry as it was `seen`. The project may have changed since then,
// and if that gets in the way, nothing is saved.
pub fn ItemEntry.save(self, seen: ItemEntry, edit project: Project) fails Conflict {
  claim if fails { identical(project, old project) }

  // A form changes nothing at all unless its item is still as the form showed it.
  claim if @id is some(id) and not has_item(old project.outline.rows, id, seen.item) {
    identical(project, old project)
  }

  // No other item is altered, and this one only if the form showed it as it is, and altered it.
  claim every row in old project.outline.rows {
    has_kept(project.outline.rows, row)
      or (@id == row.id and row.item == seen.item and @item != seen.item)
  }

  // No other task's status changes, and this one's only from the one that the form showed.
  claim every row in old project.outline.rows {
    was = (old project).progress(row.id)
    now = project.progress(row.id)
    now == was or (@id == row.id and was == seen.progress and now == @progress)
  }

  // The only claim that can begin is the one that was chosen, and no volunteer loses anything.
  claim every task, owner in project.owners {
    (old project.owners).get(task) == owner
      or (task == (@id else ItemId(old project.outline.next_id)) and @progress == :claimed(owner))
  }

  claim every id, _ in old project.volunteers { keeps_volunteer(old project, project, id) }

  // A form that's still up to date, and that keeps its place and its status, is never refused.
  claim if @id is some(id) and has_item(old project.outline.rows, id, seen.item) {
    succeeds or @item.kind != seen.item.kind or @parent != seen.parent or @progress != seen.progress
  }

  // What was entered is what's saved.
  claim if succeeds {
    id = @id else ItemId(old project.outline.next_id)
    has_item(project.outline.rows, id, @item)
      and (project.progress(id) == @progress or @progress == seen.progress)
  }

  if @id is some(known) { check_unchanged(project, known, seen.item) }

  var changed = copy project
  place = Place { parent: @parent }
  id = @id else (changed.add_item(@item, place) else fail Conflict.branch_gone)
  if not changed.update_item(id, @item) { fail Conflict.item_changed }
  if @parent != seen.parent and not changed.move_item(id, place) { fail Conflict.branch_gone }
  if @progress != seen.progress {
    if @progress.volunteer() is some(chosen) and not changed.volunteers.has(chosen) {
      fail Conflict.owner_gone
    }

    if not changed.set_progress(id, seen.progress, @progress) { fail Conflict.progress_changed }
  }

  project = changed
}
