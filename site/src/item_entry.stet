// What the form for a task or a branch holds, and how that's saved.
import ./outline { Item, ItemId, Kind, Place }
import ./project { Progress, Project }

// `id` is none for an item that's being added.
pub data ItemEntry { id: ItemId? = none, item: Item, parent: ItemId?, progress: Progress = :open }

pub type Conflict = item_gone | branch_gone | progress_changed

pub fn ItemEntry.blank(kind: Kind, parent: ItemId?) -> ItemEntry {
  ItemEntry { item: Item { kind, title: "", minutes: if kind == :task { 30 } else { 10 } }, parent }
}

pub fn ItemEntry.of(project: Project, id: ItemId) -> ItemEntry? {
  at = try project.outline.position(id)
  ItemEntry {
    id,
    item: project.outline.rows[at].item,
    parent: project.outline.parent(at),
    progress: project.progress(id),
  }
}

// Saves whatever differs from the entry as it was `seen`. Another tab may have changed the project
// since then, and if that gets in the way, nothing is saved.
pub fn ItemEntry.save(self, seen: ItemEntry, edit project: Project) fails Conflict {
  var changed = copy project
  place = Place { parent: @parent }
  id = @id else (changed.add_item(@item, place) else fail Conflict.branch_gone)

  if changed.outline.position(id) is none { fail Conflict.item_gone }
  if @item != seen.item { _ = changed.update_item(id, @item) }
  if @parent != seen.parent and not changed.move_item(id, place) { fail Conflict.branch_gone }
  if @progress != seen.progress and not changed.set_progress(id, seen.progress, @progress) {
    fail Conflict.progress_changed
  }

  project = changed
}
