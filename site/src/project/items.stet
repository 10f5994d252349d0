// Adding, editing, moving, linking and removing a project's tasks and branches.
part of project

pub spec fn keeps_items(before: Project, after: Project) -> Bool {
  every row in before.outline.rows { has_kept(after.outline.rows, row) }
}

// Returns the new item's id, or none if its parent isn't a branch of the outline.
pub fn Project.add_item(edit self, item: Item, place: Place) -> ItemId? {
  claim if result is some(id) {
    has_item(@outline.rows, id, item) and @outline.rows.size == old @outline.rows.size + 1
  } else {
    identical(self, old self)
  }

  // Nobody has claimed a new item, finished it or read it.
  claim if result is some(id) {
    not @owners.has(id)
      and not @finished.has(id)
      and every _, volunteer in @volunteers { not volunteer.knows.has(id) }
  }

  claim every id, _ in old @volunteers { keeps_volunteer(old self, self, id) }

  id = try @outline.add(item, place)

  // Undo frees an id, and a form that was open in another tab may have saved it as known since.
  for _, edit volunteer in @volunteers { volunteer.knows.retain(known => known != id) }
  id
}

// Returns false if the item has gone. A task can't become a branch, or the reverse.
pub fn Project.update_item(edit self, id: ItemId, item: Item) -> Bool {
  claim every row in old @outline.rows { row.id == id or has_kept(@outline.rows, row) }
  claim if result { has_item(@outline.rows, id, item) } else { identical(self, old self) }

  @outline.update(id, item)
}

// Returns false if the item or the place has gone, or if the place is inside the item.
pub fn Project.move_item(edit self, id: ItemId, place: Place) -> Bool fails Loop {
  claim (succeeds and result) or identical(self, old self)
  claim every link: Link { @links.all.has(link) == (old @links.all).has(link) }

  var moved = copy @outline
  if not moved.move(id, place) { return false }
  @links = Links.of(@links.all, moved)
  @outline = moved
  true
}

// Returns false unless the link is from a task of the outline to one of its tasks or branches.
pub fn Project.add_link(edit self, added: Link) -> Bool fails Loop {
  claim if succeeds and result {
    every link: Link {
      @links.all.has(link) == (link == added or (old @links.all).has(link))
    }
  } else {
    identical(self, old self)
  }

  if not @outline.is_task(added.task) or @outline.position(added.after) is none { return false }
  @links.add(added, @outline)
  true
}

pub fn Project.drop_links_from(edit self, task: ItemId) { @links.drop_from(task) }

// Removes an item, all that's inside it, and the claims on those and their links.
pub fn Project.remove_item(edit self, id: ItemId) {
  claim every at, row in old @outline.rows {
    if is_within(old @outline.rows, at, id) {
      @outline.position(row.id) is none and not @owners.has(row.id) and not @doers.has(row.id)
    } else {
      has_kept(@outline.rows, row) and @progress(row.id) == (old self).progress(row.id)
    }
  }

  claim every link: Link {
    @links.all.has(link)
      == ((old @links.all).has(link)
        and has_task(@outline.rows, link.task)
        and has_row(@outline.rows, link.after))
  }

  @outline.remove(id)
  @links.keep_among(Set.of(@outline.rows.map(row => row.id)))
  @owners.retain((task, _) => @outline.position(task) is not none)
  @doers.retain((task, _) => @outline.position(task) is not none)
  @visits.retain(visit => @doers.has(visit.task))

  // This step keeps the proof quick.
  prove every row in @outline.rows {
    @owners.get(row.id) == (old @owners).get(row.id)
      and @doers.get(row.id) == (old @doers).get(row.id)
  }
}

// Returns the claims that would end if this item were removed.
pub fn Project.claims_within(self, id: ItemId) -> Claims {
  claim every task, owner in result { @owners.get(task) == owner }
  claim every at, row in @outline.rows {
    result.has(row.id) == (is_within(@outline.rows, at, id) and @owners.has(row.id))
  }

  at = @outline.position(id) else return Claims()
  rows = @outline.rows[at..@outline.end_of(at)]
  var claims = copy @owners
  claims.retain((task, _) => rows.any(row => row.id == task))
  claims
}
