// Adds the items of a pasted outline to a project, with a link for each of their `after:` lines.
import ./conflict { Conflict, loop_in_words }
import ./links { Link }
import ./outline { ItemId, Kind, Place, Row }
import ./outline_text { Mention, PastedItem, words_of }
import ./project { Project, keeps_items, keeps_volunteer }

// Adds the items at the end of a branch, or of the outline.
pub fn add_pasted(edit project: Project, items: [PastedItem], into: ItemId?) fails Conflict {
  claim if fails { identical(project, old project) }
  claim keeps_items(old project, project) and identical(project.owners, old project.owners)
  claim every id, _ in old project.volunteers { keeps_volunteer(old project, project, id) }
  claim if succeeds {
    every pasted in items {
      any row in project.outline.rows { row.item == pasted.item }
    } and project.outline.rows.size == old project.outline.rows.size + items.size
  }

  // No link is lost, and only the new tasks get any.
  claim every link: Link {
    project.links.all.has(link) == (old project.links.all).has(link)
      or Int(link.task) >= old project.outline.next_id
  }

  var changed = copy project, ids = List<ItemId>()
  for pasted in items {
    invariant changed.outline.next_id >= project.outline.next_id
    invariant every id in ids { Int(id) >= project.outline.next_id }
    invariant every id, _ in project.volunteers { keeps_volunteer(project, changed, id) }

    parent = if pasted.parent is some(at) { some(ids[at]) } else { into }
    ids.push(changed.add_item(pasted.item, Place { parent }) else fail Conflict.branch_gone)
  }

  added = changed.outline.rows.filter(row => Int(row.id) >= project.outline.next_id)
  for at, pasted in items {
    for mention in pasted.after {
      after = find_item(mention, added, project.outline.rows)
      _ = changed.add_link(Link { task: ids[at], after }) catch ring {
        fail refusal(mention, "would make a loop: {loop_in_words(changed.outline, ring)}")
      }
    }
  }

  project = changed
}

// A pasted title has had its spaces evened out, so the same is done to look for one.
fn find_item(mention: Mention, added: [Row], others: [Row]) -> ItemId fails Conflict {
  for (kind, plural) in [(Kind.task, "tasks"), (Kind.branch, "branches")] {
    var found = items_titled(added, kind, words_of(mention.title).join(" "))
    if found.is_empty() { found = items_titled(others, kind, mention.title) }
    if found is [only] { return only }
    if not found.is_empty() {
      fail refusal(mention, "names “{mention.title}”, but {found.size} {plural} have that title")
    }
  }

  fail refusal(mention, "names “{mention.title}”, but no task or branch has that title")
}

fn items_titled(rows: [Row], kind: Kind, title: Str) -> List<ItemId> {
  rows.filter_map(row => if row.item.kind == kind and row.item.title == title {
    some(row.id)
  } else {
    none
  })
}

fn refusal(mention: Mention, message: Str) -> Conflict { :wrong_line(mention.mistake(message)) }
