import random
import ./helpers { atlas, random_project }

fn link(task: Int, after: Int) -> Link { Link { task: ItemId(task), after: ItemId(after) } }

// Whether one item comes directly after another, or is the branch that it's directly or deeper in.
fn is_step(links: [Link], outline: Outline, from: ItemId, to: ItemId) -> Bool {
  links.has(Link { task: from, after: to })
    or (outline.position(to) is some(at)
      and outline.ancestors(at).any(above => outline.rows[above].id == from))
}

// Follows the links and the branches one at a time, which is not how Links does it.
fn leads_to(links: [Link], outline: Outline, from: ItemId, to: ItemId) -> Bool {
  from == to or outline.rows.any(row => {
    is_step(links, outline, from, row.id) and leads_to(links, outline, row.id, to)
  })
}

fn loop_in(links: [Link]) -> List<Int> {
  _ = Links.of(links, atlas()) catch ring { return ring.items.map(id => Int(id)) }
  []
}

// Atlas is 1, and holds Map (2), with 3 and 4, and Data (5), with 6 and 7. Poster is 8.
test loop_in {
  [link(3, 3)]                         => [3]
  [link(3, 4), link(4, 6), link(4, 7), link(8, 6), link(6, 3)] => [6, 3, 4]
  [link(3, 1)]                         => [3, 1]
  [link(3, 5), link(6, 2)]             => [6, 2, 3, 5]
  [link(8, 1), link(7, 8)]             => [7, 8, 1]
  [link(8, 1), link(3, 5), link(4, 3)] => []
}

test "a link is refused just if it closes a loop, and that loop is named" (seed: Int) {
  outline = random_project(seed, rows: 9).outline
  var links = Links(), model = List<Link>(), rng = random.new(seed)
  for _ in 0..20 {
    task = outline.rows[rng.choice(outline.tasks()) else return].id
    added = Link { task, after: outline.rows[rng.below(outline.rows.size)].id }
    is_loop = leads_to(model, outline, added.after, added.task)
    links.add(added, outline) catch refused {
      ring = refused.items + [added.task]
      expect is_loop and Set.of(refused.items).size == refused.items.size
      expect ring[..2] == [added.task, added.after]
      for at in 2..ring.size { expect is_step(model, outline, ring[at - 1], ring[at]) }
      continue
    }

    expect not is_loop
    if not model.has(added) { model.push(added) }
  }

  expect links.all.size == model.size and Set.of(links.all) == Set.of(model)
  expect Links.of(links.all, outline) == links
}
