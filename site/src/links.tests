import json

type Few = Int where 1 <= it <= 6

fn link(task: Int, after: Int) -> Link { Link { task: ItemId(task), after: ItemId(after) } }

// Follows the links one at a time, which is not how Links does it.
fn leads_to(links: [Link], from: ItemId, to: ItemId) -> Bool {
  from == to or links.any(it => it.task == from and leads_to(links, it.after, to))
}

expect Links.of([link(1, 1)]) fails Loop { tasks: [ItemId(1)] }

expect Links.of([link(1, 2), link(2, 3), link(2, 4), link(5, 3), link(3, 1)]) fails Loop {
  tasks: [ItemId(3), ItemId(1), ItemId(2)],
}

test "a link is refused just if it closes a loop, and that loop is named" (
  pairs: List<(Few, Few)>,
) {
  var links = Links(), model = List<Link>()
  for (task, after) in pairs {
    added = link(task, after)
    is_loop = leads_to(model, added.after, added.task)
    links.add(added) catch refused {
      ring = refused.tasks + [added.task]
      expect is_loop and Set.of(refused.tasks).size == refused.tasks.size
      expect ring[..2] == [added.task, added.after]
      for at in 2..ring.size {
        expect model.has(Link { task: ring[at - 1], after: ring[at] })
      }

      continue
    }

    expect not is_loop
    if not model.has(added) { model.push(added) }
  }

  expect links.all.size == model.size and Set.of(links.all) == Set.of(model)
  expect json.try_decode<Links>(json.encode(links)) == links
}
