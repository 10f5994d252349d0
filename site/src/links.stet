// Which tasks come after which tasks and branches. To come after a branch is to come after every
// task inside it, so whether there's a loop depends on the outline too.
import json { Json }
import ./outline { ItemId, Outline, Row, is_part_of }

// `after` is a task or a branch.
pub data Link { task: ItemId, after: ItemId }

pub Link is Json

// Each of these leads to the next, and the last to the first. A task would come after the next, and
// a branch would hold it.
pub data Loop { items: List<ItemId> }

pub type Links { pub readonly all: List<Link> = [] }

// Says that all of a task's own links are listed before any link to it, or to a branch around it. A
// loop couldn't be listed so.
pub spec fn is_in_order(links: [Link], rows: [Row]) -> Bool {
  every later in 0..links.size {
    every earlier in 0..later + 1 {
      not is_part_of(rows, links[later].task, links[earlier].after)
    }
  }
}

pub fn Links.new() -> Links { Links {} }

pub fn Links.of(wanted: [Link], outline: Outline) -> Links fails Loop {
  claim if succeeds {
    is_in_order(result.all, outline.rows)
      and every link: Link { result.all.has(link) == wanted.has(link) }
  }

  var links = Links()
  for link in wanted { links.add(link, outline) }
  links
}

// Returns the tasks and the branches that a task comes directly after.
pub fn Links.before(self, task: ItemId) -> Set<ItemId> {
  claim every after: ItemId { result.has(after) == @all.has(Link { task, after }) }

  var found = Set<ItemId>()
  for link in @all {
    if link.task == task { found.add(link.after) }
  }

  found
}

pub fn Links.add(edit self, added: Link, outline: Outline) fails Loop {
  proved require is_in_order(@all, outline.rows)
  claim is_in_order(@all, outline.rows)
  claim if fails {
    identical(self, old self)
  } else {
    every link: Link { @all.has(link) == (link == added or (old @all).has(link)) }
  }

  if @all.has(added) { return }

  // This keeps a list that's already in order as it is, so a save reads back the same.
  around = outline.with_branches(added.task)
  if not around.has(added.after) and not @all.any(link => around.has(link.after)) {
    @all.push(added)
    return
  }

  upstream = @upstream_of(added.after, outline)
  if upstream.has(added.task) { fail @loop_closed_by(added, upstream, outline) }
  @all = @all.filter(link => upstream.has(link.task))
    + [added]
    + @all.filter(link => not upstream.has(link.task))
}

// Returns an item, all that's inside it, and all that those come after, directly or through others.
fn Links.upstream_of(self, item: ItemId, outline: Outline) -> Set<ItemId> {
  spec rows = outline.rows
  proved require is_in_order(@all, outline.rows)
  claim every inner: ItemId { result.has(inner) or not is_part_of(rows, inner, item) }
  claim every link in @all {
    if result.has(link.task) {
      every inner: ItemId { result.has(inner) or not is_part_of(rows, inner, link.after) }
    }
  }

  // Looking an item up takes a pass over the outline, so that's only done for a branch.
  branches = outline.branch_ids()
  var found = outline.with_contents(item)
  for link in reverse @all {
    if not found.has(link.task) { continue }
    found.add(link.after)
    if branches.has(link.after) { found.add_all(outline.with_contents(link.after)) }
  }

  found
}

// Walks back along the links from the task, until it's within what the task would come after.
fn Links.loop_closed_by(self, added: Link, upstream: Set<ItemId>, outline: Outline) -> Loop {
  var path: List<ItemId> = [added.task], around = outline.with_branches(added.task)
  for link in @all {
    if around.has(added.after) { break }
    if around.has(link.after) and upstream.has(link.task) {
      if path.last() != link.after { path.push(link.after) }
      path.push(link.task)
      around = outline.with_branches(link.task)
    }
  }

  if path.last() != added.after { path.push(added.after) }
  Loop { items: [added.task] + path[1..].reversed() }
}

// Has a task come after nothing. Whatever came after it still does.
pub fn Links.drop_from(edit self, task: ItemId) {
  claim every link: Link {
    @all.has(link) == ((old @all).has(link) and link.task != task)
  }

  @all.retain(link => link.task != task)
}

// Keeps just the links that have one of these items at each end.
pub fn Links.keep_among(edit self, items: Set<ItemId>) {
  claim every link: Link {
    @all.has(link) == ((old @all).has(link) and items.has(link.task) and items.has(link.after))
  }

  @all.retain(link => items.has(link.task) and items.has(link.after))
}

// Puts a chain of new tasks in the place of one. The first takes over what it came after, and
// whatever came after it comes after the last. The outline has the parts already.
pub fn Links.divide(edit self, whole: ItemId, parts: [ItemId], outline: Outline) {
  require parts.size > 0
  proved require every link in @all { link.task != link.after }
  claim is_in_order(@all, outline.rows)
  claim every link: Link {
    @all.has(link) == is_divided_link(old @all, whole, parts, link)
  }

  moved = @all.map(link => Link {
    task: if link.task == whole { parts[0] } else { link.task },
    after: if link.after == whole { parts[parts.size - 1] } else { link.after },
  })

  chain = List.filled_by(parts.size - 1, at => Link { task: parts[at + 1], after: parts[at] })
  self = Links.of(moved + chain, outline) catch _ { panic("a chain of new tasks closes no loop") }
}

pub spec fn is_divided_link(before: [Link], whole: ItemId, parts: [ItemId], link: Link) -> Bool {
  (before.has(link) and link.task != whole and link.after != whole)
    or (link.task == parts[0] and before.has(Link { task: whole, after: link.after }))
    or (link.after == parts[parts.size - 1] and before.has(Link { task: link.task, after: whole }))
    or is_chained(parts, link)
}

spec fn is_chained(parts: [ItemId], link: Link) -> Bool {
  any at in 0..parts.size - 1 { link == Link { task: parts[at + 1], after: parts[at] } }
}

// Whether a task comes directly after another, or after a branch around it.
pub spec fn comes_after(links: [Link], rows: [Row], task: ItemId, earlier: ItemId) -> Bool {
  any link in links { link.task == task and is_part_of(rows, earlier, link.after) }
}

// No task comes after itself, directly or through other tasks and branches.
pub proof fn has_no_loop(links: [Link], rows: [Row], chain: [ItemId]) {
  require is_in_order(links, rows) and chain.size >= 2
  require every at in 1..chain.size { comes_after(links, rows, chain[at - 1], chain[at]) }
  claim chain[0] != chain[chain.size - 1]

  prove every first, link in links {
    if link.task == chain[0] and is_part_of(rows, chain[1], link.after) {
      chain[0] != chain[chain.size - 1]
    }
  } by {
    leads_up_the_list(links, rows, chain, first)
  }
}

// Each link of a chain is listed earlier than the one before it.
proof fn leads_up_the_list(links: [Link], rows: [Row], chain: [ItemId], first: Size) {
  require is_in_order(links, rows) and chain.size >= 2 and first < links.size
  require links[first].task == chain[0] and is_part_of(rows, chain[1], links[first].after)
  require every at in 1..chain.size { comes_after(links, rows, chain[at - 1], chain[at]) }
  decreases chain.size
  claim any last in 0..first + 1 { is_part_of(rows, chain[chain.size - 1], links[last].after) }

  if chain.size > 2
      and links.find_where(link => link.task == chain[1] and is_part_of(rows, chain[2], link.after))
        is some(next) {
    leads_up_the_list(links, rows, chain[1..], next)
  }
}
