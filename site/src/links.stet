// Which tasks come after which. No value of Links has a loop.
import json { Json }
import ./outline { ItemId }

pub data Link { task: ItemId, after: ItemId }

pub Link is Json

// Each of these tasks would come after the next, and the last after the first.
pub data Loop { tasks: List<ItemId> }

pub type Links { pub readonly all: List<Link> = [] }
  // All of a task's own links are listed before any link to it. A loop couldn't be listed so.
  claim every later in 0..@all.size {
    every earlier in 0..later + 1 { @all[earlier].after != @all[later].task }
  }

// A save may list its links in any order.
pub Links is StandIn {
  fn stand_in(self) -> List<Link> { copy @all }

  rejection = "must have no loop"

  fn from_stand_in(take links: List<Link>) -> Links? {
    Links.of(links) catch _ { return none }
  }
}

pub fn Links.new() -> Links { Links {} }

pub fn Links.of(wanted: [Link]) -> Links fails Loop {
  claim if succeeds {
    every link: Link { result.all.has(link) == wanted.has(link) }
  }

  var links = Links()
  for link in wanted { links.add(link) }
  links
}

// Returns the tasks that this one comes directly after.
pub fn Links.before(self, task: ItemId) -> Set<ItemId> {
  claim every after: ItemId { result.has(after) == @all.has(Link { task, after }) }

  var found = Set<ItemId>()
  for link in @all {
    if link.task == task { found.add(link.after) }
  }

  found
}

pub fn Links.add(edit self, added: Link) fails Loop {
  claim if fails {
    identical(self, old self)
  } else {
    every link: Link { @all.has(link) == (link == added or (old @all).has(link)) }
  }

  if @all.has(added) { return }

  // This keeps a list that's already in order as it is, so a save reads back the same.
  if added.task != added.after and not @all.any(link => link.after == added.task) {
    @all.push(added)
    return
  }

  upstream = @upstream_of(added.after)
  if upstream.has(added.task) { fail @loop_closed_by(added, upstream) }
  @all = @all.filter(link => upstream.has(link.task))
    + [added]
    + @all.filter(link => not upstream.has(link.task))
}

// Returns a task and all that it comes after, directly or through others.
fn Links.upstream_of(self, task: ItemId) -> Set<ItemId> {
  claim result.has(task)
  claim every link in @all { result.has(link.after) or not result.has(link.task) }

  var found = Set.of([task])
  for link in reverse @all {
    if found.has(link.task) { found.add(link.after) }
  }

  found
}

fn Links.loop_closed_by(self, added: Link, upstream: Set<ItemId>) -> Loop {
  var path: List<ItemId> = [added.task]
  for link in @all {
    if link.after == path[path.size - 1] and upstream.has(link.task) { path.push(link.task) }
  }

  Loop { tasks: [added.task] + path[1..].reversed() }
}

// Has a task come after nothing. Whatever came after it still does.
pub fn Links.drop_from(edit self, task: ItemId) {
  claim every link: Link {
    @all.has(link) == ((old @all).has(link) and link.task != task)
  }

  @all.retain(link => link.task != task)
}

// Keeps just the links that have one of these tasks at each end.
pub fn Links.keep_among(edit self, tasks: Set<ItemId>) {
  claim every link: Link {
    @all.has(link) == ((old @all).has(link) and tasks.has(link.task) and tasks.has(link.after))
  }

  @all.retain(link => tasks.has(link.task) and tasks.has(link.after))
}

// Puts a chain of new tasks in the place of one. The first takes over what it came after, and
// whatever came after it comes after the last.
pub fn Links.divide(edit self, whole: ItemId, parts: [ItemId]) {
  require parts.size > 0
  claim every link: Link {
    @all.has(link) == is_divided_link(old @all, whole, parts, link)
  }

  moved = @all.map(link => Link {
    task: if link.task == whole { parts[0] } else { link.task },
    after: if link.after == whole { parts[parts.size - 1] } else { link.after },
  })

  chain = List.filled_by(parts.size - 1, at => Link { task: parts[at + 1], after: parts[at] })
  self = Links.of(moved + chain) catch _ { panic("a chain of new tasks closes no loop") }
}

pub spec fn is_divided_link(before: [Link], whole: ItemId, parts: [ItemId], link: Link) -> Bool {
  (before.has(link) and link.task != whole and link.after != whole)
    or (link.task == parts[0] and before.has(Link { task: whole, after: link.after }))
    or (link.after == parts[parts.size - 1] and before.has(Link { task: link.task, after: whole }))
    or is_chained(parts, link)
}

spec fn is_chained(parts: [ItemId], link: Link) -> Bool {
  any at in 0..parts.size - 1 { link == Link { task: parts[at + 1], after: parts[at] } }
}

// No task comes after itself, directly or through others.
pub proof fn has_no_loop(links: Links, chain: [ItemId]) {
  require chain.size >= 2
  require every at in 1..chain.size {
    links.all.has(Link { task: chain[at - 1], after: chain[at] })
  }

  claim chain[0] != chain[chain.size - 1]

  prove every first, link in links.all {
    if link.task == chain[0] and link.after == chain[1] { chain[0] != chain[chain.size - 1] }
  } by {
    leads_up_the_list(links, chain, first)
  }
}

// Each link of a chain is listed earlier than the one before it.
proof fn leads_up_the_list(links: Links, chain: [ItemId], first: Size) {
  require chain.size >= 2 and first < links.all.size
  require links.all[first].task == chain[0] and links.all[first].after == chain[1]
  require every at in 1..chain.size {
    links.all.has(Link { task: chain[at - 1], after: chain[at] })
  }

  decreases chain.size
  claim any last in 0..first + 1 { links.all[last].after == chain[chain.size - 1] }

  if chain.size > 2 and links.all.find(Link { task: chain[1], after: chain[2] }) is some(next) {
    leads_up_the_list(links, chain[1..], next)
  }
}
