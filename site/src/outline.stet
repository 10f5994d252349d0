// The outline of a project, kept as it's written: a list of rows, each indented to some depth.
// Since a row's ancestors follow from the indents, no edit can tie the outline in a loop.
import json { Json }

pub const max_minutes = 9999

pub type Minutes = Int where 0 <= it <= max_minutes
pub type ItemId = distinct Int
pub type Kind = branch | task

// A task's minutes are its work. A branch's are the reading that comes before anything inside it.
pub data Item {
  kind: Kind,
  title: Text,
  minutes: Minutes,
  skills: List<Text> = [],
  notes: Text = "",
}

pub data Row { key id: ItemId, depth: Size, item: Item }

// A place is inside `parent`, or at the top, and just before its child `before`, or last.
pub data Place { parent: ItemId? = none, before: ItemId? = none }

pub type Outline { pub readonly rows: List<Row> = [], pub readonly next_id: Int = 1 }
  claim every row in @rows { Int(row.id) < @next_id }
  // Only a branch holds other rows, and they're one level deeper than it is.
  claim every at in 0..@rows.size { @rows[at].depth <= deepest_at(@rows, at) }
  // allow(slow-guard): An outline is written by hand, so it has hundreds of rows at most.
  claim every later in 0..@rows.size {
    every earlier in 0..later { @rows[earlier].id != @rows[later].id }
  }

pub Outline is Json

pub fn Outline.new() -> Outline { Outline {} }

// The page's lists and trees identify their choices by text.
pub fn ItemId.to_text(self) -> Text { "{Int(self)}" }

pub fn ItemId.from_text(text: Str) -> ItemId {
  ItemId(text.to_int() else panic("the text came from `to_text`"))
}

pub fn Row.is_task(self) -> Bool { @item.kind == :task }

// Some branches are only headings.
pub fn Item.has_reading(self) -> Bool { @minutes > 0 or not @notes.is_blank() }

fn deepest_at(rows: [Row], at: Size) -> Int {
  require at <= rows.size
  claim never panics

  if at == 0 {
    0
  } else if rows[at - 1].is_task() {
    rows[at - 1].depth
  } else {
    rows[at - 1].depth + 1
  }
}

// One row is an ancestor of another if every row after it, down to that one, is indented further.
pub spec fn is_ancestor(rows: [Row], above: Int, below: Int) -> Bool {
  0 <= above < below < rows.size
    and every between in above + 1..below + 1 { rows[between].depth > rows[above].depth }
}

// Whether the row at `at` is the item with this id, or is somewhere inside it.
pub spec fn is_within(rows: [Row], at: Int, id: ItemId) -> Bool {
  any top in 0..rows.size {
    rows[top].id == id and (at == top or is_ancestor(rows, top, at))
  }
}

// Whether `inner` is the item `outer`, or is somewhere inside it.
pub spec fn is_part_of(rows: [Row], inner: ItemId, outer: ItemId) -> Bool {
  inner == outer or any above in 0..rows.size {
    any below in 0..rows.size {
      rows[above].id == outer and rows[below].id == inner and is_ancestor(rows, above, below)
    }
  }
}

// Says that no item that was there before is now inside a branch that it wasn't in.
pub spec fn moves_nothing_in(before: [Row], after: [Row]) -> Bool {
  every inner in before {
    every outer in before {
      is_part_of(before, inner.id, outer.id) or not is_part_of(after, inner.id, outer.id)
    }
  }
}

pub spec fn has_row(rows: [Row], id: ItemId) -> Bool {
  any row in rows { row.id == id }
}

pub spec fn has_item(rows: [Row], id: ItemId, item: Item) -> Bool {
  any row in rows { row.id == id and row.item == item }
}

pub spec fn has_task(rows: [Row], id: ItemId) -> Bool {
  any row in rows { row.id == id and row.item.kind == :task }
}

// Whether some row has the same id and item as this one, wherever it now is.
pub spec fn has_kept(rows: [Row], row: Row) -> Bool { has_item(rows, row.id, row.item) }

pub fn Outline.position(self, id: ItemId) -> Size? {
  claim if result is some(at) { at < @rows.size }
  claim every at, row in @rows { (row.id == id) == (result == at) }

  @rows.find_where(row => row.id == id)
}

pub fn Outline.item(self, id: ItemId) -> Item? { @rows[try @position(id)].item }

pub fn Outline.is_task(self, id: ItemId) -> Bool {
  claim result == has_task(@rows, id)

  @position(id) is some(at) and @rows[at].is_task()
}

// Returns the positions of the tasks.
pub fn Outline.tasks(self) -> List<Size> {
  claim every at: Size { result.has(at) == (at < @rows.size and @rows[at].is_task()) }

  var found = List<Size>()
  for at, row in @rows {
    if row.is_task() { found.push(at) }
  }

  found
}

pub fn Outline.branch_ids(self) -> Set<ItemId> {
  claim every row in @rows { row.is_task() or result.has(row.id) }

  var found = Set<ItemId>()
  for row in @rows {
    if not row.is_task() { found.add(row.id) }
  }

  found
}

// Returns the position that follows the row at `at` and everything inside it.
pub fn Outline.end_of(self, at: Size) -> Size {
  require at < @rows.size
  claim at < result <= @rows.size
  claim every other in 0..@rows.size { is_ancestor(@rows, at, other) == (at < other < result) }

  var end = at + 1
  while end < @rows.size and @rows[end].depth > @rows[at].depth { end += 1 }
  end
}

// Returns the positions of the branches around a row, outermost first.
pub fn Outline.ancestors(self, at: Size) -> List<Size> {
  require at < @rows.size
  claim every above in result { is_ancestor(@rows, above, at) }
  claim every above in 0..at { result.has(above) == is_ancestor(@rows, above, at) }

  var found = List<Size>(), depth = @rows[at].depth
  for above in reverse 0..at {
    invariant every between in above..at + 1 { depth <= @rows[between].depth }
    invariant any between in above..at + 1 { depth == @rows[between].depth }
    invariant every branch in found { above <= branch and is_ancestor(@rows, branch, at) }
    invariant every branch in above..at { found.has(branch) == is_ancestor(@rows, branch, at) }

    if @rows[above].depth < depth {
      found.push(above)
      depth = @rows[above].depth
    }
  }

  found.reversed()
}

// Returns the positions of the branches around a row that have something to read, outermost first.
pub fn Outline.background(self, at: Size) -> List<Size> {
  require at < @rows.size
  claim every above: Size {
    result.has(above)
      == (is_ancestor(@rows, above, at)
        and (@rows[above].item.minutes > 0 or not @rows[above].item.notes.is_blank()))
  }

  @ancestors(at).filter(above => @rows[above].item.has_reading())
}

// Returns an item, and all that's inside it.
pub fn Outline.with_contents(self, id: ItemId) -> Set<ItemId> {
  claim every inner: ItemId { result.has(inner) == is_part_of(@rows, inner, id) }

  at = @position(id) else return Set.of([id])
  Set.of(@rows[at..@end_of(at)].map(row => row.id))
}

// Returns an item, and the branches around it.
pub fn Outline.with_branches(self, id: ItemId) -> Set<ItemId> {
  claim every outer: ItemId { result.has(outer) == is_part_of(@rows, id, outer) }

  at = @position(id) else return Set.of([id])
  Set.of((@ancestors(at) + [at]).map(each => @rows[each].id))
}

pub fn Outline.parent(self, at: Size) -> ItemId? { @rows[try @ancestors(at).last()].id }

// Returns what to call a row away from the outline, as on a card. That's its title, after the
// branches around it if another row has the same one.
pub fn Outline.name_of(self, at: Size) -> Text {
  title = @rows[at].item.title
  if @rows.count(row => row.item.title == title) == 1 { return title }
  (@ancestors(at) + [at]).map(each => copy @rows[each].item.title).join(" › ")
}

// Returns the position and the depth that a row would have at a place, or none if there's no such
// branch.
fn Outline.locate(self, place: Place) -> (Size, Size)? {
  claim if result is some((at, depth)) {
    at <= @rows.size
      and depth <= deepest_at(@rows, at)
      and (at == @rows.size or @rows[at].depth <= depth)
  }

  var start: Size = 0, end = @rows.size, depth: Size = 0
  if place.parent is some(id) {
    parent = try @position(id)
    if @rows[parent].is_task() { return none }
    (start, end, depth) = (parent + 1, @end_of(parent), @rows[parent].depth + 1)
  }

  before = @rows[start..end].find_where(row => place.before == row.id and row.depth == depth)
  (start + (before else end - start), depth)
}

// Returns the new item's id, or none if its parent isn't a branch of this outline.
pub fn Outline.add(edit self, item: Item, place: Place) -> ItemId? {
  claim every row in old @rows { has_kept(@rows, row) }
  claim moves_nothing_in(old @rows, @rows)
  claim if result is some(added) {
    Int(added) == old @next_id and has_item(@rows, added, item) and @rows.size == old @rows.size + 1
  } else {
    identical(self, old self)
  }

  (at, depth) = try @locate(place)
  id = ItemId(@next_id)
  @next_id += 1
  @rows.insert(at, Row { id, depth, item })
  id
}

// Returns false if the item has gone. A task can't become a branch, or the reverse.
pub fn Outline.update(edit self, id: ItemId, item: Item) -> Bool {
  claim every row in old @rows { row.id == id or has_kept(@rows, row) }
  claim result == any row in old @rows { row.id == id and row.item.kind == item.kind }
  claim if result { has_item(@rows, id, item) } else { identical(self, old self) }
  claim @rows.size == old @rows.size and moves_nothing_in(old @rows, @rows)

  at = @position(id) else return false
  if @rows[at].item.kind != item.kind { return false }
  @rows[at].item = item
  true
}

// Removes an item and everything inside it.
pub fn Outline.remove(edit self, id: ItemId) {
  claim every at, row in old @rows { has_kept(@rows, row) == not is_within(old @rows, at, id) }
  claim every row in @rows { has_kept(old @rows, row) }
  claim moves_nothing_in(old @rows, @rows)

  at = @position(id) else return
  @rows.remove_range(at, @end_of(at))
}

// Whether `after` is `before` with some tasks in place of the one at `at`, in the same branch.
pub spec fn is_divided(before: [Row], after: [Row], at: Size, parts: [Item]) -> Bool {
  at < before.size
    and after.size == before.size - 1 + parts.size
    and (every above in 0..at { after[above] == before[above] })
    and (every part in at..at + parts.size {
      after[part].item == parts[part - at] and after[part].depth == before[at].depth
    })
    and every below in at + 1..before.size { after[below - 1 + parts.size] == before[below] }
}

// Puts new tasks in place of the one at `at`.
pub fn Outline.divide(edit self, at: Size, parts: [Item]) {
  require at < @rows.size and @rows[at].is_task()
  require parts.size > 0 and every part in parts { part.kind == :task }
  claim is_divided(old @rows, @rows, at, parts)
  claim every other, row in old @rows { other == at or has_kept(@rows, row) }
  claim every part in at..at + parts.size { Int(@rows[part].id) >= old @next_id }
  claim @next_id >= old @next_id

  (first_id, depth) = (@next_id, @rows[at].depth)
  added = List.filled_by(parts.size, part => Row {
    id: ItemId(first_id + part),
    depth,
    item: parts[part],
  })

  @rows = @rows[..at] + added + @rows[at + 1..]
  @next_id += parts.size
}

// Moves an item and everything inside it. Returns false, and changes nothing, if the item or the
// place has gone, or if the place is inside the item.
pub fn Outline.move(edit self, id: ItemId, place: Place) -> Bool {
  claim result or identical(self, old self)
  claim @rows.size == old @rows.size and every row in old @rows { has_kept(@rows, row) }

  start = @position(id) else return false
  end = @end_of(start)
  rest = Outline { rows: @rows[..start] + @rows[end..], next_id: @next_id }
  (to, depth) = rest.locate(place) else return false
  @rows = grafted(rest.rows, to, indented(@rows[start..end], depth))
  true
}

fn grafted(rows: [Row], to: Size, limb: [Row]) -> List<Row> {
  proved require to <= rows.size and limb.size > 0
  proved require every at in 0..rows.size { rows[at].depth <= deepest_at(rows, at) }
  proved require every at in 1..limb.size { limb[0].depth < limb[at].depth <= deepest_at(limb, at) }
  proved require limb[0].depth <= deepest_at(rows, to)
    and (to == rows.size or rows[to].depth <= limb[0].depth)
  claim result == rows[..to] + limb + rows[to..]
  claim every at in 0..result.size { result[at].depth <= deepest_at(result, at) }

  rows[..to] + limb + rows[to..]
}

fn indented(rows: [Row], depth: Size) -> List<Row> {
  claim result.size == rows.size
  claim every at in 0..rows.size {
    result[at].id == rows[at].id
      and result[at].item == rows[at].item
      and result[at].depth == rows[at].depth - rows[0].depth + depth
  }

  rows.map(row => Row { ..row, depth: Size(row.depth - rows[0].depth + depth) })
}
