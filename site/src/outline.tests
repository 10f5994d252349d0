import json

fn item(kind: Kind, title: Str) -> Item { Item { kind, title, minutes: 10 } }

// Draws each row as its title, after a dot for each level of depth.
fn sketch(outline: Outline) -> Text {
  outline.rows.map(row => ".".repeat(row.depth) + row.item.title).join(" ")
}

fn id(outline: Outline, title: Str) -> ItemId {
  outline.rows.first_where(row => row.item.title == title)?.id else panic("there's no {title}")
}

fn small_outline() -> Outline {
  var outline = Outline()
  map = outline.add(item(:branch, "Map"), Place {})
  data = outline.add(item(:branch, "Data"), Place {})
  _ = outline.add(item(:task, "clean"), Place { parent: data })
  pins = outline.add(item(:branch, "Pins"), Place { parent: map })
  _ = outline.add(item(:task, "zoom"), Place { parent: map })
  _ = outline.add(item(:task, "color"), Place { parent: pins })
  outline
}

expect ItemId.from_text(ItemId(12).to_text()) == ItemId(12)

expect sketch(small_outline()) == "Map .Pins ..color .zoom Data .clean"
expect small_outline().ancestors(2) == [0, 1] and small_outline().ancestors(3) == [0]
expect small_outline().ancestors(4).is_empty()

test "a row's background leaves out a bare heading, but not a branch that has just a note" {
  var outline = small_outline()
  heading = Item { kind: :branch, title: "Map", minutes: 0 }
  expect outline.update(id(outline, "Map"), heading) and outline.background(2) == [1]
  expect outline.update(id(outline, "Map"), Item { ..heading, notes: "Ask first." })
  expect outline.background(2) == [0, 1] and outline.background(0).is_empty()
}

test "an item goes before the sibling that's named, and never inside a task" {
  var outline = small_outline()
  place = Place { parent: id(outline, "Map"), before: id(outline, "zoom") }
  expect outline.add(item(:task, "pan"), place) is not none
  expect outline.add(item(:task, "lost"), Place { parent: id(outline, "zoom") }) is none
  expect sketch(outline) == "Map .Pins ..color .pan .zoom Data .clean"
}

test "a branch is moved and removed with all that it holds" {
  var outline = small_outline()
  expect outline.move(id(outline, "Map"), Place { parent: id(outline, "Data") })
  expect sketch(outline) == "Data .clean .Map ..Pins ...color ..zoom"
  expect outline.move(id(outline, "Pins"), Place { before: id(outline, "Data") })
  expect sketch(outline) == "Pins .color Data .clean .Map ..zoom"
  outline.remove(id(outline, "Map"))
  expect sketch(outline) == "Pins .color Data .clean"
}

test "a branch can't be moved into itself, or turned into a task" {
  var outline = small_outline()
  expect not outline.move(id(outline, "Map"), Place { parent: id(outline, "Pins") })
  expect not outline.move(id(outline, "Map"), Place { parent: id(outline, "Map") })
  expect not outline.update(id(outline, "Map"), item(:task, "Map"))
  expect outline == small_outline()
}

test "a saved outline that uses an id twice is refused" {
  saved = json.encode(small_outline())
  expect json.try_decode<Outline>(saved) == small_outline()
  expect json.try_decode<Outline>(saved.replace(`"id":2`, `"id":1`)) is none
}

type Number = Int where 1 <= it <= 6
type Edit = add(Kind, Number?, Number?) | move(Number, Number?, Number?) | remove(Number)

fn place_of(parent: Number?, before: Number?) -> Place {
  Place { parent: parent.map(n => ItemId(n)), before: before.map(n => ItemId(n)) }
}

fn is_within(parents: Map<ItemId, ItemId?>, inner: ItemId, outer: ItemId) -> Bool {
  inner == outer or (parents.get(inner) is some(some(parent)) and is_within(parents, parent, outer))
}

test "after any edits, the indents agree with a plain table of parents" (edits: List<Edit>) {
  var outline = small_outline()
  var parents = Map<ItemId, ItemId?>()
  for at, row in outline.rows { parents[row.id] = outline.parent(at) }

  for change in edits {
    match change {
      :add(kind, parent, before) => {
        place = place_of(parent, before)
        if outline.add(item(kind, "new"), place) is some(added) { parents[added] = place.parent }
      }
      :move(number, parent, before) => {
        place = place_of(parent, before)
        if outline.move(ItemId(number), place) { parents[ItemId(number)] = place.parent }
      }
      :remove(number) => {
        outline.remove(ItemId(number))
        earlier = copy parents
        parents.retain((inner, _) => not is_within(earlier, inner, ItemId(number)))
      }
    }

    expect outline.rows.size == parents.size
    for at, row in outline.rows {
      expect parents.get(row.id) == some(outline.parent(at))
      expect row.depth == outline.ancestors(at).size
    }
  }
}

test "rows only share a name if all the titles down to them are the same" (picks: List<(u8, u8)>) {
  var outline = Outline(), paths = Map<ItemId, List<Text>>()
  for (parent_pick, title_pick) in picks[..min(picks.size, 12)] {
    parent = paths.keys().get(Int(parent_pick) % (paths.size + 1))
    title = ["Map", "Data", "Setup"][title_pick % 3]
    added = outline.add(item(:branch, title), Place { parent }) else panic("the parent is there")
    paths[added] = (if parent is some(above) { copy paths[above] } else { [] }) + [Text(title)]
  }

  for at, row in outline.rows {
    expect outline.name_of(at).ends_with(row.item.title)
    for other_at, other in outline.rows {
      expect (outline.name_of(at) == outline.name_of(other_at))
        == (paths[row.id] == paths[other.id])
    }
  }
}
