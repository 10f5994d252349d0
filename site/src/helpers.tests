// Projects for the rules' tests.
import ./outline { Item, ItemId, Kind, Outline, Place }

fn add(
  edit outline: Outline,
  parent: ItemId?,
  kind: Kind,
  title: Str,
  minutes: Int,
  skills: List<Text> = [],
) -> ItemId {
  outline.add(Item { kind, title, minutes, skills }, Place { parent })
    else panic("there's no such branch")
}

// 0  Atlas, 10 minutes of reading
// 1    Map, 20 minutes of reading
// 2      Zoom, 30 minutes
// 3      Pins, 40 minutes, needs css
// 4    Data, 15 minutes of reading
// 5      Clean, 25 minutes
// 6      Import, 200 minutes
// 7  Poster, 35 minutes
pub fn atlas() -> Outline {
  var outline = Outline()
  top = add(edit outline, none, :branch, "Atlas", 10)
  map = add(edit outline, top, :branch, "Map", 20)
  _ = add(edit outline, map, :task, "Zoom", 30)
  _ = add(edit outline, map, :task, "Pins", 40, skills: ["css"])
  data = add(edit outline, top, :branch, "Data", 15)
  _ = add(edit outline, data, :task, "Clean", 25)
  _ = add(edit outline, data, :task, "Import", 200)
  _ = add(edit outline, none, :task, "Poster", 35)
  outline
}

pub fn id_of(outline: Outline, title: Str) -> ItemId {
  outline.rows.first_where(row => row.item.title == title)?.id else panic("there's no {title}")
}
