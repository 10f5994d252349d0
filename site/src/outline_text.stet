// Reads an outline from indented text, such as an organizer has in their notes:
//
//     Stop map 20m
//       > Read docs/map.md.
//       - Fix the labels 45m #css
//         after: Choose the font
//
// A line with others indented under it is a branch, and its time is its reading.
import unicode
import ./conflict { loop_in_words }
import ./links { Link }
import ./outline { Item, ItemId, Kind, Place, Row, has_item, max_minutes }
import ./project { Project, keeps_items, keeps_volunteer }
import ./time_text { ends_in_time, ends_like_clock, take_time, without_separators }
import ./wording { tidy_skills }

pub data Mistake { line_number: Int, message: Text }

pub fn Mistake.in_words(self) -> Text { "Line {@line_number} {@message}." }

// A line that names a task or a branch for a task to come after.
pub data Mention { line_number: Int, title: Text }

// `parent` is the position of the entry that this one is indented under.
pub data Entry { parent: Size?, item: Item, after: List<Mention> }

data Line {
  number: Int,
  indent: Int,
  title: Text,
  minutes: Int?,
  skills: List<Text>,
  notes: List<Text> = [],
  after: List<Mention> = [],
}

// This is how far apart the paste box has its tab stops.
const tab_size = 4

pub fn read_entries(text: Str) -> List<Entry> {
  lines = read_lines(text)
  var entries = List<Entry>(), around = List<Size>()
  for at, line in lines {
    around.retain(above => lines[above].indent < line.indent)
    inherited = around.flat_map(above => copy lines[above].skills)
    is_branch = lines.get(at + 1) is some(next) and next.indent > line.indent
    check_line(line, is_branch)
    item = item_of(line, is_branch, inherited)
    entries.push(Entry { parent: around.last(), item, after: line.after })
    around.push(at)
  }

  entries
}

// Adds the entries at the end of a branch, or of the outline. Returns false, and adds nothing, if
// that branch has gone.
pub fn add_entries(edit project: Project, entries: [Entry], into: ItemId?) -> Bool fails Mistake {
  claim if fails { identical(project, old project) }
  claim keeps_items(old project, project) and identical(project.owners, old project.owners)
  claim every id, _ in old project.volunteers { keeps_volunteer(old project, project, id) }
  claim if succeeds and result {
    every entry in entries {
      any row in project.outline.rows { row.item == entry.item }
    } and project.outline.rows.size == old project.outline.rows.size + entries.size
  }

  // No link is lost, and only the new tasks get any.
  claim every link: Link {
    project.links.all.has(link) == (old project.links.all).has(link)
      or Int(link.task) >= old project.outline.next_id
  }

  var changed = copy project, ids = List<ItemId>()
  for entry in entries {
    invariant changed.outline.next_id >= project.outline.next_id
    invariant every id in ids { Int(id) >= project.outline.next_id }
    invariant every id, _ in project.volunteers { keeps_volunteer(project, changed, id) }

    parent = if entry.parent is some(at) { some(ids[at]) } else { into }
    ids.push(changed.add_item(entry.item, Place { parent }) else return false)
  }

  pasted = changed.outline.rows.filter(row => Int(row.id) >= project.outline.next_id)
  for at, entry in entries {
    for mention in entry.after {
      after = find_item(mention, pasted, project.outline.rows)
      _ = changed.add_link(Link { task: ids[at], after }) catch ring {
        fail mention.mistake("would make a loop: {loop_in_words(changed.outline, ring)}")
      }
    }
  }

  project = changed
  true
}

// A pasted title has had its spaces evened out, so the same is done to look for one.
fn find_item(mention: Mention, pasted: [Row], others: [Row]) -> ItemId fails Mistake {
  for (kind, plural) in [(Kind.task, "tasks"), (Kind.branch, "branches")] {
    var found = items_titled(pasted, kind, words_of(mention.title).join(" "))
    if found.is_empty() { found = items_titled(others, kind, mention.title) }
    if found is [only] { return only }
    if not found.is_empty() {
      fail mention.mistake("names “{mention.title}”, but {found.size} {plural} have that title")
    }
  }

  fail mention.mistake("names “{mention.title}”, but no task or branch has that title")
}

fn items_titled(rows: [Row], kind: Kind, title: Str) -> List<ItemId> {
  rows.filter_map(row => if row.item.kind == kind and row.item.title == title {
    some(row.id)
  } else {
    none
  })
}

fn Mention.mistake(self, message: Str) -> Mistake { Mistake { line_number: @line_number, message } }

fn check_line(line: Line, is_branch: Bool) fails Mistake {
  minutes = line.minutes else 0
  if line.title.is_empty() { fail line.mistake("has no title") }
  if minutes > max_minutes { fail line.mistake("is longer than {max_minutes} minutes") }
  if minutes == 0 and not is_branch {
    fail line.mistake("is a task, so end it with a time, such as 30m")
  }

  if ends_in_time(line.title) {
    fail line.mistake(
      "would keep a time in its title, “{line.title}”. Give it one time, such as 1h 30m, or reword it"
    )
  }

  if line.minutes is none and ends_like_clock(line.title) {
    fail line.mistake("has a time with no unit, so write it like 1h 30m")
  }

  if is_branch and line.after.first() is some(mention) {
    fail mention.mistake("is under a branch, and only a task can come after another")
  }
}

fn Line.mistake(self, message: Str) -> Mistake { Mistake { line_number: @number, message } }

// A branch keeps no skills of its own. They're `inherited` by every task that's pasted inside it.
fn item_of(line: Line, is_branch: Bool, inherited: [Text]) -> Item {
  Item {
    kind: if is_branch { :branch } else { :task },
    title: line.title,
    minutes: line.minutes else 0,
    skills: if is_branch { [] } else { tidy_skills(inherited + line.skills) },
    notes: line.notes.join("\n"),
  }
}

fn read_lines(text: Str) -> List<Line> {
  var lines = List<Line>()
  for at, raw in text.replace("\u{a0}", " ").lines() {
    (blanks, rest) = unicode.split_prefix_where(raw, c => c.is_space())
    content = rest.trim().replace("\t", "    ")
    if content.is_empty() { continue }
    indent = column_after(blanks)
    if content.strip_prefix(">") is some(note) {
      if lines.is_empty() {
        fail Mistake { line_number: at + 1, message: "is a note, but nothing comes before it" }
      }

      lines[lines.size - 1].notes.push(note.trim())
    } else if without_bullet(content).strip_prefix("after:") is some(title) {
      mention = Mention { line_number: at + 1, title: title.trim() }
      above = lines.find_last_where(line => line.indent <= indent)
        else fail mention.mistake("isn't under a task")
      lines[above].after.push(mention)
    } else {
      lines.push(read_line(content, at + 1, indent))
    }
  }

  lines
}

// Returns the column that some blanks reach in the paste box, where a tab goes on to the next stop.
fn column_after(blanks: Str) -> Int {
  var column = 0
  for blank in blanks.chars {
    column += if blank == '\t' { tab_size - column % tab_size } else { unicode.char_width(blank) }
  }

  column
}

fn words_of(text: Str) -> List<Text> { text.words().list().map(word => Text(word)) }

fn without_bullet(content: Str) -> Str {
  first = content.words().list().first() else return content
  if first is "-" | "*" | "+" | "•" { content[first.size..].trim() } else { content }
}

// Times and skills are taken from the end of the line, so a title may have "24h" or "#12" in it.
fn read_line(content: Str, number: Int, indent: Int) -> Line {
  var words = words_of(without_bullet(content)), skills = List<Text>()
  take_skills(edit words, edit skills)
  minutes = take_time(edit words)
  take_skills(edit words, edit skills)
  Line { number, indent, title: words.join(" "), minutes, skills }
}

fn take_skills(edit words: List<Text>, edit skills: List<Text>) {
  while words.last()?.strip_prefix("#") is some(skill)
      and skill.chars.any(c => unicode.is_letter(c)) {
    skills.insert(0, without_separators(skill))
    _ = words.pop()
  }
}
