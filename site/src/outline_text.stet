// Reads an outline from indented text, such as an organizer has in their notes:
//
//     Stop map 20m
//       > Read docs/map.md.
//       - Fix the labels 45m #css
//
// A line with others indented under it is a branch, and its time is its reading.
import unicode
import ./outline { Item, ItemId, Minutes, Place, has_item, max_minutes }
import ./project { Project, keeps_items, keeps_volunteer }
import ./wording { tidy_skills }

pub data Mistake { line_number: Int, message: Text }

// `parent` is the position of the entry that this one is indented under.
pub data Entry { parent: Size?, item: Item }

data Line {
  number: Int,
  indent: Int,
  title: Text,
  minutes: Int?,
  skills: List<Text>,
  notes: List<Text> = [],
}

table minutes_in(unit: Str) -> Int? {
  "m" or "min" or "mins" or "minute" or "minutes" => 1
  "h" or "hr" or "hrs" or "hour" or "hours" => 60
  else                                      => none
}

const number_characters = ascii_set("0123456789.")
const letters = ascii_set_where(c => c is 'a'..='z' | 'A'..='Z')

pub fn read_entries(text: Str) -> List<Entry> {
  lines = read_lines(text)
  var entries = List<Entry>(), around = List<Size>()
  for at, line in lines {
    around.retain(above => lines[above].indent < line.indent)
    inherited = around.flat_map(above => copy lines[above].skills)
    is_branch = lines.get(at + 1) is some(next) and next.indent > line.indent
    entries.push(Entry { parent: around.last(), item: item_of(line, is_branch, inherited) })
    around.push(at)
  }

  entries
}

// Adds the entries at the end of a branch, or of the outline. Returns false, and adds nothing, if
// that branch has gone.
pub fn add_entries(edit project: Project, entries: [Entry], into: ItemId?) -> Bool {
  claim keeps_items(old project, project) and identical(project.owners, old project.owners)
  claim every id, _ in old project.volunteers { keeps_volunteer(old project, project, id) }
  claim if result {
    every entry in entries {
      any row in project.outline.rows { row.item == entry.item }
    } and project.outline.rows.size == old project.outline.rows.size + entries.size
  }

  var ids = List<ItemId>()
  for entry in entries {
    invariant project.outline.next_id >= old project.outline.next_id
    invariant every id, _ in old project.volunteers { keeps_volunteer(old project, project, id) }

    parent = if entry.parent is some(at) { some(ids[at]) } else { into }
    ids.push(project.add_item(entry.item, Place { parent }) else return false)
  }

  true
}

// A branch's skills are needed for every task inside it.
fn item_of(line: Line, is_branch: Bool, inherited: [Text]) -> Item {
  mistake = Mistake { line_number: line.number, message: "" }
  if line.title.is_empty() { fail Mistake { ..mistake, message: "has no title" } }
  minutes = Minutes.of(line.minutes else 0)
    else fail Mistake { ..mistake, message: "is longer than {max_minutes} minutes" }
  if minutes == 0 and not is_branch {
    fail Mistake { ..mistake, message: "is a task, so end it with a time, such as 30m" }
  }

  Item {
    kind: if is_branch { :branch } else { :task },
    title: line.title,
    minutes,
    skills: if is_branch { [] } else { tidy_skills(inherited + line.skills) },
    notes: line.notes.join("\n"),
  }
}

fn read_lines(text: Str) -> List<Line> {
  var lines = List<Line>()
  for at, raw in text.replace("\t", "    ").replace("\u{a0}", " ").lines() {
    content = raw.trim()
    if content.is_empty() { continue }
    if content.strip_prefix(">") is some(note) {
      if lines.is_empty() {
        fail Mistake { line_number: at + 1, message: "is a note, but nothing comes before it" }
      }

      lines[lines.size - 1].notes.push(note.trim())
    } else {
      lines.push(read_line(content, at + 1, raw.bytes.skip(0, ascii_set(" "))))
    }
  }

  lines
}

// Times and skills are taken from the end of the line, so a title may mention "24h" or "#12".
fn read_line(content: Str, number: Int, indent: Int) -> Line {
  var words: List<Text> = content.words().list().map(word => Text(word))
  if words.first() is some("-" | "*" | "+" | "•") { _ = words.remove(0) }

  var skills = List<Text>()
  take_skills(edit words, edit skills)
  minutes = take_time(edit words)
  take_skills(edit words, edit skills)
  Line { number, indent, title: words.join(" "), minutes, skills }
}

fn take_skills(edit words: List<Text>, edit skills: List<Text>) {
  while words.last()?.strip_prefix("#") is some(skill)
      and skill.chars.any(c => unicode.is_letter(c)) {
    skills.insert(0, unpunctuated(skill))
    _ = words.pop()
  }
}

// A time or a skill may be part of a list, or end a heading.
fn unpunctuated(text: Str) -> Str {
  unicode.split_suffix_where(text, c => c is ',' | ';' | ':').0
}

// A time has up to five words, as in "1 h and 30 min", and the longest that reads is taken.
fn take_time(edit words: List<Text>) -> Int? {
  for start in max(words.size - 5, 0)..words.size {
    minutes = read_time(unpunctuated(words[start..].join(" "))) else continue
    words.truncate(start)
    return minutes
  }

  none
}

// Reads a time such as "45m", "(1.5h)" or "1h 30min". Only hours may come before minutes.
fn read_time(text: Str) -> Int? {
  bare = text.strip_prefix("(")?.strip_suffix(")") else text
  (amount, unit, rest) = try read_amount(bare)
  var total = amount * F64(unit)
  if not rest.is_empty() {
    joined = rest.strip_prefix(", ") else rest.strip_prefix("and ") else rest
    (more, 1, "") = try read_amount(joined) else return none
    if unit != 60 { return none }
    total += more
  }

  total.round().to_int_clamped(0, max_minutes + 1)
}

// Returns the number that the text begins with, the minutes in its unit, and the text after those.
fn read_amount(text: Str) -> (F64, Int, Str)? {
  number_end = text.bytes.skip(0, number_characters)
  after = text[number_end..].trim()
  unit_end = after.bytes.skip(0, letters)
  (
    try text[..number_end].to_float(),
    try minutes_in(after[..unit_end].lower_ascii()),
    after[unit_end..].trim(),
  )
}
