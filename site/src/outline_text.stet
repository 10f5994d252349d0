// Reads an outline from indented text, such as an organizer has in their notes:
//
//     Stop map 20m
//       > Read docs/map.md.
//       - Fix the labels 45m #css
//         after: Choose the font
//
// A line with others indented under it is a branch, and its time is its reading.
import unicode
import ./conflict { loop_in_words }
import ./links { Link }
import ./outline { Item, ItemId, Kind, Minutes, Place, Row, has_item, max_minutes }
import ./project { Project, keeps_items, keeps_volunteer }
import ./wording { tidy_skills }

pub data Mistake { line_number: Int, message: Text }

pub fn Mistake.in_words(self) -> Text { "Line {@line_number} {@message}." }

// A line that names a task or a branch for a task to come after.
pub data Mention { line_number: Int, title: Text }

// `parent` is the position of the entry that this one is indented under.
pub data Entry { parent: Size?, item: Item, after: List<Mention> }

data Line {
  number: Int,
  indent: Int,
  title: Text,
  minutes: Int?,
  skills: List<Text>,
  notes: List<Text> = [],
  after: List<Mention> = [],
}

table minutes_in(unit: Str) -> Int? {
  "m" or "min" or "mins" or "minute" or "minutes" => 1
  "h" or "hr" or "hrs" or "hour" or "hours" => 60
  else                                      => none
}

// This is how far apart the paste box has its tab stops.
const tab_size = 4

const number_characters = ascii_set("0123456789.")
const letters = ascii_set_where(c => c is 'a'..='z' | 'A'..='Z')

pub fn read_entries(text: Str) -> List<Entry> {
  lines = read_lines(text)
  var entries = List<Entry>(), around = List<Size>()
  for at, line in lines {
    around.retain(above => lines[above].indent < line.indent)
    inherited = around.flat_map(above => copy lines[above].skills)
    is_branch = lines.get(at + 1) is some(next) and next.indent > line.indent
    item = item_of(line, is_branch, inherited)
    entries.push(Entry { parent: around.last(), item, after: line.after })
    around.push(at)
  }

  entries
}

// Adds the entries at the end of a branch, or of the outline. Returns false, and adds nothing, if
// that branch has gone.
pub fn add_entries(edit project: Project, entries: [Entry], into: ItemId?) -> Bool fails Mistake {
  claim if fails { identical(project, old project) }
  claim keeps_items(old project, project) and identical(project.owners, old project.owners)
  claim every id, _ in old project.volunteers { keeps_volunteer(old project, project, id) }
  claim if succeeds and result {
    every entry in entries {
      any row in project.outline.rows { row.item == entry.item }
    } and project.outline.rows.size == old project.outline.rows.size + entries.size
  }

  // No link is lost, and only the new tasks get any.
  claim every link: Link {
    project.links.all.has(link) == (old project.links.all).has(link)
      or Int(link.task) >= old project.outline.next_id
  }

  var changed = copy project, ids = List<ItemId>()
  for entry in entries {
    invariant changed.outline.next_id >= project.outline.next_id
    invariant every id in ids { Int(id) >= project.outline.next_id }
    invariant every id, _ in project.volunteers { keeps_volunteer(project, changed, id) }

    parent = if entry.parent is some(at) { some(ids[at]) } else { into }
    ids.push(changed.add_item(entry.item, Place { parent }) else return false)
  }

  pasted = changed.outline.rows.filter(row => Int(row.id) >= project.outline.next_id)
  for at, entry in entries {
    for mention in entry.after {
      after = find_item(mention, pasted, project.outline.rows)
      _ = changed.add_link(Link { task: ids[at], after }) catch ring {
        fail mention.mistake("would make a loop: {loop_in_words(changed.outline, ring)}")
      }
    }
  }

  project = changed
  true
}

// A pasted title has had its spaces evened out, so the same is done to look for one.
fn find_item(mention: Mention, pasted: [Row], others: [Row]) -> ItemId fails Mistake {
  for (kind, plural) in [(Kind.task, "tasks"), (Kind.branch, "branches")] {
    var found = items_titled(pasted, kind, words_of(mention.title).join(" "))
    if found.is_empty() { found = items_titled(others, kind, mention.title) }
    if found is [only] { return only }
    if not found.is_empty() {
      fail mention.mistake("names “{mention.title}”, but {found.size} {plural} have that title")
    }
  }

  fail mention.mistake("names “{mention.title}”, but no task or branch has that title")
}

fn items_titled(rows: [Row], kind: Kind, title: Str) -> List<ItemId> {
  rows.filter_map(row => if row.item.kind == kind and row.item.title == title {
    some(row.id)
  } else {
    none
  })
}

fn Mention.mistake(self, message: Str) -> Mistake { Mistake { line_number: @line_number, message } }

// A branch's skills are needed for every task inside it.
fn item_of(line: Line, is_branch: Bool, inherited: [Text]) -> Item {
  mistake = Mistake { line_number: line.number, message: "" }
  if line.title.is_empty() { fail Mistake { ..mistake, message: "has no title" } }
  minutes = Minutes.of(line.minutes else 0)
    else fail Mistake { ..mistake, message: "is longer than {max_minutes} minutes" }
  if minutes == 0 and not is_branch {
    fail Mistake { ..mistake, message: "is a task, so end it with a time, such as 30m" }
  }

  if ends_in_time(line.title) {
    fail Mistake {
      ..mistake,
      message: "would keep a time in its title, “{line.title}”. Give it one time, such as 1h 30m, or reword it",
    }
  }

  if line.minutes is none and ends_like_clock(line.title) {
    fail Mistake { ..mistake, message: "has a time with no unit, so write it like 1h 30m" }
  }

  if is_branch and line.after.first() is some(mention) {
    fail mention.mistake("is under a branch, and only a task can come after another")
  }

  Item {
    kind: if is_branch { :branch } else { :task },
    title: line.title,
    minutes,
    skills: if is_branch { [] } else { tidy_skills(inherited + line.skills) },
    notes: line.notes.join("\n"),
  }
}

fn read_lines(text: Str) -> List<Line> {
  var lines = List<Line>()
  for at, raw in text.replace("\u{a0}", " ").lines() {
    (blanks, rest) = unicode.split_prefix_where(raw, c => c.is_space())
    content = rest.trim().replace("\t", "    ")
    if content.is_empty() { continue }
    indent = column_after(blanks)
    if content.strip_prefix(">") is some(note) {
      if lines.is_empty() {
        fail Mistake { line_number: at + 1, message: "is a note, but nothing comes before it" }
      }

      lines[lines.size - 1].notes.push(note.trim())
    } else if without_bullet(content).strip_prefix("after:") is some(title) {
      mention = Mention { line_number: at + 1, title: title.trim() }
      above = lines.find_last_where(line => line.indent <= indent)
        else fail mention.mistake("isn't under a task")
      lines[above].after.push(mention)
    } else {
      lines.push(read_line(content, at + 1, indent))
    }
  }

  lines
}

// Returns the column that some blanks reach in the paste box, where a tab goes on to the next stop.
fn column_after(blanks: Str) -> Int {
  var column = 0
  for blank in blanks.chars {
    column += if blank == '\t' { tab_size - column % tab_size } else { unicode.char_width(blank) }
  }

  column
}

fn words_of(text: Str) -> List<Text> { text.words().list().map(word => Text(word)) }

fn without_bullet(content: Str) -> Str {
  first = content.words().list().first() else return content
  if first is "-" | "*" | "+" | "•" { content[first.size..].trim() } else { content }
}

// Times and skills are taken from the end of the line, so a title may have "24h" or "#12" in it.
fn read_line(content: Str, number: Int, indent: Int) -> Line {
  var words = words_of(without_bullet(content)), skills = List<Text>()
  take_skills(edit words, edit skills)
  minutes = take_time(edit words)
  take_skills(edit words, edit skills)
  Line { number, indent, title: words.join(" "), minutes, skills }
}

fn take_skills(edit words: List<Text>, edit skills: List<Text>) {
  while words.last()?.strip_prefix("#") is some(skill)
      and skill.chars.any(c => unicode.is_letter(c)) {
    skills.insert(0, unpunctuated(skill))
    _ = words.pop()
  }
}

// A time or a skill may be part of a list, or end a heading.
fn unpunctuated(text: Str) -> Str {
  unicode.split_suffix_where(text, c => c is ',' | ';' | ':').0
}

// A time has up to five words, as in "1 h and 30 min", and the longest that reads is taken.
fn take_time(edit words: List<Text>) -> Int? {
  for start in max(words.size - 5, 0)..words.size {
    minutes = read_time(unpunctuated(words[start..].join(" "))) else continue
    words.truncate(start)
    return minutes
  }

  none
}

// Reads a time such as "45m", "(1.5h)" or "1h 30min". Only hours may come before minutes.
fn read_time(text: Str) -> Int? {
  bare = text.strip_prefix("(")?.strip_suffix(")") else text
  (amount, unit, rest) = try read_amount(bare)
  var total = amount * F64(unit)
  if not rest.is_empty() {
    joined = rest.strip_prefix(", ") else rest.strip_prefix("and ") else rest
    (more, 1, "") = try read_amount(joined) else return none
    if unit != 60 { return none }
    total += more
  }

  total.round().to_int_clamped(0, max_minutes + 1)
}

// Returns the number that the text begins with, the minutes in its unit, and the text after those.
fn read_amount(text: Str) -> (F64, Int, Str)? {
  number_end = text.bytes.skip(0, number_characters)
  after = text[number_end..].trim()
  unit_end = after.bytes.skip(0, letters)
  rest = after[unit_end..]
  (
    try text[..number_end].to_float(),
    try minutes_in(after[..unit_end].lower_ascii()),
    (rest.strip_prefix(".") else rest).trim(),
  )
}

// Whether a title ends in a number and a unit. Letters just before the number make it part of a
// name, such as "H2M", unless they follow another number, as in "1h30m".
fn ends_in_time(title: Str) -> Bool {
  (amount, unit) = unicode.split_suffix_where(without_joiners(title), unicode.is_letter)
  (front, number) = unicode.split_suffix_where(unicode.trim(amount), c => c.is_digit())
  (earlier, prefix) = unicode.split_suffix_where(front, c => c is 'a'..='z' | 'A'..='Z')
  is_name = not prefix.is_empty() and earlier.trim().bytes is not [.., '0'..='9']
  minutes_in(unit.lower_ascii()) is not none and not number.is_empty() and not is_name
}

// Whether a title ends like "1:30".
fn ends_like_clock(title: Str) -> Bool {
  without_joiners(title).bytes is [.., '0'..='9', ':', '0'..='9', '0'..='9']
}

// Takes any punctuation, signs such as "+", and "and" off the end of a title.
fn without_joiners(title: Str) -> Str {
  var rest = title
  loop {
    rest = unicode.split_suffix_where(rest, c => {
      c.is_space() or (unicode.is_punctuation_or_symbol(c) and unicode.category(c) != :other_symbol)
    }).0

    (before, word) = unicode.split_suffix_where(rest, unicode.is_word_char)
    if not word.equals_no_case_ascii("and") { return rest }
    rest = before
  }
}
