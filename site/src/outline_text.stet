// Reads an outline from indented text, such as an organizer has in their notes:
//
//     Stop map 20m
//       > Read docs/map.md.
//       - Fix the labels 45m #css
//         after: Choose the font
//
// A line with others indented under it is a branch, and its time is its reading.
import unicode
import ./outline { Item, max_minutes }
import ./time_text { ends_in_time, ends_like_clock, take_time, without_separators }
import ./wording { tidy_skills }

pub data Mistake { line_number: Int, message: Text }

pub fn Mistake.in_words(self) -> Text { "Line {@line_number} {@message}." }

// A line that names a task or a branch for a task to come after.
pub data Mention { line_number: Int, title: Text }

pub fn Mention.mistake(self, message: Str) -> Mistake {
  Mistake { line_number: @line_number, message }
}

// `parent` is the position of the item that this one is indented under.
pub data PastedItem { parent: Size?, item: Item, after: List<Mention> }

data Line {
  number: Int,
  indent: Int,
  title: Text,
  minutes: Int?,
  skills: List<Text>,
  notes: List<Text> = [],
  after: List<Mention> = [],
}

// This is how far apart the paste box has its tab stops.
const tab_size = 4

pub fn read_outline(text: Str) -> List<PastedItem> {
  lines = read_lines(text)
  var items = List<PastedItem>(), around = List<Size>()
  for at, line in lines {
    around.retain(above => lines[above].indent < line.indent)
    inherited = around.flat_map(above => copy lines[above].skills)
    is_branch = lines.get(at + 1) is some(next) and next.indent > line.indent
    check_line(line, is_branch)
    item = item_of(line, is_branch, inherited)
    items.push(PastedItem { parent: around.last(), item, after: line.after })
    around.push(at)
  }

  items
}

fn check_line(line: Line, is_branch: Bool) fails Mistake {
  minutes = line.minutes else 0
  if line.title.is_empty() { fail line.mistake("has no title") }
  if minutes > max_minutes { fail line.mistake("is longer than {max_minutes} minutes") }
  if minutes == 0 and not is_branch {
    fail line.mistake("is a task, so end it with a time, such as 30m")
  }

  if ends_in_time(line.title) {
    fail line.mistake(
      "would keep a time in its title, “{line.title}”. Give it one time, such as 1h 30m, or reword it"
    )
  }

  if line.minutes is none and ends_like_clock(line.title) {
    fail line.mistake("has a time with no unit, so write it like 1h 30m")
  }

  if is_branch and line.after.first() is some(mention) {
    fail mention.mistake("is under a branch, and only a task can come after another")
  }
}

fn Line.mistake(self, message: Str) -> Mistake { Mistake { line_number: @number, message } }

// A branch keeps no skills of its own. They're `inherited` by every task that's pasted inside it.
fn item_of(line: Line, is_branch: Bool, inherited: [Text]) -> Item {
  Item {
    kind: if is_branch { :branch } else { :task },
    title: line.title,
    minutes: line.minutes else 0,
    skills: if is_branch { [] } else { tidy_skills(inherited + line.skills) },
    notes: line.notes.join("\n"),
  }
}

fn read_lines(text: Str) -> List<Line> {
  var lines = List<Line>()
  for at, raw in text.replace("\u{a0}", " ").lines() {
    (blanks, rest) = unicode.split_prefix_where(raw, c => c.is_space())
    content = rest.trim().replace("\t", "    ")
    if content.is_empty() { continue }
    indent = column_after(blanks)
    if content.strip_prefix(">") is some(note) {
      if lines.is_empty() {
        fail Mistake { line_number: at + 1, message: "is a note, but nothing comes before it" }
      }

      lines[lines.size - 1].notes.push(note.trim())
    } else if without_bullet(content).strip_prefix("after:") is some(title) {
      mention = Mention { line_number: at + 1, title: title.trim() }
      above = lines.find_last_where(line => line.indent <= indent)
        else fail mention.mistake("isn't under a task")
      lines[above].after.push(mention)
    } else {
      lines.push(read_line(content, at + 1, indent))
    }
  }

  lines
}

// Returns the column that some blanks reach in the paste box, where a tab goes on to the next stop.
fn column_after(blanks: Str) -> Int {
  var column = 0
  for blank in blanks.chars {
    column += if blank == '\t' { tab_size - column % tab_size } else { unicode.char_width(blank) }
  }

  column
}

pub fn words_of(text: Str) -> List<Text> { text.words().list().map(word => Text(word)) }

fn without_bullet(content: Str) -> Str {
  first = content.words().list().first() else return content
  if first is "-" | "*" | "+" | "•" { content[first.size..].trim() } else { content }
}

// Times and skills are taken from the end of the line, so a title may have "24h" or "#12" in it.
fn read_line(content: Str, number: Int, indent: Int) -> Line {
  var words = words_of(without_bullet(content)), skills = List<Text>()
  take_skills(edit words, edit skills)
  minutes = take_time(edit words)
  take_skills(edit words, edit skills)
  Line { number, indent, title: words.join(" "), minutes, skills }
}

fn take_skills(edit words: List<Text>, edit skills: List<Text>) {
  while words.last()?.strip_prefix("#") is some(skill)
      and skill.chars.any(c => unicode.is_letter(c)) {
    skills.insert(0, without_separators(skill))
    _ = words.pop()
  }
}
