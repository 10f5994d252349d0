import random { Rng }
import ./helpers { flyer_night, link_names, one_of }

fn only(line: Str) -> (Text, Int, List<Text>) {
  item = read_entries(line)[0].item
  (item.title, item.minutes, item.skills)
}

expect only("Fix the labels 45m #CSS #maps") == ("Fix the labels", 45, ["css", "maps"])
expect only("- Fix it #css (1 h 30 min)") == ("Fix it", 90, ["css"])
expect only("* Close issue #12 1.5h") == ("Close issue #12", 90, [])
expect only("Check route 9 20 minutes") == ("Check route 9", 20, [])
expect only("Find stops within 400m of home 30m") == ("Find stops within 400m of home", 30, [])
expect only("Meet at 1:30 20m") == ("Meet at 1:30", 20, [])
expect only("Scale 1:100\n  Zoom 30m") == ("Scale 1:100", 0, [])
expect only("Señales 2H") == ("Señales", 120, [])
expect only("Fix it 30m #css, #maps") == ("Fix it", 30, ["css", "maps"])
expect only("Fix it 2 hours and 30 minutes") == ("Fix it", 150, [])
expect only("Pins 166h 39m") == ("Pins", 9999, [])
expect only("Models 20m #3d\n  Print one 30m") == ("Models", 20, [])
expect only("Map (20 min):\n  Zoom 30m") == ("Map", 20, [])

expect read_entries("Map\n\n  Zoom") fails Mistake { line_number: 3, .. }
expect read_entries("30m #css") fails Mistake { line_number: 1, message: "has no title" }
expect read_entries("Find stops within 400m 30m") fails Mistake { line_number: 1, .. }
expect read_entries("Map 1 h30m5m\n  Zoom 30m") fails Mistake { line_number: 1, .. }
expect read_entries("> A note") fails Mistake { line_number: 1, .. }
expect read_entries("Boil the sea 99999999999999999999h") fails Mistake { line_number: 1, .. }
expect read_entries(" \n").is_empty()

test "a time and skills are read however they're joined, on a task or a branch" {
  title = each("Check route 9", "Close issue #12", "Close #12, #13", "Search and rescue")
  (time, minutes) = each(
    ("45m", 45),
    ("(1.5h)", 90),
    ("1 h 30 min", 90),
    ("2h, 5m", 125),
    ("(1 hour and 10 minutes)", 70),
  )
  skills = each(List<Text>(), ["c#"], ["3d", "node.js"])
  gap = each(" ", ", ", "; ")
  tags = skills.map(skill => "#{skill}")
  parts = each([Text(time)] + tags, tags + [Text(time)])
  line = "{title} {parts.join(gap)}"

  expect only(line) == (title, minutes, skills)

  heading = read_entries("{line}{each("", ":")}\n  Zoom 30m")
  expect heading.map(entry => (entry.item.title, Int(entry.item.minutes), entry.item.skills))
    == [(title, minutes, []), ("Zoom", 30, skills)]
}

test "indents make branches, however uneven they are" {
  text = "Map 20m #js\n> Read this.\n> And this.\n\tPins\n\t\tColor 10m #css\n  Zoom 30m\nPoster 5m"
  var project = Project("Tuesday")
  expect add_entries(edit project, read_entries(text), none)
  expect project.outline.rows.map(row => (Int(row.depth), row.item)) == [
    (0, Item { kind: :branch, title: "Map", minutes: 20, notes: "Read this.\nAnd this." }),
    (1, Item { kind: :branch, title: "Pins", minutes: 0 }),
    (2, Item { kind: :task, title: "Color", minutes: 10, skills: ["js", "css"] }),
    (1, Item { kind: :task, title: "Zoom", minutes: 30, skills: ["js"] }),
    (0, Item { kind: :task, title: "Poster", minutes: 5 }),
  ]
}

test "nothing is added to a branch that has gone" {
  var project = Project("Tuesday")
  expect not add_entries(edit project, read_entries("Map\n  Zoom 30m"), ItemId(7))
  expect project.outline.rows.is_empty()
}

test "any text is either read or refused" (text: Text) {
  entries = read_entries(text) catch _ { return }
  expect entries.all(entry => not entry.item.title.is_empty())
}

// Returns the links that a paste adds to the flyer's project, or why it's refused.
fn pasted_links(text: Str) -> List<Text> {
  var project = flyer_night()
  _ = add_entries(edit project, read_entries(text), none) catch mistake {
    expect project == flyer_night()
    return [mistake.in_words()]
  }

  link_names(project).filter(name => not link_names(flyer_night()).has(name))
}

test pasted_links {
  "A 5m\n  after: B\n  after: Print\n  after: B\nB 5m" => ["A after B", "A after Print"]
  "A 5m\n> A note\nafter:B \nB 5m"                     => ["A after B"]
  "- A 5m\n  - after: B  C\n- B  C 5m"                 => ["A after B C"]
  "Print\n  A 5m\n    after: Print"                    => ["A after Print"]
  "After: party 5m"                                    => []
  "A 5m\n  after: print"                               => ["Line 2 names “print”, but no task or branch has that title."]
  "A 5m\n\n  after: Flyers"                            => ["Line 3 names “Flyers”, but no task or branch has that title."]
  "A 5m\n\n  after: Flyer"                             => ["A after Flyer"]
  "A 5m\n  after: B  C\nB C\n  D 5m"                   => ["A after B C"]
  "B\n C 5m\nB\n D 5m\nA 5m\n after: B"                => ["Line 6 names “B”, but 2 branches have that title."]
  "B\n  A 5m\n    after: B"                            => ["Line 3 would make a loop: A comes after B, which holds A."]
  "A 5m\n  after:"                                     => ["Line 2 names “”, but no task or branch has that title."]
  "B 5m\nB 5m\nA 5m\n  after: B"                       => ["Line 4 names “B”, but 2 tasks have that title."]
  "Print 5m\n  after: Print"                           => ["Line 2 would make a loop: Print comes after Print."]
  "A 5m\n after: B\nB 5m\n after: A"                   => ["Line 4 would make a loop: B comes after A, which comes after B."]
  "after: Print\nA 5m"                                 => ["Line 1 isn't under a task."]
}

test "a line under a branch is refused, before or after what's inside it" {
  (text, line_number) = each(
    ("Site\n  after: Print\n  A 5m", 2),
    ("Site 5m\nafter: Print\n  A 5m", 2),
    ("Site 5m\n    A 5m\n  after: Print", 3),
  )
  expect pasted_links(text)
    == ["Line {line_number} is under a branch, and only a task can come after another."]
}

test "a pasted task is found before one in the outline, and two in the outline are too many" {
  var project = flyer_night()
  expect add_entries(edit project, read_entries("Fold 5m\n  after: Print\nPrint 5m"), none)
  expect project.unfinished_before(4) == [5]
  expect add_entries(edit project, read_entries("Post 5m\n  after: Print"), none) fails Mistake {
    line_number: 2,
    ..,
  }
}

test "a title is a pasted task's, or else a task's, a pasted branch's or a branch's" {
  counts = List.filled_by(4, _ => each(0..=2))
  (task, branch) = ("X 5m\n", "X\n  Y 5m\n")
  var project = Project("Tuesday")
  outline = task.repeat(counts[1]) + branch.repeat(counts[3])
  expect add_entries(edit project, read_entries(outline), none)
  at = project.outline.rows.size
  entries = read_entries("A 5m\n after: X\n" + task.repeat(counts[0]) + branch.repeat(counts[2]))
  first = counts.find_where(count => count > 0)
  if first is some(group) and counts[group] == 1 {
    expect add_entries(edit project, entries, none)
    expect project.unfinished_before(at).map(it => Int(it)) == [[at + 1, 0, at + 1, 0][group]]
  } else {
    expect add_entries(edit project, entries, none) fails Mistake { line_number: 2, .. }
  }
}

test "a bare number and days stay in a title, and a note goes to the line before it at any indent" {
  expect read_entries("Map 20\n  Pins 2 days 3 hours\n> Bring a pen.").map(it => copy it.item) == [
    Item { kind: :branch, title: "Map 20", minutes: 0 },
    Item { kind: :task, title: "Pins 2 days", minutes: 180, notes: "Bring a pen." },
  ]
}

// Returns blanks that reach a column of the paste box, where a tab goes on to a multiple of four.
fn random_indent(column: Int, edit rng: Rng) -> Text {
  var indent = "", reached = 0
  while reached < column {
    stop = 4 * (reached / 4 + 1)
    if stop <= column and rng.chance(0.5) {
      indent.add("\t")
      reached = stop
    } else {
      indent.add(one_of(edit rng, [" ", " ", " ", "\u{a0}", "\u{2003}"]))
      reached += 1
    }
  }

  indent
}

fn outcome(text: Str) -> (List<Entry>, Mistake?) {
  (read_entries(text) catch mistake { return ([], mistake) }, none)
}

test "text is read by the columns that its lines start in, whatever blanks reach them" (seed: Int) {
  var rng = random.new(seed), plain = "Top 5m", mixed = "Top 5m"
  for number in 0..6 {
    column = 2 * rng.below(5)
    line = one_of(edit rng, ["Do {number} 5m", "- Do {number} 5m", "> Note {number}", "after: Top"])
    plain.add("\n{" ".repeat(column)}{line}")
    mixed.add("\n{random_indent(column, edit rng)}{line}")
  }

  expect outcome(mixed) == outcome(plain)
}
