import random { Rng }
import ./helpers { one_of }

fn only(line: Str) -> (Text, Int, List<Text>) {
  item = read_outline(line)[0].item
  (item.title, item.minutes, item.skills)
}

expect only("Fix the labels 45m #CSS #maps") == ("Fix the labels", 45, ["css", "maps"])
expect only("- Fix it #css (1 h 30 min)") == ("Fix it", 90, ["css"])
expect only("* Close issue #12 1.5h") == ("Close issue #12", 90, [])
expect only("Check route 9 20 minutes") == ("Check route 9", 20, [])
expect only("Find stops within 400m of home 30m") == ("Find stops within 400m of home", 30, [])
expect only("Meet at 1:30 20m") == ("Meet at 1:30", 20, [])
expect only("Scale 1:100\n  Zoom 30m") == ("Scale 1:100", 0, [])
expect only("Señales 2H") == ("Señales", 120, [])
expect only("Fix it 30m #css, #maps") == ("Fix it", 30, ["css", "maps"])
expect only("Fix it 2 hours and 30 minutes") == ("Fix it", 150, [])
expect only("Pins 166h 39m") == ("Pins", 9999, [])
expect only("Models 20m #3d\n  Print one 30m") == ("Models", 20, [])
expect only("Map (20 min):\n  Zoom 30m") == ("Map", 20, [])

expect read_outline("Map\n\n  Zoom") fails Mistake { line_number: 3, .. }
expect read_outline("30m #css") fails Mistake { line_number: 1, message: "has no title" }
expect read_outline("Find stops within 400m 30m") fails Mistake { line_number: 1, .. }
expect read_outline("Map 1 h30m5m\n  Zoom 30m") fails Mistake { line_number: 1, .. }
expect read_outline("> A note") fails Mistake { line_number: 1, .. }
expect read_outline("Boil the sea 99999999999999999999h") fails Mistake { line_number: 1, .. }
expect read_outline(" \n").is_empty()

test "a time and skills are read however they're joined, on a task or a branch" {
  title = each("Check route 9", "Close issue #12", "Close #12, #13", "Search and rescue")
  (time, minutes) = each(
    ("45m", 45),
    ("(1.5h)", 90),
    ("1 h 30 min", 90),
    ("2h, 5m", 125),
    ("(1 hour and 10 minutes)", 70),
  )
  skills = each(List<Text>(), ["c#"], ["3d", "node.js"])
  gap = each(" ", ", ", "; ")
  tags = skills.map(skill => "#{skill}")
  parts = each([Text(time)] + tags, tags + [Text(time)])
  line = "{title} {parts.join(gap)}"

  expect only(line) == (title, minutes, skills)

  heading = read_outline("{line}{each("", ":")}\n  Zoom 30m")
  expect heading.map(it => (it.item.title, Int(it.item.minutes), it.item.skills))
    == [(title, minutes, []), ("Zoom", 30, skills)]
}

test "any text is either read or refused" (text: Text) {
  items = read_outline(text) catch _ { return }
  expect items.all(it => not it.item.title.is_empty())
}

test "a bare number and days stay in a title, and a note goes to the line before it at any indent" {
  expect read_outline("Map 20\n  Pins 2 days 3 hours\n> Bring a pen.").map(it => copy it.item) == [
    Item { kind: :branch, title: "Map 20", minutes: 0 },
    Item { kind: :task, title: "Pins 2 days", minutes: 180, notes: "Bring a pen." },
  ]
}

// Returns blanks that reach a column of the paste box, where a tab goes on to a multiple of four.
fn random_indent(column: Int, edit rng: Rng) -> Text {
  var indent = "", reached = 0
  while reached < column {
    stop = 4 * (reached / 4 + 1)
    if stop <= column and rng.chance(0.5) {
      indent.add("\t")
      reached = stop
    } else {
      indent.add(one_of(edit rng, [" ", " ", " ", "\u{a0}", "\u{2003}"]))
      reached += 1
    }
  }

  indent
}

fn outcome(text: Str) -> (List<PastedItem>, Mistake?) {
  (read_outline(text) catch mistake { return ([], mistake) }, none)
}

test "text is read by the columns that its lines start in, whatever blanks reach them" (seed: Int) {
  var rng = random.new(seed), plain = "Top 5m", mixed = "Top 5m"
  for number in 0..6 {
    column = 2 * rng.below(5)
    line = one_of(edit rng, ["Do {number} 5m", "- Do {number} 5m", "> Note {number}", "after: Top"])
    plain.add("\n{" ".repeat(column)}{line}")
    mixed.add("\n{random_indent(column, edit rng)}{line}")
  }

  expect outcome(mixed) == outcome(plain)
}
