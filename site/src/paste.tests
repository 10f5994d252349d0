import ./helpers { flyer_night, link_names }
import ./outline { Item }
import ./outline_text { Mistake, read_outline }

test "indents make branches, however uneven they are" {
  text = "Map 20m #js\n> Read this.\n> And this.\n\tPins\n\t\tColor 10m #css\n  Zoom 30m\nPoster 5m"
  var project = Project("Tuesday")
  add_pasted(edit project, read_outline(text), none)
  expect project.outline.rows.map(row => (Int(row.depth), row.item)) == [
    (0, Item { kind: :branch, title: "Map", minutes: 20, notes: "Read this.\nAnd this." }),
    (1, Item { kind: :branch, title: "Pins", minutes: 0 }),
    (2, Item { kind: :task, title: "Color", minutes: 10, skills: ["js", "css"] }),
    (1, Item { kind: :task, title: "Zoom", minutes: 30, skills: ["js"] }),
    (0, Item { kind: :task, title: "Poster", minutes: 5 }),
  ]
}

test "nothing is added to a branch that has gone" {
  var project = Project("Tuesday")
  expect add_pasted(edit project, read_outline("Map\n  Zoom 30m"), ItemId(7)) fails :branch_gone
  expect project.outline.rows.is_empty()
}

// Returns the links that a paste adds to the flyer's project, or why it's refused.
fn pasted_links(text: Str) -> List<Text> {
  var project = flyer_night()
  items = read_outline(text) catch mistake { return [mistake.in_words()] }
  add_pasted(edit project, items, none) catch :wrong_line(mistake) {
    expect project == flyer_night()
    return [mistake.in_words()]
  }

  link_names(project).filter(name => not link_names(flyer_night()).has(name))
}

test pasted_links {
  "A 5m\n  after: B\n  after: Print\n  after: B\nB 5m" => ["A after B", "A after Print"]
  "A 5m\n> A note\nafter:B \nB 5m"                     => ["A after B"]
  "- A 5m\n  - after: B  C\n- B  C 5m"                 => ["A after B C"]
  "Print\n  A 5m\n    after: Print"                    => ["A after Print"]
  "After: party 5m"                                    => []
  "A 5m\n  after: print"                               => ["Line 2 names “print”, but no task or branch has that title."]
  "A 5m\n\n  after: Flyers"                            => ["Line 3 names “Flyers”, but no task or branch has that title."]
  "A 5m\n\n  after: Flyer"                             => ["A after Flyer"]
  "A 5m\n  after: B  C\nB C\n  D 5m"                   => ["A after B C"]
  "B\n C 5m\nB\n D 5m\nA 5m\n after: B"                => ["Line 6 names “B”, but 2 branches have that title."]
  "B\n  A 5m\n    after: B"                            => ["Line 3 would make a loop: A comes after B, which holds A."]
  "A 5m\n  after:"                                     => ["Line 2 names “”, but no task or branch has that title."]
  "B 5m\nB 5m\nA 5m\n  after: B"                       => ["Line 4 names “B”, but 2 tasks have that title."]
  "Print 5m\n  after: Print"                           => ["Line 2 would make a loop: Print comes after Print."]
  "A 5m\n after: B\nB 5m\n after: A"                   => ["Line 4 would make a loop: B comes after A, which comes after B."]
  "after: Print\nA 5m"                                 => ["Line 1 isn't under a task."]
}

test "a line under a branch is refused, before or after what's inside it" {
  (text, line_number) = each(
    ("Site\n  after: Print\n  A 5m", 2),
    ("Site 5m\nafter: Print\n  A 5m", 2),
    ("Site 5m\n    A 5m\n  after: Print", 3),
  )
  expect pasted_links(text)
    == ["Line {line_number} is under a branch, and only a task can come after another."]
}

test "a pasted task is found before one in the outline, and two in the outline are too many" {
  var project = flyer_night()
  add_pasted(edit project, read_outline("Fold 5m\n  after: Print\nPrint 5m"), none)
  expect project.unfinished_before(4) == [5]
  expect add_pasted(edit project, read_outline("Post 5m\n  after: Print"), none) fails :wrong_line(
    Mistake { line_number: 2, .. }
  )
}

test "a title is a pasted task's, or else a task's, a pasted branch's or a branch's" {
  counts = List.filled_by(4, _ => each(0..=2))
  (task, branch) = ("X 5m\n", "X\n  Y 5m\n")
  var project = Project("Tuesday")
  outline = task.repeat(counts[1]) + branch.repeat(counts[3])
  add_pasted(edit project, read_outline(outline), none)
  at = project.outline.rows.size
  items = read_outline("A 5m\n after: X\n" + task.repeat(counts[0]) + branch.repeat(counts[2]))
  first = counts.find_where(count => count > 0)
  if first is some(group) and counts[group] == 1 {
    add_pasted(edit project, items, none)
    expect project.unfinished_before(at).map(it => Int(it)) == [[at + 1, 0, at + 1, 0][group]]
  } else {
    expect add_pasted(edit project, items, none) fails :wrong_line(Mistake { line_number: 2, .. })
  }
}
