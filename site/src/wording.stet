// How times, names and skills are written.
import unicode

// Writes a long time in hours, as in "2 h 5 min".
pub fn hours(minutes: Int) -> Text {
  if minutes < 60 { return "{minutes} min" }
  if minutes % 60 == 0 { return "{minutes / 60} h" }
  "{minutes / 60} h {minutes % 60} min"
}

expect [0, 59, 60, 125].map(hours) == ["0 min", "59 min", "1 h", "2 h 5 min"]

pub fn stopwatch(minutes: Int) -> Text { "{minutes / 60}:{(minutes % 60).zero_pad(2)}" }

expect [0, 5, 125].map(stopwatch) == ["0:00", "0:05", "2:05"]

pub fn listed(names: [Text]) -> Text {
  if names.size < 3 { return names.join(" and ") }
  "{names[..names.size - 1].join(", ")} and {names[names.size - 1]}"
}

test listed {
  []                   => ""
  ["A"]                => "A"
  ["A", "B"]           => "A and B"
  ["A", "B", "C"]      => "A, B and C"
  ["A", "B", "C", "D"] => "A, B, C and D"
}

// Skills are compared by their spelling, so "CSS", "#css" and " css " have to come out alike.
// They're tidied again whenever a save is read, so a second pass must find nothing to do.
pub fn tidy_skills(typed: [Text]) -> List<Text> {
  var skills = List<Text>()
  for word in typed {
    var bare = unicode.trim(word)
    while bare.strip_prefix("#") is some(rest) { bare = unicode.trim(rest) }
    skill = unicode.nfc(unicode.lower(bare))
    if not skill.is_empty() and not skills.has(skill) { skills.push(skill) }
  }

  skills
}

expect tidy_skills(["CSS", " #css ", "", "Español"]) == ["css", "español"]
expect tidy_skills(["##c#", "\u{a0}# #css", "#"]) == ["c#", "css"]

test "tidy skills stay as they are" (typed: List<Text>) {
  expect tidy_skills(tidy_skills(typed)) == tidy_skills(typed)
}
