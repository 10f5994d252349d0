import ./helpers { night }

fn tidied(names: [Text]) -> List<Text> {
  var project = night(names.map(name => Volunteer { name }))
  tidy(edit project)
  project.volunteers.values().map(volunteer => volunteer.name)
}

expect tidied(["Ana", "Bo", "ana ", "Bo", "Ana"]) == ["Ana", "Bo", "ana 2", "Bo 2", "Ana 3"]

expect tidied(["Ana", "Ana", "Ana 2", "Ana 4", "Ana"])
  == ["Ana", "Ana 3", "Ana 2", "Ana 4", "Ana 5"]

expect tidied(["Ana 2", "Ana 2"]) == ["Ana 2", "Ana 2 2"]
