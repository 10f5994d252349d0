test "someone who is removed gives up their claims and their color" {
  var it = small()
  expect it.project.take_on(it.task, it.ana)
  it.project.remove_volunteer(it.ana)
  expect it.project.progress(it.task) == :open and not it.project.take_on(it.task, it.ana)
  expect not it.project.update_volunteer(it.ana, Volunteer { name: "Ana" })

  _ = it.project.add_volunteer(Volunteer { name: "Cy" })
  expect it.project.volunteers.values().map(person => "{person.name} {person.color}")
    == ["Bo 1", "Cy 0"]
}
