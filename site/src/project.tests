// The tests are beside the project's parts, and this is the small project that they share.

// Has two volunteers, and one task in one branch.
data Small { project: Project, branch: ItemId, task: ItemId, ana: VolunteerId, bo: VolunteerId }

fn small() -> Small {
  var project = Project("Tuesday")
  branch = project.add_item(Item { kind: :branch, title: "Map", minutes: 20 }, Place {})
    else panic("the top is always there")
  task = project.add_item(
    Item { kind: :task, title: "Zoom", minutes: 30 },
    Place { parent: branch },
  ) else panic("the branch was just added")
  ana = project.add_volunteer(Volunteer { name: "Ana" })
  bo = project.add_volunteer(Volunteer { name: "Bo" })
  Small { project, branch, task, ana, bo }
}
