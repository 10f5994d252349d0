// The made-up project that the page opens with.
import ./outline { ItemId }
import ./outline_text { read_outline }
import ./paste { add_pasted }
import ./project { Project }
import ./volunteer { Volunteer }

const sample_text: Str = embed "sample.txt"

pub fn sample() -> Project {
  var project = Project("Tuesday civic tech night")
  add_pasted(edit project, read_outline(sample_text), none) catch _ {
    panic("the sample can't be read")
  }

  atlas = id_of(project, "Bus Stop Atlas")
  maya = project.add_volunteer(Volunteer {
    name: "Maya",
    skills: ["javascript", "css"],
    knows: [atlas, id_of(project, "Rider map")],
  })

  for person in [
    Volunteer { name: "Dev", skills: ["python"] },
    Volunteer { name: "Rosa", skills: ["writing", "spanish"], knows: [atlas] },
    Volunteer { name: "Theo", minutes: 90, skills: ["javascript", "accessibility"] },
    Volunteer { name: "June", skills: ["design"] },
    Volunteer { name: "Walt", minutes: 105 },
  ] {
    _ = project.add_volunteer(person)
  }

  _ = project.take_on(id_of(project, "Show shelter and bench icons"), maya)
  project
}

fn id_of(project: Project, title: Str) -> ItemId {
  project.outline.rows.first_where(row => row.item.title == title)?.id
    else panic("the sample has no {title}")
}
