// Brings a project that may have been edited by hand into line with what the forms allow.
import unicode
import ./outline { Item, ItemId }
import ./project { Project }
import ./volunteer { Volunteer }
import ./wording { tidy_skills }

pub fn tidy(edit project: Project) {
  claim project.outline.next_id == old project.outline.next_id
  claim project.next_id == old project.next_id
  claim every task: ItemId { project.progress(task) == (old project).progress(task) }

  for row in copy project.outline.rows {
    skills = tidy_skills(row.item.skills)
    if skills != row.item.skills { _ = project.update_item(row.id, Item { ..row.item, skills }) }
  }

  var seen = Set<Text>()
  for id, volunteer in copy project.volunteers {
    is_first = seen.add(unicode.name_key(volunteer.name))
    name = if is_first { copy volunteer.name } else { numbered(project, volunteer.name) }
    _ = project.update_volunteer(id, Volunteer {
      ..volunteer,
      name,
      skills: tidy_skills(volunteer.skills),
    })
  }
}

// Returns a name with the lowest number after it that nobody has, even further down the list.
fn numbered(project: Project, name: Str) -> Text {
  taken = Set.of(project.volunteers.values().map(other => unicode.name_key(other.name)))
  var number = 2
  loop {
    candidate = Text(unicode.trim("{unicode.trim(name)} {number}"))
    if not taken.has(unicode.name_key(candidate)) { return candidate }
    number += 1
  }
}
