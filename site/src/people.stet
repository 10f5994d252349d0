// The small marks that stand for a volunteer, in their color.
import ./volunteer { Volunteer }

pub fn color_class(volunteer: Volunteer) -> HtmlName { "color-{volunteer.color}" }

pub view Initial(volunteer: Volunteer, ...span) {
  <span class="initial {color_class(volunteer)}" ...>{volunteer.initial()}</span>
}

pub view Skills(skills: [Text]) {
  for at, skill in skills key at { <span class="skill">{skill}</span> }
}
