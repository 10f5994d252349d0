import unicode
import ./outline { ItemId }

pub const minutes_in_a_day = 24 * 60
pub const color_count = 12

pub type VolunteerId = distinct Int
pub type Availability = Int where 1 <= it <= minutes_in_a_day
pub type Color = Int where 0 <= it < color_count

// `knows` has the branches whose reading this person can skip. Knowing a branch says nothing about
// the branches inside it or around it.
pub data Volunteer {
  name: Text,
  minutes: Availability = 120,
  skills: List<Text> = [],
  knows: List<ItemId> = [],
  is_here: Bool = true,
  color: Color = 0,
}

pub fn Volunteer.has_skills(self, needed: [Text]) -> Bool {
  claim result == every skill in needed { @skills.has(skill) }

  needed.all(skill => @skills.has(skill))
}

pub fn Volunteer.initial(self) -> Text {
  for letter in @name.chars { return unicode.upper("{letter}") }
  "?"
}

expect Volunteer { name: "élise" }.initial() == "É"
expect Volunteer { name: "Ada", skills: ["css", "sql"] }.has_skills(["sql"])
expect not Volunteer { name: "Ada", skills: ["css"] }.has_skills(["css", "sql"])
