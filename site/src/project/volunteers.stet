// Adding, editing and removing the people on a project's list.
part of project

// Whether someone is still on the list with their name, time and skills, and has forgotten no
// branch. An id that's yet to be given out isn't one.
pub spec fn keeps_volunteer(before: Project, after: Project, id: VolunteerId) -> Bool {
  before.volunteers.get(id) is some(was)
    and after.volunteers.get(id) is some(now)
    and now.name == was.name
    and now.minutes == was.minutes
    and now.skills == was.skills
    and every branch in was.knows {
      now.knows.has(branch) or Int(branch) >= before.outline.next_id
    }
}

// The newcomer gets the color that the fewest people have.
pub fn Project.add_volunteer(edit self, volunteer: Volunteer) -> VolunteerId {
  var color: Color = 0
  for other in 1..color_count {
    if @wearing(other) < @wearing(color) { color = other }
  }

  id = VolunteerId(@next_id)
  @next_id += 1
  @volunteers[id] = Volunteer { ..volunteer, color }
  id
}

fn Project.wearing(self, color: Int) -> Int {
  @volunteers.count((_, volunteer) => volunteer.color == color)
}

// Keeps their color, and whether they're here. Returns false if they're no longer on the list.
pub fn Project.update_volunteer(edit self, id: VolunteerId, volunteer: Volunteer) -> Bool {
  edit kept = @volunteers.get(id) else return false
  kept = Volunteer { ..volunteer, color: kept.color, is_here: kept.is_here }
  true
}

// Cards are handed out by name, so two people can't share one.
pub fn Project.has_namesake(self, name: Str, apart_from: VolunteerId?) -> Bool {
  wanted = unicode.name_key(name)
  @volunteers.any((id, other) => apart_from != id and unicode.name_key(other.name) == wanted)
}

pub fn Project.set_here(edit self, id: VolunteerId, is_here: Bool) {
  if edit @volunteers.get(id) is some(volunteer) { volunteer.is_here = is_here }
}

// Their claims end, and what they did tonight is left as done earlier.
pub fn Project.remove_volunteer(edit self, id: VolunteerId) {
  claim every task, owner in old @owners { owner == id or @owners.get(task) == owner }
  claim every task: ItemId {
    was = old @progress(task)
    @progress(task)
      == if was == :claimed(id) {
        :open
      } else if was == :done_tonight(id) {
        :done_earlier
      } else {
        was
      }
  }

  @owners.retain((_, owner) => owner != id)
  @doers.retain((_, doer) => doer != id)
  @visits.retain(visit => visit.by != id)
  @volunteers.retain((other, _) => other != id)
}

// Returns the claims that would end if this volunteer were removed.
pub fn Project.claims_of(self, id: VolunteerId) -> Claims {
  claim every task, owner in result { owner == id and @owners.get(task) == id }
  claim every task, owner in @owners { result.has(task) == (owner == id) }

  var claims = copy @owners
  claims.retain((_, owner) => owner == id)
  claims
}

// Returns the skills that someone's claimed tasks need, and that they don't have.
pub fn Project.skills_lacked_by(self, owner: VolunteerId) -> List<Text> {
  require @volunteers.has(owner)
  claim every skill in result {
    not @volunteers[owner].skills.has(skill)
      and any at, row in @outline.rows { is_owner(self, owner, at) and row.item.skills.has(skill) }
  }

  claim every at, row in @outline.rows {
    if is_owner(self, owner, at) {
      every skill in row.item.skills { @volunteers[owner].skills.has(skill) or result.has(skill) }
    }
  }

  var lacked = List<Text>()
  for row in @outline.rows {
    if @owners.get(row.id) != owner { continue }
    for skill in row.item.skills {
      if not @volunteers[owner].skills.has(skill) and not lacked.has(skill) { lacked.push(skill) }
    }
  }

  lacked
}
