// Who does what tonight. A search may suggest anything, but only this module can make a Plan, and
// it turns down whatever would break a rule.
import ./bundle { Bundle, is_timed, time_needed }
import ./links { Link }
import ./outline { ItemId, is_ancestor }
import ./project { Project, is_owner, is_right_behind }
import ./spent { Spent, is_spent }
import ./volunteer { VolunteerId }
import ./waits { Waits, waits_for_those_right_before }

// A suggestion that a task should go to someone.
pub data Offer { task: ItemId, to: VolunteerId }

// A person's time is what they've `spent` on the tasks that they've done tonight, and their bundle.
pub type Plan {
  pub readonly project: Project,
  pub readonly waits: Waits,
  pub readonly spent: Map<VolunteerId, Spent>,
  pub readonly bundles: Map<VolunteerId, Bundle>,
}
  claim @waits.is_true_of(@project)
  // Everyone has both. A bundle has each ancestor's reading once, unless it's known or has been
  // read.
  claim every id, _ in @project.volunteers { @spent.has(id) and @bundles.has(id) }
  claim every id, done in @spent { is_spent(@project, id, done) }
  claim every id, bundle in @bundles {
    @project.volunteers.get(id) is some(volunteer)
      and is_timed(bundle, @project.outline.rows, volunteer, @spent[id].already_read)
  }
  // No task is in two bundles, or twice in one.
  claim every id, bundle in @bundles {
    every other_id, other in @bundles {
      id == other_id or every task in bundle.tasks { not other.tasks.has(task) }
    }
  }
  claim every _, bundle in @bundles {
    every task in bundle.tasks { bundle.tasks.count(other => other == task) == 1 }
  }
  // Claimed work is in its owner's bundle.
  claim every at, row in @project.outline.rows {
    if row.is_task() and @project.owners.get(row.id) is some(owner) {
      @bundles.get(owner) is some(bundle) and bundle.tasks.has(at)
    }
  }
  // Any other task in a bundle is a proposal, and leaves its volunteer within their time and
  // skills.
  claim every id, bundle in @bundles {
    every task in bundle.tasks {
      is_owner(@project, id, task) or can_propose(@project, id, task, @spent[id], bundle.tasks)
    }
  }
  // All that a proposal waits for is in the same bundle.
  claim every id, bundle in @bundles {
    every task in bundle.tasks {
      is_owner(@project, id, task) or @waits.is_covered(task, bundle.tasks)
    }
  }

// Whether a task may be proposed to someone, if their bundle would then be `tasks`.
spec fn can_propose(
  project: Project,
  id: VolunteerId,
  task: Size,
  spent: Spent,
  tasks: [Size],
) -> Bool {
  rows = project.outline.rows
  row = rows.get(task) else return false
  volunteer = project.volunteers.get(id) else return false

  row.is_task()
    and not project.owners.has(row.id)
    and not project.finished.has(row.id)
    and volunteer.is_here
    and (every skill in row.item.skills { volunteer.skills.has(skill) })
    and (every other in tasks { other < rows.size })
    and spent.work_minutes
        + spent.reading_minutes
        + time_needed(rows, volunteer, tasks, spent.already_read)
      <= volunteer.minutes
}

// Whether a task is in nobody's bundle, though it could be added to this person's.
spec fn has_room(plan: Plan, id: VolunteerId, task: Size) -> Bool {
  (every _, other in plan.bundles { not other.tasks.has(task) })
    and plan.bundles.get(id) is some(bundle)
    and can_propose(plan.project, id, task, plan.spent[id], bundle.tasks + [task])
    and plan.waits.is_covered(task, bundle.tasks)
}

// Begins with the claimed work, accepts each offer that fits, and then hands out whatever else
// does.
pub fn Plan.new(project: Project, offers: [Offer]) -> Plan {
  claim identical(result.project, project)

  // No task is left over while somebody has the time and the skills for it, and all that it waits
  // for.
  claim every task in 0..project.outline.rows.size {
    every id, _ in project.volunteers { not has_room(result, id, task) }
  }

  var plan = Plan.of_claims(project)

  // A task waits for more than any task that it waits for does, so this takes those first.
  var placed =
    offers.filter_map(offer => some((try project.outline.position(offer.task), offer.to)))
  placed.sort_by(((task, _)) => plan.waits.sets[task].size)
  for (task, to) in placed { _ = plan.accept(task, to) }

  while plan.accept_any() {}
  plan
}

fn Plan.of_claims(project: Project) -> Plan {
  claim identical(result.project, project)

  var spent = Map<VolunteerId, Spent>(), bundles = Map<VolunteerId, Bundle>()
  for id, volunteer in project.volunteers {
    invariant every owner, done in spent { is_spent(project, owner, done) }
    invariant every owner, bundle in bundles {
      spent.get(owner) is some(done)
        and is_timed(bundle, project.outline.rows, project.volunteers[owner], done.already_read)
    }

    invariant every owner, bundle in bundles {
      every task in bundle.tasks { is_owner(project, owner, task) }
    }

    invariant every owner, bundle in bundles {
      every at in 0..project.outline.rows.size {
        bundle.tasks.has(at) == is_owner(project, owner, at)
      }
    }

    done = Spent.of(project, id)
    bundles[id] =
      Bundle.of(project.outline, volunteer, project.claimed_by(id), already_read: done.already_read)
    spent[id] = done
  }

  Plan { project, waits: Waits.of(project), spent, bundles }
}

// Returns false if no task that's left fits anyone.
fn Plan.accept_any(edit self) -> Bool {
  claim identical(@project, old @project)
  claim result or every task in 0..@project.outline.rows.size {
    every id, _ in @project.volunteers { not has_room(self, id, task) }
  }

  var has_grown = false
  people = @project.volunteers.keys()
  for task in 0..@project.outline.rows.size {
    for to in people {
      if @accept(task, to) { has_grown = true }
    }
  }

  has_grown
}

fn Plan.accept(edit self, task: Size, to: VolunteerId) -> Bool {
  claim identical(@project, old @project)
  claim result == has_room(old self, to, task)
  claim result or identical(self, old self)

  row = @project.outline.rows.get(task) else return false
  volunteer = @project.volunteers.get(to) else return false
  if not row.is_task() or @project.progress(row.id) != :open { return false }
  if not volunteer.is_here or not volunteer.has_skills(row.item.skills) { return false }
  if not @waits.is_covered(task, @bundles[to].tasks) or @holder(task) is not none { return false }

  tasks = copy @bundles[to].tasks + [task]
  larger = Bundle.of(@project.outline, volunteer, tasks, already_read: @spent[to].already_read)
  if @spent[to].minutes() + larger.minutes() > volunteer.minutes { return false }
  @bundles[to] = larger
  true
}

// Returns whoever has this task in their bundle.
pub fn Plan.holder(self, task: Size) -> VolunteerId? {
  claim every id, bundle in @bundles { bundle.tasks.has(task) == (result == id) }
  claim if result is some(id) { @bundles.has(id) }

  for id, bundle in @bundles {
    if bundle.tasks.has(task) { return id }
  }

  none
}

// Returns all that some tasks wait for outside someone's bundle. If the tasks are theirs, this is
// what holds up their claims.
pub fn Plan.waits_outside(self, id: VolunteerId, tasks: [Size]) -> List<Size> {
  require @bundles.has(id) and every task in tasks { task < @project.outline.rows.size }
  claim every other: Size {
    result.has(other)
      == (not @bundles[id].tasks.has(other) and any task in tasks { @waits.sets[task].has(other) })
  }

  var awaited = Set<Size>()
  for place, task in tasks {
    invariant every other: Size {
      awaited.has(other) == any earlier in tasks[..place] { @waits.sets[earlier].has(other) }
    }

    awaited.add_all(@waits.sets[task])
  }

  awaited.into_list().filter(other => not @bundles[id].tasks.has(other)).sorted()
}

// Returns the tasks in someone's bundle that they haven't claimed.
pub fn Plan.proposals(self, to: VolunteerId) -> List<Offer> {
  claim every offer in result { offer.to == to }
  claim every at, row in @project.outline.rows {
    (any offer in result { offer.task == row.id })
      == (@bundles.get(to) is some(held) and held.tasks.has(at) and not @project.owners.has(row.id))
  }

  bundle = @bundles.get(to) else return []
  offers = bundle.tasks.map(at => Offer { task: @project.outline.rows[at].id, to })
  offers.filter(offer => not @project.owners.has(offer.task))
}

// The harms that a volunteer would notice, which follow from the rules above.
pub proof fn nobody_is_wronged(plan: Plan, id: VolunteerId) {
  require plan.project.volunteers.has(id)

  // Nobody is kept past their time, counting what they've done tonight, unless every task that they
  // have left is one that they claimed.
  claim if plan.project.done_by(id) returns done {
    already_read = plan.spent[id].already_read
    (rows, person) = (plan.project.outline.rows, plan.project.volunteers[id])
    spent =
      done.sum(task => rows[task].item.minutes) + already_read.values().sum(minutes => Int(minutes))
    spent + time_needed(rows, person, plan.bundles[id].tasks, already_read) <= person.minutes
      or every task in plan.bundles[id].tasks { is_owner(plan.project, id, task) }
  }

  // Nobody is proposed a task that comes after unfinished work outside their bundle.
  claim every task in plan.bundles[id].tasks {
    is_owner(plan.project, id, task) or every earlier in 0..plan.project.outline.rows.size {
      plan.bundles[id].tasks.has(earlier) or not is_right_behind(plan.project, task, earlier)
    }
  }

  // Nobody is proposed a task that comes after a branch, unless they have all that's left in it.
  claim every task in plan.bundles[id].tasks {
    rows = plan.project.outline.rows
    is_owner(plan.project, id, task) or every branch in 0..rows.size {
      if plan.project.links.all.has(Link { task: rows[task].id, after: rows[branch].id }) {
        every inside in 0..rows.size {
          if is_ancestor(rows, branch, inside) and rows[inside].is_task() {
            plan.project.finished.has(rows[inside].id) or plan.bundles[id].tasks.has(inside)
          }
        }
      }
    }
  }

  // Nobody is handed work that's finished, or that someone else has claimed.
  claim every task in plan.bundles[id].tasks {
    task_id = plan.project.outline.rows[task].id
    not plan.project.finished.has(task_id) and (plan.project.owners.get(task_id) else id) == id
  }

  proof waits_for_those_right_before(plan.waits, plan.project)
}
