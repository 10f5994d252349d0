// A project boiled down to the numbers that the search needs.
import ./bundle { Bundle }
import ./outline { ItemId, Outline, Row }
import ./project { Project }
import ./spent { Spent }
import ./volunteer { Volunteer, VolunteerId }
import ./waits { Waits }

// An open task, with the positions of the branches around it. `earlier` has all the jobs that it
// waits for, each after those that it waits for in turn.
pub data Job { id: ItemId, minutes: Int, branches: List<Size>, earlier: List<Size> }

// Someone who is here tonight.
pub data Seat {
  id: VolunteerId,
  // This is the time that their done and claimed work leaves, which may be less than none.
  spare_minutes: Int,
  has_claims: Bool,
  // That work has them in these branches, so a job there costs no more reading and is no detour.
  free_branches: List<Size>,
  // This has the minutes of reading that each row of the outline would cost them.
  minutes_to_read: List<Int>,
  // These are the jobs that they have the skills for, and that aren't plainly too long. All that
  // these wait for is another of them, or is their own claim.
  jobs: List<Size>,
}

pub data Puzzle { jobs: List<Job>, seats: List<Seat> }

pub fn Puzzle.of(project: Project) -> Puzzle {
  outline = project.outline
  open = outline.tasks().filter(at => project.progress(outline.rows[at].id) == :open)
  waits = Waits.of(project)
  job_at = Map.of(List.filled_by(open.size, job => Size(job)), job => (open[job], job))
  jobs = open.map(at => Job {
    id: outline.rows[at].id,
    minutes: outline.rows[at].item.minutes,
    branches: outline.ancestors(at),
    earlier: waits.sets[at]
      .filter_map(other => copy job_at.get(other))
      .sorted_by(job => (waits.sets[open[job]].size, job)),
  })

  var seats = List<Seat>()
  for id, volunteer in project.volunteers {
    if volunteer.is_here { seats.push(seat_for(project, waits, id, volunteer, open)) }
  }

  Puzzle { jobs, seats }
}

fn seat_for(
  project: Project,
  waits: Waits,
  id: VolunteerId,
  volunteer: Volunteer,
  open: [Size],
) -> Seat {
  outline = project.outline
  claimed = project.claimed_by(id)
  spent = Spent.of(project, id)
  spare_minutes = volunteer.minutes
    - spent.minutes()
    - Bundle.of(outline, volunteer, claimed, already_read: spent.already_read).minutes()

  var within_reach = List.filled(outline.rows.size, false)
  for at in claimed { within_reach[at] = true }
  for at in open {
    item = outline.rows[at].item
    within_reach[at] = item.minutes <= spare_minutes and volunteer.has_skills(item.skills)
  }

  var jobs = List<Size>()
  for job, at in open {
    if within_reach[at] and waits.sets[at].all(other => within_reach[other]) { jobs.push(job) }
  }

  Seat {
    id,
    spare_minutes,
    has_claims: not claimed.is_empty(),
    free_branches: free_branches(outline, volunteer, spent, claimed),
    minutes_to_read: outline.rows.map(row => if takes_time(row, volunteer, spent) {
      Int(row.item.minutes)
    } else {
      0
    }),
    jobs,
  }
}

// Whether someone would have to spend time on a branch's reading before working inside it.
fn takes_time(branch: Row, volunteer: Volunteer, spent: Spent) -> Bool {
  branch.item.minutes > 0
    and not volunteer.knows.has(branch.id)
    and not spent.already_read.has(branch.id)
}

// The reading above a claim is paid for with the claim. That above a done task may not be, since
// the outline can be edited afterward.
fn free_branches(
  outline: Outline,
  volunteer: Volunteer,
  spent: Spent,
  claimed: [Size],
) -> List<Size> {
  above_done = spent.tasks.flat_map(task => outline.ancestors(task))
  above_claimed = claimed.flat_map(task => outline.ancestors(task))
  above_done.filter(at => not takes_time(outline.rows[at], volunteer, spent)) + above_claimed
}
