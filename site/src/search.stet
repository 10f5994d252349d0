// Looks for good bundles, by taking a few apart and packing them again, many times over. Nothing
// here has to be right for the rules to hold, since a Plan checks each offer.
import random { Rng }
import ./plan { Offer }
import ./puzzle { Job, Puzzle, Seat }

// While a bundle is packed, entering a branch counts as this much more reading. That keeps tasks
// near each other even where there's nothing to read.
const detour_minutes = 4

// After this many rounds for each person with no progress, the search takes a worse deal.
const patience = 20

// What one person has been given so far.
data Hand {
  jobs: List<Size> = [],
  branches: List<Size> = [],
  work_minutes: Int = 0,
  reading_minutes: Int = 0,
}

// `hands` has an entry for each seat, and `holders` has the seat that each job has gone to.
data Deal { hands: List<Hand>, holders: List<Size?> }

// The first of each tuple counts most, and more is better.
data Score {
  // The people who have something to do, the work that's placed, and the reading that it takes.
  gain: (Int, Int, Int),
  // The branches that people have to enter, and how unevenly their spare time is spread.
  polish: (Int, Int),
}

Score is Ordered

// Returns offers for the open tasks. People may have seen the `earlier` ones, so those are kept
// unless others would gain something. The same seed always gives the same answer.
pub fn search(puzzle: Puzzle, earlier: [Offer], seed: Int) -> List<Offer> {
  var rng = random.new(seed)
  var start = Deal.of(puzzle, earlier)
  start.fill_all(puzzle, edit rng)

  best = improved(start, puzzle, edit rng)
  is_worth_it = earlier.is_empty() or best.score(puzzle).gain > start.score(puzzle).gain
  if is_worth_it { best.offers(puzzle) } else { start.offers(puzzle) }
}

fn improved(start: Deal, puzzle: Puzzle, edit rng: Rng) -> Deal {
  var best = copy start, current = copy start, rounds_stuck = 0
  for _ in 0..rounds_for(puzzle) {
    var deal = copy current
    deal.shake(puzzle, edit rng)
    (score, current_score) = (deal.score(puzzle), current.score(puzzle))
    rounds_stuck = if score > current_score { 0 } else { rounds_stuck + 1 }

    // A step backward is the only way out of a dead end.
    is_dead_end = rounds_stuck > patience * puzzle.seats.size
    if is_dead_end { rounds_stuck = 0 }
    if score >= current_score or is_dead_end { current = deal }
    if score > current_score and score > best.score(puzzle) { best = copy current }
  }

  best.fill_all(puzzle, edit rng)
  best
}

// A small puzzle needs few rounds, and a large one gets few, so that it's still cut in a moment.
fn rounds_for(puzzle: Puzzle) -> Int {
  min(300 * puzzle.jobs.size * puzzle.seats.size, 100_000 / (puzzle.jobs.size + 20))
}

fn Hand.new(seat: Seat) -> Hand { Hand { branches: seat.free_branches } }

fn Hand.spare_minutes(self, seat: Seat) -> Int {
  seat.spare_minutes - @work_minutes - @reading_minutes
}

fn Hand.extra_reading(self, seat: Seat, job: Job) -> Int {
  job.branches.sum(branch => if @branches.has(branch) { 0 } else { seat.minutes_to_read[branch] })
}

fn Hand.fits(self, seat: Seat, job: Job) -> Bool {
  spare = @spare_minutes(seat) - job.minutes
  spare >= 0 and spare >= @extra_reading(seat, job)
}

// Returns the share of the time that a job would take which goes to the job itself.
fn Hand.appeal(self, seat: Seat, job: Job) -> F64 {
  detours = job.branches.count(branch => not @branches.has(branch))
  overhead = @extra_reading(seat, job) + detours * detour_minutes
  F64(job.minutes + 1) / F64(job.minutes + 1 + overhead)
}

// Starts from whichever offers still fit.
fn Deal.of(puzzle: Puzzle, offers: [Offer]) -> Deal {
  var deal = Deal {
    hands: puzzle.seats.map(seat => Hand(seat)),
    holders: List.filled(puzzle.jobs.size, none),
  }

  var placed = List<(Size, Size)>()
  for offer in offers {
    seat = puzzle.seats.find_where(it => it.id == offer.to) else continue
    job = puzzle.jobs.find_where(it => it.id == offer.task) else continue
    placed.push((seat, job))
  }

  for (seat, job) in placed.sorted_by(((_, job)) => puzzle.jobs[job].earlier.size) {
    if puzzle.seats[seat].jobs.has(job) and deal.can_give(puzzle, seat, job) {
      deal.give(puzzle, seat, job)
    }
  }

  deal
}

fn Deal.can_give(self, puzzle: Puzzle, seat: Size, job: Size) -> Bool {
  @holders[job] is none
    and @hands[seat].fits(puzzle.seats[seat], puzzle.jobs[job])
    and puzzle.jobs[job].earlier.all(other => @holders[other] == seat)
}

fn Deal.give(edit self, puzzle: Puzzle, seat: Size, job: Size) {
  @holders[job] = seat
  edit hand = @hands[seat]
  hand.reading_minutes += hand.extra_reading(puzzle.seats[seat], puzzle.jobs[job])
  hand.work_minutes += puzzle.jobs[job].minutes
  hand.jobs.push(job)
  for branch in puzzle.jobs[job].branches {
    if not hand.branches.has(branch) { hand.branches.push(branch) }
  }
}

fn Deal.empty(edit self, puzzle: Puzzle, seat: Size) {
  for job in replace(edit @hands[seat], Hand(puzzle.seats[seat])).jobs { @holders[job] = none }
}

// Returns false if no job fits. The ones that add least reading are the likeliest to be given.
fn Deal.give_one(edit self, puzzle: Puzzle, seat: Size, edit rng: Rng) -> Bool {
  var choice: Size? = none, highest = 0.0
  for job in puzzle.seats[seat].jobs {
    if not @can_give(puzzle, seat, job) { continue }
    appeal = @hands[seat].appeal(puzzle.seats[seat], puzzle.jobs[job]) * (0.1 + rng.float())
    if appeal > highest { (choice, highest) = (job, appeal) }
  }

  @give(puzzle, seat, choice else return false)
  true
}

fn Deal.fill_all(edit self, puzzle: Puzzle, edit rng: Rng) {
  for seat in 0..puzzle.seats.size {
    while @give_one(puzzle, seat, edit rng) {}
  }
}

// Starts someone afresh on a job that's picked at random, after all that it waits for. Then it
// packs their bundle again, along with those of whoever had these jobs, and one other.
fn Deal.shake(edit self, puzzle: Puzzle, edit rng: Rng) {
  seat = Size(rng.below(puzzle.seats.size))
  job = rng.choice(puzzle.seats[seat].jobs) else return

  var shaken: List<Size> = [seat, @holders[job] else seat, Size(rng.below(puzzle.seats.size))]
  for other in puzzle.jobs[job].earlier {
    if @holders[other] is some(holder) and not shaken.has(holder) { shaken.push(holder) }
  }

  for each in shaken { @empty(puzzle, each) }
  for each in puzzle.jobs[job].earlier + [job] {
    if @can_give(puzzle, seat, each) { @give(puzzle, seat, each) }
  }

  rng.shuffle(edit shaken)
  if rng.chance(0.5) { @fill_by_turns(puzzle, shaken, edit rng) }
  for each in shaken {
    while @give_one(puzzle, each, edit rng) {}
  }
}

// Someone who is packed first may take nearly everything, or the start of every chain, and leave
// the others nothing.
fn Deal.fill_by_turns(edit self, puzzle: Puzzle, take seats: List<Size>, edit rng: Rng) {
  while not seats.is_empty() {
    turn = rng.below(seats.size)
    if not @give_one(puzzle, seats[turn], edit rng) { _ = seats.remove(turn) }
  }
}

fn Deal.score(self, puzzle: Puzzle) -> Score {
  var busy = 0, unevenness = 0
  for at, hand in @hands {
    if puzzle.seats[at].has_claims or not hand.jobs.is_empty() { busy += 1 }
    unevenness += hand.spare_minutes(puzzle.seats[at]).pow(2)
  }

  Score {
    gain: (busy, @hands.sum(hand => hand.work_minutes), -@hands.sum(hand => hand.reading_minutes)),
    polish: (-@hands.sum(hand => hand.branches.size), -unevenness),
  }
}

fn Deal.offers(self, puzzle: Puzzle) -> List<Offer> {
  var offers = List<Offer>()
  for job, holder in @holders {
    if holder is some(seat) {
      offers.push(Offer { task: puzzle.jobs[job].id, to: puzzle.seats[seat].id })
    }
  }

  offers
}
