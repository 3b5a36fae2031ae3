// The probabilistic serial method. For one unit of time, every student eats their favorite
// remaining project, at a speed of one place per unit. What they eat of it is their chance of it.
//
// The result is just the time at which each project closes, since a student's shares follow from
// those times and their own ranking.
import big { Nat }
import ./fraction { Fraction }
import ./naturals { minus }
import ./roster { Roster, Student }

// Times are whole numbers of ticks, and the meal lasts `ticks` of them. A project closes when it
// runs out, or else when the meal ends.
pub data Timeline { ticks: Nat, closes: List<Nat> }

pub fn eat(roster: Roster) -> Timeline {
  var meal = Meal.new(roster)
  while meal.now.compare(meal.ticks) < 0 {
    eaters = count_eaters(roster.students, meal.left)
    wait = meal.time_to_next_closing(eaters)
    meal.subdivide(wait.denominator)
    meal.advance(wait.numerator, eaters)
  }

  Timeline { ticks: meal.ticks, closes: meal.open_until }
}

// Returns how many ticks a student with this ranking spends on the project.
pub fn Timeline.time_spent(self, ranking: [Size], project: Size) -> Nat {
  var arrival = Nat.zero()
  for choice in ranking {
    if @closes[choice].compare(arrival) <= 0 { continue }
    if choice == project { return minus(@closes[choice], arrival) }
    arrival = @closes[choice]
  }

  Nat.zero()
}

// A meal in progress. `left` is what remains of each project, in ticks of one student's eating.
type Meal { ticks: Nat, now: Nat, left: List<Nat>, open_until: List<Nat> }

fn Meal.new(roster: Roster) -> Meal {
  Meal {
    ticks: Nat.from_u64(1),
    now: Nat.zero(),
    left: roster.projects.map(project => Nat.from_u64(u64(project.capacity))),
    open_until: List.filled(roster.projects.size, Nat.zero()),
  }
}

// Returns how many students are eating each project.
fn count_eaters(students: [Student], left: [Nat]) -> List<u64> {
  var eaters = List<u64>.filled(left.size, 0)
  for student in students {
    rank = student.ranking.find_where(choice => not left[choice].is_zero()) else continue
    eaters[student.ranking[rank]] += 1
  }

  eaters
}

// Returns the ticks until a project runs out or the meal ends, which may not be a whole number.
fn Meal.time_to_next_closing(self, eaters: [u64]) -> Fraction {
  var amount = minus(@ticks, @now), speed = Nat.from_u64(1)
  for project, left in @left {
    crowd = Nat.from_u64(eaters[project])
    if left.mul(speed).compare(amount.mul(crowd)) < 0 {
      amount = left
      speed = crowd
    }
  }

  Fraction(amount, speed)
}

// Splits each tick into `parts`, so that the next closing falls on a whole tick.
fn Meal.subdivide(edit self, parts: Nat) {
  @ticks = @ticks.mul(parts)
  @now = @now.mul(parts)
  @left = @left.map(amount => amount.mul(parts))
  @open_until = @open_until.map(time => time.mul(parts))
}

fn Meal.advance(edit self, duration: Nat, eaters: [u64]) {
  @now = @now.add(duration)
  for project in 0..@left.size {
    if @left[project].is_zero() { continue }
    @left[project] = minus(@left[project], duration.mul(Nat.from_u64(eaters[project])))
    @open_until[project] = @now
  }
}
