// The probabilistic serial method. For one unit of time, every student eats their favorite
// remaining project, at a speed of one place per unit. What they eat of it is their chance of it.
//
// The result is the time at which each project runs out, since a student's shares follow from those
// times and their own ranking, and how much of it was eaten.
import big { Nat }
import ./fraction { Fraction }
import ./naturals { minus }
import ./roster { Capacity, Student, ranks_only }

part proofs/eating, proofs/ending, proofs/envy, proofs/plenty

// Times are whole numbers of ticks, and the meal lasts `ticks` of them. A project that lasts for
// the whole meal counts as running out at its end.
pub data Timeline { ticks: Nat, run_outs: List<Nat>, eaten: List<Nat> }

pub spec fn run_out_time(run_outs: [Nat], project: Int) -> Int {
  claim result >= 0

  if 0 <= project < run_outs.size { run_outs[project].value() } else { 0 }
}

// The time by which all of these projects have run out.
pub spec fn finish(ranking: [Size], run_outs: [Nat]) -> Int {
  claim result >= 0
  claim every project in ranking { run_out_time(run_outs, project) <= result }

  last = ranking.last() else return 0
  max(finish(ranking[..ranking.size - 1], run_outs), run_out_time(run_outs, last))
}

// A student eats a project from when all that they prefer have run out, until it runs out too.
pub spec fn share(ranking: [Size], run_outs: [Nat], project: Int) -> Int {
  claim 0 <= result <= finish(ranking, run_outs)
  claim result == 0 or any choice in ranking { choice == project }

  last = ranking.last() else return 0
  preferred = ranking[..ranking.size - 1]
  stay = max(run_out_time(run_outs, last) - finish(preferred, run_outs), 0)
  share(preferred, run_outs, project) + if last == project { stay } else { 0 }
}

// How much of a project the whole class eats.
pub spec fn demand(students: [Student], run_outs: [Nat], project: Int) -> Int {
  students.sum(student => share(student.ranking, run_outs, project))
}

// No more is eaten of a project than there is, and it runs out early only if it has all been eaten.
// One with a capacity of 0 runs out at once.
pub spec fn Timeline.follows_method(self, students: [Student], capacities: [Capacity]) -> Bool {
  end = @ticks.value()
  end > 0
    and @run_outs.size == @eaten.size == capacities.size
    and every project, time in @run_outs {
      time.value() <= end
        and (capacities[project] > 0 or time.value() == 0)
        and demand(students, @run_outs, project) == @eaten[project].value()
        and demand(students, @run_outs, project) <= capacities[project] * end
        and (time.value() == end
          or demand(students, @run_outs, project) == capacities[project] * end)
    }
}

pub fn eat(students: [Student], capacities: [Capacity]) -> Timeline {
  proved require every student in students { ranks_only(student.ranking, capacities.size) }
  claim result.follows_method(students, capacities)

  var meal = Meal.new(students, capacities)
  while meal.now.compare(meal.ticks) < 0 {
    // Every bit of each project is accounted for, each time that one runs out.
    invariant meal.is_in_step() and meal.is_balanced(students, capacities)
    decreases meal.run_outs_to_come()

    eaters = count_eaters(students, meal.left)
    wait = meal.time_to_next_run_out(eaters)

    spec coarse = meal
    meal.subdivide(wait.denominator)
    proof subdividing_keeps_balance(
      students,
      capacities,
      coarse,
      meal,
      wait.denominator.value(),
      eaters,
    )

    spec earlier = meal
    meal.advance(wait.numerator, eaters)
    proof advancing_keeps_balance(
      students,
      capacities,
      earlier,
      meal,
      wait.numerator.value(),
      eaters,
    )
    proof something_runs_out(students, coarse, earlier, meal, wait, eaters)
  }

  eaten = meal.eaten(students, capacities)
  Timeline { ticks: meal.ticks, run_outs: meal.served_until, eaten }
}

// Returns how many ticks a student with this ranking spends on the project.
pub fn Timeline.time_spent(self, ranking: [Size], project: Size) -> Nat {
  proved require ranks_only(ranking, @run_outs.size)
  claim result.value() == share(ranking, @run_outs, project)

  var arrival = Nat.zero(), spent = Nat.zero()
  for rank, choice in ranking {
    invariant arrival.value() == finish(ranking[..rank], @run_outs)

    if @run_outs[choice].compare(arrival) <= 0 { continue }
    if choice == project { spent = minus(@run_outs[choice], arrival) }
    arrival = @run_outs[choice]
  }

  spent
}

// A meal in progress. `left` is what remains of each project, in ticks of one student's eating.
type Meal { ticks: Nat, now: Nat, left: List<Nat>, served_until: List<Nat> }

// A project has been served until now if any of it is left.
spec fn Meal.is_in_step(self) -> Bool {
  @ticks.value() > 0 and @left.size == @served_until.size and every project, time in @served_until {
    if @left[project].value() > 0 {
      time.value() == @now.value()
    } else {
      time.value() <= @now.value()
    }
  }
}

// What was eaten of each project and what's left of it add up to its capacity.
spec fn Meal.is_balanced(self, students: [Student], capacities: [Capacity]) -> Bool {
  @left.size == capacities.size and every project, left in @left {
    demand(students, @served_until, project) + left.value() == capacities[project] * @ticks.value()
      and (capacities[project] > 0
        or left.value() == 0 and run_out_time(@served_until, project) == 0)
  }
}

fn Meal.new(students: [Student], capacities: [Capacity]) -> Meal {
  claim result.is_in_step() and result.is_balanced(students, capacities) and result.now.value() == 0

  served_until = List.filled(capacities.size, Nat.zero())
  prove every project in 0..served_until.size { demand(students, served_until, project) == 0 }

  Meal {
    ticks: Nat.from_u64(1),
    now: Nat.zero(),
    left: capacities.map(capacity => Nat.from_u64(u64(capacity))),
    served_until,
  }
}

// Returns how much of each project has been eaten, which is quicker than adding up the shares.
fn Meal.eaten(self, students: [Student], capacities: [Capacity]) -> List<Nat> {
  proved require @is_balanced(students, capacities)
  claim result.size == @left.size
  claim every project, amount in result {
    amount.value() == demand(students, @served_until, project)
  }

  List.filled_by(@left.size, project => {
    minus(@ticks.mul(Nat.from_u64(u64(capacities[project]))), @left[project])
  })
}

// Returns how many students are eating each project.
fn count_eaters(students: [Student], left: [Nat]) -> List<u64> {
  proved require every student in students { ranks_only(student.ranking, left.size) }
  claim counts_eaters(result, students, left)

  var eaters = List<u64>.filled(left.size, 0)
  for student in students {
    rank = student.ranking.find_where(choice => not left[choice].is_zero())
    proof favorite_is_first(student.ranking, left, rank else student.ranking.size)
    if rank is some(first) { eaters[student.ranking[first]] += 1 }
  }

  eaters
}

// Returns the ticks until a project runs out or the meal ends, which may not be a whole number.
fn Meal.time_to_next_run_out(self, eaters: [u64]) -> Fraction {
  proved require @now.value() <= @ticks.value(), eaters.size == @left.size
  claim @lasts(result.numerator.value(), result.denominator.value(), eaters)
  claim @runs_out_after(result.numerator.value(), result.denominator.value(), eaters)

  var amount = minus(@ticks, @now), speed = Nat.from_u64(1)
  for project, left in @left {
    invariant speed.value() > 0 and @lasts(amount.value(), speed.value(), eaters[..project])

    crowd = Nat.from_u64(eaters[project])
    if left.mul(speed).compare(amount.mul(crowd)) < 0 {
      proof lasts_a_shorter_time(self, eaters[..project], left, crowd, amount, speed)
      amount = left
      speed = crowd
    }
  }

  wait = Fraction.by_euclid(amount, speed)
  proof lasts_a_shorter_time(self, eaters, wait.numerator, wait.denominator, amount, speed)
  proof runs_out_after_equal_time(self, eaters, wait, amount.value(), speed.value())
  wait
}

// Splits each tick into `parts`, so that the next project runs out on a whole tick.
fn Meal.subdivide(edit self, parts: Nat) {
  claim is_subdivided(old self, self, parts.value())

  @ticks = @ticks.mul(parts)
  @now = @now.mul(parts)
  @left = @left.map(amount => amount.mul(parts))
  @served_until = @served_until.map(time => time.mul(parts))
}

fn Meal.advance(edit self, duration: Nat, eaters: [u64]) {
  proved require @is_in_step(), eaters.size == @left.size
  proved require every project, left in @left { duration.value() * eaters[project] <= left.value() }
  claim is_advanced(old self, self, duration.value(), eaters)

  @now = @now.add(duration)
  for project in 0..@left.size {
    invariant every at in 0..project { has_advanced(old self, self, duration.value(), eaters, at) }

    if @left[project].is_zero() { continue }
    @left[project] = minus(@left[project], duration.mul(Nat.from_u64(eaters[project])))
    @served_until[project] = @now
  }
}
