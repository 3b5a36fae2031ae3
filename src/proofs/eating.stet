// Lemmas about how each step of a meal changes what has been eaten.
part of eating

// The first project in the ranking that hasn't run out.
spec fn favorite(ranking: [Size], left: [Nat]) -> Size? {
  claim if result is some(project) { project < left.size and left[project].value() > 0 }

  last = try ranking.last()
  if favorite(ranking[..ranking.size - 1], left) is some(preferred) { return preferred }
  if last < left.size and left[last].value() > 0 { last } else { none }
}

spec fn eats(ranking: [Size], left: [Nat], project: Int) -> Bool {
  favorite(ranking, left) is some(choice) and choice == project
}

spec fn crowd_at(students: [Student], left: [Nat], project: Int) -> Int {
  students.count(student => eats(student.ranking, left, project))
}

spec fn counts_eaters(eaters: [u64], students: [Student], left: [Nat]) -> Bool {
  eaters.size == left.size
    and every project, crowd in eaters { crowd == crowd_at(students, left, project) }
}

spec fn is_subdivided(before: Meal, after: Meal, parts: Int) -> Bool {
  after.ticks.value() == before.ticks.value() * parts
    and after.now.value() == before.now.value() * parts
    and is_scaled(before.left, after.left, parts)
    and is_scaled(before.served_until, after.served_until, parts)
}

spec fn has_advanced(before: Meal, after: Meal, duration: Int, eaters: [u64], at: Int) -> Bool {
  require 0 <= at < eaters.size, at < before.left.size, at < after.left.size
  require at < before.served_until.size, at < after.served_until.size

  if before.left[at].value() == 0 {
    after.left[at].value() == 0
      and after.served_until[at].value() == before.served_until[at].value()
  } else {
    after.left[at].value() == before.left[at].value() - duration * eaters[at]
      and after.served_until[at].value() == after.now.value()
  }
}

spec fn is_advanced(before: Meal, after: Meal, duration: Int, eaters: [u64]) -> Bool {
  after.ticks == before.ticks
    and after.now.value() == before.now.value() + duration
    and eaters.size == before.left.size == before.served_until.size
    and eaters.size == after.left.size == after.served_until.size
    and every at in 0..eaters.size { has_advanced(before, after, duration, eaters, at) }
}

proof fn subdividing_keeps_balance(
  students: [Student],
  capacities: [Capacity],
  before: Meal,
  after: Meal,
  parts: Int,
  eaters: [u64],
) {
  require parts > 0, is_subdivided(before, after, parts)
  require before.is_in_step(), before.is_balanced(students, capacities)
  require counts_eaters(eaters, students, before.left)
  claim after.is_in_step() and after.is_balanced(students, capacities)
  claim counts_eaters(eaters, students, after.left)

  prove every project in 0..eaters.size {
    demand(students, after.served_until, project) + after.left[project].value()
      == capacities[project] * after.ticks.value()
  } by {
    demand_scales(students, before.served_until, after.served_until, parts, project)
  }

  prove every student in students {
    favorite(student.ranking, after.left) == favorite(student.ranking, before.left)
  } by {
    scaling_keeps_favorite(student.ranking, before.left, after.left, parts)
  }
}

proof fn scaling_keeps_favorite(ranking: [Size], before: [Nat], after: [Nat], factor: Int) {
  require factor > 0, is_scaled(before, after, factor)
  claim favorite(ranking, after) == favorite(ranking, before)
}

proof fn advancing_keeps_balance(
  students: [Student],
  capacities: [Capacity],
  before: Meal,
  after: Meal,
  duration: Int,
  eaters: [u64],
) {
  require every student in students { ranks_only(student.ranking, capacities.size) }
  require duration >= 0, is_advanced(before, after, duration, eaters)
  require before.is_in_step(), before.is_balanced(students, capacities)
  require counts_eaters(eaters, students, before.left)
  claim after.is_in_step() and after.is_balanced(students, capacities)

  prove every project in 0..eaters.size {
    demand(students, after.served_until, project) + after.left[project].value()
      == capacities[project] * after.ticks.value()
  } by {
    demand_grows(students, before, after.served_until, duration, project)
  }
}

spec fn is_scaled(before: [Nat], after: [Nat], factor: Int) -> Bool {
  before.size == after.size
    and every at in 0..before.size { after[at].value() == before[at].value() * factor }
}

proof fn share_scales(ranking: [Size], before: [Nat], after: [Nat], factor: Int, project: Int) {
  require factor > 0, is_scaled(before, after, factor)
  claim finish(ranking, after) == factor * finish(ranking, before)
  claim share(ranking, after, project) == factor * share(ranking, before, project)

  if ranking.last() is some(last) {
    share_scales(ranking[..ranking.size - 1], before, after, factor, project)
    prove run_out_time(after, last) == factor * run_out_time(before, last)
  }
}

proof fn demand_scales(
  students: [Student],
  before: [Nat],
  after: [Nat],
  factor: Int,
  project: Int,
) {
  require factor > 0, is_scaled(before, after, factor)
  claim demand(students, after, project) == factor * demand(students, before, project)

  prove every student in students {
    share(student.ranking, after, project) == factor * share(student.ranking, before, project)
  } by {
    share_scales(student.ranking, before, after, factor, project)
  }

  sum_scaled(
    students,
    factor,
    student => share(student.ranking, before, project),
    student => share(student.ranking, after, project),
  )
}

// `later` has the meal's times, once the projects that remain have been served for `duration`.
spec fn Meal.runs_on(self, later: [Nat], duration: Int) -> Bool {
  duration >= 0 and @is_in_step() and later.size == @left.size and every at in 0..later.size {
    later[at].value()
      == @served_until[at].value() + if @left[at].value() > 0 { duration } else { 0 }
  }
}

// As time passes, a student gains only in their favorite of the projects that remain.
proof fn share_grows(ranking: [Size], meal: Meal, later: [Nat], duration: Int, project: Int) {
  require meal.runs_on(later, duration), ranks_only(ranking, later.size)
  claim if favorite(ranking, meal.left) is none {
    finish(ranking, later) == finish(ranking, meal.served_until) <= meal.now.value()
  } else {
    finish(ranking, meal.served_until) == meal.now.value()
      and finish(ranking, later) == meal.now.value() + duration
  }

  claim share(ranking, later, project)
    == share(ranking, meal.served_until, project)
      + if eats(ranking, meal.left, project) { duration } else { 0 }

  if ranking.size > 0 {
    share_grows(ranking[..ranking.size - 1], meal, later, duration, project)
  }
}

proof fn demand_grows(students: [Student], meal: Meal, later: [Nat], duration: Int, project: Int) {
  require meal.runs_on(later, duration)
  require every student in students { ranks_only(student.ranking, later.size) }
  claim demand(students, later, project)
    == demand(students, meal.served_until, project)
      + duration * crowd_at(students, meal.left, project)

  if students.last() is some(last) {
    demand_grows(students[..students.size - 1], meal, later, duration, project)
    share_grows(last.ranking, meal, later, duration, project)
  }
}

proof fn favorite_is_first(ranking: [Size], left: [Nat], rank: Int) {
  require ranks_only(ranking, left.size), 0 <= rank <= ranking.size
  require every at in 0..rank { left[ranking[at]].value() == 0 }
  require rank == ranking.size or left[ranking[rank]].value() > 0
  claim favorite(ranking, left) == ranking.get(rank)

  if ranking.size > 0 {
    favorite_is_first(ranking[..ranking.size - 1], left, min(rank, ranking.size - 1))
  }
}

pub proof fn finishes_by(ranking: [Size], run_outs: [Nat], end: Int) {
  require end >= 0, every time in run_outs { time.value() <= end }
  claim finish(ranking, run_outs) <= end
}

// Neither the meal nor any project that `eaters` covers ends in less than `amount / speed` ticks.
spec fn Meal.lasts(self, amount: Int, speed: Int, eaters: [u64]) -> Bool {
  amount <= (@ticks.value() - @now.value()) * speed
    and eaters.size <= @left.size
    and every project, crowd in eaters { amount * crowd <= @left[project].value() * speed }
}

// What lasts for c/d ticks also lasts for a shorter a/b.
proof fn lasts_a_shorter_time(meal: Meal, eaters: [u64], a: Nat, b: Nat, c: Nat, d: Nat) {
  require d.value() > 0, a.value() * d.value() <= c.value() * b.value()
  require meal.lasts(c.value(), d.value(), eaters)
  claim meal.lasts(a.value(), b.value(), eaters)

  ratios_are_ordered(
    a.value(),
    b.value(),
    c.value(),
    d.value(),
    meal.ticks.value() - meal.now.value(),
    1,
  )
}

// If a/b <= c/d and c/d <= e/f, then a/b <= e/f.
proof fn ratios_are_ordered(a: Int, b: Int, c: Int, d: Int, e: Int, f: Int) {
  require b >= 0, d > 0, f >= 0, a * d <= c * b, c * f <= e * d
  claim a * f <= e * b
}

// A student's shares of all the projects add up to the time at which they stop eating.
pub proof fn shares_add_up(ranking: [Size], run_outs: [Nat]) {
  require ranks_only(ranking, run_outs.size)
  claim range_list(0, run_outs.size).sum(project => share(ranking, run_outs, project))
    == finish(ranking, run_outs)

  if ranking.last() is some(last) {
    preferred = ranking[..ranking.size - 1]
    shares_add_up(preferred, run_outs)
    sum_differs_at(
      range_list(0, run_outs.size),
      last,
      project => share(ranking, run_outs, project),
      project => share(preferred, run_outs, project),
    )
  }
}
