// Why more places never send more students to a project that had room: with more to eat, nothing
// runs out sooner, so nobody gets that far down their ranking sooner.
part of eating

// Two meals of one class, where the second has at least as much of every project.
pub spec fn has_plenty(
  students: [Student],
  few: [Capacity],
  lean: Timeline,
  many: [Capacity],
  rich: Timeline,
) -> Bool {
  lean.follows_method(students, few)
    and rich.follows_method(students, many)
    and few.size == many.size
    and every project, capacity in few { capacity <= many[project] }
}

// Whatever runs out before `time` in the rich meal runs out no later in the lean one.
spec fn lags_until(lean: Timeline, rich: Timeline, time: Int) -> Bool {
  lean.ticks.value() > 0
    and rich.ticks.value() > 0
    and lean.closes.size == rich.closes.size
    and every project in 0..rich.closes.size {
      closing(rich.closes, project) >= time or lead(lean, rich, project) <= 0
    }
}

// How much longer the project lasts in the lean meal, on a clock that has the ticks of both.
spec fn lead(lean: Timeline, rich: Timeline, project: Int) -> Int {
  closing(lean.closes, project) * rich.ticks.value()
    - closing(rich.closes, project) * lean.ticks.value()
}

// How much more a student eats of the project in the lean meal, on the same clock.
spec fn gain(lean: Timeline, rich: Timeline, ranking: [Size], project: Int) -> Int {
  share(ranking, lean.closes, project) * rich.ticks.value()
    - share(ranking, rich.closes, project) * lean.ticks.value()
}

proof fn arrives_no_later(lean: Timeline, rich: Timeline, ranking: [Size], time: Int) {
  require lags_until(lean, rich, time)
  claim finish(ranking, rich.closes) >= time
    or finish(ranking, lean.closes) * rich.ticks.value()
      <= finish(ranking, rich.closes) * lean.ticks.value()

  if ranking.last() is some(last) {
    arrives_no_later(lean, rich, ranking[..ranking.size - 1], time)
    prove closing(rich.closes, last) >= time or lead(lean, rich, last) <= 0
  }
}

proof fn eats_no_less(lean: Timeline, rich: Timeline, ranking: [Size], project: Int) {
  require lags_until(lean, rich, closing(rich.closes, project)), lead(lean, rich, project) >= 0
  claim gain(lean, rich, ranking, project)
    >= if share(ranking, rich.closes, project) > 0 { lead(lean, rich, project) } else { 0 }

  if ranking.last() is some(last) {
    preferred = ranking[..ranking.size - 1]
    eats_no_less(lean, rich, preferred, project)
    if last == project {
      arrives_no_later(lean, rich, preferred, closing(rich.closes, project))
      lean_stay = max(closing(lean.closes, project) - finish(preferred, lean.closes), 0)
      rich_stay = max(closing(rich.closes, project) - finish(preferred, rich.closes), 0)
      prove lean_stay * rich.ticks.value() - rich_stay * lean.ticks.value()
        >= if rich_stay > 0 { lead(lean, rich, project) } else { 0 }
    }
  }
}

proof fn class_eats_no_less(lean: Timeline, rich: Timeline, students: [Student], project: Int) {
  require lags_until(lean, rich, closing(rich.closes, project)), lead(lean, rich, project) >= 0
  claim demand(students, lean.closes, project) * rich.ticks.value()
      - demand(students, rich.closes, project) * lean.ticks.value()
    >= if demand(students, rich.closes, project) > 0 { lead(lean, rich, project) } else { 0 }

  if students.last() is some(last) {
    class_eats_no_less(lean, rich, students[..students.size - 1], project)
    eats_no_less(lean, rich, last.ranking, project)
  }
}

// The first project to outlast its rich self would have more eaten of it than there is.
proof fn nothing_runs_out_sooner(
  students: [Student],
  few: [Capacity],
  lean: Timeline,
  many: [Capacity],
  rich: Timeline,
  time: Int,
) {
  require has_plenty(students, few, lean, many, rich), time >= 0
  decreases time
  claim lags_until(lean, rich, time)

  if time > 0 {
    nothing_runs_out_sooner(students, few, lean, many, rich, time - 1)
    prove every project in 0..few.size {
      if closing(rich.closes, project) == time - 1 { lead(lean, rich, project) <= 0 }
    } by {
      runs_out_no_sooner(students, few, lean, many, rich, project)
    }
  }
}

proof fn runs_out_no_sooner(
  students: [Student],
  few: [Capacity],
  lean: Timeline,
  many: [Capacity],
  rich: Timeline,
  project: Int,
) {
  require has_plenty(students, few, lean, many, rich), 0 <= project < few.size
  require lags_until(lean, rich, closing(rich.closes, project))
  claim lead(lean, rich, project) <= 0

  if lead(lean, rich, project) > 0 {
    class_eats_no_less(lean, rich, students, project)
    prove closing(rich.closes, project) < rich.ticks.value()

    // It ran out early in the rich meal, so all of it was eaten there.
    prove demand(students, rich.closes, project) == many[project] * rich.ticks.value()
    prove demand(students, lean.closes, project) <= many[project] * lean.ticks.value()
  }
}

// If a project with room for `team` averages less than that, it still does with more places
// anywhere.
pub proof fn more_places_bring_nobody(
  students: [Student],
  few: [Capacity],
  lean: Timeline,
  many: [Capacity],
  rich: Timeline,
  project: Int,
  team: Int,
) {
  require has_plenty(students, few, lean, many, rich), 0 <= project < few.size
  require team <= few[project], demand(students, lean.closes, project) < team * lean.ticks.value()
  claim demand(students, rich.closes, project) < team * rich.ticks.value()

  // It had room to spare, so it lasted the whole of the lean meal.
  prove closing(lean.closes, project) == lean.ticks.value()

  nothing_runs_out_sooner(students, few, lean, many, rich, closing(rich.closes, project))
  class_eats_no_less(lean, rich, students, project)
}
