// Why more capacity never sends more students to a project that had room: with more to eat, nothing
// runs out sooner, so nobody gets that far down their ranking sooner.
part of eating

// Two meals of one class, where the second has at least as much of every project.
pub spec fn has_plenty(
  students: [Student],
  few: [Capacity],
  lean: Timeline,
  many: [Capacity],
  rich: Timeline,
) -> Bool {
  lean.follows_method(students, few)
    and rich.follows_method(students, many)
    and few.size == many.size
    and every project, capacity in few { capacity <= many[project] }
}

// Whatever runs out before `time` in the rich meal runs out no later in the lean one.
spec fn lags_until(lean: Timeline, rich: Timeline, time: Int) -> Bool {
  lean.ticks.value() > 0
    and rich.ticks.value() > 0
    and lean.run_outs.size == rich.run_outs.size
    and every project in 0..rich.run_outs.size {
      run_out_time(rich.run_outs, project) >= time or lead(lean, rich, project) <= 0
    }
}

// How much longer the project lasts in the lean meal, on a clock that has the ticks of both.
spec fn lead(lean: Timeline, rich: Timeline, project: Int) -> Int {
  run_out_time(lean.run_outs, project) * rich.ticks.value()
    - run_out_time(rich.run_outs, project) * lean.ticks.value()
}

// How much more a student eats of the project in the lean meal, on the same clock.
spec fn gain(lean: Timeline, rich: Timeline, ranking: [Size], project: Int) -> Int {
  share(ranking, lean.run_outs, project) * rich.ticks.value()
    - share(ranking, rich.run_outs, project) * lean.ticks.value()
}

proof fn arrives_no_later(lean: Timeline, rich: Timeline, ranking: [Size], time: Int) {
  require lags_until(lean, rich, time)
  claim finish(ranking, rich.run_outs) >= time
    or finish(ranking, lean.run_outs) * rich.ticks.value()
      <= finish(ranking, rich.run_outs) * lean.ticks.value()

  if ranking.last() is some(last) {
    arrives_no_later(lean, rich, ranking[..ranking.size - 1], time)
    prove run_out_time(rich.run_outs, last) >= time or lead(lean, rich, last) <= 0
  }
}

proof fn eats_no_less(lean: Timeline, rich: Timeline, ranking: [Size], project: Int) {
  require lags_until(lean, rich, run_out_time(rich.run_outs, project)),
    lead(lean, rich, project) >= 0
  claim gain(lean, rich, ranking, project)
    >= if share(ranking, rich.run_outs, project) > 0 { lead(lean, rich, project) } else { 0 }

  if ranking.last() is some(last) {
    preferred = ranking[..ranking.size - 1]
    eats_no_less(lean, rich, preferred, project)
    if last == project {
      arrives_no_later(lean, rich, preferred, run_out_time(rich.run_outs, project))
      lean_stay = max(run_out_time(lean.run_outs, project) - finish(preferred, lean.run_outs), 0)
      rich_stay = max(run_out_time(rich.run_outs, project) - finish(preferred, rich.run_outs), 0)
      prove lean_stay * rich.ticks.value() - rich_stay * lean.ticks.value()
        >= if rich_stay > 0 { lead(lean, rich, project) } else { 0 }
    }
  }
}

proof fn class_eats_no_less(lean: Timeline, rich: Timeline, students: [Student], project: Int) {
  require lags_until(lean, rich, run_out_time(rich.run_outs, project)),
    lead(lean, rich, project) >= 0
  claim demand(students, lean.run_outs, project) * rich.ticks.value()
      - demand(students, rich.run_outs, project) * lean.ticks.value()
    >= if demand(students, rich.run_outs, project) > 0 { lead(lean, rich, project) } else { 0 }

  if students.last() is some(last) {
    class_eats_no_less(lean, rich, students[..students.size - 1], project)
    eats_no_less(lean, rich, last.ranking, project)
  }
}

// The first project to outlast its rich self would have more eaten of it than there is.
proof fn nothing_runs_out_sooner(
  students: [Student],
  few: [Capacity],
  lean: Timeline,
  many: [Capacity],
  rich: Timeline,
  time: Int,
) {
  require has_plenty(students, few, lean, many, rich), time >= 0
  decreases time
  claim lags_until(lean, rich, time)

  if time > 0 {
    nothing_runs_out_sooner(students, few, lean, many, rich, time - 1)
    prove every project in 0..few.size {
      if run_out_time(rich.run_outs, project) == time - 1 { lead(lean, rich, project) <= 0 }
    } by {
      runs_out_no_sooner(students, few, lean, many, rich, project)
    }
  }
}

proof fn runs_out_no_sooner(
  students: [Student],
  few: [Capacity],
  lean: Timeline,
  many: [Capacity],
  rich: Timeline,
  project: Int,
) {
  require has_plenty(students, few, lean, many, rich), 0 <= project < few.size
  require lags_until(lean, rich, run_out_time(rich.run_outs, project))
  claim lead(lean, rich, project) <= 0

  if lead(lean, rich, project) > 0 {
    class_eats_no_less(lean, rich, students, project)
    prove run_out_time(rich.run_outs, project) < rich.ticks.value()

    // It ran out early in the rich meal, so all of it was eaten there. The lean meal has no more.
    prove demand(students, rich.run_outs, project) == many[project] * rich.ticks.value()
    prove demand(students, lean.run_outs, project) <= many[project] * lean.ticks.value()
  }
}

// If a project with room for `team` averages less than that, it still does with more capacity
// anywhere.
pub proof fn more_capacity_brings_nobody(
  students: [Student],
  few: [Capacity],
  lean: Timeline,
  many: [Capacity],
  rich: Timeline,
  project: Int,
  team: Int,
) {
  require has_plenty(students, few, lean, many, rich), 0 <= project < few.size
  require team <= few[project], demand(students, lean.run_outs, project) < team * lean.ticks.value()
  claim demand(students, rich.run_outs, project) < team * rich.ticks.value()

  // It had room to spare, so it lasted the whole of the lean meal.
  prove run_out_time(lean.run_outs, project) == lean.ticks.value()

  nothing_runs_out_sooner(students, few, lean, many, rich, run_out_time(rich.run_outs, project))
  class_eats_no_less(lean, rich, students, project)
}
