// Why one pass reopens all that it can: a project that's short stays so as others reopen.
part of closing

proof fn stays_short(
  roster: Roster,
  is_closed: [Bool],
  project: Size,
  reopened: Plan,
  short: Size,
) {
  require project < is_closed.size, reopened.is_closed == is_closed.with_item_at(project, false)
  require reopened.follows_method(roster), reopened.is_short(roster, short)
  claim must_stay_closed(roster, is_closed, project)

  prove every other: Plan {
    if other.follows_method(roster)
        and other.closes_only(is_closed)
        and other.is_closed.get(project) == false {
      other.leaves_short(roster)
    }
  } by {
    reopening_helps_nobody(roster, reopened, other, short)
  }
}

proof fn reopening_helps_nobody(roster: Roster, before: Plan, after: Plan, short: Size) {
  require before.follows_method(roster), after.follows_method(roster)
  require after.closes_only(before.is_closed), before.is_short(roster, short)
  claim after.is_short(roster, short)

  eating.more_capacity_brings_nobody(
    roster.students,
    open_capacities(roster, before.is_closed),
    before.timeline,
    open_capacities(roster, after.is_closed),
    after.timeline,
    short,
    roster.minimums[short],
  )
}
