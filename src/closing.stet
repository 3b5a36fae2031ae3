// Closes the projects that can't reach their minimum team. README.md gives the rule, and published
// draws depend on it, so it mustn't change.
import big { Nat }
import ./eating { Timeline }
import ./roster { Capacity, Roster }
import ./spelling

part proofs/closing

// Which projects are closed, and the meal that the class has without them.
pub data Plan { is_closed: List<Bool>, timeline: Timeline }

pub spec fn Plan.follows_method(self, roster: Roster) -> Bool {
  @is_closed.size == roster.projects.size
    and @timeline.follows_method(roster.students, open_capacities(roster, @is_closed))
}

// The capacities that the meal starts with, where a closed project's is 0.
pub spec fn open_capacities(roster: Roster, is_closed: [Bool]) -> [Capacity] {
  claim result.size == roster.projects.size
  claim every at, project in roster.projects {
    result[at] == if is_closed.get(at) == true { 0 } else { project.capacity }
  }

  range_list(0, roster.projects.size)
    .map(at => if is_closed.get(at) == true { 0 } else { roster.projects[at].capacity })
}

// The project is open, has a minimum of 2 or more, and gets fewer students than that on average.
pub spec fn Plan.is_short(self, roster: Roster, project: Int) -> Bool {
  @is_closed.get(project) == false
    and roster.minimums.get(project) is some(minimum)
    and minimum >= 2
    and eating.demand(roster.students, @timeline.run_outs, project)
      < minimum * @timeline.ticks.value()
}

pub spec fn Plan.leaves_short(self, roster: Roster) -> Bool {
  any project in 0..roster.projects.size { @is_short(roster, project) }
}

// Reopening the project would leave some project short, whichever others were reopened with it.
pub spec fn must_stay_closed(roster: Roster, is_closed: [Bool], project: Int) -> Bool {
  every other: Plan {
    if other.follows_method(roster)
        and other.closes_only(is_closed)
        and other.is_closed.get(project) == false {
      other.leaves_short(roster)
    }
  }
}

pub spec fn Plan.closes_only(self, allowed: [Bool]) -> Bool {
  @is_closed.size == allowed.size
    and every project, is_closed in @is_closed { allowed[project] or not is_closed }
}

// No project is short, and none is closed without need.
pub spec fn Plan.is_settled(self, roster: Roster) -> Bool {
  @follows_method(roster) and not @leaves_short(roster) and every project, is_closed in @is_closed {
    if is_closed {
      roster.minimums[project] >= 2 and must_stay_closed(roster, @is_closed, project)
    }
  }
}

pub fn settle(roster: Roster) -> Plan {
  claim result.is_settled(roster)

  listings = roster.listings()
  var plan = Plan.new(roster, List.filled(roster.projects.size, false))
  var closing_order = List<Size>()
  while plan.next_to_close(roster, listings) is some(project) {
    invariant plan.follows_method(roster)
    invariant every each in closing_order {
      each < roster.projects.size and roster.minimums[each] >= 2
    }

    invariant every each, is_closed in plan.is_closed { closing_order.has(each) or not is_closed }
    decreases plan.is_closed.count(is_closed => not is_closed)

    plan = plan.changed(roster, project, is_closed: true)
    closing_order.push(project)
  }

  // One pass is enough, as reopening a project never raises another's average.
  for at, project in reverse closing_order {
    invariant plan.follows_method(roster) and not plan.leaves_short(roster)
    invariant every each, is_closed in plan.is_closed {
      if is_closed {
        roster.minimums[each] >= 2
          and (closing_order[..at].has(each) or must_stay_closed(roster, plan.is_closed, each))
      }
    }

    reopened = plan.changed(roster, project, is_closed: false)
    if reopened.next_to_close(roster, listings) is some(short) {
      proof stays_short(roster, plan.is_closed, project, reopened, short)
    } else {
      plan = reopened
    }
  }

  plan
}

// Working the odds out again with one closed project reopened leaves some project short.
pub proof fn reopening_one_leaves_short(roster: Roster, plan: Plan, project: Size) {
  require plan.is_settled(roster), plan.is_closed.get(project) == true
  claim plan.changed(roster, project, is_closed: false).leaves_short(roster)
}

fn Plan.new(roster: Roster, take is_closed: List<Bool>) -> Plan {
  proved require is_closed.size == roster.projects.size
  claim result.follows_method(roster) and result.is_closed == old is_closed

  capacities = List<Capacity>.filled_by(is_closed.size, project => {
    if is_closed[project] { 0 } else { roster.projects[project].capacity }
  })

  Plan { is_closed, timeline: eating.eat(roster.students, capacities) }
}

fn Plan.changed(self, roster: Roster, project: Size, is_closed: Bool) -> Plan {
  proved require project < @is_closed.size == roster.projects.size
  claim result.follows_method(roster)
  claim result.is_closed == @is_closed.with_item_at(project, is_closed)

  var flags = copy @is_closed
  flags[project] = is_closed
  Plan.new(roster, flags)
}

// Returns the short project that the rule closes first, or none if none is short.
fn Plan.next_to_close(self, roster: Roster, listings: [Size]) -> Size? {
  proved require @follows_method(roster), listings.size == roster.projects.size
  claim if result is some(project) { @is_short(roster, project) } else { not @leaves_short(roster) }

  var next: Size? = none
  for project in 0..roster.projects.size {
    if not @misses_minimum(roster, project) { continue }
    if next is some(rival) and not @closes_before(roster, listings, project, rival) { continue }
    next = project
  }

  next
}

fn Plan.misses_minimum(self, roster: Roster, project: Size) -> Bool {
  proved require @follows_method(roster), project < roster.projects.size
  claim result == @is_short(roster, project)

  minimum = roster.minimums[project]
  if @is_closed[project] or minimum == 1 { return false }
  @timeline.eaten[project].compare(@timeline.ticks.mul(Nat.from_u64(u64(minimum)))) < 0
}

// No two projects have the same name, so the order of the rows never settles a tie.
fn Plan.closes_before(self, roster: Roster, listings: [Size], one: Size, other: Size) -> Bool {
  proved require @follows_method(roster), listings.size == roster.projects.size
  proved require one < listings.size, other < listings.size

  if listings[one] != listings[other] { return listings[one] < listings[other] }
  by_average = @timeline.eaten[one].compare(@timeline.eaten[other])
  if by_average != 0 { return by_average < 0 }
  spelling.sort_key(roster.projects[one].name) > spelling.sort_key(roster.projects[other].name)
}
