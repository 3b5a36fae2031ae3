// What callers import. A Roster gives Odds, Odds give a Lottery, and a Lottery and a seed give
// a Draw. examples/basic.stet goes through all four.

pub module

must only panic explicitly

import ./src/draw
import ./src/fraction
import ./src/lottery
import ./src/odds
import ./src/roster

pub type Roster = roster.Roster
pub type Project = roster.Project
pub type Capacity = roster.Capacity
pub type Minimum = roster.Minimum
pub type Student = roster.Student
pub type Refusal = roster.Refusal
pub type BadMinimum = roster.BadMinimum
pub type Odds = odds.Odds
pub type Sizes = odds.Sizes
pub type Fraction = fraction.Fraction
pub type Lottery = lottery.Lottery
pub type Assignment = lottery.Assignment
pub type Draw = draw.Draw

test "a caller needs only these names" {
  var class = Roster.new()
  class.add_project("Chat", 1)
  class.add_student("Ann", ["Chat"])
  expect Draw(Lottery(Odds(class)), "any seed").places == [0]
}

test "a caller can give a minimum, and ask what closed and how large each team is" {
  var class = Roster.new()
  class.add_project("Chat", 1)
  class.add_project("Game", 3)
  class.set_minimum("Game", 2)
  class.add_student("Ann", ["Game", "Chat"])
  published = Odds(class)
  expect published.closed_projects() == [1]
  expect published.team_sizes(0) == Sizes { smallest: 1, largest: 1 }
  expect published.team_sizes(1) == Sizes { smallest: 0, largest: 0 }
  expect published.roster.projects[1].capacity == 3
}

test "a caller from before minimums can still take a project apart, and match every refusal" {
  var class = Roster.new()
  class.add_project("Chat", 1)
  Project { name, capacity } = class.projects[0]
  var is_repeat = false
  class.add_project(name, capacity) catch refusal {
    is_repeat = match refusal {
      :duplicate_project(_) | :duplicate_student(_) | :ranked_twice(_) => true
      :blank_name | :unknown_project(_) => false
    }
  }

  expect is_repeat
}
