// What callers import. A Roster gives Odds, Odds give a Lottery, and a Lottery and a seed give
// a Draw. examples/basic.stet goes through all four.

pub module

must only panic explicitly

import ./src/draw
import ./src/fraction
import ./src/lottery
import ./src/odds
import ./src/roster

pub type Roster = roster.Roster
pub type Project = roster.Project
pub type Capacity = roster.Capacity
pub type Student = roster.Student
pub type Refusal = roster.Refusal
pub type Odds = odds.Odds
pub type Sizes = odds.Sizes
pub type Fraction = fraction.Fraction
pub type Lottery = lottery.Lottery
pub type Assignment = lottery.Assignment
pub type Draw = draw.Draw

test "a caller needs only these names" {
  var class = Roster.new()
  class.add_project("Chat", 1)
  class.add_student("Ann", ["Chat"])
  expect Draw(Lottery(Odds(class)), "any seed").places == [0]
}
