// Uses the library directly, with no class file.
import /fair_odds { Draw, Lottery, Odds, Roster }

fn main() {
  var roster = Roster.new()
  roster.add_project("Chat app", 1)
  roster.add_project("Game", 1)
  roster.add_student("Ann", ["Chat app", "Game"])
  roster.add_student("Bo", ["Chat app"])
  roster.add_student("Cy", ["Game", "Chat app"])

  odds = Odds(roster)
  draw = Draw(Lottery(odds), "4 1 6 2 5 3 3 6 1 2 4 6 5 1 3 2 6 4 5 2")
  for at, student in roster.students {
    for project in student.ranking {
      mark = if draw.places[at] == project { ", drawn" } else { "" }
      title = roster.projects[project].name
      Console.print("{student.name}, {title}: {odds.chance(at, project)}{mark}")
    }
  }
}
