// What a class is shown, as plain text.
import unicode
import ./fraction { Fraction }
import ./odds { Odds }
import ./roster { Roster }

// Lists each student's chance of each of their choices.
pub fn of_odds(odds: Odds) -> Text {
  var rows: List<List<Text>> = [["Student", "Choice", "Chance", "Exactly"]]
  for at, student in odds.roster.students { rows.append(chance_rows(odds, at, [student.name])) }
  unicode.format_table(rows, [:left, :left, :right])
}

// Returns a row for each of a student's choices, and one for no place if that can happen. Only the
// first row starts with the labels.
fn chance_rows(odds: Odds, student: Size, labels: [Text]) -> List<List<Text>> {
  var chances = List<(Size?, Fraction)>()
  for project in odds.roster.students[student].ranking {
    chances.push((project, odds.chance(student, project)))
  }

  unplaced = odds.chance_of_no_place(student)
  if not unplaced.numerator.is_zero() { chances.push((none, unplaced)) }

  var rows = List<List<Text>>()
  for at, (place, chance) in chances {
    start = if at == 0 { copy labels } else { List<Text>.filled(labels.size, "") }
    rows.push(start + [place_name(odds.roster, place), chance.percent(), chance.text()])
  }

  rows
}

fn place_name(roster: Roster, place: Size?) -> Text {
  if place is some(project) { roster.projects[project].name } else { "(no place)" }
}
