// What a class is shown, as plain text.
import big
import unicode
import ./draw { Draw }
import ./fraction { Fraction }
import ./lottery { Lottery }
import ./odds { Odds, Sizes }
import ./quoting
import ./roster { Roster }

// Lists each project with the sizes that its team can have, and then the students with no place.
pub fn of_projects(odds: Odds) -> Text {
  roster = odds.roster
  listings = roster.listings()
  closed = odds.closed_projects()
  var rows: List<List<Text>> = [["Project", "Listed", "Minimum", "Places", "Team"]]
  for at, project in roster.projects {
    minimum: Text = if roster.minimums[at] == 1 { "-" } else { "{roster.minimums[at]}" }
    team: Text = if closed.has(at) { "closed" } else { sizes_text(odds.team_sizes(at)) }
    rows.push([place_name(roster, at), "{listings[at]}", minimum, "{project.capacity}", team])
  }

  rows.push([place_name(roster, none), "", "", "", sizes_text(odds.unplaced_sizes())])
  unicode.format_table(rows, [])
}

// Lists each student's chance of each of their choices.
pub fn of_odds(odds: Odds) -> Text {
  var rows: List<List<Text>> = [["Student", "Choice", "Chance", "Exactly"]]
  for at, student in odds.roster.students {
    rows.append(chance_rows(odds, at, [quoting.name(student.name)]))
  }

  closed_line(odds) + unicode.format_table(rows, [:left, :left, :right])
}

// Lists every assignment that can be drawn, with its chance, its tickets and its teams.
pub fn of_lottery(lottery: Lottery) -> Text {
  names = lottery.odds.roster.students.map(student => quoting.name(student.name))
  var text = closed_line(lottery.odds), first_ticket = big.Integer.from_int(0)
  for at, assignment in lottery.assignments {
    next_ticket = first_ticket.add(assignment.tickets.to_integer())
    if at > 0 { text.add("\n") }
    text.add("Assignment {at + 1}: chance {lottery.chance(at)}, ")
    text.add("tickets {first_ticket} to {next_ticket.sub_int(1)}\n")
    text.add(teams(lottery.odds.roster, names, assignment.places))
    first_ticket = next_ticket
  }

  text
}

// Makes the draw, and shows each student their place beside their odds.
pub fn of_draw(lottery: Lottery, seed: Str) -> Text {
  drawn = Draw(lottery, seed)
  roster = lottery.odds.roster
  var rows: List<List<Text>> = [["Student", "Place", "Choice", "Chance", "Exactly"]]
  for at, student in roster.students {
    labels = [quoting.name(student.name), place_name(roster, drawn.places[at])]
    rows.append(chance_rows(lottery.odds, at, labels))
  }

  summary: List<List<Text>> = [
    ["Seed", quoting.seed(seed)],
    ["Ticket", "{drawn.ticket}"],
    ["Assignment", "{drawn.assignment + 1} of {lottery.assignments.size}"],
  ]
  heading = closed_line(lottery.odds) + unicode.format_table(summary, [])
  "{heading}\n{unicode.format_table(rows, [:left, :left, :left, :right])}"
}

// Returns a line that names the closed projects and a blank one, or nothing if none closed.
fn closed_line(odds: Odds) -> Text {
  names = odds.closed_projects().map(project => place_name(odds.roster, project))
  if names.is_empty() { return "" }

  // A table leaves out a name's direction marks, which could reorder the line.
  unicode.format_table([["Closed: {names.join("; ")}"]], []) + "\n"
}

fn sizes_text(sizes: Sizes) -> Text {
  Sizes { smallest, largest } = sizes
  if smallest == largest { "{smallest}" } else { "{smallest} or {largest}" }
}

// Leaves out the projects that nobody gets. Names are joined by semicolons, as some have commas.
fn teams(roster: Roster, names: [Text], places: [Size?]) -> Text {
  proved require places.size == names.size
  proved require every place in places { is_place(roster, place) }

  var members = Map<Size?, List<Str>>()
  for student, place in places {
    invariant every key in members.keys() { is_place(roster, key) }

    members.get_or_insert(place, []).push(names[student])
  }

  in_order = members.keys().sorted_by(place => place else roster.projects.size)
  var rows = List<List<Text>>()
  for place in in_order {
    rows.push(["", place_name(roster, place), members[place].join("; ")])
  }

  unicode.format_table(rows, [])
}

// Returns a row for each of a student's choices, and one for no place if that can happen. Only the
// first row starts with the labels.
fn chance_rows(odds: Odds, student: Size, labels: [Text]) -> List<List<Text>> {
  proved require student < odds.roster.students.size

  var chances = List<(Size?, Fraction)>()
  for project in odds.roster.students[student].ranking {
    chances.push((project, odds.chance(student, project)))
  }

  unplaced = odds.chance_of_no_place(student)
  if not unplaced.numerator.is_zero() { chances.push((none, unplaced)) }

  var rows = List<List<Text>>()
  for at, (place, chance) in chances {
    start = if at == 0 { copy labels } else { List<Text>.filled(labels.size, "") }
    rows.push(start + [place_name(odds.roster, place), chance.percent(), chance.text()])
  }

  rows
}

fn place_name(roster: Roster, place: Size?) -> Text {
  proved require is_place(roster, place)

  if place is some(project) { quoting.name(roster.projects[project].name) } else { "(no place)" }
}

spec fn is_place(roster: Roster, place: Size?) -> Bool {
  if place is some(project) { project < roster.projects.size } else { true }
}
