import random
import ./class_file { Mistake, Problem, check_shuffled_rows, outcome, parse }
import ./lottery { Lottery }
import ./odds { Odds }
import ./samples { class_with_minimums, rows_of, small_class }

test "`any` adds nothing in a class with no projects, and may be a student's name" {
  expect parse("student,Any,any").students == [Student { name: "Any", ranking: [] }]
  expect parse("project,Chat,1\nstudent,any").students == [Student { name: "any", ranking: [] }]
}

test "a choice after `any` is refused, unless the row has an earlier mistake" {
  (row, problem) = each<(Str, Problem)>(
    ("student,Bo,any,Chta", :any_not_last),
    ("student,Bo,Chat,any,Chat", :any_not_last),
    ("student,Bo,Chta,any,Chat", :refused(:unknown_project("Chta"))),
    ("student,Bo,Chat,Chat,any,Chat", :refused(:ranked_twice("Chat"))),
    ("student,Ann,any,Chat", :refused(:duplicate_student("Ann"))),
    ("student,,any,Chat", :refused(:blank_name)),
  )
  expect outcome("project,Chat,1\nstudent,Ann\n{row}") == :refused(Mistake { line: 3, problem })
}

// These files were accepted before the word had a meaning, so their draws may have been published.
test "in a class with a project called Any, the word names that project and adds no others" {
  students = "student,Ann,Chat,any\nstudent,Bo,Any,Chat\nstudent,Cy,ANY"
  name = each("any", "Any", " A\u{200b}NY ")
  class = parse("project,Chat,1\nproject,Game,1\n{students}\nproject,{name},1")
  expect class.students.map(student => student.ranking) == [[0, 2], [2, 0], [2]]
}

// Otherwise a cell could be neither the word nor the name of a project called Any, or be both.
test "a cell is the word exactly if it's the same name as Any" {
  set_time_limit(120s)
  plane = each(0..=16)
  var wrong = List<Text>()
  for code in plane * 0x10000..(plane + 1) * 0x10000 {
    char = Char.of(u32(code)) else continue
    for cell in ["{char}ny", "A{char}y", "aN{char}", "an{char}Y"] {
      if spelling.is_keyword(cell, word) != (spelling.key(cell) == "any") { wrong.push(cell) }
    }
  }

  expect wrong == []
}

fn with_projects(names: [Text]) -> Roster {
  var roster = Roster.new()
  for name in names { roster.add_project(name, 1) }
  roster
}

fn Roster.spelled_rankings(self) -> List<Text> {
  @students.map(student => student.ranking.map(project => @projects[project].name).join(" "))
}

test "a volunteer's own choices are followed by the projects that the fewest students list" {
  var roster = with_projects(["Chat", "Game", "Maps", "Quiz"])
  roster.add_student("Ann", ["Game", "Chat"])
  roster.add_student("Bo", ["Chat", "Game", "Maps"])
  roster.add_student("Cy", ["Chat"])
  complete_rankings(edit roster, [0, 2])
  expect roster.spelled_rankings()
    == ["Game Chat Quiz Maps", "Chat Game Maps", "Chat Quiz Maps Game"]
}

test "what's added for one volunteer doesn't count toward the next one's order" {
  var roster = with_projects(["Chat", "Game"])
  roster.add_student("Ann", ["Chat"])
  roster.add_student("Bo", [])
  complete_rankings(edit roster, [0, 1])
  expect roster.spelled_rankings() == ["Chat Game", "Game Chat"]
}

test "projects that are listed equally often are added in the order of their names" {
  var roster = with_projects(["Maps", "\u{200b}chat", "Quiz", "game"])
  roster.add_student("Ann", [])
  complete_rankings(edit roster, [0])
  expect roster.spelled_rankings() == ["\u{200b}chat game Maps Quiz"]
}

test "a dotless i, and a capital with a dot, keep their own places in that order" {
  var roster = with_projects(["Sınav", "Sİmge", "Sz", "Site"])
  roster.add_student("Ann", [])
  complete_rankings(edit roster, [0])
  expect roster.spelled_rankings() == ["Site Sİmge Sz Sınav"]
}

// A sample in which about half of the students end their ranking with `any`.
data Volunteering { class: Roster, volunteers: List<Size> }

fn Volunteering.new(seed: Int, has_minimums: Bool) -> Volunteering {
  class = if has_minimums { class_with_minimums(seed) } else { small_class(seed) }
  var rng = random.new(seed)
  everyone = List<Size>.filled_by(class.students.size, student => student)
  Volunteering { class, volunteers: everyone.filter(_ => rng.chance(0.5)) }
}

fn Volunteering.rows(self) -> List<Text> {
  var rows = rows_of(@class)
  for student in @volunteers { rows[@class.projects.size + student].add(",any") }
  rows
}

// The same rows with the other projects typed out. A sample's projects are in name order.
fn Volunteering.typed_rows(self) -> List<Text> {
  var rows = rows_of(@class)
  for count in 0..=@class.students.size {
    for at, project in @class.projects {
      if @class.students.count(student => student.ranking.has(at)) != count { continue }
      for student in @volunteers {
        if @class.students[student].ranking.has(at) { continue }
        rows[@class.projects.size + student].add(",{project.name}")
      }
    }
  }

  rows
}

test "`any` gives the same class as typing the projects out" (seed: Int, has_minimums: Bool) {
  sample = Volunteering(seed, has_minimums)
  expect parse(sample.rows().join("\n")) == parse(sample.typed_rows().join("\n"))
}

test "with `any`, the order of the rows never changes the odds or what closes" (
  class_seed: Int,
  has_minimums: Bool,
  order_seed: Int,
) {
  rows = Volunteering(class_seed, has_minimums).rows()
  check_shuffled_rows(rows, parse(rows.join("\n")), order_seed)
}

test "no draw leaves a volunteer out while an open project has room" (
  seed: Int,
  has_minimums: Bool,
) {
  sample = Volunteering(seed, has_minimums)
  lottery = Lottery(Odds(parse(sample.rows().join("\n"))))
  for assignment in lottery.assignments {
    if sample.volunteers.all(student => assignment.places[student] is not none) { continue }
    for at, project in sample.class.projects {
      if lottery.odds.closed_projects().has(at) { continue }
      expect assignment.places.count(place => place == at) == project.capacity
    }
  }
}
